import ../sky { Night, Percent }
import ./state

// The lit part lies between the moon's right edge and its terminator, which is half an ellipse.
fn lit_outline(lit: Percent) -> Text {
  bulges_left = if lit > 50 { 1 } else { 0 }
  "M0 -50A50 50 0 0 1 0 50A{(lit - 50).abs()} 50 0 0 {bulges_left} 0 -50"
}

pub view Moon(lit: Percent, is_lit_on_left: Bool = false) {
  <svg class="moon" class.mirrored={is_lit_on_left} viewBox="-52 -52 104 104" aria-hidden="true">
    <circle r="50"/>
    <path d={lit_outline(lit)}/>
  </svg>
}

// From the southern hemisphere, a waxing moon is lit on its left.
pub view NightMoon(night: Night) {
  is_southern = state.plan.site.latitude < 0

  <Moon lit={night.moon} is_lit_on_left={night.is_waxing == is_southern}/>
}
