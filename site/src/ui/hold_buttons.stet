// Buttons that give the selected nights to a partner, to maintenance, to nobody or to whoever
// picks.
import widgets/toasts
import ../partner { Partner }
import ../slot { Hold }
import ./button_group { ButtonGroup }
import ./selection
import ./state
import ./tag { PartnerTag }

pub view HoldButtons() {
  <ButtonGroup title="Give to">
    <HoldButton hold={none}>"Whoever picks"</HoldButton>
    <HoldButton hold={:maintenance}>"Maintenance"</HoldButton>
    <HoldButton hold={:empty}>"Nobody"</HoldButton>
    for position, partner in state.partners {
      <button
        class="small ghost tagged"
        aria-label="Reserve for {partner.name}"
        data-tip="Reserve for {partner.name}"
        aria-pressed={all_have(:reserved(partner.id)) and not has_lost_any(position)}
        on.click={reserve(partner)}
      >
        <PartnerTag partner={partner}/>
      </button>
    }
  </ButtonGroup>
}

view HoldButton(hold: Hold?, children: view()) {
  // In a published season, "Whoever picks" happens once, and isn't a state that a night stays in.
  is_pressed: Bool? = if state.is_published and hold is none { none } else { all_have(hold) }

  <button
    class="small"
    aria-pressed={is_pressed}
    on.click={state.change(plan => plan.hold(selection.nights, hold))}
  >
    children()
  </button>
}

fn all_have(hold: Hold?) -> Bool {
  selection.nights.all(night => state.plan.holds.get(night.date) == hold)
}

// In a published season, a reserved night that was given back has to be given again.
fn has_lost_any(position: Size) -> Bool {
  own = state.schedule.nights_of(:partner(position))
  state.is_published and selection.nights.any(night => not own.has(night))
}

fn reserve(partner: Partner) {
  var skipped = 0
  state.change(plan => { skipped = plan.hold(selection.nights, :reserved(partner.id)) })
  if skipped > 0 {
    toasts.show(
      "Skipped {skipped.with_noun("night", "nights")} that {partner.name} can't use.",
      kind: :warning,
    )
  }
}
