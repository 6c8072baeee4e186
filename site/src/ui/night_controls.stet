// Buttons that decide the selected nights by hand.
import widgets/toasts
import ../partner { Partner }
import ../slot { Hold }
import ./publishing
import ./selection
import ./state
import ./tag { PartnerTag }

pub view HoldButtons() {
  <div class="group" role="group" aria-label="Give to">
    <span class="title">"Give to"</span>
    <HoldButton hold={none}>"Whoever picks"</HoldButton>
    <HoldButton hold={:maintenance}>"Maintenance"</HoldButton>
    <HoldButton hold={:empty}>"Nobody"</HoldButton>
    for position, partner in state.partners {
      <button
        class="small ghost tagged"
        aria-label="Reserve for {partner.name}"
        data-tip="Reserve for {partner.name}"
        aria-pressed={all_have(:reserved(partner.id)) and not has_lost_any(position)}
        on.click={reserve(partner)}
      >
        <PartnerTag partner={partner}/>
      </button>
    }
  </div>
}

view HoldButton(hold: Hold?, children: view()) {
  // In a published season, "Whoever picks" happens once, and isn't a state that a night stays in.
  is_pressed: Bool? = if state.is_published and hold is none { none } else { all_have(hold) }

  <button
    class="small"
    aria-pressed={is_pressed}
    on.click={state.change(plan => plan.hold(selection.nights, hold))}
  >
    children()
  </button>
}

fn all_have(hold: Hold?) -> Bool {
  selection.nights.all(night => state.plan.holds.get(night.date) == hold)
}

// In a published season, a reserved night that was given back has to be given again.
fn has_lost_any(position: Size) -> Bool {
  own = state.schedule.nights_of(:partner(position))
  state.is_published and selection.nights.any(night => not own.has(night))
}

fn reserve(partner: Partner) {
  usable = selection.nights.filter(night => partner.can_use(night))
  refused = selection.nights.size - usable.size
  state.change(plan => plan.hold(usable, :reserved(partner.id)))
  if refused > 0 {
    toasts.show(
      "Skipped {refused.with_noun("night", "nights")} that {partner.name} can't use.",
      kind: :warning,
    )
  }
}

pub view UnusableButtons() {
  <div class="group" role="group" aria-label="Unusable for">
    <span class="title">"Unusable for"</span>
    for partner in state.partners { <UnusableButton partner={partner}/> }
  </div>
}

view UnusableButton(partner: Partner) {
  unusable = selection.nights.count(night => partner.wish_for(night) == :unusable)
  is_all = unusable == selection.nights.size

  <button
    class="small ghost tagged unusable"
    aria-label="Unusable for {partner.name}"
    data-tip="Unusable for {partner.name}"
    aria-pressed={if is_all { "true" } else if unusable > 0 { "mixed" } else { "false" }}
    on.click={mark(partner, not is_all)}
  >
    <PartnerTag partner={partner}/>
  </button>
}

fn mark(partner: Partner, is_unusable: Bool) {
  publishing.change_partner(
    partner.name,
    plan => plan.mark_dates(partner.id, selection.nights, is_unusable),
  )
  is_ruled_out = selection.nights.any(
    night => partner.wishes.get(night.date.month, night.darkness()) == :unusable
  )
  if is_ruled_out and not is_unusable {
    toasts.show(
      "{partner.name} has ruled out this darkness for the month. Edit the partner to change that."
    )
  }
}
