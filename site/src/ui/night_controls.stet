// Buttons that decide the selected nights by hand.
import widgets/toasts
import ../partner { Partner }
import ../slot { Hold }
import ../words
import ./clicks
import ./partner_changes
import ./selection
import ./state
import ./tag { PartnerTag }

pub view HoldButtons() {
  <div class="group" role="group" aria-label="Give to">
    <span class="title">"Give to"</span>
    <HoldButton hold={none}>"Whoever picks"</HoldButton>
    <HoldButton hold={:maintenance}>"Maintenance"</HoldButton>
    <HoldButton hold={:empty}>"Nobody"</HoldButton>
    for position, partner in state.partners {
      <button
        class="small ghost tagged"
        aria-label="Reserve for {partner.name}"
        data-tip="Reserve for {partner.name}"
        aria-pressed={all_have(:reserved(partner.id)) and not has_lost_any(position)}
        on.click={reserve(partner)}
      >
        <PartnerTag partner={partner}/>
      </button>
    }
  </div>
}

view HoldButton(hold: Hold?, children: view()) {
  // In a published season, "Whoever picks" happens once, and isn't a state that a night stays in.
  is_pressed: Bool? = if state.is_published and hold is none { none } else { all_have(hold) }

  <button
    class="small"
    aria-pressed={is_pressed}
    on.click={state.change(plan => plan.hold(selection.nights, hold))}
  >
    children()
  </button>
}

fn all_have(hold: Hold?) -> Bool {
  selection.nights.all(night => state.plan.holds.get(night.date) == hold)
}

// In a published season, a reserved night that was given back has to be given again.
fn has_lost_any(position: Size) -> Bool {
  own = state.schedule.nights_of(:partner(position))
  state.is_published and selection.nights.any(night => not own.has(night))
}

fn reserve(partner: Partner) {
  var skipped = 0
  state.change(plan => { skipped = plan.hold(selection.nights, :reserved(partner.id)) })
  if skipped > 0 {
    toasts.show(
      "Skipped {skipped.with_noun("night", "nights")} that {partner.name} can't use.",
      kind: :warning,
    )
  }
}

pub view UnusableButtons() {
  <div class="group" role="group" aria-label="Unusable for">
    <span class="title">"Unusable for"</span>
    for partner in state.partners { <UnusableButton partner={partner}/> }
  </div>
}

// This is about the dates' own marks alone. WishNote shows what the month's wish rules out.
view UnusableButton(partner: Partner) {
  marked = selection.nights.count(night => partner.unusable_dates.has(night.date))
  is_all = marked == selection.nights.size

  <button
    class="small ghost tagged unusable"
    aria-label="Unusable for {partner.name}"
    data-tip="Unusable for {partner.name}"
    aria-pressed={if is_all { "true" } else if marked > 0 { "mixed" } else { "false" }}
    on.click={if not clicks.is_repeat(event) { mark(partner, not is_all) }}
  >
    <PartnerTag partner={partner}/>
  </button>
}

fn mark(partner: Partner, is_unusable: Bool) {
  is_saved = partner_changes.mark_dates(partner, selection.nights, is_unusable)
  ruled_out = count_ruled_out(partner)
  if is_saved and not is_unusable and ruled_out > 0 {
    marks = if selection.nights.size == 1 { "The mark is" } else { "The marks are" }
    toasts.show(
      "{marks} gone, but {partner.name}'s wish for the month still rules out {of_selection(ruled_out)}. "
        + "Edit the partner to change that."
    )
  }
}

pub view WishNote() {
  // Partners whose wishes rule out equally many nights are named together.
  parts = tags_by_count().map((count, tags) => "{of_selection(count)} for {words.listed(tags)}")

  if not parts.is_empty() {
    <p class="ruled-out muted">"The month's wish rules out {parts.join("; ")}."</p>
  }
}

fn tags_by_count() -> Map<Int, List<Text>> {
  var tags = Map<Int, List<Text>>()
  for partner in state.partners {
    count = count_ruled_out(partner)
    if count > 0 { tags.get_or_insert(count, []).push(partner.tag) }
  }

  tags
}

fn count_ruled_out(partner: Partner) -> Int {
  selection.nights.count(
    night => partner.wishes.get(night.date.month, night.darkness()) == :unusable
  )
}

fn of_selection(count: Int) -> Text {
  if selection.nights.size == 1 { return "this night" }
  if count == selection.nights.size { "these nights" } else { "{count} of these nights" }
}
