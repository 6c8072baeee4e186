// Buttons that mark the selected dates unusable for a partner, or clear those marks.
import widgets/toasts
import ../partner { Partner }
import ../wish_notes
import ./button_group { ButtonGroup }
import ./clicks
import ./partner_changes
import ./selection
import ./state
import ./tag { PartnerTag }

pub view UnusableButtons() {
  <ButtonGroup title="Unusable for">
    for partner in state.partners { <UnusableButton partner={partner}/> }
  </ButtonGroup>
}

// This shows the dates' own marks alone, and not what the month's wish rules out.
view UnusableButton(partner: Partner) {
  marked = selection.nights.count(night => partner.unusable_dates.has(night.date))
  is_all = marked == selection.nights.size

  <button
    class="small ghost tagged unusable"
    aria-label="Unusable for {partner.name}"
    data-tip="Unusable for {partner.name}"
    aria-pressed={if is_all { "true" } else if marked > 0 { "mixed" } else { "false" }}
    on.click={if not clicks.is_repeat(event) { mark(partner, not is_all) }}
  >
    <PartnerTag partner={partner}/>
  </button>
}

fn mark(partner: Partner, is_unusable: Bool) {
  is_saved = partner_changes.mark_dates(partner, selection.nights, is_unusable)
  if not is_saved or is_unusable { return }
  if wish_notes.still_ruled_out(partner, selection.nights) is some(note) { toasts.show(note) }
}
