// Saves a partner's edit or marks, and warns if that gave back any published nights.
import widgets/toasts
import ../partner { Partner }
import ../sky { Night }
import ./state

// Like state.change, these return false if another tab got there first.
pub fn update(partner: Partner) -> Bool {
  var given_back = 0
  is_saved = state.change(plan => { given_back = plan.update_partner(partner) })
  if is_saved { warn_of(given_back, partner) }
  is_saved
}

pub fn mark_dates(partner: Partner, nights: [Night], is_unusable: Bool) -> Bool {
  var given_back = 0
  is_saved = state.change(plan => {
    given_back = plan.mark_dates(partner.id, nights, is_unusable)
  })

  if is_saved { warn_of(given_back, partner) }
  is_saved
}

fn warn_of(given_back: Int, partner: Partner) {
  if given_back == 0 { return }
  toasts.show(
    "{given_back.with_noun("night was", "nights were")} given back by {partner.name}.",
    kind: :warning,
  )
}
