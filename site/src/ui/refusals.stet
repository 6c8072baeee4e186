import widgets/toasts

pub fn show_balance_too_large() {
  toasts.show(
    "Nothing was changed, since a balance would pass 1,000,000,000 credits.",
    kind: :error,
  )
}
