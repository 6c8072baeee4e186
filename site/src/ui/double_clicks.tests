// A double click leaves the plan as one press would, in one step for Undo.
import test_tabs { BrowserTab, wait }
import ../plan { Plan }
import ./button_changes { ButtonChange, begin }
import ./controls { select }
import ./pages { kept_plan, open_plan, open_published, small_plan }

with test_tabs

// Returns the plan after the press, and then after one Undo.
fn plans_after(tab: BrowserTab, button: Str, is_double: Bool) -> (Plan, Plan) {
  if is_double { tab.double_click(button) } else { tab.click(button) }
  pressed = kept_plan(tab)
  wait(1s)
  if tab.is_enabled("Undo") { tab.click("Undo") }
  plans = (pressed, kept_plan(tab))
  tab.close()
  plans
}

// Undo and Redo are left out, since people press those quickly to take several steps.
test "a double click makes any change just once" {
  set_time_limit(120s)
  changes = ButtonChange.all.filter(change => change is not (:undo | :redo))
  change = changes[each(0..changes.size)]
  outcomes = [false, true].map(is_double => {
    tab = open_plan(small_plan())
    plans_after(tab, begin(tab, change), is_double)
  })

  expect outcomes[0] == outcomes[1]
}

test "so does one on any button that amends the selected nights" {
  set_time_limit(120s)
  button = each(
    "Swap",
    "Whoever picks",
    "Maintenance",
    "Nobody",
    "Reserve for Meridian University",
    "Unusable for Tasman Deep Survey",
  )
  outcomes = [false, true].map(is_double => {
    tab = open_published()
    select(tab, "02-03", "Fri 5 Feb")
    plans_after(tab, button, is_double)
  })

  expect outcomes[0] == outcomes[1]
}
