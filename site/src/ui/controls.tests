// Ways to work the page's controls, for the jobs that take more than one press.
import test_tabs { BrowserTab, css }

// `first` is a day of 2027, such as "02-03", and `through` is written as "Fri 5 Feb".
pub fn select(tab: BrowserTab, first: Str, through: Str) {
  tab.click(css("#night-2027-{first}"))
  tab.type("Through", through)
}

pub fn swap_with(tab: BrowserTab, day: Str) {
  tab.type("Swap with", day)
  tab.click("Swap")
}

// Presses the button that shows a field, and types in that field.
pub fn fill_in(tab: BrowserTab, button: Str, field: Str, text: Str) {
  tab.click(button)
  tab.type(field, text)
}

// This is the ⋯ menu.
pub fn open_menu(tab: BrowserTab) { tab.click("More") }

pub fn choose_from_menu(tab: BrowserTab, item: Str) {
  open_menu(tab)
  tab.click(item)
}

pub fn open_file(tab: BrowserTab, contents: Str) {
  tab.add_file("plan.json", "application/json", contents.bytes)
  tab.type(css("input[type=file]"), "plan.json")
}
