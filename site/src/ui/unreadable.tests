// The menu saves the latest kept plan that couldn't be read.
import test_tabs { BrowserTab }
import ./pages { open_example }

with test_tabs

fn rescued(tab: BrowserTab) -> Text? {
  for button in ["More", "Save the plan that couldn't be read"] { tab.click(button) }
  tab.downloads().last()?.text()
}

test "the menu gives each damaged plan in its turn, before a change and after a reload" {
  set_time_limit(120s)
  tab = open_example()
  for name in ["First", "Second", "Third"] {
    tab.click("Edit Meridian University")
    tab.type("Name", name)
    tab.click("Save")
    kept = tab.stored(:unsent, "plan") else panic("the name was saved")
    damaged = kept.first_bytes(kept.size - 1)
    tab.store(:unsent, "plan", damaged)
    tab.reload()
    expect damaged.contains(name) and rescued(tab) == damaged
    tab.click("Publish")
    tab.reload()
    expect rescued(tab) == damaged
  }
}
