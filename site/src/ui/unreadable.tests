// The menu saves the latest kept plan that couldn't be read.
import random
import test_tabs { BrowserTab, css, open_tab }
import ./pages { open_example }

with test_tabs

fn rescued(tab: BrowserTab) -> Text? {
  for button in ["More", "Save the plan that couldn't be read"] { tab.click(button) }
  tab.downloads().last()?.text()
}

test "the menu gives each damaged plan in its turn, before a change and after a reload" {
  set_time_limit(120s)
  tab = open_example()
  for name in ["First", "Second", "Third"] {
    tab.click("Edit Meridian University")
    tab.type("Name", name)
    tab.click("Save")
    kept = tab.stored(:unsent, "plan") else panic("the name was saved")
    damaged = kept.first_bytes(kept.size - 1)
    tab.store(:unsent, "plan", damaged)
    tab.reload()
    expect damaged.contains(name) and rescued(tab) == damaged
    tab.click("Publish")
    tab.reload()
    expect rescued(tab) == damaged
  }
}

// Each turn changes the plan, whatever the turns before it did.
fn make_change(tab: BrowserTab, turn: Int, is_by_slider: Bool) {
  if is_by_slider { return tab.type("Dark price", "3.{turn % 10}") }
  for button in [css("#night-2027-08-{10 + turn}"), "Nobody"] { tab.click(button) }
}

// Twelve texts are enough to tell "10" from "9", and three of them come back later.
test "the menu gives the latest of any series of unreadable plans, and the rest are still kept" {
  set_time_limit(300s)
  var rng = random.new(each(1..=2))
  texts = [1, 2, 1, 3, 3, 4, 5, 6, 7, 8, 9, 10, 11, 2, 12].map(n => "\{ damaged é {n}\n")
  tab = open_tab("/")
  for turn, text in texts {
    // The page finds it as it opens, or hears of it, or only meets it when it next saves.
    finding = rng.below(3)
    tab.store(:unsent, "plan", text, is_heard: finding == 1)
    if finding == 0 { tab.reload() }
    if finding != 2 { expect rescued(tab) == text }
    changer = if rng.below(3) == 0 { open_tab("/") } else { tab }
    make_change(changer, turn, rng.below(2) == 0)
    if changer != tab { changer.close() }
    expect tab.stored(:unsent, "plan") != text and rescued(tab) == text
    tab.reload()
    expect rescued(tab) == text
  }

  kept = tab.stored_keys(:unsent).filter_map(key => tab.stored(:unsent, key))
  expect texts.all(text => kept.has(text))
}

test "the latest is found among plans that an earlier build set aside" {
  tab = open_example()
  tab.store(:unsent, "plan.unread", "damaged 1")
  for n in 2..=11 { tab.store(:unsent, "plan.unread.{n}", "damaged {n}") }
  tab.reload()
  expect rescued(tab) == "damaged 11"
}

test "a full browser still gives the latest, until and after it has room" {
  set_time_limit(120s)
  tab = open_tab("/")
  for text in ["first", "second", "first"] {
    tab.store(:unsent, "plan", text)
    tab.reload()
    for turn, is_full in [true, false] {
      tab.set_storage_full(is_full)
      make_change(tab, turn, false)
      expect rescued(tab) == text
    }
  }
}
