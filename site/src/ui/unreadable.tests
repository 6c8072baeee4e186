// If the plan that the browser kept can't be read, the page says so and the menu saves it.
import json
import random
import test_tabs { BrowserTab, css, open_tab }
import ./controls { choose_from_menu, open_file, open_menu }
import ./pages { first_version, open_example, open_plan, small_plan }

with test_tabs

fn rescued(tab: BrowserTab) -> Text? {
  choose_from_menu(tab, "Save the plan that couldn't be read")
  tab.downloads().last()?.text()
}

test "the page says so if what the browser kept can't be read" {
  tab = open_plan(small_plan())
  tab.store(:unsent, "plan", "damaged")
  tab.reload()
  expect tab.is_visible(
    "The plan that this browser kept can't be read, so this is the example. "
      + "You can save that plan as a file from the ⋯ menu."
  )
}

test "a kept plan that can't be read can still be saved as a file" {
  damaged = first_version.utf8_lossy().replace("06-20", "06-21")
  tab = open_plan(small_plan())
  tab.store(:unsent, "plan", damaged)
  tab.reload()
  choose_from_menu(tab, "Save the plan that couldn't be read")
  expect tab.downloads()[0].text() == damaged
}

test "nothing that's done to the example loses the plan that couldn't be read" {
  set_time_limit(120s)
  damaged = json.encode(small_plan()).first_bytes(999)
  tab = open_plan(small_plan())
  open_menu(tab)
  expect not tab.is_visible("Save the plan that couldn't be read")
  tab.store(:unsent, "plan", damaged)
  tab.reload()
  match each("price", "close", "open", "other tab") {
    "price" => tab.type("Dark price", "3")
    "close" => for button in ["Carry into 2028A", "Close the season", "Undo"] { tab.click(button) }
    "open" => {
      open_file(tab, json.encode(small_plan()))
      tab.click("Replace")
    }
    else => open_tab("/").type("Dark price", "3")
  }

  for _ in 0..2 {
    choose_from_menu(tab, "Save the plan that couldn't be read")
    tab.reload()
  }

  expect tab.downloads().map(file => file.text()) == [damaged, damaged]
}

test "the menu gives each damaged plan in its turn, before a change and after a reload" {
  set_time_limit(120s)
  tab = open_example()
  for name in ["First", "Second", "Third"] {
    tab.click("Edit Meridian University")
    tab.type("Name", name)
    tab.click("Save")
    kept = tab.stored(:unsent, "plan") else panic("the name was saved")
    damaged = kept.first_bytes(kept.size - 1)
    tab.store(:unsent, "plan", damaged)
    tab.reload()
    expect damaged.contains(name) and rescued(tab) == damaged
    tab.click("Publish")
    tab.reload()
    expect rescued(tab) == damaged
  }
}

// Each turn changes the plan, whatever the turns before it did.
fn make_change(tab: BrowserTab, turn: Int, is_by_slider: Bool) {
  if is_by_slider { return tab.type("Dark price", "3.{turn % 10}") }
  for button in [css("#night-2027-08-{10 + turn}"), "Nobody"] { tab.click(button) }
}

// Twelve texts are enough to tell "10" from "9", and three of them come back later.
test "the menu gives the latest of any series of unreadable plans, and the rest are still kept" {
  set_time_limit(300s)
  var rng = random.new(each(1..=2))
  texts = [1, 2, 1, 3, 3, 4, 5, 6, 7, 8, 9, 10, 11, 2, 12].map(n => "\{ damaged é {n}\n")
  tab = open_tab("/")
  for turn, text in texts {
    // The page finds it as it opens, or hears of it, or only meets it when it next saves.
    finding = rng.below(3)
    tab.store(:unsent, "plan", text, is_heard: finding == 1)
    if finding == 0 { tab.reload() }
    if finding != 2 { expect rescued(tab) == text }
    changer = if rng.below(3) == 0 { open_tab("/") } else { tab }
    make_change(changer, turn, rng.below(2) == 0)
    if changer != tab { changer.close() }
    expect tab.stored(:unsent, "plan") != text and rescued(tab) == text
    tab.reload()
    expect rescued(tab) == text
  }

  kept = tab.stored_keys(:unsent).filter_map(key => tab.stored(:unsent, key))
  expect texts.all(text => kept.has(text))
}

test "the latest is found among plans that an earlier build set aside" {
  tab = open_example()
  tab.store(:unsent, "plan.unread", "damaged 1")
  for n in 2..=11 { tab.store(:unsent, "plan.unread.{n}", "damaged {n}") }
  tab.reload()
  expect rescued(tab) == "damaged 11"
}

// Browsers already have these keys, so the page has to go on reading them.
test "a stored note says which copy is the latest, until another copy is made" {
  tab = open_example()
  tab.store(:unsent, "plan.unread", "first")
  tab.store(:unsent, "plan.unread.2", "second")
  tab.store(:unsent, "latest-as-of.plan.unread.2", "plan.unread")
  tab.reload()
  expect rescued(tab) == "first"
  tab.store(:unsent, "plan.unread.3", "third")
  expect rescued(tab) == "third"
}

test "a full browser still gives the latest, until and after it has room" {
  set_time_limit(120s)
  tab = open_tab("/")
  for text in ["first", "second", "first"] {
    tab.store(:unsent, "plan", text)
    tab.reload()
    for turn, is_full in [true, false] {
      tab.set_storage_full(is_full)
      make_change(tab, turn, false)
      expect rescued(tab) == text
    }
  }
}
