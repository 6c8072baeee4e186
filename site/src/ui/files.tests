import csv
import json
import test_tabs { css }
import ../fixtures { night }
import ../plan { Plan }
import ../sample_plans { amended_example, bright_left_to_val, published }
import ./controls { choose_from_menu, open_file }
import ./pages { balances, change_rows, first_version, kept_plan, open_plan, small_plan, status }

with test_tabs

test "the CSV has every night of the finished schedule, even during a replay" {
  tab = open_plan(small_plan())
  tab.type("Picks made", "0")
  choose_from_menu(tab, "Download the calendar as CSV")
  file = tab.downloads()[0]
  rows = csv.rows(file.text(), ',')
  expect file.name == "2027A-nights.csv" and rows.size == 182
  expect rows[36] == ["2027-03-08", "Partner 2", "Dark", "0", "9.6", "19.2"]
  expect rows[37] == ["2027-03-09", "Nobody", "Dark", "3", "9.6", "0.0"]
}

test "a saved plan opens again, unless its balances don't add up" {
  var plan = small_plan()
  plan.record_debt(2, 1, 30.1)
  tab = open_plan(plan)
  choose_from_menu(tab, "Save the plan as a file")
  saved = tab.downloads()[0].text()
  choose_from_menu(tab, "Start again from the example")
  tab.click("Replace")
  open_file(tab, saved.replace("-30.1", "0.0"))
  expect tab.is_visible("That file isn't a plan that this page can read.")
  expect tab.count(css(".partner")) == 5
  open_file(tab, saved)
  tab.click("Replace")
  expect balances(tab) == "+10.0 −10.0"
}

test "a partner that passes still does when its plan is opened from a file" {
  tab = open_plan(bright_left_to_val(true))
  choose_from_menu(tab, "Save the plan as a file")
  choose_from_menu(tab, "Start again from the example")
  tab.click("Replace")
  open_file(tab, tab.downloads()[0].text())
  tab.click("Replace")
  expect balances(tab) == "+6.7 −0.1 +4.1 −2.9 −7.8"
}

test "a file that the first version saved opens, and nothing in it is lost" {
  saved = first_version.trim().utf8_lossy()
  tab = open_plan(small_plan())
  open_file(tab, saved)
  tab.click("Replace")
  expect status(tab) == "Draft"
  choose_from_menu(tab, "Save the plan as a file")

  // Each partner gains the switch for passing, which is off, and the plan an empty list of
  // versions.
  expect tab.downloads()[0].text()
    == (saved.first_bytes(saved.size - 1) + `,"versions":[]}`)
      .replace(`"brought_forward":-117.8}`, `"brought_forward":-117.8,"passes_when_ahead":false}`)
      .replace(`"brought_forward":117.8}`, `"brought_forward":117.8,"passes_when_ahead":false}`)
}

// Neither the rules nor the page's build of them will read `damaged`, though both read `sound`.
fn expect_refused(damaged: Str, sound: Str) {
  expect json.try_decode<Plan>(damaged) is none and json.try_decode<Plan>(sound) is not none
  expect_not_opened(damaged, sound)
}

fn expect_not_opened(damaged: Str, sound: Str) {
  tab = open_plan(small_plan())
  open_file(tab, damaged)
  expect tab.is_visible("That file isn't a plan that this page can read.")
  expect not tab.is_visible("Replace this plan?")
  open_file(tab, sound)
  expect tab.is_visible("Replace this plan?")
}

test "a file is refused if a past season's statements don't add up, or can't be shown" {
  var plan = small_plan()
  plan.close_season()
  saved = json.encode(plan)
  (first, second) = (`"spent":61.4,"balance":-0.9`, `"spent":19.2,"balance":0.9`)
  total_is_wrong = saved.replace(second, `"spent":19.1,"balance":1.0`)
  row_is_wrong = saved.replace(second, `"spent":19.1,"balance":0.9`)
  position_is_repeated = saved.replace(`"position":1`, `"position":0`)
  is_too_large = saved
    .replace(first, `"spent":1000000061.4,"balance":-1000000000.9`)
    .replace(second, `"spent":-999999980.8,"balance":1000000000.9`)
  expect_refused(each(total_is_wrong, row_is_wrong, position_is_repeated, is_too_large), saved)
}

test "a file is refused if a night of a past season has two owners, or is missing" {
  saved = first_version.utf8_lossy()
  (date, moved) =
    each(("06-20", "06-21"), ("06-20", "06-19"), ("02-01", "02-02"), ("07-31", "07-30"))
  expect_refused(saved.replace(date, moved), saved)
}

test "a file is refused if what a past season brought in doesn't add up, or can't be shown" {
  saved = first_version.utf8_lossy()
  damaged = each(
    `"brought_forward":27.4,"due":1819.2,"spent":1964.4`,
    `"brought_forward":-922337203685477580.8,"due":922337203685477580.7,"spent":117.7`,
  )
  expect_refused(
    saved.replace(`"brought_forward":-22.6,"due":1869.2,"spent":1964.4`, damaged),
    saved,
  )
}

test "a file is refused if it would charge a season twice, or has them out of order" {
  var plan = small_plan()
  for _ in 0..2 { plan.close_season() }
  saved = json.encode(plan)
  (season, changed) = each(
    (`"year":2028`, `"year":2027`),
    (`"year":2028`, `"year":2026`),
    (json.encode(plan.past[1]), json.encode(plan.past[0])),
  )
  expect_refused(saved.replace(season, changed), saved)
}

test "a file is refused unless each partner has its own name and tag" {
  saved = json.encode(small_plan())
  (name, tag) = each(("", "P2"), ("Two", ""), ("partner 1 ", "P2"), ("Two", "P1"))
  damaged = saved.replace(`"Partner 2"`, json.quote(name)).replace(`"P2"`, json.quote(tag))
  expect_refused(damaged, saved)
}

test "a file is refused if a night is reserved for a partner that it doesn't have" {
  var plan = small_plan()
  plan.hold([night(7, :dark)], :reserved(2))
  saved = json.encode(plan)
  expect_refused(saved.replace(`"reserved":2`, `"reserved":3`), saved)
}

test "a partner can join a file that has used the largest and the smallest ids" {
  saved = json.encode(small_plan())
    .replace(`"id":1`, "\"id\":{Int.max_value()}")
    .replace(`"id":2`, "\"id\":{Int.min_value()}")
  tab = open_plan(small_plan())
  open_file(tab, saved)
  tab.click("Replace")
  tab.click("Add partner")
  tab.type("Name", "Leiden")
  tab.click("Save")
  tab.reload()
  expect tab.texts(css(".partner .tag")) == ["P1", "P2", "LEI"]
}

test "the plan is kept if the question is declined" {
  tab = open_plan(small_plan())
  choose_from_menu(tab, "Start again from the example")
  tab.click("Cancel")
  expect balances(tab) == "−0.9 +0.9"
}

test "every report copes with no partners, and Undo brings them back" {
  tab = open_plan(small_plan())
  choose_from_menu(tab, "Start again with no partners")
  tab.click("Replace")
  expect tab.is_visible("Add a partner to start sharing out the nights.")
  expect tab.count(css(".night .nobody")) == 181
  for report in ["Runs", "Changes", "Past seasons", "What if"] { tab.click(report) }
  tab.click("Undo")
  expect tab.texts(css(".all_nights .now")) == ["P1 5", "P2 1"]
}

test "a file is refused if a field's name is damaged, and doesn't open without that field" {
  saved = first_version.utf8_lossy()
  field = each("unusable_dates", "wishes", "brought_forward", "holds", "past")
  expect_not_opened(saved.replace("\"{field}\"", "\"{field}_\""), saved)
}

test "a published season opens from a file as it was amended" {
  set_time_limit(120s)
  tab = open_plan(amended_example())
  choose_from_menu(tab, "Save the plan as a file")
  choose_from_menu(tab, "Start again from the example")
  expect tab.has_text(css("dialog"), "Its published schedule, partners")
  tab.click("Replace")
  expect status(tab) == "Draft"
  open_file(tab, tab.downloads()[0].text())
  tab.click("Replace")
  expect kept_plan(tab) == amended_example() and balances(tab) == "+18.9 −5.6 −9.6 +0.1 −3.8"
  tab.click("Changes")
  expect change_rows(tab)
    == ["Mon 8 Mar | Tue 9 Mar | 2 | Meridian University | Maintenance | 35.2"]
}

// The 8th was Partner 2's when it was published, and Partner 2 has since ruled it out.
fn small_amended_plan() -> Plan {
  var plan = published(small_plan())
  plan.mark_dates(2, [night(8, :dark)], true)
  plan.hold([night(21, :bright)], :maintenance)
  plan.hold([night(22, :bright)], :empty)
  plan
}

test "a file is refused if its published schedule breaks a rule" {
  set_time_limit(120s)
  plan = small_amended_plan()
  sound = plan.publication else panic("it's published")
  var damaged = copy sound
  match each(0..=10) {
    0 => _ = damaged.owners.pop()
    1 => damaged.owners.push(:nobody)
    2 => damaged.owners[34] = :partner(2)  // There's no such partner.
    3 => damaged.owners[35] = :partner(1)  // It's ruled out.
    4 => damaged.owners[34] = :maintenance
    5 => damaged.owners[48] = :partner(0)  // It's also set aside for maintenance.
    6 => damaged.owners[49] = :partner(0)  // It's also kept empty.
    7 => _ = damaged.sent.pop()
    8 => damaged.sent[34] = :partner(2)
    9 => damaged.brought_in[0] = 0.1
    else => damaged.brought_in.push(0)
  }

  saved = json.encode(plan)
  expect_refused(saved.replace(json.encode(sound), json.encode(damaged)), saved)
}

test "a file is refused if the rest of it no longer suits its published schedule" {
  set_time_limit(120s)
  saved = json.encode(small_amended_plan())
  (sound, damaged) = each(
    (`"usable"`, `"unusable"`),
    (`"latitude":0.00`, `"latitude":-89.00`),
    (`"half":"a"`, `"half":"b"`),
    (`"half":"a"},1]`, `"half":"b"},1]`),
    (`"half":"a"},1]`, `"half":"a"},0]`),
  )
  expect_refused(saved.replace(sound, damaged), saved)
}

test "a file that has used the largest version number opens, but can't be published again" {
  saved = json.encode(small_amended_plan()).replace(`"a"},1]`, "\"a\"\},{Int.max_value()}]")
  tab = open_plan(small_plan())
  open_file(tab, saved)
  tab.click("Replace")
  expect status(tab).starts_with("Version {Int.max_value()} ") and tab.is_disabled("Publish again")
}
