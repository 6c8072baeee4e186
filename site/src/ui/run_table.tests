import test_tabs { BrowserTab, css }
import ../example { example_plan }
import ../fixtures { night, spring }
import ../generated { random_plan }
import ../partner { Partner }
import ../runs { runs_of }
import ../season { Season }
import ../words
import ./pages { open_example, open_plan, run_rows, small_plan }

with test_tabs

test "nights in a row with one owner are listed as a run, and only a partner's are charged" {
  var plan = small_plan()
  for day in 9..=13 { plan.hold([night(day, :dark)], :maintenance) }
  tab = open_plan(plan)
  tab.type("Picks made", "1")  // A replay makes no difference to the list.
  tab.click("Runs")
  rows = run_rows(tab)
  expect rows.size == 8
  expect rows[0].starts_with("Nobody | Mon 1 Feb | Sat 6 Mar | 34 |")
  expect rows[1..7] == [
    "Partner 1 | Sun 7 Mar | Sun 7 Mar | 1 | 1 | 9.6 | 19.2",
    "Partner 2 | Mon 8 Mar | Mon 8 Mar | 1 | 1 | 9.6 | 19.2",
    "Maintenance | Tue 9 Mar | Sat 13 Mar | 5 | 4 | 48.0 | 0.0",
    "Partner 1 | Sun 14 Mar | Sun 14 Mar | 1 | 0 | 9.6 | 13.4",
    "Nobody | Mon 15 Mar | Sat 20 Mar | 6 | 0 | 57.6 | 0.0",
    "Partner 1 | Sun 21 Mar | Tue 23 Mar | 3 | 0 | 28.8 | 28.8",
  ]
  expect rows[7].starts_with("Nobody | Wed 24 Mar | Sat 31 Jul | 130 |")
}

// The owner, first night and last night of each run that's shown.
fn shown(tab: BrowserTab) -> List<Text> {
  run_rows(tab).map(row => row.split_text(" | ").list()[..3].join(" | "))
}

fn found(tab: BrowserTab, search: Str) -> List<Text> {
  tab.type("Search", search)
  shown(tab)
}

test "a search for a date finds only the run that has that night" {
  set_time_limit(120s)
  tab = open_example()
  tab.click("Runs")
  for search in ["Wed 3 Feb", "4 feb", "2027-02-05", " WED  3 FEB "] {
    expect found(tab, search) == ["Tasman Deep Survey | Wed 3 Feb | Fri 5 Feb"]
  }

  expect found(tab, "10 Jul") == ["Cordillera Institute | Thu 24 Jun | Mon 12 Jul"]
  expect found(tab, "19 Apr") == ["Maintenance | Sun 18 Apr | Wed 21 Apr"]
  expect found(tab, "3 Oct") == []
  expect found(tab, "Tasman").size == 2 and found(tab, "Feb").size == 7
}

test "Whose still applies to a search for a date, and still offers every owner" {
  tab = open_example()
  tab.click("Runs")
  expect found(tab, "4 Feb").size == 1
  tab.click(css("button:not(th button)", text: "Whose"))
  tab.click("Meridian University")
  tab.press("escape")
  expect shown(tab) == []
  expect found(tab, "7 Feb") == ["Meridian University | Sat 6 Feb | Wed 10 Feb"]
  tab.click("Reset")
  expect tab.value("Search") == "" and shown(tab).size == 25
}

test "a date is found though its columns are hidden" {
  tab = open_example()
  for button in ["Runs", "Columns"] { tab.click(button) }
  for name in ["First night", "Last night"] { tab.click(css("label", text: name)) }
  tab.press("escape")
  tab.type("Search", "4 Feb")
  expect tab.texts(css(".runs tbody td")) == ["Tasman Deep Survey", "3", "3", "22.9", "45.8"]
}

test "each season's runs are searched by its own dates" {
  set_time_limit(120s)
  tab = open_example()
  for button in ["Carry into 2027B", "Close the season", "Runs"] { tab.click(button) }
  for search in ["1 Jan", "2028-01-01"] {
    expect found(tab, search) == ["Meridian University | Wed 22 Dec | Tue 4 Jan"]
  }

  tab.click("Past seasons")
  for search in ["Sat 27 Mar", "1 Apr"] {
    expect found(tab, search) == ["Tasman Deep Survey | Sat 27 Mar | Sat 10 Apr"]
  }
}

test "a search that isn't a date of the season looks for each of its words" {
  tab = open_example()
  tab.click("Runs")
  expect found(tab, "Thu 3 Feb") == [] and found(tab, "29 Feb") == []
  expect found(tab, "Tasman Mar") == ["Tasman Deep Survey | Sat 27 Mar | Sat 10 Apr"]
}

test "a search stays as another past season is chosen, and finds only that season's dates" {
  set_time_limit(120s)
  var plan = example_plan(spring)
  for _ in 0..2 { plan.close_season() }
  tab = open_plan(plan)
  tab.click("Past seasons")
  expect found(tab, "1 Jan") == ["Meridian University | Wed 22 Dec | Tue 4 Jan"]
  tab.click("2027A")
  expect tab.value("Search") == "1 Jan" and shown(tab) == []
}

test "a leap day is found in each of its spellings" {
  tab = open_plan(example_plan(Season { year: 2028, half: :a }))
  tab.click("Runs")
  for search in ["29 Feb", "Tue 29 Feb", "2028-02-29"] {
    expect found(tab, search) == ["Tasman Deep Survey | Tue 29 Feb | Tue 29 Feb"]
  }
}

// This season crosses a new year, and has maintenance and nights that are nobody's. The dates take
// the spellings in turn, and a partner's name has the words of some.
test "every date of a season finds exactly the one run that has it" {
  set_time_limit(300s)
  var plan = random_plan(1)
  plan.update_partner(Partner { ..plan.roster.partners[0], name: "Sun 12 Aug 2028-09-01" })
  runs = runs_of(plan.schedule())
  is_past = each(false, true)
  dates = plan.season.dates()
  if is_past { plan.close_season() }
  tab = open_plan(plan)
  tab.click(if is_past { "Past seasons" } else { "Runs" })
  for i, date in dates {
    day = words.day(date)
    search = [day, day[4..].upper_ascii(), "{date}"][(i + Int(is_past)) % 3]
    expect found(tab, search) == runs
      .filter(run => run.first <= date <= run.last)
      .map(run => "{run.owner} | {words.day(run.first)} | {words.day(run.last)}")
  }
}
