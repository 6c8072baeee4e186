// Ways to open the page on a known plan, and to read it back.
import json
import test_tabs { BrowserTab, css, open_tab }
import ../example { example_plan }
import ../fixtures { march, member, roster_of, spring }
import ../partner { Partner }
import ../plan { Plan }
import ../sample_plans { published_example }
import ../schedule { Schedule }
import ../sky { Site }

pub const pass_switch = "Passes on nights it doesn't need while it's ahead"

pub fn open_plan(plan: Plan) -> BrowserTab {
  tab = open_tab("/")
  tab.store(:unsent, "plan", json.encode(plan))
  tab
}

// The plan as the browser has kept it.
pub fn kept_plan(tab: BrowserTab) -> Plan {
  json.decode<Plan>(tab.stored(:unsent, "plan") else panic("no plan was kept"))
}

pub fn open_example() -> BrowserTab { open_plan(example_plan(spring)) }
pub fn open_published() -> BrowserTab { open_plan(published_example()) }

// A plan that's small enough to work out by hand. Two partners, with shares of 3 and 1, can use
// only these nights of March. On the equator, each is 9.6 hours long.
//
//     7 and 8     dark      19.2 credits each
//     14          half-lit  13.4
//     21 to 23    bright     9.6 each
//
// P1 picks the 7th, P2 the 8th, and then P1 the 14th, 23rd, 22nd and 21st. Of the 80.6 credits, P1
// is due 60.5 and spends 61.4, so it owes P2 0.9.
pub fn small_plan() -> Plan {
  usable = [7, 8, 14, 21, 22, 23].map(march)
  unusable_dates = Set.of(spring.dates().filter(date => not usable.has(date)))
  partners = [member(1, 3), member(2, 1)].map(partner => Partner { ..partner, unusable_dates })
  Plan(spring, Site { latitude: 0, longitude: 0 }, roster_of(partners))
}

// The first version of the page wrote this, after a debt, a departure and a season's close.
pub const first_version: [u8] = embed "../golden/first_version.json"

// The calendar's tags for days of 2027, such as "02-03".
pub fn tags(tab: BrowserTab, days: [Str]) -> Text {
  days.flat_map(day => tab.texts(css("#night-2027-{day} .tag"))).join(" ")
}

// The calendar's tags for the small plan's six nights.
pub fn six_tags(tab: BrowserTab) -> Text {
  [7, 8, 14, 21, 22, 23].flat_map(day => tab.texts(css("#night-{march(day)} .tag"))).join(" ")
}

// The tags that the calendar should show.
pub fn tags_of(schedule: Schedule) -> List<Text> {
  schedule.slots.map(slot => match slot.owner {
    :partner(position) => schedule.roster.partners[position].tag
    :maintenance => ""
    :nobody => "–"
  })
}

pub fn status(tab: BrowserTab) -> Text { tab.texts(css(".publishing .version")).join("") }
pub fn balances(tab: BrowserTab) -> Text { tab.texts(css(".balance")).join(" ") }
pub fn balance_moves_shown(tab: BrowserTab) -> Text { tab.texts(css(".moves strong")).join(" ") }
pub fn open_nights(tab: BrowserTab) -> List<Text> { tab.texts(css(".open-nights")) }

// The day and the tag of each night that the calendar marks as changed.
pub fn changed(tab: BrowserTab) -> Text {
  tab.texts(css(".night.changed :is(.day, .tag)")).join(" ")
}

pub fn statement_rows(tab: BrowserTab) -> List<Text> { table_rows(tab, ".statements", 10) }
pub fn run_rows(tab: BrowserTab) -> List<Text> { table_rows(tab, ".runs", 7) }
pub fn change_rows(tab: BrowserTab) -> List<Text> { table_rows(tab, ".amendments", 6) }

fn table_rows(tab: BrowserTab, selector: Str, columns: Size) -> List<Text> {
  cells = tab.texts(css("{selector} tbody td")).filter(text => not text.is_empty())
  cells.chunks(columns).map(row => row.join(" | "))
}

pub fn cell(day: Int) -> Text { css("#night-{march(day)}") }

pub fn outcome_of(tab: BrowserTab, day: Int) -> Text {
  tab.click(cell(day))
  tab.texts(css(".outcome")).join("")
}
