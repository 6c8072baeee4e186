// How dates, places and amounts are written on the page.
import time { Date, Month }
import ./credits { Credits }
import ./observatory { Observatory }
import ./schedule { Schedule }
import ./season { Season }
import ./sky { Site }
import ./slot { Owner }

const month_names = [
  "January", "February", "March", "April", "May", "June", "July", "August", "September", "October",
  "November", "December",
]

pub const weekdays = ["Mon", "Tue", "Wed", "Thu", "Fri", "Sat", "Sun"]

// These stand where a partner's name or tag would.
pub const maintenance = "Maintenance"
pub const nobody = "Nobody"
pub const nobody_tag = "–"

pub fn month(number: Month) -> Text { month_names[number - 1] }
pub fn short_month(number: Month) -> Text { month_names[number - 1].first_bytes(3) }

pub fn day(date: Date) -> Text { "{weekdays[date.weekday() - 1]} {day_and_month(date)}" }

fn day_and_month(date: Date) -> Text { "{date.day} {short_month(date.month)}" }

// A date may be written as "Wed 3 Feb", "3 Feb" or "2027-02-03", in capitals or not.
pub fn is_date(text: Str, date: Date) -> Bool {
  [day(date), day_and_month(date), "{date}"].any(written => written.equals_no_case_ascii(text))
}

pub fn months_of(season: Season) -> Text {
  match season.half {
    :a => "February to July {season.year}"
    :b => "August {season.year} to January {season.year + 1}"
  }
}

pub fn place(site: Site) -> Text {
  if Observatory.at(site) is some(observatory) { return observatory.label }
  north = if site.latitude < 0 { "S" } else { "N" }
  east = if site.longitude < 0 { "W" } else { "E" }
  "{site.latitude.abs()}° {north}, {site.longitude.abs()}° {east}"
}

pub fn signed(amount: Credits) -> Text {
  if amount > 0 { "+{amount}" } else if amount < 0 { "−{amount.abs()}" } else { "0.0" }
}

pub fn listed(names: [Text]) -> Text {
  if names.size < 2 { return names.join("") }
  "{names[..names.size - 1].join(", ")} and {names[names.size - 1]}"
}

pub spec fn is_name_of(name: Str, whose: Owner, schedule: Schedule) -> Bool {
  match whose {
    :partner(position) =>
      position < schedule.roster.partners.size and name == schedule.roster.partners[position].name
    :maintenance => name == "Maintenance"
    :nobody => name == "Nobody"
  }
}

pub fn owner(schedule: Schedule, whose: Owner) -> Text {
  match whose {
    :partner(position) => schedule.roster.partners[position].name
    :maintenance => maintenance
    :nobody => nobody
  }
}

expect day(Date { year: 2027, month: 2, day: 7 }) == "Sun 7 Feb"
expect months_of(Season { year: 2027, half: :b }) == "August 2027 to January 2028"
expect listed(["A"]) == "A" and listed(["A", "B", "C"]) == "A, B and C"
expect place(Site { latitude: -0.5, longitude: 12 }) == "0.50° S, 12.00° E"
