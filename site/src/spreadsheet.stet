import csv
import ./draft { Draft }
import ./words

// The calendar as CSV, with a row for each night.
pub fn calendar_csv(schedule: Draft) -> Text {
  var writer = csv.Writer.for_people(',')
  writer.write_row(["Night", "Whose", "Darkness", "Moon %", "Hours", "Credits"])
  for slot in schedule.slots {
    night = slot.night
    writer.write_row([
      "{night.date}",
      words.owner(schedule, slot.owner),
      night.darkness().label,
      "{night.moon}",
      "{night.hours}",
      "{slot.charged()}",
    ])
  }

  // Excel needs this mark to read accented names.
  "\u{feff}{writer.take_text()}"
}
