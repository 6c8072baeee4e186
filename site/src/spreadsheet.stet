import csv
import ./amendments { Amendment }
import ./schedule { Schedule }
import ./words

// Excel needs this mark to read accented names.
const excel_mark = "\u{feff}"

// The calendar as CSV, with a row for each night.
pub fn calendar_csv(schedule: Schedule) -> Text {
  var writer = csv.Writer.for_people(',')
  writer.write_row(["Night", "Whose", "Darkness", "Moon %", "Hours", "Credits"])
  for slot in schedule.slots {
    night = slot.night
    writer.write_row([
      "{night.date}",
      words.owner(schedule, slot.owner),
      night.darkness().label,
      "{night.moon}",
      "{night.hours}",
      "{slot.charged()}",
    ])
  }

  excel_mark + writer.take_text()
}

pub fn changes_csv(rows: [Amendment]) -> Text {
  var writer = csv.Writer.for_people(',')
  writer.write_row(["First night", "Last night", "Nights", "From", "To", "Credits"])
  for row in rows {
    writer.write_row(["{row.first}", "{row.last}", "{row.nights}", row.from, row.to, "{row.cost}"])
  }

  excel_mark + writer.take_text()
}
