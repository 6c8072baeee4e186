// Observatories count time in half years. A runs from February to July, and B from August to the
// January after.
import json { Json }
import time { Date }

pub type Half is Json = a | b

// The formulas in sky.stet drift too far to be trusted outside these years.
pub type Year = Int where 1900 <= it <= 2200, "Choose a year from 1900 to 2200."

pub data Season is Json { year: Year, half: Half }

pub fn Half.other(self) -> Half {
  if self == :a { :b } else { :a }
}

pub fn Half.months(self) -> List<time.Month> {
  if self == :a { [2, 3, 4, 5, 6, 7] } else { [8, 9, 10, 11, 12, 1] }
}

// The first season that begins after `today`, which is the one that a scheduler is working on.
pub fn Season.after(today: Date) -> Season? {
  if today.month >= 8 {
    return Season { year: try Year.of(today.year + 1), half: :a }
  }

  Season { year: try Year.of(today.year), half: if today.month == 1 { :a } else { :b } }
}

pub fn Season.is_before(self, other: Season) -> Bool {
  @year < other.year or (@year == other.year and @half == :a and other.half == :b)
}

pub fn Season.next(self) -> Season? {
  claim (result is none) == (@year == 2200 and @half == :b)
  claim if result is some(next) {
    next.half != @half and next.year == if @half == :a { @year } else { @year + 1 }
  }

  Season.after(@first_date())
}

pub fn Season.name(self) -> Text { "{@year}{@half.name.upper_ascii()}" }

pub fn Season.first_date(self) -> Date {
  Date { year: @year, month: if @half == :a { 2 } else { 8 }, day: 1 }
}

pub fn Season.last_date(self) -> Date {
  match @half {
    :a => Date { year: @year, month: 7, day: 31 }
    :b => Date { year: @year + 1, month: 1, day: 31 }
  }
}

pub fn Season.dates(self) -> List<Date> { @first_date().through(@last_date()) }
