// The run of nights that's selected in the calendar.
import time { Date }
import ./state

// A selection grows from its `anchor`, and the keys move its `cursor`.
data Span { anchor: Date, cursor: Date }

var span: Span? = none

// This is empty once the plan has moved to another season.
pub live nights = state.schedule.slots.map(slot => slot.night).filter(night => has(night.date))

// The one night that the Tab key stops at.
pub live cursor = if @span is some(span) and not @nights.is_empty() {
  span.cursor
} else {
  state.plan.season.first_date()
}

pub fn has(date: Date) -> Bool {
  @span is some(span) and (span.anchor <= date <= span.cursor or span.cursor <= date <= span.anchor)
}

pub fn select(first: Date, last: Date) { @span = Span { anchor: first, cursor: last } }

pub fn move_to(date: Date, extend: Bool) {
  anchor = if extend and not @nights.is_empty() { @span?.anchor else date } else { date }
  select(anchor, date)
  Window.focus("night-{date}")
  Window.scroll_into_view("night-{date}")
}

pub fn clear() {
  Window.focus("night-{@cursor}")
  @span = none
}

// Moves from the night of `date` by an arrow key. Up and Down go to the night that's drawn there.
pub fn press(event: KeyEvent, date: Date) {
  is_in_weeks = Window.matches_media("(width < 54rem)")
  rows = if event.key == "ArrowUp" { -1 } else { 1 }
  target = match event.key {
    "ArrowLeft" => date.plus_days(-1)
    "ArrowRight" => date.plus_days(1)
    "ArrowUp" | "ArrowDown" => if is_in_weeks {
      date.plus_days(7 * rows)
    } else {
      date.plus_months(rows)
    }
    "Escape" if not @nights.is_empty() => return clear()
    else => return
  }

  event.prevent_default()
  if target is some(next) and state.plan.season.dates().has(next) { move_to(next, event.shift) }
}
