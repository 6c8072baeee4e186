// The plan, which is saved in the browser, and the schedule that follows from it.
//
// Tabs share the plan, and one may not have heard of another's change by the time it saves its own.
// A change that replaces the whole plan would erase that work, so it's refused. A slider sets just
// one price, so it joins the other tab's change, unless that published the season.
import storage
import time
import extra/undo { History }
import widgets/toasts
import ../amendments { amendments_of }
import ../credits { Price }
import ../example { example_plan }
import ../plan { Plan }
import ../season { Season }
import ../sky { Darkness }
import ./unreadable

var coming_season = Season.after(time.date(Clock.now())) else Season { year: 2027, half: :a }
var history = History<Plan>.new(max_steps: 200)

// The price whose slider is being dragged, once that drag has changed it.
var dragged: Darkness? = none

// How far a replay has got, if there is one.
var picks_shown: Size? = none

live saved =
  storage.slot("plan", example_plan(@coming_season), area: :unsent, on.outside_change: catch_up())

pub live plan = @saved.value
pub live partners = @plan.roster.partners
pub live finished = @plan.schedule()

// The schedule that's on the page, which is unfinished during a replay.
pub live schedule = if @picks_shown is some(count) {
  @plan.schedule_after(count)
} else {
  @finished
}

pub live is_replaying = @picks_shown is not none
pub live is_published = @plan.is_published()
pub live amendments = amendments_of(@plan)
pub live is_unreadable = @saved.is_unreadable
pub live can_undo = @history.can_undo()
pub live can_redo = @history.can_redo()

pub fn show_picks(count: Size) {
  @picks_shown = if count < @finished.picks.size { count } else { none }
}

// Makes a change as one step for Undo. If it fails, nothing is saved. If another tab got there
// first, this says so and returns false.
pub fn change<E>(make_change: fn(edit Plan) fails E) -> ignorable Bool {
  before = copy @plan
  var changed = copy before
  make_change(edit changed)
  if changed == before { return true }
  if not save_whole(changed) { return false }
  @history.record(before)
  true
}

pub fn set_price(darkness: Darkness, price: Price) {
  if price == @plan.prices.of(darkness) { return }

  // A whole drag is one step for Undo. It's recorded first, so that it's forgotten with the rest if
  // the save joins another tab's change.
  if @dragged != darkness { @history.record(copy @plan) }
  is_saved = save(newest => {
    if newest.is_published() { fail Outdated {} }
    newest.set_price(darkness, price)
  })

  if is_saved { @dragged = darkness }
}

pub fn end_drag() { @dragged = none }

pub fn undo() {
  var earlier = copy @plan
  if @history.undo(edit earlier) { save_whole(earlier) }
}

pub fn redo() {
  var later = copy @plan
  if @history.redo(edit later) { save_whole(later) }
}

fn save_whole(changed: Plan) -> ignorable Bool {
  shown = copy @plan
  save(newest => {
    if newest != shown { fail Outdated {} }
    newest = copy changed
  })
}

// Another tab has done something that rules this change out.
data Outdated {}

// Every save goes through here. `make_change` is given the browser's plan, which may be newer than
// the one that's shown. If it refuses that, this says so and returns false.
fn save(make_change: pure fn(edit Plan) fails Outdated) -> Bool {
  replaced = unreadable.kept_text()
  @saved.change(make_change) catch Outdated {} {
    toasts.show(
      "The plan had changed in another tab, so that wasn't done. Check it, and try again.",
      kind: :warning,
    )
    return false
  }

  unreadable.note_if_set_aside(replaced)
  end_replay_and_drag()
  true
}

// This runs when the tab hears of another's change, or meets it during a save. Undo mustn't erase
// what that tab has done.
fn catch_up() {
  @history.clear()
  end_replay_and_drag()
}

// Both belong to the plan that has just been replaced.
fn end_replay_and_drag() {
  @picks_shown = none
  end_drag()
}
