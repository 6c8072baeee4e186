// The plan, which is saved in the browser, and the schedule that follows from it.
import storage
import time
import extra/undo { History }
import widgets/toasts
import ../amendments { amendments_of }
import ../credits { Price }
import ../example { example_plan }
import ../plan { Plan }
import ../season { Season }
import ../sky { Darkness }
import ./unreadable

var coming_season = Season.after(time.date(Clock.now())) else Season { year: 2027, half: :a }
var history = History<Plan>.new(max_steps: 200)

// The price whose slider is being moved, if the latest step has changed it.
var last_repriced: Darkness? = none

// How far a replay has got, if there is one.
var picks_shown: Size? = none

live saved = storage.slot(
  "plan",
  example_plan(@coming_season),
  area: :unsent,
  on.outside_change: forget_history(),
)

pub live plan = @saved.value
pub live partners = @plan.roster.partners
pub live finished = @plan.schedule()

// The schedule that's on the page, which is unfinished during a replay.
pub live schedule = if @picks_shown is some(count) {
  @plan.schedule_after(count)
} else {
  @finished
}

pub live is_replaying = @picks_shown is not none
pub live is_published = @plan.is_published()
pub live amendments = amendments_of(@plan)
pub live is_unreadable = @saved.is_unreadable
pub live can_undo = @history.can_undo()
pub live can_redo = @history.can_redo()

pub fn show_picks(count: Size) {
  @picks_shown = if count < @finished.picks.size { count } else { none }
}

// Makes a change as one step for Undo. If it fails, nothing is saved. If another tab got there
// first, this says so and returns false.
pub fn change<E>(make_change: fn(edit Plan) fails E) -> ignorable Bool {
  before = copy @plan
  var changed = copy before
  make_change(edit changed)
  if changed == before { return true }
  if not save(changed) { return false }
  @history.record(before)
  true
}

// A whole drag of one slider is a single step for Undo.
pub fn set_price(darkness: Darkness, price: Price) {
  if price == @plan.prices.of(darkness) { return }
  if @last_repriced != darkness { @history.record(copy @plan) }
  write(it => it.set_price(darkness, price))
  @picks_shown = none
  @last_repriced = darkness

  // The sliders are off in a published season, so another tab has just published this one.
  if @is_published { show_outdated() }
}

pub fn end_drag() { @last_repriced = none }

pub fn undo() {
  var earlier = copy @plan
  if @history.undo(edit earlier) { save(earlier) }
}

pub fn redo() {
  var later = copy @plan
  if @history.redo(edit later) { save(later) }
}

data Outdated {}

// A tab may not have heard of another's save yet, so this only replaces the plan that it shows.
fn save(changed: Plan) -> ignorable Bool {
  shown = copy @plan
  write(newest => {
    if newest != shown { fail Outdated {} }
    newest = copy changed
  }) catch Outdated {} {
    show_outdated()
    return false
  }

  @picks_shown = none
  @last_repriced = none
  true
}

// Every save goes through here.
fn write<E>(make_change: pure fn(edit Plan) fails E) {
  unreadable.track(() => @saved.change(make_change))
}

fn show_outdated() {
  toasts.show(
    "The plan had changed in another tab, so that wasn't done. Check it, and try again.",
    kind: :warning,
  )
}

// Undo mustn't erase what another tab has done.
fn forget_history() {
  @history.clear()
  @picks_shown = none
  @last_repriced = none
}
