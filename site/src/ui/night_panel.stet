// Describes the nights that are selected.
import icons { Icon }
import time { Date }
import ../explain
import ../sky { Night }
import ../wish_notes
import ../words
import ./hold_buttons { HoldButtons }
import ./moon { NightMoon }
import ./selection
import ./state
import ./swap_controls { SwapControls }
import ./unusable_buttons { UnusableButtons }

pub view NightPanel() {
  first = selection.nights.first() else return
  last = selection.nights.last() else return

  <section
    class="panel night-panel"
    aria-label="Selected nights"
    on.keydown.escape={selection.clear()}
  >
    <div class="summary">
      <NightMoon night={first}/>
      <div aria-live="polite">
        if first == last {
          <OneNight night={first}/>
        } else {
          <SeveralNights first={first.date} last={last.date}/>
        }
      </div>
      <button class="ghost icon" aria-label="Clear the selection" on.click={selection.clear()}>
        <Icon name={icons.x}/>
      </button>
    </div>
    <div class="controls">
      <LastNightField first={first.date} last={last.date}/>
      if state.is_published {
        <SwapControls first={first.date} size={selection.nights.size}/>
      }
      <HoldButtons/>
      if not state.partners.is_empty() { <UnusableButtons/> }
    </div>
    <WishNote/>
  </section>
}

view WishNote() {
  note = wish_notes.ruled_out(state.partners, selection.nights) else return

  <p class="ruled-out muted">{note}</p>
}

view OneNight(night: Night) {
  at = state.schedule.slots.find_where(slot => slot.night == night) else return
  prices = state.plan.prices

  <h2>{words.day(night.date)}</h2>
  <p class="facts muted">
    "{night.darkness().label}, moon {night.moon}% · "
    "{night.hours} hours at {prices.of(night.darkness())} = {prices.cost(night)} credits"
  </p>
  <p class="outcome">
    if state.plan.publication is some(published) {
      {explain.amended(state.schedule, at, published.sent[at], state.plan.version())}
    } else {
      {explain.outcome(state.schedule, at)}
    }
  </p>
}

view SeveralNights(first: Date, last: Date) {
  hours = selection.nights.sum(night => night.hours)
  cost = selection.nights.sum(night => state.plan.prices.cost(night))

  <h2>"{words.day(first)} to {words.day(last)}"</h2>
  <p class="facts muted">"{selection.nights.size} nights · {hours} hours · {cost} credits"</p>
}

// This selects a run of nights where there's no Shift key to hold.
view LastNightField(first: Date, last: Date) {
  <label>
    "Through"
    <select value={last} on.change={selection.select(first, value)}>
      for date in first.through(state.plan.season.last_date()) key date {
        <option value="{date}">{words.day(date)}</option>
      }
    </select>
  </label>
}
