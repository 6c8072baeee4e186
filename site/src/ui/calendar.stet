// The season as a lunar calendar, with a row for each month. On a phone, each month folds into
// weeks.
import ../amendments
import ../passing
import ../sky { Darkness }
import ../slot { Slot }
import ../words
import ./moon { Moon, NightMoon }
import ./publishing { Publishing }
import ./replay { Replay }
import ./selection
import ./state
import ./tag { OwnerTag }

live changed_dates = Set.of(state.amendments.flat_map(row => row.first.through(row.last)))

pub view Calendar() {
  <section class="panel calendar" class.published={state.is_published} aria-label="Calendar">
    <header>
      <hgroup>
        <h2>{words.months_of(state.plan.season)}</h2>
        <Totals slots={state.schedule.slots}/>
        if state.is_published { <OpenNights/> } else { <PassedOn/> }
      </hgroup>
      <Legend/>
    </header>
    <Publishing/>
    <div class="months">
      for month in state.plan.season.half.months() {
        <Month slots={state.schedule.slots.filter(slot => slot.night.date.month == month)}/>
      }
    </div>
    <Replay/>
  </section>
}

view Totals(slots: [Slot]) {
  shared = slots.count(slot => slot.owner is :partner(_))
  maintained = slots.count(slot => slot.owner is :maintenance)
  idle = slots.count(slot => slot.owner is :nobody)

  <p class="totals">
    "{slots.size} nights: {shared} to partners, {maintained} to maintenance, {idle} to nobody"
  </p>
}

view PassedOn() {
  count = passing.count_passed_on(state.schedule)

  if count > 0 {
    <p class="passed-on">"{count.with_noun("night was", "nights were")} passed on."</p>
  }
}

view OpenNights() {
  count = amendments.count_open(state.schedule)

  <p class="open-nights">"{count.with_noun("night is", "nights are")} open."</p>
}

view Legend() {
  <ul class="legend">
    for darkness in Darkness.all {
      count = state.schedule.slots.count(slot => slot.night.darkness() == darkness)
      <li class="sky-{darkness.name}">
        <Moon lit={darkness.typical_moon}/>"{count} {darkness.label.lower_ascii()}"
      </li>
    }
  </ul>
}

view Month(slots: [Slot]) {
  first = slots.first()?.night else return
  last = slots.last()?.night else return

  <div
    class="month"
    role="group"
    aria-label={words.month(first.date.month)}
    style.--first-weekday={first.date.weekday()}
  >
    <h3>{words.short_month(first.date.month)} <small>"{first.hours}–{last.hours} h"</small></h3>
    <div class="weekdays" aria-hidden="true">
      for weekday in words.weekdays { <span>{weekday}</span> }
    </div>
    <div class="nights">
      for at, slot in slots key at {
        <NightCell
          slot={slot}
          starts_run={slots.get(at - 1)?.owner != slot.owner}
          ends_run={slots.get(at + 1)?.owner != slot.owner}
        />
      }
    </div>
  </div>
}

view NightCell(slot: Slot, starts_run: Bool, ends_run: Bool) {
  night = slot.night
  is_changed = @changed_dates.has(night.date)
  note = if is_changed { ", changed" } else { "" }

  <button
    id="night-{night.date}"
    class="plain night sky-{night.darkness().name}"
    class.starts-run={starts_run}
    class.ends-run={ends_run}
    class.next={replay.next_date == night.date}
    class.held={slot.hold is some(:reserved(_) | :empty)}
    class.changed={is_changed}
    class.marked={state.partners.any(partner => partner.unusable_dates.has(night.date))}
    aria-label="{words.day(night.date)}, {night.darkness().label.lower_ascii()}: {words.owner(state.schedule, slot.owner)}{note}"
    aria-pressed={selection.has(night.date)}
    tabindex={if selection.cursor == night.date { 0 } else { -1 }}
    on.click={selection.move_to(night.date, event.shift)}
    on.keydown={selection.press(event, night.date)}
  >
    <span class="day">{night.date.day}</span>
    <NightMoon night={night}/>
    <OwnerTag owner={slot.owner}/>
  </button>
}
