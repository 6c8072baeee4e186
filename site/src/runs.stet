// The schedule as a list of runs, which is what a visitor books a flight by.
import fields
import json { Json }
import time { Date }
import ./credits { Credits }
import ./schedule { Schedule }
import ./sky { Hours }
import ./slot { Slot }
import ./words

// Nights in a row that have the same owner.
pub data Run is fields.Fields {
  owner: Text,
  first: Date,
  last: Date,
  nights: Int = 0,
  dark: Int = 0,
  hours: Hours = 0,
  charged: Credits = 0,
}

Run is Json

pub fn Run.has_date_written(self, text: Str) -> Bool {
  @first.through(@last).any(date => words.is_date(text, date))
}

// Each night from `first` to `last` is in just one run, and no other night is in any.
pub fn covers(runs: [Run], first: Date, last: Date) -> Bool {
  runs.first()?.first == first and runs.last()?.last == last and every i, run in runs {
    run.first.day_number() <= run.last.day_number()
      and (i == 0 or run.first.day_number() == runs[i - 1].last.day_number() + 1)
  }
}

// Every night in a run belongs to the owner that the run names.
pub spec fn has_true_owners(runs: [Run], schedule: Schedule) -> Bool {
  every run in runs {
    every slot in schedule.slots { is_true_of(run, slot, schedule) }
  }
}

spec fn is_true_of(run: Run, slot: Slot, schedule: Schedule) -> Bool {
  if run.first.day_number() <= slot.night.date.day_number() <= run.last.day_number() {
    words.is_name_of(run.owner, slot.owner, schedule)
  }
}

pub fn runs_of(schedule: Schedule) -> List<Run> {
  spec has_no_gaps = every at in 1..schedule.slots.size {
    schedule.slots[at].night.date.day_number() == schedule.slots[at - 1].night.date.day_number() + 1
  }

  claim if has_no_gaps
      and schedule.slots.first() is some(first)
      and schedule.slots.last() is some(last) {
    covers(result, first.night.date, last.night.date)
  }

  claim if has_no_gaps {
    every run in result {
      run.nights == run.last.day_number() - run.first.day_number() + 1
    }
  }

  claim every run in result {
    any slot in schedule.slots { run.owner == words.owner(schedule, slot.owner) }
  }

  claim if has_no_gaps { has_true_owners(result, schedule) }

  var runs = List<Run>()
  for at, slot in schedule.slots {
    invariant if at == 0 { runs.is_empty() }
    invariant if at > 0 and has_no_gaps {
      covers(runs, schedule.slots[0].night.date, schedule.slots[at - 1].night.date)
    }

    invariant if at > 0 {
      runs.last()?.owner == words.owner(schedule, schedule.slots[at - 1].owner)
    }

    invariant if at > 0 and has_no_gaps {
      latest = schedule.slots[at - 1].night.date.day_number()
      (every run in runs { run.last.day_number() <= latest })
        and every earlier in 0..at { schedule.slots[earlier].night.date.day_number() <= latest }
    }

    invariant if has_no_gaps {
      every run in runs {
        every earlier in 0..at { is_true_of(run, schedule.slots[earlier], schedule) }
      }
    }

    date = slot.night.date
    if schedule.slots.get(at - 1)?.owner != slot.owner {
      runs.push(Run { owner: words.owner(schedule, slot.owner), first: date, last: date })
    }

    edit run = runs[runs.size - 1]
    run.last = date
    run.nights += 1
    run.hours += slot.night.hours
    run.charged += slot.charged()
    if slot.night.darkness() == :dark { run.dark += 1 }
  }

  runs
}
