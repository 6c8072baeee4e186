// The schedule as a list of runs, which is what a visitor books a flight by.
import fields
import json { Json }
import time { Date }
import ./credits { Credits }
import ./draft { Draft }
import ./sky { Hours }
import ./words

// Nights in a row that have the same owner.
pub data Run is fields.Fields {
  owner: Text,
  first: Date,
  last: Date,
  nights: Int = 0,
  dark: Int = 0,
  hours: Hours = 0,
  charged: Credits = 0,
}

Run is Json

pub fn runs_of(draft: Draft) -> List<Run> {
  var runs = List<Run>()
  for at, slot in draft.slots {
    date = slot.night.date
    if draft.slots.get(at - 1)?.owner != slot.owner {
      runs.push(Run { owner: words.owner(draft, slot.owner), first: date, last: date })
    }

    edit run = runs[runs.size - 1]
    run.last = date
    run.nights += 1
    run.hours += slot.night.hours
    run.charged += slot.charged()
    if slot.night.darkness() == :dark { run.dark += 1 }
  }

  runs
}
