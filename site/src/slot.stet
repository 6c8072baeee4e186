// One night in the calendar, and whose it is.
import json { Json }
import time { Date }
import ./credits { Credits }
import ./partner { PartnerId }
import ./sky { Night, is_among }

// What the scheduler has done with a night by hand, before the partners pick.
pub type Hold is Json = maintenance | empty | reserved(PartnerId)

pub fn record_holds(edit holds: Map<Date, Hold>, nights: [Night], hold: Hold?) {
  claim every date: Date {
    holds.get(date) == if is_among(date, nights) { hold } else { (old holds).get(date) }
  }

  for night in nights {
    if hold is some(kind) { holds[night.date] = kind } else { _ = holds.swap_remove(night.date) }
  }
}

// A partner is known here by its position in the roster.
pub type Owner is Json = partner(Size) | maintenance | nobody

pub data Slot {
  night: Night,
  cost: Credits,
  hold: Hold? = none,
  owner: Owner = :nobody,
  is_fixed: Bool = false,  // Its owner was settled beforehand, so no pick or reservation moves it.
}

// Keep these as patterns, since in a page that's built by Stet 56, `@hold == some(:empty)` is true
// of every hold.
pub fn Slot.is_left_to_pick(self) -> Bool {
  @owner is :nobody and @hold is not some(:empty) and not @is_fixed
}

pub fn Slot.charged(self) -> Credits {
  if @owner is :partner(_) { @cost } else { 0 }
}
