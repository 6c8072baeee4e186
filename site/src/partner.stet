// A partner institution, and what it has said about the nights that it can use.
import json { Json }
import time { Date, Month }
import ./credits { Credits }
import ./sky { Darkness, Night }

pub type Wish is Json = needed | usable | unusable

// For each month from January, there's a wish for each darkness.
pub data Wishes is Json { months: [[Wish; 3]; 12] = [[Wish.usable; 3]; 12] }

pub fn Wishes.get(self, month: Month, darkness: Darkness) -> Wish {
  @months[month - 1][Int(darkness)]
}

pub fn Wishes.set(edit self, month: Month, darkness: Darkness, wish: Wish) {
  claim @get(month, darkness) == wish
  claim every other_month: Month {
    every other: Darkness {
      (other_month == month and other == darkness)
        or @get(other_month, other) == (old self).get(other_month, other)
    }
  }

  @months[month - 1][Int(darkness)] = wish
}

pub type PartnerId = Int
pub type Color is Json = amber | sky | rose | mint | violet | lime | rust | pearl

// Shares are relative, so 2, 1 and 1 mean the same as 50, 25 and 25.
pub type Share = Int where 1 <= it <= 10_000, "A share is a whole number from 1 to 10,000."

// The limit is tens of thousands of seasons' worth. It keeps a damaged file from overflowing a sum.
pub type Balance = Credits where -1_000_000_000 <= it <= 1_000_000_000

pub spec fn is_within_limit(balance: Credits) -> Bool { -1_000_000_000 <= balance <= 1_000_000_000 }

pub data Partner is Json {
  key id: PartnerId,
  name: Text,
  tag: Text,  // A few letters that stand for it in the calendar.
  color: Color = :amber,
  share: Share,
  wishes: Wishes = Wishes {},
  unusable_dates: Set<Date> = Set(),
  prefers_runs: Bool = true,     // Visitors want their nights next to each other.
  brought_forward: Balance = 0,  // This is positive if the others owe it time.
  passes_when_ahead: Bool = false,
}

// They have the same id, name, share, marks and all the rest.
pub spec fn is_same_but_for_balance(a: Partner, b: Partner) -> Bool {
  identical(a, Partner { ..b, brought_forward: a.brought_forward })
}

// The wish for the night's month and darkness, whether or not its date is marked.
pub fn Partner.month_wish(self, night: Night) -> Wish {
  @wishes.get(night.date.month, night.darkness())
}

pub fn Partner.wish_for(self, night: Night) -> Wish {
  if @unusable_dates.has(night.date) { :unusable } else { @month_wish(night) }
}

// A partner can rule a night out by its date, or by its month and darkness.
pub spec fn has_marked_unusable(partner: Partner, night: Night) -> Bool {
  partner.unusable_dates.has(night.date)
    or partner.wishes.get(night.date.month, night.darkness()) == :unusable
}

pub spec fn has_marked_needed(partner: Partner, night: Night) -> Bool {
  partner.wishes.get(night.date.month, night.darkness()) == :needed
    and not partner.unusable_dates.has(night.date)
}

// Whether the partner would turn the night down, when it has this balance.
pub fn Partner.passes_on(self, night: Night, balance: Credits) -> Bool {
  @passes_when_ahead and balance < 0 and @wish_for(night) != :needed
}

pub fn Partner.can_use(self, night: Night) -> Bool {
  claim result == (night.is_long_enough() and not has_marked_unusable(self, night))

  night.is_long_enough() and @wish_for(night) != :unusable
}
