// Two stretches of a published season's nights, which are to exchange owners.
import time { Date }
import ./partner { has_marked_unusable }
import ./roster { Roster }
import ./sky { Night, is_among }
import ./slot { Hold, Owner, record_holds }

// Each stretch has `size` nights. They begin at the positions `first` and `other` in the season.
pub data Swap { first: Size, other: Size, size: Size }

// `skipped` counts the pairs that stayed as they were because of the partners in `unable`.
pub data SwapOutcome { changed: Int = 0, skipped: Int = 0, unable: Set<Owner> = Set() }

// The stretches don't overlap, and neither runs past the end of a season that has this many nights.
pub fn Swap.fits(self, nights: Size) -> Bool {
  claim result
    == (@first + @size <= nights
      and @other + @size <= nights
      and (@first + @size <= @other or @other + @size <= @first))

  (@first - @other).abs() >= @size and max(@first, @other) + @size <= nights
}

// Every swap for the `size` nights from `first`, in date order.
pub fn choices(first: Size, size: Size, nights: Size) -> List<Swap> {
  claim every swap in result {
    swap.first == first and swap.size == size and swap.fits(nights)
  }

  claim every other in 0..nights {
    swap = Swap { first, other, size }
    if swap.fits(nights) { result.has(swap) }
  }

  List.filled_by(nights, other => Swap { first, other, size }).filter(swap => swap.fits(nights))
}

spec fn suits(owner: Owner, night: Night, roster: Roster) -> Bool {
  if owner is :partner(position) {
    position < roster.partners.size
      and night.hours >= 1.0
      and not has_marked_unusable(roster.partners[position], night)
  }
}

// Two paired nights change hands if their owners differ, and each may have the other's night.
spec fn is_exchange(a: Int, b: Int, owners: [Owner], roster: Roster, nights: [Night]) -> Bool {
  0 <= a < nights.size
    and 0 <= b < nights.size
    and owners.size == nights.size
    and owners[a] != owners[b]
    and suits(owners[a], nights[b], roster)
    and suits(owners[b], nights[a], roster)
}

pub spec fn Swap.count_exchanges(self, owners: [Owner], roster: Roster, nights: [Night]) -> Int {
  range_list(0, @size).count(i => is_exchange(@first + i, @other + i, owners, roster, nights))
}

// The night that's paired with the one at `at`. One that's in neither stretch is its own twin.
spec fn twin_of(at: Int, first: Int, other: Int, size: Int) -> Int {
  if first <= at < first + size { return other + (at - first) }
  if other <= at < other + size { return first + (at - other) }
  at
}

// `hold` gives a night to `owner`, whose night in the other stretch had the hold `other`.
spec fn is_given_to(owner: Owner, hold: Hold?, other: Hold?, roster: Roster) -> Bool {
  match owner {
    :partner(position) =>
      position < roster.partners.size and hold == some(:reserved(roster.partners[position].id))
    :maintenance => hold == some(:maintenance)
    :nobody => if other == some(:empty) { hold == some(:empty) } else { hold is none }
  }
}

// `owners` and `holds` are what the swap makes of `before` and `held`.
pub spec fn Swap.leads_to(
  self,
  owners: [Owner],
  holds: Map<Date, Hold>,
  before: [Owner],
  held: Map<Date, Hold>,
  roster: Roster,
  nights: [Night],
) -> Bool {
  owners.size == nights.size
    and before.size == nights.size
    and (every date: Date { is_among(date, nights) or holds.get(date) == held.get(date) })
    and every at, night in nights {
      twin = twin_of(at, @first, @other, @size)
      if is_exchange(at, twin, before, roster, nights) {
        owners[at] == before[twin]
          and is_given_to(owners[at], holds.get(night.date), held.get(nights[twin].date), roster)
      } else {
        owners[at] == before[at] and holds.get(night.date) == held.get(night.date)
      }
    }
}

// Exchanges the two stretches' owners, night for night. A pair is skipped if it would give a
// partner a night that it can't use.
pub fn Swap.apply(
  self,
  edit owners: List<Owner>,
  edit holds: Map<Date, Hold>,
  roster: Roster,
  nights: [Night],
) -> SwapOutcome {
  proved require @fits(nights.size) and owners.size == nights.size
  proved require every at, night in nights {
    night.date.day_number() == nights[0].date.day_number() + at
  }

  claim @leads_to(owners, holds, old owners, old holds, roster, nights)
  claim result.changed == 2 * @count_exchanges(old owners, roster, nights)
  claim is_permutation(owners, old owners)

  var outcome = SwapOutcome {}
  for i in 0..@size {
    // So far, it's as if the stretches had only `i` nights.
    spec done = Swap { ..self, size: i }

    invariant done.leads_to(owners, holds, old owners, old holds, roster, nights)
    invariant outcome.changed == 2 * done.count_exchanges(old owners, roster, nights)
    invariant is_permutation(owners, old owners)

    (here, there) = (@first + i, @other + i)
    (leaving, coming) = (owners[here], owners[there])
    if leaving == coming { continue }
    can_leave = can_take(leaving, nights[there], roster)
    can_come = can_take(coming, nights[here], roster)
    if not can_leave { outcome.unable.add(leaving) }
    if not can_come { outcome.unable.add(coming) }
    if not (can_leave and can_come) {
      outcome.skipped += 1
      continue
    }

    hold_here = hold_after_swap(coming, holds.get(nights[there].date), roster)
    hold_there = hold_after_swap(leaving, holds.get(nights[here].date), roster)
    record_holds(edit holds, [nights[here]], hold_here)
    record_holds(edit holds, [nights[there]], hold_there)
    owners.swap(here, there)
    outcome.changed += 2
  }

  outcome
}

fn can_take(owner: Owner, night: Night, roster: Roster) -> Bool {
  :partner(position) = owner else return true
  roster.partners[position].can_use(night)
}

// What's decided for a night that goes to `owner`, in exchange for one that had the hold `other`.
fn hold_after_swap(owner: Owner, other: Hold?, roster: Roster) -> Hold? {
  match owner {
    :partner(position) => :reserved(roster.partners[position].id)
    :maintenance => :maintenance
    :nobody => if other is some(:empty) { :empty } else { none }
  }
}
