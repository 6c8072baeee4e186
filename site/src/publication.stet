// What a plan keeps of a published season, whose nights are no longer worked out from the rest.
import json { Json }
import time { Date }
import ./credits { Prices, is_cost_of }
import ./partner { Balance, has_marked_unusable }
import ./roster { Roster }
import ./schedule { Schedule, may_own }
import ./sky { Night, is_among }
import ./slot { Hold, Owner }

pub type Version = Int where it >= 1

// The owners are in date order. The partners can't change meanwhile, so positions stay true.
pub data Publication is Json {
  owners: List<Owner>,        // Whose each night is now.
  sent: List<Owner>,          // Whose it was in the latest version.
  brought_in: List<Balance>,  // What each partner had brought in then, before any later debt.
}

pub fn Publication.of(schedule: Schedule) -> Publication {
  claim result.owners == schedule.owners() and result.sent == result.owners
  claim result.brought_in == schedule.roster.partners.map(partner => partner.brought_forward)
  claim result.brought_in.sum() == 0

  owners = schedule.owners()
  Publication {
    owners,
    sent: owners,
    brought_in: schedule.roster.partners.map(partner => partner.brought_forward),
  }
}

// Each night has one owner, that may have it. Its owner in the latest version only has to exist,
// since it may have ruled the night out.
pub fn Publication.fits(self, roster: Roster, nights: [Night], holds: Map<Date, Hold>) -> Bool {
  @owners.size == nights.size
    and (every at, night in nights { may_own(@owners[at], night, holds.get(night.date), roster) })
    and @sent.size == nights.size
    and not @sent.any(owner => owner is :partner(position) and position >= roster.partners.size)
    and @brought_in.size == roster.partners.size
}

pub fn Publication.count_changed(self) -> Int {
  proved require @sent.size == @owners.size
  claim result == range_list(0, @owners.size).count(at => @owners[at] != @sent[at])
  claim (result == 0) == (@owners == @sent)

  var count = 0
  for at, owner in @owners {
    if owner != @sent[at] { count += 1 }
  }

  count
}

// Each night that its owner has ruled out goes to nobody, and nothing else changes. There are
// `count` such nights.
pub spec fn is_given_back(
  before: Publication,
  after: Publication,
  roster: Roster,
  nights: [Night],
  count: Int,
) -> Bool {
  after == Publication { ..before, owners: after.owners }
    and after.owners.size == before.owners.size
    and before.owners.size == nights.size
    and count
      == before.owners.count(owner => owner is :partner(_))
        - after.owners.count(owner => owner is :partner(_))
    and every at, owner in before.owners {
      is_ruled_out = owner is :partner(position)
        and position < roster.partners.size
        and has_marked_unusable(roster.partners[position], nights[at])
      after.owners[at] == if is_ruled_out { Owner.nobody } else { owner }
    }
}

pub fn Publication.give_back(edit self, roster: Roster, nights: [Night]) -> Int {
  proved require @owners.size == nights.size
  claim is_given_back(old self, self, roster, nights, result)

  var count = 0
  for at, night in nights {
    :partner(position) = @owners[at] else continue
    if roster.partners[position].wish_for(night) != :unusable { continue }
    @owners[at] = :nobody
    count += 1
  }

  count
}

// Gives the nights in `given` to whoever holds them, or else to whoever picks. The rest are fixed.
pub fn Publication.share_out(
  self,
  given: [Night],
  roster: Roster,
  nights: [Night],
  prices: Prices,
  holds: Map<Date, Hold>,
) -> Schedule {
  proved require @owners.size == nights.size and every at, night in nights {
    is_among(night.date, given) or may_own(@owners[at], night, holds.get(night.date), roster)
  }

  claim identical(result.roster, roster) and result.slots.size == nights.size and result.is_over()
  claim every at, slot in result.slots {
    slot.night == nights[at]
      and slot.hold == holds.get(slot.night.date)
      and is_cost_of(slot.cost, slot.night, prices)
      and slot.is_fixed == not is_among(slot.night.date, given)
      and if slot.is_fixed { slot.owner == @owners[at] }
  }

  fixed = List.filled_by(nights.size, at => {
    if given.any(night => night.date == nights[at].date) { none } else { some(@owners[at]) }
  })

  var schedule = Schedule(roster, nights, prices, holds, fixed: fixed)
  schedule.finish()
  schedule
}
