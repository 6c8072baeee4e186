// How a partner chooses a night when its turn comes.
import ./credits { Credits }
import ./partner { Partner, has_marked_needed, has_marked_unusable }
import ./sky { Hours }
import ./slot { Owner, Slot }

// `balance` is the partner's, just before the pick.
pub fn can_pick(partner: Partner, balance: Credits, slot: Slot) -> Bool {
  // The claims about turns rely on this, so here it is without its helpers.
  claim result
    == (slot.owner == :nobody
      and slot.hold != some(:empty)
      and not slot.is_fixed
      and slot.night.hours >= 1.0
      and not has_marked_unusable(partner, slot.night)
      and (not partner.passes_when_ahead or balance >= 0 or has_marked_needed(partner, slot.night)))

  slot.is_left_to_pick()
    and partner.can_use(slot.night)
    and not partner.passes_on(slot.night, balance)
}

// A partner wants a night that it needs, then one beside its own if it prefers runs, and then the
// darkest, the longest and the earliest. So no two nights rank the same.
spec fn rank(
  partner: Partner,
  position: Size,
  slots: [Slot],
  at: Size,
) -> (Bool, Bool, Int, Int, Int) {
  require at < slots.size

  night = slots[at].night
  follows_own = at > 0 and slots[at - 1].owner == :partner(position)
  precedes_own = at + 1 < slots.size and slots[at + 1].owner == :partner(position)
  is_needed = partner.wishes.get(night.date.month, night.darkness()) == :needed
  is_in_run = partner.prefers_runs and (follows_own or precedes_own)
  (is_needed, is_in_run, -night.moon, night.hours.units, -at)
}

// The partner can pick the night at `at`, and can pick none that it would rather have.
pub spec fn is_best_night(
  partner: Partner,
  position: Size,
  balance: Credits,
  slots: [Slot],
  at: Size,
) -> Bool {
  at < slots.size and can_pick(partner, balance, slots[at]) and every other, slot in slots {
    if can_pick(partner, balance, slot) {
      rank(partner, position, slots, other) <= rank(partner, position, slots, at)
    }
  }
}

// The first field that differs decides which of two nights is better.
data Appeal { is_needed: Bool, extends_run: Bool, moon_unlit: Int, hours: Hours }
Appeal is Ordered

// Returns the place in `slots` of the night that the partner at `position` would most like.
pub fn best_night(partner: Partner, position: Size, balance: Credits, slots: [Slot]) -> Size? {
  claim (result is none) == (every slot in slots { not can_pick(partner, balance, slot) })
  claim if result is some(at) { is_best_night(partner, position, balance, slots, at) }

  var best: (Size, Appeal)? = none
  for at, slot in slots {
    invariant if best is some((chosen, top)) {
      chosen < at
        and can_pick(partner, balance, slots[chosen])
        and rank(partner, position, slots, chosen)
          == (top.is_needed, top.extends_run, top.moon_unlit - 100, top.hours.units, -chosen)
    }

    invariant every earlier in 0..at {
      if can_pick(partner, balance, slots[earlier]) {
        best is some((chosen, _))
          and rank(partner, position, slots, earlier) <= rank(partner, position, slots, chosen)
      }
    }

    if not can_pick(partner, balance, slot) { continue }
    appeal = Appeal {
      is_needed: partner.wish_for(slot.night) == :needed,
      extends_run: partner.prefers_runs and has_neighbor(position, slots, at),
      moon_unlit: 100 - slot.night.moon,
      hours: slot.night.hours,
    }

    if best is some((_, best_appeal)) and appeal <= best_appeal { continue }
    best = (at, appeal)
  }

  best?.0
}

// Whether the partner at `position` has the night before the one at `at`, or the night after.
fn has_neighbor(position: Size, slots: [Slot], at: Size) -> Bool {
  owner = Owner.partner(position)
  slots.get(at - 1)?.owner == owner or slots.get(at + 1)?.owner == owner
}
