// How a partner chooses a night when its turn comes.
import ./partner { Partner }
import ./sky { Hours }
import ./slot { Owner, Slot }

pub fn can_pick(partner: Partner, slot: Slot) -> Bool {
  slot.is_open() and partner.can_use(slot.night)
}

spec fn has_open_need(partner: Partner, slots: [Slot]) -> Bool {
  any slot in slots {
    can_pick(partner, slot) and partner.wish_for(slot.night) == :needed
  }
}

// The first field that differs decides which of two nights is better.
data Appeal { is_needed: Bool, extends_run: Bool, moon_unlit: Int, hours: Hours }
Appeal is Ordered

// Returns the place in `slots` of the night that the partner at `position` would most like.
pub fn best_night(partner: Partner, position: Size, slots: [Slot]) -> Size? {
  claim (result is none) == (every slot in slots { not can_pick(partner, slot) })
  claim if result is some(at) { at < slots.size and can_pick(partner, slots[at]) }

  // It never settles for a night that's only usable while one that it needs is open.
  claim if result is some(at) and has_open_need(partner, slots) {
    partner.wish_for(slots[at].night) == :needed
  }

  var best: (Size, Appeal)? = none
  for at, slot in slots {
    invariant if best is some((chosen, top)) {
      top.is_needed == (partner.wish_for(slots[chosen].night) == :needed)
    }

    invariant if best?.1.is_needed != some(true) { not has_open_need(partner, slots[..at]) }

    if not can_pick(partner, slot) { continue }
    appeal = Appeal {
      is_needed: partner.wish_for(slot.night) == :needed,
      extends_run: partner.prefers_runs and has_neighbor(position, slots, at),
      moon_unlit: 100 - slot.night.moon,
      hours: slot.night.hours,
    }

    if best is some((_, best_appeal)) and appeal <= best_appeal { continue }
    best = (at, appeal)
  }

  best?.0
}

// Whether the partner at `position` has the night before the one at `at`, or the night after.
fn has_neighbor(position: Size, slots: [Slot], at: Size) -> Bool {
  owner = Owner.partner(position)
  slots.get(at - 1)?.owner == owner or slots.get(at + 1)?.owner == owner
}
