// Which nights and turns were passed on, and by whom.
import ./ledger
import ./partner { Partner, has_marked_needed, has_marked_unusable }
import ./schedule { Schedule }
import ./slot { Slot }

// The night is idle though the partner could use it. Until the picking is over, it may still do so.
spec fn has_passed_on(partner: Partner, slot: Slot, schedule: Schedule) -> Bool {
  schedule.is_over()
    and slot.owner == :nobody
    and slot.hold != some(:empty)
    and not slot.is_fixed
    and slot.night.hours >= 1.0
    and not has_marked_unusable(partner, slot.night)
}

// Returns the partners that passed on the night at `at`.
pub fn passers(schedule: Schedule, at: Size) -> List<Partner> {
  require at < schedule.slots.size
  claim result == schedule.roster.partners.filter(
    partner => has_passed_on(partner, schedule.slots[at], schedule)
  )

  // Nobody is said to have passed unless it asked to, is ahead and doesn't need the night.
  claim every position, partner in schedule.roster.partners {
    if result.any(passer => passer.id == partner.id) {
      partner.passes_when_ahead
        and schedule.accounts()[position].balance < 0
        and not has_marked_needed(partner, schedule.slots[at].night)
    }
  }

  slot = schedule.slots[at]
  if not slot.is_left_to_pick() or schedule.next_pick() is not none { return [] }
  schedule.roster.partners.filter(partner => partner.can_use(slot.night))
}

pub fn count_passed_on(schedule: Schedule) -> Int {
  claim result == schedule.slots.count(
    slot => schedule.roster.partners.any(partner => has_passed_on(partner, slot, schedule))
  )

  if schedule.next_pick() is not none { return 0 }
  schedule.slots.count(slot => slot.is_left_to_pick() and schedule.roster.can_any_use(slot.night))
}

// Returns the partners that came before the one that made pick `turn`, and had a night that they
// could use. They can only have passed.
pub fn passers_of_turn(schedule: Schedule, turn: Size) -> List<Partner> {
  pick = schedule.picks[turn]
  var slots = copy schedule.slots, spent = copy schedule.spent
  for undone in schedule.picks[turn..] {
    slots[undone.at].owner = :nobody
    spent[undone.position] -= slots[undone.at].cost
  }

  var found = List<Partner>()
  for position, account in ledger.settle(schedule.roster.partners, spent) {
    partner = schedule.roster.partners[position]
    came_before = account.balance > pick.balance
      or (account.balance == pick.balance and position < pick.position)
    if came_before and slots.any(slot => slot.is_left_to_pick() and partner.can_use(slot.night)) {
      found.push(partner)
    }
  }

  found
}
