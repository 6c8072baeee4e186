// Which nights and turns were passed on, and by whom.
import ./draft { Draft }
import ./ledger
import ./partner { Partner, has_marked_needed, has_marked_unusable }
import ./slot { Slot }

// The night is idle though the partner could use it. Until the picking is over, it may still do so.
spec fn has_passed_on(partner: Partner, slot: Slot, draft: Draft) -> Bool {
  draft.is_over()
    and slot.owner == :nobody
    and slot.hold != some(:empty)
    and not slot.is_fixed
    and slot.night.hours >= 1.0
    and not has_marked_unusable(partner, slot.night)
}

// Returns the partners that passed on the night at `at`.
pub fn passers(draft: Draft, at: Size) -> List<Partner> {
  require at < draft.slots.size
  claim result
    == draft.roster.partners.filter(partner => has_passed_on(partner, draft.slots[at], draft))

  // Nobody is said to have passed unless it asked to, is ahead and doesn't need the night.
  claim every position, partner in draft.roster.partners {
    if result.any(passer => passer.id == partner.id) {
      partner.passes_when_ahead
        and draft.accounts()[position].balance < 0
        and not has_marked_needed(partner, draft.slots[at].night)
    }
  }

  slot = draft.slots[at]
  if not slot.is_left_to_pick() or draft.next_pick() is not none { return [] }
  draft.roster.partners.filter(partner => partner.can_use(slot.night))
}

pub fn count_passed_on(draft: Draft) -> Int {
  claim result == draft.slots.count(
    slot => draft.roster.partners.any(partner => has_passed_on(partner, slot, draft))
  )

  if draft.next_pick() is not none { return 0 }
  draft.slots.count(slot => slot.is_left_to_pick() and draft.roster.can_any_use(slot.night))
}

// Returns the partners that came before the one that made pick `turn`, and had a night that they
// could use. They can only have passed.
pub fn passers_of_turn(draft: Draft, turn: Size) -> List<Partner> {
  pick = draft.picks[turn]
  var slots = copy draft.slots, spent = copy draft.spent
  for undone in draft.picks[turn..] {
    slots[undone.at].owner = :nobody
    spent[undone.position] -= slots[undone.at].cost
  }

  var found = List<Partner>()
  for position, account in ledger.settle(draft.roster.partners, spent) {
    partner = draft.roster.partners[position]
    came_before = account.balance > pick.balance
      or (account.balance == pick.balance and position < pick.position)
    if came_before and slots.any(slot => slot.is_left_to_pick() and partner.can_use(slot.night)) {
      found.push(partner)
    }
  }

  found
}
