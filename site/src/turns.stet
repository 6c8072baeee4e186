// What makes a turn fair, and a schedule the result of fair turns. This is for claims.
import ./choice { can_pick, is_best_night }
import ./credits { Credits }
import ./ledger
import ./partner { Partner }
import ./schedule { Pick }
import ./slot { Slot }

// How a schedule stood between two turns.
pub data Stage { slots: List<Slot>, spent: List<Credits> }

spec fn charge(slot: Slot, position: Size) -> Credits {
  if slot.owner == :partner(position) { slot.cost } else { 0 }
}

pub spec fn is_spending_of(spent: [Credits], partners: [Partner], slots: [Slot]) -> Bool {
  spent.size == partners.size
    and every position, credits in spent { credits == slots.sum(slot => charge(slot, position)) }
}

// Nobody who could have picked is further behind, or as far behind and listed earlier. The partner
// that picks takes its best night.
pub spec fn is_fair_turn(partners: [Partner], slots: [Slot], spent: [Credits], pick: Pick) -> Bool {
  if not is_spending_of(spent, partners, slots) { return false }
  accounts = ledger.settle(partners, spent)
  accounts.size == partners.size
    and pick.position < partners.size
    and pick.balance == accounts[pick.position].balance
    and is_best_night(partners[pick.position], pick.position, pick.balance, slots, pick.at)
    and every position, partner in partners {
      balance = accounts[position].balance
      if slots.any(slot => can_pick(partner, balance, slot)) {
        balance < pick.balance or (balance == pick.balance and position >= pick.position)
      }
    }
}

// The pick's night has gone to its partner, and no other has changed.
pub spec fn is_given(before: [Slot], after: [Slot], pick: Pick) -> Bool {
  after.size == before.size and every at, slot in before {
    after[at] == if at == pick.at { Slot { ..slot, owner: :partner(pick.position) } } else { slot }
  }
}

// Before the first turn, a partner has only the nights that were fixed or reserved for it.
pub spec fn is_opening(partners: [Partner], slots: [Slot]) -> Bool {
  every slot in slots {
    if slot.owner is :partner(position) and not slot.is_fixed {
      position < partners.size and slot.hold == some(:reserved(partners[position].id))
    }
  }
}

// Each pick was a fair turn, which led from one stage to the next.
pub spec fn is_fair_history(partners: [Partner], stages: [Stage], picks: [Pick]) -> Bool {
  stages.size == picks.size + 1
    and is_opening(partners, stages[0].slots)
    and every turn, pick in picks {
      is_fair_turn(partners, stages[turn].slots, stages[turn].spent, pick)
        and is_given(stages[turn].slots, stages[turn + 1].slots, pick)
    }
}

// The rules leave nothing to chance: from one opening, fair turns always go the same way.
pub proof fn fair_histories_agree(
  partners: [Partner],
  stages: [Stage],
  picks: [Pick],
  other_stages: [Stage],
  other_picks: [Pick],
  turns: Size,
) {
  require is_fair_history(partners, stages, picks)
  require is_fair_history(partners, other_stages, other_picks)
  require stages[0].slots == other_stages[0].slots
  require turns <= picks.size and turns <= other_picks.size
  claim stages[turns].slots == other_stages[turns].slots
  claim every turn in 0..turns { picks[turn] == other_picks[turn] }

  if turns > 0 {
    fair_histories_agree(partners, stages, picks, other_stages, other_picks, turns - 1)
    stage = stages[turns - 1]
    prove stage.spent == other_stages[turns - 1].spent
    one_turn_is_fair(partners, stage, picks[turns - 1], other_picks[turns - 1])
  }
}

proof fn one_turn_is_fair(partners: [Partner], stage: Stage, pick: Pick, other: Pick) {
  require is_fair_turn(partners, stage.slots, stage.spent, pick)
  require is_fair_turn(partners, stage.slots, stage.spent, other)
  claim pick == other
}
