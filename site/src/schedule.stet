// Whose each night of a season is, and the picks that led there. The partners pick one night at a
// time, and whoever is furthest behind its share goes next.
//
// A draft and a published season each have a Schedule. A published season's nights are all fixed,
// so nobody has anything to pick.
import time { Date }
import ./choice { best_night, can_pick, is_best_night }
import ./credits { Credits, Prices, is_cost_of }
import ./ledger { Account, is_fair_part }
import ./partner { Partner, has_marked_needed, has_marked_unusable }
import ./roster { Roster }
import ./sky { Night }
import ./slot { Hold, Owner, Slot }
import ./turns { Stage, is_fair_history, is_fair_turn, is_given, is_spending_of }

// The partner at `position` takes the night at `at`. `balance` is its balance just before.
pub data Pick { position: Size, at: Size, balance: Credits }

// These claims hold after every pick, and not just at the end.
pub type Schedule {
  pub readonly roster: Roster,
  pub readonly slots: List<Slot>,
  pub readonly spent: List<Credits>,
  pub readonly picks: List<Pick> = [],
  stages: ProofOnly<List<Stage>>,
}
  // No partner has a night that it marked unusable.
  claim every slot in @slots {
    if slot.owner is :partner(position) {
      position < @roster.partners.size
        and not has_marked_unusable(@roster.partners[position], slot.night)
    }
  }
  // Nobody pays for a night that's too short to use, even by a reservation.
  claim every slot in @slots {
    if slot.owner is :partner(_) { slot.night.hours >= 1.0 }
  }
  // Maintenance has just the nights that were set aside for it, and an empty night stays empty.
  claim every slot in @slots {
    (slot.owner == :maintenance) == (slot.hold == some(:maintenance))
  }
  claim every slot in @slots {
    if slot.hold == some(:empty) { slot.owner == :nobody }
  }
  // A partner has every night that was reserved for it, if it can use that night and the night
  // isn't fixed.
  claim every slot in @slots {
    every position, partner in @roster.partners {
      if slot.hold == some(:reserved(partner.id)) and partner.can_use(slot.night) {
        slot.is_fixed or slot.owner == :partner(position)
      }
    }
  }
  // Each partner pays for its own nights, and for no others.
  claim is_spending_of(@spent, @roster.partners, @slots)
  // The schedule is what the reservations and then the picks made, and every pick was a fair turn.
  claim is_fair_history(@roster.partners, @stages, @picks)
  claim @stages.last() == Stage { slots: @slots, spent: @spent }
  // A partner that asked to pass never picks a night that it doesn't need while it's ahead.
  claim every pick in @picks {
    pick.position < @roster.partners.size
      and pick.at < @slots.size
      and if @roster.partners[pick.position].passes_when_ahead and pick.balance < 0 {
        has_marked_needed(@roster.partners[pick.position], @slots[pick.at].night)
      }
  }

// Whether a night with this hold may be fixed to `owner`.
pub fn may_own(owner: Owner, night: Night, hold: Hold?, roster: Roster) -> Bool {
  match owner {
    :partner(position) => position < roster.partners.size
      and roster.partners[position].can_use(night)
      and hold is not some(:maintenance | :empty)
    :maintenance => hold is some(:maintenance)
    :nobody => hold is not some(:maintenance)
  }
}

// A schedule in which nobody has picked yet. A night keeps any owner that's at its place in
// `fixed`.
pub fn Schedule.new(
  roster: Roster,
  nights: [Night],
  prices: Prices,
  holds: Map<Date, Hold>,
  fixed: [Owner?] = [],
) -> Schedule {
  proved require every at, night in nights {
    if fixed_owner(fixed, at) is some(owner) {
      may_own(owner, night, holds.get(night.date), roster)
    }
  }

  claim identical(result.roster, roster) and result.slots.size == nights.size
  claim every at, slot in result.slots {
    slot.night == nights[at]
      and slot.hold == holds.get(slot.night.date)
      and is_cost_of(slot.cost, slot.night, prices)
      and fixed_owner(fixed, at) == if slot.is_fixed { some(slot.owner) } else { none }
  }

  slots = List.filled_by(nights.size, at => {
    night = nights[at]
    hold: Hold? = holds.get(night.date)
    settled = fixed_owner(fixed, at)
    owner = settled else first_owner(roster, night, hold)
    Slot { night, cost: prices.cost(night), hold, owner, is_fixed: settled is not none }
  })

  spent = spending(roster.partners, slots)
  Schedule { roster, slots, spent, stages: proof_only([Stage { slots, spent }]) }
}

pub fn spending(partners: [Partner], slots: [Slot]) -> List<Credits> {
  claim is_spending_of(result, partners, slots)

  List.filled_by(partners.size, position => {
    slots.sum(slot => if slot.owner == :partner(position) { slot.cost } else { 0 })
  })
}

fn fixed_owner(fixed: [Owner?], at: Size) -> Owner? { try fixed.get(at) }

// Even the scheduler can't force a night on a partner, so such a reservation is passed over.
fn first_owner(roster: Roster, night: Night, hold: Hold?) -> Owner {
  match hold {
    some(:maintenance) => :maintenance
    some(:reserved(id)) => {
      position = roster.position_of(id) else return :nobody
      if roster.partners[position].can_use(night) { :partner(position) } else { :nobody }
    }
    else => :nobody
  }
}

pub fn Schedule.accounts(self) -> List<Account> {
  claim result.size == @roster.partners.size
  claim result.sum(account => account.balance) == 0
  claim every position, account in result {
    partner = @roster.partners[position]
    account.spent == @spent[position]
      and is_fair_part(account.due.units, @spent.sum().units, partner, @roster.partners)
      and account.balance == partner.brought_forward + account.due - account.spent
  }

  ledger.settle(@roster.partners, @spent)
}

pub fn Schedule.owners(self) -> List<Owner> {
  claim result.size == @slots.size
  claim every at, slot in @slots {
    result[at] == slot.owner and may_own(slot.owner, slot.night, slot.hold, @roster)
  }

  @slots.map(slot => slot.owner)
}

pub fn Schedule.nights_of(self, owner: Owner) -> List<Night> {
  claim result.size == @slots.count(slot => slot.owner == owner)
  claim every slot in @slots {
    if slot.owner == owner { result.has(slot.night) }
  }

  @slots.filter(slot => slot.owner == owner).map(slot => slot.night)
}

// Whether there's a night left that the partner can use, and wouldn't pass on with this balance.
spec fn Schedule.is_still_picking(self, partner: Partner, balance: Credits) -> Bool {
  @slots.any(slot => can_pick(partner, balance, slot))
}

pub spec fn Schedule.is_over(self) -> Bool {
  accounts = @accounts()
  accounts.size == @roster.partners.size and every position, partner in @roster.partners {
    not @is_still_picking(partner, accounts[position].balance)
  }
}

// Of two partners that are equally far behind, the one that's listed first goes first.
pub fn Schedule.next_pick(self) -> Pick? {
  claim (result is none) == @is_over()
  claim if result is some(pick) { is_fair_turn(@roster.partners, @slots, @spent, pick) }

  accounts = @accounts()
  var next: Pick? = none
  for position, account in accounts {
    invariant if next is some(pick) {
      pick.position < position
        and pick.balance == accounts[pick.position].balance
        and is_best_night(
          @roster.partners[pick.position],
          pick.position,
          pick.balance,
          @slots,
          pick.at,
        )
    }

    invariant every earlier in 0..position {
      if @is_still_picking(@roster.partners[earlier], accounts[earlier].balance) {
        next is some(pick)
          and accounts[earlier].balance <= pick.balance
          and (earlier >= pick.position or accounts[earlier].balance < pick.balance)
      }
    }

    if next is some(pick) and account.balance <= pick.balance { continue }
    at = best_night(@roster.partners[position], position, account.balance, @slots) else continue
    next = Pick { position, at, balance: account.balance }
  }

  next
}

// `after` has the same nights as `before`, and none that was fixed or had an owner has changed
// hands.
spec fn only_fills(before: [Slot], after: [Slot]) -> Bool {
  after.size == before.size and every at, slot in before {
    after[at].night == slot.night
      and after[at].cost == slot.cost
      and after[at].hold == slot.hold
      and after[at].is_fixed == slot.is_fixed
      and (slot.is_left_to_pick() or after[at].owner == slot.owner)
  }
}

// Returns false if the picking is over.
fn Schedule.take_turn(edit self) -> Bool {
  claim identical(@roster, old @roster) and only_fills(old @slots, @slots)
  claim result or @is_over()
  claim if (old self).next_pick() is some(pick) {
    result and @picks == old @picks + [pick] and is_given(old @slots, @slots, pick)
  } else {
    not result and @picks == old @picks
  }

  pick = @next_pick() else return false
  @slots[pick.at].owner = :partner(pick.position)
  @spent[pick.position] += @slots[pick.at].cost
  @picks.push(pick)
  @stages = proof_only(@stages + [Stage { slots: @slots, spent: @spent }])
  true
}

pub fn Schedule.take_turns(edit self, count: Size) {
  claim identical(@roster, old @roster) and only_fills(old @slots, @slots)
  claim @picks.size <= old @picks.size + count
  claim @picks.size == old @picks.size + count or @is_over()

  for _ in 0..count {
    if not @take_turn() { return }
  }
}

pub fn Schedule.finish(edit self) {
  claim identical(@roster, old @roster) and only_fills(old @slots, @slots)
  claim @is_over()
  claim terminates

  while @take_turn() { decreases @slots.count(slot => slot.is_left_to_pick()) }
}
