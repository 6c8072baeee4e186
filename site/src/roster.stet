// The partners, with the balances that they brought into the season.
import json { Json }
import ./credits { Credits }
import ./ledger
import ./naming { is_distinct, is_named }
import ./partner { Balance, Partner, PartnerId, is_same_but_for_balance, is_within_limit }
import ./roster_specs {
  balance_after_debt, is_arrival, is_carried_forward, is_debt, is_departure, is_update,
}
import ./sky { Night }

// Other files can't write `partners`, and a saved roster that breaks a claim isn't loaded.
pub type Roster { pub readonly partners: List<Partner> }
  claim @partners.sum(partner => partner.brought_forward) == 0
  claim can_tell_apart(@partners)

// Each partner has its own id, name and tag.
spec fn can_tell_apart(partners: [Partner]) -> Bool {
  every later, partner in partners {
    is_named(partner.name, partner.tag) and every earlier in 0..later {
      partners[earlier].id != partner.id
        and is_distinct(partner.name, partner.tag, partners[earlier])
    }
  }
}

// A roster as a file has it, before it has been checked.
pub data SavedRoster is Json { partners: List<Partner> }

pub Roster is StandIn {
  fn stand_in(self) -> SavedRoster { SavedRoster { partners: @partners } }
  fn from_stand_in(take saved: SavedRoster) -> Roster? { Roster.of(saved.partners) }
}

pub data BadName { problem: Text }
pub data BalanceTooLarge {}

pub fn Roster.new() -> Roster { Roster { partners: [] } }

fn Roster.of(partners: [Partner]) -> Roster? {
  claim (result is not none)
    == (partners.sum(partner => partner.brought_forward) == 0 and can_tell_apart(partners))

  if partners.sum(partner => partner.brought_forward) != 0 { return none }
  for later, partner in partners {
    earlier = partners[..later]
    if earlier.any(other => other.id == partner.id) { return none }
    if naming.problem_with(partner.name, partner.tag, earlier) is not none { return none }
  }

  Roster { partners }
}

pub fn Roster.position_of(self, id: PartnerId) -> Size? {
  claim (result is none) == every partner in @partners { partner.id != id }
  claim if result is some(at) { @partners.get(at)?.id == id }

  @partners.find_where(partner => partner.id == id)
}

pub fn Roster.has(self, id: PartnerId) -> Bool { @position_of(id) is not none }

pub fn Roster.can_any_use(self, night: Night) -> Bool {
  @partners.any(partner => partner.can_use(night))
}

// A newcomer gets an id of its own, and neither owes nor is owed anything.
pub fn Roster.add(edit self, partner: Partner) {
  claim succeeds
    == (is_named(partner.name, partner.tag)
      and every other in old @partners { is_distinct(partner.name, partner.tag, other) })

  claim if fails {
    identical(self, old self)
  } else {
    is_arrival(old @partners, @partners, partner)
  }

  check_name(partner, @partners)
  @partners.push(Partner { ..partner, id: @unused_id(), brought_forward: 0 })
}

// A file may have used the largest id that there is, so this wraps around.
fn Roster.unused_id(self) -> PartnerId {
  claim every partner in @partners { partner.id != result }

  var id = (@partners.max_by(partner => partner.id)?.id else 0) +% 1
  while @has(id) { id = id +% 1 }
  id
}

// Replaces the partner that has the same id, if it's still here. Editing never changes a balance.
pub fn Roster.update(edit self, partner: Partner) {
  claim if is_named(partner.name, partner.tag) and every other in old @partners {
    other.id == partner.id or is_distinct(partner.name, partner.tag, other)
  } {
    succeeds
  }

  claim if fails { identical(self, old self) } else { is_update(old @partners, @partners, partner) }

  at = @position_of(partner.id) else return
  check_name(partner, @partners.filter(other => other.id != partner.id))
  @partners[at] = Partner { ..partner, brought_forward: @partners[at].brought_forward }
}

fn check_name(partner: Partner, others: [Partner]) {
  if naming.problem_with(partner.name, partner.tag, others) is some(problem) {
    fail BadName { problem }
  }
}

// Those who stay take over the leaver's balance, in proportion to their shares.
pub fn Roster.remove(edit self, id: PartnerId) {
  claim if succeeds and (old self).position_of(id) is some(at) {
    is_departure(old @partners, @partners, at)
  } else {
    identical(self, old self)
  }

  claim every partner in old @partners { partner.id == id or @has(partner.id) }
  claim if fails {
    @position_of(id) is some(at) and any partner in @partners.without(at) {
      not is_within_limit(partner.brought_forward + @partners[at].brought_forward)
    }
  }

  at = @position_of(id) else return
  var staying = copy @partners
  leaver = staying.remove(at)
  parts = ledger.divide_by_shares(leaver.brought_forward, staying)
  var balances: List<Credits> = staying.map(partner => partner.brought_forward)
  for i, part in parts { balances[i] += part }
  @partners = with_balances(staying, balances)
}

// Records time that's owed for some other reason, such as a season from before this page was used.
pub fn Roster.record_debt(edit self, debtor: PartnerId, creditor: PartnerId, amount: Credits) {
  claim if succeeds and (old self).has(debtor) and (old self).has(creditor) {
    is_debt(old @partners, @partners, debtor, creditor, amount)
  } else {
    identical(self, old self)
  }

  claim if fails {
    any partner in @partners {
      not is_within_limit(balance_after_debt(partner, debtor, creditor, amount))
    }
  }

  from = @position_of(debtor) else return
  to = @position_of(creditor) else return
  var balances: List<Credits> = @partners.map(partner => partner.brought_forward)
  balances[from] -= amount
  balances[to] += amount
  @partners = with_balances(@partners, balances)
}

// Begins a new season, with the balances that this one's spending leaves.
pub fn Roster.carry_forward(edit self, spent: [Credits]) {
  require spent.size == @partners.size
  spec accounts = ledger.settle(old @partners, spent)
  claim succeeds == every account in accounts { is_within_limit(account.balance) }
  claim if fails { identical(self, old self) }
  claim if succeeds { is_carried_forward(old @partners, @partners, accounts) }

  balances = ledger.settle(@partners, spent).map(account => account.balance)
  @partners = with_balances(@partners, balances)
}

// Every change to a balance goes through here.
fn with_balances(partners: [Partner], balances: [Credits]) -> List<Partner> {
  proved require balances.size == partners.size
  claim succeeds == every balance in balances { is_within_limit(balance) }
  claim if succeeds {
    result.size == partners.size
      and result.sum(partner => partner.brought_forward) == balances.sum()
      and every i, partner in result {
        partner.brought_forward == balances[i] and is_same_but_for_balance(partner, partners[i])
      }
  }

  var changed = List<Partner>()
  for i, partner in partners {
    brought_forward = Balance.of(balances[i]) else fail BalanceTooLarge {}
    changed.push(Partner { ..partner, brought_forward })
  }

  changed
}
