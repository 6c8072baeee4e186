// What an arrival, an edit, a departure, a debt or a close does to the partners, for claims. Each
// of these describes every partner, so it also says what's left alone.
import ./credits { Credits }
import ./ledger { Account, is_fair_part }
import ./partner { Partner, PartnerId, is_same_but_for_balance }

pub spec fn is_arrival(before: [Partner], after: [Partner], newcomer: Partner) -> Bool {
  after.size == before.size + 1
    and identical(after[before.size], Partner {
      ..newcomer,
      id: after[before.size].id,
      brought_forward: 0,
    })
    and every i, partner in before { identical(after[i], partner) }
}

pub spec fn is_update(before: [Partner], after: [Partner], edited: Partner) -> Bool {
  after.size == before.size and every i, partner in before {
    after[i].brought_forward == partner.brought_forward
      and is_same_but_for_balance(after[i], if partner.id == edited.id { edited } else { partner })
  }
}

// The leaver was at `at`.
pub spec fn is_departure(before: [Partner], after: [Partner], at: Size) -> Bool {
  at < before.size and after.size == before.size - 1 and every i, partner in before.without(at) {
    part = after[i].brought_forward.units - partner.brought_forward.units
    is_same_but_for_balance(after[i], partner)
      and is_fair_part(part, before[at].brought_forward.units, partner, before.without(at))
  }
}

pub spec fn balance_after_debt(
  partner: Partner,
  debtor: PartnerId,
  creditor: PartnerId,
  amount: Credits,
) -> Credits {
  partner.brought_forward
    - (if partner.id == debtor { amount } else { 0 })
    + (if partner.id == creditor { amount } else { 0 })
}

pub spec fn is_debt(
  before: [Partner],
  after: [Partner],
  debtor: PartnerId,
  creditor: PartnerId,
  amount: Credits,
) -> Bool {
  after.size == before.size and every i, partner in before {
    is_same_but_for_balance(after[i], partner)
      and after[i].brought_forward == balance_after_debt(partner, debtor, creditor, amount)
  }
}

pub spec fn is_carried_forward(before: [Partner], after: [Partner], accounts: [Account]) -> Bool {
  after.size == before.size and accounts.size == before.size and every i, partner in before {
    is_same_but_for_balance(after[i], partner) and after[i].brought_forward == accounts[i].balance
  }
}
