// Compares what each partner has spent with its share of what they've all spent. So a night that
// goes to maintenance or to nobody is lost by everyone, in proportion to their shares.
import ./credits { Credits }
import ./partner { Partner }

// A positive `balance` is owed to the partner, and a negative one is its excess.
pub data Account { due: Credits, spent: Credits, balance: Credits }

// `part` is less than a tenth of a credit from the partner's exact share of `amount`.
pub spec fn is_fair_part(part: Int, amount: Int, partner: Partner, partners: [Partner]) -> Bool {
  whole = partners.sum(other => other.share)
  (part - 1) * whole < amount * partner.share < (part + 1) * whole
}

pub fn divide_by_shares(amount: Credits, partners: [Partner]) -> List<Credits> {
  claim result.size == partners.size
  claim if not partners.is_empty() { result.sum() == amount }
  claim every i, part in result {
    is_fair_part(part.units, amount.units, partners[i], partners)
  }

  if partners.is_empty() { return [] }
  shares: List<Int> = partners.map(partner => partner.share)
  amount.split_by_weights(shares) else panic("every share is positive")
}

// `spent` and the result are in the same order as `partners`.
pub fn settle(partners: [Partner], spent: [Credits]) -> List<Account> {
  proved require spent.size == partners.size
  claim result.size == partners.size
  claim every i, account in result {
    account.spent == spent[i]
      and is_fair_part(account.due.units, spent.sum().units, partners[i], partners)
      and account.balance == partners[i].brought_forward + account.due - account.spent
  }

  // No credit is made or lost, even by rounding.
  claim result.sum(account => account.balance) == partners.sum(partner => partner.brought_forward)

  dues = divide_by_shares(spent.sum(), partners)
  var accounts = List<Account>()
  for i, partner in partners {
    balance = partner.brought_forward + dues[i] - spent[i]
    accounts.push(Account { due: dues[i], spent: spent[i], balance })
  }

  accounts
}
