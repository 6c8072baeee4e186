// The partners, with the balances that they brought into the season.
import json { Json }
import ./credits { Credits }
import ./ledger
import ./partner { Partner, PartnerId }

// Other files can't write `partners`, and a saved roster that breaks a claim isn't loaded.
pub type Roster { pub readonly partners: List<Partner> }
  claim @partners.sum(partner => partner.brought_forward) == 0
  // allow(slow-guard): A telescope has only a handful of partners.
  claim every later in 0..@partners.size {
    every earlier in 0..later { @partners[earlier].id != @partners[later].id }
  }

pub Roster is Json

pub fn Roster.new() -> Roster { Roster { partners: [] } }

pub fn Roster.position_of(self, id: PartnerId) -> Size? {
  @partners.find_where(partner => partner.id == id)
}

// A newcomer gets an id of its own, and neither owes nor is owed anything.
pub fn Roster.add(edit self, partner: Partner) {
  claim @partners.size == old @partners.size + 1
  claim every i, other in old @partners { identical(@partners[i], other) }

  last_id = @partners.max_by(other => other.id)?.id else 0
  @partners.push(Partner { ..partner, id: last_id + 1, brought_forward: 0 })
}

// Replaces the partner that has the same id, if it's still here. Editing never changes a balance.
pub fn Roster.update(edit self, partner: Partner) {
  claim @partners.size == old @partners.size
  claim every i, other in old @partners { @partners[i].brought_forward == other.brought_forward }

  at = @position_of(partner.id) else return
  @partners[at] = Partner { ..partner, brought_forward: @partners[at].brought_forward }
}

// Those who stay take over the leaver's balance, in proportion to their shares.
pub fn Roster.remove(edit self, id: PartnerId) {
  at = @position_of(id) else return
  leaver = @partners.remove(at)
  parts = ledger.divide_by_shares(leaver.brought_forward, @partners)
  for i, part in parts { @partners[i].brought_forward += part }
}

// Records time that's owed for some other reason, such as a season from before this page was used.
pub fn Roster.record_debt(edit self, debtor: PartnerId, creditor: PartnerId, amount: Credits) {
  from = @position_of(debtor) else return
  to = @position_of(creditor) else return
  @partners[from].brought_forward -= amount
  @partners[to].brought_forward += amount
}

// Begins a new season, with the balances that this one's spending leaves.
pub fn Roster.carry_forward(edit self, spent: [Credits]) {
  require spent.size == @partners.size
  claim @partners.size == old @partners.size
  claim every i, account in ledger.settle(old @partners, spent) {
    @partners[i].brought_forward == account.balance
  }

  accounts = ledger.settle(@partners, spent)
  for i, account in accounts { @partners[i].brought_forward = account.balance }
}
