// What each partner got in a season, and what it carries into the next.
import fields
import json { Json }
import ./credits { Credits }
import ./draft { Draft }
import ./partner { Color, Partner }
import ./sky { Hours }

pub type Percentage = Decimal(1)

pub data Statement is fields.Fields {
  position: Int,
  name: Text,
  tag: Text,
  color: Color,
  share: Percentage,
  dark: Int,
  half_lit: Int,
  bright: Int,
  hours: Hours,
  brought_forward: Credits,
  due: Credits,
  spent: Credits,
  balance: Credits,
}

Statement is Json

// Each partner has one statement, which has its own name and the credits in its own account.
pub spec fn are_statements_of(all: [Statement], draft: Draft) -> Bool {
  all.size == draft.roster.partners.size and every position, statement in all {
    partner = draft.roster.partners[position]
    account = draft.accounts()[position]
    statement.position == position
      and statement.name == partner.name
      and statement.tag == partner.tag
      and statement.brought_forward == partner.brought_forward
      and statement.due == account.due
      and statement.spent == account.spent
      and statement.balance == account.balance
  }
}

pub fn statements(draft: Draft) -> List<Statement> {
  // The balances that are shown add up to zero.
  claim result.sum(statement => statement.brought_forward) == 0
  claim result.sum(statement => statement.balance) == 0
  claim are_statements_of(result, draft)

  var all = List<Statement>()
  for position, account in draft.accounts() {
    partner = draft.roster.partners[position]
    nights = draft.nights_of(:partner(position))
    all.push(Statement {
      position,
      name: partner.name,
      tag: partner.tag,
      color: partner.color,
      share: percentage(partner, draft.roster.partners),
      dark: nights.count(night => night.darkness() == :dark),
      half_lit: nights.count(night => night.darkness() == :half_lit),
      bright: nights.count(night => night.darkness() == :bright),
      hours: nights.sum(night => night.hours),
      brought_forward: partner.brought_forward,
      due: account.due,
      spent: account.spent,
      balance: account.balance,
    })
  }

  all
}

// How much of the telescope is owned by `partner`, which is one of `partners`.
pub fn percentage(partner: Partner, partners: [Partner]) -> Percentage {
  whole = partners.sum(other => other.share)
  Percentage.from_ratio(100 * partner.share, whole, :half_up) else panic("every share is positive")
}
