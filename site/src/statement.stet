// What each partner got in a season, and what it carries into the next.
import fields
import json { Json }
import ./credits { Credits }
import ./partner { Color, Partner }
import ./schedule { Schedule }
import ./sky { Hours }

pub type Percentage = Decimal(1)

pub data Statement is fields.Fields {
  position: Int,
  name: Text,
  tag: Text,
  color: Color,
  share: Percentage,
  dark: Int,
  half_lit: Int,
  bright: Int,
  hours: Hours,
  brought_forward: Credits,
  due: Credits,
  spent: Credits,
  balance: Credits,
}

Statement is Json

// The statement counts the nights that the partner at `position` has, and no others.
spec fn counts_own_nights(statement: Statement, position: Size, schedule: Schedule) -> Bool {
  nights = schedule.nights_of(:partner(position))
  statement.dark == nights.count(night => night.moon < 25)
    and statement.half_lit == nights.count(night => 25 <= night.moon <= 75)
    and statement.bright == nights.count(night => night.moon > 75)
    and statement.hours == schedule.slots.sum(slot => if slot.owner == :partner(position) {
      slot.night.hours
    } else {
      0
    })
}

// Each partner has one statement, which has its own name, nights and credits.
pub spec fn are_statements_of(all: [Statement], schedule: Schedule) -> Bool {
  all.size == schedule.roster.partners.size and every position, statement in all {
    partner = schedule.roster.partners[position]
    account = schedule.accounts()[position]
    statement.position == position
      and statement.name == partner.name
      and statement.tag == partner.tag
      and counts_own_nights(statement, position, schedule)
      and statement.brought_forward == partner.brought_forward
      and statement.due == account.due
      and statement.spent == account.spent
      and statement.balance == account.balance
  }
}

pub fn statements(schedule: Schedule) -> List<Statement> {
  // The balances that are shown add up to zero.
  claim result.sum(statement => statement.brought_forward) == 0
  claim result.sum(statement => statement.balance) == 0
  claim are_statements_of(result, schedule)

  var all = List<Statement>()
  for position, account in schedule.accounts() {
    partner = schedule.roster.partners[position]
    nights = schedule.nights_of(:partner(position))
    prove nights.sum(night => night.hours)
      == schedule.slots.sum(slot => if slot.owner == :partner(position) {
        slot.night.hours
      } else {
        0
      })

    all.push(Statement {
      position,
      name: partner.name,
      tag: partner.tag,
      color: partner.color,
      share: percentage(partner, schedule.roster.partners),
      dark: nights.count(night => night.darkness() == :dark),
      half_lit: nights.count(night => night.darkness() == :half_lit),
      bright: nights.count(night => night.darkness() == :bright),
      hours: nights.sum(night => night.hours),
      brought_forward: partner.brought_forward,
      due: account.due,
      spent: account.spent,
      balance: account.balance,
    })

    prove counts_own_nights(all[position], position, schedule)
  }

  all
}

// How much of the telescope is owned by `partner`, which is one of `partners`.
pub fn percentage(partner: Partner, partners: [Partner]) -> Percentage {
  whole = partners.sum(other => other.share)
  Percentage.from_ratio(100 * partner.share, whole, :half_up) else panic("every share is positive")
}
