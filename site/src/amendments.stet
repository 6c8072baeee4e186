// How a published season differs from its latest version, which is what the partners need telling.
import fields
import time { Date }
import ./credits { Credits }
import ./draft { Draft, spending }
import ./ledger
import ./plan { Plan }
import ./slot { Owner, Slot }
import ./words

// The nights at `start..end` were all one owner's, and are now all another's.
pub data Transfer { start: Size, end: Size, from: Owner, to: Owner }

pub fn transfers(sent: [Owner], owners: [Owner]) -> List<Transfer> {
  var found = List<Transfer>()
  for at, to in owners {
    from = sent[at]
    if from == to { continue }
    if found.last() is some(last) and last.end == at and last.from == from and last.to == to {
      found[found.size - 1].end = at + 1
    } else {
      found.push(Transfer { start: at, end: at + 1, from, to })
    }
  }

  found
}

// A transfer as it's shown. `cost` is what its nights cost, whether or not anyone pays for them.
pub data Amendment is fields.Fields {
  first: Date,
  last: Date,
  nights: Int,
  from: Text,
  to: Text,
  cost: Credits,
}

// A draft has none.
pub fn amendments_of(plan: Plan) -> List<Amendment> {
  published = plan.publication else return []
  schedule = plan.schedule()
  transfers(published.sent, published.owners).map(transfer => Amendment {
    first: schedule.slots[transfer.start].night.date,
    last: schedule.slots[transfer.end - 1].night.date,
    nights: transfer.end - transfer.start,
    from: words.owner(schedule, transfer.from),
    to: words.owner(schedule, transfer.to),
    cost: schedule.slots[transfer.start..transfer.end].sum(slot => slot.cost),
  })
}

// How far each partner's balance has moved since the latest version, debts included.
pub fn balance_moves(plan: Plan) -> List<Credits> {
  published = plan.publication else return []
  schedule = plan.schedule()
  partners = plan.roster.partners
  sent = List.filled_by(schedule.slots.size, at => Slot {
    ..schedule.slots[at],
    owner: published.sent[at],
  })

  then = ledger.settle(partners, spending(partners, sent))
  now = schedule.accounts()
  List.filled_by(
    partners.size,
    i => now[i].balance - (published.brought_in[i] + then[i].due - then[i].spent),
  )
}

// The nights that are nobody's, that some partner can use, and that weren't kept empty.
pub fn count_open(schedule: Draft) -> Int { schedule.slots.count(slot => is_open(slot, schedule)) }

pub fn is_open(slot: Slot, schedule: Draft) -> Bool {
  slot.owner is :nobody
    and slot.hold is not some(:empty)
    and schedule.roster.partners.any(partner => partner.can_use(slot.night))
}
