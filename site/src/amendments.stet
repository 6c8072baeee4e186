// How a published season differs from its latest version, which is what the partners need telling.
// The page shows it in the Changes tab (ui/changes.stet).
import fields
import time { Date }
import ./credits { Credits }
import ./ledger
import ./partner { has_marked_unusable }
import ./plan { Plan }
import ./schedule { Schedule, spending }
import ./slot { Owner, Slot }
import ./words

// The nights at `start..end` were all one owner's, and are now all another's.
data Transfer { start: Size, end: Size, from: Owner, to: Owner }

// `all` has each night before `end` whose owner differs, and no other. They're in order, and no two
// could be joined.
spec fn are_transfers(all: [Transfer], sent: [Owner], owners: [Owner], end: Size) -> Bool {
  end <= owners.size
    and sent.size == owners.size
    and (every one in all {
      one.start < one.end <= end
        and one.from != one.to
        and every at in one.start..one.end { sent[at] == one.from and owners[at] == one.to }
    })
    and (every at in 0..end {
      sent[at] == owners[at] or any one in all { one.start <= at < one.end }
    })
    and every i in 1..all.size {
      all[i - 1].end < all[i].start
        or (all[i - 1].end == all[i].start
          and (all[i - 1].from, all[i - 1].to) != (all[i].from, all[i].to))
    }
}

fn transfers(sent: [Owner], owners: [Owner]) -> List<Transfer> {
  proved require sent.size == owners.size
  claim are_transfers(result, sent, owners, owners.size)

  var found = List<Transfer>()
  for at, to in owners {
    // `found` accounts for every night before this one.
    invariant are_transfers(found, sent, owners, at)

    from = sent[at]
    if from == to { continue }
    if found.last() is some(last) and last.end == at and last.from == from and last.to == to {
      found[found.size - 1].end = at + 1
    } else {
      found.push(Transfer { start: at, end: at + 1, from, to })
    }
  }

  found
}

// A transfer as it's shown. `cost` is what its nights cost, whether or not anyone pays for them.
pub data Amendment is fields.Fields {
  first: Date,
  last: Date,
  nights: Int,
  from: Text,
  to: Text,
  cost: Credits,
}

spec fn Amendment.lists(self, date: Date) -> Bool {
  @first.day_number() <= date.day_number() <= @last.day_number()
}

spec fn are_amendments(rows: [Amendment], sent: [Owner], schedule: Schedule) -> Bool {
  sent.size == schedule.slots.size
    // A night is listed just if its owner differs from the latest version's.
    and (every at, slot in schedule.slots {
      (slot.owner != sent[at]) == any row in rows { row.lists(slot.night.date) }
    })
    // Its row names those two owners.
    and (every at, slot in schedule.slots {
      every row in rows {
        if row.lists(slot.night.date) {
          words.is_name_of(row.from, sent[at], schedule)
            and words.is_name_of(row.to, slot.owner, schedule)
        }
      }
    })
    // The rows are in date order, so no night is listed twice.
    and every i, row in rows {
      row.nights == row.last.day_number() - row.first.day_number() + 1
        and row.nights > 0
        and (i == 0 or rows[i - 1].last.day_number() < row.first.day_number())
    }
}

pub fn amendments_of(plan: Plan) -> List<Amendment> {
  claim if plan.publication is some(published) {
    are_amendments(result, published.sent, plan.schedule())
  } else {
    result.is_empty()
  }

  published = plan.publication else return []
  compare(published.sent, plan.schedule())
}

fn compare(sent: [Owner], schedule: Schedule) -> List<Amendment> {
  proved require sent.size == schedule.slots.size
  proved require every at, slot in schedule.slots {
    slot.night.date.day_number() == schedule.slots[0].night.date.day_number() + at
  }

  claim are_amendments(result, sent, schedule)

  slots = schedule.slots
  all = transfers(sent, schedule.owners())
  rows = all.map(transfer => Amendment {
    first: slots[transfer.start].night.date,
    last: slots[transfer.end - 1].night.date,
    nights: transfer.end - transfer.start,
    from: words.owner(schedule, transfer.from),
    to: words.owner(schedule, transfer.to),
    cost: slots[transfer.start..transfer.end].sum(slot => slot.cost),
  })

  prove every i, transfer in all {
    every at, slot in slots {
      rows[i].lists(slot.night.date) == (transfer.start <= at < transfer.end)
    }
  }

  rows
}

// How far each partner's balance has moved since the latest version, debts included.
pub fn balance_moves(plan: Plan) -> List<Credits> {
  claim result.sum() == 0

  published = plan.publication else return []
  schedule = plan.schedule()
  partners = plan.roster.partners
  sent = List.filled_by(schedule.slots.size, at => Slot {
    ..schedule.slots[at],
    owner: published.sent[at],
  })

  then = ledger.settle(partners, spending(partners, sent))
  now = schedule.accounts()
  var moves = List<Credits>()
  for i, partner in partners {
    invariant moves.sum()
      == now[..i].sum(account => account.balance)
        - then[..i].sum(account => account.balance)
        + partners[..i].sum(other => other.brought_forward)
        - published.brought_in[..i].sum()

    debts = partner.brought_forward - published.brought_in[i]
    moves.push(now[i].balance - then[i].balance + debts)
  }

  moves
}

pub fn count_open(schedule: Schedule) -> Int {
  claim result == schedule.slots.count(slot => {
    slot.owner == :nobody
      and slot.hold != some(:empty)
      and slot.night.hours >= 1.0
      and schedule.roster.partners.any(partner => not has_marked_unusable(partner, slot.night))
  })

  schedule.slots.count(slot => is_open(slot, schedule))
}

// A published night is open if it's nobody's, some partner can use it and it wasn't kept empty.
pub fn is_open(slot: Slot, schedule: Schedule) -> Bool {
  slot.owner is :nobody
    and slot.hold is not some(:empty)
    and schedule.roster.can_any_use(slot.night)
}
