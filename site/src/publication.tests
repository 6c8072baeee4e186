// Takes a published season through generated steps, beside a slow, plain model of the rules.
import ./amendments { amendments_of, balance_moves, count_open }
import ./credits { Credits }
import ./fixtures { spring }
import ./generated { Decision, Day, Entrant, plan_of }
import ./partner { Partner, Wishes }
import ./plan { Plan }
import ./season { Season }
import ./sky { Site }
import ./slow_model { model_balances, model_cost, model_owners, model_pick, model_wish }
import ./swap { Swap }
import ./words

type Position = Int where 0 <= it <= 2

// Runs are short and early in the season, so that steps often overlap.
type Early = Int where 0 <= it <= 20
type Length = Int where 1 <= it <= 8

type Step =
  | maintain(Early)
  | leave_empty(Early)
  | give(Early, Position)
  | share_out(Early, Day)
  | swap(Early, Early, Length)
  | mark(Early, Position, Bool)
  | wish(Position, Wishes, Bool)
  | owe(Position, Position, u8)
  | publish
  | withdraw_and_publish

data Model { owners: List<Owner>, sent: List<Owner>, sent_balances: List<Int>, version: Int }

fn model_version(plan: Plan, owners: [Owner], version: Int) -> Model {
  Model {
    owners,
    sent: owners,
    sent_balances: model_balances(plan, plan.nights(), owners),
    version,
  }
}

// Works out each night by itself, from the one that it's paired with.
fn take_swap(edit plan: Plan, edit model: Model, first: Early, other: Early, size: Length) {
  (nights, partners) = (plan.nights(), copy plan.roster.partners)
  var paired_with = Map<Int, Int>()
  for i in 0..size {
    paired_with[first + i] = other + i
    paired_with[other + i] = first + i
  }

  is_overlapping = paired_with.size < 2 * size
  before = copy model.owners
  var holds = copy plan.holds, changed = 0, skipped = 0, unable = Set<Owner>()
  for at, twin in paired_with {
    if is_overlapping or before[at] == before[twin] { continue }
    clashes = [(before[at], nights[twin]), (before[twin], nights[at])].filter(((owner, night)) => {
      owner is :partner(position) and model_wish(partners[position], night) == :unusable
    })

    for (owner, _) in clashes { unable.add(owner) }
    if not clashes.is_empty() {
      skipped += 1
      continue
    }

    changed += 1
    model.owners[at] = before[twin]
    date = nights[at].date
    _ = holds.swap_remove(date)
    if before[twin] is :partner(position) { holds[date] = :reserved(partners[position].id) }
    if before[twin] is :maintenance { holds[date] = :maintenance }
    if plan.holds.get(nights[twin].date) is some(:empty) { holds[date] = :empty }
  }

  outcome = plan.swap(Swap { first, other, size })
  expect (outcome.changed, 2 * outcome.skipped, outcome.unable) == (changed, skipped, unable)
  expect plan.holds == holds
}

fn take_step(edit plan: Plan, edit model: Model, step: Step) {
  nights = plan.nights()
  partners = copy plan.roster.partners
  match step {
    :maintain(first) => {
      plan.hold(nights[first..first + 4], :maintenance)
      for at in first..first + 4 { model.owners[at] = :maintenance }
    }
    :leave_empty(first) => {
      plan.hold(nights[first..first + 4], :empty)
      for at in first..first + 4 { model.owners[at] = :nobody }
    }
    :give(first, position) => {
      plan.hold(nights[first..first + 4], :reserved(partners[position].id))
      for at in first..first + 4 {
        if model_wish(partners[position], nights[at]) != :unusable {
          model.owners[at] = :partner(position)
        }
      }
    }
    :share_out(first, more) => {
      among = Set.of(List.filled_by(more % 30, i => first + i))
      plan.hold(nights[first..first + among.size], none)
      for at in among { model.owners[at] = :nobody }
      while model_pick(plan, nights, model.owners, among) is some((position, at)) {
        model.owners[at] = :partner(position)
      }
    }
    :swap(first, other, size) => take_swap(edit plan, edit model, first, other, size)
    :mark(first, position, is_unusable) =>
      plan.mark_dates(partners[position].id, nights[first..first + 4], is_unusable)
    :wish(position, wishes, passes_when_ahead) =>
      plan.update_partner(Partner { ..partners[position], wishes, passes_when_ahead })
    :owe(debtor, creditor, credits) =>
      plan.record_debt(partners[debtor].id, partners[creditor].id, Credits.units(Int(credits) * 10))
    :publish => {
      plan.publish()
      if model.owners != model.sent { model = model_version(plan, model.owners, model.version + 1) }
    }
    :withdraw_and_publish => {
      plan.withdraw()
      plan.publish()
      model = model_version(plan, model_owners(plan, nights), model.version + 1)
    }
  }

  for at, night in nights {
    :partner(position) = model.owners[at] else continue
    if model_wish(plan.roster.partners[position], night) == :unusable { model.owners[at] = :nobody }
  }
}

fn expect_same(plan: Plan, model: Model) {
  (nights, schedule) = (plan.nights(), plan.schedule())
  balances = model_balances(plan, nights, model.owners)
  expect schedule.owners() == model.owners and plan.version() == model.version
  expect schedule.accounts().map(account => account.balance.units) == balances
  expect balance_moves(plan).map(moved => moved.units)
    == List.filled_by(3, i => balances[i] - model.sent_balances[i])

  var changed = List<(Date, Text, Text)>(), open = 0
  for at, night in nights {
    (from, to) = (model.sent[at], model.owners[at])
    if from != to {
      changed.push((night.date, words.owner(schedule, from), words.owner(schedule, to)))
    }

    is_usable = plan.roster.partners.any(partner => model_wish(partner, night) != :unusable)
    if to == :nobody and is_usable and plan.holds.get(night.date) is not some(:empty) { open += 1 }
  }

  expect count_open(schedule) == open and plan.publication?.count_changed() == changed.size
  rows = amendments_of(plan)
  expect rows.flat_map(row => row.first.through(row.last).map(date => (date, row.from, row.to)))
    == changed
  for i, row in rows {
    own = nights.filter(night => row.first <= night.date <= row.last)
    expect row.nights == own.size and row.cost.units == own.sum(night => model_cost(plan, night))
    next = rows.get(i + 1) else continue
    expect (row.last.plus_days(1), row.from, row.to) != (some(next.first), next.from, next.to)
  }
}

test "a published season matches the model after every step, and reads back" (
  season: Season,
  site: Site,
  entrants: [Entrant; 3],
  decisions: List<Decision>,
  steps: [Step; 8],
) {
  set_time_limit(120s)
  var plan =
    plan_of(season, site, entrants, decisions.filter(decision => decision is not :leave(_)))
  var model = model_version(plan, plan.schedule().owners(), 1)
  plan.publish()
  for step in steps {
    take_step(edit plan, edit model, step)
    expect_same(plan, model)
  }

  expect json.try_decode<Plan>(json.encode(plan)) == plan
}

test "a swap matches the model, whatever has been decided or given back before it" (
  site: Site,
  entrants: [Entrant; 3],
  steps: [Step; 3],
  first: Early,
  other: Early,
  size: Length,
) {
  set_time_limit(120s)
  var plan = plan_of(spring, site, entrants, [])
  var model = model_version(plan, plan.schedule().owners(), 1)
  plan.publish()
  for step in steps { take_step(edit plan, edit model, step) }
  take_swap(edit plan, edit model, first, other, size)
  expect_same(plan, model)
}
