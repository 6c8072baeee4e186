// Tries the rules on whole seasons that are generated.
import ./generated { Decision, Entrant, SomeId, plan_of }
import ./partner { Balance }
import ./roster { BalanceTooLarge }
import ./runs { Run }
import ./slow_model { model_balances, model_owners }
import ./statement { Statement, statements }

test "a season's owners and balances match the model's" (
  season: Season,
  site: Site,
  prices: Prices,
  entrants: [Entrant; 4],
  decisions: List<Decision>,
) {
  set_time_limit(120s)
  var plan = plan_of(season, site, entrants, decisions)
  plan.prices = prices
  schedule = plan.schedule()
  owners = model_owners(plan, plan.nights())
  balances = schedule.accounts().map(account => account.balance.units)
  expect schedule.slots.map(slot => slot.night.date) == season.dates()
  expect schedule.slots.map(slot => slot.owner) == owners
  expect balances == model_balances(plan, plan.nights(), owners)
  expect balances.sum() == 0
}

test "a replay shows the schedule as it was after that many of its picks" (
  season: Season,
  site: Site,
  prices: Prices,
  entrants: [Entrant; 3],
  decisions: List<Decision>,
  count: u8,
) {
  set_time_limit(120s)
  var plan = plan_of(season, site, entrants, decisions)
  plan.prices = prices
  schedule = plan.schedule()
  made = min(Int(count), schedule.picks.size)
  var slots = copy schedule.slots
  for pick in schedule.picks[made..] { slots[pick.at].owner = :nobody }
  replay = plan.schedule_after(count)
  expect replay.picks == schedule.picks[..made]
  expect replay.slots == slots
}

// The proofs say nothing of a panic, so this tries the largest balances that a file can have.
test "with any balances, a change is made or refused, and the plan reads back" (
  season: Season,
  site: Site,
  entrants: [Entrant; 3],
  debts: [(SomeId, SomeId, Balance); 4],
  leaver: SomeId,
) {
  set_time_limit(120s)
  var plan = plan_of(season, site, entrants, [])
  for (debtor, creditor, amount) in debts {
    plan.record_debt(debtor, creditor, amount) catch BalanceTooLarge {} {}
  }

  plan.close_season() catch BalanceTooLarge {} {}
  plan.remove_partner(leaver) catch BalanceTooLarge {} {}
  expect statements(plan.schedule()).sum(statement => statement.balance) == 0
  expect json.try_decode<Plan>(json.encode(plan)) == plan
}

type Damage = brought_in(Balance) | owner(Text) | nights(i32)

test "a past season isn't read with credits from nowhere, or nights that aren't anyone's" (
  season: Season,
  site: Site,
  entrants: [Entrant; 2],
  place: u8,
  damage: Damage,
) {
  set_time_limit(120s)
  var plan = plan_of(season, site, entrants, [])
  plan.close_season()
  closed = plan.past.last() else return
  row = closed.statements[place % 2]
  run = closed.runs[Int(place) % closed.runs.size]
  (sound, damaged) = match damage {
    :brought_in(extra) => (
      json.encode(row),
      json.encode(Statement {
        ..row,
        brought_forward: row.brought_forward + extra,
        due: row.due - extra,
      }),
    )
    :owner(extra) => (json.encode(run), json.encode(Run { ..run, owner: run.owner + extra }))
    :nights(extra) => (json.encode(run), json.encode(Run { ..run, nights: run.nights + extra }))
  }

  opened = json.try_decode<Plan>(json.encode(plan).replace(sound, damaged))
  expect (opened is not none) == (damaged == sound)
}
