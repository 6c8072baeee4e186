import ./generated { Decision, Entrant, plan_of }
import ./season { Season }
import ./sky { Site }

test "a turn's passers are those who would have picked first with their switches off" (
  season: Season,
  site: Site,
  entrants: [Entrant; 4],
  decisions: List<Decision>,
  from_end: u8,
) {
  set_time_limit(120s)
  plan = plan_of(season, site, entrants, decisions)
  schedule = plan.schedule()
  if schedule.picks.is_empty() { return }

  // Partners pass late in the picking, so the turns are counted from its end.
  turn = schedule.picks.size - 1 - Int(from_end) % schedule.picks.size
  before = plan.schedule_after(turn)
  accounts = before.accounts()
  queue = List
    .filled_by(accounts.size, position => position)
    .sorted_by(position => -accounts[position].balance.units)
  var expected = List<Partner>()
  for position in queue {
    if position == schedule.picks[turn].position { break }
    partner = plan.roster.partners[position]
    left = before.slots.filter(slot => slot.is_left_to_pick() and partner.can_use(slot.night))
    if left.is_empty() { continue }
    expect partner.passes_when_ahead and accounts[position].balance < 0
    expect left.all(slot => partner.wish_for(slot.night) == :usable)
    expected.push(partner)
  }

  expect passers_of_turn(schedule, turn) == expected.sorted_by(partner => partner.id)
}
