// Builds a plan from values that a test can generate.
import random
import ./credits { Credits }
import ./fixtures { member, roster_of }
import ./partner { Partner, Share, Wish, Wishes }
import ./plan { Plan }
import ./season { Season }
import ./sky { Darkness, Degrees, Site }

pub type Day = Int where 0 <= it <= 180
pub type SomeId = Int where 1 <= it <= 3

pub data Entrant {
  share: Share,
  wishes: Wishes,
  away: List<Day>,
  prefers_runs: Bool,
  passes_when_ahead: Bool,
}

// Something that the scheduler did to a plan before the test begins.
pub type Decision =
  | maintain(Day)
  | leave_empty(Day)
  | reserve(Day, SomeId)
  | owe(SomeId, SomeId, u8)
  | leave(SomeId)

// The decisions come first, while every partner can use every night. So the site or a partner's
// wishes may then rule out a night that was reserved for it.
pub fn plan_of(season: Season, site: Site, entrants: [Entrant], decisions: [Decision]) -> Plan {
  members = List.filled_by(entrants.size, i => member(i + 1, entrants[i].share))
  var plan = Plan(season, Site { latitude: 0, longitude: 0 }, roster_of(members))
  nights = plan.nights()
  for decision in decisions {
    match decision {
      :maintain(day) => plan.hold([nights[day]], :maintenance)
      :leave_empty(day) => plan.hold([nights[day]], :empty)
      :reserve(day, id) => plan.hold([nights[day]], :reserved(id))
      :owe(debtor, creditor, credits) =>
        plan.record_debt(debtor, creditor, Credits.units(Int(credits) * 10))
      :leave(id) => plan.remove_partner(id)
    }
  }

  plan.choose_site(site)
  for i, entrant in entrants {
    plan.update_partner(Partner {
      ..members[i],
      wishes: entrant.wishes,
      unusable_dates: Set.of(entrant.away.map(day => nights[day].date)),
      prefers_runs: entrant.prefers_runs,
      passes_when_ahead: entrant.passes_when_ahead,
    })
  }

  plan
}

// A busy plan, for page tests, which are too slow to try hundreds.
pub fn random_plan(seed: Int) -> Plan {
  var rng = random.new(seed), entrants = List<Entrant>(), decisions = List<Decision>()
  for tens in 1..=3 {
    var wishes = Wishes {}
    for month in 1..=12 {
      for darkness in Darkness.all { wishes.set(month, darkness, Wish.all[rng.below(3)]) }
    }

    away: List<Day> = [rng.below(181), rng.below(181)]
    entrants.push(Entrant {
      share: 10 * tens + rng.below(10),
      wishes,
      away,
      prefers_runs: tens != 2,
      passes_when_ahead: tens == seed,
    })
  }

  for _ in 0..8 {
    decisions.push(:maintain(rng.below(181)))
    decisions.push(:leave_empty(rng.below(181)))
    decisions.push(:reserve(rng.below(181), 1 + rng.below(3)))
    decisions.push(:owe(1 + rng.below(3), 1 + rng.below(3), 25))
  }

  season = Season { year: 2027 + seed, half: if seed % 2 == 0 { :a } else { :b } }
  site = Site { latitude: Degrees.units(rng.below(14_000) - 7000), longitude: 0 }
  plan_of(season, site, entrants, decisions)
}
