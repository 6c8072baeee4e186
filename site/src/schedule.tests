import ./fixtures { march, member, night, roster_of }
import ./partner { Partner }
import ./sky { Darkness }

// Each night is ten hours long, so at the usual prices a dark one costs 20 and a bright one 10.
fn finished(
  roster: Roster,
  classes: [Darkness],
  prices: Prices = Prices {},
  holds: [(Int, Hold)] = [],
  fixed: [Owner?] = [],
) -> Schedule {
  nights = List.filled_by(classes.size, i => night(i + 1, classes[i]))
  by_date = Map.of(holds, ((day, hold)) => (march(day), hold))
  var schedule = Schedule(roster, nights, prices, by_date, fixed: fixed)
  schedule.finish()
  schedule
}

// Gives a letter for each night's owner, with "m" for maintenance and "." for nobody.
fn owners(schedule: Schedule) -> Text {
  letters: List<Text> = schedule.slots.map(slot => match slot.owner {
    :partner(position) => ["A", "B", "C"][position]
    :maintenance => "m"
    :nobody => "."
  })

  letters.join("")
}

fn balances(schedule: Schedule) -> List<Credits> {
  schedule.accounts().map(account => account.balance)
}

fn equals() -> Roster { roster_of([member(1, 1), member(2, 1)]) }

test "three times the share gets three times the nights" {
  schedule = finished(roster_of([member(1, 3), member(2, 1)]), [Darkness.dark; 8])
  expect owners(schedule) == "ABAAABAA"
  expect balances(schedule) == [0, 0]
}

test "the price of a dark night decides how many bright ones make up for it" {
  classes = [Darkness.dark, :bright, :bright, :bright]
  expect owners(finished(equals(), classes, prices: Prices { dark: 1 })) == "ABAB"
  expect owners(finished(equals(), classes, prices: Prices { dark: 2 })) == "ABBA"
  expect owners(finished(equals(), classes, prices: Prices { dark: 3 })) == "ABBB"
}

test "a partner that's owed time picks until it has been repaid" {
  var roster = equals()
  roster.record_debt(1, 2, 20)
  schedule = finished(roster, [Darkness.dark; 4])
  expect owners(schedule) == "BBAB"
  expect schedule.picks.map(pick => pick.balance) == [20, 10, 0, 10]
  expect balances(schedule) == [0, 0]
}

test "a partner that can't use what's left is passed over, and is owed the difference" {
  var choosy = member(1, 1)
  choosy.wishes.set(3, :bright, :unusable)
  schedule =
    finished(roster_of([choosy, member(2, 1)]), [:dark, :bright, :bright, :bright, :bright])
  expect owners(schedule) == "ABBBB"
  expect balances(schedule) == [10, -10]
}

test "a reserved night is charged, and one for maintenance or for nobody isn't" {
  holds = [(1, Hold.maintenance), (2, :empty), (3, :reserved(1))]
  schedule = finished(equals(), [Darkness.dark; 4], holds: holds)
  expect owners(schedule) == "m.AB"
  expect schedule.spent == [20, 20]
}

test "a reservation can't give a partner a night that it marked unusable" {
  var away = member(1, 1)
  away.unusable_dates.add(march(1))
  holds = [(1, Hold.reserved(1))]
  expect owners(finished(roster_of([away]), [:dark], holds: holds)) == "."
  expect owners(finished(roster_of([away, member(2, 1)]), [:dark], holds: holds)) == "B"
}

test "a night that's reserved for a stranger is left to be picked" {
  expect owners(finished(equals(), [:dark], holds: [(1, Hold.reserved(9))])) == "A"
}

test "a debt or a reservation can put a partner ahead, so that it passes on its first turn" {
  var choosy = member(2, 1)
  choosy.wishes.set(3, :bright, :unusable)
  var roster = roster_of([Partner { ..member(1, 1), passes_when_ahead: true }, choosy])
  classes = [Darkness.bright; 3]
  expect owners(finished(roster, classes)) == "A.."
  expect owners(finished(roster, classes, holds: [(3, Hold.reserved(1))])) == "..A"
  roster.record_debt(1, 2, 0.1)
  expect owners(finished(roster, classes)) == "..."
  reserved = finished(roster, classes, holds: [(3, Hold.reserved(1))])
  expect owners(reserved) == "..A" and balances(reserved) == [-5.1, 5.1]
}

test "a fixed night isn't picked or taken by its reservation, and counts towards balances" {
  fixed: List<Owner?> = [some(:partner(0)), some(:nobody), some(:nobody), none, none]
  schedule = finished(equals(), [Darkness.dark; 5], holds: [(3, Hold.reserved(2))], fixed: fixed)
  expect owners(schedule) == "A..BA"
  expect balances(schedule) == [-10, 10]
}

test "a partner that prefers runs picks beside its fixed night" {
  fixed: List<Owner?> = [some(:partner(0)), none, none, some(:partner(1))]
  expect owners(finished(equals(), [:bright, :bright, :dark, :bright], fixed: fixed)) == "AABB"
}

test "a schedule can have no partners, or no nights" {
  expect owners(finished(Roster(), [:dark, :bright])) == ".."
  expect balances(finished(equals(), [])) == [0, 0]
}
