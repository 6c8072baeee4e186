import json
import ./fixtures { member, roster_of }

// The first of these owes the second 12 credits.
fn three_partners() -> Roster {
  var roster = roster_of([member(1, 5), member(2, 3), member(3, 1)])
  roster.record_debt(1, 2, 12)
  roster
}

fn balances(roster: Roster) -> List<Credits> {
  roster.partners.map(partner => partner.brought_forward)
}

test "a debt is taken from one balance and added to the other" {
  expect balances(three_partners()) == [-12, 12, 0]
}

test "a debt to a partner that has gone changes nothing" {
  var roster = three_partners()
  roster.record_debt(1, 9, 5)
  expect roster == three_partners()
}

test "a leaver's balance is shared by those who stay" {
  var roster = three_partners()
  roster.remove(1)
  expect balances(roster) == [3, -3]
  roster.remove(3)
  expect balances(roster) == [0]
  roster.remove(2)
  expect roster == Roster()
}

test "neither adding nor editing a partner can slip a balance in" {
  var roster = three_partners()
  roster.add(Partner { ..member(4, 7, brought_forward: 99), id: 1 })
  roster.update(member(2, 8, brought_forward: 99))
  expect balances(roster) == [-12, 12, 0, 0]
  expect roster.partners.map(partner => (partner.id, partner.share))
    == [(1, 5), (2, 8), (3, 1), (4, 7)]
}

test "a season's result is added to what was brought forward" {
  var roster = three_partners()
  roster.carry_forward([30, 30, 30])
  expect balances(roster) == [8, 12, -20]
}

test "a saved roster isn't loaded if its balances don't add up, or an id is used twice" {
  saved = json.encode(three_partners())
  expect json.try_decode<Roster>(saved) == three_partners()
  expect json.try_decode<Roster>(saved.replace("-12.0", "-11.9")) is none
  expect json.try_decode<Roster>(saved.replace(`"id":3`, `"id":1`)) is none
}

test "a balance can reach its limit, and a change that would pass it is refused" {
  var roster = roster_of([member(1, 1), member(2, 1), member(3, 1), member(4, 1)])
  roster.record_debt(3, 4, 1_000_000_000)
  roster.record_debt(1, 2, 3)
  before = copy roster
  expect roster.record_debt(1, 4, 0.1) fails BalanceTooLarge {}
  expect roster.record_debt(3, 1, 0.1) fails BalanceTooLarge {}
  expect roster.remove(1) fails BalanceTooLarge {}
  expect roster.carry_forward([4, 0, 0, 0]) fails BalanceTooLarge {}
  expect roster == before
}

test "a partner can't be added or renamed without its own name and tag" {
  (name, tag) = each(("", "X"), ("\u{a0} ", "X"), ("X", " "), (" PARTNER 1", "X"), ("X", "P3"))
  var roster = three_partners()
  partner = Partner { ..member(2, 1), name, tag }
  expect roster.add(partner) fails BadName { .. }
  expect roster.update(partner) fails BadName { .. }
  expect roster == three_partners()
}
