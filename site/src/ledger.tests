import ./fixtures { member }

test "one partner's excess is owed to the others" {
  accounts = settle([member(1, 50), member(2, 30), member(3, 20)], [70.0, 20.0, 10.0])
  expect accounts.map(account => account.due) == [50.0, 30.0, 20.0]
  expect accounts.map(account => account.balance) == [-20.0, 10.0, 10.0]
}

test "what was brought forward counts toward the balance" {
  partners = [member(1, 1, brought_forward: 8), member(2, 1, brought_forward: -8)]
  expect settle(partners, [30.0, 20.0]).map(account => account.balance) == [3.0, -3.0]
}

test "a tenth that won't divide isn't lost" {
  accounts = settle([member(1, 1), member(2, 1), member(3, 1)], [0.0, 0.0, 10.0])
  expect accounts.map(account => account.balance) == [3.4, 3.3, -6.7]
}

test "with no partners there are no accounts" { expect settle([], []).is_empty() }
