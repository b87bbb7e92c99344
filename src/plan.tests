const budget = Budget { bytes: 1000, reserve: 200 }

// An operation whose minimum is 10 bytes, if it can use that many.
fn need(demand: Bytes, weight: Weight = 1) -> Need {
  Need { minimum: min(demand, 10), demand, weight }
}

fn team(weight: Weight, take operations: List<Need>) -> TeamNeeds {
  TeamNeeds { weight, operations }
}

expect allot(budget, []) == []
expect allot(budget, [team(1, []), team(1, [need(30), need(0)])]) == [[], [30, 0]]

test "minimums come first, and teams divide the remainder by weight" {
  teams = [team(3, [need(9000)]), team(1, [need(9000)])]
  expect allot(budget, teams) == [[10 + 735], [10 + 245]]
}

test "equal weights get equal shares, however large they are" {
  weight = each(1, 1000)
  teams = [team(weight, [need(9000)]), team(weight, [need(9000)])]
  expect allot(budget, teams) == [[500], [500]]
}

test "a quiet team's allowance goes to the others" {
  teams = [team(8, [need(100)]), team(1, [need(9000)]), team(1, [need(9000)])]
  expect allot(budget, teams) == [[100], [450], [450]]
}

test "a rare operation is recorded in full, even in a team with almost no weight" {
  teams = [team(1000, [need(9000)]), team(1, [need(9000), need(7)])]
  expect allot(budget, teams) == [[983], [10, 7]]
}

test "a team can't take another's share by having many operations" {
  rows = allot(budget, [team(1, List.filled(500, need(10))), team(1, [need(9000)])])
  expect rows[0].sum() == 190 + 400
  expect rows[1] == [10 + 400]
}

test "an operation's weight counts only inside its team" {
  teams = [team(1, [need(9000, 4), need(9000)]), team(1, [need(9000), need(9000)])]
  expect allot(budget, teams) == [[394, 106], [250, 250]]
}

test "minimums that overflow the reserve are paid from the team's guaranteed share" {
  // Each team can count on 100 bytes of the reserve, and 400 of the rest.
  rare_operations = each(10, 39, 49)
  crowded = team(1, [need(9000, 10)] + List.filled(rare_operations, need(10)))
  rows = allot(budget, [team(1, List.filled(500, need(9000))), crowded])
  expect rows[1][1..].all(bytes => bytes == 10)
  expect rows[1][0] == 500 - 10 * rare_operations
}

test "a team whose minimums overflow its share as well spends all that it has on them" {
  crowded = team(1, [need(9000, 10)] + List.filled(98, need(10)))
  rows = allot(budget, [team(1, List.filled(500, need(9000))), crowded])
  expect rows[1][0] == 10
  expect rows[1][1..].all(bytes => bytes == 5)
}

test "unused allowance pays one team's minimums before another team borrows it" {
  // The first two teams are guaranteed 80 bytes each, and the third has no use for its 640.
  teams = [team(1, List.filled(75, need(10))), team(1, [need(9000)]), team(8, [])]
  rows = allot(budget, teams)
  expect rows[0].all(bytes => bytes == 10)
  expect rows[1] == [250]
}

test "minimums are cut when even the whole budget can't pay them" {
  tiny = Budget { bytes: 12, reserve: 2 }
  expect allot(tiny, [team(1, [need(10), need(10), need(2)])]) == [[5, 5, 2]]
}

test "minimums that can't all be paid are cut by weight, and not by size" {
  large = Need { minimum: 2000, demand: 9000, weight: 1 }
  needs = [Need { ..large, weight: 2 }, large, Need { ..large, minimum: 900 }]
  expect split_among_operations(2000, needs) == [1000, 500, 500]
}

test "the cap on a minimum is a tenth of the budget, rounded up" {
  (bytes, cap) = each((0, 0), (1, 1), (10, 1), (11, 2), (1000, 100))
  expect Budget { bytes, reserve: 0 }.max_minimum() == cap
}
