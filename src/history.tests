fn traffic(requests: Total, errors: Total = 0) -> Traffic {
  Traffic { requests, errors, bytes: requests * 100 }
}

fn history_of(first: Traffic) -> History { History(Sample { round: 1, traffic: first }) }

test "the minimum is a few traces, or all of them for a rare operation" {
  expect history_of(traffic(1000)).need(5) == Need { minimum: 500, demand: 100_000, weight: 1 }
  expect history_of(traffic(3)).need(5) == Need { minimum: 300, demand: 300, weight: 1 }
}

test "demand rises at once, and falls after six rounds" {
  var history = history_of(traffic(10))
  history.add(2, traffic(1000))
  expect history.need(5).demand == 100_000
  for round in 3..=7 { history.add(round, traffic(10)) }

  expect history.need(5).demand == 100_000
  history.add(8, traffic(10))
  expect history.need(5).demand == 1000
}

test "a call is recent for six rounds, whether or not its operation is still reported" {
  var history = history_of(traffic(1000))
  for round in 2..each(2, 7) { history.add(round, traffic(0)) }

  expect history.has_recent_call(6)
  expect not history.has_recent_call(7)
}

test "errors add weight, up to ten" {
  (errors, weight) = each((0, 1), (9, 1), (10, 2), (55, 6), (90, 10), (1000, 10))
  expect history_of(traffic(1000, errors)).need(5).weight == weight
}

test "errors count even if they didn't come in the busiest round" {
  var history = history_of(traffic(1000))
  history.add(2, traffic(100, errors: 3))
  history.add(3, traffic(100))
  expect history.need(5).weight == 4
}

test "the largest traffic doesn't overflow" {
  most = census.max_total
  history = history_of(Traffic { requests: most, errors: most, bytes: most })
  expect history.need(10_000) == Need { minimum: 10_000, demand: most, weight: 10 }
}
