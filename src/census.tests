import ./report { Requests, TraceBytes }

fn operation(name: Str) -> Operation { Operation { service: "shop", name } }

fn count(requests: Requests, trace_bytes: TraceBytes = 100) -> Count {
  Count { requests, errors: requests / 2, trace_bytes }
}

test "instances add up, each with its own trace size" {
  var census = Census(250_000)
  expect census.add(operation("pay"), "a", count(10, 100)) == :counted
  expect census.add(operation("pay"), "b", count(2, 500)) == :counted
  expect census.add(operation("view"), "a", count(1)) == :counted
  expect census.traffic(operation("pay")) == Traffic { requests: 12, errors: 6, bytes: 2000 }
}

test "the first count stands, even if a repeat differs" {
  var census = Census(250_000)
  _ = census.add(operation("pay"), "a", count(10))
  expect census.add(operation("pay"), "a", count(each(0, 10, 99))) == :repeat
  expect census.traffic(operation("pay")).requests == 10
}

test "the largest trace size comes from the counted lines alone" {
  var census = Census(250_000)
  _ = census.add(operation("pay"), "a", count(0, 5000))
  _ = census.add(operation("pay"), "b", count(0, 8000))
  _ = census.add(operation("pay"), "c", count(0, 100))
  expect census.add(operation("pay"), "a", count(0, 90_000)) == :repeat
  expect census.add(operation("pay"), "d", count(1_000_000_000, 1_000_000)) == :over_quota(:bytes)
  expect census.tallies[operation("pay")].largest_trace == 8000
}

test "each instance's bytes are kept, from its counted line alone" {
  var census = Census(250_000)
  _ = census.add(operation("pay"), "a", count(10, 100))
  _ = census.add(operation("pay"), "b", count(0, 500))
  expect census.add(operation("pay"), "b", count(99)) == :repeat
  expect census.add(operation("pay"), "c", count(1_000_000_000, 1_000_000)) == :over_quota(:bytes)
  expect census.tallies[operation("pay")].instances == Map.of_pairs([("a", 1000), ("b", 0)])
}

test "a team at its quota of operations can still report those that it has" {
  var census = Census(250_000)
  for n in 0..max_operations {
    expect census.add(operation("{n}"), "a", count(1)) == :counted
  }

  expect census.add(operation("new"), "a", count(1)) == :over_quota(:operations)
  expect census.add(operation("0"), "b", count(1)) == :counted
}

test "a team has a quota of lines" {
  max_lines: LineQuota = each(1, 2, 250_000)
  var census = Census(max_lines)
  for n in 0..max_lines {
    expect census.add(operation("pay"), "{n}", count(1)) == :counted
  }

  expect census.add(operation("pay"), "late", count(1)) == :over_quota(:lines)
  expect census.add(operation("pay"), "0", count(1)) == :repeat
}

test "a count that would take an operation past its largest total is refused" {
  var census = Census(250_000)
  expect census.add(operation("pay"), "a", count(1_000_000_000, 1_000_000_000))
    == :over_quota(:bytes)
  expect census.add(operation("pay"), "a", count(1_000_000_000, 100_000)) == :counted
  expect census.add(operation("pay"), "b", count(1, 1)) == :over_quota(:bytes)
}
