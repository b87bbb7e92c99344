// These show each way of choosing. reply.tests compares whole replies with every other that fits.

// Each line is a rate and a size. A default of 0 takes one byte, and any other takes three.
fn listed_rates(rising: [(Rate, Size)], room: Size) -> List<Rate> {
  lines = rising.map(((rate, size)) => {
    Line { rate, size, size_as_default: if rate == 0 { 1 } else { 3 } }
  })

  var rates = List<Rate>()
  for at, is_listed in choose(lines, room) {
    if is_listed { rates.push(lines[at].rate) }
  }

  rates
}

test "every line is listed if they fit beside a default of 0" {
  expect listed_rates([(0, 10), (5, 10), (9, 10)], 31) == [0, 5, 9]
}

test "or else the run that loses the least is left out" {
  expect listed_rates([(1, 10), (5, 10), (6, 10), (9, 10)], 23) == [1, 9]
}

test "if that would cut a rate to 0, a long line is listed only where it costs no other its place" {
  (room, expected) = each((24, [5, 6]), (26, [6, 9]))
  expect listed_rates([(0, 30), (5, 10), (6, 10), (9, 15)], room) == expected
}
