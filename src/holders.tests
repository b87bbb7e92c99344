const line = LineId { tally: 0, instance: 1 }

test "the first to ask for a line holds it, however often anyone asks again" {
  first = each("b", "x")
  var holders = Holders()
  for sender in [first, "a", "b", "x", "y", first] {
    expect holders.hold(0, line, "b", sender) == (sender == first)
  }
}

test "each line of each team has its own holder" {
  var holders = Holders()
  for _ in 0..2 {
    expect holders.hold(0, line, "b", "x")
    expect holders.hold(0, LineId { ..line, instance: 0 }, "a", "a")
    expect holders.hold(0, LineId { ..line, tally: 1 }, "b", "y")
    expect holders.hold(1, line, "b", "z")
  }
}
