import ./report { Count }

const pay = Operation { service: "shop", name: "pay" }
const view = Operation { service: "shop", name: "view" }

fn three_lines() -> Census {
  var counted = Census(3)
  for (operation, instance) in [(pay, "a"), (pay, "b"), (view, "a")] {
    _ = counted.add(operation, instance, Count { requests: 1, errors: 0, trace_bytes: 100 })
  }

  counted
}

test "the first to ask for a line holds it, however often anyone asks again" {
  counted = three_lines()
  first = each("b", "x")
  var holders = Holders()
  for sender in [first, "a", "b", "x", "y", first] {
    expect holders.hold(counted, pay, "b", sender) == (sender == first)
  }
}

test "each line is held by itself" {
  counted = three_lines()
  var holders = Holders()
  for _ in 0..2 {
    expect holders.hold(counted, pay, "b", "x")
    expect holders.hold(counted, pay, "a", "a")
    expect holders.hold(counted, view, "a", "y")
  }
}

test "a line that wasn't counted can't be held, and takes no memory" {
  var holders = Holders()
  expect not holders.hold(three_lines(), view, "b", each("b", "x"))
  expect not holders.hold(three_lines(), Operation { ..pay, service: "billing" }, "a", "x")
  expect holders.rows.is_empty()
}
