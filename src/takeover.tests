// Worked examples of an instance that names the one it replaces, with the settings in example.json.
import ./config { Config }
import ./helpers { answer, example, first, orders, second, send, third, web_1, web_2 }
import ./report { Verb }
import ./server { Server }

const refunds = "2 1 5000 POST /refunds"
const whole_budget = "0 0\n0.05 1000000 POST /orders\n"
const no_orders = "0 0\n0 0 POST /orders\n"

// A server that heard web-1's lines in the first round.
fn after_web_1(lines: Str, verb: Verb = :metered) -> Server {
  var server = Server(example)
  _ = send(edit server, verb, first, web_1, lines)
  server
}

test "a replacement takes over rates and limits, and gets the same if it asks again" {
  (verb, expected) = each(
    (Verb.metered, "0 0\n0.0495 990000 POST /orders\n1 10000 POST /refunds\n"),
    (Verb.report, "0\n0.0495 POST /orders\n1 POST /refunds\n"),
  )
  var server = after_web_1("{orders}\n{refunds}", verb)
  idle = "0 0 1000 POST /orders\n0 0 5000 POST /refunds"
  for _ in 0..2 {
    expect send(edit server, verb, second, "checkout web-9 for web-1", idle) == expected
  }
}

test "its lines count under its own name, and give it its own limits a round later" {
  var server = Server(example)
  busy = "15000 0 1000 POST /orders"
  fresh = "1000 0 1000 POST /orders\n3 0 1000 GET /new"
  _ = send(edit server, :metered, first, web_1, busy)
  _ = send(edit server, :metered, first, web_2, "5000 0 1000 POST /orders")

  expect send(edit server, :metered, second, web_1, busy) == "0 0\n0.05 750000 POST /orders\n"
  expect send(edit server, :metered, second, "checkout web-9 for web-2", fresh)
    == "0 0\n0.05 250000 POST /orders\n0 0 GET /new\n"

  expect send(edit server, :metered, third, web_1, busy) == "0 0\n0.04985 934687 POST /orders\n"
  expect send(edit server, :metered, third, "checkout web-9 for web-2", fresh)
    == "0 0\n0.04985 62312 POST /orders\n1 3000 GET /new\n"
}

test "a sender takes over only the operations that it wasn't counted for" {
  var server = after_web_1("15000 0 1000 POST /orders\n{refunds}")
  _ = send(edit server, :metered, first, web_2, "5000 0 1000 POST /orders")
  expect send(edit server, :metered, second, "checkout web-2 for web-1", "{orders}\n{refunds}")
    == "0 0\n0.0495 247500 POST /orders\n1 10000 POST /refunds\n"
  expect send(edit server, :metered, second, web_1, "{orders}\n{refunds}")
    == "0 0\n0.0495 742500 POST /orders\n0 0 POST /refunds\n"
}

test "headroom is taken over too, even from an instance that sent reports" {
  var server = after_web_1("100 0 1000 a\n0 0 1000 b", :report)
  expect send(edit server, :metered, second, "checkout web-9 for web-1", "0 0 1000 b")
    == "0 0\n1 450500 b\n"
}

test "a replacement can be replaced, but only the round before can be taken over from" {
  (sender, expected) =
    each(("checkout web-3 for web-2", whole_budget), ("checkout web-3 for web-1", no_orders))
  var server = after_web_1(orders)
  expect send(edit server, :metered, second, "checkout web-2 for web-1", orders) == whole_budget
  expect send(edit server, :metered, third, sender, orders) == expected
}

test "naming another service's instance, an unknown one or the sender has no effect" {
  var server = Server(example)
  _ = send(edit server, :metered, first, "billing web-1", orders)
  for name in ["web-1", "nobody", "web-9"] {
    expect send(edit server, :metered, second, "checkout web-9 for {name}", orders) == no_orders
  }
}

test "a request that's refused takes nothing over" {
  (rest, expected) = each(
    ("{first} {"n".repeat(65)}", "error 7 bad-line 1\n"),
    ("{first} web-1 web-2", "error 7 bad-line 1\n"),
    ("{first} ", "error 7 bad-line 1\n"),
    ("{first} web-1\n{orders}", "error 7 bad-line 3\n"),
    ("0 web-1", "clock 7 179935201 6400 10000\n"),
  )
  var server = after_web_1(orders)
  expect answer(edit server, second, "metered 7 checkout web-9 {rest}\n{orders}") == expected
  expect send(edit server, :metered, second, web_1, orders) == whole_budget
}

const rivals: List<Text> = [web_1, "checkout web-8 for web-1", "checkout web-9 for web-1"]

test "a limit goes only to the first that asks for it, and the next round starts afresh" {
  winner = each(rivals)
  var server = after_web_1(orders)
  expect send(edit server, :metered, second, winner, orders) == whole_budget
  for sender in rivals + rivals {
    expected = if sender == winner { whole_budget } else { no_orders }
    expect send(edit server, :metered, second, sender, orders) == expected
  }

  for sender in rivals {
    expect send(edit server, :metered, third, sender, orders)
      == "0 0\n0.016666666 333333 POST /orders\n"
  }
}

test "so it does if their new lines are over the quota" {
  winner = each(rivals)
  var server = Server(Config { ..example, lines_per_team: 1 })
  _ = send(edit server, :metered, first, web_1, orders)
  _ = send(edit server, :metered, second, web_2, refunds)
  expect send(edit server, :metered, second, winner, orders) == whole_budget
  for sender in rivals {
    expected = if sender == winner { whole_budget } else { no_orders }
    expect send(edit server, :metered, second, sender, orders) == expected
  }
}

test "a report holds no limit, and gets its rate whoever does" {
  var server = after_web_1(orders)
  winner = each(rivals)
  for _ in 0..2 {
    for sender in rivals {
      expect send(edit server, :report, second, sender, orders) == "0\n0.05 POST /orders\n"
    }

    expect send(edit server, :metered, second, winner, orders) == whole_budget
  }
}

test "a limit that was taken over can't be passed on in that round, or freed by naming another" {
  var server = after_web_1("15000 0 1000 POST /orders")
  _ = send(edit server, :metered, first, web_2, "5000 0 1000 POST /orders")
  expect send(edit server, :metered, second, "checkout web-8 for web-1", orders)
    == "0 0\n0.05 750000 POST /orders\n"
  expect send(edit server, :metered, second, "checkout web-8 for web-2", orders)
    == "0 0\n0.05 250000 POST /orders\n"
  for sender in ["checkout web-9 for web-8", "checkout web-9 for web-1", web_1, web_2] {
    expect send(edit server, :metered, second, sender, orders) == no_orders
  }
}

// This is one of the known limitations in README.md.
test "a replacement keeps its rate, but its own limit is low until its traffic has been counted" {
  half = "10000 0 1000 POST /orders"
  var server = after_web_1(half)
  _ = send(edit server, :metered, first, web_2, half)
  for at, (requests, limit) in [(0, 500_000), (2500, 0), (10_000, 200_000), (10_000, 500_000)] {
    _ = send(edit server, :metered, second + at, web_2, half)
    line = "{requests} 0 1000 POST /orders"
    expect send(edit server, :metered, second + at, "checkout web-9 for web-1", line)
      == "0 0\n0.05 {limit} POST /orders\n"
  }
}
