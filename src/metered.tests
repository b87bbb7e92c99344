// Worked examples of `metered`, with the settings in example.json unless they say otherwise.
import ./config { Config }
import ./helpers {
  answer, example, first, header, orders, request, routes, second, second_replies, send, web_1,
  web_2, web_3,
}
import ./report { Verb }
import ./server { Server }

test "an instance is told its limits once it has been counted" {
  var server = Server(example)
  lines = "2 1 5000 POST /refunds\n{orders}"
  expect send(edit server, :metered, first, web_1, lines)
    == "0 0\n0 0 POST /refunds\n0 0 POST /orders\n"
  expect send(edit server, :metered, second, web_1, lines)
    == "0 0\n0.0495 990000 POST /orders\n1 10000 POST /refunds\n"
}

test "a metered request is refused as a report is" {
  (datagram, expected) = each(
    ("metered 7 {web_1} 0\n2 1 5000 POST /refunds\n{orders}", "clock 7 179935201 6400 10000\n"),
    (request(:metered, second, "nope web-1", orders), "error 7 unknown-service\n"),
    (request(:metered, second, web_1, "1 2 100 a"), "error 7 bad-line 2\n"),
  )
  var server = Server(example)
  expect answer(edit server, second, datagram) == expected
}

const busier = "15000 0 1000 POST /orders\n2 0 5000 POST /refunds"
const quieter = "2500 0 2000 POST /orders\n0 0 5000 POST /refunds"

test "instances divide an operation's bytes as their lines did" {
  expect second_replies(:metered, [(web_1, busier), (web_2, quieter)]) == [
    "0 0\n0.0495 742500 POST /orders\n1 10000 POST /refunds\n",
    "0 0\n0.0495 247500 POST /orders\n1 0 POST /refunds\n",
  ]
}

test "a line that's counted under either word makes later ones repeats under both" {
  (verb, other_verb) = each((Verb.report, Verb.metered), (Verb.metered, Verb.report))
  var server = Server(example)
  surge = "900000 0 2000 POST /orders"
  _ = send(edit server, verb, first, web_1, busier)
  _ = send(edit server, verb, first, web_2, quieter)
  _ = send(edit server, other_verb, first, web_2, surge)

  for _ in 0..2 {
    expect send(edit server, :metered, second, web_2, surge) == "0 0\n0.0495 247500 POST /orders\n"
  }

  expect send(edit server, :metered, second, web_3, orders) == "0 0\n0 0 POST /orders\n"
  expect answer(edit server, second, request(:report, second, web_1, busier))
    == "rates 7 {second} 6400 10000 0\n0.0495 POST /orders\n1 POST /refunds\n"
}

test "lines with no requests get equal parts, and the odd bytes go to nobody" {
  replies = second_replies(:metered, [
    (web_1, "{orders}\n0 0 5000 POST /refunds"),
    (web_2, "0 0 5000 POST /refunds"),
    (web_3, "0 0 2000 POST /refunds"),
  ])
  expect replies[0] == "0 0\n0.04975 995000 POST /orders\n1 1666 POST /refunds\n"
  expect replies[1..].all(reply => reply == "0 0\n1 1666 POST /refunds\n")
}

test "headroom goes by weight to the teams that were counted, and equally to their lines" {
  lines = "100 0 1000 a\n0 0 1000 b"
  expect second_replies(:metered, [(web_1, lines), ("search s-1", "99 0 1001 q")])
    == ["0 0\n1 399962 a\n1 300962 b\n", "0 0\n1 299074 q\n"]
  expect second_replies(:metered, [(web_1, lines)]) == ["0 0\n1 549500 a\n1 450500 b\n"]
}

test "limits follow the last round's lines, while the rate follows the busiest round" {
  var server = Server(example)
  for sender in [web_1, web_2] { _ = send(edit server, :metered, first, sender, orders) }

  for (round, limit_1, limit_2) in [(second, 500_000, 500_000), (second + 1, 333_333, 666_666)] {
    expect send(edit server, :metered, round, web_1, "1000 0 1000 POST /orders")
      == "0 0\n0.025 {limit_1} POST /orders\n"
    expect send(edit server, :metered, round, web_2, "2000 0 1000 POST /orders")
      == "0 0\n0.025 {limit_2} POST /orders\n"
  }
}

test "a huge trace has no part in the limits once it's more than six rounds old" {
  var server = Server(example)
  _ = send(edit server, :metered, first, web_1, "{orders}\n1 0 50000000 POST /export")
  lines = "{orders}\n0 0 5000 POST /export"
  for round in second..first + 7 { _ = send(edit server, :metered, round, web_1, lines) }

  expect send(edit server, :metered, first + 7, web_1, lines)
    == "0 0\n0.04975 995000 POST /orders\n1 5000 POST /export\n"
}

test "a silent round loses an instance its limit, but its earlier calls still count" {
  var server = Server(example)
  _ = send(edit server, :metered, 1, web_1, orders)
  for round in 3..=8 {
    told = match round {
      3 => "0 0"
      4..=7 => "0.05 1000000"
      else => "1 1000000"
    }

    expect send(edit server, :metered, round, web_1, "1000 0 1000 POST /orders")
      == "0 0\n{told} POST /orders\n"
  }
}

test "with no budget, every rate and limit is 0" {
  var server = Server(Config { ..example, bytes_per_second: 0 })
  for round in [first, second] {
    expect send(edit server, :report, round, web_1, orders) == "0\n0 POST /orders\n"
    expect send(edit server, :metered, round, web_2, orders) == "0 0\n0 0 POST /orders\n"
  }
}

test "a crowded reply stops at 1,200 bytes" {
  reply = second_replies(:metered, [(web_1, "{routes(100, 199, "1 0 1000")}{orders}\n")])[0]
  expect reply == "1 1000\n0.045 900000 POST /orders\n{routes(100, 128, "1 1000")}"
  expect header(:metered, second).size + reply.size == 1165
}

fn letters(count: Size, fields: Str) -> Text {
  names = "abcdefghijklmnopqrstuvwxyzABCDEFGHIJKLMNOPQRSTUVWXYZ".char_list()
  names[..count].map(name => "{fields} {name}\n").join("")
}

test "or at three times the request's size" {
  var server = Server(Config { ..example, bytes_per_second: 1_000_000_000_000 })
  _ = send(edit server, :metered, first, web_1, letters(52, "70000 0 1000000000"))

  lines = letters(40, "0 0 1")
  reply = send(edit server, :metered, second, web_1, lines)
  lower = "0.002747252 192307692307"
  expect reply == "{lower}\n{letters(36, "0.002747252 192307692308")}{lower} K\n"
  expect request(:metered, second, web_1, lines).size == 355
    and header(:metered, second).size + reply.size == 1054
}
