// Worked examples of `metered`, with the settings in example.json unless they say otherwise.
import ./config { Config }
import ./examples { example, orders }
import ./rounds { Round, RoundTime }
import ./server { Server }

pub const first: Round = 179_935_200
pub const second: Round = first + 1

const web_1 = "checkout web-1"
const web_2 = "checkout web-2"
const web_3 = "checkout web-3"

fn request(round: Round, sender: Str, lines: Str, verb: Str = "metered") -> Text {
  "{verb} 7 {sender} {round - 1}\n{lines}"
}

pub fn answer(edit server: Server, round: Round, datagram: Str) -> Text {
  time = RoundTime { round, left_ms: 6400, length_ms: 10_000 }
  server.answer(datagram, time) else panic("no reply")
}

fn header(round: Round) -> Text { "limits 7 {round} 6400 10000 " }

// Sends a request during `round`, and returns the reply from its defaults on.
fn send(edit server: Server, round: Round, sender: Str, lines: Str) -> Text {
  reply = answer(edit server, round, request(round, sender, lines))
  reply.strip_prefix(header(round)) else panic("the reply has no limits")
}

// Sends each sender's lines in two rounds running, and returns the second round's replies.
fn second_replies(reports: [(Str, Str)]) -> List<Text> {
  var server = Server(example)
  for (sender, lines) in reports { _ = send(edit server, first, sender, lines) }
  reports.map(((sender, lines)) => send(edit server, second, sender, lines))
}

test "an instance is told its limits once it has been counted" {
  var server = Server(example)
  lines = "2 1 5000 POST /refunds\n{orders}"
  expect send(edit server, first, web_1, lines) == "0 0\n0 0 POST /refunds\n0 0 POST /orders\n"
  expect send(edit server, second, web_1, lines)
    == "0 0\n0.0495 990000 POST /orders\n1 10000 POST /refunds\n"
}

test "a metered request is refused as a report is" {
  (datagram, expected) = each(
    ("metered 7 {web_1} 0\n2 1 5000 POST /refunds\n{orders}", "clock 7 179935201 6400 10000\n"),
    (request(second, "nope web-1", orders), "error 7 unknown-service\n"),
    (request(second, web_1, "1 2 100 a"), "error 7 bad-line 2\n"),
  )
  var server = Server(example)
  expect answer(edit server, second, datagram) == expected
}

const busier = "15000 0 1000 POST /orders\n2 0 5000 POST /refunds"
const quieter = "2500 0 2000 POST /orders\n0 0 5000 POST /refunds"

test "instances divide an operation's bytes as their lines did" {
  expect second_replies([(web_1, busier), (web_2, quieter)]) == [
    "0 0\n0.0495 742500 POST /orders\n1 10000 POST /refunds\n",
    "0 0\n0.0495 247500 POST /orders\n1 0 POST /refunds\n",
  ]
}

test "a line that's counted under either word makes later ones repeats under both" {
  (verb, other_verb) = each(("report", "metered"), ("metered", "report"))
  var server = Server(example)
  surge = "900000 0 2000 POST /orders"
  _ = answer(edit server, first, request(first, web_1, busier, verb))
  _ = answer(edit server, first, request(first, web_2, quieter, verb))
  _ = answer(edit server, first, request(first, web_2, surge, other_verb))

  for _ in 0..2 {
    expect send(edit server, second, web_2, surge) == "0 0\n0.0495 247500 POST /orders\n"
  }

  expect send(edit server, second, web_3, orders) == "0 0\n0 0 POST /orders\n"
  expect answer(edit server, second, request(second, web_1, busier, "report"))
    == "rates 7 {second} 6400 10000 0\n0.0495 POST /orders\n1 POST /refunds\n"
}

test "lines with no requests get equal parts, and the odd bytes go to nobody" {
  replies = second_replies([
    (web_1, "{orders}\n0 0 5000 POST /refunds"),
    (web_2, "0 0 5000 POST /refunds"),
    (web_3, "0 0 2000 POST /refunds"),
  ])
  expect replies[0] == "0 0\n0.04975 995000 POST /orders\n1 1666 POST /refunds\n"
  expect replies[1..].all(reply => reply == "0 0\n1 1666 POST /refunds\n")
}

test "headroom goes by weight to the teams that were counted, and equally to their lines" {
  lines = "100 0 1000 a\n0 0 1000 b"
  expect second_replies([(web_1, lines), ("search s-1", "99 0 1001 q")])
    == ["0 0\n1 399962 a\n1 300962 b\n", "0 0\n1 299074 q\n"]
  expect second_replies([(web_1, lines)]) == ["0 0\n1 549500 a\n1 450500 b\n"]
}

test "limits follow the last round's lines, while the rate follows the busiest round" {
  var server = Server(example)
  for sender in [web_1, web_2] { _ = send(edit server, first, sender, orders) }

  for (round, limit_1, limit_2) in [(second, 500_000, 500_000), (second + 1, 333_333, 666_666)] {
    expect send(edit server, round, web_1, "1000 0 1000 POST /orders")
      == "0 0\n0.025 {limit_1} POST /orders\n"
    expect send(edit server, round, web_2, "2000 0 1000 POST /orders")
      == "0 0\n0.025 {limit_2} POST /orders\n"
  }
}

test "a huge trace has no part in the limits once it's more than six rounds old" {
  var server = Server(example)
  _ = send(edit server, first, web_1, "{orders}\n1 0 50000000 POST /export")
  lines = "{orders}\n0 0 5000 POST /export"
  for round in second..first + 7 { _ = send(edit server, round, web_1, lines) }

  expect send(edit server, first + 7, web_1, lines)
    == "0 0\n0.04975 995000 POST /orders\n1 5000 POST /export\n"
}

fn routes(count: Size, fields: Str) -> Text {
  List.filled_by(count, n => "{fields} GET /api/v2/listings/route-{100 + n}\n").join("")
}

test "a crowded reply stops at 1,200 bytes" {
  reply = second_replies([(web_1, "{routes(100, "1 0 1000")}{orders}\n")])[0]
  expect reply == "1 1000\n0.045 900000 POST /orders\n{routes(29, "1 1000")}"
  expect header(second).size + reply.size == 1165
}

fn letters(count: Size, fields: Str) -> Text {
  names = "abcdefghijklmnopqrstuvwxyzABCDEFGHIJKLMNOPQRSTUVWXYZ".char_list()
  names[..count].map(name => "{fields} {name}\n").join("")
}

test "or at three times the request's size" {
  var server = Server(Config { ..example, bytes_per_second: 1_000_000_000_000 })
  _ = send(edit server, first, web_1, letters(52, "70000 0 1000000000"))

  lines = letters(40, "0 0 1")
  reply = send(edit server, second, web_1, lines)
  lower = "0.002747252 192307692307"
  expect reply == "{lower}\n{letters(36, "0.002747252 192307692308")}{lower} K\n"
  expect request(second, web_1, lines).size == 355 and header(second).size + reply.size == 1054
}
