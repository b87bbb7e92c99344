// Worked examples with the settings in example.json, which give each round a million bytes.
import ./config { Config, TeamConfig }
import ./rounds { Round, RoundTime }
import ./server { Server }

pub const example = Config {
  bytes_per_second: 100_000,
  teams: [
    TeamConfig { name: "payments", weight: 3, services: ["checkout", "billing"] },
    TeamConfig { name: "discovery", weight: 1, services: ["search"] },
  ],
}

pub const orders = "20000 0 1000 POST /orders"

// Sends a report during `round`, and returns the reply from its default rate on.
fn send(edit server: Server, round: Round, lines: Str, sender: Str = "checkout web-1") -> Text {
  time = RoundTime { round, left_ms: 6400, length_ms: 10_000 }
  reply = server.answer("report 7 {sender} {round - 1}\n{lines}", time) else panic("no reply")
  reply.strip_prefix("rates 7 {round} 6400 10000 ") else panic("the reply has no rates")
}

// Sends each sender's lines in two rounds running, and returns the second round's replies.
fn second_replies(reports: [(Str, Str)]) -> List<Text> {
  var server = Server(example)
  for (sender, lines) in reports { _ = send(edit server, 1, lines, sender) }
  reports.map(((sender, lines)) => send(edit server, 2, lines, sender))
}

fn second_reply(lines: Str) -> Text { second_replies([("checkout web-1", lines)])[0] }

test "a never-called operation counts as one trace" {
  expect second_reply("{orders}\n0 0 5000 POST /refunds")
    == "0\n0.04975 POST /orders\n1 POST /refunds\n"
}

test "that trace has the largest size that was counted, which a repeat can't raise" {
  replies = second_replies([
    ("checkout web-1", "{orders}\n0 0 5000 POST /refunds"),
    ("checkout web-2", "0 0 8000 POST /refunds"),
    ("checkout web-1", "0 0 90000 POST /refunds"),
  ])
  expect replies[0] == "0\n0.0496 POST /orders\n1 POST /refunds\n"
  expect replies[1..].all(reply => reply == "0\n1 POST /refunds\n")
}

test "many never-called operations don't pull the default to 0" {
  routes = List.filled_by(160, n => {
    "{if n < 100 { 0 } else { 1 }} 0 1000 GET /api/v2/listings/route-{100 + n}"
  })

  lines = second_reply("{orders}\n{routes.join("\n")}").lines()
  expect lines[0] == "1" and lines[1] == "0.042 POST /orders"
  expect lines[2..].all(line => line.starts_with("1 GET /api/v2/listings/route-"))
}

test "while a call is remembered, its size counts and the listed one doesn't" {
  var server = Server(example)
  for round in 1..=12 {
    refunds = if round == 2 { "1 0 2000" } else { "0 0 5000" }
    reply = send(edit server, round, "{orders}\n{refunds} POST /refunds")
    rate = if round <= 8 { "0.0499" } else { "0.04975" }
    if round >= 3 { expect reply == "0\n{rate} POST /orders\n1 POST /refunds\n" }
  }
}

test "a huge trace counts for six rounds, and then its operation is like a never-called one" {
  var server = Server(example)
  _ = send(edit server, 1, "{orders}\n1 0 50000000 POST /export")
  for round in 2..=12 {
    expect send(edit server, round, "{orders}\n0 0 5000 POST /export")
      == if round <= 7 {
        "0\n0.01095 POST /export\n0.022625 POST /orders\n"
      } else {
        "0\n0.04975 POST /orders\n1 POST /export\n"
      }
  }
}

test "an idle operation's trace has the largest size that was counted, which a repeat can't raise" {
  var server = Server(example)
  for round in 1..=8 {
    reply = send(
      edit server,
      round,
      "{orders}\n{if round == 1 { "1 0 5000" } else { "0 0 3000" }} POST /export",
    )
    for size in [8000, 90_000] {
      _ = send(edit server, round, "0 0 {size} POST /export", "checkout web-2")
    }

    if round == 7 { expect reply == "0\n0.04975 POST /orders\n1 POST /export\n" }
    if round == 8 { expect reply == "0\n0.0496 POST /orders\n1 POST /export\n" }
  }
}

test "an operation with huge traces has a minimum of only a tenth of the budget" {
  expect second_reply("{orders}\n5 0 1000000 POST /export")
    == "0\n0.022625 POST /orders\n0.1095 POST /export\n"
}

test "so it leaves the unused allowance to be divided by weight" {
  expect second_replies([("checkout web-1", orders), ("search s-1", "5 0 1000000 GET /dump")])
    == ["0\n0.0338125 POST /orders\n", "0\n0.06475 GET /dump\n"]
}

test "the cap holds for idle and never-called operations too" {
  var server = Server(example)
  _ = send(edit server, 1, "{each(0, 1)} 0 1000000 POST /export")
  lines = "{orders}\n0 0 1000000 POST /export"
  for round in 2..9 { _ = send(edit server, round, lines) }

  // The minimums are 5,000 and 100,000 bytes, and each gets half of the other 895,000.
  expect send(edit server, 9, lines) == "0\n0.022625 POST /orders\n0.5475 POST /export\n"
}

test "when a team can't pay its minimums, large ones don't crowd out a small one" {
  large = List.filled_by(10, n => "\n1 0 100000 b{n}").join("")
  expect second_reply("1 0 500 a{large}")
    == "0\n{List.filled_by(10, n => "0.9995 b{n}\n").join("")}1 a\n"
}

fn routes(from: Int, to: Int, fields: Str) -> Text {
  List.filled_by(to - from + 1, n => "{fields} GET /api/v2/listings/route-{from + n}\n").join("")
}

// Sends `known` in two rounds running, with `added` in the second. The rounds have nine digits, as
// real ones do, since these replies depend on the header's size.
fn crowded_reply(known: Str, added: Str) -> Text {
  var server = Server(example)
  _ = send(edit server, 179_935_200, known)
  send(edit server, 179_935_201, "{known}{added}")
}

test "a crowded reply gives every operation its exact rate, even if that only just fits" {
  known = "{orders}\n{routes(100, 199, "1 0 1000")}"
  expect crowded_reply(known, "{routes(200, 233, "0 0 1000")}0 0 1000 POST /refunds/bulk")
    == "1\n{routes(200, 233, "0")}0 POST /refunds/bulk\n0.045 POST /orders\n"
}

test "a few long names don't silence many short ones" {
  long = List.filled_by(5, n => "1 0 1000 {n.zero_pad(200)}\n").join("")
  known = "{orders}\n{routes(100, 123, "1000 0 1000")}{long}"
  expect crowded_reply(known, routes(200, 239, "0 0 1000"))
    == "0\n0.00199 POST /orders\n{routes(100, 123, "0.0398")}1 {4.zero_pad(200)}\n"
}
