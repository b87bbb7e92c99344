// Worked examples of `report`, with the settings in example.json unless they say otherwise.
import ./config { Config, TeamConfig }
import ./helpers { example, first, orders, routes, second, second_replies, send, web_1, web_2 }
import ./server { Server }

fn second_reply(lines: Str) -> Text { second_replies(:report, [(web_1, lines)])[0] }

test "a never-called operation counts as one trace" {
  expect second_reply("{orders}\n0 0 5000 POST /refunds")
    == "0\n0.04975 POST /orders\n1 POST /refunds\n"
}

test "that trace has the largest size that was counted, which a repeat can't raise" {
  replies = second_replies(:report, [
    (web_1, "{orders}\n0 0 5000 POST /refunds"),
    (web_2, "0 0 8000 POST /refunds"),
    (web_1, "0 0 90000 POST /refunds"),
  ])
  expect replies[0] == "0\n0.0496 POST /orders\n1 POST /refunds\n"
  expect replies[1..].all(reply => reply == "0\n1 POST /refunds\n")
}

test "many never-called operations don't pull the default to 0" {
  listed = routes(100, 199, "0 0 1000") + routes(200, 259, "1 0 1000")
  lines = second_reply("{orders}\n{listed}").lines()
  expect lines[0] == "1" and lines[1] == "0.042 POST /orders"
  expect lines[2..].all(line => line.starts_with("1 GET /api/v2/listings/route-"))
}

test "while a call is remembered, its size counts and the listed one doesn't" {
  var server = Server(example)
  for round in 1..=12 {
    refunds = if round == 2 { "1 0 2000" } else { "0 0 5000" }
    reply = send(edit server, :report, round, web_1, "{orders}\n{refunds} POST /refunds")
    rate = if round <= 8 { "0.0499" } else { "0.04975" }
    if round >= 3 { expect reply == "0\n{rate} POST /orders\n1 POST /refunds\n" }
  }
}

test "a huge trace counts for six rounds, and then its operation is like a never-called one" {
  var server = Server(example)
  _ = send(edit server, :report, 1, web_1, "{orders}\n1 0 50000000 POST /export")
  for round in 2..=12 {
    expect send(edit server, :report, round, web_1, "{orders}\n0 0 5000 POST /export")
      == if round <= 7 {
        "0\n0.01095 POST /export\n0.022625 POST /orders\n"
      } else {
        "0\n0.04975 POST /orders\n1 POST /export\n"
      }
  }
}

test "an idle operation's trace has the largest size that was counted, which a repeat can't raise" {
  var server = Server(example)
  for round in 1..=8 {
    export = if round == 1 { "1 0 5000" } else { "0 0 3000" }
    reply = send(edit server, :report, round, web_1, "{orders}\n{export} POST /export")
    for size in [8000, 90_000] {
      _ = send(edit server, :report, round, web_2, "0 0 {size} POST /export")
    }

    if round == 7 { expect reply == "0\n0.04975 POST /orders\n1 POST /export\n" }
    if round == 8 { expect reply == "0\n0.0496 POST /orders\n1 POST /export\n" }
  }
}

test "an operation with huge traces has a minimum of only a tenth of the budget" {
  expect second_reply("{orders}\n5 0 1000000 POST /export")
    == "0\n0.022625 POST /orders\n0.1095 POST /export\n"
}

test "so it leaves the unused allowance to be divided by weight" {
  expect second_replies(:report, [(web_1, orders), ("search s-1", "5 0 1000000 GET /dump")])
    == ["0\n0.0338125 POST /orders\n", "0\n0.06475 GET /dump\n"]
}

test "the cap holds for idle and never-called operations too" {
  var server = Server(example)
  _ = send(edit server, :report, 1, web_1, "{each(0, 1)} 0 1000000 POST /export")
  lines = "{orders}\n0 0 1000000 POST /export"
  for round in 2..9 { _ = send(edit server, :report, round, web_1, lines) }

  // The minimums are 5,000 and 100,000 bytes, and each gets half of the other 895,000.
  expect send(edit server, :report, 9, web_1, lines)
    == "0\n0.022625 POST /orders\n0.5475 POST /export\n"
}

test "when a team can't pay its minimums, large ones don't crowd out a small one" {
  large = List.filled_by(10, n => "\n1 0 100000 b{n}").join("")
  expect second_reply("1 0 500 a{large}")
    == "0\n{List.filled_by(10, n => "0.9995 b{n}\n").join("")}1 a\n"
}

test "errors give an operation more weight for six rounds" {
  var server = Server(example)
  _ = send(edit server, :report, 1, web_1, "{orders}\n20000 600 1000 POST /pay")
  for round in 2..=12 {
    (orders_rate, pay_rate) = if round <= 7 { ("0.01015", "0.03985") } else { ("0.025", "0.025") }
    expect send(edit server, :report, round, web_1, "{orders}\n20000 0 1000 POST /pay")
      == "0\n{orders_rate} POST /orders\n{pay_rate} POST /pay\n"
  }
}

test "that weight goes by whole percents of all instances' requests" {
  (errors, orders_rate, pay_rate) = each((99, "0.025", "0.025"), (100, "0.01675", "0.03325"))
  expect second_replies(:report, [
    (web_1, "{orders}\n100 100 1000 POST /pay"),
    (web_2, "19900 {errors} 1000 POST /pay"),
  ]) == ["0\n{orders_rate} POST /orders\n{pay_rate} POST /pay\n", "0\n{pay_rate} POST /pay\n"]
}

fn expect_orders_and_search(config: Config, orders_rate: Str, search_rate: Str) {
  expect second_replies(
    :report,
    [(web_1, orders), ("search s-1", "20000 0 1000 GET /search")],
    config,
  ) == ["0\n{orders_rate} POST /orders\n", "0\n{search_rate} GET /search\n"]
}

test "minimums come out of a team's own share, unless there's a reserve to pay them" {
  config = Config { ..example, minimum_traces: 50 }
  expect_orders_and_search(Config { ..config, reserve_percent: 0 }, "0.0375", "0.0125")
  expect_orders_and_search(Config { ..config, reserve_percent: 100 }, "0.03625", "0.01375")
}

test "the share of a team with no services goes to the others" {
  teams = example.teams + [TeamConfig { name: "empty", weight: 4, services: [] }]
  expect_orders_and_search(Config { ..example, teams }, "0.037375", "0.012625")
}

test "a refused line isn't remembered, so the instance's next one counts" {
  var server = Server(example)
  _ = send(edit server, :report, first, web_1, "100001 0 1000000000 POST /orders")
  _ = send(edit server, :report, first, web_1, orders)
  expect send(edit server, :report, second, web_1, orders) == "0\n0.05 POST /orders\n"
}

// Sends `known` in two rounds running, with `added` in the second.
fn crowded_reply(known: Str, added: Str) -> Text {
  var server = Server(example)
  _ = send(edit server, :report, first, web_1, known)
  send(edit server, :report, second, web_1, "{known}{added}")
}

test "a crowded reply gives every operation its exact rate, even if that only just fits" {
  known = "{orders}\n{routes(100, 199, "1 0 1000")}"
  expect crowded_reply(known, "{routes(200, 233, "0 0 1000")}0 0 1000 POST /refunds/bulk")
    == "1\n{routes(200, 233, "0")}0 POST /refunds/bulk\n0.045 POST /orders\n"
}

test "a few long names don't silence many short ones" {
  long = List.filled_by(5, n => "1 0 1000 {n.zero_pad(200)}\n").join("")
  known = "{orders}\n{routes(100, 123, "1000 0 1000")}{long}"
  expect crowded_reply(known, routes(200, 239, "0 0 1000"))
    == "0\n0.00199 POST /orders\n{routes(100, 123, "0.0398")}1 {4.zero_pad(200)}\n"
}
