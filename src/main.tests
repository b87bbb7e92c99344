// These tests run the real main on a simulated network and clock.
import tasks
import server/scenarios { checkpoint, move_clock, send_sigterm, udp_connect_to, wait, write_bytes }
import ./rounds { RoundTime }

with scenarios

const arguments: List<Str> = ["--listen", "127.0.0.1:8090", "--config", "config.json"]

// Each round lasts 10 seconds, and has a million bytes.
const two_teams = """
  \{"bytes_per_second": 100000, "teams": [
    \{"name": "payments", "weight": 3, "services": ["shop", "billing"]},
    \{"name": "discovery", "weight": 1, "services": ["search"]}
  ]}
  """

fn with_quota(lines: Int) -> Text {
  two_teams.replace(`"teams"`, "\"lines_per_team\": {lines}, \"teams\"")
}

fn with_config(config: Str, scenario: fn()) {
  scenarios.run(main, settings: arguments, files: [("config.json", config)], scenario)
}

fn with_server(scenario: fn()) { with_config(two_teams, scenario) }

// Sends a datagram, and returns the reply, which is empty if there was none.
fn send(datagram: Str, client: Str = "client") -> Text {
  udp_connect_to(client, 8090)
  write_bytes(client, datagram, 100ms).bytes().utf8_lossy()
}

fn ask_time() -> RoundTime {
  ["clock", "1", round, left_ms, "10000"] =
    send("report 1 shop probe 0").words().list() else panic("the reply isn't a clock")
  RoundTime {
    round: round.to_int() else panic("no round"),
    left_ms: left_ms.to_int() else panic("no time left"),
    length_ms: 10_000,
  }
}

// Waits until the next round has begun, and returns its number.
fn next_round() -> Int {
  time = ask_time()
  wait(Duration.from_ms(time.left_ms))
  time.round + 1
}

// Sends a report during `round`, and returns the reply from its default rate on.
fn rates(round: Int, sender: Str, lines: Str, client: Str = "client") -> Text {
  reply = send("report 7 {sender} {round - 1}\n{lines}", client)
  expect reply.starts_with("rates 7 {round} ")
  reply.cut_text(" 10000 ").1 else panic("the reply has no round length")
}

// The same for a metered request.
fn limits(round: Int, sender: Str, lines: Str, client: Str = "client") -> Text {
  reply = send("metered 7 {sender} {round - 1}\n{lines}", client)
  expect reply.starts_with("limits 7 {round} ")
  reply.cut_text(" 10000 ").1 else panic("the reply has no round length")
}

const orders = "20000 0 1000 POST /orders\n2 1 5000 POST /refunds"
const queries = "100000 0 500 GET /search"

test "busy teams divide the budget by weight, and a rare operation is recorded in full" {
  with_server(() => {
    var round = next_round()
    expect rates(round, "shop a", orders) == "0\n0 POST /orders\n0 POST /refunds\n"
    expect rates(round, "search a", queries) == "0\n0 GET /search\n"

    // The minimums are 5,000, 10,000 and 2,500 bytes, and the other 982,500 are divided 3 to 1.
    round = next_round()
    expect rates(round, "shop a", orders) == "0\n0.03709375 POST /orders\n1 POST /refunds\n"
    expect rates(round, "search a", queries) == "0\n0.0049625 GET /search\n"
  })
}

test "a team borrows what another doesn't use, and gives it back with the next plan" {
  with_server(() => {
    _ = rates(next_round(), "search a", queries)

    var round = next_round()
    _ = rates(round, "shop a", orders)
    expect rates(round, "search a", queries) == "0\n0.02 GET /search\n"

    round = next_round()
    expect rates(round, "search a", queries) == "0\n0.0049625 GET /search\n"
  })
}

test "instances that report at once, each from several addresses, are each counted once" {
  with_server(() => {
    round = next_round()
    _ = simulate(only: [], () => tasks.map_index(6, n => {
      rates(round, "search node-{n % 2}", queries, client: "client-{n}")
    }))

    expect rates(next_round(), "search node-0", queries) == "0\n0.01 GET /search\n"
  })
}

test "instances that ask at once in a surge, and ask again, divide just the budget" {
  with_server(() => {
    var round = next_round()
    _ = rates(round, "search node-0", "1 0 500 GET /search")
    _ = limits(round, "search node-1", "3 0 500 GET /search")

    round = next_round()
    replies = simulate(only: [], () => tasks.map_index(6, n => {
      limits(round, "search node-{n % 2}", queries, client: "client-{n}")
    }))

    for n, reply in replies {
      expect reply == "0 0\n1 {[499_500, 500_500][n % 2]} GET /search\n"
    }

    expect limits(next_round(), "search node-0", queries) == "0 0\n0.01 500000 GET /search\n"
  })
}

test "an instance and its replacements that ask at once are given its limit only once" {
  with_server(() => {
    _ = limits(next_round(), "search node-0", queries)

    round = next_round()
    replies = simulate(only: [], () => tasks.map_index(6, n => {
      reply = send("metered 7 search node-{n % 3} {round - 1} node-0\n{queries}", "client-{n}")
      copy reply.lines()[1]
    }))

    expect replies[..3] == replies[3..]
    expect replies[..3].sorted()
      == ["0 0 GET /search", "0 0 GET /search", "0.02 1000000 GET /search"]
    expect limits(next_round(), "search node-2", queries) == "0 0\n0.006666666 333333 GET /search\n"
  })
}

test "a copy of a report that arrives in a later round isn't counted" {
  with_server(() => {
    first = next_round()
    _ = rates(first, "search a", queries)

    second = next_round()
    _ = rates(second, "search b", queries)
    expect send("report 7 search a {first - 1}\n{queries}").starts_with("clock 7 {second} ")

    expect rates(next_round(), "search b", queries) == "0\n0.02 GET /search\n"
  })
}

test "after a restart, no bytes are given out for a round that the old server had planned" {
  with_server(() => {
    _ = rates(next_round(), "search a", queries)
    round = next_round()
    expect rates(round, "search a", queries) == "0\n0.02 GET /search\n"

    scenarios.kill()
    scenarios.start([])
    expect rates(round, "shop a", orders) == "0\n0 POST /orders\n0 POST /refunds\n"
    expect limits(round, "shop a", orders) == "0 0\n0 0 POST /orders\n0 0 POST /refunds\n"

    // The new server didn't hear from search in time, so it has given all of the bytes to shop.
    expect next_round() == round + 1
    expect rates(round + 1, "search a", queries) == "0\n0 GET /search\n"
    expect rates(round + 1, "shop a", orders) == "0\n0.0495 POST /orders\n1 POST /refunds\n"
  })
}

test "a count that's over a quota gets no rate, and is logged once a round" {
  with_server(() => {
    huge = "1000000000 0 1000000000 upload"
    round = next_round()
    since = checkpoint()
    _ = rates(round, "shop a", huge)
    _ = rates(round, "shop b", huge)
    expect since.log_lines().count(line => line.contains("quota")) == 1
    expect rates(next_round(), "shop a", huge) == "0\n0 upload\n"
  })
}

const both_warnings: List<Text> = [
  "team payments is over a quota, starting with a line from shop; shop has the most lines",
  "team discovery is over a quota, starting with a line from search; search has the most lines",
]

test "teams that go over a quota at once are each logged once" {
  with_config(with_quota(2), () => {
    round = next_round()
    since = checkpoint()
    _ = simulate(only: [], () => tasks.map_index(6, n => {
      rates(round, "{["shop", "search"][n % 2]} node-{n}", orders, client: "client-{n}")
    }))

    expect since.log_lines().sorted() == both_warnings.sorted()
  })
}

test "metered lines have the same quota and log as reported ones" {
  with_config(with_quota(2), () => {
    round = next_round()
    since = checkpoint()
    _ = rates(round, "shop a", orders)
    _ = limits(round, "shop b", "1 0 100 view")
    expect since.log_lines() == both_warnings[..1]
    expect limits(next_round(), "shop b", "1 0 100 view") == "0 0\n0 0 view\n"
  })
}

test "the config sets each team's quota of lines, and each team that's over it is logged" {
  (quota, expected) = each((2, "0\n0 c\n1 a\n1 b\n"), (3, "0\n1 a\n1 b\n1 c\n"))
  with_config(with_quota(quota), () => {
    for turn in 1..=3 {
      round = next_round()
      since = checkpoint()
      for sender in ["shop web-1", "search s-1", "shop web-1", "search s-1"] {
        reply = rates(round, sender, "1 0 100 a\n1 0 100 b\n1 0 100 c")
        if turn > 1 { expect reply == expected }
      }

      expect since.log_lines() == if quota == 2 { both_warnings } else { [] }
    }
  })
}

test "rounds are numbered from 1970, and end when the server said they would" {
  with_server(() => {
    round = next_round()
    expect round == Clock.now().seconds() / 10
    expect ask_time().round == round and ask_time().left_ms > 9000
  })
}

test "setting the date doesn't disturb the rounds" {
  with_server(() => {
    round = next_round()
    move_clock(each(-1h, 1h))
    expect next_round() == round + 1
  })
}

test "a bad report is told why, and anything else gets no reply" {
  with_server(() => {
    expect send("report 7 shop web-1 1\n1 2 10 pay\n") == "error 7 bad-line 2\n"
    expect send("report 7 mall web-1 1\n") == "error 7 unknown-service\n"
    expect send("error 7 bad-line 2\n") == ""
    expect send("clock 7 1 1 1\n") == ""
    expect send("limits 7 1 1 1 0 0\n") == ""
  })
}

test "the server stops at once when it's told to" {
  with_server(() => {
    since = checkpoint()
    send_sigterm()
    expect since.exit_codes() == [0] and checkpoint().at - since.at < 1000
  })
}

test "a bad config stops the server from starting, and says why" {
  (bad, reason) = each(
    (two_teams.replace("search", "shop"), "a service is listed twice"),
    (two_teams.replace(`"teams"`, `"round_second": 10, "teams"`), "round_second"),
    (with_quota(0), "lines_per_team"),
    (with_quota(2_000_001), "lines_per_team"),
  )
  scenarios.run(main, autostart: false, files: [("config.json", bad)], () => {
    since = checkpoint()
    _ = scenarios.run_command(arguments.join(" "))
    expect since.exit_codes() == [2] and since.was_logged(reason)
  })
}

test "so does a config that isn't given, or doesn't exist" {
  (option, reason) = each(("", "--config"), ("--config missing.json", "missing.json"))
  scenarios.run(main, autostart: false, () => {
    since = checkpoint()
    _ = scenarios.run_command("--listen 127.0.0.1:8090 {option}")
    expect since.exit_codes() == [2] and since.was_logged(reason)
  })
}
