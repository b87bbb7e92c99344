// These tests run the real main on a simulated network and clock.
import server/scenarios { checkpoint, move_clock, send_sigterm, udp_connect_to, wait, write_bytes }

with scenarios

const arguments: List<Str> = ["--listen", "127.0.0.1:8090", "--config", "config.json"]

// Each round lasts 10 seconds, and has a million bytes.
const two_teams = """
  \{"bytes_per_second": 100000, "teams": [
    \{"name": "payments", "weight": 3, "services": ["shop", "billing"]},
    \{"name": "discovery", "weight": 1, "services": ["search"]}
  ]}
  """

fn with_server(scenario: fn()) {
  scenarios.run(main, settings: arguments, files: [("config.json", two_teams)], scenario)
}

// Sends a datagram, and returns the reply, which is empty if there was none.
fn send(datagram: Str, client: Str = "client") -> Text {
  udp_connect_to(client, 8090)
  write_bytes(client, datagram, 100ms).bytes().utf8_lossy()
}

fn ask_time() -> RoundTime {
  ["clock", "1", round, left_ms, "10000"] =
    send("report 1 shop probe 0").words().list() else panic("the reply isn't a clock")
  RoundTime {
    round: round.to_int() else panic("no round"),
    left_ms: left_ms.to_int() else panic("no time left"),
    length_ms: 10_000,
  }
}

// Waits until the next round has begun, and returns its number.
fn next_round() -> Int {
  time = ask_time()
  wait(Duration.from_ms(time.left_ms))
  time.round + 1
}

test "rounds are numbered from 1970, and end when the server said they would" {
  with_server(() => {
    round = next_round()
    expect round == Clock.now().seconds() / 10
    expect ask_time().round == round and ask_time().left_ms > 9000
  })
}

test "setting the date doesn't disturb the rounds" {
  with_server(() => {
    round = next_round()
    move_clock(each(-1h, 1h))
    expect next_round() == round + 1
  })
}

test "a bad report is told its line, and anything else gets no reply" {
  with_server(() => {
    expect send("report 7 shop web-1 1\n1 2 10 pay\n") == "error 7 bad-line 2\n"
    expect send("error 7 bad-line 2\n") == ""
    expect send("clock 7 1 1 1\n") == ""
  })
}

test "the server stops at once when it's told to" {
  with_server(() => {
    since = checkpoint()
    send_sigterm()
    expect since.exit_codes() == [0] and checkpoint().at - since.at < 1000
  })
}

test "a bad config stops the server from starting, and says why" {
  bad = two_teams.replace("search", "shop")
  scenarios.run(main, autostart: false, files: [("config.json", bad)], () => {
    since = checkpoint()
    _ = scenarios.run_command(arguments.join(" "))
    expect since.exit_codes() == [2] and since.was_logged("a service is listed twice")
  })
}
