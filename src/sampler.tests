import ./config { TeamConfig }
import ./grants { full_rate }
import ./logbook { Entry, Key, Logbook, TeamInfo }

// A round has 10,000 bytes, of which 2,000 are the reserve.
const two_teams = Config {
  bytes_per_second: 1000,
  minimum_traces: 1,
  teams: [
    TeamConfig { name: "payments", weight: 3, services: ["shop", "billing"] },
    TeamConfig { name: "discovery", weight: 1, services: ["search"] },
  ],
}

// Sends a report during `round`, and returns its rates. `sender` is a service and an instance.
fn Sampler.send(edit self, round: Round, sender: Str, lines: Str) -> List<Rate> {
  @advance(round)
  @submit(report.parse("report 1 {sender} {round - 1}\n{lines}")).rates.map(entry => entry.rate)
}

test "an operation's demand is the total of its instances" {
  var sampler = Sampler(two_teams)
  expect sampler.send(1, "shop a", "300 0 100 pay") == [0]
  expect sampler.send(1, "shop b", "100 0 100 pay") == [0]
  expect sampler.send(2, "shop a", "300 0 100 pay") == [full_rate / 4]
  expect sampler.send(2, "shop b", "100 0 100 pay") == [full_rate / 4]
}

test "two services can have operations with the same name" {
  var sampler = Sampler(two_teams)
  _ = sampler.send(1, "shop a", "10 0 100 ping")
  _ = sampler.send(1, "billing a", "900 0 100 ping")
  expect sampler.send(2, "shop a", "0 0 100 ping") == [full_rate]
  expect sampler.send(2, "billing a", "0 0 100 ping") == [full_rate / 10]
}

test "an instance gets a rate only for what it reported in the last round" {
  var sampler = Sampler(two_teams)
  _ = sampler.send(1, "shop a", "1 0 100 pay")
  _ = sampler.send(1, "shop b", "1 0 100 view")
  expect sampler.send(2, "shop b", "1 0 100 pay\n1 0 100 view") == [0, full_rate]
  expect sampler.send(4, "shop b", "1 0 100 pay\n1 0 100 view") == [0, 0]
}

test "an operation that was never called stays visible, as an idle one does" {
  var sampler = Sampler(two_teams)
  _ = sampler.send(1, "shop a", "0 0 300 unused\n7 0 100 idle")
  for round in 2..50 {
    expect sampler.send(round, "shop a", "0 0 300 unused\n0 0 100 idle") == [full_rate, full_rate]
  }

  expect sampler.grants.by_operation.values().map(grant => grant.bytes) == [300, 100]
}

test "a never-called operation has the last round's size, and a rate only where it was counted" {
  var sampler = Sampler(two_teams)
  expect sampler.send(1, "shop a", "0 0 900 unused") == [0]
  expect sampler.send(2, "shop a", "0 0 200 unused") == [full_rate]
  expect sampler.send(3, "shop b", "0 0 700 unused") == [0]
  expect sampler.grants.by_operation.values().map(grant => grant.demand) == [200]
}

test "an idle operation's trace has the size that's listed, whatever its last calls had" {
  var sampler = Sampler(two_teams)
  _ = sampler.send(1, "shop a", "9 0 900 idle")
  _ = sampler.send(2, "shop a", "2 0 100 idle")
  _ = sampler.send(2, "shop b", "1 0 200 idle")
  for round in 3..=9 { _ = sampler.send(round, "shop a", "0 0 5000 idle") }

  expect sampler.grants.by_operation.values().map(grant => grant.demand) == [5000]
}

test "a call is forgotten after six rounds, even if its operation was left out of them" {
  (round, demand) = each((6, 700), (7, 300), (8, 300))
  var sampler = Sampler(two_teams)
  _ = sampler.send(1, "shop a", "7 0 100 idle")
  _ = sampler.send(round, "shop a", "0 0 300 idle")
  expect sampler.send(round + 1, "shop a", "0 0 300 idle") == [full_rate]
  expect sampler.grants.by_operation.values().map(grant => grant.demand) == [demand]
}

test "a report for another round, or an unknown service, is refused" {
  var sampler = Sampler(two_teams)
  sampler.advance(10)
  expect sampler.submit(report.parse("report 1 shop a {each(0, 8, 10, 11)}")) fails :wrong_round
  expect sampler.submit(report.parse("report 1 mall a 9")) fails :unknown_service
}

test "a team that's over its quota doesn't affect another" {
  var sampler = Sampler(two_teams)
  sampler.advance(1)
  lines = List.filled_by(census.max_operations + 3, n => "1000 0 100 item {n}").join("\n")
  answer = sampler.submit(report.parse("report 1 shop a 0\n{lines}"))
  expect answer.first_overflow == :operations("shop")
  expect sampler.teams[0].open.lines == census.max_operations
  _ = sampler.send(1, "search a", "20 0 100 find")
  expect sampler.send(2, "search a", "20 0 100 find") == [full_rate]
}

// The limit that an instance would be given if it asked now.
fn Sampler.limit(self, operation: Operation, instance: Str) -> Bytes {
  var sampler = copy self
  request = report.parse("metered 1 {operation.service} {instance} 0\n0 0 1 {operation.name}")
  sampler.give_limit(request, operation) else 0
}

fn shop(name: Str) -> Operation { Operation { service: "shop", name } }

test "an instance has a limit only for what it reported in the last round" {
  var sampler = Sampler(two_teams)
  _ = sampler.send(1, "shop a", "1 0 100 pay")
  _ = sampler.send(2, "shop b", "1 0 100 pay")
  expect sampler.limit(shop("pay"), "a") == 10_000
  expect sampler.limit(shop("pay"), "b") == 0 and sampler.limit(shop("view"), "a") == 0

  sampler.advance(4)
  expect sampler.limit(shop("pay"), each("a", "b")) == 0
}

test "a refused line earns no limit, and takes no headroom from another line or team" {
  var sampler = Sampler(Config { ..two_teams, lines_per_team: 1 })
  _ = sampler.send(1, "shop a", "1 0 100 pay\n1 0 100 view")
  _ = sampler.send(1, "search a", "1000000000 0 1000000000 find")
  sampler.advance(2)
  expect sampler.limit(shop("pay"), "a") == 10_000 and sampler.limit(shop("view"), "a") == 0
}

test "limits are exact with the largest budget and the largest operation" {
  config = Config { ..two_teams, bytes_per_second: 1_000_000_000_000, round_seconds: 600 }
  var sampler = Sampler(config)
  _ = sampler.send(1, "shop a", "9999999 0 10000001 pay")
  _ = sampler.send(1, "shop b", "1 0 1 pay")
  sampler.advance(2)
  expect sampler.limit(shop("pay"), "a") == 349_999_999_999_999
  expect sampler.limit(shop("pay"), "b") == 250_000_000_000_001
}

type Service = shop | billing | search
type Pick = first | second

data Line { service: Service, instance: Pick, operation: Pick, requests: u8, trace_bytes: u8 }

// `list` sends a line with no requests. `copy_of` sends an earlier datagram again, which may be
// from any round. `stay_idle` goes on sending the last few lines, with no requests.
type Step = send(Line) | list(Line) | copy_of(u8) | next_round | skip(Rounds) | stay_idle(Rounds)
type Rounds = Int where 1 <= it <= 7

fn Line.entry(self, round: Round) -> Entry {
  Entry {
    round,
    key: Key { service: @service.name, name: @operation.name },
    instance: @instance.name,
    requests: @requests,
    trace_bytes: Int(@trace_bytes) + 1,
  }
}

fn as_report(entry: Entry) -> Report {
  header = "report 1 {entry.key.service} {entry.instance} {entry.round - 1}"
  line = "{entry.requests} {entry.requests / 50} {entry.trace_bytes} {entry.key.name}"
  report.parse("{header}\n{line}")
}

fn check_limits(sampler: Sampler, log: Logbook) {
  teams = [
    TeamInfo { weight: 3, services: ["shop", "billing"] },
    TeamInfo { weight: 1, services: ["search"] },
  ]
  var allotted = Map<Key, Int>()
  for operation, grant in sampler.grants.by_operation {
    allotted[Key { service: operation.service, name: operation.name }] = grant.bytes
  }

  for (key, instance), limit in log.limits(sampler.round, teams, 10_000, allotted) {
    expect sampler.limit(Operation { service: key.service, name: key.name }, instance) == limit
  }
}

fn check_plan(sampler: Sampler, log: Logbook) {
  estimates = log.estimates(sampler.round, two_teams.minimum_traces, 10_000)
  expect sampler.grants.by_operation.size == estimates.size

  var demands = [0, 0], allotted = [0, 0]
  for key, estimate in estimates {
    grant = sampler.grants.by_operation[Operation { service: key.service, name: key.name }]
    expect grant.demand == estimate.demand

    // Six traces of 256 bytes always fit in the reserve.
    expect 0 < estimate.minimum <= grant.bytes <= grant.demand

    team = if key.service == "search" { 1 } else { 0 }
    demands[team] += grant.demand
    allotted[team] += grant.bytes
  }

  expect allotted.sum() == min(10_000, demands.sum())
  expect allotted[0] >= min(6000, demands[0]) and allotted[1] >= min(2000, demands[1])
  check_limits(sampler, log)
}

test "every plan keeps the rules, whatever is sent or repeated" (steps: List<Step>) {
  var sampler = Sampler(two_teams), log = Logbook {}, sent = List<Entry>()
  sampler.advance(1)
  for step in steps + [:next_round] {
    match step {
      :send(line) | :list(line) => {
        var entry = line.entry(sampler.round)
        if step is :list(_) { entry.requests = 0 }
        _ = sampler.submit(as_report(entry))
        log.add(entry)
        sent.push(entry)
      }
      :copy_of(n) => if not sent.is_empty() {
        _ = sampler.submit(as_report(sent[n % sent.size])) catch :wrong_round { continue }
      }
      :next_round => sampler.advance(sampler.round + 1)
      :skip(rounds) => sampler.advance(sampler.round + 1 + rounds)
      :stay_idle(rounds) => for _ in 0..rounds {
        for earlier in sent.last_items(3) {
          entry = Entry { ..earlier, round: sampler.round, requests: 0, trace_bytes: 1 }
          _ = sampler.submit(as_report(entry))
          log.add(entry)
        }

        sampler.advance(sampler.round + 1)
        check_plan(sampler, log)
      }
    }

    check_plan(sampler, log)
  }
}
