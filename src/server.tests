import ./config { Percent, TeamConfig }
import ./helpers { Told, billion, read_told }
import ./logbook { Entry, Estimate, Key, Logbook, TeamInfo }
import ./report { Verb }
import ./rounds { Round }
import ./shares { Weight }

// The budget is so small that rates have all of their digits.
const tiny = Config {
  bytes_per_second: 1,
  round_seconds: 600,
  teams: [TeamConfig { name: "t", weight: 1, services: ["s"] }],
}

fn at_round(round: Round) -> RoundTime { RoundTime { round, left_ms: 600_000, length_ms: 600_000 } }

// A sender's address can be forged, so a reply that was much larger would help to flood someone.
fn expect_small_reply(edit server: Server, datagram: [u8], round: Round) {
  text = server.answer(datagram, at_round(round)) else return
  expect text.size <= 3 * datagram.size
}

test "the shortest requests get replies at most three times their size" {
  var server = Server(tiny)
  datagram = "{each("report", "metered")} {each("0", "0 x a 0", "0 s a 0", "0 s a 0\n\n")}"
  expect_small_reply(edit server, datagram, each(1, 99_999_999_999))
}

test "so do the shortest lines" {
  var server = Server(tiny)
  names =
    "abcdefghijklmnopqrstuvwxyzABCDEFGHIJKLMNOPQRSTUVWXYZ".char_list().first_items(each(0..53))
  _ = server.answer("report 0 s a 0{names.map(c => "\n7 0 997 {c}").join("")}", at_round(1))
  expect_small_reply(edit server, "report 0 s a 1{names.map(c => "\n0 0 1 {c}").join("")}", 2)
}

test "the shortest line is listed if it's sent alone, even with the longest rate and limit" {
  var server = Server(Config { ..tiny, bytes_per_second: 166_666_666_666 })
  _ = server.answer("metered 0 s a 8\n100000 0 1000000000 x", at_round(9))
  expect server.answer("metered 0 s a 9\n0 0 1 x", at_round(10))
    == "limits 0 10 600000 600000 0 0\n0.999999999 99999999999600 x\n"
}

test "a damaged report is survived, and gets no large reply" (changes: List<(u8, u8)>, cut: u8) {
  verb = each("report", "metered")
  var server = Server(tiny), datagram = copy "{verb} 0 s a 0\n70 3 997 a b\n0 0 1 c\n".bytes
  for (at, byte) in changes {
    datagram[at % datagram.size] = byte
    expect_small_reply(edit server, datagram, 1)
    expect_small_reply(edit server, datagram.first_items(cut), 1)
  }

  expect server.answer("report 0 s a 1", at_round(2)) == "rates 0 2 600000 600000 0\n"
}

const team_services: List<List<Text>> = [["shop", "billing"], ["search"], ["mail"]]

type Service = shop | billing | search | mail
type Instance = a | b | c
type Few = Int where 1 <= it <= 7

fn three_teams(weights: [Weight; 3]) -> List<TeamConfig> {
  List.filled_by(3, at => {
    services = team_services[at].map(name => report.Name(name))
    TeamConfig { name: "team-{at}", weight: weights[at], services }
  })
}

const too_large: List<Text> = ["1000000000 0 1000000000 upload"]

// `lines` has that many operations, and `too_large` one that's over the quota of bytes.
type QuotaStep = lines(Service, Instance, Few) | too_large(Service) | next_round

// Each of `counted` begins with its service's name.
fn most_lines(services: [Text], counted: Set<Text>) -> Text {
  lines = services.map(service => counted.count(key => key.starts_with(service)))
  "; {services[lines.find(lines.max() else never) else never]} has the most lines"
}

test "the log has each team's first refusal in a round, whatever other teams send" (
  quota: Few,
  steps: List<QuotaStep>,
) {
  var server = Server(Config { ..tiny, teams: three_teams([1, 1, 1]), lines_per_team: quota })
  var round: Round = 1, expected = List<Text>()
  var counted = List.filled(3, Set<Text>()), was_logged = [false; 3]
  for step in steps {
    (service, instance, lines) = match step {
      :lines(service, instance, count) =>
        (service, instance, List.filled_by(count, n => "1 0 9 {n}"))
      :too_large(service) => (service, Instance.a, copy too_large)
      :next_round => {
        round += 1
        counted = List.filled(3, Set<Text>())
        was_logged = [false; 3]
        continue
      }
    }

    team = team_services.find_where(services => services.has(service.name)) else never
    for line in lines {
      key = "{service.name} {instance.name} {line}"
      if step is :lines(..) and (counted[team].has(key) or counted[team].size < quota) {
        counted[team].add(key)
      } else if not replace(edit was_logged[team], true) {
        ending = if counted[team].size == quota {
          most_lines(team_services[team], counted[team])
        } else {
          ""
        }

        expected.push(
          "team team-{team} is over a quota, starting with a line from {service.name}{ending}"
        )
      }
    }

    header = "report 0 {service.name} {instance.name} {round - 1}"
    _ = server.answer("{header}\n{lines.join("\n")}", at_round(round))
    expect Log.line.calls.map(call => call.args.s.unquoted()) == expected
  }
}

// The rest of these tests run a fleet, which uses both words, takes over from its own instances,
// and sees only the text of the replies.

// The budget is `digit` followed by `zeros`, so it runs from scarce to plentiful.
data Setup { digit: Few, zeros: Few, weights: [Weight; 3], reserve: Percent, minimum_traces: Few }

// `counts` has requests and trace sizes, for the operations from number `first` on.
data Batch {
  verb: Verb,
  service: Service,
  instance: Instance,
  replaces: Instance? = none,
  first: Few,
  counts: List<(u8, u8)>,
} where counts.size <= 16

// `copy_of` sends an earlier datagram again, which may be from any round. `carry_on` sends the last
// few batches afresh in each of the next rounds. `replace` has an instance name an earlier batch's
// sender, and send the same lines.
type Step =
  | send(Batch)
  | copy_of(u8)
  | replace(u8, Instance)
  | carry_on(rounds: Few, is_idle: Bool)
  | wait(Few)

// `told` has the highest rate that any instance was given for each operation in this round.
// `limits` has the highest limit that each instance was given, and `first_asked` the first
// instance that asked for each counted line's.
type Fleet {
  config: Config,
  server: Server,
  round: Round = 1,
  log: Logbook = Logbook {},
  told: Map<Key, Int> = Map(),
  limits: Map<(Key, Text), Int> = Map(),
  first_asked: Map<(Key, Text), Text> = Map(),
}

fn Fleet.new(setup: Setup) -> Fleet {
  config = Config {
    bytes_per_second: setup.digit * 10.pow(setup.zeros),
    round_seconds: 1,
    minimum_traces: setup.minimum_traces,
    reserve_percent: setup.reserve,
    teams: three_teams(setup.weights),
  }

  Fleet { config, server: Server(config) }
}

// The names are so long that only five fit in a reply, and the others get the default rate.
fn Batch.entries(self, round: Round, is_idle: Bool = false) -> List<Entry> {
  List.filled_by(@counts.size, at => Entry {
    round,
    key: Key { service: @service.name, name: (@first + at).zero_pad(200) },
    instance: @instance.name,
    replaces: @replaces.map(instance => copy instance.name),
    requests: if is_idle { 0 } else { @counts[at].0 },
    trace_bytes: Int(@counts[at].1) + 1,
  })
}

// Sends one instance's entries, and returns what it's told for each, or none if it was only told
// the time.
fn ask(edit server: Server, now: Round, verb: Verb, entries: [Entry]) -> List<Told>? {
  first = entries.first() else return some([])
  var datagram = "{verb.name} 0 {first.key.service} {first.instance} {first.round - 1}"
  if first.replaces is some(name) { datagram.add(" {name}") }
  for entry in entries {
    datagram.add("\n{entry.requests} {entry.requests / 30} {entry.trace_bytes} {entry.key.name}")
  }

  reply = server.answer(datagram, at_round(now)) else panic("no reply")
  if reply.starts_with("clock 0 {now} ") { return none }
  expect reply.starts_with("{if verb is :metered { "limits" } else { "rates" }} 0 {now} ")
  entries.map(entry => read_told(reply, entry.key.name))
}

// Asks a copy of the server about one operation, so that it's listed and nothing is counted.
fn Fleet.ask_alone(self, verb: Verb, entry: Entry) -> Told {
  var server = copy @server
  (ask(edit server, @round, verb, [Entry { ..entry, round: @round }]) else never)[0]
}

fn Fleet.exact_rate(self, entry: Entry) -> Int { @ask_alone(:report, entry).rate }

fn Fleet.send(edit self, verb: Verb, entries: [Entry]) {
  answers = ask(edit @server, @round, verb, entries) else {
    expect entries[0].round != @round
    return
  }

  for at, entry in entries {
    Told { rate, limit } = answers[at]
    expect entry.round == @round
    expect rate == 0 or @log.source(entry) is not none
    @told[entry.key] = max(rate, @told.get(entry.key) else 0)
    if limit is some(bytes) {
      line = (entry.key, entry.instance)
      @limits[line] = max(bytes, @limits.get(line) else 0)
      is_first = @log.source(entry) is some(source)
        and @first_asked.get_or_insert((entry.key, source), entry.instance) == entry.instance
      expect is_first or (rate == 0 and bytes == 0)
    }

    @log.add(entry)
  }
}

// What an operation would record at its exact rate.
data Spend { key: Key, estimate: Estimate, bytes: Int }

fn Fleet.spend(self, key: Key, estimate: Estimate) -> Spend {
  counted = @log.entries.filter(entry => entry.round == @round - 1 and entry.key == key)
  rate = @exact_rate(counted[0])
  expect counted[1..].all(entry => @exact_rate(entry) == rate)
  expect (@told.get(key) else 0) <= rate

  // No demand here reaches a billion bytes, so rounding the rate down lost less than one.
  bytes = (rate * estimate.demand).ceil_div(billion)
  expect bytes <= estimate.demand and rate == bytes * billion / estimate.demand
  Spend { key, estimate, bytes }
}

fn check_shares(config: Config, spends: [Spend]) {
  budget = config.bytes_per_second
  expect spends.sum(each => each.bytes) == min(budget, spends.sum(each => each.estimate.demand))

  reserve = budget * config.reserve_percent / 100
  all_minimums_fit = spends.sum(each => each.estimate.minimum) <= reserve
  is_any_cut = spends.any(each => each.bytes < each.estimate.minimum)
  total_weight = config.teams.sum(team => team.weight)
  for at, team in config.teams {
    own = spends.filter(each => team_services[at].has(each.key.service))
    spent = own.sum(each => each.bytes)
    guaranteed = (budget - reserve) * team.weight / total_weight
    expect spent >= min(guaranteed, own.sum(each => each.estimate.demand))
    if is_any_cut {
      expect spent <= guaranteed + own.sum(each => each.estimate.minimum)
    }

    if own.any(each => each.bytes < each.estimate.minimum) {
      expect not all_minimums_fit
      expect spent >= guaranteed + reserve * team.weight / total_weight
      expect own.all(each => each.bytes <= each.estimate.minimum)
    }
  }
}

// Asks for a counted line's limit as its own instance, as a new one, and as the first that asked.
// Returns what's told to those that may still have it.
fn Fleet.ask_as_each_rival(self, line: Entry) -> Told {
  first = @first_asked.get((line.key, line.instance))
  entry = Entry { ..line, instance: first else line.instance, replaces: line.instance }
  exact = @ask_alone(:metered, entry)
  newcomer = Entry { ..entry, instance: "newcomer" }
  expect @exact_rate(newcomer) == exact.rate
  for rival in [line, newcomer] {
    may_have = first is none or first == rival.instance
    expect @ask_alone(:metered, rival) == if may_have { exact } else { Told { rate: 0, limit: 0 } }
  }

  exact
}

fn Fleet.check_limits(self, allotted: Map<Key, Int>) {
  budget = @config.bytes_per_second
  teams = List.filled_by(3, at => {
    TeamInfo { weight: @config.teams[at].weight, services: team_services[at] }
  })

  due = @log.limits(@round, teams, budget, allotted)
  expect due.values().sum() <= budget
  expect @limits.values().sum() <= budget
  for (key, instance), limit in @limits {
    expect limit == 0
      or @first_asked.any(
        (line, first) => line.0 == key and first == instance and limit <= due[line]
      )
  }

  for entry in @log.entries.filter(entry => entry.round == @round - 1) {
    exact = @ask_as_each_rival(entry)
    limit = due[(entry.key, entry.instance)]
    expect exact == Told { rate: @exact_rate(entry), limit }
    expect limit >= entry.requests * entry.trace_bytes * exact.rate / billion
  }
}

// Checks what was told in this round, and then lets some rounds pass.
fn Fleet.wait(edit self, rounds: Few) {
  estimates = @log.estimates(@round, @config.minimum_traces, @config.bytes_per_second)
  expect @told.all((key, rate) => rate == 0 or estimates.has(key))

  recorded = estimates.map((key, estimate) => (@told.get(key) else 0) * estimate.demand).sum()
  expect recorded <= @config.bytes_per_second * billion
  spends = estimates.map((key, estimate) => @spend(key, estimate))
  check_shares(@config, spends)
  @check_limits(Map.of(spends, spend => (spend.key, spend.bytes)))

  @round += rounds
  @told.clear()
  @limits.clear()
  @first_asked.clear()
}

fn run_fleet(setup: Setup, steps: [Step]) {
  var fleet = Fleet(setup), sent = List<(Batch, Round)>()
  for step in steps + [:carry_on(1, false), :wait(1)] {
    match step {
      :send(batch) => {
        fleet.send(batch.verb, batch.entries(fleet.round))
        sent.push((batch, fleet.round))
      }
      :copy_of(n) => if not sent.is_empty() {
        (batch, round) = sent[n % sent.size]
        fleet.send(batch.verb, batch.entries(round))
      }
      :replace(n, instance) => if not sent.is_empty() {
        earlier = sent[n % sent.size].0
        batch = Batch { ..earlier, instance, replaces: earlier.instance }
        fleet.send(batch.verb, batch.entries(fleet.round))
        sent.push((batch, fleet.round))
      }
      :carry_on(rounds, is_idle) => for _ in 0..rounds {
        fleet.wait(1)
        for (batch, _) in sent.last_items(5) {
          fleet.send(batch.verb, batch.entries(fleet.round, is_idle))
        }
      }
      :wait(rounds) => fleet.wait(rounds)
    }
  }
}

type Batches = List<Batch> where it.size <= 6
type Steps = List<Step> where it.size <= 8

test "what a fleet is told keeps the rules" (setup: Setup, opening: Batches, steps: Steps) {
  run_fleet(setup, opening.map(batch => Step.send(batch)) + steps)
}

test "so it does for three crowded teams that go idle, at every size of budget" {
  setup = Setup { digit: 3, zeros: each(1..=6), weights: [3, 1, 2], reserve: 20, minimum_traces: 2 }
  counts = List.filled_by(12, n => (u8(1 + n * n), u8(200 - 9 * n)))
  verb = each(Verb.all)
  opening =
    Service.all.map(service => Step.send(Batch { verb, service, instance: :a, first: 1, counts }))
  run_fleet(setup, opening + [:copy_of(0), :carry_on(7, true), :copy_of(1)])
}

test "and for a crowded instance that's replaced twice over, whichever asks first" {
  setup = Setup { digit: 3, zeros: each(3, 6), weights: [3, 1, 2], reserve: 20, minimum_traces: 2 }
  counts = List.filled_by(12, n => (u8(1 + n * n), u8(200 - 9 * n)))
  batch = Batch { verb: each(Verb.all), service: :shop, instance: :a, first: 1, counts }
  var steps: List<Step> = [:send(batch), :wait(1), :send(batch), :replace(0, :b), :replace(0, :c)]
  steps.swap(2, each(2..5))
  run_fleet(setup, steps)
}

// A batch's sender goes through its `habits` over and over, one in each round.
type Habit = idle | silent | busy
data Sender { batch: Batch, habits: List<Habit> } where not habits.is_empty()
type Senders = List<Sender> where it.size <= 4

test "calls that are more than six rounds old change no rate or limit" (
  setup: Setup,
  senders: Senders,
  old_trace_bytes: report.TraceBytes,
) {
  var with_past = Fleet(setup).server, without = Fleet(setup).server
  for sender in senders {
    calls = sender.batch.entries(1).map(entry => Entry { ..entry, trace_bytes: old_trace_bytes })
    _ = ask(edit with_past, 1, sender.batch.verb, calls)
  }

  for round in 2..=10 {
    for sender in senders {
      habit = sender.habits[round % sender.habits.size]
      if habit is :silent { continue }
      entries = sender.batch.entries(round, is_idle: habit is :idle)
      told = ask(edit with_past, round, sender.batch.verb, entries)
      told_without = ask(edit without, round, sender.batch.verb, entries)
      if round >= 8 { expect told == told_without }
    }
  }
}
