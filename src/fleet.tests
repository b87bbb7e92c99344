// These tests run a fleet, which uses both words, takes over from its own instances, and sees only
// the text of the replies. What it's told is checked against the slow model in logbook.tests.
import ./config { Config }
import ./drawn { Batch, Few, Instance, Service, Setup, ask, team_services }
import ./helpers { Told, billion }
import ./logbook { Entry, Estimate, Key, Logbook, TeamInfo }
import ./report { Verb }
import ./rounds { Round }
import ./server { Server }

// `copy_of` sends an earlier datagram again, which may be from any round. `carry_on` sends the last
// few batches afresh in each of the next rounds. `replace` has an instance name an earlier batch's
// sender, and send the same lines.
type Step =
  | send(Batch)
  | copy_of(u8)
  | replace(u8, Instance)
  | carry_on(rounds: Few, is_idle: Bool)
  | wait(Few)

// `told` has the highest rate that any instance was given for each operation in this round.
// `limits` has the highest limit that each instance was given, and `first_asked` the first
// instance that asked for each counted line's.
type Fleet {
  config: Config,
  server: Server,
  round: Round = 1,
  log: Logbook = Logbook {},
  told: Map<Key, Int> = Map(),
  limits: Map<(Key, Text), Int> = Map(),
  first_asked: Map<(Key, Text), Text> = Map(),
}

fn Fleet.new(setup: Setup) -> Fleet {
  config = setup.config()
  Fleet { config, server: Server(config) }
}

// Asks a copy of the server about one operation, so that it's listed and nothing is counted.
fn Fleet.ask_alone(self, verb: Verb, entry: Entry) -> Told {
  var server = copy @server
  (ask(edit server, @round, verb, [Entry { ..entry, round: @round }]) else never)[0]
}

fn Fleet.exact_rate(self, entry: Entry) -> Int { @ask_alone(:report, entry).rate }

fn Fleet.send(edit self, verb: Verb, entries: [Entry]) {
  answers = ask(edit @server, @round, verb, entries) else {
    expect entries[0].round != @round
    return
  }

  for at, entry in entries {
    Told { rate, limit } = answers[at]
    expect entry.round == @round
    expect rate == 0 or @log.source(entry) is not none
    @told[entry.key] = max(rate, @told.get(entry.key) else 0)
    if limit is some(bytes) {
      line = (entry.key, entry.instance)
      @limits[line] = max(bytes, @limits.get(line) else 0)
      is_first = @log.source(entry) is some(source)
        and @first_asked.get_or_insert((entry.key, source), entry.instance) == entry.instance
      expect is_first or (rate == 0 and bytes == 0)
    }

    @log.add(entry)
  }
}

// What an operation would record at its exact rate.
data Spend { key: Key, estimate: Estimate, bytes: Int }

fn Fleet.spend(self, key: Key, estimate: Estimate) -> Spend {
  counted = @log.entries.filter(entry => entry.round == @round - 1 and entry.key == key)
  rate = @exact_rate(counted[0])
  expect counted[1..].all(entry => @exact_rate(entry) == rate)
  expect (@told.get(key) else 0) <= rate

  // No demand here reaches a billion bytes, so rounding the rate down lost less than one.
  bytes = (rate * estimate.demand).ceil_div(billion)
  expect bytes <= estimate.demand and rate == bytes * billion / estimate.demand
  Spend { key, estimate, bytes }
}

fn check_shares(config: Config, spends: [Spend]) {
  budget = config.bytes_per_second
  expect spends.sum(each => each.bytes) == min(budget, spends.sum(each => each.estimate.demand))

  reserve = budget * config.reserve_percent / 100
  all_minimums_fit = spends.sum(each => each.estimate.minimum) <= reserve
  is_any_cut = spends.any(each => each.bytes < each.estimate.minimum)
  total_weight = config.teams.sum(team => team.weight)
  for at, team in config.teams {
    own = spends.filter(each => team_services[at].has(each.key.service))
    spent = own.sum(each => each.bytes)
    guaranteed = (budget - reserve) * team.weight / total_weight
    expect spent >= min(guaranteed, own.sum(each => each.estimate.demand))
    if is_any_cut {
      expect spent <= guaranteed + own.sum(each => each.estimate.minimum)
    }

    if own.any(each => each.bytes < each.estimate.minimum) {
      expect not all_minimums_fit
      expect spent >= guaranteed + reserve * team.weight / total_weight
      expect own.all(each => each.bytes <= each.estimate.minimum)
    }
  }
}

// Asks for a counted line's limit as its own instance, as a new one, and as the first that asked.
// Returns what's told to those that may still have it.
fn Fleet.ask_as_each_rival(self, line: Entry) -> Told {
  first = @first_asked.get((line.key, line.instance))
  entry = Entry { ..line, instance: first else line.instance, replaces: line.instance }
  exact = @ask_alone(:metered, entry)
  newcomer = Entry { ..entry, instance: "newcomer" }
  expect @exact_rate(newcomer) == exact.rate
  for rival in [line, newcomer] {
    may_have = first is none or first == rival.instance
    expect @ask_alone(:metered, rival) == if may_have { exact } else { Told { rate: 0, limit: 0 } }
  }

  exact
}

fn Fleet.check_limits(self, allotted: Map<Key, Int>) {
  budget = @config.bytes_per_second
  teams = List.filled_by(3, at => {
    TeamInfo { weight: @config.teams[at].weight, services: team_services[at] }
  })

  due = @log.limits(@round, teams, budget, allotted)
  expect due.values().sum() <= budget
  expect @limits.values().sum() <= budget
  for (key, instance), limit in @limits {
    expect limit == 0
      or @first_asked.any(
        (line, first) => line.0 == key and first == instance and limit <= due[line]
      )
  }

  for entry in @log.entries.filter(entry => entry.round == @round - 1) {
    exact = @ask_as_each_rival(entry)
    limit = due[(entry.key, entry.instance)]
    expect exact == Told { rate: @exact_rate(entry), limit }
    expect limit >= entry.requests * entry.trace_bytes * exact.rate / billion
  }
}

// Checks all that was told in this round against the rules.
fn Fleet.check_round(self) {
  estimates = @log.estimates(@round, @config.minimum_traces, @config.bytes_per_second)
  expect @told.all((key, rate) => rate == 0 or estimates.has(key))

  recorded = estimates.map((key, estimate) => (@told.get(key) else 0) * estimate.demand).sum()
  expect recorded <= @config.bytes_per_second * billion
  spends = estimates.map((key, estimate) => @spend(key, estimate))
  check_shares(@config, spends)
  @check_limits(Map.of(spends, spend => (spend.key, spend.bytes)))
}

fn Fleet.check_and_wait(edit self, rounds: Few) {
  @check_round()
  @round += rounds
  @told.clear()
  @limits.clear()
  @first_asked.clear()
}

fn run_fleet(setup: Setup, steps: [Step]) {
  var fleet = Fleet(setup), sent = List<(Batch, Round)>()
  for step in steps + [:carry_on(1, false), :wait(1)] {
    match step {
      :send(batch) => {
        fleet.send(batch.verb, batch.entries(fleet.round))
        sent.push((batch, fleet.round))
      }
      :copy_of(n) => if not sent.is_empty() {
        (batch, round) = sent[n % sent.size]
        fleet.send(batch.verb, batch.entries(round))
      }
      :replace(n, instance) => if not sent.is_empty() {
        earlier = sent[n % sent.size].0
        batch = Batch { ..earlier, instance, replaces: earlier.instance }
        fleet.send(batch.verb, batch.entries(fleet.round))
        sent.push((batch, fleet.round))
      }
      :carry_on(rounds, is_idle) => for _ in 0..rounds {
        fleet.check_and_wait(1)
        for (batch, _) in sent.last_items(5) {
          fleet.send(batch.verb, batch.entries(fleet.round, is_idle))
        }
      }
      :wait(rounds) => fleet.check_and_wait(rounds)
    }
  }
}

type Batches = List<Batch> where it.size <= 6
type Steps = List<Step> where it.size <= 8

test "what a fleet is told keeps the rules" (setup: Setup, opening: Batches, steps: Steps) {
  run_fleet(setup, opening.map(batch => Step.send(batch)) + steps)
}

test "so it does for three crowded teams that go idle, at every size of budget" {
  setup = Setup { digit: 3, zeros: each(1..=6), weights: [3, 1, 2], reserve: 20, minimum_traces: 2 }
  counts = List.filled_by(12, n => (u8(1 + n * n), u8(200 - 9 * n)))
  verb = each(Verb.all)
  opening =
    Service.all.map(service => Step.send(Batch { verb, service, instance: :a, first: 1, counts }))
  run_fleet(setup, opening + [:copy_of(0), :carry_on(7, true), :copy_of(1)])
}

test "and for a crowded instance that's replaced twice over, whichever asks first" {
  setup = Setup { digit: 3, zeros: each(3, 6), weights: [3, 1, 2], reserve: 20, minimum_traces: 2 }
  counts = List.filled_by(12, n => (u8(1 + n * n), u8(200 - 9 * n)))
  batch = Batch { verb: each(Verb.all), service: :shop, instance: :a, first: 1, counts }
  var steps: List<Step> = [:send(batch), :wait(1), :send(batch), :replace(0, :b), :replace(0, :c)]
  steps.swap(2, each(2..5))
  run_fleet(setup, steps)
}
