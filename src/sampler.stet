// The server's whole state, and what a report does to it.
//
// During round N, instances report their counts for round N - 1, and are told their rates for
// round N + 1. The plan behind those rates is made once, as round N begins. So every instance gets
// its rates from the same plan, and they all change over together, however they time their reports.
part limit_promises, takeover_promises

import ./census { Census, LineId, Operation, Tally, Total }
import ./config { Config }
import ./grants { Grants, Rate, full_rate }
import ./history { MinimumTraces, Sample }
import ./holders { Holders }
import ./limits { Headroom, headroom_weight, limit_for, part_of }
import ./overflow { Overflow }
import ./report { Count, Name, Report }
import ./rounds { Round }
import ./shares { Bytes, part_by_weight }
import ./team { Team, has_every_line, is_counted }

// Only proofs have `config`, which it was started with.
pub type Sampler {
  pub readonly config: ProofOnly<Config>,
  minimum_traces: MinimumTraces,
  team_positions: Map<Text, Size>,
  teams: List<Team>,
  pub readonly round: Round,
  pub readonly grants: Grants,
  headroom: Headroom,
  holders: Holders,
}
  claim every _, position in @team_positions { position < @teams.size }
  // The budget, the minimum, the teams and their quota of lines are always the config's.
  claim @grants.budget == @config.budget() and @minimum_traces == @config.minimum_traces
  claim @config.has_positions(@team_positions)
  claim @teams.size == @config.teams.size and every at, team in @teams {
    team.name == @config.teams[at].name
      and team.weight == @config.teams[at].weight
      and team.services == @config.teams[at].services
  }
  claim every team in @teams { team.open.max_lines == @config.lines_per_team }
  claim every method { identical(@config, old @config) }
  // The plan was made from what every team reported, up to the round before this one.
  claim @grants.applications.size == @teams.size and every at, team in @teams {
    team.asks_for(@grants.applications[at], @minimum_traces, @grants.budget.max_minimum())
  }
  claim every team in @teams { team.last_closed == @round - 1 }
  // The headroom is this plan's, for the teams that it counted.
  claim @headroom.bytes == @grants.spare_bytes()
  claim @headroom.total_weight == @teams.sum(team => headroom_weight(team))
  // A team has only its own services' operations.
  claim every at, team in @teams {
    every operation: Operation {
      if team.open.tallies.has(operation) or team.closed.tallies.has(operation) {
        @team_positions.get(operation.service) == at
      }
    }
  }

pub type Refusal = unknown_service | wrong_round

pub data OperationRate { name: Text, rate: Rate }
pub data OperationLimit { name: Text, rate: Rate, limit: Bytes }

// `rates` has one for each of the report's operations, and `team` is the one that lists its
// service. `first_overflow` is there if the report has the team's first refused line of the round.
pub data Answer { rates: List<OperationRate>, team: Name, first_overflow: Overflow? }

pub fn Sampler.new(config: Config) -> Sampler {
  claim result.grants.budget == config.budget()
  claim identical(result.config, config)
  claim result.holders.is_empty()

  // It starts out knowing of no traffic.
  claim every team in result.teams {
    team.open.tallies.is_empty() and every round: Round { not team.past.has(round) }
  }

  teams =
    config.teams.map(team => Team(team.name, team.weight, team.services, config.lines_per_team))
  budget = config.budget()
  applications = teams.map(team => team.application(config.minimum_traces, budget.max_minimum()))
  first_plan = Grants(budget, applications)
  Sampler {
    config: proof_only(config),
    minimum_traces: config.minimum_traces,
    team_positions: config.team_positions(),
    round: 0,
    headroom: Headroom(first_plan.unallotted(), teams),
    holders: Holders(),
    grants: first_plan,
    teams,
  }
}

// Moves on to `round`, and makes its plan.
pub fn Sampler.advance(edit self, round: Round) {
  // A round never comes back, and never gets a second plan.
  claim @round == max(old @round, round)
  claim if round <= old @round { identical(self, old self) }
  claim @grants.budget == old @grants.budget

  // What was counted in the old round goes into the past, and the new one starts from nothing.
  claim if round > old @round {
    every at, team in @teams { team.has_moved_on((old @teams)[at], old @round, round) }
  }

  // Nobody holds a limit of a new plan.
  claim if round > old @round { @holders.is_empty() }

  if round <= @round { return }
  for at, edit team in @teams {
    invariant @teams.size == old @teams.size
    invariant every i in 0..at { @teams[i].has_moved_on((old @teams)[i], @round, round) }
    invariant every i in at..@teams.size { identical(@teams[i], (old @teams)[i]) }

    team.move_on(@round, round)
  }

  @round = round
  max_minimum = @grants.budget.max_minimum()
  applications = @teams.map(team => team.application(@minimum_traces, max_minimum))
  @grants = Grants(@grants.budget, applications)
  @headroom = Headroom(@grants.unallotted(), @teams)
  @holders = Holders()
}

// The line that a report is answered from: the sender's own, or else that of the one it replaces.
fn line_for(closed: Census, operation: Operation, report: Report) -> LineId? {
  closed.find(operation, report.instance) else closed.find(operation, try report.replaces)
}

// The plan has no bytes for traffic that it didn't count. If that got a rate, a plan that was made
// from a tenth of the fleet, as after a restart, would be overspent tenfold.
fn rate_for(grants: Grants, team: Team, operation: Operation, report: Report) -> Rate {
  claim result == if has_line_for(team, operation, report) { grants.rate(operation) } else { 0 }

  if line_for(team.closed, operation, report) is none { 0 } else { grants.rate(operation) }
}

spec fn has_line_for(team: Team, operation: Operation, report: Report) -> Bool {
  team.closed.has(operation, report.instance)
    or (report.replaces is some(name) and team.closed.has(operation, name))
}

pub spec fn Sampler.accepts(self, report: Report) -> Bool {
  @team_positions.has(report.service) and report.round == @round - 1
}

// True if `rates` has the report's operations in order, each with its rate in the plan if the plan
// counted this instance or the one that it replaces, and otherwise with 0.
pub spec fn Sampler.answers(self, report: Report, rates: [OperationRate]) -> Bool {
  position = @team_positions.get(report.service) else return false
  rates.size == report.counts.size and every at, entry in rates {
    operation = Operation { service: report.service, name: entry.name }
    was_counted = has_line_for(@teams[position], operation, report)
    entry.name == report.counts.key_at(at)
      and entry.rate == if was_counted { @grants.rate(operation) } else { 0 }
  }
}

pub fn Sampler.submit(edit self, report: Report) -> Answer fails Refusal {
  // A report is only accepted in one round, so a copy that comes later can't count again.
  claim succeeds == @accepts(report)
  claim if fails { identical(self, old self) }
  claim @round == old @round and identical(@grants, old @grants)

  // No request changes a line's limit in this round.
  claim every operation: Operation {
    every instance: Text {
      @limit_due(operation, instance) == (old self).limit_due(operation, instance)
    }
  }

  // Only giving out limits changes who holds them.
  claim every operation: Operation {
    every owner: Text {
      @holder(operation, owner) == (old self).holder(operation, owner)
    }
  }

  // Sending a line again leaves its operation's traffic and trace size as they were.
  claim every at, team in old @teams {
    every operation: Operation {
      if team.open.has(operation, report.instance) {
        @teams[at].open.traffic(operation) == team.open.traffic(operation)
          and @teams[at].open.largest_trace(operation) == team.open.largest_trace(operation)
      }
    }
  }

  // The report is counted once, for its own team, and the other teams are left alone.
  claim every at, team in old @teams {
    if succeeds and @team_positions.get(report.service) == at {
      is_counted(report, team.open, @teams[at].open) and @teams[at].differs_only_in_counting(team)
    } else {
      identical(@teams[at], team)
    }
  }

  // An instance is given an operation's rate in the plan, or nothing.
  claim if succeeds {
    every entry in result.rates {
      operation = Operation { service: report.service, name: entry.name }
      entry.rate == 0 or entry.rate == @grants.rate(operation)
    }
  }

  // Each of its operations is answered, with exactly the rate that this instance is due.
  claim if succeeds { @answers(report, result.rates) }

  // The answer names the service's own team, and says whether this is the first time in the
  // round that it had a line refused.
  claim if succeeds {
    @team_positions.get(report.service) is some(at)
      and result.team == @config.teams[at].name
      and @teams[at].is_over_quota
        == ((old @teams)[at].is_over_quota or not has_every_line(@teams[at].open, report))
      and (result.first_overflow is not none)
        == (@teams[at].is_over_quota and not (old @teams)[at].is_over_quota)
  }

  position = @team_positions.get(report.service) else fail :unknown_service
  if report.round != @round - 1 { fail :wrong_round }

  edit team = @teams[position]
  first_overflow = team.count(report)
  rates = report.counts.map((name, _) => {
    operation = Operation { service: report.service, name }
    OperationRate { name, rate: rate_for(@grants, team, operation, report) }
  })

  Answer { rates, team: team.name, first_overflow }
}

// The counted line's part of the operation's bytes, plus headroom, or 0 if there's no such line.
pub spec fn Sampler.limit_due(self, operation: Operation, instance: Str) -> Int {
  position = @team_positions.get(operation.service) else return 0
  team = @teams[position]
  tally = team.closed.tallies.get(operation) else return 0
  line_bytes = tally.instances.get(instance) else return 0
  part_of(@grants.allotted(operation), line_bytes, tally) + @line_headroom(team)
}

spec fn Sampler.team_headroom(self, team: Team) -> Int {
  total_weight = @teams.sum(other => headroom_weight(other))
  part_by_weight(@grants.spare_bytes(), headroom_weight(team), total_weight)
}

spec fn Sampler.line_headroom(self, team: Team) -> Int {
  part_by_weight(@team_headroom(team), 1, team.closed.lines)
}

// Who has been given the limit of `owner`'s line in this round, if anyone has.
pub spec fn Sampler.holder(self, operation: Operation, owner: Str) -> Str? {
  position = try @team_positions.get(operation.service)
  @holders.holder(position, try @teams[position].closed.find(operation, owner), owner)
}

spec fn Sampler.was_counted(self, operation: Operation, instance: Str) -> Bool {
  @team_positions.get(operation.service) is some(at)
    and @teams[at].closed.line_bytes(operation, instance) is not none
}

// Whose limit a request asks for: OLD's if OLD was counted and the sender wasn't, or else its own.
pub spec fn Sampler.asked_for(self, report: Report, operation: Operation) -> Str {
  if report.replaces is some(name)
      and @was_counted(operation, name)
      and not @was_counted(operation, report.instance) {
    name
  } else {
    report.instance
  }
}

pub spec fn Sampler.sender_holds(self, report: Report, operation: Operation) -> Bool {
  @holder(operation, @asked_for(report, operation)) is some(holder) and holder == report.instance
}

pub spec fn Sampler.limit_told(self, report: Report, operation: Operation) -> Int {
  if not @sender_holds(report, operation) { return 0 }
  @limit_due(operation, @asked_for(report, operation))
}

// True if `given` has each of the rates with its limit, or 0 and 0 where the sender holds none.
// That's only where there's no such limit, or another instance holds it.
pub spec fn Sampler.tells(
  self,
  report: Report,
  rates: [OperationRate],
  given: [OperationLimit],
) -> Bool {
  given.size == rates.size and every at, entry in given {
    operation = Operation { service: report.service, name: entry.name }
    entry.name == rates[at].name
      and not @is_free(report, operation)
      and entry.limit == @limit_told(report, operation)
      and entry.rate == if @sender_holds(report, operation) { rates[at].rate } else { 0 }
  }
}

// True if every limit has the holder that it had `before`, except for some that had none and that
// the report asks for, which are now its sender's.
pub spec fn Sampler.gives_only_to(self, report: Report, before: Sampler) -> Bool {
  every operation: Operation {
    every owner: Text {
      @holder(operation, owner) == before.holder(operation, owner)
        or (before.holder(operation, owner) is none
          and operation.service == report.service
          and report.counts.has(operation.name)
          and owner == @asked_for(report, operation)
          and @sender_holds(report, operation))
    }
  }
}

// True if every line has the limit that it had `before`, and the same holder if it had one.
pub spec fn Sampler.keeps_limits_of(self, before: Sampler) -> Bool {
  every operation: Operation {
    every owner: Text {
      holder = before.holder(operation, owner)
      @limit_due(operation, owner) == before.limit_due(operation, owner)
        and (holder is none or @holder(operation, owner) == holder)
    }
  }
}

pub spec fn Sampler.has_no_takeovers(self) -> Bool {
  every operation: Operation {
    every owner: Text { (@holder(operation, owner) else owner) == owner }
  }
}

// True if the limit that the report asks for exists, and nobody holds it.
spec fn Sampler.is_free(self, report: Report, operation: Operation) -> Bool {
  owner = @asked_for(report, operation)
  @was_counted(operation, owner) and @holder(operation, owner) is none
}

// Returns none if the sender has no line to go by, or another instance holds that line's limit.
fn Sampler.give_limit(edit self, report: Report, operation: Operation) -> Bytes? {
  proved require operation.service == report.service and report.counts.has(operation.name)
  claim identical(self, Sampler { ..old self, holders: @holders })
  claim @gives_only_to(report, old self) and not @is_free(report, operation)
  claim (result is not none) == @sender_holds(report, operation)
  claim if result is some(limit) { limit == @limit_told(report, operation) }

  position = try @team_positions.get(operation.service)
  team = @teams[position]
  line = try line_for(team.closed, operation, report)
  tally = team.closed.tallies.value_at(line.tally)
  owner = tally.instances.key_at(line.instance)
  if not @holders.hold(position, line, owner, report.instance) { return none }
  limit_for(team, tally, line.instance, @grants.allotted(operation), @headroom)
}

// Puts the sender's limit beside each of the rates that its report was answered with.
pub fn Sampler.give_limits(
  edit self,
  report: Report,
  rates: [OperationRate],
) -> List<OperationLimit> {
  proved require every entry in rates { report.counts.has(entry.name) }
  claim @tells(report, rates, result)
  claim identical(self, Sampler { ..old self, holders: @holders })
  claim @gives_only_to(report, old self)

  var given = List<OperationLimit>()
  for at, entry in rates {
    invariant identical(self, Sampler { ..old self, holders: @holders })
    invariant @gives_only_to(report, old self)
    invariant @tells(report, rates[..at], given)

    operation = Operation { service: report.service, name: entry.name }
    given.push(match @give_limit(report, operation) {
      some(limit) => OperationLimit { name: entry.name, rate: entry.rate, limit }
      // With any rate above 0, a limit of 0 would still let the sender record a trace.
      none => OperationLimit { name: entry.name, rate: 0, limit: 0 }
    })
  }

  given
}

// These two put the modules' claims together, and say what they mean for one operation.

// If the counted traffic carries on, it records no more than the grant, whoever now serves it.
pub proof fn counted_traffic_fits_its_grant(sampler: Sampler, at: Size, operation: Operation) {
  require at < sampler.teams.size
  require sampler.teams[at].closed.traffic(operation).requests > 0
  claim sampler.grants.by_operation.get(operation) is some(grant)
    and grant.rate * sampler.teams[at].closed.traffic(operation).bytes <= grant.bytes * full_rate

  team = sampler.teams[at]
  traffic = team.closed.traffic(operation)
  prove team.saw(operation, Sample { round: sampler.round - 1, traffic })
  prove team.histories.has(operation)
  application = sampler.grants.applications[at]
  prove application.operations.has(operation)
  if application.operations.find(operation) is some(position) {
    prove application.needs.operations[position].demand >= traffic.bytes
    prove sampler.grants.by_operation.get(operation) is some(grant)
      and grant.demand >= traffic.bytes
  }
}

// However busy the others are, a rare, idle or never-called operation records every request, as
// long as its demand is within the cap and its own team's minimums fit.
pub proof fn rare_operation_is_recorded_in_full(sampler: Sampler, at: Size, operation: Operation) {
  require at < sampler.teams.size

  spec team = sampler.teams[at]
  spec grants = sampler.grants

  require team.closed.tallies.has(operation)
  require every sample: Sample {
    if team.saw(operation, sample) and sample.round >= sampler.round - 6 {
      sample.traffic.requests <= sampler.config.minimum_traces
    }
  }

  require grants.by_operation.get(operation) is some(grant)
    and grant.demand * 10 < grants.budget.bytes + 10

  require grants.applications[at].needs.minimum()
    <= grants.budget.room_for_minimums(team.weight, grants.total_weight())

  claim grants.rate(operation) == full_rate

  application = grants.applications[at]
  prove application.operations.has(operation)
  if application.operations.find(operation) is some(position) {
    need = application.needs.operations[position]
    prove need.minimum == need.demand > 0
    prove grants.bytes_for(application)[position] >= need.minimum
    prove grants.by_operation.get(operation) is some(grant) and grant.bytes == grant.demand > 0
  }
}
