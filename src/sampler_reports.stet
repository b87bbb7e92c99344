// Counts a report, and answers it with rates from the round's plan.
part of sampler

pub type Refusal = unknown_service | wrong_round

pub data OperationRate { name: Text, rate: Rate }

// `rates` has one for each of the report's operations, and `team` is the one that lists its
// service. `first_overflow` is there if the report has the team's first refused line of the round.
pub data Answer { rates: List<OperationRate>, team: Name, first_overflow: Overflow? }

// The line that a report is answered from: the sender's own, or else that of the one it replaces.
fn line_for(closed: Census, operation: Operation, report: Report) -> LineId? {
  closed.find(operation, report.instance) else closed.find(operation, try report.replaces)
}

// The plan has no bytes for traffic that it didn't count. If that got a rate, a plan that was made
// from a tenth of the fleet, as after a restart, would be overspent tenfold.
fn rate_for(grants: Grants, team: Team, operation: Operation, report: Report) -> Rate {
  claim result == if has_line_for(team, operation, report) { grants.rate(operation) } else { 0 }

  if line_for(team.closed, operation, report) is none { 0 } else { grants.rate(operation) }
}

spec fn has_line_for(team: Team, operation: Operation, report: Report) -> Bool {
  team.closed.has(operation, report.instance)
    or (report.replaces is some(name) and team.closed.has(operation, name))
}

pub spec fn Sampler.accepts(self, report: Report) -> Bool {
  @team_positions.has(report.service) and report.round == @round - 1
}

// True if `rates` has the report's operations in order, each with its rate in the plan if the plan
// counted this instance or the one that it replaces, and otherwise with 0.
pub spec fn Sampler.answers(self, report: Report, rates: [OperationRate]) -> Bool {
  position = @team_positions.get(report.service) else return false
  rates.size == report.counts.size and every at, entry in rates {
    operation = Operation { service: report.service, name: entry.name }
    was_counted = has_line_for(@teams[position], operation, report)
    entry.name == report.counts.key_at(at)
      and entry.rate == if was_counted { @grants.rate(operation) } else { 0 }
  }
}

// True if the report has been counted once, for its own team, and the other teams are as `before`.
pub spec fn Sampler.has_counted(self, report: Report, before: Sampler) -> Bool {
  @teams.size == before.teams.size and every at, team in before.teams {
    if @team_positions.get(report.service) == at {
      is_counted(report, team.open, @teams[at].open) and @teams[at].differs_only_in_counting(team)
    } else {
      identical(@teams[at], team)
    }
  }
}

// True if the answer names the service's own team, and has an overflow just when this is the first
// time in the round that the team had a line refused.
spec fn Sampler.notes_overflow(self, report: Report, before: Sampler, answer: Answer) -> Bool {
  at = @team_positions.get(report.service) else return false
  earlier = before.teams.get(at) else return false
  team = @teams[at]
  answer.team == @config.teams[at].name
    and team.is_over_quota == (earlier.is_over_quota or not has_every_line(team.open, report))
    and (answer.first_overflow is not none) == (team.is_over_quota and not earlier.is_over_quota)
}

pub fn Sampler.submit(edit self, report: Report) -> Answer fails Refusal {
  // A report is only accepted in one round, so a copy that comes later can't count again.
  claim succeeds == @accepts(report)
  claim if fails { identical(self, old self) }
  claim @round == old @round and identical(@grants, old @grants)
  claim @has_same_limits(old self)
  claim if succeeds { @has_counted(report, old self) }
  claim if succeeds { @answers(report, result.rates) }
  claim if succeeds { @notes_overflow(report, old self, result) }

  position = @team_positions.get(report.service) else fail :unknown_service
  if report.round != @round - 1 { fail :wrong_round }

  edit team = @teams[position]
  first_overflow = team.count(report)
  rates = report.counts.map((name, _) => {
    operation = Operation { service: report.service, name }
    OperationRate { name, rate: rate_for(@grants, team, operation, report) }
  })

  Answer { rates, team: team.name, first_overflow }
}
