// Counts a report, and answers it with rates from the round's plan.
part of sampler

pub type Refusal = unknown_service | wrong_round

pub data OperationRate { name: Text, rate: Rate }

// `rates` has one for each of the report's operations, and `team` is the one that lists its
// service. `first_overflow` is there if the report has the team's first refused line of the round.
pub data Answer { rates: List<OperationRate>, team: Name, first_overflow: Overflow? }

// The line that a report is answered from: the sender's own, or else that of the one it replaces.
fn line_for(closed: Census, operation: Operation, report: Report) -> LineId? {
  closed.find(operation, report.instance) else closed.find(operation, try report.replaces)
}

// The plan has no bytes for traffic that it didn't count. If that got a rate, a plan that was made
// from a tenth of the fleet, as after a restart, would be overspent tenfold.
fn rate_for(grants: Grants, team: Team, operation: Operation, report: Report) -> Rate {
  claim result == if has_line_for(team, operation, report) { grants.rate(operation) } else { 0 }

  if line_for(team.closed, operation, report) is none { 0 } else { grants.rate(operation) }
}

spec fn has_line_for(team: Team, operation: Operation, report: Report) -> Bool {
  team.closed.has(operation, report.instance)
    or (report.replaces is some(name) and team.closed.has(operation, name))
}

pub spec fn Sampler.accepts(self, report: Report) -> Bool {
  @team_positions.has(report.service) and report.round == @round - 1
}

// True if `rates` has the report's operations in order, each with its rate in the plan if the plan
// counted this instance or the one that it replaces, and otherwise with 0.
pub spec fn Sampler.answers(self, report: Report, rates: [OperationRate]) -> Bool {
  position = @team_positions.get(report.service) else return false
  rates.size == report.counts.size and every at, entry in rates {
    operation = Operation { service: report.service, name: entry.name }
    was_counted = has_line_for(@teams[position], operation, report)
    entry.name == report.counts.key_at(at)
      and entry.rate == if was_counted { @grants.rate(operation) } else { 0 }
  }
}

pub fn Sampler.submit(edit self, report: Report) -> Answer fails Refusal {
  // A report is only accepted in one round, so a copy that comes later can't count again.
  claim succeeds == @accepts(report)
  claim if fails { identical(self, old self) }
  claim @round == old @round and identical(@grants, old @grants)

  // No request changes a line's limit in this round.
  claim every operation: Operation {
    every instance: Text {
      @limit_due(operation, instance) == (old self).limit_due(operation, instance)
    }
  }

  // Only giving out limits changes who holds them.
  claim every operation: Operation {
    every owner: Text {
      @holder(operation, owner) == (old self).holder(operation, owner)
    }
  }

  // Sending a line again leaves its operation's traffic and trace size as they were.
  claim every at, team in old @teams {
    every operation: Operation {
      if team.open.has(operation, report.instance) {
        @teams[at].open.traffic(operation) == team.open.traffic(operation)
          and @teams[at].open.largest_trace(operation) == team.open.largest_trace(operation)
      }
    }
  }

  // The report is counted once, for its own team, and the other teams are left alone.
  claim every at, team in old @teams {
    if succeeds and @team_positions.get(report.service) == at {
      is_counted(report, team.open, @teams[at].open) and @teams[at].differs_only_in_counting(team)
    } else {
      identical(@teams[at], team)
    }
  }

  // An instance is given an operation's rate in the plan, or nothing.
  claim if succeeds {
    every entry in result.rates {
      operation = Operation { service: report.service, name: entry.name }
      entry.rate == 0 or entry.rate == @grants.rate(operation)
    }
  }

  // Each of its operations is answered, with exactly the rate that this instance is due.
  claim if succeeds { @answers(report, result.rates) }

  // The answer names the service's own team, and says whether this is the first time in the
  // round that it had a line refused.
  claim if succeeds {
    @team_positions.get(report.service) is some(at)
      and result.team == @config.teams[at].name
      and @teams[at].is_over_quota
        == ((old @teams)[at].is_over_quota or not has_every_line(@teams[at].open, report))
      and (result.first_overflow is not none)
        == (@teams[at].is_over_quota and not (old @teams)[at].is_over_quota)
  }

  position = @team_positions.get(report.service) else fail :unknown_service
  if report.round != @round - 1 { fail :wrong_round }

  edit team = @teams[position]
  first_overflow = team.count(report)
  rates = report.counts.map((name, _) => {
    operation = Operation { service: report.service, name }
    OperationRate { name, rate: rate_for(@grants, team, operation, report) }
  })

  Answer { rates, team: team.name, first_overflow }
}
