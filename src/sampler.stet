// The server's whole state, and what a report does to it.
//
// During round N, instances report their counts for round N - 1, and are told their rates for
// round N + 1. The plan behind those rates is made once, as round N begins. So every instance gets
// its rates from the same plan, and they all change over together, however they time their reports.
import ./census { Operation }
import ./config { Config }
import ./grants { Grants, Rate }
import ./history { MinimumTraces }
import ./report { Report }
import ./rounds { Round }
import ./team { Team }

pub type Sampler {
  minimum_traces: MinimumTraces,
  team_positions: Map<Text, Size>,
  teams: List<Team>,
  pub readonly round: Round,
  pub readonly grants: Grants,
}
  claim every _, position in @team_positions { position < @teams.size }
  claim every team in @teams { team.last_closed == @round - 1 }
  // A team has only its own services' operations.
  claim every at, team in @teams {
    every operation: Operation {
      if team.open.tallies.has(operation) or team.closed.tallies.has(operation) {
        @team_positions.get(operation.service) == at
      }
    }
  }

pub type Refusal = unknown_service | wrong_round

pub data OperationRate { name: Text, rate: Rate }

// `rates` has one for each of the report's operations.
pub data Answer { rates: List<OperationRate>, lines_over_quota: Size }

pub fn Sampler.new(config: Config) -> Sampler {
  claim result.grants.budget == config.budget()

  Sampler {
    minimum_traces: config.minimum_traces,
    team_positions: config.team_positions(),
    teams: config.teams.map(team => Team(team.weight)),
    round: 0,
    grants: Grants(config.budget(), []),
  }
}

// Moves on to `round`, and makes its plan.
pub fn Sampler.advance(edit self, round: Round) {
  // A round never comes back, and never gets a second plan.
  claim @round == max(old @round, round)
  claim if round <= old @round { identical(self, old self) }
  claim @grants.budget == old @grants.budget

  if round <= @round { return }
  for edit team in @teams {
    team.close(@round)

    // If whole rounds have passed in silence, the plan is made from the last of those.
    if round - @round > 1 { team.close(round - 1) }
  }

  @round = round
  @grants = Grants(@grants.budget, @teams.map(team => team.application(@minimum_traces)))
}

// The plan has no bytes for the traffic of an instance that it didn't count. If those got a rate,
// a plan that was made from a tenth of the fleet, as after a restart, would be overspent tenfold.
fn rate_for(grants: Grants, team: Team, operation: Operation, instance: Str) -> Rate {
  claim result == if team.closed.has(operation, instance) { grants.rate(operation) } else { 0 }

  if team.closed.has(operation, instance) { grants.rate(operation) } else { 0 }
}

pub fn Sampler.submit(edit self, report: Report) -> Answer fails Refusal {
  // A report is only accepted in one round, so a copy that comes later can't count again.
  claim succeeds == (@team_positions.has(report.service) and report.round == @round - 1)
  claim if fails { identical(self, old self) }
  claim @round == old @round and identical(@grants, old @grants)

  // Sending a line again leaves its operation's traffic as it was.
  claim every at, team in old @teams {
    every operation: Operation {
      if team.open.has(operation, report.instance) {
        @teams[at].open.traffic(operation) == team.open.traffic(operation)
      }
    }
  }

  // An instance is given an operation's rate in the plan, or nothing.
  claim if succeeds {
    every entry in result.rates {
      operation = Operation { service: report.service, name: entry.name }
      entry.rate == 0 or entry.rate == @grants.rate(operation)
    }
  }

  position = @team_positions.get(report.service) else fail :unknown_service
  if report.round != @round - 1 { fail :wrong_round }

  edit team = @teams[position]
  lines_over_quota = team.count(report)
  rates = report.counts.map((name, _) => {
    operation = Operation { service: report.service, name }
    OperationRate { name, rate: rate_for(@grants, team, operation, report.instance) }
  })

  Answer { rates, lines_over_quota }
}
