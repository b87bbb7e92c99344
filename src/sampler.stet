// The server's whole state, and the turn from one round to the next.
//
// During round N, instances report their counts for round N - 1, and are told their rates for
// round N + 1. The plan behind those rates is made once, as round N begins. So every instance gets
// its rates from the same plan, and they all change over together, however they time their reports.
//
// The first two parts say what a request does to the state, and the others prove what follows.
part sampler_reports, sampler_limits, rate_promises, limit_promises, takeover_promises

import ./census { Census, LineId, Operation, Tally, Total }
import ./config { Config }
import ./grants { Grants, Rate, full_rate }
import ./history { MinimumTraces, Sample }
import ./holders { Holders }
import ./limits { Headroom, headroom_weight, limit_for, part_of }
import ./overflow { Overflow }
import ./plan { Budget }
import ./report { Count, Name, Report }
import ./rounds { Round }
import ./shares { Bytes, part_by_weight }
import ./team { Team, has_every_line, is_counted }

// Only proofs have `config`, which it was started with.
pub type Sampler {
  pub readonly config: ProofOnly<Config>,
  minimum_traces: MinimumTraces,
  team_positions: Map<Text, Size>,
  teams: List<Team>,
  pub readonly round: Round,
  pub readonly grants: Grants,
  headroom: Headroom,
  holders: Holders,
}
  // The budget, the minimum, the teams and their quota of lines are always the config's.
  claim @grants.budget == @config.budget() and @minimum_traces == @config.minimum_traces
  claim @config.has_positions(@team_positions)
  claim @teams.size == @config.teams.size and every at, team in @teams {
    team.name == @config.teams[at].name
      and team.weight == @config.teams[at].weight
      and team.services == @config.teams[at].services
  }
  claim every team in @teams { team.open.max_lines == @config.lines_per_team }
  claim every method { identical(@config, old @config) }
  // The plan was made from what every team reported, up to the round before this one.
  claim @grants.applications.size == @teams.size and every at, team in @teams {
    team.asks_for(@grants.applications[at], @minimum_traces, @grants.budget.max_minimum())
  }
  claim every team in @teams { team.last_closed == @round - 1 }
  // The headroom is this plan's, for the teams that it counted.
  claim @headroom.bytes == @grants.spare_bytes()
  claim @headroom.total_weight == @teams.sum(team => headroom_weight(team))
  // A team has only its own services' operations.
  claim every at, team in @teams {
    every operation: Operation {
      if team.open.tallies.has(operation) or team.closed.tallies.has(operation) {
        @team_positions.get(operation.service) == at
      }
    }
  }

// Divides the budget among the operations in the teams' closed censuses.
fn make_plan(budget: Budget, minimum_traces: MinimumTraces, teams: [Team]) -> (Grants, Headroom) {
  proved require have_separate_operations(teams)

  applications = teams.map(team => team.application(minimum_traces, budget.max_minimum()))
  grants = Grants(budget, applications)
  headroom = Headroom(grants.unallotted(), teams)
  (grants, headroom)
}

spec fn have_separate_operations(teams: [Team]) -> Bool {
  every at, team in teams {
    every earlier in 0..at {
      every operation, _ in team.closed.tallies { not teams[earlier].closed.tallies.has(operation) }
    }
  }
}

pub fn Sampler.new(config: Config) -> Sampler {
  claim identical(result.config, config)
  claim result.holders.is_empty()

  // It starts out knowing of no traffic.
  claim every team in result.teams {
    team.open.tallies.is_empty() and every round: Round { not team.past.has(round) }
  }

  teams =
    config.teams.map(team => Team(team.name, team.weight, team.services, config.lines_per_team))
  (grants, headroom) = make_plan(config.budget(), config.minimum_traces, teams)
  Sampler {
    config: proof_only(config),
    minimum_traces: config.minimum_traces,
    team_positions: config.team_positions(),
    teams,
    round: 0,
    grants,
    headroom,
    holders: Holders(),
  }
}

// Moves on to `round`, and makes its plan.
pub fn Sampler.advance(edit self, round: Round) {
  // A round never comes back, and never gets a second plan.
  claim @round == max(old @round, round)
  claim if round <= old @round { identical(self, old self) }

  // What was counted in the old round goes into the past, and the new one starts from nothing.
  claim if round > old @round {
    every at, team in @teams { team.has_moved_on((old @teams)[at], old @round, round) }
  }

  // Nobody holds a limit of a new plan.
  claim if round > old @round { @holders.is_empty() }

  if round <= @round { return }
  for at, edit team in @teams {
    invariant every i in 0..at { @teams[i].has_moved_on((old @teams)[i], @round, round) }

    team.move_on(@round, round)
  }

  @round = round
  (grants, headroom) = make_plan(@grants.budget, @minimum_traces, @teams)
  @grants = grants
  @headroom = headroom
  @holders = Holders()
}
