// The operator's file, which has the budget and the teams.
import json { Json }
import ./census { LineQuota }
import ./history { MinimumTraces }
import ./plan { Budget }
import ./report { Name }
import ./rounds { RoundSeconds }
import ./shares { Weight }

pub type BytesPerSecond = Int where 0 <= it <= 1_000_000_000_000
pub type Percent = Int where 0 <= it <= 100

pub data TeamConfig is Json { name: Name, weight: Weight, services: List<Name> }

pub data Config is Json {
  bytes_per_second: BytesPerSecond,
  teams: List<TeamConfig>,
  round_seconds: RoundSeconds = 10,
  minimum_traces: MinimumTraces = 5,
  reserve_percent: Percent = 20,
  lines_per_team: LineQuota = 250_000,
}
  where are_distinct(teams.map(team => team.name)), "two teams have the same name",
    are_distinct(teams.flat_map(team => copy team.services)), "a service is listed twice"

fn are_distinct(names: [Name]) -> Bool { Set.of(names).size == names.size }

// The budget for one round.
pub fn Config.budget(self) -> Budget {
  claim result.bytes == @bytes_per_second * @round_seconds
  claim result.reserve == result.bytes * @reserve_percent / 100

  bytes = @bytes_per_second * @round_seconds
  Budget { bytes, reserve: bytes * @reserve_percent / 100 }
}

// True if `positions` has just the config's services, each with the team that lists it.
pub spec fn Config.has_positions(self, positions: Map<Text, Size>) -> Bool {
  (every team in @teams {
    every service in team.services { positions.has(service) }
  })
    and every service, at in positions {
      @teams.get(at) is some(team) and any name in team.services { name == service }
    }
}

// Gives each service's team, as a position in `teams`.
pub fn Config.team_positions(self) -> Map<Text, Size> {
  claim @has_positions(result)

  var positions = Map<Text, Size>()
  for at, team in @teams {
    for service in team.services { positions[service] = at }
  }

  positions
}
