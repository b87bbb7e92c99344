fn with_teams(teams: Str) -> Config {
  json.decode_strict<Config>("\{\"bytes_per_second\": 1000, \"teams\": [{teams}]}")
}

test "a budget and teams are enough" {
  config = with_teams(
    `{"name": "a", "weight": 1, "services": ["x", "y"]}, {"name": "b", "weight": 2, "services": ["z"]}`
  )
  expect config.budget() == Budget { bytes: 10_000, reserve: 2000 }
  expect config.minimum_traces == 5 and config.lines_per_team == 250_000
  expect config.team_positions() == Map.of_pairs([("x", 0), ("y", 0), ("z", 1)])
}

test "teams that make no sense are refused" {
  teams = each(
    `{"name": "a", "weight": 0, "services": []}`,
    `{"name": "a", "weight": 1001, "services": []}`,
    `{"name": "a", "weight": 1, "services": ["x y"]}`,
    `{"name": "a", "weight": 1, "services": []}, {"name": "a", "weight": 1, "services": []}`,
    `{"name": "a", "weight": 1, "services": ["x"]}, {"name": "b", "weight": 1, "services": ["x"]}`,
  )
  expect with_teams(teams) fails json.Error { .. }
}

fn with_quota(value: Str) -> Config {
  json.decode_strict<Config>(
    "\{\"bytes_per_second\": 1000, \"teams\": [], \"lines_per_team\": {value}}"
  )
}

test "the quota of lines is a whole number from 1 to 2,000,000" {
  expect with_quota("1").lines_per_team == 1 and with_quota("2000000").lines_per_team == 2_000_000
  expect with_quota(each("0", "-1", "2000001", "2.5", `"2"`, "null", "true")) fails json.Error {
    ..,
  }
}
