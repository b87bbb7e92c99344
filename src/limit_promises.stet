// What limits promise: together they fit in the budget, and none stops steady traffic that's
// sampled evenly.
part of sampler

// The limits of all counted lines add up to no more than the budget. Any other limit is 0.
pub proof fn limits_fit_the_budget(sampler: Sampler) {
  claim sampler.teams.sum(team => sampler.team_limits(team)) <= sampler.grants.budget.bytes

  grants = sampler.grants
  prove every at, team in sampler.teams {
    sampler.team_limits(team) <= sampler.team_allotted(team) + sampler.team_headroom(team)
  } by {
    team_limits_fit(sampler, at)
  }

  prove every at, team in sampler.teams {
    sampler.team_allotted(team) == grants.bytes_for(grants.applications[at]).sum()
  }

  prove sampler.teams.sum(team => sampler.team_allotted(team))
    == grants.applications.sum(application => grants.bytes_for(application).sum())

  parts_fit_whole(grants.spare_bytes(), sampler.teams.map(team => headroom_weight(team)))
  prove sampler.teams.sum(team => sampler.team_headroom(team)) <= grants.spare_bytes()
  sum_le(
    sampler.teams,
    team => sampler.team_limits(team),
    team => sampler.team_allotted(team) + sampler.team_headroom(team),
  )
  prove sampler.teams.sum(team => sampler.team_allotted(team) + sampler.team_headroom(team))
    == sampler.teams.sum(team => sampler.team_allotted(team))
      + sampler.teams.sum(team => sampler.team_headroom(team))
  prove sampler.teams.sum(team => sampler.team_allotted(team)) + grants.spare_bytes()
    == grants.budget.bytes
}

spec fn Sampler.team_limits(self, team: Team) -> Int {
  team.closed.tallies.entry_list().sum(entry => @operation_limits(entry.key, entry.value))
}

spec fn Sampler.operation_limits(self, operation: Operation, tally: Tally) -> Int {
  tally.instances.entry_list().sum(line => @limit_due(operation, line.key))
}

spec fn Sampler.team_allotted(self, team: Team) -> Int {
  team.closed.tallies.entry_list().sum(entry => @grants.allotted(entry.key))
}

proof fn team_limits_fit(sampler: Sampler, at: Int) {
  require 0 <= at < sampler.teams.size

  spec team = sampler.teams[at]
  claim sampler.team_limits(team) <= sampler.team_allotted(team) + sampler.team_headroom(team)

  entries = team.closed.tallies.entry_list()
  headroom = sampler.line_headroom(team)
  prove every entry in entries {
    sampler.operation_limits(entry.key, entry.value)
      <= sampler.grants.allotted(entry.key) + headroom * entry.value.instances.size
  } by {
    operation_limits_fit(sampler, at, entry.key, entry.value)
  }

  prove entries.sum(entry => entry.value.instances.size) == team.closed.lines
  prove entries.sum(entry => headroom * entry.value.instances.size) == headroom * team.closed.lines
  prove headroom * team.closed.lines <= sampler.team_headroom(team)
}

proof fn operation_limits_fit(sampler: Sampler, at: Int, operation: Operation, tally: Tally) {
  require 0 <= at < sampler.teams.size

  spec team = sampler.teams[at]

  require identical(team.closed.tallies.get(operation), some(tally))

  claim sampler.operation_limits(operation, tally)
    <= sampler.grants.allotted(operation) + sampler.line_headroom(team) * tally.instances.size

  allotted = sampler.grants.allotted(operation)
  line_parts_fit(allotted, tally)
  headroom = sampler.line_headroom(team)
  lines = tally.instances.entry_list()
  prove every line in lines {
    sampler.limit_due(operation, line.key) == part_of(allotted, line.value, tally) + headroom
  }

  prove lines.sum(line => part_of(allotted, line.value, tally) + headroom)
    == lines.sum(line => part_of(allotted, line.value, tally)) + headroom * lines.size
}

proof fn line_parts_fit(allotted: Int, tally: Tally) {
  require allotted >= 0 and tally.traffic.bytes == tally.instances.values().sum()
  claim tally.instances.entry_list().sum(line => part_of(allotted, line.value, tally)) <= allotted

  lines = tally.instances.entry_list()
  if tally.traffic.bytes == 0 {
    // With no requests, the lines weigh the same.
    parts_fit_whole(allotted, lines.map(_ => 1))
  } else {
    parts_fit_whole(allotted, lines.map(line => Int(line.value)))
  }
}

// Parts that are rounded down add up to no more than the whole.
proof fn parts_fit_whole(bytes: Int, weights: [Int]) {
  require bytes >= 0
  require every weight in weights { weight >= 0 }
  claim weights.sum(weight => part_by_weight(bytes, weight, weights.sum())) <= bytes

  total = weights.sum()
  sum_le(weights, weight => total * part_by_weight(bytes, weight, total), weight => bytes * weight)
}

// An exact limit covers its line's bytes at its rate, rounded down.
pub proof fn limit_covers_its_line(
  sampler: Sampler,
  at: Size,
  operation: Operation,
  instance: Str,
  line_bytes: Total,
) {
  require at < sampler.teams.size
  require sampler.teams[at].closed.line_bytes(operation, instance) == line_bytes
  claim sampler.limit_due(operation, instance)
    >= line_bytes * sampler.grants.rate(operation) / full_rate

  team = sampler.teams[at]
  total = team.closed.traffic(operation).bytes
  prove line_bytes <= total
  prove sampler.line_headroom(team) >= 0
  if line_bytes > 0 {
    counted_traffic_fits_its_grant(sampler, at, operation)
    part_covers_rate(
      sampler.grants.allotted(operation),
      sampler.grants.rate(operation),
      line_bytes,
      total,
    )
  }
}

// An instance that carries on as it reported, and spaces its samples evenly, isn't over its exact
// limit as it starts the round's last trace, whatever `fraction` it carried into the round.
pub proof fn even_sampling_is_never_stopped(
  sampler: Sampler,
  at: Size,
  operation: Operation,
  instance: Str,
  count: Count,
  fraction: Int,
) {
  require at < sampler.teams.size and 0 <= fraction < full_rate
  require sampler.teams[at].closed.line_bytes(operation, instance) is some(bytes)
    and bytes == count.requests * count.trace_bytes

  spec traces = (fraction + count.requests * sampler.grants.rate(operation)) / full_rate
  claim (traces - 1) * count.trace_bytes <= sampler.limit_due(operation, instance)

  limit_covers_its_line(sampler, at, operation, instance, count.requests * count.trace_bytes)
}

proof fn part_covers_rate(allotted: Int, rate: Rate, line_bytes: Total, total: Total) {
  require total > 0 and rate * total <= allotted * full_rate
  claim part_by_weight(allotted, line_bytes, total) >= line_bytes * rate / full_rate
}
