// What counting and rates promise. These put the modules' claims together, and say what they mean
// for one operation.
part of sampler

// Sending a line again leaves its operation's traffic and trace size as they were.
pub proof fn repeat_adds_nothing(before: Sampler, after: Sampler, report: Report) {
  require after.has_counted(report, before)
  claim every at, team in before.teams {
    every operation: Operation {
      if team.open.has(operation, report.instance) {
        after.teams[at].open.traffic(operation) == team.open.traffic(operation)
          and after.teams[at].open.largest_trace(operation) == team.open.largest_trace(operation)
      }
    }
  }
}

// If the counted traffic carries on, it records no more than the grant, whoever now serves it.
pub proof fn counted_traffic_fits_its_grant(sampler: Sampler, at: Size, operation: Operation) {
  require at < sampler.teams.size
  require sampler.teams[at].closed.traffic(operation).requests > 0
  claim sampler.grants.by_operation.get(operation) is some(grant)
    and grant.rate * sampler.teams[at].closed.traffic(operation).bytes <= grant.bytes * full_rate

  team = sampler.teams[at]
  traffic = team.closed.traffic(operation)
  prove team.saw(operation, Sample { round: sampler.round - 1, traffic })
  prove team.histories.has(operation)
  application = sampler.grants.applications[at]
  prove application.operations.has(operation)
  if application.operations.find(operation) is some(position) {
    prove application.needs.operations[position].demand >= traffic.bytes
    prove sampler.grants.by_operation.get(operation) is some(grant)
      and grant.demand >= traffic.bytes
  }
}

// However busy the others are, a rare, idle or never-called operation records every request, as
// long as its demand is within the cap and its own team's minimums fit.
pub proof fn rare_operation_is_recorded_in_full(sampler: Sampler, at: Size, operation: Operation) {
  require at < sampler.teams.size

  spec team = sampler.teams[at]
  spec grants = sampler.grants

  require team.closed.tallies.has(operation)
  require every sample: Sample {
    if team.saw(operation, sample) and sample.round >= sampler.round - 6 {
      sample.traffic.requests <= sampler.config.minimum_traces
    }
  }

  require grants.by_operation.get(operation) is some(grant)
    and grant.demand * 10 < grants.budget.bytes + 10

  require grants.applications[at].needs.minimum()
    <= grants.budget.room_for_minimums(team.weight, grants.total_weight())

  claim grants.rate(operation) == full_rate

  application = grants.applications[at]
  prove application.operations.has(operation)
  if application.operations.find(operation) is some(position) {
    need = application.needs.operations[position]
    prove need.minimum == need.demand > 0
    prove grants.bytes_for(application)[position] >= need.minimum
    prove grants.by_operation.get(operation) is some(grant) and grant.bytes == grant.demand > 0
  }
}
