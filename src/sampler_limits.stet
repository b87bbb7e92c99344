// Gives a `metered` request its byte limits, each to the first instance that asks for it.
part of sampler

pub data OperationLimit { name: Text, rate: Rate, limit: Bytes }

// The counted line's part of the operation's bytes, plus headroom, or 0 if there's no such line.
pub spec fn Sampler.limit_due(self, operation: Operation, instance: Str) -> Int {
  position = @team_positions.get(operation.service) else return 0
  team = @teams[position]
  tally = team.closed.tallies.get(operation) else return 0
  line_bytes = tally.instances.get(instance) else return 0
  part_of(@grants.allotted(operation), line_bytes, tally) + @line_headroom(team)
}

spec fn Sampler.team_headroom(self, team: Team) -> Int {
  total_weight = @teams.sum(other => headroom_weight(other))
  part_by_weight(@grants.spare_bytes(), headroom_weight(team), total_weight)
}

spec fn Sampler.line_headroom(self, team: Team) -> Int {
  part_by_weight(@team_headroom(team), 1, team.closed.lines)
}

// Who has been given the limit of `owner`'s line in this round, if anyone has.
pub spec fn Sampler.holder(self, operation: Operation, owner: Str) -> Str? {
  position = try @team_positions.get(operation.service)
  @holders.holder(position, try @teams[position].closed.find(operation, owner), owner)
}

spec fn Sampler.was_counted(self, operation: Operation, instance: Str) -> Bool {
  @team_positions.get(operation.service) is some(at)
    and @teams[at].closed.line_bytes(operation, instance) is not none
}

// Whose limit a request asks for: OLD's if OLD was counted and the sender wasn't, or else its own.
pub spec fn Sampler.asked_for(self, report: Report, operation: Operation) -> Str {
  if report.replaces is some(name)
      and @was_counted(operation, name)
      and not @was_counted(operation, report.instance) {
    name
  } else {
    report.instance
  }
}

pub spec fn Sampler.sender_holds(self, report: Report, operation: Operation) -> Bool {
  @holder(operation, @asked_for(report, operation)) is some(holder) and holder == report.instance
}

pub spec fn Sampler.limit_told(self, report: Report, operation: Operation) -> Int {
  if not @sender_holds(report, operation) { return 0 }
  @limit_due(operation, @asked_for(report, operation))
}

// True if `given` has each of the rates with its limit, or 0 and 0 where the sender holds none.
// That's only where there's no such limit, or another instance holds it.
pub spec fn Sampler.tells(
  self,
  report: Report,
  rates: [OperationRate],
  given: [OperationLimit],
) -> Bool {
  given.size == rates.size and every at, entry in given {
    operation = Operation { service: report.service, name: entry.name }
    entry.name == rates[at].name
      and not @is_free(report, operation)
      and entry.limit == @limit_told(report, operation)
      and entry.rate == if @sender_holds(report, operation) { rates[at].rate } else { 0 }
  }
}

// True if every limit has the holder that it had `before`, except for some that had none and that
// the report asks for, which are now its sender's.
pub spec fn Sampler.gives_only_to(self, report: Report, before: Sampler) -> Bool {
  every operation: Operation {
    every owner: Text {
      @holder(operation, owner) == before.holder(operation, owner)
        or (before.holder(operation, owner) is none
          and operation.service == report.service
          and report.counts.has(operation.name)
          and owner == @asked_for(report, operation)
          and @sender_holds(report, operation))
    }
  }
}

// True if every line has the limit that it had `before`, and the same holder, or still none.
pub spec fn Sampler.has_same_limits(self, before: Sampler) -> Bool {
  every operation: Operation {
    every owner: Text {
      @limit_due(operation, owner) == before.limit_due(operation, owner)
        and @holder(operation, owner) == before.holder(operation, owner)
    }
  }
}

// True if every line has the limit that it had `before`, and the same holder if it had one.
pub spec fn Sampler.keeps_limits_of(self, before: Sampler) -> Bool {
  every operation: Operation {
    every owner: Text {
      holder = before.holder(operation, owner)
      @limit_due(operation, owner) == before.limit_due(operation, owner)
        and (holder is none or @holder(operation, owner) == holder)
    }
  }
}

pub spec fn Sampler.has_no_takeovers(self) -> Bool {
  every operation: Operation {
    every owner: Text { (@holder(operation, owner) else owner) == owner }
  }
}

// True if the limit that the report asks for exists, and nobody holds it.
spec fn Sampler.is_free(self, report: Report, operation: Operation) -> Bool {
  owner = @asked_for(report, operation)
  @was_counted(operation, owner) and @holder(operation, owner) is none
}

// Returns none if the sender has no line to go by, or another instance holds that line's limit.
fn Sampler.give_limit(edit self, report: Report, operation: Operation) -> Bytes? {
  proved require operation.service == report.service and report.counts.has(operation.name)
  claim identical(self, Sampler { ..old self, holders: @holders })
  claim @gives_only_to(report, old self) and not @is_free(report, operation)
  claim (result is not none) == @sender_holds(report, operation)
  claim if result is some(limit) { limit == @limit_told(report, operation) }

  position = try @team_positions.get(operation.service)
  team = @teams[position]
  line = try line_for(team.closed, operation, report)
  tally = team.closed.tallies.value_at(line.tally)
  owner = tally.instances.key_at(line.instance)
  if not @holders.hold(position, line, owner, report.instance) { return none }
  limit_for(team, tally, line.instance, @grants.allotted(operation), @headroom)
}

// Puts the sender's limit beside each of the rates that its report was answered with.
pub fn Sampler.give_limits(
  edit self,
  report: Report,
  rates: [OperationRate],
) -> List<OperationLimit> {
  proved require every entry in rates { report.counts.has(entry.name) }
  claim @tells(report, rates, result)
  claim identical(self, Sampler { ..old self, holders: @holders })
  claim @gives_only_to(report, old self)

  var given = List<OperationLimit>()
  for at, entry in rates {
    invariant identical(self, Sampler { ..old self, holders: @holders })
    invariant @gives_only_to(report, old self)
    invariant @tells(report, rates[..at], given)

    operation = Operation { service: report.service, name: entry.name }
    given.push(match @give_limit(report, operation) {
      some(limit) => OperationLimit { name: entry.name, rate: entry.rate, limit }
      // With any rate above 0, a limit of 0 would still let the sender record a trace.
      none => OperationLimit { name: entry.name, rate: 0, limit: 0 }
    })
  }

  given
}
