// What taking over must never do: overspend the budget, or change what doesn't concern it.
part of sampler

// Until something is taken over, a request with no OLD is told its own rates and limits.
pub proof fn own_limits_without_old(
  sampler: Sampler,
  report: Report,
  rates: [OperationRate],
  given: [OperationLimit],
) {
  require sampler.has_no_takeovers() and report.replaces is none
  require sampler.answers(report, rates) and sampler.tells(report, rates, given)
  claim every entry in given {
    operation = Operation { service: report.service, name: entry.name }
    was_counted = sampler.was_counted(operation, report.instance)
    entry.limit == sampler.limit_due(operation, report.instance)
      and entry.rate == if was_counted { sampler.grants.rate(operation) } else { 0 }
  }
}

// The rule by which a report is counted takes no notice of OLD.
pub proof fn old_changes_no_count(report: Report, before: Census, after: Census) {
  claim is_counted(report, before, after)
    == is_counted(Report { ..report, replaces: none }, before, after)
}

// One operation of a request.
pub data Ask { report: Report, operation: Operation }

// True if no instance has two about one operation.
pub spec fn are_distinct(asks: [Ask]) -> Bool {
  every at, ask in asks {
    every earlier in 0..at {
      asks[earlier].operation != ask.operation
        or asks[earlier].report.instance != ask.report.instance
    }
  }
}

// The limits that are told in a round add up to no more than the budget, whichever one of its
// replies each instance goes by for each operation. A holder never changes, so a sampler still
// tells every limit that it gave earlier in its round.
pub proof fn told_limits_fit_the_budget(sampler: Sampler, asks: [Ask]) {
  require are_distinct(asks)
  claim asks.sum(ask => sampler.limit_told(ask.report, ask.operation))
    <= sampler.grants.budget.bytes

  lines = sampler.counted_lines()

  prove every ask in asks {
    if sampler.sender_holds(ask.report, ask.operation) { lines.has(sampler.line_asked(ask)) }
  } by {
    counted_line_is_listed(sampler, sampler.line_asked(ask))
  }

  each_line_is_told_once(sampler, asks, lines)
  counted_lines_fit(sampler)
}

spec data LineName { operation: Operation, owner: Text }

spec fn Sampler.line_asked(self, ask: Ask) -> LineName {
  LineName { operation: ask.operation, owner: @asked_for(ask.report, ask.operation) }
}

spec fn Sampler.line_limit(self, line: LineName) -> Int { @limit_due(line.operation, line.owner) }

spec fn operation_lines(operation: Operation, tally: Tally) -> [LineName] {
  tally.instances.entry_list().map(entry => LineName { operation, owner: entry.key })
}

spec fn team_lines(team: Team) -> [LineName] {
  team.closed.tallies.entry_list().flat_map(entry => operation_lines(entry.key, entry.value))
}

spec fn Sampler.counted_lines(self) -> [LineName] { @teams.flat_map(team => team_lines(team)) }

proof fn counted_line_is_listed(sampler: Sampler, line: LineName) {
  claim if sampler.was_counted(line.operation, line.owner) { sampler.counted_lines().has(line) }

  at = sampler.team_positions.get(line.operation.service) else return
  team = sampler.teams[at]
  id = team.closed.tallies.keys().find(line.operation) else return
  entry = team.closed.tallies.entry_list()[id]
  position = entry.value.instances.keys().find(line.owner) else return
  prove operation_lines(entry.key, entry.value)[position] == line
  prove team_lines(team).has(line)
}

proof fn counted_lines_fit(sampler: Sampler) {
  claim sampler.counted_lines().sum(line => sampler.line_limit(line)) <= sampler.grants.budget.bytes

  prove every team in sampler.teams {
    team_lines(team).sum(line => sampler.line_limit(line)) == sampler.team_limits(team)
  } by {
    team_lines_add_up(sampler, team)
  }

  sum_of_pieces(sampler.teams, team => team_lines(team), line => sampler.line_limit(line))
  limits_fit_the_budget(sampler)
}

proof fn team_lines_add_up(sampler: Sampler, team: Team) {
  claim team_lines(team).sum(line => sampler.line_limit(line)) == sampler.team_limits(team)

  entries = team.closed.tallies.entry_list()
  prove every entry in entries {
    operation_lines(entry.key, entry.value).sum(line => sampler.line_limit(line))
      == sampler.operation_limits(entry.key, entry.value)
  }

  sum_of_pieces(
    entries,
    entry => operation_lines(entry.key, entry.value),
    line => sampler.line_limit(line),
  )
}

proof fn sum_of_pieces<T: Exact, U: Exact>(items: [T], piece: fn(T) -> [U], term: fn(U) -> Int) {
  claim items.flat_map(item => piece(item)).sum(term) == items.sum(item => piece(item).sum(term))

  if not items.is_empty() { sum_of_pieces(items[..items.size - 1], piece, term) }
}

// A line has one holder, so each ask that's given a limit uses up a line of its own.
proof fn each_line_is_told_once(sampler: Sampler, asks: [Ask], lines: [LineName]) {
  require are_distinct(asks)
  require every line in lines { sampler.line_limit(line) >= 0 }
  require every ask in asks {
    if sampler.sender_holds(ask.report, ask.operation) { lines.has(sampler.line_asked(ask)) }
  }

  claim asks.sum(ask => sampler.limit_told(ask.report, ask.operation))
    <= lines.sum(line => sampler.line_limit(line))

  last = asks.last() else return
  others = asks[..asks.size - 1]
  if sampler.sender_holds(last.report, last.operation)
      and lines.find(sampler.line_asked(last)) is some(at) {
    each_line_is_told_once(sampler, others, lines.without(at))
  } else {
    each_line_is_told_once(sampler, others, lines)
  }
}
