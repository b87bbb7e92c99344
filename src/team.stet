// What the server knows about one team's traffic.
import ./census { Census, LineQuota, Operation, Traffic }
import ./grants { Application }
import ./history { History, MinimumTraces, Sample, idle_need }
import ./overflow { Overflow, overflow_of }
import ./plan { Need, TeamNeeds }
import ./report { Name, Report }
import ./rounds { Round }
import ./shares { Bytes, Weight }

// `open` has this round's reports so far, and `is_over_quota` says whether it has refused a line.
// `closed` has the last round's, which the plan was made from. Only proofs have `past`, which is
// every census that has been closed, by its round.
pub type Team {
  pub readonly name: Name,
  pub readonly weight: Weight,
  pub readonly services: List<Name>,
  pub readonly open: Census,
  pub readonly is_over_quota: Bool = false,
  pub readonly closed: Census,
  pub readonly histories: Map<Operation, History> = Map(),
  pub readonly past: ProofOnly<SpecMap<Round, Census>> = proof_only(SpecMap<Round, Census>()),
  pub readonly last_closed: ProofOnly<Int> = proof_only(-1),
}
  claim every method {
    @name == old @name and @services == old @services and @open.max_lines == old @open.max_lines
  }
  // `closed` is the latest census in the past.
  claim if Round.of(@last_closed) is some(round) {
    @past.get(round) is some(census) and identical(census, @closed)
  } else {
    @closed.tallies.is_empty()
  }
  // The histories have nothing that wasn't reported.
  claim every operation, history in @histories {
    every sample in history.recent { @saw(operation, sample) and sample.round <= @last_closed }
  }
  // They miss nothing from the last six rounds.
  claim every operation: Operation {
    every sample: Sample {
      if @saw_recently(operation, sample) {
        @histories.get(operation) is some(history) and history.recent.has(sample)
      }
    }
  }
  // Each has a call from those rounds, and one that's in the plan has nothing older.
  claim every operation, history in @histories {
    (any sample in history.recent { @is_recent(sample) })
      and if @closed.tallies.has(operation) {
        every sample in history.recent { @is_recent(sample) }
      }
  }

// True if the sample is what was counted for the operation in that round.
pub spec fn Team.saw(self, operation: Operation, sample: Sample) -> Bool {
  @past.get(sample.round) is some(census) and census.traffic(operation) == sample.traffic
}

spec fn Team.is_recent(self, sample: Sample) -> Bool { @last_closed - sample.round < 6 }

spec fn Team.saw_recently(self, operation: Operation, sample: Sample) -> Bool {
  @saw(operation, sample) and @is_recent(sample)
}

pub fn Team.new(
  take name: Name,
  weight: Weight,
  take services: List<Name>,
  max_lines: LineQuota,
) -> Team {
  claim result.weight == weight and result.open.tallies.is_empty()
  claim result.name == name and result.open.max_lines == max_lines
  claim result.services == services and not result.is_over_quota
  claim every round: Round { not result.past.has(round) }

  Team { name, weight, services, open: Census(max_lines), closed: Census(max_lines) }
}

// True if `after` is `before` with the report counted, and nothing else.
pub spec fn is_counted(report: Report, before: Census, after: Census) -> Bool {
  every operation: Operation { is_counted_for(operation, report, before, after) }
}

// An instance's first line about an operation is added once, unless it's over a quota.
spec fn is_counted_for(
  operation: Operation,
  report: Report,
  before: Census,
  after: Census,
) -> Bool {
  if operation.service == report.service
      and report.counts.get(operation.name) is some(count)
      and not before.has(operation, report.instance) {
    after.adds_line(before, operation, report.instance, count)
      or (after.agrees_on(operation, before) and not after.has_room(operation, count))
  } else {
    after.agrees_on(operation, before)
  }
}

// True if none of the report's lines was refused, whether it was counted now or earlier.
pub spec fn has_every_line(census: Census, report: Report) -> Bool {
  every name, _ in report.counts {
    census.has(Operation { service: report.service, name }, report.instance)
  }
}

// True if they differ at most in what counting changes: the open census, and whether it has refused
// a line.
pub spec fn Team.differs_only_in_counting(self, other: Team) -> Bool {
  identical(self, Team { ..other, open: @open, is_over_quota: @is_over_quota })
}

// Adds a report to the open census. If it has the round's first refused line, returns the reason as
// it stood at that line, since later ones may still be counted.
pub fn Team.count(edit self, report: Report) -> Overflow? {
  proved require not @services.is_empty()
  claim is_counted(report, old @open, @open)
  claim @differs_only_in_counting(old self)
  claim @is_over_quota == (old @is_over_quota or not has_every_line(@open, report))
  claim (result is not none) == (@is_over_quota and not old @is_over_quota)

  var first_overflow: Overflow? = none
  for name, count in report.counts {
    invariant every operation: Operation {
      if _rest.has(operation.name) {
        @open.agrees_on(operation, old @open)
      } else {
        is_counted_for(operation, report, old @open, @open)
      }
    }

    invariant (first_overflow is not none) == (@is_over_quota and not old @is_over_quota)
    invariant (not @is_over_quota)
      == (not old @is_over_quota and every done, _ in report.counts {
        _rest.has(done)
          or @open.has(Operation { service: report.service, name: done }, report.instance)
      })

    operation = Operation { service: report.service, name }
    if @open.add(operation, report.instance, count) is :over_quota(quota) and not @is_over_quota {
      @is_over_quota = true
      first_overflow = overflow_of(@open, quota, @services)
    }
  }

  first_overflow
}

// Ends the round in which the open census was taken.
pub fn Team.close(edit self, round: Round) {
  proved require round > @last_closed
  claim identical(@closed, old @open) and @open.tallies.is_empty() and @weight == old @weight
  claim identical(@past, (old @past).with_entry(round, old @open)) and @last_closed == round
  claim not @is_over_quota

  @closed = replace(edit @open, Census(@open.max_lines))
  @is_over_quota = false
  @past = proof_only(@past.with_entry(round, @closed))
  @last_closed = proof_only(round)
  for operation, tally in @closed.tallies {
    invariant every key: Operation {
      if @closed.tallies.has(key) and not _rest.has(key) {
        is_updated(@histories.get(key), (old @histories).get(key), round, @closed.traffic(key))
      } else {
        @histories.get(key) == (old @histories).get(key)
      }
    }

    if edit @histories.get(operation) is some(history) {
      history.add(round, tally.traffic)
    } else if tally.traffic.requests > 0 {
      @histories[operation] = History(Sample { round, traffic: tally.traffic })
    }
  }

  spec updated = @histories
  @histories.retain((_, history) => history.has_recent_call(round))
  prove every operation, history in @histories { updated.get(operation) == history }
  prove every operation, history in @histories {
    every sample in history.recent {
      (sample.round == round and sample.traffic == @closed.traffic(operation))
        or (sample.round < round and (old self).saw(operation, sample))
    }
  }
}

// True if `after` is an operation's history once it has been reported with `traffic` in `round`.
spec fn is_updated(after: History?, before: History?, round: Round, traffic: Traffic) -> Bool {
  history = after else return before is none and traffic.requests == 0
  if before is some(earlier) { return history.follows(earlier, round, traffic) }
  traffic.requests > 0 and history.recent == [Sample { round, traffic }]
}

// True if this is `before` after going from round `from` to round `to`, with no reports between.
pub spec fn Team.has_moved_on(self, before: Team, from: Round, to: Round) -> Bool {
  @open.tallies.is_empty()
    and @open.max_lines == before.open.max_lines
    and not @is_over_quota
    and @name == before.name
    and @services == before.services
    and @weight == before.weight
    and @last_closed == to - 1
    and (if to == from + 1 { identical(@closed, before.open) } else { @closed.tallies.is_empty() })
    and every operation: Operation {
      every sample: Sample {
        @saw(operation, sample)
          == if sample.round == from {
            sample.traffic == before.open.traffic(operation)
          } else {
            before.saw(operation, sample)
          }
      }
    }
}

pub fn Team.move_on(edit self, from: Round, to: Round) {
  proved require @last_closed < from < to
  claim @has_moved_on(old self, from, to)

  @close(from)

  // If whole rounds have passed in silence, the plan is made from the last of those.
  if to - from > 1 { @close(to - 1) }
}

// True if `need` is what `sample` calls for, and that's the busiest of the last six rounds.
spec fn Team.is_estimate(
  self,
  operation: Operation,
  sample: Sample,
  need: Need,
  minimum_traces: MinimumTraces,
  max_minimum: Bytes,
) -> Bool {
  @saw_recently(operation, sample)
    and need.demand == sample.traffic.bytes
    and need.minimum == min(sample.cost(minimum_traces), max_minimum)
    and every other: Sample {
      if @saw_recently(operation, other) { other.traffic.bytes <= need.demand }
    }
}

// True if `need` is what the operation calls for. With no call in the last six rounds, that's one
// trace of the largest size that was counted in the last round.
spec fn Team.is_need(
  self,
  operation: Operation,
  need: Need,
  minimum_traces: MinimumTraces,
  max_minimum: Bytes,
) -> Bool {
  if any call: Sample { @saw_recently(operation, call) } {
    any sample: Sample {
      @is_estimate(operation, sample, need, minimum_traces, max_minimum)
    }
  } else {
    need.demand == @closed.largest_trace(operation)
      and need.minimum == min(need.demand, max_minimum)
      and need.weight == 1
  }
}

// True if the application asks for just what was reported, for each operation that was counted in
// the last round.
pub spec fn Team.asks_for(
  self,
  application: Application,
  minimum_traces: MinimumTraces,
  max_minimum: Bytes,
) -> Bool {
  application.needs.weight == @weight
    and application.operations == @closed.tallies.keys()
    and (every operation: Operation {
      application.operations.has(operation) == @closed.tallies.has(operation)
    })
    and every at, operation in application.operations {
      @is_need(operation, application.needs.operations[at], minimum_traces, max_minimum)
    }
}

proof fn need_is_estimate(
  team: Team,
  operation: Operation,
  history: History,
  minimum_traces: MinimumTraces,
  max_minimum: Bytes,
) {
  require team.histories.get(operation) == history and team.closed.tallies.has(operation)
  claim any sample: Sample {
    need = history.need(minimum_traces).capped(max_minimum)
    team.is_estimate(operation, sample, need, minimum_traces, max_minimum)
  }
}

// Lists the operations that could use some bytes. One that nobody reported in the last round has
// nobody to be given its rate.
pub fn Team.application(self, minimum_traces: MinimumTraces, max_minimum: Bytes) -> Application {
  claim @asks_for(result, minimum_traces, max_minimum)
  claim result.has_no_repeats()

  var operations = List<Operation>(), needs = List<Need>()
  for operation, tally in @closed.tallies {
    invariant operations.size == needs.size
    invariant every key: Operation {
      operations.has(key) == (@closed.tallies.has(key) and not _rest.has(key))
    }

    invariant every at, key in operations { @is_need(key, needs[at], minimum_traces, max_minimum) }

    need = if @histories.get(operation) is some(history) {
      proof need_is_estimate(self, operation, history, minimum_traces, max_minimum)
      history.need(minimum_traces)
    } else {
      idle_need(tally.largest_trace)
    }

    operations.push(operation)
    needs.push(need.capped(max_minimum))
  }

  Application { needs: TeamNeeds { weight: @weight, operations: needs }, operations }
}
