// What the server knows about one team's traffic.
import ./census { Census, Operation }
import ./grants { Application }
import ./history { History, MinimumTraces, Sample }
import ./plan { Need, TeamNeeds }
import ./report { Report }
import ./rounds { Round }
import ./shares { Weight }

// `open` has this round's reports so far. `closed` has the last round's, which the plan was made
// from.
pub type Team {
  weight: Weight,
  pub readonly open: Census = Census(),
  pub readonly closed: Census = Census(),
  histories: Map<Operation, History> = Map(),
}

pub fn Team.new(weight: Weight) -> Team { Team { weight } }

// True if `after` is `before` with the report counted, and nothing else.
pub spec fn is_counted(report: Report, before: Census, after: Census) -> Bool {
  every operation: Operation { is_counted_for(operation, report, before, after) }
}

// An instance's first line about an operation is added once, unless it's over a quota.
spec fn is_counted_for(
  operation: Operation,
  report: Report,
  before: Census,
  after: Census,
) -> Bool {
  if operation.service == report.service
      and report.counts.get(operation.name) is some(count)
      and not before.has(operation, report.instance) {
    after.adds_line(before, operation, report.instance, count)
      or (after.agrees_on(operation, before) and not after.has_room(operation, count))
  } else {
    after.agrees_on(operation, before)
  }
}

// Adds a report to the open census, and returns how many of its lines were over a quota.
pub fn Team.count(edit self, report: Report) -> Size {
  // An instance adds to an operation's traffic only if it hadn't been counted, and then it has
  // been.
  claim every operation: Operation {
    if @open.traffic(operation) != (old @open).traffic(operation) {
      not (old @open).has(operation, report.instance) and @open.has(operation, report.instance)
    }
  }

  claim every operation: Operation {
    every name: Text {
      if (old @open).has(operation, name) { @open.has(operation, name) }
    }
  }

  claim is_counted(report, old @open, @open)
  claim identical(self, Team { ..old self, open: @open })

  var over_quota: Size = 0
  for name, count in report.counts {
    invariant every operation: Operation {
      if _rest.has(operation.name) {
        @open.agrees_on(operation, old @open)
      } else {
        is_counted_for(operation, report, old @open, @open)
      }
    }

    operation = Operation { service: report.service, name }
    if @open.add(operation, report.instance, count) is :over_quota { over_quota += 1 }
  }

  over_quota
}

// Ends the round in which the open census was taken.
pub fn Team.close(edit self, round: Round) {
  @closed = replace(edit @open, Census())
  for operation, tally in @closed.tallies {
    if edit @histories.get(operation) is some(history) {
      history.add(round, tally.traffic)
    } else if tally.traffic.requests > 0 {
      @histories[operation] = History(Sample { round, traffic: tally.traffic })
    }
  }

  @histories.retain((_, history) => not history.is_abandoned(round))
}

// Lists the operations that could use some bytes. One that nobody reported in the last round has
// nobody to be given its rate, and one with no history has never been called.
pub fn Team.application(self, minimum_traces: MinimumTraces) -> Application {
  var operations = List<Operation>(), needs = List<Need>()
  for operation, _ in @closed.tallies {
    history = @histories.get(operation) else continue
    operations.push(operation)
    needs.push(history.need(minimum_traces))
  }

  Application { needs: TeamNeeds { weight: @weight, operations: needs }, operations }
}
