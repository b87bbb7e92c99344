// Estimates what an operation needs from its last few rounds.
//
// The estimate is the busiest of them and not their average. So it rises at once, and a burst that
// comes back after a lull doesn't meet a rate that was set for the lull.
import ./census { Total, Traffic }
import ./plan { Need }
import ./rounds { Round }
import ./shares { Weight }

pub const rounds_remembered = 6
const max_weight = 10

pub type MinimumTraces = Int where 1 <= it <= 10_000

// A round in which the operation was called.
pub data Sample { round: Round, traffic: Traffic } where traffic.requests > 0

pub type History { pub readonly recent: List<Sample> }

fn is_recent(round: Round, now: Round) -> Bool { now - round < rounds_remembered }

pub fn History.new(first: Sample) -> History {
  claim result.recent == [first]

  History { recent: [first] }
}

// True if this is `before` with one more round: the round's calls are added, those from six or more
// rounds ago are dropped, and the others are kept.
pub spec fn History.follows(self, before: History, round: Round, traffic: Traffic) -> Bool {
  kept = before.recent.filter(sample => round - sample.round < 6)
  if traffic.requests > 0 { @recent == kept + [Sample { round, traffic }] } else { @recent == kept }
}

// Call this once for each round in which the operation was reported, even with no requests.
pub fn History.add(edit self, round: Round, traffic: Traffic) {
  claim @follows(old self, round, traffic)

  @recent.retain(sample => is_recent(sample.round, round))
  if traffic.requests > 0 { @recent.push(Sample { round, traffic }) }
}

pub fn History.has_recent_call(self, now: Round) -> Bool {
  claim result == any sample in @recent { now - sample.round < 6 }

  @recent.any(sample => is_recent(sample.round, now))
}

// What it takes to record `traces` of the sample's requests, or all of them if there are fewer.
pub fn Sample.cost(self, traces: MinimumTraces) -> Total {
  claim 1 <= result <= @traffic.bytes
  claim if traces >= @traffic.requests {
    result == @traffic.bytes
  } else {
    0 <= result * @traffic.requests - traces * @traffic.bytes < @traffic.requests
  }

  (@traffic.bytes * min(traces, @traffic.requests)).ceil_div(@traffic.requests)
}

// Each whole percent of the round's requests that failed adds one to the weight.
fn Sample.weight(self) -> Weight {
  min(1 + @traffic.errors * 100 / @traffic.requests, max_weight)
}

// An idle or never-called operation needs one trace, or its next call wouldn't be recorded.
pub fn idle_need(trace_bytes: Total) -> Need {
  Need { minimum: trace_bytes, demand: trace_bytes, weight: 1 }
}

// The minimum here is before the cap, which depends on the budget.
pub fn History.need(self, minimum_traces: MinimumTraces) -> Need {
  proved require not @recent.is_empty()
  claim 1 <= result.demand <= census.max_total

  // The demand covers every recent round.
  claim every sample in @recent { result.demand >= sample.traffic.bytes }

  // It's what one of them really had, and the minimum pays for `minimum_traces` of its traces.
  claim any sample in @recent {
    result.demand == sample.traffic.bytes and result.minimum == sample.cost(minimum_traces)
  }

  // It's never nothing, and it's enough to record every request of a rare operation.
  claim result.minimum >= 1
  claim if every sample in @recent { sample.traffic.requests <= minimum_traces } {
    result.minimum == result.demand
  }

  busiest = @recent.max_by(sample => sample.traffic.bytes) else never

  var weight: Weight = 1
  for sample in @recent { weight = max(weight, sample.weight()) }

  Need { minimum: busiest.cost(minimum_traces), demand: busiest.traffic.bytes, weight }
}
