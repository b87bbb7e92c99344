// Metered instances with steady traffic that sample as README.md says, with the settings in
// example.json.
import random
import ./helpers { answer, billion, example, first, read_told, request }
import ./report { TraceBytes }
import ./server { Server }

// Rates and fractions are in billionths.
type Fraction = Int where 0 <= it < billion
type Spacing = even(Fraction) | at_random(random.Rng)

// `stopped` counts the sampled traces that a limit kept it from recording.
data Instance {
  requests: u8,
  trace_bytes: TraceBytes,
  spacing: Spacing,
  reply: Text = "",
  recorded: Int = 0,
  stopped: Int = 0,
}

fn Instance.samples(edit self, rate: Int) -> Bool {
  match edit @spacing {
    :even(fraction) => {
      total = fraction + rate
      fraction = total % billion
      total >= billion
    }
    :at_random(rng) => rng.below(billion) < rate
  }
}

// Serves one round's requests, by its last reply.
fn Instance.serve(edit self) {
  told = read_told(@reply, "POST /orders")
  limit = told.limit else panic("no limit")
  var bytes = 0
  for _ in 0..@requests {
    if not @samples(told.rate) { continue }
    if bytes > limit {
      @stopped += 1
    } else {
      bytes += @trace_bytes
      @recorded += 1
    }
  }
}

// The first reply has no rates, so the fleet reports once more than it records.
fn run(edit fleet: List<Instance>, rounds: Int) {
  var server = Server(example)
  for round in first..=first + rounds {
    for number, edit instance in fleet {
      line = "{instance.requests} 0 {instance.trace_bytes} POST /orders"
      datagram = request(:metered, round, "checkout web-{number}", line)
      instance.reply = answer(edit server, round, datagram)
      instance.serve()
    }
  }
}

fn small_instance(take spacing: Spacing) -> Instance {
  Instance { requests: 200, trace_bytes: 10_240, spacing }
}

test "limits of about one trace stop nothing" {
  var fleet = List.filled(100, small_instance(:even(0)))
  run(edit fleet, 100)
  for instance in fleet {
    expect instance.reply.lines()[1] == "0.004882812 10000 POST /orders"
    expect (instance.recorded, instance.stopped) == (97, 0)
  }
}

test "sampling at random under those limits stores about 64% of the budget" {
  var fleet = List.filled_by(100, n => small_instance(:at_random(random.new(n))))
  run(edit fleet, 100)
  stored = fleet.sum(instance => instance.recorded * instance.trace_bytes)
  expect 63_000_000 <= stored <= 65_000_000
}

type TraceSize = Int where 1 <= it <= 100_000
type Traffic = List<(u8, TraceSize, Fraction)> where it.size <= 8

test "no steady instance is stopped by its limit" (traffic: Traffic) {
  var fleet = traffic.map(((requests, trace_bytes, fraction)) => Instance {
    requests,
    trace_bytes,
    spacing: :even(fraction),
  })

  run(edit fleet, 10)
  expect fleet.all(instance => instance.stopped == 0)
}
