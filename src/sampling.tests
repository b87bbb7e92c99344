// Metered instances with steady traffic that sample as README.md says, with the settings in
// example.json.
import random
import ./examples { example }
import ./metered { answer, first }
import ./report { TraceBytes }
import ./server { Server }

const billion = 1_000_000_000

// `stopped` counts the sampled traces that a limit kept it from recording.
data Instance {
  requests: u8,
  trace_bytes: TraceBytes,
  rng: random.Rng,
  told: Text = "",
  recorded: Int = 0,
  stopped: Int = 0,
}

// README.md says only to sample at the rate, which is in billionths here.
fn Instance.samples(edit self, rate: Int) -> Bool { @rng.below(billion) < rate }

// Serves one round's requests, by the line that it was told.
fn Instance.serve(edit self) {
  fields = @told.words().list()
  rate = ((fields[0].to_float() else panic("not a rate")) * 1e9).round().to_int() else never
  limit = fields[1].to_int() else panic("not a limit")
  var bytes = 0
  for _ in 0..@requests {
    if not @samples(rate) { continue }
    if bytes > limit {
      @stopped += 1
    } else {
      bytes += @trace_bytes
      @recorded += 1
    }
  }
}

// The first reply has no rates, so the fleet reports once more than it records.
fn run(edit fleet: List<Instance>, rounds: Int) {
  var server = Server(example)
  for round in first..=first + rounds {
    for number, edit instance in fleet {
      line = "{instance.requests} 0 {instance.trace_bytes} POST /orders"
      datagram = "metered 7 checkout web-{number} {round - 1}\n{line}"
      instance.told = answer(edit server, round, datagram).lines()[1]
      instance.serve()
    }
  }
}

test "limits of about one trace stop nothing" {
  var fleet =
    List.filled_by(100, n => Instance { requests: 200, trace_bytes: 10_240, rng: random.new(n) })
  run(edit fleet, 100)
  for instance in fleet {
    expect instance.told == "0.004882812 10000 POST /orders"
    expect (instance.recorded, instance.stopped) == (97, 0)
  }
}

type TraceSize = Int where 1 <= it <= 100_000
type Traffic = List<(u8, TraceSize)> where it.size <= 8

test "no steady instance is stopped by its limit" (traffic: Traffic, seed: Int) {
  var fleet = traffic.map(((requests, trace_bytes)) => Instance {
    requests,
    trace_bytes,
    rng: random.new(seed),
  })

  run(edit fleet, 10)
  expect fleet.all(instance => instance.stopped == 0)
}
