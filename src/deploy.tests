// Fleets with steady traffic that deploy by README.md's steps, with the settings in example.json.
import ./examples { example }
import ./metered { answer, first }
import ./report { Requests, TraceBytes }
import ./server { Server }

// One instance's steady traffic. Its replacement starts in round `start`, and takes the traffic as
// that round ends. Rounds are counted from the server's first, which is 0.
data Seat { requests: Requests, trace_bytes: TraceBytes = 1000, start: Int }

type Generation = outgoing | incoming

fn Seat.serving(self, round: Int) -> Generation {
  if round <= @start { :outgoing } else { :incoming }
}

// These are README.md's steps.
fn Seat.sends(self, generation: Generation, round: Int) -> Bool {
  match generation {
    :outgoing => round < @start
    :incoming => round >= @start
  }
}

// Sends an instance's true count for the round before, and returns the line that it's told.
fn Seat.ask(self, edit server: Server, number: Int, generation: Generation, round: Int) -> Text {
  replaced = if generation is :incoming { " outgoing-{number}" } else { "" }
  header = "report 7 checkout {generation.name}-{number} {first + round - 1}{replaced}"
  requests = if @serving(round - 1) == generation { @requests } else { 0 }
  datagram = "{header}\n{requests} 0 {@trace_bytes} POST /orders"
  answer(edit server, first + round, datagram).lines()[1]
}

fn expect_steady_rate(seats: [Seat]) {
  var server = Server(example)
  for round in 0..24 {
    for number, seat in seats {
      for generation in Generation.all.filter(each => seat.sends(each, round)) {
        expect seat.ask(edit server, number, generation, round)
          == "{if round == 0 { "0" } else { "0.05" }} POST /orders"
      }
    }
  }
}

test "a deploy leaves the rate as it was, at any pace" {
  per_round = each(1, 2, 10)
  expect_steady_rate(List.filled_by(10, n => Seat { requests: 2000, start: 3 + n / per_round }))
}

test "so does one in which the server has just restarted" {
  expect_steady_rate([Seat { requests: 20_000, start: 0 }])
}
