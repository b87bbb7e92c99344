// Fleets with steady traffic that deploy by README.md's steps, with the settings in example.json.
import ./helpers { Told, answer, billion, example, first, read_told, request }
import ./report { Verb }
import ./server { Server }

const rounds = 24
const budget = 1_000_000

type Service = checkout | billing | search
type Generation = outgoing | incoming

// Rounds are counted from the server's first, which is 0, so a deploy then is one with a restart.
type Start = Int where 0 <= it <= 12
type TraceBytes = Int where 100 <= it <= 5000

// One instance's steady traffic. Its replacement, if it has one, starts in round `start`, and takes
// the traffic as that round ends. `verbs` has the word that each generation uses.
data Seat {
  service: Service = :checkout,
  verbs: [Verb; 2] = [:report, :report],
  requests: u16,
  trace_bytes: TraceBytes = 1000,
  start: Start?,
}

fn Seat.serving(self, round: Int) -> Generation {
  if @start is some(start) and round > start { :incoming } else { :outgoing }
}

// These are README.md's steps. Returns the word that an instance sends in a round, if it sends any.
fn Seat.verb(self, generation: Generation, round: Int, fleet: [Seat]) -> Verb? {
  has_started = @start is some(start) and round >= start
  if generation is :incoming {
    return if has_started { @verbs[1] } else { none }
  }

  if not has_started { return @verbs[0] }
  is_metered = fleet.all(seat => seat.service != @service or not seat.verbs.has(:report))
  if not is_metered and @serving(round - 1) is :outgoing { :report } else { none }
}

// The reply that an instance got in `round`.
data Reply { seat: Seat, generation: Generation, round: Int, text: Text }

// In each round, every instance that's running sends its true count for the round before.
fn run(seats: [Seat], order: [Generation] = [:outgoing, :incoming]) -> List<Reply> {
  var server = Server(example), replies = List<Reply>()
  for round in 0..rounds {
    for number, seat in seats {
      for generation in order {
        verb = seat.verb(generation, round, seats) else continue
        replaced = if generation is :incoming { " for outgoing-{number}" } else { "" }
        sender = "{seat.service.name} {generation.name}-{number}{replaced}"
        requests = if seat.serving(round - 1) == generation { seat.requests } else { 0 }
        count = "{requests} 0 {seat.trace_bytes} POST /orders"
        text = answer(edit server, first + round, request(verb, first + round, sender, count))
        replies.push(Reply { seat, generation, round, text })
      }
    }
  }

  replies
}

fn expect_steady_rate(seats: [Seat]) {
  for reply in run(seats) {
    expect reply.text.lines()[1] == "{if reply.round == 0 { "0" } else { "0.05" }} POST /orders"
  }
}

test "a deploy leaves the rate as it was, at any pace" {
  per_round = each(1, 2, 10)
  expect_steady_rate(List.filled_by(10, n => Seat { requests: 2000, start: 3 + n / per_round }))
}

test "so does one in which the server has just restarted" {
  expect_steady_rate([Seat { requests: 20_000, start: 0 }])
}

// The bytes that the instance records in the next round, leaving out the trace that passes a limit.
fn Reply.stored(self) -> Int {
  if @seat.serving(@round + 1) != @generation { return 0 }
  Told { rate, limit } = read_told(@text, "POST /orders")
  sampled = rate * @seat.requests * @seat.trace_bytes / billion
  if limit is some(bytes) { min(sampled, bytes) } else { sampled }
}

fn overspending(replies: [Reply], round: Int) -> Int {
  max(replies.filter(each => each.round == round).sum(each => each.stored()) - budget, 0)
}

type Seats = List<Seat> where it.size <= 6

test "no round of a deploy overspends more than it would without one" (
  seats: Seats,
  only_verb: Verb?,
  is_incoming_first: Bool,
) {
  fleet = seats.map(seat => if only_verb is some(verb) {
    Seat { ..seat, verbs: [verb; 2] }
  } else {
    seat
  })

  order: [Generation; 2] = if is_incoming_first {
    [:incoming, :outgoing]
  } else {
    [:outgoing, :incoming]
  }

  with_deploy = run(fleet, order)
  without = run(fleet.map(seat => Seat { ..seat, start: none }))
  for round in 0..rounds {
    expect overspending(with_deploy, round) <= overspending(without, round)
  }
}
