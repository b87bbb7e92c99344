// What the tests share: the settings in example.json, and an instance's side of the protocol.
import ./config { Config, TeamConfig }
import ./report { Verb }
import ./rounds { Round, RoundTime }
import ./server { Server }

// Each round has a million bytes.
pub const example = Config {
  bytes_per_second: 100_000,
  teams: [
    TeamConfig { name: "payments", weight: 3, services: ["checkout", "billing"] },
    TeamConfig { name: "discovery", weight: 1, services: ["search"] },
  ],
}

// These have nine digits, as real rounds do, since a crowded reply depends on its header's size.
pub const first: Round = 179_935_200
pub const second: Round = first + 1
pub const third: Round = first + 2

pub const web_1 = "checkout web-1"
pub const web_2 = "checkout web-2"
pub const web_3 = "checkout web-3"

pub const orders = "20000 0 1000 POST /orders"

// A line for each route from `from` to `to`, each of which begins with `fields`.
pub fn routes(from: Int, to: Int, fields: Str) -> Text {
  List.filled_by(to - from + 1, n => "{fields} GET /api/v2/listings/route-{from + n}\n").join("")
}

// The request that's sent during `round`. `sender` is a service and an instance, as in
// "checkout web-9", or "checkout web-9 for web-1" if it names web-1 as OLD.
pub fn request(verb: Verb, round: Round, sender: Str, lines: Str) -> Text {
  (name, replaced) = sender.cut_text(" for ")
  last_field = if replaced is some(instance) { " {instance}" } else { "" }
  "{verb.name} 7 {name} {round - 1}{last_field}\n{lines}"
}

// The whole reply to a datagram that arrives during `round`.
pub fn answer(edit server: Server, round: Round, datagram: Str) -> Text {
  time = RoundTime { round, left_ms: 6400, length_ms: 10_000 }
  server.answer(datagram, time) else panic("no reply")
}

// How the reply to an accepted request begins, up to its defaults.
pub fn header(verb: Verb, round: Round) -> Text {
  "{if verb is :metered { "limits" } else { "rates" }} 7 {round} 6400 10000 "
}

// Sends a request that has to be accepted, and returns the reply from its defaults on.
pub fn send(edit server: Server, verb: Verb, round: Round, sender: Str, lines: Str) -> Text {
  reply = answer(edit server, round, request(verb, round, sender, lines))
  reply.strip_prefix(header(verb, round)) else panic("the request wasn't accepted")
}

// Sends each sender's lines in two rounds running, and returns the second round's replies.
pub fn second_replies(verb: Verb, reports: [(Str, Str)], config: Config = example) -> List<Text> {
  var server = Server(config)
  for (sender, lines) in reports { _ = send(edit server, verb, first, sender, lines) }
  reports.map(((sender, lines)) => send(edit server, verb, second, sender, lines))
}

// Rates are read in billionths.
pub const billion = 1_000_000_000

// What an instance reads about one operation. Only `metered` gets it a limit.
pub data Told { rate: Int, limit: Int? }

// Reads a whole reply as an instance would: by the operation's own line, or else by the defaults.
pub fn read_told(reply: Str, operation: Str) -> Told {
  lines = reply.lines()
  defaults = lines[0].words().list()[5..]
  for line in lines[1..] {
    fields = (line.strip_suffix(" {operation}") else continue).split(' ').list()
    if fields.size == defaults.size { return read_fields(fields) }
  }

  read_fields(defaults)
}

fn read_fields(fields: [Str]) -> Told {
  rate = ((fields[0].to_float() else panic("not a rate")) * 1e9).round().to_int() else never
  Told { rate, limit: fields.get(1).map(field => field.to_int() else panic("not a limit")) }
}
