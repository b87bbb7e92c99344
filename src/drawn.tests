// The configs and requests that the generated tests of a whole server draw.
import ./config { Config, Percent, TeamConfig }
import ./helpers { Told, answer, header, read_told, request }
import ./logbook { Entry, Key }
import ./report { Name, Verb }
import ./rounds { Round }
import ./server { Server }
import ./shares { Weight }

pub const team_services: List<List<Text>> = [["shop", "billing"], ["search"], ["mail"]]

pub type Service = shop | billing | search | mail
pub type Instance = a | b | c
pub type Few = Int where 1 <= it <= 7

pub fn three_teams(weights: [Weight; 3]) -> List<TeamConfig> {
  List.filled_by(3, at => {
    services = team_services[at].map(name => Name(name))
    TeamConfig { name: "team-{at}", weight: weights[at], services }
  })
}

// The budget is `digit` followed by `zeros`, so it runs from scarce to plentiful.
pub data Setup {
  digit: Few,
  zeros: Few,
  weights: [Weight; 3],
  reserve: Percent,
  minimum_traces: Few,
}

pub fn Setup.config(self) -> Config {
  Config {
    bytes_per_second: @digit * 10.pow(@zeros),
    round_seconds: 1,
    minimum_traces: @minimum_traces,
    reserve_percent: @reserve,
    teams: three_teams(@weights),
  }
}

// `counts` has requests and trace sizes, for the operations from number `first` on.
pub data Batch {
  verb: Verb,
  service: Service,
  instance: Instance,
  replaces: Instance? = none,
  first: Few,
  counts: List<(u8, u8)>,
} where counts.size <= 16

// The names are so long that only five fit in a reply, and the others get the default rate.
pub fn Batch.entries(self, round: Round, is_idle: Bool = false) -> List<Entry> {
  List.filled_by(@counts.size, at => Entry {
    round,
    key: Key { service: @service.name, name: (@first + at).zero_pad(200) },
    instance: @instance.name,
    replaces: @replaces.map(instance => copy instance.name),
    requests: if is_idle { 0 } else { @counts[at].0 },
    trace_bytes: Int(@counts[at].1) + 1,
  })
}

// Sends one instance's entries, and returns what it's told for each, or none if it was only told
// the time.
pub fn ask(edit server: Server, now: Round, verb: Verb, entries: [Entry]) -> List<Told>? {
  first = entries.first() else return some([])
  replaced = if first.replaces is some(name) { " for {name}" } else { "" }
  lines = entries.map(entry => {
    "{entry.requests} {entry.requests / 30} {entry.trace_bytes} {entry.key.name}\n"
  })

  sender = "{first.key.service} {first.instance}{replaced}"
  reply = answer(edit server, now, request(verb, first.round, sender, lines.join("")))
  if reply.starts_with("clock 7 {now} ") { return none }
  expect reply.starts_with(header(verb, now))
  entries.map(entry => read_told(reply, entry.key.name))
}
