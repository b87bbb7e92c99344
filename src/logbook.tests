// A slow model of what the server should know, for the generated tests. It keeps every line that
// was sent in time, and works the rules out from README.md and NOTES.md with none of the real code.

pub data Key { service: Text, name: Text }

// `round` is the one in which the line arrived, and `replaces` is its request's OLD.
pub data Entry {
  round: Int,
  key: Key,
  instance: Text,
  replaces: Text? = none,
  requests: Int,
  trace_bytes: Int,
}

pub data Estimate { demand: Int, minimum: Int }

pub data Logbook { entries: List<Entry> = [] }

pub fn Logbook.has(self, round: Int, key: Key, instance: Str) -> Bool {
  @entries.any(entry => entry.round == round and entry.instance == instance and entry.key == key)
}

// Only an instance's first line about an operation counts in each round.
pub fn Logbook.add(edit self, take entry: Entry) {
  if not @has(entry.round, entry.key, entry.instance) { @entries.push(entry) }
}

// The instance whose rate and limit a line asks for, if either of its names was counted.
pub fn Logbook.source(self, entry: Entry) -> Text? {
  if @has(entry.round - 1, entry.key, entry.instance) { return entry.instance }
  replaced = try entry.replaces
  if @has(entry.round - 1, entry.key, replaced) { replaced } else { none }
}

// The estimates behind the plan that's made as `round` begins, with `budget` bytes to divide.
pub fn Logbook.estimates(self, round: Int, minimum_traces: Int, budget: Int) -> Map<Key, Estimate> {
  var estimates = Map<Key, Estimate>()
  for entry in @entries {
    if entry.round != round - 1 or estimates.has(entry.key) { continue }
    own_entries = @entries.filter(other => other.key == entry.key)
    uncapped = estimate(own_entries, round, minimum_traces)
    estimates[entry.key] = Estimate {
      ..uncapped,
      minimum: min(uncapped.minimum, (budget + 9) / 10),
    }
  }

  estimates
}

pub data TeamInfo { weight: Int, services: List<Text> }

fn Entry.bytes(self) -> i128 { i128(@requests) * @trace_bytes }

// The limit that's given during `round` for each line of the round before, by its key and instance.
pub fn Logbook.limits(
  self,
  round: Int,
  teams: [TeamInfo],
  budget: Int,
  allotted: Map<Key, Int>,
) -> Map<(Key, Text), Int> {
  lines = @entries.filter(entry => entry.round == round - 1)
  heard = teams.filter(team => lines.any(line => team.services.has(line.key.service)))
  unallotted = budget - allotted.values().sum()
  var limits = Map<(Key, Text), Int>()
  for team in heard {
    own = lines.filter(line => team.services.has(line.key.service))
    headroom = unallotted * team.weight / heard.sum(other => other.weight)
    for line in own {
      peers = own.filter(other => other.key == line.key)
      share = if peers.all(peer => peer.requests == 0) {
        allotted[line.key] / peers.size
      } else {
        Int(line.bytes() * allotted[line.key] / peers.sum(peer => peer.bytes()))
      }

      limits[(line.key, line.instance)] = share + headroom / own.size
    }
  }

  limits
}

data Calls { requests: Int, bytes: Int }

fn Calls.cost(self, traces: Int) -> Int { min(@bytes, (traces * @bytes).ceil_div(@requests)) }

// `entries` are all about one operation.
fn estimate(entries: [Entry], now: Int, minimum_traces: Int) -> Estimate {
  var recent = List<Calls>()
  for round in now - 6..now {
    lines = entries.filter(entry => entry.round == round)
    requests = lines.sum(line => line.requests)
    bytes = lines.sum(line => line.requests * line.trace_bytes)
    if requests > 0 { recent.push(Calls { requests, bytes }) }
  }

  most = recent.map(calls => calls.bytes).max() else {
    sizes = entries.filter(entry => entry.round == now - 1).map(entry => entry.trace_bytes)
    largest = sizes.max() else never
    return Estimate { demand: largest, minimum: largest }
  }

  busiest = recent.first_where(calls => calls.bytes == most) else never
  Estimate { demand: most, minimum: busiest.cost(minimum_traces) }
}
