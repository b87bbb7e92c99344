// Reads the one kind of request, which is an instance's counts for one round:
//
//     report ID SERVICE INSTANCE ROUND [OLD]
//     REQUESTS ERRORS TRACE_BYTES OPERATION
//     …
//
// With `metered` in place of `report`, it asks for byte limits as well as rates.

const max_name_size = 64
const max_operation_size = 200

// The name of a team, a service or an instance.
pub type Name = Text where is_name(it), "must be 1 to 64 ASCII characters, with no spaces"
pub type Requests = Int where 0 <= it <= 1_000_000_000
pub type TraceBytes = Int where 1 <= it <= 1_000_000_000

// What one instance saw of one operation. The errors are among the requests.
pub data Count { requests: Requests, errors: Requests, trace_bytes: TraceBytes }
  where errors <= requests

pub type Verb = report | metered

// `id` is only there to be echoed. `replaces` is OLD, the instance that the sender takes over from.
// `counts` has the operations by name, in the order of their lines.
pub data Report {
  verb: Verb,
  id: u64,
  service: Name,
  instance: Name,
  round: Int,
  replaces: Name?,
  counts: Map<Text, Count>,
}

// The first line is number 1.
pub type Unreadable = not_a_report | bad_line(id: u64, number: Int)

fn is_name(text: Str) -> Bool {
  1 <= text.size <= max_name_size and text.bytes.all(byte => byte is '!'..='~')
}

fn is_operation(text: Str) -> Bool {
  1 <= text.size <= max_operation_size
    and text == text.trim()
    and text.bytes.all(byte => byte >= ' ' and byte != 0x7f)
}

fn parse_verb(field: [u8]) -> Verb? { Verb.from_name(try field.utf8()) }

fn parse_name(field: [u8]) -> Name? { Name.of(try field.utf8()) }

fn parse_number(field: [u8]) -> Int? { Int.of(try field.to_u64()) }

fn parse_header(verb: Verb, id: u64, fields: [[u8]]) -> Report? {
  [service, instance, round, ..] = fields else return none
  replaces: Name? = match fields[3..] {
    [] => none
    [name] => try parse_name(name)
    else => return none
  }

  Report {
    verb,
    id,
    service: try parse_name(service),
    instance: try parse_name(instance),
    round: try parse_number(round),
    replaces,
    counts: Map(),
  }
}

// The operation comes last, so that its name can have spaces.
fn parse_count(line: [u8]) -> (Text, Count)? {
  [requests_field, errors_field, size_field, _, ..] = line.split(' ').list()[..] else return none
  requests = try Requests.of(try parse_number(requests_field))
  errors = try Requests.of(try parse_number(errors_field))
  trace_bytes = try TraceBytes.of(try parse_number(size_field))
  name_start = requests_field.size + errors_field.size + size_field.size + 3
  operation = try (try line.slice(name_start, line.size)).utf8()
  if errors > requests or not is_operation(operation) { return none }
  (operation, Count { requests, errors, trace_bytes })
}

pub fn parse(datagram: [u8]) -> Report fails Unreadable {
  lines = (datagram.strip_suffix("\n") else datagram).split('\n').list()
  header = (lines.first() else fail :not_a_report).split(' ').list()
  [verb_field, id_field, ..] = header[..] else fail :not_a_report
  verb = parse_verb(verb_field) else fail :not_a_report
  id = id_field.to_u64() else fail :not_a_report

  var report = parse_header(verb, id, header[2..]) else fail :bad_line(id, 1)
  for at in 1..lines.size {
    (operation, count) = parse_count(lines[at]) else fail :bad_line(id, at + 1)
    if report.counts.has(operation) { fail :bad_line(id, at + 1) }
    report.counts[operation] = count
  }

  report
}
