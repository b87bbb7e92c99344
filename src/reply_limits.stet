// Writes a `limits` reply. The largest limits go first, and a crowded one lists as many as fit.
part of reply

fn limit_line(entry: OperationLimit) -> Text {
  "{rate_text(entry.rate)} {entry.limit} {entry.name}\n"
}

// True if these are the lowest rate and the lowest limit, which may be those of different
// operations.
spec fn are_defaults(rate: Rate, limit: Bytes, left_out: [OperationLimit]) -> Bool {
  if left_out.is_empty() { return rate == 0 and limit == 0 }
  (every entry in left_out { rate <= entry.rate and limit <= entry.limit })
    and (any entry in left_out { entry.rate == rate })
    and any entry in left_out { entry.limit == limit }
}

fn defaults_for(left_out: [OperationLimit]) -> (Rate, Bytes) {
  claim are_defaults(result.0, result.1, left_out)

  rate = left_out.min_by(entry => entry.rate)?.rate else 0
  limit = left_out.min_by(entry => entry.limit)?.limit else 0
  (rate, limit)
}

// True if `text` lists the first `count` entries exactly, and has the defaults for the others.
spec fn lists_first(text: Str, header: Str, entries: [OperationLimit], count: Int) -> Bool {
  0 <= count <= entries.size and any rate: Rate {
    any limit: Bytes {
      are_defaults(rate, limit, entries[count..])
        and text == "{header} {rate_text(rate)} {limit}\n".bytes + as_lines(entries[..count])
    }
  }
}

spec fn as_lines(entries: [OperationLimit]) -> [u8] {
  entries.flat_map(entry => "{rate_text(entry.rate)} {entry.limit} {entry.name}\n".bytes)
}

spec fn tells_limits(text: Str, header: Str, entries: [OperationLimit]) -> Bool {
  any count: Size { lists_first(text, header, entries, count) }
}

fn limit_lines(entries: [OperationLimit]) -> Text {
  claim result == as_lines(entries)

  var lines = ""
  for entry in entries { lines.add(limit_line(entry)) }
  lines
}

fn limits_text(header: Str, entries: [OperationLimit], count: Size) -> Text {
  require count <= entries.size
  claim lists_first(result, header, entries, count)

  (rate, limit) = defaults_for(entries[count..])
  "{header} {rate_text(rate)} {limit}\n{limit_lines(entries[..count])}"
}

fn largest_first(entries: [OperationLimit]) -> List<OperationLimit> {
  claim is_permutation(result, entries)
  claim every at in 1..result.size { result[at - 1].limit >= result[at].limit }

  entries.sorted_by(entry => -entry.limit)
}

// How many lines from the start fit in `room`.
fn lines_within(entries: [OperationLimit], room: Int) -> Size {
  claim result <= entries.size

  var left = room
  for at, entry in entries {
    size = limit_line(entry).size
    if size > left { return at }
    left -= size
  }

  entries.size
}

// Tells an instance its rates and byte limits for the round after this one.
pub fn limits(id: u64, time: RoundTime, entries: [OperationLimit], request_size: Size) -> Text {
  claim result.size <= max_size
  claim tells_limits(
    result,
    "limits {id} {time.round} {time.left_ms} {time.length_ms}",
    largest_first(entries),
  )

  header = "limits {id} {time_fields(time)}"
  falling = largest_first(entries)
  room = min(max_size, 3 * request_size)

  // The defaults' size depends on what's left out, so lines are dropped until those fit too.
  for count in reverse 1..=lines_within(falling, room - header.size) {
    text = limits_text(header, falling, count)
    if text.size <= room { return text }
  }

  limits_text(header, falling, 0)
}
