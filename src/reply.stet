// Writes the replies. None begins as a request does, so two servers can't keep each other talking.
import ./crowding
import ./grants { Rate, full_rate }
import ./rounds { RoundTime }
import ./sampler { OperationLimit, OperationRate }
import ./shares { Bytes }

// A datagram of this size crosses any ordinary network in one piece.
pub const max_size = 1200

fn time_fields(time: RoundTime) -> Text { "{time.round} {time.left_ms} {time.length_ms}" }

// Tells an instance which round it is.
pub fn clock(id: u64, time: RoundTime) -> Text { "clock {id} {time_fields(time)}\n" }

pub fn bad_line(id: u64, number: Int) -> Text { "error {id} bad-line {number}\n" }

pub fn unknown_service(id: u64) -> Text { "error {id} unknown-service\n" }

// No rate's text is longer than one with all nine places.
const max_rate_size = "0.123456789".size

// Writes a rate exactly, as a decimal from 0 to 1.
fn rate_text(rate: Rate) -> Text {
  claim never panics
  claim terminates
  claim match rate {
    0 => result == "0"
    1_000_000_000 => result == "1"
    else => result.bytes + repeated_byte('0', 11 - result.size) == "0.".bytes + zero_padded(rate, 9)
  }

  if rate == 0 { return "0" }
  if rate == full_rate { return "1" }
  var digits = rate.zero_pad(9)
  while digits.ends_with("0") {
    invariant digits.size <= 9
      and digits.bytes + repeated_byte('0', 9 - digits.size) == zero_padded(rate, 9)

    _ = digits.pop()
  }

  "0.{digits}"
}

fn rate_line(entry: OperationRate) -> Text { "{rate_text(entry.rate)} {entry.name}\n" }

// Works out the size of `rate_line` without writing it.
fn measure(entry: OperationRate) -> crowding.Line {
  rate_size = rate_text(entry.rate).size
  size = rate_size + " ".size + entry.name.size + "\n".size
  crowding.Line { rate: entry.rate, size, size_as_default: rate_size }
}

// `lines` is the text of `listed`. `default` is for the others, and is none if there aren't any.
data Listing { listed: List<OperationRate> = [], lines: Text = "", default: Rate? = none }

// The listed rates are exact. The default is one of the rates, and no higher than any left out.
spec fn Listing.covers(self, entries: [OperationRate]) -> Bool {
  @lines == @listed.flat_map(entry => "{rate_text(entry.rate)} {entry.name}\n".bytes)
    and (every entry in @listed { entries.has(entry) })
    and (every entry in entries {
      @listed.has(entry) or (@default is some(rate) and rate <= entry.rate)
    })
    and if @default is some(rate) {
      any entry in entries { entry.rate == rate }
    }
}

// Writes the lines that `crowding` chooses. `room` is for them and the default, so it has to be
// enough for any default alone.
//
// The choice is only tested, so each line's room is checked again here. That should never refuse a
// line, but it's what lets the reply's size be proved, whatever is chosen.
fn fit(entries: [OperationRate], room: Size) -> Listing {
  proved require room >= max_rate_size
  claim result.lines.size + rate_text(result.default else 0).size <= room
  claim result.covers(entries)

  rising = entries.sorted_by(entry => entry.rate)
  is_chosen = crowding.choose(rising.map(entry => measure(entry)), room)
  var listing = Listing {}
  for at, entry in rising {
    invariant every done in rising[..at] {
      listing.listed.has(done) or (listing.default is some(rate) and rate <= done.rate)
    }

    invariant if listing.default is some(rate) and at < rising.size { rate <= rising[at].rate }
    invariant listing.lines.size + rate_text(listing.default else rising.get(at)?.rate else 0).size
      <= room

    // The first operation that's left out gives the default, and until then it could be the next.
    line = rate_line(entry)
    default = listing.default else rising.get(at + 1)?.rate else 0
    if is_chosen[at] and line.size + rate_text(default).size <= room - listing.lines.size {
      listing.listed.push(entry)
      listing.lines.add(line)
    } else {
      listing.default = listing.default else entry.rate
    }
  }

  listing
}

// Tells an instance its rates for the round after this one.
pub fn rates(id: u64, time: RoundTime, entries: [OperationRate]) -> Text {
  claim result.size <= max_size
  claim any listing: Listing {
    header = "rates {id} {time.round} {time.left_ms} {time.length_ms}"
    listing.covers(entries)
      and result == "{header} {rate_text(listing.default else 0)}\n{listing.lines}"
  }

  header = "rates {id} {time_fields(time)}"
  around_default = " \n".size  // A space comes before the default, and a newline after it.
  listing = fit(entries, max_size - header.size - around_default)
  "{header} {rate_text(listing.default else 0)}\n{listing.lines}"
}

fn limit_line(entry: OperationLimit) -> Text {
  "{rate_text(entry.rate)} {entry.limit} {entry.name}\n"
}

// True if these are the lowest rate and the lowest limit, which may be those of different
// operations.
spec fn are_defaults(rate: Rate, limit: Bytes, left_out: [OperationLimit]) -> Bool {
  if left_out.is_empty() { return rate == 0 and limit == 0 }
  (every entry in left_out { rate <= entry.rate and limit <= entry.limit })
    and (any entry in left_out { entry.rate == rate })
    and any entry in left_out { entry.limit == limit }
}

fn defaults_for(left_out: [OperationLimit]) -> (Rate, Bytes) {
  claim are_defaults(result.0, result.1, left_out)

  rate = left_out.min_by(entry => entry.rate)?.rate else 0
  limit = left_out.min_by(entry => entry.limit)?.limit else 0
  (rate, limit)
}

// True if `text` lists the first `count` entries exactly, and has the defaults for the others.
spec fn lists_first(text: Str, header: Str, entries: [OperationLimit], count: Int) -> Bool {
  0 <= count <= entries.size and any rate: Rate {
    any limit: Bytes {
      are_defaults(rate, limit, entries[count..])
        and text == "{header} {rate_text(rate)} {limit}\n".bytes + as_lines(entries[..count])
    }
  }
}

spec fn as_lines(entries: [OperationLimit]) -> [u8] {
  entries.flat_map(entry => "{rate_text(entry.rate)} {entry.limit} {entry.name}\n".bytes)
}

spec fn tells_limits(text: Str, header: Str, entries: [OperationLimit]) -> Bool {
  any count: Size { lists_first(text, header, entries, count) }
}

fn limit_lines(entries: [OperationLimit]) -> Text {
  claim result == as_lines(entries)

  var lines = ""
  for entry in entries { lines.add(limit_line(entry)) }
  lines
}

fn limits_text(header: Str, entries: [OperationLimit], count: Size) -> Text {
  require count <= entries.size
  claim lists_first(result, header, entries, count)

  (rate, limit) = defaults_for(entries[count..])
  "{header} {rate_text(rate)} {limit}\n{limit_lines(entries[..count])}"
}

fn largest_first(entries: [OperationLimit]) -> List<OperationLimit> {
  claim is_permutation(result, entries)
  claim every at in 1..result.size { result[at - 1].limit >= result[at].limit }

  entries.sorted_by(entry => -entry.limit)
}

// How many lines from the start fit in `room`.
fn lines_within(entries: [OperationLimit], room: Int) -> Size {
  claim result <= entries.size

  var left = room
  for at, entry in entries {
    size = limit_line(entry).size
    if size > left { return at }
    left -= size
  }

  entries.size
}

// Tells an instance its rates and byte limits for the round after this one.
pub fn limits(id: u64, time: RoundTime, entries: [OperationLimit], request_size: Size) -> Text {
  claim result.size <= max_size
  claim tells_limits(
    result,
    "limits {id} {time.round} {time.left_ms} {time.length_ms}",
    largest_first(entries),
  )

  header = "limits {id} {time_fields(time)}"
  falling = largest_first(entries)
  room = min(max_size, 3 * request_size)

  // The defaults' size depends on what's left out, so lines are dropped until those fit too.
  for count in reverse 1..=lines_within(falling, room - header.size) {
    text = limits_text(header, falling, count)
    if text.size <= room { return text }
  }

  limits_text(header, falling, 0)
}
