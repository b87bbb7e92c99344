// Writes the replies. None begins as a request does, so two servers can't keep each other talking.
part reply_rates, reply_limits

import ./crowding
import ./grants { Rate, full_rate }
import ./rounds { RoundTime }
import ./sampler { OperationLimit, OperationRate }
import ./shares { Bytes }

// A datagram of this size crosses any ordinary network in one piece.
pub const max_size = 1200

fn time_fields(time: RoundTime) -> Text { "{time.round} {time.left_ms} {time.length_ms}" }

// Tells an instance which round it is.
pub fn clock(id: u64, time: RoundTime) -> Text { "clock {id} {time_fields(time)}\n" }

pub fn bad_line(id: u64, number: Int) -> Text { "error {id} bad-line {number}\n" }

pub fn unknown_service(id: u64) -> Text { "error {id} unknown-service\n" }

// No rate's text is longer than one with all nine places.
const max_rate_size = "0.123456789".size

// Writes a rate exactly, as a decimal from 0 to 1.
fn rate_text(rate: Rate) -> Text {
  claim never panics
  claim terminates
  claim match rate {
    0 => result == "0"
    1_000_000_000 => result == "1"
    else => result.bytes + repeated_byte('0', 11 - result.size) == "0.".bytes + zero_padded(rate, 9)
  }

  if rate == 0 { return "0" }
  if rate == full_rate { return "1" }
  var digits = rate.zero_pad(9)
  while digits.ends_with("0") {
    invariant digits.size <= 9
      and digits.bytes + repeated_byte('0', 9 - digits.size) == zero_padded(rate, 9)

    _ = digits.pop()
  }

  "0.{digits}"
}
