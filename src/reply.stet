// Writes the replies. None begins with "report", so two servers can't keep each other talking.
import ./rounds { RoundTime }

fn time_fields(time: RoundTime) -> Text { "{time.round} {time.left_ms} {time.length_ms}" }

// Tells an instance which round it is.
pub fn clock(id: u64, time: RoundTime) -> Text { "clock {id} {time_fields(time)}\n" }

pub fn bad_line(id: u64, number: Int) -> Text { "error {id} bad-line {number}\n" }
