// Time is cut into numbered rounds of one length. Instances count their requests by the round, and
// each round has one set of rates.

pub type RoundSeconds = Int where 1 <= it <= 600

// Round numbers are far from overflowing, which the upper bound tells the compiler.
pub type Round = Int where 0 <= it <= 1 << 60

// A moment as instances are told it: the current round, and how much of it is left.
pub data RoundTime { round: Round, left_ms: Int, length_ms: Int }

// Rounds are numbered from 1970, so that a restarted server carries on with the same ones.
pub fn round_time(since_1970: Duration, seconds: RoundSeconds) -> RoundTime {
  require since_1970 >= 0s
  claim result.length_ms == seconds * 1000 and 0 < result.left_ms <= result.length_ms
  claim since_1970.ms() + result.left_ms == (result.round + 1) * result.length_ms

  length_ms = seconds * 1000
  now_ms = since_1970.ms()
  RoundTime { round: now_ms / length_ms, left_ms: length_ms - now_ms % length_ms, length_ms }
}

expect round_time(29_999ms, 10) == RoundTime { round: 2, left_ms: 1, length_ms: 10_000 }
expect round_time(30s, 10) == RoundTime { round: 3, left_ms: 10_000, length_ms: 10_000 }
