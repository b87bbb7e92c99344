// Divides a round's bytes among the lines that its plan was made from.
//
// A limit is worked out afresh from the plan and the closed census, which don't change during a
// round. So asking again gives the same limit.
import ./census { Tally, Total }
import ./shares { Bytes, Supply, part_by_weight }
import ./team { Team }

// The `bytes` that a plan left unallotted, and the total weight of the teams that divide them.
pub data Headroom { bytes: Supply, total_weight: Int }

// A team with no counted line has nobody to give headroom to.
pub spec fn headroom_weight(team: Team) -> Int {
  if team.closed.lines == 0 { 0 } else { team.weight }
}

pub fn Headroom.new(bytes: Supply, teams: [Team]) -> Headroom {
  claim result.bytes == bytes and result.total_weight == teams.sum(team => headroom_weight(team))

  total_weight = teams.sum(team => if team.closed.lines > 0 { Int(team.weight) } else { 0 })
  Headroom { bytes, total_weight }
}

fn Headroom.per_line(self, team: Team) -> Supply {
  proved require team.closed.lines > 0 and team.weight <= @total_weight
  claim result == @bytes * team.weight / @total_weight / team.closed.lines

  @bytes * team.weight / @total_weight / team.closed.lines
}

// One line's part of the bytes that its operation was `allotted`.
pub spec fn part_of(allotted: Int, line_bytes: Int, tally: Tally) -> Int {
  if tally.traffic.bytes == 0 {
    part_by_weight(allotted, 1, tally.instances.size)
  } else {
    part_by_weight(allotted, line_bytes, tally.traffic.bytes)
  }
}

fn line_part(allotted: Supply, line_bytes: Total, tally: Tally) -> Supply {
  proved require tally.instances.size > 0 and line_bytes <= tally.traffic.bytes
  claim result == part_of(allotted, line_bytes, tally)

  if tally.traffic.bytes == 0 { return allotted / tally.instances.size }
  allotted.mul_div(line_bytes, tally.traffic.bytes, :floor) else never
}

// The limit of the line at `position` in one of a team's tallies, whose operation the plan
// `allotted` some bytes.
pub fn limit_for(
  team: Team,
  tally: Tally,
  position: Size,
  allotted: Supply,
  headroom: Headroom,
) -> Bytes {
  proved require team.closed.lines > 0 and team.weight <= headroom.total_weight
  proved require position < tally.instances.size
  proved require tally.traffic.bytes == tally.instances.values().sum()

  line_part(allotted, tally.instances.value_at(position), tally) + headroom.per_line(team)
}
