// Divides one round's budget among the teams, and each team's part among its operations.
import ./census { max_operations, max_total }
import ./shares { Bytes, Supply, Want, Weight, part_by_weight }

// Minimums come before guaranteed shares, but only up to `reserve`. Otherwise a team could take the
// whole budget by having enough operations.
pub data Budget { bytes: Supply, reserve: Supply } where reserve <= bytes

// No operation's minimum is more than this, or one with huge traces could take nearly everything.
pub fn Budget.max_minimum(self) -> Bytes {
  claim @bytes <= result * 10 < @bytes + 10

  @bytes.ceil_div(10)
}

// What an operation or a team asks for. `demand` is enough to record all of its requests.
pub data Need { minimum: Bytes, demand: Bytes, weight: Weight } where minimum <= demand

pub fn Need.capped(self, max_minimum: Bytes) -> Need {
  Need { ..self, minimum: min(@minimum, max_minimum) }
}

// The bounds keep a team's total within an Int.
pub data TeamNeeds { weight: Weight, operations: List<Need> }
  where operations.size <= max_operations and operations.all(need => need.demand <= max_total)

pub spec fn TeamNeeds.demand(self) -> Int { @operations.sum(need => need.demand) }

pub spec fn TeamNeeds.minimum(self) -> Int { @operations.sum(need => need.minimum) }

// True if each operation has its minimum, or its part of the team's bytes by weight if that's less.
pub spec fn shares_minimums_fairly(needs: [Need], allotted: [Supply]) -> Bool {
  total_weight = needs.sum(need => need.weight)
  allotted.size == needs.size and every at, need in needs {
    allotted[at] >= min(need.minimum, part_by_weight(allotted.sum(), need.weight, total_weight))
  }
}

// The bytes that a team can count on, if it can use them.
pub spec fn Budget.guaranteed_share(self, weight: Int, total_weight: Int) -> Int {
  part_by_weight(@bytes - @reserve, weight, total_weight)
}

// The bytes that a team can count on for its minimums, which may draw on the reserve too.
pub spec fn Budget.room_for_minimums(self, weight: Int, total_weight: Int) -> Int {
  part_by_weight(@reserve, weight, total_weight) + @guaranteed_share(weight, total_weight)
}

fn TeamNeeds.total(self) -> Need {
  claim result.minimum == @minimum() and result.demand == @demand() and result.weight == @weight

  Need {
    minimum: @operations.sum(need => need.minimum),
    demand: @operations.sum(need => need.demand),
    weight: @weight,
  }
}

fn minimums(needs: [Need]) -> List<Want> {
  needs.map(need => Want { bytes: need.minimum, weight: need.weight })
}

fn demands(needs: [Need]) -> List<Want> {
  needs.map(need => Want { bytes: need.demand, weight: need.weight })
}

// Pays minimums out of the reserve, and then the guaranteed shares. What's left goes first to any
// minimums that are still short, and then to the demands.
fn split_among_teams(budget: Budget, needs: [Need]) -> List<Supply> {
  spec total_weight = needs.sum(need => need.weight)
  claim result.size == needs.size
  claim result.sum() == min(budget.bytes, needs.sum(need => need.demand))
  claim every at, need in needs { result[at] <= need.demand }
  claim every at, need in needs {
    result[at] >= min(need.demand, budget.guaranteed_share(need.weight, total_weight))
  }

  claim every at, need in needs {
    result[at] >= min(need.minimum, budget.room_for_minimums(need.weight, total_weight))
  }

  claim if needs.sum(need => need.minimum) <= budget.reserve {
    every at, need in needs { result[at] >= need.minimum }
  }

  claim (every at, need in needs { result[at] >= need.minimum }) or every at, need in needs {
    result[at] <= need.minimum + budget.guaranteed_share(need.weight, total_weight)
  }

  reserved = shares.divide(budget.reserve, minimums(needs))
  guaranteed = shares.own_parts(budget.bytes - budget.reserve, demands(needs))
  secured = List.filled_by(needs.size, at => {
    Supply(min(reserved[at] + guaranteed[at], needs[at].demand))
  })

  with_minimums = shares.top_up(secured, minimums(needs), budget.bytes)
  shares.top_up(with_minimums, demands(needs), budget.bytes)
}

// A team's operations don't need protecting from each other's minimums, so those always come first.
fn split_among_operations(bytes: Supply, needs: [Need]) -> List<Supply> {
  claim result.size == needs.size
  claim result.sum() == min(bytes, needs.sum(need => need.demand))
  claim every at, need in needs { result[at] <= need.demand }
  claim if needs.sum(need => need.minimum) <= bytes {
    every at, need in needs { result[at] >= need.minimum }
  } else {
    every at, need in needs { result[at] <= need.minimum }
  }

  // When the minimums can't all be paid, large ones can't crowd out a small one.
  claim every at, need in needs {
    part = part_by_weight(bytes, need.weight, needs.sum(each => each.weight))
    result[at] >= min(need.minimum, part)
  }

  shares.top_up(shares.divide(bytes, minimums(needs)), demands(needs), bytes)
}

// Returns the bytes for each operation of each team.
pub fn allot(budget: Budget, teams: [TeamNeeds]) -> List<List<Supply>> {
  spec total_weight = teams.sum(team => team.weight)
  claim result.size == teams.size
  claim every t, team in teams { result[t].size == team.operations.size }

  // The budget is never exceeded, and none of it is left while an operation could use it.
  claim result.sum(row => row.sum()) == min(budget.bytes, teams.sum(team => team.demand()))

  // No operation is allotted more than it could use.
  claim every t, team in teams {
    every at, need in team.operations { result[t][at] <= need.demand }
  }

  // Whatever the other teams ask for, each gets its guaranteed share if it can use it.
  claim every t, team in teams {
    result[t].sum() >= min(team.demand(), budget.guaranteed_share(team.weight, total_weight))
  }

  // An operation gets its minimum if all the minimums fit in the reserve, or if its own team's fit
  // in that team's part of the reserve and its guaranteed share together.
  claim every t, team in teams {
    if teams.sum(each => each.minimum()) <= budget.reserve
        or team.minimum() <= budget.room_for_minimums(team.weight, total_weight) {
      every at, need in team.operations { result[t][at] >= need.minimum }
    }
  }

  // However little there is, an operation goes short only if all of its team's bytes went on
  // minimums, and those were all that the team could count on.
  claim every t, team in teams {
    (every at, need in team.operations { result[t][at] >= need.minimum })
      or (result[t].sum() >= budget.room_for_minimums(team.weight, total_weight)
        and every at, need in team.operations { result[t][at] <= need.minimum })
  }

  // Even then, it gets its part of its team's bytes by weight.
  claim every t, team in teams { shares_minimums_fairly(team.operations, result[t]) }

  // No operation goes short while any team has more than its minimums and its guaranteed share.
  claim every t, team in teams {
    (every at, need in team.operations { result[t][at] >= need.minimum })
      or every o, other in teams {
        result[o].sum() <= other.minimum() + budget.guaranteed_share(other.weight, total_weight)
      }
  }

  totals = teams.map(team => team.total())
  parts = split_among_teams(budget, totals)
  prove totals.sum(need => need.weight) == total_weight
  prove totals.sum(need => need.minimum) == teams.sum(team => team.minimum())
  prove totals.sum(need => need.demand) == teams.sum(team => team.demand())

  rows = List.filled_by(teams.size, t => split_among_operations(parts[t], teams[t].operations))

  prove every t in 0..teams.size { rows[t].sum() == parts[t] }
  prove every t, team in teams {
    if team.minimum() <= parts[t] {
      every at, need in team.operations { rows[t][at] >= need.minimum }
    }
  }

  rows
}
