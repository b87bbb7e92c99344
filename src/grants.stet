// Turns a plan's bytes into sampling rates.
import ./census { Operation }
import ./plan { Budget, TeamNeeds, shares_minimums_fairly }
import ./shares { Bytes, Supply }

// A rate is in billionths.
pub const full_rate = 1_000_000_000

pub type Rate = Int where 0 <= it <= full_rate

pub data Grant { bytes: Supply, demand: Bytes, rate: Rate }

// Recording the whole demand at this rate takes no more than the bytes, and they can all be used.
pub spec fn Grant.is_honest(self) -> Bool {
  @rate * @demand <= @bytes * full_rate and @bytes <= @demand
}

// No higher rate would fit in the bytes.
pub spec fn Grant.is_used_up(self) -> Bool {
  @demand == 0 or (@rate + 1) * @demand > @bytes * full_rate
}

// One team's needs, with the operation that each belongs to.
pub data Application { needs: TeamNeeds, operations: List<Operation> }
  where operations.size == needs.operations.size

pub spec fn Application.has_no_repeats(self) -> Bool {
  every at, operation in @operations { not @operations[..at].has(operation) }
}

// True if no operation is asked for twice, by one team or by two.
pub spec fn are_separate(applications: [Application]) -> Bool {
  every team, application in applications {
    application.has_no_repeats() and every earlier in 0..team {
      every operation in application.operations {
        not applications[earlier].operations.has(operation)
      }
    }
  }
}

// One round's plan. Every rate in a reply comes from here. Only proofs have `applications`, which
// it was made from.
pub type Grants {
  pub readonly budget: Budget,
  pub readonly by_operation: Map<Operation, Grant>,
  pub readonly applications: ProofOnly<List<Application>>,
}
  claim @by_operation.values().sum(grant => grant.bytes) <= @budget.bytes
  claim every _, grant in @by_operation { grant.is_honest() and grant.is_used_up() }
  // If every operation recorded its whole demand at its rate, that would fit in the budget too.
  claim @by_operation.values().sum(grant => grant.rate * grant.demand) <= @budget.bytes * full_rate
  // It has just the operations that were asked for, each with its own demand.
  claim every operation, _ in @by_operation {
    any application in @applications { application.operations.has(operation) }
  }
  claim every application in @applications {
    every at, operation in application.operations {
      @by_operation.get(operation) is some(grant)
        and grant.demand == application.needs.operations[at].demand
    }
  }
  claim @by_operation.values().sum(grant => grant.bytes)
    == @applications.sum(application => @bytes_for(application).sum())
  // Nothing is left over while an operation could use it.
  claim @by_operation.values().sum(grant => grant.bytes) == @budget.bytes
    or every _, grant in @by_operation { grant.bytes == grant.demand }
  // Whatever the other teams ask for, each gets its guaranteed share if it can use it.
  claim every application in @applications {
    guaranteed = @budget.guaranteed_share(application.needs.weight, @total_weight())
    @bytes_for(application).sum() >= min(application.needs.demand(), guaranteed)
  }
  // An operation's minimum is cut only as rule 5 in NOTES.md allows.
  claim every application in @applications {
    needs = application.needs
    bytes = @bytes_for(application)
    room = @budget.room_for_minimums(needs.weight, @total_weight())
    (every at, need in needs.operations { bytes[at] >= need.minimum })
      or (@applications.sum(each => each.needs.minimum()) > @budget.reserve
        and needs.minimum() > room
        and bytes.sum() >= room
        and every at, need in needs.operations { bytes[at] <= need.minimum })
  }
  // One whose minimum is cut still has its part of its team's bytes by weight.
  claim every application in @applications {
    shares_minimums_fairly(application.needs.operations, @bytes_for(application))
  }
  // No minimum is cut while a team borrows bytes for anything but minimums.
  claim every application in @applications {
    bytes = @bytes_for(application)
    (every at, need in application.needs.operations { bytes[at] >= need.minimum })
      or every other in @applications {
        guaranteed = @budget.guaranteed_share(other.needs.weight, @total_weight())
        @bytes_for(other).sum() <= other.needs.minimum() + guaranteed
      }
  }

pub spec fn Grants.total_weight(self) -> Int { @applications.sum(each => each.needs.weight) }

// The bytes that each of a team's operations was given.
pub spec fn Grants.bytes_for(self, application: Application) -> [Supply] {
  application.operations.map(operation => @by_operation.get(operation)?.bytes else 0)
}

fn grant_for(bytes: Supply, demand: Bytes) -> Grant {
  require bytes <= demand
  claim result.bytes == bytes and result.demand == demand and result.is_honest()
  claim result.is_used_up()

  if demand == 0 { return Grant { bytes, demand, rate: 0 } }
  rate = full_rate.mul_div(bytes, demand, :floor) else never
  Grant { bytes, demand, rate }
}

// True if the team's first `count` operations have their bytes from `row`.
spec fn has_row(
  by_operation: Map<Operation, Grant>,
  application: Application,
  row: [Supply],
  count: Int,
) -> Bool {
  count <= application.operations.size and count <= row.size and every at in 0..count {
    by_operation.get(application.operations[at]) is some(grant)
      and grant.bytes == row[at]
      and grant.demand == application.needs.operations[at].demand
  }
}

pub fn Grants.new(budget: Budget, applications: [Application]) -> Grants {
  proved require are_separate(applications)
  claim result.budget == budget and result.applications == applications

  teams = applications.map(application => copy application.needs)
  rows = plan.allot(budget, teams)
  var by_operation = Map<Operation, Grant>()
  for team, application in applications {
    invariant by_operation.values().sum(grant => grant.bytes) == rows[..team].sum(row => row.sum())
    invariant by_operation.values().sum(grant => grant.demand)
      == teams[..team].sum(each => each.demand())
    invariant every _, grant in by_operation { grant.is_honest() and grant.is_used_up() }
    invariant every key: Operation {
      if by_operation.has(key) {
        any t in 0..team { applications[t].operations.has(key) }
      }
    }

    invariant every t in 0..team {
      has_row(by_operation, applications[t], rows[t], rows[t].size)
    }

    for at, operation in application.operations {
      invariant by_operation.values().sum(grant => grant.bytes)
        == rows[..team].sum(row => row.sum()) + rows[team][..at].sum()
      invariant by_operation.values().sum(grant => grant.demand)
        == teams[..team].sum(each => each.demand())
          + application.needs.operations[..at].sum(need => need.demand)
      invariant every _, grant in by_operation { grant.is_honest() and grant.is_used_up() }
      invariant every key: Operation {
        if by_operation.has(key) {
          application.operations[..at].has(key)
            or any t in 0..team { applications[t].operations.has(key) }
        }
      }

      invariant every t in 0..team {
        has_row(by_operation, applications[t], rows[t], rows[t].size)
      }

      invariant has_row(by_operation, application, rows[team], at)

      prove not by_operation.has(operation)
      by_operation[operation] = grant_for(rows[team][at], application.needs.operations[at].demand)
    }
  }

  prove teams.sum(each => each.weight) == applications.sum(each => each.needs.weight)
  prove teams.sum(each => each.minimum()) == applications.sum(each => each.needs.minimum())
  prove every t, application in applications {
    application.operations.map(operation => by_operation.get(operation)?.bytes else 0) == rows[t]
  }

  Grants { budget, by_operation, applications: proof_only(applications) }
}

// An operation that isn't in the plan has no bytes, so it records nothing.
pub fn Grants.rate(self, operation: Operation) -> Rate {
  claim if @by_operation.get(operation) is some(grant) { result == grant.rate } else { result == 0 }

  @by_operation.get(operation)?.rate else 0
}

pub fn Grants.allotted(self, operation: Operation) -> Supply {
  claim if @by_operation.get(operation) is some(grant) {
    result == grant.bytes
  } else {
    result == 0
  }

  @by_operation.get(operation)?.bytes else 0
}

// What's left of the budget once every team has its bytes.
pub spec fn Grants.spare_bytes(self) -> Int {
  @budget.bytes - @applications.sum(application => @bytes_for(application).sum())
}

pub fn Grants.unallotted(self) -> Supply {
  claim result == @spare_bytes()

  @budget.bytes - @by_operation.values().sum(grant => grant.bytes)
}
