// Turns a plan's bytes into sampling rates.
import ./census { Operation }
import ./plan { Budget, TeamNeeds }
import ./shares { Bytes, Supply }

// A rate is in billionths.
pub const full_rate = 1_000_000_000

pub type Rate = Int where 0 <= it <= full_rate

pub data Grant { bytes: Supply, demand: Bytes, rate: Rate }

// Recording the whole demand at this rate takes no more than the bytes, and they can all be used.
pub spec fn Grant.is_honest(self) -> Bool {
  @rate * @demand <= @bytes * full_rate and @bytes <= @demand
}

// One team's needs, with the operation that each belongs to.
pub data Application { needs: TeamNeeds, operations: List<Operation> }
  where operations.size == needs.operations.size

pub spec fn Application.has_no_repeats(self) -> Bool {
  every at, operation in @operations { not @operations[..at].has(operation) }
}

// One round's plan. Every rate in a reply comes from here.
pub type Grants { pub readonly budget: Budget, pub readonly by_operation: Map<Operation, Grant> }
  claim @by_operation.values().sum(grant => grant.bytes) <= @budget.bytes
  claim every _, grant in @by_operation { grant.is_honest() }

fn grant_for(bytes: Supply, demand: Bytes) -> Grant {
  require bytes <= demand
  claim result.bytes == bytes and result.demand == demand and result.is_honest()
  claim if demand > 0 { (result.rate + 1) * demand > bytes * full_rate }

  if demand == 0 { return Grant { bytes, demand, rate: 0 } }
  rate = full_rate.mul_div(bytes, demand, :floor) else never
  Grant { bytes, demand, rate }
}

pub fn Grants.new(budget: Budget, applications: [Application]) -> Grants {
  claim result.budget == budget

  rows = plan.allot(budget, applications.map(application => copy application.needs))
  var by_operation = Map<Operation, Grant>()
  for team, application in applications {
    invariant by_operation.values().sum(grant => grant.bytes) <= rows[..team].sum(row => row.sum())
    invariant every _, grant in by_operation { grant.is_honest() }

    for at, operation in application.operations {
      invariant by_operation.values().sum(grant => grant.bytes)
        <= rows[..team].sum(row => row.sum()) + rows[team][..at].sum()

      by_operation[operation] = grant_for(rows[team][at], application.needs.operations[at].demand)
    }
  }

  Grants { budget, by_operation }
}

// An operation that isn't in the plan has no bytes, so it records nothing.
pub fn Grants.rate(self, operation: Operation) -> Rate {
  claim if @by_operation.get(operation) is some(grant) { result == grant.rate } else { result == 0 }

  @by_operation.get(operation)?.rate else 0
}
