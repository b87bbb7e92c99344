// Adds up one team's reports about one round, counting each instance once for each operation.
//
// Repeats are found line by line and not by a report's id, so it's safe to send a line again under
// another id, from another address, or packed with other lines.
import ./report { Count }

// The quotas are for each team, so that one can't crowd out another.
pub const max_operations = 10_000
pub const max_lines = 250_000

// This is for one operation, and keeps the sum over a whole team within an Int.
pub const max_total = 100_000_000_000_000

pub type Total = Int where 0 <= it <= max_total

pub data Operation { service: Text, name: Text }

// `bytes` is what it would take to record every request.
pub data Traffic { requests: Total = 0, errors: Total = 0, bytes: Total = 0 }
  where errors <= requests <= bytes

pub data Tally { traffic: Traffic = Traffic {}, instances: Set<Text> = Set() }

pub type Census { pub readonly tallies: Map<Operation, Tally> = Map(), lines: Size = 0 }
  claim @tallies.size <= max_operations and @lines <= max_lines
  claim @lines == @tallies.values().sum(tally => tally.instances.size)

pub type Outcome = counted | repeat | over_quota

pub fn Census.new() -> Census { Census {} }

pub fn Census.has(self, operation: Operation, instance: Str) -> Bool {
  @tallies.get(operation) is some(tally) and tally.instances.has(instance)
}

pub fn Census.traffic(self, operation: Operation) -> Traffic {
  @tallies.get(operation)?.traffic else Traffic {}
}

fn Census.has_room(self, operation: Operation, count: Count) -> Bool {
  @lines < max_lines
    and (@tallies.size < max_operations or @tallies.has(operation))
    and count.requests * count.trace_bytes <= max_total - @traffic(operation).bytes
}

pub fn Census.add(edit self, operation: Operation, instance: Str, count: Count) -> Outcome {
  // An instance is counted the first time, if there's room, and after that nothing changes.
  claim (result is :repeat) == (old self).has(operation, instance)
  claim if result is :over_quota { not (old self).has_room(operation, count) }
  claim if result is not :counted { identical(self, old self) }
  claim if result is :counted {
    before = (old self).traffic(operation)
    after = @traffic(operation)
    @has(operation, instance)
      and after.requests == before.requests + count.requests
      and after.errors == before.errors + count.errors
      and after.bytes == before.bytes + count.requests * count.trace_bytes
  }

  // Nobody who was counted is forgotten, and no other operation's traffic changes.
  claim every other: Operation {
    every name: Text {
      if (old self).has(other, name) { @has(other, name) }
    }
  }

  claim every other: Operation {
    other == operation or @traffic(other) == (old self).traffic(other)
  }

  if @has(operation, instance) { return :repeat }
  if not @has_room(operation, count) { return :over_quota }

  edit tally = @tallies.get_or_insert(operation, Tally {})
  tally.instances.add(instance)
  tally.traffic = Traffic {
    requests: tally.traffic.requests + count.requests,
    errors: tally.traffic.errors + count.errors,
    bytes: tally.traffic.bytes + count.requests * count.trace_bytes,
  }

  @lines += 1
  :counted
}
