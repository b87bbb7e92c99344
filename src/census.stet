// Adds up one team's reports about one round, counting each instance once for each operation.
//
// Repeats are found line by line and not by a report's id, so it's safe to send a line again under
// another id, from another address, or packed with other lines.
import ./report { Count, TraceBytes }

// The quotas are for each team, so that one can't crowd out another.
pub const max_operations = 10_000

pub type LineQuota = Int where 1 <= it <= 2_000_000

// This is for one operation, and keeps the sum over a whole team within an Int.
pub const max_total = 100_000_000_000_000

pub type Total = Int where 0 <= it <= max_total

pub data Operation { service: Text, name: Text }

// `bytes` is what it would take to record every request.
pub data Traffic { requests: Total = 0, errors: Total = 0, bytes: Total = 0 }
  where errors <= requests <= bytes

// True if this is `before` with `count` added once.
pub spec fn Traffic.is_sum_of(self, before: Traffic, count: Count) -> Bool {
  @requests == before.requests + count.requests
    and @errors == before.errors + count.errors
    and @bytes == before.bytes + count.requests * count.trace_bytes
}

// `largest_trace` is the largest size that a counted line gave, even one with no requests.
// `instances` has each counted line's part of `traffic.bytes`.
pub data Tally {
  traffic: Traffic = Traffic {},
  largest_trace: TraceBytes = 1,
  instances: Map<Text, Total> = Map(),
}

pub type Census {
  pub readonly max_lines: LineQuota,
  pub readonly tallies: Map<Operation, Tally> = Map(),
  pub readonly lines: Size = 0,
}
  claim @tallies.size <= max_operations and @lines <= @max_lines
  claim @lines == @tallies.values().sum(tally => tally.instances.size)
  claim every _, tally in @tallies { tally.traffic.bytes == tally.instances.values().sum() }
  claim every _, tally in @tallies { tally.traffic.requests > 0 or tally.traffic.bytes == 0 }
  claim every method { @max_lines == old @max_lines }

// A team has a quota of lines and one of operations, and each operation has one of bytes.
pub type Quota = lines | operations | bytes

pub type Outcome = counted | repeat | over_quota(Quota)

pub fn Census.new(max_lines: LineQuota) -> Census {
  claim result.tallies.is_empty() and result.max_lines == max_lines

  Census { max_lines }
}

pub fn Census.has(self, operation: Operation, instance: Str) -> Bool {
  @tallies.get(operation) is some(tally) and tally.instances.has(instance)
}

// A counted line, by its position in `tallies` and then in that tally's `instances`.
pub data LineId { tally: Size, instance: Size }

pub fn Census.find(self, operation: Operation, instance: Str) -> LineId? {
  claim (result is not none) == @has(operation, instance)
  claim if result is some(line) {
    line.tally < @tallies.size
      and @tallies.key_at(line.tally) == operation
      and line.instance < @tallies.value_at(line.tally).instances.size
      and @tallies.value_at(line.tally).instances.key_at(line.instance) == instance
  }

  tally = try @tallies.position(operation)
  LineId { tally, instance: try @tallies.value_at(tally).instances.position(instance) }
}

pub fn Census.traffic(self, operation: Operation) -> Traffic {
  @tallies.get(operation)?.traffic else Traffic {}
}

// What it would take to record all of an instance's counted line, or none if it has no such line.
pub spec fn Census.line_bytes(self, operation: Operation, instance: Str) -> Total? {
  (try @tallies.get(operation)).instances.get(instance)
}

pub spec fn Census.largest_trace(self, operation: Operation) -> Int {
  @tallies.get(operation)?.largest_trace else 0
}

// The first of the quotas in README.md that a new line would go over. Nothing else keeps one out.
pub spec fn Census.quota_against(self, operation: Operation, count: Count) -> Quota? {
  if @tallies.values().sum(tally => tally.instances.size) >= @max_lines { return :lines }
  if @tallies.size >= 10_000 and not @tallies.has(operation) { return :operations }
  bytes = @traffic(operation).bytes + count.requests * count.trace_bytes
  if bytes > 100_000_000_000_000 { :bytes } else { none }
}

pub spec fn Census.has_room(self, operation: Operation, count: Count) -> Bool {
  @quota_against(operation, count) is none
}

fn Census.full_quota(self, operation: Operation, count: Count) -> Quota? {
  claim result == @quota_against(operation, count)

  if @lines >= @max_lines { return :lines }
  if @tallies.size >= max_operations and not @tallies.has(operation) { return :operations }
  if count.requests * count.trace_bytes > max_total - @traffic(operation).bytes { return :bytes }
  none
}

// True if both have the same traffic and sizes for the operation, from the same instances.
pub spec fn Census.agrees_on(self, operation: Operation, other: Census) -> Bool {
  identical(@tallies.get(operation), other.tallies.get(operation))
}

// True if the operation has just this one line more than it had `before`.
pub spec fn Census.adds_line(
  self,
  before: Census,
  operation: Operation,
  instance: Str,
  count: Count,
) -> Bool {
  @traffic(operation).is_sum_of(before.traffic(operation), count)
    and @largest_trace(operation) == max(before.largest_trace(operation), count.trace_bytes)
    and @has(operation, instance)
    and @line_bytes(operation, instance) is some(bytes)
    and bytes == count.requests * count.trace_bytes
    and every other: Text {
      other == instance or @line_bytes(operation, other) == before.line_bytes(operation, other)
    }
}

pub fn Census.add(edit self, operation: Operation, instance: Str, count: Count) -> Outcome {
  // An instance is counted the first time, if there's room, and after that nothing changes.
  claim (result is :repeat) == (old self).has(operation, instance)
  claim if result is :over_quota(quota) { quota == (old self).quota_against(operation, count) }
  claim if result is not :counted { identical(self, old self) }
  claim if result is :counted { @adds_line(old self, operation, instance, count) }

  // No other operation changes.
  claim every other: Operation { other == operation or @agrees_on(other, old self) }

  // A line that had no room still has none.
  claim every other: Operation {
    every line: Count {
      if @has_room(other, line) { (old self).has_room(other, line) }
    }
  }

  if @has(operation, instance) { return :repeat }
  if @full_quota(operation, count) is some(quota) { return :over_quota(quota) }

  bytes = count.requests * count.trace_bytes
  edit tally = @tallies.get_or_insert(operation, Tally {})
  tally.instances[instance] = bytes
  tally.largest_trace = max(tally.largest_trace, count.trace_bytes)
  tally.traffic = Traffic {
    requests: tally.traffic.requests + count.requests,
    errors: tally.traffic.errors + count.errors,
    bytes: tally.traffic.bytes + bytes,
  }

  @lines += 1
  :counted
}
