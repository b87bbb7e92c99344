// Finds the service that filled a quota, so that the log can point at it.
import ./census { Census, Operation, Quota, Tally }
import ./report { Name }

// The quota that was full. One that a team's services share has the service with the most of it.
pub type Overflow = lines(Name) | operations(Name) | bytes

spec fn total_for(
  service: Str,
  tallies: [MapEntry<Operation, Tally>],
  amount: fn(Tally) -> Size,
) -> Int {
  tallies.sum(entry => if entry.key.service == service { amount(entry.value) } else { 0 })
}

// True if no service has more than `service`, and none before it has as much.
spec fn has_most(
  service: Str,
  census: Census,
  services: [Name],
  amount: fn(Tally) -> Size,
) -> Bool {
  most = total_for(service, census.tallies.entry_list(), amount)
  any at, name in services {
    name == service and every other_at, other in services {
      total = total_for(other, census.tallies.entry_list(), amount)
      if other_at < at { total < most } else { total <= most }
    }
  }
}

fn service_with_most(census: Census, services: [Name], amount: fn(Tally) -> Size) -> Name {
  proved require not services.is_empty()
  claim has_most(result, census, services, amount)

  var totals = Map<Text, i128>()
  for at in 0..census.tallies.size {
    invariant every _, total in totals { 0 <= total <= at * (1 << 56) }
    invariant every service: Text {
      (totals.get(service) else 0) == total_for(service, census.tallies.entry_list()[..at], amount)
    }

    totals.get_or_insert(census.tallies.key_at(at).service, 0) += amount(
      census.tallies.value_at(at)
    )
  }

  services.max_by(service => totals.get(service) else 0) else never
}

// This reads the whole census, so it's too slow to call for each refused line of a flood.
pub fn overflow_of(census: Census, quota: Quota, services: [Name]) -> Overflow {
  proved require not services.is_empty()
  claim match result {
    :lines(service) =>
      quota is :lines and has_most(service, census, services, tally => tally.instances.size)
    :operations(service) => quota is :operations and has_most(service, census, services, _ => 1)
    :bytes => quota is :bytes
  }

  match quota {
    :lines => :lines(service_with_most(census, services, tally => tally.instances.size))
    :operations => :operations(service_with_most(census, services, _ => 1))
    :bytes => :bytes
  }
}
