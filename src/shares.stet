// Divides bytes by weight, and passes along whatever someone can't use.
//
// For the passing along, think of filling glasses to one level, where a weight is a glass's width
// and a want is its volume. Small glasses fill up, and the level rises in the others until the
// bytes run out.

// The most that can be divided. Multiplied by any weight, it still fits in an Int.
pub const max_supply = 1_000_000_000_000_000

pub type Supply = Int where 0 <= it <= max_supply
pub type Bytes = Int where it >= 0
pub type Weight = Int where 1 <= it <= 1000

pub data Want { bytes: Bytes, weight: Weight }

// One part of `bytes` by weight alone, which doesn't depend on what anyone wants.
pub spec fn part_by_weight(bytes: Int, weight: Int, total_weight: Int) -> Int {
  if total_weight > 0 { bytes * weight / total_weight } else { 0 }
}

// Returns a share for each want.
pub fn divide(supply: Supply, wants: [Want]) -> List<Supply> {
  spec total_weight = wants.sum(want => want.weight)
  claim result.size == wants.size
  claim result.sum() == min(supply, wants.sum(want => want.bytes))
  claim every at, want in wants { result[at] <= want.bytes }

  // Whatever the others want, each gets its own part by weight, if it can use that much.
  claim every at, want in wants {
    result[at] >= min(want.bytes, part_by_weight(supply, want.weight, total_weight))
  }

  own = own_parts(supply, wants)
  unmet = List.filled_by(wants.size, at => Want { ..wants[at], bytes: wants[at].bytes - own[at] })
  passed = pass_along(supply - own.sum(), unmet)
  List.filled_by(wants.size, at => Supply(own[at] + passed[at]))
}

// Adds to the shares that were `given`, by weight, until they come to `total` or every want is met.
pub fn top_up(given: [Supply], wants: [Want], total: Supply) -> List<Supply> {
  proved require given.size == wants.size and given.sum() <= total
  claim result.size == wants.size and result.sum() <= total
  claim every at, want in wants { given[at] <= result[at] <= max(given[at], want.bytes) }
  claim result.sum() == total or every at, want in wants { result[at] >= want.bytes }

  unmet = List.filled_by(wants.size, at => {
    Want { ..wants[at], bytes: max(wants[at].bytes - given[at], 0) }
  })

  added = divide(total - given.sum(), unmet)
  List.filled_by(wants.size, at => Supply(given[at] + added[at]))
}

// Returns as much of its own part by weight as each want can use.
pub fn own_parts(supply: Supply, wants: [Want]) -> List<Supply> {
  claim result.size == wants.size and result.sum() <= supply
  claim every at, want in wants {
    part = part_by_weight(supply, want.weight, wants.sum(each => each.weight))
    result[at] == min(want.bytes, part)
  }

  total_weight: Int = wants.sum(want => want.weight)
  proof parts_fit(supply, wants, total_weight)
  wants.map(want => Supply(min(want.bytes, supply * want.weight / total_weight)))
}

proof fn parts_fit(supply: Int, wants: [Want], total_weight: Int) {
  require supply >= 0
  claim wants.sum(want => part_by_weight(supply, want.weight, total_weight)) * total_weight
    <= supply * wants.sum(want => want.weight)
}

// What `want` gets if each unit of weight is worth `level` bytes.
spec fn fill(want: Want, level: Int) -> Int { min(want.bytes, level * want.weight) }

fn Want.at_level(self, level: Int) -> Bytes {
  require 0 <= level <= max_supply + 1
  claim result == fill(self, level)

  min(@bytes, level * @weight)
}

// Returns what's left once every want is filled to `level`, or none if there isn't enough.
fn left_at_level(supply: Supply, wants: [Want], level: Supply) -> Supply? {
  spec needed = wants.sum(want => fill(want, level))
  claim if result is some(left) { left == supply - needed } else { needed > supply }

  var left = supply
  for want in wants { left = try Supply.of(left - want.at_level(level)) }
  left
}

// Returns the highest level that the supply can reach, and what's left at that level.
fn highest_level(supply: Supply, wants: [Want]) -> (Supply, Supply) {
  claim result.1 == supply - wants.sum(want => fill(want, result.0))
  claim result.0 == supply or wants.sum(want => fill(want, result.0 + 1)) > supply

  var low: Supply = 0, high = supply, left_at_low = supply
  while low < high {
    middle = low + (high - low + 1) / 2
    if left_at_level(supply, wants, middle) is some(left) {
      low = middle
      left_at_low = left
    } else {
      high = middle - 1
    }
  }

  (low, left_at_low)
}

fn pass_along(supply: Supply, wants: [Want]) -> List<Supply> {
  claim result.size == wants.size
  claim result.sum() == min(supply, wants.sum(want => want.bytes))
  claim every at, want in wants { result[at] <= want.bytes }

  (level, spare) = highest_level(supply, wants)

  // The next level can't be reached by all, so the last few bytes go to those who come first.
  var shares = List<Supply>(), left = spare
  for at, want in wants {
    invariant shares.size == at
    invariant every i in 0..at { fill(wants[i], level) <= shares[i] <= wants[i].bytes }
    invariant shares.sum() + left == wants[..at].sum(each => fill(each, level)) + spare
    invariant left == 0 or shares.sum() == wants[..at].sum(each => fill(each, level + 1))

    base = want.at_level(level)
    extra = min(left, want.at_level(level + 1) - base)
    shares.push(base + extra)
    left -= extra
  }

  prove if level == supply {
    wants.sum(want => fill(want, level + 1)) >= min(level + 1, wants.sum(want => want.bytes))
  }

  shares
}
