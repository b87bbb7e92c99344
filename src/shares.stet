// Divides bytes by weight, and passes along whatever someone can't use.
//
// Think of filling glasses to one level, where a weight is a glass's width and a want is its
// volume. Small glasses fill up, and the level rises in the others until the bytes run out.

// The most that can be divided. Multiplied by any weight, it still fits in an Int.
pub const max_supply = 1_000_000_000_000_000

pub type Supply = Int where 0 <= it <= max_supply
pub type Bytes = Int where it >= 0
pub type Weight = Int where 1 <= it <= 1000

pub data Want { bytes: Bytes, weight: Weight }

// What `want` gets if each unit of weight is worth `level` bytes.
pub spec fn fill(want: Want, level: Int) -> Int { min(want.bytes, level * want.weight) }

fn Want.at_level(self, level: Int) -> Bytes {
  require 0 <= level <= max_supply + 1
  claim result == fill(self, level)

  min(@bytes, level * @weight)
}

// Returns what's left once every want is filled to `level`, or none if there isn't enough.
fn left_at_level(supply: Supply, wants: [Want], level: Supply) -> Supply? {
  spec needed = wants.sum(want => fill(want, level))
  claim if result is some(left) { left == supply - needed } else { needed > supply }

  var left = supply
  for want in wants { left = try Supply.of(left - want.at_level(level)) }
  left
}

// Returns the highest level that the supply can reach, and what's left at that level.
fn highest_level(supply: Supply, wants: [Want]) -> (Supply, Supply) {
  claim result.1 == supply - wants.sum(want => fill(want, result.0))
  claim result.0 == supply or wants.sum(want => fill(want, result.0 + 1)) > supply

  var low: Supply = 0, high = supply, left_at_low = supply
  while low < high {
    middle = low + (high - low + 1) / 2
    if left_at_level(supply, wants, middle) is some(left) {
      low = middle
      left_at_low = left
    } else {
      high = middle - 1
    }
  }

  (low, left_at_low)
}

// Returns a share for each want.
pub fn divide(supply: Supply, wants: [Want]) -> List<Supply> {
  claim result.size == wants.size
  claim result.sum() == min(supply, wants.sum(want => want.bytes))
  claim every at, want in wants { result[at] <= want.bytes }

  // Whatever the others want, each gets its own part by weight, if it can use that much.
  claim every at, want in wants {
    result[at] >= fill(want, supply / wants.sum(each => each.weight))
  }

  (level, spare) = highest_level(supply, wants)
  proof level_is_high_enough(supply, wants, level)

  // The next level can't be reached by all, so the last few bytes go to those who come first.
  var shares = List<Supply>(), left = spare
  for at, want in wants {
    invariant shares.size == at
    invariant every i in 0..at { fill(wants[i], level) <= shares[i] <= wants[i].bytes }
    invariant shares.sum() + left == wants[..at].sum(each => fill(each, level)) + spare
    invariant shares.sum() <= wants[..at].sum(each => each.bytes)
    invariant left == 0 or shares.sum() == wants[..at].sum(each => fill(each, level + 1))

    base = want.at_level(level)
    extra = min(left, want.at_level(level + 1) - base)
    shares.push(base + extra)
    left -= extra
  }

  prove if level == supply {
    wants.sum(want => fill(want, level + 1)) >= min(level + 1, wants.sum(want => want.bytes))
  }

  shares
}

proof fn at_most_by_weight(wants: [Want], level: Int) {
  claim wants.sum(want => fill(want, level)) <= level * wants.sum(want => want.weight)
}

proof fn level_is_high_enough(supply: Int, wants: [Want], level: Int) {
  require supply >= 0 and level >= 0
  require level == supply or wants.sum(want => fill(want, level + 1)) > supply
  claim if wants.size > 0 { level >= supply / wants.sum(want => want.weight) }

  at_most_by_weight(wants, level + 1)
}
