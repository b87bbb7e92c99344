// Chooses which operations a `rates` reply lists. The others all get the default, which is the
// lowest of their rates. This knows nothing of the reply's text but its sizes.
import ./grants { Rate }

// An operation's rate, with the bytes that it takes as a line, and as the default.
pub data Line { rate: Rate, size: Size, size_as_default: Size }

// The default is also written as 0 when nothing is left out.
const size_of_zero = "0".size

// Says whether to list each of `rising`, which is sorted by rate. `room` is for the lines and the
// default.
pub fn choose(rising: [Line], room: Size) -> List<Bool> {
  claim result.size == rising.size

  everything(rising, room) else all_but_cheapest_run(rising, room) else most_that_fit(rising, room)
}

// Lists every line, or returns none if they don't all fit.
fn everything(rising: [Line], room: Size) -> List<Bool>? {
  if rising.sum(line => i128(line.size)) + size_of_zero > room { return none }
  List.filled(rising.size, true)
}

// Item n of the result is the sum of the first n numbers.
fn running_totals(numbers: [Size]) -> List<i128> {
  claim result.size == numbers.size + 1
  claim every n, total in result { 0 <= total <= n * (1 << 56) }

  var totals: List<i128> = [0]
  for at, number in numbers { totals.push(totals[at] + number) }
  totals
}

// Leaves out a run of neighbors, which will all get the rate of the first. Of the runs that make
// enough room, this picks the one that loses the least rate, which is nothing if its rates are
// equal. Returns none if every such run would cut an operation to 0.
fn all_but_cheapest_run(rising: [Line], room: Size) -> List<Bool>? {
  sizes = running_totals(rising.map(line => line.size))
  sums = running_totals(rising.map(line => Size(line.rate)))
  var best: (Int, Int)? = none, least_loss = i128.max_value(), end = 0
  for start, lowest in rising {
    room_for_lines = room - lowest.size_as_default
    if sizes[start] > room_for_lines { break }
    end = max(end, start)
    while sizes[start] + sizes[rising.size] - sizes[end] > room_for_lines { end += 1 }
    loss = sums[end] - sums[start] - i128(end - start) * lowest.rate
    cuts_to_zero = lowest.rate == 0 and loss > 0
    if loss < least_loss and not cuts_to_zero {
      best = (start, end)
      least_loss = loss
    }
  }

  (from, to) = try best
  List.filled_by(rising.size, at => not (from <= at < to))
}

// For when the default has to be 0. Each rate above 0 that's left out is then cut, so cutting the
// fewest means listing the most of them, and no choice lists more than the shortest lines would.
//
// So the shortest lines that fit each set aside a slot of their own size, and every slot gets
// filled. Going from the highest rate down, a line takes a slot of its size. If it's longer than
// them all, it may take the longest, so long as the spare bytes make up the difference. Either way,
// the slots that remain are those of the shortest lines still to come, which can always fill them.
fn most_that_fit(rising: [Line], room: Size) -> List<Bool> {
  zeros = rising.count(line => line.rate == 0)
  sizes = rising[zeros..].map(line => line.size)
  var slots = List<Size>(), spare = room - size_of_zero
  for size in sizes.sorted() {
    if size > spare { break }
    slots.push(size)
    spare -= size
  }

  var is_listed = List.filled(rising.size, false)
  for at, size in reverse sizes {
    invariant spare + slots.sum() <= room

    if slots.is_empty() { break }
    slot = min(slots.partition_point(each => each < size), slots.size - 1)
    if size - slots[slot] <= spare {
      spare -= size - slots.remove(slot)
      is_listed[zeros + at] = true
    }
  }

  is_listed
}
