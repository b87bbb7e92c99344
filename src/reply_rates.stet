// Writes a `rates` reply. If it's crowded, crowding.stet chooses what to leave out.
part of reply

fn rate_line(entry: OperationRate) -> Text { "{rate_text(entry.rate)} {entry.name}\n" }

// Works out the size of `rate_line` without writing it.
fn measure(entry: OperationRate) -> crowding.Line {
  rate_size = rate_text(entry.rate).size
  size = rate_size + " ".size + entry.name.size + "\n".size
  crowding.Line { rate: entry.rate, size, size_as_default: rate_size }
}

// `lines` is the text of `listed`. `default` is for the others, and is none if there aren't any.
data Listing { listed: List<OperationRate> = [], lines: Text = "", default: Rate? = none }

// The listed rates are exact. The default is one of the rates, and no higher than any left out.
spec fn Listing.covers(self, entries: [OperationRate]) -> Bool {
  @lines == @listed.flat_map(entry => "{rate_text(entry.rate)} {entry.name}\n".bytes)
    and (every entry in @listed { entries.has(entry) })
    and (every entry in entries {
      @listed.has(entry) or (@default is some(rate) and rate <= entry.rate)
    })
    and if @default is some(rate) {
      any entry in entries { entry.rate == rate }
    }
}

// Writes the lines that `crowding` chooses. `room` is for them and the default, so it has to be
// enough for any default alone.
//
// The choice is only tested, so each line's room is checked again here. That should never refuse a
// line, but it's what lets the reply's size be proved, whatever is chosen.
fn fit(entries: [OperationRate], room: Size) -> Listing {
  proved require room >= max_rate_size
  claim result.lines.size + rate_text(result.default else 0).size <= room
  claim result.covers(entries)

  rising = entries.sorted_by(entry => entry.rate)
  is_chosen = crowding.choose(rising.map(entry => measure(entry)), room)
  var listing = Listing {}
  for at, entry in rising {
    invariant every done in rising[..at] {
      listing.listed.has(done) or (listing.default is some(rate) and rate <= done.rate)
    }

    invariant if listing.default is some(rate) and at < rising.size { rate <= rising[at].rate }
    invariant listing.lines.size + rate_text(listing.default else rising.get(at)?.rate else 0).size
      <= room

    // The first operation that's left out gives the default, and until then it could be the next.
    line = rate_line(entry)
    default = listing.default else rising.get(at + 1)?.rate else 0
    if is_chosen[at] and line.size + rate_text(default).size <= room - listing.lines.size {
      listing.listed.push(entry)
      listing.lines.add(line)
    } else {
      listing.default = listing.default else entry.rate
    }
  }

  listing
}

// Tells an instance its rates for the round after this one.
pub fn rates(id: u64, time: RoundTime, entries: [OperationRate]) -> Text {
  claim result.size <= max_size
  claim any listing: Listing {
    header = "rates {id} {time.round} {time.left_ms} {time.length_ms}"
    listing.covers(entries)
      and result == "{header} {rate_text(listing.default else 0)}\n{listing.lines}"
  }

  header = "rates {id} {time_fields(time)}"
  around_default = " \n".size  // A space comes before the default, and a newline after it.
  listing = fit(entries, max_size - header.size - around_default)
  "{header} {rate_text(listing.default else 0)}\n{listing.lines}"
}
