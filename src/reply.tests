import ./helpers { read_told }

const noon = RoundTime { round: 42, left_ms: 6400, length_ms: 10_000 }

fn entry(name: Str, rate: Rate) -> OperationRate { OperationRate { name, rate } }

fn many(count: Size, prefix: Str, rate: Rate) -> List<OperationRate> {
  List.filled_by(count, n => entry("{prefix} operation {n}", rate))
}

fn is_listed(reply: Str, name: Str) -> Bool {
  reply.lines()[1..].any(line => line.cut(' ').1 == name)
}

expect rates(7, noon, []) == "rates 7 42 6400 10000 0\n"

test "if every operation fits, they're all listed, and the default is 0" {
  entries = [entry("GET /a", full_rate), entry("b", 12_500_000), entry("c", 1), entry("d", 0)]
  expect rates(7, noon, entries)
    == "rates 7 42 6400 10000 0\n0 d\n0.000000001 c\n0.0125 b\n1 GET /a\n"
}

test "many operations with the same rate are covered by the default, at no loss" {
  entries = each(
    many(500, "rare", full_rate) + many(5, "busy", 1000),
    many(5, "rare", full_rate) + many(500, "busy", 1000),
    many(5, "rare", full_rate) + many(500, "busy", 1000) + many(5, "unused", 0),
  )
  reply = rates(7, noon, entries)
  expect entries.all(each => read_told(reply, each.name).rate == each.rate)
}

test "when something has to be lost, rare operations stay visible" {
  busy = List.filled_by(500, n => entry("busy {n}", 1000 + n))
  reply = rates(7, noon, busy + many(5, "rare", full_rate))
  expect read_told(reply, "rare operation 4").rate == full_rate
  expect busy.all(each => 1000 <= read_told(reply, each.name).rate <= each.rate)
}

test "one operation with rate 0 doesn't stop the busy ones from recording" {
  busy = many(100, "busy", 990_000)
  reply = rates(7, noon, [entry("never called", 0)] + busy + many(100, "rare", full_rate))
  expect busy.all(each => read_told(reply, each.name).rate == each.rate)
  expect read_told(reply, "never called").rate == 0
}

test "when some have to be cut to 0, the highest rates that leave room for the rest are kept" {
  // The seven shortest leave 40 bytes, which is enough for just one of the longer lines.
  sized = List.filled_by(10, n => (if n < 8 { 149 } else { 179 }, Rate(n + 1)))
  entries = sized.map(((size, rate)) => entry(rate.zero_pad(size), rate))
  reply = rates(7, noon, entries + many(100, "unused", 0))
  expect entries.map(each => read_told(reply, each.name).rate) == [0, 0, 3, 4, 5, 6, 7, 8, 0, 10]
}

test "a reply fits, and gives no operation more than its rate" (id: u64, drawn: List<(u8, Rate)>) {
  var entries = List<OperationRate>()
  for at, (padding, rate) in drawn { entries.push(entry("op{at}{"x".repeat(padding)}", rate)) }

  reply = rates(id, noon, entries)
  expect reply.size <= 1200
  for each in entries {
    given = read_told(reply, each.name).rate
    expect given <= each.rate and (given == each.rate or not is_listed(reply, each.name))
  }
}

test "the default is the lowest rate that was left out, and only a crowded reply has one" (
  drawn: List<(u8, Rate)>,
) {
  var entries = List<OperationRate>()
  for at, (padding, rate) in drawn { entries.push(entry("op{at}{"x".repeat(padding)}", rate)) }

  reply = rates(7, noon, entries)
  left_out = entries.filter(each => not is_listed(reply, each.name))
  expect read_told(reply, "unlisted").rate == (left_out.map(each => each.rate).min() else 0)

  // The header takes at most 34 bytes, and a line 13 more than its name.
  expect left_out.is_empty() or 34 + entries.sum(each => each.name.size + 13) > 1200
}

// Writes a safe reply with this default, and returns how many operations it shortchanges, or none
// if there's no such reply. It has to list each lower rate, and then lists the highest that fit.
fn shortchanged_by(default: Rate, entries: [OperationRate]) -> Int? {
  // The header takes at most 34 bytes.
  var room = 1200 - 34 - entries.sum(each => if each.rate < default { line_size(each) } else { 0 })
  if room < 0 { return none }
  higher = entries.filter(each => each.rate > default).sorted_by(each => each.rate).reversed()
  for listed, each in higher {
    room -= line_size(each)
    if room < 0 { return higher.size - listed }
  }

  0
}

fn line_size(each: OperationRate) -> Int { "{rate_text(each.rate)} {each.name}\n".size }

type Groups = List<(u8, Rate)> where it.size <= 4

test "a reply silences no more operations than another safe one would shortchange" (
  unused: u8,
  rare: u8,
  busy: Groups,
) {
  var entries = many(unused % 80, "unused", 0) + many(rare, "rare", full_rate)
  for at, (count, rate) in busy { entries.append(many(count % 80, "busy {at}", rate)) }

  reply = rates(7, noon, entries)
  silenced = entries.count(each => each.rate > 0 and read_told(reply, each.name).rate == 0)
  for default in Set.of(entries.map(each => each.rate)) {
    if shortchanged_by(default, entries) is some(count) { expect silenced <= count }
  }
}

// How well a reply serves its operations. Less is better, and the earlier fields come first.
data Shortfall { leaves_out: Bool, lowers_a_rate: Bool, silenced: Int }

Shortfall is Ordered

fn shortfall(left_out: [OperationRate]) -> Shortfall {
  default = left_out.map(each => each.rate).min() else 0
  lowered = left_out.count(each => each.rate > default)
  Shortfall {
    leaves_out: not left_out.is_empty(),
    lowers_a_rate: lowered > 0,
    silenced: if default == 0 { lowered } else { 0 },
  }
}

// Every reply that there could be, as its size from the default on, and its shortfall.
fn all_replies(entries: [OperationRate]) -> List<(Int, Shortfall)> {
  sizes = entries.map(each => line_size(each))
  List.filled_by(2.pow(entries.size), subset => {
    var size = 0, left_out = List<OperationRate>()
    for at, each in entries {
      if (subset >> at) % 2 == 1 { size += sizes[at] } else { left_out.push(entry("", each.rate)) }
    }

    default = left_out.map(each => each.rate).min() else 0
    (rate_text(default).size + size, shortfall(left_out))
  })
}

// There are few rates, so that operations share them, and their texts have several sizes.
table Level | rate: Rate {
  new       | 0
  least     | 1
  low       | 45_000_000
  half      | 500_000_000
  full      | full_rate
}

// Drawn numbers tend to be small, and names have to be long for a few to crowd a reply.
type UnderLongest = Int where 0 <= it < 200

data Drawn { under_longest: UnderLongest, level: Level }

fn entries_for(crowd: [Drawn]) -> List<OperationRate> {
  List.filled_by(crowd.size, at => {
    entry(at.zero_pad(200 - crowd[at].under_longest), crowd[at].level.rate)
  })
}

fn expect_best_replies(entries: [OperationRate]) {
  replies = all_replies(entries)

  // A longer ID leaves less room, so this goes past the edge of many replies, a byte at a time.
  for digits in 1..=19 {
    id = u64(10.pow(digits - 1))
    room = 1200 - "rates {id} 42 6400 10000 \n".size
    best = replies.filter(((size, _)) => size <= room).map(((_, each)) => each).min() else never
    reply = rates(id, noon, entries)
    left_out = entries.filter(each => not is_listed(reply, each.name))
    expect reply.size <= 1200 and shortfall(left_out) == best
    expect read_told(reply, "unlisted").rate == (left_out.map(each => each.rate).min() else 0)
  }
}

test "no reply that fits is better than the one that's sent" (crowd: [Drawn; 9]) {
  expect_best_replies(entries_for(crowd))
}

test "nor is one if the operation that's left out is named 0, which reads like the default" {
  under_longest = [199, 1, 199, 1, 66, 2, 13, 1, 199]
  levels: [Level; 9] = [:new, :least, :new, :half, :least, :low, :half, :half, :low]
  crowd = List.filled_by(9, at => Drawn { under_longest: under_longest[at], level: levels[at] })
  expect_best_replies(entries_for(crowd))
}

test "sending the left-out lines again ends with each listed" (crowd: List<Drawn>) {
  var waiting = entries_for(crowd)
  while not waiting.is_empty() {
    reply = rates(7, noon, waiting)
    left_out = waiting.filter(each => not is_listed(reply, each.name))
    expect left_out.size < waiting.size
    waiting = left_out
  }
}

fn limited(name: Str, rate: Rate, limit: Bytes) -> OperationLimit {
  OperationLimit { name, rate, limit }
}

expect limits(7, noon, [], 16) == "limits 7 42 6400 10000 0 0\n"

test "limits go largest first, with ties in the request's order" {
  entries = [limited("z", full_rate, 5), limited("a", 1, 5), limited("GET /m", 12_500_000, 70)]
  expect limits(7, noon, entries, 400)
    == "limits 7 42 6400 10000 0 0\n0.0125 70 GET /m\n1 5 z\n0.000000001 5 a\n"
}

test "the two defaults can come from different operations" {
  entries = [limited("a", 0, 900), limited("slow", 500_000_000, 80), limited("small", full_rate, 7)]
  expect limits(7, noon, entries, 13) == "limits 7 42 6400 10000 0.5 7\n0 900 a\n"
}

test "a reply of limits can be exactly 1,200 bytes, or three times the request" {
  (request_size, room) = each((100, 300), (400, 1200), (65_507, 1200))
  (excess, listed) = each((0, 2), (1, 1))
  entries = [limited("a", full_rate, 9), limited("b".repeat(room - 38 + excess), full_rate, 8)]
  reply = limits(7, noon, entries, request_size)
  expect reply.lines().size == 1 + listed and (reply.size == room) == (excess == 0)
}

// Tries every number of lines, and keeps the last reply that fits.
fn fullest_reply(entries: [OperationLimit], request_size: Int) -> Text {
  var left_out = copy entries, lines = "", fullest = ""
  loop {
    rate = left_out.map(each => each.rate).min() else 0
    limit = left_out.map(each => each.limit).min() else 0
    text = "limits 7 42 6400 10000 {rate_text(rate)} {limit}\n{lines}"
    if text.size <= 1200 and text.size <= 3 * request_size { fullest = text }

    largest = left_out.map(each => each.limit).max() else return fullest
    next = left_out.remove(left_out.find_where(each => each.limit == largest) else never)
    lines.add("{rate_text(next.rate)} {next.limit} {next.name}\n")
  }
}

test "a reply lists as many limits as fit, and its defaults are the lowest of the rest" (
  drawn: List<(u8, Rate, u8)>,
  longest_padding: u8,
  extra_size: u16,
) {
  var entries = List<OperationLimit>()
  for at, (padding, rate, digits) in drawn {
    name = "{at}{"x".repeat(padding % (Int(longest_padding) + 1))}"
    entries.push(limited(name, rate, 10.pow(digits % 16) - 1))
  }

  request_size = 20 + extra_size % 500
  expect limits(7, noon, entries, request_size) == fullest_reply(entries, request_size)
}
