test "a report lists operations, whose names may have spaces" (has_last_newline: Bool) {
  ending = if has_last_newline { "\n" } else { "" }
  report = parse("report 7 shop web-1 42\n1200 3 4000 POST /orders\n0 0 1 café{ending}")
  expect report.id == 7 and report.round == 42
  expect report.service == "shop" and report.instance == "web-1"
  expect report.counts.keys() == ["POST /orders", "café"]
  expect report.counts["POST /orders"] == Count { requests: 1200, errors: 3, trace_bytes: 4000 }
}

test "whatever an instance counted is read back exactly" (
  id: u64,
  round: u32,
  counts: List<Count>,
) {
  var datagram = "report {id} shop web-1 {round}"
  for at, count in counts {
    datagram.add("\n{count.requests} {count.errors} {count.trace_bytes} {at} GET /é")
  }

  report = parse(datagram)
  expect report.id == id and report.round == round
  expect report.counts.keys() == List.filled_by(counts.size, at => "{at} GET /é")
  expect report.counts.values() == counts
}

test "a metered request is a report with another first word" {
  rest = "7 shop web-1 42\n1200 3 4000 POST /orders"
  expect parse("report {rest}").verb == :report
  expect parse("metered {rest}") == Report { ..parse("report {rest}"), verb: :metered }
  expect parse("{each("Metered", "meter", "limits")} {rest}") fails :not_a_report
}

test "the header may end with the instance that the sender replaces" {
  header = "{each("report", "metered")} 7 shop web-9 42"
  name = each("web-1", "web-9", "2", "n".repeat(64))
  plain = parse("{header}\n1 0 10 pay")
  expect plain.replaces is none
  expect parse("{header} {name}\n1 0 10 pay") == Report { ..plain, replaces: Name(name) }
}

test "a malformed name there, or a field after it, is a bad header" {
  ending = each("", "n".repeat(65), "é", "web-1\r", " web-1", "web-1 ", "web-1 web-2")
  expect parse("{each("report", "metered")} 7 a b 1 {ending}\n1 0 10 pay") fails :bad_line(7, 1)
}

test "the largest values are accepted" {
  name = "n".repeat(64)
  line = "1000000000 1000000000 1000000000 {"o".repeat(200)}"
  report = parse("report 18446744073709551615 {name} {name} 9223372036854775807\n{line}")
  expect report.counts.size == 1
}

test "a datagram that doesn't begin with the verb and an id isn't a report" {
  datagram = each("", "\n", "report", "report x a b 1", "report -1 a b 1", "clock 1 2 3 4")
  expect parse(datagram) fails :not_a_report
}

test "a bad header is line 1" {
  rest = each("", " a b", " a b 1 2 3", " a  1", " a b -1", " é b 1", " a b 9223372036854775808")
  expect parse("report 7{rest}") fails :bad_line(7, 1)
  expect parse("report 7 a {"n".repeat(65)} 1") fails :bad_line(7, 1)
}

test "a bad count is named by its line" {
  line = each(
    "",
    "1 0 10",
    "1 0 10 ",
    "1 0 10  pay",
    "1 0 10 pay\r",
    "1 0 10 a\tb",
    "1 2 10 pay",
    "-1 0 10 pay",
    "1 0 0 pay",
    "1000000001 0 10 pay",
    "1 0 1000000001 pay",
    "1 0 10 first",
  )
  expect parse("report 7 a b 1\n1 0 10 first\n{line}\n") fails :bad_line(7, 3)
}

expect parse("report 7 a b 1\n1 0 10 {"o".repeat(201)}") fails :bad_line(7, 2)
expect parse(concat(["report 7 a b 1\n1 0 10 ", [0xff]])) fails :bad_line(7, 2)
