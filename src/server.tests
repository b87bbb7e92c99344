// No request gets a reply that's much larger than itself.
import ./config { TeamConfig }
import ./rounds { Round }

// The budget is so small that rates have all of their digits.
const tiny = Config {
  bytes_per_second: 1,
  round_seconds: 600,
  teams: [TeamConfig { name: "t", weight: 1, services: ["s"] }],
}

fn at_round(round: Round) -> RoundTime { RoundTime { round, left_ms: 600_000, length_ms: 600_000 } }

// A sender's address can be forged, so a reply that was much larger would help to flood someone.
fn expect_small_reply(edit server: Server, datagram: [u8], round: Round) {
  text = server.answer(datagram, at_round(round)) else return
  expect text.size <= 3 * datagram.size
}

test "the shortest requests get replies at most three times their size" {
  var server = Server(tiny)
  datagram = "{each("report", "metered")} {each("0", "0 x a 0", "0 s a 0", "0 s a 0\n\n")}"
  expect_small_reply(edit server, datagram, each(1, 99_999_999_999))
}

test "so do the shortest lines" {
  var server = Server(tiny)
  names =
    "abcdefghijklmnopqrstuvwxyzABCDEFGHIJKLMNOPQRSTUVWXYZ".char_list().first_items(each(0..53))
  _ = server.answer("report 0 s a 0{names.map(c => "\n7 0 997 {c}").join("")}", at_round(1))
  expect_small_reply(edit server, "report 0 s a 1{names.map(c => "\n0 0 1 {c}").join("")}", 2)
}

test "the shortest line is listed if it's sent alone, even with the longest rate and limit" {
  var server = Server(Config { ..tiny, bytes_per_second: 166_666_666_666 })
  _ = server.answer("metered 0 s a 8\n100000 0 1000000000 x", at_round(9))
  expect server.answer("metered 0 s a 9\n0 0 1 x", at_round(10))
    == "limits 0 10 600000 600000 0 0\n0.999999999 99999999999600 x\n"
}

test "a damaged report is survived, and gets no large reply" (changes: List<(u8, u8)>, cut: u8) {
  verb = each("report", "metered")
  var server = Server(tiny), datagram = copy "{verb} 0 s a 0\n70 3 997 a b\n0 0 1 c\n".bytes
  for (at, byte) in changes {
    datagram[at % datagram.size] = byte
    expect_small_reply(edit server, datagram, 1)
    expect_small_reply(edit server, datagram.first_items(cut), 1)
  }

  expect server.answer("report 0 s a 1", at_round(2)) == "rates 0 2 600000 600000 0\n"
}
