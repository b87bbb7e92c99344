// What the log says when a team goes over a quota, with the teams in example.json.
import ./config { Config }
import ./examples { example, orders }
import ./metered { answer, first }
import ./server { Server }

// Sends each sender's lines in one round, and returns the log.
fn log_of(reports: [(Str, Str)], lines_per_team: Int = 250_000) -> List<Text> {
  var server = Server(Config { ..example, lines_per_team })
  for (sender, lines) in reports {
    _ = answer(edit server, first, "report 7 {sender} {first - 1}\n{lines}")
  }

  Log.line.calls.map(call => call.args.s.unquoted())
}

fn names(count: Size) -> Text { List.filled_by(count, n => "1 0 100 /{n}\n").join("") }

const warning = "team payments is over a quota, starting with a line from"

test "the log names the service with the most operations, though another has more lines" {
  expect log_of([
    ("billing b-1", names(6000)),
    ("checkout web-2", names(4000)),
    ("checkout web-3", names(4000)),
    ("checkout web-1", orders),
  ]) == ["{warning} checkout; billing has the most operations"]
}

test "or the one with the most lines" {
  senders = ["billing b-1", "billing b-2", "checkout web-1", "checkout web-2"]
  expect log_of(senders.map(sender => (sender, orders)), 3)
    == ["{warning} checkout; billing has the most lines"]
}

test "a tie goes to the first in the config" {
  senders = ["billing b-1", "checkout web-1", "billing b-2"]
  expect log_of(senders.map(sender => (sender, orders)), 2)
    == ["{warning} billing; checkout has the most lines"]
}

test "nothing is added if an operation has too many bytes" {
  expect log_of([
    ("checkout web-1", "100000 0 1000000000 POST /orders"),
    ("checkout web-2", orders),
  ]) == ["{warning} checkout"]
}
