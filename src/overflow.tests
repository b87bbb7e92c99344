// What the log says when a team goes over a quota.
import ./config { Config }
import ./drawn { Few, Instance, Service, team_services, three_teams }
import ./helpers { example, first, orders, send }
import ./rounds { Round }
import ./server { Server }

// Sends each sender's lines in one round, with the teams in example.json, and returns the log.
fn log_of(reports: [(Text, Text)], lines_per_team: Int = 250_000) -> List<Text> {
  var server = Server(Config { ..example, lines_per_team })
  for (sender, lines) in reports { _ = send(edit server, :report, first, sender, lines) }

  Log.line.calls.map(call => call.args.s.unquoted())
}

fn names(count: Size) -> Text { List.filled_by(count, n => "1 0 100 /{n}\n").join("") }

const warning = "team payments is over a quota, starting with a line from"

test "the log names the service with the most operations, though another has more lines" {
  expect log_of([
    ("billing b-1", names(6000)),
    ("checkout web-2", names(4000)),
    ("checkout web-3", names(4000)),
    ("checkout web-1", orders),
  ]) == ["{warning} checkout; billing has the most operations"]
}

test "or the one with the most lines" {
  senders = ["billing b-1", "billing b-2", "checkout web-1", "checkout web-2"]
  expect log_of(senders.map(sender => (sender, orders)), 3)
    == ["{warning} checkout; billing has the most lines"]
}

test "a tie goes to the first in the config" {
  senders = ["billing b-1", "checkout web-1", "billing b-2"]
  expect log_of(senders.map(sender => (sender, orders)), 2)
    == ["{warning} billing; checkout has the most lines"]
}

test "nothing is added if an operation has too many bytes" {
  expect log_of([
    ("checkout web-1", "100000 0 1000000000 POST /orders"),
    ("checkout web-2", orders),
  ]) == ["{warning} checkout"]
}

type Teammate = checkout | billing
type Pick = Int where 0 <= it <= 5
type SpareLines = Int where 0 <= it <= 9

// Each line is an operation, and whether its bytes alone are over the quota.
data Request { service: Teammate, instance: Bool, lines: List<(Pick, Bool)> }
type Requests = List<Request> where it.size <= 8

// The two services begin level, with room for four more operations between them.
const head_start = 4998

data Line { service: Teammate, instance: Bool, operation: Pick }

fn leader(services: [Teammate]) -> Str {
  if services.count(each => each is :billing) * 2 > services.size { "billing" } else { "checkout" }
}

// Takes the lines one at a time, up to the first that's refused.
fn expected_log(requests: [Request], spare_lines: Int) -> List<Text> {
  var counted = List<Line>()
  for request in requests {
    for operation, is_huge in Map.of_pairs(request.lines) {
      line = Line { service: request.service, instance: request.instance, operation }
      if counted.has(line) { continue }
      operations = Set.of(counted.map(each => (each.service, each.operation))).keys()
      start = "{warning} {line.service.name}"
      if counted.size == spare_lines {
        return ["{start}; {leader(counted.map(each => each.service))} has the most lines"]
      }

      if operations.size == 4 and not operations.has((line.service, operation)) {
        return ["{start}; {leader(operations.map(each => each.0))} has the most operations"]
      }

      if is_huge { return [start] }
      counted.push(line)
    }
  }

  []
}

fn Request.text(self) -> Text {
  Map.of_pairs(@lines)
    .map((name, is_huge) => "{if is_huge { "1000000000 0 1000000000" } else { "1 0 9" }} {name}\n")
    .join("")
}

test "the ending goes by what was counted at the first refusal, even within a request" (
  requests: Requests,
  spare_lines: SpareLines,
) {
  var reports: List<(Text, Text)> = [
    ("billing b", names(head_start)),
    ("checkout c", names(head_start)),
  ]
  for request in requests {
    reports.push(("{request.service.name} {request.instance}", request.text()))
  }

  expect log_of(reports, 2 * head_start + spare_lines) == expected_log(requests, spare_lines)
}

const too_large: List<Text> = ["1000000000 0 1000000000 upload"]

// `lines` has that many operations, and `too_large` one that's over the quota of bytes.
type QuotaStep = lines(Service, Instance, Few) | too_large(Service) | next_round

// Each of `counted` begins with its service's name.
fn most_lines(services: [Text], counted: Set<Text>) -> Text {
  lines = services.map(service => counted.count(key => key.starts_with(service)))
  "; {services[lines.find(lines.max() else never) else never]} has the most lines"
}

test "the log has each team's first refusal in a round, whatever other teams send" (
  quota: Few,
  steps: List<QuotaStep>,
) {
  var server = Server(Config { ..example, teams: three_teams([1, 1, 1]), lines_per_team: quota })
  var round: Round = 1, expected = List<Text>()
  var counted = List.filled(3, Set<Text>()), was_logged = [false; 3]
  for step in steps {
    (service, instance, lines) = match step {
      :lines(service, instance, count) =>
        (service, instance, List.filled_by(count, n => "1 0 9 {n}"))
      :too_large(service) => (service, Instance.a, copy too_large)
      :next_round => {
        round += 1
        counted = List.filled(3, Set<Text>())
        was_logged = [false; 3]
        continue
      }
    }

    team = team_services.find_where(services => services.has(service.name)) else never
    for line in lines {
      key = "{service.name} {instance.name} {line}"
      if step is :lines(..) and (counted[team].has(key) or counted[team].size < quota) {
        counted[team].add(key)
      } else if not replace(edit was_logged[team], true) {
        ending = if counted[team].size == quota {
          most_lines(team_services[team], counted[team])
        } else {
          ""
        }

        expected.push(
          "team team-{team} is over a quota, starting with a line from {service.name}{ending}"
        )
      }
    }

    _ = send(edit server, :report, round, "{service.name} {instance.name}", lines.join("\n"))
    expect Log.line.calls.map(call => call.args.s.unquoted()) == expected
  }
}
