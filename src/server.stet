// Takes a datagram and the time, and gives the reply.
import ./config { Config }
import ./overflow { Overflow }
import ./reply
import ./report
import ./rounds { RoundTime }
import ./sampler { OperationLimit, OperationRate, Sampler }

pub type Server { sampler: Sampler }

pub fn Server.new(config: Config) -> Server { Server { sampler: Sampler(config) } }

fn quota_warning(team: Str, refused: Str, overflow: Overflow) -> LogLine {
  var line: LogLine = "team {team} is over a quota, starting with a line from {refused}"
  match overflow {
    :lines(service) => line.add("; {service} has the most lines")
    :operations(service) => line.add("; {service} has the most operations")
    :bytes => {}
  }

  line
}

// Returns none for a datagram that deserves no reply.
pub fn Server.answer(edit self, datagram: [u8], time: RoundTime) -> Text? {
  claim never panics  // A panic here would end the whole server.
  claim if result is some(text) { text.size <= 1200 }

  // A report from a known service about the last round is always answered with the rates it's due,
  // and with its limits if it asked for them.
  claim if report.parse(datagram) returns request {
    @sampler.round == max(old @sampler.round, time.round)
      and if @sampler.accepts(request) {
        any rates: List<OperationRate> {
          @sampler.answers(request, rates) and match request.verb {
            :report => result == reply.rates(request.id, time, rates)
            :metered => any limits: List<OperationLimit> {
              @sampler.tells(request, rates, limits)
                and result == reply.limits(request.id, time, limits, datagram.size)
            }
          }
        }
      }
  }

  // During a round, no datagram takes a limit from the instance that holds it.
  claim if @sampler.round == old @sampler.round { @sampler.keeps_limits_of(old @sampler) }

  // Only a request that names OLD takes anything over.
  claim if (old @sampler).has_no_takeovers() and not @sampler.has_no_takeovers() {
    report.parse(datagram) returns request and request.replaces is not none
  }

  claim before Sampler.give_limits(_, asking, _) {
    last report.parse returned parsed and identical(parsed, asking) and asking.verb is :metered
  }

  claim before Sampler.submit(_, submitted) {
    last report.parse returned parsed and identical(parsed, submitted)
  }

  request = report.parse(datagram) catch e {
    return match e {
      :not_a_report => none
      :bad_line(id, number) => reply.bad_line(id, number)
    }
  }

  @sampler.advance(time.round)
  answer = @sampler.submit(request) catch e {
    return match e {
      :unknown_service => reply.unknown_service(request.id)
      :wrong_round => reply.clock(request.id, time)
    }
  }

  // Each team is logged once a round, since a flood of reports mustn't become a flood of log lines.
  if answer.first_overflow is some(overflow) {
    Log.line(quota_warning(answer.team, request.service, overflow))
  }

  match request.verb {
    :report => reply.rates(request.id, time, answer.rates)
    :metered =>
      reply.limits(request.id, time, @sampler.give_limits(request, answer.rates), datagram.size)
  }
}
