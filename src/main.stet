// sampler --listen HOST:PORT --config FILE
//
// A UDP server that tells each service what share of its requests to record.

import cli
import io
import net
import serving
import settings
import tasks
import ./config { Config }
import ./rounds
import ./server { Server }

const max_datagram_size = 65_535  // UDP has none larger.

data Options is cli.Cli {
  listen: net.Address,  // where instances send their reports
  config: cli.File,     // a JSON file with the budget and the teams
}

// Answers one datagram at a time. Returns true if it was canceled, and false if the socket failed.
fn serve(socket: net.Socket, config: Config) -> Bool {
  // The date is read only once, so setting the clock later can't repeat a round or cut one short.
  started = Clock.monotonic()
  started_since_1970 = Clock.now() - Moment.epoch()

  var server = Server(config), datagram = List<u8>()
  datagram.reserve(max_datagram_size + 1)
  loop {
    datagram.clear()
    match Udp.receive(socket, edit datagram, max_datagram_size) {
      :ok(_, sender) => {
        since_1970 = started_since_1970 + (Clock.monotonic() - started)
        time = rounds.round_time(since_1970, config.round_seconds)
        text = server.answer(datagram, time) else continue

        // An instance that gets no reply sends its report again.
        _ = Udp.reply(socket, sender, text)
      }
      :refused | :timed_out => {}
      :closed | :canceled | :malformed => return tasks.is_canceled()
    }
  }
}

// The exit code is 2 for a bad option or config, and 1 for any other failure.
fn main() -> u8 {
  Options { listen: address, config: file } = cli.read<Options>("sampler") catch e {
    return cli.report(e)
  }

  config = settings.json_file<Config>(file.path())
  _serving = serving.begin()
  socket = net.listen_udp(address.host, address.port)
  port = LocalPort.of_socket(socket) else return io.report(1, "the socket has no port")
  Console.line("listening on {address.line_with_port(port)}")
  was_told_to_stop =
    tasks.cancel_when(() => serve(socket, config), () => { _ = Signal.wait_for_term() })
  if was_told_to_stop { 0 } else { io.report(1, "the socket failed") }
}
