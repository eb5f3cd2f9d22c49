// A UDP firmware server that learns how each radio unit behaves while it sends it an image.

import cli
import io
import net
import serving
import tasks
import server/rate
import server/slots
import ./behavior { Rollover }
import ./fleet { Fleet }
import ./image
import ./session { Settings }
import ./units_file
import ./wire

// Each offer and download holds a socket and a worker, so one address mustn't be able to take them
// all. There are 512 workers under the usual limit of 1,024 descriptors.
const hellos = rate.Rate { name: "hellos", n: 20, per: 1s, burst: 200 }
const sessions = slots.Limit { name: "sessions", max_per_key: 300 }

type Timeout = Duration where it >= 1ms, "must be at least 1ms"

// Sends a firmware image to radio units, and reports how each one behaves.
data Options {
  listen: net.Address,    // where units say HELLO
  image: cli.File,        // the firmware to send
  timeout: Timeout = 1s,  // how long to wait for a reply
  rollover: Rollover?,    // what every unit's counter wraps to, if you know
  units: cli.File?,       // the kinds of unit that you have, in place of the built-in behaviors
}

Options is cli.Cli {
  rollover as "--rollover"
  units as "--units"
}

fn read_fleet(options: Options) -> Fleet? {
  file = try options.units
  units_file.parse(io.read(file.path(), units_file.max_size).utf8_lossy(), options.rollover)
}

fn next_hello(socket: net.Socket) -> tasks.Next<net.Peer> {
  var bytes = List<u8>()
  match Udp.receive(socket, edit bytes, wire.hello_size) {
    :ok(_, sender) => if wire.is_hello(bytes) { :ok(sender) } else { :not_yet }
    :refused | :timed_out => :not_yet
    :closed | :canceled | :malformed => :done
  }
}

fn greet(unit: net.Peer, settings: Settings) {
  endpoint = unit.endpoint() else panic("a UDP sender has an address")
  address = "{endpoint.address}"
  _ = slots.try_run(sessions, address, () => {
    if rate.spend(hellos, address, 1) { session.run(unit, endpoint, settings) }
  })
}

// Returns true if it was canceled, and false if the socket failed.
fn serve(socket: net.Socket, settings: Settings) -> Bool {
  tasks.workers<net.Peer>(
    limits: tasks.request_limits,
    () => next_hello(socket),
    unit => greet(unit, settings),
  )
  tasks.is_canceled()
}

fn main() -> u8 {
  options = cli.read<Options>("bootserver") catch e { return cli.report(e) }
  bytes = io.read(options.image.path(), image.max_size) catch e {
    return io.report(2, "bootserver: {e}")
  }

  firmware = image.from_bytes(bytes) else return io.report(2, "bootserver: the image is empty")
  units = read_fleet(options) catch e { return io.report(2, "bootserver: --units: {e}") }
  behaviors = (if units is none { behavior.catalog() } else { behavior.all() }).filter(
    candidate => options.rollover is none or options.rollover == candidate.rollover
  )
  settings = Settings {
    host: options.listen.host,
    firmware,
    behaviors,
    units,
    timeout: options.timeout,
  }

  _serving = serving.begin()
  socket = net.listen_udp(options.listen.host, options.listen.port) catch e {
    return io.report(1, "bootserver: {e}")
  }

  port = LocalPort.of_socket(socket) else panic("an open UDP socket has a port")
  Console.line("listening on {options.listen.line_with_port(port)}")
  was_told_to_stop =
    tasks.cancel_when(() => serve(socket, settings), () => { _ = Signal.wait_for_term() })
  if was_told_to_stop { 0 } else { io.report(1, "bootserver: the socket failed") }
}
