// Checks that one address can't shut the others out, on a server with the usual 1,024 descriptors.
// A scene can't show this, since all of its clients have the same address.
import exec
import io
import net
import settings
import tasks
import /demo/radio { Habits }

const server_host: Host = "127.0.0.1"

// Says HELLO, and accepts the offer if one comes in time. The unit then stays silent.
fn begin_download(socket: net.Socket, port: net.Port, patience: Duration) -> Bool {
  _ = Udp.send(socket, server_host, port, radio.hello())
  var offer = List<u8>()
  :ok(_, server) =
    tasks.limit_waits(patience, () => Udp.receive(socket, edit offer, 1024)) else return false
  habits = Habits { buffer: 1, ack_every: 1, is_quiet: true, wraps_to: 0 }
  device = radio.take_offer(habits, offer) else panic("that isn't an offer")
  _ = Udp.reply(socket, server, device.accept())
  true
}

fn main() {
  port = settings.port("PORT") else panic("PORT isn't set")
  program = Env.get("PROGRAM") else panic("PROGRAM isn't set")
  outsider = net.listen_udp("127.0.0.2", 0) catch _ {
    skip_file = settings.path("SKIP_FILE") else panic("SKIP_FILE isn't set")
    return io.save(skip_file, "there's no second loopback address")
  }

  io.save("crowd.bin", "firmware")

  // With this timeout, none of the crowd's downloads ends during the test.
  script = `ulimit -n 1024 && exec "$0" --listen "$1" --image crowd.bin --timeout 1m`
  command = exec.any_program("/bin/sh", ["-c", script, copy Str(program), "{server_host}:{port}"])
  :started(server) = exec.start(command, exec.Start { output: :pipe, error: :inherit })
    else panic("the server didn't start")
  output = Exec.stream(server, :output)
  if output?.next() is none { panic("the server isn't listening") }

  for _ in 0..200 {
    if not begin_download(net.listen_udp("127.0.0.1", 0), port, 10s) { panic("there was no offer") }
  }

  // The crowd then takes all that it can, until it has been refused for a whole second.
  var held = 200, refusals = 0
  while refusals < 20 and held < 1024 {
    if begin_download(net.listen_udp("127.0.0.1", 0), port, 50ms) {
      held += 1
      refusals = 0
    } else {
      refusals += 1
    }
  }

  if not begin_download(outsider, port, 10s) {
    panic("one address holds {held} downloads, and another gets no offer")
  }

  :exited(0) = exec.stop(server, :term, 10s) else panic("the server didn't exit cleanly")
}
