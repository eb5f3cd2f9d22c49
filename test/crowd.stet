// Checks that one address can't shut the others out, on a server with the usual 1,024 descriptors.
// A scene can't show this, since all of its clients have the same address.
import net
import /demo/radio { Habits }
import ./harness { Server }

const crowd: Host = "127.0.0.1"
const outsider: Host = "127.0.0.2"

// Returns true if a unit at this address gets an offer in time. It accepts, and then stays silent.
fn is_served(server: Server, from: Host, patience: Duration) -> Bool {
  habits = Habits { buffer: 1, ack_every: 1, is_quiet: true, wraps_to: 0 }
  server.begin_download(net.listen_udp(from, 0), habits, patience) is not none
}

// Returns how many downloads the crowd holds, once it has taken all that it can.
fn fill(server: Server) -> Int {
  for _ in 0..200 {
    if not is_served(server, crowd, 10s) { panic("there was no offer") }
  }

  // It goes on until it has been refused for a whole second.
  var held = 200, refusals = 0
  while refusals < 20 and held < 1024 {
    if is_served(server, crowd, 50ms) {
      held += 1
      refusals = 0
    } else {
      refusals += 1
    }
  }

  held
}

fn main() {
  if harness.skips_for_one_address() { return }
  _ = harness.save_image(8)

  // With this timeout, none of the crowd's downloads ends during the test.
  harness.with_server(["--timeout", "1m"], server => {
    held = fill(server)
    if not is_served(server, outsider, 10s) {
      panic("one address holds {held} downloads, and another gets no offer")
    }
  })
}
