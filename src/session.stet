// One unit's download, on a socket of its own.

import net
import tasks
import ./behavior
import ./image { Image }
import ./transfer { Burst, Outcome, Transfer }
import ./wire

// How many timeouts a unit has in which to accept an offer.
const offer_lifetime = 5

pub data Settings { host: Host, firmware: Image, timeout: Duration }

type Session { socket: net.Socket, unit: net.Peer, token: List<u8> }

// A datagram that can't be sent is one more that the link has lost.
fn Session.send(self, bytes: [u8]) { _ = Udp.reply(@socket, @unit, bytes) }

// Returns the unit's next datagram, or none once the caller's deadline has passed.
fn Session.receive(self) -> List<u8>? {
  loop {
    var bytes = List<u8>()
    :ok(_, sender) = Udp.receive(@socket, edit bytes, wire.hello_size) else return none
    if sender == @unit { return bytes }
  }
}

// Returns true if the unit sends the token back, which shows that its address isn't forged.
fn Session.offer(self, settings: Settings) -> Bool {
  @send(wire.offer_packet(@token, settings.firmware))
  tasks.limit_waits(settings.timeout * offer_lifetime, () => {
    while @receive() is some(bytes) {
      if wire.is_accept(bytes, @token) { return true }
    }

    false
  })
}

fn Session.send_burst(self, burst: Burst, firmware: Image) {
  for offset, frame in burst.frames {
    @send(wire.frame_packet(@token, u32(burst.first_serial + offset), frame, firmware))
  }
}

fn Session.collect_replies(self, edit download: Transfer, timeout: Duration) {
  tasks.limit_waits(timeout, () => {
    while download.is_waiting() and @receive() is some(bytes) {
      if wire.parse_ack(bytes, @token) is some((serial, ack)) { download.observe(serial, ack) }
    }
  })
}

// Returns none if the server is shutting down.
fn Session.deliver(self, edit download: Transfer, settings: Settings) -> Outcome? {
  while not tasks.is_canceled() {
    match download.next_step() {
      :send(burst) => @send_burst(burst, settings.firmware)
      :stop(outcome) => return outcome
    }

    @collect_replies(edit download, settings.timeout)
  }

  none
}

// Answers a HELLO. `name` stands for the unit in the output.
pub fn run(unit: net.Peer, name: Str, settings: Settings) {
  // If there's no socket to spare, the unit will say HELLO again.
  socket = net.listen_udp(settings.host, 0) catch e { return Log.line("can't serve {name}: {e}") }
  session = Session { socket, unit, token: Random.bytes(wire.token_size) }
  if not session.offer(settings) { return }
  Console.print("{name} started: {settings.firmware.block_count().with_noun("block", "blocks")}")

  var download = Transfer(behavior.catalog(), settings.firmware.block_count())
  outcome = session.deliver(edit download, settings) else return
  session.send(wire.end_packet(session.token, outcome))
}
