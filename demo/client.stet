// Puts a pretend bootloader on a real socket, to talk to a server on this machine.

import net
import random
import tasks
import ./radio { Habits, Radio }

const host: Host = "127.0.0.1"
const max_datagram_size = 1024
const max_silences = 10

pub type Percent = Int where 0 <= it <= 100

// A socket that drops some of the datagrams in each direction.
type Link { socket: net.Socket, loss: Percent, luck: random.Rng }

fn Link.drops(edit self) -> Bool { @luck.below(100) < @loss }

fn Link.reply(edit self, server: net.Peer, bytes: [u8]) {
  if not @drops() { _ = Udp.reply(@socket, server, bytes) }
}

// Returns none after a second of silence.
fn Link.receive(edit self) -> (net.Peer, List<u8>)? {
  tasks.limit_waits(1s, () => {
    loop {
      var bytes = List<u8>()
      :ok(_, sender) = Udp.receive(@socket, edit bytes, max_datagram_size) else return none
      if not @drops() { return (sender, bytes) }
    }
  })
}

fn Link.run(edit self, server: net.Peer, edit device: Radio) {
  var silences = 0
  while device.end_code is none and silences < max_silences {
    if not device.has_begun() { @reply(server, device.accept()) }
    if @receive() is some((_, bytes)) {
      silences = 0
      if device.hear(bytes) is some(ack) { @reply(server, ack) }
    } else {
      silences += 1
    }
  }
}

// Returns the unit as the download left it, or none if no download began.
pub fn download(
  port: net.Port,
  habits: Habits,
  loss: Percent,
  seed: u64,
  from: Host = host,
) -> Radio? {
  var link = Link { socket: net.listen_udp(from, 0), loss, luck: random.new(seed) }
  for _ in 0..max_silences {
    if not link.drops() { _ = Udp.send(link.socket, host, port, radio.hello()) }
    (server, offer) = link.receive() else continue
    var device = radio.take_offer(habits, offer) else continue
    link.run(server, edit device)
    if device.has_begun() { return device }
  }

  none
}
