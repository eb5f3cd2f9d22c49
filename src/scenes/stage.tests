// What the scenes share: starting the server, and playing a unit. A scene runs the real main on a
// simulated network and clock, where every client is at 127.0.0.1.

import net
import random
import server/scenarios { checkpoint, start, udp_connect_to, write_bytes }
import /demo/radio { Habits, Radio, hello }
import /src/helpers { sample_units }
import /src/main

with scenarios

pub const server_port: net.Port = 8090
pub const units_option: List<Text> = ["--units", "units.txt"]

pub const acks_in_pairs = Habits { buffer: 4, ack_every: 2, is_quiet: false, wraps_to: 0 }

pub const mk1 = Habits { buffer: 1, ack_every: 1, is_quiet: false, wraps_to: 0 }
pub const mk2 = Habits { buffer: 4, ack_every: 4, is_quiet: true, wraps_to: 1 }
pub const mk4 = Habits { buffer: 4, ack_every: 2, is_quiet: true, wraps_to: 1 }

// The sample, with the scene's address on line 6.
pub fn listed_as(name: Str) -> Text { sample_units.replace("127.0.0.2 mk2", "127.0.0.1 {name}") }

pub fn arguments(options: [Text] = [], image: Str = "image.bin") -> List<Text> {
  required: List<Text> = ["--listen", "127.0.0.1:{server_port}", "--image", image]
  required + options
}

pub fn with_server(firmware: [u8], scenario: fn()) {
  scenarios.run(main.main, settings: arguments(), files: [("image.bin", firmware)], scenario)
}

pub fn with_fleet(units: [u8], firmware: [u8], scenario: fn()) {
  scenarios.run(
    main.main,
    settings: arguments(units_option),
    files: [("image.bin", firmware), ("units.txt", units)],
    scenario,
  )
}

// These options replace any that the server had.
pub fn restart_with(options: [Text]) { start(arguments(options)) }

// Returns the lines that the server has printed, without the unit's address.
pub fn news(since: scenarios.Checkpoint) -> List<Text> {
  output = since.output()
  output.lines().map(line => "{line.cut(' ').1 else ""}")
}

pub fn packet(kind: u8, token: [u8], rest: [u8]) -> List<u8> { concat([[kind], token, rest]) }

// Sends a datagram, unless it's empty, and returns the next one that arrives within the limit.
pub fn send(unit: Str, bytes: [u8], limit: Duration = 100ms) -> List<u8> {
  write_bytes(unit, bytes, limit).bytes()
}

// Says HELLO, points the unit at its download's own port, and returns that and the OFFER.
pub fn open_download(unit: Str) -> (net.Port, List<u8>) {
  udp_connect_to(unit, server_port)
  reply = write_bytes(unit, hello(), 1s)
  (_, digits) = reply.header("from").cut_last(':')
  number = digits?.to_int() else panic("there was no offer")
  port = net.Port.of(number) else panic("that isn't a port")
  udp_connect_to(unit, port)
  (port, reply.bytes())
}

pub fn get_offer(unit: Str) -> List<u8> { open_download(unit).1 }

pub fn get_token(unit: Str) -> List<u8> { copy get_offer(unit)[1..17] }

pub fn unchanged(datagram: [u8]) -> List<List<u8>> { [datagram] }

// Plays a unit until the server ends the download. `link` turns each datagram from the server into
// those that the unit hears, and `link_back` does the same for the unit's replies.
pub fn download_over(
  unit: Str,
  habits: Habits,
  link: fn([u8]) -> List<List<u8>>,
  link_back: fn([u8]) -> List<List<u8>> = unchanged,
  patience: Duration = 2s,
) -> Radio {
  var device = radio.take_offer(habits, get_offer(unit)) else panic("that isn't an offer")
  var outbox = Deque<List<u8>>()
  outbox.push_back(device.accept())
  while device.end_code is none {
    incoming = send(unit, outbox.pop_front() else [], limit: patience)
    if incoming.is_empty() { break }
    for datagram in link(incoming) {
      if device.hear(datagram) is some(reply) {
        for sent in link_back(reply) { outbox.push_back(sent) }
      }
    }
  }

  device
}

pub fn download(unit: Str, habits: Habits) -> Radio { download_over(unit, habits, unchanged) }

pub fn do_nothing() {}

// Plays a unit on a link that loses this percentage of the datagrams each way, but never END.
// `on_datagram` is called for each that the server sends, even if it's lost.
pub fn download_with_loss(
  unit: Str,
  habits: Habits,
  loss: Int,
  seed: u64 = 1,
  on_datagram: fn() = do_nothing,
) -> Radio {
  var out = random.new(seed), back = random.new(seed + 1)
  download_over(
    unit,
    habits,
    bytes => {
      on_datagram()
      if bytes[0] != 7 and out.below(100) < loss { [] } else { [bytes] }
    },
    reply => if back.below(100) < loss { [] } else { [reply] },
  )
}

// Downloads the whole image, and returns the report's last two lines.
pub fn identify(habits: Habits) -> List<Text> {
  since = checkpoint()
  device = download("unit-{since.at}", habits)
  expect device.end_code == 0 and device.has_image()
  copy news(since).last_items(2)
}

// Returns the report of a download that ends with this code. Only code 0 leaves the whole image.
pub fn report_of(habits: Habits, end_code: u8, loss: Int = 0) -> List<Text> {
  since = checkpoint()
  device = download_with_loss("unit-{since.at}", habits, loss)
  expect device.end_code == end_code and device.has_image() == (end_code == 0)
  news(since)
}
