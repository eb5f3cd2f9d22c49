// Links that reorder frames, and bursts that store nothing.

import random
import server/scenarios { checkpoint }
import /demo/radio { Habits, Radio }
import /proofs/likeness { habits_of }
import /src/behavior { Behavior, Rollover }
import /src/helpers { BuiltIn, firmware_of }
import ./stage { acks_in_pairs, download_over, get_offer, news, send, with_server }

with scenarios

data Flight { arrival: MonotonicTime, datagram: List<u8> }

// Plays a unit on a link that loses nothing, but holds each datagram back, in either direction.
fn download_with_delays(habits: Habits, delay: fn([u8]) -> Duration) -> Radio {
  unit = "unit-{checkpoint().at}"
  var device = radio.take_offer(habits, get_offer(unit)) else panic("that isn't an offer")
  var flights: List<Flight> = [Flight { arrival: Clock.monotonic(), datagram: device.accept() }]
  while device.end_code is none {
    flights.sort_by(flight => flight.arrival)
    var outgoing = List<u8>()
    if flights.first() is some(first) and first.arrival <= Clock.monotonic() {
      datagram = flights.remove(0).datagram
      if datagram[0] is 3 | 6 {
        outgoing = datagram
      } else {
        if device.hear(datagram) is some(reply) {
          flights.push(Flight { arrival: Clock.monotonic() + delay(reply), datagram: reply })
        }

        continue
      }
    }

    limit = flights.first().map(next => max(next.arrival - Clock.monotonic(), 1us)) else 6s
    incoming = send(unit, outgoing, limit)
    if incoming.is_empty() {
      expect not flights.is_empty()
    } else {
      flights.push(Flight { arrival: Clock.monotonic() + delay(incoming), datagram: incoming })
    }
  }

  device
}

type Disorder = blocks_last | reversed | random

fn check_delays(truth: Behavior, block_count: Int, seed: u32) {
  disorder = each(Disorder.all)
  with_server(firmware_of(block_count), () => {
    var luck = random.new(seed), last_sent = Clock.monotonic(), lead = 0
    device = download_with_delays(habits_of(truth), datagram => match disorder {
      :blocks_last => if datagram[0] == 4 { 500ms } else { 0s }
      :random => Duration.from_ms(luck.below(501))
      :reversed => {
        // Each datagram overtakes those that were sent just before it.
        lead = if Clock.monotonic() - last_sent < 500ms { (lead + 1) % 13 } else { 0 }
        last_sent = Clock.monotonic()
        500ms - 40ms * lead
      }
    })

    if device.end_code == 1 {
      expect not truth.acks_discards and truth.rollover == :one and device.blocks_stored == 255
    } else {
      expect device.end_code == 0 and device.has_image()
    }
  })
}

// A scene takes 3 ms over each datagram, so a delay of 2 ms with a timeout of 50 ms is scaled up.
test "a unit is finished though polls always overtake blocks" {
  (buffer, is_quiet) = each((8, false), (4, true))
  with_server(firmware_of(586), () => {
    habits = Habits { buffer, ack_every: 4, is_quiet, wraps_to: 0 }
    device = download_with_delays(habits, datagram => if datagram[0] == 4 { 40ms } else { 0s })
    expect device.end_code == 0 and device.has_image()
  })
}

test "delays of up to half a timeout stop no unit" (truth: BuiltIn, seed: u32) {
  set_time_limit(120s)
  check_delays(truth, 20, seed)
}

test "delays of up to half a timeout stop no unit at the rollover, unless it needs the probe" {
  set_time_limit(120s)
  truth = Behavior {
    buffer: each(1, 4, 8),
    ack_interval: 3,
    acks_discards: each(true, false),
    rollover: each(Rollover.all),
  }

  check_delays(truth, 258, 1)
}

test "a link that always reorders still shows what the unit is, and lets a rollover probe through" {
  with_server(firmware_of(260), () => {
    since = checkpoint()
    habits = Habits { buffer: 8, ack_every: 4, is_quiet: true, wraps_to: 1 }
    device = download_with_delays(habits, datagram => if datagram[0] == 4 { 500ms } else { 0s })
    expect device.has_image()
      and news(since).last()
        == "is one of 2: buffer 8, acknowledges every 4, discards openly or quietly, wraps to one"
  })
}

test "a unit that stores nothing gets 20 bursts, and is then sent END with code 2" {
  with_server("firmware", () => {
    since = checkpoint()
    var blocks_lost = 0
    device = download_over("unit", acks_in_pairs, bytes => {
      if bytes[0] != 4 { return [bytes] }
      blocks_lost += 1
      []
    })

    expect blocks_lost == 20 and device.end_code == 2
    expect news(since).has("stopped after 0 of 1 block: the unit replies, but stores nothing more")
  })
}

test "the last four of 20 bursts are spaced by a sixteenth of a timeout, a quarter, and then one" {
  with_server("firmware", () => {
    var block_sent = Clock.monotonic(), gaps = List<Duration>()
    device = download_over("unit", acks_in_pairs, bytes => {
      if bytes[0] == 4 {
        block_sent = Clock.monotonic()
        return []
      }

      if bytes[0] == 5 { gaps.push(Clock.monotonic() - block_sent) }
      [bytes]
    })

    // The scene itself takes a few milliseconds over each datagram.
    spacings = List.filled(16, 0s) + [62_500us, 250ms, 1s, 1s]
    expect device.end_code == 2 and gaps.size == spacings.size
    for at, gap in gaps { expect spacings[at] - 5ms <= gap <= spacings[at] + 5ms }
  })
}
