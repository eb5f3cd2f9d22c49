// Slow and silent units: how often they are polled, and when they are given up on.

import server/scenarios { checkpoint, wait }
import /demo/radio { Habits, Radio }
import /proofs/likeness { habits_of }
import /src/helpers { BuiltIn, firmware_of }
import ./stage {
  acks_in_pairs, download_over, download_with_loss, get_token, news, packet, restart_with, send,
  with_server,
}

with scenarios

// With the most, a dozen frames just fit in 30 timeouts of 50 ms.
type FrameMs = Int where 1 <= it <= 125

fn set_timeout(timeout: Duration) { restart_with(["--timeout", "{timeout}"]) }

// Plays a unit that takes `frame_time` over each block or poll, and has to be done within `limit`.
// It hears nothing after the block with the counter `last`, until END.
fn download_slowly(
  habits: Habits,
  frame_time: Duration,
  limit: Duration,
  last: u8? = none,
) -> Radio {
  began = Clock.monotonic()
  var is_deaf = false
  download_over("unit-{checkpoint().at}", habits, bytes => {
    expect Clock.monotonic() - began <= limit
    if bytes[0] == 7 { return [bytes] }
    if is_deaf { return [] }
    is_deaf = bytes[0] == 4 and bytes[21] == last
    wait(frame_time)
    [bytes]
  })
}

test "a unit that falls silent is given up on, with nothing crossed out" {
  with_server("firmware", () => {
    since = checkpoint()
    _ = send("unit", packet(3, get_token("unit"), []))
    wait(32s)
    expect news(since)[1] == "stopped after 0 of 1 block: the unit doesn't reply"
    expect news(since)[2].starts_with("is one of 256: ")
  })
}

test "a silent unit is polled 30 times, a timeout apart, and is then sent END with code 3" {
  with_server("firmware", () => {
    token = get_token("unit")
    expect send("unit", packet(3, token, []))[0] == 4 and send("unit", [])[0] == 5
    for poll in u8(1)..=30 {
      expect send("unit", [], limit: 900ms).is_empty()
      expect send("unit", [], limit: 200ms) == packet(5, token, [0, 0, 0, 2 + poll])
    }

    expect send("unit", [], limit: 2s) == packet(7, token, [3])
    expect send("unit", [], limit: 30s).is_empty()
  })
}

// At 1200 baud a block takes about 4.5 s, so a burst of 8 outlasts 30 polls.
test "a unit on a slow link isn't given up on while it acknowledges each block" {
  firmware = firmware_of(40)
  habits = Habits { buffer: 8, ack_every: 1, is_quiet: false, wraps_to: 0 }
  with_server(firmware, () => {
    device = download_over("unit", habits, bytes => {
      if bytes[0] == 4 { wait(4500ms) }
      [bytes]
    })

    expect device.end_code == 0 and device.flash == firmware
  })
}

test "a unit that takes over a timeout for each frame keeps its pace" {
  (buffer, ack_every, block_count, frame_time, limit) =
    each((1, 1, 59, 60ms, 22s), (1, 1, 59, 100ms, 36s), (6, 3, 100, 100ms, 36s))
  with_server(firmware_of(block_count), () => {
    set_timeout(50ms)
    habits = Habits { buffer, ack_every, is_quiet: false, wraps_to: 0 }
    device = download_slowly(habits, frame_time, limit)
    expect device.end_code == 0 and device.has_image()
  })
}

test "no slow unit takes over twice as long as it would with an ample timeout" (
  truth: BuiltIn,
  frame_ms: FrameMs,
) {
  set_time_limit(120s)
  frame_time = each(Duration.from_ms(frame_ms), 125ms)
  with_server(firmware_of(60), () => {
    set_timeout(1m)
    began = Clock.monotonic()
    _ = download_slowly(habits_of(truth), frame_time, 1m)
    ample = Clock.monotonic() - began

    set_timeout(50ms)
    expect download_slowly(habits_of(truth), frame_time, ample * 2).has_image()
  })
}

test "a prompt unit never waits over a timeout, whatever is lost" (truth: BuiltIn, seed: u32) {
  set_time_limit(120s)
  with_server(firmware_of(40), () => {
    var heard_at = Clock.monotonic()
    device = download_with_loss("unit", habits_of(truth), loss: 25, seed, () => {
      expect Clock.monotonic() - heard_at < 1100ms
      heard_at = Clock.monotonic()
    })

    expect device.has_image()
  })
}

test "a unit that was late once is polled after one timeout again, once it's prompt" {
  with_server(firmware_of(60), () => {
    var heard = 0
    began = Clock.monotonic()
    device = download_over("unit", acks_in_pairs, bytes => {
      heard += 1
      if heard == 1 { wait(20s) }
      if 60 < heard < 70 { [] } else { [bytes] }
    })

    // The unit gives up after 2 s of silence.
    expect device.has_image() and Clock.monotonic() - began > 21s
  })
}

test "a slow unit that falls silent is sent END with code 3" {
  with_server(firmware_of(100), () => {
    set_timeout(50ms)
    habits = Habits { buffer: 6, ack_every: 3, is_quiet: false, wraps_to: 0 }
    device = download_slowly(habits, 100ms, 36s, last: 50)
    expect device.end_code == 3 and device.blocks_stored == 50
  })
}
