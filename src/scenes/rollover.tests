// Getting past block 255: the rollover probe, the buffer check and --rollover.

import server/scenarios { checkpoint, wait }
import /demo/radio { Habits }
import /src/helpers { firmware_of }
import /src/model { Block }
import ./stage {
  acks_in_pairs, download, download_over, get_token, news, packet, restart_with, send, with_fleet,
  with_server,
}

with scenarios

const quiet_with_8 = Habits { buffer: 8, ack_every: 4, is_quiet: true, wraps_to: 1 }

// Downloads the whole image, and returns the blocks that were sent after the last copy of
// block 240.
fn blocks_after_240(habits: Habits) -> List<Block> {
  var blocks = List<Block>()
  device = download_over("unit", habits, bytes => {
    // Each block of the test's image begins with its position.
    if bytes[0] == 4 and bytes.be32(22) is some(position) {
      if position == 240 {
        blocks.clear()
      } else {
        blocks.push(Block { position, counter: bytes[21] })
      }
    }

    [bytes]
  })

  expect device.end_code == 0 and device.has_image()
  blocks
}

const blocks_241_to_248 = List.filled_by(8, i => Block { position: 241 + i, counter: u8(241 + i) })
const rollover_probe = List.filled(3, Block { position: 256, counter: 1 })

test "with no safe step left, the server stops and names the difference" {
  firmware = firmware_of(260)
  with_server(firmware, () => {
    since = checkpoint()
    device = download("unit", Habits { ..acks_in_pairs, buffer: 7, is_quiet: true, wraps_to: 1 })
    expect device.end_code == 1 and device.flash == firmware[..255 * 512]
    expect news(since).last_items(2) == [
      "stopped after 255 of 260 blocks: the counter rollover is unresolved. Block 256 wasn't stored "
        + "under its safe counter, and under counter 1 a unit that wraps to zero would store it as "
        + "block 257",
      "is one of 8: buffer 7 or 8, acknowledges every 2, discards openly or quietly, "
        + "wraps to one or zero",
    ]
  })
}

test "an operator who knows the rollover can finish a unit that won't show it" {
  firmware = firmware_of(260)
  with_server(firmware, () => {
    restart_with(["--rollover", "one"])
    device = download("unit", Habits { ..acks_in_pairs, is_quiet: true, wraps_to: 1 })
    expect device.end_code == 0 and device.flash == firmware
  })
}

test "--rollover keeps just the behaviors that wrap that way" {
  (name, wraps_to) = each(("zero", u8(0)), ("one", u8(1)))
  firmware = firmware_of(260)
  with_server(firmware, () => {
    restart_with(["--rollover", name])
    since = checkpoint()
    _ = send("silent", packet(3, get_token("silent"), []))
    wait(32s)
    expect news(since).last()
      == "is one of 128: buffer 1 to 8, acknowledges every 1 to 8, discards openly or quietly, "
        + "wraps to {name}"

    device = download("unit", Habits { ..acks_in_pairs, wraps_to })
    expect device.end_code == 0 and device.flash == firmware
  })
}

test "a unit with a larger buffer than any described is stopped before a probe can fool it" {
  with_server(firmware_of(260), () => {
    device = download("unit", Habits { ..acks_in_pairs, buffer: 12, is_quiet: true })
    expect device.end_code == 4 and not device.has_image()
  })
}

test "a quiet unit with a buffer over 8 is finished, or stopped unharmed" {
  firmware = firmware_of(each(256, 586))
  habits = Habits { buffer: each(9, 12, 16), ack_every: 6, is_quiet: true, wraps_to: each(0, 1) }
  with_server(firmware, () => {
    device = download("unit", habits)
    expect firmware.starts_with(device.flash)
    expect device.end_code == if device.has_image() { 0 } else { 4 }
  })
}

test "a quiet unit with a buffer of 8 that wraps to one is finished" {
  firmware = firmware_of(586)
  with_server(firmware, () => {
    device = download("unit", quiet_with_8)
    expect device.end_code == 0 and device.flash == firmware
  })
}

test "the buffer check leaves a larger buffer with 249 good blocks, and --rollover finishes it" {
  firmware = firmware_of(586)
  habits = Habits { buffer: 12, ack_every: 2, is_quiet: true, wraps_to: 1 }
  with_server(firmware, () => {
    since = checkpoint()
    stopped = download("stopped", habits)
    expect stopped.end_code == 4 and stopped.flash == firmware[..249 * 512]
    expect news(since)
      .has("stopped after 240 of 586 blocks: no described behavior explains the replies")

    restart_with(["--rollover", "one"])
    finished = download("finished", habits)
    expect finished.end_code == 0 and finished.flash == firmware
  })
}

test "with no units file, the buffer check follows block 240, and the rollover probe block 248" {
  with_server(firmware_of(586), () => {
    since = checkpoint()
    buffer_check = List.filled(3, Block { position: 249, counter: 249 })
    expect blocks_after_240(quiet_with_8)[..14] == buffer_check + blocks_241_to_248 + rollover_probe
    expect news(since).has("complete: 586 blocks in 76 bursts, with 11 sent again")
  })
}

test "with a units file there's no buffer check, even if it has just the built-in behaviors" {
  with_fleet("kind all buffer 1-8 ack 1-8 discards any wraps any", firmware_of(586), () => {
    since = checkpoint()
    expect blocks_after_240(quiet_with_8)[..11] == blocks_241_to_248 + rollover_probe
    expect news(since).has("complete: 586 blocks in 76 bursts, with 8 sent again")
  })
}
