// An ordinary download: its packets, what it survives, and its report.

import random
import tasks
import server/scenarios { checkpoint }
import /demo/radio { Habits }
import /src/helpers { firmware_of }
import ./stage {
  acks_in_pairs, download, download_over, get_token, news, packet, report_of, send, unchanged,
  with_server,
}

with scenarios

test "a download's packets are as PROTOCOL.md has them" {
  with_server("firmware", () => {
    token = get_token("unit")
    expect send("unit", packet(3, token, []))
      == packet(4, token, concat([[0, 0, 0, 1, 1], "firmware"]))
    expect send("unit", []) == packet(5, token, [0, 0, 0, 2])
    expect send("unit", packet(6, token, [0, 0, 0, 2, 1, 1])) == packet(7, token, [0])
  })
}

test "a reply counts however late it is, but only if it's well formed and has the token" {
  with_server("firmware", () => {
    token = get_token("unit")
    _ = send("unit", packet(3, token, []))
    _ = send("unit", [])
    ack = packet(6, token, [0, 0, 0, 2, 1, 1])
    forged = packet(6, get_token("stranger"), ack[17..])
    expect send("unit", forged, limit: 2s) == packet(5, token, [0, 0, 0, 3])
    expect send("unit", ack[..22], limit: 2s) == packet(5, token, [0, 0, 0, 4])
    expect send("unit", ack + [0], limit: 2s) == packet(5, token, [0, 0, 0, 5])
    expect send("unit", ack) == packet(7, token, [0])
  })
}

test "different units download at the same time" {
  firmware = firmware_of(260)
  fleet = [
    acks_in_pairs,
    Habits { buffer: 1, ack_every: 5, is_quiet: false, wraps_to: 1 },
    Habits { buffer: 7, ack_every: 8, is_quiet: true, wraps_to: 0 },
  ]

  with_server(firmware, () => {
    for device in tasks.map_index(fleet.size, i => download("unit-{i}", fleet[i])) {
      expect device.end_code == 0 and device.flash == firmware and device.has_image()
    }
  })
}

test "the image survives frames that are lost, or repeated a whole lap of the counter later" {
  firmware = firmware_of(520)
  with_server(firmware, () => {
    var rng = random.new(7), past = List<List<u8>>()
    device = download_over("unit", Habits { ..acks_in_pairs, wraps_to: each(0, 1) }, bytes => {
      past.push(bytes)
      echo = past[rng.below(past.size)]
      if rng.below(10) == 0 { [echo] } else { [bytes, echo] }
    })

    expect device.flash == firmware
  })
}

test "the image survives replies that come late, twice or out of order" {
  firmware = firmware_of(270)
  with_server(firmware, () => {
    since = checkpoint()
    var rng = random.new(7), held = List<List<u8>>()
    device = download_over(
      "unit",
      Habits { ..acks_in_pairs, wraps_to: each(0, 1) },
      unchanged,
      reply => {
        held.push(reply)
        if rng.below(3) == 0 { return [] }
        if rng.below(3) == 0 { held.push(reply) }
        rng.shuffle(edit held)
        held.split_off(rng.below(held.size))
      },
      patience: 6s,
    )

    expect device.end_code == 0 and device.flash == firmware
    rollover = if device.habits.wraps_to == 0 { "zero" } else { "one" }
    expect news(since).last()
      == "must be: buffer 4, acknowledges every 2, discards openly, wraps to {rollover}"
  })
}

test "the server reports its pace as it learns, and then what the unit must be" {
  with_server(firmware_of(260), () => {
    since = checkpoint()
    _ = download("unit", Habits { ..acks_in_pairs, wraps_to: 1 })
    expect news(since) == [
      "started: 260 blocks",
      "at block 2: 56 behaviors left, sending 2 at a time",
      "at block 6: 20 behaviors left, sending 4 at a time",
      "at block 12: 6 behaviors left, sending 4 at a time",
      "at block 16: 2 behaviors left, sending 4 at a time",
      "at block 255: 1 behavior left, sending 4 at a time",
      "complete: 260 blocks in 66 bursts, with 3 sent again",
      "must be: buffer 4, acknowledges every 2, discards openly, wraps to one",
    ]
  })
}

test "the example in README.md gets the lines that it shows" {
  with_server(firmware_of(586), () => {
    expect report_of(Habits { buffer: 6, ack_every: 3, is_quiet: false, wraps_to: 1 }, 0) == [
      "started: 586 blocks",
      "at block 2: 168 behaviors left, sending 2 at a time",
      "at block 6: 20 behaviors left, sending 4 at a time",
      "at block 12: 6 behaviors left, sending 4 at a time",
      "at block 17: 4 behaviors left, sending 5 at a time",
      "at block 23: 2 behaviors left, sending 6 at a time",
      "at block 255: 1 behavior left, sending 6 at a time",
      "complete: 586 blocks in 100 bursts, with 2 sent again",
      "must be: buffer 6, acknowledges every 3, discards openly, wraps to one",
    ]
  })
}

test "the numbers in a long download's lines have no commas" {
  set_time_limit(120s)
  with_server(firmware_of(8192), () => {
    since = checkpoint()
    _ = download("unit", Habits { buffer: 8, ack_every: 8, is_quiet: false, wraps_to: 0 })
    expect news(since).first() == "started: 8192 blocks"
    expect news(since).has("complete: 8192 blocks in 1026 bursts, with 1 sent again")
  })
}

test "a unit that fits no description is sent nothing more" {
  with_server("firmware", () => {
    since = checkpoint()
    token = get_token("unit")
    _ = send("unit", packet(3, token, []))
    _ = send("unit", [])
    expect send("unit", packet(6, token, [0, 0, 0, 2, 1, 77])) == packet(7, token, [4])
    expect news(since)[1..] == [
      "stopped after 0 of 1 block: no described behavior explains the replies",
      "is none of the described units",
    ]
  })
}
