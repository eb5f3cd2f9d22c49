// Listed units whose download ends without a fallback, though another kind fits their replies.

import server/scenarios { checkpoint }
import /demo/radio { Habits }
import /proofs/likeness { habits_of }
import /src/behavior { Behavior }
import /src/helpers { firmware_of }
import ./stage {
  download, download_over, download_with_loss, listed_as, mk2, news, report_of, restart_with,
  unchanged, units_option, with_fleet,
}

with scenarios

const old_and_new = """
  kind old buffer 4 ack 3 discards quietly wraps zero
  kind new buffer 4 ack 3 discards quietly wraps one
  at 127.0.0.1 old
  """

const old_unit = Habits { buffer: 4, ack_every: 3, is_quiet: true, wraps_to: 0 }
const new_unit = Habits { ..old_unit, wraps_to: 1 }

fn kind_of(name: Str, habits: Habits) -> Text {
  discards = if habits.is_quiet { "quietly" } else { "openly" }
  wraps = if habits.wraps_to == 0 { "zero" } else { "one" }
  "kind {name} buffer {habits.buffer} ack {habits.ack_every} discards {discards} wraps {wraps}\n"
}

test "a swapped unit that's called complete with a wrong image has its line pointed out" {
  with_fleet(old_and_new, firmware_of(257), () => {
    since = checkpoint()
    device = download("unit", new_unit)
    expect device.end_code == 0 and not device.has_image()
    expect news(since) == [
      "started: 257 blocks",
      "check line 3 of the units file: new also fits, and may have misplaced a block",
      "complete: 257 blocks in 65 bursts, with 1 sent again",
      "must be: buffer 4, acknowledges every 3, discards quietly, wraps to zero",
      "kind: old",
    ]
  })
}

test "there's no line to check if no other kind may have misplaced a block, or after a fallback" {
  (habits, block_count, end_code) = each(
    (old_unit, 257, u8(0)),
    (old_unit, 586, u8(0)),
    (new_unit, 255, u8(0)),
    (new_unit, 586, u8(1)),
  )
  with_fleet(old_and_new, firmware_of(block_count), () => {
    report = report_of(habits, end_code)
    expect not report.any(line => line.starts_with("check"))
    expect report.any(line => line.contains("a block may be misplaced")) == (end_code == 1)
  })
}

test "a unit whose replies never cross its line out doesn't fall back, but the line is pointed out" {
  with_fleet(listed_as("mk2"), firmware_of(586), () => {
    expect report_of(Habits { ..mk2, buffer: 6, wraps_to: 0 }, 2)[1..] == [
      "check line 6 of the units file: mk5 also fits, and may have misplaced a block",
      "stopped after 255 of 586 blocks: the unit replies, but stores nothing more",
      "must be: buffer 4, acknowledges every 4, discards quietly, wraps to one",
      "kind: mk2",
    ]
  })
}

test "each kind that may have misplaced a block is named in order, unless --rollover rules it out" {
  units = """
    kind wide buffer 4-6 ack 3 discards any wraps any
    kind other buffer 4 ack 4 discards quietly wraps one
    {old_and_new}
    """
  with_fleet(units, firmware_of(257), () => {
    since = checkpoint()
    _ = download("unit", new_unit)
    expect news(since)[1]
      == "check line 5 of the units file: wide or new also fits, and may have misplaced a block"

    restart_with(units_option + ["--rollover", "zero"])
    later = checkpoint()
    _ = download("later", new_unit)
    expect news(later)[1].starts_with("complete: ")
  })
}

test "a unit that's truly listed has its line pointed out if its replies leave that open" {
  with_fleet(old_and_new, firmware_of(257), () => {
    since = checkpoint()

    // Block 256 is lost the first time, which looks as if it was discarded.
    var is_lost = false
    device = download_over("unit", old_unit, bytes => {
      if is_lost or bytes[0] != 4 or bytes[21] != 0 { return [bytes] }
      is_lost = true
      []
    })

    expect device.end_code == 0 and device.has_image()
    expect news(since)[1].starts_with("check line 3 of the units file: new also fits")
  })
}

test "a block that no reply accounts for may have been misplaced too" {
  with_fleet(listed_as("mk2"), firmware_of(586), () => {
    since = checkpoint()
    var is_silent = false
    device = download_over("unit", mk2, unchanged, reply => {
      if reply[22] == 1 { is_silent = true }
      if is_silent { [] } else { [reply] }
    })

    expect device.end_code == 3
      and news(since)[1..3] == [
        "check line 6 of the units file: mk5 also fits, and may have misplaced a block",
        "stopped after 252 of 586 blocks: the unit doesn't reply",
      ]
  })
}

test "a described unit that misplaces a block always has its line pointed out" (
  truth: Behavior,
  twin: Behavior,
  seed: u32,
) {
  set_time_limit(120s)

  // With the unit's own interval, the line may last until the rollover or beyond.
  habits = Habits { ..habits_of(truth), is_quiet: each(true, false), wraps_to: each(0, 1) }
  listed = Habits { ..habits_of(twin), ack_every: habits.ack_every, wraps_to: 1 - habits.wraps_to }
  units = "at 127.0.0.1 listed\n" + kind_of("listed", listed) + kind_of("real", habits)
  firmware = firmware_of(257 + seed % 4)
  loss = each(0, 10)
  with_fleet(units, firmware, () => {
    since = checkpoint()
    device = download_with_loss("unit", habits, loss, seed)
    report = news(since)
    expect firmware.starts_with(device.flash)
      or report.has("doesn't match line 1 of the units file")
      or report.has(
        "check line 1 of the units file: real also fits, and may have misplaced a block"
      )
  })
}
