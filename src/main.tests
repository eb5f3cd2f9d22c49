// These tests run the real main on a simulated network and clock.

import server/scenarios { checkpoint, run_command, send_sigterm }
import /demo/radio { Habits }
import /proofs/likeness { habits_of }
import ./behavior { Behavior }
import ./helpers { firmware_of, sample_units }
import ./scenes/stage {
  arguments, download, download_over, download_with_loss, get_token, identify, listed_as, mk1, mk2,
  mk4, news, packet, report_of, restart_with, send, unchanged, units_option, with_fleet,
  with_server,
}

with scenarios

const mismatch = "doesn't match line 6 of the units file"

fn mismatches(report: [Text]) -> List<Text> {
  report.filter(line => line.starts_with("doesn't match"))
}

const old_and_new = """
  kind old buffer 4 ack 3 discards quietly wraps zero
  kind new buffer 4 ack 3 discards quietly wraps one
  at 127.0.0.1 old
  """

const old_unit = Habits { buffer: 4, ack_every: 3, is_quiet: true, wraps_to: 0 }
const new_unit = Habits { ..old_unit, wraps_to: 1 }

fn kind_of(name: Str, habits: Habits) -> Text {
  discards = if habits.is_quiet { "quietly" } else { "openly" }
  wraps = if habits.wraps_to == 0 { "zero" } else { "one" }
  "kind {name} buffer {habits.buffer} ack {habits.ack_every} discards {discards} wraps {wraps}\n"
}

// Returns what the server says as it refuses to start.
fn refusal_of(units: [u8], options: [Text] = units_option) -> Text {
  var message = ""
  scenarios.run(
    main,
    autostart: false,
    files: [("image.bin", "firmware"), ("units.txt", units)],
    () => {
      refusal = run_command(arguments(options).join(" "))
      expect refusal.exit_code == 2 and refusal.stdout == ""
      message = refusal.stderr
    },
  )

  message
}

// The sample, and then a comment of bytes that aren't UTF-8.
fn units_of_size(size: Int) -> List<u8> {
  var bytes = concat([sample_units, " #"])
  bytes.grow_to(size, 0xff)
  bytes
}

test "a shutdown doesn't wait for a download" {
  with_server("firmware", () => {
    _ = send("unit", packet(3, get_token("unit"), []))
    since = checkpoint()
    send_sigterm()
    expect since.exit_codes() == [0] and checkpoint().at - since.at < 1000
  })
}

test "a missing or empty image is refused" {
  scenarios.run(main, autostart: false, files: [("empty", "")], () => {
    refusal = run_command(arguments(image: each("missing", "empty")).join(" "))
    expect refusal.exit_code == 2 and refusal.stdout == ""
  })
}

test "a unit that doesn't match its line goes on as another kind, each time that it comes" {
  with_fleet(listed_as("mk2"), firmware_of(586), () => {
    for _ in 0..2 {
      expect report_of(mk1, 0) == [
        "started: 586 blocks",
        mismatch,
        "at block 4: 1 behavior left, sending 1 at a time",
        "complete: 586 blocks in 583 bursts, with 0 sent again",
        "must be: buffer 1, acknowledges every 1, discards openly, wraps to zero",
        "kind: mk1",
      ]
    }
  })
}

test "after a fallback, a unit is probed and sped up" {
  mk3 = Habits { buffer: 11, ack_every: 12, is_quiet: false, wraps_to: 0 }
  with_fleet(listed_as("mk2"), firmware_of(586), () => {
    report = report_of(mk3, 0)
    [ending, verdict, kinds] = report.last_items(3) else panic("the report is too short")
    expect ending.words().get(4)?.to_int() is some(bursts) and bursts < 100
    expect verdict == "must be: buffer 11, acknowledges every 12, discards openly, wraps to zero"
    expect kinds == "kind: mk3" and mismatches(report) == [mismatch]

    lossy = report_of(mk3, 0, loss: 10)
    expect lossy.last() == "kind: mk3" and mismatches(lossy) == [mismatch]
  })
}

test "after a fallback, a quiet unit gets its rollover probe" {
  with_fleet(listed_as("mk2"), firmware_of(586), () => {
    report = report_of(mk4, 0)
    expect mismatches(report) == [mismatch]
    expect report.last_items(2)
      == ["must be: buffer 4, acknowledges every 2, discards quietly, wraps to one", "kind: mk4"]
  })
}

test "a unit that matches its line is unaffected by another's fallback at the same address" {
  listed_report: List<Text> = [
    "started: 586 blocks",
    "complete: 586 blocks in 147 bursts, with 0 sent again",
    "must be: buffer 4, acknowledges every 4, discards quietly, wraps to one",
    "kind: mk2",
  ]

  with_fleet(listed_as("mk2"), firmware_of(586), () => {
    since = checkpoint()
    devices = tasks.map_index(2, i => download("unit-{i}", [mk1, mk2][i]))
    expect devices.all(device => device.has_image())
    expect mismatches(news(since)) == [mismatch] and news(since).has("kind: mk1")
    expect listed_report.all(line => news(since).has(line))

    expect report_of(mk2, 0) == listed_report
    lossy = report_of(mk2, 0, loss: 20)
    expect mismatches(lossy).is_empty() and lossy.last() == "kind: mk2"
  })
}

test "after a fallback, kinds that can't be told apart safely are both named" {
  with_fleet("{sample_units}\nat 127.0.0.1 mk1", firmware_of(586), () => {
    report = report_of(mk2, 1)
    expect mismatches(report) == ["doesn't match line 7 of the units file"]
    expect report[report.size - 3].starts_with(
      "stopped after 255 of 586 blocks: the counter rollover is unresolved."
    )
    expect report.last_items(2) == [
      "is one of 2: buffer 4 or 6, acknowledges every 4, discards quietly, wraps to one or zero",
      "kind: mk2 or mk5",
    ]
  })
}

test "a unit of no kind is told so, and is only said not to match a line if it has one" {
  is_listed = each(true, false)
  with_fleet(if is_listed { listed_as("mk2") } else { sample_units }, firmware_of(586), () => {
    report = report_of(Habits { buffer: 3, ack_every: 7, is_quiet: false, wraps_to: 0 }, 4)
    expect mismatches(report) == if is_listed { [mismatch] } else { [] }
    expect report.last_items(2) == ["is none of the described units", "kind: none of those listed"]
  })
}

test "--rollover narrows the kinds that a unit falls back on" {
  with_fleet(listed_as("mk2"), firmware_of(586), () => {
    restart_with(units_option + ["--rollover", "one"])
    report = report_of(mk4, 0)
    expect mismatches(report) == [mismatch] and report.last() == "kind: mk4"
    expect report_of(mk1, 4)[1..] == [
      mismatch,
      "stopped after 0 of 586 blocks: no described behavior explains the replies",
      "is none of the described units",
      "kind: none of those listed",
    ]
  })
}

test "a unit that misplaced a block before its fallback is sent END with code 1, and told why" {
  with_fleet(listed_as("mk5"), firmware_of(586), () => {
    expect report_of(mk2, 1)[1..] == [
      mismatch,
      "stopped after 257 of 586 blocks: a block may be misplaced. It was sent for the kinds on the "
        + "`at` line, and a unit whose counter wraps to one may have taken it for another",
      "must be: buffer 4, acknowledges every 4, discards quietly, wraps to one",
      "kind: mk2",
    ]
  })
}

test "a swapped unit that's called complete with a wrong image has its line pointed out" {
  with_fleet(old_and_new, firmware_of(257), () => {
    since = checkpoint()
    device = download("unit", new_unit)
    expect device.end_code == 0 and not device.has_image()
    expect news(since) == [
      "started: 257 blocks",
      "check line 3 of the units file: new also fits, and may have misplaced a block",
      "complete: 257 blocks in 65 bursts, with 1 sent again",
      "must be: buffer 4, acknowledges every 3, discards quietly, wraps to zero",
      "kind: old",
    ]
  })
}

test "there's no line to check if no other kind may have misplaced a block, or after a fallback" {
  (habits, block_count, end_code) = each(
    (old_unit, 257, u8(0)),
    (old_unit, 586, u8(0)),
    (new_unit, 255, u8(0)),
    (new_unit, 586, u8(1)),
  )
  with_fleet(old_and_new, firmware_of(block_count), () => {
    report = report_of(habits, end_code)
    expect not report.any(line => line.starts_with("check"))
    expect report.any(line => line.contains("a block may be misplaced")) == (end_code == 1)
  })
}

test "a unit whose replies never cross its line out doesn't fall back, but the line is pointed out" {
  with_fleet(listed_as("mk2"), firmware_of(586), () => {
    expect report_of(Habits { ..mk2, buffer: 6, wraps_to: 0 }, 2)[1..] == [
      "check line 6 of the units file: mk5 also fits, and may have misplaced a block",
      "stopped after 255 of 586 blocks: the unit replies, but stores nothing more",
      "must be: buffer 4, acknowledges every 4, discards quietly, wraps to one",
      "kind: mk2",
    ]
  })
}

test "each kind that may have misplaced a block is named in order, unless --rollover rules it out" {
  units = """
    kind wide buffer 4-6 ack 3 discards any wraps any
    kind other buffer 4 ack 4 discards quietly wraps one
    {old_and_new}
    """
  with_fleet(units, firmware_of(257), () => {
    since = checkpoint()
    _ = download("unit", new_unit)
    expect news(since)[1]
      == "check line 5 of the units file: wide or new also fits, and may have misplaced a block"

    restart_with(units_option + ["--rollover", "zero"])
    later = checkpoint()
    _ = download("later", new_unit)
    expect news(later)[1].starts_with("complete: ")
  })
}

test "a unit that's truly listed has its line pointed out if its replies leave that open" {
  with_fleet(old_and_new, firmware_of(257), () => {
    since = checkpoint()

    // Block 256 is lost the first time, which looks as if it was discarded.
    var is_lost = false
    device = download_over("unit", old_unit, bytes => {
      if is_lost or bytes[0] != 4 or bytes[21] != 0 { return [bytes] }
      is_lost = true
      []
    })

    expect device.end_code == 0 and device.has_image()
    expect news(since)[1].starts_with("check line 3 of the units file: new also fits")
  })
}

test "a block that no reply accounts for may have been misplaced too" {
  with_fleet(listed_as("mk2"), firmware_of(586), () => {
    since = checkpoint()
    var is_silent = false
    device = download_over("unit", mk2, unchanged, reply => {
      if reply[22] == 1 { is_silent = true }
      if is_silent { [] } else { [reply] }
    })

    expect device.end_code == 3
      and news(since)[1..3] == [
        "check line 6 of the units file: mk5 also fits, and may have misplaced a block",
        "stopped after 252 of 586 blocks: the unit doesn't reply",
      ]
  })
}

test "a described unit that misplaces a block always has its line pointed out" (
  truth: Behavior,
  twin: Behavior,
  seed: u32,
) {
  set_time_limit(120s)

  // With the unit's own interval, the line may last until the rollover or beyond.
  habits = Habits { ..habits_of(truth), is_quiet: each(true, false), wraps_to: each(0, 1) }
  listed = Habits { ..habits_of(twin), ack_every: habits.ack_every, wraps_to: 1 - habits.wraps_to }
  units = "at 127.0.0.1 listed\n" + kind_of("listed", listed) + kind_of("real", habits)
  firmware = firmware_of(257 + seed % 4)
  loss = each(0, 10)
  with_fleet(units, firmware, () => {
    since = checkpoint()
    device = download_with_loss("unit", habits, loss, seed)
    report = news(since)
    expect firmware.starts_with(device.flash)
      or report.has("doesn't match line 1 of the units file")
      or report.has(
        "check line 1 of the units file: real also fits, and may have misplaced a block"
      )
  })
}

test "a units file with a bad line is refused, and the line is named" {
  line = each(
    "kind mk6 buffer 17 ack 1 discards any wraps any",
    "kind mk6 buffer 6-2 ack 1 discards any wraps any",
    "kind mk1 buffer 2 ack 1 discards any wraps any",
    "at 127.0.0.3 mk9",
    "at 127.0.0.3",
    "at 127.0.0.2 mk1",
  )
  expect refusal_of("{sample_units}\n{line}\n").contains("line 7: ")
}

expect refusal_of("# only a comment\n") == "bootserver: --units: there are no kinds\n"
expect refusal_of("", ["--units", "missing.txt"]).contains("missing.txt")

expect refusal_of(sample_units, units_option + ["--rollover", "zero"])
  == "bootserver: --units: line 6: --rollover leaves 127.0.0.2 no behavior\n"

test "a units file may have 1 MiB, whatever is in its comments" {
  with_fleet(units_of_size(1024 * 1024), "firmware", () => {
    expect identify(mk1)[1] == "kind: mk1"
  })
}

expect refusal_of(units_of_size(1024 * 1024 + 1)).contains("units.txt")
