// Units whose replies cross out all that their `at` line allows.

import tasks
import server/scenarios { checkpoint }
import /demo/radio { Habits }
import /src/helpers { firmware_of, sample_units }
import ./stage {
  download, listed_as, mk1, mk2, mk4, news, report_of, restart_with, units_option, with_fleet,
}

with scenarios

const mismatch = "doesn't match line 6 of the units file"

fn mismatches(report: [Text]) -> List<Text> {
  report.filter(line => line.starts_with("doesn't match"))
}

test "a unit that doesn't match its line goes on as another kind, each time that it comes" {
  with_fleet(listed_as("mk2"), firmware_of(586), () => {
    for _ in 0..2 {
      expect report_of(mk1, 0) == [
        "started: 586 blocks",
        mismatch,
        "at block 4: 1 behavior left, sending 1 at a time",
        "complete: 586 blocks in 583 bursts, with 0 sent again",
        "must be: buffer 1, acknowledges every 1, discards openly, wraps to zero",
        "kind: mk1",
      ]
    }
  })
}

test "after a fallback, a unit is probed and sped up" {
  mk3 = Habits { buffer: 11, ack_every: 12, is_quiet: false, wraps_to: 0 }
  with_fleet(listed_as("mk2"), firmware_of(586), () => {
    report = report_of(mk3, 0)
    [ending, verdict, kinds] = report.last_items(3) else panic("the report is too short")
    expect ending.words().get(4)?.to_int() is some(bursts) and bursts < 100
    expect verdict == "must be: buffer 11, acknowledges every 12, discards openly, wraps to zero"
    expect kinds == "kind: mk3" and mismatches(report) == [mismatch]

    lossy = report_of(mk3, 0, loss: 10)
    expect lossy.last() == "kind: mk3" and mismatches(lossy) == [mismatch]
  })
}

test "after a fallback, a quiet unit gets its rollover probe" {
  with_fleet(listed_as("mk2"), firmware_of(586), () => {
    report = report_of(mk4, 0)
    expect mismatches(report) == [mismatch]
    expect report.last_items(2)
      == ["must be: buffer 4, acknowledges every 2, discards quietly, wraps to one", "kind: mk4"]
  })
}

test "a unit that matches its line is unaffected by another's fallback at the same address" {
  listed_report: List<Text> = [
    "started: 586 blocks",
    "complete: 586 blocks in 147 bursts, with 0 sent again",
    "must be: buffer 4, acknowledges every 4, discards quietly, wraps to one",
    "kind: mk2",
  ]

  with_fleet(listed_as("mk2"), firmware_of(586), () => {
    since = checkpoint()
    devices = tasks.map_index(2, i => download("unit-{i}", [mk1, mk2][i]))
    expect devices.all(device => device.has_image())
    expect mismatches(news(since)) == [mismatch] and news(since).has("kind: mk1")
    expect listed_report.all(line => news(since).has(line))

    expect report_of(mk2, 0) == listed_report
    lossy = report_of(mk2, 0, loss: 20)
    expect mismatches(lossy).is_empty() and lossy.last() == "kind: mk2"
  })
}

test "after a fallback, kinds that can't be told apart safely are both named" {
  with_fleet("{sample_units}\nat 127.0.0.1 mk1", firmware_of(586), () => {
    report = report_of(mk2, 1)
    expect mismatches(report) == ["doesn't match line 7 of the units file"]
    expect report[report.size - 3].starts_with(
      "stopped after 255 of 586 blocks: the counter rollover is unresolved."
    )
    expect report.last_items(2) == [
      "is one of 2: buffer 4 or 6, acknowledges every 4, discards quietly, wraps to one or zero",
      "kind: mk2 or mk5",
    ]
  })
}

test "a unit of no kind is told so, and is only said not to match a line if it has one" {
  is_listed = each(true, false)
  with_fleet(if is_listed { listed_as("mk2") } else { sample_units }, firmware_of(586), () => {
    report = report_of(Habits { buffer: 3, ack_every: 7, is_quiet: false, wraps_to: 0 }, 4)
    expect mismatches(report) == if is_listed { [mismatch] } else { [] }
    expect report.last_items(2) == ["is none of the described units", "kind: none of those listed"]
  })
}

test "--rollover narrows the kinds that a unit falls back on" {
  with_fleet(listed_as("mk2"), firmware_of(586), () => {
    restart_with(units_option + ["--rollover", "one"])
    report = report_of(mk4, 0)
    expect mismatches(report) == [mismatch] and report.last() == "kind: mk4"
    expect report_of(mk1, 4)[1..] == [
      mismatch,
      "stopped after 0 of 586 blocks: no described behavior explains the replies",
      "is none of the described units",
      "kind: none of those listed",
    ]
  })
}

test "a unit that misplaced a block before its fallback is sent END with code 1, and told why" {
  with_fleet(listed_as("mk5"), firmware_of(586), () => {
    expect report_of(mk2, 1)[1..] == [
      mismatch,
      "stopped after 257 of 586 blocks: a block may be misplaced. It was sent for the kinds on the "
        + "`at` line, and a unit whose counter wraps to one may have taken it for another",
      "must be: buffer 4, acknowledges every 4, discards quietly, wraps to one",
      "kind: mk2",
    ]
  })
}
