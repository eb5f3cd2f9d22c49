// Units that are what the units file says they are.

import server/scenarios { checkpoint, wait, write_file }
import /demo/radio { Habits }
import /src/helpers { firmware_of, sample_units }
import ./stage {
  acks_in_pairs, download, download_over, download_with_loss, get_token, identify, listed_as, mk1,
  mk2, mk4, news, packet, report_of, restart_with, send, unchanged, units_option, with_fleet,
  with_server,
}

with scenarios

const every_unit = """
  kind all buffer 1-16 ack 1-16 discards any wraps any
  kind old buffer 1-8 ack 1-8 discards any wraps any
  """

test "described units are finished and identified, and their kinds are named" {
  with_fleet(sample_units, firmware_of(586), () => {
    expect identify(Habits { buffer: 11, ack_every: 12, is_quiet: false, wraps_to: 0 })
      == ["must be: buffer 11, acknowledges every 12, discards openly, wraps to zero", "kind: mk3"]
    expect identify(Habits { buffer: 9, ack_every: 12, is_quiet: true, wraps_to: 0 }) == [
      "is one of 8: buffer 9 to 12, acknowledges every 12, discards openly or quietly, wraps to zero",
      "kind: mk3",
    ]
    expect identify(mk4)
      == ["must be: buffer 4, acknowledges every 2, discards quietly, wraps to one", "kind: mk4"]
    expect identify(mk1)[1] == "kind: mk1"
  })
}

test "without --units, a unit that needs its description stops, and there's no kind line" {
  with_server(firmware_of(586), () => {
    since = checkpoint()
    expect download("unit", mk4).blocks_stored == 255
    expect news(since).last()
      == "is one of 20: buffer 4 to 8, acknowledges every 2, discards openly or quietly, "
        + "wraps to one or zero"
  })
}

test "kinds that can't be told apart safely are both named, unless --rollover settles it" {
  with_fleet(sample_units, firmware_of(586), () => {
    since = checkpoint()
    device = download("unit", mk2)
    expect device.end_code == 1 and device.blocks_stored == 255
    expect news(since).last_items(2) == [
      "is one of 2: buffer 4 or 6, acknowledges every 4, discards quietly, wraps to one or zero",
      "kind: mk2 or mk5",
    ]

    restart_with(units_option + ["--rollover", "one"])
    expect identify(mk2)[1] == "kind: mk2"
  })
}

// Every client of a scene is at 127.0.0.1. test/units.stet has two addresses at once.
test "a unit is taken for one of the kinds at its address" {
  with_fleet(listed_as("mk2"), firmware_of(586), () => {
    expect identify(mk2)
      == ["must be: buffer 4, acknowledges every 4, discards quietly, wraps to one", "kind: mk2"]
  })
}

test "a listed unit that never replies may be any kind on its line, and the line isn't doubted" {
  with_fleet(listed_as("mk4 mk2"), firmware_of(586), () => {
    since = checkpoint()
    device = download_over("unit", mk2, unchanged, _ => [])
    expect device.end_code == 3
      and news(since)[1..] == [
        "stopped after 0 of 586 blocks: the unit doesn't reply",
        "is one of 3: buffer 4, acknowledges every 2 or 4, discards quietly, wraps to one or zero",
        "kind: mk2 or mk4",
      ]
  })
}

test "the image and the units file are read once, and a byte order mark is skipped" {
  with_fleet("\u{feff}{listed_as("mk2")}", firmware_of(586), () => {
    write_file("units.txt", "")
    write_file("image.bin", "")
    report = report_of(mk2, 0)
    expect report.has("complete: 586 blocks in 147 bursts, with 0 sent again")
    expect report.last() == "kind: mk2"
  })
}

test "a file may describe every behavior, in kinds that overlap" {
  with_fleet(every_unit, firmware_of(586), () => {
    expect identify(Habits { buffer: 16, ack_every: 5, is_quiet: true, wraps_to: 1 }) == [
      "is one of 2: buffer 16, acknowledges every 5, discards openly or quietly, wraps to one",
      "kind: all",
    ]
    expect identify(Habits { buffer: 3, ack_every: 5, is_quiet: false, wraps_to: 0 })[1]
      == "kind: all or old"

    since = checkpoint()
    _ = send("silent", packet(3, get_token("silent"), []))
    wait(32s)
    expect news(since).last_items(2) == [
      "is one of 1024: buffer 1 to 16, acknowledges every 1 to 16, discards openly or quietly, "
        + "wraps to one or zero",
      "kind: all or old",
    ]
  })
}

test "once it's described, a quiet unit with a buffer of 12 gets every block in its place" {
  firmware = firmware_of(each(256, 300))
  loss = each(0, 10)
  with_fleet(every_unit, firmware, () => {
    device =
      download_with_loss("unit", Habits { ..acks_in_pairs, buffer: 12, is_quiet: true }, loss)
    expect device.end_code == 0 and device.flash == firmware
  })
}
