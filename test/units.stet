// Checks that what a units file says of one address doesn't affect a download at another, and
// that one unit's fallback doesn't affect the others.
// A scene can't show this, since all of its clients have the same address.
import io
import tasks
import /demo/client
import /demo/radio { Habits }
import ./harness { Server }

const listed: Host = "127.0.0.2"
const listed_second: Host = "127.0.0.3"
const unlisted: Host = "127.0.0.1"

const units = """
  kind mk1 buffer 1 ack 1 discards openly wraps zero
  kind mk2 buffer 4 ack 4 discards quietly wraps one
  kind mk3 buffer 9-12 ack 12 discards any wraps zero
  kind mk4 buffer 4 ack 2 discards quietly wraps any
  kind mk5 buffer 6 ack 4 discards quietly wraps zero
  at 127.0.0.2 mk2
  at 127.0.0.3 mk1
  """

const mk1 = Habits { buffer: 1, ack_every: 1, is_quiet: false, wraps_to: 0 }
const mk2 = Habits { buffer: 4, ack_every: 4, is_quiet: true, wraps_to: 1 }

data Case {
  from: Host,
  habits: Habits,
  mismatched_line: Int? = none,
  end_code: u8,
  verdict: Text,
  kinds: Text,
}

const cases: List<Case> = [
  Case {
    from: unlisted,
    habits: mk2,
    end_code: 1,
    verdict: "is one of 2: buffer 4 or 6, acknowledges every 4, discards quietly, wraps to one or zero",
    kinds: "mk2 or mk5",
  },
  Case {
    from: listed,
    habits: mk2,
    end_code: 0,
    verdict: "must be: buffer 4, acknowledges every 4, discards quietly, wraps to one",
    kinds: "mk2",
  },
  Case {
    from: unlisted,
    habits: mk1,
    end_code: 0,
    verdict: "must be: buffer 1, acknowledges every 1, discards openly, wraps to zero",
    kinds: "mk1",
  },
  Case {
    from: listed,
    habits: mk1,
    mismatched_line: 6,
    end_code: 0,
    verdict: "must be: buffer 1, acknowledges every 1, discards openly, wraps to zero",
    kinds: "mk1",
  },
  Case {
    from: listed_second,
    habits: mk2,
    mismatched_line: 7,
    end_code: 1,
    verdict: "is one of 2: buffer 4 or 6, acknowledges every 4, discards quietly, wraps to one or zero",
    kinds: "mk2 or mk5",
  },
  Case {
    from: listed,
    habits: Habits { buffer: 3, ack_every: 7, is_quiet: false, wraps_to: 0 },
    mismatched_line: 6,
    end_code: 4,
    verdict: "is none of the described units",
    kinds: "none of those listed",
  },
]

// Whether some download from the case's address has the report that the case describes.
fn is_reported(case: Case, output: Str) -> Bool {
  var reports = Map<Str, List<Str>>()
  for line in output.lines() {
    (unit, news) = line.cut(' ')
    if unit.starts_with("{case.from}:") { reports.get_or_insert(unit, []).push(news else "") }
  }

  mismatch = case.mismatched_line.map(line => "doesn't match line {line} of the units file") else ""
  reports.any(
    (_, report) => report.last_items(2).join("\n") == "{case.verdict}\nkind: {case.kinds}"
      and report.filter(line => line.starts_with("doesn't match")).join("\n") == mismatch
  )
}

fn check_download(server: Server, case: Case) {
  device = client.download(server.port, case.habits, 0, 0, from: case.from)
    else panic("{case} wasn't served")
  if device.end_code != case.end_code or device.has_image() != (case.end_code == 0) {
    panic("{case} ended wrongly")
  }
}

// A report is printed after its END is sent, so the last may still be on its way.
fn await_reports(server: Server) -> Text {
  var printed = List<u8>()
  tasks.limit_waits(10s, () => {
    while printed.utf8_lossy().count(" kind: ") < cases.size and server.read() is some(bytes) {
      printed.extend(bytes)
    }
  })

  printed.utf8_lossy()
}

fn main() {
  if harness.skips_for_one_address() { return }
  _ = harness.save_image(300_000)
  io.save("units.txt", units)
  harness.with_server(["--units", "units.txt"], server => {
    _ = tasks.map(cases, case => check_download(server, case))
    printed = await_reports(server)
    for case in cases {
      if not is_reported(case, printed) { panic("{case} isn't in: {printed}") }
    }
  })
}
