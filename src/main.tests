// Starting and stopping the server. The scenes of its downloads are in scenes/, by subject.

import server/scenarios { checkpoint, run_command, send_sigterm }
import ./helpers { sample_units }
import ./scenes/stage {
  arguments, get_token, identify, mk1, packet, send, units_option, with_fleet, with_server,
}

with scenarios

// Returns what the server says as it refuses to start.
fn refusal_of(units: [u8], options: [Text] = units_option) -> Text {
  var message = ""
  scenarios.run(
    main,
    autostart: false,
    files: [("image.bin", "firmware"), ("units.txt", units)],
    () => {
      refusal = run_command(arguments(options).join(" "))
      expect refusal.exit_code == 2 and refusal.stdout == ""
      message = refusal.stderr
    },
  )

  message
}

// The sample, and then a comment of bytes that aren't UTF-8.
fn units_of_size(size: Int) -> List<u8> {
  var bytes = concat([sample_units, " #"])
  bytes.grow_to(size, 0xff)
  bytes
}

test "a shutdown doesn't wait for a download" {
  with_server("firmware", () => {
    _ = send("unit", packet(3, get_token("unit"), []))
    since = checkpoint()
    send_sigterm()
    expect since.exit_codes() == [0] and checkpoint().at - since.at < 1000
  })
}

test "a missing or empty image is refused" {
  scenarios.run(main, autostart: false, files: [("empty", "")], () => {
    refusal = run_command(arguments(image: each("missing", "empty")).join(" "))
    expect refusal.exit_code == 2 and refusal.stdout == ""
  })
}

test "a timeout of 0 is refused" {
  expect refusal_of("", ["--timeout", "0s"]).contains("must be at least 1ms")
}

test "a second server on a port that's in use exits with 1" {
  with_server("firmware", () => { expect run_command(arguments().join(" ")).exit_code == 1 })
}

test "an address with a leading zero, brackets or a zone is refused" {
  address = each("127.0.0.02", "[::1]", "fe80::1%eth0")
  expect refusal_of("kind a buffer 1 ack 1 discards any wraps any\nat {address} a")
    == "bootserver: --units: line 2: that isn't an IPv4 or IPv6 address\n"
}

test "a units file with a bad line is refused, and the line is named" {
  line = each(
    "kind mk6 buffer 17 ack 1 discards any wraps any",
    "kind mk6 buffer 6-2 ack 1 discards any wraps any",
    "kind mk1 buffer 2 ack 1 discards any wraps any",
    "at 127.0.0.3 mk9",
    "at 127.0.0.3",
    "at 127.0.0.2 mk1",
  )
  expect refusal_of("{sample_units}\n{line}\n").contains("line 7: ")
}

expect refusal_of("# only a comment\n") == "bootserver: --units: there are no kinds\n"
expect refusal_of("", ["--units", "missing.txt"]).contains("missing.txt")

expect refusal_of(sample_units, units_option + ["--rollover", "zero"])
  == "bootserver: --units: line 6: --rollover leaves 127.0.0.2 no behavior\n"

test "a units file may have 1 MiB, whatever is in its comments" {
  with_fleet(units_of_size(1024 * 1024), "firmware", () => {
    expect identify(mk1)[1] == "kind: mk1"
  })
}

expect refusal_of(units_of_size(1024 * 1024 + 1)).contains("units.txt")
