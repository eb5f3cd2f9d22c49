import ./behavior { AckInterval, BufferSize }
import ./helpers { sample_units }

fn names_at(text: Str, address: Str) -> List<Text> {
  parse(text, none)
    .kinds_at(addr.parse(address) else panic("that's an address"))
    .map(kind => kind.name)
}

fn refusal(text: Str, rollover: Rollover? = none) -> Text {
  _ = parse(text, rollover) catch fault { return "{fault}" }
  "accepted"
}

fn any_kind(name: Str) -> Text { "kind {name} buffer 1-16 ack 1-16 discards any wraps any" }

fn span_of(a: Int, b: Int) -> Span { Span { low: min(a, b), high: max(a, b) } }

fn spelled(span: Span) -> Text {
  if span.low == span.high { "{span.low}" } else { "{span.low}-{span.high}" }
}

test "a kind that's written out reads back the same" (
  buffers: (BufferSize, BufferSize),
  intervals: (AckInterval, AckInterval),
  acks_discards: Bool?,
  rollover: Rollover?,
) {
  kind = Kind {
    name: "Mk-2",
    buffers: span_of(buffers.0, buffers.1),
    ack_intervals: span_of(intervals.0, intervals.1),
    acks_discards,
    rollover,
  }

  discards = acks_discards.map(is_open => if is_open { "openly" } else { "quietly" }) else "any"
  text = "kind Mk-2 buffer {spelled(kind.buffers)} ack {spelled(kind.ack_intervals)} "
    + "discards {discards} wraps {rollover?.name else "any"}"
  expect parse(text, none).kinds == [kind]
}

test "lines come in any order, with comments, blank lines, tabs and CRLF" {
  text = "# mine\r\n\r\n at\t10.0.0.1  b a b#c\r\n \t\r\n{any_kind("a")} # é\r\n"
    + "\t{any_kind("c").replace(" ", "\t")}\n{any_kind("b")}"
  expect names_at(text, "10.0.0.1") == ["a", "b"]
  expect names_at(text, "10.0.0.2") == ["a", "c", "b"]
}

test "an `at` line keeps its number, counting blank lines and comments" {
  text = "# mine\r\n\nat ::1 a\n{any_kind("a")}\n\nat 10.0.0.1 a"
  expect parse(text, none).placements.values().map(placement => placement.line) == [3, 6]
}

test "an address is the same however it's spelled" {
  (written, seen) = each(
    ("0:0:0:0:0:0:0:1", "::1"),
    ("2001:0DB8::00A", "2001:db8::a"),
    ("::ffff:10.0.0.1", "10.0.0.1"),
    ("::FFFF:a00:1", "10.0.0.1"),
  )
  text = "{sample_units}\nat {written} mk3"
  expect names_at(text, seen) == ["mk3"]
  expect refusal("{text}\nat {seen} mk3") == "line 8: address {seen} is defined twice"
}

test "a line at fault is named, with the reason" {
  shape = "expected: kind NAME buffer N ack N discards HOW wraps TO"
  bad_name = "a name is 1 to 32 ASCII letters, digits or hyphens"
  for (line, reason) in [
    ("kind mk6 buffer 17 ack 1 discards any wraps any", "buffer must be within 1 to 16"),
    ("kind mk6 buffer 1 ack 0-3 discards any wraps any", "ack must be within 1 to 16"),
    ("kind mk6 buffer 1 ack 3-17 discards any wraps any", "ack must be within 1 to 16"),
    ("kind mk6 buffer 6-2 ack 1 discards any wraps any", "the range of buffer is backward"),
    ("kind mk6 buffer 1 ack 1 discards loudly wraps any", "discards takes openly, quietly or any"),
    ("kind mk6 buffer 1 ack 1 discards any wraps 0", "wraps takes zero, one or any"),
    ("kind mk6 ack 1 buffer 1 discards any wraps any", shape),
    ("kind mk6 buffer 1 ack 1 discards any wraps any more", shape),
    ("kind mk6 buffer 1 ack 1 discards any wraps\u{c}any", shape),
    ("kind mk_6 buffer 1 ack 1 discards any wraps any", bad_name),
    ("kind mké buffer 1 ack 1 discards any wraps any", bad_name),
    ("kind mk1 buffer 2 ack 1 discards any wraps any", "kind mk1 is defined twice"),
    ("Kind mk6 buffer 1 ack 1 discards any wraps any", "a line begins with kind or at"),
    ("at 127.0.0.3 mk9", "kind mk9 is unknown"),
    ("at 127.0.0.3 mk1 MK2", "kind MK2 is unknown"),
    ("at 127.0.0.3", "expected: at ADDRESS NAME..."),
    ("at 127.0.0.3:69 mk1", "that isn't an IPv4 or IPv6 address"),
    ("at localhost mk1", "that isn't an IPv4 or IPv6 address"),
    ("at 127.0.0.2 mk1", "address 127.0.0.2 is defined twice"),
  ] {
    expect refusal("{sample_units}\n{line}\n# the end") == "line 7: {reason}"
  }
}

test "a number is only digits" {
  word = each("any", "+4", "-4", "4-", "1-2-3", "4.0", "99999999999999999999")
  expect refusal("kind a buffer {word} ack 1 discards any wraps any")
    == "line 1: buffer takes a number or a range, within 1 to 16"
}

test "a file has 1 to 100 kinds, with names of up to 32 characters" {
  expect refusal(each("", "# nothing\n\n")) == "there are no kinds"
  hundred = List.filled_by(100, i => any_kind("k{i}")).join("\n")
  expect refusal(hundred) == "accepted"
  expect refusal("{hundred}\n{any_kind("more")}") == "line 101: there are over 100 kinds"
  expect refusal(any_kind("x".repeat(32))) == "accepted"
  expect refusal(any_kind("x".repeat(33))).starts_with("line 1: a name is")
}

test "--rollover has to leave the file and each address some behavior" {
  expect refusal(sample_units, :zero) == "line 6: --rollover leaves 127.0.0.2 no behavior"
  expect refusal(sample_units, :one) == "accepted"
  expect refusal("{sample_units} mk4", :zero) == "accepted"
  expect refusal("kind a buffer 1 ack 1 discards any wraps zero", :one)
    == "--rollover leaves no behavior"
}

test "no text makes it panic" (text: Text) {
  _ = refusal(
    "{each("", "at ", "at ::1 ", "kind a buffer ")}{text}{each("", " ack 1 discards any wraps any")}"
  )
}
