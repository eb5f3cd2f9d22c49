// Reads the file that `--units` names. README.md gives its format.

import addr { Addr }
import ./behavior { Rollover }
import ./fleet { Fleet, Kind, Placement, Span }

pub const max_size = 1024 * 1024
const max_kinds = 100
const max_name_size = 32
const blanks = ascii_set(" \t")

// Why a file is refused. There's no line if the fault is in the file as a whole.
pub data Fault { line: Int?, reason: LogLine }

Fault is Shown {
  fn text(self) -> LogLine {
    if @line is some(line) { "line {line}: {@reason}" } else { @reason }
  }
}

fn read_name(word: Str, line: Int) -> Text {
  if word.size > max_name_size
      or not word.bytes.all(c => c.is_letter() or c.is_digit() or c == '-') {
    fail Fault { line, reason: "a name is 1 to {max_name_size} ASCII letters, digits or hyphens" }
  }

  word
}

// Reads a number, or a range such as 9-12.
fn read_span(word: Str, title: LogLine, limit: Int, line: Int) -> Span {
  (first, second) = word.cut('-')
  (some(low), some(high)) = (first.parse_digits(10), (second else first).parse_digits(10))
    else fail Fault { line, reason: "{title} takes a number or a range, within 1 to {limit}" }
  if low > high {
    fail Fault { line, reason: "the range of {title} is backward" }
  }

  if low < 1 or high > limit {
    fail Fault { line, reason: "{title} must be within 1 to {limit}" }
  }

  Span { low, high }
}

// Reads the words after `kind`.
fn read_kind(words: [Str], line: Int) -> Kind {
  [name, "buffer", buffers, "ack", intervals, "discards", discards, "wraps", wraps] = words
    else fail Fault { line, reason: "expected: kind NAME buffer N ack N discards HOW wraps TO" }

  Kind {
    name: read_name(name, line),
    buffers: read_span(buffers, "buffer", behavior.max_buffer, line),
    ack_intervals: read_span(intervals, "ack", behavior.max_ack_interval, line),
    acks_discards: match discards {
      "openly" => true
      "quietly" => false
      "any" => none
      else => fail Fault { line, reason: "discards takes openly, quietly or any" }
    },
    rollover: match wraps {
      "zero" => :zero
      "one" => :one
      "any" => none
      else => fail Fault { line, reason: "wraps takes zero, one or any" }
    },
  }
}

// Reads the words after `at`.
fn read_placement(words: [Str], line: Int) -> (Addr, Placement) {
  if words.size < 2 { fail Fault { line, reason: "expected: at ADDRESS NAME..." } }
  address = addr.parse(words[0])
    else fail Fault { line, reason: "that isn't an IPv4 or IPv6 address" }

  names = Set.of(words[1..].map(word => read_name(word, line)))

  // A unit at an IPv4 address is always seen as that, even on an IPv6 socket.
  (address.unmapped(), Placement { line, names })
}

// `rollover` is the option's value, which has to leave the file and each address some behavior.
pub fn parse(text: Str, rollover: Rollover?) -> Fleet {
  var kinds = Map<Text, Kind>(), placements = Map<Addr, Placement>()
  for index, whole_line in text.lines() {
    line = index + 1
    words = whole_line.cut('#').0.split_in(blanks).filter(word => not word.is_empty())
    match words {
      [] => {}
      ["kind", ..] => {
        kind = read_kind(words[1..], line)
        if kinds.has(kind.name) {
          fail Fault { line, reason: "kind {kind.name} is defined twice" }
        }

        if kinds.size == max_kinds {
          fail Fault { line, reason: "there are over {max_kinds} kinds" }
        }

        kinds[kind.name] = kind
      }
      ["at", ..] => {
        (address, placement) = read_placement(words[1..], line)
        if placements.has(address) {
          fail Fault { line, reason: "address {address} is defined twice" }
        }

        placements[address] = placement
      }
      else => fail Fault { line, reason: "a line begins with kind or at" }
    }
  }

  for address, Placement { line, names } in placements {
    listed =
      names.map(name => kinds.get(name) else fail Fault { line, reason: "kind {name} is unknown" })
    if not survives(listed, rollover) {
      fail Fault { line, reason: "--rollover leaves {address} no behavior" }
    }
  }

  if kinds.is_empty() { fail Fault { line: none, reason: "there are no kinds" } }
  if not survives(kinds.values(), rollover) {
    fail Fault { line: none, reason: "--rollover leaves no behavior" }
  }

  Fleet { kinds: kinds.values(), placements }
}

fn survives(kinds: [Kind], rollover: Rollover?) -> Bool {
  kinds.any(kind => rollover is none or kind.rollover is none or kind.rollover == rollover)
}
