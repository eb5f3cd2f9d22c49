import random
import ./helpers { BuiltIn, typical, widest, world_of }
import ./model { Block, Unit }

// Returns the values that one alternative stands for, which are several if it's like "4 to 8".
fn read_range(part: Str) -> List<Text> {
  [low, high] = part.split_text(" to ").filter_map(end => end.to_int()) else return [part]
  expect high - low >= 2
  List.filled_by(high - low + 1, i => "{low + i}")
}

// Reads a verdict as an operator would, and returns the values that it gives for each detail.
fn read_verdict(line: Str) -> List<Set<Text>> {
  (_, rest) = line.cut_text(": ")
  parts = (rest else "").split_text(", ").list()
  expect parts.size == 4
  titles = ["buffer ", "acknowledges every ", "discards ", "wraps to "]
  List.filled_by(4, i => {
    listed = parts[i].strip_prefix(titles[i]) else panic("{parts[i]} has the wrong title")
    words = listed.split_text(" or ").list().flat_map(part => read_range(part))
    expect Set.of(words).size == words.size
    expect words.filter_map(word => word.to_int()).is_sorted()
    Set.of(words)
  })
}

fn check_verdict(behaviors: Set<Behavior>) {
  line = verdict(behaviors)
  expect line.starts_with(
    if behaviors.size == 1 { "must be: " } else { "is one of {behaviors.size}: " }
  )
  expect read_verdict(line) == [
    Set.of(behaviors.map(left => "{left.buffer}")),
    Set.of(behaviors.map(left => "{left.ack_interval}")),
    Set.of(behaviors.map(left => if left.acks_discards { "openly" } else { "quietly" })),
    Set.of(behaviors.map(left => if left.rollover is :zero { "zero" } else { "one" })),
  ]
}

test "a verdict has the values of the remaining behaviors, and no others" (
  first: Behavior,
  others: List<Behavior>,
) {
  check_verdict(Set.of([first] + others))
}

test "a verdict is right for each behavior, alone and with any one detail in doubt" {
  for one in behavior.catalog() {
    check_verdict(Set.of([one]))
    for other in behavior.catalog() {
      agreements = [
        one.buffer == other.buffer,
        one.ack_interval == other.ack_interval,
        one.acks_discards == other.acks_discards,
        one.rollover == other.rollover,
      ]
      if agreements.count(agrees => agrees) == 3 { check_verdict(Set.of([one, other])) }
    }
  }
}

test "one behavior among many keeps its detail in doubt" (odd_one: Behavior) {
  all = behavior.catalog()
  check_verdict(Set.of(all.filter(other => other.buffer != odd_one.buffer) + [odd_one]))
  check_verdict(Set.of(all.filter(other => other.rollover != odd_one.rollover) + [odd_one]))
}

test "what's reported during a download is true of every remaining model" (
  truth: BuiltIn,
  seed: u32,
) {
  var download = world_of(truth, 40), luck = random.new(seed)
  while download.step() is :send(burst) {
    for offset in 0..burst.frames.size {
      if luck.below(5) > 0 { download.deliver_frame(u32(burst.first_serial + offset)) }
    }

    if download.replies.size > 0 and luck.below(5) > 0 {
      download.deliver_reply(download.replies.size - 1)
    }

    known = download.server.known
    left = Set.of(known.possible.map(unit => unit.behavior))
    check_verdict(known.behaviors())

    line = progress(download.server) else panic("the real unit's behavior is left")
    [stored, count, pace] = line.replace(":", "").words().filter_map(word => word.to_int())
      else panic("{line} should have three numbers")
    expect known.possible.map(unit => Int(unit.stored)).min() == stored
    expect stored <= download.device.blocks_stored
    expect count == left.size and left.map(candidate => Int(candidate.buffer)).min() == pace
  }
}

test "a verdict lists every value that's still possible" {
  other = Behavior { ..typical, buffer: 2, rollover: :one }
  expect verdict(Set.of([typical]))
    == "must be: buffer 4, acknowledges every 1, discards openly, wraps to zero"
  expect verdict(Set.of([typical, other]))
    == "is one of 2: buffer 2 or 4, acknowledges every 1, discards openly, wraps to one or zero"
}

test "numbers rise, and three or more in a row are a range" {
  expect alternatives(["12", "2", "4", "5", "6"]) == "2 or 4 to 6 or 12"
  expect alternatives(["10", "9"]) == "9 or 10"
  expect alternatives(["1", "10", "11", "2", "3", "5", "6", "9"]) == "1 to 3 or 5 or 6 or 9 to 11"
}

expect ending(Transfer([typical], 9), :stalled)
  == "stopped after 0 of 9 blocks: the unit replies, but stores nothing more"

fn has_plain_numbers(line: Str) -> Bool {
  line.split(',').list()[1..].all(rest => rest.starts_with(" "))
}

test "no number in any line has a comma" (count: Size, outcome: Outcome) {
  download = Transfer(widest, count)
  hazard = Hazard {
    block: Block { position: count, counter: 1 },
    victim: Unit { behavior: typical },
  }

  lines = [
    started(count),
    ending(download, if outcome is :unresolved(_) { :unresolved(hazard) } else { outcome }),
    progress(download) else panic("every behavior is left"),
    verdict(Set.of(widest)),
    mismatch(count),
    check_line(count, []),
  ]

  for line in lines { expect has_plain_numbers(line) }
}
