// What the operator is told about a download.

import ./behavior { Behavior }
import ./fleet { Kind }
import ./planner
import ./transfer { Hazard, Outcome, Transfer }

table Detail   | title: Str {
  buffer       | "buffer"
  ack_interval | "acknowledges every"
  discards     | "discards"
  rollover     | "wraps to"
}

fn Detail.value_in(self, candidate: Behavior) -> Text {
  match self {
    :buffer => "{candidate.buffer}"
    :ack_interval => "{candidate.ack_interval}"
    :discards => if candidate.acks_discards { "openly" } else { "quietly" }
    :rollover => candidate.rollover.name
  }
}

// Two behaviors are described alike only if they're the same.
pub proof fn details_tell_apart(a: Behavior, b: Behavior) {
  claim (a == b) == every detail: Detail { detail.value_in(a) == detail.value_in(b) }
}

// Returns every value that some remaining behavior has, so a lone value is a certain one.
fn Detail.values_in(self, behaviors: Set<Behavior>) -> List<Text> {
  claim every candidate in behaviors { result.has(@value_in(candidate)) }
  claim every value in result {
    any candidate in behaviors { @value_in(candidate) == value }
  }

  Set.of(behaviors.map(candidate => @value_in(candidate))).keys().sorted()
}

// Puts distinct numbers in rising order, with three or more in a row as one range.
fn ranges(numbers: [Int]) -> List<Text> {
  rising = numbers.sorted()
  var parts = List<Text>(), start = 0
  for at, number in rising {
    if rising.get(at + 1) == number + 1 { continue }
    run = rising[start..at + 1]
    parts.extend(if run.size >= 3 { ["{run[0]} to {number}"] } else { run.map(each => "{each}") })
    start = at + 1
  }

  parts
}

// A detail's values are either all numbers or all words.
fn alternatives(values: [Text]) -> Text {
  numbers = values.filter_map(value => value.to_int())
  if numbers.is_empty() { values.join(" or ") } else { ranges(numbers).join(" or ") }
}

fn describe(behaviors: Set<Behavior>) -> Text {
  Detail.all.map(detail => "{detail.title} {alternatives(detail.values_in(behaviors))}").join(", ")
}

// Only the rollover decides where a block goes, so that's always the difference behind a hazard.
fn explain(hazard: Hazard) -> Text {
  Hazard { block, victim } = hazard
  mistaken_for = victim.position_for(block.counter) else panic("the victim takes the block")
  "the counter rollover is unresolved. Block {block.position} wasn't stored under its safe counter, "
    + "and under counter {block.counter} a unit that wraps to {victim.behavior.rollover.name} "
    + "would store it as block {mistaken_for}"
}

// `Int.with_noun` would put commas in the number.
fn counted(count: Int, noun: Str) -> Text {
  if count == 1 { "1 {noun}" } else { "{count} {noun}s" }
}

pub fn started(block_count: Int) -> Text { "started: {counted(block_count, "block")}" }

// Returns none once no behavior is left, or while a block may be misplaced.
pub fn progress(download: Transfer) -> Text? {
  known = download.known
  if known.confirmed.is_empty() or known.spoiled_unit() is not none { return none }
  "at block {known.stored()}: {counted(known.behaviors().size, "behavior")} left, "
    + "sending {planner.window(known)} at a time"
}

// `line` is the number of the unit's `at` line.
pub fn mismatch(line: Int) -> Text { "doesn't match line {line} of the units file" }

fn names(kinds: [Kind]) -> Text { kinds.map(kind => kind.name).join(" or ") }

// `kinds` are those that the `at` line leaves out, and that may have misplaced a block.
pub fn check_line(line: Int, kinds: [Kind]) -> Text {
  "check line {line} of the units file: {names(kinds)} also fits, and may have misplaced a block"
}

pub fn ending(download: Transfer, outcome: Outcome) -> Text {
  claim result.starts_with("complete") == (outcome is :complete)

  blocks = counted(download.block_count, "block")
  stopped = "stopped after {download.stored} of {blocks}"
  match outcome {
    :complete => {
      bursts = counted(download.bursts, "burst")
      "complete: {blocks} in {bursts}, with {download.blocks_sent - download.block_count} sent again"
    }
    :unresolved(hazard) => "{stopped}: {explain(hazard)}"
    :spoiled(victim) =>
      "{stopped}: a block may be misplaced. It was sent for the kinds on the `at` line, "
        + "and a unit whose counter wraps to {victim.behavior.rollover.name} may have taken it for another"
    :stalled => "{stopped}: the unit replies, but stores nothing more"
    :no_reply => "{stopped}: the unit doesn't reply"
    :unexplained => "{stopped}: no described behavior explains the replies"
  }
}

pub fn verdict(behaviors: Set<Behavior>) -> Text {
  claim result.starts_with("must be") == (behaviors.size == 1)

  match behaviors.size {
    0 => "is none of the described units"
    1 => "must be: {describe(behaviors)}"
    else => "is one of {behaviors.size}: {describe(behaviors)}"
  }
}

pub fn kind_line(kinds: [Kind]) -> Text {
  if kinds.is_empty() { return "kind: none of those listed" }
  "kind: {names(kinds)}"
}
