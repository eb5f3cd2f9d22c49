import random
import ./belief { Belief }
import ./helpers { block, numbered, typical }

test "a replay crosses out by the earliest reply as well as the latest" {
  var entries = List<Entry>()
  record(edit entries, [block(3)], Ack { number: 1, counter: 0 })
  record(edit entries, [block(1), block(2), :poll], Ack { number: 2, counter: 2 })
  expect Set.of(replay(behavior.catalog(), entries).map(unit => unit.behavior)) == Set.of(
    behavior.catalog().filter(b => b.buffer < 3 and b.acks_discards and b.ack_interval == 2)
  )
}

test "a replay shows which states have misplaced a block" {
  wraps_to_one = Behavior { ..typical, rollover: :one }
  var entries = List<Entry>()
  for counter in u8(1)..=255 {
    record(edit entries, [block(counter)], Ack { number: counter, counter })
  }

  record(edit entries, [numbered(256, 1), :poll], Ack { number: 255, counter: 255 })
  missed = Unit { behavior: typical, stored: 255, acks_sent: 255 }
  expect replay([typical, wraps_to_one], entries) == Set.of([
    missed,
    Unit { ..missed, behavior: wraps_to_one },
    Unit { ..missed, held: 2, is_spoiled: true },
  ])
}

type Several = List<Behavior> where it.size <= 12

test "a replay ends with the states of a Belief that was there all along" (
  truth: Behavior,
  others: Several,
  seed: u32,
) {
  set_time_limit(120s)
  twins = others.map(other => Behavior { ..other, ack_interval: truth.ack_interval })
  behaviors = others + twins + [truth]
  var known = Belief(behaviors), entries = List<Entry>()
  var unit = Unit { behavior: truth }, luck = random.new(seed)
  for _ in 0..60 {
    position = max(unit.stored - 1 + luck.below(6), 0)
    frame: Frame = if position == 0 { :poll } else { block(u8(position)) }
    expect known.admit(frame)
    if luck.below(5) == 0 { continue }
    reaction = unit.hear(frame)
    unit = reaction.unit
    if reaction.ack is some(ack) and luck.below(5) > 0 {
      record(edit entries, known.pending, ack)
      known.observe(u32(known.next_serial() - 1), ack)
    }
  }

  expect replay(behaviors, entries) == known.confirmed
}
