import ./helpers { block, numbered, typical }

// Returns the counter in the reply to each frame.
fn replies(start: Unit, frames: [Frame]) -> List<u8?> {
  var unit = start
  frames.map(frame => {
    reaction = unit.hear(frame)
    unit = reaction.unit
    reaction.ack?.counter
  })
}

test "an early block is held if the buffer reaches that far" {
  frames = [block(3), block(1), block(2)]
  expect replies(Unit { behavior: Behavior { ..typical, buffer: 3 } }, frames) == [none, 1, 3]
  expect replies(Unit { behavior: Behavior { ..typical, buffer: 2 } }, frames) == [0, 1, 2]
}

test "a quiet unit says nothing of a discard, but answers a poll" {
  unit = Unit { behavior: Behavior { ..typical, acks_discards: false } }
  expect replies(unit, [block(5), block(1), block(1), :poll]) == [none, 1, none, 1]
}

test "a unit acknowledges when it reaches or passes a multiple of its interval" {
  unit = Unit { behavior: Behavior { ..typical, ack_interval: 2 } }
  expect replies(unit, [block(1), block(2), block(5), block(3), block(4)])
    == [none, 2, none, none, 5]
}

test "counter 1 means a different block under each rollover" {
  wraps_to_zero = Unit { behavior: typical, stored: 255 }
  wraps_to_one = Unit { behavior: Behavior { ..typical, rollover: :one }, stored: 255 }
  expect wraps_to_zero.position_for(0) == 256 and wraps_to_zero.position_for(1) == 257
  expect wraps_to_one.position_for(0) is none and wraps_to_one.position_for(1) == 256
  expect wraps_to_zero.misplaces(numbered(256, 1))
  expect not wraps_to_one.misplaces(numbered(256, each(0, 1)))
}

test "a unit is spoiled for good once it takes a block for another, even one that only waits" {
  unit = Unit { behavior: typical, stored: 255 }
  expect not unit.hear(numbered(256, each(0, 9))).unit.is_spoiled

  misled = unit.hear(numbered(256, 1)).unit
  expect misled.is_spoiled and misled.stored == 255
  expect misled.hear(numbered(256, 0)).unit.is_spoiled
}
