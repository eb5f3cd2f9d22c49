import ./helpers { block, numbered, typical }

fn after_sending(frames: [Frame]) -> Belief {
  var belief = Belief(behavior.catalog())
  expect belief.admit_safe(frames) == frames
  belief
}

// All is known but the rollover, and `stored` blocks have been acknowledged.
fn near_rollover(stored: u8) -> Belief {
  var belief = Belief([typical, Behavior { ..typical, rollover: :one }])
  for counter in u8(1)..=stored {
    expect belief.admit(block(counter))
    belief.observe(counter, Ack { number: counter, counter })
  }

  belief
}

test "silence crosses nothing out" {
  expect after_sending([block(2), block(1), :poll, :poll]).behaviors().size == 256
}

test "a reply's number tells lost acknowledgments from those that were never sent" {
  (number, interval) = each((u8(1), 4), (u8(2), 2), (u8(4), 1))
  var belief = after_sending([block(1), block(2), block(3), block(4)])
  belief.observe(4, Ack { number, counter: 4 })
  expect belief.behaviors() == Set.of(behavior.catalog().filter(b => b.ack_interval == interval))
}

test "an early block that turns up stored crosses out the small buffers" {
  var belief = after_sending([block(3), block(1), block(2), :poll])
  belief.observe(4, Ack { number: 1, counter: 3 })
  expect Set.of(belief.behaviors().map(b => Int(b.buffer))) == Set.of([3, 4, 5, 6, 7, 8])
}

test "an early block that vanishes crosses out no buffer, as it may have been lost" {
  var belief = after_sending([block(3), block(1), block(2), :poll])
  belief.observe(4, Ack { number: 1, counter: 2 })
  expect Set.of(belief.behaviors().map(b => b.buffer)).size == 8
}

test "an acknowledged discard crosses out the large buffers" {
  var belief = after_sending([block(3)])
  belief.observe(1, Ack { number: 1, counter: 0 })
  expect belief.behaviors()
    == Set.of(behavior.catalog().filter(b => b.buffer < 3 and b.acks_discards))
}

test "a reply to an old or unsent frame changes nothing" {
  var belief = after_sending([block(1), :poll, block(2)])
  belief.observe(2, Ack { number: 1, counter: 1 })
  before = belief
  belief.observe(each(0, 1, 2, 4, 0xffff_ffff), Ack { number: 9, counter: 9 })
  expect belief == before
}

test "a block is refused if it's safe only when an earlier one is lost" {
  var belief = near_rollover(252)
  expect belief.admit(numbered(256, 1))  // Block 257 is just beyond a buffer of 4.
  expect belief.admit(block(253))
  expect not belief.admit(numbered(256, 1))
  expect belief.admit(numbered(256, 0))
}
