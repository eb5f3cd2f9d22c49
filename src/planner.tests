import ./behavior { Behavior, BufferSize }
import ./helpers { block, typical }

fn with_buffers(buffers: [BufferSize]) -> Belief {
  Belief(buffers.map(buffer => Behavior { ..typical, buffer }))
}

fn first_burst(known: Belief, block_count: Size = 100) -> List<Frame> {
  var plan = Planner()
  plan.propose(known, block_count)
}

test "the probe is the one that splits the remaining buffers most evenly" {
  expect first_burst(with_buffers([4, 5, 6, 7]))[0] == block(6)
  expect first_burst(with_buffers([4, 6, 7, 8]))[0] == block(7)
}

test "a probe goes no further than twice the window, or the end of the image" {
  expect first_burst(with_buffers([1, 6, 7, 8])) == [block(2), block(1), :poll]
  expect first_burst(with_buffers([2, 3, 4]), block_count: 2) == [block(1), block(2), :poll]
}

test "a known buffer is filled in order" {
  expect first_burst(with_buffers([3])) == [block(1), block(2), block(3), :poll]
}

test "only the missing block is sent again" {
  var known = with_buffers([3])
  _ = known.admit_safe(first_burst(known))
  known.observe(4, Ack { number: 0, counter: 0 })
  expect first_burst(known) == [block(1), :poll]
}

test "a probe beyond 8 blocks is the shallowest, and takes the place of a burst's last block" {
  expect first_burst(with_buffers([11, 12, 16]))
    == [block(12)] + List.filled_by(7, i => block(u8(i + 1))) + [:poll]
}
