// Chooses the frames of the next burst. These are only proposals: a Belief decides which are safe.

import ./belief { Belief }
import ./model { Block, Frame }

// Returns how many blocks every remaining model has room for, so that losing one wastes no other.
pub fn window(known: Belief) -> Int {
  known.confirmed.map(unit => unit.behavior.buffer).min() else panic("some behavior remains")
}

// Returns the block at `position` under each counter that a remaining model expects for it.
pub fn numberings(known: Belief, position: Size) -> List<Block> {
  counters = Set.of(known.confirmed.map(unit => unit.behavior.rollover.counter_for(position)))
  counters.map(counter => Block { position, counter })
}

// A block that may be waiting in the buffer isn't sent again until a reply shows that it's missing.
fn burst_through(known: Belief, last: Int) -> List<Frame> {
  var frames = List<Frame>()
  for position in known.stored() + 1..=last {
    if known.confirmed.any(unit => unit.holds(position)) { continue }
    for block in numberings(known, position) { frames.push(:block(block)) }
  }

  frames.push(:poll)
  frames
}

pub fn propose(known: Belief, block_count: Size) -> List<Frame> {
  burst_through(known, min(known.stored() + window(known), block_count))
}
