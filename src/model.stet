// A model of one radio unit: what it does with each frame that it hears.

import ./behavior { Behavior, Rollover }

// A unit sees only the counter. The position says whose bytes the frame carries.
pub data Block { position: Size, counter: u8 }

pub type Frame = block(Block) | poll

// Whether this is a poll, or one of the blocks from 1 to `last`.
pub spec fn Frame.is_within(self, last: Int) -> Bool {
  if self is :block(block) { 1 <= block.position <= last } else { true }
}

pub fn Frame.is_misnumbered(self, rollover: Rollover) -> Bool {
  self is :block(block) and block.counter != rollover.counter_for(block.position)
}

pub data Ack {
  number: u8,   // how many it has sent unasked, so a gap shows how many were lost
  counter: u8,  // that of the last block stored
}

// With `stored` first, a Belief's sets of these are about a fifth faster.
pub data Unit {
  stored: Size = 0,  // how many blocks it has, with no gap
  behavior: Behavior,
  held: u16 = 0,  // bit i is set if the block at stored + 1 + i waits in the buffer
  acks_sent: u8 = 0,
  is_spoiled: Bool = false,  // whether it has ever taken a block for another position
}
  where (held & 1) == 0  // The next block never waits, as there's no gap before it.

// Returns the block at `position`, numbered as this unit expects.
pub spec fn Unit.expected(self, position: Size) -> Block {
  Block { position, counter: @behavior.rollover.counter_for(position) }
}

// Whether it would take this frame for the next block to store.
pub spec fn Unit.needs(self, frame: Frame) -> Bool {
  frame is :block(block)
    and Size.of(@stored + 1) is some(next)
    and block.counter == @behavior.rollover.counter_for(next)
}

pub data Reaction { unit: Unit, ack: Ack? }

// Returns the place in the buffer for a block with this counter, or none if it would be discarded.
fn Unit.slot_for(self, counter: u8) -> Int? {
  for slot in 0..@behavior.buffer {
    if @behavior.rollover.counter_for(@stored + 1 + slot) == counter { return slot }
  }

  none
}

// Returns where in the image the unit would put a block with this counter.
pub fn Unit.position_for(self, counter: u8) -> Int? {
  claim every position: Size {
    (result == position)
      == (@stored < position <= @stored + @behavior.buffer
        and @behavior.rollover.counter_for(position) == counter)
  }

  @slot_for(counter).map(slot => @stored + 1 + slot)
}

pub fn Unit.misplaces(self, frame: Frame) -> Bool {
  frame is :block(block) and @position_for(block.counter) is some(at) and at != block.position
}

pub fn Unit.holds(self, position: Size) -> Bool {
  slot = position - @stored - 1
  0 <= slot < behavior.max_buffer and ((@held >> slot) & 1) == 1
}

pub spec fn Unit.has(self, position: Size) -> Bool { position <= @stored or @holds(position) }

// Whether it has no block beyond `last`, either stored or waiting.
pub spec fn Unit.is_within(self, last: Int) -> Bool {
  @stored <= last and every position: Size {
    if @has(position) { position <= last }
  }
}

fn Unit.answer(self) -> Reaction {
  ack = Ack { number: @acks_sent, counter: @behavior.rollover.counter_for(@stored) }
  Reaction { unit: self, ack }
}

fn Unit.acknowledge(self) -> Reaction { Unit { ..self, acks_sent: @acks_sent +% 1 }.answer() }

// Fills a slot, and stores every block that no longer has a gap before it.
fn Unit.with_slot_filled(self, slot: Int) -> Unit {
  proved require 0 <= slot < behavior.max_buffer
  claim result.behavior == @behavior and result.acks_sent == @acks_sent and result.stored >= @stored
  claim result.is_spoiled == @is_spoiled and if slot > 0 { result.stored == @stored }
  claim every position: Size {
    result.has(position) == (@has(position) or position == @stored + 1 + slot)
  }

  var held = @held | (u16(1) << slot), stored = @stored
  while (held & 1) == 1 {
    held >>= 1
    stored += 1
  }

  Unit { ..self, stored, held }
}

pub fn Unit.hear(self, frame: Frame) -> Reaction {
  claim result.unit.behavior == @behavior and result.unit.stored >= @stored
  claim result.unit.is_spoiled == (@is_spoiled or @misplaces(frame))
  claim @needs(frame) or result.unit.stored == @stored
  claim if result.ack is some(ack) {
    ack.counter == @behavior.rollover.counter_for(result.unit.stored)
  }

  // A frame that isn't misplaced fills no position but its own.
  claim if not @misplaces(frame) {
    every position: Size {
      if result.unit.has(position) and not @has(position) {
        frame is :block(sent) and sent.position == position
      }
    }
  }

  :block(block) = frame else return @answer()
  slot = @slot_for(block.counter) else {
    return if @behavior.acks_discards { @acknowledge() } else { Reaction { unit: self, ack: none } }
  }

  is_spoiled = @is_spoiled or @stored + 1 + slot != block.position
  unit = Unit { ..@with_slot_filled(slot), is_spoiled }
  is_ack_due = unit.stored / @behavior.ack_interval > @stored / @behavior.ack_interval
  if is_ack_due { unit.acknowledge() } else { Reaction { unit, ack: none } }
}
