// The details that radio units disagree about.

// The counter is one byte, and starts at 1. This is what follows 255.
pub type Rollover = zero | one

// The first block that the two rollovers number differently.
pub const rollover_position = 256

// Returns the counter that stands for the block at `position`. The first block is at 1.
pub fn Rollover.counter_for(self, position: Size) -> u8 {
  if position < rollover_position { return u8(position) }
  match self {
    :zero => u8(position % 256)
    :one => u8((position - 1) % 255 + 1)
  }
}

pub const max_buffer = 16
pub const max_ack_interval = 16
pub const max_built_in_buffer = 8
const max_built_in_ack_interval = 8

pub type BufferSize = Int where 1 <= it <= max_buffer
pub type AckInterval = Int where 1 <= it <= max_ack_interval

pub data Behavior {
  buffer: BufferSize,  // with room for just one block, a unit discards any that arrives early
  ack_interval: AckInterval,
  acks_discards: Bool,
  rollover: Rollover,
}

// Returns every behavior that can be described.
pub fn all() -> List<Behavior> {
  claim every candidate: Behavior { result.has(candidate) }

  var behaviors = List<Behavior>()
  for buffer in 1..=max_buffer {
    for ack_interval in 1..=max_ack_interval {
      for acks_discards in [true, false] {
        for rollover in Rollover.all {
          behaviors.push(Behavior { buffer, ack_interval, acks_discards, rollover })
        }
      }
    }
  }

  behaviors
}

pub fn Behavior.is_built_in(self) -> Bool {
  @buffer <= max_built_in_buffer and @ack_interval <= max_built_in_ack_interval
}

// Returns the behaviors that the server knows without being told.
pub fn catalog() -> List<Behavior> { all().filter(candidate => candidate.is_built_in()) }
