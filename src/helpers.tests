import ./behavior { Behavior }
import ./model { Block, Frame }

pub const typical = Behavior { buffer: 4, ack_interval: 1, acks_discards: true, rollover: :zero }

pub fn numbered(position: Size, counter: u8) -> Frame { :block(Block { position, counter }) }

// A block from before the rollover.
pub fn block(position: u8) -> Frame { numbered(position, position) }
