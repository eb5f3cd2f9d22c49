// The kinds of unit that the operator says there are, and which of them are at which address.

import addr { Addr }
import ./behavior { Behavior, Rollover }

// Both ends are included.
pub data Span { low: Int, high: Int }

fn Span.has(self, number: Int) -> Bool { @low <= number <= @high }

// A hardware model, which stands for every combination of its values.
pub data Kind {
  name: Text,
  buffers: Span,
  ack_intervals: Span,
  acks_discards: Bool?,  // none if it may do either
  rollover: Rollover?,   // none if it may wrap either way
}

pub fn Kind.includes(self, candidate: Behavior) -> Bool {
  @buffers.has(candidate.buffer)
    and @ack_intervals.has(candidate.ack_interval)
    and (@acks_discards is none or @acks_discards == candidate.acks_discards)
    and (@rollover is none or @rollover == candidate.rollover)
}

// An `at` line: its number in the file, and the names of the kinds that it lists.
pub data Placement { line: Int, names: Set<Text> }

pub data Fleet {
  kinds: List<Kind>,  // in the order that they were defined
  placements: Map<Addr, Placement>,
}

// Whether a unit at `address` may be of this kind. Only that address's own list has a say.
pub spec fn Fleet.allows(self, address: Addr, kind: Kind) -> Bool {
  @kinds.has(kind) and if @placements.get(address) is some(listed) { listed.names.has(kind.name) }
}

// Returns the kinds that a unit at `address` may be, in the order that they were defined.
pub fn Fleet.kinds_at(self, address: Addr) -> List<Kind> {
  claim every kind: Kind { result.has(kind) == @allows(address, kind) }

  listed = @placements.get(address) else return @kinds
  @kinds.filter(kind => listed.names.has(kind.name))
}
