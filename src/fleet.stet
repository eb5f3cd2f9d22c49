// The kinds of unit that the operator says there are, and which of them are at which address.

import addr { Addr }
import ./behavior { Behavior, Rollover }

// Both ends are included.
pub data Span { low: Int, high: Int }

fn Span.has(self, number: Int) -> Bool { @low <= number <= @high }

// A hardware model, which stands for every combination of its values.
pub data Kind {
  name: Text,
  buffers: Span,
  ack_intervals: Span,
  acks_discards: Bool?,  // none if it may do either
  rollover: Rollover?,   // none if it may wrap either way
}

pub fn Kind.includes(self, candidate: Behavior) -> Bool {
  @buffers.has(candidate.buffer)
    and @ack_intervals.has(candidate.ack_interval)
    and (@acks_discards is none or @acks_discards == candidate.acks_discards)
    and (@rollover is none or @rollover == candidate.rollover)
}

// An `at` line: its number in the file, and the names of the kinds that it lists.
pub data Placement { line: Int, names: Set<Text> }

pub data Fleet {
  kinds: List<Kind>,  // in the order that they were defined
  placements: Map<Addr, Placement>,
}

// Whether a unit at `address` may be of this kind. Only that address's own list has a say.
pub spec fn Fleet.allows(self, address: Addr, kind: Kind) -> Bool {
  @kinds.has(kind) and if @placements.get(address) is some(listed) { listed.names.has(kind.name) }
}

// Returns the kinds that a unit at `address` may be, in the order that they were defined.
pub fn Fleet.kinds_at(self, address: Addr) -> List<Kind> {
  claim every kind: Kind { result.has(kind) == @allows(address, kind) }

  listed = @placements.get(address) else return @kinds
  @kinds.filter(kind => listed.names.has(kind.name))
}

// Returns the fleet as it is for a unit that doesn't match its `at` line.
pub fn Fleet.without_placements(self) -> Fleet {
  claim result.kinds == @kinds
  claim every address: Addr {
    every kind in @kinds { result.allows(address, kind) }
  }

  Fleet { kinds: @kinds, placements: Map() }
}

// Returns those of `behaviors` that a unit at `address` may have.
pub fn Fleet.narrow(self, behaviors: [Behavior], address: Addr) -> List<Behavior> {
  claim every candidate: Behavior {
    result.has(candidate)
      == (behaviors.has(candidate)
        and any kind in @kinds { @allows(address, kind) and kind.includes(candidate) })
  }

  kinds = @kinds_at(address)
  behaviors.filter(candidate => kinds.any(kind => kind.includes(candidate)))
}

// Returns the kinds that are allowed at `address` and still have one of the `remaining` behaviors.
pub fn Fleet.remaining_kinds(self, remaining: Set<Behavior>, address: Addr) -> List<Kind> {
  claim every kind: Kind {
    result.has(kind)
      == (@allows(address, kind) and any candidate in remaining { kind.includes(candidate) })
  }

  @kinds_at(address).filter(kind => remaining.any(candidate => kind.includes(candidate)))
}

// What's said of one address never affects a download at another.
pub proof fn other_addresses_are_ignored(
  a: Fleet,
  b: Fleet,
  address: Addr,
  behaviors: [Behavior],
  remaining: Set<Behavior>,
) {
  require a.kinds == b.kinds and identical(a.placements.get(address), b.placements.get(address))
  claim a.narrow(behaviors, address) == b.narrow(behaviors, address)
  claim a.remaining_kinds(remaining, address) == b.remaining_kinds(remaining, address)
}
