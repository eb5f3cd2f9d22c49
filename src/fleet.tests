import ./helpers { widest }

pub const small = Kind {
  name: "small",
  buffers: Span { low: 2, high: 4 },
  ack_intervals: Span { low: 1, high: 1 },
  acks_discards: true,
  rollover: none,
}

pub const large = Kind {
  ..small,
  name: "large",
  buffers: Span { low: 4, high: 16 },
  rollover: :zero,
}

pub const odd = Kind {
  ..small,
  name: "odd",
  ack_intervals: Span { low: 9, high: 10 },
  acks_discards: none,
}

pub const listed_address = Addr.v4(1)
pub const unlisted_address = Addr.v4(2)

pub fn sample() -> Fleet {
  Fleet {
    kinds: [small, large, odd],
    placements: Map.of_pairs([
      (listed_address, Placement { line: 4, names: Set.of(["odd", "small"]) }),
    ]),
  }
}

test "a kind stands for every combination of its values" {
  expect widest.filter(candidate => small.includes(candidate)).size == 3 * 2
  expect widest.filter(candidate => large.includes(candidate)).size == 13
  expect widest.filter(candidate => odd.includes(candidate)).size == 3 * 2 * 2 * 2
}

test "an address's list narrows only that address, and keeps the order of definition" {
  expect sample().kinds_at(listed_address) == [small, odd]
  expect sample().kinds_at(unlisted_address) == [small, large, odd]
}
