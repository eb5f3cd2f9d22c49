import ./helpers { typical, widest }

const small = Kind {
  name: "small",
  buffers: Span { low: 2, high: 4 },
  ack_intervals: Span { low: 1, high: 1 },
  acks_discards: true,
  rollover: none,
}

const large = Kind { ..small, name: "large", buffers: Span { low: 4, high: 16 }, rollover: :zero }

const odd = Kind {
  ..small,
  name: "odd",
  ack_intervals: Span { low: 9, high: 10 },
  acks_discards: none,
}

const listed = Addr.v4(1)
const unlisted = Addr.v4(2)

fn sample() -> Fleet {
  Fleet {
    kinds: [small, large, odd],
    placements: Map.of_pairs([(listed, Placement { line: 4, names: Set.of(["odd", "small"]) })]),
  }
}

test "a kind stands for every combination of its values" {
  expect widest.filter(candidate => small.includes(candidate)).size == 3 * 2
  expect widest.filter(candidate => large.includes(candidate)).size == 13
  expect widest.filter(candidate => odd.includes(candidate)).size == 3 * 2 * 2 * 2
}

test "a behavior that two kinds share counts once" {
  expect sample().narrow(widest, unlisted).size == 6 + 13 + 24 - 1
}

test "an address's list narrows only that address, and keeps the order of definition" {
  expect sample().kinds_at(listed) == [small, odd]
  expect sample().kinds_at(unlisted) == [small, large, odd]
  expect sample().narrow(widest, listed).size == 6 + 24
}

test "a kind remains if it's allowed at the address and has a remaining behavior" {
  expect sample().remaining_kinds(Set.of([typical]), unlisted) == [small, large]
  expect sample().remaining_kinds(Set.of([typical]), listed) == [small]
  expect sample().remaining_kinds(Set(), unlisted) == []
}

test "without its placements, a fleet allows every kind at a listed address" {
  expect sample().without_placements().kinds_at(listed) == [small, large, odd]
}
