fn counters(rollover: Rollover) -> List<u8> {
  [1, 255, 256, 257, 510, 511, 512].map(position => rollover.counter_for(position))
}

expect counters(:zero) == [1, 255, 0, 1, 254, 255, 0]
expect counters(:one) == [1, 255, 1, 2, 255, 1, 2]
expect Set.of(catalog()).size == 8 * 8 * 2 * 2
expect Set.of(all()).size == 16 * 16 * 2 * 2
