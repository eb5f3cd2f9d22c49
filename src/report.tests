import ./helpers { typical }

test "a verdict lists every value that's still possible" {
  other = Behavior { ..typical, buffer: 2, rollover: :one }
  expect verdict(Set.of([typical]))
    == "must be: buffer 4, acknowledges every 1, discards openly, wraps to zero"
  expect verdict(Set.of([typical, other]))
    == "is one of 2: buffer 2 or 4, acknowledges every 1, discards openly, wraps to one or zero"
}

expect ending(Transfer([typical], 9), :stalled)
  == "stopped after 0 of 9 blocks: the unit replies, but stores nothing more"
