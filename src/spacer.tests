// Returns the pauses of this many bursts, of which only the last stores a block.
fn Spacer.pauses(edit self, bursts: Int) -> List<Int> {
  List.filled_by(bursts, i => @next(i + 1).sixteenths)
}

test "frames are only spaced after 16 bursts have stored nothing" {
  var frames = Spacer()
  expect frames.pauses(16) == List.filled(16, 0)
  expect frames.pauses(20) == List.filled(16, 0) + [1, 4, 16, 16]
}

test "once spacing has worked it's tried sooner, until a burst gets through without it" {
  var frames = Spacer()
  _ = frames.pauses(17)
  expect frames.pauses(4) == [0, 1, 4, 16]
  expect frames.pauses(1) == [0]
  expect frames.pauses(16) == List.filled(16, 0)
}
