// Decides how far apart to send a burst's frames.
//
// A radio ignores a frame that's been overtaken, so a link that reorders can shut out every block
// of every burst. That looks just like loss, which spacing would only slow down. So it's kept for
// when many bursts in a row have stored nothing.

// How long to pause between frames, in sixteenths of a timeout.
pub table Spacing | sixteenths: Int {
  together        | 0
  narrow          | 1
  wide            | 4
  full            | 16
}

const max_unspaced = 16

pub type Spacer {
  latest: Spacing = :together,
  unspaced: Int = max_unspaced,  // how many tries at this block go without spacing
}
  claim 1 <= @unspaced <= max_unspaced

pub fn Spacer.new() -> Spacer { Spacer {} }

// Returns the spacing of the next burst, which is this many since a block was last stored.
pub fn Spacer.next(edit self, attempt: Int) -> Spacing {
  claim if attempt == 1 { result is :together }
  claim if attempt >= 19 { result is :full }

  // A link that needed spacing for the last block is likely to need it for the next.
  if attempt == 1 {
    @unspaced = if @latest is :together { max_unspaced } else { 1 }
  }

  @latest = match attempt - @unspaced {
    ..=0 => :together
    1 => :narrow
    2 => :wide
    else => :full
  }

  @latest
}
