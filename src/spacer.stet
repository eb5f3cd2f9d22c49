// Decides how far apart to send a burst's frames.
//
// A radio ignores a frame that's been overtaken, so a link that reorders can shut out every block
// of every burst. That looks just like loss, which spacing would only slow down. So it's kept for
// when many bursts in a row have stored nothing.

// How long to pause between frames, in sixteenths of a timeout.
pub table Spacing | sixteenths: Int {
  together        | 0
  narrow          | 1
  wide            | 4
  full            | 16
}

// How many bursts in a row may be answered without another block being stored. Each is an attempt
// at that block, and the download stops after the last.
pub const max_attempts = 20

// The last four attempts are spaced: one narrowly, one widely and two fully. It takes two, since
// one may only show which way the unit wraps, and the other then stores the block.
const max_unspaced = max_attempts - 4

pub type Spacer {
  latest: Spacing = :together,
  unspaced: Int = max_unspaced,  // how many attempts at this block go without spacing
}
  claim 1 <= @unspaced <= max_unspaced

pub fn Spacer.new() -> Spacer { Spacer {} }

// Returns the spacing of the next burst, which is this many since a block was last stored.
pub fn Spacer.next(edit self, attempt: Int) -> Spacing {
  claim if attempt == 1 { result is :together }
  claim if attempt >= 19 { result is :full }  // These are the last two of the 20.

  // A link that needed spacing for the last block is likely to need it for the next.
  if attempt == 1 {
    @unspaced = if @latest is :together { max_unspaced } else { 1 }
  }

  @latest = match attempt - @unspaced {
    ..=0 => :together
    1 => :narrow
    2 => :wide
    else => :full
  }

  @latest
}
