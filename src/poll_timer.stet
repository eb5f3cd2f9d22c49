// Decides how long to wait for a reply before polling again.
//
// A poll takes a slow unit's time as a block does, so polls that come faster than it can answer
// them pile up ahead of the next burst. But backing off after every silence would slow a prompt
// unit on a lossy link. So the wait only grows when a burst's own reply comes late, which loss
// can't cause.

import ./belief { Belief }

// Waiting this many frames' time keeps polls to about a quarter of a slow unit's work.
const frames_per_poll = 4

// A unit may give up on a server that's silent for long. This is still two frames' time for one
// that fits just a dozen in 30 timeouts.
const max_interval = 5

pub type PollTimer {
  pub readonly interval: Int = 1,  // in timeouts
  answered: Int = 0,               // the latest frame that was answered before the burst
  last_serial: Int = 0,            // the burst's last frame
  timeouts: Int = 0,               // how many have passed since the burst
}
  claim 1 <= @interval <= max_interval

pub fn PollTimer.new() -> PollTimer { PollTimer {} }

// A burst has just been sent.
pub fn PollTimer.start(edit self, known: Belief) {
  @answered = known.answered
  @last_serial = known.next_serial() - 1
  @timeouts = 0
}

pub fn PollTimer.count_timeout(edit self) { @timeouts += 1 }

// The reply to the frame with this serial number has accounted for the burst.
pub fn PollTimer.stop(edit self, serial: Int) {
  // A reply to a later poll says nothing of the unit's pace, since the first may have been lost.
  claim if serial > @last_serial { @interval == old @interval }
  claim if @answered < serial <= @last_serial and @timeouts == 0 { @interval == 1 }

  if not (@answered < serial <= @last_serial) { return }
  frames = serial - @answered
  @interval = (frames_per_poll * @timeouts).ceil_div(frames).clamp(1, max_interval)
}
