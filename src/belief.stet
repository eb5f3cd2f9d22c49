// All that the unit could be, given what was sent and what came back.
//
// The link may lose any frame or reply, so one behavior can be in several states. A behavior is
// crossed out when none of its states is left.

import ./behavior { Behavior }
import ./model { Ack, Frame, Unit }

pub type Belief {
  pub readonly answered: Size,        // the serial number of the latest frame whose reply came
  pub readonly confirmed: Set<Unit>,  // the states that the unit could have been in just after it
  pub readonly pending: List<Frame>,  // the frames sent since
  pub readonly possible: Set<Unit>,   // the states that those could have led to
}

pub fn Belief.new(behaviors: [Behavior]) -> Belief {
  units = Set.of(behaviors.map(candidate => Unit { behavior: candidate }))
  Belief { answered: 0, confirmed: units, pending: [], possible: units }
}

// Returns the behaviors that haven't been crossed out.
pub fn Belief.behaviors(self) -> Set<Behavior> { Set.of(@confirmed.map(unit => unit.behavior)) }

pub fn Belief.next_serial(self) -> Int { @answered + @pending.size + 1 }

// Silence proves nothing: the frame may have been lost, or heard and its reply lost.
fn after_silence(take units: Set<Unit>, frame: Frame) -> Set<Unit> {
  if frame is :poll { return units }  // Answering one changes nothing.
  successors = units.map(unit => unit.hear(frame).unit)
  units.extend(successors)
  units
}

fn after_silences(units: Set<Unit>, frames: [Frame]) -> Set<Unit> {
  var next = units
  for frame in frames { next = after_silence(next, frame) }
  next
}

fn after_reply(units: Set<Unit>, frame: Frame, ack: Ack) -> Set<Unit> {
  var next = Set<Unit>()
  for unit in units {
    reaction = unit.hear(frame)
    if reaction.ack == ack { next.add(reaction.unit) }
  }

  next
}

// Records `frame` as the next to be sent, unless the unit could store it at the wrong position.
pub fn Belief.admit(edit self, frame: Frame) -> Bool {
  if @possible.any(unit => unit.misplaces(frame)) { return false }
  @possible = after_silence(@possible, frame)
  @pending.push(frame)
  true
}

// Admits those of `frames` that are safe, and returns them.
pub fn Belief.admit_safe(edit self, frames: [Frame]) -> List<Frame> {
  var admitted = List<Frame>()
  for frame in frames {
    if @admit(frame) { admitted.push(frame) }
  }

  admitted
}

// Crosses out each state that wouldn't have given this reply to the frame with this serial number.
// A reply that's repeated, overtaken or about no frame of ours is treated as lost.
pub fn Belief.observe(edit self, serial: u32, ack: Ack) {
  at = serial - @answered - 1
  if not (0 <= at < @pending.size) { return }
  confirmed = after_reply(after_silences(@confirmed, @pending[..at]), @pending[at], ack)
  pending = copy @pending[at + 1..]
  possible = after_silences(confirmed, pending)
  self = Belief { answered: serial, confirmed, pending, possible }
}

// Returns how many blocks the unit has surely stored.
pub fn Belief.stored(self) -> Size {
  require not @confirmed.is_empty()

  @confirmed.map(unit => unit.stored).min() else panic("there is a state")
}
