// All that the unit could be, given what was sent and what came back.
//
// The link may lose any frame or reply, so one behavior can be in several states. A behavior is
// crossed out when none of its states is left.

import ./behavior { Behavior }
import ./model { Ack, Frame, Reaction, Unit }

// Whether a unit that began in one of `starts` can be in this state after `frames` were sent, if
// the link may lose any of them.
pub spec fn is_reachable(unit: Unit, starts: Set<Unit>, frames: [Frame]) -> Bool {
  last = frames.last() else return starts.has(unit)
  earlier = frames[..frames.size - 1]
  is_reachable(unit, starts, earlier) or any before: Unit {
    is_reachable(before, starts, earlier) and reaction_to(before, last)?.unit == unit
  }
}

// Whether the frame at `at` is safe, whichever of those before it are lost.
pub spec fn is_safe(starts: Set<Unit>, frames: [Frame], at: Int) -> Bool {
  0 <= at < frames.size and every unit: Unit {
    if is_reachable(unit, starts, frames[..at]) { not unit.misplaces(frames[at]) }
  }
}

// `Unit.hear` for claims, to which it's none if the count of stored blocks would overflow.
pub fn reaction_to(unit: Unit, frame: Frame) -> Reaction? { unit.hear(frame) }

// Carrying on from some of the states that were reachable partway leads to no new ones.
proof fn narrowing_adds_nothing(
  starts: Set<Unit>,
  kept: Set<Unit>,
  frames: [Frame],
  cut: Int,
  end: Int,
) {
  require 0 <= cut <= end <= frames.size
  require every unit in kept { is_reachable(unit, starts, frames[..cut]) }
  decreases end
  claim every unit: Unit {
    if is_reachable(unit, kept, frames[cut..end]) { is_reachable(unit, starts, frames[..end]) }
  }

  if cut < end { narrowing_adds_nothing(starts, kept, frames, cut, end - 1) }
}

// The frames from `cut` on may all be lost.
pub proof fn losses_change_nothing(starts: Set<Unit>, frames: [Frame], cut: Int) {
  require 0 <= cut <= frames.size
  claim every unit: Unit {
    if is_reachable(unit, starts, frames[..cut]) { is_reachable(unit, starts, frames) }
  }
}

// No frame changes what a unit is, or takes away a block that it has stored.
pub proof fn units_only_advance(starts: Set<Unit>, frames: [Frame]) {
  claim every unit: Unit {
    if is_reachable(unit, starts, frames) {
      any start in starts {
        start.behavior == unit.behavior and start.stored <= unit.stored
      }
    }
  }
}

pub type Belief {
  pub readonly answered: Size,        // the serial number of the latest frame whose reply came
  pub readonly confirmed: Set<Unit>,  // the states that the unit could have been in just after it
  pub readonly pending: List<Frame>,  // the frames sent since
  pub readonly possible: Set<Unit>,   // the states that those could have led to
}
  // Whichever frames are lost, the unit's state is one that's thought possible.
  claim every unit: Unit {
    @possible.has(unit) == is_reachable(unit, @confirmed, @pending)
  }

// Returns the state in which each of these behaviors begins a download.
pub fn fresh_units(behaviors: [Behavior]) -> Set<Unit> {
  claim every unit: Unit {
    result.has(unit) == (behaviors.has(unit.behavior) and unit == Unit { behavior: unit.behavior })
  }

  Set.of(behaviors.map(candidate => Unit { behavior: candidate }))
}

pub fn Belief.new(behaviors: [Behavior]) -> Belief {
  claim result.answered == 0 and result.pending.is_empty()
  claim every unit: Unit {
    result.confirmed.has(unit)
      == (behaviors.has(unit.behavior) and unit == Unit { behavior: unit.behavior })
  }

  units = fresh_units(behaviors)
  Belief { answered: 0, confirmed: units, pending: [], possible: units }
}

// Returns the behaviors that haven't been crossed out.
pub fn Belief.behaviors(self) -> Set<Behavior> {
  claim every candidate: Behavior {
    result.has(candidate) == any unit in @confirmed { unit.behavior == candidate }
  }

  Set.of(@confirmed.map(unit => unit.behavior))
}

// Whether some remaining model would store this frame's block at the wrong position.
pub spec fn Belief.is_risky(self, frame: Frame) -> Bool {
  any unit in @possible { unit.misplaces(frame) }
}

pub spec fn Belief.is_within(self, last: Int) -> Bool {
  every unit in @possible { unit.is_within(last) }
}

// Whether no remaining model has misplaced a block, or could misplace one that's on its way.
pub spec fn Belief.is_clean(self) -> Bool {
  every unit in @possible { not unit.is_spoiled }
}

// Returns a state in which the unit has misplaced a block, if it could be in one.
pub fn Belief.spoiled_unit(self) -> Unit? {
  claim (result is none) == @is_clean()
  claim if result is some(unit) { @possible.has(unit) and unit.is_spoiled }

  for unit in @possible {
    if unit.is_spoiled { return unit }
  }

  none
}

pub fn Belief.next_serial(self) -> Int { @answered + @pending.size + 1 }

// Silence proves nothing: the frame may have been lost, or heard and its reply lost.
pub fn after_silence(take units: Set<Unit>, frame: Frame) -> Set<Unit> {
  claim every unit: Unit {
    result.has(unit)
      == ((old units).has(unit)
        or any before in old units { reaction_to(before, frame)?.unit == unit })
  }

  if frame is :poll { return units }  // Answering one changes nothing.
  successors = units.map(unit => unit.hear(frame).unit)
  units.extend(successors)
  units
}

fn after_silences(units: Set<Unit>, frames: [Frame]) -> Set<Unit> {
  claim every unit: Unit { result.has(unit) == is_reachable(unit, units, frames) }

  var next = units
  for at, frame in frames {
    invariant every unit: Unit { next.has(unit) == is_reachable(unit, units, frames[..at]) }

    next = after_silence(next, frame)
  }

  next
}

pub fn after_reply(units: Set<Unit>, frame: Frame, ack: Ack) -> Set<Unit> {
  claim every unit: Unit {
    result.has(unit) == any before in units { reaction_to(before, frame) == Reaction { unit, ack } }
  }

  reactions = units.map(unit => unit.hear(frame))

  // Without this step, the proof needs the longer search.
  prove every reaction in reactions {
    any before in units { reaction_to(before, frame) == reaction }
  }

  Set.of(reactions.filter(reaction => reaction.ack == ack).map(reaction => reaction.unit))
}

// Records `frame` as the next to be sent, unless the unit could store it at the wrong position.
pub fn Belief.admit(edit self, frame: Frame) -> Bool {
  claim result == every unit in old @possible { not unit.misplaces(frame) }
  claim @pending == if result { old @pending + [frame] } else { old @pending }
  claim @is_clean() == (old self).is_clean()
  claim every last: Int {
    if (old self).is_within(last) and frame.is_within(last) { @is_within(last) }
  }

  claim identical(@confirmed, old @confirmed) and @answered == old @answered

  if @possible.any(unit => unit.misplaces(frame)) { return false }
  @possible = after_silence(@possible, frame)
  @pending.push(frame)
  true
}

// Admits those of `frames` that are safe, and returns them.
pub fn Belief.admit_safe(edit self, frames: [Frame]) -> List<Frame> {
  claim @pending == old @pending + result and @is_clean() == (old self).is_clean()
  claim every at in (old @pending).size..@pending.size { is_safe(@confirmed, @pending, at) }
  claim every last: Int {
    if (old self).is_within(last) and every frame in frames { frame.is_within(last) } {
      @is_within(last)
    }
  }

  claim result.size <= frames.size and every frame in result { frames.has(frame) }
  claim every frame in frames { result.has(frame) or @is_risky(frame) }
  claim identical(@confirmed, old @confirmed) and @answered == old @answered

  var admitted = List<Frame>()
  for frame in frames {
    if @admit(frame) { admitted.push(frame) }
  }

  admitted
}

// Whether this has just the states of `earlier` that would have given this reply to the frame with
// this serial number. A reply that's repeated, overtaken or about no frame of ours counts as lost.
pub spec fn Belief.has_learned(self, earlier: Belief, serial: u32, ack: Ack) -> Bool {
  index = serial - earlier.answered - 1
  if not (0 <= index < earlier.pending.size) { return identical(self, earlier) }
  @answered == serial and @pending == earlier.pending[index + 1..] and every unit: Unit {
    @confirmed.has(unit) == any before: Unit {
      is_reachable(before, earlier.confirmed, earlier.pending[..index])
        and reaction_to(before, earlier.pending[index]) == Reaction { unit, ack }
    }
  }
}

// Crosses out each state that wouldn't have given this reply.
pub fn Belief.observe(edit self, serial: u32, ack: Ack) {
  claim @has_learned(old self, serial, ack)
  claim every unit in @possible { (old @possible).has(unit) }

  at = serial - @answered - 1
  if not (0 <= at < @pending.size) { return }
  confirmed = after_reply(after_silences(@confirmed, @pending[..at]), @pending[at], ack)
  pending = copy @pending[at + 1..]
  prove every unit in confirmed { is_reachable(unit, @confirmed, @pending[..at + 1]) }
  possible = after_silences(confirmed, pending)
  proof narrowing_adds_nothing(@confirmed, confirmed, @pending, at + 1, @pending.size)
  self = Belief { answered: serial, confirmed, pending, possible }
}

// Starts over from other states that the unit could have been in at its latest reply. The frames
// sent since then weren't checked against those.
pub fn Belief.replace_confirmed(edit self, take confirmed: Set<Unit>) {
  claim @confirmed == old confirmed and @answered == old @answered and @pending == old @pending

  possible = after_silences(confirmed, @pending)
  self = Belief { answered: @answered, confirmed, pending: @pending, possible }
}

// Returns how many blocks the unit has surely stored.
pub fn Belief.stored(self) -> Size {
  require not @confirmed.is_empty()
  claim every unit in @confirmed { unit.stored >= result }
  claim any unit in @confirmed { unit.stored == result }

  @confirmed.map(unit => unit.stored).min() else panic("there is a state")
}
