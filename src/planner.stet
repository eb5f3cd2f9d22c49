// Chooses the frames of the next burst. These are only proposals: a Belief decides which are safe.

import ./behavior { max_buffer, max_built_in_buffer, rollover_position }
import ./belief { Belief }
import ./model { Ack, Block, Frame, Unit }

// The chance to send the rollover probe or the buffer check passes with its burst, so each is sent
// several times over.
const probe_copies = 3

const rollover_probe = Block { position: rollover_position, counter: 1 }

// A unit with more buffer than any built-in behavior could take the rollover probe for block 257.
// So the buffer check comes first: the block just after the earliest pause for that probe, sent
// while the largest built-in buffer falls one short of it. Only a larger buffer holds that block,
// and no model then explains the reply that shows it to be stored.
const earliest_probe_point = rollover_position - max_built_in_buffer
const buffer_check = Block { position: earliest_probe_point + 1, counter: earliest_probe_point + 1 }
const buffer_check_point = earliest_probe_point - max_built_in_buffer

// Each block that's unaccounted for doubles the states that a Belief tracks for every behavior.
const max_burst = 8

// So bursts are shorter while very many behaviors remain. That doesn't last, since the first few
// replies narrow the acknowledgment interval down.
fn burst_limit(known: Belief) -> Int {
  if known.behaviors().size > 128 { max_burst / 2 } else { max_burst }
}

fn smallest_buffer(known: Belief) -> Int {
  known.confirmed.map(unit => unit.behavior.buffer).min() else panic("some behavior remains")
}

fn largest_buffer(known: Belief) -> Int {
  known.confirmed.map(unit => unit.behavior.buffer).max() else panic("some behavior remains")
}

// Returns how many blocks to send at a time. Every remaining model has room for them, so losing one
// wastes no other.
pub fn window(known: Belief) -> Int { min(smallest_buffer(known), burst_limit(known)) }

// Returns the block at `position` under each counter that a remaining model expects for it.
pub fn numberings(known: Belief, position: Size) -> List<Block> {
  claim every block: Block {
    result.has(block) == any unit in known.confirmed { unit.expected(position) == block }
  }

  counters = Set.of(known.confirmed.map(unit => unit.behavior.rollover.counter_for(position)))
  counters.map(counter => Block { position, counter })
}

// Whether `frames` has the block at `position` under each counter that a remaining model expects.
pub spec fn offers(frames: [Frame], known: Belief, position: Size) -> Bool {
  every unit in known.confirmed { frames.has(:block(unit.expected(position))) }
}

fn frames_for(known: Belief, position: Size) -> List<Frame> {
  claim offers(result, known, position)
  claim every frame in result { frame is :block(block) and block.position == position }

  numberings(known, position).map(block => Frame.block(block))
}

// A block that may be waiting in the buffer isn't sent again until a reply shows that it's missing.
fn burst_through(known: Belief, last: Int) -> List<Frame> {
  claim every frame in result { frame.is_within(last) }
  claim if known.stored() < last { offers(result, known, known.stored() + 1) }

  var frames = List<Frame>()
  for position in known.stored() + 1..=last {
    if known.confirmed.any(unit => unit.holds(position)) { continue }
    frames.extend(frames_for(known, position))
  }

  frames.push(:poll)
  frames
}

// Sends the next window of blocks, up to the one at `last`.
fn steady_burst(known: Belief, last: Size) -> List<Frame> {
  claim if known.stored() < last { offers(result, known, known.stored() + 1) }
  claim every frame in result { frame.is_within(min(known.stored() + max_buffer, last)) }

  burst_through(known, min(known.stored() + window(known), last))
}

type Probe =
  | early(Int)  // the block this far ahead goes first, and only a buffer of that size can hold it
  | repeat      // a stored block goes again, and every unit discards it

spec fn Probe.fits(self, stored: Int, last: Int) -> Bool {
  match self {
    :early(depth) => 2 <= depth <= min(max_buffer, last - stored)
    :repeat => 0 < stored < last
  }
}

fn Probe.burst(self, known: Belief, last: Size) -> List<Frame> {
  claim if @fits(known.stored(), last) {
    offers(result, known, known.stored() + 1)
      and every frame in result { frame.is_within(min(known.stored() + max_buffer, last)) }
  }

  stored = known.stored()
  match self {
    :early(depth) =>
      frames_for(known, stored + depth) + burst_through(known, stored + min(depth, max_burst) - 1)
    :repeat => frames_for(known, stored) + steady_burst(known, last)
  }
}

// Returns how far ahead a probe may go.
fn depth_limit(known: Belief) -> Int {
  // Twice the window limits the airtime that a loss can waste.
  pace = window(known)
  if pace < max_burst { return min(2 * pace, burst_limit(known)) }

  // Only one block at a time may wait beyond a burst's reach, or the states would pile up.
  is_one_waiting = known.confirmed.any(unit => unit.held >> max_burst != 0)
  if is_one_waiting { max_burst } else { max_buffer }
}

// Returns the probes on which the remaining models disagree, shallowest first.
fn open_probes(known: Belief, last: Size) -> List<Probe> {
  claim if known.stored() < last {
    every probe in result { probe.fits(known.stored(), last) }
  }

  smallest = smallest_buffer(known)
  largest = largest_buffer(known)
  deepest = min(min(depth_limit(known), largest), last - known.stored())
  var probes = List<Probe>()
  for depth in smallest + 1..=deepest { probes.push(:early(depth)) }

  // While the buffer is in doubt, an early block may yet show this habit.
  discard_habits = Set.of(known.confirmed.map(unit => unit.behavior.acks_discards))
  if smallest == largest and discard_habits.size > 1 and known.stored() > 0 { probes.push(:repeat) }
  probes
}

data Reply { serial: u32, ack: Ack }

// Returns what a unit in this state would reply if nothing were lost.
fn predict_replies(start: Unit, first_serial: Int, frames: [Frame]) -> List<Reply> {
  var unit = start, replies = List<Reply>()
  for offset, frame in frames {
    reaction = unit.hear(frame)
    unit = reaction.unit
    if reaction.ack is some(ack) {
      replies.push(Reply { serial: u32(first_serial + offset), ack })
    }
  }

  replies
}

// Rehearses a burst against each state that the unit could be in, and adds up how many behaviors
// would remain. So the lower the result, the more the burst can be expected to teach.
fn total_survivors(known: Belief, proposed: [Frame]) -> Int {
  var sent = copy known
  frames = sent.admit_safe(proposed)

  var predictions = Map<List<Reply>, Int>()
  for unit in known.possible {
    predictions.increment(predict_replies(unit, known.next_serial(), frames))
  }

  var total = 0
  for replies, state_count in predictions {
    var answered = copy sent
    for reply in replies { answered.observe(reply.serial, reply.ack) }
    total += state_count * answered.behaviors().size
  }

  total
}

// A probe beyond a burst's reach is only answered by a later burst, so it can't be rehearsed. The
// shallowest is the likeliest to be held, and then costs nothing.
fn choose(probes: [Probe], known: Belief, last: Size) -> Probe? {
  if smallest_buffer(known) >= max_burst { return probes.first() }
  probes.min_by(probe => total_survivors(known, probe.burst(known, last)))
}

fn needs_rollover_probe(known: Belief, block_count: Size) -> Bool {
  block_count >= rollover_position
    and numberings(known, rollover_position).size > 1
    and known.confirmed.any(unit => not unit.behavior.acks_discards)
}

// Whether the image reaches the rollover, and the unit may be one that only the probe can finish.
spec fn may_need_rollover_probe(known: Belief, block_count: Size) -> Bool {
  block_count >= 256
    and (any unit in known.confirmed { unit.behavior.rollover is :zero })
    and any unit in known.confirmed {
      unit.behavior.rollover is :one and not unit.behavior.acks_discards
    }
}

// Whether this is the largest buffer of any remaining behavior that wraps to zero.
spec fn is_largest_wrapping_to_zero(known: Belief, buffer: Int) -> Bool {
  (any unit in known.confirmed {
    unit.behavior.rollover is :zero and unit.behavior.buffer == buffer
  })
    and every unit in known.confirmed {
      if unit.behavior.rollover is :zero { unit.behavior.buffer <= buffer }
    }
}

// A quiet unit that wraps to one can only show it by taking block 256 under counter 1, which one
// that wraps to zero would take for block 257. So the last safe point for that probe is when the
// largest buffer that wraps to zero reaches block 256 and no further.
fn rollover_probe_point(known: Belief) -> Size {
  claim is_largest_wrapping_to_zero(known, 256 - result)

  buffers = known.confirmed
    .filter(unit => unit.behavior.rollover is :zero)
    .map(unit => unit.behavior.buffer)
  rollover_position - (buffers.max() else panic("some remaining behavior wraps to zero"))
}

// Where a download is on its way to the rollover, in the order that it gets there. The number is
// the point at which it will pause for the rollover probe.
type Stage =
  | before_buffer_check
  | at_buffer_check(Size)
  | before_rollover_probe(Size)
  | at_rollover_probe
  | clear  // it's past that probe, or needs none

pub type Planner {
  checks_buffer: Bool,  // whether the behaviors are just the built-in ones, and not the operator's
  tried: Set<Probe>,
  proposals: Int = 0,  // paces the retries of probes, and starts afresh with them at a fallback
}

pub fn Planner.new(checks_buffer: Bool = false) -> Planner {
  Planner { checks_buffer, tried: Set() }
}

pub fn Planner.forget_probes(edit self) { @tried.clear() }

fn Planner.stage(self, known: Belief, block_count: Size) -> Stage {
  if not needs_rollover_probe(known, block_count) { return :clear }
  stored = known.stored()
  probe_point = rollover_probe_point(known)
  if stored > probe_point { return :clear }
  if stored == probe_point { return :at_rollover_probe }
  if @checks_buffer and stored < buffer_check_point { return :before_buffer_check }
  if @checks_buffer and stored == buffer_check_point { return :at_buffer_check(probe_point) }
  :before_rollover_probe(probe_point)
}

// Returns the most informative probe that hasn't been tried lately, or else the next blocks. It has
// no block beyond the one at `last`.
fn Planner.best_burst(edit self, known: Belief, last: Size) -> List<Frame> {
  proved require not known.confirmed.is_empty() and known.stored() < last
  claim offers(result, known, known.stored() + 1)
  claim every frame in result { frame.is_within(min(known.stored() + max_buffer, last)) }

  probes = open_probes(known, last).filter(probe => not @tried.has(probe))
  best = choose(probes, known, last) else return steady_burst(known, last)
  @tried.add(best)
  best.burst(known, last)
}

// Returns the frames of the next burst.
pub fn Planner.propose(edit self, known: Belief, block_count: Size) -> List<Frame> {
  proved require not known.confirmed.is_empty() and known.stored() < block_count

  // Whatever it probes, it offers the next block, and none beyond the image or the largest buffer.
  claim offers(result, known, known.stored() + 1)
  claim every frame in result {
    frame.is_within(min(known.stored() + max_buffer, block_count))
  }

  // It never lets the one chance to finish a quiet unit that wraps to one go by. Only the buffer
  // check goes beyond the pause, and no built-in behavior holds that.
  claim every buffer: Int {
    if may_need_rollover_probe(known, block_count) and is_largest_wrapping_to_zero(known, buffer) {
      if known.stored() < 256 - buffer {
        every frame in result {
          frame.is_within(256 - buffer)
            or (@checks_buffer and frame == :block(Block { position: 249, counter: 249 }))
        }
      } else if known.stored() == 256 - buffer {
        result.first() == :block(Block { position: 256, counter: 1 })
      }
    }
  }

  // A probe that taught nothing was either lost or quietly discarded. It's worth another try, but
  // less and less often.
  @proposals += 1
  if @proposals.is_power_of_two() { @forget_probes() }

  // The burst begins with copies of `lead`, if there is one, and its other blocks stop at `last`.
  (lead, last): (Block?, Size) = match @stage(known, block_count) {
    :before_buffer_check => (none, buffer_check_point)
    :at_buffer_check(probe_point) => (buffer_check, probe_point)
    :before_rollover_probe(probe_point) => (none, probe_point)
    :at_rollover_probe => (rollover_probe, block_count)
    :clear => (none, block_count)
  }

  frames = @best_burst(known, last)
  if lead is some(block) { List.filled(probe_copies, Frame.block(block)) + frames } else { frames }
}
