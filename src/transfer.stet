// The course of one download: what to send next, and when to stop. It does no input or output.

import ./behavior { Behavior, Rollover, max_buffer }
import ./belief { Belief }
import ./journal { Entry }
import ./model { Ack, Block, Frame, Unit }
import ./planner { Planner }
import ./spacer { Spacer, Spacing, max_attempts }

// How many times a silent unit is polled again.
const max_polls = 30

// The block that may be needed next, and a state of the unit that would misplace it.
pub data Hazard { block: Block, victim: Unit }

// Whether this is the block at `position` as one remaining model expects it, and the victim is
// another that wraps the other way.
pub spec fn Hazard.is_real(self, known: Belief, position: Size) -> Bool {
  known.possible.has(@victim)
    and @victim.misplaces(:block(@block))
    and any unit in known.confirmed { unit.behavior == @victim.behavior }
    and any unit in known.confirmed {
      unit.expected(position) == @block and unit.behavior.rollover != @victim.behavior.rollover
    }
}

pub type Outcome =
  | complete
  | unresolved(Hazard)  // the safe blocks were used up, and the other isn't safe
  | spoiled(Unit)       // in this state, it has misplaced a block from before the fallback
  | stalled             // the unit replies, but stores nothing
  | no_reply
  | unexplained  // no described behavior gives these replies

// Frames to send without waiting for replies, with consecutive serial numbers.
pub data Burst { first_serial: Int, frames: List<Frame>, spacing: Spacing }

pub type Step = send(Burst) | stop(Outcome)

// How far a transfer can rely on the behaviors that it's running.
pub type Basis =
  | settled  // there are no others to try
  // They're those of an `at` line, which may be out of date. So it keeps a journal of each frame up
  // to the latest that was answered, by which to judge others for a fallback or a `check line`.
  | provisional(List<Entry>)
  // They replaced provisional ones, so the earlier frames weren't checked against them.
  | fallen_back

pub type Transfer {
  pub readonly known: Belief,
  pub readonly block_count: Size,
  pub readonly bursts: Int = 0,  // in the whole download, even across a fallback
  pub readonly blocks_sent: Int = 0,
  pub readonly stored: Size = 0,  // as of the latest step
  pub readonly basis: Basis,
  plan: Planner,
  spacer: Spacer = Spacer(),
  attempts: Int = 0,  // bursts since `stored` last grew
  polls: Int = 0,     // polls since the latest burst or new reply
}
  claim 0 <= @attempts <= max_attempts and 0 <= @polls <= max_polls
  // No remaining model has fewer blocks than `stored`.
  claim every unit in @known.possible { unit.stored >= @stored }
  // Nor has one that every frame was checked against misplaced a block, got a lap ahead, or gone
  // past the image.
  claim @basis is :fallen_back
    or (@known.is_clean() and @known.is_within(min(@stored + max_buffer, @block_count)))

pub fn Transfer.new(
  behaviors: [Behavior],
  block_count: Size,
  is_provisional: Bool = false,
  checks_buffer: Bool = false,
) -> Transfer {
  claim result.block_count == block_count
  claim if is_provisional {
    result.basis is :provisional(entries) and entries.is_empty()
  } else {
    result.basis is :settled
  }

  claim result.stored == 0 and result.attempts == 0 and result.polls == 0
  claim result.known.answered == 0 and result.known.pending.is_empty()

  // It starts with each of these behaviors and no other, and with nothing stored.
  claim every unit: Unit {
    result.known.confirmed.has(unit)
      == (behaviors.has(unit.behavior) and unit == Unit { behavior: unit.behavior })
  }

  basis: Basis = if is_provisional { :provisional([]) } else { :settled }
  Transfer { known: Belief(behaviors), block_count, basis, plan: Planner(checks_buffer) }
}

fn Transfer.entries(self) -> [Entry] {
  :provisional(entries) = @basis else panic("only a provisional transfer has a journal")
  entries
}

// Returns all that the unit could be, if it has one of these behaviors.
pub fn Transfer.belief_in(self, behaviors: [Behavior]) -> Belief {
  require @basis is :provisional(_)
  claim if @basis is :provisional(entries) {
    every unit: Unit {
      result.confirmed.has(unit) == journal.explains(unit, behaviors, entries)
    }
  }

  claim result.answered == @known.answered and result.pending == @known.pending

  var known = copy @known
  known.replace_confirmed(journal.replay(behaviors, @entries()))
  known
}

// Whether any block has been sent under a counter that isn't its own for this rollover.
pub fn Transfer.has_misnumbered(self, rollover: Rollover) -> Bool {
  @entries().any(entry => entry.frame.is_misnumbered(rollover))
    or @known.pending.any(frame => frame.is_misnumbered(rollover))
}

// Returns those of `behaviors` that explain every reply so far, and may have misplaced a block.
pub fn Transfer.suspects(self, behaviors: [Behavior]) -> Set<Behavior> {
  require @basis is :provisional(_)
  claim every candidate: Behavior {
    result.has(candidate) == any unit in @belief_in(behaviors).possible {
      unit.is_spoiled and unit.behavior == candidate
    }
  }

  Set.of(@belief_in(behaviors).possible.filter(unit => unit.is_spoiled).map(unit => unit.behavior))
}

// Returns the same download, going on with those of `behaviors` that explain every reply so far.
// The result has no journal, so a download falls back once at most.
pub fn Transfer.fall_back(self, behaviors: [Behavior]) -> Transfer {
  require @basis is :provisional(_)
  claim if @basis is :provisional(entries) {
    every unit: Unit {
      result.known.confirmed.has(unit) == journal.explains(unit, behaviors, entries)
    }
  }

  claim result.known.answered == @known.answered and result.known.pending == @known.pending
  claim result.block_count == @block_count and result.basis is :fallen_back
  claim result.attempts == 0 and result.polls == @polls

  known = @belief_in(behaviors)
  proof belief.units_only_advance(known.confirmed, known.pending)
  Transfer {
    known,
    block_count: @block_count,
    bursts: @bursts,
    blocks_sent: @blocks_sent,
    stored: if known.confirmed.is_empty() { @stored } else { known.stored() },
    basis: :fallen_back,
    plan: Planner(),
    polls: @polls,
  }
}

// Returns true until a reply has accounted for every block that was sent.
pub fn Transfer.is_waiting(self) -> Bool {
  claim result == not every frame in @known.pending { frame is :poll }

  @known.pending.any(frame => frame is :block(_))
}

spec fn Transfer.is_unfinished(self) -> Bool {
  not @known.is_clean() or any unit in @known.confirmed { unit.stored < @block_count }
}

// What `attempts` is once the latest replies are counted, since it lags until the next step.
spec fn Transfer.current_attempts(self) -> Int {
  if every unit in @known.confirmed { unit.stored > @stored } { 0 } else { @attempts }
}

// These two have the numbers from README.md, so that they check the constants too.
spec fn Transfer.is_out_of_polls(self) -> Bool {
  @is_unfinished() and @is_waiting() and @polls >= 30
}

spec fn Transfer.is_out_of_attempts(self) -> Bool {
  @is_unfinished() and @known.is_clean() and not @is_waiting() and @current_attempts() >= 20
}

pub fn Transfer.observe(edit self, serial: u32, ack: Ack) {
  claim @known.has_learned(old @known, serial, ack)
  claim identical(self, Transfer { ..old self, known: @known, basis: @basis, polls: @polls })

  // The journal gains just the frames that this reply settles.
  claim if old @basis is :provisional(earlier) {
    answered_frames = (old @known.pending)[..@known.answered - old @known.answered]
    @basis is :provisional(entries) and journal.has_recorded(entries, earlier, answered_frames, ack)
  } else {
    @basis == old @basis
  }

  // No poll that was sent before a new reply counts toward giving up for silence.
  claim @polls == if @known.answered > old @known.answered { 0 } else { old @polls }
  claim @work_left() <= (old self).work_left()

  answered = @known.answered
  if edit @basis is :provisional(entries) and answered < serial < @known.next_serial() {
    journal.record(edit entries, @known.pending[..serial - answered], ack)
  }

  @known.observe(serial, ack)
  if @known.answered > answered { @polls = 0 }
}

// Whether a remaining model expects the block at `position` under a counter that isn't safe.
spec fn is_disputed(known: Belief, position: Size) -> Bool {
  any unit in known.confirmed { known.is_risky(:block(unit.expected(position))) }
}

fn why_stuck(known: Belief, position: Size) -> Outcome {
  proved require every unit in known.possible {
    position - 1 <= unit.stored < position + max_buffer
  }

  claim if is_disputed(known, position) { result is :unresolved(_) } else { result is :stalled }
  claim if result is :unresolved(hazard) { hazard.is_real(known, position) }

  proof belief.units_only_advance(known.confirmed, known.pending)
  blocks = planner.numberings(known, position)
  prove every unit in known.confirmed { blocks.has(unit.expected(position)) }
  for at, block in blocks {
    invariant every earlier in blocks[..at] { not known.is_risky(:block(earlier)) }

    for victim in known.possible {
      if victim.misplaces(:block(block)) { return :unresolved(Hazard { block, victim }) }
    }
  }

  :stalled
}

fn Transfer.send(edit self, proposed: [Frame], spacing: Spacing = :together) -> Step {
  proved require every frame in proposed {
    frame.is_within(min(@stored + max_buffer, @block_count))
  }

  claim if proposed == [:poll] { result is :send(burst) and burst.frames == [:poll] }

  first_serial = @known.next_serial()
  frames = @known.admit_safe(proposed)
  @blocks_sent += frames.count(frame => frame is :block(_))
  :send(Burst { first_serial, frames, spacing })
}

// The most bursts that can still be sent, the most replies that this one can still wait for, and
// the polls left for the next of those. Each step that sends makes this smaller, no reply makes it
// larger, and no part goes below 0, so every download ends.
pub spec fn Transfer.work_left(self) -> (Int, Int, Int) {
  blocks = @block_count - @stored
  bursts = if blocks > 0 { blocks * (max_attempts + 1) + max_attempts - @attempts } else { 0 }
  last_block =
    @known.pending.find_last_where(frame => frame is :block(_)) else return (bursts, 0, 0)
  (bursts, last_block + 1, max_polls - @polls)
}

// Call this at the start, and then whenever the transfer stops waiting or the wait times out.
pub fn Transfer.next_step(edit self) -> Step {
  // Neither sending nor timing out crosses anything out.
  claim identical(@known.confirmed, old @known.confirmed)

  // Each frame is recorded under its serial number, and no remaining model could misplace it.
  claim if result is :send(burst) {
    not @known.confirmed.is_empty()
      and burst.first_serial == @known.answered + (old @known.pending).size + 1
      and @known.pending == old @known.pending + burst.frames
      and every at in (old @known.pending).size..@known.pending.size {
        belief.is_safe(@known.confirmed, @known.pending, at)
      }
  }

  // While a block may have been misplaced, it sends no other.
  claim @known.is_clean() == (old @known).is_clean()
  claim if result is :send(burst) and not @known.is_clean() { burst.frames == [:poll] }

  // It only sends blocks that the image has, and can't go on sending forever.
  claim if result is :send(burst) {
    @work_left() < (old self).work_left()
      and @work_left().0 >= 0
      and @work_left().1 >= 0
      and @work_left().2 >= 0
      and every frame in burst.frames { frame.is_within(@block_count) }
  }

  // It goes by the blocks that every remaining model has stored.
  claim @block_count == old @block_count and @basis == old @basis
  claim @stored == if @known.confirmed.is_empty() { old @stored } else { (old @known).stored() }

  claim (result is :stop(:complete))
    == (not @known.confirmed.is_empty()
      and @known.is_clean()
      and every unit in @known.confirmed { unit.stored >= @block_count })

  // It gives up exactly when README.md says, and for the reason that it gives.
  claim (result is :stop(:unexplained)) == @known.confirmed.is_empty()
  claim (result is :stop(:spoiled(_))) == (not @known.is_clean() and not (old self).is_waiting())
  claim if result is :stop(:spoiled(victim)) { @known.possible.has(victim) and victim.is_spoiled }
  claim (result is :stop(:no_reply)) == (old self).is_out_of_polls()
  claim (result is :stop(:unresolved(_) | :stalled)) == (old self).is_out_of_attempts()
  claim if (old self).is_out_of_attempts() {
    (result is :stop(:unresolved(_))) == is_disputed(@known, @stored + 1)
  }

  // No model of a stuck download is over 16 blocks ahead. That's only checked after a fallback.
  claim if result is :stop(:unresolved(_) | :stalled) {
    every unit in @known.possible { unit.stored <= @stored + 16 }
  }

  // The block that it names is the next one, and the rollover really is in doubt.
  claim if result is :stop(:unresolved(hazard)) { hazard.is_real(@known, @stored + 1) }

  // While blocks are unaccounted for, it only polls.
  claim if result is :send(burst) and (old self).is_waiting() {
    burst.frames == [:poll]
      and @polls == old @polls + 1
      and @attempts == (old self).current_attempts()
  }

  // Any other burst counts as an attempt, and has the next block under every counter that's safe.
  claim if result is :send(burst) and not (old self).is_waiting() {
    @polls == 0
      and @attempts == (old self).current_attempts() + 1
      and every unit in @known.confirmed {
        needed = Frame.block(unit.expected(@stored + 1))
        burst.frames.has(needed) or @known.is_risky(needed)
      }
  }

  // Before it gives up on a unit that replies, it sends two bursts whose frames are a timeout
  // apart.
  claim if result is :send(burst) and not (old self).is_waiting() and @attempts >= 19 {
    burst.spacing.sixteenths == 16
  }

  proof belief.units_only_advance(@known.confirmed, @known.pending)

  // With no model left, any block at all would count as safe.
  if @known.confirmed.is_empty() { return :stop(:unexplained) }

  stored = @known.stored()
  prove stored >= @stored
  if stored > @stored { @attempts = 0 }
  @stored = stored
  spoiled = @known.spoiled_unit()
  if stored >= @block_count and spoiled is none { return :stop(:complete) }

  if @is_waiting() {
    if @polls >= max_polls { return :stop(:no_reply) }
    @polls += 1
    return @send([:poll])
  }

  // Even if the block only waits in the buffer, filling the gap before it would store it.
  if spoiled is some(victim) { return :stop(:spoiled(victim)) }
  if @attempts >= max_attempts {
    // Transfer's claims rule this out until a fallback. After one, the models agree on the counter
    // of the last block stored, and none has misplaced a block, so they're within a block or two.
    if @basis is :fallen_back and @known.possible.any(unit => unit.stored > stored + max_buffer) {
      panic("no model is over a buffer ahead")
    }

    return :stop(why_stuck(@known, stored + 1))
  }

  @attempts += 1
  @bursts += 1
  @polls = 0
  spacing = @spacer.next(@attempts)

  // The probes that went without spacing may never have been heard.
  if spacing is not :together { @plan.forget_probes() }
  @send(@plan.propose(@known, @block_count), spacing)
}
