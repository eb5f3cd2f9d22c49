// The course of one download: what to send next, and when to stop. It does no input or output.

import ./behavior { Behavior }
import ./belief { Belief }
import ./model { Ack, Block, Frame, Unit }
import ./planner { Planner }

// How many bursts in a row may be answered without another block being stored.
const max_attempts = 16

// How many times a silent unit is polled again.
const max_polls = 30

// The block that may be needed next, and a state of the unit that would misplace it.
pub data Hazard { block: Block, victim: Unit }

pub type Outcome =
  | complete
  | unresolved(Hazard)  // the safe blocks were used up, and the other isn't safe
  | stalled             // the unit replies, but stores nothing
  | no_reply
  | unexplained  // no described behavior gives these replies

// Frames to send together, with consecutive serial numbers.
pub data Burst { first_serial: Int, frames: List<Frame> }

pub type Step = send(Burst) | stop(Outcome)

pub type Transfer {
  pub readonly known: Belief,
  pub readonly block_count: Size,
  pub readonly bursts: Int = 0,
  pub readonly blocks_sent: Int = 0,
  pub readonly stored: Size = 0,  // as of the latest step
  plan: Planner,
  attempts: Int = 0,  // bursts since `stored` last grew
  polls: Int = 0,     // polls since the latest burst
}

pub fn Transfer.new(behaviors: [Behavior], block_count: Size) -> Transfer {
  claim result.block_count == block_count
  claim result.known.answered == 0 and result.known.pending.is_empty()

  // It starts with each of these behaviors and no other, and with nothing stored.
  claim every unit: Unit {
    result.known.confirmed.has(unit)
      == (behaviors.has(unit.behavior) and unit == Unit { behavior: unit.behavior })
  }

  Transfer { known: Belief(behaviors), block_count, plan: Planner() }
}

// Returns true until a reply has accounted for every block that was sent.
pub fn Transfer.is_waiting(self) -> Bool { @known.pending.any(frame => frame is :block(_)) }

pub fn Transfer.observe(edit self, serial: u32, ack: Ack) {
  claim @known.has_learned(old @known, serial, ack)
  claim identical(self, Transfer { ..old self, known: @known })

  @known.observe(serial, ack)
}

fn why_stuck(known: Belief, position: Size) -> Outcome {
  for block in planner.numberings(known, position) {
    for victim in known.possible {
      if victim.misplaces(:block(block)) { return :unresolved(Hazard { block, victim }) }
    }
  }

  :stalled
}

fn Transfer.send(edit self, proposed: [Frame]) -> Step {
  first_serial = @known.next_serial()
  frames = @known.admit_safe(proposed)
  @blocks_sent += frames.count(frame => frame is :block(_))
  :send(Burst { first_serial, frames })
}

// Call this at the start, and then whenever the transfer stops waiting or the wait times out.
pub fn Transfer.next_step(edit self) -> Step {
  // Neither sending nor timing out crosses anything out.
  claim identical(@known.confirmed, old @known.confirmed)

  // Each frame is recorded under its serial number, and no remaining model could misplace it.
  claim if result is :send(burst) {
    not @known.confirmed.is_empty()
      and burst.first_serial == @known.answered + (old @known.pending).size + 1
      and @known.pending == old @known.pending + burst.frames
      and every at in (old @known.pending).size..@known.pending.size {
        belief.is_safe(@known.confirmed, @known.pending, at)
      }
  }

  claim if result is :stop(:complete) {
    not @known.confirmed.is_empty()
      and every unit in @known.confirmed { unit.stored >= old @block_count }
  }

  claim if result is :stop(:unresolved(hazard)) {
    @known.possible.has(hazard.victim) and hazard.victim.misplaces(:block(hazard.block))
  }

  // With no model left, any block at all would count as safe.
  if @known.confirmed.is_empty() { return :stop(:unexplained) }

  stored = @known.stored()
  if stored > @stored { @attempts = 0 }
  @stored = stored
  if stored >= @block_count { return :stop(:complete) }

  if @is_waiting() {
    if @polls >= max_polls { return :stop(:no_reply) }
    @polls += 1
    return @send([:poll])
  }

  if @attempts >= max_attempts { return :stop(why_stuck(@known, stored + 1)) }
  @attempts += 1
  @bursts += 1
  @polls = 0
  @send(@plan.propose(@known, @block_count, @bursts))
}
