// What a download has sent and heard, kept so that other behaviors can be judged by it later.
//
// Running those beside the download would slow down every unit that matches its `at` line.

import ./behavior { Behavior }
import ./belief { after_reply, after_silence, reaction_to }
import ./model { Ack, Frame, Reaction, Unit }

// A frame that was sent, and its reply if that came and counted.
pub data Entry { frame: Frame, ack: Ack? }

// Whether a unit could go from one state to the other at this entry. With no reply, it may have
// missed the frame.
pub spec fn Entry.allows(self, before: Unit, after: Unit) -> Bool {
  if @ack is none {
    return after == before or reaction_to(before, @frame)?.unit == after
  }

  reaction_to(before, @frame) == Reaction { unit: after, ack: @ack }
}

// Whether a unit with one of these behaviors could have given every reply, and be in this state.
pub spec fn explains(unit: Unit, behaviors: [Behavior], entries: [Entry]) -> Bool {
  last = entries.last()
    else return behaviors.has(unit.behavior) and unit == Unit { behavior: unit.behavior }
  any before: Unit {
    explains(before, behaviors, entries[..entries.size - 1]) and last.allows(before, unit)
  }
}

// Adds these frames, of which only the last was answered.
pub fn record(edit entries: List<Entry>, frames: [Frame], ack: Ack) {
  for at, frame in frames {
    entries.push(Entry { frame, ack: if at == frames.size - 1 { ack } else { none } })
  }
}

// Returns false if the next reply in `later` shows a block to be stored that this unit lacks, and
// isn't sent again before that reply.
fn may_give_next_reply(unit: Unit, later: [Entry]) -> Bool {
  rollover = unit.behavior.rollover
  for entry in later {
    if entry.frame is :block(block) and block.counter == rollover.counter_for(unit.stored + 1) {
      return true
    }

    if entry.ack is some(ack) { return ack.counter == rollover.counter_for(unit.stored) }
  }

  true
}

// Returns each state that a unit with one of these behaviors could be in after the last entry.
pub fn replay(behaviors: [Behavior], entries: [Entry]) -> Set<Unit> {
  claim every unit: Unit { result.has(unit) == explains(unit, behaviors, entries) }

  var units = belief.fresh_units(behaviors)
  for at, entry in entries {
    units = match entry.ack {
      some(ack) => after_reply(units, entry.frame, ack)
      none => after_silence(units, entry.frame)
    }

    // The reply would cross these out anyway, but each block until then would double them.
    units.retain(unit => may_give_next_reply(unit, entries[at + 1..]))
  }

  units
}
