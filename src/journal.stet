// What a download has sent and heard, kept so that other behaviors can be judged by it later: to
// fall back on them, or to find the kinds for a `check line`.
//
// Running those beside the download would slow down every unit that matches its `at` line.

import ./behavior { Behavior }
import ./belief { after_reply, after_silence, reaction_to }
import ./model { Ack, Frame, Reaction, Unit }

// A frame that was sent, and its reply if that came and counted.
pub data Entry { frame: Frame, ack: Ack? }

// Whether a unit could go from one state to the other at this entry. With no reply, it may have
// missed the frame.
pub spec fn Entry.allows(self, before: Unit, after: Unit) -> Bool {
  if @ack is none {
    return after == before or reaction_to(before, @frame)?.unit == after
  }

  reaction_to(before, @frame) == Reaction { unit: after, ack: @ack }
}

// Whether a unit with one of these behaviors could have given every reply, and be in this state.
pub spec fn explains(unit: Unit, behaviors: [Behavior], entries: [Entry]) -> Bool {
  last = entries.last()
    else return behaviors.has(unit.behavior) and unit == Unit { behavior: unit.behavior }
  any before: Unit {
    explains(before, behaviors, entries[..entries.size - 1]) and last.allows(before, unit)
  }
}

// Whether `entries` is `earlier` and then these frames, of which only the last was answered.
pub spec fn has_recorded(entries: [Entry], earlier: [Entry], frames: [Frame], ack: Ack) -> Bool {
  entries.size == earlier.size + frames.size
    and entries[..earlier.size] == earlier
    and every at in earlier.size..entries.size {
      entries[at].frame == frames[at - earlier.size]
        and if at == entries.size - 1 { entries[at].ack == ack } else { entries[at].ack is none }
    }
}

pub fn record(edit entries: List<Entry>, frames: [Frame], ack: Ack) {
  claim has_recorded(entries, old entries, frames, ack)

  for at, frame in frames {
    entries.push(Entry { frame, ack: if at == frames.size - 1 { ack } else { none } })
  }
}

// What `may_give_next_reply` says, one entry at a time.
spec fn is_hopeful(unit: Unit, later: [Entry]) -> Bool {
  entry = later.first() else return true
  if unit.needs(entry.frame) { return true }
  if entry.ack is some(ack) {
    return ack.counter == unit.behavior.rollover.counter_for(unit.stored)
  }

  is_hopeful(unit, later[1..])
}

// Only a hopeful state leads to one.
proof fn hope_is_inherited(before: Unit, after: Unit, later: [Entry]) {
  require later.size > 0
  claim if later[0].allows(before, after) and is_hopeful(after, later[1..]) {
    is_hopeful(before, later)
  }
}

// Returns false if the next reply in `later` shows a block to be stored that this unit lacks, and
// isn't sent again before that reply.
fn may_give_next_reply(unit: Unit, later: [Entry]) -> Bool {
  claim result == is_hopeful(unit, later)

  rollover = unit.behavior.rollover
  for entry in later {
    if entry.frame is :block(block) and block.counter == rollover.counter_for(unit.stored + 1) {
      return true
    }

    if entry.ack is some(ack) { return ack.counter == rollover.counter_for(unit.stored) }
  }

  true
}

// Returns each state that a unit with one of these behaviors could be in after the last entry.
pub fn replay(behaviors: [Behavior], entries: [Entry]) -> Set<Unit> {
  claim every unit: Unit { result.has(unit) == explains(unit, behaviors, entries) }

  var units = belief.fresh_units(behaviors)
  for at, entry in entries {
    invariant every unit in units { explains(unit, behaviors, entries[..at]) }
    invariant every unit: Unit {
      if explains(unit, behaviors, entries[..at]) and is_hopeful(unit, entries[at..]) {
        units.has(unit)
      }
    }

    prove every before: Unit, after: Unit {
      if entry.allows(before, after) and is_hopeful(after, entries[at + 1..]) {
        is_hopeful(before, entries[at..])
      }
    } by {
      hope_is_inherited(before, after, entries[at..])
    }

    units = match entry.ack {
      some(ack) => after_reply(units, entry.frame, ack)
      none => after_silence(units, entry.frame)
    }

    // The reply would cross these out anyway, but each block until then would double them.
    units.retain(unit => may_give_next_reply(unit, entries[at + 1..]))
  }

  units
}
