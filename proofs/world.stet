// Proves the rules over a whole download. Nothing here is part of the server.
//
// A World joins the server's Transfer to the bootloader in demo/radio.stet, by real packets. Its
// methods may be called in any order, so the link may lose, delay, repeat or reorder any frame or
// reply, and the server may time out at any moment. It may also begin without the unit's own
// behavior, as it does if an `at` line is out of date, and fall back on others.

import /demo/radio { Radio }
import /src/behavior { Behavior }
import /src/belief { Belief, is_reachable, reaction_to }
import /src/image { Image }
import /src/journal { Entry, explains }
import /src/model { Ack, Frame, Reaction, Unit }
import /src/transfer { Step, Transfer }
import /src/wire
import ./likeness { habits_of, is_like }

pub type World {
  pub readonly firmware: Image,
  pub readonly server: Transfer,
  pub readonly device: Radio,
  pub readonly frames: List<Frame>,  // all that the server has sent, from serial number 1
  pub readonly replies: List<List<u8>>,  // all that the unit has sent
  pub readonly is_described: Bool,  // whether the server was last given the unit's own behavior
  // the unit's model at each serial number, from 0 to the latest that it heard
  history: List<Unit>,
}
  claim every method {
    @firmware == old @firmware and @device.habits == old @device.habits
  }

  // What the unit really is never gets crossed out.
  claim if @is_described {
    any unit in @server.known.confirmed { habits_of(unit.behavior) == @device.habits }
  }

  // Its flash holds the start of the image, and at least as many blocks as the server says.
  claim if @is_trusted() {
    @device.flash == @firmware.bytes[..min(@device.blocks_stored * 512, @firmware.bytes.size)]
  }

  claim if @is_described { @server.stored <= @device.blocks_stored }

  // That holds throughout for a unit that's described from the start, which never falls back. After
  // a fallback, it holds from when no model is spoiled.
  claim if @is_described and @server.basis is not :fallen_back { @is_trusted() }
  claim every method {
    (if old @is_described {
      @is_described and (@server.basis is :fallen_back) == (old @server.basis is :fallen_back)
    }) and (if (old self).is_trusted() { @is_trusted() })
  }

  // The rest say why. The server has a true record of what it sent.
  claim @server.block_count == @firmware.block_count()
  claim @server.known.answered <= @device.serial <= @frames.size
  claim @server.known.pending == @frames[@server.known.answered..]
  claim every frame in @frames { frame.is_within(@server.block_count) }

  // The history leads to the bootloader's state, by way of a state that the server has confirmed.
  claim @history.size == @device.serial + 1 and is_course(@history, @frames)
  claim @history[0] == Unit { behavior: @history[0].behavior }
  claim is_like(@history[@device.serial], @device)
  claim @history[@device.serial].is_spoiled or @device.agrees_with(@firmware.bytes)
  claim if @is_described {
    @server.known.confirmed.has(@history[@server.known.answered])
  }
  claim if @is_described { @server.known.possible.has(@history[@device.serial]) }
  claim every reply in @replies { is_true(reply, @device.token, @history, @frames) }
  claim if @server.basis is :provisional(entries) {
    entries.size == @server.known.answered and is_journal(entries, @history)
  }

// Whether the server knows of the unit's behavior, and suspects no block of being misplaced.
pub spec fn World.is_trusted(self) -> Bool { @is_described and @server.known.is_clean() }

// Whether these entries are true of the start of the history.
spec fn is_journal(entries: [Entry], history: [Unit]) -> Bool {
  entries.size < history.size
    and every at in 0..entries.size { entries[at].allows(history[at], history[at + 1]) }
}

proof fn keeps_its_behavior(history: [Unit], frames: [Frame], end: Int) {
  require is_course(history, frames) and 0 <= end < history.size
  decreases end
  claim history[end].behavior == history[0].behavior

  if end > 0 { keeps_its_behavior(history, frames, end - 1) }
}

// A replay of a true journal keeps the state that the unit was really in.
proof fn stays_explained(history: [Unit], entries: [Entry], behaviors: [Behavior], end: Int) {
  require is_journal(entries, history) and 0 <= end <= entries.size
  require history[0] == Unit { behavior: history[0].behavior }
    and behaviors.has(history[0].behavior)
  decreases end
  claim explains(history[end], behaviors, entries[..end])

  if end > 0 { stays_explained(history, entries, behaviors, end - 1) }
}

// Whether each state follows from the one before, by hearing the next frame or by missing it.
spec fn is_course(history: [Unit], frames: [Frame]) -> Bool {
  history.size <= frames.size + 1 and every at in 1..history.size {
    history[at] == history[at - 1]
      or reaction_to(history[at - 1], frames[at - 1])?.unit == history[at]
  }
}

// Whether this reply says what the model did with the frame that it names.
spec fn is_true(reply: [u8], token: [u8], history: [Unit], frames: [Frame]) -> Bool {
  (serial, ack) = read_reply(reply, token) else return false
  1 <= serial < history.size
    and serial <= frames.size
    and reaction_to(history[serial - 1], frames[serial - 1])
      == Reaction { unit: history[serial], ack }
}

// `wire.parse_ack` for claims, which can't otherwise tell that it returns.
fn read_reply(reply: [u8], token: [u8]) -> (u32, Ack)? { wire.parse_ack(reply, token) }

// A course that passes through one of `starts` stays among the states that the server tracks.
proof fn stays_reachable(
  history: [Unit],
  frames: [Frame],
  starts: Set<Unit>,
  start: Int,
  end: Int,
) {
  require is_course(history, frames) and 0 <= start <= end < history.size
  require starts.has(history[start])
  decreases end
  claim is_reachable(history[end], starts, frames[start..end])
  claim history[end].behavior == history[start].behavior
    and history[end].stored >= history[start].stored

  if start < end { stays_reachable(history, frames, starts, start, end - 1) }
}

// So the state at the end of such a course is one that the server thinks possible.
proof fn stays_possible(history: [Unit], frames: [Frame], known: Belief) {
  require is_course(history, frames) and known.answered < history.size
  require known.pending == frames[known.answered..] and known.confirmed.has(history[known.answered])
  claim known.possible.has(history[history.size - 1])
  claim history[history.size - 1].behavior == history[known.answered].behavior
    and history[history.size - 1].stored >= history[known.answered].stored

  end = history.size - 1
  stays_reachable(history, frames, known.confirmed, known.answered, end)
  prove known.pending[..end - known.answered] == frames[known.answered..end]
  belief.losses_change_nothing(known.confirmed, known.pending, end - known.answered)
}

// Begins a download to a unit that behaves as `truth` does, and has accepted the offer.
pub fn World.new(
  behaviors: [Behavior],
  truth: Behavior,
  take firmware: Image,
  token: [u8; 16],
  is_provisional: Bool = false,
  checks_buffer: Bool = false,
) -> World {
  claim result.is_described == behaviors.has(truth) and result.server.basis is not :fallen_back
  claim result.device.habits == habits_of(truth) and result.firmware == firmware

  device = radio.take_offer(habits_of(truth), wire.offer_packet(token, firmware))
    else panic("that's an offer")
  server = Transfer(behaviors, firmware.block_count(), is_provisional, checks_buffer)
  World {
    firmware,
    server,
    device,
    frames: [],
    replies: [],
    is_described: behaviors.has(truth),
    history: [Unit { behavior: truth }],
  }
}

// Returns the model's version of the state that the unit is in.
pub fn World.unit(self) -> Unit { @history[@device.serial] }

// The server takes its next step, having heard enough or waited too long.
pub fn World.step(edit self) -> Step {
  claim if @is_described and result is :stop(:complete) { @device.flash == @firmware.bytes }
  claim if @is_described { result is not :stop(:unexplained) }
  claim if @is_described and result is :send(burst) { @is_trusted() or burst.frames == [:poll] }
  claim if result is :send(burst) {
    burst.first_serial == (old @frames).size + 1 and @frames == old @frames + burst.frames
  }

  step = @server.next_step()
  if step is :send(burst) { @frames.extend(burst.frames) }
  proof if @is_described { stays_possible(@history, @frames, @server.known) }
  step
}

// The server has crossed out all of its behaviors, and falls back on these.
pub fn World.fall_back(edit self, behaviors: [Behavior]) {
  require @server.basis is :provisional(_) and @server.known.confirmed.is_empty()
  claim @is_described == behaviors.has(@unit().behavior)

  proof keeps_its_behavior(@history, @frames, @device.serial)
  @is_described = behaviors.has(@history[0].behavior)
  proof if @is_described and @server.basis is :provisional(entries) {
    stays_explained(@history, entries, behaviors, entries.size)
    prove entries[..entries.size] == entries
  }

  @server = @server.fall_back(behaviors)
  proof if @is_described { stays_possible(@history, @frames, @server.known) }
}

// The download has ended without a fallback, and the server judges these behaviors by it.
pub fn World.suspects(self, behaviors: [Behavior]) -> Set<Behavior> {
  require @server.basis is :provisional(_)

  // If the unit has one of them, it's suspected unless every block went where it belongs.
  claim if behaviors.has(@unit().behavior) and not result.has(@unit().behavior) {
    not @unit().is_spoiled and @device.agrees_with(@firmware.bytes)
  }

  proof keeps_its_behavior(@history, @frames, @device.serial)
  proof if behaviors.has(@history[0].behavior) and @server.basis is :provisional(entries) {
    stays_explained(@history, entries, behaviors, entries.size)
    prove entries[..entries.size] == entries
    stays_possible(@history, @frames, @server.belief_in(behaviors))
  }

  @server.suspects(behaviors)
}

// The frame with this serial number reaches the unit.
pub fn World.deliver_frame(edit self, serial: u32) {
  require 1 <= serial <= @frames.size

  frame = @frames[serial - 1]

  // The bootloader ignores a frame that's repeated or overtaken.
  if serial <= @device.serial {
    packet = wire.frame_packet(@device.token, serial, frame, @firmware)
    prove packet.size >= 21
      and packet[1..17] == @device.token
      and packet.be32(17) == serial
      and packet[0] != 7
    if @device.hear(packet) is some(reply) { @replies.push(reply) }
    return
  }

  // The unit missed the frames in between.
  var unit = @unit()
  @history.grow_to(serial, unit)
  prove is_course(@history, @frames) and @history[serial - 1] == unit

  // The history grows by one true step, which leaves the earlier replies true.
  spec before = unit
  answer = likeness.hear_alike(edit @device, edit unit, serial, frame, @firmware)
  @history.push(unit)
  prove reaction_to(before, frame)?.unit == unit
  prove is_course(@history, @frames)
  proof if @is_described { stays_possible(@history, @frames, @server.known) }
  prove every earlier in @replies { is_true(earlier, @device.token, @history, @frames) }
  if answer is some(reply) {
    prove is_true(reply, @device.token, @history, @frames)
    @replies.push(reply)
  }
}

// The reply at this index reaches the server.
pub fn World.deliver_reply(edit self, index: Size) {
  require index < @replies.size

  // The unit's real state gave this reply, so that state explains it.
  prove is_true(@replies[index], @device.token, @history, @frames)
  (serial, ack) = read_reply(@replies[index], @device.token) else return
  spec known = @server.known
  proof if @is_described and serial > known.answered {
    stays_reachable(@history, @frames, known.confirmed, known.answered, serial - 1)
    prove known.pending[..serial - 1 - known.answered] == @frames[known.answered..serial - 1]
  }

  @server.observe(serial, ack)
  prove if @is_described {
    @server.known.confirmed.has(@history[@server.known.answered])
  }

  proof if @is_described { stays_possible(@history, @frames, @server.known) }
}
