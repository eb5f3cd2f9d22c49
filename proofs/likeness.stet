// Proves that the server's model of a unit, and its packets, match the separately written
// bootloader in demo/radio.stet. Nothing here is part of the server.

import /demo/radio { Habits, Radio }
import /src/behavior { Behavior }
import /src/image { Image }
import /src/model { Frame, Unit }
import /src/wire

pub fn habits_of(described: Behavior) -> Habits {
  Habits {
    buffer: described.buffer,
    ack_every: described.ack_interval,
    is_quiet: not described.acks_discards,
    wraps_to: if described.rollover is :one { 1 } else { 0 },
  }
}

// Whether the model is in the state that the bootloader is really in.
pub spec fn is_like(unit: Unit, device: Radio) -> Bool {
  device.habits == habits_of(unit.behavior)
    and device.blocks_stored == unit.stored
    and device.ack_number == unit.acks_sent
    and every position: Size { device.has(position) == unit.has(position) }
}

proof fn counters_agree(described: Behavior) {
  claim every position: Size {
    habits_of(described).counter_at(position) == described.rollover.counter_for(position)
  }
}

// Neither has a gap just before the blocks that wait, so the same blocks mean the same count.
proof fn counts_agree(unit: Unit, device: Radio) {
  require every position: Size { device.has(position) == unit.has(position) }
  require not device.has(device.blocks_stored + 1)
  claim device.blocks_stored == unit.stored

  if device.blocks_stored < unit.stored { prove unit.has(device.blocks_stored + 1) }
  if unit.stored < device.blocks_stored { prove not unit.has(unit.stored + 1) }
}

// Gives a frame to the model, and the server's packet for it to the bootloader, whose reply it
// returns.
pub fn hear_alike(
  edit device: Radio,
  edit unit: Unit,
  serial: u32,
  frame: Frame,
  firmware: Image,
) -> List<u8>? {
  proved require is_like(unit, device) and (unit.is_spoiled or device.agrees_with(firmware.bytes))
  proved require serial > device.serial and frame.is_within(firmware.block_count())

  claim device.serial == serial and device.token == old device.token

  // It does what the model does, and the bytes go where they belong unless the model is spoiled.
  claim unit == (old unit).hear(frame).unit and is_like(unit, device)
  claim unit.is_spoiled or device.agrees_with(firmware.bytes)

  // It replies just when the model does, and the server reads the same answer.
  claim match (old unit).hear(frame).ack {
    some(ack) => result is some(reply) and wire.parse_ack(reply, device.token) == (serial, ack)
    none => result is none
  }

  // The bootloader reads the packet as the frame that it was made from.
  packet = wire.frame_packet(device.token, serial, frame, firmware)
  prove packet.size >= 21 and packet[1..17] == device.token and packet.be32(17) == serial
  prove match frame {
    :block(block) => packet[0] == 4
      and packet.get(21) == block.counter
      and radio.is_block(packet[22..], firmware.bytes, block.position)
    :poll => packet[0] == 5
  }

  // Both discard the block, or both take it for the same position and gain no other.
  proof counters_agree(unit.behavior)
  taken = if frame is :block(block) { unit.position_for(block.counter) } else { none }
  prove if frame is :block(block) {
    if taken is some(place) {
      device.would_take(block.counter, place)
    } else {
      every position: Int { not device.would_take(block.counter, position) }
    }
  }

  reaction = unit.hear(frame)
  prove every position: Size {
    reaction.unit.has(position) == (unit.has(position) or taken == position)
  }

  spec before = device
  reply = device.hear(packet)
  prove every position: Size {
    device.has(position) == (before.has(position) or taken == position)
  }

  // So they have stored as many blocks, which decides whether they reply, and with what.
  prove if taken is none {
    device.blocks_stored == before.blocks_stored and reaction.unit.stored == unit.stored
  }

  proof if taken is not none { counts_agree(reaction.unit, device) }
  prove (reply is none) == (reaction.ack is none)
  prove device.ack_number == reaction.unit.acks_sent
  prove if reply is some(bytes) {
    bytes
      == [6]
        + device.token
        + big_endian_bytes(Int(serial), 4)
        + [device.ack_number, reaction.unit.behavior.rollover.counter_for(reaction.unit.stored)]
  }

  unit = reaction.unit
  reply
}
