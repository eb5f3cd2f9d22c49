// A pretend bootloader, for the demo and the tests. It's written from PROTOCOL.md and shares no
// code with the server's models, so that a slip in either one shows up as a disagreement.

import crc

pub data Habits { buffer: Int, ack_every: Int, is_quiet: Bool, wraps_to: u8 }
  where 1 <= buffer <= 255 and ack_every >= 1 and wraps_to <= 1

// The counter of the block at `position`, counting from 1.
pub spec fn Habits.counter_at(self, position: Int) -> Int {
  if position <= 255 {
    position
  } else if @wraps_to == 0 {
    position % 256
  } else {
    (position - 1) % 255 + 1
  }
}

// Whether these are the bytes of the image's block at `position`.
pub spec fn is_block(bytes: [u8], image: [u8], position: Int) -> Bool {
  start = (position - 1) * 512
  0 <= start < image.size and bytes == image[start..min(start + 512, image.size)]
}

pub type Radio {
  pub readonly habits: Habits,
  pub readonly token: List<u8>,
  offer: List<u8>,
  slots: List<List<u8>?>,
  pub readonly flash: List<u8> = [],
  pub readonly end_code: u8? = none,
  counter: u8 = 0,
  pub readonly serial: u32 = 0,
  pub readonly ack_number: u8 = 0,
  pub readonly blocks_stored: Size = 0,
}
  claim @token.size == 16 and @slots.size == @habits.buffer
  claim @counter == @habits.counter_at(@blocks_stored)

// Whether the block at `position` is stored, or waits in the buffer.
pub spec fn Radio.has(self, position: Int) -> Bool {
  slot = position - @blocks_stored - 1
  slot < 0 or (slot < @slots.size and @slots[slot] is not none)
}

// Whether the flash holds the image's first blocks in order, and each waiting block is in its
// place.
pub spec fn Radio.agrees_with(self, image: [u8]) -> Bool {
  @flash == image[..min(@blocks_stored * 512, image.size)] and every slot in 0..@slots.size {
    if @slots[slot] is some(bytes) { is_block(bytes, image, @blocks_stored + 1 + slot) }
  }
}

// Whether a block with this counter would be taken for the one at `position`.
pub spec fn Radio.would_take(self, counter: u8, position: Int) -> Bool {
  @blocks_stored < position <= @blocks_stored + @habits.buffer
    and @habits.counter_at(position) == counter
}

pub fn hello() -> List<u8> {
  List.filled_by(25, i => u8(if i == 0 { 1 } else { 0 }))
}

pub fn take_offer(habits: Habits, offer: [u8]) -> Radio? {
  claim (result is not none) == (offer.size == 25 and offer[0] == 2)
  claim if result is some(device) {
    device.habits == habits
      and device.token == offer[1..17]
      and device.flash.is_empty()
      and device.blocks_stored == 0
      and device.serial == 0
      and device.ack_number == 0
      and (every position: Int { device.has(position) == (position <= 0) })
      and every image: List<u8> { device.agrees_with(image) }
  }

  if offer.size != 25 or offer[0] != 2 { return none }
  Radio { habits, token: offer[1..17], offer, slots: List.filled(habits.buffer, none) }
}

pub fn Radio.accept(self) -> List<u8> { concat([[3], @token]) }

pub fn Radio.has_begun(self) -> Bool { @serial > 0 }

pub fn Radio.has_image(self) -> Bool {
  @offer.be32(17) == u32.of(@flash.size) and @offer.be32(21) == crc.crc32(0, @flash)
}

fn Radio.counter_after(self, counter: u8) -> u8 {
  if counter == 255 { @habits.wraps_to } else { counter + 1 }
}

// Writes out the front of the buffer. Returns true if that calls for an ACK.
fn Radio.drain(edit self) -> Bool {
  claim every position: Int { @has(position) == (old self).has(position) }
  claim not @has(@blocks_stored + 1)
  claim every image: List<u8> {
    if (old self).agrees_with(image) { @agrees_with(image) }
  }

  claim result == (@blocks_stored / @habits.ack_every > old @blocks_stored / @habits.ack_every)

  var is_due = false
  while @slots[0].take() is some(bytes) {
    invariant @slots.size == @habits.buffer and @counter == @habits.counter_at(@blocks_stored)
    invariant every position: Int { @has(position) == (old self).has(position) }
    invariant every image: List<u8> {
      if (old self).agrees_with(image) { @agrees_with(image) }
    }

    invariant @blocks_stored >= old @blocks_stored
    invariant is_due
      == (@blocks_stored / @habits.ack_every > old @blocks_stored / @habits.ack_every)

    @flash.extend(bytes)
    _ = @slots.remove(0)
    @slots.push(none)
    @counter = @counter_after(@counter)
    @blocks_stored += 1
    if @blocks_stored % @habits.ack_every == 0 { is_due = true }
  }

  is_due
}

// Returns true if the block calls for an ACK.
fn Radio.take_block(edit self, counter: u8, bytes: [u8]) -> Bool {
  claim if every position: Int { not (old self).would_take(counter, position) } {
    identical(self, old self) and result == not @habits.is_quiet
  }

  claim every position: Int {
    if (old self).would_take(counter, position) {
      not @has(@blocks_stored + 1)
        and result == (@blocks_stored / @habits.ack_every > old @blocks_stored / @habits.ack_every)
        and every other: Int { @has(other) == ((old self).has(other) or other == position) }
        and every image: List<u8> {
          if (old self).agrees_with(image) and is_block(bytes, image, position) {
            @agrees_with(image)
          }
        }
    }
  }

  var expected = @counter
  for slot in 0..@habits.buffer {
    invariant expected == @habits.counter_at(@blocks_stored + slot)
    invariant every position in @blocks_stored + 1..=@blocks_stored + slot {
      @habits.counter_at(position) != counter
    }

    expected = @counter_after(expected)
    if counter == expected {
      prove @would_take(counter, @blocks_stored + 1 + slot)
      @slots[slot] = bytes
      return @drain()
    }
  }

  not @habits.is_quiet
}

// Handles a datagram from the server, and returns the reply if there is one.
pub fn Radio.hear(edit self, datagram: [u8]) -> List<u8>? {
  if datagram.size < 18 or datagram[1..17] != @token { return none }
  if datagram[0] == 7 { @end_code = datagram[17] }
  if datagram[0] is not 4 | 5 { return none }

  serial = try datagram.be32(17)
  if serial <= @serial { return none }
  @serial = serial
  if datagram[0] == 4 {
    if not @take_block(try datagram.get(21), datagram[22..]) { return none }
    @ack_number +%= 1
  }

  concat([[6], @token, serial.be_bytes(), [@ack_number, @counter]])
}
