// A pretend bootloader, for the demo and the tests. It's written from PROTOCOL.md and shares no
// code with the server's models, so that a slip in either one shows up as a disagreement.

import crc

pub data Habits { buffer: Int, ack_every: Int, is_quiet: Bool, wraps_to: u8 }

pub type Radio {
  habits: Habits,
  offer: List<u8>,
  slots: List<List<u8>?>,
  pub readonly flash: List<u8> = [],
  pub readonly end_code: u8? = none,
  counter: u8 = 0,
  serial: u32 = 0,
  ack_number: u8 = 0,
  blocks_stored: Int = 0,
}

pub fn hello() -> List<u8> {
  List.filled_by(25, i => u8(if i == 0 { 1 } else { 0 }))
}

pub fn take_offer(habits: Habits, offer: [u8]) -> Radio? {
  if offer.size != 25 or offer[0] != 2 { return none }
  Radio { habits, offer, slots: List.filled(habits.buffer, none) }
}

fn Radio.token(self) -> [u8] { @offer[1..17] }

pub fn Radio.accept(self) -> List<u8> { concat([[3], @token()]) }

pub fn Radio.has_begun(self) -> Bool { @serial > 0 }

pub fn Radio.has_image(self) -> Bool {
  @offer.be32(17) == u32.of(@flash.size) and @offer.be32(21) == crc.crc32(0, @flash)
}

fn Radio.counter_after(self, counter: u8) -> u8 {
  if counter == 255 { @habits.wraps_to } else { counter + 1 }
}

// Writes out the front of the buffer. Returns true if that calls for an ACK.
fn Radio.drain(edit self) -> Bool {
  var is_due = false
  while @slots[0].take() is some(bytes) {
    @flash.extend(bytes)
    _ = @slots.remove(0)
    @slots.push(none)
    @counter = @counter_after(@counter)
    @blocks_stored += 1
    if @blocks_stored % @habits.ack_every == 0 { is_due = true }
  }

  is_due
}

// Returns true if the block calls for an ACK.
fn Radio.take_block(edit self, counter: u8, bytes: [u8]) -> Bool {
  var expected = @counter
  for slot in 0..@habits.buffer {
    expected = @counter_after(expected)
    if counter == expected {
      @slots[slot] = bytes
      return @drain()
    }
  }

  not @habits.is_quiet
}

// Handles a datagram from the server, and returns the reply if there is one.
pub fn Radio.hear(edit self, datagram: [u8]) -> List<u8>? {
  if datagram.size < 18 or datagram[1..17] != @token() { return none }
  if datagram[0] == 7 { @end_code = datagram[17] }
  if datagram[0] is not 4 | 5 { return none }

  serial = try datagram.be32(17)
  if serial <= @serial { return none }
  @serial = serial
  if datagram[0] == 4 {
    if not @take_block(try datagram.get(21), datagram[22..]) { return none }
    @ack_number +%= 1
  }

  concat([[6], @token(), serial.be_bytes(), [@ack_number, @counter]])
}
