// The packets of PROTOCOL.md, as bytes.

import ./image { Image }
import ./model { Ack, Frame }
import ./transfer { Outcome }

pub const token_size = 16

// A HELLO is padded to the size of the OFFER that answers it. A unit sends nothing larger.
pub const hello_size = 1 + token_size + 8

table Kind | code: u8 {
  hello    | 1
  offer    | 2
  accept   | 3
  block    | 4
  poll     | 5
  ack      | 6
  end      | 7
}

table end_code(outcome: Outcome) -> u8 {
  :complete      => 0
  :unresolved(_) => 1
  :spoiled(_)    => 1
  :stalled       => 2
  :no_reply      => 3
  :unexplained   => 4
}

fn header(kind: Kind, token: [u8]) -> List<u8> {
  var bytes: List<u8> = [kind.code]
  bytes.extend(token)
  bytes
}

pub fn is_hello(bytes: [u8]) -> Bool {
  bytes.size == hello_size and bytes[0] == Kind.hello.code and bytes[1..].all(byte => byte == 0)
}

pub fn is_accept(bytes: [u8], token: [u8]) -> Bool { bytes == header(:accept, token) }

pub fn offer_packet(token: [u8], firmware: Image) -> List<u8> {
  var bytes = header(:offer, token)
  bytes.put_be32(u32(firmware.bytes.size))
  bytes.put_be32(firmware.checksum)
  bytes
}

pub fn frame_packet(token: [u8], serial: u32, frame: Frame, firmware: Image) -> List<u8> {
  claim match frame {
    :block(sent) => result
      == [4]
        + token
        + big_endian_bytes(Int(serial), 4)
        + [sent.counter]
        + firmware.block(sent.position)
    :poll => result == [5] + token + big_endian_bytes(Int(serial), 4)
  }

  var bytes = header(if frame is :poll { :poll } else { :block }, token)
  bytes.put_be32(serial)
  if frame is :block(block) {
    bytes.push(block.counter)
    bytes.extend(firmware.block(block.position))
  }

  bytes
}

// Returns the serial number of the frame that was answered, and the answer.
pub fn parse_ack(bytes: [u8], token: [u8]) -> (u32, Ack)? {
  spec at = 1 + token.size
  claim (result is not none) == (bytes.size == at + 6 and bytes[0] == 6 and bytes[1..at] == token)
  claim if result is some((serial, ack)) {
    bytes.be32(at) == serial and ack.number == bytes[at + 4] and ack.counter == bytes[at + 5]
  }

  body = try bytes.strip_prefix(header(:ack, token))
  [_, _, _, _, number, counter] = body else return none
  (try body.be32(0), Ack { number, counter })
}

pub fn end_packet(token: [u8], outcome: Outcome) -> List<u8> {
  claim (result == [7] + token + [0]) == (outcome is :complete)

  header(:end, token) + [end_code(outcome)]
}
