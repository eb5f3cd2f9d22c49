// The packets of PROTOCOL.md, as bytes.

import ./image { Image }

pub const token_size = 16

// A HELLO is padded to the size of the OFFER that answers it. A unit sends nothing larger.
pub const hello_size = 1 + token_size + 8

table Kind | code: u8 {
  hello    | 1
  offer    | 2
  accept   | 3
}

fn header(kind: Kind, token: [u8]) -> List<u8> {
  var bytes: List<u8> = [kind.code]
  bytes.extend(token)
  bytes
}

pub fn is_hello(bytes: [u8]) -> Bool {
  bytes.size == hello_size and bytes[0] == Kind.hello.code and bytes[1..].all(byte => byte == 0)
}

pub fn is_accept(bytes: [u8], token: [u8]) -> Bool { bytes == header(:accept, token) }

pub fn offer_packet(token: [u8], firmware: Image) -> List<u8> {
  var bytes = header(:offer, token)
  bytes.put_be32(u32(firmware.bytes.size))
  bytes.put_be32(firmware.checksum)
  bytes
}
