// The firmware image, which is sent in numbered blocks.

import crc

const block_size = 512
pub const max_size = 64 * 1024 * 1024

pub type Image { pub readonly bytes: List<u8>, pub readonly checksum: u32 }
  where 1 <= bytes.size <= max_size

// Returns none if `bytes` is empty or too large.
pub fn from_bytes(take bytes: List<u8>) -> Image? {
  if not (1 <= bytes.size <= max_size) { return none }
  checksum = crc.crc32(0, bytes)
  Image { bytes, checksum }
}

pub fn Image.block_count(self) -> Int { @bytes.size.ceil_div(block_size) }

// The first block is at position 1, and the last may be short.
pub fn Image.block(self, position: Size) -> [u8] {
  require 1 <= position <= @block_count()

  @bytes[(position - 1) * block_size..].first_items(block_size)
}
