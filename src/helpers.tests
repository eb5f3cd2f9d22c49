import random
import /proofs/world { World }
import ./behavior { Behavior }
import ./image
import ./model { Block, Frame }

pub type BuiltIn = Behavior where it.is_built_in()

pub const built_in = behavior.catalog()
pub const widest = behavior.all()
pub const typical = Behavior { buffer: 4, ack_interval: 1, acks_discards: true, rollover: :zero }

pub fn numbered(position: Size, counter: u8) -> Frame { :block(Block { position, counter }) }

// A block from before the rollover.
pub fn block(position: u8) -> Frame { numbered(position, position) }

const noise = random_bytes(1024)

fn random_bytes(size: Int) -> List<u8> {
  var rng = random.new(1)
  List.filled_by(size, _ => u8(rng.below(256)))
}

// No two blocks are alike, the bytes within each vary, and the last is short.
pub fn firmware_of(block_count: Int) -> List<u8> {
  var bytes = List<u8>()
  for position in 1..=block_count {
    bytes.put_be32(u32(position))
    bytes.extend(noise[position % 512..][..508])
  }

  bytes.truncate(bytes.size - 100)
  bytes
}

// What a units file says of the unit.
pub type Setup =
  | no_file                   // the server has the built-in behaviors
  | unlisted(List<Behavior>)  // the file has these, and no `at` line for it
  | listed(List<Behavior>)    // its `at` line allows these

// The start of a download to the separate bootloader, set up as a session would be. So the buffer
// is only checked when there's no file, since the server takes a file's word for it.
pub fn world_of(truth: Behavior, block_count: Size, setup: Setup = :no_file) -> World {
  firmware = image.from_bytes(firmware_of(block_count)) else panic("that's a fair size")
  token = [u8(7); 16]
  match setup {
    :no_file => World(built_in, truth, firmware, token, checks_buffer: true)
    :unlisted(behaviors) => World(behaviors, truth, firmware, token)
    :listed(behaviors) => World(behaviors, truth, firmware, token, is_provisional: true)
  }
}

// The example in README.md.
pub const sample_units = """
  kind mk1 buffer 1 ack 1 discards openly wraps zero
  kind mk2 buffer 4 ack 4 discards quietly wraps one
  kind mk3 buffer 9-12 ack 12 discards any wraps zero
  kind mk4 buffer 4 ack 2 discards quietly wraps any
  kind mk5 buffer 6 ack 4 discards quietly wraps zero
  at 127.0.0.2 mk2
  """
