// A pretend radio unit to try the server with.

import cli
import io
import net
import ./client { Percent }
import ./radio { Habits }

type BlockCount = Int where 1 <= it <= 255
type Rollover = zero | one

// Downloads an image from a server on this machine, as an old bootloader would.
data Options {
  port: net.Port,              // the server's port
  buffer: BlockCount = 1,      // how many blocks it has room for
  ack_every: BlockCount = 1,   // how many blocks it stores for each acknowledgment
  quiet: Bool,                 // say nothing about a discarded block
  wraps_to: Rollover = :zero,  // the counter that follows 255
  loss: Percent = 0,           // the percentage of datagrams to drop in each direction
  seed: u64 = 1,               // decides which are dropped
}

Options is cli.Cli { wraps_to as "--wraps-to" }

fn main() -> u8 {
  Options { port, buffer, ack_every, quiet, wraps_to, loss, seed } = cli.read<Options>("unit")
  habits = Habits {
    buffer,
    ack_every,
    is_quiet: quiet,
    wraps_to: if wraps_to is :one { 1 } else { 0 },
  }

  device = client.download(port, habits, loss, seed) else return io.report(1, "unit: no server")
  if not device.has_image() {
    return io.report(1, "unit: its {device.flash.size} bytes aren't the whole image")
  }

  Console.print("received {device.flash.size} bytes, and the checksum matches")
  0
}
