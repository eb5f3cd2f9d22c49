// Runs the built server at full size on real sockets: a mixed fleet on lossy links, the largest
// image, the largest units file, a fallback near the end of that image, and an image that's too
// large.
import io
import net
import tasks
import /demo/client
import /demo/radio { Habits, Radio }
import ./harness { Server, save_image, with_server }

const max_image_size = 64 * 1024 * 1024
const max_units_size = 1024 * 1024
const short_timeout: List<Text> = ["--timeout", "300ms"]

fn check_download(
  server: Server,
  firmware: [u8],
  habits: Habits,
  loss: client.Percent = 0,
  seed: u64 = 0,
) {
  device = client.download(server.port, habits, loss, seed) else panic("{habits} wasn't served")
  if device.flash != firmware or not device.has_image() { panic("{habits} lacks the image") }
}

// A quiet unit that wraps to one may rightly be left unfinished, so the fleet has none.
fn fleet_member(i: Int) -> Habits {
  (is_quiet, wraps_to) = [(false, u8(0)), (false, u8(1)), (true, u8(0))][i % 3]
  Habits { buffer: 1 + i % 8, ack_every: 1 + i / 8, is_quiet, wraps_to }
}

fn check_lossy_fleet(firmware: [u8]) {
  with_server(short_timeout, server => {
    _ = tasks.map_index(64, i => check_download(server, firmware, fleet_member(i), 5, u64(i)))
  })
}

fn check_largest_image(firmware: [u8]) {
  habits = Habits { buffer: 8, ack_every: 8, is_quiet: true, wraps_to: 1 }
  with_server(short_timeout, server => check_download(server, firmware, habits))
}

// It has 100 kinds, each with every behavior, and as many addresses as fit.
fn largest_units_file() -> Text {
  var text = ""
  for i in 0..100 {
    text.add("kind k{i} buffer 1-16 ack 1-16 discards any wraps any\n")
  }

  for i in 0..65_536 {
    line = "at 10.0.{i / 256}.{i % 256} k{i % 100}\n"
    if text.size + line.size <= max_units_size { text.add(line) }
  }

  text
}

fn check_largest_units_file(firmware: [u8]) {
  io.save("largest.txt", largest_units_file())
  habits = Habits { buffer: 16, ack_every: 16, is_quiet: false, wraps_to: 0 }
  options = short_timeout + ["--units", "largest.txt"]
  with_server(options, server => check_download(server, firmware, habits))
}

// This unit passes for the listed one until it misses a block, and then has to discard another.
const swapped = Habits { buffer: 4, ack_every: 16, is_quiet: false, wraps_to: 0 }

const out_of_date = """
  kind all buffer 1-16 ack 1-16 discards any wraps any
  kind listed buffer 8 ack 16 discards quietly wraps zero
  at 127.0.0.1 listed
  """

// Returns the swapped unit, after a download that lost only the block after `stored`.
fn download_with_one_loss(server: Server, stored: Int) -> Radio {
  socket = net.listen_udp("127.0.0.1", 0)
  var device = server.begin_download(socket, swapped, 5s) else panic("there was no offer")
  var has_lost_one = false
  while device.end_code is none {
    (sender, bytes) = harness.receive(socket, 5s) else panic("the server fell silent")
    if not has_lost_one and device.blocks_stored == stored and bytes[0] == 4 {
      has_lost_one = true
    } else if device.hear(bytes) is some(ack) {
      _ = Udp.reply(socket, sender, ack)
    }
  }

  device
}

fn check_late_fallback(firmware: [u8]) {
  io.save("out_of_date.txt", out_of_date)
  with_server(short_timeout + ["--units", "out_of_date.txt"], server => {
    device = download_with_one_loss(server, 131_000)
    if device.end_code != 0 or device.flash != firmware { panic("a late fallback lacks the image") }
  })
}

fn main() {
  check_lossy_fleet(save_image(140_000))

  largest = save_image(max_image_size)
  check_largest_image(largest)
  check_largest_units_file(largest)
  check_late_fallback(largest)

  _ = save_image(max_image_size + 1)
  harness.check_refusal(short_timeout)
}
