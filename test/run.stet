// Runs the built server on real sockets: a mixed fleet on lossy links, and the largest image.
import exec
import io
import net
import random
import settings
import tasks
import /demo/client
import /demo/radio { Habits, Radio }

const max_image_size = 64 * 1024 * 1024

fn save_image(size: Int) -> List<u8> {
  var rng = random.new(1)
  firmware = List.filled_by(size, _ => u8(rng.below(256)))
  io.save("image.bin", firmware)
  firmware
}

// Serves image.bin while `work` runs. Returns false if the server refused the image.
fn with_server<E>(port: net.Port, options: [Text], work: fn() fails E) -> Bool {
  program = Env.get("PROGRAM") else panic("PROGRAM isn't set")
  usual: List<Text> = ["--listen", "127.0.0.1:{port}", "--image", "image.bin", "--timeout", "300ms"]
  command = exec.any_program(program, usual + options)
  :started(server) = exec.start(command, exec.Start { output: :pipe, error: :inherit })
    else panic("the server didn't start")
  output = Exec.stream(server, :output)
  is_listening = output?.next() is not none
  if is_listening { work() }

  :exited(code) = exec.stop(server, :term, 10s) else panic("the server didn't exit")
  if code != if is_listening { 0 } else { 2 } { panic("the server exited with {code}") }
  is_listening
}

fn check_download(port: net.Port, firmware: [u8], habits: Habits, loss: client.Percent, seed: u64) {
  device = client.download(port, habits, loss, seed) else panic("{habits} wasn't served")
  if device.flash != firmware or not device.has_image() { panic("{habits} lacks the image") }
}

// A quiet unit that wraps to one may rightly be left unfinished, so the fleet has none.
fn fleet_member(i: Int) -> Habits {
  (is_quiet, wraps_to) = [(false, u8(0)), (false, u8(1)), (true, u8(0))][i % 3]
  Habits { buffer: 1 + i % 8, ack_every: 1 + i / 8, is_quiet, wraps_to }
}

// It has 100 kinds, each with every behavior, and as many addresses as fit in 1 MiB.
fn save_largest_units_file() {
  var text = ""
  for i in 0..100 {
    text.add("kind k{i} buffer 1-16 ack 1-16 discards any wraps any\n")
  }

  for i in 0..65_536 {
    line = "at 10.0.{i / 256}.{i % 256} k{i % 100}\n"
    if text.size + line.size <= 1024 * 1024 { text.add(line) }
  }

  io.save("largest.txt", text)
}

// This unit passes for the listed one until it misses a block, and then has to discard another.
const swapped = Habits { buffer: 4, ack_every: 16, is_quiet: false, wraps_to: 0 }

const out_of_date = """
  kind all buffer 1-16 ack 1-16 discards any wraps any
  kind listed buffer 8 ack 16 discards quietly wraps zero
  at 127.0.0.1 listed
  """

// Returns the swapped unit, after a download that lost only the block after `stored`.
fn download_with_one_loss(port: net.Port, stored: Int) -> Radio {
  socket = net.listen_udp("127.0.0.1", 0)
  _ = Udp.send(socket, "127.0.0.1", port, radio.hello())
  (server, offer) = receive(socket)
  var device = radio.take_offer(swapped, offer) else panic("that isn't an offer")
  _ = Udp.reply(socket, server, device.accept())

  var has_lost_one = false
  while device.end_code is none {
    (_, bytes) = receive(socket)
    if not has_lost_one and device.blocks_stored == stored and bytes[0] == 4 {
      has_lost_one = true
    } else if device.hear(bytes) is some(ack) {
      _ = Udp.reply(socket, server, ack)
    }
  }

  device
}

fn receive(socket: net.Socket) -> (net.Peer, List<u8>) {
  var bytes = List<u8>()
  :ok(_, sender) = tasks.limit_waits(5s, () => Udp.receive(socket, edit bytes, 1024))
    else panic("the server fell silent")
  (sender, bytes)
}

fn main() {
  port = settings.port("PORT") else panic("PORT isn't set")

  small = save_image(140_000)
  served_fleet = with_server(port, [], () => {
    _ = tasks.map_index(64, i => check_download(port, small, fleet_member(i), 5, u64(i)))
  })

  largest = save_image(max_image_size)
  habits = Habits { buffer: 8, ack_every: 8, is_quiet: true, wraps_to: 1 }
  served_largest = with_server(port, [], () => check_download(port, largest, habits, 0, 0))
  if not (served_fleet and served_largest) { panic("an image was refused") }

  save_largest_units_file()
  roomy = Habits { buffer: 16, ack_every: 16, is_quiet: false, wraps_to: 0 }
  if not with_server(
    port,
    ["--units", "largest.txt"],
    () => check_download(port, largest, roomy, 0, 0),
  ) {
    panic("the units file was refused")
  }

  io.save("out_of_date.txt", out_of_date)
  served_late = with_server(port, ["--units", "out_of_date.txt"], () => {
    device = download_with_one_loss(port, 131_000)
    if device.end_code != 0 or device.flash != largest { panic("a late fallback lacks the image") }
  })

  if not served_late { panic("the out-of-date units file was refused") }

  _ = save_image(max_image_size + 1)
  if with_server(port, [], () => {}) { panic("an image over the limit was accepted") }
}
