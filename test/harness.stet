// What the scripts share: running the built server, and beginning a download from it.
import exec
import io
import net
import random
import settings
import tasks
import /demo/radio { Habits, Radio }

const server_host: Host = "127.0.0.1"
const max_datagram_size = 1024

// Saves the image that the server will send, and returns it.
pub fn save_image(size: Int) -> List<u8> {
  var rng = random.new(1)
  firmware = List.filled_by(size, _ => u8(rng.below(256)))
  io.save("image.bin", firmware)
  firmware
}

// Returns true, having marked the script as skipped, if this machine has only one loopback address.
pub fn skips_for_one_address() -> Bool {
  _trial = net.listen_udp("127.0.0.2", 0) catch _ {
    skip_file = settings.path("SKIP_FILE") else panic("SKIP_FILE isn't set")
    io.save(skip_file, "there's no second loopback address")
    return true
  }

  false
}

pub type Server { pub readonly port: net.Port, child: exec.Child, output: net.ConnId }

// It gets the usual 1,024 descriptors, whatever this machine allows.
fn launch(options: [Text]) -> Server {
  port = settings.port("PORT") else panic("PORT isn't set")
  program = Env.get("PROGRAM") else panic("PROGRAM isn't set")
  shell: List<Text> = ["-c", `ulimit -n 1024 && exec "$0" "$@"`, copy Str(program)]
  required: List<Text> = ["--listen", "{server_host}:{port}", "--image", "image.bin"]
  command = exec.any_program("/bin/sh", shell + required + options)
  :started(child) = exec.start(command, exec.Start { output: :pipe, error: :inherit })
    else panic("the server didn't start")
  output = Exec.stream(child, :output) else panic("the server has no output")
  Server { port, child, output }
}

// Returns the next bytes that the server prints, or none if it has exited or a deadline has passed.
pub fn Server.read(self) -> List<u8>? { @output.next() }

fn Server.stop(self, expected_code: Int) {
  :exited(code) = exec.stop(@child, :term, 10s) else panic("the server didn't exit")
  if code != expected_code { panic("the server exited with {code}") }
}

// Runs `work` once the server is listening, and then checks that it stops cleanly.
pub fn with_server<E>(options: [Text], work: fn(Server) fails E) {
  server = launch(options)
  if server.read() is none { panic("the server isn't listening") }
  work(server)
  server.stop(0)
}

pub fn check_refusal(options: [Text]) {
  server = launch(options)
  if server.read() is not none { panic("the server should have refused to start") }
  server.stop(2)
}

// Returns the next datagram and its sender, or none if it doesn't come in time.
pub fn receive(socket: net.Socket, patience: Duration) -> (net.Peer, List<u8>)? {
  var bytes = List<u8>()
  :ok(_, sender) = tasks.limit_waits(
    patience,
    () => Udp.receive(socket, edit bytes, max_datagram_size),
  ) else return none
  (sender, bytes)
}

// Says HELLO just once, unlike demo/client.stet, and accepts the offer if one comes in time.
pub fn Server.begin_download(
  self,
  socket: net.Socket,
  habits: Habits,
  patience: Duration,
) -> Radio? {
  _ = Udp.send(socket, server_host, @port, radio.hello())
  (sender, offer) = try receive(socket, patience)
  device = radio.take_offer(habits, offer) else panic("that isn't an offer")
  _ = Udp.reply(socket, sender, device.accept())
  device
}
