// These tests run the real main on a simulated network and clock.
import server/scenarios { checkpoint, run_command, send_sigterm, udp_connect_to, wait, write_bytes }

with scenarios

const server_port: net.Port = 8090

fn with_server(firmware: [u8], scenario: fn()) {
  scenarios.run(
    main,
    settings: ["--listen", "127.0.0.1:8090", "--image", "image.bin"],
    files: [("image.bin", firmware)],
    scenario,
  )
}

fn hello() -> List<u8> {
  List.filled_by(25, i => u8(if i == 0 { 1 } else { 0 }))
}

fn packet(kind: u8, token: [u8], rest: [u8]) -> List<u8> { concat([[kind], token, rest]) }

// Sends a datagram, unless it's empty, and returns the next one that arrives within the limit.
fn send(unit: Str, bytes: [u8], limit: Duration = 100ms) -> List<u8> {
  write_bytes(unit, bytes, limit).bytes()
}

// Says HELLO, points the unit at its download's own port, and returns the OFFER.
fn get_offer(unit: Str) -> List<u8> {
  udp_connect_to(unit, server_port)
  reply = write_bytes(unit, hello(), 1s)
  (_, digits) = reply.header("from").cut_last(':')
  number = digits?.to_int() else panic("there was no offer")
  udp_connect_to(unit, net.Port.of(number) else panic("that isn't a port"))
  reply.bytes()
}

fn get_token(unit: Str) -> List<u8> { copy get_offer(unit)[1..17] }

test "an offer has the image's size and checksum, and is no larger than the hello" {
  with_server("123456789", () => {
    offer = get_offer("unit")
    expect offer == packet(2, offer[1..17], [0, 0, 0, 9, 0xcb, 0xf4, 0x39, 0x26])
    expect offer.size <= hello().size
    expect send("unit", [], limit: 30s).is_empty()
  })
}

test "a download starts only when the unit returns its own token in time" {
  with_server("firmware", () => {
    since = checkpoint()
    late_token = get_token("late")
    wait(6s)
    token = get_token("unit")
    expect send("late", packet(3, late_token, [])).is_empty()
    expect send("unit", packet(3, late_token, [])).is_empty()
    expect since.output() == ""

    _ = send("unit", packet(3, token, []))
    expect since.output().contains(" started: 1 block\n")
  })
}

test "a datagram that isn't a hello gets no reply" {
  with_server("firmware", () => {
    udp_connect_to("unit", server_port)
    expect send("unit", [1]).is_empty()
    expect send("unit", hello() + [0]).is_empty()
    expect send("unit", get_offer("other")).is_empty()
  })
}

test "one address can't take every socket" {
  with_server("firmware", () => {
    offers = tasks.map_index(220, i => {
      udp_connect_to("unit-{i}", server_port)
      send("unit-{i}", hello())
    })

    expect offers.count(offer => not offer.is_empty()) == 200
  })
}

test "a shutdown doesn't wait for a download" {
  with_server("firmware", () => {
    _ = send("unit", packet(3, get_token("unit"), []))
    since = checkpoint()
    send_sigterm()
    expect since.exit_codes() == [0] and checkpoint().at - since.at < 1000
  })
}

test "a missing or empty image is refused" {
  scenarios.run(main, autostart: false, files: [("empty", "")], () => {
    refusal = run_command("--listen 127.0.0.1:8090 --image {each("missing", "empty")}")
    expect refusal.exit_code == 2 and refusal.stdout == ""
  })
}
