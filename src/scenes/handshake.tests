// How a download begins: hellos, offers, tokens, and the limits on one address.

import tasks
import server/scenarios { checkpoint, udp_connect_to, wait }
import /demo/radio { hello }
import ./stage {
  acks_in_pairs, download, get_offer, get_token, open_download, packet, send, server_port,
  with_server,
}

with scenarios

// Says HELLO from this many ports at once, and returns how many get an offer. It takes 100 ms.
fn count_offers(crowd: Str, size: Int) -> Int {
  offers = tasks.map_index(size, i => {
    udp_connect_to("{crowd}-{i}", server_port)
    send("{crowd}-{i}", hello())
  })

  offers.count(offer => not offer.is_empty())
}

test "an offer has the image's size and checksum, and is no larger than the hello" {
  with_server("123456789", () => {
    offer = get_offer("unit")
    expect offer == packet(2, offer[1..17], [0, 0, 0, 9, 0xcb, 0xf4, 0x39, 0x26])
    expect offer.size <= hello().size
    expect send("unit", [], limit: 30s).is_empty()
  })
}

test "a download starts only when the unit returns its own token in time" {
  with_server("firmware", () => {
    since = checkpoint()
    late_token = get_token("late")
    wait(6s)
    token = get_token("unit")
    expect send("late", packet(3, late_token, [])).is_empty()
    expect send("unit", packet(3, late_token, [])).is_empty()
    expect since.output() == ""

    _ = send("unit", packet(3, token, []))
    expect since.output().contains(" started: 1 block\n")
  })
}

test "a datagram that isn't a hello gets no reply" {
  with_server("firmware", () => {
    udp_connect_to("unit", server_port)
    expect send("unit", [1]).is_empty()
    expect send("unit", hello() + [0]).is_empty()
    expect send("unit", get_offer("other")).is_empty()
  })
}

test "an offer lasts for 5 timeouts" {
  (delay, is_started) = each((4900ms, true), (5100ms, false))
  with_server("firmware", () => {
    token = get_token("unit")
    wait(delay)
    expect send("unit", packet(3, token, [])).is_empty() != is_started
  })
}

test "a download hears only its own unit, even if a stranger has the token" {
  with_server("firmware", () => {
    (port, offer) = open_download("unit")
    udp_connect_to("stranger", port)
    token = offer[1..17]
    accept = packet(3, token, [])
    expect send("stranger", accept).is_empty() and send("unit", []).is_empty()

    expect send("unit", accept)[0] == 4 and send("unit", [])[0] == 5
    ack = packet(6, token, [0, 0, 0, 2, 1, 1])
    expect send("stranger", ack).is_empty() and send("unit", []).is_empty()
    expect send("unit", [], limit: 2s) == packet(5, token, [0, 0, 0, 3])
    expect send("unit", ack) == packet(7, token, [0])
  })
}

test "one address gets 200 offers at once, and then 20 a second" {
  with_server("firmware", () => {
    expect count_offers("first", 220) == 200
    wait(900ms)
    expect count_offers("second", 50) == 20
    wait(1900ms)
    expect count_offers("third", 50) == 40
  })
}

test "one address has 300 downloads at most, and its next unit is served once one ends" {
  with_server("firmware", () => {
    tokens = tasks.map_index(300, i => {
      wait(50ms * i)
      token = get_token("unit-{i}")
      expect send("unit-{i}", packet(3, token, []))[0] == 4 and send("unit-{i}", [])[0] == 5
      token
    })

    expect count_offers("early", 10) == 0
    _ = send("unit-299", packet(6, tokens[299], [0, 0, 0, 2, 1, 1]))
    expect download("next", acks_in_pairs).has_image()
    expect count_offers("late", 10) == 1
  })
}
