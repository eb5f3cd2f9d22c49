// One unit's download, on a socket of its own.

import addr { Addr, Endpoint }
import cores
import net
import tasks
import ./behavior { Behavior, Rollover }
import ./fleet { Fleet, Kind }
import ./image { Image }
import ./poll_timer { PollTimer }
import ./report
import ./transfer { Burst, Outcome, Transfer }
import ./wire

// How many timeouts a unit has in which to accept an offer.
const offer_lifetime = 5

pub data Settings {
  host: Host,
  firmware: Image,
  behaviors: List<Behavior>,
  described: Fleet?,  // narrows those behaviors for each address
  timeout: Duration,
}

fn Settings.behaviors_at(self, address: Addr) -> List<Behavior> {
  claim every candidate: Behavior {
    result.has(candidate)
      == (@behaviors.has(candidate)
        and if @described is some(units) {
          any kind in units.kinds { units.allows(address, kind) and kind.includes(candidate) }
        })
  }

  if @described is some(units) { units.narrow(@behaviors, address) } else { @behaviors }
}

// Returns the kinds that the address's `at` line leaves out, but that fit every reply in its
// download and may have misplaced a block.
fn Settings.suspect_kinds(self, units: Fleet, address: Addr, download: Transfer) -> List<Kind> {
  unlisted = units.without_placements()
  listed = Set.of(units.narrow(@behaviors, address))

  // A unit can't misplace blocks that are all numbered its way. Leaving those behaviors out saves
  // most of the replay, since they're the ones that last to its end.
  at_risk = Rollover.all.filter(rollover => download.has_misnumbered(rollover))
  others = unlisted.narrow(@behaviors, address)
    .filter(candidate => at_risk.has(candidate.rollover) and not listed.has(candidate))
  unlisted.remaining_kinds(download.suspects(others), address)
}

// Returns the number of the address's `at` line, if it has one.
fn Settings.line_for(self, address: Addr) -> Int? { @described?.placements.get(address)?.line }

type Session { socket: net.Socket, unit: net.Peer, name: Text, token: List<u8> }

fn Session.print(self, news: Str) { Console.print("{@name} {news}") }

// A datagram that can't be sent is one more that the link has lost.
fn Session.send(self, bytes: [u8]) { _ = Udp.reply(@socket, @unit, bytes) }

// Returns the unit's next datagram, or none once the caller's deadline has passed.
fn Session.receive(self) -> List<u8>? {
  claim if result is not none { last Udp.receive returned :ok(_, from) and from == @unit }

  loop {
    var bytes = List<u8>()
    :ok(_, sender) = Udp.receive(@socket, edit bytes, wire.hello_size) else return none
    if sender == @unit { return bytes }
  }
}

// Returns true if the unit sends the token back, which shows that its address isn't forged.
fn Session.offer(self, settings: Settings) -> Bool {
  @send(wire.offer_packet(@token, settings.firmware))
  tasks.limit_waits(settings.timeout * offer_lifetime, () => {
    while @receive() is some(bytes) {
      if wire.is_accept(bytes, @token) { return true }
    }

    false
  })
}

fn Session.send_burst(self, burst: Burst, settings: Settings) {
  pause = settings.timeout * burst.spacing.sixteenths / 16
  for offset, frame in burst.frames {
    if offset > 0 and pause > 0s { _ = tasks.sleep(pause) }
    @send(wire.frame_packet(@token, u32(burst.first_serial + offset), frame, settings.firmware))
  }
}

fn Session.collect_replies(self, edit download: Transfer, timeout: Duration) {
  tasks.limit_waits(timeout, () => {
    while download.is_waiting() and @receive() is some(bytes) {
      if wire.parse_ack(bytes, @token) is some((serial, ack)) { download.observe(serial, ack) }
    }
  })
}

// Returns once every block is accounted for, or it's time for another poll.
fn Session.await_replies(self, edit download: Transfer, edit timer: PollTimer, timeout: Duration) {
  var waited = 0
  while waited < timer.interval {
    answered = download.known.answered
    @collect_replies(edit download, timeout)
    if not download.is_waiting() { return timer.stop(download.known.answered) }
    timer.count_timeout()

    // A unit that's still working through its frames needs no more, so a reply restarts the wait.
    waited = if download.known.answered > answered { 1 } else { waited + 1 }
  }
}

// Returns none if the server is shutting down.
fn Session.deliver(self, edit download: Transfer, settings: Settings) -> Outcome? {
  var behaviors_left = download.known.behaviors().size, timer = PollTimer()
  while not tasks.is_canceled() {
    is_new_burst = not download.is_waiting()
    match download.next_step() {
      :send(burst) => @send_burst(burst, settings)
      :stop(outcome) => return outcome
    }

    if is_new_burst { timer.start(download.known) }
    @await_replies(edit download, edit timer, settings.timeout)
    now_left = download.known.behaviors().size
    if now_left < behaviors_left and report.progress(download) is some(news) { @print(news) }
    behaviors_left = now_left
  }

  none
}

// Answers a HELLO from the unit at `endpoint`.
pub fn run(unit: net.Peer, endpoint: Endpoint, settings: Settings) {
  claim never uses Udp.receive except [Session.receive]

  // It drives one Transfer as proofs/world.stet does.
  claim Transfer.new.calls.size <= 1
  claim before Transfer.new(behaviors, block_count, may_fall_back, checks_buffer) {
    behaviors == settings.behaviors_at(endpoint.address)
      and block_count == settings.firmware.block_count()
      and may_fall_back == (settings.line_for(endpoint.address) is not none)
      and checks_buffer == (settings.described is none)
  }

  // It names the address's own line, once, and only when all that the line allows is crossed out.
  claim report.mismatch.calls.size <= 1
  claim before report.mismatch(line) {
    settings.line_for(endpoint.address) == line
      and last Transfer.next_step returned :stop(:unexplained)
  }

  // Only then does it fall back, and on all of the file's kinds.
  claim before Transfer.fall_back(_, behaviors) {
    report.mismatch called
      and settings.described is some(units)
      and behaviors == units.without_placements().narrow(settings.behaviors, endpoint.address)
  }

  // It only asks for the address's own line to be checked, and not after a fallback.
  claim before report.check_line(line, _) {
    settings.line_for(endpoint.address) == line and report.mismatch never called
  }

  // Each frame that it builds is one that was planned, under the serial number that it was given.
  claim before wire.frame_packet(_, serial, frame, firmware) {
    firmware == settings.firmware
      and last Transfer.next_step returned :send(burst)
      and burst.frames.get(serial - burst.first_serial) == frame
  }

  // Only a reply is observed, and only the Transfer's own outcome is announced.
  claim before Transfer.observe(_, serial, ack) {
    last wire.parse_ack returned some(reply) and reply == (serial, ack)
  }

  claim before wire.end_packet(_, outcome) {
    last Transfer.next_step returned :stop(ended) and ended == outcome
  }

  claim before report.ending(_, outcome) {
    last Transfer.next_step returned :stop(ended) and ended == outcome
  }

  // The kinds that it names have the behaviors in the verdict, and are those of this address unless
  // the unit didn't match them.
  claim before report.kind_line(kinds) {
    settings.described is some(units)
      and last report.verdict(remaining) returned _
      and if report.mismatch called {
        kinds == units.without_placements().remaining_kinds(remaining, endpoint.address)
      } else {
        kinds == units.remaining_kinds(remaining, endpoint.address)
      }
  }

  name = "{endpoint}"

  // If there's no socket to spare, the unit will say HELLO again.
  socket = net.listen_udp(settings.host, 0) catch e { return Log.line("can't serve {name}: {e}") }
  session = Session { socket, unit, name, token: Random.bytes(wire.token_size) }
  if not session.offer(settings) { return }
  session.print(report.started(settings.firmware.block_count()))

  at_line = settings.line_for(endpoint.address)
  var download = Transfer(
    settings.behaviors_at(endpoint.address),
    settings.firmware.block_count(),
    may_fall_back: at_line is not none,
    checks_buffer: settings.described is none,
  )
  var outcome = session.deliver(edit download, settings) else return
  mismatched_line = if outcome is :unexplained { at_line } else { none }
  if mismatched_line is some(line) and settings.described is some(units) {
    session.print(report.mismatch(line))
    behaviors = units.without_placements().narrow(settings.behaviors, endpoint.address)

    // Replaying a long download takes a while, and mustn't hold the others up.
    download = cores.compute(() => download.fall_back(behaviors)) else return
    if report.progress(download) is some(news) { session.print(news) }
    outcome = session.deliver(edit download, settings) else return
  }

  session.send(wire.end_packet(session.token, outcome))
  if at_line is some(line) and mismatched_line is none and settings.described is some(units) {
    // This is a replay too, so it comes after END.
    kinds =
      cores.compute(() => settings.suspect_kinds(units, endpoint.address, download)) else return
    if not kinds.is_empty() { session.print(report.check_line(line, kinds)) }
  }

  session.print(report.ending(download, outcome))
  remaining = download.known.behaviors()
  session.print(report.verdict(remaining))
  if settings.described is some(units) {
    allowed = if mismatched_line is none { units } else { units.without_placements() }
    session.print(report.kind_line(allowed.remaining_kinds(remaining, endpoint.address)))
  }
}
