// One unit's download, on a socket of its own.

import addr { Endpoint }
import cores
import net
import tasks
import ./behavior { Behavior }
import ./fleet { Fleet }
import ./image { Image }
import ./poll_timer { PollTimer }
import ./report
import ./standing { Listing, Standing }
import ./transfer { Burst, Outcome, Transfer }
import ./wire

// How many timeouts a unit has in which to accept an offer.
const offer_lifetime = 5

pub data Settings {
  host: Host,
  firmware: Image,
  behaviors: List<Behavior>,
  units: Fleet?,  // narrows those behaviors for each address
  timeout: Duration,
}

type Session { socket: net.Socket, unit: net.Peer, name: Text, token: List<u8> }

fn Session.print(self, news: Str) { Console.print("{@name} {news}") }

// A datagram that can't be sent is one more that the link has lost.
fn Session.send(self, bytes: [u8]) { _ = Udp.reply(@socket, @unit, bytes) }

// Returns the unit's next datagram, or none once the caller's deadline has passed.
fn Session.receive(self) -> List<u8>? {
  claim if result is not none { last Udp.receive returned :ok(_, from) and from == @unit }

  loop {
    var bytes = List<u8>()
    :ok(_, sender) = Udp.receive(@socket, edit bytes, wire.hello_size) else return none
    if sender == @unit { return bytes }
  }
}

// Returns true if the unit sends the token back, which shows that its address isn't forged.
fn Session.offer(self, settings: Settings) -> Bool {
  @send(wire.offer_packet(@token, settings.firmware))
  tasks.limit_waits(settings.timeout * offer_lifetime, () => {
    while @receive() is some(bytes) {
      if wire.is_accept(bytes, @token) { return true }
    }

    false
  })
}

fn Session.send_burst(self, burst: Burst, settings: Settings) {
  pause = settings.timeout * burst.spacing.sixteenths / 16
  for offset, frame in burst.frames {
    if offset > 0 and pause > 0s { _ = tasks.sleep(pause) }
    @send(wire.frame_packet(@token, u32(burst.first_serial + offset), frame, settings.firmware))
  }
}

fn Session.collect_replies(self, edit download: Transfer, timeout: Duration) {
  // Only a reply is observed.
  claim before Transfer.observe(_, serial, ack) {
    last wire.parse_ack returned some(reply) and reply == (serial, ack)
  }

  tasks.limit_waits(timeout, () => {
    while download.is_waiting() and @receive() is some(bytes) {
      if wire.parse_ack(bytes, @token) is some((serial, ack)) { download.observe(serial, ack) }
    }
  })
}

// Returns once every block is accounted for, or it's time for another poll.
fn Session.await_replies(self, edit download: Transfer, edit timer: PollTimer, timeout: Duration) {
  var waited = 0
  while waited < timer.interval {
    answered = download.known.answered
    @collect_replies(edit download, timeout)
    if not download.is_waiting() { return timer.stop(download.known.answered) }
    timer.count_timeout()

    // A unit that's still working through its frames needs no more, so a reply restarts the wait.
    waited = if download.known.answered > answered { 1 } else { waited + 1 }
  }
}

// Returns none if the server is shutting down.
fn Session.deliver(self, edit download: Transfer, settings: Settings) -> Outcome? {
  // Each frame that it builds is one that was planned, under the serial number that it was given.
  claim before wire.frame_packet(_, serial, frame, _) {
    last Transfer.next_step returned :send(burst)
      and burst.frames.get(serial - burst.first_serial) == frame
  }

  var behaviors_left = download.known.behaviors().size, timer = PollTimer()
  while not tasks.is_canceled() {
    is_new_burst = not download.is_waiting()
    match download.next_step() {
      :send(burst) => @send_burst(burst, settings)
      :stop(outcome) => return outcome
    }

    if is_new_burst { timer.start(download.known) }
    @await_replies(edit download, edit timer, settings.timeout)
    now_left = download.known.behaviors().size
    if now_left < behaviors_left and report.progress(download) is some(news) { @print(news) }
    behaviors_left = now_left
  }

  none
}

// A download that has stopped, and where its unit stood by then.
data Ending { download: Transfer, outcome: Outcome, standing: Standing }

// Goes on with a download whose unit didn't match its `at` line. Returns none at a shutdown.
fn Session.fall_back(
  self,
  take download: Transfer,
  listing: Listing,
  settings: Settings,
) -> Ending? {
  @print(report.mismatch(listing.line))
  standing = listing.without_line()
  behaviors = standing.narrow(settings.behaviors)

  // Replaying a long download takes a while, and mustn't hold the others up.
  download = try cores.compute(() => download.fall_back(behaviors))
  if report.progress(download) is some(news) { @print(news) }
  outcome = try @deliver(edit download, settings)
  Ending { download, outcome, standing }
}

// Sends the image, and falls back if it has to. Returns none at a shutdown.
fn Session.download(self, standing: Standing, settings: Settings) -> Ending? {
  // It drives one Transfer as proofs/world.stet does, and returns that Transfer's own outcome.
  claim Transfer.new.calls.size <= 1
  claim before Transfer.new(behaviors, block_count, is_provisional, checks_buffer) {
    behaviors == standing.narrow(settings.behaviors)
      and block_count == settings.firmware.block_count()
      and is_provisional == (standing is :listed(_))
      and checks_buffer == (standing is :no_file)
  }

  claim if result is some(ending) {
    last Transfer.next_step returned :stop(outcome) and outcome == ending.outcome
  }

  // It names the unit's own line, once, and only when all that the line allows is crossed out.
  claim report.mismatch.calls.size <= 1
  claim before report.mismatch(line) {
    standing is :listed(listing)
      and listing.line == line
      and last Transfer.next_step returned :stop(:unexplained)
  }

  // Only then does it fall back, or change the unit's standing, and that's to all the file's kinds.
  claim before Transfer.fall_back(_, behaviors) {
    report.mismatch called
      and standing is :listed(listing)
      and behaviors == listing.without_line().narrow(settings.behaviors)
  }

  claim if result is some(ending) {
    if report.mismatch called {
      standing is :listed(listing) and ending.standing == listing.without_line()
    } else {
      ending.standing == standing
    }
  }

  var download = Transfer(
    standing.narrow(settings.behaviors),
    settings.firmware.block_count(),
    is_provisional: standing is :listed(_),
    checks_buffer: standing is :no_file,
  )
  outcome = try @deliver(edit download, settings)
  if outcome is :unexplained and standing is :listed(listing) {
    return @fall_back(download, listing, settings)
  }

  Ending { download, outcome, standing }
}

// Sends END, and prints the report.
fn Session.finish(self, ending: Ending, settings: Settings) {
  claim before wire.end_packet(_, outcome) { outcome == ending.outcome }
  claim before report.ending(_, outcome) { outcome == ending.outcome }

  // It only asks for the unit's own line to be checked, and a unit that fell back has none.
  claim before report.check_line(line, _) {
    ending.standing is :listed(listing) and listing.line == line
  }

  // The kinds that it names are those that the unit may be, and have the behaviors in the verdict.
  claim before report.kind_line(kinds) {
    ending.standing is not :no_file
      and last report.verdict(remaining) returned _
      and kinds == ending.standing.remaining_kinds(remaining)
  }

  Ending { download, outcome, standing } = ending
  @send(wire.end_packet(@token, outcome))
  if standing is :listed(listing) {
    // This is a replay too, so it comes after END.
    kinds = cores.compute(() => listing.suspect_kinds(settings.behaviors, download)) else return
    if not kinds.is_empty() { @print(report.check_line(listing.line, kinds)) }
  }

  @print(report.ending(download, outcome))
  remaining = download.known.behaviors()
  @print(report.verdict(remaining))
  if standing is not :no_file {
    @print(report.kind_line(standing.remaining_kinds(remaining)))
  }
}

// Answers a HELLO from the unit at `endpoint`.
pub fn run(unit: net.Peer, endpoint: Endpoint, settings: Settings) {
  // Each of these is only reached through the step whose claims cover it.
  claim never uses Udp.receive except [Session.receive]
  claim never uses Transfer.observe except [Session.collect_replies]
  claim never uses wire.frame_packet except [Session.deliver]
  claim never uses Transfer.new except [Session.download]
  claim never uses Transfer.fall_back except [Session.download]
  claim never uses report.mismatch except [Session.download]
  claim never uses wire.end_packet except [Session.finish]
  claim never uses report.check_line except [Session.finish]
  claim never uses report.ending except [Session.finish]
  claim never uses report.kind_line except [Session.finish]

  // There's one download, of this image to this address, and it's the one that's reported.
  claim Session.download.calls.size <= 1
  claim before Session.download(_, standing, given) {
    standing == Standing(settings.units, endpoint.address) and identical(given, settings)
  }

  claim before wire.frame_packet(_, _, _, firmware) { firmware == settings.firmware }
  claim before Session.finish(_, ending, _) {
    last Session.download returned some(ended) and identical(ended, ending)
  }

  name = "{endpoint}"

  // If there's no socket to spare, the unit will say HELLO again.
  socket = net.listen_udp(settings.host, 0) catch e { return Log.line("can't serve {name}: {e}") }
  session = Session { socket, unit, name, token: Random.bytes(wire.token_size) }
  if not session.offer(settings) { return }
  session.print(report.started(settings.firmware.block_count()))
  ending = session.download(Standing(settings.units, endpoint.address), settings) else return
  session.finish(ending, settings)
}
