import random
import /demo/radio { Radio }
import /proofs/world { World }
import ./behavior { Rollover }
import ./helpers { BuiltIn, Setup, built_in, typical, widest, world_of }

data Run { outcome: Outcome, transfer: Transfer, device: Radio }

// What a run holds the server to. A unit that's kept safe is never sent a block that it would
// misplace, and its flash is right at the end. One that's tracked is never crossed out.
table Promise | keeps_safe: Bool | tracks: Bool {
  described   | true             | true
  unharmed    | true             | false  // the server may lack its behavior, and relies on the buffer check
  mislisted   | false            | false  // the server takes its `at` line's word until it falls back
}

// Checks how a download ended, going by the bootloader's own flash.
fn finish(download: World, outcome: Outcome, promise: Promise) -> Run {
  if promise.tracks {
    expect download.server.known.behaviors().has(download.unit().behavior)
  }

  // Such a unit may have misplaced a block while it was mislisted.
  is_excused = outcome is :spoiled(_) and download.server.basis is :fallen_back
  if promise.keeps_safe and not is_excused {
    expect download.firmware.bytes.starts_with(download.device.flash)
    if outcome == :complete { expect download.device.flash == download.firmware.bytes }
  }

  Run { outcome, transfer: download.server, device: download.device }
}

// Plays a download until the server stops, and checks the promise at every frame.
fn play(
  edit download: World,
  promise: Promise,
  loses_frame: fn(Frame) -> Bool,
  loses_reply: fn() -> Bool,
) -> Outcome {
  loop {
    burst = match download.step() {
      :send(next) => next
      :stop(outcome) => return outcome
    }

    for offset, frame in burst.frames {
      if promise.keeps_safe and frame is :block(_) {
        expect not download.unit().is_spoiled and not download.unit().misplaces(frame)
      }

      if loses_frame(frame) { continue }
      next_reply = download.replies.size
      download.deliver_frame(u32(burst.first_serial + offset))
      if download.replies.size > next_reply and not loses_reply() {
        download.deliver_reply(next_reply)
      }
    }

    if promise.tracks { expect download.server.known.possible.has(download.unit()) }
  }
}

fn loses_no_frame(_frame: Frame) -> Bool { false }

fn loses_no_reply() -> Bool { false }

// Runs a download to the separate bootloader, by default on a clean link.
fn run(
  truth: Behavior,
  block_count: Size,
  loses_frame: fn(Frame) -> Bool = loses_no_frame,
  loses_reply: fn() -> Bool = loses_no_reply,
  setup: Setup = :no_file,
  promise: Promise = :described,
) -> Run {
  var download = world_of(truth, block_count, setup)
  outcome = play(edit download, promise, loses_frame, loses_reply)
  finish(download, outcome, promise)
}

// Runs a download that starts with the `listed` behaviors, and falls back on `others` too if they
// are all crossed out. `truth` is in one of the two lists.
fn run_with_fallback(
  truth: Behavior,
  block_count: Size,
  listed: [Behavior],
  others: [Behavior],
  loses_frame: fn(Frame) -> Bool = loses_no_frame,
  loses_reply: fn() -> Bool = loses_no_reply,
) -> Run {
  var download = world_of(truth, block_count, :listed(listed))
  promise: Promise = if listed.has(truth) { :described } else { :mislisted }
  outcome = play(edit download, promise, loses_frame, loses_reply)
  if outcome is not :unexplained { return finish(download, outcome, promise) }

  download.fall_back(listed + others)
  second_outcome = play(edit download, :described, loses_frame, loses_reply)
  finish(download, second_outcome, :described)
}

test "a short image reaches any unit" (truth: BuiltIn) {
  block_count = each(1, 2, 20)
  ended = run(truth, block_count)
  expect ended.outcome == :complete and ended.device.blocks_stored == block_count
}

test "over a lossy link, only a quiet unit that wraps to one can be left unfinished" (
  truth: BuiltIn,
  seed: u32,
) {
  var frame_luck = random.new(seed), reply_luck = random.new(seed + u64(1))
  ended = run(truth, 270, _ => frame_luck.below(4) == 0, () => reply_luck.below(4) == 0)
  if ended.outcome is :unresolved(_) {
    expect not truth.acks_discards and truth.rollover == :one and ended.device.blocks_stored == 255
  } else {
    expect ended.outcome == :complete and ended.device.blocks_stored == 270
  }
}

// One direction of a link. It loses some datagrams, repeats some, and makes some wait for up to
// `max_delay` of the server's steps. Those that are due together may arrive in any order.
type Channel { luck: random.Rng, loss: Int, max_delay: Int, waiting: List<Parcel> = [] }
data Parcel { id: Size, steps_left: Int }

fn Channel.carry(edit self, id: Size) {
  if @luck.below(100) < @loss { return }
  copies = if @luck.below(4) == 0 { 2 } else { 1 }
  for _ in 0..copies {
    steps_left = if @luck.below(4) == 0 { @luck.below(@max_delay + 1) } else { 0 }
    at = if @luck.below(8) == 0 { @luck.below(@waiting.size + 1) } else { @waiting.size }
    @waiting.insert(at, Parcel { id, steps_left })
  }
}

fn Channel.arrivals(edit self) -> List<Size> {
  due = @waiting.filter(parcel => parcel.steps_left == 0).map(parcel => parcel.id)
  @waiting.retain(parcel => parcel.steps_left > 0)
  for edit parcel in @waiting { parcel.steps_left -= 1 }
  due
}

fn run_over(
  truth: Behavior,
  block_count: Size,
  edit out: Channel,
  edit back: Channel,
  setup: Setup,
) -> Run {
  var download = world_of(truth, block_count, setup)
  loop {
    match download.step() {
      :send(burst) => for offset in 0..burst.frames.size { out.carry(burst.first_serial + offset) }
      :stop(outcome) => return finish(download, outcome, :described)
    }

    first_reply = download.replies.size
    for serial in out.arrivals() { download.deliver_frame(u32(serial)) }
    for index in first_reply..download.replies.size { back.carry(index) }
    for index in back.arrivals() { download.deliver_reply(index) }
    expect download.server.known.possible.has(download.unit())
  }
}

fn run_in_disorder(truth: Behavior, loss: Int, max_delay: Int, seed: u64, setup: Setup = :no_file) {
  var out = Channel { luck: random.new(seed), loss, max_delay }
  var back = Channel { luck: random.new(seed + 1), loss, max_delay }
  ended = run_over(truth, 270, edit out, edit back, setup)
  if ended.outcome is :unresolved(hazard) {
    expect not truth.acks_discards and truth.rollover == :one and ended.device.blocks_stored == 255
    expect hazard.block == Block { position: 256, counter: 1 }
  } else {
    expect ended.outcome == :complete
  }
}

test "a download finishes though frames and replies come late, twice or out of order" (
  truth: BuiltIn,
  seed: u32,
) {
  set_time_limit(120s)
  (loss, max_delay) = each((0, 3), (10, 100))
  run_in_disorder(truth, loss, max_delay, seed)
}

test "every behavior gets through a link that delays, repeats and reorders" {
  set_time_limit(120s)
  for seed, truth in behavior.catalog() { run_in_disorder(truth, 5, 5, u64(seed)) }
}

test "any mix of behaviors gets through a link that loses, delays, repeats and reorders" (
  truth: Behavior,
  others: List<Behavior>,
  seed: u32,
) {
  set_time_limit(120s)

  // Half of them share the unit's interval, or they'd all be ruled out at once.
  twins = others.map(other => Behavior { ..other, ack_interval: truth.ack_interval })
  run_in_disorder(truth, 10, 5, seed, :unlisted(others + twins + [truth]))
}

type Timeouts = Int where 1 <= it <= 40

// The link loses nothing, and frames queue behind each block, which takes `block_time` to cross.
test "however slow the link, a unit is given up on just when 30 polls bring no word from it" (
  truth: BuiltIn,
  block_time: Timeouts,
) {
  var download = world_of(truth, 24), heard = 0, airtime = 0, polls_since_reply = 0
  loop {
    step = download.step()
    expect (step == :stop(:no_reply)) == (polls_since_reply == 30)
    if step is :stop(outcome) {
      expect outcome is :complete | :no_reply
      return
    }

    if step is :send(burst) and burst.frames == [:poll] { polls_since_reply += 1 }
    airtime += 1
    while heard < download.frames.size
        and (download.frames[heard] is :poll or airtime >= block_time) {
      heard += 1
      airtime = 0
      next_reply = download.replies.size
      download.deliver_frame(u32(heard))
      if download.replies.size > next_reply {
        download.deliver_reply(next_reply)
        polls_since_reply = 0
      }
    }
  }
}

test "when every reply is lost, nothing is crossed out" {
  ended = run(typical, 10, loses_reply: () => true)
  expect ended.outcome == :no_reply and ended.transfer.known.behaviors().size == 256
}

test "when every block is lost, the download stalls" {
  expect run(typical, 10, frame => frame is :block(_)).outcome == :stalled
}

test "ignoring counter 0 looks the same as losing it, so counter 1 isn't risked" {
  quiet = Behavior { ..typical, acks_discards: false }
  ignores = run(Behavior { ..quiet, rollover: :one }, 300)
  loses = run(quiet, 300, frame => frame is :block(block) and block.counter == 0)
  expect ignores.outcome == loses.outcome and ignores.transfer.known == loses.transfer.known

  :unresolved(hazard) = ignores.outcome else panic("it should be unresolved")
  expect hazard.block == Block { position: 256, counter: 1 }
  expect hazard.victim.position_for(1) == 257
}

test "a unit that stops storing is only called unresolved if the next block's counter is in doubt" {
  last = each(1, 254, 255, 256, 300)
  truth = Behavior { ..typical, buffer: 1 }
  ended = run(truth, 310, frame => frame is :block(block) and block.position > last)
  expect ended.device.blocks_stored == last and ended.transfer.stored == last

  // With a buffer of 1, both counters for block 256 are safe.
  expect ended.outcome == :stalled
  wide = run(typical, 310, frame => frame is :block(block) and block.position > last)
  expect (wide.outcome is :unresolved(_)) == (last == 255)
}

test "a reply that no behavior explains stops the download" {
  var transfer = Transfer(behavior.catalog(), 10)
  _ = transfer.next_step()
  transfer.observe(1, Ack { number: 1, counter: 10 })
  expect transfer.next_step() == :stop(:unexplained)
}

test "probes find every buffer, and identify every unit that acknowledges discards" {
  set_time_limit(120s)
  for truth in behavior.catalog().filter(candidate => candidate.rollover == :zero) {
    known = run(truth, 50).transfer.known
    expect planner.window(known) == truth.buffer
    expect known.behaviors().all(left => left.ack_interval == truth.ack_interval)
    if truth.acks_discards {
      expect known.behaviors() == Set.of([truth, Behavior { ..truth, rollover: :one }])
    }
  }
}

test "probes find buffers of up to 16 too" {
  set_time_limit(120s)
  for truth in widest.filter(each => each.rollover == :zero and each.ack_interval is 1 | 5 | 16) {
    ended = run(truth, 100, setup: :unlisted(widest))
    left = ended.transfer.known.behaviors()
    expect ended.outcome == :complete
      and planner.window(ended.transfer.known) == min(truth.buffer, 8)
    expect left.all(
      other => other.buffer >= truth.buffer and other.ack_interval == truth.ack_interval
    )
    if truth.acks_discards {
      expect left == Set.of([truth, Behavior { ..truth, rollover: :one }])
    }
  }
}

test "a download reaches the pace that the buffer allows, and wastes few blocks on probes" (
  truth: BuiltIn,
) {
  transfer = run(truth, 240).transfer
  expect transfer.bursts <= 240 / truth.buffer + 3
  expect transfer.blocks_sent <= 240 + if truth.acks_discards { 3 } else { 20 }
}

test "every unit gets past the rollover, but for the quiet ones that can't be told apart safely" {
  set_time_limit(120s)
  for truth in behavior.catalog() {
    ended = run(truth, 260)
    if truth.rollover == :one and not truth.acks_discards and truth.buffer < 8 {
      expect ended.outcome is :unresolved(_) and ended.device.blocks_stored == 255
    } else {
      expect ended.outcome == :complete and ended.device.blocks_stored == 260
      expect ended.transfer.known.behaviors().all(left => left.rollover == truth.rollover)
    }
  }
}

test "on a clean link, no unit that isn't built in misplaces a block" {
  set_time_limit(120s)
  block_count = each(256, 586)
  for truth in widest.filter(candidate => not candidate.is_built_in()) {
    expect run(truth, block_count, promise: :unharmed).outcome is :complete | :unexplained
  }
}

test "loss hides a large buffer only by taking every copy of block 249" (
  truth: Behavior,
  seed: u32,
) {
  set_time_limit(120s)
  var luck = random.new(seed), copies = 0
  ended = run(Behavior { ..truth, buffer: 9 + seed % 8, acks_discards: false }, 260, frame => {
    if frame is not :block(Block { position: 249, .. }) { return luck.below(4) == 0 }
    copies += 1
    copies < 3
  }, promise: :unharmed)

  expect ended.outcome == :unexplained
}

test "an open unit with a buffer over 8 needs no rollover probe, and is finished" (
  habits: BuiltIn,
) {
  truth = Behavior { ..habits, buffer: habits.buffer + 8, acks_discards: true }
  expect run(truth, 270, promise: :unharmed).outcome == :complete
}

test "a quiet unit with the largest buffer is finished, even if that buffer never showed" {
  truth = Behavior { ..typical, buffer: 8, acks_discards: false, rollover: :one }
  var highest = 0, lost = 0
  ended = run(truth, 260, frame => {
    :block(block) = frame else return false
    is_deepest_probe = block.position == highest + 8 and block.position < 248
    if is_deepest_probe { lost += 1 } else { highest = max(highest, block.position) }
    is_deepest_probe
  })

  expect lost <= 5 and ended.outcome == :complete
}

type Percent = Int where 0 <= it <= 100

// Blocks that skip ahead have a rate of loss of their own, since a link could lose just those.
test "a unit with the largest buffer is finished whatever is lost, so long as block 256 isn't" (
  habits: BuiltIn,
  early_loss: Percent,
  seed: u32,
) {
  set_time_limit(120s)
  var frame_luck = random.new(seed), reply_luck = random.new(seed + u64(1)), highest = 0
  ended = run(
    Behavior { ..habits, buffer: 8 },
    260,
    frame => {
      :block(block) = frame else return frame_luck.below(4) == 0
      loss = if block.position > highest + 1 { early_loss } else { 20 }
      is_lost = block.position != 256 and frame_luck.below(100) < loss
      if not is_lost { highest = max(highest, block.position) }
      is_lost
    },
    () => reply_luck.below(4) == 0,
  )

  expect ended.outcome == :complete
}

test "a quiet unit that wraps to one is finished just if no twin that wraps to zero is larger" {
  quiet = Behavior { ..typical, ack_interval: 3, acks_discards: false }
  for buffer in 1..=max_buffer {
    for twin_buffer in 1..=max_buffer {
      truth = Behavior { ..quiet, buffer, rollover: :one }
      twin = Behavior { ..quiet, buffer: twin_buffer }

      // Its interval soon rules this one out, and then its buffer mustn't matter.
      stranger = Behavior { ..typical, buffer: max_buffer }
      outcome = run(truth, 260, setup: :unlisted([truth, twin, stranger])).outcome
      expect if buffer >= twin_buffer { outcome == :complete } else { outcome is :unresolved(_) }
      expect run(twin, 260, setup: :unlisted([truth, twin, stranger])).outcome == :complete
    }
  }
}

test "on a clean link, any mix of behaviors is told apart as far as is safe" (
  truth: Behavior,
  others: List<Behavior>,
) {
  set_time_limit(120s)
  twins = others.map(other => Behavior { ..other, ack_interval: truth.ack_interval })
  ended = run(truth, 256, setup: :unlisted(others + twins + [truth]))
  is_stranded = not truth.acks_discards
    and truth.rollover == :one
    and twins.any(twin => twin.rollover == :zero and twin.buffer > truth.buffer)
  expect if is_stranded { ended.outcome is :unresolved(_) } else { ended.outcome == :complete }

  left = ended.transfer.known.behaviors()
  expect left.all(
    other => other.buffer >= truth.buffer and other.ack_interval == truth.ack_interval
  )
  if truth.acks_discards { expect left == Set.of([truth]) }
}

test "an image may end on either side of a rollover" {
  truth = Behavior {
    ..typical,
    buffer: 8,
    acks_discards: each(true, false),
    rollover: each(Rollover.all),
  }

  block_count = each(255, 256, 257, 510, 511, 512)
  ended = run(truth, block_count)
  expect ended.outcome == :complete and ended.device.blocks_stored == block_count
}

// Each unanswered poll once multiplied the states, until a slow unit could stall the server.
test "waiting for a slow unit adds no states to track" {
  var transfer = Transfer(behavior.catalog(), 10)
  _ = transfer.next_step()
  states = transfer.known.possible
  for _ in 0..max_polls { expect transfer.next_step() is :send(_) }
  expect transfer.known.possible == states
}

// At worst, 128 behaviors each have 8 blocks in doubt, and one probe beyond them.
test "the states stay few, however many behaviors there are and whichever blocks are lost" {
  set_time_limit(120s)
  smallest = each(4, 8)
  missing = each(1, 30)
  truth = Behavior { ..typical, buffer: 16, ack_interval: 16, acks_discards: false }
  var download = world_of(truth, 100, :unlisted(widest.filter(other => other.buffer >= smallest)))
  while download.step() is :send(burst) {
    expect burst.frames.count(frame => frame is :block(_)) <= 8
    expect download.server.known.possible.size <= 128 * 512
    for offset, frame in burst.frames {
      if frame is :block(block) and block.position == missing { continue }
      download.deliver_frame(u32(burst.first_serial + offset))
    }

    download.deliver_reply(download.replies.size - 1)
  }

  expect download.device.blocks_stored == missing - 1
}

test "a unit that's listed is served just as if there were no fallback" (
  truth: Behavior,
  others: List<Behavior>,
  seed: u32,
) {
  listed = others.first_items(3) + [truth]
  var out = random.new(seed), back = random.new(seed + u64(1))
  plain = run(truth, 270, _ => out.below(5) == 0, () => back.below(5) == 0, :unlisted(listed))

  out = random.new(seed)
  back = random.new(seed + u64(1))
  ended =
    run_with_fallback(truth, 270, listed, widest, _ => out.below(5) == 0, () => back.below(5) == 0)
  expect ended.outcome == plain.outcome and ended.device == plain.device
  expect ended.transfer.basis is :provisional(_)
  expect Transfer { ..ended.transfer, basis: :settled } == plain.transfer
}

test "a unit whose interval isn't listed falls back, and is identified as usual" (truth: BuiltIn) {
  listed = Behavior { ..typical, buffer: each(1, 8), ack_interval: truth.ack_interval % 8 + 1 }
  ended = run_with_fallback(truth, 100, [listed], built_in)
  expect ended.transfer.basis is :fallen_back and ended.outcome == :complete
  expect ended.transfer.known.behaviors() == run(truth, 100).transfer.known.behaviors()
}

test "after a fallback, no block is misplaced, and no spoiled image is called complete" (
  truth: Behavior,
  listed: Behavior,
  others: List<Behavior>,
  seed: u32,
) {
  set_time_limit(120s)

  // With the unit's own interval, the line may last until the rollover or beyond.
  twins = ([listed] + others).map(other => Behavior { ..other, ack_interval: truth.ack_interval })
  loss = each(0, 3, 20)
  var out = random.new(seed), back = random.new(seed + u64(1))
  _ = run_with_fallback(
    truth,
    256 + seed % 16,
    twins[..1],
    twins[1..] + [truth],
    _ => out.below(100) < loss,
    () => back.below(100) < loss,
  )
}

test "a unit that has stored a block in the wrong place is stopped, and not called complete" {
  truth = Behavior { ..typical, ack_interval: 4, acks_discards: false, rollover: :one }
  ended = run_with_fallback(truth, 300, [Behavior { ..truth, buffer: 6, rollover: :zero }], [truth])
  :spoiled(victim) = ended.outcome else panic("it should be spoiled")
  expect victim.behavior == truth and ended.transfer.stored == ended.device.blocks_stored
}

test "a unit that has stored as many blocks as the image has isn't complete if one is misplaced" {
  listed = Behavior { ..typical, acks_discards: false, rollover: :one }
  truth = Behavior { ..listed, buffer: 6, rollover: :zero }

  // It holds the rollover probe as block 257.
  ended =
    run_with_fallback(truth, each(256, 257), [listed, Behavior { ..truth, buffer: 4 }], [truth])
  expect ended.outcome is :spoiled(_) and ended.device.blocks_stored == 257
}

test "a misplaced block that waits in the buffer isn't brought into the flash" {
  ended = run_with_fallback(typical, 300, [Behavior { ..typical, rollover: :one }], [typical])
  expect ended.outcome is :spoiled(_) and ended.device.blocks_stored == 255
}

test "a unit that only discarded a block at the rollover goes on" {
  truth = Behavior { ..typical, rollover: :one }
  ended = run_with_fallback(truth, 300, [typical], [truth])
  expect ended.transfer.basis is :fallen_back and ended.outcome == :complete
}

test "blocks that are on their way at a fallback are accounted for before it goes on" {
  listed = Behavior { ..typical, buffer: 6 }
  truth = Behavior { ..listed, rollover: :one }
  block_count = each(257, 258)
  var download = world_of(truth, block_count, :listed([listed]))

  // The reply to block 256 crosses the line out, and the rest were sent with it.
  while download.step() is :send(burst) {
    for offset, frame in burst.frames {
      if frame is :block(block) and block.position > 256 { break }
      download.deliver_frame(u32(burst.first_serial + offset))
      download.deliver_reply(download.replies.size - 1)
    }
  }

  download.fall_back([listed, truth])
  :send(poll) = download.step() else panic("it should poll")
  expect poll.frames == [:poll]

  is_lost = each(true, false)
  if not is_lost {
    download.deliver_frame(u32(poll.first_serial - 1 - (block_count - 256)))
  }

  download.deliver_frame(u32(poll.first_serial))
  download.deliver_reply(download.replies.size - 1)

  // The reply shows whether block 257 was taken for 256, but not whether 258 waits as 257.
  step = download.step()
  expect if is_lost and block_count == 257 { step is :send(_) } else { step is :stop(:spoiled(_)) }
}

test "a unit may fall back laps into a download, and is then probed afresh" {
  listed = Behavior { ..typical, buffer: 2, acks_discards: false }
  truth = Behavior { ..listed, buffer: 1, acks_discards: true }
  var is_lost = false
  ended = run_with_fallback(truth, 700, [listed], built_in, frame => {
    if is_lost or frame is not :block(Block { position: 601, .. }) { return false }
    is_lost = true
    true
  })

  expect ended.outcome == :complete and ended.transfer.known.behaviors() == Set.of([truth])
}

test "no behavior is suspected if every block was numbered its way" (
  truth: Behavior,
  twin: Behavior,
  seed: u32,
) {
  set_time_limit(120s)
  listed = [Behavior { ..twin, ack_interval: truth.ack_interval }, truth][..each(1, 2)]
  var download = world_of(truth, 250 + seed % 300, :listed(listed))
  var luck = random.new(seed)
  while download.step() is :send(burst) {
    for offset in 0..burst.frames.size {
      if luck.below(10) > 0 { download.deliver_frame(u32(burst.first_serial + offset)) }
    }

    if download.replies.size > 0 { download.deliver_reply(download.replies.size - 1) }
  }

  twins = widest.filter(other => other.ack_interval == truth.ack_interval)
  suspects = download.suspects(twins)
  expect suspects.all(suspect => download.server.has_misnumbered(suspect.rollover))
  if download.unit().is_spoiled { expect suspects.has(truth) }
}
