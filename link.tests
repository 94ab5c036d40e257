// Runs a Sender, a Finder or a table's destination over a link that has a speed and a queue, which
// a Route doesn't. It polls exactly at each deadline, and after each acknowledgment.

import random

import ./core/wire
import ./pathsize { Finder, Options, Probe, Receiver, Sender, Status, Table, TableOptions, Timing }
import ./ranges { PathSize, RoundTripTenths }

const start = MonotonicTime.distant_past() + 1h

// A link sends one packet at a time, in order. One that's too large crosses it, and then vanishes.
data Link {
  carries: Int,
  // In bytes a second. Without one, a packet takes no time.
  speed: Int? = none,
  // How long after a packet has been sent its acknowledgment comes.
  latency: Duration,
  // How many packets it holds, counting the one that it's sending. It drops any more.
  holds: Int? = none,
  // The limit that it names to a Sender, one latency after a packet that's too large.
  complains_of: Int? = none,
}

type Kind = sender | finder | table
type Client = sender(Sender) | finder(Finder) | table(Table<Int>)
type Message = packet(List<u8>) | probe(Probe) | complaint(List<u8>, Int)

data SentProbe { time: MonotonicTime, size: Int }
data State { since: MonotonicTime, size: Int, status: Status }

type Rig {
  link: Link,
  client: Client,
  timing: Timing,
  receiver: Receiver = Receiver.new(1),
  now: MonotonicTime = start,
  // When each packet that the link holds will have been sent.
  departures: Deque<MonotonicTime> = Deque(),
  // What has got through, and when it's acknowledged.
  delivered: Deque<(MonotonicTime, Message)> = Deque(),
  written: List<u8> = [],
  output: List<u8> = [],
  // When `output` last grew.
  last_output: MonotonicTime = start,
  probes: List<SentProbe> = [],
  // Each change of the client's size or status.
  history: List<State> = [],
}

fn Rig.new(link: Link, kind: Kind, timing: Timing = Timing {}, remembered: Int? = none) -> Rig {
  client: Client = match kind {
    :sender => :sender(Sender.new(1, Options { timing }))
    :finder => :finder(Finder.new(remembered: remembered))
    :table => {
      var peers = Table<Int>.new(TableOptions { capacity: 1, timing })
      _ = peers.use(0, start, none, remembered)
      :table(peers)
    }
  }

  Rig { link, client, timing }
}

fn Rig.state(self) -> State {
  (size, status) = match @client {
    :sender(sender) => (sender.size(), sender.status())
    :finder(finder) => (finder.size(), finder.status())
    :table(peers) => (peers.size(0) else panic("absent"), peers.status(0) else panic("absent"))
  }

  State { since: @now, size, status }
}

fn Rig.is_settled_at(self, size: Int) -> Bool {
  @state() == State { since: @now, size, status: :settled }
}

fn Rig.note_state(edit self) {
  state = @state()
  if @history.last() is some(last) and state == State { ..last, since: @now } { return }
  @history.push(state)
}

fn Rig.deadline(self) -> MonotonicTime {
  match @client {
    :sender(sender) => sender.deadline()
    :finder(finder) => finder.deadline()
    :table(peers) => peers.deadline()
  }
}

fn Rig.poll(edit self) -> Message? {
  match edit @client {
    :sender(sender) => {
      var packet = List<u8>()
      if sender.poll(@now, edit packet) { :packet(packet) } else { none }
    }
    :finder(finder) => :probe(try finder.poll(@now, @timing))
    :table(peers) => :probe((try peers.poll(@now)).1)
  }
}

fn Rig.transmit(edit self, take message: Message) {
  (size, is_probe) = match message {
    :packet(packet) => (packet.size, wire.decode(packet)?.kind == :probe)
    :probe(probe) => (Int(probe.size), true)
    :complaint(_, _) => panic("a client doesn't complain")
  }

  if is_probe { @probes.push(SentProbe { time: @now, size }) }
  while @departures.first() is some(time) and time <= @now { @departures.pop_front() }
  if @departures.size == @link.holds { return }
  crossing = if @link.speed is some(speed) { 1s * size / speed } else { 0s }
  departure = (@departures.last() else @now) + crossing
  @departures.push_back(departure)
  if size <= @link.carries {
    @delivered.push_back((departure + @link.latency, message))
  } else if @link.complains_of is some(limit) and message is :packet(packet) {
    @delivered.push_back((departure + @link.latency, :complaint(packet, limit)))
  }
}

fn Rig.acknowledge(edit self, message: Message) {
  match edit @client {
    :sender(sender) => if message is :packet(packet) {
      before = @output.size
      if @receiver.receive(packet, edit @output) is some(reply) { sender.receive(reply, @now) }
      if @output.size > before { @last_output = @now }
    } else if message is :complaint(quote, limit) {
      _ = sender.receive_complaint(quote, limit)
    }
    :finder(finder) => if message is :probe(probe) {
      _ = finder.probe_arrived(probe, @now, @timing)
    }
    :table(peers) => if message is :probe(probe) { _ = peers.probe_arrived(0, probe, @now) }
  }
}

fn Rig.run(edit self, span: Duration) {
  end = @now + span
  loop {
    @note_state()
    if @poll() is some(message) {
      @transmit(message)
      continue
    }

    @note_state()
    expect @deadline() > @now
    @now = min(min(@deadline(), end), @delivered.first()?.0 else end)
    if @now == end { return }
    if @now < @deadline() and @delivered.pop_front() is some((_, message)) { @acknowledge(message) }
  }
}

// Whether the size has never fallen, and has never been called settled unless it was right.
fn Rig.was_never_wrong(self) -> Bool {
  @history.map(state => state.size).is_sorted() and @history.all(state => {
    state.status is :searching or (state.status is :settled and state.size == @link.carries)
  })
}

fn Rig.write(edit self, size: Int) {
  var rng = random.new(@written.size)
  bytes = rng.bytes(size)
  if edit @client is :sender(sender) { sender.write(bytes) }
  @written.extend(bytes)
}

type Write { size: u16, pause: u8 }
type Writes = List<Write> where it.size <= 8

// Makes each write, and then runs for its pause, which is in this `unit`.
fn Rig.write_all(edit self, writes: Writes, unit: Duration) {
  for write in writes {
    @write(write.size / 4)
    @run(unit * Int(write.pause))
  }
}

type SharePercent = Int where 1 <= it <= 100

type Speed = Int where 300 <= it <= 3000

// Returns a link on which the ceiling has this round trip, and spends this share of it being sent.
fn link_of(carries: Int, round_trip: Duration, percent: SharePercent) -> Link {
  crossing = round_trip * percent / 100
  speed = (1472 * 1_000_000).ceil_div(crossing.micros())
  Link { carries, speed, latency: round_trip - crossing }
}

// ## Finding the size

test "a fast path with no queue takes one probe at the ceiling, and 16 below it" {
  (carries, probes) = each((1472, 1), (1392, 16), (1252, 16))
  var rig = Rig.new(Link { carries, latency: 40ms }, each(Kind.all))
  rig.run(5m)
  expect rig.is_settled_at(carries) and rig.probes.size == probes
}

test "a slow link settles at what it carries, and stays there" {
  (link, timeout) = each(
    (Link { carries: 1472, speed: 600, latency: 40ms }, 1s),
    (Link { carries: 1400, speed: 1400, latency: 20ms }, 1s),
    (Link { carries: 1200, speed: 1200, latency: 20ms }, 1s),
    (Link { carries: 1454, speed: 14_400, latency: 2ms }, 100ms),
  )

  var rig = Rig.new(link, each(Kind.all), Timing { timeout })
  rig.run(5m)
  expect rig.is_settled_at(link.carries)
  rig.run(55m)
  expect rig.was_never_wrong()
}

test "a remembered size is reached on a slow link, and stays" {
  link = Link { carries: 1472, speed: 600, latency: 40ms }
  var rig = Rig.new(link, each(Kind.finder, Kind.table), remembered: 1472)
  rig.run(5m)
  expect rig.is_settled_at(1472)
  rig.run(55m)
  expect rig.was_never_wrong()
}

test "any steady link within the limit settles at what it carries, and is never wrong" (
  carries: PathSize,
  tenths: RoundTripTenths,
  percent: SharePercent,
  kind: Kind,
  remembered: PathSize?,
) {
  timeout = each(100ms, 1s)
  round_trip = timeout * tenths / 10
  link = link_of(carries, round_trip, percent)
  var rig = Rig.new(link, kind, Timing { timeout }, remembered.map(size => max(size, carries)))
  rig.run(timeout * 100 + round_trip * 60)
  expect rig.history.any(state => state.status is :settled)
  rig.run(2h)
  expect rig.was_never_wrong()
}

// A Sender's data may hold up its probes for any time at all, even past the limit.
test "whatever is written, a steady link that loses nothing never has a wrong size" (
  carries: PathSize,
  tenths: RoundTripTenths,
  percent: SharePercent,
  writes: Writes,
) {
  timing = Timing { search_interval: each(20s, 10m) }
  var rig = Rig.new(link_of(carries, tenths * 100ms, percent), :sender, timing)
  rig.write_all(writes, 1s)
  rig.run(20m)
  expect rig.was_never_wrong()
}

// Each message is acknowledged far sooner than a large probe could be.
test "small messages don't keep a slow link from settling at what it carries" (
  carries: PathSize,
  speed: Speed,
) {
  var rig = Rig.new(Link { carries, speed, latency: 20ms }, :sender)
  pause = 1s * 200 / speed
  while rig.now < start + 15m {
    rig.write(10)
    rig.run(pause)
  }

  expect rig.was_never_wrong() and rig.history.any(state => state.status is :settled)
}

// ## Periodic searches

test "a periodic search of an unchanged path takes seven probes, and leaves the size alone" {
  var rig = Rig.new(Link { carries: 1392, latency: 40ms }, :sender)
  rig.run(5m)
  expect rig.is_settled_at(1392) and rig.probes.take().size == 16
  rig.history.clear()
  rig.run(609s - 5m)
  expect rig.state().status == :searching
  rig.run(15m - 609s)
  expect rig.is_settled_at(1392) and rig.history.all(state => state.size == 1392)
  expect rig.probes.map(probe => probe.size) == [1393, 1392, 1393, 32, 1393, 32, 1393]
  expect rig.probes[0].time == start + 608_320ms
}

test "if complaints understate the limit, the size gains a byte in each periodic search" {
  var rig = Rig.new(Link { carries: 1400, latency: 40ms, complains_of: 1280 }, :sender)
  for (elapsed, size) in [(1m, 1280), (15m, 1281), (59m, 1285)] {
    rig.run(start + elapsed - rig.now)
    expect rig.is_settled_at(size)
  }
}

// Returns how long each search rested before the next probe, or has rested so far.
fn Rig.rests(self) -> List<Duration> {
  ends = @history.filter(state => state.status is :settled).map(state => state.since)
  ends.map(end => (@probes.first_where(probe => probe.time >= end)?.time else @now) - end)
}

test "a search settles and rests, though the interval is no longer than the wait" {
  (carries, latency, timing, settles_in) = each(
    (1400, 30s, Timing { search_interval: 1m }, 30m),
    (1400, 40ms, Timing { timeout: 15s, search_interval: 15s }, 5m),
    (1472, 30s, Timing { search_interval: 15s }, 10m),
  )

  var rig = Rig.new(Link { carries, latency }, each(Kind.all), timing)
  rig.run(settles_in)
  expect rig.history.any(state => state.status is :settled) and rig.was_never_wrong()
  rig.run(timing.search_interval)
  expect rig.rests()[0] >= timing.search_interval
}

type IntervalTenths = Int where 1 <= it <= 1000

test "whatever the interval and the link, each search ends, and then rests for just that long" (
  carries: PathSize,
  tenths: RoundTripTenths,
  percent: SharePercent,
  interval: IntervalTenths,
  kind: Kind,
  remembered: PathSize?,
) {
  timing = Timing { search_interval: interval * 100ms }
  link = link_of(if each(true, false) { carries } else { 1472 }, tenths * 100ms, percent)
  var rig = Rig.new(link, kind, timing, remembered)
  rig.run(10m + tenths * 10s)
  rests = rig.rests()
  expect rests.size >= 3 and rests[..rests.size - 1].all(rest => rest == timing.search_interval)
}

// ## A shrink behind a queue

// Returns a Sender that has settled at 1472 on this link, which then carries what it says.
fn shrunken(link: Link) -> Rig {
  var rig = Rig.new(Link { ..link, carries: 1472 }, :sender)
  rig.run(1m)
  expect rig.is_settled_at(1472)
  rig.link = link
  rig
}

test "behind a short queue, a shrink doesn't stall the stream" {
  (link, arrives_in) = each(
    (Link { carries: 1300, speed: 125_000, latency: 5ms, holds: 32 }, 1m),
    (Link { carries: 1300, speed: 125_000, latency: 5ms, holds: 8 }, 1m),
    (Link { carries: 1300, speed: 125_000, latency: 5ms, holds: 64 }, 10s),
    (Link { carries: 1300, speed: 32_000, latency: 40ms, holds: 16 }, 2m),
  )

  var rig = shrunken(link)
  rig.write(100_000)
  rig.run(arrives_in)
  expect rig.output == rig.written
  rig.run(4m - arrives_in)
  expect rig.is_settled_at(1300)
}

type Holds = Int where 1 <= it <= 64
type Doublings = Int where 0 <= it <= 8
type Latency = Int where 1 <= it <= 200

// Each write is resent at its own times, and some may be on their way when the path shrinks.
test "however its own data fills a short queue, a sender notices a shrink" (
  carries: PathSize,
  holds: Holds,
  doublings: Doublings,
  latency_ms: Latency,
  before: Writes,
  after: Writes,
) {
  set_time_limit(120s)
  speed = 4000 << doublings
  var rig = shrunken(Link { carries: 1472, speed, latency: latency_ms * 1ms, holds })
  rig.write_all(before, 1ms)
  rig.link.carries = carries
  rig.write_all(after, 1ms)
  rig.write(3000)  // Only full packets can show that the path has shrunk.

  time_to_drain = 1s * holds * 1472 / speed
  rig.run(5m + time_to_drain * 40)
  expect rig.output == rig.written and rig.state().size <= carries
  rig.run(11m + time_to_drain * 40)
  expect rig.history.last_where(state => state.status is :settled)?.size == carries
}

test "checks don't take the only place in a queue from the data" {
  var rig = shrunken(Link { carries: each(1300, 1472), speed: 125_000, latency: 5ms, holds: 1 })
  rig.write(each(60_000, 100_000))
  rig.run(3m)
  expect rig.output == rig.written
}

type LinkSeconds = Int where 1 <= it <= 20

// What's written takes the link so many seconds to send, and is resent in every one of them.
test "however its own data piles up in a long queue, a sender notices a shrink" (
  speed: Speed,
  seconds: LinkSeconds,
) {
  set_time_limit(120s)
  var rig = shrunken(Link { carries: 1300, speed, latency: 20ms })
  rig.write(1449 + speed * seconds)
  rig.run(2h)
  expect rig.output == rig.written and rig.state().size == 1300
}

// A Sender times its first witness in ticks of 16 bits, which wrap around 65,536 s after the
// clock's earliest time.
test "a shrink behind a long queue takes the same time, wherever the clock starts" {
  var times = Set<Int>()
  for began in [0s, 65_359s, 65_446s, 65_473s, 65_476s] {
    var rig = Rig.new(Link { carries: 1472, speed: 300, latency: 20ms }, :sender)
    rig.now = MonotonicTime.distant_past() + began
    rig.run(1m)
    expect rig.is_settled_at(1472)
    rig.link.carries = 1300
    rig.write(2949)
    written_at = rig.now
    rig.run(1h)
    expect rig.output == rig.written and rig.state().size == 1300
    took = rig.last_output - written_at
    expect 483s <= took <= 485s
    times.add(took.micros())
  }

  expect times.size == 1
}

// ## A blocked path

// Returns a Sender that has found its path to be below the floor.
fn blocked() -> Rig {
  var rig = Rig.new(Link { carries: 1100, latency: 40ms }, :sender)
  rig.run(1m)
  expect rig.state().status == :blocked
  rig
}

fn Rig.write_twelve_messages(edit self) {
  for _ in 0..12 {
    @write(100)
    @run(0s)
  }
}

test "small messages cross a blocked path" {
  var rig = blocked()
  rig.write_twelve_messages()
  rig.run(1s)
  expect rig.output.size == 1200 and rig.output == rig.written
}

test "small messages that are lost on a blocked path are joined, and wait for it to recover" {
  var rig = blocked()
  rig.link.carries = 0
  rig.write_twelve_messages()
  rig.link.carries = 1100
  rig.run(1m)
  expect rig.output.is_empty() and rig.state().status == :blocked
  rig.link.carries = 1472
  rig.run(5s)
  expect rig.output == rig.written and rig.is_settled_at(1472)
}
