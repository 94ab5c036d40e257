import ./core/loss { max_misses }
import ./core/wait { max_stretch }
import ./pathsize { SizeRange, Timing }
import ./ranges { PathSize, RoundTripTenths }
import ./route { Complaints, Hop, Tunnel }

// A path that carries `capacity`, because of two nested tunnels that both treat complaints alike.
fn tunneled(capacity: Int, complaints: Complaints = :swallows) -> Route {
  tunnels: List<Tunnel> = [Tunnel { header: 60, complaints }, Tunnel { header: 50, complaints }]
  Route { hops: [Hop { limit: u16(capacity + 110), tunnels }] }
}

fn lossy(route: Route, loss: F64) -> Route {
  Route { ..route, loss, jitter: 30ms, duplication: 0.02 }
}

// A silent path that carries `capacity`.
fn slow(capacity: Int, round_trip: Duration) -> Route {
  Route { ..tunneled(capacity), delay: round_trip / 2 }
}

fn stream(size: Int) -> List<u8> {
  var rng = random.new(size)
  rng.bytes(size)
}

fn Simulation.sizes(self) -> List<Int> {
  @log.filter_map(entry => if entry.event is :size_changed(size) { size } else { none })
}

// Returns a simulation that has settled at 1472, on a path with a round trip of 40 ms.
fn at_ceiling(timeout: Duration = 1s, seed: Int = 1) -> Simulation {
  options = Options { timing: Timing { timeout } }
  var simulation = Simulation.new(tunneled(1472), seed, options)
  simulation.run(1m)
  expect simulation.sender.size() == 1472 and simulation.sender.status() == :settled
  simulation
}

// Writes `size` bytes, lets `span` pass, and returns whether just those bytes arrived.
fn Simulation.carries(edit self, size: Int, span: Duration) -> Bool {
  @sender.write(stream(size))
  @run(span)
  @output.take() == stream(size)
}

// ## Finding the size

test "the size is found through tunnels, whatever they do with complaints" {
  for complaints in Complaints.all {
    for capacity in 1200..=1472 {
      var simulation = Simulation.new(tunneled(capacity, complaints), 1)
      simulation.run(1m)
      expect simulation.sender.size() == capacity and simulation.sender.status() == :settled
      expect simulation.probe_count() <= if complaints is :adjusts { 2 } else { 22 }
    }
  }
}

test "the smallest and the largest sizes work" {
  options = Options { range: SizeRange { floor: 32, ceiling: 65_535 } }
  limit: u16 = each(32, 33, 65_534, 65_535)
  var simulation = Simulation.new(Route { hops: [Hop { limit, is_silent: true }] }, 1, options)
  simulation.run(1m)
  simulation.sender.write(stream(140_000))
  simulation.run(1s)
  expect simulation.sender.size() == limit and simulation.output == stream(140_000)
}

test "a route that grows back is found again" {
  var simulation = Simulation.new(tunneled(1300, each(Complaints.all)), 1)
  simulation.run(1m)
  simulation.route = tunneled(1450)
  simulation.run(11m)
  expect simulation.sender.size() == 1450
}

// ## Shrinks and blocked paths

test "when the route shrinks in the middle of a transfer, the sender falls back and finishes" {
  var simulation = Simulation.new(tunneled(1472), 1)
  simulation.sender.write(stream(1_000_000))
  simulation.run(200ms)
  expect simulation.sender.queued() > 0
  simulation.route = tunneled(1300, each(Complaints.all))
  simulation.run(10s)
  expect simulation.output == stream(1_000_000) and simulation.sender.queued() == 0
  simulation.run(1m)
  expect simulation.sizes()[..2] == [1472, 1200] and simulation.sender.size() == 1300
}

test "one lone packet is enough to notice that the route has shrunk" {
  var simulation = Simulation.new(tunneled(1472), 1)
  simulation.run(1s)
  simulation.route = tunneled(1250)
  simulation.sender.write(stream(1300))
  simulation.run(20s)
  expect simulation.output == stream(1300)
}

test "an idle sender notices that its route has shrunk" {
  var simulation = Simulation.new(tunneled(each(1400, 1472)), 1)
  simulation.run(1m)
  simulation.route = tunneled(1300, each(Complaints.all))
  simulation.run(11m)
  expect simulation.sender.size() == 1300
}

test "a route below the floor blocks the stream, which resumes when the route recovers" {
  var simulation = Simulation.new(tunneled(1000, each(Complaints.all)), 1)
  simulation.sender.write(stream(10_000))
  simulation.run(1m)
  expect simulation.sender.status() == :blocked and simulation.output.is_empty()
  simulation.route = tunneled(1400)
  simulation.run(1m)
  expect simulation.output == stream(10_000) and simulation.sender.size() == 1400
}

test "a route that's below the floor from the start is blocked, even with nothing to send" {
  options = Options { range: SizeRange { ceiling: each(1200, 1201, 1472) } }
  route = tunneled(each(32, 1170, 1199), each(Complaints.all))
  var simulation = Simulation.new(route, 1, options)
  simulation.run(1m)
  expect simulation.sender.status() == :blocked and simulation.sender.size() == 1200
  simulation.run(1h)
  expect simulation.sender.status() == :blocked
}

// ## Loss and outages

test "with 5% lost each way, the exact size is still found in under 25 probes on average" {
  var probes = 0
  for capacity in 1200..=1472 {
    var simulation = Simulation.new(lossy(tunneled(capacity), 0.05), capacity)
    simulation.run(5m)
    expect simulation.sender.size() == capacity
    probes += simulation.probe_count()
  }

  expect probes < 25 * 273
}

test "heavy loss on a busy path isn't mistaken for a smaller limit" {
  var simulation = Simulation.new(lossy(tunneled(1400), 0.2), each(0..5))
  simulation.sender.write(stream(2_000_000))
  simulation.run(30m)
  expect simulation.output == stream(2_000_000)
  expect simulation.sizes().is_sorted() and simulation.sender.size() == 1400
}

test "heavy loss of small messages isn't mistaken for a smaller limit" {
  var simulation = Simulation.new(tunneled(1472), each(0..3))
  simulation.run(1s)
  simulation.route.loss = 0.3
  while simulation.elapsed < 20m {
    simulation.sender.write(List.filled(100, u8(7)))
    simulation.run(10ms)
  }

  expect simulation.sizes() == [1472]
}

test "bursts of lost data don't hold up the search" {
  var simulation = Simulation.new(tunneled(1400), 1)
  pause = each(500ms, 1500ms, 2500ms)
  while simulation.elapsed < 2m {
    simulation.route.loss = 1.0
    simulation.sender.write(stream(20_000))
    simulation.run(1ms)
    simulation.route.loss = 0.0
    simulation.run(pause)
  }

  simulation.log.clear()
  expect simulation.sender.size() == 1400
  simulation.run(1m)
  expect not simulation.log.any(entry => entry.event is :probe_sent(_, :vanishes))
}

test "an outage in the middle of a transfer doesn't lower the size" {
  var simulation = Simulation.new(tunneled(1472), 1)
  simulation.sender.write(stream(500_000))
  simulation.run(100ms)
  simulation.route.loss = 1.0
  simulation.run(each(3s, 10s, 5m))
  simulation.route.loss = 0.0
  simulation.run(2m)
  expect simulation.sizes() == [1472] and simulation.output == stream(500_000)
}

test "an outage doesn't leave a fast path with a long wait" {
  var simulation = at_ceiling()
  simulation.route.loss = 1.0
  simulation.sender.write(stream(100_000))
  simulation.run(100s)
  simulation.route.loss = 0.0
  simulation.run(10s)
  expect simulation.output.take() == stream(100_000)
  simulation.route = tunneled(1300)
  expect simulation.carries(100_000, 10s)
}

type Capacity = Int where 1150 <= it <= 1500
type Percent = Int where 0 <= it <= 100
type Step = write(u16) | wait(u16) | reroute(Capacity, Complaints) | set_loss(Percent)
type Steps = List<Step> where it.size <= 16

test "whatever the path does, the stream arrives intact and the size is found" (
  steps: Steps,
  seed: Int,
) {
  var simulation = Simulation.new(lossy(tunneled(1472), 0.0), seed)
  var rng = random.new(seed), written = List<u8>()
  for step in steps {
    match step {
      :write(size) => {
        bytes = rng.bytes(size)
        simulation.sender.write(bytes)
        written.extend(bytes)
      }
      :wait(ms) => simulation.run(Int(ms) * 1ms)
      :reroute(capacity, complaints) => simulation.route.hops = tunneled(capacity, complaints).hops
      :set_loss(percent) => simulation.route.loss = F64(percent) / 100.0
    }

    expect written.starts_with(simulation.output)
  }

  // Only full packets can show that the path has shrunk, so some are sent last.
  simulation.route = lossy(tunneled(1350), 0.0)
  simulation.run(1m)
  simulation.sender.write(stream(5000))
  simulation.run(15m)
  expect simulation.output == written + stream(5000) and simulation.sender.queued() == 0
  expect simulation.sender.size() == 1350

  // Each rise came straight after the acknowledgment of that size.
  var size = 1200
  for at, entry in simulation.log {
    :size_changed(new_size) = entry.event else continue
    if new_size > size {
      expect simulation.log[at - 1].event == :probe_acknowledged(new_size)
    }

    size = new_size
  }
}

// ## Slow routes

test "a route that's both smaller and slower than the timeout doesn't stall the stream" {
  (timeout, round_trip, arrives_in, is_found_in) =
    each((1s, 1200ms, 1m, 3m), (1s, 20s, 20m, 1h), (100ms, 150ms, 10s, 30s))

  var simulation = at_ceiling(timeout)
  simulation.route = slow(1300, round_trip)
  expect simulation.carries(100_000, arrives_in)
  simulation.run(is_found_in - arrives_in)
  expect simulation.sender.size() == 1300
}

test "the size of a new path that's slower than the timeout is found" {
  var simulation = Simulation.new(slow(1400, 1200ms), 1)
  simulation.run(3m)
  expect simulation.sender.size() == 1400 and simulation.sender.status() == :settled
  expect simulation.probe_count() <= 40
}

// The length of a phase is in timeouts.
type Phase {
  capacity: Capacity,
  round_trip: RoundTripTenths,
  loss: Percent,
  writes: u16,
  length: u8,
}

type Phases = List<Phase> where it.size <= 3

// Goes through the phases, and returns what was written.
fn Simulation.endure(edit self, phases: Phases, timeout: Duration) -> List<u8> {
  var written = List<u8>()
  for phase in phases {
    @route = slow(phase.capacity, timeout * phase.round_trip / 10)
    @route.loss = F64(phase.loss) / 100.0
    @sender.write(stream(phase.writes))
    written.extend(stream(phase.writes))
    @run(timeout * Int(phase.length))
  }

  written
}

// After loss, it can take `max_misses` lost packets to bring a check. If none of them fits, nothing
// is timed, so each takes as long as it would have on the slowest route so far.
fn time_to_doubt(phases: Phases, timeout: Duration) -> Duration {
  if phases.all(phase => phase.loss == 0) { return 0s }
  slowest = phases.map(phase => phase.round_trip).max() else 0
  timeout * min(2 * slowest / 10, max_stretch) * max_misses
}

test "whatever came before, data moves and the size is found at a pace that suits the round trip" (
  phases: Phases,
  capacity: PathSize,
  tenths: RoundTripTenths,
  seed: Int,
) {
  timeout = [100ms, 1s, 3s][seed.floor_mod(3)]
  var simulation = at_ceiling(timeout, seed)
  written = simulation.endure(phases, timeout)

  round_trip = timeout * tenths / 10
  simulation.route = slow(capacity, round_trip)
  simulation.sender.write(stream(5000))

  // An outage's pause and the waits from earlier routes have to run out. Then, after heavy loss, it
  // takes up to 32 misses to rule a size out, each with a wait and a witness.
  span = timeout * 300 + round_trip * 150
  simulation.run(span + time_to_doubt(phases, timeout))
  expect simulation.output == written + stream(5000)
  simulation.run(10m + span)
  expect simulation.sender.size() == capacity
}

test "data isn't sent twice on a path that's slower than the timeout" {
  var simulation = Simulation.new(slow(1400, 1200ms), 1)
  simulation.run(3m)
  expect simulation.carries(200_000, 1m)
  expect simulation.data_count == 146
}

type MessageSize = u16 where it > 0

test "once a message has crossed a route, whatever its round trip, the next is sent only once" (
  phases: Phases,
  tenths: RoundTripTenths,
  sizes: (MessageSize, MessageSize),
  seed: Int,
) {
  var simulation = at_ceiling(1s, seed)
  _ = simulation.endure(phases, 1s)
  simulation.route = slow(1472, tenths * 100ms)
  simulation.run(5m)
  simulation.output.clear()
  expect simulation.carries(sizes.0, 3m)

  expected =
    simulation.data_count + Int(sizes.1).ceil_div(simulation.sender.size() - wire.header_size)
  expect simulation.carries(sizes.1, 3m) and simulation.data_count == expected
}

test "once a slow path is fast again, data gets past a shrink within ten seconds" {
  var simulation = Simulation.new(slow(1472, 20s), 1)
  simulation.run(1h)
  expect simulation.sender.size() == 1472 and simulation.sender.wait() == 40s
  simulation.route = tunneled(1472)
  expect simulation.carries(2_000_000, 1m)
  simulation.route = tunneled(1300)
  expect simulation.carries(100_000, 10s)
}

type FastTenths = Int where 1 <= it <= 5

test "whatever came before, a fast path's wait comes back to the timeout, and loss leaves it there" (
  phases: Phases,
  tenths: FastTenths,
  later: Phases,
  seed: Int,
) {
  var simulation = at_ceiling(1s, seed)
  _ = simulation.endure(phases, 1s)
  simulation.route = slow(1472, tenths * 100ms)
  simulation.run(5m)
  simulation.sender.write(stream(20_000))
  simulation.run(1m)
  expect simulation.sender.wait() == 1s

  for phase in later {
    _ = simulation.endure([Phase { ..phase, round_trip: tenths }], 1s)
    expect simulation.sender.wait() == 1s
  }
}

test "a spell on a slow route isn't taken for loss, which would hold up the next fallback" {
  var simulation = at_ceiling()
  simulation.route = slow(1472, 18100ms)
  expect simulation.carries(1, 46s)
  simulation.route = slow(1200, 1200ms)
  expect simulation.carries(5000, 480s)
}

// Shrinks the route, and returns how many probes are swallowed before the size falls.
fn Simulation.misses_before_fallback(edit self) -> Int? {
  @route = tunneled(1300)
  @log.clear()
  expect @carries(100_000, 5m)
  fall = try @log.find_where(entry => entry.event is :size_changed(_))
  @log[..fall].count(entry => entry.event is :probe_sent(_, :vanishes))
}

// Late packets aren't counted as arrivals, so the fair comparison is with a route that carried
// none. One late probe does count as lost, which can cost one more.
test "a route that was slow but lost nothing seems hardly more lossy than an unused one" (
  tenths: RoundTripTenths,
  size: MessageSize,
) {
  var unused = at_ceiling(), slowed = at_ceiling()
  slowed.route = slow(1472, tenths * 100ms)
  expect slowed.carries(size, 5m)
  expect try slowed.misses_before_fallback() <= 1 + try unused.misses_before_fallback()
}

// ## Stray acknowledgments

// Gives the sender an acknowledgment of our own, under the token that a seed of 1 leads to.
fn Simulation.inject(edit self, kind: wire.Kind, size: u16, number: u32) {
  var rng = random.new(1)
  @sender.receive(wire.Header { kind, size, number, token: rng.next() }.encode(), @now())
}

test "an injected acknowledgment of the awaited probe is believed" {
  var simulation = Simulation.new(tunneled(1300), 1)
  simulation.run(1ms)
  simulation.inject(:probe_ack, 1472, 1)
  expect simulation.sender.size() == 1472
}

test "copies of an old acknowledgment don't undo a fallback" {
  var simulation = at_ceiling()
  simulation.route = tunneled(1300)
  expect simulation.carries(100_000, 30s)
  expect simulation.sender.size() == 1300 and simulation.sender.status() == :settled
  for _ in 0..20 {
    simulation.inject(:probe_ack, 1472, 1)
    expect simulation.sender.size() == 1300 and simulation.sender.wait() == 1s
  }

  simulation.run(1m)
  expect simulation.sender.size() == 1300
}

// Returns the packets that the sender would send if it were polled now.
fn Simulation.ready(self) -> List<List<u8>> {
  var sender = copy @sender, packets = List<List<u8>>(), packet = List<u8>()
  while sender.poll(@now(), edit packet) { packets.push(packet) }
  packets
}

test "acknowledgments of packets that were never sent don't change what's sent, or when" {
  var plain = at_ceiling(), fooled = at_ceiling()
  fooled.inject(:probe_ack, 1472, 999_999)
  fooled.inject(:payload_ack, 1472, 999_999)
  plain.route = tunneled(1300)
  fooled.route = tunneled(1300)
  plain.sender.write(stream(100_000))
  fooled.sender.write(stream(100_000))
  while plain.elapsed < 2m {
    expect fooled.ready() == plain.ready() and fooled.data_count == plain.data_count
    plain.run(20ms)
    fooled.run(20ms)
  }

  expect fooled.log == plain.log and fooled.output == stream(100_000)
}

// ## Large windows

fn jittery(window: Size) -> Simulation {
  var simulation =
    Simulation.new(Route { hops: [Hop { limit: 1472 }], jitter: 1ms }, 1, Options { window })
  simulation.run(1m)
  simulation
}

test "a large window doesn't slow a transfer whose packets overtake each other" {
  set_time_limit(120s)
  var simulation = jittery(each(1, 2, 4, 16) << 20)
  expect simulation.carries(10_000_000, 30s) and simulation.data_count <= 70_000
}

test "a window that the receiver has room for sends each packet once" {
  set_time_limit(120s)
  (window, span) = each((64 << 10, 7s), (512 << 10, 1s))
  var simulation = jittery(window)
  expect simulation.carries(10_000_000, span) and simulation.data_count == 6902
}
