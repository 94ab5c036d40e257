// Measures how well the search does under loss, and how fast the package runs.

import pathsize { Finder, Receiver, Sender, SizeRange, Options, Timing }
import pathsize/route { Hop, Route }
import pathsize/simulation { Simulation }

const start = MonotonicTime.distant_past()

// Searches silent paths of every size in the range, with no data to learn the loss from.
fn measure_search(range: SizeRange, loss_percent: Int) {
  runs = 10_000
  var probes = 0, exact = 0
  for seed in 0..runs {
    limit = u16(range.floor + seed * 7919 % (Int(range.ceiling - range.floor) + 1))
    route = Route { hops: [Hop { limit, is_silent: true }], loss: F64(loss_percent) / 100.0 }
    var simulation = Simulation.new(route, seed, Options { range })
    simulation.run(9m)
    probes += simulation.probe_count()
    exact += Int(simulation.sender.size() == limit)
  }

  mean = (F64(probes) / F64(runs)).to_fixed(1)
  setting = "{range.floor} to {range.ceiling}, {loss_percent}% loss each way"
  Console.print("{setting}: {mean} probes, exact in {exact} of {runs} runs")
}

fn measure_finders(count: Int) {
  began = Clock.monotonic()
  var finders = List.filled(count, Finder.new()), probes = 0
  for second in 0..30 {
    now = start + second * 1s
    for i, edit finder in finders {
      probe = finder.poll(now) else continue
      probes += 1
      if probe.size <= 1200 + i % 273 { _ = finder.probe_arrived(probe, now, Timing {}) }
    }
  }

  settled = finders.count(finder => finder.status() is :settled)
  Console.print("{settled} finders settled, by {probes} probes, in {Clock.monotonic() - began}")
}

// Hands each packet straight to the receiver, and each reply straight back.
fn measure_stream(megabytes: Int) {
  began = Clock.monotonic()
  chunk = List.filled(1 << 16, u8(7))
  var sender = Sender.new(1), receiver = Receiver.new(1), packet = List<u8>(), output = List<u8>()
  for _ in 0..megabytes * 16 {
    sender.write(chunk)
    while sender.poll(start, edit packet) {
      if receiver.receive(packet, edit output) is some(reply) { sender.receive(reply, start) }
    }

    output.clear()
  }

  Console.print("{receiver.received >> 20} MiB sent and received in {Clock.monotonic() - began}")
}

// Queues everything at once behind a wide window, on a lossy route whose limit keeps changing.
fn measure_recutting(megabytes: Int) {
  began = Clock.monotonic()
  bytes = List.filled_by(megabytes << 20, i => u8(i % 251))
  options = Options { range: SizeRange { ceiling: 65_535 }, window: 1 << 19 }
  var simulation = Simulation.new(Route { hops: [], loss: 0.02, jitter: 10ms }, 1, options)
  simulation.sender.write(bytes)
  var changes = 0
  while simulation.sender.queued() > 0 {
    limit = u16(1200 + (64_335 >> (changes % 12)))
    simulation.route.hops = [Hop { limit, is_silent: changes % 2 == 0 }]
    simulation.run(1m)
    changes += 1
  }

  verdict = if simulation.output == bytes { "intact" } else { "DAMAGED" }
  Console.print("{megabytes} MiB {verdict} after {changes} routes, in {Clock.monotonic() - began}")
}

fn main() {
  for range in [SizeRange {}, SizeRange { ceiling: 8972 }] {
    for loss_percent in [0, 1, 5, 15, 30] { measure_search(range, loss_percent) }
  }

  measure_finders(1_000_000)
  measure_stream(4096)
  measure_recutting(1024)
}
