import ./route { Complaints, Hop, Tunnel }

// A path that carries `capacity`, because of two nested tunnels that both treat complaints alike.
fn tunneled(capacity: Int, complaints: Complaints = :swallows) -> Route {
  tunnels: List<Tunnel> = [Tunnel { header: 60, complaints }, Tunnel { header: 50, complaints }]
  Route { hops: [Hop { limit: u16(capacity + 110), tunnels }] }
}

fn stream(size: Int) -> List<u8> {
  var rng = random.new(size)
  rng.bytes(size)
}

fn Simulation.sizes(self) -> List<Int> {
  @log.filter_map(entry => if entry.event is :size_changed(size) { size } else { none })
}

test "the size is found through tunnels, whatever they do with complaints" {
  for complaints in Complaints.all {
    for capacity in 1200..=1472 {
      var simulation = Simulation.new(tunneled(capacity, complaints), 1)
      simulation.run(1m)
      expect simulation.sender.size() == capacity and simulation.sender.status() == :settled
      expect simulation.probe_count() <= if complaints is :adjusts { 2 } else { 22 }
    }
  }
}

test "when the route shrinks in the middle of a transfer, the sender falls back and finishes" {
  var simulation = Simulation.new(tunneled(1472), 1)
  simulation.sender.write(stream(1_000_000))
  simulation.run(200ms)
  expect simulation.sender.queued() > 0
  simulation.route = tunneled(1300, each(Complaints.all))
  simulation.run(10s)
  expect simulation.output == stream(1_000_000) and simulation.sender.queued() == 0
  simulation.run(1m)
  expect simulation.sizes()[..2] == [1472, 1200] and simulation.sender.size() == 1300
}

test "one lone packet is enough to notice that the route has shrunk" {
  var simulation = Simulation.new(tunneled(1472), 1)
  simulation.run(1s)
  simulation.route = tunneled(1250)
  simulation.sender.write(stream(1300))
  simulation.run(20s)
  expect simulation.output == stream(1300)
}

test "a route that grows back is found again" {
  var simulation = Simulation.new(tunneled(1300, each(Complaints.all)), 1)
  simulation.run(1m)
  simulation.route = tunneled(1450)
  simulation.run(11m)
  expect simulation.sender.size() == 1450
}

test "a route below the floor blocks the stream, which resumes when the route recovers" {
  var simulation = Simulation.new(tunneled(1000, each(Complaints.all)), 1)
  simulation.sender.write(stream(10_000))
  simulation.run(1m)
  expect simulation.sender.status() == :blocked and simulation.output.is_empty()
  simulation.route = tunneled(1400)
  simulation.run(1m)
  expect simulation.output == stream(10_000) and simulation.sender.size() == 1400
}
