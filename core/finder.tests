// A finder and its clock, on a path that answers at once.
type Rig { finder: Finder = Finder.new(), now: MonotonicTime = MonotonicTime.distant_past() }

// Runs for `span` on a path that carries `path_size`, and returns the sizes that were probed.
fn Rig.run(edit self, span: Duration, path_size: Int) -> List<Int> {
  end = @now + span
  var probed = List<Int>()
  while @finder.deadline() < end {
    @now = max(@now, @finder.deadline())
    probe = @finder.poll(@now) else continue
    probed.push(probe.size)
    if probe.size <= path_size { expect @finder.probe_arrived(probe) }
  }

  @now = end
  probed
}

test "a lost size is repeated only after something smaller has got through" {
  var rig = Rig {}
  probed = rig.run(1m, 1400)
  expect probed[..9] == [1472, 1336, 1404, 1370, 1387, 1395, 1399, 1401, 1400]
  expect probed[9..] == [1401, 32, 1401, 32, 1401, 32, 1401]
  expect rig.finder.size() == 1400 and rig.finder.status() == :settled
}

test "one probe is out at a time, until its timeout" {
  var finder = Finder.new()
  start = Clock.monotonic()
  timing = Timing { timeout: 200ms }
  expect finder.poll(start, timing) == Probe { number: 1, size: 1472 }
  expect finder.deadline() == start + 200ms and finder.status() == :searching
  expect finder.poll(start + 199ms, timing) is none
  expect finder.poll(start + 200ms, timing) == Probe { number: 2, size: 1336 }
}

test "an acknowledgment counts only once, and only for the awaited number and size" {
  var finder = Finder.new()
  probe = try finder.poll(Clock.monotonic())
  expect not finder.probe_arrived(Probe { ..probe, number: 2 })
  expect not finder.probe_arrived(Probe { ..probe, size: 1471 })
  expect finder.size() == 1200
  expect finder.probe_arrived(probe) and finder.size() == 1472
  expect not finder.probe_arrived(probe)
}

test "a path that has grown is found after the search interval, and not before" {
  var rig = Rig {}
  _ = rig.run(1m, 1300)
  expect rig.run(9m, 1472) == []
  expect rig.run(1m, 1472) == [1301, 1472]
  expect rig.run(24h, 1472) == []
}

test "a dead path is probed about once a minute, and searched when it comes back" {
  var rig = Rig {}
  _ = rig.run(10m, 0)
  expect rig.run(65m, 0) == List.filled(60, 32)
  _ = rig.run(3m, 1400)
  expect rig.finder.size() == 1400
}

test "probe numbers wrap around" {
  var rig = Rig { finder: Finder { ..Finder.new(), last_number: u32.max_value() - 3 } }
  _ = rig.run(1m, 1400)
  expect rig.finder.size() == 1400
}
