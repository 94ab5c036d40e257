import ./finder_rig { Rig, settled_at }
import /ranges { AnyPathSize, PathSize }

// ## Outages

// Searches a path that carries 1400 bytes, and loses the first `lost` witnesses. Returns how many
// probes it took to rule out 1401.
fn tries_after_losing_witnesses(lost: Int) -> Int {
  var rig = Rig {}, witnesses = 0, tries = 0
  while rig.finder.status() is :searching {
    probe = rig.next_probe() else continue
    tries += Int(probe.size == 1401)
    witnesses += Int(probe.size == min_size)
    is_lost = if probe.size == min_size { witnesses <= lost } else { probe.size > 1400 }
    if not is_lost { expect rig.answer(probe) }
  }

  expect rig.finder.size() == 1400
  tries
}

// Each lost witness is background loss, so a size gets more tries. After the fourth in a row it's
// an outage, which adds none. The counts are from the formula in loss.tests.
test tries_after_losing_witnesses {
  0   => 5
  1   => 6
  2   => 6
  3   => 7
  4   => 8
  5   => 8
  100 => 8
}

test "a dead path is probed about once a minute, and searched when it comes back" {
  var rig = Rig {}
  _ = rig.run(10m, 0)
  expect rig.run(65m, 0) == List.filled(60, 32)
  _ = rig.run(3m, 1400)
  expect rig.finder.size() == 1400
}

// Loses every probe until `count` witnesses have been sent, and returns the seconds between them.
fn Rig.witness_pauses(edit self, count: Int) -> List<Int> {
  var times = List<MonotonicTime>()
  while times.size < count {
    if @next_probe()?.size == min_size { times.push(@now) }
  }

  List.filled_by(count - 1, i => (times[i + 1] - times[i]).seconds())
}

test "witnesses slow down after the fourth is lost, and start afresh in the next outage" {
  var rig = Rig {}
  for _ in 0..2 {
    expect rig.witness_pauses(12) == [1, 1, 1, 1, 3, 5, 9, 17, 33, 65, 65]
    _ = rig.run(3m, 1400)
    expect rig.finder.status() == :settled
  }
}

test "an outage doesn't lower the working size, however long it lasts" {
  var rig = settled_at(1400)
  for _ in 0..60 {
    rig.lose_data(100, 1400)
    _ = rig.run(1m, 0)
    expect rig.finder.size() == 1400
  }

  expect rig.run(2m, 1400)[..2] == [32, 1400] and rig.finder.size() == 1400
}

test "an outage that data ended doesn't slow the next fallback" {
  var rig = settled_at(1472)
  rig.lose_data(3, 1472)
  _ = rig.run(5m, 0)
  rig.finder.data_arrived(1472)

  // The path shrinks, and the first witness is lost by chance.
  rig.lose_data(max_misses, 1472)
  _ = rig.run(1500ms, 0)
  _ = rig.run(30s, 1300)
  expect rig.finder.size() == 1300
}

// ## Slow paths

test "a slow path's size is found in few probes" {
  (round_trip, span) = each((1s, 3m), (1200ms, 3m), (7s, 5m), (30s, 20m), (63s, 25m))
  var rig = Rig {}
  expect rig.run(span, 1400, round_trip).size <= 40
  expect rig.finder.size() == 1400 and rig.finder.status() == :settled
}

type RoundTripSeconds = Int where 1 <= it < 64
type GapSeconds = Int where 1 <= it <= 60

// A protocol with its own timers may report that data arrived, and never have it timed.
test "a slow path's size is found, however often data is reported as arrived" (
  seconds: RoundTripSeconds,
  gap: GapSeconds,
  path_size: PathSize,
) {
  var rig = Rig {}
  round_trip = seconds * 1s
  while rig.now < MonotonicTime.distant_past() + 5m + round_trip * 60 {
    _ = rig.run(gap * 1s, path_size, round_trip)
    rig.finder.data_arrived(100)
  }

  expect rig.finder.size() == path_size
}

test "occasional data doesn't keep a slow path's size from being found" {
  var rig = Rig {}
  for _ in 0..120 {
    _ = rig.run(10s, 1400, 20s)
    rig.finder.data_arrived(1200)
  }

  expect rig.finder.size() == 1400
}

// ## Waits and late acknowledgments

test "a timeout or a search interval of zero is refused" (timing: Timing) {
  expect timing.timeout > 0s and timing.search_interval > 0s
}

test "a late acknowledgment lengthens the wait, once, and doesn't raise the size" {
  var rig = Rig {}
  first = try rig.next_probe()
  second = try rig.next_probe()
  second_sent = rig.now
  for _ in 0..2 {
    rig.now += 400ms
    expect not rig.answer(first) and rig.finder.size() == 1200
    expect rig.finder.awaited() == second and rig.finder.deadline() == second_sent + 3s
  }
}

test "an acknowledgment of a probe that was never sent changes nothing" {
  var rig = Rig {}
  for _ in 0..each(0..14) { _ = rig.next_probe() }
  before = rig.finder
  rig.now += 900ms
  for number in [0, 20, 999_999, u32.max_value()] {
    for size in [32, 1336, 1472] {
      _ = rig.answer(Probe { number: u32(number), size: u16(size) })
    }
  }

  for number in 0..20 { _ = rig.answer(Probe { number: u32(number), size: 1471 }) }
  expect rig.finder == before
}

test "an acknowledgment that a later packet has overtaken doesn't lengthen the wait" {
  var rig = settled_at(1472)
  rig.lose_data(3, 1472)
  check = try rig.next_probe()
  _ = rig.next_probe()
  rig.finder.time_packet(1472, rig.now, rig.now + 40ms, Timing {})
  rig.now += 20s
  expect not rig.answer(check) and rig.finder.wait() == 1s
}

test "witnesses that were only late aren't background loss" {
  var rig = settled_at(1472)
  rig.lose_data(3, 1472)
  expect rig.run(10m, 1300, 20s).count(size => size == 1472) == min_misses
}

// The first check really is lost, and mustn't keep the second from being timed.
test "after a late acknowledgment, it takes one more try to rule a size out" {
  var rig = settled_at(1472)
  rig.lose_data(3, 1472)
  expect rig.run(1500ms, 1300) == [1472, 32, 1472]
  overdue = try rig.finder.awaited()
  witness = try rig.next_probe()
  expect not rig.answer(overdue) and rig.answer(witness) and rig.finder.wait() == 2s
  expect rig.run(1m, 1300)[..4] == [1472, 32, 1472, 1336]
}

test "small data doesn't shorten a probe's wait, and a full packet does" {
  var rig = Rig {}
  rig.finder.time_packet(1200, rig.now, rig.now + 5s, Timing {})
  _ = rig.next_probe()
  for (size, wait) in [(1199, 10s), (1200, 1s)] {
    rig.finder.time_packet(u16(size), rig.now, rig.now + 40ms, Timing {})
    expect rig.finder.wait() == 1s and rig.finder.deadline() == rig.now + wait
  }
}

test "an idle path that's fast again has a short wait after its next search" {
  path_size = each(1400, 1472)
  var rig = Rig {}
  _ = rig.run(1h, path_size, 20s)
  expect rig.finder.wait() == 40s
  _ = rig.run(12m, path_size, 40ms)
  expect rig.finder.wait() == 1s
}

// ## Rests between searches

test "a path that has grown is found after the search interval, and not before" {
  var rig = Rig {}
  _ = rig.run(1m, 1300)
  expect rig.run(9m, 1472) == []
  expect rig.run(1m, 1472) == [1301, 1472]
  expect rig.run(24h, 1472) == List.filled(24 * 6, 1472)
}

test "a finder at the ceiling wakes only once in each search interval" {
  var rig = settled_at(1472)
  now = rig.finder.deadline()
  expect rig.finder.probe_arrived(try rig.finder.poll(now), now, Timing {})
  expect rig.finder.deadline() == now + 10m
}

test "with no data at all, each change of the path is found by the next search" (
  path_sizes: List<AnyPathSize>,
) {
  var rig = Rig {}
  for path_size in path_sizes {
    _ = rig.run(12m, path_size)
    expect rig.finder.size() == path_size.clamp(1200, 1472)
    expect (rig.finder.status() is :blocked) == (path_size < 1200)
  }
}

test "frequent checks don't put off the search for a larger size" {
  var rig = settled_at(1300)
  for _ in 0..11 {
    rig.lose_data(max_misses, 1300)
    _ = rig.run(1m, 1472)
  }

  expect rig.finder.size() == 1472
}

test "a check while a search rests leaves the next search where it was" {
  var rig = settled_at(each(1300, 1472))
  next_search = rig.finder.deadline()
  rig.lose_data(max_misses, rig.finder.size())
  _ = rig.run(each(0s, 3s), 0)
  expect rig.run(1m, rig.finder.size()) != [] and rig.finder.deadline() == next_search
}

type Ending = answer | give_up | complaint | full_packet | lost_run
type Moves = List<(Ending, Delay)>
type Delay = Int where 0 <= it <= 9  // In tenths of the timeout, so the probe is still awaited.
type Width = u16 where it <= 3

// The range is narrow, so that searches often end.
test "however a search ends, the next is at least an interval later, and at most a wait more" (
  moves: Moves,
  width: Width,
) {
  timing = Timing { search_interval: each(500ms, 1m) }
  var finder = Finder.new(SizeRange { ceiling: 1200 + width })
  var now = MonotonicTime.distant_past()
  for (ending, delay) in moves {
    now = max(now, finder.deadline())
    probe = finder.poll(now, timing) else continue
    now += delay * 100ms
    match ending {
      :answer => _ = finder.probe_arrived(probe, now, timing)
      :give_up => now = finder.deadline()
      :complaint => _ = finder.probe_refused(probe, Int(probe.size) - 1)
      :full_packet => finder.data_arrived(finder.size())
      :lost_run => for _ in 0..max_misses { finder.data_lost(finder.size()) }
    }

    if finder.awaited() is not none { now = finder.deadline() }
    finder.expire(now, timing)
    if finder.search.next_size() is none {
      rest = finder.deadline() - now
      expect timing.search_interval <= rest <= timing.search_interval + finder.wait(timing)
    }
  }
}
