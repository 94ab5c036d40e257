import random

import ./finder_rig { Rig, settled_at }
import /ranges { AnyPathSize, PathSize }

type News = nothing | lost_run | full_packet | small_packet
type Pattern = List<News> where 1 <= it.size <= 40

fn Rig.hear(edit self, news: News) {
  match news {
    :nothing => {}
    :lost_run => @lose_data(max_misses, @finder.size())
    :full_packet => @finder.data_arrived(@finder.size())
    :small_packet => @finder.data_arrived(100)
  }
}

// ## Probes and their answers

test "one probe is out at a time, until its timeout" {
  var finder = Finder.new()
  start = Clock.monotonic()
  timing = Timing { timeout: 200ms }
  expect finder.poll(start, timing) == Probe { number: 1, size: 1472 }
  expect finder.deadline() == start + 200ms and finder.status() == :searching
  expect finder.poll(start + 199ms, timing) is none
  expect finder.poll(start + 200ms, timing) == Probe { number: 2, size: 1336 }
}

test "an acknowledgment counts only once, and only for the awaited number and size" {
  var finder = Finder.new()
  now = Clock.monotonic()
  probe = try finder.poll(now)
  expect not finder.probe_arrived(Probe { ..probe, number: 2 }, now, Timing {})
  expect not finder.probe_arrived(Probe { ..probe, size: 1471 }, now, Timing {})
  expect finder.size() == 1200
  expect finder.probe_arrived(probe, now, Timing {}) and finder.size() == 1472
  expect not finder.probe_arrived(probe, now, Timing {})
}

test "a new finder believes an answer from before a restart, once it awaits the same probe" {
  var earlier = Finder.new(), finder = Finder.new()
  now = Clock.monotonic()
  probe = try earlier.poll(now)
  expect probe == Probe { number: 1, size: 1472 }
  expect not finder.probe_arrived(probe, now, Timing {}) and finder.size() == 1200
  _ = finder.poll(now)
  expect finder.probe_arrived(probe, now + 40ms, Timing {})
  expect finder.size() == 1472 and finder.status() == :settled
}

test "probe numbers wrap around" {
  var rig = Rig { finder: Finder { ..Finder.new(), last_number: u32.max_value() - 3 } }
  _ = rig.run(1m, 1400)
  expect rig.finder.size() == 1400
}

test "a lost size is repeated only after something smaller has got through" {
  var rig = Rig {}
  probed = rig.run(1m, 1400)
  expect probed[..9] == [1472, 1336, 1404, 1370, 1387, 1395, 1399, 1401, 1400]
  expect probed[9..] == [1401, 32, 1401, 32, 1401, 32, 1401]
  expect rig.finder.size() == 1400 and rig.finder.status() == :settled
}

// ## Lost data

test "a run of lost data has the working size checked, and a shrunken path searched" {
  var rig = settled_at(1472)
  rig.lose_data(2, 1472)
  expect rig.finder.status() == :settled
  rig.lose_data(1, 1472)
  expect rig.finder.size() == 1472
  expect rig.run(1m, 1300)[..6] == [1472, 32, 1472, 32, 1472, 1336]
  expect rig.finder.size() == 1300
}

test "packets that were cut before a fallback aren't held against the new size" {
  var rig = settled_at(1300)
  before = rig.finder
  rig.lose_data(max_misses, each(1301, 1472))
  expect rig.finder == before and rig.run(1m, 1300) == []
}

test "small packets that arrive don't excuse large ones that are lost" {
  var rig = settled_at(1472)
  for _ in 0..3 {
    rig.finder.data_lost(1450)
    rig.finder.data_arrived(100)
  }

  expect rig.run(1m, 1472) == [1472]
}

test "scattered losses never add up to a check" {
  var rig = settled_at(1472)
  for _ in 0..100 {
    rig.lose_data(1, 1472)
    for _ in 0..100 { rig.finder.data_arrived(1472) }
    expect rig.finder.status() == :settled
  }
}

test "a check that passes leaves no losses to be held against later packets" {
  var rig = settled_at(1472)
  rig.lose_data(3, 1472)
  expect rig.run(1m, 1472) == [1472]
  for _ in 0..2 {
    rig.lose_data(2, 100)
    rig.finder.data_arrived(100)
  }

  expect rig.finder.status() == :settled
}

test "a run of losses is background loss if the check passes, and not if the path has shrunk" {
  path_size = each(1300, 1472)
  var rig = settled_at(1472)
  rig.lose_data(3, 1472)
  var expected = copy rig.finder.loss
  if path_size == 1472 { expected.add_losses(3) }
  for size in rig.run(1m, path_size) {
    if size <= path_size { expected.add_arrival() }
  }

  expect rig.finder.size() == path_size and rig.finder.loss == expected
}

test "a full packet that arrives ends the check" {
  var rig = settled_at(1472)
  rig.lose_data(3, 1472)
  expect rig.finder.poll(rig.now) is not none
  rig.finder.data_arrived(1472)
  expect rig.finder.awaited() is none and rig.finder.status() == :settled
}

test "a run of losses that's alarming on a clean path is ordinary on a lossy one" {
  var rig = settled_at(1472)
  for _ in 0..100 {
    rig.lose_data(1, 1472)
    for _ in 0..2 { rig.finder.data_arrived(1472) }
  }

  rig.lose_data(6, 1472)
  expect rig.run(1m, 1472) == []
}

type LossPercent = Int where 5 <= it <= 40
type DataSize = u16 where 1 <= it <= 1472

// `told` hears of every packet at once. The finder holds losses back until it's sure that they fit,
// and has checks to run, but it has to end up as wary.
test "whatever sizes are sent, the finder's idea of the loss keeps up with the real loss" (
  percent: LossPercent,
  sizes: (DataSize, DataSize),
  seed: Int,
) {
  var rig = settled_at(1472), told = BackgroundLoss.new(), rng = random.new(seed)
  var needed = 0, needed_if_told = 0
  smallest = Int(min(sizes.0, sizes.1))
  spread = max(sizes.0, sizes.1) - smallest + 1
  for _ in 0..20_000 {
    rig.now += 1ms
    size = u16(smallest + rng.below(spread))
    if rng.below(100) < percent {
      rig.finder.data_lost(size)
      told.add_losses(1)
    } else {
      rig.finder.data_arrived(size)
      told.add_arrival()
    }

    if rig.finder.poll(rig.now) is some(probe) and rng.below(100) >= percent {
      expect rig.answer(probe)
    }

    needed += rig.finder.loss.misses_needed()
    needed_if_told += told.misses_needed()
  }

  expect needed * 4 >= needed_if_told * 3
}

// The pattern of news is repeated for as long as the search takes, with one item in each round
// trip.
test "whatever becomes of data, the search finds the size and ends" (
  pattern: Pattern,
  path_size: PathSize,
) {
  var rig = Rig {}, answer: Probe? = none, swallowed = 0
  for round in 0..1000 {
    rig.now += 250ms
    if answer.take() is some(probe) { _ = rig.answer(probe) }
    rig.hear(pattern[round % pattern.size])
    probe = rig.finder.poll(rig.now) else continue
    if probe.size <= path_size { answer = probe } else { swallowed += 1 }
  }

  // Bisecting this range takes at most 9 probes, and then one size is ruled out.
  expect rig.finder.size() == path_size and rig.finder.search.limit == path_size
  expect swallowed <= 9 + max_misses
}

// ## A blocked path

fn blocked(ceiling: PacketSize = 1472) -> Rig {
  var rig = Rig { finder: Finder.new(SizeRange { ceiling }) }
  _ = rig.run(1m, 1170)
  expect rig.finder.status() == :blocked
  rig
}

test "a path that's below the floor is blocked" {
  var rig = settled_at(1200)
  rig.lose_data(3, 1200)
  _ = rig.run(1m, 1000)
  expect rig.finder.status() == :blocked and rig.finder.size() == 1200
}

test "a blocked path is tried again once in each search interval, at the floor" {
  var rig = blocked(each(1200, 1472))
  for _ in 0..6 {
    expect rig.finder.deadline() > rig.now + 9m
    rig.now = rig.finder.deadline()
    expect Set.of(rig.run(1m, 1170)) == Set.of([1200, min_size])
    expect rig.finder.status() == :blocked
  }
}

test "an idle path that was blocked is found to have recovered, even just to the floor" {
  ceiling: PacketSize = each(1200, 1472)
  path_size = each(1200, 1201, 1472)
  var rig = blocked(ceiling)
  _ = rig.run(11m, path_size)
  expect rig.finder.status() == :settled and rig.finder.size() == min(path_size, ceiling)
}

test "a full packet that arrives unblocks the path at once, and a smaller one doesn't" {
  var rig = blocked()
  rig.finder.data_arrived(1199)
  expect rig.finder.status() == :blocked
  rig.finder.data_arrived(1200)
  expect rig.finder.status() == :searching and rig.run(1m, 1472) == [1472]
}

// ## Complaints

test "a complaint about the awaited probe saves the search" {
  var rig = Rig {}
  probe = try rig.finder.poll(rig.now)
  expect rig.finder.probe_refused(probe, 1400)
  expect rig.run(1m, 1400) == [1400] and rig.finder.size() == 1400
}

test "a complaint about another probe, or with an implausible limit, changes nothing" {
  var finder = Finder.new()
  probe = try finder.poll(Clock.monotonic())
  before = finder
  expect not finder.probe_refused(Probe { ..probe, number: 0 }, 1400)
  expect not finder.probe_refused(Probe { ..probe, size: 1471 }, 1400)
  expect not finder.probe_refused(probe, each(-1, 0, 1199, 1472, 1500, 65_536 + 1400))
  expect finder == before
}

test "data that was lost before a complaint isn't background loss" {
  var rig = settled_at(1472)
  rig.lose_data(3, 1472)
  expect rig.finder.data_refused(1472, 1300) and rig.finder.unexplained_losses == 0
}

test "an answer from before a fallback doesn't raise the size again" {
  var rig = settled_at(1400)
  probe = try rig.finder.poll(rig.now + 1h)
  expect rig.finder.data_refused(1400, 1300)
  expect not rig.finder.probe_arrived(probe, rig.now + 1h, Timing {}) and rig.finder.size() == 1200
}

// ## A remembered size

fn remembering(size: Int) -> Rig { Rig { finder: Finder.new(remembered: size) } }

test "on an unchanged path, a remembered size is settled by one probe, in one round trip" {
  size = each(1200, 1201, 1392, 1472)
  var rig = remembering(size)
  expect rig.run(40ms, size, 40ms) == [size]
  expect rig.finder.size() == 1200 and rig.finder.status() == :searching
  expect rig.run(1us, size, 40ms) == []
  expect rig.finder.size() == size and rig.finder.status() == :settled
  expect rig.run(9m, size) == []
}

test "a remembered size above the ceiling counts as the ceiling" {
  range = SizeRange { floor: 1232, ceiling: 1452 }
  var rig = Rig { finder: Finder.new(range, each(1453, 8972, 65_536 + 1300, Int.max_value())) }
  expect rig.run(9m, 9000) == [1452] and rig.finder.size() == 1452
}

test "a remembered size below the floor is ignored" {
  expect Finder.new(remembered: each(1199, 576, 0, -1, Int.min_value())) == Finder.new()
}

test "a path that has outgrown its remembered size is found one search interval later" {
  var rig = remembering(1392)
  expect rig.run(10m, 1472) == [1392] and rig.finder.size() == 1392
  expect rig.run(1s, 1472) == [1393, 1472] and rig.finder.size() == 1472
}

test "whatever size is remembered, nothing that doesn't fit is used, and the right size is found" (
  remembered: AnyPathSize,
  path_size: AnyPathSize,
) {
  var rig = remembering(remembered)
  for _ in 0..60 {
    _ = rig.run(1s, path_size)
    expect rig.finder.size() <= max(path_size, 1200)
  }

  found = if remembered < 1200 { path_size } else { min(remembered, path_size) }
  expect rig.finder.size() == found.clamp(1200, 1472)
  expect rig.finder.status() == if path_size < 1200 { :blocked } else { :settled }
  _ = rig.run(11m, path_size)
  expect rig.finder.size() == path_size.clamp(1200, 1472)
}

test "a remembered size is still reached if its probe is lost, or there's an outage" {
  size = each(1200, 1392)
  var rig = remembering(size)
  expect rig.run(each(1s, 1h), 0)[0] == size
  _ = rig.run(2m, size)
  expect rig.finder.size() == size and rig.finder.status() == :settled
}

test "a remembered size costs one probe wherever the round trip is under the timeout" {
  var rig = remembering(1392)
  expect rig.run(9m, 1392, each(1us, 500ms, 1s - 1us)) == [1392]
  expect rig.finder.size() == 1392 and rig.finder.status() == :settled
}

test "a remembered size is still reached on a slow path" {
  (round_trip, span) = each((1s, 3m), (7s, 5m), (63s, 10m))
  var rig = remembering(1392)
  expect rig.run(span, 1392, round_trip).size <= 40
  expect rig.finder.size() == 1392 and rig.finder.status() == :settled
}

test "a complaint about the remembered size saves the search" {
  var rig = remembering(1392)
  expect rig.finder.probe_refused(try rig.next_probe(), 1300)
  expect rig.run(1m, 1300) == [1300] and rig.finder.size() == 1300
}

test "a remembered size leaves no trace once it's settled" (size: PathSize) {
  var resumed = remembering(size), searched = Rig {}
  _ = resumed.run(1m, size)
  _ = searched.run(1m, size)
  expect resumed.finder.search == searched.finder.search
}

test "data that confirms a remembered floor doesn't bring the periodic search forward" {
  var rig = remembering(1200)
  for news in [News.lost_run, News.full_packet] { rig.hear(news) }
  expect rig.run(10m, 1200) == [1200] and rig.finder.status() == :settled
}

test "whatever becomes of data before it's probed, a remembered size costs one probe" (
  pattern: Pattern,
) {
  size = each(1200, 1392)
  var rig = remembering(size)
  for news in pattern { rig.hear(news) }
  expect rig.run(10m, size) == [size]
  expect rig.finder.size() == size and rig.finder.status() == :settled
}

test "once a remembered size has been probed, a full packet ends a check as usual" {
  var rig = remembering(each(1200, 1392))
  _ = rig.run(1m, 1392)
  for news in [News.lost_run, News.full_packet] { rig.hear(news) }
  expect rig.finder.status() == :settled and rig.run(8m, 1392) == []
}
