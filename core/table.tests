import ./finder_rig

const start = MonotonicTime.distant_past() + 1h
const round_trip = 40ms

// A probe that was handed out, and when, counted from the start.
data Sent { key: Text, time: Duration, size: Int }

// A table, its clock, and a silent path to each destination that loses only what's too large.
type Rig {
  peers: Table<Text>,
  now: MonotonicTime = start,
  path_sizes: Map<Text, Int> = Map(),
  answers: Deque<(MonotonicTime, Text, Probe)> = Deque(),
  sent: List<Sent> = [],
}

fn Rig.new(capacity: Int = 100, budget: Budget = Budget {}) -> Rig {
  Rig { peers: Table<Text>.new(TableOptions { capacity, budget }) }
}

fn Rig.add(edit self, keys: [Str], path_size: Int, remembered: Int? = none) {
  for key in keys {
    @path_sizes[key] = path_size
    expect @peers.use(key, @now, none, remembered) == Usage { size: 1200 }
  }
}

fn Rig.run(edit self, span: Duration) {
  end = @now + span
  loop {
    if @answers.first() is some((time, key, probe)) and time <= min(@peers.deadline(), end) {
      @now = time
      expect @peers.probe_arrived(key, probe, @now) == :accepted
      @answers.pop_front()
    } else if @peers.deadline() <= end {
      @now = max(@now, @peers.deadline())
      while @peers.poll(@now) is some((key, probe)) {
        @sent.push(Sent { key, time: @now - start, size: probe.size })
        if probe.size <= @path_sizes[key] { @answers.push_back((@now + round_trip, key, probe)) }
      }

      expect @peers.deadline() > @now
    } else {
      @now = end
      return
    }
  }
}

fn Rig.is_settled_at(self, key: Str, size: PacketSize) -> Bool {
  @peers.status(key) == :settled and @peers.size(key) == size
}

// Returns the probes that a Finder alone sends in its first minute.
fn sent_alone(key: Str, path_size: Int) -> List<Sent> {
  var alone = finder_rig.Rig { now: start }
  sizes = alone.run(1m, path_size, round_trip)
  List.filled_by(sizes.size, at => Sent {
    key,
    time: alone.send_times[at] - start,
    size: sizes[at],
  })
}

// ## Searching

test "each destination gets the same probes at the same times as a Finder alone" {
  paths = [("A", 1472, 1), ("B", 1392, 16), ("C", 1252, 16)]
  var rig = Rig.new()
  for (key, path_size, _) in paths { rig.add([key], path_size) }
  rig.run(1m)
  for (key, path_size, probe_count) in paths {
    probes = rig.sent.filter(sent => sent.key == key)
    expect rig.is_settled_at(key, u16(path_size))
    expect probes.size == probe_count and probes == sent_alone(key, path_size)
  }
}

test "a destination keeps the range that it was first used with" {
  var rig = Rig.new()
  rig.path_sizes["D"] = 1472
  expect rig.peers.use("D", start, SizeRange { floor: 1232, ceiling: 1452 }).size == 1232
  expect rig.peers.use("D", start, each(none, SizeRange { floor: 1300 })).size == 1232
  rig.run(1m)
  expect rig.is_settled_at("D", 1452) and rig.sent.size == 1
}

test "the table's range and timing apply to a destination that's given none" {
  range = SizeRange { floor: 500, ceiling: 9000 }
  var peers = Table<Int>.new(TableOptions { capacity: 1, range, timing: Timing { timeout: 3s } })
  expect peers.use(7, start).size == 500 and peers.wait(7) == 3s
  expect (try peers.poll(start)).1.size == 9000 and peers.deadline() == start + 3s
}

test "a destination that never answers is probed every 65 s, until it's removed" {
  var rig = Rig.new()
  rig.add(["A"], 0)
  rig.run(10m)
  rig.sent.clear()
  rig.run(50m)
  expect rig.sent.size == 46 and rig.sent.all(sent => sent.size == 32)
  for at in 1..rig.sent.size { expect rig.sent[at].time - rig.sent[at - 1].time == 65s }
  expect rig.peers.status("A") == :searching and rig.peers.size("A") == 1200
  expect rig.peers.remove("A") and rig.peers.count() == 0
  expect rig.peers.poll(rig.now + 1h) is none
}

// ## Capacity

test "a full table drops the destination that was used longest ago, and only using counts" {
  var peers = Table<Text>.new(TableOptions { capacity: 2 })
  for key in ["A", "B", "A"] { expect peers.use(key, start).dropped is none }
  expect (try peers.poll(start)).0 == "A"
  (key, probe) = try peers.poll(start)
  expect key == "B" and peers.probe_arrived("B", probe, start) == :accepted
  expect peers.size("B") == 1472 and peers.status("B") == :settled and peers.wait("B") == 1s

  expect peers.use("C", start) == Usage { size: 1200, dropped: "B" }
  expect peers.probe_arrived("B", probe, start) == :absent and peers.count() == 2
  expect peers.use("B", start) == Usage { size: 1200, dropped: "A" }
}

test "an empty table has nothing to do, however vast its capacity" {
  var peers = Table<Int>.new(TableOptions { capacity: each(1, Int.max_value()) })
  expect peers.poll(start) is none and peers.deadline() == MonotonicTime.distant_future()
  expect peers.size(7) is none and peers.status(7) is none and peers.wait(7) is none
  expect not peers.remove(7) and peers.count() == 0
}

test "a capacity that isn't positive is refused" (options: TableOptions) {
  expect options.capacity > 0
}

// ## Answers and reports

test "an answer counts only for the destination that its probe was handed out for" {
  var peers = Table<Text>.new(TableOptions { capacity: 100 })
  for key in ["A", "B"] { _ = peers.use(key, start) }
  old_probe = (try peers.poll(start)).1
  other_probe = (try peers.poll(start)).1
  expect peers.remove("A")
  _ = peers.use("A", start)
  (key, new_probe) = try peers.poll(start)
  expect key == "A" and [old_probe, other_probe, new_probe].all(probe => probe.size == 1472)

  expect peers.probe_arrived("A", old_probe, start + 900ms) == :rejected
  expect peers.probe_refused("A", old_probe, 1300, start + 900ms) == :rejected
  expect peers.probe_arrived("A", other_probe, start + 900ms) == :rejected
  expect ["A", "B"].all(name => peers.size(name) == 1200 and peers.wait(name) == 1s)
  expect peers.probe_arrived("A", new_probe, start + 900ms) == :accepted
  expect peers.size("A") == 1472 and peers.size("B") == 1200
}

test "a late answer from before a key was added again doesn't lengthen the wait" {
  var peers = Table<Text>.new(TableOptions { capacity: 1 })
  _ = peers.use("A", start)
  old_probe = (try peers.poll(start)).1
  for key in ["B", "A"] { expect peers.use(key, start).dropped is not none }
  given_up = (try peers.poll(start)).1
  _ = peers.poll(start + 1s)
  expect peers.probe_arrived("A", old_probe, start + 1400ms) == :rejected and peers.wait("A") == 1s
  expect peers.probe_arrived("A", given_up, start + 1400ms) == :rejected and peers.wait("A") == 3s
}

test "probe numbers wrap around" {
  var rig = Rig.new()
  rig.peers.last_number = u32.max_value() - 3
  rig.add(["A", "B"], 1392)
  rig.run(1m)
  expect rig.is_settled_at("A", 1392) and rig.is_settled_at("B", 1392)
}

test "reports about data reach their own destination, and say so if it's absent" {
  var rig = Rig.new()
  rig.add(["A", "B"], 1472)
  rig.run(1m)
  for (key, outcome) in [("A", Outcome.accepted), ("C", Outcome.absent)] {
    expect rig.peers.time_packet(key, 1472, rig.now - 2s, rig.now) == outcome
    expect rig.peers.data_arrived(key, 1472, rig.now) == outcome
    expect rig.peers.data_lost(key, 1472, rig.now) == outcome
    expect rig.peers.data_refused(key, 1472, 1300, rig.now) == outcome
  }

  expect rig.peers.data_refused("B", 1472, 1199, rig.now) == :rejected
  expect rig.peers.size("A") == 1200 and rig.peers.wait("A") == 4s
  expect rig.is_settled_at("B", 1472) and rig.peers.wait("B") == 1s and rig.peers.count() == 2
}

// ## The budget and the urgent line

test "probes are held back to the budget, and that isn't taken for a loss or a slow path" {
  var rig = Rig.new(budget: Budget { probes: 2, period: 500ms })
  for keys in [["A", "B", "C", "D", "E"], ["F", "G", "H", "I", "J"]] {
    began = rig.now
    rig.add(keys, 1472)
    rig.run(0s)
    expect rig.peers.deadline() == began + 500ms
    rig.run(1m)
    probes = rig.sent.take()
    expect probes.map(sent => sent.key).join(" ") == keys.join(" ")
    expect probes.map(sent => start + sent.time - began) == [0s, 0s, 500ms, 500ms, 1s]
    expect keys.all(key => rig.is_settled_at(key, 1472) and rig.peers.wait(key) == 1s)
  }
}

fn Rig.lose_ten(edit self, key: Str, size: u16) {
  for _ in 0..10 { expect @peers.data_lost(key, size, @now) == :accepted }
}

test "a shrunken path falls back promptly, behind ten thousand new destinations" {
  set_time_limit(120s)
  var rig = Rig.new(20_000)
  rig.add(["Z"], 1472)
  rig.run(1m)
  expect rig.is_settled_at("Z", 1472)

  others = List.filled_by(10_000, i => "{i}")
  for key in others { rig.add([key], 1392) }
  rig.path_sizes["Z"] = 1300
  rig.lose_ten("Z", 1472)
  var waited = 0s
  while rig.peers.size("Z") == 1472 and waited < 10s {
    rig.run(10ms)
    waited += 10ms
  }

  expect rig.peers.size("Z") == 1200
  rig.run(4m - waited)
  expect rig.is_settled_at("Z", 1300) and others.all(key => rig.is_settled_at(key, 1392))
  for at in 100..rig.sent.size { expect rig.sent[at].time - rig.sent[at - 100].time >= 100ms }
}

test "urgent destinations don't starve a new one" {
  var rig = Rig.new(budget: Budget { probes: 1, period: 1s })
  dying = List.filled_by(10, i => "{i}")
  for key in dying { rig.add([key], 1472) }
  rig.run(1m)
  for key in dying {
    expect rig.is_settled_at(key, 1472)
    rig.path_sizes[key] = 0
    rig.lose_ten(key, 1472)
  }

  rig.add(["N"], 1472)
  rig.sent.clear()
  rig.run(1s)
  expect rig.sent.map(sent => sent.key).join(" ") == "0 N"
}

test "a size falls back when its last probe's wait ends, even if the budget is full" {
  var rig = Rig.new(budget: Budget { probes: 1, period: 20s })
  rig.add(["A"], 1472)
  rig.run(1m)
  rig.path_sizes["A"] = 1300
  rig.lose_ten("A", 1472)
  for _ in 0..300 {
    if rig.peers.size("A") == 1472 { rig.run(1s) }
  }

  last = try rig.sent.last()
  expect rig.peers.size("A") == 1200 and last.size == 1472 and rig.now == start + last.time + 1s
}

// ## Remembered sizes

test "on an unchanged path, a remembered size is settled by one probe, in one round trip" {
  size = each(1392, 1200)
  var rig = Rig.new()
  rig.add(["A"], size, remembered: size)
  rig.run(40ms)
  expect rig.is_settled_at("A", u16(size))
  rig.run(9m)
  expect rig.sent == [Sent { key: "A", time: 0s, size }]
}

test "a path that has outgrown its remembered size is found by the periodic search" {
  var rig = Rig.new()
  rig.add(["C"], 1472, remembered: 1392)
  rig.run(9m)
  expect rig.is_settled_at("C", 1392)
  rig.run(2m)
  expect rig.is_settled_at("C", 1472)
}

test "a remembered size that no longer fits is never used" {
  var rig = Rig.new()
  rig.add(["S"], 1300, remembered: 1392)
  for _ in 0..1500 {
    expect rig.peers.use("S", rig.now, remembered: 1392).size <= 1300
    rig.run(round_trip)
  }

  expect rig.is_settled_at("S", 1300)
}

test "a remembered size above a destination's ceiling counts as the ceiling" {
  var rig = Rig.new()
  rig.path_sizes["D"] = 9000
  expect rig.peers.use("D", start, SizeRange { floor: 1232, ceiling: 1452 }, 8972).size == 1232
  rig.run(40ms)
  expect rig.is_settled_at("D", 1452)
}

test "a remembered size below the floor is ignored" {
  var rig = Rig.new()
  rig.add(["E"], 1392, remembered: 576)
  rig.run(1m)
  expect rig.sent.size == 16 and rig.sent == sent_alone("E", 1392) and rig.is_settled_at("E", 1392)
}

test "a remembered size is ignored if the destination is present, and isn't kept once it's gone" {
  var rig = Rig.new(capacity: 1)
  rig.add(["F"], 1392, remembered: each(none, 1392))
  rig.run(1m)
  rig.sent.clear()
  expect rig.peers.use("F", rig.now, remembered: 1300).size == 1392
  rig.run(1m)
  expect rig.sent == [] and rig.is_settled_at("F", 1392)

  if each(true, false) {
    expect rig.peers.remove("F")
  } else {
    expect rig.peers.use("G", rig.now).dropped == "F" and rig.peers.remove("G")
  }

  rig.add(["F"], 1392)
  rig.run(1m)
  expect rig.sent.size == 16 and rig.is_settled_at("F", 1392)
}

test "a hundred thousand remembered sizes are settled in 100 s, within the budget" {
  set_time_limit(120s)
  var rig = Rig.new(100_000)
  keys = List.filled_by(100_000, i => "{i}")
  for key in keys { rig.add([key], 1392, remembered: 1392) }
  rig.run(100s)
  expect keys.all(key => rig.is_settled_at(key, 1392)) and rig.sent.size == 100_000
  for at in 100..rig.sent.size { expect rig.sent[at].time - rig.sent[at - 100].time >= 100ms }
}
