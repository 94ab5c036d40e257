// Runs the searches of many destinations, within a capacity and a budget for probes.

must only panic explicitly

import ./budget { Budget, Ledger }
import ./destination { Destination }
import ./finder { Probe, Status, Timing }
import ./recency { Recency }
import ./schedule { Need, Schedule }
import ./sizes { PacketSize, SizeRange }

// A new table reserves room for its capacity, so that no call has to move what it holds. It stops
// at this many, or a capacity that's meant as no limit would waste memory, or run out of it.
const max_reserved = 1 << 20

pub data TableOptions {
  // The most destinations to keep.
  capacity: Int,
  // The sizes to search, for a destination that isn't given a range of its own.
  range: SizeRange = SizeRange {},
  timing: Timing = Timing {},
  budget: Budget = Budget {},
} where capacity > 0

// A destination's working size, and the destination that was dropped to make room for it.
pub data Usage<K> { size: PacketSize, dropped: K? = none }

// What became of a report. It's `rejected` where a Finder would return false, and if it's about a
// probe that wasn't handed out for that destination since it was last added.
pub type Outcome = accepted | rejected | absent

pub type Table<K: Key + Copy + Owned> {
  options: TableOptions,
  // A destination's position here is its id in `recency` and `schedule`.
  destinations: Map<K, Destination>,
  recency: Recency,
  schedule: Schedule,
  ledger: Ledger,
  // All the destinations' probes are numbered in one series.
  last_number: u32 = 0,
}
  claim @destinations.size <= @options.capacity
  // The ledger proves that what it's told of is within the budget, and it's told of every probe.
  claim @ledger.budget == @options.budget
  claim every pub method except [poll] { @ledger.spent == old @ledger.spent }
  claim every pub method { @options == old @options }
  // Only `poll` hands out a probe or uses up a number, and only `use` adds a destination.
  claim every pub method except [poll] { @last_number == old @last_number }
  claim every pub method except [poll, use, remove] {
    every name, _ in @destinations { @handed_out(name) == (old self).handed_out(name) }
  }
  claim every pub method except [use, remove] { @has_same_keys(old self) }
  // A destination keeps its range, which its Finder stays within.
  claim every pub method except [use, remove] {
    every name, _ in @destinations { @range(name) == (old self).range(name) }
  }
  // Only an acknowledged probe raises a size, and only an overdue probe or a complaint lowers one.
  claim every pub method except [use, probe_arrived] {
    every name, _ in @destinations { not @is_larger(name, old self) }
  }
  claim every pub method except [poll, probe_refused, data_refused] {
    every name, _ in @destinations { not (old self).is_larger(name, self) }
  }
  // Only `poll` counts a probe as lost.
  claim every pub method except [poll] {
    every name, _ in @destinations { @strikes(name) <= (old self).strikes(name) }
  }
  // A probe that's lost or held back is never taken for a slow path.
  claim every pub method except [use, remove, probe_arrived, time_packet] {
    every name, _ in @destinations { @wait(name) == (old self).wait(name) }
  }
  claim @recency.size() == @destinations.size and @schedule.size() == @destinations.size

pub fn Table.new(options: TableOptions) -> Table<K> {
  claim result.options == options and result.count() == 0

  room = min(options.capacity, max_reserved)
  var destinations = Map<K, Destination>()
  destinations.reserve(room)
  Table {
    options,
    destinations,
    recency: Recency.new(room),
    schedule: Schedule.new(room),
    ledger: Ledger.new(options.budget),
  }
}

pub fn Table.count(self) -> Size { @destinations.size }

// These three only look, so they don't keep a destination alive. Each returns none if it's absent.
pub fn Table.size(self, key: K) -> PacketSize? { (try @destinations.get(key)).finder.size() }

pub fn Table.status(self, key: K) -> Status? { (try @destinations.get(key)).finder.status() }

pub fn Table.wait(self, key: K) -> Duration? {
  (try @destinations.get(key)).finder.wait(@options.timing)
}

// Returns a destination's working size. One that's absent is added, with `range` or else the
// table's, and if the table is full, the one that was used longest ago is dropped. It starts at its
// floor, and tries any `remembered` size as a new Finder does.
pub fn Table.use(
  edit self,
  key: K,
  now: MonotonicTime,
  range: SizeRange? = none,
  remembered: Int? = none,
) -> Usage<K> {
  claim @size(key) == result.size
  claim if (old @destinations).has(key) {
    identical(@destinations, old @destinations)
  } else {
    result.size == (range else @options.range).floor
      and @handed_out(key) == []
      and @range(key) == (range else @options.range)
  }

  // It drops a destination only to make room, and says which.
  claim (result.dropped is not none)
    == (not (old @destinations).has(key) and (old self).count() == @options.capacity)
  claim if result.dropped is some(name) { (old @destinations).has(name) and @size(name) is none }
  claim every other: K {
    other == key or other == result.dropped or @agrees_on(other, old self)
  }

  if @destinations.position(key) is some(id) {
    @recency.touch(id)
    return Usage { size: @destinations.value_at(id).finder.size() }
  }

  var dropped: K? = none
  if @count() == @options.capacity {
    id = @recency.oldest() else panic("a full table isn't empty")
    @check_id(id)
    oldest = copy @destinations.key_at(id)
    _ = @remove(oldest)
    dropped = oldest
  }

  destination = Destination.new(range else @options.range, remembered)
  @destinations[key] = destination
  @recency.push()
  @schedule.push(now)
  Usage { size: destination.finder.size(), dropped }
}

// Forgets a destination. Returns false if it was absent.
pub fn Table.remove(edit self, key: K) -> Bool {
  claim result == (old @destinations).has(key) and not @destinations.has(key)
  claim if result { @agrees_except_on(key, old self) } else { identical(self, old self) }

  id = @destinations.position(key) else return false
  @destinations.swap_remove(key)
  @recency.swap_remove(id)
  @schedule.swap_remove(id)
  true
}

// Returns when to call `poll` next, unless a destination is added or reported on first. It may be
// in the past.
pub fn Table.deadline(self) -> MonotonicTime { @schedule.deadline(@ledger.next_opening()) }

// Returns the next probe to send and its destination, or none if there's none for now. Call it
// until it does.
pub fn Table.poll(edit self, now: MonotonicTime) -> (K, Probe)? {
  claim @ledger.spent == if result is none { old @ledger.spent } else { old @ledger.spent + [now] }

  // Each probe has the next number, and is handed out for just one destination.
  claim if result is some((key, probe)) {
    probe.number == old @last_number +% 1
      and @last_number == probe.number
      and @handed_out(key) == (old self).handed_out(key) + [probe]
  } else {
    @last_number == old @last_number
  }

  claim every other: K {
    other == result?.0 or @handed_out(other) == (old self).handed_out(other)
  }

  // A size falls only when at least the third probe of that size in a row is lost.
  claim every name: K {
    if (old @destinations).get(name) is some(earlier) and @destinations.get(name) is some(later) {
      later.has_lost_one_at_most(earlier, now)
    }
  }

  @expire(now)
  if now < @ledger.next_opening() { return none }
  id = try @schedule.serve(now)
  before = @need(id)
  @ledger.spend(now)
  @last_number = @last_number +% 1
  probe = @destinations.value_at(id).poll(now, @options.timing, @last_number)
    else panic("a destination that's due has a probe to send")
  @schedule.update(id, before, @need(id), now)
  (@destinations.key_at(id), probe)
}

// Gives up on every probe that's overdue. That may make a size fall back, and sends nothing, so it
// doesn't wait for the budget.
fn Table.expire(edit self, now: MonotonicTime) {
  claim @follows_by_expiry(old self, now)

  while @schedule.overdue(now) is some(id) {
    before = @need(id)
    @destinations.value_at(id).expire(now, @options.timing)
    @schedule.update(id, before, @need(id), now)
  }
}

// Reports that a probe was acknowledged at `now`. Report it however late it is: one that's
// `rejected` for having been given up may still show that the path is slow.
pub fn Table.probe_arrived(edit self, key: K, probe: Probe, now: MonotonicTime) -> Outcome {
  claim @is_only_about(key, result, old self)
  claim (old self).handed_out(key).has(probe)
    or (result is not :accepted and identical(self, old self))
  claim if @is_larger(key, old self) { result is :accepted and @size(key) == probe.size }

  timing = @options.timing
  @report(key, now, (edit destination) => destination.probe_arrived(probe, now, timing))
}

// Reports a complaint that a probe was too big for a hop that carries `limit`.
pub fn Table.probe_refused(
  edit self,
  key: K,
  probe: Probe,
  limit: Int,
  now: MonotonicTime,
) -> Outcome {
  claim @is_only_about(key, result, old self)
  claim (old self).handed_out(key).has(probe) or result is not :accepted
  claim result is :accepted or identical(self, old self)

  @report(key, now, (edit destination) => destination.probe_refused(probe, limit))
}

// The reports about data are a Finder's, and the caller must have checked that it sent the packet.
// Each takes the time, since it may put the destination in line for a probe.
pub fn Table.data_arrived(edit self, key: K, size: u16, now: MonotonicTime) -> Outcome {
  claim @is_only_about(key, result, old self)

  @report(key, now, (edit destination) => {
    destination.data_arrived(size)
    true
  })
}

pub fn Table.data_lost(edit self, key: K, size: u16, now: MonotonicTime) -> Outcome {
  claim @is_only_about(key, result, old self)

  @report(key, now, (edit destination) => {
    destination.data_lost(size)
    true
  })
}

pub fn Table.data_refused(edit self, key: K, size: u16, limit: Int, now: MonotonicTime) -> Outcome {
  claim @is_only_about(key, result, old self)

  @report(key, now, (edit destination) => destination.data_refused(size, limit))
}

pub fn Table.time_packet(
  edit self,
  key: K,
  size: u16,
  sent: MonotonicTime,
  now: MonotonicTime,
) -> Outcome {
  claim @is_only_about(key, result, old self)

  timing = @options.timing
  @report(key, now, (edit destination) => {
    destination.time_packet(size, sent, now, timing)
    true
  })
}

fn Table.report(
  edit self,
  key: K,
  now: MonotonicTime,
  tell: fn(edit Destination) -> Bool,
) -> Outcome {
  id = @destinations.position(key) else return :absent
  before = @need(id)
  is_accepted = tell(edit @destinations.value_at(id))
  @schedule.update(id, before, @need(id), now)
  if is_accepted { :accepted } else { :rejected }
}

fn Table.need(self, id: Size) -> Need {
  proved require id < @count()

  @check_id(id)
  destination = @destinations.value_at(id)
  deadline = destination.finder.deadline()
  if destination.finder.awaited() is not none { return Need { line: :awaiting, deadline } }
  Need { line: if destination.is_urgent { :urgent } else { :ordinary }, deadline }
}

// This is proved never to panic, but that takes the table's claims, which a user's release doesn't
// use. It has to prove each index again for the user's own keys, and can do so from this test.
inline fn Table.check_id(self, id: Size) {
  proved require id < @count()

  if id >= @count() { panic("an id in a queue is a destination's") }
}

// The probes that have been handed out for a destination since it was last added.
spec fn Table.handed_out(self, key: K) -> [Probe] {
  if @destinations.get(key) is some(destination) { destination.handed_out } else { [] }
}

spec fn Table.range(self, key: K) -> SizeRange? { (try @destinations.get(key)).finder.range() }

// How many probes of a destination's working size have been lost in a row.
spec fn Table.strikes(self, key: K) -> Int {
  if @destinations.get(key) is some(destination) { destination.finder.strikes() } else { 0 }
}

spec fn Table.follows_by_expiry(self, before: Table<K>, now: MonotonicTime) -> Bool {
  @has_same_keys(before) and every name: K {
    if before.destinations.get(name) is some(earlier) and @destinations.get(name) is some(later) {
      later.follows_by_expiry(earlier, now)
    }
  }
}

spec fn Table.has_same_keys(self, other: Table<K>) -> Bool {
  every name: K { @destinations.has(name) == other.destinations.has(name) }
}

// Whether a destination is in both tables, and has a larger size in this one.
spec fn Table.is_larger(self, key: K, other: Table<K>) -> Bool {
  @size(key) is some(here) and other.size(key) is some(there) and here > there
}

// Whether all that's kept about a destination's path is the same in both tables.
spec fn Table.agrees_on(self, key: K, other: Table<K>) -> Bool {
  identical(@destinations.get(key), other.destinations.get(key))
}

spec fn Table.agrees_except_on(self, key: K, other: Table<K>) -> Bool {
  every name: K { name == key or @agrees_on(name, other) }
}

// Whether a report changed no other destination. If its own was absent, it has to have said so, and
// changed nothing.
spec fn Table.is_only_about(self, key: K, outcome: Outcome, before: Table<K>) -> Bool {
  if before.destinations.has(key) {
    outcome is not :absent and @agrees_except_on(key, before)
  } else {
    outcome is :absent and identical(self, before)
  }
}
