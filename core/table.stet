// Runs the searches of many destinations, within a capacity and a budget for probes.

must only panic explicitly

import ./budget { Budget, Ledger }
import ./destination { Destination }
import ./finder { Probe, Status, Timing }
import ./recency { Recency }
import ./schedule { Need, Schedule }
import ./sizes { PacketSize, SizeRange }

// A new table reserves room for its capacity, so that no call has to move what it holds. It stops
// at this many, or a capacity that's meant as no limit would waste memory, or run out of it.
const max_reserved = 1 << 20

pub data TableOptions {
  // The most destinations to keep.
  capacity: Int,
  // The sizes to search, for a destination that isn't given a range of its own.
  range: SizeRange = SizeRange {},
  timing: Timing = Timing {},
  budget: Budget = Budget {},
} where capacity > 0

// A destination's working size, and the destination that was dropped to make room for it.
pub data Usage<K> { size: PacketSize, dropped: K? = none }

// What became of a report. It's `rejected` where a Finder would return false, and if it's about a
// probe that wasn't handed out for that destination since it was last added.
pub type Outcome = accepted | rejected | absent

pub type Table<K: Key + Copy + Owned> {
  options: TableOptions,
  // A destination's position here is its id in `recency` and `schedule`.
  destinations: Map<K, Destination>,
  recency: Recency,
  schedule: Schedule,
  ledger: Ledger,
  // All the destinations' probes are numbered in one series.
  last_number: u32 = 0,
}
  claim @destinations.size <= @options.capacity
  // The ledger proves that what it's told of is within the budget, and it's told of every probe.
  claim @ledger.budget == @options.budget
  claim every pub method except [poll] { @ledger.spent == old @ledger.spent }
  claim every pub method { @options == old @options }
  claim @recency.size() == @destinations.size and @schedule.size() == @destinations.size

pub fn Table.new(options: TableOptions) -> Table<K> {
  claim result.options == options and result.count() == 0

  room = min(options.capacity, max_reserved)
  var destinations = Map<K, Destination>()
  destinations.reserve(room)
  Table {
    options,
    destinations,
    recency: Recency.new(room),
    schedule: Schedule.new(room),
    ledger: Ledger.new(options.budget),
  }
}

pub fn Table.count(self) -> Size { @destinations.size }

// These three only look, so they don't keep a destination alive. Each returns none if it's absent.
pub fn Table.size(self, key: K) -> PacketSize? { (try @destinations.get(key)).finder.size() }

pub fn Table.status(self, key: K) -> Status? { (try @destinations.get(key)).finder.status() }

pub fn Table.wait(self, key: K) -> Duration? {
  (try @destinations.get(key)).finder.wait(@options.timing)
}

// Returns a destination's working size. One that's absent is added, with `range` or else the
// table's, and if the table is full, the one that was used longest ago is dropped.
pub fn Table.use(edit self, key: K, now: MonotonicTime, range: SizeRange? = none) -> Usage<K> {
  if @destinations.position(key) is some(id) {
    @recency.touch(id)
    return Usage { size: @destinations.value_at(id).finder.size() }
  }

  var dropped: K? = none
  if @count() == @options.capacity {
    oldest = copy @destinations.key_at(@recency.oldest() else panic("a full table isn't empty"))
    _ = @remove(oldest)
    dropped = oldest
  }

  destination = Destination.new(range else @options.range)
  @destinations[key] = destination
  @recency.push()
  @schedule.push(now)
  Usage { size: destination.finder.size(), dropped }
}

// Forgets a destination. Returns false if it was absent.
pub fn Table.remove(edit self, key: K) -> Bool {
  id = @destinations.position(key) else return false
  @destinations.swap_remove(key)
  @recency.swap_remove(id)
  @schedule.swap_remove(id)
  true
}

// Returns when to call `poll` next, unless a destination is added or reported on first. It may be
// in the past.
pub fn Table.deadline(self) -> MonotonicTime { @schedule.deadline(@ledger.next_opening()) }

// Returns the next probe to send and its destination, or none if there's none for now. Call it
// until it does.
pub fn Table.poll(edit self, now: MonotonicTime) -> (K, Probe)? {
  claim @ledger.spent == if result is none { old @ledger.spent } else { old @ledger.spent + [now] }

  // This doesn't wait for the budget, since it sends nothing, and it may be what makes a size fall
  // back.
  while @schedule.overdue(now) is some(id) {
    before = @need(id)
    @destinations.value_at(id).expire(now, @options.timing)
    @schedule.update(id, before, @need(id), now)
  }

  if now < @ledger.next_opening() { return none }
  id = try @schedule.serve(now)
  before = @need(id)
  @ledger.spend(now)
  @last_number = @last_number +% 1
  probe = @destinations.value_at(id).poll(now, @options.timing, @last_number)
    else panic("a destination that's due has a probe to send")
  @schedule.update(id, before, @need(id), now)
  (@destinations.key_at(id), probe)
}

// Reports that a probe was acknowledged at `now`. Report it however late it is: one that's
// `rejected` for having been given up may still show that the path is slow.
pub fn Table.probe_arrived(edit self, key: K, probe: Probe, now: MonotonicTime) -> Outcome {
  timing = @options.timing
  @report(key, now, (edit destination) => destination.probe_arrived(probe, now, timing))
}

// Reports a complaint that a probe was too big for a hop that carries `limit`.
pub fn Table.probe_refused(
  edit self,
  key: K,
  probe: Probe,
  limit: Int,
  now: MonotonicTime,
) -> Outcome {
  @report(key, now, (edit destination) => destination.probe_refused(probe, limit))
}

// The reports about data are a Finder's, and the caller must have checked that it sent the packet.
// Each takes the time, since it may put the destination in line for a probe.
pub fn Table.data_arrived(edit self, key: K, size: u16, now: MonotonicTime) -> Outcome {
  @report(key, now, (edit destination) => {
    destination.data_arrived(size)
    true
  })
}

pub fn Table.data_lost(edit self, key: K, size: u16, now: MonotonicTime) -> Outcome {
  @report(key, now, (edit destination) => {
    destination.data_lost(size)
    true
  })
}

pub fn Table.data_refused(edit self, key: K, size: u16, limit: Int, now: MonotonicTime) -> Outcome {
  @report(key, now, (edit destination) => destination.data_refused(size, limit))
}

pub fn Table.time_packet(
  edit self,
  key: K,
  size: u16,
  sent: MonotonicTime,
  now: MonotonicTime,
) -> Outcome {
  timing = @options.timing
  @report(key, now, (edit destination) => {
    destination.time_packet(size, sent, now, timing)
    true
  })
}

fn Table.report(
  edit self,
  key: K,
  now: MonotonicTime,
  tell: fn(edit Destination) -> Bool,
) -> Outcome {
  id = @destinations.position(key) else return :absent
  before = @need(id)
  is_accepted = tell(edit @destinations.value_at(id))
  @schedule.update(id, before, @need(id), now)
  if is_accepted { :accepted } else { :rejected }
}

fn Table.need(self, id: Size) -> Need {
  proved require id < @count()

  destination = @destinations.value_at(id)
  deadline = destination.finder.deadline()
  if destination.finder.awaited() is not none { return Need { line: :awaiting, deadline } }
  Need { line: if destination.is_urgent { :urgent } else { :ordinary }, deadline }
}
