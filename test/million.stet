// Checks a table's time and memory at a million destinations, in a built program.

import pathsize { Budget, Probe, Table, TableOptions }
import ./memory_use { peak_bytes, report_skipped }

const count = 1_000_000
const max_bytes_each = 256
const round_trip = 40ms

type Address = [u8; 16]
type Answer { time: MonotonicTime, address: Address, probe: Probe }

fn address_of(number: Int) -> Address {
  var address = [u8(0); 16]
  address.store_be64(0, 0x2001_0db8_0000_0000)
  address.store_be64(8, u64(number))
  address
}

// Runs until `end` on paths that carry 1392 bytes, and returns how many probes were handed out.
fn run(edit peers: Table<Address>, start: MonotonicTime, end: MonotonicTime) -> Int {
  var now = start, answers = Deque<Answer>(), probes = 0
  while now < end {
    while answers.first() is some(answer) and answer.time <= now {
      _ = peers.probe_arrived(answer.address, answer.probe, now)
      answers.pop_front()
    }

    while peers.poll(now) is some((address, probe)) {
      probes += 1
      if probe.size <= 1392 {
        answers.push_back(Answer { time: now + round_trip, address, probe })
      }
    }

    now = min(peers.deadline(), answers.first()?.time else end)
  }

  probes
}

// Returns how many of the million destinations from `first` on have settled at 1392.
fn count_settled(peers: Table<Address>, first: Int) -> Int {
  var settled = 0
  for number in first..first + count {
    address = address_of(number)
    settled += Int(peers.status(address) == :settled and peers.size(address) == 1392)
  }

  settled
}

fn main() -> u8 {
  before = peak_bytes()
  began = Clock.monotonic()
  start = MonotonicTime.distant_past()
  budget = Budget { probes: 100_000, period: 100ms }
  var peers = Table<Address>.new(TableOptions { capacity: count, budget })
  for number in 0..count { _ = peers.use(address_of(number), start) }
  probes = run(edit peers, start, start + 1m)
  took = Clock.monotonic() - began

  settled = count_settled(peers, 0)
  Console.print("{settled} destinations settled, by {probes} probes, in {took}")
  if settled != count or took >= 1m { return 1 }

  // A million others push those out, in order. Then each stands in the urgent line, and each has a
  // probe out, so that all of the table's queues have been full.
  var now = start + 1m
  for number in count..2 * count {
    if peers.use(address_of(number), now).dropped != address_of(number - count) { return 1 }
    for _ in 0..10 { _ = peers.data_lost(address_of(number), 1200, now) }
  }

  for _ in 0..10 {
    while peers.poll(now) is not none {}
    now += 100ms
  }

  if peers.count() != count { return 1 }

  // A third million have their size remembered, so the budget lets them all settle in a second.
  for number in 2 * count..3 * count { _ = peers.use(address_of(number), now, remembered: 1392) }
  resuming_probes = run(edit peers, now, now + 1s)
  resumed = count_settled(peers, 2 * count)
  Console.print("{resumed} settled at a remembered size, by {resuming_probes} probes")
  if resumed != count or resuming_probes != count { return 1 }

  (some(first), some(peak)) = (before, peak_bytes()) else {
    report_skipped()
    return 0
  }

  bytes_each = (peak - first).ceil_div(count)
  Console.print("a table takes at most {bytes_each} bytes for each destination")
  if bytes_each <= max_bytes_each { 0 } else { 1 }
}
