// Laws about several calls. This file is only here for its proofs, and can't be imported by users.

import ./core/finder { Finder, Probe, Timing }
import ./core/loss { max_misses, min_misses }
import ./core/search { Search }
import ./core/sizes { SizeRange }

// Everything that can happen to a finder, apart from a complaint.
pub type Event =
  | poll(MonotonicTime, Timing)
  | probe_arrived(Probe, MonotonicTime, Timing)
  | time_packet(u16, MonotonicTime, MonotonicTime, Timing)
  | data_arrived(u16)
  | data_lost(u16)

// Starting from a settled size, it takes more than two lost probes to lower it, whatever else is
// lost. Returns how many probes were lost.
pub fn count_lost_probes(edit finder: Finder, events: [Event]) -> Int {
  require finder.status() is :settled

  claim if result <= 2 { finder.size() >= (old finder).size() }

  var lost = 0
  for at, event in events {
    invariant finder.strikes() <= lost <= at

    match event {
      :poll(now, timing) => {
        if finder.awaited() is not none and now >= finder.deadline() { lost += 1 }
        _ = finder.poll(now, timing)
      }
      :probe_arrived(probe, now, timing) => _ = finder.probe_arrived(probe, now, timing)
      :time_packet(size, sent, now, timing) => finder.time_packet(size, sent, now, timing)
      :data_arrived(size) => finder.data_arrived(size)
      :data_lost(size) => finder.data_lost(size)
    }
  }

  lost
}

// If a remembered size's probe is answered, that one probe settles a new finder there, and no other
// is due until one search interval after that answer.
pub fn resume_unchanged_path(
  range: SizeRange,
  remembered: Int,
  sent: MonotonicTime,
  answered: MonotonicTime,
  timing: Timing,
) -> Finder {
  require remembered >= range.floor

  claim result.status() is :settled and result.size() == min(remembered, range.ceiling)
  claim result.deadline() == answered + timing.search_interval

  var finder = Finder.new(range, remembered)
  if finder.poll(sent, timing) is some(probe) { _ = finder.probe_arrived(probe, answered, timing) }
  finder
}

// Before which probes lost data casts doubt on the working size. The pattern repeats without end.
pub type Doubts = List<Bool> where it.size > 0

// A new search of a path that loses only the probes that are too large ends on the right answer,
// however often it's doubted.
pub fn search_new_path(
  range: SizeRange,
  capacity: Int,
  misses_needed: u8,
  doubts: Doubts,
) -> Search {
  require min_misses <= misses_needed <= max_misses

  claim terminates
  claim result.size == capacity.clamp(range.floor, range.ceiling)
  claim result.floor == if capacity < range.floor { :blocked } else { :carried }

  var search = Search.new(range)
  finish(edit search, capacity, misses_needed, doubts)
  search
}

// A remembered size that such a path no longer carries doesn't keep a search from the right answer.
pub fn resume_shrunken_path(
  range: SizeRange,
  remembered: Int,
  capacity: Int,
  misses_needed: u8,
  doubts: Doubts,
) -> Search {
  require min_misses <= misses_needed <= max_misses and capacity < remembered

  claim terminates
  claim result.size == capacity.clamp(range.floor, range.ceiling)
  claim result.floor == if capacity < range.floor { :blocked } else { :carried }

  var search = Search.resume(range, remembered) else Search.new(range)
  finish(edit search, capacity, misses_needed, doubts)
  search
}

// Whatever a search believed before such a path shrank, doubting the working size puts it right.
pub fn search_shrunken_path(edit search: Search, capacity: Int, misses_needed: u8, doubts: Doubts) {
  require min_misses <= misses_needed <= max_misses and capacity < search.size

  claim terminates
  claim search.size == max(capacity, old search.range.floor)
  claim search.floor == if capacity < old search.range.floor { :blocked } else { :carried }

  search.doubt()
  finish(edit search, capacity, misses_needed, doubts)
}

// However such a path has changed since a search settled, reopening the search puts it right.
pub fn search_changed_path(edit search: Search, capacity: Int, misses_needed: u8, doubts: Doubts) {
  require min_misses <= misses_needed <= max_misses and search.next_size() is none

  claim terminates
  claim search.size == capacity.clamp(old search.range.floor, old search.range.ceiling)
  claim search.floor == if capacity < old search.range.floor { :blocked } else { :carried }

  search.reopen()
  finish(edit search, capacity, misses_needed, doubts)
}

fn finish(edit search: Search, capacity: Int, misses_needed: u8, doubts: Doubts) {
  proved require min_misses <= misses_needed <= max_misses
  proved require is_on_course(search, capacity)

  claim terminates
  claim search.next_size() is none and search.range == old search.range
  claim is_on_course(search, capacity)

  var turn = 0
  while search.next_size() is some(size) {
    // The prover finds this by itself, but it's why the search ends on the right size.
    invariant is_on_course(search, capacity) and search.range == old search.range
    decreases (
      Int(search.next_size() is not none),
      Int(search.floor is :blocked),
      Int(search.size > max(capacity, search.range.floor)),
      search.limit - search.size,
      Int(search.floor is :untried),
      Int(search.suspect else 65_536) - search.size,
      max_misses - search.misses,
      Int(search.is_checking() and search.size <= capacity),
      max_misses - search.strikes,
    )

    if doubts[turn] { search.doubt() }
    prove search.next_size() == size  // So the probe that's sent is the one whose fate is noted.
    turn = (turn + 1) % doubts.size
    if size <= capacity { _ = search.note_arrival() } else { search.note_miss(misses_needed) }
  }
}

// Whether nothing that fits has been ruled out for good, and a working size that doesn't fit is due
// a probe.
spec fn is_on_course(search: Search, capacity: Int) -> Bool {
  is_open = search.limit >= min(capacity, search.range.ceiling)
  match search.floor {
    :untried => is_open
    :carried => is_open and (search.size <= capacity or search.is_in_doubt())
    :blocked => capacity < search.range.floor or search.is_checking()
  }
}
