// Runs a Finder on a silent path that loses only what's too large, for the tests in this folder.

import ./finder { Finder, Probe, Timing }

// An acknowledgment that the path has yet to deliver.
pub data Answer { time: MonotonicTime, probe: Probe }

pub data Rig {
  finder: Finder = Finder.new(),
  now: MonotonicTime = MonotonicTime.distant_past(),
  answers: Deque<Answer> = Deque(),
  // When `run` sent each probe.
  send_times: List<MonotonicTime> = [],
}

pub fn Rig.answer(edit self, probe: Probe) -> Bool { @finder.probe_arrived(probe, @now, Timing {}) }

// Lets the deadline come, and returns the probe that's then sent.
pub fn Rig.next_probe(edit self) -> Probe? {
  @now = max(@now, @finder.deadline())
  @finder.poll(@now)
}

// Runs for `span` on a path that carries `path_size`, and returns the sizes that were probed. Any
// answer that takes less than the timeout has to be believed.
pub fn Rig.run(edit self, span: Duration, path_size: Int, round_trip: Duration = 0s) -> List<Int> {
  end = @now + span
  var probed = List<Int>()
  loop {
    if @answers.first() is some(Answer { time, probe }) and time < min(@finder.deadline(), end) {
      @now = time
      @answers.pop_front()
      expect @answer(probe) or round_trip >= Timing {}.timeout
    } else if @finder.deadline() < end {
      probe = @next_probe() else continue
      probed.push(probe.size)
      @send_times.push(@now)
      if probe.size <= path_size {
        @answers.push_back(Answer { time: @now + round_trip, probe })
      }
    } else {
      @now = end
      return probed
    }
  }
}

// Returns a rig that has found `path_size`, and has seen enough data arrive to trust the path.
pub fn settled_at(path_size: Int) -> Rig {
  var rig = Rig {}
  _ = rig.run(1m, path_size)
  for _ in 0..255 { rig.finder.data_arrived(rig.finder.size()) }
  rig
}

pub fn Rig.lose_data(edit self, count: Int, size: u16) {
  for _ in 0..count { @finder.data_lost(size) }
}
