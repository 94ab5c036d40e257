// Laws about several calls. This file is only here for its proofs, and can't be imported by users.

import ./core/finder { Finder, Probe, Timing }

// Everything that can happen to a finder, apart from a complaint.
pub type Event =
  | poll(MonotonicTime, Timing)
  | probe_arrived(Probe)
  | data_arrived(u16)
  | data_lost(u16)

// Starting from a settled size, it takes more than two lost probes to lower it, whatever else is
// lost. Returns how many probes were lost.
pub fn count_lost_probes(edit finder: Finder, events: [Event]) -> Int {
  require finder.status() is :settled

  claim if result <= 2 { finder.size() >= (old finder).size() }

  var lost = 0
  for at, event in events {
    invariant finder.strikes() <= lost <= at

    match event {
      :poll(now, timing) => {
        if finder.awaited() is not none and now >= finder.deadline() { lost += 1 }
        _ = finder.poll(now, timing)
      }
      :probe_arrived(probe) => _ = finder.probe_arrived(probe)
      :data_arrived(size) => finder.data_arrived(size)
      :data_lost(size) => finder.data_lost(size)
    }
  }

  lost
}
