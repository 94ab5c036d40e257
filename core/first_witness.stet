// The first witness that a Sender has sent since anything arrived, which is kept to be timed.
// sender.stet says why, and what else times a late answer.

must not panic

import ./finder { Finder, Probe, Timing }
import ./sizes { min_size }

// This takes 6 bytes. A whole time, or the padding that comes with a u32, would add to each Sender.
pub type FirstWitness { number: [u8; 4] = [0; 4], sent_tick: u16 = 0 }

pub fn FirstWitness.new() -> FirstWitness { FirstWitness {} }

pub fn FirstWitness.probe(self) -> Probe { Probe { number: @number.load_be32(0), size: min_size } }

// Keeps a probe that the finder has just returned, if it's the first witness.
pub fn FirstWitness.note_sent(
  edit self,
  probe: Probe,
  finder: Finder,
  now: MonotonicTime,
  timing: Timing,
) {
  if probe.size == min_size and not finder.has_lost_witness() {
    @number = probe.number.be_bytes()
    @sent_tick = tick(now, timing)
  }
}

// Returns when an acknowledged probe was sent, to within a timeout, if it's the first witness of an
// outage that hasn't ended, and the finder won't time it.
pub fn FirstWitness.send_time(
  self,
  probe: Probe,
  finder: Finder,
  now: MonotonicTime,
  timing: Timing,
) -> MonotonicTime? {
  if probe != @probe() or not finder.has_lost_witness() or finder.given_up() == probe {
    return none
  }

  now - timing.timeout * Int(tick(now, timing) -% @sent_tick)
}

// Returns the time in whole timeouts, which wraps around long after any wait has ended.
fn tick(now: MonotonicTime, timing: Timing) -> u16 {
  u16.wrap((now - MonotonicTime.distant_past()) / timing.timeout)
}
