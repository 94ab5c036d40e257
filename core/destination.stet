// What a table keeps for one destination: a Finder, and whether it's urgent.
//
// Every Finder numbers its probes from 1, so one Finder's acknowledgment would pass for another's.
// A table's probes go out under numbers of the table's own, and are translated back here.

must not panic

import ./finder { Finder, Probe, Timing }
import ./sizes { SizeRange }

// What a Finder has just been told, as far as that bears on urgency.
type News = data_lost(u16) | data_arrived(u16) | other

pub type Destination {
  pub readonly finder: Finder,
  // The table's numbers for the Finder's awaited probe, and for the one that it has given up.
  awaited_number: u32 = 0,
  given_up_number: u32 = 0,
  // Whether it goes in the table's urgent line. `is_urgent_after` is the whole rule.
  pub readonly is_urgent: Bool = false,
  // Every probe that `poll` has returned.
  pub readonly handed_out: ProofOnly<List<Probe>> = proof_only([]),
}
  claim if @finder.awaited() is some(probe) {
    @handed_out.has(Probe { ..probe, number: @awaited_number })
  }
  claim if @finder.given_up() is some(probe) {
    @handed_out.has(Probe { ..probe, number: @given_up_number })
  }
  claim if @is_urgent { @finder.is_in_doubt() }
  claim every pub method except [poll] { @handed_out == old @handed_out }
  claim every pub method { @finder.range() == (old @finder).range() }

pub fn Destination.new(range: SizeRange, remembered: Int? = none) -> Destination {
  Destination { finder: Finder.new(range, remembered) }
}

// Gives up on a probe that's overdue.
pub fn Destination.expire(edit self, now: MonotonicTime, timing: Timing) {
  claim @follows_by_expiry(old self, now)

  awaited = @finder.awaited() else return
  if now < @finder.deadline() { return }
  @finder.expire(now, timing)
  if @finder.given_up() == awaited { @given_up_number = @awaited_number }
  @is_urgent = is_urgent_after(:other, @is_urgent, @finder)
}

// Returns the next probe under this number, if it's time to send it.
pub fn Destination.poll(edit self, now: MonotonicTime, timing: Timing, number: u32) -> Probe? {
  claim @has_lost_one_at_most(old self, now)
  claim if result is some(probe) {
    probe.number == number and @handed_out == old @handed_out + [probe]
  }

  @expire(now, timing)
  probe = try @finder.poll(now, timing)
  @awaited_number = number
  @handed_out = proof_only(@handed_out + [Probe { ..probe, number }])
  Probe { ..probe, number }
}

pub fn Destination.probe_arrived(
  edit self,
  probe: Probe,
  now: MonotonicTime,
  timing: Timing,
) -> Bool {
  original = @original(probe) else return false
  @tell(:other, (edit finder) => finder.probe_arrived(original, now, timing))
}

pub fn Destination.probe_refused(edit self, probe: Probe, limit: Int) -> Bool {
  original = @original(probe) else return false
  @tell(:other, (edit finder) => finder.probe_refused(original, limit))
}

pub fn Destination.time_packet(
  edit self,
  size: u16,
  sent: MonotonicTime,
  now: MonotonicTime,
  timing: Timing,
) {
  @finder.time_packet(size, sent, now, timing)
}

pub fn Destination.data_arrived(edit self, size: u16) {
  @tell(:data_arrived(size), (edit finder) => finder.data_arrived(size))
}

pub fn Destination.data_lost(edit self, size: u16) {
  @tell(:data_lost(size), (edit finder) => finder.data_lost(size))
}

pub fn Destination.data_refused(edit self, size: u16, limit: Int) -> Bool {
  @tell(:other, (edit finder) => finder.data_refused(size, limit))
}

// Passes a report on to the Finder, and then decides whether the destination is urgent.
fn Destination.tell<R>(edit self, news: News, call: fn(edit Finder) -> R) -> R {
  answer = call(edit @finder)
  @is_urgent = is_urgent_after(news, @is_urgent, @finder)
  answer
}

// A run of lost data makes a destination urgent, for as long as the Finder's doubt lasts. That ends
// when the size is confirmed, falls back or is found blocked.
fn is_urgent_after(news: News, was_urgent: Bool, finder: Finder) -> Bool {
  match news {
    :data_lost(size) if size <= finder.size() and finder.has_lost_run() => true
    // A full packet confirms the size, even where the Finder still has a check waiting.
    :data_arrived(size) if size == finder.size() => false
    else => was_urgent and finder.is_in_doubt()
  }
}

// Returns the Finder's own version of a probe that was handed out, if it's awaited or kept.
fn Destination.original(self, probe: Probe) -> Probe? {
  if probe.number == @awaited_number and @finder.awaited()?.size == probe.size {
    @finder.awaited()
  } else if probe.number == @given_up_number and @finder.given_up()?.size == probe.size {
    @finder.given_up()
  } else {
    none
  }
}

// Whether at most one probe has counted as lost since `before`, and only one that was out and
// overdue. The size has then fallen only if that was at least the third of that size in a row, and
// the wait is the same.
pub spec fn Destination.has_lost_one_at_most(
  self,
  before: Destination,
  now: MonotonicTime,
) -> Bool {
  was = before.finder
  is_strike = was.is_overdue(now) and was.awaited()?.size == was.size()
  @finder.strikes() <= was.strikes() + Int(is_strike)
    and (@finder.size() == was.size()
      or (@finder.size() < was.size() and is_strike and was.strikes() >= 2))
    and @finder.wait() == was.wait()
}

// Whether this is `before`, or what's left of it once its probe has been given up.
pub spec fn Destination.follows_by_expiry(self, before: Destination, now: MonotonicTime) -> Bool {
  identical(self, before)
    or (@finder.awaited() is none
      and @handed_out == before.handed_out
      and @has_lost_one_at_most(before, now))
}
