// The record that's kept for each path. It runs a Search against the clock, with one probe out at a
// time. This file weighs what becomes of each packet, and finder_timing.stet decides when things
// are due.
//
// A lost probe only says something about its size if the path was working. So before a lost size is
// tried again, a tiny *witness* probe has to get through. An outage of any length then counts as
// one loss, and the witnesses that go missing measure the background loss.

must not panic

import ./loss { BackgroundLoss, max_misses, min_misses }
import ./search { Search }
import ./sizes { PacketSize, SizeRange, min_size }
import ./wait { Stretch, max_stretch }

part finder_timing

pub data Timing {
  // The shortest wait for an acknowledgment. On a slow path the wait grows, up to 64 times this.
  timeout: Duration = 1s,
  // How long a settled search rests before it looks for a change. This is RFC 8899's figure.
  search_interval: Duration = 10m,
} where timeout > 0s and search_interval > 0s

// A packet to send, padded to exactly `size` bytes.
pub data Probe { number: u32, size: PacketSize }

// A path is `blocked` if it carries tiny packets, but not those of the floor's size.
pub type Status = searching | settled | blocked

// A `trial` is a probe of the size that the search chose.
type Awaiting = nothing | trial | witness

// The fields, here and in Search, are in an order that needs no padding between them.
pub type Finder {
  // When the probe that's out counts as lost. If none is out, the earliest time to send the next.
  due: MonotonicTime = MonotonicTime.distant_past(),
  next_search: MonotonicTime = MonotonicTime.distant_past(),
  given_up_sent: MonotonicTime = MonotonicTime.distant_past(),
  last_number: u32 = 0,
  search: Search,
  loss: BackgroundLoss = BackgroundLoss.new(),
  awaiting: Awaiting = :nothing,
  // False from when a trial is given up until any probe is acknowledged.
  is_witnessed: Bool = true,
  // Whether it was given a remembered size, and no probe has been acknowledged or given up yet.
  is_resuming: Bool = false,
  // Whether a probe has turned out to be only late, since the last trial was given up.
  was_late: Bool = false,
  lost_witnesses: u8 = 0,
  // How many data packets have been lost since a packet as large as any of them arrived, and the
  // largest of their sizes.
  unexplained_losses: u8 = 0,
  largest_lost: u16 = 0,
  // The size of the probe that `given_up` returns, how many have been sent since, and whether there
  // is one. As a record with its whole number and `given_up_sent`, it would take a Finder past 64
  // bytes.
  given_up_size: PacketSize = min_size,
  given_up_age: u8 = 0,
  is_given_up_kept: Bool = false,
  // The waits for data and for probes. Small packets can be much faster than a probe, so while
  // there's a size to probe, they only shorten the first.
  stretch: Stretch = 1,
  probe_stretch: Stretch = 1,
}
  claim @stretch <= @probe_stretch
  claim @lost_witnesses <= patience + max_doublings and @unexplained_losses <= max_misses
  // It keeps the range that it was made with, which a Search stays within.
  claim every pub method { @range() == (old self).range() }
  // Only an acknowledged probe raises the working size.
  claim every pub method except [probe_arrived] { @size() <= (old self).size() }
  // Only an overdue probe or a complaint lowers it.
  claim every pub method except [poll, expire, probe_refused, data_refused] {
    @size() >= (old self).size()
  }
  // Losses of one size are never held against another.
  claim every pub method { @size() == (old self).size() or @strikes() == 0 }
  // It takes an arrival to show that the floor gets through.
  claim every pub method except [probe_arrived, data_arrived] {
    if @search.floor is :carried { old @search.floor is :carried }
  }
  // Whatever becomes of data, a probe for a larger size is seen through.
  claim every pub method except [
    poll,
    expire,
    probe_arrived,
    time_packet,
    probe_refused,
    data_refused,
  ] {
    if (old self).awaited() is some(probe) and probe.size > (old self).size() {
      @awaited() == probe and @deadline() == (old self).deadline()
    }
  }
  // Whatever puts `due` off puts the next search off too, which `set_due` sees to.
  claim every pub method {
    if @due > old @due and @search.is_open() { @next_search >= @due }
  }
  // Only an acknowledgment changes the wait, so no loss or outage can.
  claim every pub method except [probe_arrived, time_packet] {
    @stretch == old @stretch and @probe_stretch == old @probe_stretch
  }
  // Only `poll` sends a probe, and only it and `expire` count one as lost.
  claim every pub method except [poll, expire] {
    (@awaited() is none or @awaited() == (old self).awaited())
      and (@given_up() is none or @given_up() == (old self).given_up())
      and @strikes() <= (old self).strikes()
  }

// A `remembered` size is probed first, and if that arrives, the finder settles there with no
// search. One above the ceiling counts as the ceiling, and one below the floor is ignored.
pub fn Finder.new(range: SizeRange = SizeRange {}, remembered: Int? = none) -> Finder {
  claim result.size() == range.floor and result.awaited() is none and result.strikes() == 0
  claim result.search.floor is :untried and result.given_up() is none
  claim result.range() == range
  claim (remembered is some(size) and size >= range.floor)
    or identical(result, Finder { search: Search.new(range) })

  if remembered is some(size) and Search.resume(range, size) is some(search) {
    return Finder { search, is_resuming: true }
  }

  Finder { search: Search.new(range) }
}

// Returns the working size, which is the largest packet to send data in.
pub fn Finder.size(self) -> PacketSize { @search.size }

pub fn Finder.status(self) -> Status {
  claim if result is :settled { @strikes() == 0 and @search.floor is :carried }
  claim (result is :blocked) == (@search.floor is :blocked)

  if @search.floor is :blocked { return :blocked }
  if @search.next_size() is none { :settled } else { :searching }
}

// Returns the probe that has been sent, and has been neither answered nor given up.
pub fn Finder.awaited(self) -> Probe? {
  match @awaiting {
    :nothing => none
    :trial => Probe { number: @last_number, size: try @search.next_size() }
    :witness => Probe { number: @last_number, size: min_size }
  }
}

// Gives up on a probe that's overdue, and returns the next one if it's time to send it.
pub fn Finder.poll(edit self, now: MonotonicTime, timing: Timing = Timing {}) -> Probe? {
  claim if result is some(probe) {
    @awaited() == probe and probe.size <= @search.range.ceiling
  } else {
    @awaited() is none or @awaited() == (old self).awaited()
  }

  claim if @given_up() is some(probe) {
    (old self).given_up() == probe or (old self).awaited() == probe
  }

  // The working size falls only when at least the third probe of that size in a row is lost.
  spec is_strike = (old self).is_overdue(now) and (old self).awaited()?.size == (old self).size()
  claim @strikes() <= (old self).strikes() + Int(is_strike)
  claim if @size() < (old self).size() { is_strike and (old self).strikes() >= 2 }

  if now < @deadline() { return none }
  @give_up(now, timing)
  if now < @deadline() { return none }

  if @search.next_size() is none { @search.reopen() }

  @awaiting = if @search.is_repeating() and not @is_witnessed { :witness } else { :trial }
  @last_number = @last_number +% 1
  if @given_up_age < u8.max_value() { @given_up_age += 1 } else { @is_given_up_kept = false }
  @set_due(now + @probe_wait(timing), now, timing)
  @awaited()
}

// Gives up on a probe that's overdue, as `poll` does, but doesn't send the next.
internal fn Finder.expire(edit self, now: MonotonicTime, timing: Timing) {
  claim if (old self).is_overdue(now) { @awaited() is none } else { identical(self, old self) }
  claim @rests_if_ended(old self, now, timing)
  claim if @given_up() is some(probe) {
    (old self).given_up() == probe or (old self).awaited() == probe
  }

  spec is_strike = (old self).is_overdue(now) and (old self).awaited()?.size == (old self).size()
  claim @strikes() <= (old self).strikes() + Int(is_strike)
  claim if @size() < (old self).size() { is_strike and (old self).strikes() >= 2 }

  if @awaited() is not none and now >= @due { @give_up(now, timing) }
}

// Reports that the far end received all of a probe, and that its acknowledgment came at `now`.
// Returns false unless it's the one that's awaited. One that was given up may still show that the
// path is slow, but says nothing about the size. `timing` has to be what `poll` is given.
pub fn Finder.probe_arrived(edit self, probe: Probe, now: MonotonicTime, timing: Timing) -> Bool {
  claim result == ((old self).awaited() == probe)
  claim result or (old self).given_up() == probe or identical(self, old self)
  claim result or (identical(@search, old @search) and @awaited() == (old self).awaited())
  claim @size() == if result { max((old self).size(), probe.size) } else { (old self).size() }
  claim if result { @is_prompt() }
  claim @rests_if_ended(old self, now, timing)

  if @awaited() != probe {
    if @given_up() == probe { @time_packet(probe.size, @given_up_sent, now, timing) }
    return false
  }

  is_trial = @awaiting is :trial
  if is_trial or not @was_late {
    @time_packet(probe.size, @awaited_sent(timing), now, timing)
    @probe_stretch = @stretch
  }

  @awaiting = :nothing
  @set_due(MonotonicTime.distant_past(), now, timing)
  if is_trial { @weigh_arrival() }

  @loss.add_arrival()
  @is_witnessed = true
  @is_resuming = false
  @lost_witnesses = 0
  true
}

// Reports that a data packet of this size arrived. Report arrivals and losses in the order that the
// packets were sent, or scattered losses will look like a run, and cost a probe.
pub fn Finder.data_arrived(edit self, size: u16) {
  claim @is_prompt()

  // This isn't a witness, since it may have been sent before the last probe.
  @end_outage()

  if size >= @largest_lost { @excuse_losses() }
  if not @has_lost_run() { @loss.add_arrival() }

  // A full packet is as good as a probe of the working size. But a remembered size needs its probe
  // to set `next_search`, or that would be due as soon as it had settled.
  if size != @size() or @is_resuming { return }
  if @search.floor is :blocked { @search.doubt() }
  if @search.is_checking() {
    @weigh_arrival()
    @stop_waiting()
  }
}

// Reports that a data packet of this size was lost. That never lowers the working size by itself,
// but a run of losses has it probed again.
pub fn Finder.data_lost(edit self, size: u16) {
  // A packet that was cut before a fallback says nothing about the size that replaced it.
  claim if size > (old self).size() { identical(self, old self) }

  // Any other loss counts, and the count can't reach `max_misses`, so a run always brings a check.
  claim if size <= (old self).size() {
    @search.is_in_doubt() or old @unexplained_losses < @unexplained_losses < max_misses
  }

  if size > @size() { return }
  if not @has_lost_run() {
    @unexplained_losses += 1
    @largest_lost = max(@largest_lost, size)
  }

  if not @has_lost_run() or @search.is_in_doubt() { return }
  if @awaited() is none { @stop_waiting() }  // A new doubt cuts short any pause.
  @search.doubt()
}

// Reports a complaint that a probe was too big for a hop that carries `limit`. Returns false, and
// changes nothing, unless it's the awaited probe and the complaint is plausible.
pub fn Finder.probe_refused(edit self, probe: Probe, limit: Int) -> Bool {
  claim result == ((old self).awaited() == probe and (old self).is_plausible(probe.size, limit))
  claim result or identical(self, old self)
  claim if probe.size > (old self).size() { @size() == (old self).size() }

  @awaited() == probe and @data_refused(probe.size, limit)
}

// Reports a complaint that a data packet of this size was too big for a hop that carries `limit`.
// The caller must have checked that it sent that packet, as a Sender does. Returns false, and
// changes nothing, if the complaint isn't plausible.
pub fn Finder.data_refused(edit self, size: u16, limit: Int) -> Bool {
  claim result == (old self).is_plausible(size, limit)
  claim result or identical(self, old self)
  claim if size > (old self).size() { @size() == (old self).size() }
  claim if result and size <= (old self).size() { @size() <= limit }

  if not @is_plausible(size, limit) { return false }
  if size <= @size() { @forget_losses() }  // They may not have fit either.
  next = @search.next_size()
  @search.note_complaint(size, u16(limit))
  if @search.next_size() != next { @stop_waiting() }
  true
}

// A hop inside a tunnel may name a limit that the packet was within, because it doesn't allow for
// the tunnel's header. A limit below the floor is a known way to attack a sender (RFC 8899, 4.6.2).
// Neither is believed, so the probes have to find out.
pub fn Finder.is_plausible(self, size: u16, limit: Int) -> Bool {
  @search.range.floor <= limit < size <= @search.range.ceiling
}

// Whether the working size is due a check, for any reason.
internal fn Finder.is_in_doubt(self) -> Bool { @search.is_in_doubt() }

// Whether more data has been lost than luck would explain. Further losses aren't counted until the
// run is excused or forgotten, so arrivals aren't either, or the path would look cleaner than it
// is.
internal fn Finder.has_lost_run(self) -> Bool {
  @unexplained_losses >= min_misses and @unexplained_losses >= @loss.misses_needed()
}

// The lost data has turned out to fit, so it was background loss.
fn Finder.excuse_losses(edit self) {
  @loss.add_losses(@unexplained_losses)
  @forget_losses()
}

fn Finder.forget_losses(edit self) {
  @unexplained_losses = 0
  @largest_lost = 0
}

fn Finder.give_up(edit self, now: MonotonicTime, timing: Timing) {
  // After a late acknowledgment, the next loss neither lowers the size nor rules one out.
  claim if old @was_late {
    @size() == (old self).size()
      and @search.limit == old @search.limit
      and @search.floor == old @search.floor
  }

  if @awaiting is :nothing { return }
  @keep_given_up(now, timing)
  if @awaiting is :witness { @count_lost_witness() }
  @set_due(@end_of_pause(now, timing), now, timing)
  if replace(edit @awaiting, :nothing) is :trial { @weigh_miss() }
}

// Tells the search that a packet of its next size got through.
fn Finder.weigh_arrival(edit self) {
  @loss.add_losses(@search.note_arrival())
  @excuse_losses()
}

// Tells the search that its trial was given up, unless that would rule a size out just after a late
// acknowledgment.
fn Finder.weigh_miss(edit self) {
  was_checking = @search.is_checking()
  misses_needed = @loss.misses_needed()
  if not (@was_late and @search.is_last_try(misses_needed)) { @search.note_miss(misses_needed) }
  @was_late = false
  if was_checking and not @search.is_checking() { @forget_losses() }  // They didn't fit.
  @is_witnessed = false
  @is_resuming = false
}

pub spec fn Finder.range(self) -> SizeRange { @search.range }

// How many probes of the working size have been lost in a row.
pub spec fn Finder.strikes(self) -> Int { @search.strikes }

// Whether a call of `poll` at this time would count a probe as lost.
pub spec fn Finder.is_overdue(self, now: MonotonicTime) -> Bool {
  @awaited() is not none and now >= @due
}

// Whether a search that has ended since `before` rests for the whole interval from `now`.
spec fn Finder.rests_if_ended(self, before: Finder, now: MonotonicTime, timing: Timing) -> Bool {
  if before.search.is_open() and @search.next_size() is none {
    @deadline() >= now + timing.search_interval
  }
}

// Whether no outage is slowing the probes: one that's wanted is out or due, and the next outage
// starts afresh.
spec fn Finder.is_prompt(self) -> Bool {
  @lost_witnesses == 0
    and if @status() is :searching and @awaiting is :nothing {
      @deadline() == MonotonicTime.distant_past()
    }
}
