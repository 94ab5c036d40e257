// A Finder's timing: its deadline, its waits, the pauses in an outage, and late acknowledgments.
//
// A path that's slower than the wait looks like an outage, until a probe that was given up is
// acknowledged after all. There's room to keep one of those, and to time it. A Sender keeps two
// more packets for this, as sender.stet explains.
//
// On a slow link a large probe may be late where a witness is prompt. But a link keeps its packets
// in order, so some late acknowledgment then comes before the witness's. After one of those, the
// next loss rules nothing out, and the witness doesn't shorten the wait.

part of finder

// This many witnesses may be lost in a row by chance. Any more are put down to an outage, which
// isn't background loss, and the pause between them starts to double.
const patience = 4

// The pause stops growing at 2^6 timeouts. That's long enough to time a witness on the slowest
// path.
const max_doublings = 6

// What's known of a probe that was given up.
type Verdict = unknown | late | overtaken

// ## The deadline

// Returns when to call `poll` next, unless something arrives first. It may be in the past.
pub fn Finder.deadline(self) -> MonotonicTime {
  if @awaiting is :nothing and @search.next_size() is none { max(@due, @next_search) } else { @due }
}

// Sets `due`, and plans the next search in case one that's open ends by then. That can't wait until
// it does end, since complaints and data may end it, and they come with no time. A search that has
// ended keeps its plan, so call this before telling it what became of a probe.
fn Finder.set_due(edit self, due: MonotonicTime, now: MonotonicTime, timing: Timing) {
  @due = due
  if @search.is_open() { @next_search = max(due, now) + timing.search_interval }
}

// Calls off any probe or pause, where the time isn't known. This has to follow any change to the
// search's next size that a probe's fate didn't make, since that's also the awaited probe's size.
fn Finder.stop_waiting(edit self) {
  @awaiting = :nothing
  @due = MonotonicTime.distant_past()
}

// Returns when the awaited probe was sent. There's no room to store that, but `due` is always one
// probe's wait after it, since `fit_waits` moves the two together.
fn Finder.awaited_sent(self, timing: Timing) -> MonotonicTime { @due - @probe_wait(timing) }

// ## The waits

// Returns how long to wait for a packet's acknowledgment before counting it as lost.
pub fn Finder.wait(self, timing: Timing = Timing {}) -> Duration {
  claim timing.timeout <= result <= timing.timeout * 64

  timing.timeout * Int(@stretch)
}

fn Finder.probe_wait(self, timing: Timing) -> Duration { timing.timeout * Int(@probe_stretch) }

// Fits the wait to a packet of this size that was sent at `sent`, and first acknowledged at `now`.
// The caller must have checked that it sent that packet. `probe_arrived` does this for probes.
pub fn Finder.time_packet(
  edit self,
  size: u16,
  sent: MonotonicTime,
  now: MonotonicTime,
  timing: Timing,
) {
  claim identical(@search, old @search) and @awaited() == (old self).awaited()

  // The next packet that takes as long is waited for.
  claim if now - sent < timing.timeout * 64 { @wait(timing) > now - sent }

  // A fast packet halves the wait, or leaves it at the timeout.
  claim if (now - sent) * 2 < timing.timeout { @stretch <= (old @stretch + 1) / 2 }

  if now - sent >= @wait(timing) { @take_back_outage() }
  @fit_waits(size, now - sent, now, timing)
  @review_given_up(size, sent)
}

// Fits both waits to a packet's round trip. The change applies to the probe that's out.
fn Finder.fit_waits(
  edit self,
  size: u16,
  round_trip: Duration,
  now: MonotonicTime,
  timing: Timing,
) {
  old_wait = @probe_wait(timing)
  stretch = wait.adjust(@stretch, round_trip, timing.timeout)
  is_too_small = size < @size() and @search.next_size() is not none
  @probe_stretch = if is_too_small { max(@probe_stretch, stretch) } else { stretch }
  @stretch = stretch

  change = if @awaiting is :nothing { 0s } else { @probe_wait(timing) - old_wait }
  @set_due(@due + change, now, timing)
}

// ## Outages

// Whether a witness has been given up, and nothing has arrived since.
internal fn Finder.has_lost_witness(self) -> Bool { @lost_witnesses > 0 }

fn Finder.count_lost_witness(edit self) {
  if @lost_witnesses < patience { @loss.add_losses(1) }
  @lost_witnesses = min(@lost_witnesses + 1, patience + max_doublings)
}

// Returns when the next probe may follow the one that's being given up. Outside an outage there's
// no pause, and it has been due since this one's wait ended.
fn Finder.end_of_pause(self, now: MonotonicTime, timing: Timing) -> MonotonicTime {
  if @awaiting is not :witness or @lost_witnesses <= patience { return @due }
  now + timing.timeout * (1 << Int(@lost_witnesses - patience))
}

fn Finder.end_outage(edit self) {
  @lost_witnesses = 0
  if @awaiting is :nothing { @stop_waiting() }
}

// The wait was too short, so the missing witnesses and data were neither loss nor an outage.
fn Finder.take_back_outage(edit self) {
  @loss.take_back_losses(min(@lost_witnesses, patience))
  @forget_losses()
  @end_outage()
}

// ## The probe that's kept to be timed

// Returns the one probe that was given up, and whose acknowledgment would still be timed.
internal fn Finder.given_up(self) -> Probe? {
  if not @is_given_up_kept { return none }
  Probe { number: @last_number -% u32(@given_up_age), size: @given_up_size }
}

// Keeps the probe that's being given up, to be timed, if it's a better choice than the one before.
fn Finder.keep_given_up(edit self, now: MonotonicTime, timing: Timing) {
  if @awaited() is some(probe) and @should_keep(probe, now, timing) {
    @given_up_size = probe.size
    @given_up_sent = @awaited_sent(timing)
    @given_up_age = 0
    @is_given_up_kept = true
  }
}

// Whether to keep a probe that's being given up, in place of the one before. The older would be
// answered first, unless a later probe has overtaken it, but a smaller one is likelier to fit. In
// an outage the older may well be lost, so each witness has a turn, which lasts for its pause. But
// if data has arrived since the older was given up, the path was working, and that one is kept for
// as long as an answer could take.
fn Finder.should_keep(self, probe: Probe, now: MonotonicTime, timing: Timing) -> Bool {
  if not @is_given_up_kept { return true }
  is_from_this_outage = @lost_witnesses >= patience and @given_up_age <= @lost_witnesses
  probe.size < @given_up_size
    or @is_witnessed
    or is_from_this_outage
    or now - @given_up_sent >= timing.timeout * max_stretch
}

// Lets go of the probe that was given up, if an acknowledgment leaves it nothing to tell.
fn Finder.review_given_up(edit self, size: u16, sent: MonotonicTime) {
  match @judge_given_up(size, sent) {
    :unknown => return
    :late => @was_late = true
    :overtaken => {}
  }

  @is_given_up_kept = false
}

// Returns what a packet's acknowledgment shows of the probe that was given up. Only one at least as
// large shows anything. If it was sent at the same time, it's that probe itself, or data that went
// with it and is just as late. If it was sent later, the probe could now only tell how slow the
// path used to be.
fn Finder.judge_given_up(self, size: u16, sent: MonotonicTime) -> Verdict {
  probe = @given_up() else return :unknown
  if size < probe.size or sent < @given_up_sent { return :unknown }
  if sent == @given_up_sent { :late } else { :overtaken }
}
