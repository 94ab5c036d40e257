// Compares a Table with a slow model of it: a list of Finders that's scanned for everything.

import random
import ./budget { Budget }
import ./finder { Finder, Probe, Timing }
import ./sizes { SizeRange }
import ./table { Outcome, Table, TableOptions, Usage }

type Peer {
  key: Int,
  finder: Finder,
  // When it's due, and how many other times had been set before that one.
  due: MonotonicTime,
  order: Int,
  is_urgent: Bool = false,
  // The Finder's own version of each probe that the table has handed out for it.
  originals: Map<Probe, Probe> = Map(),
}

type Model {
  options: TableOptions,
  // The one that was used longest ago is first.
  peers: List<Peer> = [],
  handed_out: List<MonotonicTime> = [],
  was_last_urgent: Bool = false,
  times_set: Int = 0,
}

fn Model.find(self, key: Int) -> Int? { @peers.find_where(peer => peer.key == key) }

fn Model.use(
  edit self,
  key: Int,
  now: MonotonicTime,
  range: SizeRange?,
  remembered: Int?,
) -> Usage<Int> {
  var dropped: Int? = none
  if @find(key) is some(at) {
    peer = @peers.remove(at)
    @peers.push(peer)
  } else {
    if @peers.size == @options.capacity { dropped = @peers.remove(0).key }
    @times_set += 1
    sizes = range else @options.range
    finder = if remembered is some(size) and size >= sizes.floor {
      Finder.new(sizes, min(size, sizes.ceiling))
    } else {
      Finder.new(sizes)
    }

    @peers.push(Peer { key, finder, due: now, order: @times_set })
  }

  Usage { size: @peers[@peers.size - 1].finder.size(), dropped }
}

// Follows a change to a peer's Finder.
fn Model.review(edit self, at: Int, now: MonotonicTime) {
  edit peer = @peers[at]
  if not peer.finder.is_in_doubt() { peer.is_urgent = false }
  deadline = peer.finder.deadline()
  due = if peer.due > now and deadline <= now {
    now
  } else if peer.due <= now and deadline <= peer.due {
    peer.due
  } else {
    deadline
  }

  if due != peer.due {
    @times_set += 1
    peer.due = due
    peer.order = @times_set
  }
}

fn Model.in_order(self) -> List<Int> {
  List.filled_by(@peers.size, at => at).sorted_by(at => (@peers[at].due, @peers[at].order))
}

// Polls both, and returns the table's probe, since the model doesn't choose numbers.
fn Model.poll_with(edit self, edit real: Table<Int>, now: MonotonicTime) -> (Int, Probe)? {
  for at in @in_order() {
    // Giving up first makes no difference to what a Finder would send.
    var alone = copy @peers[at].finder
    @peers[at].finder.expire(now, @options.timing)
    var in_steps = copy @peers[at].finder
    expect alone.poll(now, @options.timing) == in_steps.poll(now, @options.timing)
    expect alone == in_steps
    @review(at, now)
  }

  due = @in_order().filter(at => @peers[at].due <= now)
  urgent = due.filter(at => @peers[at].is_urgent)
  ordinary = due.filter(at => not @peers[at].is_urgent)
  counted = @handed_out.count(time => now - time < @options.budget.period)
  if due.is_empty() or counted == @options.budget.probes {
    expect real.poll(now) is none and real.deadline() > now
    return none
  }

  @was_last_urgent = ordinary.is_empty() or (not urgent.is_empty() and not @was_last_urgent)
  at = if @was_last_urgent { urgent[0] } else { ordinary[0] }
  original = @peers[at].finder.poll(now, @options.timing) else panic("it's due")
  @review(at, now)
  @handed_out.push(now)

  expect real.deadline() <= now
  (key, probe) = real.poll(now) else panic("the table held a probe back")
  expect key == @peers[at].key and probe.size == original.size
  @peers[at].originals[probe] = original
  (key, probe)
}

type Report =
  | probe_arrived(Probe)
  | probe_refused(Probe, Int)
  | data_arrived(u16)
  | data_lost(u16)
  | data_refused(u16, Int)
  | time_packet(u16, MonotonicTime)

fn Peer.hear(edit self, report: Report, now: MonotonicTime, timing: Timing) -> Bool {
  match report {
    :probe_arrived(probe) => {
      original = @originals.get(probe) else return false
      return @finder.probe_arrived(original, now, timing)
    }
    :probe_refused(probe, limit) => {
      original = @originals.get(probe) else return false
      return @finder.probe_refused(original, limit)
    }
    :data_arrived(size) => {
      @finder.data_arrived(size)
      if size == @finder.size() { @is_urgent = false }
    }
    :data_lost(size) => {
      @finder.data_lost(size)
      if size <= @finder.size() and @finder.has_lost_run() { @is_urgent = true }
    }
    :data_refused(size, limit) => return @finder.data_refused(size, limit)
    :time_packet(size, sent) => @finder.time_packet(size, sent, now, timing)
  }

  true
}

fn Model.report(edit self, key: Int, report: Report, now: MonotonicTime) -> Outcome {
  at = @find(key) else return :absent
  is_accepted = @peers[at].hear(report, now, @options.timing)
  @review(at, now)
  if is_accepted { :accepted } else { :rejected }
}

fn tell(edit real: Table<Int>, key: Int, report: Report, now: MonotonicTime) -> Outcome {
  match report {
    :probe_arrived(probe) => real.probe_arrived(key, probe, now)
    :probe_refused(probe, limit) => real.probe_refused(key, probe, limit, now)
    :data_arrived(size) => real.data_arrived(key, size, now)
    :data_lost(size) => real.data_lost(key, size, now)
    :data_refused(size, limit) => real.data_refused(key, size, limit, now)
    :time_packet(size, sent) => real.time_packet(key, size, sent, now)
  }
}

const key_count = 7
const path_sizes = [1100, 1200, 1300, 1392, 1472, 1472, 1472]

// Returns some news of a destination. Answers are mostly about its own latest probe, and otherwise
// about anyone's recent one.
fn draw_reports(
  edit rng: random.Rng,
  key: Int,
  size: u16,
  sent: [(Int, Probe)],
  now: MonotonicTime,
) -> List<Report> {
  own = sent.last_where(((owner, _)) => owner == key)
  (_, probe) = (if rng.below(4) > 0 { own } else { rng.choice(sent.last_items(12)) }) else return []
  data_size = rng.choice([size, size, 100, 1472]) else size
  limit = 1150 + rng.below(350)
  match rng.below(24) {
    0 => [:probe_refused(probe, limit)]
    1 => [:data_refused(data_size, limit)]
    2 => [:data_arrived(data_size)]
    3 => [:time_packet(data_size, now - rng.below(8) * 250ms)]
    4 | 5 => List.filled(1 + rng.below(16), Report.data_lost(data_size))
    else => if probe.size <= path_sizes[key] { [:probe_arrived(probe)] } else { [] }
  }
}

type Capacity = Int where 1 <= it <= key_count
type Few = Int where 1 <= it <= 8

// Times are multiples of 250 ms, so that many are tied.
test "a table agrees with a list of Finders" (
  capacity: Capacity,
  probes: Few,
  period: Few,
  seed: Int,
) {
  budget = Budget { probes, period: period * 250ms }
  timing = Timing { search_interval: if seed % 2 == 0 { 20s } else { 1500ms } }
  options = TableOptions { capacity, budget, timing }
  var real = Table<Int>.new(options), model = Model { options }, rng = random.new(seed)
  var now = MonotonicTime.distant_past() + 1h, sent = List<(Int, Probe)>()
  for _ in 0..1500 {
    key = rng.below(min(capacity + 1, key_count))
    match rng.below(100) {
      0 => {
        at = model.find(key)
        expect real.remove(key) == (at is not none)
        if at is some(found) { model.peers.remove(found) }
      }
      1..=5 => {
        range: SizeRange? = if rng.below(3) == 0 { SizeRange { ceiling: 1204 } } else { none }
        remembered = if rng.below(3) == 0 { rng.choice(path_sizes) } else { none }
        expect real.use(key, now, range, remembered) == model.use(key, now, range, remembered)
      }
      6..=19 => now += rng.below(6) * 250ms
      20..=49 => if model.poll_with(edit real, now) is some(next) {
        expect sent.all(((_, earlier)) => earlier.number != next.1.number)
        sent.push(next)
      }
      else => for report in draw_reports(edit rng, key, real.size(key) else 1200, sent, now) {
        expect tell(edit real, key, report, now) == model.report(key, report, now)
      }
    }

    expect real.count() == model.peers.size
    for peer in model.peers {
      expect real.size(peer.key) == peer.finder.size()
      expect real.status(peer.key) == peer.finder.status()
      expect real.wait(peer.key) == peer.finder.wait(timing)
    }
  }
}

test "times that go backward don't upset a table, or get past its budget" (seed: Int) {
  var real = Table<Int>.new(TableOptions { capacity: 5, budget: Budget { probes: 2, period: 1s } })
  var rng = random.new(seed), sent = List<(Int, Probe)>(), times = List<MonotonicTime>()
  for step in 0..500 {
    now = MonotonicTime.distant_past() + (step + rng.below(20)) * 250ms
    key = rng.below(key_count)
    size = real.use(key, now).size
    for report in draw_reports(edit rng, key, size, sent, now) {
      _ = tell(edit real, key, report, now)
    }

    while real.poll(now) is some(next) {
      sent.push(next)
      times.push(now)
    }

    expect real.deadline() > now
  }

  times.sort()
  for at in 2..times.size { expect times[at] - times[at - 2] >= 1s }
}
