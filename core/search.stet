// Chooses which size to probe next, and draws conclusions from what becomes of each probe. It knows
// nothing of time.
//
// The search tries the largest possible size first, and then bisects. A single loss is enough to
// steer it, but only makes that size a *suspect*. Just one suspect has to be probed again and
// again: the one that ends up a byte above the working size. If that gets through after all, the
// search carries on upward.
//
// When the working size is in doubt, it gets a *check*, which takes turns with the search and
// leaves its progress alone. If the check fails, the search falls back to the floor and works its
// way up again. The floor is used on trust meanwhile, and is probed last if nothing larger gets
// through.

must not panic

import ./loss { max_misses, min_misses }
import ./sizes { PacketSize, SizeRange }

// What probes have shown of the floor since the search began, or last fell back. It's `carried`
// once a probe of any size in the range has arrived.
pub type Floor = untried | carried | blocked

// A check is `waiting` while a probe of a larger size goes first. One that begins when the search
// has settled is `separate`. It runs at once, but is no part of a search.
pub type Check = unneeded | waiting | running | separate

pub type Search {
  pub readonly range: SizeRange,
  // The working size.
  pub readonly size: PacketSize,
  // The largest size that hasn't been ruled out.
  pub readonly limit: PacketSize,
  // The smallest larger size that's under suspicion.
  pub readonly suspect: PacketSize? = none,
  // The suspect before this one, which bounds the search again if this one is cleared.
  earlier_suspect: PacketSize? = none,
  // How many probes of the suspect have been lost in a row.
  pub readonly misses: u8 = 0,
  // The check of the working size, and how many of its probes have been lost in a row.
  pub readonly check: Check = :unneeded,
  pub readonly strikes: u8 = 0,
  pub readonly floor: Floor = :untried,
}
  claim @range.floor <= @size <= @limit <= @range.ceiling
  claim if @suspect is some(suspect) { @size < suspect <= @limit } else { @misses == 0 }
  claim if @earlier_suspect is some(earlier) {
    @suspect is some(suspect) and suspect < earlier <= @limit
  }
  claim @misses < max_misses and @strikes < max_misses
  claim @check is :running | :separate or @strikes == 0
  claim if @check is :waiting { @size < @limit }
  claim @floor is :carried or @size == @range.floor
  claim if @floor is :blocked { @limit == @range.floor }

pub fn Search.new(range: SizeRange) -> Search {
  Search { range, size: range.floor, limit: range.ceiling }
}

// Starts a search that goes no higher than a remembered size. That's probed first, and so settles
// the search if it arrives. Returns none if it's below the floor.
pub fn Search.resume(range: SizeRange, remembered: Int) -> Search? {
  if remembered < range.floor { return none }
  Search { range, size: range.floor, limit: u16(min(remembered, range.ceiling)) }
}

// Returns the size to probe, or none if the search has settled.
pub fn Search.next_size(self) -> PacketSize? {
  claim if result is some(next) { @size <= next <= @limit }

  if @is_checking() { return @size }
  suspect = @suspect else return if @limit > @size or @floor is :untried { @limit } else { none }
  if suspect - @size == 1 { suspect } else { @size + (suspect - @size) / 2 }
}

// Whether a search has begun, and has yet to end.
pub fn Search.is_open(self) -> Bool { @next_size() is not none and @check is not :separate }

// Whether a check of the working size is waiting or running.
pub fn Search.is_in_doubt(self) -> Bool { @check is not :unneeded }

// Whether the next probe is a check of the working size.
pub fn Search.is_checking(self) -> Bool { @check is :running | :separate }

// Whether the last probe of the next size was lost.
pub fn Search.is_repeating(self) -> Bool {
  if @is_checking() { @strikes > 0 } else { @next_size() == @suspect and @misses > 0 }
}

// Whether losing the next probe would rule its size out.
pub fn Search.is_last_try(self, misses_needed: u8) -> Bool {
  @is_repeating() and (if @is_checking() { @strikes } else { @misses }) + 1 >= misses_needed
}

// Records that a probe of the next size was acknowledged. Returns how many earlier losses that
// shows to have been bad luck.
pub fn Search.note_arrival(edit self) -> u8 {
  claim @size == ((old self).next_size() else old @size)
  claim result < max_misses

  arrived = @next_size() else return 0
  if replace(edit @floor, :carried) is :blocked { @limit = @range.ceiling }
  @size = arrived
  @check = :unneeded
  if @suspect != arrived { return replace(edit @strikes, 0) }

  @suspect = @earlier_suspect.take()
  replace(edit @misses, 0)
}

// Records that a probe of the next size was lost. The size is ruled out once `misses_needed` have
// been lost in a row.
pub fn Search.note_miss(edit self, misses_needed: u8) {
  require min_misses <= misses_needed <= max_misses

  missed = @next_size() else return
  if missed == @size { return @note_strike(misses_needed) }

  if @check is :waiting { @check = :running }
  if @suspect != missed { @accuse(missed) }
  if @misses + 1 < misses_needed { @misses += 1 } else { @rule_out_above(@size) }
}

fn Search.note_strike(edit self, misses_needed: u8) {
  proved require min_misses <= misses_needed <= max_misses

  if @strikes + 1 < misses_needed {
    if not @is_checking() { @check = :running }
    @strikes += 1
  } else if @size > @range.floor {
    // The old size becomes a suspect, so it's soon won back if this was bad luck after all.
    old_size = replace(edit @size, @range.floor)
    @floor = :untried
    @check = :unneeded
    @strikes = 0
    @accuse(old_size)
  } else {
    @start_over(@range.floor)
    @floor = :blocked
  }
}

// Has the working size checked. If there's a larger size to probe, that goes first, so that
// frequent doubts can't stall the search. Should it arrive, there's no need for the check.
pub fn Search.doubt(edit self) {
  claim @is_in_doubt()
  claim @next_size() == ((old self).next_size() else @size)

  if @next_size() is none and @floor is :carried {
    @check = :separate
  } else if not @is_checking() {
    @add_check()
  }
}

fn Search.add_check(edit self) {
  proved require not @is_checking()

  @check = if @limit == @size { :running } else { :waiting }
}

// Records that a packet of `packet_size` really was refused, by a hop that says it can carry
// `limit`. That's only a hint of what to probe, since a later hop may carry less.
pub fn Search.note_complaint(edit self, packet_size: PacketSize, limit: PacketSize) {
  require @range.floor <= limit < packet_size

  if packet_size <= @size {
    @start_over(limit)
  } else if limit >= @size {
    @rule_out_above(limit)
  } else {
    // This packet wasn't expected to fit, so the working size gets a hearing of its own.
    @rule_out_above(@size)
    @doubt()
  }
}

// Starts a settled search again, since the path may have grown or shrunk. It begins just a byte
// higher, which is the cheapest way to learn that nothing has changed, and checks the working size
// unless that arrives. If the path is blocked, it begins at the floor.
pub fn Search.reopen(edit self) {
  if @next_size() is not none { return }
  if @floor is not :blocked and @size < @range.ceiling {
    @limit = @range.ceiling
    @suspect = @size + 1
  }

  @add_check()
}

fn Search.accuse(edit self, size: PacketSize) {
  proved require @size < size <= @limit and (@suspect is none or @suspect is some(s) and size < s)

  @earlier_suspect = @suspect
  @suspect = size
  @misses = 0
}

fn Search.rule_out_above(edit self, limit: PacketSize) {
  proved require limit >= @size

  @limit = min(@limit, limit)
  if @check is :waiting and @limit == @size { @check = :running }
  if @earlier_suspect is some(earlier) and earlier > limit { @earlier_suspect = none }
  if @suspect is some(suspect) and suspect > limit {
    @suspect = none
    @misses = 0
  }
}

fn Search.start_over(edit self, limit: PacketSize) {
  proved require @range.floor <= limit <= @range.ceiling

  self = Search { range: @range, size: @range.floor, limit }
}
