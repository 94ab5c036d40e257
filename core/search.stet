// Chooses which size to probe next, and draws conclusions from what becomes of each probe. It knows
// nothing of time.
//
// The search tries the largest possible size first, and then bisects. A single loss is enough to
// steer it, but only makes that size a *suspect*. Just one suspect has to be probed again and
// again: the one that ends up a byte above the working size. If that gets through after all, the
// search carries on upward.
//
// The working size can become a suspect too. If it's ruled out, the search falls back to the floor
// and works its way up again. The floor is used on trust meanwhile, and is probed last if nothing
// larger gets through.

must not panic

import ./loss { max_misses, min_misses }
import ./sizes { PacketSize, SizeRange }

// What probes have shown of the floor since the search began, or last fell back. It's `carried`
// once a probe of any size in the range has arrived.
pub type Floor = untried | carried | blocked

pub type Search {
  pub readonly range: SizeRange,
  // The working size.
  pub readonly size: PacketSize,
  // The largest size that hasn't been ruled out.
  pub readonly limit: PacketSize,
  // The smallest size that's under suspicion, and how many probes of it have been lost in a row.
  pub readonly suspect: PacketSize? = none,
  pub readonly misses: u8 = 0,
  // The suspect before this one, which bounds the search again if this one is cleared.
  earlier_suspect: PacketSize? = none,
  pub readonly floor: Floor = :untried,
}
  claim @range.floor <= @size <= @limit <= @range.ceiling
  claim if @suspect is some(suspect) { @size <= suspect <= @limit } else { @misses == 0 }
  claim if @earlier_suspect is some(earlier) {
    @suspect is some(suspect) and suspect < earlier <= @limit
  }
  claim @misses < max_misses
  claim @floor is :carried or @size == @range.floor
  claim if @floor is :blocked { @limit == @range.floor }

pub fn Search.new(range: SizeRange) -> Search {
  Search { range, size: range.floor, limit: range.ceiling }
}

// Returns the size to probe, or none if the search has settled.
pub fn Search.next_size(self) -> PacketSize? {
  claim if result is some(next) { @size <= next <= @limit }

  suspect = @suspect else return if @limit > @size or @floor is :untried { @limit } else { none }
  if suspect - @size <= 1 { suspect } else { @size + (suspect - @size) / 2 }
}

// Whether the working size itself is under suspicion.
pub fn Search.is_checking(self) -> Bool { @suspect == @size }

// Records that a probe of the next size was acknowledged. Returns how many earlier losses that
// shows to have been bad luck.
pub fn Search.note_arrival(edit self) -> u8 {
  claim @size == ((old self).next_size() else old @size)
  claim result < max_misses

  arrived = @next_size() else return 0
  if replace(edit @floor, :carried) is :blocked { @limit = @range.ceiling }
  if @suspect != arrived {
    @size = arrived
    return 0
  }

  @size = arrived
  @suspect = @earlier_suspect.take()
  replace(edit @misses, 0)
}

// Records that a probe of the next size was lost. The size is ruled out once `misses_needed` have
// been lost in a row.
pub fn Search.note_miss(edit self, misses_needed: u8) {
  require min_misses <= misses_needed <= max_misses

  missed = @next_size() else return
  if @suspect != missed { @accuse(missed) }
  if @misses + 1 < misses_needed {
    @misses += 1
  } else if missed > @size {
    @rule_out_above(@size)
  } else if @size > @range.floor {
    // The old size stays a suspect, so it's soon won back if this was bad luck after all.
    @size = @range.floor
    @floor = :untried
    @misses = 0
  } else {
    @start_over(@range.floor)
    @floor = :blocked
  }
}

// Puts the working size under suspicion, so that it's the next to be probed.
pub fn Search.doubt(edit self) {
  if not @is_checking() { @accuse(@size) }
}

// Records that a packet of `packet_size` really was refused, by a hop that says it can carry
// `limit`. That's only a hint of what to probe, since a later hop may carry less.
pub fn Search.note_complaint(edit self, packet_size: PacketSize, limit: PacketSize) {
  require @range.floor <= limit < packet_size

  if packet_size <= @size {
    @start_over(limit)
  } else if limit >= @size {
    @rule_out_above(limit)
  } else {
    // This packet wasn't expected to fit, so the working size gets a hearing of its own.
    @rule_out_above(@size)
    @doubt()
  }
}

// Starts looking for a larger size again. It begins just a byte higher, which is the cheapest way
// to learn that nothing has changed. If the path is blocked, it begins at the floor.
pub fn Search.reopen(edit self) {
  if @next_size() is not none { return }
  if @floor is :blocked {
    @doubt()
  } else if @size < @range.ceiling {
    @limit = @range.ceiling
    @suspect = @size + 1
  }
}

fn Search.accuse(edit self, size: PacketSize) {
  proved require @size <= size <= @limit and (@suspect is none or @suspect is some(s) and size < s)

  @earlier_suspect = @suspect
  @suspect = size
  @misses = 0
}

fn Search.rule_out_above(edit self, limit: PacketSize) {
  proved require limit >= @size

  @limit = min(@limit, limit)
  if @earlier_suspect is some(earlier) and earlier > limit { @earlier_suspect = none }
  if @suspect is some(suspect) and suspect > limit {
    @suspect = none
    @misses = 0
  }
}

fn Search.start_over(edit self, limit: PacketSize) {
  proved require @range.floor <= limit <= @range.ceiling

  self = Search { range: @range, size: @range.floor, limit }
}
