// Chooses which size to probe next, and draws conclusions from what becomes of each probe. It knows
// nothing of time.
//
// The search tries the largest possible size first, and then bisects. A single loss is enough to
// steer it, but only makes that size a *suspect*. Just one suspect has to be probed again and
// again: the one that ends up a byte above the working size. If that gets through after all, the
// search carries on upward.

must not panic

import ./loss { max_misses, min_misses }
import ./sizes { PacketSize, SizeRange }

pub type Search {
  pub readonly range: SizeRange,
  // The working size.
  pub readonly size: PacketSize,
  // The largest size that hasn't been ruled out.
  pub readonly limit: PacketSize,
  // The smallest size that's under suspicion, and how many probes of it have been lost in a row.
  pub readonly suspect: PacketSize? = none,
  pub readonly misses: u8 = 0,
  // The suspect before this one, which bounds the search again if this one is cleared.
  earlier_suspect: PacketSize? = none,
}
  claim @range.floor <= @size <= @limit <= @range.ceiling
  claim if @suspect is some(suspect) { @size < suspect <= @limit } else { @misses == 0 }
  claim if @earlier_suspect is some(earlier) {
    @suspect is some(suspect) and suspect < earlier <= @limit
  }
  claim @misses < max_misses

pub fn Search.new(range: SizeRange) -> Search {
  Search { range, size: range.floor, limit: range.ceiling }
}

// Returns the size to probe, or none if the search has settled.
pub fn Search.next_size(self) -> PacketSize? {
  claim if result is some(next) { @size <= next <= @limit }

  suspect = @suspect else return if @limit > @size { @limit } else { none }
  if suspect - @size <= 1 { suspect } else { @size + (suspect - @size) / 2 }
}

// Records that a probe of the next size was acknowledged. Returns how many earlier losses that
// shows to have been bad luck.
pub fn Search.note_arrival(edit self) -> u8 {
  claim @size == ((old self).next_size() else old @size)
  claim result < max_misses

  arrived = @next_size() else return 0
  if @suspect != arrived {
    @size = arrived
    return 0
  }

  @size = arrived
  @suspect = @earlier_suspect.take()
  replace(edit @misses, 0)
}

// Records that a probe of the next size was lost. The size is ruled out once `misses_needed` have
// been lost in a row.
pub fn Search.note_miss(edit self, misses_needed: u8) {
  require min_misses <= misses_needed <= max_misses

  missed = @next_size() else return
  if @suspect != missed { @accuse(missed) }
  if @misses + 1 < misses_needed { @misses += 1 } else { @settle() }
}

// Starts looking for a larger size again. It begins just a byte higher, which is the cheapest way
// to learn that nothing has changed.
pub fn Search.reopen(edit self) {
  if @next_size() is not none or @size == @range.ceiling { return }
  @limit = @range.ceiling
  @suspect = @size + 1
}

fn Search.accuse(edit self, size: PacketSize) {
  proved require @size < size <= @limit and (@suspect is none or @suspect is some(s) and size < s)

  @earlier_suspect = @suspect
  @suspect = size
  @misses = 0
}

fn Search.settle(edit self) {
  @limit = @size
  @suspect = none
  @earlier_suspect = none
  @misses = 0
}
