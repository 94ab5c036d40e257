// Estimates a path's background loss, and from it how many losses in a row are too many to be bad
// luck.

must not panic

// However clean a path has been, fewer losses than this prove nothing about a size.
pub const min_misses = 3

// However bad a path has been, this many losses are enough, so that a search always ends.
pub const max_misses = 32

// A run of losses is blamed on size once luck would explain it less than one time in this many.
const odds_against_luck = 10_000

// A new path is treated as if it had lost one packet in ten.
const assumed_losses = 1
const assumed_arrivals = 9

// The fates of the last few hundred packets that were known to fit. Both counts are halved when
// either fills up, so old news fades.
pub type BackgroundLoss { arrivals: u8 = 0, losses: u8 = 0 }

pub fn BackgroundLoss.new() -> BackgroundLoss { BackgroundLoss {} }

pub fn BackgroundLoss.add_arrival(edit self) {
  if @arrivals == u8.max_value() { @fade() }
  @arrivals += 1
}

pub fn BackgroundLoss.add_losses(edit self, count: u8) {
  require count <= max_misses

  if @losses > u8.max_value() - count { @fade() }
  @losses += count
}

// Takes back losses that have turned out to be delays, as far as they haven't faded already.
pub fn BackgroundLoss.take_back_losses(edit self, count: u8) { @losses -= min(count, @losses) }

fn BackgroundLoss.fade(edit self) {
  @arrivals /= 2
  @losses /= 2
}

// Returns how many packets of one size have to be lost in a row before the size is blamed.
pub fn BackgroundLoss.misses_needed(self) -> u8 {
  claim min_misses <= result <= max_misses

  // Each loss in the run is added to the counts before the next is weighed (Laplace's rule of
  // succession), so a path that has hardly been measured needs a longer run.
  losses = F64(@losses) + F64(assumed_losses)
  packets = losses + F64(@arrivals) + F64(assumed_arrivals)
  var chance = 1.0
  for misses in 1..max_misses {
    chance *= (losses + F64(misses - 1)) / (packets + F64(misses - 1))
    if misses >= min_misses and chance * F64(odds_against_luck) <= 1.0 { return u8(misses) }
  }

  max_misses
}
