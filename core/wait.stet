// Decides how long to wait for an acknowledgment, from the round trips that have been timed.

must not panic

// The longest wait, in timeouts. A path works if its round trip is shorter than this.
pub const max_stretch = 64

// The wait is kept between these multiples of the latest round trip. The first leaves room for
// jitter. The second lets one packet show that a path is fast again, as an idle one sends few.
const min_round_trips = 2
const max_round_trips = 16

// A wait, as a number of timeouts.
pub type Stretch = u8 where 1 <= it <= max_stretch

// Returns the wait after one more round trip. It grows at once, and shrinks at least halfway to
// what that needs. An acknowledgment that no wait would have been long enough for is taken to be a
// stray.
pub fn adjust(stretch: Stretch, round_trip: Duration, timeout: Duration) -> Stretch {
  require timeout > 0s

  if round_trip >= timeout * max_stretch { return stretch }
  shortest = covering(round_trip * min_round_trips, timeout)
  if shortest >= stretch { return shortest }
  min((stretch + shortest) / 2, covering(round_trip * max_round_trips, timeout))
}

// Returns the shortest wait that lasts for `span`, or else the longest that there is.
fn covering(span: Duration, timeout: Duration) -> Stretch {
  require timeout > 0s

  if span <= timeout {
    1
  } else {
    u8(min(span.micros().ceil_div(timeout.micros()), max_stretch))
  }
}
