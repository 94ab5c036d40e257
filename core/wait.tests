fn after(stretch: Stretch, round_trip: Duration) -> Stretch { adjust(stretch, round_trip, 1s) }

test after {
  1, 0s       => 1
  1, 500ms    => 1
  1, 501ms    => 2
  1, 1200ms   => 3
  1, 30s      => 60
  1, 63_999ms => 64
  1, 64s      => 1
  40, 20s     => 40
  40, 10s     => 30
  40, 400ms   => 7
  40, 40ms    => 1
  2, 499ms    => 1
}

type Milliseconds = Int where 0 <= it < 64_000

test "after six packets, the wait is what it would be had the path never been slower" (
  stretch: Stretch,
  ms: Milliseconds,
) {
  var latest = stretch
  for _ in 0..6 { latest = after(latest, ms * 1ms) }
  expect latest == after(1, ms * 1ms)
}
