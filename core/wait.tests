fn after(stretch: Stretch, round_trip: Duration) -> Stretch { adjust(stretch, round_trip, 1s) }

test after {
  1, 0s       => 1
  1, 500ms    => 1
  1, 501ms    => 2
  1, 1200ms   => 3
  1, 30s      => 60
  1, 63_999ms => 64
  1, 64s      => 1
  40, 20s     => 40
  40, 10s     => 39
  40, 400ms   => 7
  40, 40ms    => 1
  2, 499ms    => 1
}
