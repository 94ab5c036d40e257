fn needed(arrivals: u8, losses: u8) -> u8 { BackgroundLoss { arrivals, losses }.misses_needed() }

// Each answer is the first k at which the product of (losses + 1 + i) / (packets + 10 + i), for i
// below k, is at most 1/10,000.
test needed {
  0, 0     => 7
  10, 0    => 5
  255, 0   => 3
  225, 25  => 5
  175, 75  => 8
  125, 125 => 14
  0, 255   => 32
}

test "more loss never makes a size easier to blame" (arrivals: u8, some_losses: u8, others: u8) {
  expect needed(arrivals, min(some_losses, others)) <= needed(arrivals, max(some_losses, others))
}

test "a bad spell is forgotten" {
  var loss = BackgroundLoss.new()
  for _ in 0..1000 { loss.add_losses(max_misses) }
  expect loss.misses_needed() == max_misses
  for _ in 0..1000 { loss.add_arrival() }
  expect loss.misses_needed() == min_misses
}
