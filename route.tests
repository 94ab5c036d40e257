fn nested(outer: Complaints, inner: Complaints) -> Route {
  vpn = Tunnel { header: 60, complaints: outer }
  overlay = Tunnel { header: 50, complaints: inner }
  Route { hops: [Hop { limit: 1472 }, Hop { limit: 1472, tunnels: [vpn, overlay] }] }
}

test "nested tunnels' headers add up" {
  route = nested(:swallows, :swallows)
  expect route.capacity() == 1362
  expect route.passage(1362) == :fits and route.passage(1363) == :vanishes
}

test "the first hop that's too small is the one that complains" {
  expect nested(:swallows, :swallows).passage(1473) == :refused(1472)
}

test "a complaint has to get out through every tunnel" {
  expect nested(:adjusts, :adjusts).passage(1400) == :refused(1362)
  expect nested(:forwards, :adjusts).passage(1400) == :refused(1422)
  expect nested(:adjusts, :swallows).passage(1400) == :vanishes
}

test "a silent hop doesn't complain" {
  expect Route { hops: [Hop { limit: 1300, is_silent: true }] }.passage(1301) == :vanishes
}
