// The laws are about calls that return, so these show that there are some.

test "a search follows a path down to below the floor" {
  var search = search_new_path(SizeRange {}, 1400, each(min_misses, max_misses), [false])
  expect search.size == 1400
  search_shrunken_path(edit search, 1300, min_misses, [false])
  expect search.size == 1300
  search_shrunken_path(edit search, 1170, min_misses, [false])
  expect search.size == 1200 and search.floor == :blocked
}

test "a reopened search follows a path up, down, below the floor and back" {
  var search = search_new_path(SizeRange {}, 1400, min_misses, [false])
  for capacity in [1472, 1300, 1170, 1400] {
    search_changed_path(edit search, capacity, min_misses, [false])
    expect search.size == max(capacity, 1200)
  }
}

test "a search that's doubted before every probe still ends" {
  expect search_new_path(SizeRange {}, 1400, min_misses, [true]).size == 1400
}

test "a probe counts as lost only once it's overdue" {
  var finder = Finder.new()
  start = Clock.monotonic()
  expect finder.probe_arrived(try finder.poll(start), start, Timing {})

  polls = [0ms, 999ms, 1s].map(elapsed => Event.poll(start + elapsed, Timing {}))
  expect count_lost_probes(edit finder, List.filled(max_misses, Event.data_lost(1472)) + polls) == 1
  expect finder.size() == 1472
}

test "a remembered size settles a finder, or bounds the search of a path that has shrunk" {
  now = Clock.monotonic()
  expect resume_unchanged_path(SizeRange {}, 1392, now, now + 40ms, Timing {}).size() == 1392
  expect resume_shrunken_path(SizeRange {}, 1392, 1300, min_misses, [false]).size == 1300
}
