// Runs the search to its end on a path that carries `path_size`, and returns the sizes that it
// probed. The probes at the positions in `unlucky` are lost even if they fit.
fn Search.run(edit self, path_size: Int, unlucky: [Int] = []) -> List<Int> {
  var probed = List<Int>()
  while @next_size() is some(size) {
    if size <= path_size and not unlucky.has(probed.size) {
      _ = @note_arrival()
    } else {
      @note_miss(min_misses)
    }

    probed.push(size)
  }

  probed
}

test "a path that carries the ceiling takes one probe" {
  var search = Search.new(SizeRange {})
  expect search.run(1472) == [1472] and search.size == 1472
}

test "only the size at the boundary is probed more than once" {
  var search = Search.new(SizeRange {})
  expect search.run(1400) == [1472, 1336, 1404, 1370, 1387, 1395, 1399, 1401, 1400, 1401, 1401]
  expect search.size == 1400
}

test "every size of the widest range is found exactly, in at most 19 probes" {
  for path_size in 32..=65_535 {
    var search = Search.new(SizeRange { floor: 32, ceiling: 65_535 })
    expect search.run(path_size).size <= 19 and search.size == path_size
  }
}

test "no two unlucky losses change the answer" {
  for path_size in [1200, 1201, 1336, 1400, 1471, 1472] {
    for first in 0..20 {
      for second in first..30 {
        var search = Search.new(SizeRange {})
        _ = search.run(path_size, [first, second])
        expect search.size == path_size
      }
    }
  }
}

test "reopening costs three probes if the path is the same, and finds a path that has grown" {
  var search = Search.new(SizeRange {})
  _ = search.run(1300)
  search.reopen()
  expect search.run(1300) == [1301, 1301, 1301]
  search.reopen()
  expect search.run(1472) == [1301, 1472]
  search.reopen()
  expect search.run(1472) == []
}

test "a range of one size needs no probe" {
  expect Search.new(SizeRange { floor: 1280, ceiling: 1280 }).next_size() is none
}
