// Runs the search to its end on a path that carries `path_size`, and returns the sizes that it
// probed. The probes at the positions in `unlucky` are lost even if they fit.
fn Search.run(edit self, path_size: Int, unlucky: [Int] = []) -> List<Int> {
  var probed = List<Int>()
  while @next_size() is some(size) {
    if size <= path_size and not unlucky.has(probed.size) {
      _ = @note_arrival()
    } else {
      @note_miss(min_misses)
    }

    probed.push(size)
  }

  probed
}

test "a path that carries the ceiling takes one probe" {
  var search = Search.new(SizeRange {})
  expect search.run(1472) == [1472] and search.size == 1472
}

test "only the size at the boundary is probed more than once" {
  var search = Search.new(SizeRange {})
  expect search.run(1400) == [1472, 1336, 1404, 1370, 1387, 1395, 1399, 1401, 1400, 1401, 1401]
  expect search.size == 1400
}

test "every size of the widest range is found exactly, in at most 19 probes" {
  for path_size in 32..=65_535 {
    var search = Search.new(SizeRange { floor: 32, ceiling: 65_535 })
    expect search.run(path_size).size <= 19 and search.size == path_size
  }
}

test "no two unlucky losses change the answer" {
  for path_size in [1200, 1201, 1336, 1400, 1471, 1472] {
    for first in 0..20 {
      for second in first..30 {
        var search = Search.new(SizeRange {})
        _ = search.run(path_size, [first, second])
        expect search.size == path_size
      }
    }
  }
}

test "reopening costs four probes if the path is the same, and finds a path that has grown" {
  var search = Search.new(SizeRange {})
  _ = search.run(1300)
  search.reopen()
  expect search.run(1300) == [1301, 1300, 1301, 1301]
  search.reopen()
  expect search.run(1472) == [1301, 1472]
  search.reopen()
  expect search.run(1472) == [1472]
}

test "a range of one size needs one probe" {
  var search = Search.new(SizeRange { floor: 1280, ceiling: 1280 })
  expect search.run(1280) == [1280]
}

fn search_to_1204(path_size: Int) -> (List<Int>, Floor) {
  var search = Search.new(SizeRange { ceiling: 1204 })
  probed = search.run(path_size)
  (probed, search.floor)
}

test "the floor is probed last, and only if nothing larger got through" {
  expect search_to_1204(1201) == ([1204, 1202, 1201, 1202, 1202], :carried)
  expect search_to_1204(1200) == ([1204, 1202, 1201, 1201, 1201, 1200], :carried)
  expect search_to_1204(1199) == ([1204, 1202, 1201, 1201, 1201, 1200, 1200, 1200], :blocked)
}

fn settled_at(path_size: Int) -> Search {
  var search = Search.new(SizeRange {})
  _ = search.run(path_size)
  search
}

test "a doubted size that still works costs one probe" {
  var search = settled_at(1400)
  search.doubt()
  expect search.run(1400) == [1400] and search.size == 1400
}

test "a doubted size survives two losses, and falls back to the floor at the third" {
  var search = settled_at(1400)
  search.doubt()
  for expected in [1400, 1400, 1200] {
    search.note_miss(min_misses)
    expect search.size == expected
  }

  _ = search.run(1333)
  expect search.size == 1333
}

test "a size that was given up through bad luck is won back" {
  var search = settled_at(1400)
  search.doubt()
  _ = search.run(1400, [0, 1, 2])
  expect search.size == 1400
}

test "after a fallback, the old size has its full number of tries again" {
  var search = settled_at(1201)
  search.doubt()
  expect search.run(1200) == [1201, 1201, 1201, 1201, 1201, 1201, 1200]
}

test "a doubt in the middle of a search is checked after the next probe, if that's lost" {
  var search = Search.new(SizeRange {})
  search.note_miss(min_misses)
  search.doubt()
  var other = copy search
  expect other.run(1300)[..3] == [1336, 1200, 1268]
  expect search.run(1400)[..3] == [1336, 1404, 1370]
}

test "a check doesn't wipe out the misses of a larger size" {
  var search = settled_at(1400)
  search.reopen()
  search.note_miss(min_misses)
  _ = search.note_arrival()
  search.doubt()
  expect search.run(1400) == [1401, 1400, 1401]
}

test "a complaint that ends the search doesn't end a doubt" {
  var search = settled_at(1400)
  search.reopen()
  expect search.is_in_doubt()
  search.note_complaint(1401, 1400)
  expect search.run(1400) == [1400]
}

test "a path below the floor is reported, until the floor gets through again" {
  var search = settled_at(1400)
  search.doubt()
  _ = search.run(1000)
  expect search.floor == :blocked and search.size == 1200
  search.doubt()
  expect search.run(1472) == [1200, 1472] and search.floor == :carried
}

test "a complaint's limit is probed before it's used" {
  var search = settled_at(1472)
  search.note_complaint(1472, 1400)
  expect search.size == 1200
  expect search.run(1400) == [1400] and search.size == 1400
}

test "a complaint may overstate the limit" {
  var search = Search.new(SizeRange {})
  search.note_complaint(1472, 1440)
  expect search.run(1390)[0] == 1440 and search.size == 1390
}

test "a complaint that names the floor doesn't vouch for it" {
  var search = settled_at(1472)
  search.note_complaint(1472, 1200)
  expect search.run(1170) == [1200, 1200, 1200] and search.floor == :blocked
}

test "a complaint about a larger packet only casts doubt on the working size" {
  var search = settled_at(1400)
  search.reopen()
  search.note_complaint(1401, 1250)
  expect search.size == 1400
  expect search.run(1400) == [1400] and search.size == 1400
}

test "a complaint that names the working size ends the search" {
  var search = Search.new(SizeRange {})
  search.note_miss(min_misses)
  _ = search.note_arrival()
  search.note_complaint(1404, 1336)
  expect search.run(1336) == [] and search.size == 1336
}

test "a complaint doesn't clear the suspects that are within its limit" {
  var search = Search.new(SizeRange {})
  for _ in 0..3 { search.note_miss(min_misses) }
  expect search.suspect == 1268 and search.earlier_suspect == 1336
  search.note_complaint(1472, 1336)
  expect search.suspect == 1268 and search.earlier_suspect == 1336
  search.note_complaint(1336, 1268)
  expect search.suspect == 1268 and search.earlier_suspect is none
}
