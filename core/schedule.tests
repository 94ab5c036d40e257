const start = MonotonicTime.distant_past() + 1h

// What a new Finder needs, and one whose working size is in doubt.
const at_once = Need { line: :ordinary, deadline: MonotonicTime.distant_past() }
const urgently = Need { ..at_once, line: :urgent }

fn with_destinations(count: Int) -> Schedule {
  var schedule = Schedule.new(0)
  for _ in 0..count { schedule.push(start) }
  schedule
}

// Serves all that are due, each of which then awaits its answer for a second.
fn Schedule.serve_all(edit self, now: MonotonicTime) -> List<Int> {
  var ids = List<Int>()
  while @serve(now) is some(id) {
    before = if @was_last_urgent { urgently } else { at_once }
    @update(id, before, Need { line: :awaiting, deadline: now + 1s }, now)
    ids.push(id)
  }

  ids
}

test "the two lines take turns while both are waiting" {
  var schedule = with_destinations(7)
  for id in [5, 4] { schedule.update(id, at_once, urgently, start) }
  expect schedule.serve_all(start) == [4, 0, 5, 1, 2, 3, 6]
}

test "a destination that a report makes due goes behind those that were due before" {
  var schedule = with_destinations(2)
  resting = [10s, 2s].map(rest => Need { line: :ordinary, deadline: start + rest })
  for id, need in resting { schedule.update(id, at_once, need, start) }
  schedule.push(start + 1s)
  schedule.update(0, resting[0], at_once, start + 3s)
  schedule.push(start + 3s)
  expect schedule.serve_all(start + 4s) == [2, 1, 0, 3]
}

test "a destination that's due keeps its place, even after a spell in the other line" {
  var schedule = with_destinations(3)
  schedule.update(1, at_once, urgently, start + 1s)
  schedule.update(1, urgently, at_once, start + 2s)
  expect schedule.serve_all(start + 3s) == [0, 1, 2]
}

test "the budget puts off the next probe, but not the end of a wait" {
  var schedule = with_destinations(1)
  _ = schedule.serve_all(start)
  schedule.push(start)
  expect schedule.deadline(start + 500ms) == start + 500ms
  expect schedule.deadline(start + 5s) == start + 1s
  expect schedule.overdue(start + 999ms) is none and schedule.overdue(start + 1s) == 0
}

test "a removed destination isn't served, and the one that takes its id keeps its own place" {
  var schedule = with_destinations(4)
  schedule.swap_remove(0)
  expect schedule.serve_all(start) == [1, 2, 0]
}
