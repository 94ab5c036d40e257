import ./loss { max_misses }

// A destination and its clock. Its probes get numbers that its Finder never uses.
type Rig {
  destination: Destination = Destination.new(SizeRange {}),
  now: MonotonicTime = MonotonicTime.distant_past(),
  number: u32 = 1_000_000,
}

fn Rig.next_probe(edit self) -> Probe? {
  @now = max(@now, @destination.finder.deadline())
  @number += 7
  @destination.poll(@now, Timing {}, @number)
}

fn Rig.answer(edit self, probe: Probe) -> Bool {
  @destination.probe_arrived(probe, @now, Timing {})
}

// Takes the next step on a path that carries `path_size`.
fn Rig.step(edit self, path_size: Int) {
  if @next_probe() is some(probe) and probe.size <= path_size { expect @answer(probe) }
}

fn Rig.lose_run(edit self, size: u16) {
  for _ in 0..max_misses { @destination.data_lost(size) }
}

fn settled_at(path_size: Int) -> Rig {
  var rig = Rig {}
  while rig.destination.finder.status() is :searching { rig.step(path_size) }
  rig
}

test "a probe is known by the table's number, and not by the Finder's" {
  var rig = Rig {}
  probe = try rig.next_probe()
  before = rig.destination.finder
  expect probe == Probe { number: rig.number, size: 1472 }
  for stray in [Probe { ..probe, number: 1 }, Probe { ..probe, size: 1471 }] {
    expect not rig.answer(stray) and not rig.destination.probe_refused(stray, 1300)
  }

  expect rig.destination.finder == before
  expect rig.answer(probe) and rig.destination.finder.size() == 1472
}

test "a probe that was given up is timed from when it was sent, under its own number alone" {
  var rig = Rig {}
  first = try rig.next_probe()
  second = try rig.next_probe()
  rig.now += 400ms
  expect not rig.answer(Probe { ..first, number: each(0, 1, second.number) })
  expect rig.destination.finder.wait() == 1s
  expect not rig.answer(first)
  expect rig.destination.finder.wait() == 3s and rig.destination.finder.size() == 1200
}

test "a probe can be given up long before the next is sent, at no further cost" {
  var prompt = Rig {}, held = Rig {}
  while prompt.destination.finder.status() is :searching {
    held.now = max(held.now, held.destination.finder.deadline())
    for _ in 0..5 {
      held.destination.expire(held.now, Timing {})
      held.now += 3s
    }

    prompt.step(1392)
    if held.destination.finder.status() is :searching { held.step(1392) }
    expect held.destination.finder.awaited() == prompt.destination.finder.awaited()
  }

  expect held.destination.finder.size() == 1392 and held.destination.finder.wait() == 1s
  expect held.destination.finder.status() == :settled
}

test "lost data is urgent until the size is confirmed, falls back or is found blocked" {
  (before, after, size, status) = each(
    (1472, 1472, 1472, finder.Status.settled),
    (1472, 1300, 1200, finder.Status.searching),
    (1200, 1100, 1200, finder.Status.blocked),
  )
  var rig = settled_at(before)
  rig.lose_run(u16(before))
  expect rig.destination.is_urgent
  while rig.destination.is_urgent {
    expect rig.destination.finder.size() == before and rig.destination.finder.status() is :searching
    rig.step(after)
  }

  expect rig.destination.finder.size() == size and rig.destination.finder.status() == status
}

test "neither an outage nor small packets end the urgency, but a full packet or a complaint does" {
  var rig = settled_at(1472)
  rig.lose_run(1400)
  for _ in 0..20 { rig.step(0) }
  rig.destination.data_arrived(1400)
  expect rig.destination.is_urgent
  if each(true, false) {
    rig.destination.data_arrived(1472)
  } else {
    expect rig.destination.data_refused(1472, 1300)
  }

  expect not rig.destination.is_urgent
}

test "the periodic search isn't urgent, until a run of data is lost during it" {
  var rig = settled_at(each(1392, 1472))
  size = rig.destination.finder.size()
  _ = rig.next_probe()
  rig.destination.data_lost(size)
  rig.lose_run(size + 1)
  expect rig.destination.finder.is_in_doubt() and not rig.destination.is_urgent
  rig.lose_run(size)
  expect rig.destination.is_urgent
  rig.destination.data_arrived(size)
  expect not rig.destination.is_urgent
}
