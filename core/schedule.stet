// Decides which of a table's destinations is served next. Ids are as in recency.stet.
//
// Each destination is in just one of three queues. One that has no probe out stands in its line
// even before it's due, so nothing has to be moved when many become due at once.

must only panic explicitly

import ./queue { Queue, Turn }

// A destination with a probe out is `awaiting` its answer, and is due when the wait ends.
pub type Line = awaiting | ordinary | urgent

// Where a destination belongs, and its Finder's deadline, which may be far in the past.
pub data Need { line: Line, deadline: MonotonicTime }

pub type Schedule { queues: [Queue; 3], last_ticket: Int = 0, was_last_urgent: Bool = false }
  claim every queue in @queues { queue.id_count() == @queues[0].id_count() }

pub fn Schedule.new(room: Size) -> Schedule {
  Schedule { queues: [Queue.new(room), Queue.new(room), Queue.new(room)] }
}

pub fn Schedule.size(self) -> Size { @queues[0].id_count() }

// Adds the next id, which is due now.
pub fn Schedule.push(edit self, now: MonotonicTime) {
  id = @size()
  for edit queue in @queues { queue.add_id() }
  turn = @new_turn(now)
  @queues[Int(Line.ordinary)].join(id, turn)
}

// Removes a destination, and gives its id to the last.
pub fn Schedule.swap_remove(edit self, id: Size) {
  proved require id < @size()

  for edit queue in @queues { queue.swap_remove_id(id) }
}

// Records that a destination's need changed at `now`.
pub fn Schedule.update(edit self, id: Size, before: Need, after: Need, now: MonotonicTime) {
  proved require id < @size()

  if after == before { return }
  earlier = @queues[Int(before.line)].leave(id) else panic("a destination is in its line")

  // A deadline in the past doesn't jump the line, and one that was already due keeps its place.
  due = max(after.deadline, min(earlier.due, now))
  turn = if due == earlier.due { earlier } else { @new_turn(due) }
  @queues[Int(after.line)].join(id, turn)
}

// Returns when there's next something to do, if no probe may be handed out before `opening`.
pub fn Schedule.deadline(self, opening: MonotonicTime) -> MonotonicTime {
  next_probe = max(min(@first_due(:ordinary), @first_due(:urgent)), opening)
  min(@first_due(:awaiting), next_probe)
}

// Returns a destination whose probe is overdue.
pub fn Schedule.overdue(self, now: MonotonicTime) -> Size? { @waiting(:awaiting, now) }

// Returns the destination that gets the next probe, and passes the turn to the other line.
pub fn Schedule.serve(edit self, now: MonotonicTime) -> Size? {
  ordinary = @waiting(:ordinary, now)
  urgent = @waiting(:urgent, now)
  id = try (if @was_last_urgent { ordinary else urgent } else { urgent else ordinary })
  @was_last_urgent = id == urgent
  id
}

fn Schedule.waiting(self, line: Line, now: MonotonicTime) -> Size? {
  first = try @queues[Int(line)].first()
  if first.turn.due <= now { first.id } else { none }
}

fn Schedule.first_due(self, line: Line) -> MonotonicTime {
  @queues[Int(line)].first()?.turn.due else MonotonicTime.distant_future()
}

fn Schedule.new_turn(edit self, due: MonotonicTime) -> Turn {
  @last_ticket += 1
  Turn { due, ticket: @last_ticket }
}
