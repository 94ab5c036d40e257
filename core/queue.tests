import random

// Enough ids for a heap of several levels, and few enough times for many ties.
test "the queue agrees with a plain list of turns" (seed: Int) {
  var queue = Queue.new(0), turns = List<Turn?>(), rng = random.new(seed)
  for ticket in 0..400 {
    if turns.is_empty() or rng.below(3) == 0 {
      queue.add_id()
      turns.push(none)
    }

    id = rng.below(turns.size)
    if rng.below(10) == 0 {
      queue.swap_remove_id(id)
      turns.swap_remove(id)
      continue
    }

    expect queue.leave(id) == turns[id].take()
    if rng.below(8) > 0 {
      turn = Turn { due: MonotonicTime.distant_past() + rng.below(20) * 1s, ticket }
      queue.join(id, turn)
      turns[id] = turn
    }
  }

  expect queue.id_count() == turns.size
  for turn in turns.filter_map(turn => turn).sorted_by(turn => (turn.due, turn.ticket)) {
    first = try queue.first()
    expect first.turn == turn and turns[first.id] == turn
    expect queue.leave(first.id) == turn
  }

  expect queue.first() is none
}
