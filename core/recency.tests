type Step = push | touch(u8) | remove(u8)

fn Recency.oldest_first(self) -> List<Int> {
  var ids = List<Int>(), at = @links[0].newer
  while at != 0 {
    ids.push(at - 1)
    at = @links[at].newer
  }

  ids
}

test "the order is that of a plain list" (first_count: u8, steps: List<Step>) {
  var recency = Recency.new(0), ids = List<Int>()
  for step in List.filled(first_count % 16, Step.push) + steps {
    match step {
      :push => {
        recency.push()
        ids.push(ids.size)
      }
      :touch(pick) => if not ids.is_empty() {
        id = ids.remove(pick % ids.size)
        recency.touch(id)
        ids.push(id)
      }
      :remove(pick) => if not ids.is_empty() {
        id = ids.remove(pick % ids.size)
        recency.swap_remove(id)
        if ids.find(ids.size) is some(last) { ids[last] = id }
      }
    }

    expect recency.oldest_first() == ids and recency.size() == ids.size
    expect recency.oldest() == ids.first()
  }
}
