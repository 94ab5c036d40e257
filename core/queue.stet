// A priority queue of a table's destinations, any of which can be taken out. Ids are as in
// recency.stet.

must only panic explicitly

// Each entry of the heap has this many below it. Four make half as many levels as two, and each
// level of a large heap costs a cache miss.
const fan_out = 4

// When a destination is due. Of those that are due together, the lowest ticket goes first.
pub data Turn { due: MonotonicTime, ticket: Int }

fn Turn.is_before(self, other: Turn) -> Bool {
  @due < other.due or (@due == other.due and @ticket < other.ticket)
}

pub data Entry { turn: Turn, id: Size }

// Where an id is in the heap. An optional would take twice the room in an unoptimized build.
const nowhere = -1
type Place = Int where it >= nowhere

pub type Queue { heap: List<Entry> = [], places: List<Place> = [] }
  claim every at, entry in @heap { entry.id < @places.size and @places[entry.id] == at }
  claim every id, at in @places { at == nowhere or (at < @heap.size and @heap[at].id == id) }
  claim every method except [add_id, swap_remove_id] { @id_count() == (old self).id_count() }

pub fn Queue.new(room: Size) -> Queue {
  claim result.id_count() == 0

  var queue = Queue {}
  queue.heap.reserve(room)
  queue.places.reserve(room)
  queue
}

// Returns how many ids there are, whether they're queued or not.
pub fn Queue.id_count(self) -> Size { @places.size }

pub fn Queue.first(self) -> Entry? { @heap.first() }

// Adds the next id, without queuing it.
pub fn Queue.add_id(edit self) { @places.push(nowhere) }

// Removes a destination, and gives its id to the last.
pub fn Queue.swap_remove_id(edit self, id: Size) {
  proved require id < @id_count()

  _ = @leave(id)
  @places.swap_remove(id)
  if id < @places.size and @places[id] != nowhere { @heap[@places[id]].id = id }
}

// Queues an id that isn't queued.
pub fn Queue.join(edit self, id: Size, turn: Turn) {
  proved require id < @id_count()

  if @places[id] != nowhere { panic("a destination is queued only once") }
  @places[id] = @heap.size
  @heap.push(Entry { turn, id })
  @sift_up(@heap.size - 1)
}

// Takes an id out of the queue, and returns the turn that it had, or none if it wasn't queued.
pub fn Queue.leave(edit self, id: Size) -> Turn? {
  proved require id < @id_count()

  claim @places[id] == nowhere

  at = @places[id]
  if at == nowhere { return none }
  last = @heap.size - 1
  @swap(at, last)
  turn = @heap[last].turn
  @heap.pop()
  @places[id] = nowhere
  if at < last {
    @sift_up(at)
    @sift_down(at)
  }

  turn
}

fn Queue.sift_up(edit self, from: Size) {
  proved require from < @heap.size

  claim @heap.size == old @heap.size

  var at = from
  while at > 0 {
    parent = (at - 1) / fan_out
    if not @heap[at].turn.is_before(@heap[parent].turn) { return }
    @swap(at, parent)
    at = parent
  }
}

fn Queue.sift_down(edit self, from: Size) {
  proved require from < @heap.size

  var at = from
  loop {
    var earliest = at
    for child in at * fan_out + 1..min(at * fan_out + fan_out + 1, @heap.size) {
      if @heap[child].turn.is_before(@heap[earliest].turn) { earliest = child }
    }

    if earliest == at { return }
    @swap(at, earliest)
    at = earliest
  }
}

fn Queue.swap(edit self, a: Size, b: Size) {
  proved require a < @heap.size and b < @heap.size

  @heap.swap(a, b)
  @places[@heap[a].id] = a
  @places[@heap[b].id] = b
}
