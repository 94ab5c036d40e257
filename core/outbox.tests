const start = MonotonicTime.distant_past()

fn holding(size: Int) -> Outbox {
  var outbox = Outbox.new()
  outbox.write(List.filled(size, u8(0)))
  outbox
}

// Cuts all that can be sent, and returns each piece's offset and size. They're due after a second.
fn Outbox.cut_all(edit self, room: PayloadSize, window: Size = 1000) -> List<(Int, Int)> {
  var cuts = List<(Int, Int)>()
  while @cut(room, window, start) is some(piece) { cuts.push((piece.offset, piece.size)) }
  cuts
}

fn Outbox.outcomes(edit self, elapsed: Duration) -> List<Outcome> {
  var outcomes = List<Outcome>()
  while @next_outcome(start + elapsed, 1s) is some(outcome) { outcomes.push(outcome) }
  outcomes
}

test "lost neighbors are joined and recut, around a piece that arrived" {
  var outbox = holding(40)
  expect outbox.cut_all(10) == [(0, 10), (10, 10), (20, 10), (30, 10)]
  outbox.acknowledge(2)
  expect outbox.outcomes(999ms) == [] and outbox.deadline(1000, 1s) == start + 1s
  expect outbox.outcomes(1s) == [:lost(10), :lost(10), :arrived(10), :lost(10)]
  expect outbox.cut_all(7) == [(0, 7), (7, 7), (14, 6), (30, 7), (37, 3)]
  _ = outbox.outcomes(1s)
  expect outbox.cut_all(25) == [(0, 20), (30, 10)]
}

test "a recalled piece is recut at once, and only once" {
  var outbox = holding(10)
  _ = outbox.cut_all(10)
  for _ in 0..2 { outbox.recall(0) }
  expect outbox.flying(0) is none
  expect outbox.cut_all(6) == [(0, 6), (6, 4)]
  expect outbox.outcomes(1s) == [:lost(6), :lost(4)]
}

test "confirmed bytes aren't sent again, even if their acknowledgments were lost" {
  var outbox = holding(30)
  _ = outbox.cut_all(10)
  _ = outbox.outcomes(1s)
  outbox.confirm(14)
  expect outbox.cut_all(10) == [(14, 10), (24, 6)]
}

test "new bytes wait for the window, and lost ones don't" {
  var outbox = holding(40)
  expect outbox.cut_all(10, 15) == [(0, 10), (10, 10)]
  _ = outbox.outcomes(1s)
  expect outbox.cut_all(10, 15) == [(0, 10), (10, 10)]
  outbox.confirm(10)
  expect outbox.cut_all(10, 15) == [(20, 10)]
}

test "a window that's exactly full holds new bytes back" {
  var outbox = holding(40)
  expect outbox.cut_all(10, 20) == [(0, 10), (10, 10)]
}

test "every piece has an outcome, even once the whole stream is confirmed" {
  var outbox = holding(20)
  _ = outbox.cut_all(10)
  outbox.acknowledge(1)
  outbox.confirm(20)
  expect outbox.outcomes(0s) == [] and outbox.outcomes(1s) == [:lost(10), :arrived(10)]
}

test "pieces are found by their numbers, which wrap around" {
  var outbox = Outbox { ..holding(30), next_number: u32.max_value() }
  _ = outbox.cut_all(10)
  expect outbox.flying(u32.max_value())?.offset == 0 and outbox.flying(1)?.offset == 20
  expect outbox.flying(u32.max_value() - 1) is none and outbox.flying(2) is none
}

type Room = Int where 1 <= it <= 9
type Pick = u32 where it < 12
type Step = write(Room) | cut(Room) | acknowledge(Pick) | recall(Pick) | time_out

// The model notes where each byte is: waiting, in the piece with some number, or arrived.
type Place = waiting | in_piece(u32) | arrived

test "every byte is sent until it arrives, and is in one piece at a time" (steps: List<Step>) {
  var outbox = Outbox.new(), places = List<Place>()
  for step in steps + [:time_out] + List.filled(9 * steps.size, Step.cut(1)) {
    match step {
      :write(size) => {
        outbox.write(List.filled(size, u8(0)))
        places.grow_by(size, :waiting)
      }
      :cut(room) => if outbox.cut(room, 10_000, start) is some(piece) {
        expect piece.size <= room
        for at in piece.offset..piece.offset + piece.size {
          expect replace(edit places[at], :in_piece(piece.number)) == :waiting
        }
      } else {
        expect not places.has(:waiting)
      }
      :acknowledge(number) => {
        outbox.acknowledge(number)
        for edit place in places {
          if place == :in_piece(number) { place = :arrived }
        }
      }
      :recall(number) => {
        outbox.recall(number)
        for edit place in places {
          if place == :in_piece(number) { place = :waiting }
        }
      }
      :time_out => {
        _ = outbox.outcomes(1s)
        for edit place in places {
          if place is :in_piece(_) { place = :waiting }
        }
      }
    }
  }

  expect not places.has(:waiting)
}
