// Holds the pieces of a stream that came before their turn, within a limit on memory.

must only panic explicitly

import ./sizes { min_size }
import ./wire { header_size, max_offset }

// About what it costs to hold a piece, apart from its bytes.
pub const piece_overhead = 96

pub data Early { offset: Size, bytes: List<u8> }

pub type Holding {
  pub readonly pieces: Heap<Early> = Heap(),
  // The offset and size of each piece, so that a copy of one takes no more room.
  cuts: Set<(Int, Int)> = Set(),
  held: Size = 0,
  max_held: Size,
}
  claim @held == @pieces.unordered().sum(piece => piece.bytes.size + piece_overhead)
  claim @held <= @max_held
  claim every piece in @pieces.unordered() { piece.offset + piece.bytes.size <= max_offset }
  claim every cut in @cuts {
    any piece in @pieces.unordered() { cut == (piece.offset, piece.bytes.size) }
  }
  claim is_heap(@pieces.items(), comes_first)

pub fn Holding.new(max_held: Size) -> Holding { Holding { max_held } }

// Holds a piece that's beyond the `received` bytes that have been passed on. Returns false if
// there's no room for it.
pub fn Holding.add(edit self, offset: Size, bytes: [u8], received: Size) -> Bool {
  proved require received < offset and offset + bytes.size <= max_offset

  if @cuts.has((offset, bytes.size)) { return true }
  if @held + bytes.size + piece_overhead > @max_held { return false }
  if not @is_within_reach(offset - received, bytes.size) { return false }
  @held += bytes.size + piece_overhead
  @pieces.push(Early { offset, bytes }, comes_first)
  @cuts.add((offset, bytes.size))
  true
}

// Removes the first piece and returns it, unless there's a gap between it and the `received` bytes.
pub fn Holding.take_ready(edit self, received: Size) -> Early? {
  if (try @pieces.peek()).offset > received { return none }
  piece = @pieces.pop(comes_first) else panic("the heap has a first piece")
  @cuts.swap_remove((piece.offset, piece.bytes.size))
  @held -= piece.bytes.size + piece_overhead
  piece
}

// Whether there would be room for all the pieces up to one that's this far ahead. Otherwise pieces
// from far ahead could fill the memory, and leave none for the near ones that would free it.
fn Holding.is_within_reach(self, distance: Size, size: Size) -> Bool {
  // The missing pieces are taken to be as large as the rest, on average, and no smaller than any
  // sender's full ones.
  mean_cost = (@held + size + piece_overhead) / (@pieces.unordered().size + 1)
  typical = max(mean_cost - piece_overhead, min_size - header_size)
  distance / typical <= @max_held / (typical + piece_overhead)
}

fn comes_first(a: Early, b: Early) -> Bool { a.offset < b.offset }
