// Holds the part of a stream that may still have to be sent. Every position is an offset from the
// start of the whole stream.

must only panic explicitly

pub type Buffer {
  // The last bytes of the stream. The first few may have been released, and not yet removed.
  bytes: List<u8> = [],
  pub readonly start: Size = 0,
  pub readonly end: Size = 0,
  pub readonly written: ProofOnly<List<u8>> = proof_only([]),
}
  claim @end - @bytes.size <= @start <= @end and @bytes.size <= @end
  claim @written.size == @end and @bytes == @written[@end - @bytes.size..]

pub fn Buffer.new() -> Buffer { Buffer {} }

pub fn Buffer.write(edit self, more: [u8]) {
  claim @written == old @written + more and @start == old @start

  @end = Size.of(@end + more.size) else panic("a stream can't be longer than 2^56 bytes")
  @bytes.extend(more)
  @written = proof_only(@written + more)
}

pub fn Buffer.slice(self, from: Size, to: Size) -> [u8] {
  require @start <= from <= to <= @end

  claim result == @written[from..to]

  first = @end - @bytes.size
  @bytes[from - first..to - first]
}

// Lets go of everything before `offset`.
pub fn Buffer.release(edit self, offset: Size) {
  require offset <= @end

  claim @start == max(old @start, offset) and @written == old @written

  @start = max(@start, offset)
  kept = @end - @start
  if kept == 0 {
    @bytes = []  // An idle Sender holds no memory.
  } else if kept <= @bytes.size / 2 {
    // Waiting until half is released keeps the cost of moving the rest constant for each byte.
    @bytes.remove_range(0, @bytes.size - kept)
  }
}
