type Step = write(List<u8>) | release(u8)

test "it keeps what's unreleased, in at most twice the room" (steps: List<Step>) {
  var buffer = Buffer.new(), stream = List<u8>(), released = 0
  for step in steps {
    match step {
      :write(more) => {
        buffer.write(more)
        stream.extend(more)
      }
      :release(pick) => {
        offset = Int(pick) % (stream.size + 1)
        buffer.release(offset)
        released = max(released, offset)
      }
    }

    expect buffer.slice(buffer.start, buffer.end) == stream[released..]
    expect buffer.bytes.size <= 2 * (stream.size - released)
  }
}
