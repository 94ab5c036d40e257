import bytes

// The estimate has some overhead, which grows with proof-only fields. In a built program's list, a
// Finder takes 48 bytes and a Sender 216.
test "a destination's record is small, and is again after it has carried data" {
  expect bytes.memory_size(Finder.new()) is some(size) and size <= 64

  var sender = Sender.new(1), receiver = Receiver.new(1), packet = List<u8>(), output = List<u8>()
  sender.write(List.filled(1_000_000, u8(7)))
  while sender.poll(Clock.monotonic(), edit packet) {
    sender.receive(try receiver.receive(packet, edit output))
  }

  expect output.size == 1_000_000
  expect bytes.memory_size(sender) == bytes.memory_size(Sender.new(1))
  expect bytes.memory_size(sender) is some(size) and size <= 256
}
