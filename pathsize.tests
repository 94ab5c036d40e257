import bytes

// The estimate of one value has some overhead, so this is how much one more adds to a long list.
test "a finder takes no more than 64 bytes" {
  expect (try bytes.memory_size(List.filled(10_000, Finder.new()))) / 10_000 <= 64
}

// The estimate grows with proof-only fields. test/memory.stet measures a built program's Sender.
test "a sender's record is small, and is again after it has carried data" {
  var sender = Sender.new(1), receiver = Receiver.new(1), packet = List<u8>(), output = List<u8>()
  sender.write(List.filled(1_000_000, u8(7)))
  while sender.poll(Clock.monotonic(), edit packet) {
    sender.receive(try receiver.receive(packet, edit output), Clock.monotonic())
  }

  expect output.size == 1_000_000
  expect bytes.memory_size(sender) == bytes.memory_size(Sender.new(1))
  expect bytes.memory_size(sender) is some(size) and size <= 256
}
