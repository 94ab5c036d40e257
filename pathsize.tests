import bytes

// The estimate of one value has some overhead, so this is how much one more adds to a long list.
fn size_in_list<T: Owned + Copy>(value: T) -> Int? {
  (try bytes.memory_size(List.filled(10_000, value))) / 10_000
}

test "a finder takes no more than 64 bytes" { expect try size_in_list(Finder.new()) <= 64 }

// A built program packs a Sender tighter than this estimate does. test/memory.stet measures that.
test "a destination's record is small, and is again after it has carried data" {
  var sender = Sender.new(1), receiver = Receiver.new(1), packet = List<u8>(), output = List<u8>()
  sender.write(List.filled(1_000_000, u8(7)))
  while sender.poll(Clock.monotonic(), edit packet) {
    sender.receive(try receiver.receive(packet, edit output), Clock.monotonic())
  }

  expect output.size == 1_000_000
  expect bytes.memory_size(sender) == bytes.memory_size(Sender.new(1))
  expect try size_in_list(sender) <= 256
}
