// Checks that an idle Sender stays small in a built program. The test in pathsize.tests can't
// see this, since `bytes.memory_size` leaves out the spare room in a list or a queue.

import pathsize { Receiver, Sender }
import ./memory_use { report_skipped, resident_bytes }

const count = 20_000

// A Sender takes 240 bytes, and the rest allows for the allocator's own growth.
const max_bytes_each = 400

// Sends a window of data, and loses every other packet at first, so that each queue has been used.
fn used_sender(bytes: [u8]) -> Sender {
  var sender = Sender.new(1), receiver = Receiver.new(1), packet = List<u8>(), output = List<u8>()
  var now = MonotonicTime.distant_past(), packets = List<List<u8>>(), is_first = true
  sender.write(bytes)
  loop {
    while sender.poll(now, edit packet) { packets.push(packet) }
    if sender.queued() == 0 { return sender }
    for at, sent in packets.take() {
      if is_first and at % 2 == 1 { continue }
      if receiver.receive(sent, edit output) is some(reply) { sender.receive(reply, now) }
    }

    is_first = false
    now += 1s
  }
}

fn main() -> u8 {
  bytes = List.filled(64 * 1024, u8(7))
  _ = used_sender(bytes)
  before = resident_bytes() else {
    report_skipped()
    return 0
  }

  senders = List.filled_by(count, _ => used_sender(bytes))
  after = resident_bytes() else panic("it was reported before")
  bytes_each = (after - before) / senders.size
  Console.print("an idle sender takes {bytes_each} bytes")
  if bytes_each <= max_bytes_each and senders.all(sender => sender.size() == 1472) { 0 } else { 1 }
}
