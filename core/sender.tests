import ./receiver { Receiver }

const token = 77
const start = MonotonicTime.distant_past()

fn stream(size: Int) -> List<u8> { List.filled_by(size, i => u8(i % 251)) }

// Returns every packet that's ready, at `elapsed` after the start.
fn Sender.flush(edit self, elapsed: Duration = 0s) -> List<List<u8>> {
  var packets = List<List<u8>>(), packet = List<u8>()
  while @poll(start + elapsed, edit packet) { packets.push(packet) }
  packets
}

fn sizes_of(packets: [List<u8>]) -> List<Int> { packets.map(packet => packet.size) }

// Gives the packets to a new receiver, and its replies to the sender. Returns what it passed on.
fn Sender.deliver(edit self, packets: [List<u8>], elapsed: Duration = 0s) -> List<u8> {
  var receiver = Receiver.new(token), output = List<u8>()
  for packet in packets {
    if receiver.receive(packet, edit output) is some(reply) { @receive(reply, start + elapsed) }
  }

  output
}

// Returns a sender whose probe of 1472 bytes has been acknowledged.
fn at_ceiling() -> Sender {
  var sender = Sender.new(token)
  _ = sender.deliver(sender.flush())
  sender
}

// Senders have no ==, so this compares their finders, and what they send now and after a timeout.
fn Sender.acts_like(self, other: Sender) -> Bool {
  var a = copy self, b = copy other
  a.finder == b.finder and a.flush() == b.flush() and a.flush(1s) == b.flush(1s)
}

// ## Sending

test "data goes at the floor's size beside the first probe, which is only padding" {
  var sender = Sender.new(token)
  sender.write(stream(3000))
  packets = sender.flush()
  expect sizes_of(packets) == [1472, 1200, 1200, 669]
  expect packets[0][header_size..].all(byte => byte == 0)
  expect sender.queued() == 3000 and sender.deadline() == start + 1s
  expect sender.deliver(packets) == stream(3000)
  expect sender.queued() == 0 and sender.size() == 1472 and sender.status() == :settled
}

test "lost data is recut larger if the size has risen" {
  var sender = Sender.new(token)
  sender.write(stream(2000))
  _ = sender.deliver(sender.flush()[..1])
  packets = sender.flush(1s)
  expect sizes_of(packets) == [1472, 574] and sender.deliver(packets) == stream(2000)
}

test "whatever the options, a new sender sends data at once" (options: Options) {
  var sender = Sender.new(token, options)
  sender.write(stream(1))
  expect sender.deliver(sender.flush()) == stream(1)
}

test "a sender with nothing to do sleeps until its next search" {
  var sender = at_ceiling()
  sender.write(stream(10))
  _ = sender.deliver(sender.flush())
  expect sender.flush() == [] and sender.deadline() == start + 10m
}

test "the deadline has passed whenever there's something to send or to note" {
  var sender = at_ceiling()
  sender.write(stream(3000))
  expect sender.deadline() <= start
  packets = sender.flush(5s)
  expect sender.deadline() == start + 6s
  _ = sender.deliver(packets[..1], 5s)
  expect sender.deadline() <= start
  expect sender.flush(5s) == [] and sender.deadline() == start + 6s

  // Once the probe of the floor is out, the recut data is all that's due.
  var probe = List<u8>()
  expect sender.receive_complaint(packets[1], 1200) and sender.poll(start + 5s, edit probe)
  expect wire.decode(probe)?.kind == :probe and sender.finder.deadline() == start + 6s
  expect sender.deadline() <= start
}

test "once a witness is lost, all data is resent together, just behind the next probe" {
  var sender = at_ceiling()
  sender.write(stream(10 * 1449))
  for second in 0..=3 { _ = sender.flush(second * 1s) }
  sender.write(stream(1449))
  expect sizes_of(sender.flush(3500ms)) == [1472]
  witness = sender.flush(4s)
  expect sizes_of(witness) == [32] + List.filled(11, 1472)

  // The next check follows the witness's answer at once, so its wait ends between two rounds.
  _ = sender.deliver(witness[..1], 4005ms)
  expect sizes_of(sender.flush(4005ms)) == [1472] and sender.flush(5s).size == 11
  expect sender.deadline() == start + 6s and sender.flush(5005ms) == []
  expect sizes_of(sender.flush(6s)) == sizes_of(witness)
}

// ## Acknowledgments and the wait

test "replies that are forged, reflected or impossible change nothing" {
  var sender = Sender.new(token)
  sender.write(stream(100))
  packets = sender.flush()
  before = sender
  probe_ack = Header { kind: :probe_ack, size: 1472, number: 1, token }
  forgeries = [
    Header { ..probe_ack, token: token + 1 },
    Header { ..probe_ack, number: 2 },
    Header { ..probe_ack, size: 0 },
    Header { kind: :payload_ack, size: 123, number: 0, token: token + 1, offset: 100 },
    Header { kind: :payload_ack, size: 123, number: 0, token, offset: 101 },
  ]

  for header in forgeries { sender.receive(header.encode(), start) }
  for packet in packets { sender.receive(packet, start) }
  sender.receive([], start)
  expect sender.acts_like(before)
  sender.receive(probe_ack.encode(), start)
  expect sender.size() == 1472
}

test "a late acknowledgment of data lengthens the wait, once, even for what's in flight" {
  var sender = at_ceiling()
  sender.write(stream(2000))
  first = sender.flush()
  expect sizes_of(sender.flush(1s)) == [1472, 574]
  for elapsed in [1200ms, 3s] {
    _ = sender.deliver(first[..1], elapsed)
    expect sender.wait() == 3s and sender.flush(elapsed) == []
    expect sender.deadline() == start + 4s
  }
}

test "an acknowledgment with the wrong token, number or size doesn't change the wait" {
  var sender = Sender.new(token)
  sender.write(stream(100))
  _ = sender.flush()
  elapsed = each(900ms, 1400ms)
  _ = sender.flush(elapsed)
  ack = each(
    Header { kind: :probe_ack, size: 1472, number: 1, token },
    Header { kind: :payload_ack, size: 123, number: 0, token },
  )

  forged = each(
    Header { ..ack, token: token + 1 },
    Header { ..ack, number: 999_999 },
    Header { ..ack, size: ack.size - 1 },
  )

  var fooled = copy sender
  fooled.receive(forged.encode(), start + elapsed)
  sender.receive(ack.encode(), start + elapsed)
  expect fooled.wait() == 1s and sender.wait() > 1s
}

test "a piece that really was lost doesn't keep later ones from being timed" {
  var sender = at_ceiling()
  sender.write(stream(2000))
  _ = sender.flush()
  second = sender.flush(1s)
  third = sender.flush(2s)
  _ = sender.deliver(second[..1], 2200ms)
  _ = sender.flush(3s)
  _ = sender.deliver(third[1..], 3200ms)
  expect sender.wait() == 3s
}

// ## Complaints

test "a complaint about a probe names the next size to try" {
  var sender = Sender.new(token)
  expect sender.receive_complaint(sender.flush()[0][..header_size], 1400)
  expect sender.size() == 1200 and sizes_of(sender.flush()) == [1400]
}

test "complaints about data bring a fallback and a recut, with no wait" {
  var sender = at_ceiling()
  sender.write(stream(2998))
  first = sender.flush()
  expect sizes_of(first) == [1472, 1472, 123]
  for packet in first[..2] { expect sender.receive_complaint(packet[..548], 1300) }
  second = sender.flush()
  expect sizes_of(second) == [1300, 1200, 1200, 567]
  expect sender.deliver(first[2..] + second) == stream(2998) and sender.size() == 1300
}

test "a complaint that's wrong in any bit of the header, or quotes too little, changes nothing" {
  var sender = at_ceiling()
  sender.write(stream(5000))
  quote = sender.flush()[1]
  before = sender
  for bit in 0..8 * header_size {
    var forged = copy quote
    forged[bit / 8] ^= u8(1) << (bit % 8)
    expect not sender.receive_complaint(forged, 1300)
  }

  expect not sender.receive_complaint(quote[..header_size - 1], 1300)
  expect not sender.receive_complaint(quote, each(-1, 1199, 1472))
  expect sender.acts_like(before)
  expect sender.receive_complaint(quote, 1300)
}

test "a complaint about a packet that's yet to be sent changes nothing" {
  var sender = Sender.new(token)
  sender.write(stream(5000))
  var ahead = copy sender
  for packet in ahead.flush() { expect not sender.receive_complaint(packet, 1300) }
  expect sizes_of(sender.flush())[0] == 1472
}

test "a complaint can't be replayed, or made about a packet that arrived" {
  var sender = at_ceiling()
  sender.write(stream(5000))
  packets = sender.flush()
  _ = sender.deliver(packets[1..2])
  expect not sender.receive_complaint(packets[1], 1300)
  expect sender.receive_complaint(packets[2], 1400)
  expect not sender.receive_complaint(packets[2], 1300)
}
