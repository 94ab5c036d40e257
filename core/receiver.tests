import random

import ./holding { piece_overhead }
import ./wire { Kind }

const token = 77
const alphabet = "abcdefghijklmnopqrstuvwxyz"

fn piece(from: Size, to: Size) -> List<u8> {
  size = u16(header_size + to - from)
  header = Header { kind: :payload, size, number: 5, token, offset: from }
  concat([header.encode(), alphabet[from..to]])
}

fn probe(size: u16) -> List<u8> {
  header = Header { kind: :probe, size, number: 9, token }
  concat([header.encode(), List.filled(size - header_size, u8(0))])
}

test "a probe is acknowledged with its size, and adds nothing to the stream" {
  var receiver = Receiver.new(token), output = List<u8>()
  reply = try receiver.receive(probe(1400), edit output)
  expect wire.decode(reply) == Header { kind: :probe_ack, size: 1400, number: 9, token }
  expect output.is_empty()
}

test "a packet that's cut short, a stranger's packet and an acknowledgment get no answer" {
  var receiver = Receiver.new(token), stranger = Receiver.new(token + 1), output = List<u8>()
  expect receiver.receive(probe(1400)[..1399], edit output) is none
  expect receiver.receive(piece(0, 5)[..header_size + 4], edit output) is none
  expect stranger.receive(piece(0, 5), edit output) is none
  ack = Header { kind: each(Kind.probe_ack, :payload_ack), size: header_size, number: 0, token }
  expect receiver.receive(ack.encode(), edit output) is none and output.is_empty()
}

test "a piece that would end beyond the longest stream is ignored" {
  var receiver = Receiver.new(token), output = List<u8>()
  header = Header { kind: :payload, size: header_size + 1, number: 0, token, offset: 1 << 56 }
  expect receiver.receive(concat([header.encode(), "a"]), edit output) is none
}

test "an early piece is refused when there's no room, but the next in order never is" {
  var receiver = Receiver.new(token, max_held: piece_overhead + 5), output = List<u8>()
  expect receiver.receive(piece(5, 10), edit output) is not none
  expect receiver.receive(piece(15, 20), edit output) is none
  expect receiver.receive(piece(0, 5), edit output) is not none
  expect receiver.receive(piece(15, 20), edit output) is not none
  expect output.utf8() == "abcdefghij"
}

type Position = Int where 0 <= it <= 12

test "overlapping pieces in any order give each byte once" (cuts: List<(Position, Position)>) {
  var receiver = Receiver.new(token), output = List<u8>(), seen = [false; 13]
  for (a, b) in cuts {
    reply = try receiver.receive(piece(min(a, b), max(a, b)), edit output)
    seen[min(a, b)..max(a, b)].fill(true)
    gap = try seen.find(false)
    expect output.utf8() == alphabet[..gap] and wire.decode(reply)?.offset == gap
  }
}

type PieceSize = Int where 9 <= it <= 1449
type Room = Int where 0 <= it <= 40
type Count = Int where 1 <= it <= 300

// In each round, every piece that hasn't been acknowledged is sent, in any order, once or twice.
test "however much is sent at once, each round passes on as much as there's room to hold" (
  size: PieceSize,
  room: Room,
  count: Count,
  seed: Int,
) {
  duplication = each(0.0, 0.3)
  var receiver = Receiver.new(token, room * (size + piece_overhead)), output = List<u8>()
  var rng = random.new(seed), unanswered = List.filled_by(count, i => i * size)
  while receiver.received < count * size {
    before = receiver.received
    rng.shuffle(edit unanswered)
    unanswered.retain(offset => {
      header = Header { kind: :payload, size: u16(header_size + size), number: 0, token, offset }
      packet = concat([header.encode(), List.filled(size, u8(0))])
      if rng.chance(duplication) { _ = receiver.receive(packet, edit output) }
      receiver.receive(packet, edit output) is none
    })

    expect receiver.received >= min(before + (room + 1) * size, count * size)
  }
}

test "by default, even a tiny piece is held from the far end of a window" {
  var receiver = Receiver.new(token), output = List<u8>()
  header = Header { kind: :payload, size: header_size + 1, number: 0, token, offset: 64 * 1024 }
  expect receiver.receive(concat([header.encode(), "a"]), edit output) is not none
}
