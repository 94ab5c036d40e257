// The far end. It acknowledges probes, and puts the stream back together from pieces that may be
// late, repeated, or cut in different places.

must only panic explicitly

import ./wire { Header, header_size }

// About what it costs to hold a piece, apart from its bytes.
const piece_overhead = 64

// The largest Size, which no sender's stream can pass.
const max_offset = 1 << 56

// A piece that came before its turn.
type Early { offset: Size, bytes: List<u8> }

pub type Receiver {
  token: u64,
  // How many bytes of the stream have been passed on.
  pub readonly received: Size = 0,
  early: Heap<Early> = Heap(),
  held: Size = 0,
  max_held: Size,
}
  claim @held == @early.unordered().sum(piece => piece.bytes.size + piece_overhead)
  claim @held <= @max_held
  claim every piece in @early.unordered() { piece.offset + piece.bytes.size <= max_offset }

// `max_held` is the most memory to spend on pieces that come early. Any more are treated as lost.
pub fn Receiver.new(token: u64, max_held: Size = 1 << 20) -> Receiver {
  Receiver { token, max_held }
}

// Handles a packet from the sender, and appends any bytes that are now in order to `output`.
// Returns the acknowledgment to send back, or none if the packet is ignored.
pub fn Receiver.receive(edit self, packet: [u8], edit output: List<u8>) -> [u8; header_size]? {
  header = try wire.decode(packet)

  // A probe that was cut short on its way mustn't vouch for its size.
  if header.token != @token or header.size != packet.size { return none }

  match header.kind {
    :probe => Header { ..header, kind: :probe_ack }.encode()
    :payload => {
      if not @accept(header.offset, packet[header_size..], edit output) { return none }
      Header { ..header, kind: :payload_ack, offset: @received }.encode()
    }
    :payload_ack | :probe_ack => none
  }
}

// Returns false if there's no room for the piece.
fn Receiver.accept(edit self, offset: Size, bytes: [u8], edit output: List<u8>) -> Bool {
  if offset + bytes.size > max_offset { return false }
  if offset > @received {
    if @held + bytes.size + piece_overhead > @max_held { return false }
    @held += bytes.size + piece_overhead
    @early.push(Early { offset, bytes }, comes_first)
    return true
  }

  @pass_on(offset, bytes, edit output)
  while @early.peek() is some(next) and next.offset <= @received {
    piece = @early.pop(comes_first) else panic("the heap has a first piece")
    @held -= piece.bytes.size + piece_overhead
    @pass_on(piece.offset, piece.bytes, edit output)
  }

  true
}

// Appends the part of a piece that hasn't been passed on already.
fn Receiver.pass_on(edit self, offset: Size, bytes: [u8], edit output: List<u8>) {
  proved require offset <= @received and offset + bytes.size <= max_offset

  if offset + bytes.size <= @received { return }
  output.extend(bytes[@received - offset..])
  @received = offset + bytes.size
}

fn comes_first(a: Early, b: Early) -> Bool { a.offset < b.offset }
