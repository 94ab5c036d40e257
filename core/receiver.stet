// The far end. It acknowledges probes, and puts the stream back together from pieces that may be
// late, repeated, or cut in different places.

must only panic explicitly

import ./holding { Holding }
import ./wire { Header, header_size, max_offset }

pub type Receiver {
  internal readonly token: u64,
  // How many bytes of the stream have been passed on.
  pub readonly received: Size = 0,
  early: Holding,
}
  // A piece is held only while there's a gap before it.
  claim every piece in @early.pieces.unordered() { piece.offset > @received }
  // No byte is dropped once it has been taken in.
  claim every method {
    @token == old @token and @received >= old @received and every at: Int {
      if (old self).has(at) { @has(at) }
    }
  }

// `max_held` is the most memory to spend on pieces that come early. Any more are treated as lost.
pub fn Receiver.new(token: u64, max_held: Size = 1 << 20) -> Receiver {
  claim result.received == 0 and every stream: [u8] { result.agrees_with(stream) }

  Receiver { token, early: Holding.new(max_held) }
}

// Handles a packet from the sender, and appends any bytes that are now in order to `output`.
// Returns the acknowledgment to send back, or none if the packet is ignored.
pub fn Receiver.receive(edit self, packet: [u8], edit output: List<u8>) -> [u8; header_size]? {
  // If every piece is cut from one stream, however they overlap, the output is that stream's next
  // bytes.
  claim every stream: [u8] {
    if (old self).agrees_with(stream) and @is_genuine(packet, stream) {
      @agrees_with(stream) and output == old output + stream[old @received..@received]
    }
  }

  // Only a whole probe is acknowledged as one.
  claim if result is some(reply) and wire.decode(reply) is some(ack) and ack.kind is :probe_ack {
    ack.size == packet.size and wire.decode(packet) == Header { ..ack, kind: :probe }
  }

  // Data is acknowledged only once all of it has been taken in, and with just what's been passed
  // on.
  claim if result is some(reply) and wire.decode(reply) is some(ack) and ack.kind is :payload_ack {
    wire.decode(packet) is some(header)
      and ack == Header { ..header, kind: :payload_ack, offset: @received }
      and header.kind is :payload
      and header.token == @token
      and header.size == packet.size
      and @has_all(header.offset, packet.size - header_size)
  }

  // A packet whose data isn't acknowledged leaves no trace.
  claim (result is some(reply) and wire.decode(reply)?.kind == :payload_ack)
    or (identical(self, old self) and output == old output)

  // A whole probe is always answered, and so is data that has no gap before it.
  spec answer = if result is some(reply) { wire.decode(reply)?.kind } else { none }
  claim if wire.decode(packet) is some(header) and @is_whole(header, packet) {
    if header.kind is :probe { answer == :probe_ack }
  }

  claim if wire.decode(packet) is some(header) and @is_whole(header, packet) {
    end = header.offset + packet.size - header_size
    if header.kind is :payload and header.offset <= old @received and end <= max_offset {
      answer == :payload_ack
    }
  }

  header = try wire.decode(packet)

  // A probe that was cut short on its way mustn't vouch for its size.
  if header.token != @token or header.size != packet.size { return none }

  match header.kind {
    :probe => Header { ..header, kind: :probe_ack }.encode()
    :payload => {
      if not @accept(header.offset, packet[header_size..], edit output) { return none }
      Header { ..header, kind: :payload_ack, offset: @received }.encode()
    }
    :payload_ack | :probe_ack => none
  }
}

// Returns false if there's no room for the piece.
fn Receiver.accept(edit self, offset: Size, bytes: [u8], edit output: List<u8>) -> Bool {
  claim if result { @has_all(offset, bytes.size) }
  claim if offset <= old @received and offset + bytes.size <= max_offset { result }
  claim every stream: [u8] {
    if (old self).agrees_with(stream) and is_part_of(stream, offset, bytes) {
      @agrees_with(stream) and output == old output + stream[old @received..@received]
    }
  }

  if offset + bytes.size > max_offset { return false }
  if offset > @received { return @early.add(offset, bytes, @received) }

  pass_on(edit @received, offset, bytes, edit output)
  while @early.take_ready(@received) is some(piece) {
    pass_on(edit @received, piece.offset, piece.bytes, edit output)
  }

  true
}

// Appends the part of a piece that hasn't been passed on already.
fn pass_on(edit received: Size, offset: Size, bytes: [u8], edit output: List<u8>) {
  proved require offset <= received and offset + bytes.size <= max_offset

  if offset + bytes.size <= received { return }
  output.extend(bytes[received - offset..])
  received = offset + bytes.size
}

// Whether the byte at this offset has been passed on, or is being held until its turn.
internal spec fn Receiver.has(self, at: Int) -> Bool {
  at < @received or any piece in @early.pieces.unordered() {
    piece.offset <= at < piece.offset + piece.bytes.size
  }
}

internal spec fn Receiver.has_all(self, offset: Int, size: Int) -> Bool {
  every at in offset..offset + size { @has(at) }
}

// Whether all that the receiver has passed on or holds could have come from this stream.
internal spec fn Receiver.agrees_with(self, stream: [u8]) -> Bool {
  @received <= stream.size
    and every piece in @early.pieces.unordered() { is_part_of(stream, piece.offset, piece.bytes) }
}

// Whether any data that a whole packet has under this receiver's token is from the stream.
internal spec fn Receiver.is_genuine(self, packet: [u8], stream: [u8]) -> Bool {
  header = wire.decode(packet) else return true
  header.token != @token
    or header.size != packet.size
    or header.kind is not :payload
    or is_part_of(stream, header.offset, packet[header_size..])
}

// Whether a packet is under this receiver's token, and as long as its header says.
spec fn Receiver.is_whole(self, header: Header, packet: [u8]) -> Bool {
  header.token == @token and header.size == packet.size
}

spec fn is_part_of(stream: [u8], offset: Size, bytes: [u8]) -> Bool {
  offset + bytes.size <= stream.size and bytes == stream[offset..offset + bytes.size]
}
