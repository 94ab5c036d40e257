// A real Sender and a real Receiver, joined by the worst network that doesn't forge data or its
// acknowledgments. This module is only here for its proofs, and can't be imported by users.
//
// The network keeps every data packet and every acknowledgment of one. Any of them may be delivered
// at any time, many times or never, so the claims cover loss, delay, reordering and duplication.

must only panic explicitly

import ./receiver { Receiver }
import ./sender { Options, Sender }
import ./wire { header_size }

// How many data packets are sent before their numbers come round again.
const number_count = 1 << 32

type Ack {
  bytes: [u8; header_size],
  // Which of `packets` it answers, and the part of the stream that was in it.
  packet: Size,
  start: Size,
  size: Int,
  // The first byte that the receiver lacked when it answered.
  gap: Size,
}

pub type Connection {
  token: u64,
  sender: Sender,
  receiver: Receiver,
  written: List<u8> = [],
  output: List<u8> = [],
  packets: List<List<u8>> = [],
  acks: List<Ack> = [],
  // Each offset at which the receiver has been left waiting for the next byte.
  gaps: List<Size> = [0],
}
  // The output is the start of what was written, so no byte is skipped, changed or repeated.
  claim @output.size <= @written.size and @output == @written[..@output.size]
  // Whatever `queued` no longer counts has been output.
  claim @written.size - @sender.queued() <= @output.size
  // No byte is lost: the receiver has it, or the sender has still to get it there.
  claim every at in 0..@written.size { @receiver.has(at) or @sender.outbox.owes(at) }
  // The sender is never left with a full window and nothing to send again.
  claim if @sender.queued() > 0 { @sender.outbox.owes(@sender.outbox.buffer.start) }

  // The rest say why those go on holding.
  claim @sender.token == @token and @receiver.token == @token
  claim @sender.written() == @written and @receiver.received == @output.size
  claim @receiver.agrees_with(@written)
  claim every at: Int {
    if @sender.outbox.has_let_go(at) { @receiver.has(at) }
  }
  claim @gaps.has(@sender.outbox.buffer.start) and @gaps.has(@receiver.received)
  claim every gap in @gaps {
    gap <= @receiver.received
      and if gap >= @sender.outbox.buffer.start { not @sender.outbox.has_let_go(gap) }
  }
  claim @sender.outbox.next_number == @packets.size % number_count
  claim every at, packet in @packets {
    wire.decode(packet) is some(header)
      and header.kind is :payload
      and header.number == at % number_count
      and @receiver.is_genuine(packet, @written)
      and if @is_recent(at) and @sender.outbox.flying(header.number) is some(piece) {
        piece.offset == header.offset and piece.size == packet.size - header_size
      }
  }
  claim every ack in @acks {
    ack.packet < @packets.size
      and wire.decode(@packets[ack.packet]) is some(sent)
      and ack.start == sent.offset
      and ack.size == @packets[ack.packet].size - header_size
      and wire.decode(ack.bytes) is some(header)
      and header.number == sent.number
      and header.offset == ack.gap
  }
  claim every ack in @acks {
    @gaps.has(ack.gap) and @receiver.has_all(ack.start, ack.size)
  }
  claim every ack in @acks {
    every gap in @gaps {
      gap < ack.gap or gap < ack.start or gap >= ack.start + ack.size
    }
  }

pub fn Connection.new(token: u64, options: Options, max_held: Size) -> Connection {
  Connection { token, sender: Sender.new(token, options), receiver: Receiver.new(token, max_held) }
}

pub fn Connection.write(edit self, bytes: [u8]) {
  @sender.write(bytes)
  @written.extend(bytes)
}

// A probe isn't kept, since `meddle_with_receiver` can deliver any probe at all.
pub fn Connection.poll(edit self, now: MonotonicTime) {
  var packet = List<u8>()
  if @sender.poll(now, edit packet) and wire.decode(packet)?.kind != :probe {
    @packets.push(packet)
  }
}

pub fn Connection.deliver_packet(edit self, at: Size) {
  require at < @packets.size

  packet = @packets[at]
  start = wire.decode(packet)?.offset else panic("the packet has a header")
  bytes = @receiver.receive(packet, edit @output) else return
  gap = @receiver.received
  prove not @receiver.has(gap)
  @acks.push(Ack { bytes, packet: at, start, size: packet.size - header_size, gap })
  @gaps.push(gap)
}

// This is the one limit on delay. An acknowledgment has to arrive before its number is used again.
pub fn Connection.deliver_ack(edit self, at: Size, now: MonotonicTime) {
  require at < @acks.size and @is_recent(@acks[at].packet)

  @sender.receive(@acks[at].bytes, now)
}

// Anyone may complain about anything.
pub fn Connection.complain(edit self, quote: [u8], limit: Int) {
  _ = @sender.receive_complaint(quote, limit)
}

// Gives the receiver anything but whole data under the token: a probe, a stranger's packet, or one
// that was cut short. Any reply can be passed to `meddle_with_sender`.
pub fn Connection.meddle_with_receiver(edit self, packet: [u8]) -> [u8; header_size]? {
  require not (@has_kind(packet, :payload) and wire.decode(packet)?.size == u16.of(packet.size))

  claim if result is some(reply) { not @has_kind(reply, :payload_ack) }

  @receiver.receive(packet, edit @output)
}

// Gives the sender anything but an acknowledgment of data under the token.
pub fn Connection.meddle_with_sender(edit self, packet: [u8], now: MonotonicTime) {
  require not @has_kind(packet, :payload_ack)

  @sender.receive(packet, now)
}

fn Connection.has_kind(self, packet: [u8], kind: wire.Kind) -> Bool {
  wire.decode(packet) is some(header) and header.kind == kind and header.token == @token
}

// Whether the packet at this position is still the last to have had its number.
fn Connection.is_recent(self, packet: Size) -> Bool { @packets.size - packet <= number_count }
