// Sends a stream along one path, in packets of the size that its Finder has found.
//
// After a shrink, a whole window is lost and resent at every wait. That can fill a short queue just
// before each witness is due, so that the shrink looks like an outage. So once a witness goes
// missing, the sender works in *rounds*. All the data is resent together, which gives the queue a
// whole wait to drain, and a probe that has come due goes just ahead of it.
//
// When a path gets slower than the wait, every packet is given up before it's answered, so the wait
// can only grow if a late answer is timed. Three packets are kept for that, each for a case that
// the others miss. All of them end in `Finder.time_packet`.
//
// - The Outbox keeps the first data packet that it gives up. Where data still fits, that one's
//   answer is the first to come, even if no probe is out.
// - The Finder keeps one probe that it has given up. That serves where there's no data, or none
//   fits. In an outage each witness takes the place of the last, which may well be lost.
// - The Sender keeps the outage's FirstWitness. A long queue grows with each resent window, so
//   every witness takes longer than the last, and the Finder has moved on from each before it's
//   answered. The first one's answer then lengthens the wait, and lets the queue drain. It's timed
//   here only if it isn't the Finder's kept probe, so never twice.

must only panic explicitly

import ./finder { Finder, Probe, Status, Timing }
import ./first_witness { FirstWitness }
import ./outbox { Outbox, Outcome, Piece }
import ./sizes { PacketSize, SizeRange, min_size }
import ./wire { Header, header_size }

pub data Options {
  range: SizeRange = SizeRange {},
  timing: Timing = Timing {},
  // New data is held back while this many bytes are sent but unconfirmed.
  window: Size = 64 * 1024,
} where window > 0

pub type Sender {
  internal readonly token: u64,
  timing: Timing,
  window: Size,
  finder: Finder,
  internal readonly outbox: Outbox = Outbox.new(),
  first_witness: FirstWitness = FirstWitness.new(),
  is_in_rounds: Bool = false,
  // The header of every packet that `poll` has returned.
  sent: ProofOnly<List<Header>> = proof_only([]),
}
  claim if @finder.awaited() is some(probe) { @sent.has(probe_header(@token, probe)) }
  claim if @finder.given_up() is some(probe) { @sent.has(probe_header(@token, probe)) }
  claim if @finder.has_lost_witness() or @finder.awaited()?.size == min_size {
    @sent.has(probe_header(@token, @first_witness.probe()))
  }
  claim every piece: Piece {
    if @outbox.tracks(piece) { @sent.has(piece_header(@token, piece)) }
  }
  claim every pub method except [poll] { @sent == old @sent }
  claim every pub method except [write] { @written() == (old self).written() }
  claim every pub method except [receive] { @size() <= (old self).size() }
  claim every pub method except [receive] { @wait() == (old self).wait() }
  claim every pub method except [poll, receive_complaint] { @size() >= (old self).size() }
  claim every pub method except [poll] { @finder.strikes() <= (old @finder).strikes() }
  // Only an acknowledgment makes the sender let go of a byte.
  claim every pub method except [receive] {
    @outbox.buffer.start == old @outbox.buffer.start
      and every at: Int { @outbox.has_let_go(at) == (old @outbox).has_let_go(at) }
  }

// The token goes in every packet, and is what keeps strangers from forging replies and complaints.
// Choose a random one for each stream, and give the same one to the Receiver.
pub fn Sender.new(token: u64, options: Options = Options {}) -> Sender {
  Sender {
    token,
    timing: options.timing,
    window: options.window,
    finder: Finder.new(options.range),
  }
}

// Returns the working size.
pub fn Sender.size(self) -> PacketSize { @finder.size() }

pub fn Sender.status(self) -> Status { @finder.status() }

// Returns how long it waits for a packet's acknowledgment before counting it as lost.
pub fn Sender.wait(self) -> Duration { @finder.wait(@timing) }

// Returns how many of the bytes that were written the receiver hasn't yet confirmed.
pub fn Sender.queued(self) -> Size { @outbox.buffer.end - @outbox.buffer.start }

// Adds bytes to the end of the stream.
pub fn Sender.write(edit self, bytes: [u8]) {
  claim @written() == (old self).written() + bytes

  @outbox.write(bytes)
}

// Returns when to call `poll` next, unless something arrives or is written first. It may be in the
// past.
pub fn Sender.deadline(self) -> MonotonicTime {
  min(@probe_deadline(), @outbox.deadline(@window, @wait()))
}

// Returns when to poll the finder, unless a round begins first. If none does in a whole wait, no
// data is being lost.
fn Sender.probe_deadline(self) -> MonotonicTime {
  @finder.deadline() + if @is_in_rounds and @finder.is_in_doubt() { @wait() } else { 0s }
}

// Replaces `packet` with the next one to send, or returns false if there's none for now. Call it
// until it does.
pub fn Sender.poll(edit self, now: MonotonicTime, edit packet: List<u8>) -> Bool {
  claim if result {
    wire.decode(packet) is some(header)
      and header.size == packet.size
      and @sent == old @sent + [header]
  } else {
    @sent == old @sent
  }

  // Data fits the working size, and has the bytes that were written at its offset.
  claim if result and wire.decode(packet) is some(header) and header.kind is not :probe {
    packet.size <= @size()
      and packet[header_size..]
        == @written()[header.offset..header.offset + packet.size - header_size]
  }

  // It stops only when there's no data to send.
  claim result or @outbox.has_nothing_due(now, @window, @wait())

  // The working size falls only when at least the third probe of that size in a row is lost.
  claim @finder.strikes() <= (old @finder).strikes() + Int((old @finder).is_overdue(now))
  claim if @size() < (old self).size() {
    (old @finder).is_overdue(now) and (old @finder).strikes() >= 2
  }

  was_in_doubt = @finder.is_in_doubt()
  is_new_round = @collect_outcomes(now)
  @is_in_rounds = @needs_rounds()

  // Each lost window brings a check. If that always went first, it could take a queue's only place.
  is_data_first = @finder.is_in_doubt() and not was_in_doubt
  may_probe = is_new_round or now >= @probe_deadline()

  packet.clear()
  if is_data_first and @send_data(now, edit packet) { return true }
  if may_probe and @send_probe(now, edit packet) { return true }
  @send_data(now, edit packet)
}

// Tells the finder of each piece that has arrived or is overdue. Returns whether that began a
// round.
fn Sender.collect_outcomes(edit self, now: MonotonicTime) -> Bool {
  claim @follows_by_outcomes(old self, now)
  claim @outbox.has_nothing_overdue(now, @wait())

  while @outbox.next_outcome(now, @wait()) is some(outcome) {
    invariant @follows_by_outcomes(old self, now)

    report(edit @finder, outcome)
    if @is_in_rounds and outcome is :lost(_) {
      @begin_round(now)
      return true
    }
  }

  false
}

// Gives up on all that's in flight, however recent, so that it's resent together.
fn Sender.begin_round(edit self, now: MonotonicTime) {
  claim @follows_by_outcomes(old self, now)
  claim @outbox.has_nothing_overdue(now, @wait())

  while @outbox.force_outcome(now) is some(outcome) {
    invariant @follows_by_outcomes(old self, now)

    report(edit @finder, outcome)
  }
}

fn report(edit finder: Finder, outcome: Outcome) {
  match outcome {
    :arrived(size) => finder.data_arrived(u16(header_size + size))
    :lost(size) => finder.data_lost(u16(header_size + size))
  }
}

// Rounds begin once a witness is missing with data queued, and last while the size is in doubt.
fn Sender.needs_rounds(self) -> Bool {
  @finder.is_in_doubt() and (@is_in_rounds or (@finder.has_lost_witness() and @queued() > 0))
}

// Adds the finder's next probe to an empty packet, or returns false if none is due.
fn Sender.send_probe(edit self, now: MonotonicTime, edit packet: List<u8>) -> Bool {
  probe = @finder.poll(now, @timing) else return false
  @first_witness.note_sent(probe, @finder, now, @timing)
  header = probe_header(@token, probe)
  packet.extend(header.encode())
  packet.grow_to(probe.size, 0)
  @sent = proof_only(@sent + [header])
  true
}

// Adds the next piece of data to an empty packet, or returns false if none may be sent.
fn Sender.send_data(edit self, now: MonotonicTime, edit packet: List<u8>) -> Bool {
  piece = @outbox.cut(@size() - header_size, @window, now) else return false
  header = piece_header(@token, piece)
  packet.extend(header.encode())
  packet.extend(@outbox.buffer.slice(piece.offset, piece.offset + piece.size))
  @sent = proof_only(@sent + [header])
  true
}

// Handles a packet that came at `now`. Anything but an acknowledgment from the receiver is ignored.
pub fn Sender.receive(edit self, packet: [u8], now: MonotonicTime) {
  // The working size rises only to that of a probe that was sent, and that this acknowledges.
  claim if @size() > (old self).size() {
    wire.decode(packet) is some(ack)
      and ack.kind is :probe_ack
      and ack.size == @size()
      and @sent.has(Header { ..ack, kind: :probe, offset: 0 })
  }

  // The wait changes only for the acknowledgment of a packet that was sent.
  claim if @wait() != (old self).wait() {
    wire.decode(packet) is some(ack)
      and ack.token == @token
      and any header in @sent { is_answer(ack, header) }
  }

  // It lets go of the bytes that are confirmed, and of the piece that's named, and of no others.
  claim if wire.decode(packet) is some(ack) and @is_data_ack(ack) {
    @outbox.buffer.start == max(old @outbox.buffer.start, ack.offset) and every at: Int {
      @outbox.has_let_go(at)
        == ((old @outbox).has_let_go(at)
          or at < ack.offset
          or ((old @outbox).flying(ack.number) is some(piece) and piece.covers(at)))
    }
  } else {
    identical(@outbox, old @outbox)
  }

  header = wire.decode(packet) else return
  if header.token != @token { return }

  match header.kind {
    :probe_ack => if PacketSize.of(header.size) is some(size) {
      probe = Probe { number: header.number, size }
      if @first_witness.send_time(probe, @finder, now, @timing) is some(sent) {
        @finder.time_packet(size, sent, now, @timing)
      }

      _ = @finder.probe_arrived(probe, now, @timing)
    }
    :payload_ack => if header.offset <= @outbox.sent_to {
      if @outbox.take_send_time(header.number, Int(header.size) - header_size) is some(sent) {
        @finder.time_packet(header.size, sent, now, @timing)
      }

      @outbox.acknowledge(header.number)
      @outbox.confirm(header.offset)
    }
    :payload | :probe => {}
  }
}

// Handles a complaint, such as ICMP's "packet too big", that a hop can only carry `limit` bytes.
// `quote` is the start of the packet that it refused. Both leave out the IP and UDP headers.
//
// Returns false, and changes nothing, unless the quote has the whole header of a packet that's
// still in flight, and the limit is below that packet's size but not below the floor.
pub fn Sender.receive_complaint(edit self, quote: [u8], limit: Int) -> Bool {
  // A complaint about a packet that wasn't sent changes nothing.
  claim if result {
    wire.decode(quote) is some(header) and @sent.has(header)
  } else {
    identical(self, old self)
  }

  // One about a packet that wasn't thought to fit never lowers the working size.
  claim if @size() < (old self).size() {
    wire.decode(quote) is some(header) and limit < header.size <= (old self).size()
  }

  // Routers may pad a quote or append to it, so what follows the header isn't compared.
  header = wire.decode(quote) else return false

  if @finder.awaited() is some(probe) and probe_header(@token, probe) == header {
    return @finder.probe_refused(probe, limit)
  }

  piece = @outbox.flying(header.number) else return false
  if piece_header(@token, piece) != header { return false }
  if not @finder.data_refused(header.size, limit) { return false }
  @outbox.recall(header.number)
  true
}

fn probe_header(token: u64, probe: Probe) -> Header {
  Header { kind: :probe, size: probe.size, number: probe.number, token }
}

fn piece_header(token: u64, piece: Piece) -> Header {
  size = u16(header_size + piece.size)
  Header { kind: :payload, size, number: piece.number, token, offset: piece.offset }
}

// Every byte that has been written.
internal spec fn Sender.written(self) -> [u8] { @outbox.buffer.written }

// Whether no probe has counted as lost or become overdue since `before`, the size is the same, and
// no piece has been cut.
spec fn Sender.follows_by_outcomes(self, before: Sender, now: MonotonicTime) -> Bool {
  @finder.strikes() <= before.finder.strikes()
    and (not @finder.is_overdue(now) or before.finder.is_overdue(now))
    and @size() == before.size()
    and every number: u32 {
      @outbox.flying(number) is none or @outbox.flying(number) == before.outbox.flying(number)
    }
}

// Whether `ack` acknowledges the packet that had this header.
spec fn is_answer(ack: Header, header: Header) -> Bool {
  ack.number == header.number
    and ack.size == header.size
    and (ack.kind, header.kind) is (:probe_ack, :probe) | (:payload_ack, :payload)
}

// Whether a header acknowledges data under this sender's token, and confirms only what was sent.
spec fn Sender.is_data_ack(self, header: Header) -> Bool {
  header.kind is :payload_ack and header.token == @token and header.offset <= @outbox.sent_to
}
