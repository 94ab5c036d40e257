// Cuts a stream into pieces, and keeps track of each until it arrives.
//
// A piece is cut only when it's about to be sent. If it's lost, its bytes go back in the queue and
// join their neighbors, so they're recut to whatever size is right by then.
//
// The first piece to be given up since any was acknowledged is kept, to be timed. sender.stet says
// how that fits with the other ways to time a late answer.

must only panic explicitly

import ./buffer { Buffer }
import ./wire { PayloadSize, max_offset }

pub data Piece { number: u32, offset: Size, size: PayloadSize }

pub type Outcome = arrived(PayloadSize) | lost(PayloadSize)

type Span { start: Size, end: Size }
type Fate = flying | arrived | refused | given_up
type Flight { piece: Piece, sent: MonotonicTime, fate: Fate = :flying }

pub type Outbox {
  pub readonly buffer: Buffer = Buffer.new(),
  // The bytes from here on have never been sent.
  pub readonly sent_to: Size = 0,
  resend: Deque<Span> = Deque(),
  // These are in the order they were sent, and their numbers run up to `next_number`. The one
  // that's `given_up` stays in front of them, where it adds nothing to an idle record.
  flights: Deque<Flight> = Deque(),
  pub readonly next_number: u32 = 0,
  // Every piece that has been acknowledged.
  pub readonly acknowledged: ProofOnly<List<Piece>> = proof_only([]),
}
  claim @buffer.start <= @sent_to <= @buffer.end
  claim every span in @resend.items() { span.start < span.end <= @sent_to }
  claim every flight in @flights.items() { flight.piece.offset + flight.piece.size <= @sent_to }
  // No byte is lost or repeated: from when it's sent until it's confirmed, it's in exactly one
  // place.
  claim every at: Int {
    if at >= @buffer.start {
      @resend.items().count(span => span.start <= at < span.end)
          + @flights.items().count(flight => flight.fate is :flying and flight.piece.covers(at))
          + @acknowledged.count(piece => piece.covers(at))
        == Int(at < @sent_to)
    }
  }
  claim every method except [acknowledge] { @acknowledged == old @acknowledged }
  claim every method except [confirm] { @buffer.start == old @buffer.start }
  claim every method except [write] { @buffer.written == old @buffer.written }
  claim every method except [cut] {
    every piece: Piece {
      if @tracks(piece) { (old self).tracks(piece) }
    }
  }
  // A number names the same piece for as long as that's in flight.
  claim every method except [cut] {
    @next_number == old @next_number and @sent_to == old @sent_to and every number: u32 {
      @flying(number) is none or @flying(number) == (old self).flying(number)
    }
  }

pub fn Outbox.new() -> Outbox { Outbox {} }

pub fn Outbox.write(edit self, bytes: [u8]) { @buffer.write(bytes) }

// Cuts the next piece, of at most `room` bytes, to be sent at `now`. New bytes are held back while
// `window` or more are unconfirmed.
pub fn Outbox.cut(edit self, room: PayloadSize, window: Size, now: MonotonicTime) -> Piece? {
  claim if result is some(piece) {
    piece.size <= room and @buffer.start <= piece.offset <= @buffer.end - piece.size
  } else {
    @resend.is_empty() and (@sent_to == @buffer.end or @sent_to - @buffer.start >= window)
  }

  claim every piece: Piece {
    if @tracks(piece) { (old self).tracks(piece) or result == piece }
  }

  claim @next_number == old @next_number +% u32(Int(result is not none))
  claim if result is some(piece) {
    piece.number == old @next_number and @flying(piece.number) == piece
  }

  claim every number: u32 {
    result?.number == number
      or @flying(number) is none
      or @flying(number) == (old self).flying(number)
  }

  var span = Span { start: @sent_to, end: min(@sent_to + room, @buffer.end) }
  if cut_lost(edit @resend, @buffer.start, room) is some(lost) {
    span = lost
  } else if @can_send_new(window) {
    @sent_to = span.end
  } else {
    return none
  }

  piece = Piece { number: @next_number, offset: span.start, size: span.end - span.start }
  @flights.push_back(Flight { piece, sent: now })
  @next_number = @next_number +% 1
  piece
}

fn Outbox.can_send_new(self, window: Size) -> Bool {
  @sent_to < @buffer.end and @sent_to - @buffer.start < window
}

// Returns when the piece that an acknowledgment names was sent, if it's in flight or is the one
// that's `given_up`. Either way that one is then forgotten, so it's never timed twice, or after a
// later piece.
pub fn Outbox.take_send_time(edit self, number: u32, size: Int) -> MonotonicTime? {
  Flight { piece, sent, .. } = @flights[@find_flying(number) else try @find_given_up()]
  if piece.number != number or piece.size != size { return none }
  if @find_given_up() is not none { @flights.pop_front() }
  sent
}

// Records that a piece arrived, if it's in flight.
pub fn Outbox.acknowledge(edit self, number: u32) {
  claim if (old self).flying(number) is some(piece) {
    @acknowledged == old @acknowledged + [piece]
  } else {
    identical(self, old self)
  }

  at = @find_flying(number) else return
  @flights[at].fate = :arrived
  @acknowledged = proof_only(@acknowledged + [@flights[at].piece])
}

// Records that the far end has every byte before `offset`.
pub fn Outbox.confirm(edit self, offset: Size) {
  require offset <= @sent_to

  claim @buffer.start == max(old @buffer.start, offset)

  @buffer.release(offset)
}

// Returns the piece with this number, if it's in flight.
pub fn Outbox.flying(self, number: u32) -> Piece? { @flights[try @find_flying(number)].piece }

// Puts a piece that's in flight back in the queue, without waiting for it to be overdue.
pub fn Outbox.recall(edit self, number: u32) {
  at = @find_flying(number) else return
  @flights[at].fate = :refused
  requeue(edit @resend, @flights[at].piece)
}

// Returns what became of the oldest piece, if that's known or it has been out for `wait`. A lost
// piece goes back in the queue. Recalled pieces aren't reported.
pub fn Outbox.next_outcome(edit self, now: MonotonicTime, wait: Duration) -> Outcome? {
  while @flights.get(@oldest()) is some(oldest)
      and (oldest.fate is not :flying or oldest.sent + wait <= now) {
    Flight { piece, sent, fate } = @flights.remove(@oldest())
    match fate {
      :arrived => return :arrived(piece.size)
      :refused | :given_up => {}
      :flying => {
        requeue(edit @resend, piece)
        keep_given_up(edit @flights, Flight { piece, sent, fate: :given_up }, @buffer.start)
        return :lost(piece.size)
      }
    }
  }

  if @oldest() == @flights.size and @buffer.start == @buffer.end {
    // An idle Sender holds no memory.
    @flights = Deque()
    @resend = Deque()
  }

  none
}

// As `next_outcome`, but it doesn't wait: a piece that's still in flight is lost, however recent.
pub fn Outbox.force_outcome(edit self, now: MonotonicTime) -> Outcome? { @next_outcome(now, 0s) }

// Returns when `next_outcome` or `cut` will next have something to do.
pub fn Outbox.deadline(self, window: Size, wait: Duration) -> MonotonicTime {
  if not @resend.is_empty() or @can_send_new(window) { return MonotonicTime.distant_past() }
  oldest = @flights.get(@oldest()) else return MonotonicTime.distant_future()
  if oldest.fate is :flying { oldest.sent + wait } else { MonotonicTime.distant_past() }
}

// Returns the position of the oldest piece that hasn't had its outcome.
fn Outbox.oldest(self) -> Size { Int(@find_given_up() is not none) }

fn Outbox.find_given_up(self) -> Size? {
  if @flights.first()?.fate == :given_up { 0 } else { none }
}

fn Outbox.find_flying(self, number: u32) -> Size? {
  at = @flights.size - Int(@next_number -% number)
  if 0 <= at < @flights.size and @flights[at].fate is :flying { at } else { none }
}

// Takes up to `room` bytes from the front of the queue. It skips any before `confirmed`, since a
// packet may have arrived although its acknowledgment didn't.
fn cut_lost(edit resend: Deque<Span>, confirmed: Size, room: PayloadSize) -> Span? {
  while resend.pop_front() is some(span) {
    start = max(span.start, confirmed)
    if start >= span.end { continue }

    end = min(start + room, span.end)
    if end < span.end { resend.push_front(Span { start: end, end: span.end }) }
    return Span { start, end }
  }

  none
}

// Keeps a piece to be timed, unless there's an earlier one. That gives way once its bytes have been
// confirmed by way of other packets, since it was then probably lost.
fn keep_given_up(edit flights: Deque<Flight>, flight: Flight, confirmed: Size) {
  if edit flights.first() is some(first) and first.fate is :given_up {
    if first.piece.offset < confirmed { first = flight }
  } else {
    flights.push_front(flight)
  }
}

fn requeue(edit resend: Deque<Span>, piece: Piece) {
  proved require piece.offset + piece.size <= max_offset

  var start = piece.offset
  if resend.last() is some(last) and last.end == start {
    start = last.start
    _ = resend.pop_back()
  }

  resend.push_back(Span { start, end: piece.offset + piece.size })
}

// Whether a piece has been cut, and either hasn't had its outcome or is being kept to be timed.
pub spec fn Outbox.tracks(self, piece: Piece) -> Bool {
  any flight in @flights.items() { flight.piece == piece }
}

// Whether the byte at this offset is yet to be sent, is waiting to be resent, or is in flight.
pub spec fn Outbox.owes(self, at: Int) -> Bool {
  @sent_to <= at < @buffer.end
    or @resend.items().any(span => span.start <= at < span.end)
    or @flights.items().any(flight => flight.fate is :flying and flight.piece.covers(at))
}

// Whether nothing is waiting to be resent, the window has no room for any new bytes that there are,
// and the oldest piece in flight isn't overdue.
pub spec fn Outbox.has_nothing_due(self, now: MonotonicTime, window: Size, wait: Duration) -> Bool {
  @resend.is_empty()
    and (@sent_to == @buffer.end or @sent_to - @buffer.start >= window)
    and @has_nothing_overdue(now, wait)
}

// Whether the oldest piece that hasn't had its outcome is still in flight, and isn't overdue.
pub spec fn Outbox.has_nothing_overdue(self, now: MonotonicTime, wait: Duration) -> Bool {
  if @flights.items().first_where(flight => flight.fate is not :given_up) is some(oldest) {
    oldest.fate is :flying and oldest.sent + wait > now
  }
}

// Whether the byte at this offset has been confirmed or acknowledged, and so won't be sent again.
pub spec fn Outbox.has_let_go(self, at: Int) -> Bool {
  claim if 0 <= at < @buffer.end { result or @owes(at) }

  prove if @buffer.start <= at < @sent_to {
    @resend.items().count(span => span.start <= at < span.end)
        + @flights.items().count(flight => flight.fate is :flying and flight.piece.covers(at))
        + @acknowledged.count(piece => piece.covers(at))
      == 1
  }

  at < @buffer.start or @acknowledged.any(piece => piece.covers(at))
}

pub spec fn Piece.covers(self, at: Int) -> Bool { @offset <= at < @offset + @size }
