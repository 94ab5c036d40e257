// Runs a Sender and a Receiver over a simulated path, in simulated time. The same seed always gives
// the same run.

pub module

import random

import ./core/wire
import ./pathsize { Options, Receiver, Sender }
import ./route { Passage, Route }

// As much of a packet as an ICMP message has room to quote.
const quote_size = 520

const start = MonotonicTime.distant_past()

pub type Event =
  | probe_sent(Int, Passage)
  | probe_acknowledged(Int)
  | complaint_believed(Int)
  | size_changed(Int)

pub data Entry { time: Duration, event: Event }

type Message = packet(List<u8>) | reply(List<u8>) | complaint(List<u8>, Int)

// Messages that are due at the same time arrive in the order they were sent.
type Delivery { time: Duration, order: Int, message: Message }

pub type Simulation {
  // Write to this, and replace the route, between calls of `run`.
  pub sender: Sender,
  pub route: Route,
  // What the receiver has passed on, and what has happened to the search. Either may be cleared.
  pub output: List<u8> = [],
  pub log: List<Entry> = [],
  pub readonly elapsed: Duration = 0s,
  // How many data packets have been sent, whatever became of them.
  pub readonly data_count: Int = 0,
  receiver: Receiver,
  rng: random.Rng,
  in_transit: Heap<Delivery> = Heap(),
  deliveries: Int = 0,
}

pub fn Simulation.new(take route: Route, seed: Int, options: Options = Options {}) -> Simulation {
  var rng = random.new(seed)
  token = rng.next()
  Simulation { sender: Sender.new(token, options), route, receiver: Receiver.new(token), rng }
}

// Lets `span` of simulated time pass.
pub fn Simulation.run(edit self, span: Duration) {
  require span >= 0s

  end = @elapsed + span
  loop {
    @send_all()
    wake = @sender.deadline() - start
    next = if @in_transit.peek() is some(first) { min(first.time, wake) } else { wake }
    if next >= end { break }

    @elapsed = next
    if next < wake and @in_transit.pop(comes_first) is some(first) { @deliver(first.message) }
  }

  @elapsed = end
}

// Returns the time on the sender's clock.
pub fn Simulation.now(self) -> MonotonicTime { start + @elapsed }

// Returns how many probes the log has, including witnesses.
pub fn Simulation.probe_count(self) -> Int { @log.count(entry => entry.event is :probe_sent(_, _)) }

fn Simulation.send_all(edit self) {
  loop {
    size = @sender.size()
    var packet = List<u8>()
    is_ready = @sender.poll(@now(), edit packet)
    @note_change_from(size)
    if not is_ready { return }

    passage = @route.passage(packet.size)
    if wire.decode(packet)?.kind == :probe {
      @note(:probe_sent(packet.size, passage))
    } else {
      @data_count += 1
    }

    match passage {
      :fits => @transmit(:packet(packet))
      :refused(limit) => @transmit(:complaint(packet.first_items(quote_size), limit))
      :vanishes => {}
    }
  }
}

fn Simulation.transmit(edit self, take message: Message) {
  if @rng.chance(@route.loss) { return }
  if @rng.chance(@route.duplication) { @schedule(message) }
  @schedule(message)
}

fn Simulation.schedule(edit self, take message: Message) {
  time = @elapsed + @route.delay + @rng.below(@route.jitter.micros() + 1) * 1us
  @in_transit.push(Delivery { time, order: @deliveries, message }, comes_first)
  @deliveries += 1
}

fn Simulation.deliver(edit self, message: Message) {
  size = @sender.size()
  match message {
    :packet(packet) => if @receiver.receive(packet, edit @output) is some(reply) {
      @transmit(:reply(reply[..]))
    }
    :reply(reply) => {
      if wire.decode(reply) is some(header) and header.kind is :probe_ack {
        @note(:probe_acknowledged(header.size))
      }

      @sender.receive(reply, @now())
    }
    :complaint(quote, limit) => if @sender.receive_complaint(quote, limit) {
      @note(:complaint_believed(limit))
    }
  }

  @note_change_from(size)
}

fn Simulation.note_change_from(edit self, size: Int) {
  if @sender.size() != size { @note(:size_changed(@sender.size())) }
}

fn Simulation.note(edit self, event: Event) { @log.push(Entry { time: @elapsed, event }) }

fn comes_first(a: Delivery, b: Delivery) -> Bool { (a.time, a.order) < (b.time, b.order) }
