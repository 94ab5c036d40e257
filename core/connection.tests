import ./finder { Timing }
import ./sizes { SizeRange }

type Pick = Int where 0 <= it <= 60

type Step =
  | write(Pick)
  | poll
  | time_out
  | deliver_packet(Pick)
  | deliver_cut_short(Pick)
  | deliver_ack(Pick)
  | complain(Pick)
  | answer_probe

// Packets hold 9 to 17 bytes of the stream, so that a few steps are enough to recut them.
const options = Options {
  range: SizeRange { floor: 32, ceiling: 40 },
  timing: Timing { timeout: 1s },
  window: 50,
}

fn Connection.take_step(edit self, step: Step, edit now: MonotonicTime) {
  match step {
    :write(size) => @write(List.filled_by(size, i => u8((@written.size + i) % 251)))
    :poll => for _ in 0..4 { @poll(now) }
    :time_out => now += 1s
    :deliver_packet(back) => if latest(@packets.size, back) is some(at) { @deliver_packet(at) }
    :deliver_cut_short(back) => if latest(@packets.size, back) is some(at) {
      cut_short = copy @packets[at][..@packets[at].size - 1]
      expect @meddle_with_receiver(cut_short) is none
    }
    :deliver_ack(back) => if latest(@acks.size, back) is some(at) { @deliver_ack(at, now) }
    :complain(back) => if latest(@packets.size, back) is some(at) { @complain(@packets[at], 32) }
    :answer_probe => {
      // A copy of the sender shows the probe that the real one is about to send.
      var ahead = copy @sender, probe = List<u8>()
      if not ahead.poll(now, edit probe) or not @has_kind(probe, :probe) { return }
      @poll(now)
      if @meddle_with_receiver(probe) is some(reply) { @meddle_with_sender(reply, now) }
    }
  }
}

// Counts back from the end of a list.
fn latest(size: Size, back: Pick) -> Size? {
  if size > 0 { size - 1 - back % size } else { none }
}

// The claims would hold of a connection that never delivered anything, so this shows that it does.
test "after any abuse, a network that behaves gets the whole stream across" (steps: List<Step>) {
  var connection = Connection.new(77, options, max_held: each(0, 100, 1000))
  var now = MonotonicTime.distant_past()
  for step in steps {
    connection.take_step(step, edit now)
    expect connection.written.starts_with(connection.output)
  }

  // Each wait that follows confirms at least one more byte.
  while connection.sender.queued() > 0 {
    queued = connection.sender.queued()
    first_packet = connection.packets.size
    first_ack = connection.acks.size
    now += connection.sender.wait()
    while connection.sender.deadline() <= now { connection.poll(now) }
    for at in first_packet..connection.packets.size { connection.deliver_packet(at) }
    for at in first_ack..connection.acks.size { connection.deliver_ack(at, now) }
    expect connection.sender.queued() < queued
  }

  expect connection.output == connection.written
}
