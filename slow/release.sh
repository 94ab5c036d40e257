#!/bin/sh
# Releases each of README.md's examples as a user would, and a program that has what test/release.sh
# leaves out. Run it from the project's top.
set -eu

examples=$(mktemp -d)
trap 'rm -rf "$examples"' EXIT
awk -v folder="$examples" '
  /^```/ { file = ($0 == "```stet") ? folder "/example" ++count ".stet" : ""; next }
  file { print > file }
' README.md

cat > "$examples/other_methods.stet" << 'END'
import net/pathsize { Finder, Receiver, Sender, SizeRange, Table, TableOptions, Timing }

fn call_table<K: Key + Copy + Owned>(first: K, second: K, now: MonotonicTime) {
  var peers = Table<K>.new(TableOptions { capacity: 1 })
  _ = peers.use(first, now)
  dropped = peers.use(second, now).dropped
  (key, probe) = peers.poll(now) else panic("a probe is due")
  Console.print("{dropped == first} {peers.probe_arrived(key, probe, now)} {peers.remove(key)}")
}

fn call_finder(now: MonotonicTime) {
  var finder = Finder.new(SizeRange {}, 1400)
  refused = finder.poll(max(now, finder.deadline())) else panic("a probe is due")
  _ = finder.probe_refused(refused, 1392)
  probe = finder.poll(now) else finder.awaited() else panic("a probe is due")
  _ = finder.probe_arrived(probe, now, Timing {})
  finder.data_arrived(1392)
  finder.data_lost(1392)
  _ = finder.data_refused(1472, 1400)
  finder.time_packet(1392, now, now + 1s, Timing {})
  Console.print("{finder.size()} {finder.status()} {finder.wait()} {finder.is_plausible(1472, 0)}")
}

fn call_stream(now: MonotonicTime) {
  var sender = Sender.new(1), receiver = Receiver.new(1), packet = List<u8>(), output = List<u8>()
  sender.write("hello")
  while sender.poll(max(now, sender.deadline()), edit packet) and sender.queued() > 0 {
    if sender.receive_complaint(packet, 1392) { continue }
    if receiver.receive(packet, edit output) is some(reply) { sender.receive(reply, now) }
  }

  Console.print("{sender.size()} {sender.status()} {sender.wait()} {receiver.received}")
}

fn main() {
  now = Clock.monotonic()
  call_table<List<u8>>([1], [2], now)
  call_table<(Text, u16)>(("A", 1), ("A", 2), now)
  call_finder(now)
  call_stream(now)
}
END

test/release.sh "$examples"/*.stet
