#!/bin/sh
# Releases programs from a new project that gets this package by `stet add`. A release there has to
# prove the package's indexes again, with less to go on than it has here.
#
# The programs are the arguments, by their whole paths. By default there's one, which calls every
# method.
set -eu

package=$PWD
work=$(mktemp -d)
trap 'rm -rf "$work"' EXIT
mkdir "$work/project"

# A release only looks at the code that a program reaches, and at each type of key apart.
cat > "$work/every_method.stet" << 'END'
import addr { Endpoint }
import net/pathsize { Finder, Receiver, Sender, SizeRange, Table, TableOptions, Timing }

fn call_table<K: Key + Copy + Owned>(first: K, second: K, now: MonotonicTime) {
  var peers = Table<K>.new(TableOptions { capacity: 1 })
  _ = peers.use(first, now, SizeRange {}, 1400)
  dropped = peers.use(second, now).dropped
  (key, refused) = peers.poll(max(now, peers.deadline())) else panic("a probe is due")
  _ = peers.probe_refused(key, refused, 1392, now)
  (_, probe) = peers.poll(now) else panic("a probe is due")
  _ = peers.probe_arrived(key, probe, now)
  _ = peers.data_arrived(key, 1392, now)
  _ = peers.data_lost(key, 1392, now)
  _ = peers.data_refused(key, 1472, 1400, now)
  _ = peers.time_packet(key, 1392, now, now + 1s)
  Console.print("{dropped == first} {peers.status(key) == :settled} {peers.wait(key) == 2s}")
  Console.print("{peers.size(key) == 1392} {peers.remove(key)} {peers.count()}")
}

fn call_finder(now: MonotonicTime) {
  var finder = Finder.new(SizeRange {}, 1400)
  refused = finder.poll(max(now, finder.deadline())) else panic("a probe is due")
  _ = finder.probe_refused(refused, 1392)
  probe = finder.poll(now) else finder.awaited() else panic("a probe is due")
  _ = finder.probe_arrived(probe, now, Timing {})
  finder.data_arrived(1392)
  finder.data_lost(1392)
  _ = finder.data_refused(1472, 1400)
  finder.time_packet(1392, now, now + 1s, Timing {})
  Console.print("{finder.size()} {finder.status()} {finder.wait()} {finder.is_plausible(1472, 0)}")
}

fn call_stream(now: MonotonicTime) {
  var sender = Sender.new(1), receiver = Receiver.new(1), packet = List<u8>(), output = List<u8>()
  sender.write("hello")
  while sender.poll(max(now, sender.deadline()), edit packet) and sender.queued() > 0 {
    if sender.receive_complaint(packet, 1392) { continue }
    if receiver.receive(packet, edit output) is some(reply) { sender.receive(reply, now) }
  }

  Console.print("{sender.size()} {sender.status()} {sender.wait()} {receiver.received}")
}

fn main() {
  now = Clock.monotonic()
  call_table(1, 2, now)
  call_table<Text>("A", "B", now)
  call_table([u8(1); 16], [u8(2); 16], now)
  call_table<List<u8>>([1], [2], now)
  call_table<(Text, u16)>(("A", 1), ("A", 2), now)
  peer = Endpoint { address: :v6(0, 1), port: 1 }
  call_table(peer, Endpoint { ..peer, port: 2 }, now)
  call_finder(now)
  call_stream(now)
}
END

[ $# -gt 0 ] || set -- "$work/every_method.stet"
cd "$work/project"
stet new . tool empty > /dev/null
stet add "$package" net/pathsize

for program in "$@"; do
  echo "Releasing $(basename "$program")"
  cp "$program" src/main.stet
  stet build
  stet release
  tmp/main > "$work/built"
  out/main > "$work/released"
  test -s "$work/built"
  diff "$work/built" "$work/released"
done
