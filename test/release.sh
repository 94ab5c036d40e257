#!/bin/sh
# Releases programs from a new project that gets this package by `stet add`. A release there has to
# prove the package's indexes again, with less to go on than it has here.
#
# The programs are the arguments, by their whole paths. By default there's one, which calls every
# method of a Table. Each type of key adds to the time, so slow/release.sh has the rest.
set -eu

package=$PWD
work=$(mktemp -d)
trap 'rm -rf "$work"' EXIT
mkdir "$work/project"

# A release only looks at the code that a program reaches, and at each type of key apart.
cat > "$work/every_method.stet" << 'END'
import net/pathsize { SizeRange, Table, TableOptions }

fn call_table<K: Key + Copy + Owned>(first: K, second: K, now: MonotonicTime) {
  var peers = Table<K>.new(TableOptions { capacity: 1 })
  _ = peers.use(first, now, SizeRange {}, 1400)
  dropped = peers.use(second, now).dropped
  (key, refused) = peers.poll(max(now, peers.deadline())) else panic("a probe is due")
  _ = peers.probe_refused(key, refused, 1392, now)
  (_, probe) = peers.poll(now) else panic("a probe is due")
  _ = peers.probe_arrived(key, probe, now)
  _ = peers.data_arrived(key, 1392, now)
  _ = peers.data_lost(key, 1392, now)
  _ = peers.data_refused(key, 1472, 1400, now)
  _ = peers.time_packet(key, 1392, now, now + 1s)
  Console.print("{dropped == first} {peers.status(key) == :settled} {peers.wait(key) == 2s}")
  Console.print("{peers.size(key) == 1392} {peers.remove(key)} {peers.count()}")
}

fn main() {
  now = Clock.monotonic()
  call_table(1, 2, now)
  call_table<Text>("A", "B", now)
  call_table([u8(1); 16], [u8(2); 16], now)
}
END

[ $# -gt 0 ] || set -- "$work/every_method.stet"
cd "$work/project"
stet new . tool empty > /dev/null
stet add "$package" net/pathsize

for program in "$@"; do
  echo "Releasing $(basename "$program")"
  cp "$program" src/main.stet
  stet build
  stet release
  tmp/main > "$work/built"
  out/main > "$work/released"
  test -s "$work/built"
  diff "$work/built" "$work/released"
done
