# Reviews

## 2027-01-07, at 1d6b95e

I read all of core/, and tried the package from built callers that aren't committed. Settings are the
defaults unless an entry says otherwise.

These worked: remembered sizes from the least Int to the greatest, and on round trips up to 63 s; 100,000
remembered destinations for two hours, and for nine minutes with 5% loss; 12 million keys through a table
of a million, where no `use` took over 4 ms; and 20 MB sent with loss, reordering and duplicates, with a
range of 32 to 65,535.

Bugs 1 and 2 need a link with a speed, which `Route` doesn't have. Mine sends one packet at a time, in
order, and each takes its size divided by the speed. The acknowledgment comes a fixed *latency* after
that. A packet that's too large crosses the link, and vanishes silently beyond it. There's no random loss,
and the caller polls exactly at each deadline.

### Bugs, worst first

**1. Behind a short queue, a shrink stalls the stream for good.**
- Input: the link has 125,000 bytes a second (1 Mbit/s) and a latency of 5 ms. It holds 32 packets, and
  drops any more. A Sender settles at 1472. At one minute the path shrinks to 1300, and I write 100,000
  bytes.
- Right: they arrive, by rule 6 in NOTES.md. They take 0.2 s on that link if it doesn't shrink, and 9 s if
  it shrinks and holds 64 packets. README.md says that there's no congestion control, but makes no
  exception to that rule, and nothing else is using the link.
- Seen: after 24 hours no byte had arrived, the size was still 1472, and 3,974,400 data packets had gone
  out. The same happens with 32,000 bytes a second, 40 ms and 16 packets. If each timer is late by a random
  0 to 1 ms, these two do finish, but in 10 and 50 minutes. Queues that count bytes didn't stall.

**2. On a slow link that loses nothing, the size falls, settles too low, or is called `blocked`.**
- Input: a new Sender with no data, on an unchanging link whose queue has no limit. No round trip reaches
  11 s, and the limit is 64.
- Right: it settles at what the path carries, and stays there, as it does when every packet takes the same
  2.5 s. README.md promises that for any round trip under the limit.
- Seen:

  | Bytes a second | Latency | Carries | What it did |
  |-|-|-|-|
  | 600 | 40 ms | 1472 | It was `settled` at 1200 from 32 s to 630 s, though every probe was acknowledged. |
  | 1400 | 20 ms | 1400 | It settled at 1400, and fell to 1200 in each periodic search, at 632 s and 1251 s. |
  | 1200 | 20 ms | 1200 | It was `blocked` from 20 s to 620 s, and again from 1254 s. |

  A Finder alone does the same in the first two rows. On the first link it settles at 1200 even when it's
  given a remembered size of 1472. With a timeout of 100 ms, sizes fall on faster links too, as with 14,400
  bytes a second, 2 ms and 1454.

**3. A large window and a little reordering turn seconds into 25 minutes.**
- Input: `Simulation.new(Route { hops: [Hop { limit: 1472 }], jitter: 1ms }, 1, Options { window: 1 << 22 })`.
  I run it for a minute, and write 10,000,000 bytes. The path loses nothing.
- Right: about 6,902 packets in a few seconds. The default window takes 7 s, and one of 512 KiB under 1 s.
  NOTES.md gives the Receiver's limit of 1 MiB, but nothing says that the window has to stay below it.
- Seen: the bytes were right, but took 1,482 s of simulated time and 3,013,144 data packets. A window of
  2 MiB takes 571 s, and one of 1 MiB 69 s.

**4. If the search interval is no longer than the wait, the search never settles.**
- Input: a Finder with `Timing { search_interval: 1m }`, on a silent path that carries 1400 with a 30 s round
  trip. Or one with a timeout and an interval of 15 s each, and a 40 ms round trip.
- Right: it's `settled` at 1400 and then rests, since `search_interval` is "how long a settled search rests".
- Seen: it found 1400, but was `searching` after every call for 24 hours, and sent 1,814 and 9,589 probes.
  So a loop that waits for `settled`, as README.md's do, never ends, and there's never a size to save.

### Gaps for the owner to decide

- **With the ticket's 100,000 peers, there are long spells in which hardly any size may be saved.** README.md
  says to save one only while it's `settled`, but periodic searches queue for the budget as `searching`. All
  100,000 had the right size from 100 s on, yet 800 were `settled` at 15 minutes, 6,700 at 20 and 36,700 at
  60. A server that saves only as it shuts down would lose the rest. Should a size that was settled before
  count as safe to save?
- **A remembered size costs more than the ticket's one probe if the round trip is the timeout or more.** 1392
  takes 12 s to settle at a round trip of 1.2 s, and 37 s at 5 s. This is NOTES.md's open question.
- **An answer from before a restart is believed.** The old table's first probe, of a remembered 1392, was
  accepted by the new table as its own, and raised the size. README.md warns of that for a table. A new Finder
  does the same, and has no warning.
- **A token that's used again loses data silently.** A second Sender wrote "world" to a Receiver that had
  output "hello". `queued()` fell to 0, and nothing was output. README.md warns of it.
- **Two limits that you've accepted are as described.** A flipped bit reaches the output. And after a shrink
  to a route with a 64 s round trip, no byte arrived in two hours, where at 63 s they all did.

### What's called proved

In a copy, I made three slips, one at a time. Each left all 240 claims proved, and failed a test: a Finder
gives every probe the same number; it gives each probe up after 1 ms; a Sender ignores its timing and its
window. README.md now calls those three jobs only tested. It also said two things too broadly about a
remembered size: that every rule about the size holds with one, though a path that has grown settles too
low at first, and that any acknowledgment of its probe settles it, though a late one doesn't.

## 2027-01-07, second review, at a119305

The code is the same as in the review above, and I didn't try its bugs again. This time I used the package as
an outsider would, from programs that get it by `stet add`. They aren't committed. Settings are the defaults
unless an entry says otherwise, and I didn't check what's called proved.

These worked:
- README.md's five examples, under `stet build`.
- A thousand two-hour runs on unchanging paths, idle or busy, with up to 30% loss or 20 s of jitter each way.
  The size fell once, briefly, and no path was called `blocked`.
- A shrink in mid-transfer to each size in the range, behind two tunnels that swallow, adjust or forward
  complaints. Every byte arrived, and every size was exact.
- Windows of 1 byte to 2^56, timeouts of 1 ms and an hour, a Receiver with no room for early pieces, bit errors
  that hit large packets most, and a timeout with 262,145 packets in flight, which took 7 ms.
- Tables of 10,000 to 2.2 million under churn, which took 222 to 251 bytes for each, and Int keys that differ
  only in their high bits.

### The bug

**5. A program that adds the package and uses a Table can't be released.**
- Input: in a new project, run `stet add PATH_TO_THIS_FOLDER net/pathsize`, as README.md says. Save its example
  from "With many destinations" or "Picking up from a remembered size" as src/main.stet. Run `stet release`.
- Right: it writes out/main, as it does for the other three examples. SPEC.md asks for "a package that other
  programs import", and a release is how those are shipped.
- Seen, with stet 20270105-b000e3838: nothing is built, and it prints this.

  ```
  deps/net.pathsize/core/table.stet:134:19: error: unproved: This index may be out of range, and
  `must only panic explicitly` covers it. This is in package `net/pathsize`. Its author needs to fix it.
  Also at 296:17.
  ```

  A program that only calls `new`, `use`, `poll`, `probe_arrived` and `count` fails the same way with each of
  the seven key types that I tried, including Int and `[u8; 16]`. Neither `--thorough` nor running
  `stet prove deps` first helps. It also fails at f95ee8f, before remembered sizes.
- It's easy to miss. `stet build` and `stet prove` pass in the user's project. `stet release` passes in this
  one, and so does a release of that same small program from a subfolder here.

### Gaps for the owner to decide

- **Below the floor, one moment's loss can stop a stream whose messages all fit.** A silent path carries 1100.
  Each second I write twelve messages of 100 bytes, and poll after each. The status is `blocked`, but all
  4,320,000 bytes of an hour arrive. If just one second's twelve are lost, they're resent as a packet of 1200,
  and nothing more is output: 4,248,000 bytes were still queued after the hour. NOTES.md says that full packets
  wait on a blocked path, but this caller never wrote one. Should small messages keep moving?
- **When all of a large table's paths shrink at once, none falls back for minutes.** That happens if the server's
  own link gets a tunnel. 100,000 peers each get a full packet a second, and go from 1392 to 1300. The first
  falls back after 403 s and the last after 605 s, where one alone takes 7 s. Each loses all its data until then.
- **Dead peers can take the whole budget.** With 100,000 that stopped answering over an hour ago, the table still
  sends 1,000 probes a second, and a new destination takes 570 s to settle, not 9 s. README.md doesn't say
  that it's up to the caller to `remove` them.
- **A Sender keeps the memory of its largest backlog until it's wholly idle.** I wrote 500 MB, and then 100 bytes
  every 10 ms. After an hour it had 400 bytes queued, and still held nearly 500 MB. It freed that when
  `queued()` reached 0.
- **A Receiver that restarts stalls the stream, and nothing shows why.** I replaced it in mid-stream, with the
  same token. It acknowledged new data and output none. A day later the Sender was `settled` with 100,000 bytes
  queued, and had stopped sending data. README.md warns only of a new Sender with an old Receiver.
- **Two kinds of path keep the size too low.** If a hop carries 1400 but its complaints say 1280, the size gains
  one byte in each periodic search, and is 1286 after an hour. And behind a policer (64,000 bytes a second, a
  burst of 500,000, a 5 ms round trip), a busy Sender whose path shrank to 1400 never got back to that in an
  hour. It sent 4,510 probes, and ended at 1385.
- **The limit of 2^32 data packets is as NOTES.md describes.** An acknowledgment that was held back that long
  was taken for a lost packet's, and the stream stalled. I didn't try a table's limit of 2^32 probes.
