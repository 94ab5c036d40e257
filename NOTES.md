# Notes

README.md explains the terms that are used here.

## Rules that must always hold
1. The working size rises only after a probe of that size is acknowledged.
2. One probe that's lost, late or held back never lowers the working size.
3. A complaint about a packet that wasn't sent changes nothing. An acknowledgment of one, or with the wrong
   token, never changes the wait.
4. Recutting queued data never loses or repeats a byte, whatever the wait. The Sender lets go of a byte
   only if the Receiver has it.
5. No data packet is larger than the working size.
6. A Sender never holds a resend back, even while nothing gets through.
7. When the path's limit shrinks, even silently, to no less than the floor, data gets moving again. That
   holds even if the new route is also slower, with a round trip of less than 64 timeouts, and even behind a
   short queue that the Sender's own data fills. On a slow link with a long queue, it holds only within the
   limit that [README.md](README.md#limits) gives.
8. On an unchanging link of a steady speed, which loses only what's too large and is within README.md's
   limits, the size never falls. If the link carries the floor, it's never called `blocked`.
9. A remembered size never takes a Finder, or a table's destination, outside its range.
10. Finding the size takes few probes, and a small record for each path. A Finder takes at most 64 bytes,
    and no heap. A table of a million 16-byte keys takes at most 256 bytes for each, however many have come
    and gone.
11. A table never exceeds its capacity or its budget, and no call scans it.
12. Nothing that's reported about one destination changes another's size, status or wait. An acknowledgment
    of a probe, or a complaint about one, counts only for the destination that it was handed out for, and only
    until that's dropped or removed. Otherwise it doesn't even change the wait.

## Other rules

### The floor and the search
- The working size never goes below the floor, even on a blocked path.
- A blocked path stops being `blocked` as soon as a probe or a data packet of the floor's size arrives.
  With no data to send, the floor is tried again once in each search interval.
- If a complaint or data ends a search, its rest is counted from when its last probe's wait would have ended.
  A check that lost data brings during the rest doesn't put the next search off.
- With no full packets to lose, a shrink is noticed only by the next periodic search. So even a path that
  carries the ceiling gets one probe in each interval.

### Loss and outages
- Lost data doesn't interrupt a search. The working size is checked after the next probe for a larger
  size, unless that arrives.
- Only a packet at least as large excuses a lost one. So on a lossy path, data of mixed sizes brings more
  checks than full packets do: about one probe for every 300 packets at 5% loss each way.
- However bad the loss, 32 misses rule a size out, unless acknowledgments keep coming late.
- On a dead path, probing slows to one tiny probe in every 64 timeouts and one wait, until a probe or
  any data arrives.

### Complaints
- A complaint is believed only once, and only while its packet is in flight. It has to quote the packet's
  whole 23-byte header, and what follows that isn't compared. Its limit has to be below the packet's size,
  and not below the floor.
- A complaint's limit is only the next size to probe. A Sender that has fallen back uses the floor meanwhile.
- A complaint about a probe above the working size never lowers that size, whatever limit it names. A
  limit below the working size only has that size probed again.

### The wait
- The wait is a whole number of timeouts, and a change applies to what's already in flight. On a path
  whose round trip stays under half the timeout, it's always the timeout.
- The wait grows at once to twice the latest round trip. Each faster packet brings it at least halfway
  down, and to no more than 16 of its round trips, rounded up to whole timeouts.
- A probe gets at least as long as data does. While there's a size to probe, data that's smaller than the
  working size shortens only the wait for data, which is the one that `wait()` returns.
- A probe's acknowledgment that comes after the probe was given up can change the wait, but not the size.
  Only one such probe and one such data packet are kept at a time, and each is timed once. A Sender also
  keeps the first tiny probe of an outage, and times it to within a timeout. An acknowledgment that took
  64 timeouts or more doesn't change the wait.
- After such a late acknowledgment, however late, the next probe that's given up can't be the one that rules
  a size out. Until then, a tiny probe that's on time doesn't change the wait.
- When a route slows past the wait, data is resent at each wait until a late acknowledgment has been timed.
- When a slow route turns faster and smaller at once, so that no data fits, the shrink is noticed at the
  slow route's pace. The wait comes down with the first tiny probe.

### A stream
- When lost data brings a check, the first packet is resent ahead of the check's probe.
- If a tiny probe goes missing while the size is in doubt and data is queued, a Sender resends in *rounds*
  until the doubt ends. When the oldest packet is overdue, all that's in flight is resent, however recent.
  A probe that falls due between rounds goes at the head of the next, up to one wait later.
- Bytes whose acknowledgment was lost may cross the wire twice. The Receiver passes them on once.
- A Receiver doesn't acknowledge an early piece that it has no room for. Nor does it take one that's so far
  ahead that there would be no room for those before it, judging by the average size of what it holds. A copy
  of a piece that it holds is acknowledged again, and takes no room.

### A remembered size
- The status is `searching` until its probe is answered. One that equals the floor gets that probe too,
  whatever data arrives first, and then rests as a search does.
- If that probe is lost, larger sizes wait for the periodic search, or for a blocked path to recover.

### A table
- While the budget has room, each destination gets the same sizes at the same times as a Finder alone.
- A probe is given up when its wait ends, even if the budget is full. So a size falls back, or a search
  settles, without waiting for a turn.
- A destination is due from when it's added, with a remembered size or without, from when its timer ends, or
  from the report that makes it want a probe. Further reports don't cost it its place, and it keeps that time
  if it changes lines. Of those that are due at the same time, the one whose time was set first goes first.
- Only a run of lost data makes a destination urgent, and it does so even if a periodic search or a complaint
  already has the size in doubt. That lasts until the size falls back, is found blocked or is confirmed, by a
  full data packet or by a probe at least as large.
- When both lines are waiting, the one that didn't have the last probe goes first.
- A destination that's held back from its periodic search stays `settled` until its probe is handed out.
- Dropping or removing a destination doesn't give its probes back to the budget.
