# Notes

## Open questions
- May a Sender hold resends back while nothing gets through? It's proved that it never does, and that has
  to stay proved. But behind a queue that holds more than 64 timeouts' worth, its resends then pile up
  after a shrink. That's noticed slowly, and not at all on a link that's slower than README.md's limit.
  Holding them back would lift the limit.

## Rules that must always hold
1. The working size rises only after a probe of that size is acknowledged.
2. One lost or late probe never lowers the working size.
3. A complaint about a packet that wasn't sent changes nothing.
4. Recutting queued data never loses or repeats a byte, whatever the wait. The sender lets go of a
   byte only if the receiver has it.
5. No data packet is larger than the working size.
6. When the path's limit shrinks, even silently, to no less than the floor, my data gets moving again.
   That holds even if the new route is also slower, with a round trip of less than 64 timeouts, and even
   behind a short queue that my own data fills.
7. Finding the size takes few probes, and a small record for each destination. A Finder takes at most
   64 bytes, and no heap.
8. An acknowledgment of a packet that was never sent, or with the wrong token, never changes the wait.
9. In a table, a destination's size rises only after a probe of that size, handed out for it since it was
   last added, is acknowledged. One lost or held-back probe never lowers it.
10. A table never exceeds its capacity or its budget.
11. Nothing that I report about one destination changes another's size, status or wait.
12. An acknowledgment of a probe, or a complaint about one, counts only for the destination that it was
    handed out for, and only until that's dropped or removed. Otherwise it doesn't even change the wait.
13. No call scans a table, and one of a million 16-byte keys takes at most 256 bytes for each, however
    many have come and gone.
14. A remembered size never takes a destination outside its range.
15. On an unchanging link of a steady speed, which loses only what's too large and is within README.md's
    limits, the size never falls. If the link carries the floor, it's never called `blocked`.

## Other rules
- The floor, which the caller names, is used until a probe is acknowledged. The working size also falls
  back to it.
- Data isn't cut below the floor, so on a blocked path full packets wait until it recovers. A caller who
  wants less can name a lower floor.
- A complaint about a probe above the working size never lowers that size, whatever limit it names. A
  limit below the working size only has that size probed again.
- Packets have no checksum, which is the job of the layer below. Without one there, a flipped bit in data
  reaches the output unnoticed, and one in an acknowledgment can stall the stream.
- Packet numbers have 32 bits. An acknowledgment that's delayed while 2^32 more data packets are sent
  (6 TB at the default ceiling) is taken for a later packet's, and if that one is lost the stream stalls.
- A complaint is believed only while its packet is in flight, and only once. One that comes after the
  packet was acknowledged or timed out is ignored.
- A complaint has to quote the packet's whole 23-byte header. What follows that isn't compared.
- A complaint is ignored if its limit is below the floor, or isn't below the packet's size.
- A complaint's limit is never used for data until a probe of that size is acknowledged. Until then a
  sender that has fallen back uses the floor.
- The wait is a whole number of timeouts, and a change applies to what's already in flight. On a path
  whose round trip stays under half the timeout, it's always the timeout.
- A probe gets at least as long as data does. While there's a size to probe, data that's smaller than the
  working size shortens only the wait for data, which is the one that `wait()` returns.
- The wait grows at once to twice the latest round trip. Each faster packet brings it at least halfway
  down, and to no more than 16 of its round trips, rounded up to whole timeouts.
- A probe's acknowledgment that comes after the probe was given up can change the wait, but not the size.
  Only one such probe and one such data packet are remembered at a time, and each is timed once. A Sender
  also remembers the first tiny probe of an outage, and times it to within a timeout. An acknowledgment
  that took 64 timeouts or more doesn't change the wait.
- After such a late acknowledgment, however late, the next probe that's given up can't be the one that rules
  a size out. Until then, a tiny probe that's on time doesn't change the wait.
- When a route slows past the wait, data is resent at each wait until a late acknowledgment has been timed.
- When a slow route turns faster and smaller at once, so that no data fits, the shrink is noticed at the
  slow route's pace. The wait comes down with the first tiny probe.
- Lost data doesn't interrupt a search. The working size is checked after the next probe for a larger
  size, unless that arrives.
- Only a packet at least as large excuses a lost one. So on a lossy path, data of mixed sizes brings more
  checks than full packets do: about one probe for every 300 packets at 5% loss each way.
- However bad the loss, 32 misses rule a size out, unless acknowledgments keep coming late.
- The working size never goes below the floor. If the floor doesn't get through and tiny probes do, the
  status is `blocked`, and data is kept and resent until the path recovers.
- A blocked path stops being `blocked` as soon as a probe or a data packet of the floor's size arrives.
  With no data to send, the floor is tried again once in each search interval.
- A search that finds nothing above the floor probes the floor too, before it settles there.
- A search rests for the search interval from when it ends. If a complaint or data ends it, that's counted
  from when its last probe's wait would have ended. A check that lost data brings while it rests doesn't put
  the next search off.
- With no full packets to lose, a sender notices that its path has shrunk only at its next search, up to
  ten minutes later by default. So even a path that carries the ceiling gets one probe in each interval.
- On a dead path, probing slows to one tiny probe in every 64 timeouts and one wait, until a probe or
  any data arrives. Data is resent at every wait.
- When lost data brings a check, the first packet is resent ahead of the check's probe.
- If a tiny probe goes missing while the size is in doubt and data is queued, a Sender resends in *rounds*
  until the doubt ends. When the oldest packet is overdue, all that's in flight is resent, however recent.
  A probe that falls due between rounds goes at the head of the next, up to one wait later.
- Bytes whose acknowledgment was lost may cross the wire twice. The receiver passes them on once.
- A receiver spends at most 1 MiB, by default, on pieces that come early, and doesn't acknowledge any
  that it has no room for. Nor does it take one that's so far ahead that there would be no room for those
  before it, judging by the average size of what it holds. A copy of a piece that it holds is
  acknowledged again, and takes no room.

### With a remembered size
- By rule 1, it isn't used until a probe of it is acknowledged. Until then the size is the floor, and the
  status is `searching`.
- It costs one probe only where the round trip is under the timeout. A slower path may search up to it.
- A remembered size that equals the floor gets its one probe too, whatever data arrives first. It then rests
  as a search does.
- If that probe is lost, the sizes up to the remembered one are searched as usual. Larger ones wait for the
  periodic search, or for a blocked path to recover.
- It doesn't change a destination's place in line, or make it urgent.

### In a table
- While the budget has room, each destination gets the same sizes at the same times as a Finder alone.
- A probe is given up when its wait ends, even if the budget is full. So a size falls back, or a search
  settles, without waiting for a turn.
- A destination is due from when it's added, from when its timer ends, or from the report that makes it
  want a probe. Further reports don't cost it its place, and it keeps that time if it changes lines.
  Of those that are due at the same time, the one whose time was set first goes first.
- A run of lost data makes a destination urgent even if a periodic search or a complaint already has its
  size in doubt. A complaint alone doesn't.
- A full data packet that arrives confirms the size, as a probe of that size or a larger one does, so the
  destination is no longer urgent.
- When both lines are waiting, the one that didn't have the last probe goes first.
- A destination that's held back from its periodic search stays `settled` until its probe is handed out.
- Dropping or removing a destination doesn't give its probes back to the budget.
