# Notes

## Open questions
- **Does a probe that draws a complaint count as "one lost probe"?** The safer reading is taken. A
  complaint about a probe above the working size never lowers that size, whatever limit it names.
  It only makes the working size be probed again. A complaint lowers the working size only when
  it's about a packet that was thought to fit.
- **What size is used before any probe is acknowledged?** The spec doesn't say. The caller names a
  floor that every path is expected to carry. The working size starts there, and falls back to it.
- **Should the timeout follow the round trip?** It's fixed, at 1 s by default, and a probe's late
  acknowledgment is ignored. On a slower path, data still arrives but the size never changes. So if a
  new route is both slower than that and smaller, the stream stalls for good, with the status
  `searching`. The alternative is to measure the round trip, which makes each record larger.
- **Should packets have a checksum?** They rely on the layer below, such as UDP's. Without one, a
  flipped bit in data reaches the output unnoticed, and one in an acknowledgment can stall the stream.
  Adding one changes the wire format.
- **Are 32-bit packet numbers enough?** An acknowledgment that's delayed while 2^32 more data packets
  are sent (6 TB at the default ceiling) is taken for a later packet's. If that packet is lost, the
  stream stalls for good, with the status `settled`. Wider numbers change the wire format.
- **Should data be cut below the floor on a blocked path?** It isn't, so full packets wait until the
  path recovers, and rule 6 holds only down to the floor. A caller who wants less can name a lower floor.

## Rules that must always hold
1. The working size rises only after a probe of that size is acknowledged.
2. One lost probe never lowers the working size.
3. A complaint about a packet that wasn't sent changes nothing.
4. Recutting queued data never loses or repeats a byte. The sender lets go of a byte only if the
   receiver has it.
5. No data packet is larger than the working size.
6. When the path's limit shrinks, even silently, my data gets moving again.
7. Finding the size takes few probes, and a small record for each destination.

## Other rules
- A complaint is believed only while its packet is in flight, and only once. One that comes after the
  packet was acknowledged or timed out is ignored.
- A complaint has to quote the packet's whole 23-byte header. What follows that isn't compared.
- A complaint is ignored if its limit is below the floor, or isn't below the packet's size.
- A complaint's limit is never used for data until a probe of that size is acknowledged. Until then a
  sender that has fallen back uses the floor.
- A probe's acknowledgment that comes after its timeout is ignored.
- Lost data doesn't interrupt a search. The working size is checked after the next probe for a larger
  size, unless that arrives.
- Only a packet at least as large excuses a lost one. So on a lossy path, data of mixed sizes brings more
  checks than full packets do: about one probe for every 300 packets at 5% loss each way.
- However bad the loss, 32 misses rule a size out.
- The working size never goes below the floor. If the floor doesn't get through and tiny probes do, the
  status is `blocked`, and data is kept and resent until the path recovers.
- A blocked path stops being `blocked` as soon as a probe or a data packet of the floor's size arrives.
  With no data to send, the floor is tried again once in each search interval.
- A search that finds nothing above the floor probes the floor too, before it settles there.
- With no full packets to lose, a sender notices that its path has shrunk only at its next search, up to
  ten minutes later by default. So even a path that carries the ceiling gets one probe in each interval.
- On a dead path, probing slows to one tiny probe every 65 timeouts, until a probe or any data arrives.
  Data is resent at every timeout.
- Bytes whose acknowledgment was lost may cross the wire twice. The receiver passes them on once.
- A receiver spends at most 1 MiB, by default, on pieces that come early, and doesn't acknowledge any
  that it has no room for.
