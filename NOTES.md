# Notes

## Open questions
- **Does a probe that draws a complaint count as "one lost probe"?** The safer reading is taken. A
  complaint about a probe above the working size never lowers that size, whatever limit it names.
  It only makes the working size be probed again. A complaint lowers the working size only when
  it's about a packet that was thought to fit.
- **What size is used before any probe is acknowledged?** The spec doesn't say. The caller names a
  floor that every path is expected to carry. The working size starts there, and falls back to it.

## Rules that must always hold
1. The working size rises only after a probe of that size is acknowledged.
2. One lost probe never lowers the working size.
3. A complaint about a packet that wasn't sent changes nothing.
4. Recutting queued data never loses or repeats a byte.
5. No data packet is larger than the working size.
6. When the path's limit shrinks, even silently, my data gets moving again.
7. Finding the size takes few probes, and a small record for each destination.
