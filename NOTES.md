# Notes

## Open questions
SPEC.md is a brief, so these were decided here.

- **From when is a noisy channel masked?** From the start of the review period in which it was
  noisy, so that the burst that gets it masked can't form events either. The price is that hits and
  events come out a period late.
- **What if real light makes every channel look noisy?** A long burst that passes the limit on hits
  masks the channels like any other noise. Their hits are still returned, marked as masked, so the
  crew can look at them afterward.
- **Is a masked channel listening?** Its trigger keeps running, so its samples still count as live
  or dead. The time that it spent masked is reported beside those.

## Rules that must always hold
1. The hits are exactly those that a plain version finds, one channel and one sample at a time.
2. Where the stream is cut into blocks changes nothing, even if a pulse straddles two of them.
3. Each channel's live and dead samples add up to the total.
4. A channel that's masked as noisy never helps form an event.
5. Every masking is logged, and so is every unmasking.
6. No flash is missed or counted twice: when enough unmasked channels are hit together there's an
   event, and no hit is in two events.
