# Notes

## Open questions
There are none.

## Rules that must always hold
1. The hits are exactly those that a plain version finds, one channel and one sample at a time.
2. Where the stream is cut into blocks changes nothing, even if a pulse straddles two of them.
3. Each channel's live and dead samples add up to the total.
4. A channel that's masked as noisy never helps form an event. It's masked for any period in which
   it passes either limit, on its hits or on those that are cut short, even if the crew unmasks it
   in that period. So it forms no event with a period's hits if two or more are cut short, and those
   add up to over a sixteenth of `review_period`, at `longest_hit + settling` samples each.
5. Every masking is logged, and so is every unmasking.
6. No flash goes unseen: wherever enough unmasked channels and enough light arrive within a window,
   an event overlaps that window. It has every unmasked hit that arrives from its time to the end of
   its tail, and no other, whichever periods and blocks they fall in. No hit is in two events.
7. Nothing in a hit, from its first sample to its last, counts toward the channel's baseline. The
   one exception is that a hit that's cut short makes its channel start afresh from its last sample.
8. However large a pulse is, it doesn't leave its channel deaf while that channel is reported as
   live. There are two exceptions. A slow shaper may be late to count the channel as dead. And with
   a quick baseline, any shaper can be a few samples late on a channel that has a high floor and
   barely enough room.
9. No low sample that the allowance covers counts toward the baseline, though a lasting step down is
   still taken up. So whatever the shaper, one dip in a flat signal makes no hit if it comes after
   settling, lasts at most `longest_hit` samples, and is 16 thresholds deep throughout.
10. Once a hit has ended without being cut short, its falling tail makes no second one under noise
    that spans less than a threshold.
11. A calibration changes no hit's time, height, length or marks, no entry of the mask log, and no
    channel's report.
12. Unmasking a channel by hand changes no hit's time, height or length, no channel's live or dead
    samples, no other channel's mask and no earlier period.

## Other rules
README.md gives the main rules, and says what the words mean. These are the finer points.

**Hits and listening time**
- A floor is in whole counts above the baseline, rounded down. A sample is judged by the floor and
  the baseline from before it, and only then moves them. A live channel's shaped signal may be
  almost a threshold below its floor, so it may need up to twice its threshold to trigger.
- A sample that triggers is part of the hit, and isn't low, even if it's 16 thresholds below the
  baseline.
- A hit neither uses nor gives back any of the allowance. A sample that's dead only for lack of room
  does give one back. The allowance never grows past `longest_hit`.
- A large enough pulse still triggers during a dip. It's measured from the baseline that was held,
  so it reads lower.
- A large pulse that comes during settling, or goes on after its hit is cut short, does raise the
  baseline. With a slow shaper, so can the samples before a pulse triggers. Small pulses are missed
  or read low until that wears off, and rule 8 is kept by counting that time as dead.
- A channel with no room for a pulse isn't listed as misbehaving until it's silent. One that never
  has room is always dead, though it can still have hits.
- A second pulse gives an overlap if the shaped signal falls a threshold from the peak and then
  rises a threshold, or if it triggers again during recovery. Otherwise it leaves no mark.
- A height is rounded to the nearest count.

**Masks**
- A hit belongs to the period in which it triggered, and that period's mask applies to it.
- Up to `most_hits` of a burst that begins late in a period can still form events. A burst that's
  split evenly between two periods can have twice that many and never be masked.
- Real light that passes either limit masks its channels like any other noise. A masked channel's
  hits are still returned, marked as masked, and its samples still count as live or dead.
- A hit that the end of the run cuts short counts toward the limit on those. A run's last, short
  period only unmasks a channel by hand.
- A channel that's unmasked by hand is then judged like any other, so it stays unmasked until it
  passes a limit. A call to `unmask` that does nothing leaves no trace, and a negative channel is no
  such channel.

**Events**
- A flash that comes as an event's tail is ending is divided: that event takes the hits that came
  in time, and the rest need enough channels and light of their own.
- A detector with fewer channels than `coincidence` finds hits, but no events.
- Each hit's light is rounded before it's added to a window's or an event's. A hit whose light
  rounds to 0 still counts toward `coincidence`.
- The run's largest delay holds back every event, even if its channel is masked or silent.
