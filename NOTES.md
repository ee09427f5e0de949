# Notes

## Open questions
There are none.

## Rules that must always hold
1. The hits are exactly those that a plain version finds, one channel and one sample at a time.
2. Where the stream is cut into blocks changes nothing, even if a pulse straddles two of them.
3. Each channel's live and dead samples add up to the total.
4. A channel that's masked as noisy never helps form an event. It's masked for any period in which
   it passes either limit, on its hits or on those that are cut short, even if the crew unmasks it
   in that period. So it forms no event with a period's hits if two or more are cut short, and those
   add up to over a sixteenth of `review_period`, at `longest_hit + settling` samples each.
5. Every masking is logged, and so is every unmasking.
6. No flash goes unseen: wherever enough unmasked channels and enough light arrive within a window,
   an event overlaps that window. It has every unmasked hit that arrives from its time to the end of
   its tail, and no other, whichever periods and blocks they fall in. No hit is in two events.
7. Nothing in a hit, from its first sample to its last, counts toward the channel's baseline. The
   one exception is that a hit that's cut short makes its channel start afresh from its last sample.
8. However large a pulse is, it doesn't leave its channel deaf while that channel is reported as
   live. There are two exceptions. A slow shaper may be late to count the channel as dead. And with
   a quick baseline, any shaper can be a few samples late on a channel that has a high floor and
   barely enough room.
9. No low sample that the allowance covers counts toward the baseline, though a lasting step down is
   still taken up. So whatever the shaper, one dip in a flat signal makes no hit if it comes after
   settling, lasts at most `longest_hit` samples, and is 16 thresholds deep throughout.
10. Once a hit has ended without being cut short, its falling tail makes no second one under noise
    that spans less than a threshold.
11. A calibration changes no hit's time, height, length or marks, no entry of the mask log, and no
    channel's report.
12. Unmasking a channel by hand changes no hit's time, height or length, no channel's live or dead
    samples, no other channel's mask and no earlier period.

## Other rules
- A channel is dead for its first `settling` samples, while it finds its baseline.
- The sample that triggers a channel counts as dead, as does the rest of the hit.
- A floor is in whole counts above the baseline, rounded down and never below 0. A sample is judged
  by the floor from before it, and only then lowers it.
- A sample is low if its channel is armed and its shaped signal is a threshold or more below the
  floor, whether a pulse, a dip or a step down put it there. It counts as dead. So a live channel
  may need up to twice its threshold.
- A sample that's 16 thresholds or more below the baseline from before it is low too, unless it
  triggers. Then it's part of the hit, and uses no allowance.
- A channel's allowance of `longest_hit` low samples is full whenever settling ends. Each low sample
  uses up one, while any is left. Each other sample on which the channel stays armed gives one back,
  up to the full allowance, even if it has no room for a pulse. A hit neither uses nor gives any.
- A large enough pulse still triggers during a dip. It's measured from the baseline that was held,
  so it reads lower.
- A large pulse that comes during settling, or goes on after its hit is cut short, does raise the
  baseline. With a slow shaper, so can the samples before a pulse triggers. Small pulses are missed
  or read low until that wears off, and rule 8 is kept by counting that time as dead.
- Room for a pulse is measured from the baseline, whatever the floor is.
- A channel with no room for a pulse is dead, but isn't listed as misbehaving until it's silent. One
  whose threshold is over half of its room is always dead, though it can still have hits.
- A hit that lasts for `longest_hit` samples is cut short. Its channel then takes the latest sample
  as its baseline and settles again, so a step in the baseline can't leave it triggered for good.
  That's the one exception to rule 7, and the sample is only a first guess, which settling corrects.
- An overlap is a fall of a threshold from the peak and then a rise of a threshold, or a new trigger
  during recovery. A second pulse that gives neither leaves no mark.
- A hit that triggers on the first sample after any settling has an overlap, even if it reads true.
- A height is that of the shaped pulse, to the nearest count. A short pulse's raw peak is higher.
  Nothing warns that the digitizer clipped.
- A hit belongs to the review period in which it triggered, and that period's mask applies to it.
- Each period is judged alone. So up to `most_hits` of a burst that begins late in one can still
  form events, and a burst that's split evenly between two can have twice that many and never be
  masked.
- Real light that passes a limit masks its channels like any other noise. Their hits are still
  returned, marked as masked.
- A masked channel's trigger keeps running, so its samples still count as live or dead.
- Every hit that's marked as cut short counts toward the limit on those, even one that the end of
  the run cuts.
- A run's last, short period has the same limits as a whole one, and only unmasks a channel by hand.
- A channel that's unmasked by hand is then judged like any other, so it stays unmasked until it
  passes a limit. The call doesn't keep an unmasked channel from being masked.
- A call to `unmask` that does nothing leaves no trace, and a negative channel is no such channel.
- A silent channel isn't masked. A channel that's both masked and silent is reported as noisy.
- A flash that comes as an event's tail is ending is divided: that event takes the hits that came
  in time, and the rest need enough channels and light of their own.
- A detector with fewer channels than `coincidence` finds hits, but no events.
- An empty calibration is refused like any other of the wrong size. It doesn't stand for none.
- Each hit's light is rounded before it's added to a window's or an event's. A hit whose light
  rounds to 0 still counts toward `coincidence`.
- The run's largest delay holds back every event, even if its channel is masked or silent.
- An event's light leaves out what a masked or dead channel missed, and isn't uncertain for that.
