# Reviews

## 2027-01-09, at 9386b5b
Unless a case says otherwise, thresholds are 20, the settings are the defaults, and a run has 8,000
samples.

### What was tried
- 19,000 generated runs went through a program that added the package, and were compared with a
  third plain version, written for this review. They had 1 to 2,049 channels, drawn settings,
  calibrations, blocks and calls of `unmask`, and ran on 1 to 4 cores, with and without AVX-512.
  Every hit, event, log entry and report matched, and so did the call that returned it. None
  panicked.
- Five billion frames, one block of 4.5 billion samples, 200,000 channels, blocks of one frame,
  periods of one sample, a window of a million and 500 noisy channels all ran in 12 s or less. A run
  ten times as long took no more memory. The slowest load was 40 million unmasked hits with delays
  of up to 65,369, at 37 s.
- Signals with a known answer: dips of many depths and lengths, noise alone, small pulses after
  large ones, and channels that oscillate or sit at an end of their range. README.md's two examples
  and the demo run.

### Bug
**With a `shaping_shift` of 5 or more, a short, sharp dip makes a false event and hides a real one.**
- Input: four channels at 10,000, and a `shaping_shift` of 5. On each, the eight samples from 3,000
  are 5,000 (pickup), and the 100 samples from 5,000 are 10,100 (a flash).
- Right answer: one event, for the flash, as there is without the dip (at 5,026). README.md said
  that a dip is ignored for up to `longest_hit` low samples, unless it outlasts that, comes during
  settling or sinks too slowly to be low. This one is 250 thresholds deep in its first sample, comes
  after settling, and has fewer than 150 low samples. The owner's ticket on dips ruled out the same
  false event at the default shaper.
- What it did: one event at 3,196, with light 128, where no light came. Each channel has one hit, of
  height 32 and length 1,024, cut short, and is dead for 5,267 samples and healthy. The flash gets
  no hit and no event.
- Eight-sample dips did this at most depths from 1,460 to 20,460 with a shift of 5, and at every
  depth tried from 1,180 to 59,980 with 6. No noiseless square dip did with 4 or less and the
  default `baseline_shift`, but some did with a `baseline_shift` of 6 and a `shaping_shift` of 4.
  The plain version gives the same hits, so no claim is false. README.md now warns of it.

### Gaps, for the owner to decide
1. **A noisy dip of about one threshold makes a false event at the default settings.** Four channels
   at 1,000 are 22 lower from 3,000 up to 3,800. All through the run they ripple, 4 down for four
   samples and then 4 up for four. There's an event at 3,823, and none without the ripple. With 100
   channels and Gaussian noise of 4 in its place, ten runs of ten had a false event.
2. **A slow baseline needs a longer `settling`, and nothing checks that.** With a `baseline_shift`
   of 12, four channels at 1,000 whose first sample is 960 make an event at 2,048. On 500 channels
   with only Gaussian noise of 12, there were 91 hits and an event. With a `settling` of 20,000, or
   the default shift, that noise made no hit.
3. **Channels that never stop triggering form events in a short last period.** Four channels at
   1,000 alternate from 3,000 between eight samples of 800 and eight of 1,200. A run of 400,000 has
   130 false events, and calls them healthy, with 954 live samples each. The owner has settled that
   limit, but `unmask` now opens it to channels that were caught. A run of 1,400,000 has no event.
   With a call for each channel after 1,000,000 frames it has 130, and they end as healthy.
4. **A channel that's held at the end of its range that pulses move away from counts as live.** One
   that reads 0 all through has 5,952 live samples, where one that reads 65,535 has none. If its
   signal is really below the range, it's deaf, and only shows up once it's silent.
5. **The end of a run can take light from an event without making it uncertain.** Six channels at
   1,000 have delays of 0, 0, 0, 0, 200 and 200, and eight samples of 1,100 from 3,000 plus their
   delay. The event's light is 420. If the run ends after 3,100 frames it's 280, and not uncertain.
6. **A channel can be live and deaf with a `shaping_shift` of 4 or 5 too.** README.md had seen none
   at 5 or less. With 5, a channel at 1,000 has eight samples of 2,200 from 2,000. It's live from
   2,124 to 2,153, but misses 300 samples of 1,060 that start anywhere there, though a quiet channel
   hears 1,030. With 4, and the large pulse at 2,030, the same holds from 2,113 to 2,116.
7. **A call to `unmask` can be lost without a word,** which is NOTES.md's open question. Take the
   ticket's case 2, with the call after 5,000 frames and more pulses on channel 3 at 5,700 and
   5,900. The log has only the first masking, and none of the three flashes is an event, though the
   channel is within its limits from 6,000 on.
