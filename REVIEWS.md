# Reviews

## 2027-01-09, at 9386b5b
Unless a case says otherwise, thresholds are 20, the settings are the defaults, and a run has 8,000
samples.

### What was tried
- 19,000 generated runs went through a program that added the package, and were compared with a
  third plain version, written for this review. They had 1 to 2,049 channels, drawn settings,
  calibrations, blocks and calls of `unmask`, and ran on 1 to 4 cores, with and without AVX-512.
  Every hit, event, log entry and report matched, and so did the call that returned it. None
  panicked.
- Five billion frames, one block of 4.5 billion samples, 200,000 channels, blocks of one frame,
  periods of one sample, a window of a million and 500 noisy channels all ran in 12 s or less. A run
  ten times as long took no more memory. The slowest load was 40 million unmasked hits with delays
  of up to 65,369, at 37 s.
- Signals with a known answer: dips of many depths and lengths, noise alone, small pulses after
  large ones, and channels that oscillate or sit at an end of their range. README.md's two examples
  and the demo run.

### Bug
**With a `shaping_shift` of 5 or more, a short, sharp dip makes a false event and hides a real one.**
- Input: four channels at 10,000, and a `shaping_shift` of 5. On each, the eight samples from 3,000
  are 5,000 (pickup), and the 100 samples from 5,000 are 10,100 (a flash).
- Right answer: one event, for the flash, as there is without the dip (at 5,026). README.md said
  that a dip is ignored for up to `longest_hit` low samples, unless it outlasts that, comes during
  settling or sinks too slowly to be low. This one is 250 thresholds deep in its first sample, comes
  after settling, and has fewer than 150 low samples. The owner's ticket on dips ruled out the same
  false event at the default shaper.
- What it did: one event at 3,196, with light 128, where no light came. Each channel has one hit, of
  height 32 and length 1,024, cut short, and is dead for 5,267 samples and healthy. The flash gets
  no hit and no event.
- Eight-sample dips did this at most depths from 1,460 to 20,460 with a shift of 5, and at every
  depth tried from 1,180 to 59,980 with 6. No noiseless square dip did with 4 or less and the
  default `baseline_shift`, but some did with a `baseline_shift` of 6 and a `shaping_shift` of 4.
  The plain version gives the same hits, so no claim is false. README.md now warns of it.

### Gaps, for the owner to decide
1. **A noisy dip of about one threshold makes a false event at the default settings.** Four channels
   at 1,000 are 22 lower from 3,000 up to 3,800. All through the run they ripple, 4 down for four
   samples and then 4 up for four. There's an event at 3,823, and none without the ripple. With 100
   channels and Gaussian noise of 4 in its place, ten runs of ten had a false event.
2. **A slow baseline needs a longer `settling`, and nothing checks that.** With a `baseline_shift`
   of 12, four channels at 1,000 whose first sample is 960 make an event at 2,048. On 500 channels
   with only Gaussian noise of 12, there were 91 hits and an event. With a `settling` of 20,000, or
   the default shift, that noise made no hit.
3. **Channels that never stop triggering form events in a short last period.** Four channels at
   1,000 alternate from 3,000 between eight samples of 800 and eight of 1,200. A run of 400,000 has
   130 false events, and calls them healthy, with 954 live samples each. The owner has settled that
   limit, but `unmask` now opens it to channels that were caught. A run of 1,400,000 has no event.
   With a call for each channel after 1,000,000 frames it has 130, and they end as healthy.
4. **A channel that's held at the end of its range that pulses move away from counts as live.** One
   that reads 0 all through has 5,952 live samples, where one that reads 65,535 has none. If its
   signal is really below the range, it's deaf, and only shows up once it's silent.
5. **The end of a run can take light from an event without making it uncertain.** Six channels at
   1,000 have delays of 0, 0, 0, 0, 200 and 200, and eight samples of 1,100 from 3,000 plus their
   delay. The event's light is 420. If the run ends after 3,100 frames it's 280, and not uncertain.
6. **A channel can be live and deaf with a `shaping_shift` of 4 or 5 too.** README.md had seen none
   at 5 or less. With 5, a channel at 1,000 has eight samples of 2,200 from 2,000. It's live from
   2,124 to 2,153, but misses 300 samples of 1,060 that start anywhere there, though a quiet channel
   hears 1,030. With 4, and the large pulse at 2,030, the same holds from 2,113 to 2,116.
7. **A call to `unmask` can be lost without a word,** which is NOTES.md's open question. Take the
   ticket's case 2, with the call after 5,000 frames and more pulses on channel 3 at 5,700 and
   5,900. The log has only the first masking, and none of the three flashes is an event, though the
   channel is within its limits from 6,000 on.

## 2027-01-09, at 7da0ba1
A second review of the same code, which looked where the first didn't. Unless a case says otherwise,
there are four like channels at 1,000 with thresholds of 20, the settings are the defaults, and a
run has 8,000 samples. "V at T" adds V to the eight samples from T.

### What was tried
- Signals with a known answer: pulses with long tails under noise and ripple, pulses on drifts and
  on other pulses' tails, slow oscillations over whole periods, flashes as settling ends, sensors
  that go quiet and come back, and heights from 40 to 60,000 at a `shaping_shift` of 0 to 8.
- 60 calibrated runs of 1 to 515 channels gave the same findings and reports in a development build,
  a plain one and a release. They did too when run side by side on several threads, and when the
  detector was copied before each block and the copies went their own ways. `stet release` passes,
  for the package and for a program that adds it.
- Each setting that's a time or a count, at its largest value, gave no panic.
- Five billion samples took under 5 s each time: with eight such programs on four cores, with
  `misbehaving` called after every 16 frames, and with very long windows or hits in short periods.
- Nothing was run on another processor, or as Wasm or JavaScript.

### Bugs
In both, the program follows its written rules, so no claim is false.

**1. Channels that oscillate slowly are called healthy and keep making false events, even if they're
never live.**
- Input: 3,000,000 samples, where sample n is 3,000 - (n % 7,000) / 5, rounded down. That's a
  sawtooth, which jumps up and then sinks, with no light.
- Right answer: the channels are listed as misbehaving, and form no event. SPEC.md has the package
  tell the crew which channels are misbehaving, and the owner's ticket on false events ruled this
  out for channels that were dead for 98% of a run. README.md's Limits say that a period of 9,216 or
  more catches a channel that never stops triggering, and these are three whole periods of a million.
- What it did: 428 events, one every 7,000 samples, each with a light of 5,372 (uncertain). Each
  channel has 0 live and 3,000,000 dead samples, and 428 hits that are cut short. All four end as
  healthy, and the mask log is empty.
- It's the same with Gaussian noise of 4 on top, and at the demo's limits. A cycle of 6,100 is
  masked, but none of six from 6,200 to 100,000 was. Hum does it too: a sine of amplitude 500 and
  period 20,000 gives 450 events, from healthy channels that are dead for 80% of the run.

**2. The tail of one flash makes a second, false event, under noise that makes no hit by itself.**
- Input: sample 3,032 + n has 1,000 * e^(-n / 100) added, to the nearest count. All through the run
  there's a ripple, 9 up for 32 samples and then 9 down for 32.
- Right answer: one event, at 3,032, as there is without the ripple. The pulse only falls after its
  first sample. The ripple spans less than a threshold, and README.md says that such noise makes no
  hit. By itself it makes none.
- What it did: that event, and another at 3,469, of four hits of height 20. None has an overlap, and
  its light of 80 isn't uncertain. So it looks like a bright flash and then a faint one, which the
  owner's ticket on small pulses gives as the sign of a muon and its decay.
- 17 of the 64 starts from 3,000 did this, and 53 with a decay time of 200. White noise does too. On
  500 channels with Gaussian noise of 12 and a decay time of 200, ten runs of ten had one or two
  false events, though the same noise made no hit without the flash. On 300 channels, noise of 10 or
  less made no false event.

### Gaps, for the owner to decide
1. **A small flash can cost 3,072 dead samples, and the next flash, if the baseline is half a
   threshold behind.** From 2,500 on, the signal rises by one count every 25 samples, which makes no
   hit. With 100 at 4,000 and at 5,000, there's one hit on each channel, of height 120, cut short and
   with an overlap. The second flash gets no event. At one count in 30, such flashes are both found.
   It's also lost after a shallow dip: 12 lower from 3,000 up to 3,800, with 100 at 3,820 and 5,000.
2. **A flash that comes as settling ends reads late and low, with no warning.** 16,000 at 2,030 gives
   an event at 2,048 with light 6,804, which isn't uncertain. At 3,000 its light is 44,780. The same
   happens as a channel settles after a hit that was cut short, so it can come at any time in a run.
3. **A pulse on a larger one's tail can leave no trace.** Sample 3,000 + n has 16,000 * e^(-n / 50)
   added, and there's 300 at 3,100, which by itself is a hit of height 209. The findings are just
   those without it: no overlap, and light that isn't uncertain. NOTES.md says that two close pulses
   look like one larger pulse, but this one is no larger.
4. **A sensor that goes quiet and comes back leaves no record.** One channel has 100 at every
   10,000th sample of 8,000,000, except from 1,000,000 to 7,000,000. It ends as healthy and 99.9%
   live, and nothing is logged, so the crew only knows if it asks for a report at the time.
5. **With a slow shaper, light isn't in proportion, and one flash can be two events.** With a
   `shaping_shift` of 6, pulses of 100 and 10,000 that last 128 samples have heights of 53 and 6,281,
   so 100 photons read as 119. With 5, take eight channels with pulses of 64 samples from 3,000, four
   of 10,000 and four of 40. There are events at 3,001 and 3,057, where README.md says that a large
   pulse triggers "a few samples" before a small one.
6. **The default `settling` can be too short as well.** With thresholds of 5, channels at 16,000 whose
   first sample is 0 make an event at 2,048, and are then dead until 5,120. So do channels at 60,000
   with thresholds of 20. README.md warns only of a `settling` that's much shorter.
7. **Settings that can't work are taken without a word.** With a `recovery` of 1,024, which is
   `longest_hit`, a hit of 35 samples becomes one that's cut short. With `lowest_sample` at 16,383
   and `highest_sample` at 0, no sample is live, though the channels still form events.
