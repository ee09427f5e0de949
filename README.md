# pulses
This Stet package is for a crew that watches hundreds of light sensors for rare flashes. You give it
the sensors' samples as they come from the digitizer, with a *channel* for each sensor. It finds the
pulses on each channel, which it calls *hits*, and groups the hits that come together into *events*.
It also tells you how long each channel was listening, and which channels are noisy or silent. A
noisy channel is *masked*, which keeps its hits out of events.

It's proved that the hits are exactly those of a simple, slow version, wherever you cut the stream
into blocks. It's also proved that a masked channel never helps form an event, and that every
masking is logged. That the filter and trigger find real flashes among noise is only tested, on
made-up signals. [What's proved](#whats-proved) has the details, and [Limits](#limits) says where
the answers can mislead you.

Times are in samples from the start of the run, and heights are in the digitizer's counts.

## Finding a flash
Add the package to your program with `stet add PATH/TO/THIS/FOLDER lab/pulses`. Then make a
detector, push each block of samples to it, and finish the run:

```stet
import lab/pulses { Detector, Settings }

fn main() {
  // There are four channels, each with a threshold of 20 counts. An event needs three of them.
  var detector = Detector([20, 20, 20, 20], Settings { coincidence: 3 })

  // A frame is one u16 from each channel, and a block is any number of frames.
  quiet = List.filled(4 * 3000, u16(1000))
  flash: List<u16> = [1400, 1300, 1000, 1500]

  for block in [quiet, flash, flash, quiet] { print_findings(detector.push(block)) }
  print_findings(detector.finish())

  for report in detector.channels() {
    Console.print("channel {report.channel}: {report.live} live, {report.dead} dead")
  }
}

fn print_findings(found: pulses.Findings) {
  for entry in found.mask_log { Console.print("{entry}") }
  for event in found.events {
    Console.print("event at {event.time}, with heights {event.hits.map(hit => hit.height)}")
  }
}
```

It prints:

```text
event at 3000, with heights [84, 105, 63]
channel 0: 3921 live, 2081 dead
channel 1: 3923 live, 2079 dead
channel 2: 3954 live, 2048 dead
channel 3: 3920 live, 2082 dead
```

Three channels saw the flash. Their heights are less than their raw pulses, because the filter
smooths a pulse that's this short. Every channel was dead for its first 2,048 samples, while it
found its baseline, and those three were also dead during their hits.

For a larger example, demo/main.stet watches 300 made-up sensors through three flashes and three
faults. Run it from this folder:

```text
$ stet build demo/main.stet -o tmp/demo && tmp/demo
13000: event of 100 hits, light 245.79 photons, 0 overlapping
20000: channel 7 masked, with 102 hits, 0 cut short
48000: event of 86 hits, light 231.00 photons, 0 overlapping
60000: channel 7 unmasked, with 1 hit, 0 cut short
60000: channel 211 masked, with 37 hits, 0 cut short
91000: event of 88 hits, light 225.07 photons (uncertain), 1 overlapping
the channels were live for 97.3% of 100000 samples
channel 42 is silent: 0 hits, 97952 live, 2048 dead
channel 211 is noisy: 115 hits, 92472 live, 7528 dead
```

## The calls
| Call | What it does |
|-|-|
| `Detector(thresholds, settings)` | It starts a run, with a channel for each threshold. settings.stet explains each setting and gives its default. |
| `Detector(thresholds, settings, calibration)` | It starts a run in which each channel has its own delay and gain. |
| `push(block)` | It takes the next frames, and returns the `hits`, `events` and `mask_log` entries that have become final. The detector keeps no copy of them. |
| `unmask(channel)` | It unmasks a channel by hand. |
| `finish()` | It ends the run, and returns the rest of the findings. |
| `channels()` | It reports each channel's live, dead and masked samples, its count of hits, and whether it's healthy, noisy or silent. |
| `misbehaving()` | It gives those reports for just the noisy and silent channels. |

A hit has a time, a channel, a height and a length, and says if it had an overlap, was cut short or
was masked (hits.stet). The mask log has an entry each time that a channel is masked or unmasked,
with that period's count of `hits` and how many of them were `cut_short`.

Findings come out one `review_period` at a time, which is a million samples by default, so most
pushes return nothing. To get them sooner, shorten the period, and lower `most_hits` with it.

If your digitizer's samples don't span 0 to 65,535, set `lowest_sample` and `highest_sample`.
Otherwise a channel that's held at the end that pulses move toward will count as live. One that's
held at the other end counts as live either way.

## From samples to events
The rest of this page uses the words in italics. It speaks of pulses as going up, but you can set
`polarity` for ones that go down.

**The filter.** Each channel follows its *baseline*, which is where its samples rest between pulses.
It subtracts that, and the *shaper* smooths what's left in two stages, to give the *shaped signal*.
A larger `baseline_shift` makes the baseline slower, and a larger `shaping_shift` makes the shaper
slower. A channel spends its first `settling` samples finding its baseline, and is then *armed*.

**Hits.** An armed channel *triggers* when its shaped signal is a threshold above its *floor*. The
floor is 0 when settling ends. After a hit it's what's left of that hit's tail, so that noise on a
tail isn't a second hit. More exactly, it's the lowest that the shaped signal has been since the
hit's last sample, down to 0. A hit's height is the top of the shaped signal, and always counts from
the baseline, which is held still during a hit.

Once the signal falls below half the threshold, the channel is *recovering*, and the hit ends
`recovery` samples later. A second pulse before then is part of the same hit, which gets an
*overlap* warning. So does a hit that triggers on the first sample after any settling, since its
pulse may have begun earlier and read low. A hit that lasts for `longest_hit` samples is *cut
short*. Its channel then takes the latest sample as its baseline, and settles again. The end of the
run cuts a hit short too.

**Dips.** An armed channel's sample is *low* if its shaped signal is a threshold or more below the
floor, or if it's 16 thresholds or more below the baseline before it's shaped. If the baseline
followed a dip down, the end of the dip would look like a pulse. So each channel has an *allowance*
of `longest_hit` low samples for which its baseline is held still. The allowance is full when
settling ends. Each low sample uses up one, and each other sample on which the channel stays armed
gives one back. When none is left the baseline follows the signal, to take up a real step down.

**Listening time.** A channel has *room* for a pulse while its baseline is at least two thresholds
from where the digitizer clips. A sample is *live* if it isn't low, and its channel stays armed and
has room. Every other sample is *dead*, since the channel might miss a pulse there.

**Masks.** Channels are *judged* once for each *period* of `review_period` samples, against two
limits. A channel is *noisy* in a period if it has more than `most_hits` hits there, or if too many
of them are cut short. That second limit is `review_period / (16 * (longest_hit + settling))`,
rounded down but at least 1, which is 20 by default. A noisy channel is masked for the whole of that
period. It stays masked until a whole period is at or under half of both limits, each rounded down,
or until the crew unmasks it. A channel with no hit for `silent_after` samples is *silent*.

**Events.** The unmasked hits are put in order of *arrival*, which is a hit's time less its
channel's delay. A hit opens an event if the hits in the `window` that starts with it are on
`coincidence` different channels, and have `least_light` together. Otherwise the next hit is tried.
An event also takes the hits that arrive in the `event_tail` samples after its window, though their
light doesn't help to open it.

## Calibrating a run
Cables differ in length, and sensors differ in how large a pulse one photon gives. A calibration
corrects for both. It has an entry for each channel, and holds for the whole run. One with more or
fewer entries is refused with `:mismatched_calibration`. Without one, every delay is 0 and every
gain is 100.
- `delay` is how late the channel's pulses reach the digitizer, from 0 to 65,535 samples.
- `gain` is the height of one photon's hit, from 1 to 65,535 counts. That's the shaped height, so
  measure it with the run's own `shaping_shift`.

```stet
import lab/pulses { Calibration, Detector, Settings }

fn main() {
  calibration = [Calibration { delay: 0, gain: 70 }, Calibration { delay: 30, gain: 35 }]

  // An event needs both channels, and two and a half photons.
  var detector = Detector([20, 20], Settings { coincidence: 2, least_light: 250 }, calibration)

  // There's one flash, which takes 30 samples longer to come down channel 1's cable.
  var block = List.filled(2 * 4000, u16(1000))
  for frame in 3000..3008 {
    block[2 * frame] = 1100
    block[2 * (frame + 30) + 1] = 1100
  }

  for found in [detector.push(block), detector.finish()] {
    for hit in found.hits {
      Console.print("hit at {hit.time}, arrival {hit.arrival()}, light {hit.light()}")
    }

    for event in found.events {
      Console.print("event of light {event.light()}, uncertain: {event.is_light_uncertain()}")
    }
  }
}
```

It prints:

```text
hit at 3002, arrival 3002, light 100
hit at 3032, arrival 3002, light 200
event of light 300, uncertain: false
```

| Call | What it gives |
|-|-|
| `hit.arrival()` | This is the hit's time less its channel's delay. It may be negative. |
| `hit.light()` | This is in hundredths of a photon: 100 times the hit's height over its channel's gain. It's rounded to the nearest, with halves going up. |
| `event.light()` | This is the sum of its hits' light, including those in its tail. |
| `event.is_light_uncertain()` | This says whether one of its hits has an overlap or was cut short. |

An event's hits are in order of arrival and then of channel, and its `time` is the first one's
arrival. It's returned once the periods are judged up to its time plus `window`, `event_tail` and
the run's largest delay, so it may come in a later call than its hits. Only events go by arrival. A
hit's `time`, the order of the returned hits, the periods, the masks and the reports all go by the
digitizer's time.

## Unmasking a channel by hand
If the crew knows that a masked channel is fine, `detector.unmask(channel)` brings it back without
waiting for a calm period.
- The call applies to all of the period in which the next sample falls, even a run's last, short
  one, and to no earlier period.
- It returns nothing. The log's entry is an ordinary unmasking, which comes with that period's hits,
  and the channel's report changes then.
- **A channel that passes either limit in that period stays masked,** so that a fresh burst can't
  form events. Nothing is logged then, so look for the entry, and call again in a later period.
- The call also does nothing if the channel wasn't masked in the period before, or if the run ends
  before the period has a sample. It's never kept for later, and two in a period are the same as
  one.
- It's refused with `:finished` once the run is over, or else with `:no_such_channel` if there's no
  such channel.

## Limits
- **A large pulse triggers a few samples before a small one.** Arrival doesn't correct that, so
  allow for it in `window`. With a slow shaper it can be 50 samples or more, so one flash can be two
  events, and light isn't in proportion either.
- **Light reads low where the digitizer clipped.** There's no warning, and it doesn't make an
  event's light uncertain. Nor does the end of a run, for light that was still in a cable.
- **A pulse on a larger one's tail can leave no trace,** if the shaped signal doesn't rise by a
  threshold. There's then no overlap, and the light isn't uncertain.
- **A baseline that's half a threshold behind makes a small flash costly.** On a rising drift, or
  just after a shallow dip, its hit doesn't end until it's cut short. That's 3,072 dead samples by
  default, which can hide the next flash.
- **Some dips can still end in a hit.** A dip, such as pickup or an undershoot, is ignored for up to
  `longest_hit` low samples. One that outlasts that allowance, comes during settling, or sinks too
  slowly to be low takes the baseline down with it, and its end can then look like a pulse. The
  allowance comes back a sample at a time, so dips that are close together share it. A noisy dip of
  about one threshold can end in a hit too. With a slow shaper or a quick baseline, so can one
  that's less than 16 thresholds deep, or takes a while to get there, since the baseline follows it
  until it's low.
- **Noise that reaches 16 thresholds below the baseline costs live time,** even if a slow shaper
  smooths it away. Each such sample is low, so it's dead and uses the allowance.
- **A slow baseline needs a longer `settling`.** The default is eight times 2^`baseline_shift`. With
  much less, a first sample that reads low can give a false hit as settling ends. Even the default
  is too short for one that's some 3,000 thresholds low.
- **A very slow oscillation isn't caught.** A channel is masked if it has a hit cut short more often
  than once in 16 times `longest_hit + settling`, which is over 20 in a period by default. So a
  sawtooth with a cycle of 47,000 is masked, but a still slower one, of 50,000, is called healthy
  and makes events.
- **Frequent long flashes need a larger `longest_hit`.** Real light that's cut short counts toward
  the same limit, so by default a 21st such flash in a period masks its channels for all of it.
- **A short period can miss a channel that oscillates.** It takes two hits that are cut short in one
  period to mask it, so keep `review_period` well over twice the slowest cycle that you need to
  catch. For a channel that triggers almost as soon as it's armed, three times
  `longest_hit + settling` will do, which is 9,216 by default. Each period is judged alone, so a
  channel that goes wrong late in one can still help form events until the next. A run's last, short
  period has the limits of a whole one, so it misses a channel that hasn't had time to pass them,
  even one that was masked until the crew unmasked it.
- **A slow shaper may be late to count its channel as dead.** After a large pulse, a channel can be
  reported as live for a while as it goes deaf. A pulse of three thresholds has been missed for 4
  live samples at a `shaping_shift` of 4, for 30 at 5, and for over 100 at 6. With a quick baseline,
  any shaper can be a few samples late on a channel that has a high floor and barely enough room.
- **A sensor that goes quiet and comes back leaves no record.** Silence isn't logged, so ask for
  `misbehaving()` during the run.
- **Settings that can't work aren't refused,** such as a `recovery` that's as long as `longest_hit`,
  or a `lowest_sample` that's above `highest_sample`.

## What's proved
The compiler proves the following for any samples, thresholds, settings, calibration and calls of
`unmask`, wherever the stream is cut into blocks. The *plain version* is model.stet, which takes one
channel through one sample at a time, in exact numbers and with no shortcuts.

**Hits**
- Each channel's hits are exactly the plain version's, in time, height, length, overlap and being
  cut short. None is lost, repeated or made up, and they come in order. So no shortcut, overflow or
  sharing of work among the cores changes an answer.
- `push` returns a period's hits as soon as the period is over and every hit that began by then has
  ended. `finish` returns the rest.
- A pulse that only falls is at most one hit, under noise that spans less than a threshold. That
  holds from any sample at which both of the shaper's stages are at half a threshold or more, and
  the channel isn't recovering. A hit's first sample is such a one, unless it comes as settling
  ends.
- A hit that triggers on the first sample after any settling has an overlap. That any other flash
  near then reads true is only tested.
- No sample of a hit moves the baseline, except that a hit that's cut short leaves its last sample
  as the new one.
- The allowance is full when settling ends, and no low sample that it covers moves the baseline.
  The first samples of a pulse or a dip do move it, until one triggers or is low.
- One deep dip in a flat signal makes no hit, if it comes after settling and lasts at most
  `longest_hit` samples. All of it has to be at least 16 thresholds deep, whatever the shaper. Four
  will do with a `shaping_shift` of 1, and one with 0. Nothing is proved of other dips. Some are
  tested, and some do make a hit (see Limits).
- If an armed channel's signal steps down and stays level, with no pulse on its way, there's no hit
  and the baseline gets all the way there. After `longest_hit` samples, it follows at least half as
  fast as if it were never held. A step with noise or pulses on it is only tested.

**Listening time**
- A channel's live and dead samples are the ones that the plain version counts, each for itself.
  Neither is negative, and they add up to the total.
- A live channel triggers at once on a large enough jump: 2 thresholds with no shaper, 32 with the
  default one, and four times as much for each step up in `shaping_shift`. That may be more than the
  digitizer can give. That it hears smaller pulses is only tested, and a slow shaper can miss them
  (see Limits).
- A live channel has room for two thresholds on top of its baseline, in the range that the settings
  give for the digitizer. Its floor takes up less than one of them.

**Masks**
- The log has a channel masked for the whole of each period in which it passes either limit, on its
  hits or on those that are cut short. It stays masked until a whole period is at or under half of
  both, or the crew unmasks it in a period that passes neither. It's masked at no other time.
- Each entry of the log is a real change, gives both of its period's counts, and comes in order. A
  hit is marked as masked just if the log has its channel masked at its time.
- A report's hits and masked samples agree with the hits and the log that have been returned. A
  channel is noisy just while it's masked, and otherwise silent just if it had no hit in the last
  `silent_after` samples that were judged. `misbehaving` lists just those.

**Unmasking by hand**
- The call itself returns no findings and changes no report. Once its period has been judged, the
  channel is unmasked for all of that period, unless it passed a limit there.
- Two finished runs that differ only in their calls have the same live and dead samples, and their
  hits have the same times, heights and lengths. A channel's mask is the same in both up to the
  first period in which just one of them has a call for that channel.
- It makes no difference to a finished run's log or reports when in a period a call comes, or how
  often. Nor does a call for a period that gets no sample.

**Events**
- No event has a hit from a channel that the log has masked at that time, or from a period in which
  that channel passed either limit.
- A channel helps form no event in a period if it has two or more hits cut short there, and they add
  up to over a sixteenth of `review_period`, at `longest_hit + settling` samples each. That an
  oscillating channel has so many is only tested, and it may not (see Limits).
- Those of an event's own hits that arrive within the `window` from its first are on at least
  `coincidence` different channels, and have at least `least_light`. It has every unmasked hit that
  arrives from then to the end of its tail, and no other, in order of arrival and then of channel.
- Wherever unmasked hits arrive within a window on enough channels and with enough light, an event
  overlaps that window. Every hit that could open an event is in one.
- An event is returned just when the periods are judged up to the end of its tail plus the largest
  delay, or else when the run ends.
- Events come in order, and no hit is in two.
- An event's light is the sum of its hits'. So it leaves out what a masked or dead channel missed,
  and what was still in a cable when the run ended. When it's called uncertain is only tested.

**Calibration**
- Every hit's arrival and light go by its own channel's delay and gain, and light is rounded as
  above.
- Two finished runs that differ only in their calibrations have the same mask log and reports, and
  their hits have the same times, heights, lengths and marks. That they also agree call by call is
  only tested.

**Refusals**
- A detector is refused just if it has no channels, or else if its calibration hasn't one entry for
  each, and the problem says which. A `push` or a `finish` is refused just when the run is over or
  the block has part of a frame, and then it changes nothing.
- An `unmask` is refused just if the run is over, or else if there's no such channel. The problem
  says which, and it changes nothing.

## Where the proofs stop
- The proofs are about calls that return. Indexes and sums that aren't proved safe are checked at
  run time, and that those checks never fail is only tested. The tests try 1 to 260 channels, and
  most settings at both ends of their ranges.
- They take the compiler on trust, with its vector code and its parallel loops.
  test/block_sizes.stet checks in a real build that long blocks on several cores give the same
  answers as short ones, and test/full_size.stet runs 1.25 billion samples at the default settings.
  test/long_cables.stet runs 500 channels with delays of up to 65 periods, and
  test/many_calls.stet makes a million calls of `unmask` whose periods all wait to be judged.
- They say nothing about time or memory. That a quiet signal gets its shortcut is only tested.
- They show that the code follows model.stet, and not that its filter and trigger suit a detector.

## What's only tested
The tests in tests/ use just the public calls, and no plain version. They check that:
- Each flash that's planted among noise and faults gives one event, of just the healthy channels
  that saw it, and the faulty channels are named.
- Each flash through cables of up to two and a half periods gives one event, whose light is what was
  sent, to within a tenth of a photon for each hit.
- Oscillating channels are masked and make no event, in periods of three to nine times
  `longest_hit + settling`. So are slow ones, with a cycle of 4 to 12 times that, in long periods.
- Heights are in proportion to their pulses. With the default filters, a small pulse reads the same,
  to within a count, after a hit of any height that isn't cut short.
- Noise that spans less than a threshold makes no hit, and costs no live time where there's room. A
  flash with a long tail is just one hit under such noise, with a `shaping_shift` of up to 3.
- A flash near the end of settling has its true light or is called uncertain, if it's found at all.
  That's tried with square pulses and no noise, and a `shaping_shift` of up to 3.
- Dips of up to `longest_hit` samples make no hit, and hide no flash just before or after them, if
  they start three thresholds deep and stay so, or climb back steadily. That's tried with a
  `shaping_shift` of up to 2 and a `baseline_shift` of 8 or more. A dip of 16 thresholds counts as
  dead, with any filters.
- After a noisy step down of any size, a channel is live again and reads true.
- After a large pulse at any time, one that's shaped to just over twice the threshold is heard
  wherever the channel is reported as live. That's tried with a `shaping_shift` of 0, 2 and 4.
- A channel that's taken to near the end of its range hears the largest pulse that its digitizer can
  give, wherever it's reported as live. That's tried with a `shaping_shift` of up to 2.
- A channel reads the same beside any neighbors, and at either polarity or any offset of its range.
- Two ways of cutting a stream give the very same events. The proofs give the rules above for each
  way, but only compare the two in their hits, their logs and their reports.

The tests can't run model.stet, so plain.tests has a second plain version, with examples that were
worked out by hand. In pulses.tests, generated runs have to match it exactly in their hits, live and
dead samples, mask log, conditions and events. They're cut into blocks of any size, and may have a
calibration and calls of `unmask`. Those runs are all that ties the two plain versions together.

## Speed
A `push` of 16,000 samples or more is shared among the cores, and `STET_CORES` limits how many it
uses. Blocks of a few thousand frames are quickest. The best shortcut is for samples that stay
within a threshold of their baselines. It takes a `shaping_shift` of at most 4, blocks of at least
240 frames at the default one, and baselines that are 32 thresholds or more from where the digitizer
clips.

bench/main.stet is built like the demo. Its main load is 20 million frames of 500 channels, with
dark pulses, flashes and a few faults, which takes about a second and 4 MB besides the samples. The
table gives billions of samples a second, as the median of at least seven runs on a shared Xeon,
where runs can differ by a quarter. For the other columns, run it with `STET_CORES=1`, or build it
with `--no-avx512`.

| Load | 4 cores, AVX-512 | 1 core, AVX-512 | 4 cores, AVX2 |
|-|-:|-:|-:|
| The main one, in blocks of 4,096 frames (`usual`) | 10 | 3.2 | 7.8 |
| With noise that passes the threshold until it's shaped (`hissing`) | 7.5 | 2.5 | 5.4 |
| In blocks of 16 frames (`short_blocks`) | 3.8 | 3.8 | 2.2 |
| With a pulse in every 100 samples (`busy`) | 1.2 | 0.7 | 0.8 |

The main load is about as fast with a calibration, even with delays of up to 65,535. A calibrated
run also holds the unmasked hits that came within its largest delay.

## Finding your way in the code
The public calls are in pulses.stet. A block is shared among the cores in strips of 128 channels
(triggers.stet and strips.stet), and those in groups of 16, with a channel in each SIMD lane.
groups.stet explains the three ways that a group can take its samples, and lanes.stet is the
trigger. Hits wait in backlog.stet until health.stet has judged their period. Then lineup.stet puts
them in order of arrival, and events.stet groups them.

The claims about a whole run are in rules.stet, those about one channel are in channel_rules.stet,
and their lemmas are in proofs/. `stet prove` proves them, and `stet test --scripts` runs the tests.
NOTES.md has the rules that a change has to keep, and some finer points of behavior.
