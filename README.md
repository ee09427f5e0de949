# pulses
A Stet package that runs a pulse filter and trigger on every channel of a detector, groups
simultaneous hits into events, and tells the crew which channels are noisy or silent.

Add it to a program with `stet add PATH/TO/THIS/FOLDER lab/pulses`. Then:

```stet
import lab/pulses { Detector, Settings }

fn main() {
  // Four channels, each with a threshold of 20 counts.
  var detector = Detector([20, 20, 20, 20], Settings { coincidence: 3 })

  // A block is any number of frames, and a frame is one u16 from each channel.
  quiet = List.filled(4 * 3000, u16(1000))
  flash: List<u16> = [1400, 1300, 1000, 1500]

  for block in [quiet, flash, flash, quiet] { print_findings(detector.push(block)) }
  print_findings(detector.finish())

  for report in detector.channels() {
    Console.print("channel {report.channel}: {report.live} live, {report.dead} dead")
  }
}

fn print_findings(found: pulses.Findings) {
  for entry in found.mask_log { Console.print("{entry}") }
  for event in found.events {
    Console.print("event at {event.time}, with heights {event.hits.map(hit => hit.height)}")
  }
}
```

demo/main.stet watches 300 made-up sensors through flashes and faults. To run it:

    stet build demo/main.stet -o tmp/demo && tmp/demo

## Calls
Times are in samples from the start of the run, and heights are in the digitizer's counts.

| Call | What it does |
|-|-|
| `Detector(thresholds, settings)` | Starts a run, with a channel for each threshold. settings.stet explains each setting and gives its default. |
| `push(block)` | Takes the next frames. Returns the `hits`, `events` and `mask_log` entries that have become final, and keeps no copy of them. |
| `finish()` | Ends the run, and returns the rest. |
| `channels()` | Each channel's live, dead and masked samples, its count of hits and its condition. |
| `misbehaving()` | The same, for just the channels that are noisy or silent. |

A hit has a time, a channel, a height and a length, and says if it had an overlap, was cut short or
was masked (hits.stet). Findings come out one `review_period` at a time, a million samples by
default, so most pushes return nothing. Shorten the period, and `most_hits` with it, to get them
sooner.

## How it works
1. **Filter.** Each channel tracks its baseline between pulses, subtracts it, and shapes what's left
   with two recursive low-pass stages. All of it is in integers.
2. **Trigger.** An *armed* channel is *triggered* when the shaped signal reaches its threshold. It's
   *recovering* once that falls below half the threshold, and armed again `recovery` samples later.
   A second pulse in that time is part of the same hit, which gets an overlap warning.
   A channel is *live* while it's armed and its shaped signal is within a threshold of the baseline.
   Further below than that it would miss pulses, so it counts as dead.
3. **Review.** A channel with more than `most_hits` hits in a period is masked for that whole
   period, and until it calms down. One with no hit for `silent_after` samples is silent.
4. **Events.** Unmasked hits on `coincidence` different channels within a `window` make an event,
   which also takes the hits of the next `event_tail` samples.

Steps 1 and 2 run on groups of 16 channels, one in each SIMD lane. A group takes 16 frames at a
time, in the cheapest of three ways, which all give exactly the same answers:
- While every sample is within a threshold of its baseline, it follows just the baselines, and
  works out the shapers' values afterward (coasting.stet). That takes a `shaping_shift` of at most
  4, and blocks of at least 240 frames at the default one.
- While every lane stays live, it runs just the filters (filters.stet).
- Otherwise it runs the trigger too (lanes.stet).

A `push` of 16,000 samples or more is shared among the cores, in strips of 128 channels
(strips.stet). `STET_CORES` limits how many it uses. Blocks of a few thousand frames are quickest.

bench/main.stet is built like the demo. Its main load is 20 million frames of 500 channels, with
dark pulses, flashes and a few faults, which takes about a second and 4 MB besides the samples. On a
shared Xeon it gave roughly this many billion samples a second:

| Load | 4 cores, AVX-512 | 1 core, AVX-512 | 4 cores, AVX2 |
|-|-:|-:|-:|
| The main one, in blocks of 4,096 frames | 9 | 3 | 3.7 |
| With noise that passes the threshold until it's shaped | 7 | 2.3 | 3.3 |
| In blocks of 16 frames | 3 | 3 | 1.8 |
| With a pulse in every 100 samples | 1 | 0.7 | 0.7 |

## What's proved
- The trigger's step leaves a channel's baseline alone for each sample of a hit, including the one
  that triggers it. That the code around the step does too, unless the hit is cut short, is only
  tested.
- A review masks every channel that has too many hits among those that it's given, adds no other
  mask, and marks each of those hits exactly if its channel is masked.
- No hit that's marked as masked is in an event, or among the hits that events are built from.
- A review logs every change of mask, and nothing else. If a `push` or a `finish` leaves a channel's
  mask changed, the log that it returns says so.
- Each channel's reported live and dead samples add up to the total. That's because live is worked
  out as the total less the dead. That each is the right number is only tested.
- A `push` or a `finish` is refused just when the run is over or the block has part of a frame, and
  then it changes nothing.

## What's only tested
plain.tests has a plain version, which takes a whole run one channel and one sample at a time.
Generated runs, cut into blocks of any size, have to match it exactly in their hits, live and dead
samples, mask log, conditions and events. That's the main check on:
- the SIMD filter and trigger, including pulses that straddle blocks, and that no lane wraps
- putting the hits in order
- handing each hit to the right review, and on to the event builder
- when a channel is unmasked or called silent
- which hits make up an event, and that no hit is in two

Longer, calmer runs check coasting against the plain version's hits and dead samples, and
coasting.tests checks that a coast leaves every bit of the filters as stepping them would.

Two generated tests of the trigger don't use the plain version. In one, a small pulse has to read
the same, to within a count, after a hit of any height that isn't cut short, with the default
filters. In the other, a large pulse comes at any time, and a pulse of just over twice the threshold
has to be heard wherever the channel is reported as live.

test/full_size.stet runs 1.25 billion samples at the default settings, and test/block_sizes.stet
checks that long blocks on several cores give the same answers as short ones. Indexes and sums that
aren't proved safe are checked at run time, apart from the lanes' arithmetic.
