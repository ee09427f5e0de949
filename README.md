# pulses
A Stet package that runs a pulse filter and trigger on every channel of a detector, groups
simultaneous hits into events, and tells the crew which channels are noisy or silent.

Add it to a program with `stet add PATH/TO/THIS/FOLDER lab/pulses`. Then:

```stet
import lab/pulses { Detector, Settings }

fn main() {
  // Four channels, each with a threshold of 20 counts.
  var detector = Detector([20, 20, 20, 20], Settings { coincidence: 3 })

  // A block is any number of frames, and a frame is one u16 from each channel.
  quiet = List.filled(4 * 3000, u16(1000))
  flash: List<u16> = [1400, 1300, 1000, 1500]

  for block in [quiet, flash, flash, quiet] { print_findings(detector.push(block)) }
  print_findings(detector.finish())

  for report in detector.channels() {
    Console.print("channel {report.channel}: {report.live} live, {report.dead} dead")
  }
}

fn print_findings(found: pulses.Findings) {
  for entry in found.mask_log { Console.print("{entry}") }
  for event in found.events {
    Console.print("event at {event.time}, with heights {event.hits.map(hit => hit.height)}")
  }
}
```

demo/main.stet watches 300 made-up sensors through flashes and faults. To run it:

    stet build demo/main.stet -o tmp/demo && tmp/demo

## Calls
Times are in samples from the start of the run, and heights are in the digitizer's counts.

| Call | What it does |
|-|-|
| `Detector(thresholds, settings)` | Starts a run, with a channel for each threshold. settings.stet explains each setting and gives its default. |
| `push(block)` | Takes the next frames. Returns the `hits`, `events` and `mask_log` entries that have become final, and keeps no copy of them. |
| `finish()` | Ends the run, and returns the rest. |
| `channels()` | Each channel's live, dead and masked samples, its count of hits and its condition. |
| `misbehaving()` | The same, for just the channels that are noisy or silent. |

A hit has a time, a channel, a height and a length, and says if it had an overlap, was cut short or
was masked (hits.stet). Findings come out one `review_period` at a time, a million samples by
default, so most pushes return nothing. Shorten the period, and `most_hits` with it, to get them
sooner.

## How it works
1. **Filter.** Each channel tracks its baseline between pulses, subtracts it, and shapes what's left
   with two recursive low-pass stages. All of it is in integers.
2. **Trigger.** An *armed* channel is *triggered* when the shaped signal reaches its threshold. It's
   *recovering* once that falls below half the threshold, and armed again `recovery` samples later.
   A second pulse in that time is part of the same hit, which gets an overlap warning.
   A channel is *live* while it's armed and its shaped signal is within a threshold of the baseline.
   Further below than that it would miss pulses, so it counts as dead.
3. **Review.** A channel with more than `most_hits` hits in a period is masked for that whole
   period, and until it calms down. One with no hit for `silent_after` samples is silent.
4. **Events.** Unmasked hits on `coincidence` different channels within a `window` make an event,
   which also takes the hits of the next `event_tail` samples.

Steps 1 and 2 run 32 channels at a time, one in each SIMD lane (lanes.stet). bench/main.stet, which
is built like the demo, times 500 channels on one core. On a shared Xeon it gave roughly:

| Pulses on each channel | Billion samples a second, AVX-512 | AVX2 |
|-|-:|-:|
| None | 3.5 | 2.4 |
| One in 50,000 samples | 3.3 | 2.3 |
| One in 5,000 | 1.9 | 1.1 |
| One in 100 | 0.6 | 0.3 |

## What's proved
- The trigger's step leaves a channel's baseline alone for each sample of a hit, including the one
  that triggers it. That the code around the step does too, unless the hit is cut short, is only
  tested.
- A review masks every channel that has too many hits among those that it's given, adds no other
  mask, and marks each of those hits exactly if its channel is masked.
- No hit that's marked as masked is in an event, or among the hits that events are built from.
- A review logs every change of mask, and nothing else. If a `push` or a `finish` leaves a channel's
  mask changed, the log that it returns says so.
- Each channel's reported live and dead samples add up to the total. That's because live is worked
  out as the total less the dead. That each is the right number is only tested.
- A `push` or a `finish` is refused just when the run is over or the block has part of a frame, and
  then it changes nothing.

## What's only tested
plain.tests has a plain version, which takes a whole run one channel and one sample at a time.
Generated runs, cut into blocks of any size, have to match it exactly in their hits, live and dead
samples, mask log, conditions and events. That's the main check on:
- the SIMD filter and trigger, including pulses that straddle blocks, and that no lane wraps
- handing each hit to the right review, and on to the event builder
- when a channel is unmasked or called silent
- which hits make up an event, and that no hit is in two

Two generated tests don't use the plain version. In one, a small pulse has to read the same, to
within a count, after a hit of any height that isn't cut short, with the default filters. In the
other, a large pulse comes at any time, and a pulse of just over twice the threshold has to be heard
wherever the channel is reported as live.

test/full_size.stet runs 1.25 billion samples at the default settings. Indexes and sums that aren't
proved safe are checked at run time, apart from the lanes' arithmetic.
