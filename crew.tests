// What the crew needs, through the public calls alone. Nothing here uses a plain version, so a
// mistake that one shares with the code would still show.
import random
import ./pulses { ChannelReport, Detector, Hit, MaskChange, Settings }
import ./tests/helpers/playing { play, play_whole }
import ./tests/helpers/runs { Run, watch }
import ./tests/helpers/signals { add_pulse, quiet_stream }

// Every 250 samples, light reaches some of the channels. One more chatters all the time, and has a
// pulse with each flash. Another is unplugged.
test "each flash is one event of just the healthy channels that saw it" (seed: u64) {
  var rng = random.new(seed)
  var channels = List.filled_by(rng.between(8, 36), channel => channel)
  var streams = channels.map(_ => quiet_stream(edit rng, 3000))
  rng.shuffle(edit channels)
  (chattering, unplugged) = (channels[0], channels[1])
  for time in 125..2990 by 125 { add_pulse(edit streams[chattering], 200, time) }

  var healthy = copy channels[2..], flashes = List<(Int, List<Int>)>(), lit_ever = Set<Int>()
  for time in 250..3000 by 250 {
    rng.shuffle(edit healthy)
    lit = healthy[..rng.between(0, healthy.size)].sorted()
    for channel in lit {
      start = time + rng.below(3)
      add_pulse(edit streams[channel], rng.between(100, 60_000), start)
    }

    lit_ever.extend(lit)
    if lit.size >= watch.coincidence { flashes.push((time, lit)) }
  }

  run = Run.of(streams, watch)
  outcome = play(run, run.any_blocks(edit rng))
  expect outcome.events.size == flashes.size
  for index, (time, lit) in flashes {
    expect time <= outcome.events[index].time <= time + 4
    expect outcome.events[index].hits.map(hit => Int(hit.channel)).sorted() == lit
  }

  expect outcome.mask_log.map(entry => (entry.time, entry.channel)) == [(0, chattering)]
  expect outcome.reports[unplugged].condition == :silent
  for report in outcome.reports {
    expect (report.condition == :noisy) == (report.channel == chattering)
    expect (report.condition == :healthy) == lit_ever.has(report.channel)
  }
}

test "a mask that comes and goes within one block is logged both times" {
  var streams = List.filled(4, List.filled(5000, u16(1000)))
  for time in 1100..1900 by 100 { add_pulse(edit streams[2], 200, time) }
  for edit stream in streams {
    for time in [1050, 2050] { add_pulse(edit stream, 200, time) }
  }

  var detector = Detector([20, 20, 20, 20], watch)
  found = detector.push(Run.of(streams, watch).block(0, 5000))
  expect found.mask_log == [
    MaskChange { time: 1000, channel: 2, is_masked: true, hits: 9, cut_short: 0 },
    MaskChange { time: 2000, channel: 2, is_masked: false, hits: 1, cut_short: 0 },
  ]

  expect found.events.map(event => event.time) == [2051]
  expect detector.misbehaving().is_empty() and detector.channels()[2].masked == 1000
}

test "where the stream is cut changes nothing that's returned" (seed: u64) {
  var rng = random.new(seed)
  run = if rng.chance(0.5) { runs.any_run(edit rng) } else { runs.calibrated_run(edit rng) }
  expect play(run, run.any_blocks(edit rng)) == play_whole(run)
}

test "a channel reads the same by itself as beside any others" (seed: u64) {
  var rng = random.new(seed)
  run = if rng.chance(0.5) { runs.any_run(edit rng) } else { runs.calm_run(edit rng) }
  channel = rng.below(run.streams.size)
  together = play_whole(run)
  alone = play_whole(Run {
    ..run,
    thresholds: [run.thresholds[channel]],
    streams: [run.streams[channel]],
  })

  expect together.hits.filter(hit => hit.channel == channel)
    == alone.hits.map(hit => Hit { ..hit, channel })
  expect together.reports[channel] == ChannelReport { ..alone.reports[0], channel }
}

test "neither a digitizer's offset nor its polarity changes what's found" (seed: u64) {
  var rng = random.new(seed)
  drawn = runs.any_run(edit rng)
  (lowest, highest) = (drawn.settings.lowest_sample / 2, drawn.settings.highest_sample / 2)
  run = Run {
    ..drawn,
    settings: Settings { ..drawn.settings, lowest_sample: lowest, highest_sample: highest },
    streams: drawn.streams.map(stream => stream.map(sample => sample / 2)),
  }

  top = u16(rng.between(32_767, 65_535))
  mirrored = Run {
    ..run,
    settings: Settings {
      ..run.settings,
      polarity: if run.settings.polarity == :positive { :negative } else { :positive },
      lowest_sample: top - highest,
      highest_sample: top - lowest,
    },
    streams: run.streams.map(stream => stream.map(sample => top - sample)),
  }

  expect play_whole(mirrored) == play_whole(run)
}

// The claims say nothing about a call that panics, so the last two look for one.

// How far the spare lanes read past a block's end depends on both of its sides.
test "any number of channels hears a pulse in a block's last frame" {
  channels = each(1..=260)
  settings = Settings { shaping_shift: 0, settling: 1, coincidence: channels }
  for frames in [2, 17, 33] {
    streams = List.filled(channels, List.filled(frames - 1, u16(1000)) + [1100])
    outcome = play_whole(Run.of(streams, settings))
    expect outcome.events.map(event => (event.time, event.hits.size)) == [(frames - 1, channels)]
  }
}

test "the settings can be at either end of their ranges" {
  (longest, widest) = (i32.max_value(), 1 << 56)
  settings = Settings {
    baseline_shift: 12,
    shaping_shift: 0,
    recovery: each(1, longest),
    longest_hit: each(1, longest),
    settling: 1,
    review_period: each(1, widest),
    most_hits: each(0, widest),
    silent_after: each(1, widest),
    coincidence: each(1, widest),
    least_light: each(0, widest),
    window: each(1, widest),
    event_tail: each(0, widest),
  }

  stream = List.filled_by(40, time => if time == 20 { u16(65_535) } else { 0 })
  run = Run { thresholds: [65_535], settings, streams: [stream] }
  outcome = play(run, run.cut_at([21]))
  expect outcome.hits.map(hit => (hit.time, hit.height)) == [(20, 65_535)]
  expect outcome.events.size
    == Int(settings.most_hits > 0 and settings.coincidence == 1 and settings.least_light == 0)
}
