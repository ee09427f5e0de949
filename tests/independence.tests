// What has to make no difference: the blocks, a channel's neighbors, and its offset and polarity.
import pulses { ChannelReport, Hit, Settings }
import random
import ./helpers/playing { play, play_whole }
import ./helpers/runs { Run }

test "where the stream is cut changes nothing that's returned" (seed: u64) {
  var rng = random.new(seed)
  run = runs.any_kind_of_run(edit rng, has_calls: false)
  expect play(run, run.any_blocks(edit rng)) == play_whole(run)
}

test "a channel reads the same by itself as beside any others" (seed: u64) {
  var rng = random.new(seed)
  run = if rng.chance(0.5) { runs.any_run(edit rng) } else { runs.calm_run(edit rng) }
  channel = rng.below(run.streams.size)
  together = play_whole(run)
  alone = play_whole(Run {
    ..run,
    thresholds: [run.thresholds[channel]],
    streams: [run.streams[channel]],
  })

  expect together.hits.filter(hit => hit.channel == channel)
    == alone.hits.map(hit => Hit { ..hit, channel })
  expect together.reports[channel] == ChannelReport { ..alone.reports[0], channel }
}

test "neither a digitizer's offset nor its polarity changes what's found" (seed: u64) {
  var rng = random.new(seed)
  drawn = runs.any_run(edit rng)
  (lowest, highest) = (drawn.settings.lowest_sample / 2, drawn.settings.highest_sample / 2)
  run = Run {
    ..drawn,
    settings: Settings { ..drawn.settings, lowest_sample: lowest, highest_sample: highest },
    streams: drawn.streams.map(stream => stream.map(sample => sample / 2)),
  }

  top = u16(rng.between(32_767, 65_535))
  mirrored = Run {
    ..run,
    settings: Settings {
      ..run.settings,
      polarity: if run.settings.polarity == :positive { :negative } else { :positive },
      lowest_sample: top - highest,
      highest_sample: top - lowest,
    },
    streams: run.streams.map(stream => stream.map(sample => top - sample)),
  }

  expect play_whole(mirrored) == play_whole(run)
}
