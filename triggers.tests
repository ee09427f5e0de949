import random
import ./plain
import ./runs { Run }

fn expect_plain_answers(run: Run, blocks: [List<u16>]) {
  var triggers = Triggers(run.thresholds, run.settings), hits = List<Hit>()
  for block in blocks { triggers.scan(block, edit hits) }
  hits.append(triggers.open_hits())

  expect triggers.time == run.frames()
  expect hits.all(hit => hit.channel < run.streams.size)
  for channel, stream in run.streams {
    expected = plain.trace_channel(stream, channel, run.thresholds[channel], run.settings)
    expect hits.filter(hit => hit.channel == channel) == expected.hits
    expect triggers.dead(channel) == expected.dead
  }
}

test "hits and dead time match the plain version, however the stream is cut" (seed: u64) {
  var rng = random.new(seed)
  run = runs.any_run(edit rng)
  expect_plain_answers(run, run.any_blocks(edit rng))
}

test "overlapping pulses can straddle two blocks at any sample" {
  pulses: List<u16> = [190, 260, 220, 150, 120, 110, 200, 240, 170, 130, 110]
  stream = List.filled(28, u16(100)) + pulses + List.filled(21, u16(100))
  settings = Settings { shaping_shift: 1, recovery: 4, settling: 4 }
  run = Run {
    thresholds: List.filled(33, Threshold(20)),
    settings,
    streams: List.filled(33, stream),
  }

  expect plain.trace_channel(stream, 0, 20, settings).hits.map(hit => hit.has_overlap) == [true]

  cut = each(0..=60)
  expect_plain_answers(run, [run.block(0, cut), run.block(cut, 60)])
}

test "swings over the digitizer's whole range don't wrap a lane" {
  settings = Settings {
    polarity: each(:positive, :negative),
    baseline_shift: each(0, 1, 12),
    shaping_shift: each(0, 1, 12),
    recovery: 3,
    longest_hit: 30,
    settling: 1,
  }

  streams = List.filled_by(8, channel => {
    List.filled_by(100, time => if time / (channel + 1) % 2 == 0 { u16(0) } else { u16(65_535) })
  })

  thresholds = List.filled(8, Threshold(each(1, 40_000, 65_535)))
  run = Run { thresholds, settings, streams }
  expect_plain_answers(run, [run.block(0, 100)])
}
