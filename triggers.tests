import random
import ./demo/tank { Tank }
import ./plain
import ./tests/helpers/runs { Run }
import ./settings { Polarity }

fn expect_plain_answers(run: Run, blocks: [List<u16>]) {
  var triggers = Triggers(run.thresholds, run.settings), found = Backlog(run.streams.size)
  for block in blocks { triggers.scan(block, edit found) }
  found.add(triggers.open_hits())
  hits = found.take_before(1 << 56)

  expect triggers.time == run.frames()
  expect hits.all(hit => hit.channel < run.streams.size)
  for channel, stream in run.streams {
    expected = plain.trace_channel(stream, channel, run.thresholds[channel], run.settings)
    expect hits.filter(hit => hit.channel == channel) == expected.hits
    expect triggers.dead(channel) == expected.dead
  }
}

test "hits and dead time match the plain version, however the stream is cut" (seed: u64) {
  var rng = random.new(seed)
  run = runs.any_run(edit rng)
  expect_plain_answers(run, run.any_blocks(edit rng))
}

test "calm runs in long blocks, which coast, match the plain version" (seed: u64) {
  var rng = random.new(seed)
  run = runs.calm_run(edit rng)
  cut = rng.below(run.frames())
  expect_plain_answers(run, run.cut_at([cut]))
}

test "a pulse or a dip that just reaches the threshold ends a coast, at any sample of a tile" {
  (at, top) = (each(112..128), u16(each(980, 1020)))
  stream = List.filled_by(250, time => if time == at { top } else { 1000 })
  settings = Settings { polarity: each(Polarity.all), shaping_shift: 0, settling: 1 }
  expect plain.trace_channel(stream, 0, 20, settings).dead > 1

  expect_plain_answers(Run.of([stream], settings), [stream])
}

// The baseline keeps up with the samples, so they climb as fast as any can without ending a coast.
// The shorter blocks are only filtered.
test "a baseline can run out of room, and get it back, at any sample of a tile" {
  settings = Settings {
    polarity: each(Polarity.all),
    lowest_sample: 100,
    highest_sample: 16_383,
    baseline_shift: 0,
    shaping_shift: 0,
    settling: 1,
  }

  (at, least_room, block_frames) = (each(112..128), each(39, 40), each(16, 256))
  stream = List.filled_by(256, time => {
    u16(runs.below_top(least_room + 19 * (time - at).abs(), settings))
  })

  expect plain.trace_channel(stream, 0, 20, settings).dead == if least_room < 40 { 2 } else { 1 }

  run = Run.of([stream, stream], settings)
  expect_plain_answers(run, run.blocks_of(block_frames))
}

// The first dip uses up the allowance, and the second ends in a hit just if it's longer than the
// rest between them. That's coasted through in the long block, and only filtered in the others.
test "a quiet stretch gives back just its own length of the allowance" {
  settings = Settings { baseline_shift: 0, shaping_shift: 0, longest_hit: 500, settling: 1 }
  (rest, extra, block_frames) = (each(40, 100, 400, 499), each(0, 1), each(7, 16, 2000))
  var stream = List.filled(1700, u16(1000))
  stream[10..][..500].fill(900)
  stream[510 + rest..][..rest + extra].fill(900)
  expect plain.trace_channel(stream, 0, 20, settings).hits.size == extra

  run = Run.of([stream], settings)
  expect_plain_answers(run, run.blocks_of(block_frames))
}

// The shaper is too slow to show any of these dips, and the baseline takes each sample that it
// follows whole. The allowance covers two, so the third takes the baseline down.
test "a sharp dip is low and uses the allowance, at any sample of a quiet tile" {
  settings = Settings { baseline_shift: 0, shaping_shift: 8, longest_hit: 2, settling: 1 }
  (at, depth, length) = (each(16..48), each(319, 320), each(1, 2, 4))
  var stream = List.filled(80, u16(1000))
  stream[at..][..length].fill(u16(1000 - depth))
  expect plain.trace_channel(stream, 0, 20, settings).dead
    == 1 + if depth == 320 { min(length, 3) } else { 0 }

  expect_plain_answers(Run.of([stream], settings), [stream])
}

// The hit leaves a floor of 9, which wears off as the baseline catches up. Until then a dip of 15
// from the baseline is low, and a pulse of 25 isn't a hit.
test "a floor is kept through tiles that are otherwise quiet" {
  settings = Settings { baseline_shift: 12, shaping_shift: 0, settling: 1 }
  (at, probe, block_frames) = (each(112..128), u16(each(985, 1025)), each(16, 400))
  var stream = List.filled(10, u16(1000)) + [1100] + List.filled(389, u16(1009))
  stream[at] = probe
  trace = plain.trace_channel(stream, 0, 20, settings)
  expect trace.hits.size == 1 and trace.dead == 19 + Int(probe < 1000)

  run = Run.of([stream], settings)
  expect_plain_answers(run, run.blocks_of(block_frames))
}

test "settling can end at any sample of a tile, and only a hit on the next has an overlap" {
  (settling, wait, block_frames) = (each(16..32), each(0, 1, 16, 100), each(16, 300))
  settings = Settings { shaping_shift: 0, settling: i32(settling) }
  stream = List.filled_by(300, time => u16(if time == settling + wait { 1100 } else { 1000 }))
  expect plain.trace_channel(stream, 0, 20, settings).hits.map(hit => hit.has_overlap)
    == [wait == 0]

  run = Run.of([stream], settings)
  expect_plain_answers(run, run.blocks_of(block_frames))
}

test "overlapping pulses can straddle two blocks at any sample" {
  pulses: List<u16> = [190, 260, 220, 150, 120, 110, 200, 240, 170, 130, 110]
  stream = List.filled(28, u16(100)) + pulses + List.filled(21, u16(100))
  settings = Settings { shaping_shift: 1, recovery: 4, settling: 4 }
  run = Run.of(List.filled(33, stream), settings)
  expect plain.trace_channel(stream, 0, 20, settings).hits.map(hit => hit.has_overlap) == [true]

  cut = each(0..=60)
  expect_plain_answers(run, run.cut_at([cut]))
}

test "swings over the digitizer's whole range don't wrap a lane" {
  settings = Settings {
    polarity: each(:positive, :negative),
    baseline_shift: each(0, 1, 12),
    shaping_shift: each(0, 1, 12),
    recovery: 3,
    longest_hit: 30,
    settling: 1,
  }

  streams = List.filled_by(8, channel => {
    List.filled_by(100, time => if time / (channel + 1) % 2 == 0 { u16(0) } else { u16(65_535) })
  })

  thresholds = List.filled(8, Threshold(each(1, 40_000, 65_535)))
  run = Run { thresholds, settings, streams }
  expect_plain_answers(run, [run.block(0, 100)])
}

// Generated runs are short and busy. This one spends most of its time on the path for quiet tiles.
test "hundreds of mostly quiet channels match the plain version" {
  set_time_limit(120s)

  var sensors = Tank(300, 0.000_3)
  blocks = List.filled_by(20, index => {
    if index % 8 == 7 { sensors.flash(0.5) }
    sensors.read(499)
  })

  streams = List.filled_by(300, channel => {
    blocks.flat_map(block => List.filled_by(499, frame => block[frame * 300 + channel]))
  })

  thresholds = List.filled_by(300, channel => Threshold(10 + channel % 90))
  expect_plain_answers(Run { thresholds, settings: Settings {}, streams }, blocks)
}

test "a pulse that just reaches the threshold is seen at any sample of a quiet tile" {
  (at, polarity) = (each(16..48), each(Polarity.all))
  top: u16 = if polarity == :positive { 120 } else { 80 }
  stream = List.filled_by(60, time => if time == at { top } else { 100 })
  settings = Settings { polarity, shaping_shift: 0, settling: 1 }
  expect plain.trace_channel(stream, 0, 20, settings).hits.map(hit => hit.time) == [at]

  run = Run.of([stream], settings)
  expect_plain_answers(run, [stream])
}
