// A channel that couldn't hear a pulse mustn't be reported as live.
import pulses { Detector, Hit, Polarity, Settings, Threshold }
import random
import ./helpers/playing { play, play_whole }
import ./helpers/runs { Run, any_polarity }
import ./helpers/signals { any_pulse, digitize, faint_hit, flat_with, pulses_at }

// The live samples that a run's first channel has, if the run ends after this many frames.
fn live_before(run: Run, end: Size) -> Int { play(run, [run.block(0, end)]).reports[0].live }

// The large pulse comes during settling, or just as that ends, or is cut short and goes on. Each
// time the baseline follows what isn't in a hit, and is still far too high when settling is over.
test "a channel that a large pulse has left deaf isn't reported as live" {
  (start, length, missed) = each((1950, 8, 2150), (2040, 8, 2240), (3000, 2000, 6100))
  var stream = pulses_at([missed, 11_000], 12_000)
  stream[start..][..length].fill(41_000)

  run = Run.of([stream])
  expect play_whole(run).hits.filter(hit => hit.time >= missed) == [faint_hit(11_002)]
  expect live_before(run, missed + 8) == live_before(run, missed)
}

// The pulse is cut short, and the channel settles on it. There's then no room for another on top.
test "a channel isn't live while a pulse holds its digitizer at or near the end of its range" {
  (settings, top) = (Settings { polarity: each(Polarity.all) }, each(65_535, 65_520))
  var signal = pulses_at([13_500], 14_000).map(sample => Int(sample))
  signal[3000..10_000].fill(top)
  signal[8000..8100].fill(65_535)
  run = Run.of([digitize(signal, settings)], settings)

  expect play_whole(run).hits.map(hit => hit.time) == [3000, 13_502]
  expect live_before(run, 10_000) == 3000 - settings.settling
}

// Plays a large pulse, which may come during settling or be long enough to be cut short. At every
// eighth sample, a copy of the detector is given a probe, whose shaped height is just over two
// thresholds.
test "wherever a channel is reported as live, it would have heard a pulse" (seed: u64) {
  var rng = random.new(seed)
  (shaping_shift, probe) = [(0, 42), (2, 60), (4, 400)][rng.below(3)]
  settings = Settings {
    polarity: any_polarity(edit rng),
    shaping_shift,
    longest_hit: i32(rng.between(1, 200)),
    settling: i32(rng.between(1, 200)),
  }

  pulse = any_pulse(edit rng, [8, 500][rng.below(2)])
  signal = List.filled(rng.below(250), 1000) + pulse + List.filled(2500, 1000)
  var detector = Detector([20], settings), is_live = false
  for chunk in signal.chunks(8) {
    var probed = copy detector
    (time, live) = (detector.samples(), detector.channels()[0].live)
    _ = detector.push(digitize(chunk, settings))
    is_live = detector.channels()[0].live - live == chunk.size

    // The digitizer may have no room for a probe on top of the pulse.
    if is_live and chunk.size == 8 and chunk.all(level => level + probe <= 65_535) {
      _ = probed.push(digitize(chunk.map(level => level + probe), settings))
      expect probed.finish().hits.any(hit => hit.time >= time)
    }
  }

  // It isn't enough to call the channel dead for good.
  expect is_live
}

// A channel rests anywhere, and then light takes it to near the end of its range or past it, at
// once or too slowly to trigger. At every eighth sample, a copy of the detector is given the
// largest pulse that the digitizer can show.
test "wherever a channel is reported as live, its digitizer has room for a pulse" (seed: u64) {
  var rng = random.new(seed)
  settings = Settings {
    polarity: any_polarity(edit rng),
    lowest_sample: if rng.chance(0.5) { 0 } else { 1000 },
    highest_sample: if rng.chance(0.5) { 65_535 } else { 16_383 },
    baseline_shift: rng.between(6, 8),
    shaping_shift: rng.below(3),
    longest_hit: i32(rng.between(1, 200)),
    settling: i32(rng.between(1, 200)),
  }

  (top, threshold) = (Int(settings.highest_sample - settings.lowest_sample), rng.between(1, 200))
  rest = top - [rng.below(4 * threshold), rng.below(top)][rng.below(2)]
  (start, rise) = (rng.below(250), [1, rng.between(1, 1000)][rng.below(2)])
  height = top - rest + rng.between(-3 * threshold, threshold)
  signal = List.filled_by(1600, time => rest + height * (time - start).clamp(0, rise) / rise)

  var detector = Detector([Threshold(threshold)], settings)
  for chunk in signal.chunks(8) {
    var probed = copy detector
    (time, live) = (detector.samples(), detector.channels()[0].live)
    _ = detector.push(digitize(chunk, settings))
    if detector.channels()[0].live - live == chunk.size {
      _ = probed.push(digitize(List.filled(32, top), settings))
      expect probed.finish().hits.any(hit => hit.time >= time)
    }
  }
}

test "a channel with no room is never live, but can still have hits and be healthy" {
  found = play_whole(Run.four_of(flat_with([(39, 3000)]), Settings { highest_sample: 1039 }))
  expect found.has_on_each([Hit { time: 3005, channel: 0, height: 27, length: 27 }])
  expect found.events.size == 1
  expect found.reports.all(report => report.live == 0 and report.condition == :healthy)
}

test "a channel that's held at an end of its range is live only if pulses move away from that" {
  (level, live) = each((0, 5952), (65_535, 0))
  found = play_whole(Run.four_of(flat_with([], level: u16(level))))
  expect found.reports.all(report => report.live == live)
}
