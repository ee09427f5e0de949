// A signal that goes below its baseline and comes back, as pickup or an undershoot does.
import pulses { Hit, Polarity, Settings, Threshold }
import random { Rng }
import ./helpers/playing { play, play_whole }
import ./helpers/runs { Run, any_polarity }
import ./helpers/signals { add_pulse, digitize, faint_hit, flat_with }

test "a dip on four channels is no event, and the flash after it is one, in either polarity" {
  (polarity, level, sign) = each((Polarity.positive, 1000, 1), (Polarity.negative, 60_000, -1))
  stream = flat_with([(sign * -1000, 3000), (sign * 100, 3200)], level: u16(level))
  run = Run.four_of(stream, Settings { polarity })
  found = play(run, run.cut_at([3000, 3004, 3020]))

  expect found.event_times() == [3202]
  expect found.has_on_each([faint_hit(3202)])
  expect found.events[0].hits == found.hits
  expect found.has_listened(live: 5890, dead: 2110)
}

test "the undershoot after a large pulse gives no second hit" {
  var stream = flat_with([(16_000, 3000)])
  for n in 0..1024 { stream[3008 + n] = u16(744 + n / 4) }

  found = play_whole(Run.of([stream]))
  expect found.hits == [Hit { time: 3000, channel: 0, height: 11_195, length: 45 }]
  expect found.has_listened(live: 4992, dead: 3008)
}

test "a dip that nearly uses up the allowance makes no hit" {
  var stream = flat_with([(100, 6500)])
  stream[3000..4000].fill(0)

  found = play_whole(Run.of([stream]))
  expect found.hits == [faint_hit(6502)] and found.has_listened(live: 4898, dead: 3102)
}

test "a dip that outlasts the allowance still ends in a hit" {
  var stream = flat_with([])
  stream[3000..4100].fill(0)
  expect play_whole(Run.of([stream])).hits
    == [Hit { time: 4109, channel: 0, height: 248, length: 1024, is_cut_short: true }]
}

test "a large pulse still triggers during a dip, but later, and it reads lower" {
  clear = play_whole(Run.four_of(flat_with([(400, 3200)])))
  expect clear.has_on_each([Hit { time: 3200, channel: 0, height: 280, length: 43 }])

  var stream = flat_with([])
  stream[3000..][..500].fill(900)
  add_pulse(edit stream, 400, 3200)
  dipped = play_whole(Run.four_of(stream))
  expect dipped.has_on_each([Hit { time: 3203, channel: 0, height: 180, length: 29 }])
  expect dipped.reports.all(report => report.live == 5445)
}

const slow_shaper = Settings { shaping_shift: 5 }

test "with a slow shaper, a sharp dip is no event, and the flash after it is one" {
  var stream = flat_with([(-5000, 3000)], level: 10_000)
  stream[5000..][..100].fill(10_100)
  found = play_whole(Run.four_of(stream, slow_shaper))

  expect found.event_times() == [5026]
  expect found.has_on_each([Hit { time: 5026, channel: 0, height: 76, length: 182 }])
  expect found.has_listened(live: 5580, dead: 2420)
}

test "one sample that's 16 thresholds down is dead, though a slow shaper doesn't show it" {
  (sample, dead) = each((680, 2049), (681, 2048))
  var stream = flat_with([])
  stream[3000] = u16(sample)
  found = play_whole(Run.four_of(stream, slow_shaper))

  expect found.hits.is_empty() and found.reports.all(report => report.dead == dead)
}

// A dip that's at least three thresholds deep at once. It's jagged, or climbs back steadily as an
// undershoot does.
fn any_dip(edit rng: Rng, length: Size, threshold: Int) -> List<Int> {
  depth = max(30_000 >> rng.below(10), 3 * threshold)
  if rng.chance(0.5) {
    return List.filled_by(length, _ => -rng.between(3 * threshold, depth))
  }

  List.filled_by(length, i => -depth * min(length - i + 32, length) / length)
}

// Each dip is no longer than `longest_hit`, and is followed by that long at rest. Some come
// straight after a flash, and some straight before one.
test "dips make no hit, and hide no flash" (seed: u64) {
  var rng = random.new(seed)
  settings = Settings {
    polarity: any_polarity(edit rng),
    baseline_shift: rng.between(8, 12),
    shaping_shift: rng.below(3),
    longest_hit: i32(rng.between(100, 500)),
    settling: i32(rng.between(1, 100)),
    coincidence: 2,
  }

  (threshold, longest) = (rng.between(1, 200), Int(settings.longest_hit))
  var signal = List.filled(settings.settling + rng.below(20), 0), flashes = List<Int>()
  for _ in 0..rng.between(1, 4) {
    if rng.chance(0.5) {
      flashes.push(signal.size)
      signal.grow_by(8, rng.between(5 * threshold, 30_000))
    }

    length = [longest, rng.between(1, longest)][rng.below(2)]
    signal.append(any_dip(edit rng, length, threshold) + List.filled(60, 0))
    if rng.chance(0.5) {
      flashes.push(signal.size)
      signal.grow_by(8, 5 * threshold)
    }

    signal.grow_by(longest + 60, 0)
  }

  stream = digitize(signal.map(level => 32_768 + level), settings)
  run = Run {
    thresholds: List.filled(2, Threshold(threshold)),
    settings,
    streams: [stream, stream],
  }

  outcome = play(run, run.any_blocks(edit rng))
  expect outcome.hits.size == 2 * flashes.size and outcome.events.size == flashes.size
  for index, time in flashes { expect time <= outcome.events[index].time <= time + 4 }
}

// The dip is jagged, and may be only just deep enough. The slowest shapers hardly show it.
test "a dip of 16 thresholds makes no hit and is dead, whatever the filters" (seed: u64) {
  var rng = random.new(seed)
  settings = Settings {
    polarity: any_polarity(edit rng),
    baseline_shift: rng.below(13),
    shaping_shift: rng.below(13),
    longest_hit: i32(rng.between(1, 500)),
    settling: i32(rng.between(1, 100)),
  }

  threshold = rng.between(1, 3500 >> rng.below(10))
  deepest = max(58_000 >> rng.below(10), 16 * threshold)
  length = [Int(settings.longest_hit), rng.between(1, settings.longest_hit)][rng.below(2)]
  signal = List.filled(settings.settling + rng.below(40), 58_000)
    + List.filled_by(length, _ => 58_000 - rng.between(16 * threshold, deepest))
    + List.filled(1500, 58_000)

  run = Run { thresholds: [Threshold(threshold)], settings, streams: [digitize(signal, settings)] }
  outcome = play(run, run.any_blocks(edit rng))
  expect outcome.hits.is_empty()
  expect outcome.reports[0].dead >= settings.settling + length
}
