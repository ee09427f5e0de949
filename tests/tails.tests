// A flash with a long tail, on which noise mustn't be a second hit, though a real pulse has to be.
import pulses { Hit, Polarity, Settings, Threshold }
import random
import ./helpers/playing { play, play_whole }
import ./helpers/runs { Run, any_polarity }
import ./helpers/signals { add_pulse, digitize }

// A flash at 3,032 with a long tail, under a ripple that makes no hit by itself.
fn rippling_tail() -> List<u16> {
  List.filled_by(8000, time => {
    tail = if time < 3032 { 0.0 } else { 1000.0 * (F64(3032 - time) / 100.0).exp() }
    u16(tail.round().to_int_clamped(0, 1000) + if time / 32 % 2 == 0 { 1009 } else { 991 })
  })
}

const tailed = Hit { time: 3032, channel: 0, height: 860, length: 424 }

test "a flash with a long tail under a ripple is one event, in any blocks and either polarity" {
  polarity = each(Polarity.all)
  cuts: List<Size> = each([], [3455, 3456, 3457, 3469])
  stream = rippling_tail().map(x => if polarity == :positive { x } else { 61_000 - x })
  run = Run.four_of(stream, Settings { polarity })
  found = play(run, run.cut_at(cuts))

  expect found.event_times() == [3032]
  expect found.has_on_each([tailed])
  expect found.has_listened(live: 5528, dead: 2472)
}

test "a small flash on a long tail under a ripple, or after the tail, is a second event" {
  (start, time, height, length) = each((3470, 3470, 90, 41), (4000, 4001, 65, 33))
  var stream = rippling_tail()
  add_pulse(edit stream, 100, start)
  found = play_whole(Run.four_of(stream))

  expect found.event_times() == [3032, time]
  expect found.has_on_each([tailed, Hit { time: Size(time), channel: 0, height, length }])
}

// The noise is as wide as it can be without making a hit by itself. It jumps between its two ends,
// at random or as a ripple. The hit may be cut short.
test "a flash is one hit, whatever its tail, under noise that spans less than a threshold" (
  seed: u64,
) {
  var rng = random.new(seed)
  settings = Settings {
    polarity: any_polarity(edit rng),
    baseline_shift: rng.between(6, 12),
    shaping_shift: rng.below(4),
    recovery: i32(rng.between(1, 32)),
    longest_hit: i32(rng.between(300, 1500)),
    settling: i32(rng.between(1, 100)),
  }

  (threshold, decay) = (rng.between(2, 200), F64(rng.between(30, 200)))
  (start, height) = (settings.settling + rng.between(1, 200), F64(threshold * rng.between(8, 100)))
  (is_ripple, half_wave) = (rng.chance(0.5), rng.between(1, 64))
  signal = List.filled_by(start + 2000, time => {
    tail = if time < start { 0.0 } else { height * (F64(start - time) / decay).exp() }
    noise = if is_ripple { time / half_wave % 2 } else { rng.below(2) }
    1000 + tail.to_int_clamped(0, 65_535) + noise * (threshold - 1)
  })

  run = Run { thresholds: [Threshold(threshold)], settings, streams: [digitize(signal, settings)] }
  hits = play(run, run.any_blocks(edit rng)).hits
  expect hits.size == 1
  expect start <= hits[0].time <= start + 8
}
