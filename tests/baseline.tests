// A signal that drifts or steps to a new level, which the baseline has to take up.
import pulses { Detector, Hit, Settings }
import random
import ./helpers/playing { play_whole }
import ./helpers/runs { Run, any_polarity }
import ./helpers/signals { add_pulse, digitize, faint_hit, flat_with }

test "a slow drift doesn't trigger" {
  stream = List.filled_by(4500, time => u16(1000 + max(time - 2500, 0) / 50))
  expect play_whole(Run.of([stream])).hits == []
}

test "a step is cut short, and heights are then counted from the new level" {
  var stream = List.filled(3000, u16(1000)) + List.filled(4000, u16(1500))
  add_pulse(edit stream, 100, 6500)
  expect play_whole(Run.of([stream])).hits == [
    Hit { time: 3000, channel: 0, height: 500, length: 1024, is_cut_short: true },
    faint_hit(6502),
  ]
}

test "a step down is taken up, though there are pulses on it" {
  var stream = flat_with([])
  stream[3000..].fill(940)
  for time in 3200..8000 by 200 { add_pulse(edit stream, 200, time) }

  found = play_whole(Run.of([stream]))
  hits = found.hits
  expect hits.size == 24 and not hits.any(hit => hit.is_cut_short)
  expect [hits[0], hits[23]].map(hit => (hit.time, hit.height)) == [(3204, 80), (7801, 139)]
  expect found.has_listened(live: 3753, dead: 4247)
}

// The baseline is held through a dip, but mustn't be held for good. It's given `longest_hit`
// samples, and then 30 of its time constants.
test "after a step down of any size, a channel is live again and reads true" (seed: u64) {
  var rng = random.new(seed)
  settings = Settings {
    polarity: any_polarity(edit rng),
    baseline_shift: rng.between(5, 7),
    shaping_shift: 0,
    longest_hit: i32(rng.between(30, 500)),
    settling: i32(rng.between(1, 100)),
  }

  (start, step) = (rng.below(200), rng.between(1, 60_000 >> rng.below(12)))
  taken_up = start + settings.longest_hit + (30 << settings.baseline_shift)
  var signal = List.filled(start, 1000 + step)
  signal.append(List.filled_by(taken_up - start, _ => 1000 + rng.between(-2, 2)))

  var detector = Detector([20], settings)
  _ = detector.push(digitize(signal, settings))
  dead = detector.channels()[0].dead
  _ = detector.push(digitize(List.filled(100, 1000) + [1100], settings))
  [hit] = detector.finish().hits else panic("not one hit")
  expect 99 <= hit.height <= 101 and detector.channels()[0].dead == dead + 1
}
