// A flash that comes as a channel finishes settling, which may read low and has to be marked.
import pulses { Hit, Settings }
import random
import ./helpers/playing { play, play_whole }
import ./helpers/runs { Run, any_polarity }
import ./helpers/signals { add_pulse, digitize, flat_with }

// What's left of a pulse of 16,000 that begins 18 samples before settling ends.
const late = Hit { time: 2048, channel: 0, height: 1701, length: 24, has_overlap: true }

test "a flash that comes as settling ends has an overlap, and its light is uncertain" {
  found = play_whole(Run.four_of(flat_with([(16_000, 2030)])))
  expect found.has_on_each([late])
  expect found.events.map(event => (event.light(), event.is_light_uncertain())) == [(6804, true)]
}

test "a hit on the first sample after settling has an overlap, and one on the second doesn't" {
  (start, time, has_overlap) = each((2046, 2048, true), (2047, 2049, false))
  found = play_whole(Run.four_of(flat_with([(100, start)])))
  expect found.hits.map(hit => (Int(hit.time), hit.height, hit.has_overlap))
    == List.filled(4, (time, 70, has_overlap))
}

test "a flash has an overlap if it comes as the settling after a cut-short hit ends" {
  var stream = List.filled(3000, u16(1000)) + List.filled(5000, u16(1500))
  add_pulse(edit stream, 16_000, 6054)
  found = play_whole(Run.four_of(stream))

  step = Hit { time: 3000, channel: 0, height: 500, length: 1024, is_cut_short: true }
  expect found.has_on_each([step, Hit { ..late, time: 6072 }])
}

// The channel settles at the start of the run, or after a step whose hit is cut short. The same
// flash comes once near the end of that, and once in a run where it's well clear.
test "a flash near the end of settling has its true light, or is called uncertain" (seed: u64) {
  var rng = random.new(seed)
  settings = Settings {
    polarity: any_polarity(edit rng),
    shaping_shift: rng.below(4),
    longest_hit: i32(rng.between(200, 300)),
    settling: i32(rng.between(50, 200)),
    coincidence: 1,
  }

  var signal = List.filled(settings.settling, 1000)
  if rng.chance(0.5) {
    signal += [1000] + List.filled(settings.longest_hit + settings.settling, 5000)
  }

  (settled, rest) = (signal.size, signal[signal.size - 1])
  (height, length) = (rng.between(200, 60_000 >> rng.below(8)), rng.between(4, 40))
  events = [settled + 100, settled + rng.between(-length - 8, 2)].map(start => {
    var lit = signal + List.filled(500, rest)
    lit[start..][..length].fill(rest + height)
    run = Run.of([digitize(lit, settings)], settings)
    play(run, run.any_blocks(edit rng)).events.filter(event => event.time >= settled)
  })

  expect events[0].size == 1 and not events[0][0].is_light_uncertain()
  expect events[1].all(event => event.is_light_uncertain() or event.light() == events[0][0].light())
}
