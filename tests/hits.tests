// What a pulse reads as, by itself or after another, and the time that its channel is dead for.
import pulses { Hit, Polarity, Settings }
import random
import ./helpers/playing { play, play_whole }
import ./helpers/runs { Run, any_polarity, watch }
import ./helpers/signals { any_pulse, digitize, faint_hit, flat_with }

// What a pulse of 40,000 at 3,000 gives.
const bright = Hit { time: 3000, channel: 0, height: 27_986, length: 61 }

test "a small pulse by itself is one hit, and its channel is dead for that and for settling" {
  found = play_whole(Run.of([flat_with([(100, 3200)], 4500)]))
  expect found.hits == [faint_hit(3202)] and found.has_listened(live: 2417, dead: 2083)
}

test "a small pulse after a large one keeps its time and its height" {
  expect play_whole(Run.of([flat_with([(16_000, 3000), (100, 3200)], 4500)])).hits
    == [Hit { time: 3000, channel: 0, height: 11_195, length: 57 }, faint_hit(3202)]
}

test "a small pulse after a very large one is found, in either polarity" {
  (polarity, level, sign) = each((Polarity.positive, 1000, 1), (Polarity.negative, 60_000, -1))
  stream = flat_with([(sign * 40_000, 3000), (sign * 100, 3200)], 4500, u16(level))
  found = play_whole(Run.of([stream], Settings { polarity }))
  expect found.hits == [bright, faint_hit(3202)] and found.has_listened(live: 2356, dead: 2144)
}

test "a bright flash and then a faint one are two events, with blocks cut inside both" {
  run = Run.four_of(flat_with([(40_000, 3000), (100, 3200)], 4500))
  found = play(run, run.cut_at([3000, 3001, 3203]))
  expect found.event_times() == [3000, 3202]
  expect found.events.map(event => event.hits)
    == [bright, faint_hit(3202)].map(hit => List.filled_by(4, channel => Hit { ..hit, channel }))
}

// The start of a pulse's rise and the end of its tail are outside its hit, so the baseline follows
// them. They're near or below the threshold, and are worth under a count, whatever its height.
test "no earlier hit changes how a small pulse reads, whatever its size or shape" (seed: u64) {
  var rng = random.new(seed)
  settings = Settings { polarity: any_polarity(edit rng), settling: 16 }
  before = List.filled(rng.between(16, 48), 1000)
    + any_pulse(edit rng, 40)
    + List.filled(rng.between(100, 300), 1000)

  signal = before + List.filled(8, 1100) + List.filled(60, 1000)
  run = Run.of([digitize(signal, settings)], settings)
  found = play(run, run.any_blocks(edit rng))

  expect found.hits.size == 2
  expect found.hits[1].time == before.size + 2
  expect 69 <= found.hits[1].height <= 70
}

test "a height is in proportion to its pulse, over the digitizer's whole range" {
  height = each(100, 101, 999, 10_000, 33_333, 64_535)
  stream = flat_with([(height, 200)], 400)

  // Two stages that each close a quarter of the gap take eight samples of 1 to a peak of 0.6997.
  [hit] = play_whole(Run.of([stream], watch)).hits else panic("not one hit")
  expect (10_000 * hit.height - 6997 * height).abs() <= 10_000 + height
  expect not hit.has_overlap and not hit.is_cut_short
}

test "noise that spans less than a threshold makes no hit, and is live if it has room" (seed: u64) {
  var rng = random.new(seed)
  run = runs.calm_run(edit rng)
  streams = run.thresholds.map(threshold => {
    lowest = rng.below(65_537 - threshold)
    List.filled_by(
      run.frames(),
      _ => u16(lowest + [0, rng.below(threshold), threshold - 1][rng.below(3)]),
    )
  })

  outcome = play_whole(Run { ..run, streams })
  expect outcome.hits.is_empty()

  top = runs.below_top(0, run.settings)
  sign = if run.settings.polarity == :positive { 1 } else { -1 }
  for channel, stream in streams {
    rooms = stream.map(sample => sign * (top - sample))
    (needed, report) = (2 * Int(run.thresholds[channel]), outcome.reports[channel])
    if rooms.all(room => room >= needed) { expect report.dead == run.settings.settling }
    if rooms.all(room => room < needed) { expect report.live == 0 }
  }
}

test "a channel's hits don't overlap, and it's dead for all of them and for settling" (seed: u64) {
  var rng = random.new(seed)
  run = runs.any_run(edit rng)
  outcome = play(run, run.any_blocks(edit rng))
  for report in outcome.reports {
    var armed_from = Int(run.settings.settling), least_dead = min(armed_from, run.frames())
    for hit in outcome.hits.filter(hit => hit.channel == report.channel) {
      expect armed_from <= hit.time and hit.time + hit.length <= run.frames()
      expect hit.height >= run.thresholds[hit.channel]
      settling = if hit.is_cut_short { Int(run.settings.settling) } else { 0 }
      armed_from = hit.time + hit.length + settling
      least_dead += min(armed_from, run.frames()) - hit.time
    }

    expect least_dead <= report.dead <= run.frames()
    expect report.live == run.frames() - report.dead
  }
}
