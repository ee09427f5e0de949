// Calibrated runs, whose events go by their hits' arrival and light.
import pulses { Calibration, Delay, Detector, Event, Gain, Hit, Settings }
import random
import ./helpers/playing { Outcome, detector_for, play, play_in_parts }
import ./helpers/runs { Run, watch }
import ./helpers/signals { add_pulse, pulses_at, quiet_stream }

// A run at a level of 1,000, where each channel has a pulse of 100 at each of its times in
// `pulses`.
data Setup {
  pulses: List<List<Int>>,
  calibration: List<Calibration>? = none,
  settings: Settings = Settings {},
  frames: Size = 8000,
}

fn one_each(times: [Int]) -> List<List<Int>> { times.map(time => List.filled(1, time)) }

fn with_delays(delays: [Delay]) -> List<Calibration> { delays.map(delay => Calibration { delay }) }

fn Setup.run(self) -> Run {
  streams = @pulses.map(times => pulses_at(times, @frames))
  Run { ..Run.of(streams, @settings), calibration: @calibration }
}

fn Setup.outcome(self) -> Outcome {
  run = @run()
  play(run, run.blocks_of(1000))
}

// Each event's time and channels.
fn outline(events: [Event]) -> List<(Int, List<Size>)> {
  events.map(event => (event.time, event.hits.map(hit => hit.channel)))
}

// Each event's light, and whether that's uncertain.
fn lights(events: [Event]) -> List<(Int, Bool)> {
  events.map(event => (event.light(), event.is_light_uncertain()))
}

// One flash, which reaches the digitizer through four different cables.
const staggered = Setup {
  pulses: one_each([3000, 3010, 3020, 3030]),
  calibration: [
    Calibration { delay: 0, gain: 70 },
    Calibration { delay: 10, gain: 35 },
    Calibration { delay: 20, gain: 400 },
    Calibration { delay: 30, gain: 60 },
  ],
}

// The longest delay, with the least gain and the greatest.
const extreme = Setup {
  pulses: one_each([3000, 3000, 3000, 3000]),
  calibration: [1, 1, 65_535, 65_535].map(gain => Calibration { delay: 65_535, gain: Gain(gain) }),
}

test "a hit's arrival and light go by its channel's delay and gain" {
  expect staggered.outcome().hits.map(hit => (hit.arrival(), hit.light()))
    == [(3002, 100), (3002, 200), (3002, 18), (3002, 117)]
  expect extreme.outcome().hits.map(hit => (hit.arrival(), hit.light()))
    == [(-62_533, 7000), (-62_533, 7000), (-62_533, 0), (-62_533, 0)]
}

test "without a calibration, a hit's arrival is its time and its light is its height" {
  expect Setup { ..staggered, calibration: none }.outcome().hits
      .map(hit => (hit.arrival(), hit.light()))
    == [(3002, 70), (3012, 70), (3022, 70), (3032, 70)]
}

test "a masked hit has an arrival and a light too" {
  hits = Setup { ..staggered, settings: Settings { most_hits: 0 } }.outcome().hits
  expect hits.all(hit => hit.is_masked and hit.arrival() == 3002)
  expect hits.map(hit => hit.light()) == [100, 200, 18, 117]
}

test "light is rounded to the nearest hundredth, with halves going up" {
  (height, gain, light) =
    each((1, 201, 0), (1, 200, 1), (5, 200, 3), (1, 3, 33), (2, 3, 67), (65_535, 1, 6_553_500))
  calibration = Calibration { gain: Gain(gain) }
  expect Hit { time: 0, channel: 0, height, length: 1, calibration }.light() == light
}

test "a calibration needs an entry for each channel, but having no channels is refused first" {
  calibration = List.filled(each(0, 3, 5), Calibration {})
  expect Detector([20, 20, 20, 20], Settings {}, calibration) fails :mismatched_calibration
  expect Detector([], Settings {}, calibration) fails :no_channels
}

test "a flash through different cables is an event, and pulses that only coincide aren't" {
  expect outline(staggered.outcome().events) == [(3002, [0, 1, 2, 3])]
  expect outline(Setup { ..staggered, calibration: none }.outcome().events) == []

  together = Setup { ..staggered, pulses: one_each([3000, 3000, 3000, 3000]) }
  expect outline(together.outcome().events) == []

  bare = Setup { ..together, calibration: none }.outcome()
  expect outline(bare.events) == [(3002, [0, 1, 2, 3])] and lights(bare.events) == [(280, false)]
}

test "the window and the tail go by arrival, while hits are returned by time" {
  first = each(3007, 3008)
  found = Setup {
    pulses: one_each([first, 3100, 3043, 3003, 3031, 3032]),
    calibration: with_delays([0, 100, 40, 0, 0, 0]),
  }.outcome()

  expect found.hits.map(hit => hit.channel) == [3, 0, 4, 5, 2, 1]
  expect outline(found.events) == if first == 3007 { [(3002, [1, 2, 3, 0, 4])] } else { [] }
  expect lights(found.events) == if first == 3007 { [(350, false)] } else { [] }
}

test "an event can be before the start of the run" {
  expect outline(extreme.outcome().events) == [(-62_533, [0, 1, 2, 3])]
}

test "an event waits just as long as the largest delay needs, and its hits don't wait" {
  (largest, block) = each((2966, 5), (2967, 6))
  run = Setup {
    pulses: [[3000], [3000], [3000], [5500], []],
    calibration: with_delays([0, 0, 0, 2500, Delay(largest)]),
    settings: Settings { review_period: 1000 },
  }.run()

  var detector = detector_for(run)
  parts = play_in_parts(edit detector, run, run.blocks_of(1000))
  expect parts.map(part => part.hits.size) == [0, 0, 0, 3, 0, 1, 0, 0, 0]
  for index, part in parts {
    expect outline(part.events) == if index == block { [(3002, [0, 1, 2, 3])] } else { [] }
  }
}

test "a hit takes the mask of the period in which it triggered, and not of its arrival's" {
  is_noisy_later = each(true, false)
  others: List<Int> = if is_noisy_later { [4300, 4600] } else { [3200, 3400, 3600] }
  found = Setup {
    pulses: [[3980], [3980], [3980], others + [4010]],
    calibration: with_delays([0, 0, 0, 30]),
    settings: Settings { review_period: 1000, most_hits: 2 },
  }.outcome()

  masked_at = if is_noisy_later { 4000 } else { 3000 }
  expect found.mask_log.map(entry => (entry.time, entry.channel, entry.is_masked))
    == [(masked_at, 3, true), (masked_at + 1000, 3, false)]
  expect outline(found.events) == if is_noisy_later { [] } else { [(3982, [0, 1, 2, 3])] }
}

test "an event's light is the sum of its hits'" {
  expect lights(staggered.outcome().events) == [(435, false)]
  expect lights(extreme.outcome().events) == [(14_000, false)]
}

test "an overlap makes an event's light uncertain" {
  found = Setup { ..staggered, pulses: [[3000, 3025], [3010], [3020], [3030]] }.outcome()
  expect found.hits.map(hit => hit.has_overlap) == [true, false, false, false]
  expect lights(found.events) == [(435, true)]
}

test "a hit that's cut short makes an event's light uncertain" {
  found = Setup { ..staggered, frames: 3060 }.outcome()
  expect found.hits.map(hit => hit.is_cut_short) == [false, false, false, true]
  expect lights(found.events) == [(435, true)]
}

test "light that's still in a cable when the run ends is left out, and that isn't uncertain" {
  (frames, hits, light) = each((8000, 6, 420), (3100, 4, 280))
  whole = Setup {
    pulses: one_each([3000, 3000, 3000, 3000, 3200, 3200]),
    calibration: with_delays([0, 0, 0, 0, 200, 200]),
  }.run()

  events = play(whole, [whole.block(0, Size(frames))]).events
  expect events.map(event => (event.time, Int(event.hits.size))) == [(3002, hits)]
  expect lights(events) == [(light, false)]
}

// Five channels with no delays. A hit has a light of 700 on the last, and of 70 on the others.
fn with_least_light(least_light: Size, times: [Int]) -> Setup {
  calibration = [100, 100, 100, 100, 10].map(gain => Calibration { gain: Gain(gain) })
  Setup { pulses: one_each(times), calibration, settings: Settings { least_light } }
}

test "the window's light has to reach `least_light`, and the tail's doesn't help" {
  times = [3000, 3000, 3000, 3000, 3020]
  found = with_least_light(280, times).outcome()
  expect outline(found.events) == [(3002, [0, 1, 2, 3, 4])]
    and lights(found.events) == [(980, false)]
  expect with_least_light(281, times).outcome().events.is_empty()
}

test "a hit with too little light in its window is passed over, and the next is tried" {
  times = [3000, 3005, 3005, 3005, 3010]
  whole = with_least_light(0, times).outcome()
  expect outline(whole.events) == [(3002, [0, 1, 2, 3, 4])]
    and lights(whole.events) == [(980, false)]

  later = with_least_light(281, times).outcome()
  expect outline(later.events) == [(3007, [1, 2, 3, 4])] and lights(later.events) == [(910, false)]
}

// The baseline follows a pulse's first two samples, so the second hit reads a count lower.
test "a channel's second hit in a window counts toward the light" {
  least_light = each(209, 210)
  settings = Settings { coincidence: 2, least_light, window: 300 }
  found = Setup { pulses: [[3000, 3200], [3100]], settings }.outcome()
  expect found.hits.map(hit => hit.height) == [70, 70, 69]
  expect outline(found.events) == if least_light == 209 { [(3002, [0, 1, 0])] } else { [] }
}

test "an overlap in the tail makes the light uncertain, and one just after it doesn't" {
  last = each(3031, 3032)
  found = Setup { pulses: [[3000], [3000], [3000], [3000], [last, last + 25]] }.outcome()
  expect lights(found.events) == if last == 3031 { [(350, true)] } else { [(280, false)] }
}

test "a calibration changes no hit, no entry of the log and no report" (seed: u64) {
  var rng = random.new(seed)
  run = runs.any_run(edit rng)
  (calibration, blocks) =
    (runs.any_calibration(edit rng, run.streams.size), run.any_blocks(edit rng))
  var bare = Detector(run.thresholds, run.settings)
  var calibrated = Detector(run.thresholds, run.settings, calibration)
  for call in 0..=blocks.size {
    (expected, found) = if blocks.get(call) is some(block) {
      (bare.push(block), calibrated.push(block))
    } else {
      (bare.finish(), calibrated.finish())
    }

    expect found.hits
      == expected.hits.map(hit => Hit { ..hit, calibration: calibration[hit.channel] })
    expect found.mask_log == expected.mask_log
    expect calibrated.channels() == bare.channels()
  }
}

// Every 250 samples, some of the channels get one to three photons each. The delays may span
// several periods. The filters and the noise leave each hit within a tenth of a photon.
test "flashes through any cables are each one event, with the light that was sent" (seed: u64) {
  var rng = random.new(seed)
  longest_delay = [40, 2500][rng.below(2)]
  calibration = List.filled_by(rng.between(4, 12), _ => Calibration {
    delay: Delay(rng.between(0, longest_delay)),
    gain: Gain(rng.between(70, 10_000)),
  })

  var streams = calibration.map(_ => quiet_stream(edit rng, 2000 + longest_delay))
  var flashes = List<(Int, List<Int>)>()
  for time in 248..1900 by 250 {
    photons = calibration.map(_ => rng.below(4))
    for channel, entry in calibration {
      add_pulse(edit streams[channel], photons[channel] * entry.gain * 10 / 7, time + entry.delay)
    }

    if photons.count(count => count > 0) >= watch.coincidence { flashes.push((time, photons)) }
  }

  run = Run { ..Run.of(streams, watch), calibration }
  outcome = play(run, run.any_blocks(edit rng))
  expect outcome.events.size == flashes.size
  for index, (time, photons) in flashes {
    event = outcome.events[index]
    expect time <= event.time <= time + 2
    expect event.hits.size == photons.count(count => count > 0)
    expect (event.light() - 100 * photons.sum()).abs() <= 10 * event.hits.size
    expect not event.is_light_uncertain()
  }
}
