// The limit on hits that are cut short, which masks a channel that oscillates, and one that sees
// too many long flashes.
import math { tau }
import pulses { Condition, MaskChange, Settings }
import random
import ./helpers/playing { play, play_whole }
import ./helpers/runs { Run, any_polarity }
import ./helpers/signals { digitize, flat_with }

// The demo's limits, which allow 1 hit that's cut short in a period.
const demo_limits = Settings { review_period: 20_000, most_hits: 12 }

// A flat signal, except that the 1,100 samples from each of `starts` are 1,500.
fn long_pulses(starts: [Int], frames: Size) -> List<u16> {
  var stream = flat_with([], frames)
  for start in starts { stream[start..][..1100].fill(1500) }
  stream
}

// An entry of the log for each of four channels, whose hits in that period were all cut short.
fn four_entries(time: Size, is_masked: Bool, hits: Size) -> List<MaskChange> {
  List.filled_by(4, channel => MaskChange { time, channel, is_masked, hits, cut_short: hits })
}

test "four oscillating channels are masked, and make no event" {
  var stream = flat_with([], frames: 60_000)
  for time in 3000..40_000 {
    stream[time] = if (time - 3000) % 16 < 8 { 1200 } else { 800 }
  }

  found = play_whole(Run.four_of(stream, demo_limits))
  expect found.events.size == 0
  expect found.hits.all(hit => hit.is_masked)
  expect found.mask_log == four_entries(0, true, 6) + four_entries(40_000, false, 0)
  for report in found.reports {
    expect (report.hits, report.masked, report.condition) == (13, 40_000, :healthy)
  }
}

test "four channels with a slow sawtooth are masked, and make no event" {
  set_time_limit(120s)

  (settings, frames, hits, first_hits) =
    each((Settings {}, 3_000_000, 428, 142), (demo_limits, 60_000, 8, 2))
  stream = List.filled_by(Size(frames), n => u16(3000 - n % 7000 / 5))
  found = play_whole(Run.four_of(stream, settings))

  expect found.events.size == 0
  expect found.hits.all(hit => hit.is_cut_short and hit.is_masked)
  expect found.mask_log == four_entries(0, true, Size(first_hits))
  expect found.reports.all(report => report.hits == hits and report.condition == :noisy)
}

test "by default a sawtooth with a cycle of 47,000 is masked, and one of 50,000 makes events" {
  set_time_limit(120s)

  (cycle, events, log, condition): (Int, Int, List<MaskChange>, Condition) =
    each((47_000, 0, four_entries(0, true, 21), :noisy), (50_000, 19, [], :healthy))
  found = play_whole(Run.four_of(List.filled_by(1_000_000, n => u16(20_000 - n % cycle / 5))))

  expect found.events.size == events and found.mask_log == log
  expect found.reports.all(report => report.condition == condition and report.live == 0)
}

test "slow hum is masked, and so is a fast oscillation in a short last period" {
  stream = if each(true, false) {
    List.filled_by(1_000_000, n => {
      u16((1000.0 + 500.0 * (tau * F64(n) / 20_000.0).sin()).round().to_int_clamped(0, 65_535))
    })
  } else {
    flat_with([], frames: 3000) + List.filled_by(397_000, n => u16(800 + n / 8 % 2 * 400))
  }

  found = play_whole(Run.four_of(stream))
  expect found.events.size == 0
  expect found.mask_log.map(entry => (entry.time, entry.is_masked)) == List.filled(4, (0, true))
  expect found.reports.all(report => report.condition == :noisy)
}

// Each hit takes up so much time that no limit on their number is any use here. The period is as
// short as README.md allows, or longer.
test "channels that never stop triggering are masked, and make no event" (seed: u64) {
  var rng = random.new(seed)
  (longest_hit, settling) = (rng.between(1, 300), rng.between(100, 300))
  cycle = longest_hit + settling
  settings = Settings {
    polarity: any_polarity(edit rng),
    baseline_shift: 5,
    shaping_shift: rng.below(2),
    longest_hit: i32(longest_hit),
    settling: i32(settling),
    review_period: [3 * cycle, 4 * cycle, rng.between(3 * cycle, 9 * cycle)][rng.below(3)],
    coincidence: 2,
  }

  (half_wave, swing) = (rng.between(2, 8), rng.between(200, 30_000))
  stream = List.filled_by(rng.between(1, 3) * settings.review_period + rng.below(cycle), time => {
    u16(if time / half_wave % 2 == 0 { 32_768 + swing } else { 32_768 - swing })
  })

  run = Run.of([stream, stream], settings)
  outcome = play(run, run.any_blocks(edit rng))
  expect outcome.events.size == 0
  expect outcome.mask_log.map(entry => (entry.time, entry.channel)) == [(0, 0), (0, 1)]
  expect outcome.reports.all(report => report.condition == :noisy)
}

// The channels wait between their hits, for up to 11 times as long as a hit and its settling take.
// The wave is a sawtooth, a square or a triangle, which rises too fast for the baseline to follow.
test "channels that oscillate slowly are masked, and make no event" (seed: u64) {
  var rng = random.new(seed)
  (longest_hit, settling) = (rng.between(1, 40), rng.between(20, 60))
  cycle = longest_hit + settling
  settings = Settings {
    polarity: any_polarity(edit rng),
    baseline_shift: 3,
    shaping_shift: rng.below(3),
    longest_hit: i32(longest_hit),
    settling: i32(settling),
    review_period: rng.between(100 * cycle, 130 * cycle),
    most_hits: 1000,
    coincidence: 2,
  }

  (wave, swing, shape) =
    (rng.between(4 * cycle, 12 * cycle), rng.between(20_000, 60_000), rng.below(3))
  phase = rng.below(wave)
  signal = List.filled_by(settings.review_period + rng.below(2 * wave), time => {
    at = (time + phase) % wave
    1000 + rng.between(-4, 4) + match shape {
      0 => swing * (wave - at) / wave
      1 => if 2 * at < wave { swing } else { 0 }
      else => swing * (wave - 2 * at).abs() / wave
    }
  })

  stream = digitize(signal, settings)
  outcome = play_whole(Run.of([stream, stream], settings))
  expect outcome.events.size == 0
  expect outcome.mask_log.map(entry => (entry.time, entry.channel)) == [(0, 0), (0, 1)]
  expect outcome.reports.all(report => report.condition == :noisy)
}

test "one cut-short hit too many masks a channel, until a period has at most half the limit" {
  (starts, log): (List<Int>, List<MaskChange>) = each(
    ([3000, 7000, 23_000], four_entries(0, true, 2) + four_entries(40_000, false, 0)),
    ([3000, 23_000, 43_000], []),
    ([3000, 7000, 11_000, 15_000, 23_000, 27_000, 43_000], four_entries(0, true, 4)),
  )
  found = play_whole(Run.four_of(long_pulses(starts, 60_000), demo_limits))

  expect found.hits.map(hit => Int(hit.time)) == starts.flat_map(start => List.filled(4, start))
  expect found.hits.all(hit => hit.is_cut_short)
  expect found.mask_log == log
}

test "a hit that the end of the run cuts counts as cut short, against a whole period's limit" {
  var stream = long_pulses([3000, 7000, 11_000], 15_008)
  has_fourth = each(true, false)
  if has_fourth { stream[15_000..].fill(1100) }

  // A period of this length allows 3.
  found = play_whole(Run.four_of(stream, Settings { review_period: 160_000 }))
  expect found.mask_log.map(entry => entry.cut_short) == if has_fourth { [4, 4, 4, 4] } else { [] }
  expect found.events.size == if has_fourth { 0 } else { 3 }
}

test "a single long flash is an event, however short the period is" {
  found = play_whole(Run.four_of(long_pulses([3000], 8000), Settings { review_period: 1000 }))
  expect found.hits.map(hit => (Int(hit.channel), hit.is_cut_short))
    == List.filled_by(4, channel => (channel, true))
  expect found.events.map(event => (event.time, event.hits.size)) == [(3000, 4)]
  expect found.mask_log == []
}

test "by default 20 long flashes in a period are events, and a 21st masks their channels" {
  flashes = each(20, 21)
  stream = long_pulses(List.filled_by(flashes, i => 3000 + 4000 * i), 100_000)
  found = play_whole(Run.four_of(stream))
  if flashes == 20 {
    expect found.events.size == 20 and found.mask_log == []
  } else {
    expect found.events.size == 0 and found.mask_log == four_entries(0, true, 21)
    expect found.reports.all(report => report.condition == :noisy)
  }
}
