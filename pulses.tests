import math { tau }
import random
import ./plain
import ./tests/helpers/playing { Outcome, play, play_whole }
import ./tests/helpers/runs { Run }
import ./tests/helpers/signals { flat_with }

// Makes up a run, with a calibration or without, and plays it in blocks of any size.
fn any_played_run(seed: u64, has_calls: Bool) -> (Run, Outcome) {
  var rng = random.new(seed)
  run = if has_calls {
    runs.run_with_calls(edit rng)
  } else if rng.chance(0.5) {
    runs.any_run(edit rng)
  } else {
    runs.calibrated_run(edit rng)
  }

  (run, play(run, run.any_blocks(edit rng)))
}

test "all that's returned matches the plain version, however the stream is cut" (seed: u64) {
  (run, found) = any_played_run(seed, has_calls: each(false, true))
  var expected = Findings {}, reports = List<ChannelReport>()
  for channel, stream in run.streams {
    trace = plain.trace_channel(stream, channel, run.thresholds[channel], run.settings)
    calls = run.calls.filter(call => call.channel == channel).map(call => call.time)
    verdict = plain.judge(trace.hits, calls, channel, stream.size, run.settings)
    expect trace.live + trace.dead == found.samples
    expected.hits.extend(verdict.hits)
    expected.mask_log.extend(verdict.log)
    reports.push(ChannelReport {
      channel,
      live: trace.live,
      dead: trace.dead,
      hits: trace.hits.size,
      masked: verdict.masked,
      condition: verdict.condition,
    })
  }

  if run.calibration is some(calibration) {
    for edit hit in expected.hits { hit.calibration = calibration[hit.channel] }
  }

  expected.hits.sort_by(hit => (hit.time, hit.channel))
  expect found.hits == expected.hits
  expect found.mask_log == expected.mask_log.sorted_by(entry => (entry.time, entry.channel))
  expect found.events.map(event => event.hits) == plain.group(expected.hits, run.settings)
  for event in found.events {
    expect event.time == plain.arrival(event.hits[0])
    expect event.light() == event.hits.sum(plain.light)
  }

  expect found.reports == reports
  expect found.misbehaving == reports.filter(report => report.condition is :noisy | :silent)
}

test "by the log alone, no event has a masked channel, and no hit is in two" (seed: u64) {
  (_, found) = any_played_run(seed, has_calls: each(false, true))
  var seen = Set<(Size, Size)>()
  for event in found.events {
    for hit in event.hits {
      entry =
        found.mask_log.last_where(each => each.channel == hit.channel and each.time <= hit.time)
      expect not (entry?.is_masked else false)
      expect not seen.has((hit.time, hit.channel))
      seen.add((hit.time, hit.channel))
    }
  }
}

const pair = Settings {
  shaping_shift: 0,
  recovery: 1,
  settling: 1,
  review_period: 50,
  most_hits: 3,
  silent_after: 100,
  coincidence: 2,
  window: 3,
  event_tail: 3,
}

// A run of 100 samples. Each channel has a pulse of one sample at the times that it's given.
fn spikes(times: [List<Int>]) -> Run {
  streams =
    times.map(own => List.filled_by(100, time => u16(if own.has(time) { 600 } else { 500 })))
  Run.of(streams, pair)
}

test "even the first hit of a noisy burst forms no event, and a calm channel is let back in" {
  run = spikes([[5, 70], [5, 15, 25, 35, 71], []])
  var detector = Detector(run.thresholds, pair)

  first = detector.push(run.block(0, 50))
  expect first.hits.size == 5 and first.events.is_empty()
  expect first.mask_log
    == [MaskChange { time: 0, channel: 1, is_masked: true, hits: 4, cut_short: 0 }]
  expect detector.misbehaving().map(report => (report.channel, report.condition)) == [(1, :noisy)]

  second = detector.push(run.block(50, 100))
  expect second.events.map(event => event.time) == [70]
  expect second.mask_log
    == [MaskChange { time: 50, channel: 1, is_masked: false, hits: 1, cut_short: 0 }]
  expect detector.misbehaving().map(report => (report.channel, report.condition)) == [(2, :silent)]
}

test "a period waits for its last hit to end, and an event can straddle two periods" {
  run = spikes([[49], [51]])
  var detector = Detector(run.thresholds, pair)
  expect detector.push(run.block(0, 51)) == Findings {}

  first = detector.push(run.block(51, 52))
  expect first.hits == [Hit { time: 49, channel: 0, height: 100, length: 3 }]
  expect first.events.is_empty()
  expect detector.push(run.block(52, 100)).events.map(event => event.hits.size) == [2]
}

test "a refused call changes nothing" {
  expect Detector([]) fails :no_channels

  var detector = Detector([20, 20])
  expect detector.push([1, 2, 3]) fails :partial_frame
  expect detector.finish() == Findings {}
  expect detector.push([1, 2]) fails :finished
  expect detector.finish() fails :finished
  expect detector.samples() == 0 and detector.misbehaving().is_empty()
}

// These allow 1 hit that's cut short in a period.
const demo_limits = Settings { review_period: 20_000, most_hits: 12 }

test "four oscillating channels are masked, and make no event" {
  var stream = flat_with([], frames: 60_000)
  for time in 3000..40_000 {
    stream[time] = if (time - 3000) % 16 < 8 { 1200 } else { 800 }
  }

  found = play_whole(Run.four_of(stream, demo_limits))
  expect found.events.size == 0
  expect found.hits.all(hit => hit.is_masked)
  expect found.mask_log
    == List.filled_by(4, channel => MaskChange {
      time: 0,
      channel,
      is_masked: true,
      hits: 6,
      cut_short: 6,
    })
      + List.filled_by(4, channel => MaskChange {
        time: 40_000,
        channel,
        is_masked: false,
        hits: 0,
        cut_short: 0,
      })

  for report in found.reports {
    expect (report.hits, report.masked, report.condition) == (13, 40_000, :healthy)
  }
}

// A flat signal, except that the 1,100 samples from each of `starts` are 1,500.
fn long_pulses(starts: [Int], frames: Size) -> List<u16> {
  var stream = flat_with([], frames)
  for start in starts { stream[start..][..1100].fill(1500) }
  stream
}

// An entry of the log for each of four channels, whose hits in that period were all cut short.
fn four_entries(time: Size, is_masked: Bool, hits: Size) -> List<MaskChange> {
  List.filled_by(4, channel => MaskChange { time, channel, is_masked, hits, cut_short: hits })
}

test "one cut-short hit too many masks a channel, until a period has at most half the limit" {
  (starts, log): (List<Int>, List<MaskChange>) = each(
    ([3000, 7000, 23_000], four_entries(0, true, 2) + four_entries(40_000, false, 0)),
    ([3000, 23_000, 43_000], []),
    ([3000, 7000, 11_000, 15_000, 23_000, 27_000, 43_000], four_entries(0, true, 4)),
  )
  found = play_whole(Run.four_of(long_pulses(starts, 60_000), demo_limits))

  expect found.hits.map(hit => Int(hit.time)) == starts.flat_map(start => List.filled(4, start))
  expect found.hits.all(hit => hit.is_cut_short)
  expect found.mask_log == log
}

test "a hit that the end of the run cuts counts too, against a whole period's limit" {
  var stream = long_pulses([3000, 7000, 11_000], 15_008)
  has_fourth = each(true, false)
  if has_fourth { stream[15_000..].fill(1100) }

  // A period of this length allows 3.
  found = play_whole(Run.four_of(stream, Settings { review_period: 160_000 }))
  expect found.mask_log.map(entry => entry.cut_short) == if has_fourth { [4, 4, 4, 4] } else { [] }
  expect found.events.size == if has_fourth { 0 } else { 3 }
}

test "a single long flash is an event, however short the period is" {
  found = play_whole(Run.four_of(long_pulses([3000], 8000), Settings { review_period: 1000 }))
  expect found.hits.map(hit => (Int(hit.channel), hit.is_cut_short))
    == List.filled_by(4, channel => (channel, true))
  expect found.events.map(event => (event.time, event.hits.size)) == [(3000, 4)]
  expect found.mask_log == []
}

test "four channels with a slow sawtooth are masked, and make no event" {
  set_time_limit(120s)

  (settings, frames, hits, first_hits) =
    each((Settings {}, 3_000_000, 428, 142), (demo_limits, 60_000, 8, 2))
  stream = List.filled_by(Size(frames), n => u16(3000 - n % 7000 / 5))
  found = play_whole(Run.four_of(stream, settings))

  expect found.events.size == 0
  expect found.hits.all(hit => hit.is_cut_short and hit.is_masked)
  expect found.mask_log == four_entries(0, true, Size(first_hits))
  expect found.reports.all(report => report.hits == hits and report.condition == :noisy)
}

test "hum is masked, and so is a fast oscillation in a short last period" {
  stream = if each(true, false) {
    List.filled_by(1_000_000, n => {
      u16((1000.0 + 500.0 * (tau * F64(n) / 20_000.0).sin()).round().to_int_clamped(0, 65_535))
    })
  } else {
    flat_with([], frames: 3000) + List.filled_by(397_000, n => u16(800 + n / 8 % 2 * 400))
  }

  found = play_whole(Run.four_of(stream))
  expect found.events.size == 0
  expect found.mask_log.map(entry => (entry.time, entry.is_masked)) == List.filled(4, (0, true))
  expect found.reports.all(report => report.condition == :noisy)
}

test "by default 20 long flashes in a period are events, and a 21st masks their channels" {
  flashes = each(20, 21)
  stream = long_pulses(List.filled_by(flashes, i => 3000 + 4000 * i), 100_000)
  found = play_whole(Run.four_of(stream))
  if flashes == 20 {
    expect found.events.size == 20 and found.mask_log == []
  } else {
    expect found.events.size == 0 and found.mask_log == four_entries(0, true, 21)
    expect found.reports.all(report => report.condition == :noisy)
  }
}
