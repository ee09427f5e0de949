import random
import ./plain
import ./tests/helpers/playing { Outcome, play }
import ./tests/helpers/runs { Run }

// Makes up a run, with a calibration or without, and plays it in blocks of any size.
fn any_played_run(seed: u64, has_calls: Bool) -> (Run, Outcome) {
  var rng = random.new(seed)
  run = if has_calls {
    runs.run_with_calls(edit rng)
  } else if rng.chance(0.5) {
    runs.any_run(edit rng)
  } else {
    runs.calibrated_run(edit rng)
  }

  (run, play(run, run.any_blocks(edit rng)))
}

test "all that's returned matches the plain version, however the stream is cut" (seed: u64) {
  (run, found) = any_played_run(seed, has_calls: each(false, true))
  var expected = Findings {}, reports = List<ChannelReport>()
  for channel, stream in run.streams {
    trace = plain.trace_channel(stream, channel, run.thresholds[channel], run.settings)
    calls = run.calls.filter(call => call.channel == channel).map(call => call.time)
    verdict = plain.judge(trace.hits, calls, channel, stream.size, run.settings)
    expect trace.live + trace.dead == found.samples
    expected.hits.extend(verdict.hits)
    expected.mask_log.extend(verdict.log)
    reports.push(ChannelReport {
      channel,
      live: trace.live,
      dead: trace.dead,
      hits: trace.hits.size,
      masked: verdict.masked,
      condition: verdict.condition,
    })
  }

  if run.calibration is some(calibration) {
    for edit hit in expected.hits { hit.calibration = calibration[hit.channel] }
  }

  expected.hits.sort_by(hit => (hit.time, hit.channel))
  expect found.hits == expected.hits
  expect found.mask_log == expected.mask_log.sorted_by(entry => (entry.time, entry.channel))
  expect found.events.map(event => event.hits) == plain.group(expected.hits, run.settings)
  for event in found.events {
    expect event.time == plain.arrival(event.hits[0])
    expect event.light() == event.hits.sum(plain.light)
  }

  expect found.reports == reports
  expect found.misbehaving == reports.filter(report => report.condition is :noisy | :silent)
}

test "by the log alone, no event has a masked channel, and no hit is in two" (seed: u64) {
  (_, found) = any_played_run(seed, has_calls: each(false, true))
  var seen = Set<(Size, Size)>()
  for event in found.events {
    for hit in event.hits {
      entry =
        found.mask_log.last_where(each => each.channel == hit.channel and each.time <= hit.time)
      expect not (entry?.is_masked else false)
      expect not seen.has((hit.time, hit.channel))
      seen.add((hit.time, hit.channel))
    }
  }
}

const pair = Settings {
  shaping_shift: 0,
  recovery: 1,
  settling: 1,
  review_period: 50,
  most_hits: 3,
  silent_after: 100,
  coincidence: 2,
  window: 3,
  event_tail: 3,
}

// A run of 100 samples. Each channel has a pulse of one sample at the times that it's given.
fn spikes(times: [List<Int>]) -> Run {
  streams =
    times.map(own => List.filled_by(100, time => u16(if own.has(time) { 600 } else { 500 })))
  Run.of(streams, pair)
}

test "even the first hit of a noisy burst forms no event, and a calm channel is let back in" {
  run = spikes([[5, 70], [5, 15, 25, 35, 71], []])
  var detector = Detector(run.thresholds, pair)

  first = detector.push(run.block(0, 50))
  expect first.hits.size == 5 and first.events.is_empty()
  expect first.mask_log
    == [MaskChange { time: 0, channel: 1, is_masked: true, hits: 4, cut_short: 0 }]
  expect detector.misbehaving().map(report => (report.channel, report.condition)) == [(1, :noisy)]

  second = detector.push(run.block(50, 100))
  expect second.events.map(event => event.time) == [70]
  expect second.mask_log
    == [MaskChange { time: 50, channel: 1, is_masked: false, hits: 1, cut_short: 0 }]
  expect detector.misbehaving().map(report => (report.channel, report.condition)) == [(2, :silent)]
}

test "a period waits for its last hit to end, and an event can straddle two periods" {
  run = spikes([[49], [51]])
  var detector = Detector(run.thresholds, pair)
  expect detector.push(run.block(0, 51)) == Findings {}

  first = detector.push(run.block(51, 52))
  expect first.hits == [Hit { time: 49, channel: 0, height: 100, length: 3 }]
  expect first.events.is_empty()
  expect detector.push(run.block(52, 100)).events.map(event => event.hits.size) == [2]
}

test "a refused call changes nothing" {
  expect Detector([]) fails :no_channels

  var detector = Detector([20, 20])
  expect detector.push([1, 2, 3]) fails :partial_frame
  expect detector.finish() == Findings {}
  expect detector.push([1, 2]) fails :finished
  expect detector.finish() fails :finished
  expect detector.samples() == 0 and detector.misbehaving().is_empty()
}
