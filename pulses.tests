import random
import ./plain
import ./runs { Run }

fn Findings.add(edit self, take more: Findings) {
  @hits.append(more.hits)
  @events.append(more.events)
  @mask_log.append(more.mask_log)
}

// Makes up a run and plays it in blocks of any size.
fn play_any(seed: u64) -> (Run, Detector, Findings) {
  var rng = random.new(seed)
  run = runs.any_run(edit rng)
  var detector = Detector(run.thresholds, run.settings), found = Findings {}
  for block in run.any_blocks(edit rng) { found.add(detector.push(block)) }
  found.add(detector.finish())
  (run, detector, found)
}

test "all that's returned matches the plain version, however the stream is cut" (seed: u64) {
  (run, detector, found) = play_any(seed)
  var expected = Findings {}, reports = List<ChannelReport>()
  for channel, stream in run.streams {
    trace = plain.trace_channel(stream, channel, run.thresholds[channel], run.settings)
    verdict = plain.judge(trace.hits, channel, stream.size, run.settings)
    expect trace.live + trace.dead == detector.samples()
    expected.add(Findings { hits: verdict.hits, mask_log: verdict.log })
    reports.push(ChannelReport {
      channel,
      live: trace.live,
      dead: trace.dead,
      hits: trace.hits.size,
      masked: verdict.masked,
      condition: verdict.condition,
    })
  }

  expected.hits.sort_by(hit => (hit.time, hit.channel))
  expect found.hits == expected.hits
  expect found.mask_log == expected.mask_log.sorted_by(entry => (entry.time, entry.channel))
  expect found.events.map(event => event.hits) == plain.group(expected.hits, run.settings)
  expect detector.channels() == reports
  expect detector.misbehaving() == reports.filter(report => report.condition is :noisy | :silent)
}

test "by the log alone, no event has a masked channel, and no hit is in two" (seed: u64) {
  (_, _, found) = play_any(seed)
  var seen = Set<(Size, Size)>()
  for event in found.events {
    for hit in event.hits {
      entry =
        found.mask_log.last_where(each => each.channel == hit.channel and each.time <= hit.time)
      expect not (entry?.is_masked else false)
      expect not seen.has((hit.time, hit.channel))
      seen.add((hit.time, hit.channel))
    }
  }
}

const pair = Settings {
  shaping_shift: 0,
  recovery: 1,
  settling: 1,
  review_period: 50,
  most_hits: 3,
  silent_after: 100,
  coincidence: 2,
  window: 3,
  event_tail: 3,
}

// A run of 100 samples. Each channel has a pulse of one sample at the times that it's given.
fn spikes(times: [List<Int>]) -> Run {
  streams =
    times.map(own => List.filled_by(100, time => u16(if own.has(time) { 600 } else { 500 })))
  Run { thresholds: List.filled(times.size, Threshold(20)), settings: pair, streams }
}

test "even the first hit of a noisy burst forms no event, and a calm channel is let back in" {
  run = spikes([[5, 70], [5, 15, 25, 35, 71], []])
  var detector = Detector(run.thresholds, pair)

  first = detector.push(run.block(0, 50))
  expect first.hits.size == 5 and first.events.is_empty()
  expect first.mask_log == [MaskChange { time: 0, channel: 1, is_masked: true, hits: 4 }]
  expect detector.misbehaving().map(report => (report.channel, report.condition)) == [(1, :noisy)]

  second = detector.push(run.block(50, 100))
  expect second.events.map(event => event.time) == [70]
  expect second.mask_log == [MaskChange { time: 50, channel: 1, is_masked: false, hits: 1 }]
  expect detector.misbehaving().map(report => (report.channel, report.condition)) == [(2, :silent)]
}

test "a period waits for its last hit to end, and an event can straddle two periods" {
  run = spikes([[49], [51]])
  var detector = Detector(run.thresholds, pair)
  expect detector.push(run.block(0, 51)) == Findings {}

  first = detector.push(run.block(51, 52))
  expect first.hits == [Hit { time: 49, channel: 0, height: 100, length: 3 }]
  expect first.events.is_empty()
  expect detector.push(run.block(52, 100)).events.map(event => event.hits.size) == [2]
}

test "a refused call changes nothing" {
  expect Detector([]) fails :no_channels

  var detector = Detector([20, 20])
  expect detector.push([1, 2, 3]) fails :partial_frame
  expect detector.finish() == Findings {}
  expect detector.push([1, 2]) fails :finished
  expect detector.finish() fails :finished
  expect detector.samples() == 0 and detector.misbehaving().is_empty()
}
