import random
import ./plain
import ./runs { Run }

fn Findings.add(edit self, take more: Findings) {
  @hits.append(more.hits)
  @events.append(more.events)
  @mask_log.append(more.mask_log)
}

// Makes up a run and plays it in blocks of any size.
fn play_any(seed: u64) -> (Run, Detector, Findings) {
  var rng = random.new(seed)
  run = runs.any_run(edit rng)
  var detector = Detector(run.thresholds, run.settings), found = Findings {}
  for block in run.any_blocks(edit rng) { found.add(detector.push(block)) }
  found.add(detector.finish())
  (run, detector, found)
}

test "all that's returned matches the plain version, however the stream is cut" (seed: u64) {
  (run, detector, found) = play_any(seed)
  var expected = Findings {}, reports = List<ChannelReport>()
  for channel, stream in run.streams {
    trace = plain.trace_channel(stream, channel, run.thresholds[channel], run.settings)
    verdict = plain.judge(trace.hits, channel, stream.size, run.settings)
    expect trace.live + trace.dead == detector.samples()
    expected.add(Findings { hits: verdict.hits, mask_log: verdict.log })
    reports.push(ChannelReport {
      channel,
      live: trace.live,
      dead: trace.dead,
      hits: trace.hits.size,
      masked: verdict.masked,
      condition: verdict.condition,
    })
  }

  expected.hits.sort_by(hit => (hit.time, hit.channel))
  expect found.hits == expected.hits
  expect found.mask_log == expected.mask_log.sorted_by(entry => (entry.time, entry.channel))
  expect found.events.map(event => event.hits) == plain.group(expected.hits, run.settings)
  expect detector.channels() == reports
  expect detector.misbehaving() == reports.filter(report => report.condition is :noisy | :silent)
}

test "by the log alone, no event has a masked channel, and no hit is in two" (seed: u64) {
  (_, _, found) = play_any(seed)
  var seen = Set<(Size, Size)>()
  for event in found.events {
    for hit in event.hits {
      entry =
        found.mask_log.last_where(each => each.channel == hit.channel and each.time <= hit.time)
      expect not (entry?.is_masked else false)
      expect not seen.has((hit.time, hit.channel))
      seen.add((hit.time, hit.channel))
    }
  }
}

const pair = Settings {
  shaping_shift: 0,
  recovery: 1,
  settling: 1,
  review_period: 50,
  most_hits: 3,
  silent_after: 100,
  coincidence: 2,
  window: 3,
  event_tail: 3,
}

// A run of 100 samples. Each channel has a pulse of one sample at the times that it's given.
fn spikes(times: [List<Int>]) -> Run {
  streams =
    times.map(own => List.filled_by(100, time => u16(if own.has(time) { 600 } else { 500 })))
  Run { thresholds: List.filled(times.size, Threshold(20)), settings: pair, streams }
}

test "even the first hit of a noisy burst forms no event, and a calm channel is let back in" {
  run = spikes([[5, 70], [5, 15, 25, 35, 71], []])
  var detector = Detector(run.thresholds, pair)

  first = detector.push(run.block(0, 50))
  expect first.hits.size == 5 and first.events.is_empty()
  expect first.mask_log == [MaskChange { time: 0, channel: 1, is_masked: true, hits: 4 }]
  expect detector.misbehaving().map(report => (report.channel, report.condition)) == [(1, :noisy)]

  second = detector.push(run.block(50, 100))
  expect second.events.map(event => event.time) == [70]
  expect second.mask_log == [MaskChange { time: 50, channel: 1, is_masked: false, hits: 1 }]
  expect detector.misbehaving().map(report => (report.channel, report.condition)) == [(2, :silent)]
}

test "a period waits for its last hit to end, and an event can straddle two periods" {
  run = spikes([[49], [51]])
  var detector = Detector(run.thresholds, pair)
  expect detector.push(run.block(0, 51)) == Findings {}

  first = detector.push(run.block(51, 52))
  expect first.hits == [Hit { time: 49, channel: 0, height: 100, length: 3 }]
  expect first.events.is_empty()
  expect detector.push(run.block(52, 100)).events.map(event => event.hits.size) == [2]
}

test "a refused call changes nothing" {
  expect Detector([]) fails :no_channels

  var detector = Detector([20, 20])
  expect detector.push([1, 2, 3]) fails :partial_frame
  expect detector.finish() == Findings {}
  expect detector.push([1, 2]) fails :finished
  expect detector.finish() fails :finished
  expect detector.samples() == 0 and detector.misbehaving().is_empty()
}

// A flat signal, except that each `(level, time)` sets the eight samples from `time` to `level`.
fn flat_with(pulses: [(u16, Int)], flat: u16 = 1000) -> List<u16> {
  var stream = List.filled(4500, flat)
  for (level, time) in pulses { stream[time..][..8].fill(level) }
  stream
}

// Plays one channel, with a threshold of 20. Returns its hits, and its live and dead samples.
fn hear(stream: [u16], settings: Settings = Settings {}) -> plain.Trace {
  var detector = Detector([20], settings), found = detector.push(stream)
  found.add(detector.finish())
  report = detector.channels()[0]
  plain.Trace { hits: found.hits, live: report.live, dead: report.dead }
}

const faint = Hit { time: 3202, channel: 0, height: 70, length: 35 }
const bright = Hit { time: 3000, channel: 0, height: 27_986, length: 61 }

test "a small pulse by itself" {
  expect hear(flat_with([(1100, 3200)])) == plain.Trace { hits: [faint], live: 2417, dead: 2083 }
}

test "a small pulse after a large one keeps its time and its height" {
  expect hear(flat_with([(17_000, 3000), (1100, 3200)])).hits
    == [Hit { time: 3000, channel: 0, height: 11_195, length: 57 }, faint]
}

test "a small pulse after a very large one is found, in either polarity" {
  expected = plain.Trace { hits: [bright, faint], live: 2356, dead: 2144 }
  expect hear(flat_with([(41_000, 3000), (1100, 3200)])) == expected

  dips = flat_with([(20_000, 3000), (59_900, 3200)], 60_000)
  expect hear(dips, Settings { polarity: :negative }) == expected
}

test "a bright flash and then a faint one are two events, with blocks cut inside both" {
  run = Run {
    thresholds: List.filled(4, Threshold(20)),
    settings: Settings {},
    streams: List.filled(4, flat_with([(41_000, 3000), (1100, 3200)])),
  }

  var detector = Detector(run.thresholds), found = Findings {}
  for (start, end) in [(0, 3000), (3000, 3001), (3001, 3203), (3203, 4500)] {
    found.add(detector.push(run.block(start, end)))
  }

  found.add(detector.finish())
  expect found.events.map(event => event.time) == [3000, 3202]
  expect found.events.map(event => event.hits)
    == [bright, faint].map(hit => List.filled_by(4, channel => Hit { ..hit, channel }))
}

test "a slow drift doesn't trigger" {
  expect hear(List.filled_by(4500, time => u16(1000 + max(time - 2500, 0) / 50))).hits == []
}

test "a step is cut short, and heights are then counted from the new level" {
  var stream = List.filled(3000, u16(1000)) + List.filled(4000, u16(1500))
  stream[6500..][..8].fill(1600)
  expect hear(stream).hits == [
    Hit { time: 3000, channel: 0, height: 500, length: 1024, is_cut_short: true },
    Hit { ..faint, time: 6502 },
  ]
}
