// Judging each period: when its findings come out, and which channels are noisy or silent in it.
// oscillation.tests has the limit on hits that are cut short.
import pulses { Condition, Detector, Findings, Hit, MaskChange, Settings }
import random
import ./helpers/playing { play, play_whole }
import ./helpers/runs { Run, short_periods, watch }
import ./helpers/signals { add_pulse, pulses_at }

const pair = Settings {
  shaping_shift: 0,
  recovery: 1,
  settling: 1,
  review_period: 50,
  most_hits: 3,
  silent_after: 100,
  coincidence: 2,
  window: 3,
  event_tail: 3,
}

// A run of 100 samples. Each channel has a pulse of one sample at the times that it's given.
fn spikes(times: [List<Int>]) -> Run {
  streams =
    times.map(own => List.filled_by(100, time => u16(if own.has(time) { 600 } else { 500 })))
  Run.of(streams, pair)
}

test "a period waits for its last hit to end, and an event can straddle two periods" {
  run = spikes([[49], [51]])
  var detector = Detector(run.thresholds, pair)
  expect detector.push(run.block(0, 51)) == Findings {}

  first = detector.push(run.block(51, 52))
  expect first.hits == [Hit { time: 49, channel: 0, height: 100, length: 3 }]
  expect first.events.is_empty()
  expect detector.push(run.block(52, 100)).events.map(event => event.hits.size) == [2]
}

test "even the first hit of a noisy burst forms no event, and a calm channel is let back in" {
  run = spikes([[5, 70], [5, 15, 25, 35, 71], []])
  var detector = Detector(run.thresholds, pair)

  first = detector.push(run.block(0, 50))
  expect first.hits.size == 5 and first.events.is_empty()
  expect first.mask_log
    == [MaskChange { time: 0, channel: 1, is_masked: true, hits: 4, cut_short: 0 }]
  expect detector.misbehaving().map(report => (report.channel, report.condition)) == [(1, :noisy)]

  second = detector.push(run.block(50, 100))
  expect second.events.map(event => event.time) == [70]
  expect second.mask_log
    == [MaskChange { time: 50, channel: 1, is_masked: false, hits: 1, cut_short: 0 }]
  expect detector.misbehaving().map(report => (report.channel, report.condition)) == [(2, :silent)]
}

test "a mask that comes and goes within one block is logged both times" {
  var streams = List.filled(4, List.filled(5000, u16(1000)))
  for time in 1100..1900 by 100 { add_pulse(edit streams[2], 200, time) }
  for edit stream in streams {
    for time in [1050, 2050] { add_pulse(edit stream, 200, time) }
  }

  var detector = Detector([20, 20, 20, 20], watch)
  found = detector.push(Run.of(streams, watch).block(0, 5000))
  expect found.mask_log == [
    MaskChange { time: 1000, channel: 2, is_masked: true, hits: 9, cut_short: 0 },
    MaskChange { time: 2000, channel: 2, is_masked: false, hits: 1, cut_short: 0 },
  ]

  expect found.events.map(event => event.time) == [2051]
  expect detector.misbehaving().is_empty() and detector.channels()[2].masked == 1000
}

test "by the log alone, no event has a masked channel, and no hit is in two" (seed: u64) {
  var rng = random.new(seed)
  run = runs.any_kind_of_run(edit rng, has_calls: each(false, true))
  found = play(run, run.any_blocks(edit rng))
  var seen = Set<(Size, Size)>()
  for event in found.events {
    for hit in event.hits {
      entry =
        found.mask_log.last_where(each => each.channel == hit.channel and each.time <= hit.time)
      expect not (entry?.is_masked else false)
      expect not seen.has((hit.time, hit.channel))
      seen.add((hit.time, hit.channel))
    }
  }
}

// An entry of the log for each of four channels, none of whose hits were cut short.
fn entries_on_each(time: Size, is_masked: Bool, hits: Size) -> List<MaskChange> {
  List.filled_by(4, channel => MaskChange { time, channel, is_masked, hits, cut_short: 0 })
}

// Eight pulses, 100 samples apart.
fn burst_from(start: Int) -> Run {
  Run.four_of(pulses_at(List.filled_by(8, i => start + 100 * i)), short_periods)
}

test "a burst of twice the limit forms events, if it's split evenly between two periods" {
  found = play_whole(burst_from(3600))
  expect found.event_times() == List.filled_by(8, i => 3602 + 100 * i)
  expect found.mask_log == []
}

test "a burst that passes the limit in one period is masked in the next, if that has over half" {
  found = play_whole(burst_from(3500))
  expect found.events.is_empty()
  expect found.mask_log == entries_on_each(3000, true, 5) + entries_on_each(5000, false, 0)
}

test "a channel that's masked and has had no hit lately is noisy, and is silent once unmasked" {
  (frames, later, condition): (Size, List<MaskChange>, Condition) =
    each((4000, [], :noisy), (5000, entries_on_each(4000, false, 0), :silent))
  stream = pulses_at([3100, 3200, 3300, 3400, 3500], frames)
  found = play_whole(Run.four_of(stream, Settings { ..short_periods, silent_after: 50 }))

  expect found.mask_log == entries_on_each(3000, true, 5) + later
  expect found.reports.all(report => report.condition == condition and report.masked == 1000)
}
