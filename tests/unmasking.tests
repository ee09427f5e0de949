// Unmasking a channel by hand.
import pulses { Condition, Findings, Hit, MaskChange }
import random
import ./helpers/playing { Outcome, detector_for, play, play_on }
import ./helpers/runs { Call, Run, short_periods }
import ./helpers/signals { pulses_at }

// Channels 0 to 2 see four flashes. Channel 3 has a burst of five pulses, and then three in each
// period, which is under the limit but over half of it. One of each three is the flash.
fn burst_run(extra: [(Int, Int)] = [], frames: Size = 8000) -> Run {
  flashes: List<Int> = [4500, 5500, 6500, 7500]
  var pulses = List.filled(3, copy flashes)
  pulses.push(
    [3100, 3200, 3300, 3400, 3500] + flashes.flat_map(time => [time - 400, time - 200, time])
  )
  for (channel, time) in extra { pulses[channel].push(time) }

  Run.of(pulses.map(times => copy pulses_at(times)[..frames]), short_periods)
}

// The log, each event's time, and channel 3's report.
data Summary { log: List<MaskChange>, events: List<Int>, condition: Condition, masked: Int }

// Any event of these runs has to have all four channels.
fn summary_of(found: Outcome) -> Summary {
  expect found.events.all(event => event.hits.size == 4)

  report = found.reports[3]
  Summary {
    log: found.mask_log,
    events: found.event_times(),
    condition: report.condition,
    masked: report.masked,
  }
}

// What comes of a run, if the crew unmasks `channel` after each number of frames in `times`.
fn after_calls(run: Run, times: [Size], channel: Size = 3) -> Summary {
  calls = times.map(time => Call { time, channel })
  summary_of(play(Run { ..run, calls }, run.cut_at(times)))
}

const masking = MaskChange { time: 3000, channel: 3, is_masked: true, hits: 5, cut_short: 0 }
const still_masked = Summary { log: [masking], events: [], condition: :noisy, masked: 5000 }

fn unmasking(time: Size) -> MaskChange {
  MaskChange { time, channel: 3, is_masked: false, hits: 3, cut_short: 0 }
}

fn unmasked_at(time: Size, events: [Int]) -> Summary {
  Summary { log: [masking, unmasking(time)], events, condition: :healthy, masked: time - 3000 }
}

test "with no call, a channel that never gets down to half of the limit stays masked" {
  expect after_calls(burst_run(), []) == still_masked
}

test "a call applies from the start of the next sample's period, and several are the same as one" {
  calls: List<Size> = each([5000], [5700], [5999], [5000, 5700, 5999])
  expect after_calls(burst_run(), calls) == unmasked_at(5000, [5502, 6502, 7502])
}

test "a call just after a period's last sample is for the next period" {
  expect after_calls(burst_run(), [6000]) == unmasked_at(6000, [6502, 7502])
}

test "the unmasking is returned with its period's hits, and the report changes then" {
  run = burst_run()
  var detector = detector_for(run)
  expect detector.push(run.block(0, 5700)).mask_log == [masking]

  detector.unmask(3)
  expect detector.push(run.block(5700, 5999)) == Findings {}
  expect detector.misbehaving().map(report => (report.channel, report.condition)) == [(3, :noisy)]

  found = detector.push(run.block(5999, 6000))
  expect found.mask_log == [unmasking(5000)] and found.events.map(event => event.time) == [5502]
  expect found.hits.size == 6 and detector.misbehaving().is_empty()
}

test "a call doesn't reach back to a period that's waiting for a hit to end" {
  expect after_calls(burst_run([(0, 4990)]), [5000]) == unmasked_at(5000, [5502, 6502, 7502])
}

test "a call works though the masking before it hasn't been judged yet" {
  expect after_calls(burst_run([(0, 3990)]), [4000]) == unmasked_at(4000, [4502, 5502, 6502, 7502])
}

test "a call for a channel that wasn't masked in the period before does nothing, then or later" {
  (time, channel) = each((2500, 3), (5000, 0), (0, 3), (3000, 3), (3999, 3))
  expect after_calls(burst_run(), [time], channel) == still_masked
}

test "a call works in a last, short period, unless that has no sample" {
  expect after_calls(burst_run(frames: 5700), [5700]) == unmasked_at(5000, [5502])
  expect after_calls(burst_run(frames: 5000), [5000]) == Summary { ..still_masked, masked: 2000 }
}

test "a call for no such channel is refused, and the run goes on as it would have" {
  run = burst_run()
  var detector = detector_for(run)
  expect detector.push(run.block(0, 5000)).mask_log == [masking]
  expect detector.unmask(each(4, -1, Int.max_value())) fails :no_such_channel
  expect summary_of(play_on(detector, run, [run.block(5000, 8000)]))
    == Summary { ..still_masked, log: [] }
}

test "once the run has finished, a call for any channel is refused as finished" {
  run = burst_run()
  var detector = detector_for(run)
  _ = detector.push(run.block(0, 8000))
  _ = detector.finish()
  expect detector.unmask(each(3, 4)) fails :finished
}

test "a channel that passes a limit in the call's period stays masked, until another call" {
  run = burst_run([(3, 5700), (3, 5900)])
  time = each(5000, 5600, 5999)
  expect after_calls(run, [time]) == still_masked
  expect after_calls(run, [time, 6000]) == unmasked_at(6000, [6502, 7502])
}

test "a channel that was unmasked by hand is masked again by its next burst" {
  expect after_calls(burst_run([(3, 6700), (3, 6900)]), [5000]) == Summary {
    log: [masking, unmasking(5000), MaskChange { ..masking, time: 6000 }],
    events: [5502],
    condition: :noisy,
    masked: 4000,
  }
}

test "unmasking by hand changes only that channel's mask, and no earlier period's" (seed: u64) {
  var rng = random.new(seed)
  run = runs.run_with_calls(edit rng)
  (chosen, period) = (rng.below(run.streams.size), run.settings.review_period)
  since = rng.below(run.frames() / period + 1) * period
  fewer = Run {
    ..run,
    calls: run.calls.filter(call => call.channel != chosen or call.time < since),
  }

  (found, expected) = (play(run, run.any_blocks(edit rng)), play(fewer, fewer.any_blocks(edit rng)))

  expect found.mask_log.filter(entry => entry.channel != chosen or entry.time < since)
    == expected.mask_log.filter(entry => entry.channel != chosen or entry.time < since)

  expect found.hits.size == expected.hits.size
  for index, hit in found.hits {
    is_let_in = hit.channel == chosen and hit.time >= since and not hit.is_masked
    other = expected.hits[index]
    expect hit == if is_let_in { Hit { ..other, is_masked: false } } else { other }
  }

  for report in found.reports {
    other = expected.reports[report.channel]
    expect (report.live, report.dead, report.hits) == (other.live, other.dead, other.hits)
    expect report.channel == chosen or report == other
  }
}

test "however often the crew unmasks a channel, none of its bursts forms an event" (seed: u64) {
  var rng = random.new(seed)
  run = runs.run_with_calls(edit rng)
  (outcome, period) = (play(run, run.any_blocks(edit rng)), run.settings.review_period)
  var counts = Map<(Size, Int), Int>()
  for hit in outcome.hits { counts.increment((hit.channel, hit.time / period)) }
  for hit in outcome.events.flat_map(event => event.hits) {
    expect counts[(hit.channel, hit.time / period)] <= run.settings.most_hits
  }
}
