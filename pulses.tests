// The detector as a whole: that it agrees with the plain version, and which calls it refuses.
//
// A test of what the crew needs goes in tests/, in the file for its subject. Those use the public
// calls alone and no plain version, so a mistake that one shares with the code would still show.
// tests/helpers/ builds their signals and runs, and plays them.
import random
import ./plain
import ./tests/helpers/playing { play }
import ./tests/helpers/runs

test "all that's returned matches the plain version, however the stream is cut" (seed: u64) {
  var rng = random.new(seed)
  run = runs.any_kind_of_run(edit rng, has_calls: each(false, true))
  found = play(run, run.any_blocks(edit rng))
  var expected = Findings {}, reports = List<ChannelReport>()
  for channel, stream in run.streams {
    trace = plain.trace_channel(stream, channel, run.thresholds[channel], run.settings)
    calls = run.calls.filter(call => call.channel == channel).map(call => call.time)
    verdict = plain.judge(trace.hits, calls, channel, stream.size, run.settings)
    expect trace.live + trace.dead == found.samples
    expected.hits.extend(verdict.hits)
    expected.mask_log.extend(verdict.log)
    reports.push(ChannelReport {
      channel,
      live: trace.live,
      dead: trace.dead,
      hits: trace.hits.size,
      masked: verdict.masked,
      condition: verdict.condition,
    })
  }

  if run.calibration is some(calibration) {
    for edit hit in expected.hits { hit.calibration = calibration[hit.channel] }
  }

  expected.hits.sort_by(hit => (hit.time, hit.channel))
  expect found.hits == expected.hits
  expect found.mask_log == expected.mask_log.sorted_by(entry => (entry.time, entry.channel))
  expect found.events.map(event => event.hits) == plain.group(expected.hits, run.settings)
  for event in found.events {
    expect event.time == plain.arrival(event.hits[0])
    expect event.light() == event.hits.sum(plain.light)
  }

  expect found.reports == reports
  expect found.misbehaving == reports.filter(report => report.condition is :noisy | :silent)
}

test "a refused call changes nothing" {
  expect Detector([]) fails :no_channels

  var detector = Detector([20, 20])
  expect detector.push([1, 2, 3]) fails :partial_frame
  expect detector.finish() == Findings {}
  expect detector.push([1, 2]) fails :finished
  expect detector.finish() fails :finished
  expect detector.samples() == 0 and detector.misbehaving().is_empty()
}

test "each problem says in words what went wrong" {
  expect "{Problem.no_channels}" == "a detector needs at least one channel"
  expect "{Problem.partial_frame}" == "a block needs the same number of samples for every channel"
  expect "{Problem.finished}" == "the run has already finished"
  expect "{Problem.mismatched_calibration}"
    == "a calibration needs exactly one entry for each channel"
  expect "{Problem.no_such_channel}" == "the detector has no such channel"
}
