// The claims say nothing about a call that panics, so these look for one.
import pulses { Settings }
import ./helpers/playing { play, play_whole }
import ./helpers/runs { Run }

// How far the spare lanes read past a block's end depends on both of its sides.
test "any number of channels hears a pulse in a block's last frame" {
  channels = each(1..=260)
  settings = Settings { shaping_shift: 0, settling: 1, coincidence: channels }
  for frames in [2, 17, 33] {
    streams = List.filled(channels, List.filled(frames - 1, u16(1000)) + [1100])
    outcome = play_whole(Run.of(streams, settings))
    expect outcome.events.map(event => (event.time, event.hits.size)) == [(frames - 1, channels)]
  }
}

test "the settings can be at either end of their ranges" {
  (longest, widest) = (i32.max_value(), 1 << 56)
  settings = Settings {
    baseline_shift: 12,
    shaping_shift: 0,
    recovery: each(1, longest),
    longest_hit: each(1, longest),
    settling: 1,
    review_period: each(1, widest),
    most_hits: each(0, widest),
    silent_after: each(1, widest),
    coincidence: each(1, widest),
    least_light: each(0, widest),
    window: each(1, widest),
    event_tail: each(0, widest),
  }

  stream = List.filled_by(40, time => if time == 20 { u16(65_535) } else { 0 })
  run = Run { thresholds: [65_535], settings, streams: [stream] }
  outcome = play(run, run.cut_at([21]))
  expect outcome.hits.map(hit => (hit.time, hit.height)) == [(20, 65_535)]
  expect outcome.events.size
    == Int(settings.most_hits > 0 and settings.coincidence == 1 and settings.least_light == 0)
}
