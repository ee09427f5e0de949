// A group that never coasted would meet every claim, and only be slower.
test "a calm group coasts, and wakes for a pulse without waking its neighbor" {
  var samples = List.filled(400 * 2 * width, u16(1000))
  samples[70 * 2 * width] = 2000
  block = Frames { samples, stride: 2 * width, count: 400, time: 0 }
  settings = Settings { highest_sample: each(16_383, 65_535), settling: 1 }
  thresholds = List.filled(each(2, 2 * width), Threshold(20))
  var even = Group(0, thresholds, false, settings), odd = Group(0, thresholds, true, settings)
  even.start(block, settings)
  odd.start(block, settings)

  var hits = List<Hit>(), coasts = List<(Bool, Bool)>()
  for start in 0..160 by tile_frames {
    coast_filter_or_trigger(edit even, edit odd, block, start, settings, edit hits)
    coasts.push_unique((even.coast.is_on, odd.coast.is_on))
  }

  expect coasts == [(true, true), (false, true)] and even.coast.is_on
  expect hits.map(hit => (hit.time, hit.channel)) == [(70, 0)]
}
