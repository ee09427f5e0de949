const limits = Settings { review_period: 100, most_hits: 4, silent_after: 150 }

// Judges a period in which channel 1 has `count` hits, at its first samples.
fn Monitor.hear(
  edit self,
  count: Size,
  samples: Size = 100,
  cut_short: Size = 0,
  settings: Settings = limits,
) -> List<MaskChange> {
  var hits = List.filled_by(count, i => {
    Hit { time: @reviewed + i, channel: 1, height: 9, length: 1, is_cut_short: i < cut_short }
  })

  log = @review(edit hits, @reviewed + samples, settings)
  expect hits.all(hit => hit.is_masked == (@condition(1, settings) == :noisy))
  log
}

test "a channel is masked from the start of the period in which it passes the limit" {
  var monitor = Monitor(2)
  expect monitor.hear(4) == []
  expect monitor.hear(5)
    == [MaskChange { time: 100, channel: 1, is_masked: true, hits: 5, cut_short: 0 }]
  expect monitor.condition(1, limits) == :noisy
  expect monitor.hear(50) == []
  expect monitor.channels[1] == History { hits: 59, last_hit: 249, is_masked: true, masked: 200 }
  expect monitor.channels[0] == History {}
}

test "a channel stays masked until a whole period has at most half the limit" {
  var monitor = Monitor(2)
  _ = monitor.hear(5)
  expect monitor.hear(3) == []
  expect monitor.hear(2)
    == [MaskChange { time: 200, channel: 1, is_masked: false, hits: 2, cut_short: 0 }]
  expect monitor.condition(1, limits) == :healthy
}

test "by default 20 hits may be cut short, and unmasking takes half of both limits" {
  (settings, period) = (Settings {}, 1_000_000)
  var monitor = Monitor(2)
  expect monitor.hear(200, period, 20, settings) == []
  expect monitor.hear(170, period, 21, settings)
    == [MaskChange { time: period, channel: 1, is_masked: true, hits: 170, cut_short: 21 }]
  expect monitor.hear(100, period, 11, settings) == []
  expect monitor.hear(101, period, 10, settings) == []
  expect monitor.hear(100, period, 10, settings)
    == [MaskChange { time: 4 * period, channel: 1, is_masked: false, hits: 100, cut_short: 10 }]
}

test "one hit may always be cut short, but then unmasking takes a period with none" {
  span = each(100, i32.max_value())
  settings = Settings { ..limits, longest_hit: span, settling: span }
  var monitor = Monitor(2)
  expect monitor.hear(1, 100, 1, settings) == []
  expect monitor.hear(2, 100, 2, settings).map(entry => entry.is_masked) == [true]
  expect monitor.hear(1, 100, 1, settings) == []
  expect monitor.hear(1, 100, 0, settings).map(entry => entry.is_masked) == [false]
}

test "a short last period can mask a channel, but can't unmask one" {
  var monitor = Monitor(2)
  expect monitor.hear(5, 10).size == 1
  expect monitor.hear(0, 99) == []
}

test "a channel is silent once it has had no hit for long enough, and until its next one" {
  var monitor = Monitor(2)
  _ = monitor.hear(1, 150)
  expect (monitor.condition(0, limits), monitor.condition(1, limits)) == (:silent, :healthy)
  _ = monitor.hear(0, 1)
  expect monitor.condition(1, limits) == :silent
  _ = monitor.hear(1)
  expect monitor.condition(1, limits) == :healthy
}

test "unmasking by hand takes a period that's at or under both limits, and isn't kept for later" {
  (hits, cut_short, is_unmasked) = each((4, 1, true), (5, 0, false), (2, 2, false))
  var monitor = Monitor(2)
  _ = monitor.hear(5)
  monitor.unmask(1, 100, limits)
  entry = MaskChange { time: 100, channel: 1, is_masked: false, hits, cut_short }
  expect monitor.hear(hits, each(100, 10), cut_short) == if is_unmasked { [entry] } else { [] }
  expect monitor.to_unmask.is_empty()
}
