// Makes up runs for the tests. Times are short, so that every state and limit is reached often.
import random { Rng }
import /settings { Calibration, Delay, Gain, Polarity, Settings, Threshold }

pub data Run {
  thresholds: List<Threshold>,
  settings: Settings,
  streams: List<List<u16>>,
  calibration: List<Calibration>? = none,
  calls: List<Call> = [],
}

// The crew unmasks `channel` after `time` frames.
pub data Call { time: Size, channel: Size }

// A run whose channels all have a threshold of 20.
pub fn Run.of(take streams: List<List<u16>>, settings: Settings = Settings {}) -> Run {
  Run { thresholds: List.filled(streams.size, Threshold(20)), settings, streams }
}

// Four such channels with the same samples, which are enough for an event by default.
pub fn Run.four_of(stream: [u16], settings: Settings = Settings {}) -> Run {
  Run.of(List.filled(4, copy stream), settings)
}

// Settings under which a run of a few thousand samples settles, and has several periods.
pub const watch = Settings { settling: 100, review_period: 1000, most_hits: 6, silent_after: 3000 }

// The default trigger, with periods that a fifth hit makes noisy.
pub const short_periods = Settings { review_period: 1000, most_hits: 4 }

pub fn any_polarity(edit rng: Rng) -> Polarity {
  if rng.chance(0.5) { :positive } else { :negative }
}

fn pick(edit rng: Rng, choices: [Int]) -> Int { choices[rng.below(choices.size)] }

fn any_settings(edit rng: Rng) -> Settings {
  Settings {
    polarity: any_polarity(edit rng),
    lowest_sample: u16(pick(edit rng, [0, 0, 0, 980])),
    highest_sample: u16(pick(edit rng, [65_535, 65_535, 65_535, 30_040, 16_383])),
    baseline_shift: pick(edit rng, [0, 2, 4, 6, 8, 12, 12]),
    shaping_shift: pick(edit rng, [0, 0, 0, 1, 1, 2, 3, 12]),
    recovery: i32(pick(edit rng, [1, 2, 5, 17])),
    longest_hit: i32(pick(edit rng, [1, 2, 9, 20, 40, 0x7fff_ffff])),
    settling: i32(pick(edit rng, [1, 3, 16, 25])),
    review_period: pick(edit rng, [1, 10, 32, 50, 50, 1000]),
    most_hits: pick(edit rng, [0, 1, 1, 2, 4, 100]),
    silent_after: pick(edit rng, [1, 30, 100]),
    coincidence: rng.between(1, 3),
    least_light: pick(edit rng, [0, 0, 0, 100, 3000, 100_000]),
    window: pick(edit rng, [1, 4, 12, 60]),
    event_tail: pick(edit rng, [0, 4, 30]),
  }
}

// The delays may differ by less than a window, or by more than a period or the whole run.
pub fn any_calibration(edit rng: Rng, channels: Size) -> List<Calibration> {
  spread = pick(edit rng, [0, 3, 40, 40, 150, 65_535])
  least = pick(edit rng, [0, 0, 0, 65_535 - spread])
  List.filled_by(channels, _ => Calibration {
    delay: Delay(least + rng.between(0, spread)),
    gain: Gain(pick(edit rng, [1, 100, rng.between(1, 400), 65_535])),
  })
}

// Noise, pulses of any height and steps in the baseline. A digitizer clips at both ends.
fn any_stream(edit rng: Rng, frames: Size, threshold: Int, rate: F64) -> List<u16> {
  var baseline = pick(edit rng, [0, 1000, 30_000, 65_535]), pulse = 0
  noise = pick(edit rng, [0, 0, 1, threshold / 4])
  List.filled_by(frames, _ => {
    pulse = pulse * 3 / 4
    if rng.chance(rate) {
      size = pick(edit rng, [threshold, rng.between(1, 8 * threshold), 200_000])
      pulse += if rng.chance(0.5) { size } else { -size }
    }

    if rng.chance(rate / 8.0) { baseline = pick(edit rng, [0, 65_535, rng.below(65_536)]) }
    u16((baseline + pulse + rng.between(-noise, noise)).clamp(0, 65_535))
  })
}

pub fn any_run(edit rng: Rng) -> Run {
  channels = pick(edit rng, [1, 3, 5, 8, 31, 32, 33, 70, 129])
  frames = rng.below(300)
  rate = [0.001, 0.01, 0.03, 0.3][rng.below(4)]
  thresholds = List.filled_by(channels, _ => Threshold(pick(edit rng, [1, 9, 20, 500, 65_535])))
  streams = thresholds.map(threshold => {
    any_stream(edit rng, frames, threshold, if rng.chance(0.1) { 0.1 } else { rate })
  })

  Run { thresholds, settings: any_settings(edit rng), streams }
}

pub fn calibrated_run(edit rng: Rng) -> Run {
  run = any_run(edit rng)
  Run { ..run, calibration: any_calibration(edit rng, run.streams.size) }
}

// A busy run, whose masked channels seldom calm down by themselves. The crew calls at a few times,
// which are often at the edge of a period or of the run, each time for some of the channels.
pub fn run_with_calls(edit rng: Rng) -> Run {
  (channels, frames) = (pick(edit rng, [1, 3, 5, 18]), rng.below(400))
  settings = Settings {
    ..any_settings(edit rng),
    shaping_shift: rng.below(2),
    review_period: pick(edit rng, [1, 10, 10, 32, 32, 50]),
    most_hits: pick(edit rng, [0, 1, 1, 1, 2, 3]),
  }

  var calls = List<Call>()
  for _ in 0..rng.between(1, 20) {
    any_time = rng.between(0, frames)
    start = any_time - any_time % settings.review_period
    time = pick(edit rng, [any_time, any_time, start, max(start - 1, 0), frames])
    for channel in 0..channels {
      if rng.chance(0.5) { calls.push(Call { time, channel }) }
    }
  }

  Run {
    thresholds: List.filled(channels, Threshold(20)),
    settings,
    streams: List.filled_by(channels, _ => any_stream(edit rng, frames, 20, 0.2)),
    calibration: if rng.chance(0.5) { any_calibration(edit rng, channels) } else { none },
    calls,
  }
}

// A run with the crew's calls or without them, which may have a calibration either way.
pub fn any_kind_of_run(edit rng: Rng, has_calls: Bool) -> Run {
  if has_calls { return run_with_calls(edit rng) }
  if rng.chance(0.5) { any_run(edit rng) } else { calibrated_run(edit rng) }
}

// A channel that's nearly always within its threshold. It may be stuck, fall still partway, creep,
// or have noise that just reaches the threshold. Now and then it has a pulse, a dip or a step.
pub fn calm_stream(edit rng: Rng, frames: Size, threshold: Int, rests: [Int]) -> List<u16> {
  var baseline = pick(edit rng, rests), pulse = 0
  noise = pick(edit rng, [0, 1, 1, threshold / 5, threshold / 5, threshold / 2, threshold])
  still_from = pick(edit rng, [frames, frames, rng.below(frames + 1)])
  creep = pick(edit rng, [0, 0, 0, 1, -1])
  List.filled_by(frames, time => {
    pulse = pulse * 3 / 4
    if rng.chance(0.001) { pulse += threshold * pick(edit rng, [1, -1, 2, 8, -8]) }
    if time % 100 == 0 { baseline += creep }
    if rng.chance(0.000_2) { baseline += rng.between(-2 * threshold, 2 * threshold) }
    jitter = if time < still_from { rng.between(-noise, noise) } else { 0 }
    u16((baseline + pulse + jitter).clamp(0, 65_535))
  })
}

// Settings with any shaper that can coast, and one that can't.
pub fn calm_settings(edit rng: Rng) -> Settings {
  Settings { ..any_settings(edit rng), shaping_shift: pick(edit rng, [0, 1, 1, 2, 2, 2, 3, 4, 5]) }
}

// A run that's long and calm enough for its groups to coast. A channel near the end of its range
// keeps its whole group from coasting, so most of these runs have none.
pub fn calm_run(edit rng: Rng) -> Run {
  (channels, frames) = (pick(edit rng, [1, 2, 3, 5, 34]), rng.between(300, 1500))
  (settings, is_cramped) = (calm_settings(edit rng), rng.chance(0.3))
  counts = if is_cramped { [3, 20, 20, 500, 65_535] } else { [3, 20, 20, 400] }
  thresholds = List.filled_by(channels, _ => Threshold(pick(edit rng, counts)))
  streams = thresholds.map(threshold => {
    rests = if is_cramped {
      [0, 1000, 32_768, 65_535] + [2, 32].map(room => below_top(room * threshold, settings))
    } else if settings.polarity == :positive {
      [0, 1000]
    } else {
      [32_768, 65_535]
    }

    calm_stream(edit rng, frames, threshold, rests)
  })

  Run { thresholds, settings, streams }
}

// The sample that leaves this much room for a pulse.
pub fn below_top(room: Int, settings: Settings) -> Int {
  if settings.polarity == :positive {
    settings.highest_sample - room
  } else {
    settings.lowest_sample + room
  }
}

pub fn Run.frames(self) -> Size { @streams[0].size }

// The frames from `start` up to `end`, as a digitizer would deliver them.
pub fn Run.block(self, start: Size, end: Size) -> List<u16> {
  channels = @streams.size
  List.filled_by((end - start) * channels, i => @streams[i % channels][start + i / channels])
}

// The channels that the crew unmasks after this many frames.
pub fn Run.calls_at(self, time: Size) -> List<Size> {
  @calls.filter(call => call.time == time).map(call => call.channel)
}

// The whole run, cut into blocks after each number of frames in `cuts`.
pub fn Run.cut_at(self, cuts: [Size]) -> List<List<u16>> {
  List.filled_by(cuts.size + 1, i => @block(cuts.get(i - 1) else 0, cuts.get(i) else @frames()))
}

// The whole run, in blocks of this many frames. The last may be shorter.
pub fn Run.blocks_of(self, frames: Size) -> List<List<u16>> {
  @block(0, @frames()).chunks(frames * @streams.size).map(block => copy block)
}

// The whole run, cut into blocks of any size, including empty ones. No call falls inside a block.
pub fn Run.any_blocks(self, edit rng: Rng) -> List<List<u16>> {
  largest = pick(edit rng, [1, 7, 50, 400])
  var blocks = List<List<u16>>(), start = 0
  while start < @frames() {
    stop = @calls.map(call => call.time).filter(time => time > start).min() else @frames()
    end = min(start + rng.between(0, largest), stop)
    blocks.push(@block(start, end))
    start = end
  }

  blocks
}
