// The filters of a group of channels, with one channel in each SIMD lane. plain.tests says the same
// thing for one channel, and is the place to start reading.
import ./model
import ./settings { Polarity, Settings, Shift }

part proofs/filters

pub const width = 16

pub type Row = [i32; width]

// Levels are in fractions of a count, and span less than 2^30. A filter only ever moves toward its
// input, so each is within 2^30 of 0 and their differences fit a lane. The claims say that the
// lanes give model.stet's exact numbers, so no `+%` or `-%` on them can have wrapped.
pub const fraction_bits = 14

// One read takes this many samples of a frame. One group gets the even ones, and another the odd.
pub const read_width = 2 * width

pub type Samples = [i16; read_width]

// All groups take this many frames before any takes more, so a block is read nearly in order.
pub const tile_frames = 16

// Frame i starts at `samples[i * stride]`, and is the run's frame `time + i`.
pub data Frames { samples: [u16], stride: Size, count: Size, time: Size }

pub inline fn Frames.between(self, start: Size, end: Size) -> Frames {
  claim result.is_part_of(self, start, 0)
  claim result.count == end - start and result.time == @time + start

  Frames { ..self, samples: @samples[start * @stride..], count: end - start, time: @time + start }
}

// The same frames, without their first `channels`.
pub inline fn Frames.skipping(self, channels: Size) -> Frames {
  claim result == @without(channels) and channels <= @samples.size

  Frames { ..self, samples: @samples[channels..] }
}

// Reads the samples from `at` on, measured from the middle of the digitizer's range. The baseline
// is too, so that changes nothing after it.
pub inline fn Frames.read(self, at: Int) -> Samples {
  claim every frame: Int {
    if at == frame * @stride { @has_read(frame, result) }
  }

  raw = @samples[at..at + read_width]
  @samples.prefetch(at + tile_frames * @stride)

  var samples: Samples = [0; read_width]
  for k in 0..read_width { samples[k] = i16.wrap(raw[k] ^ 0x8000) }
  samples
}

// Reads the frames from `start` up to `end`, which are whole tiles. Taking four in each pass saves
// about a twentieth of a run's time.
pub inline fn Frames.visit_tiles(self, start: Size, end: Size, visit: fn(Int, Samples)) {
  var at = start * @stride, frame: Int = start
  while frame < end {
    invariant at == frame * @stride and (frame - start) % 4 == 0

    visit(frame, @read(at))
    visit(frame + 1, @read(at + @stride))
    visit(frame + 2, @read(at + 2 * @stride))
    visit(frame + 3, @read(at + 3 * @stride))
    at += 4 * @stride
    frame += 4
  }
}

// A lane's level is a weighted sum of two neighboring samples, where one weight is 0. So a single
// instruction picks the group's samples, widens them, scales them and turns negative pulses over.
pub type Weights = [i16; read_width]

// Lanes beyond the first `lanes` are spare, and get a level of 0 whatever they read.
pub fn weights_for(is_odd: Bool, lanes: Size, polarity: Polarity) -> Weights {
  claim are_weights(result, polarity)
  claim every k in 0..width {
    result[2 * k + Int(is_odd)] == if k < lanes { weight_for(polarity) } else { 0 }
      and result[2 * k + 1 - Int(is_odd)] == 0
  }

  weight: i16 = if polarity == :negative { -(1 << fraction_bits) } else { 1 << fraction_bits }
  var weights: Weights = [0; read_width]
  for k in 0..lanes { weights[2 * k + Int(is_odd)] = weight }
  weights
}

pub inline fn levels_of(samples: Samples, weights: Weights) -> Row {
  claim if are_weights(weights, :positive) or are_weights(weights, :negative) {
    every k in 0..width {
      result[k]
        == weigh(samples[2 * k], weights[2 * k]) + weigh(samples[2 * k + 1], weights[2 * k + 1])
    }
  }

  var levels: Row = [0; width]
  for k in 0..width {
    levels[k] =
      i32(samples[2 * k]) * i32(weights[2 * k]) +% i32(samples[2 * k + 1]) * i32(weights[2 * k + 1])
  }

  levels
}

// The level at which the digitizer clips a pulse.
pub fn top_level(settings: Settings) -> i32 {
  claim result == model.top_of(settings)

  counts = if settings.polarity == :negative {
    32_768 - i32(settings.lowest_sample)
  } else {
    i32(settings.highest_sample) - 32_768
  }

  counts * (1 << fraction_bits)
}

pub inline fn magnitude(value: i32) -> i32 { max(value, 0 -% value) }

// One step of a recursive low-pass filter.
pub inline fn follow(value: i32, target: i32, shift: Shift) -> i32 {
  claim if -0x8000_0000 <= target - value <= 0x7fff_ffff {
    result == model.follow(value, target, shift)
  }

  value +% ((target -% value) >> shift)
}

pub data Filters {
  baseline: Row = [0; width],
  smoothed: Row = [0; width],
  shaped: Row = [0; width],
}

// Takes the shaper's two stages through one sample.
pub inline fn Filters.shape(edit self, levels: Row, settings: Settings) {
  proved require @fit(settings.polarity), are_levels(levels, settings.polarity)
  claim @fit(settings.polarity)
  claim every k in 0..width { @lane(k) == (old self).lane(k).shape(levels[k], settings) }

  for k in 0..width {
    // Each lane stays in range, so the next step can't wrap either.
    invariant @fit(settings.polarity)

    @smoothed[k] = follow(@smoothed[k], levels[k] -% @baseline[k], settings.shaping_shift)
    @shaped[k] = follow(@shaped[k], @smoothed[k], settings.shaping_shift)
  }
}

// Takes all of the filters through one sample that the baseline follows.
pub inline fn Filters.step(edit self, levels: Row, settings: Settings) {
  proved require @fit(settings.polarity), are_levels(levels, settings.polarity)
  claim @fit(settings.polarity)
  claim every k in 0..width { @lane(k) == (old self).lane(k).step(levels[k], settings) }

  @shape(levels, settings)
  for k in 0..width {
    // A baseline stays among the levels that it follows.
    invariant @fit(settings.polarity)

    @baseline[k] = follow(@baseline[k], levels[k], settings.baseline_shift)
  }
}

// A record that's ever copied whole is kept in memory, and stored on every pass of a loop. Copying
// it this way lets its rows stay in registers.
pub inline fn Filters.row_by_row(self) -> Filters {
  Filters { baseline: @baseline, smoothed: @smoothed, shaped: @shaped }
}
