// What the filters' claims are stated in: a lane's values as exact numbers, and their ranges.
part of filters

// The farthest apart that two levels can be.
pub const full_scale = 65_535 * model.count

pub spec fn is_level(value: Int, polarity: Polarity) -> Bool {
  min(model.level_of(0, polarity), model.level_of(65_535, polarity))
    <= value
    <= max(model.level_of(0, polarity), model.level_of(65_535, polarity))
}

pub spec fn are_levels(levels: Row, polarity: Polarity) -> Bool {
  every k in 0..width { is_level(levels[k], polarity) }
}

// Values in these ranges can't wrap a lane.
pub spec fn fits(lane: model.Filters, polarity: Polarity) -> Bool {
  is_level(lane.baseline, polarity)
    and -full_scale <= lane.smoothed <= full_scale
    and -full_scale <= lane.shaped <= full_scale
}

pub spec fn Filters.lane(self, k: Int) -> model.Filters {
  require 0 <= k < width

  model.Filters { baseline: @baseline[k], smoothed: @smoothed[k], shaped: @shaped[k] }
}

pub spec fn Filters.fit(self, polarity: Polarity) -> Bool {
  every k in 0..width { fits(@lane(k), polarity) }
}

// A sample of any frame. Past the end of a frame, that's one of the next frame's.
pub spec fn Frames.sample(self, frame: Int, offset: Int) -> u16 {
  opaque
  @samples.get(frame * @stride + offset) else 0
}

pub spec fn Frames.has_read(self, frame: Int, samples: Samples) -> Bool {
  every j in 0..read_width { samples[j] == @sample(frame, j) - 32_768 }
}

pub spec fn weight_for(polarity: Polarity) -> Int {
  if polarity == :negative { -model.count } else { model.count }
}

// Each lane picks at most one of its two samples.
pub spec fn are_weights(weights: Weights, polarity: Polarity) -> Bool {
  every k in 0..width {
    (even, odd) = (weights[2 * k], weights[2 * k + 1])
    (even == 0 and (odd == 0 or odd == weight_for(polarity)))
      or (odd == 0 and even == weight_for(polarity))
  }
}

spec fn weigh(sample: Int, weight: Int) -> Int {
  if weight == 0 { 0 } else if weight > 0 { model.count * sample } else { -model.count * sample }
}

// What lane k is given in a frame.
pub spec fn Frames.level(self, weights: Weights, k: Int, frame: Int) -> Int {
  opaque

  require 0 <= k < width

  weigh(@sample(frame, 2 * k) - 32_768, weights[2 * k])
    + weigh(@sample(frame, 2 * k + 1) - 32_768, weights[2 * k + 1])
}

// What it's given in the frames from `start` up to `end`.
pub spec fn Frames.levels(self, weights: Weights, k: Int, start: Int, end: Int) -> List<Int> {
  opaque

  require 0 <= k < width
  decreases end - start
  claim result.size == max(end - start, 0)
  claim every i in 0..result.size { result[i] == @level(weights, k, start + i) }

  if end <= start { return [] }
  @levels(weights, k, start, end - 1) + [@level(weights, k, end - 1)]
}

pub spec fn Frames.has_levels(self, weights: Weights, frame: Int, levels: Row) -> Bool {
  every k in 0..width { levels[k] == @level(weights, k, frame) }
}

pub proof fn read_gives_levels(
  frames: Frames,
  frame: Int,
  samples: Samples,
  weights: Weights,
  polarity: Polarity,
) {
  require frames.has_read(frame, samples), are_weights(weights, polarity)
  claim frames.has_levels(weights, frame, levels_of(samples, weights))
  claim are_levels(levels_of(samples, weights), polarity)
}

pub proof fn levels_join(
  frames: Frames,
  weights: Weights,
  k: Int,
  start: Int,
  middle: Int,
  end: Int,
) {
  require 0 <= k < width, start <= middle <= end
  claim frames.levels(weights, k, start, end)
    == frames.levels(weights, k, start, middle) + frames.levels(weights, k, middle, end)
}

// `part` is `whole` without its first `frames` frames, and without the first `channels` of each.
pub spec fn Frames.is_part_of(self, whole: Frames, frames: Int, channels: Int) -> Bool {
  opaque
  frames >= 0
    and channels >= 0
    and @stride == whole.stride
    and @time == whole.time + frames
    and frames * @stride + channels <= whole.samples.size
    and @samples == whole.samples[frames * @stride + channels..]
}

pub proof fn part_has_same_samples(
  part: Frames,
  whole: Frames,
  frames: Int,
  channels: Int,
  frame: Int,
  offset: Int,
) {
  require part.is_part_of(whole, frames, channels), frame >= 0, offset >= 0
  claim part.sample(frame, offset) == whole.sample(frames + frame, channels + offset)
}

pub proof fn part_has_same_levels(
  part: Frames,
  whole: Frames,
  start: Int,
  end: Int,
  weights: Weights,
  k: Int,
) {
  require part.is_part_of(whole, start, 0), 0 <= k < width
  claim part.levels(weights, k, 0, end - start) == whole.levels(weights, k, start, end)
}

// The filters are those that the plain version gets to from `from`, with no hit on the way.
pub spec fn Filters.have_run(
  self,
  from: Filters,
  frames: Frames,
  weights: Weights,
  start: Int,
  end: Int,
  settings: Settings,
) -> Bool {
  every k in 0..width {
    @lane(k) == from.lane(k).after(frames.levels(weights, k, start, end), settings)
  }
}

pub proof fn filters_take_a_frame(
  from: Filters,
  frames: Frames,
  weights: Weights,
  start: Int,
  frame: Int,
  settings: Settings,
) {
  require start <= frame
  claim every k in 0..width {
    before = from.lane(k).after(frames.levels(weights, k, start, frame), settings)
    from.lane(k).after(frames.levels(weights, k, start, frame + 1), settings)
      == before.step(frames.level(weights, k, frame), settings)
  }
}

// No lane's shaped signal gets as far as its threshold in those frames, and none has a sharp dip.
pub spec fn Filters.are_never_high_or_low(
  self,
  thresholds: Row,
  frames: Frames,
  weights: Weights,
  start: Int,
  end: Int,
  settings: Settings,
) -> Bool {
  every k in 0..width {
    @lane(k).are_never_high_or_low(thresholds[k], frames.levels(weights, k, start, end), settings)
  }
}

// What `skipping` returns.
pub spec fn Frames.without(self, channels: Int) -> Frames {
  opaque

  claim result.count == @count and result.time == @time and result.stride == @stride
  claim if 0 <= channels <= @samples.size { result.is_part_of(self, 0, channels) }

  Frames { ..self, samples: @samples[channels.clamp(0, @samples.size)..] }
}

// Taking some frames and taking some channels can be done in either order.
pub proof fn parts_commute(part: Frames, whole: Frames, start: Int, channels: Int) {
  require part.is_part_of(whole, start, 0), 0 <= channels <= part.samples.size
  claim part.without(channels).is_part_of(whole.without(channels), start, 0)
}

// Lane k picks the sample `2 * k + first` if that's one of the first `channels`, and otherwise
// none.
pub spec fn picks(weights: Weights, first: Int, channels: Int, polarity: Polarity) -> Bool {
  opaque
  0 <= first <= 1 and every k in 0..width {
    weights[2 * k + first] == (if 2 * k + first < channels { weight_for(polarity) } else { 0 })
      and weights[2 * k + 1 - first] == 0
  }
}

pub proof fn picked_level(
  frames: Frames,
  weights: Weights,
  first: Int,
  channels: Int,
  k: Int,
  frame: Int,
  polarity: Polarity,
) {
  require picks(weights, first, channels, polarity), 0 <= k < width
  claim frames.level(weights, k, frame)
    == if 2 * k + first < channels {
      model.level_of(frames.sample(frame, 2 * k + first), polarity)
    } else {
      0
    }
}
