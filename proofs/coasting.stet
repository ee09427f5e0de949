// Why coasting gives the same filters as stepping them, and passes over no trigger.
part of coasting

// One lane of a Drift.
pub spec data Range { baseline: Int, lowest: Int = 0x7fff_ffff, highest: Int = -0x7fff_ffff }

pub spec fn Drift.lane(self, k: Int) -> Range {
  require 0 <= k < width

  Range { baseline: @baseline[k], lowest: @lowest[k], highest: @highest[k] }
}

pub spec fn Range.step(self, level: Int, settings: Settings) -> Range {
  Range {
    baseline: model.follow(@baseline, level, settings.baseline_shift),
    lowest: min(@lowest, level - @baseline),
    highest: max(@highest, level - @baseline),
  }
}

pub spec fn Range.after(self, levels: [Int], settings: Settings) -> Range {
  claim levels.is_empty() or result.lowest <= result.highest

  last = levels.last() else return self
  @after(levels[..levels.size - 1], settings).step(last, settings)
}

pub spec fn Drift.fits(self, polarity: Polarity) -> Bool {
  every k in 0..width {
    is_level(@baseline[k], polarity) and @lowest[k] >= -full_scale and @highest[k] <= full_scale
  }
}

// The drift is what it gets to from `from`, over the frames from `start` up to `end`.
pub spec fn Drift.has_run(
  self,
  from: Drift,
  frames: Frames,
  weights: Weights,
  start: Int,
  end: Int,
  settings: Settings,
) -> Bool {
  every k in 0..width {
    @lane(k) == from.lane(k).after(frames.levels(weights, k, start, end), settings)
  }
}

pub proof fn drift_takes_a_frame(
  from: Drift,
  frames: Frames,
  weights: Weights,
  start: Int,
  frame: Int,
  settings: Settings,
) {
  require start <= frame
  claim every k in 0..width {
    before = from.lane(k).after(frames.levels(weights, k, start, frame), settings)
    from.lane(k).after(frames.levels(weights, k, start, frame + 1), settings)
      == before.step(frames.level(weights, k, frame), settings)
  }
}

proof fn range_joins(range: Range, first: [Int], second: [Int], settings: Settings) {
  claim range.after(first + second, settings)
    == range.after(first, settings).after(second, settings)
}

proof fn filters_join(from: model.Filters, first: [Int], second: [Int], settings: Settings) {
  claim from.after(first + second, settings) == from.after(first, settings).after(second, settings)
}

// A filter's step never swaps the order of two values, or of two inputs.
proof fn follow_keeps_order(
  value: Int,
  target: Int,
  higher: Int,
  higher_target: Int,
  shift: Shift,
) {
  require value <= higher, target <= higher_target
  claim model.follow(value, target, shift) <= model.follow(higher, higher_target, shift)
}

spec fn shortfall_of(shift: Shift) -> Int {
  opaque

  claim 0 <= result < 4096

  (1 << shift) - 1
}

// A rising filter never gets closer to its input than its shortfall.
proof fn follow_falls_short(value: Int, target: Int, shift: Shift) {
  claim model.follow(value, target, shift) <= max(value, target - shortfall_of(shift))
}

// The extremes of a shaper that started as `from`, while its input kept within `range`.
spec fn lowest_of(from: model.Filters, range: Range, baseline: Int) -> model.Filters {
  smoothed = min(from.smoothed, range.lowest)
  model.Filters { baseline, smoothed, shaped: min(from.shaped, smoothed) }
}

spec fn highest_of(
  from: model.Filters,
  range: Range,
  baseline: Int,
  settings: Settings,
) -> model.Filters {
  shortfall = shortfall_of(settings.shaping_shift)
  smoothed = max(from.smoothed, range.highest - shortfall)
  model.Filters { baseline, smoothed, shaped: max(from.shaped, smoothed - shortfall) }
}

spec fn is_below(low: model.Filters, high: model.Filters) -> Bool {
  low.baseline == high.baseline and low.smoothed <= high.smoothed and low.shaped <= high.shaped
}

spec fn encloses(
  range: Range,
  from: model.Filters,
  now: model.Filters,
  settings: Settings,
) -> Bool {
  is_below(lowest_of(from, range, now.baseline), now)
    and is_below(now, highest_of(from, range, now.baseline, settings))
}

spec fn range_of(from: model.Filters, levels: [Int], settings: Settings) -> Range {
  Range { baseline: from.baseline }.after(levels, settings)
}

// The shaper is between its extremes after any levels.
proof fn extremes_enclose(from: model.Filters, levels: [Int], settings: Settings) {
  claim range_of(from, levels, settings).baseline == from.after(levels, settings).baseline
  claim encloses(range_of(from, levels, settings), from, from.after(levels, settings), settings)

  if levels.last() is some(level) {
    extremes_enclose(from, levels[..levels.size - 1], settings)
    before = from.after(levels[..levels.size - 1], settings)
    follow_falls_short(before.smoothed, level - before.baseline, settings.shaping_shift)
  }
}

// It was also between them at every moment on the way.
proof fn extremes_enclosed(from: model.Filters, levels: [Int], taken: Int, settings: Settings) {
  require 0 <= taken <= levels.size
  claim encloses(
    range_of(from, levels, settings),
    from,
    from.after(levels[..taken], settings),
    settings,
  )

  extremes_enclose(from, levels[..taken], settings)
}

proof fn filters_keep_order(
  low: model.Filters,
  high: model.Filters,
  levels: [Int],
  settings: Settings,
) {
  require is_below(low, high)
  claim is_below(low.after(levels, settings), high.after(levels, settings))

  if levels.last() is some(level) {
    filters_keep_order(low, high, levels[..levels.size - 1], settings)
    a = low.after(levels[..levels.size - 1], settings)
    b = high.after(levels[..levels.size - 1], settings)
    follow_keeps_order(
      a.smoothed,
      level - a.baseline,
      b.smoothed,
      level - b.baseline,
      settings.shaping_shift,
    )
  }
}

// Both of the shaper's stages began within the threshold, and every sample since has been.
spec fn is_within_threshold(from: model.Filters, range: Range, threshold: Int) -> Bool {
  -threshold < from.smoothed < threshold
    and -threshold < from.shaped < threshold
    and -threshold < range.lowest
    and range.highest < threshold
}

// A shaper stays within its threshold while its samples do.
proof fn within_threshold_is_quiet(
  from: model.Filters,
  levels: [Int],
  threshold: Int,
  settings: Settings,
) {
  require is_within_threshold(from, range_of(from, levels, settings), threshold)
  claim from.are_never_high_or_low(threshold, levels, settings)

  if levels.size > 0 {
    within_threshold_is_quiet(from, levels[..levels.size - 1], threshold, settings)
  }

  extremes_enclose(from, levels, settings)
}

// A baseline rises by less than a threshold in a frame, while its samples are within that of it.
proof fn baseline_rises_slowly(
  from: model.Filters,
  levels: [Int],
  taken: Int,
  threshold: Int,
  ceiling: Int,
  settings: Settings,
) {
  require 0 <= taken <= levels.size, threshold > 0

  spec limit = from.after(levels[..taken], settings).baseline + (levels.size - taken) * threshold

  require range_of(from, levels, settings).highest < threshold, limit <= ceiling
  require from.keep_baseline_below(ceiling, levels[..taken], settings)

  claim from.keep_baseline_below(ceiling, levels, settings)
    and from.after(levels, settings).baseline <= limit

  if levels.size > taken {
    earlier = levels[..levels.size - 1]
    baseline_rises_slowly(from, earlier, taken, threshold, ceiling, settings)
    extremes_enclose(from, earlier, settings)
  }
}

// How many tiles ago a slot of the ring was written.
spec fn Coast.age(self, slot: Int, settings: Settings) -> Int {
  if slot >= @oldest { memory_tiles(settings) - (slot - @oldest) } else { @oldest - slot }
}

// Lane k began to coast with the filters `from`, and has now coasted up to the frame `end`.
spec fn Coast.lane_is_at(
  self,
  k: Int,
  from: model.Filters,
  threshold: Int,
  block: Frames,
  weights: Weights,
  end: Int,
  settings: Settings,
) -> Bool {
  require 0 <= k < width

  @drift.lane(k) == range_of(from, block.levels(weights, k, @start, end), settings)
    and is_within_threshold(from, @drift.lane(k), threshold)
    and every slot in 0..min(memory_tiles(settings), longest_memory) {
      then = end - tile_frames * @age(slot, settings)
      then < @start
        or @earlier[slot][k]
          == range_of(from, block.levels(weights, k, @start, then), settings).baseline
    }
}

// What holds of a Coast whether it's on or not.
pub spec fn Coast.is_sound(self, settings: Settings) -> Bool {
  opaque
  @oldest < memory_tiles(settings)
    and @drift.fits(settings.polarity)
    and every row in @earlier { are_levels(row, settings.polarity) }
}

// The group began to coast with the filters `from`, and has now coasted up to the frame `end`.
pub spec fn Coast.is_at(
  self,
  from: Filters,
  thresholds: Row,
  block: Frames,
  weights: Weights,
  end: Int,
  settings: Settings,
) -> Bool {
  opaque
  @start <= end
    and (end - @start) % tile_frames == 0
    and memory_tiles(settings) <= longest_memory
    and every k in 0..width {
      @lane_is_at(k, from.lane(k), thresholds[k], block, weights, end, settings)
    }
}

// The coast has just begun, from the frame `start`.
pub spec fn Coast.has_begun(self, from: Filters, thresholds: Row, start: Int) -> Bool {
  opaque
  @start == start and every k in 0..width {
    @drift.lane(k) == Range { baseline: from.baseline[k] }
      and is_within_threshold(from.lane(k), @drift.lane(k), thresholds[k])
  }
}

pub proof fn coast_begins(
  coast: Coast,
  from: Filters,
  thresholds: Row,
  block: Frames,
  weights: Weights,
  start: Int,
  settings: Settings,
) {
  require coast.has_begun(from, thresholds, start), coast.is_sound(settings), can_coast(settings)
  claim coast.start == start and coast.is_at(from, thresholds, block, weights, start, settings)
}

pub spec fn can_coast(settings: Settings) -> Bool { memory_tiles(settings) <= longest_memory }

// The coast is `before` with one more tile, which took it to `drift`.
pub spec fn Coast.extends(
  self,
  before: Coast,
  drift: Drift,
  thresholds: Row,
  settings: Settings,
) -> Bool {
  opaque
  @start == before.start
    and @drift == drift
    and @oldest == (if before.oldest + 1 < memory_tiles(settings) { before.oldest + 1 } else { 0 })
    and (every slot in 0..longest_memory {
      @earlier[slot]
        == if slot == before.oldest { before.drift.baseline } else { before.earlier[slot] }
    })
    and every k in 0..width {
      -thresholds[k] < drift.lowest[k] and drift.highest[k] < thresholds[k]
    }
}

pub proof fn coast_goes_on(
  before: Coast,
  after: Coast,
  drift: Drift,
  from: Filters,
  thresholds: Row,
  block: Frames,
  weights: Weights,
  start: Int,
  settings: Settings,
) {
  require before.is_sound(settings), before.is_at(from, thresholds, block, weights, start, settings)
  require drift.has_run(before.drift, block, weights, start, start + tile_frames, settings)
  require after.extends(before, drift, thresholds, settings)
  claim after.start == before.start
  claim after.is_at(from, thresholds, block, weights, start + tile_frames, settings)

  end = start + tile_frames
  prove every k in 0..width {
    after.lane_is_at(k, from.lane(k), thresholds[k], block, weights, end, settings)
  } by {
    prove before.lane_is_at(k, from.lane(k), thresholds[k], block, weights, start, settings)
    filters.levels_join(block, weights, k, before.start, start, end)
    range_joins(
      Range { baseline: from.baseline[k] },
      block.levels(weights, k, before.start, start),
      block.levels(weights, k, start, end),
      settings,
    )
  }
}

// A baseline that starts a tile far enough below `ceiling` stays below it.
pub proof fn coast_stays_below(
  before: Coast,
  after: Coast,
  from: Filters,
  thresholds: Row,
  block: Frames,
  weights: Weights,
  k: Int,
  start: Int,
  ceiling: Int,
  settings: Settings,
) {
  spec end = start + tile_frames

  require 0 <= k < width, after.start == before.start
  require before.is_at(from, thresholds, block, weights, start, settings)
  require after.is_at(from, thresholds, block, weights, end, settings)
  require before.drift.baseline[k] + tile_frames * thresholds[k] <= ceiling
  require from.lane(k)
    .keep_baseline_below(ceiling, block.levels(weights, k, before.start, start), settings)

  claim from.lane(k)
    .keep_baseline_below(ceiling, block.levels(weights, k, before.start, end), settings)

  (earlier, levels) =
    (block.levels(weights, k, before.start, start), block.levels(weights, k, before.start, end))
  prove before.lane_is_at(k, from.lane(k), thresholds[k], block, weights, start, settings)
  extremes_enclose(from.lane(k), earlier, settings)
  baseline_rises_slowly(from.lane(k), levels, earlier.size, thresholds[k], ceiling, settings)
}

// No lane has reached its threshold, in either direction, since the coast began.
pub proof fn coast_was_quiet(
  coast: Coast,
  from: Filters,
  thresholds: Row,
  block: Frames,
  weights: Weights,
  end: Int,
  settings: Settings,
) {
  require coast.is_at(from, thresholds, block, weights, end, settings)
  claim coast.start <= end
  claim from.are_never_high_or_low(thresholds, block, weights, coast.start, end, settings)

  prove every k in 0..width {
    from.lane(k)
      .are_never_high_or_low(thresholds[k], block.levels(weights, k, coast.start, end), settings)
  } by {
    within_threshold_is_quiet(
      from.lane(k),
      block.levels(weights, k, coast.start, end),
      thresholds[k],
      settings,
    )
  }
}

// If the extremes have met after the coast's last frames, that's where the true filters are.
proof fn extremes_meet(
  from: model.Filters,
  block: Frames,
  weights: Weights,
  k: Int,
  start: Int,
  middle: Int,
  end: Int,
  settings: Settings,
) {
  require 0 <= k < width, start <= middle <= end

  spec range = range_of(from, block.levels(weights, k, start, end), settings)
  spec baseline = range_of(from, block.levels(weights, k, start, middle), settings).baseline
  spec recent = block.levels(weights, k, middle, end)
  spec low = lowest_of(from, range, baseline).after(recent, settings)
  spec high = highest_of(from, range, baseline, settings).after(recent, settings)
  claim if low == high {
    low == from.after(block.levels(weights, k, start, end), settings)
  }

  earlier = block.levels(weights, k, start, middle)
  then = from.after(earlier, settings)
  filters.levels_join(block, weights, k, start, middle, end)
  extremes_enclose(from, earlier, settings)
  extremes_enclosed(from, block.levels(weights, k, start, end), middle - start, settings)
  filters_keep_order(lowest_of(from, range, baseline), then, recent, settings)
  filters_keep_order(then, highest_of(from, range, baseline, settings), recent, settings)
  filters_join(from, earlier, recent, settings)
}

// The two extremes that `skip_ahead` starts from.
spec fn Coast.low_lane(self, from: Filters, k: Int) -> model.Filters {
  require 0 <= k < width

  lowest_of(from.lane(k), @drift.lane(k), @earlier[min(@oldest, longest_memory - 1)][k])
}

spec fn Coast.high_lane(self, from: Filters, k: Int, settings: Settings) -> model.Filters {
  require 0 <= k < width

  highest_of(from.lane(k), @drift.lane(k), @earlier[min(@oldest, longest_memory - 1)][k], settings)
}

// The drift has taken at least one sample.
spec fn Drift.has_moved(self) -> Bool {
  every k in 0..width { @lowest[k] <= @highest[k] }
}
