// Lets a group's shapers rest while there's nothing to shape, which is nearly always.
//
// A shaper only moves toward its input. So while every sample is within a threshold of its
// baseline, no lane can trigger or go deaf, and only the baselines have to be followed. That's
// coasting.
//
// Afterward the shapers need their exact values again. A step of a filter never swaps the order of
// two values, so if the lowest and the highest that one could have had a short while ago lead to
// the same value now, that's the value. If they don't, the whole stretch is filtered after all.
import masks
import cpu/simd512
import ./filters { Filters, Frames, Row, Weights, follow, levels_of, magnitude, tile_frames, width }
import ./settings { Settings }

// How many tiles it nearly always takes a shaper to forget where it started, which is 20 of its
// time constants. Too few would only cost time.
inline fn memory_tiles(settings: Settings) -> Size {
  (20 << settings.shaping_shift).ceil_div(tile_frames)
}

// A shaper with a longer memory than this doesn't coast.
const longest_memory = 20

// Whether coasting through this many frames would save any time.
pub inline fn can_pay(frames: Size, settings: Settings) -> Bool {
  memory = memory_tiles(settings)
  memory <= longest_memory and frames >= 3 * memory * tile_frames
}

// The baselines, and the farthest that the samples have been from them since the coast began.
pub data Drift {
  baseline: Row = [0; width],
  lowest: Row = [0x7fff_ffff; width],
  highest: Row = [-0x7fff_ffff; width],
}

pub inline fn Drift.step(edit self, levels: Row, settings: Settings) {
  for k in 0..width {
    signal = levels[k] -% @baseline[k]
    @lowest[k] = min(@lowest[k], signal)
    @highest[k] = max(@highest[k], signal)
    @baseline[k] = follow(@baseline[k], levels[k], settings.baseline_shift)
  }
}

pub inline fn Drift.row_by_row(self) -> Drift {
  Drift { baseline: @baseline, lowest: @lowest, highest: @highest }
}

// A coast is whole tiles of one block, and its frames are counted from the start of that block.
pub type Coast {
  pub readonly is_on: Bool = false,
  start: Size = 0,
  pub readonly drift: Drift = Drift {},

  // The baselines before each of the last `memory_tiles` tiles, in a ring.
  oldest: Size = 0,
  earlier: [Row; longest_memory] = [[0; width]; longest_memory],
}

pub fn Coast.new() -> Coast { Coast {} }

// Starts to coast from the frame `start`, unless a shaper could still reach its threshold.
pub inline fn Coast.begin(edit self, filters: Filters, thresholds: Row, start: Size) {
  stirring = masks.bitmask_x16(
    k => max(magnitude(filters.smoothed[k]), magnitude(filters.shaped[k])) >= thresholds[k]
  )

  @is_on = stirring == 0
  @start = start
  @drift = Drift { baseline: filters.baseline }
}

// Takes the drift over one more tile, unless a sample got as far as its threshold.
pub inline fn Coast.accept(edit self, drift: Drift, thresholds: Row, settings: Settings) -> Bool {
  if masks.bitmask_x16(k => max(drift.highest[k], 0 -% drift.lowest[k]) >= thresholds[k]) != 0 {
    return false
  }

  @earlier[@oldest] = @drift.baseline
  @oldest = if @oldest + 1 < memory_tiles(settings) { @oldest + 1 } else { 0 }
  @drift = drift.row_by_row()
  true
}

// Brings `filters` from where the coast began to the frame `end`, which is as far as it got.
pub simd fn Coast.end(
  edit self,
  edit filters: Filters,
  block: Frames,
  end: Size,
  weights: Weights,
  settings: Settings,
) {
  simd512.enable()
  @is_on = false

  // Filtering from both extremes takes half as long again as filtering once.
  memory = memory_tiles(settings) * tile_frames
  if end - @start > memory + memory / 2 {
    if @skip_ahead(edit filters, block.between(end - memory, end), weights, settings) { return }
  }

  var filtered = filters.row_by_row()
  block.visit_tiles(@start, end, samples => filtered.step(levels_of(samples, weights), settings))
  filters = filtered.row_by_row()
}

// Filters just the coast's `recent` frames, from both extremes of the shapers. If those don't meet,
// this changes nothing, and returns false.
inline fn Coast.skip_ahead(
  self,
  edit filters: Filters,
  recent: Frames,
  weights: Weights,
  settings: Settings,
) -> Bool {
  baseline = @earlier[@oldest]

  // A rising filter stops this far short of its input, since its steps are rounded down. Without
  // allowing for that, the extremes would never meet on a channel that's stuck at one value.
  shortfall = (i32(1) << settings.shaping_shift) - 1
  var low = Filters { baseline }, high = Filters { baseline }
  for k in 0..width {
    low.smoothed[k] = min(filters.smoothed[k], @drift.lowest[k])
    low.shaped[k] = min(filters.shaped[k], low.smoothed[k])
    high.smoothed[k] = max(filters.smoothed[k], @drift.highest[k] -% shortfall)
    high.shaped[k] = max(filters.shaped[k], high.smoothed[k] -% shortfall)
  }

  recent.visit_tiles(0, recent.count, samples => {
    levels = levels_of(samples, weights)
    high.baseline = low.baseline
    high.shape(levels, settings)
    low.step(levels, settings)
  })

  if masks.bitmask_x16(
    k => (low.smoothed[k] != high.smoothed[k]) | (low.shaped[k] != high.shaped[k])
  ) != 0 {
    return false
  }

  filters = low.row_by_row()
  true
}
