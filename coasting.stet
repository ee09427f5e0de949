// Lets a group's shapers rest while there's nothing to shape, which is nearly always.
//
// A shaper only moves toward its input. So while every sample is within a threshold of its
// baseline, and every baseline leaves room for a pulse, no lane can trigger or go deaf. Only the
// baselines then have to be followed, and that's coasting.
//
// Afterward the shapers need their exact values again. A step of a filter never swaps the order of
// two values, so if the lowest and the highest that one could have had a short while ago lead to
// the same value now, that's the value. If they don't, the whole stretch is filtered after all.
import masks
import cpu/simd512
import ./filters {
  Filters, Frames, Row, Weights, are_levels, are_weights, filters_take_a_frame,
  part_has_same_levels, read_gives_levels, follow, full_scale, is_level, levels_of, magnitude,
  tile_frames, width,
}
import ./model
import ./settings { Polarity, Settings, Shift }

part proofs/coasting

// How many tiles it nearly always takes a shaper to forget where it started, which is 20 of its
// time constants. Too few would only cost time.
inline fn memory_tiles(settings: Settings) -> Size {
  (20 << settings.shaping_shift).ceil_div(tile_frames)
}

// A shaper with a longer memory than this doesn't coast.
const longest_memory = 20

// Whether coasting through this many frames would save any time.
pub inline fn can_pay(frames: Size, settings: Settings) -> Bool {
  claim if result { can_coast(settings) }

  memory = memory_tiles(settings)
  memory <= longest_memory and frames >= 3 * memory * tile_frames
}

// The baselines, and the farthest that the samples have been from them since the coast began.
pub data Drift {
  baseline: Row = [0; width],
  lowest: Row = [0x7fff_ffff; width],
  highest: Row = [-0x7fff_ffff; width],
}

pub inline fn Drift.step(edit self, levels: Row, settings: Settings) {
  proved require @fits(settings.polarity), are_levels(levels, settings.polarity)
  claim @fits(settings.polarity)
  claim every k in 0..width { @lane(k) == (old self).lane(k).step(levels[k], settings) }

  for k in 0..width {
    signal = levels[k] -% @baseline[k]
    @lowest[k] = min(@lowest[k], signal)
    @highest[k] = max(@highest[k], signal)
    @baseline[k] = follow(@baseline[k], levels[k], settings.baseline_shift)
  }
}

pub inline fn Drift.row_by_row(self) -> Drift {
  Drift { baseline: @baseline, lowest: @lowest, highest: @highest }
}

// A coast is whole tiles of one block, and its frames are counted from the start of that block.
pub type Coast {
  pub readonly is_on: Bool = false,
  pub readonly start: Size = 0,
  pub readonly drift: Drift = Drift {},

  // The baselines before each of the last `memory_tiles` tiles, in a ring.
  oldest: Size = 0,
  earlier: [Row; longest_memory] = [[0; width]; longest_memory],
}

pub fn Coast.new() -> Coast {
  claim not result.is_on and every settings: Settings { result.is_sound(settings) }

  Coast {}
}

// Starts to coast from the frame `start`, unless a shaper could still reach its threshold.
pub inline fn Coast.begin(edit self, filters: Filters, thresholds: Row, start: Size) {
  claim every settings: Settings {
    if (old self).is_sound(settings) and filters.fit(settings.polarity) {
      @is_sound(settings) and (not @is_on or @has_begun(filters, thresholds, start))
    }
  }

  stirring = masks.bitmask_x16(
    k => max(magnitude(filters.smoothed[k]), magnitude(filters.shaped[k])) >= thresholds[k]
  )

  @is_on = stirring == 0
  @start = start
  @drift = Drift { baseline: filters.baseline }
}

// Takes the drift over one more tile, unless a sample got as far as its threshold.
pub inline fn Coast.accept(edit self, drift: Drift, thresholds: Row, settings: Settings) -> Bool {
  proved require @is_sound(settings), drift.fits(settings.polarity)
  claim @is_sound(settings) and @is_on == old @is_on
  claim if result { @extends(old self, drift, thresholds, settings) } else { self == old self }

  if masks.bitmask_x16(k => max(drift.highest[k], 0 -% drift.lowest[k]) >= thresholds[k]) != 0 {
    return false
  }

  @earlier[@oldest] = @drift.baseline
  @oldest = if @oldest + 1 < memory_tiles(settings) { @oldest + 1 } else { 0 }
  @drift = drift.row_by_row()
  true
}

// Brings `filters` from where the coast began to the frame `end`, which is as far as it got.
pub simd fn Coast.end(
  edit self,
  edit filters: Filters,
  block: Frames,
  end: Size,
  weights: Weights,
  settings: Settings,
) {
  proved require @is_sound(settings),
    filters.fit(settings.polarity),
    are_weights(weights, settings.polarity)
  proved require any thresholds: Row { @is_at(filters, thresholds, block, weights, end, settings) }
  claim not @is_on and @is_sound(settings) and filters.fit(settings.polarity)

  // The filters are just what stepping them would have given.
  claim filters.have_run(old filters, block, weights, old @start, end, settings)

  simd512.enable()
  @is_on = false

  // Filtering from both extremes takes half as long again as filtering once.
  memory = memory_tiles(settings) * tile_frames
  if end - @start > memory + memory / 2 {
    recent = block.between(end - memory, end)
    if @skip_ahead(edit filters, recent, weights, settings) {
      prove every k in 0..width {
        filters.lane(k)
          == (old filters).lane(k).after(block.levels(weights, k, @start, end), settings)
      } by {
        part_has_same_levels(recent, block, end - memory, end, weights, k)
        extremes_meet((old filters).lane(k), block, weights, k, @start, end - memory, end, settings)
      }

      return
    }
  }

  var filtered = filters.row_by_row()
  block.visit_tiles(@start, end, (frame, samples) => {
    // The filters are the plain version's at each frame.
    invariant filtered.fit(settings.polarity)
      and filtered.have_run(filters, block, weights, @start, frame, settings)

    proof read_gives_levels(block, frame, samples, weights, settings.polarity)
    proof filters_take_a_frame(filters, block, weights, @start, frame, settings)
    filtered.step(levels_of(samples, weights), settings)
  })

  filters = filtered.row_by_row()
}

// Filters just the coast's `recent` frames, from both extremes of the shapers. If those don't meet,
// this changes nothing, and returns false.
inline fn Coast.skip_ahead(
  self,
  edit filters: Filters,
  recent: Frames,
  weights: Weights,
  settings: Settings,
) -> Bool {
  spec polarity = settings.polarity
  proved require @is_sound(settings), filters.fit(polarity), are_weights(weights, polarity)
  proved require recent.count % tile_frames == 0, @drift.has_moved()
  claim filters.fit(polarity)
  claim if not result { filters == old filters }
  claim if result {
    every k in 0..width {
      levels = recent.levels(weights, k, 0, recent.count)
      filters.lane(k) == @low_lane(old filters, k).after(levels, settings)
        and filters.lane(k) == @high_lane(old filters, k, settings).after(levels, settings)
    }
  }

  baseline = @earlier[@oldest]

  // A rising filter stops this far short of its input, since its steps are rounded down. Without
  // allowing for that, the extremes would never meet on a channel that's stuck at one value.
  shortfall = (i32(1) << settings.shaping_shift) - 1
  var low = Filters { baseline }, high = Filters { baseline }
  for k in 0..width {
    low.smoothed[k] = min(filters.smoothed[k], @drift.lowest[k])
    low.shaped[k] = min(filters.shaped[k], low.smoothed[k])
    high.smoothed[k] = max(filters.smoothed[k], @drift.highest[k] -% shortfall)
    high.shaped[k] = max(filters.shaped[k], high.smoothed[k] -% shortfall)
  }

  spec (lowest, highest) = (low, high)
  prove every k in 0..width { lowest.lane(k) == @low_lane(filters, k) }
  prove every k in 0..width { highest.lane(k) == @high_lane(filters, k, settings) }
  recent.visit_tiles(0, recent.count, (frame, samples) => {
    spec upper = Filters { ..high, baseline: low.baseline }

    invariant low.fit(polarity) and high.fit(polarity)
    invariant low.have_run(lowest, recent, weights, 0, frame, settings)
    invariant upper.have_run(highest, recent, weights, 0, frame, settings)

    proof read_gives_levels(recent, frame, samples, weights, polarity)
    proof filters_take_a_frame(lowest, recent, weights, 0, frame, settings)
    proof filters_take_a_frame(highest, recent, weights, 0, frame, settings)
    levels = levels_of(samples, weights)
    high.baseline = low.baseline
    high.shape(levels, settings)
    low.step(levels, settings)
  })

  if masks.bitmask_x16(
    k => (low.smoothed[k] != high.smoothed[k]) | (low.shaped[k] != high.shaped[k])
  ) != 0 {
    return false
  }

  filters = low.row_by_row()
  true
}
