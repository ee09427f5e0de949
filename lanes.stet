// The trigger for a group of channels, with one channel in each SIMD lane.
import hint
import masks { Lane16 }
import cpu/simd512
import ./filters {
  Filters, Frames, Row, Weights, follow, fraction_bits, levels_of, magnitude, width,
}
import ./hits { Hit }
import ./settings { Settings, Threshold }

// No signal gets this far from its baseline.
const out_of_reach: i32 = 1 << 30

const no_peak: i32 = -0x8000_0000
const no_rebound: i32 = 0x7fff_ffff

// Each lane's state, in counters that take fewer instructions to step than named states would:
//
//     settling     length < 0
//     armed        length == 0
//     triggered    length > 0, and since_high == 0
//     recovering   length > 0, and since_high > 0
type Lanes {
  filters: Filters = Filters {},

  // The samples in the current hit, or minus those that are left of settling.
  length: Row,

  // A signal is high if it reaches `bar`, which is the threshold, or half of it while triggered.
  bar: Row,
  since_high: Row = [0; width],

  // These describe the current hit. Rising to `rebound` means that a second pulse has come.
  peak: Row = [no_peak; width],
  rebound: Row = [no_rebound; width],
  has_overlap: Row = [0; width],
}

// Lane k has the channel `first_channel + 2 * k`.
pub type Group {
  first_channel: Size,
  weights: Weights,
  threshold: Row,
  lanes: Lanes,
  is_all_armed: Bool = false,
  pub readonly dead: [Int; width] = [0; width],
}

// Takes every other one of `thresholds`, starting with the first or the second. Any lanes that are
// left over never trigger, whatever they read.
pub fn Group.new(
  first_channel: Size,
  thresholds: [Threshold],
  is_odd: Bool,
  settings: Settings,
) -> Group {
  var threshold: Row = [out_of_reach; width]
  for lane in 0..width {
    if thresholds.get(2 * lane + Int(is_odd)) is some(counts) {
      threshold[lane] = i32(counts) << fraction_bits
    }
  }

  Group {
    first_channel: first_channel + Int(is_odd),
    weights: filters.weights_for(is_odd, settings.polarity),
    threshold,
    lanes: Lanes { length: [-settings.settling; width], bar: threshold },
  }
}

// Takes the run's first frame as the first guess at the baseline.
pub fn Group.start(edit self, first: Frames) {
  @lanes.filters.baseline = levels_of(first.read(0), @weights)
}

// Runs the group over a tile, which is a few frames, and adds the hits that end in it.
pub inline fn Group.scan(edit self, tile: Frames, settings: Settings, edit hits: List<Hit>) {
  if not (@is_all_armed and @filter_if_quiet(tile, settings)) {
    @trigger(tile, settings, edit hits)
  }
}

// If every lane stays live, only the filters have to run. Otherwise this changes nothing, and
// returns false.
inline fn Group.filter_if_quiet(edit self, tile: Frames, settings: Settings) -> Bool {
  weights = @weights
  var filtered = copy @lanes.filters, farthest: Row = [0; width], at = 0
  for _ in 0..tile.count {
    filtered.step(levels_of(tile.read(at), weights), settings)
    for k in 0..width {
      farthest[k] = max(farthest[k], magnitude(filtered.shaped[k]))
    }

    at += tile.stride
  }

  if masks.bitmask_x16(k => farthest[k] >= @threshold[k]) != 0 { return false }
  @lanes.filters = filtered.row_by_row()

  true
}

simd fn Group.trigger(edit self, tile: Frames, settings: Settings, edit hits: List<Hit>) {
  require tile.count <= 256

  hint.no_inline()
  simd512.enable()
  (weights, threshold) = (copy @weights, copy @threshold)
  var dead: Row = [0; width], frame = 0
  while frame < tile.count {
    var lanes = copy @lanes, ended: u64 = 0, at = frame * tile.stride
    while frame < tile.count {
      ended = lanes.step(levels_of(tile.read(at), weights), threshold, settings, edit dead)
      frame += 1
      at += tile.stride
      if ended != 0 { break }
    }

    @lanes = Lanes {
      filters: lanes.filters.row_by_row(),
      length: lanes.length,
      bar: lanes.bar,
      since_high: lanes.since_high,
      peak: lanes.peak,
      rebound: lanes.rebound,
      has_overlap: lanes.has_overlap,
    }

    while ended != 0 {
      lane = Lane16(masks.first_set_bit(ended))
      hit = @hit(lane, tile.time + frame, settings)
      @leave_hit(lane)
      if hit.is_cut_short { @settle(lane, tile.between(frame - 1, frame), settings) }
      hits.push(hit)
      ended = masks.clear_first_set_bit(ended)
    }
  }

  for k in 0..width { @dead[k] +%= Int(dead[k]) }
  @is_all_armed = masks.bitmask_x16(k => @lanes.length[k] != 0) == 0
}

// Takes every lane through one sample, and returns a bit for each lane whose hit has ended. Every
// `if` chooses between values, so that the loop has no branches.
inline fn Lanes.step(
  edit self,
  levels: Row,
  thresholds: Row,
  settings: Settings,
  edit dead: Row,
) -> u64 {
  // No sample of a hit, from its first to its last, moves the baseline.
  tested claim every k in 0..width {
    @length[k] <= 0 or @filters.baseline[k] == (old @filters.baseline)[k]
  }

  @filters.shape(levels, settings)
  for k in 0..width {
    (threshold, baseline, shaped) = (thresholds[k], @filters.baseline[k], @filters.shaped[k])
    was_in_hit = @length[k] > 0
    is_high = (@length[k] >= 0) & (shaped >= @bar[k])
    @bar[k] = if is_high { threshold >> 1 } else { threshold }

    // The sample that triggers is already part of the hit.
    followed = if was_in_hit {
      baseline
    } else {
      follow(baseline, levels[k], settings.baseline_shift)
    }

    @filters.baseline[k] = if is_high { baseline } else { followed }

    // Only a hit has a peak, so only a hit can fall from it.
    @peak[k] = if is_high { max(@peak[k], shaped) } else { @peak[k] }
    overlaps = (shaped >= @rebound[k]) | (is_high & (@since_high[k] > 0))
    @has_overlap[k] = if overlaps { 1 } else { @has_overlap[k] }
    rebound = shaped +% threshold
    @rebound[k] = if rebound <= @peak[k] { min(@rebound[k], rebound) } else { @rebound[k] }
    @since_high[k] = if was_in_hit & (not is_high) { @since_high[k] +% 1 } else { 0 }

    // An armed lane is deaf, and so dead, while its signal is a threshold below its baseline.
    is_counting = is_high | (@length[k] != 0)
    dead[k] = if is_counting | (rebound <= 0) { dead[k] +% 1 } else { dead[k] }
    @length[k] = if is_counting { @length[k] +% 1 } else { @length[k] }
  }

  masks.bitmask_x16(
    k => (@since_high[k] > settings.recovery) | (@length[k] == settings.longest_hit)
  )
}

// Describes a lane's hit, as it stands just before the sample `end`.
inline fn Group.hit(self, lane: Lane16, end: Size, settings: Settings) -> Hit {
  Hit {
    time: end - @lanes.length[lane],
    channel: @first_channel + 2 * lane,
    height: (Int(@lanes.peak[lane]) + (1 << (fraction_bits - 1))) >> fraction_bits,
    length: @lanes.length[lane],
    has_overlap: @lanes.has_overlap[lane] != 0,
    is_cut_short: @lanes.since_high[lane] <= settings.recovery,
  }
}

inline fn Group.leave_hit(edit self, lane: Lane16) {
  @lanes.length[lane] = 0
  @lanes.bar[lane] = @threshold[lane]
  @lanes.since_high[lane] = 0
  @lanes.peak[lane] = no_peak
  @lanes.rebound[lane] = no_rebound
  @lanes.has_overlap[lane] = 0
}

// A hit that never fell has probably lost its baseline, so that lane starts again from its `last`
// frame.
inline fn Group.settle(edit self, lane: Lane16, last: Frames, settings: Settings) {
  @lanes.length[lane] = -settings.settling
  @lanes.filters.baseline[lane] = levels_of(last.read(0), @weights)[lane]
  @lanes.filters.smoothed[lane] = 0
  @lanes.filters.shaped[lane] = 0
}

// Adds the hits that are still going on just before the sample `end`, as cut short.
pub fn Group.add_open_hits(self, end: Size, settings: Settings, edit hits: List<Hit>) {
  for lane in 0..width {
    if @lanes.length[lane] > 0 { hits.push(@hit(lane, end, settings)) }
  }
}
