// The filter and the trigger for a group of channels, with one channel in each SIMD lane.
// plain.tests says the same thing for one channel, and is the place to start reading.
import masks { Lane32 }
import cpu/simd512
import ./hits { Hit }
import ./settings { Settings, Threshold }

// A group's samples for one moment fill a cache line.
pub const width = 32

// All groups take this many frames before any takes more, so a block is read nearly in order.
pub const tile_frames = 16

// Levels are in fractions of a count, and stay below 2^30. A filter only ever moves toward its
// input, so each is within 2^30 of 0 and their differences fit a lane. No `+%` or `-%` here wraps.
const fraction_bits = 14

type Row = [i32; width]

// A lane's states. From `triggered` up, it's in a hit. The last two only last until it's collected.
const armed: i32 = 0
const settling: i32 = 1
const triggered: i32 = 2
const recovering: i32 = 3
const recovered: i32 = 4
const cut_short: i32 = 5

const no_rebound: i32 = 0x7fff_ffff

pub type Group {
  first_channel: Size,
  threshold: Row,
  baseline: Row = [0; width],
  smoothed: Row = [0; width],
  shaped: Row = [0; width],
  state: Row = [settling; width],

  // The samples that are left of settling or recovering.
  countdown: Row,

  // These describe the current hit. Rising to `rebound` means that a second pulse has come.
  length: Row = [0; width],
  peak: Row = [0; width],
  rebound: Row = [no_rebound; width],
  has_overlap: Row = [0; width],

  pub readonly dead: [Int; width] = [0; width],
}

// A few frames of a group's samples. Frame i starts at `samples[i * stride]`.
pub data Tile { samples: [u16], stride: Size, frames: u8, time: Size }

// Lanes beyond the thresholds are spare. They have to be given a constant signal.
pub fn Group.new(first_channel: Size, thresholds: [Threshold], settings: Settings) -> Group {
  require thresholds.size <= width

  var threshold: Row = [1 << fraction_bits; width]
  for lane, counts in thresholds { threshold[lane] = i32(counts) << fraction_bits }
  Group { first_channel, threshold, countdown: [settings.settling; width] }
}

// Flipping every bit of a sample turns a negative pulse into a positive one.
inline fn flip_for(settings: Settings) -> u16 {
  if settings.polarity == :negative { 0xffff } else { 0 }
}

inline fn level_of(sample: u16, flip: u16) -> i32 { i32(sample ^ flip) << fraction_bits }

inline fn magnitude(value: i32) -> i32 { max(value, 0 -% value) }

// One step of a recursive low-pass filter.
inline fn follow(value: i32, target: i32, shift: Lane32) -> i32 {
  value +% ((target -% value) >> shift)
}

// Runs the group over a tile, and adds the hits that end in it.
pub simd fn Group.scan(edit self, tile: Tile, settings: Settings, edit hits: List<Hit>) {
  simd512.enable()

  flip = flip_for(settings)
  if tile.time == 0 {
    for lane in 0..width { @baseline[lane] = level_of(tile.samples[lane], flip) }
  }

  if @scan_if_quiet(tile, settings) { return }

  var dead: Row = [0; width]
  for frame in 0..Int(tile.frames) {
    samples = tile.samples[frame * tile.stride..][..width]
    tile.samples.prefetch((frame + tile_frames) * tile.stride)
    var ended = @step(samples, settings, edit dead)
    while ended != 0 {
      lane = Lane32(masks.first_set_bit(ended))
      hits.push(@hit(lane, tile.time + frame + 1))
      @leave_hit(lane, level_of(samples[lane], flip), settings)
      ended = masks.clear_first_set_bit(ended)
    }
  }

  for lane in 0..width { @dead[lane] +%= Int(dead[lane]) }
}

// Nearly always, every lane is live and stays so for a whole tile. Then only the filters have to
// run, and they fit in registers. Otherwise this changes nothing, and returns false.
inline fn Group.scan_if_quiet(edit self, tile: Tile, settings: Settings) -> Bool {
  if masks.bitmask_x32(k => @state[k] != armed) != 0 { return false }

  Settings { baseline_shift, shaping_shift, .. } = settings
  flip = flip_for(settings)
  var baseline = @baseline, smoothed = @smoothed, shaped = @shaped, farthest: Row = [0; width]
  var at: Size = 0
  for _ in 0..Int(tile.frames) {
    samples = tile.samples[at..at + width]
    tile.samples.prefetch(at + tile_frames * tile.stride)
    for k in 0..width {
      level = level_of(samples[k], flip)
      smoothed[k] = follow(smoothed[k], level -% baseline[k], shaping_shift)
      shaped[k] = follow(shaped[k], smoothed[k], shaping_shift)
      baseline[k] = follow(baseline[k], level, baseline_shift)
      farthest[k] = max(farthest[k], magnitude(shaped[k]))
    }

    at += tile.stride
  }

  if masks.bitmask_x32(k => farthest[k] >= @threshold[k]) != 0 { return false }
  (@baseline, @smoothed, @shaped) = (baseline, smoothed, shaped)
  true
}

// Takes every lane through one sample, and returns a bit for each lane whose hit has ended. Every
// `if` chooses between values, so that the loop has no branches.
inline fn Group.step(edit self, samples: [u16], settings: Settings, edit dead: Row) -> u64 {
  require samples.size == width

  // No sample of a hit, from its first to its last, moves the baseline.
  claim every k in 0..width { @state[k] < triggered or @baseline[k] == (old @baseline)[k] }

  Settings { baseline_shift, shaping_shift, recovery, longest_hit, .. } = settings
  flip = flip_for(settings)
  for k in 0..width {
    (was, threshold, baseline) = (@state[k], @threshold[k], @baseline[k])
    level = level_of(samples[k], flip)
    smoothed = follow(@smoothed[k], level -% baseline, shaping_shift)
    shaped = follow(@shaped[k], smoothed, shaping_shift)
    @smoothed[k] = smoothed
    @shaped[k] = shaped

    // Outside a hit these start afresh at each sample, in case it's the one that triggers.
    was_in_hit = was >= triggered
    is_over = shaped >= threshold
    length = if was_in_hit { @length[k] +% 1 } else { 1 }
    peak = if was_in_hit { max(@peak[k], shaped) } else { shaped }
    earlier_rebound = if was_in_hit { @rebound[k] } else { no_rebound }
    rebound = if peak -% shaped >= threshold { shaped +% threshold } else { no_rebound }
    overlaps = (shaped >= earlier_rebound) | ((was == recovering) & is_over)
    @length[k] = length
    @peak[k] = peak
    @rebound[k] = min(earlier_rebound, rebound)
    @has_overlap[k] = if overlaps { 1 } else if was_in_hit { @has_overlap[k] } else { 0 }

    countdown = if (was == armed) | (was == triggered) { recovery } else { @countdown[k] -% 1 }
    var state = was
    state = if (was == triggered) & (shaped < threshold >> 1) { recovering } else { state }
    state = if (was == recovering) & (countdown == 0) { recovered } else { state }
    state = if (was != settling) & is_over { triggered } else { state }

    // An armed lane is deaf, and so dead, while its signal is a threshold below its baseline.
    dead[k] +%= if (state == armed) & (magnitude(shaped) < threshold) { 0 } else { 1 }
    state = if (was == settling) & (countdown == 0) { armed } else { state }

    // The new state decides this, since the sample that triggers is already part of the hit.
    followed = follow(baseline, level, baseline_shift)
    @baseline[k] = if state < triggered { followed } else { baseline }

    is_in_hit = (state == triggered) | (state == recovering)
    @state[k] = if is_in_hit & (length == longest_hit) { cut_short } else { state }
    @countdown[k] = countdown
  }

  masks.bitmask_x32(k => @state[k] >= recovered)
}

// Describes a lane's hit, as it stands just before the sample `end`.
fn Group.hit(self, lane: Lane32, end: Size) -> Hit {
  Hit {
    time: end - @length[lane],
    channel: @first_channel + lane,
    height: (Int(@peak[lane]) + (1 << (fraction_bits - 1))) >> fraction_bits,
    length: @length[lane],
    has_overlap: @has_overlap[lane] != 0,
    is_cut_short: @state[lane] != recovered,
  }
}

// A hit that never fell has probably lost its baseline, so that lane starts again from `level`.
fn Group.leave_hit(edit self, lane: Lane32, level: i32, settings: Settings) {
  if @state[lane] == recovered {
    @state[lane] = armed
    return
  }

  @state[lane] = settling
  @countdown[lane] = settings.settling
  @baseline[lane] = level
  @smoothed[lane] = 0
  @shaped[lane] = 0
}

// Adds the hits that are still going on just before the sample `end`, as cut short.
pub fn Group.add_open_hits(self, end: Size, edit hits: List<Hit>) {
  for lane in 0..width {
    if @state[lane] >= triggered { hits.push(@hit(lane, end)) }
  }
}
