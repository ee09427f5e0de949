// The trigger for a group of channels, with one channel in each SIMD lane. It takes one sample at a
// time, and groups.stet decides which tiles need it.
import masks { Lane16 }
import ./filters { Filters, Row, are_levels, fits, full_scale, follow, fraction_bits, width }
import ./hits { Hit }
import ./model { Channel, Found }
import ./settings { Settings }

part proofs/lanes

// A sharp dip is 2^4 thresholds deep.
const sharp_dip_shift = 4

const no_peak: i32 = -0x8000_0000
const no_rebound: i32 = 0x7fff_ffff

// The reasons to doubt a hit's height, which is then reported with an overlap. A lane is
// `unsettled` from when it begins to settle until it has stayed armed for a sample, since a pulse
// that triggers it by then may have begun earlier. They share a row, as a second one makes a busy
// run on AVX2 a sixth slower.
const no_doubt: i32 = 0
const unsettled: i32 = 1
const second_pulse: i32 = -1

// Each lane's state, in counters that take fewer instructions to step than named states would:
//
//     settling     length < 0
//     armed        length == 0
//     triggered    length > 0, and since_high == 0
//     recovering   length > 0, and since_high > 0
pub data Lanes {
  filters: Filters = Filters {},

  // The level at which the digitizer clips a pulse.
  top: Row,

  // The samples in the current hit, or minus those that are left of settling.
  length: Row,

  // What's left of the last hit's tail, which an armed lane judges its signal from. It's 0 in any
  // other state.
  floor: Row = [0; width],

  // A signal is high if it's `bar` above that, which is the threshold, or half of it while
  // triggered.
  bar: Row,
  since_high: Row = [0; width],

  // How much is used up of the allowance of low samples, for which the baseline is held.
  spent: Row = [0; width],

  // These describe the current hit. Rising to `rebound` means that a second pulse has come.
  peak: Row = [no_peak; width],
  rebound: Row = [no_rebound; width],

  // The reason to doubt the current hit, or else one that the lane would trigger on next.
  doubt: Row = [unsettled; width],
}

// Every lane starts by settling.
pub inline fn Lanes.new(thresholds: Row, top: Row, settings: Settings) -> Lanes {
  Lanes { top, length: [-settings.settling; width], bar: thresholds }
}

// A live channel may need two thresholds, so the digitizer has to have that many above its
// baseline.
pub inline fn lacks_room(baseline: i32, top: i32, threshold: i32) -> Bool {
  (top -% baseline) >> 1 < threshold
}

// A sample that's far enough below its baseline is low, without waiting for the shaper to show it.
// So many thresholds may not fit a lane, so the depth is divided instead.
pub inline fn is_sharp_dip(signal: i32, threshold: i32) -> Bool {
  (0 -% signal) >> sharp_dip_shift >= threshold
}

// A floor is in whole counts, so that it gets to 0 though the filters never quite do.
inline fn floor_at(shaped: i32) -> i32 { (max(shaped, 0) >> fraction_bits) << fraction_bits }

// Takes every lane through one sample, and returns a bit for each lane but those whose hit has
// ended. Every `if` chooses between values, so that the loop has no branches.
pub inline fn Lanes.step(
  edit self,
  levels: Row,
  thresholds: Row,
  settings: Settings,
  edit dead: Row,
) -> u16 {
  proved require are_levels(levels, settings.polarity)
  proved require every k in 0..width {
    @lane(k).is_sound(thresholds[k], settings) and @lane(k).is_going(settings) and dead[k] < 1 << 30
  }

  // One step of a lane is one step of the plain version, and is counted as dead just when that is.
  claim @has_stepped(old self, dead, old dead, result, levels, thresholds, settings)

  // No sample of a hit, from its first to its last, moves the baseline.
  claim every k in 0..width {
    @length[k] <= 0 or @filters.baseline[k] == (old @filters.baseline)[k]
  }

  @filters.shape(levels, settings)
  spec start = self
  for k in 0..width {
    invariant every j in k..width { @lane(j) == start.lane(j) and dead[j] == (old dead)[j] }
    invariant every j in 0..k {
      @lane(j).has_sensed((old self).lane(j), levels[j], thresholds[j], settings)
    }

    invariant every j in 0..k {
      is_live = (old self).lane(j).plain(thresholds[j], settings).listens(levels[j], settings)
      dead[j] == (old dead)[j] + Int(not is_live)
    }

    (threshold, baseline, shaped) = (thresholds[k], @filters.baseline[k], @filters.shaped[k])
    was_in_hit = @length[k] > 0
    rise = shaped -% @floor[k]
    is_high = (@length[k] >= 0) & (rise >= @bar[k])
    @bar[k] = if is_high { threshold >> 1 } else { threshold }
    @floor[k] = if is_high { 0 } else { min(@floor[k], floor_at(shaped)) }

    // The allowance covers a low sample while any is left, and a quiet sample gives one back.
    is_counting = is_high | (@length[k] != 0)
    is_low = (rise <= 0 -% threshold) | is_sharp_dip(levels[k] -% baseline, threshold)
    is_quiet = (not is_counting) & (not is_low)
    is_covered = (not is_counting) & is_low & (@spent[k] < settings.longest_hit)
    refilled = if is_quiet { max(@spent[k] -% 1, 0) } else { @spent[k] }
    @spent[k] = if is_covered { @spent[k] +% 1 } else { refilled }

    // The sample that triggers is already part of the hit. The next sample waits for this baseline,
    // and making these three choices as one would take a tenth longer.
    followed = if was_in_hit {
      baseline
    } else {
      follow(baseline, levels[k], settings.baseline_shift)
    }

    held = if is_covered { baseline } else { followed }
    @filters.baseline[k] = if is_high { baseline } else { held }

    // A lane that stays armed for a sample is no longer unsettled.
    doubt = if is_counting { @doubt[k] } else { no_doubt }

    // Only a hit has a peak, so only a hit can fall from it.
    @peak[k] = if is_high { max(@peak[k], shaped) } else { @peak[k] }
    overlaps = (shaped >= @rebound[k]) | (is_high & (@since_high[k] > 0))
    @doubt[k] = if overlaps { second_pulse } else { doubt }
    rebound = shaped +% threshold
    @rebound[k] = if rebound <= @peak[k] { min(@rebound[k], rebound) } else { @rebound[k] }
    @since_high[k] = if is_high {
      0
    } else if was_in_hit {
      @since_high[k] +% 1
    } else {
      @since_high[k]
    }

    // An armed lane is deaf, and so dead, while its signal is low or there's no room for a pulse.
    is_live = is_quiet & (not lacks_room(baseline, @top[k], threshold))
    dead[k] = if is_live { dead[k] } else { dead[k] +% 1 }
    @length[k] = if is_counting { @length[k] +% 1 } else { @length[k] }
  }

  masks.bitmask_x16(
    k => (@since_high[k] <= settings.recovery) & (@length[k] != settings.longest_hit)
  )
}

// Describes a lane's hit, as it stands just before the sample `end`.
pub inline fn Lanes.hit(self, lane: Lane16, channel: Size, end: Size, settings: Settings) -> Hit {
  Hit {
    time: end - @length[lane],
    channel,
    height: (Int(@peak[lane]) + (1 << (fraction_bits - 1))) >> fraction_bits,
    length: @length[lane],
    has_overlap: @doubt[lane] != no_doubt,
    is_cut_short: @since_high[lane] <= settings.recovery,
  }
}

// Arms a lane whose hit has ended.
pub inline fn Lanes.leave_hit(edit self, lane: Lane16, threshold: i32) {
  @length[lane] = 0
  @floor[lane] = floor_at(@filters.shaped[lane])
  @bar[lane] = threshold
  @since_high[lane] = 0
  @peak[lane] = no_peak
  @rebound[lane] = no_rebound
  @doubt[lane] = no_doubt
}

// A hit that never fell has probably lost its baseline, so that lane starts again from the hit's
// last level.
pub inline fn Lanes.settle(edit self, lane: Lane16, level: i32, settings: Settings) {
  @length[lane] = -settings.settling
  @floor[lane] = 0
  @spent[lane] = 0
  @doubt[lane] = unsettled
  @filters.baseline[lane] = level
  @filters.smoothed[lane] = 0
  @filters.shaped[lane] = 0
}

// Every lane is armed, has a floor of 0 and is no longer unsettled. While such a lane stays live,
// only its filters and its allowance change.
pub inline fn Lanes.are_calm(self) -> Bool {
  masks.bitmask_x16(k => (@length[k] | @floor[k] | @doubt[k]) != 0) == 0
}

// Each frame in which a lane was live gives back one of its allowance.
pub inline fn Lanes.give_back(edit self, frames: Size, settings: Settings) {
  given = i32(min(frames, settings.longest_hit))
  for k in 0..width { @spent[k] = max(@spent[k] -% given, 0) }
}

// This is spelled out for the same reason as `Filters.row_by_row`.
pub inline fn Lanes.row_by_row(self) -> Lanes {
  Lanes {
    filters: @filters.row_by_row(),
    top: @top,
    length: @length,
    floor: @floor,
    bar: @bar,
    since_high: @since_high,
    spent: @spent,
    peak: @peak,
    rebound: @rebound,
    doubt: @doubt,
  }
}
