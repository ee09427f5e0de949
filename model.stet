// The plain version as the proofs see it: one channel, one sample at a time, in exact numbers. It
// calls none of the package's code, and is never built. plain.tests has one that the tests can run.
import ./settings { Polarity, Settings, Shift }

// The filters work in fractions of a count.
pub const count = 16_384

// A sample, measured from the middle of the digitizer's range in the direction of a pulse.
pub spec fn level_of(sample: Int, polarity: Polarity) -> Int {
  count * if polarity == :negative { 32_768 - sample } else { sample - 32_768 }
}

// One step of a recursive low-pass filter.
pub spec fn follow(value: Int, target: Int, shift: Shift) -> Int {
  opaque

  // A filter only ever moves toward its input.
  claim min(value, target) <= result <= max(value, target)

  value + (target - value).floor_div(1 << shift)
}

pub spec data Filters { baseline: Int, smoothed: Int, shaped: Int }

pub spec fn Filters.shape(self, level: Int, settings: Settings) -> Filters {
  smoothed = follow(@smoothed, level - @baseline, settings.shaping_shift)
  Filters { ..self, smoothed, shaped: follow(@shaped, smoothed, settings.shaping_shift) }
}

// Takes all of the filters through a sample that's in no hit.
pub spec fn Filters.step(self, level: Int, settings: Settings) -> Filters {
  Filters { ..@shape(level, settings), baseline: follow(@baseline, level, settings.baseline_shift) }
}

pub spec fn Filters.after(self, levels: [Int], settings: Settings) -> Filters {
  last = levels.last() else return self
  @after(levels[..levels.size - 1], settings).step(last, settings)
}

// The shaped signal never gets as far as `threshold` from the baseline, in either direction.
pub spec fn Filters.stay_within(self, threshold: Int, levels: [Int], settings: Settings) -> Bool {
  levels.is_empty()
    or (@stay_within(threshold, levels[..levels.size - 1], settings)
      and -threshold < @after(levels, settings).shaped < threshold)
}
