// What a run can be tuned by. Times are in samples, and heights are in the digitizer's counts.

// How far the shaped signal has to rise to trigger a channel. That's from the baseline, or from
// what's left of the last hit's tail.
pub type Threshold = u16 where it >= 1

// A filter's time constant is 2^shift samples. The filters keep 14 bits below a count, so at 12
// they still settle to within a quarter of one.
pub type Shift = Int where 0 <= it <= 12

// A time that a trigger counts off in its 32-bit lane.
pub type Span = i32 where it >= 1

// Any other time.
pub type Period = Size where it >= 1

pub type ChannelCount = Size where it >= 1
pub type Polarity = positive | negative

pub type Delay = u16
pub type Gain = u16 where it >= 1

// One channel's entry in a run's calibration.
pub data Calibration {
  // How late the channel's pulses reach the digitizer.
  delay: Delay = 0,

  // The height of one photon's hit.
  gain: Gain = 100,
}

pub data Settings {
  // Which way a pulse moves the samples.
  polarity: Polarity = :positive,

  // The digitizer's range, such as 0 to 16_383 for one of 14 bits. A channel is dead while its
  // baseline is less than two thresholds from the end that pulses move toward.
  lowest_sample: u16 = 0,
  highest_sample: u16 = 65_535,

  // How slowly the baseline follows the samples between pulses.
  baseline_shift: Shift = 8,

  // How much each of the shaper's two stages smooths a pulse. At 0 they pass it on unchanged.
  shaping_shift: Shift = 2,

  // How long a channel waits after a pulse has fallen, before it's armed again.
  recovery: Span = 16,

  // How long a hit may last before it's cut short, and its channel looks for a new baseline. It's
  // also how long the baseline is held through a dip, before it follows that as a step down.
  longest_hit: Span = 1024,

  // How long a channel looks for its baseline, both then and at the start of a run.
  settling: Span = 2048,

  // Channels are judged once for each period of this length.
  review_period: Period = 1_000_000,

  // A channel with more hits than this in a period is noisy, and is masked from that period's
  // start. So is one with more than `review_period / (16 * (longest_hit + settling))` that are cut
  // short, and more than 1. It's unmasked from the start of a whole period that's at or under half
  // of both limits, or by hand with `unmask`.
  most_hits: Size = 200,

  // A channel that has had no hit for this long is silent.
  silent_after: Period = 2_000_000,

  // A hit opens an event if the unmasked hits that arrive within the window that starts with it,
  // counting itself, are on this many channels and have this much light together, in hundredths of
  // a photon.
  coincidence: ChannelCount = 4,
  least_light: Size = 0,
  window: Period = 8,

  // How long an event goes on taking hits after its window. Keep it at least as long as the window,
  // so that a stray hit just before a flash can't split the flash in two.
  event_tail: Size = 24,
}
