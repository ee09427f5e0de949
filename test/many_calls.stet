// Unmasks 499 channels in every period of a run, while one endless hit on channel 0 keeps all of
// those periods waiting to be judged. The other channels have a burst in every even period, and are
// over half of the limit in every odd one.
import pulses { Detector, Settings, Threshold }
import ./checks { check }

const channels = 500
const period = 40
const periods = 2000

fn period_with(spikes: [Int]) -> List<u16> {
  List.filled_by(period * channels, i => {
    is_high = i % channels == 0 or spikes.has(i / channels)
    if is_high { 1100 } else { u16(1000) }
  })
}

fn main() {
  settings = Settings {
    shaping_shift: 0,
    recovery: 1,
    longest_hit: i32.max_value(),
    settling: 1,
    review_period: period,
    most_hits: 1,
    window: 1,
    event_tail: 1,
  }

  var detector = Detector(List.filled(channels, Threshold(20)), settings)
  _ = detector.push(List.filled(period * channels, u16(1000)))

  (burst, flash) = (period_with([10, 20]), period_with([10]))
  for index in 1..periods {
    for channel in 1..channels { detector.unmask(channel) }
    found = detector.push(if index % 2 == 0 { burst } else { flash })
    check(found.hits.is_empty(), "every period to wait")
  }

  found = detector.finish()
  check(
    found.events.map(event => event.time)
      == List.filled_by(periods / 2, i => (2 * i + 1) * period + 10),
    "an event for each flash, and none for a burst",
  )

  check(found.events.all(event => event.hits.size == channels - 1), "all of each flash's hits")
  check(found.mask_log.size == (periods - 2) * (channels - 1), "an entry for each change")
  check(
    found.mask_log.all(entry => entry.is_masked == (entry.time / period % 2 == 0)),
    "a masking for each burst, and an unmasking after it",
  )
}
