// Runs 500 channels whose delays go from 0 to the longest, which is 65 of this run's periods.
// There's a flash in every 200 samples, so about 80,000 hits are waiting for their events at any
// time.
import pulses { Calibration, Delay, Detector, Gain, Settings, Threshold }
import ./checks { check }

const channels = 500
const frames = 1000
const blocks = 1000
const flash_every = 200
const longest_delay = 65_535

fn main() {
  calibration = List.filled_by(channels, channel => Calibration {
    delay: Delay(longest_delay * channel / (channels - 1)),
    gain: Gain(100 + channel),
  })

  // Each flash gives each channel two photons, and one block is played again and again.
  block = List.filled_by(frames * channels, i => {
    entry = calibration[i % channels]
    is_lit = (i / channels - entry.delay) % flash_every == 0
    if is_lit { 1000 + 2 * entry.gain } else { u16(1000) }
  })

  settings = Settings {
    shaping_shift: 0,
    settling: 1,
    review_period: frames,
    least_light: 200 * channels,
  }

  var detector = Detector(List.filled(channels, Threshold(20)), settings, calibration)
  _ = detector.push(List.filled(frames * channels, u16(1000)))

  // The flashes before this one reached only the longer cables, and have too little light.
  var next_flash = frames
  wait = settings.window + settings.event_tail + longest_delay
  for _ in 0..blocks {
    for event in detector.push(block).events {
      check(event.time == next_flash, "an event for each flash")
      check(event.time + wait <= detector.samples(), "no event before it's due")
      check(event.hits.size == channels and event.light() == 200 * channels, "all of its light")
      next_flash += flash_every
    }

    // The last period is held back by the hits that straddle its end.
    check(next_flash + wait > detector.samples() - frames, "each event once it's due")
  }

  whole = (detector.samples() - longest_delay - next_flash).ceil_div(flash_every)
  check(
    detector.finish().events.size == whole,
    "the rest of the flashes that reached every channel",
  )
}
