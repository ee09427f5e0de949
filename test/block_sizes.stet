// Tests run on one core and a lane at a time, so this checks a real build. Long blocks are shared
// among the cores and coast, while short ones do neither, and both have to give the same answers.
import pulses { ChannelReport, Detector, Findings, Settings, Threshold }
import /demo/tank { Tank }
import ./checks { check }

const channels = 500
const frames = 40_000

fn play(
  recording: [u16],
  block_frames: Size,
  settings: Settings,
) -> (Findings, List<ChannelReport>) {
  thresholds =
    List.filled_by(channels, channel => Threshold(if channel % 97 == 0 { 4 } else { 20 }))
  var detector = Detector(thresholds, settings), parts = List<Findings>()
  for block in recording.chunks(block_frames * channels) { parts.push(detector.push(block)) }
  parts.push(detector.finish())

  found = Findings {
    hits: parts.flat_map(part => part.hits),
    events: parts.flat_map(part => part.events),
    mask_log: parts.flat_map(part => part.mask_log),
  }

  (found, detector.channels())
}

fn main() {
  var sensors = Tank(channels, 0.000_1)
  sensors.set_dark_rate(7, 0.01)
  var recording = sensors.read(frames / 2)
  sensors.flash(0.3)
  recording.append(sensors.read(frames / 2))

  for shaping_shift in 0..=4 {
    settings = Settings { shaping_shift, review_period: 15_000, most_hits: 20 }
    expected = play(recording, 7, settings)
    check(not expected.0.events.is_empty(), "an event for the flash")
    for block_frames in [1000, 4096, frames] {
      check(
        play(recording, block_frames, settings) == expected,
        "the same from blocks of {block_frames}, with a shaping shift of {shaping_shift}",
      )
    }
  }
}
