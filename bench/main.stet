// Times a detector of 500 channels on one core, from a quiet tank to one that's never quiet.
import pulses { Detector, Threshold }
import /demo/tank { Tank }

const channels = 500
const block_frames = 4096

// The recording is played several times over. At 131 MB, it's too large for most caches.
const blocks = 32
const plays = 32

fn time_run(dark_rate: F64) {
  var sensors = Tank(channels, dark_rate)
  recording = List.filled_by(blocks, _ => sensors.read(block_frames))

  start = Clock.monotonic()
  var detector = Detector(List.filled(channels, Threshold(20))), hits = 0
  for _ in 0..plays {
    for block in recording { hits += detector.push(block).hits.size }
  }

  hits += detector.finish().hits.size
  seconds = (Clock.monotonic() - start).float_seconds()
  speed = F64(channels * detector.samples()) / seconds / 1e9
  Console.print("dark rate {dark_rate}: {hits} hits, {speed.to_fixed(2)} billion samples a second")
}

fn main() {
  for dark_rate in [0.0, 0.000_02, 0.000_2, 0.01] { time_run(dark_rate) }
}
