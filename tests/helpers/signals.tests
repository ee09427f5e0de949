// Builds one channel's samples.
import random { Rng }
import /pulses { Hit, Settings }

// Adds `height` to the eight samples from `time`. The default shaper passes 70% of that.
pub fn add_pulse(edit stream: [u16], height: Int, time: Size) {
  for edit sample in stream[time..][..8] { sample = u16(sample + height) }
}

// A flat signal, with a pulse for each `(height, time)`. A negative height makes a dip.
pub fn flat_with(pulses: [(Int, Int)], frames: Size = 8000, level: u16 = 1000) -> List<u16> {
  var stream = List.filled(frames, level)
  for (height, time) in pulses { add_pulse(edit stream, height, time) }
  stream
}

// A flat signal, with a pulse of 100 at each of `times`.
pub fn pulses_at(times: [Int], frames: Size = 8000) -> List<u16> {
  flat_with(times.map(time => (100, time)), frames)
}

// What a pulse of 100 on a flat signal gives by default. `time` is two samples after it begins.
pub fn faint_hit(time: Size) -> Hit { Hit { time, channel: 0, height: 70, length: 35 } }

// A level of about 1,000, with noise of a fifth of a threshold of 20.
pub fn quiet_stream(edit rng: Rng, frames: Size) -> List<u16> {
  List.filled_by(frames, _ => u16(rng.between(996, 1004)))
}

// A pulse of any height that the digitizer can take, on a level of 1,000. It rises for up to 16
// samples, stays for up to `longest_top`, and ends at once or with a tail of under 200 samples.
pub fn any_pulse(edit rng: Rng, longest_top: Size) -> List<Int> {
  (height, rise) = (rng.between(200, 64_535 >> rng.below(8)), rng.between(1, 16))
  var pulse = List.filled_by(rise, i => height * (i + 1) / rise)
  pulse.grow_by(rng.between(0, longest_top), height)

  kept = rng.below(16)
  while pulse[pulse.size - 1] > 0 { pulse.push(pulse[pulse.size - 1] * kept / 16) }
  pulse.map(level => 1000 + level)
}

// The samples for a signal that's measured from the end of the range that pulses move away from.
pub fn digitize(signal: [Int], settings: Settings) -> List<u16> {
  (lowest, highest) = (Int(settings.lowest_sample), Int(settings.highest_sample))
  signal.map(level => {
    sample = if settings.polarity == :positive { lowest + level } else { highest - level }
    u16(sample.clamp(lowest, highest))
  })
}
