// A made-up tank of light sensors, which stands in for the digitizers.
import random { Rng }

type Sensor { baseline: Int, dark_rate: F64, gain: Int = 160, pulse: Int = 0 }

pub type Tank { sensors: List<Sensor>, rng: Rng }

// `dark_rate` is the chance that a sensor gives a pulse by itself, in any one sample.
pub fn Tank.new(channels: Size, dark_rate: F64) -> Tank {
  var rng = random.new(1)
  sensors = List.filled_by(channels, _ => Sensor { baseline: rng.between(900, 1100), dark_rate })
  Tank { sensors, rng }
}

pub fn Tank.set_dark_rate(edit self, channel: Size, rate: F64) {
  @sensors[channel].dark_rate = rate
}

pub fn Tank.unplug(edit self, channel: Size) { @sensors[channel].gain = 0 }

// Lights about `share` of the sensors, at the next sample.
pub fn Tank.flash(edit self, share: F64) {
  for edit sensor in @sensors {
    if @rng.chance(share) { sensor.pulse += sensor.gain * @rng.between(1, 4) }
  }
}

// Returns the next frames, each with a sample for every sensor.
pub fn Tank.read(edit self, frames: Size) -> List<u16> {
  var block = List<u16>()
  for _ in 0..frames {
    for edit sensor in @sensors {
      if @rng.chance(sensor.dark_rate) { sensor.pulse += sensor.gain }

      // A digitizer clips at the top of its range.
      block.push(u16(min(sensor.baseline + sensor.pulse + @rng.between(-4, 4), 65_535)))
      sensor.pulse = sensor.pulse * 7 / 8
    }
  }

  block
}
