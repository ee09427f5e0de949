// A made-up tank of light sensors, which stands in for the digitizers.
import pulses { Calibration, Delay, Gain }
import random { Rng }

type Sensor { baseline: Int, dark_rate: F64, gain: Int = 160, delay: Delay = 0, pulse: Int = 0 }

// A flash's pulse that's on its way down a cable.
type Delivery { time: Int, channel: Size, height: Int }

pub type Tank { sensors: List<Sensor>, rng: Rng, time: Int = 0, deliveries: List<Delivery> = [] }

// `dark_rate` is the chance that a sensor gives a pulse by itself, in any one sample.
pub fn Tank.new(channels: Size, dark_rate: F64) -> Tank {
  var rng = random.new(1)
  sensors = List.filled_by(channels, _ => Sensor { baseline: rng.between(900, 1100), dark_rate })
  Tank { sensors, rng }
}

pub fn Tank.set_dark_rate(edit self, channel: Size, rate: F64) {
  @sensors[channel].dark_rate = rate
}

pub fn Tank.unplug(edit self, channel: Size) { @sensors[channel].gain = 0 }

// Gives each sensor a cable and a gain of its own, and returns the calibration that they need.
pub fn Tank.vary(edit self, longest_delay: Delay) -> List<Calibration> {
  for edit sensor in @sensors {
    sensor.delay = Delay(@rng.between(0, longest_delay))
    sensor.gain = @rng.between(100, 240)
  }

  // The default shaper passes 45% of a pulse's height.
  @sensors.map(sensor => Calibration { delay: sensor.delay, gain: Gain(sensor.gain * 45 / 100) })
}

// Lights about `share` of the sensors, at the next sample, with one to four photons each.
pub fn Tank.flash(edit self, share: F64) {
  for channel, sensor in @sensors {
    if @rng.chance(share) {
      height = sensor.gain * @rng.between(1, 4)
      @deliveries.push(Delivery { time: @time + sensor.delay, channel, height })
    }
  }
}

// Returns the next frames, each with a sample for every sensor.
pub fn Tank.read(edit self, frames: Size) -> List<u16> {
  var block = List<u16>()
  for _ in 0..frames {
    now = @time
    for delivery in @deliveries {
      if delivery.time == now { @sensors[delivery.channel].pulse += delivery.height }
    }

    @deliveries.retain(delivery => delivery.time > now)
    @time += 1
    for edit sensor in @sensors {
      if @rng.chance(sensor.dark_rate) { sensor.pulse += sensor.gain }

      // A digitizer clips at the top of its range.
      block.push(u16(min(sensor.baseline + sensor.pulse + @rng.between(-4, 4), 65_535)))
      sensor.pulse = sensor.pulse * 7 / 8
    }
  }

  block
}
