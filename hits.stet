import ./settings { Calibration }

// A pulse on one channel, from its trigger to the end of the channel's recovery.
pub data Hit {
  // The sample at which the shaped signal had risen by the threshold. A run's first sample is 0.
  time: Size,
  channel: Size,

  // The top of the shaped pulse, in counts above the baseline.
  height: Int,

  // How many samples the channel was dead for, starting with the one at `time`.
  length: Int,

  // Another pulse came before this one was over, so `height` may have some of both. Or the hit
  // triggered on the first sample after settling, so `height` may be too low.
  has_overlap: Bool = false,

  // The hit reached `longest_hit` or the end of the run, so `height` may be too low.
  is_cut_short: Bool = false,

  // The channel was masked as noisy at `time`, so the hit is in no event.
  is_masked: Bool = false,

  // Its channel's delay and gain.
  calibration: Calibration = Calibration {},
}

// The hit's time less its channel's delay. It may be negative.
pub fn Hit.arrival(self) -> Int { @time - Int(@calibration.delay) }

// The hit's light in hundredths of a photon, to the nearest one, with halves going up.
pub fn Hit.light(self) -> Int {
  claim -@calibration.gain < 2 * (result * @calibration.gain - 100 * @height) <= @calibration.gain
  claim result == light_of(self)

  gain = Int(@calibration.gain)
  (200 * @height + gain).floor_div(2 * gain)
}

// Gives each hit its channel's entry.
pub fn calibrate(edit hits: [Hit], calibration: [Calibration]) {
  proved require every hit in hits { hit.channel < calibration.size }
  claim every i, hit in old hits {
    hits[i] == Hit { ..hit, calibration: calibration[hit.channel] }
  }

  for edit hit in hits { hit.calibration = calibration[hit.channel] }
}

// The rest are terms for claims.

pub spec fn light_of(hit: Hit) -> Int {
  opaque

  claim if hit.height >= 0 { result >= 0 }

  (200 * hit.height + hit.calibration.gain).floor_div(2 * hit.calibration.gain)
}

pub spec fn unmasked(hits: [Hit]) -> List<Hit> { hits.filter(hit => not hit.is_masked) }

// By arrival, and then by channel.
pub spec fn are_by_arrival(hits: [Hit]) -> Bool {
  every j in 0..hits.size {
    every i in 0..j {
      (hits[i].arrival(), hits[i].channel) <= (hits[j].arrival(), hits[j].channel)
    }
  }
}

// By time, and then by channel.
pub spec fn are_in_order(hits: [Hit]) -> Bool {
  every j in 0..hits.size {
    every i in 0..j {
      (hits[i].time, hits[i].channel) <= (hits[j].time, hits[j].channel)
    }
  }
}
