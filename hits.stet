import ./settings { Calibration }

// A pulse on one channel, from its trigger to the end of the channel's recovery.
pub data Hit {
  // The sample at which the shaped signal reached the threshold. A run's first sample is 0.
  time: Size,
  channel: Size,

  // The top of the shaped pulse, in counts above the baseline.
  height: Int,

  // How many samples the channel was dead for, starting with the one at `time`.
  length: Int,

  // Another pulse came before this one was over, so `height` may have some of both.
  has_overlap: Bool = false,

  // The hit reached `longest_hit` or the end of the run, so `height` may be too low.
  is_cut_short: Bool = false,

  // The channel was masked as noisy at `time`, so the hit is in no event.
  is_masked: Bool = false,

  // Its channel's delay and gain.
  calibration: Calibration = Calibration {},
}

// The hit's time less its channel's delay. It may be negative.
pub fn Hit.arrival(self) -> Int { @time - Int(@calibration.delay) }

// The hit's light in hundredths of a photon, to the nearest one, with halves going up.
pub fn Hit.light(self) -> Int {
  claim -@calibration.gain < 2 * (result * @calibration.gain - 100 * @height) <= @calibration.gain

  gain = Int(@calibration.gain)
  (200 * @height + gain).floor_div(2 * gain)
}

// By time, and then by channel.
pub spec fn are_in_order(hits: [Hit]) -> Bool {
  every j in 0..hits.size {
    every i in 0..j {
      (hits[i].time, hits[i].channel) <= (hits[j].time, hits[j].channel)
    }
  }
}
