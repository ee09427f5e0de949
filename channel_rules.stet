// The rules about what one channel makes of its samples, which are 7 to 10 in NOTES.md. They're
// claimed of the plain version, and rule 1 in rules.stet carries them over to a detector. The terms
// that a claim needs come just before it.
part of model

// Rule 7. No sample of a hit moves the baseline, except the last of one that's cut short.
pub proof fn no_hit_moves_the_baseline(channel: Channel, level: Int, settings: Settings) {
  spec next = channel.step(level, settings)
  spec has_ended = next.hits != channel.hits
  claim if has_ended and next.hits.last() is some(hit) and hit.is_cut_short {
    next.trigger.filters.baseline == level
  } else if has_ended or next.trigger.state.pulse() is not none {
    next.trigger.filters.baseline == channel.trigger.filters.baseline
  } else {
    channel.trigger.state.pulse() is none
  }
}

// Rule 8. Wherever a sample is counted as live, the channel would have triggered on it if it had
// been higher by what the shaper turns into two thresholds.
pub proof fn a_live_channel_can_hear(channel: Channel, level: Int, pulse: Int, settings: Settings) {
  spec gain = 1 << settings.shaping_shift

  require channel.step(level, settings).live > channel.live,
    pulse >= 2 * channel.trigger.threshold * gain * gain

  claim channel.sense(level + pulse, settings).trigger.state is :triggered(_)

  pulse_raises_the_signal(
    channel.trigger.filters,
    level,
    pulse,
    2 * channel.trigger.threshold,
    settings,
  )
}

// The rest of rule 8. A digitizer can't give a sample beyond its range, so wherever one is counted
// as live, that range has room for two thresholds on top of the baseline. The floor takes up less
// than one of them.
pub proof fn a_live_channel_has_room(
  samples: [u16],
  thresholds: [Threshold],
  index: Int,
  level: Int,
  settings: Settings,
) {
  require 0 <= index < thresholds.size

  spec channel = run(samples, thresholds, index, settings)
  spec needed = channel.trigger.filters.baseline + 2 * thresholds[index] * count

  require channel.step(level, settings).live > channel.live

  claim level_of(settings.lowest_sample, settings.polarity) >= needed
    or level_of(settings.highest_sample, settings.polarity) >= needed
  claim channel.trigger.floor < thresholds[index] * count

  run_keeps_its_limits(samples, thresholds, index, settings)
}

// Rule 9. The allowance is full all through settling, and a low sample that it covers uses up one
// and leaves the baseline alone.
pub proof fn no_covered_sample_moves_the_baseline(
  samples: [u16],
  thresholds: [Threshold],
  index: Int,
  level: Int,
  settings: Settings,
) {
  require 0 <= index < thresholds.size

  spec channel = run(samples, thresholds, index, settings)
  spec (now, next) = (channel.trigger, channel.step(level, settings).trigger)
  spec threshold = thresholds[index] * count
  spec is_low = now.state is :armed
    and next.state is :armed
    and (next.filters.shaped <= now.floor - threshold
      or now.filters.baseline - level >= 16 * threshold)
  claim if now.state is :settling(_) { next.allowance == settings.longest_hit }
  claim if is_low and now.allowance > 0 {
    next.filters.baseline == now.filters.baseline and next.allowance == now.allowance - 1
  }

  run_keeps_its_limits(samples, thresholds, index, settings)
}

// A steady signal at `rest` has one dip, from `start` up to `end`. That comes after settling, lasts
// no longer than a hit may, and is 16 thresholds deep, or else deep enough for the shaper to show
// a threshold of it at once.
spec fn is_brief_dip(
  levels: [Int],
  rest: Int,
  start: Int,
  end: Int,
  threshold: Threshold,
  settings: Settings,
) -> Bool {
  gain = 1 << settings.shaping_shift
  settings.settling <= start <= end <= start + settings.longest_hit
    and every time, level in levels {
      if start <= time < end {
        rest - level >= threshold * count * min(gain * gain, 16)
      } else {
        level == rest
      }
    }
}

// Rule 9, for one dip. No light came, so there's no hit, in the dip or at any time after it. Nor
// has the baseline moved.
pub proof fn a_brief_dip_makes_no_hit(
  levels: [Int],
  rest: Int,
  start: Int,
  end: Int,
  threshold: Threshold,
  settings: Settings,
) {
  require not levels.is_empty(), is_brief_dip(levels, rest, start, end, threshold, settings)

  spec channel = Channel.new(threshold, settings).hear(levels, settings)
  claim channel.hits.is_empty() and channel.open_hits().is_empty()
  claim channel.trigger.filters.baseline == rest

  dip_is_covered(levels, rest, start, end, threshold, settings)
}

// Where a filter that's never held gets to, with this many steps toward a steady input.
spec fn followed(value: Int, target: Int, steps: Int, shift: Shift) -> Int {
  decreases steps

  // It gets all the way down in the end.
  claim if target <= value { target <= result <= max(target, value - max(steps, 0)) }

  if steps <= 0 {
    value
  } else {
    follow(followed(value, target, steps - 1, shift), target, shift)
  }
}

// The channel is armed, with no pulse on its way through the shaper, and its baseline isn't below
// `level`.
spec fn Trigger.is_quiet_above(self, level: Int) -> Bool {
  @state is :armed
    and @filters.smoothed < @threshold
    and @filters.shaped < @threshold
    and level <= @filters.baseline
}

// Rule 9, for a step down. At any point of a run, an armed channel's signal drops to `level` and
// stays there. After `longest_hit` samples, its baseline comes down at least half as fast as one
// that was never held, and there's no hit.
pub proof fn a_step_down_is_taken_up(
  samples: [u16],
  thresholds: [Threshold],
  index: Int,
  level: Int,
  levels: [Int],
  settings: Settings,
) {
  require 0 <= index < thresholds.size, every each in levels { each == level }

  spec channel = run(samples, thresholds, index, settings)

  require channel.trigger.is_quiet_above(level)

  spec (baseline, later) = (channel.trigger.filters.baseline, channel.after(levels, settings))
  spec steps = (levels.size - settings.longest_hit) / 2
  claim level
    <= later.trigger.filters.baseline
    <= followed(baseline, level, steps, settings.baseline_shift)
  claim later.hits == channel.hits and later.open_hits().is_empty()

  run_keeps_its_limits(samples, thresholds, index, settings)
  step_is_followed(channel, level, levels, settings)
  more_steps_go_lower(
    baseline,
    level,
    steps,
    steps_followed(channel, levels, settings),
    settings.baseline_shift,
  )
}

// `levels` is a `tail` that never rises, under noise that spans less than a threshold.
spec fn is_noisy_tail(levels: [Int], tail: [Int], threshold: Threshold) -> Bool {
  levels.size == tail.size and every time in 0..tail.size {
    0 <= levels[time] - tail[time] <= (threshold - 1) * count
      and every earlier in 0..time { tail[earlier] >= tail[time] }
  }
}

// A pulse has both of the shaper's stages at half a threshold or more, and hasn't ended a hit yet.
spec fn Trigger.is_lit(self) -> Bool {
  @state is not :recovering(_, _) and min(@filters.smoothed, @filters.shaped) >= @threshold / 2
}

// Rule 10. At any point of a run, a pulse has lit a channel, and from then on it only falls. That's
// at most one hit, counting the one that may be going on.
pub proof fn a_tail_makes_no_second_hit(
  samples: [u16],
  thresholds: [Threshold],
  index: Int,
  levels: [Int],
  tail: [Int],
  settings: Settings,
) {
  require 0 <= index < thresholds.size, is_noisy_tail(levels, tail, thresholds[index])

  spec channel = run(samples, thresholds, index, settings)

  require channel.trigger.is_lit()

  spec later = channel.after(levels, settings)
  claim later.hits.size + later.open_hits().size <= channel.hits.size + 1

  run_keeps_its_limits(samples, thresholds, index, settings)
  tail_is_followed(channel, levels, tail, tail.last() else 0, thresholds[index], settings)
}

// The rest of rule 10. A channel is lit from the first sample of any hit that doesn't come as
// settling ends, so `a_tail_makes_no_second_hit` applies from there.
pub proof fn a_trigger_lights_its_channel(
  samples: [u16],
  thresholds: [Threshold],
  index: Int,
  level: Int,
  settings: Settings,
) {
  require 0 <= index < thresholds.size

  spec channel = run(samples, thresholds, index, settings)
  spec (now, next) = (channel.trigger, channel.step(level, settings).trigger)

  require now.state is :armed, not now.has_just_settled, next.state is :triggered(_)

  claim next.is_lit()

  run_keeps_its_limits(samples, thresholds, index, settings)
}

// When settling ends before the hit at `index`, if it does.
spec fn settled_before(hits: [Found], index: Int, settings: Settings) -> Int? {
  before = hits.get(index - 1) else return settings.settling
  if before.is_cut_short { before.time + before.length + settings.settling } else { none }
}

// Each hit that triggers on the first sample after any settling has an overlap.
spec fn warn_of_settling(hits: [Found], settings: Settings) -> Bool {
  every index, hit in hits {
    hit.has_overlap or settled_before(hits, index, settings) != hit.time
  }
}

// This one has no number, and is in README.md. A pulse that began while its channel was settling
// may read low, so the crew has to be warned.
pub proof fn a_hit_as_settling_ends_has_an_overlap(
  samples: [u16],
  thresholds: [Threshold],
  index: Int,
  settings: Settings,
) {
  require 0 <= index < thresholds.size

  spec channel = run(samples, thresholds, index, settings)
  claim warn_of_settling(channel.hits + channel.open_hits(), settings)

  levels = levels_in(samples, thresholds.size, index, settings.polarity)
  after_warns(
    Channel.new(thresholds[index], settings).with_baseline(levels.first() else 0),
    levels,
    settings,
  )
}
