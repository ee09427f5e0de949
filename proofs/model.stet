// Facts about the plain version that the other proofs use.
part of model

pub proof fn found_joins(first: [Hit], second: [Hit], channel: Int) {
  claim found_on(first + second, channel) == found_on(first, channel) + found_on(second, channel)
}

pub proof fn found_pushed(hits: [Hit], hit: Hit) {
  claim every channel: Int {
    found_on(hits + [hit], channel)
      == if channel == hit.channel {
        found_on(hits, channel) + [Found.of(hit)]
      } else {
        found_on(hits, channel)
      }
  }
}

pub proof fn channel_joins(channel: Channel, first: [Int], second: [Int], settings: Settings) {
  claim channel.after(first + second, settings)
    == channel.after(first, settings).after(second, settings)
}

// The two lists have the same hits on every channel but those from `first` up to `end`.
pub spec fn differ_only_on(before: [Hit], after: [Hit], first: Int, end: Int) -> Bool {
  every channel: Int {
    first <= channel < end or found_on(after, channel) == found_on(before, channel)
  }
}

pub proof fn hearing_joins(channel: Channel, first: [Int], second: [Int], settings: Settings) {
  require channel.time >= 0
  claim channel.hear(first + second, settings)
    == channel.hear(first, settings).hear(second, settings)

  if first.size > 0 { channel_joins(channel, first, second, settings) }
}

// The channel has only ever been given levels of 0, as a spare lane is.
pub spec fn Channel.is_idle(self) -> Bool {
  @trigger.filters == Filters { baseline: 0, smoothed: 0, shaped: 0 }
    and @trigger.threshold > 0
    and @trigger.floor == 0
    and @trigger.state.pulse() is none
    and @hits.is_empty()
}

pub proof fn idle_stays_idle(channel: Channel, levels: [Int], settings: Settings) {
  require channel.is_idle(), every level in levels { level == 0 }
  claim channel.hear(levels, settings).is_idle()
}

proof fn levels_join(first: [u16], second: [u16], channels: Int, channel: Int, polarity: Polarity) {
  require 0 <= channel < channels, first.size % channels == 0

  spec (all, before, after) = (
    levels_in(first + second, channels, channel, polarity),
    levels_in(first, channels, channel, polarity),
    levels_in(second, channels, channel, polarity),
  )
  claim all == before + after
}

proof fn earlier_hits_stay_after(channel: Channel, levels: [Int], settings: Settings) {
  spec later = Channel { ..channel, hits: [] }.after(levels, settings)
  claim channel.after(levels, settings) == Channel { ..later, hits: channel.hits + later.hits }

  if levels.size > 0 {
    earlier_hits_stay_after(channel, levels[..levels.size - 1], settings)
  }
}

// No hit that's still to end can have triggered before this time.
pub spec fn Channel.earliest(self) -> Int {
  if @trigger.state.pulse() is some(pulse) { @time - pulse.length } else { @time }
}

// The channel is somewhere that it could have got to from `from`.
pub spec fn Channel.follows(self, from: Channel) -> Bool {
  from.earliest() <= @earliest()
    and (@trigger.state.pulse()?.length else 1) >= 1
    and @live >= from.live
    and @dead >= from.dead
    and @live + @dead - @time == from.live + from.dead - from.time
    and from.hits.is_prefix_of(@hits)
    and every i in from.hits.size..@hits.size { from.earliest() <= @hits[i].time < @earliest() }
}

proof fn after_follows(channel: Channel, levels: [Int], settings: Settings) {
  require channel.follows(channel)
  claim channel.after(levels, settings).follows(channel)

  if levels.last() is some(level) { after_follows(channel, levels[..levels.size - 1], settings) }
}

pub proof fn hearing_follows(channel: Channel, levels: [Int], settings: Settings) {
  require channel.follows(channel)
  claim channel.hear(levels, settings).follows(channel)
  claim channel.hear(levels, settings).time == channel.time + levels.size

  after_follows(channel.with_baseline(levels.first() else 0), levels, settings)
}

pub proof fn run_is_sound(
  samples: [u16],
  thresholds: [Threshold],
  channel: Int,
  settings: Settings,
) {
  require 0 <= channel < thresholds.size

  spec found = run(samples, thresholds, channel, settings)
  claim found.time == samples.size / thresholds.size and found.follows(found)
  claim found.live >= 0 and found.dead >= 0 and found.live + found.dead == found.time
  claim 0 <= found.earliest() <= found.time
    and every hit in found.hits { 0 <= hit.time < found.earliest() }

  hearing_follows(
    Channel.new(thresholds[channel], settings),
    levels_in(samples, thresholds.size, channel, settings.polarity),
    settings,
  )
}

spec fn Trigger.is_sound(self, settings: Settings) -> Bool {
  @threshold >= count
    and 0 <= @floor < @threshold
    and @state is not :recovering(_, 0)
    and (@state is not :triggered(_) or @filters.shaped >= @threshold / 2)
    and (@state is :armed or @floor == 0)
    and (@state is not :armed or @has_just_settled or @filters.shaped < @floor + @threshold)
    and 0 <= @allowance <= settings.longest_hit
    and (@state is not :settling(_) or @allowance == settings.longest_hit)
}

proof fn after_keeps_its_limits(channel: Channel, levels: [Int], settings: Settings) {
  require channel.trigger.is_sound(settings)

  spec later = channel.after(levels, settings).trigger
  claim later.is_sound(settings)
  claim later.threshold == channel.trigger.threshold and later.top == channel.trigger.top

  if levels.size > 0 {
    after_keeps_its_limits(channel, levels[..levels.size - 1], settings)
  }
}

proof fn run_keeps_its_limits(
  samples: [u16],
  thresholds: [Threshold],
  channel: Int,
  settings: Settings,
) {
  require 0 <= channel < thresholds.size

  spec trigger = run(samples, thresholds, channel, settings).trigger
  claim trigger.threshold == thresholds[channel] * count and trigger.top == top_of(settings)
  claim trigger.is_sound(settings)

  start = Channel.new(thresholds[channel], settings)
  levels = levels_in(samples, thresholds.size, channel, settings.polarity)
  after_keeps_its_limits(start.with_baseline(levels.first() else 0), levels, settings)
}

// A block takes a run on from where it was, and the earlier hits play no part in that.
pub proof fn run_goes_on(
  samples: [u16],
  block: [u16],
  thresholds: [Threshold],
  channel: Int,
  settings: Settings,
) {
  require 0 <= channel < thresholds.size, samples.size % thresholds.size == 0

  spec before = run(samples, thresholds, channel, settings)
  spec levels = levels_in(block, thresholds.size, channel, settings.polarity)
  spec later = Channel { ..before, hits: [] }.hear(levels, settings)
  claim run(samples + block, thresholds, channel, settings)
    == Channel { ..later, hits: before.hits + later.hits }
  claim every hit in later.hits { before.earliest() <= hit.time }
  claim before.earliest() <= later.earliest()

  levels_join(samples, block, thresholds.size, channel, settings.polarity)
  hearing_joins(
    Channel.new(thresholds[channel], settings),
    levels_in(samples, thresholds.size, channel, settings.polarity),
    levels,
    settings,
  )
  prove run(samples + block, thresholds, channel, settings) == before.hear(levels, settings)
  earlier_hits_stay_after(before, levels, settings)
  run_is_sound(samples, thresholds, channel, settings)
  hearing_follows(Channel { ..before, hits: [] }, levels, settings)
}

pub proof fn hit_is_found(hits: [Hit], hit: Hit) {
  require hits.has(hit)
  claim found_on(hits, hit.channel).has(Found.of(hit))
}

pub proof fn found_is_a_hit(hits: [Hit], channel: Int, found: Found) {
  require found_on(hits, channel).has(found)
  claim any hit in hits { hit.channel == channel and Found.of(hit) == found }
}

pub proof fn pulse_raises_the_signal(
  filters: Filters,
  level: Int,
  pulse: Int,
  rise: Int,
  settings: Settings,
) {
  spec shift = settings.shaping_shift

  require pulse >= rise * (1 << shift) * (1 << shift)

  claim filters.shape(level + pulse, settings).shaped
    >= filters.shape(level, settings).shaped + rise
}

// Each sample of the dip is low, and the allowance covers it.
proof fn dip_is_covered(
  levels: [Int],
  rest: Int,
  start: Int,
  end: Int,
  threshold: Threshold,
  settings: Settings,
) {
  require is_brief_dip(levels, rest, start, end, threshold, settings)

  spec first = Channel.new(threshold, settings).with_baseline(rest)
  spec channel = first.after(levels, settings)
  spec (trigger, left) = (channel.trigger, settings.settling - levels.size)
  claim channel.hits.is_empty() and trigger.threshold == threshold * count and trigger.floor == 0
  claim if left > 0 { trigger.state == :settling(left) } else { trigger.state is :armed }
  claim trigger.filters.baseline == rest
    and trigger.filters.smoothed <= 0
    and trigger.filters.shaped <= 0
  claim levels.size > start or (trigger.filters.smoothed == 0 and trigger.filters.shaped == 0)
  claim trigger.allowance >= settings.longest_hit - max(levels.size - start, 0)

  if levels.last() is some(level) {
    earlier = levels[..levels.size - 1]
    dip_is_covered(earlier, rest, start, end, threshold, settings)
    if start <= earlier.size < end {
      prove first.after(earlier, settings).trigger.is_low(level, settings)
    }
  }
}

// The channel is on a tail that hasn't yet been below `low`, under noise that spans `span`.
//
// While a hit can still come or go on, the shaper is at least as high as the tail, or else lit. So
// once it falls to recover, it's above the tail for good, and so is the floor. The noise can then
// only take it `span` higher.
spec fn Trigger.is_on_tail(self, low: Int, span: Int, has_ended: Bool) -> Bool {
  (smoothed, shaped, tail) = (@filters.smoothed, @filters.shaped, low - @filters.baseline)
  is_above = tail <= 0 or min(smoothed, shaped) >= tail
  has_peaked = is_above and smoothed <= max(shaped, 0) + span
  if has_ended {
    (@state is :armed or (@state is :settling(_) and tail <= 0 and @floor == 0))
      and has_peaked
      and max(max(smoothed, shaped) - span, tail) < @floor + count
  } else if @state is :recovering(_, _) {
    has_peaked
  } else {
    is_above or min(smoothed, shaped) >= @threshold / 2
  }
}

proof fn tail_takes_a_sample(
  channel: Channel,
  level: Int,
  low: Int,
  has_ended: Bool,
  settings: Settings,
) {
  spec (span, next) = (channel.trigger.threshold - count, channel.step(level, settings))

  require channel.trigger.is_sound(settings), channel.trigger.is_on_tail(low, span, has_ended)
  require low <= level <= low + span

  claim next.trigger.is_on_tail(low, span, has_ended or next.hits.size > channel.hits.size)
  claim channel.hits.size <= next.hits.size <= channel.hits.size + Int(not has_ended)
}

proof fn tail_is_followed(
  channel: Channel,
  levels: [Int],
  tail: [Int],
  low: Int,
  threshold: Threshold,
  settings: Settings,
) {
  require channel.trigger.is_sound(settings), channel.trigger.threshold == threshold * count
  require channel.trigger.is_lit(), is_noisy_tail(levels, tail, threshold)
  require every each in tail { low <= each }

  spec later = channel.after(levels, settings)
  claim channel.hits.size <= later.hits.size <= channel.hits.size + 1
  claim later.trigger.is_on_tail(low, (threshold - 1) * count, later.hits.size > channel.hits.size)

  if levels.size > 0 {
    last = levels.size - 1
    tail_is_followed(channel, levels[..last], tail[..last], tail[last], threshold, settings)
    after_keeps_its_limits(channel, levels[..last], settings)
    before = channel.after(levels[..last], settings)
    tail_takes_a_sample(
      before,
      levels[last],
      tail[last],
      before.hits.size > channel.hits.size,
      settings,
    )
  }
}

// Each hit that came as settling ended has an overlap, and so will one that's going on or to come.
spec fn Channel.warns(self, settings: Settings) -> Bool {
  settled = settled_before(@hits, @hits.size, settings)
  warn_of_settling(@hits, settings) and match @trigger.state {
    :settling(left) => left >= 1 and settled == @time + left
    :armed => if settled is some(time) {
      time < @time or (time == @time and @trigger.has_just_settled)
    } else {
      true
    }
    :triggered(pulse) | :recovering(pulse, _) =>
      pulse.has_overlap or settled != @time - pulse.length
  }
}

proof fn after_warns(channel: Channel, levels: [Int], settings: Settings) {
  require channel.warns(settings)
  claim channel.after(levels, settings).warns(settings)

  if levels.last() is some(level) { after_warns(channel, levels[..levels.size - 1], settings) }
}

// How many of the levels an armed channel's baseline follows, if there's no hit.
spec fn steps_followed(channel: Channel, levels: [Int], settings: Settings) -> Int {
  claim result >= 0

  last = levels.last() else return 0
  earlier = levels[..levels.size - 1]
  trigger = channel.after(earlier, settings).trigger
  is_covered = trigger.is_low(last, settings) and trigger.allowance > 0
  steps_followed(channel, earlier, settings) + Int(not is_covered)
}

// Only a sample that's followed gives any allowance back, so about half of them have to be.
proof fn step_is_followed(channel: Channel, level: Int, levels: [Int], settings: Settings) {
  spec (first, later) = (channel.trigger, channel.after(levels, settings))

  require first.is_quiet_above(level), first.threshold > 0, first.allowance >= 0, first.floor >= 0
  require every each in levels { each == level }

  spec steps = steps_followed(channel, levels, settings)
  claim later.hits == channel.hits and later.trigger.threshold == first.threshold
  claim later.trigger.is_quiet_above(level)
    and later.trigger.allowance >= 0
    and later.trigger.floor >= 0
  claim later.trigger.filters.baseline
    == followed(first.filters.baseline, level, steps, settings.baseline_shift)
  claim 2 * steps >= levels.size - first.allowance + later.trigger.allowance

  if levels.size > 0 {
    step_is_followed(channel, level, levels[..levels.size - 1], settings)
  }
}

proof fn more_steps_go_lower(value: Int, target: Int, fewer: Int, more: Int, shift: Shift) {
  require target <= value, fewer <= more
  decreases more - fewer
  claim followed(value, target, more, shift) <= followed(value, target, fewer, shift)

  if fewer < more { more_steps_go_lower(value, target, fewer, more - 1, shift) }
}

pub spec fn are_rising(hits: [Found]) -> Bool {
  every j in 0..hits.size {
    every i in 0..j { hits[i].time < hits[j].time }
  }
}

proof fn hits_rise_after(channel: Channel, levels: [Int], settings: Settings) {
  require channel.follows(channel), channel.hits.is_empty()
  claim are_rising(channel.after(levels, settings).hits)

  if levels.last() is some(level) {
    hits_rise_after(channel, levels[..levels.size - 1], settings)
    after_follows(channel, levels[..levels.size - 1], settings)
  }
}

// No two of a channel's hits have the same time.
pub proof fn run_has_rising_hits(
  samples: [u16],
  thresholds: [Threshold],
  channel: Int,
  settings: Settings,
) {
  spec found = run(samples, thresholds, channel, settings)
  claim are_rising(found.hits + found.open_hits())
  claim every hit in found.hits + found.open_hits() {
    hit.time < samples.size / max(thresholds.size, 1)
  }

  if 0 <= channel < thresholds.size {
    (start, levels) = (
      Channel.new(thresholds[channel], settings),
      levels_in(samples, thresholds.size, channel, settings.polarity),
    )
    hits_rise_after(start, levels, settings)
    run_is_sound(samples, thresholds, channel, settings)
  }
}

proof fn no_peak_is_negative(channel: Channel, levels: [Int], settings: Settings) {
  require channel.trigger.threshold > 0,
    channel.trigger.floor >= 0,
    channel.hits.is_empty(),
    channel.trigger.state is :settling(_)

  spec later = channel.after(levels, settings)
  claim later.trigger.threshold > 0
    and later.trigger.floor >= 0
    and every hit in later.hits { hit.height >= 0 }
  claim if later.trigger.state.pulse() is some(pulse) { pulse.peak >= 0 }

  if levels.size > 0 {
    no_peak_is_negative(channel, levels[..levels.size - 1], settings)
  }
}

// So a hit never takes light away from a window.
pub proof fn no_height_is_negative(
  samples: [u16],
  thresholds: [Threshold],
  channel: Int,
  settings: Settings,
) {
  spec found = run(samples, thresholds, channel, settings)
  claim every hit in found.hits + found.open_hits() { hit.height >= 0 }

  if 0 <= channel < thresholds.size {
    start = Channel.new(thresholds[channel], settings)
    levels = levels_in(samples, thresholds.size, channel, settings.polarity)
    if levels.first() is some(level) {
      no_peak_is_negative(start.with_baseline(level), levels, settings)
    }
  }
}

spec fn are_by_time(hits: [Found]) -> Bool {
  every j in 0..hits.size {
    every i in 0..j { hits[i].time <= hits[j].time }
  }
}

proof fn only_one_order(hits: [Found], rising: [Found]) {
  require is_permutation(hits, rising), are_by_time(hits), are_rising(rising)
  claim hits == rising

  if hits.size > 0 {
    last = hits.size - 1
    prove rising.has(hits[last]) and hits.has(rising[last])
    only_one_order(hits[..last], rising[..last])
  }
}

proof fn found_keeps_order(all: [Hit], channel: Int) {
  require hits.are_in_order(all)
  claim are_by_time(found_on(all, channel))

  if all.last() is some(last) {
    rest = all[..all.size - 1]
    found_keeps_order(rest, channel)
  }
}

// If `taken` is the hits from before `end` in order, then it has each channel's as they were found.
pub proof fn sorting_keeps_channels(all: [Hit], taken: [Hit], held: [Hit], channel: Int, end: Int) {
  require is_permutation(taken + held, all),
    hits.are_in_order(taken),
    are_rising(found_on(all, channel))
  require (every hit in taken { hit.time < end }), every hit in held { hit.time >= end }
  claim found_on(taken, channel) == found_on(all, channel).filter(found => found.time < end)

  permutation_filter(taken + held, all, hit => hit.channel == channel)
  permutation_map(
    (taken + held).filter(hit => hit.channel == channel),
    all.filter(hit => hit.channel == channel),
    hit => Found.of(hit),
  )
  found_joins(taken, held, channel)
  (early, late) = (found_on(taken, channel), found_on(held, channel))
  prove is_permutation(early + late, found_on(all, channel))
  prove every found in early { found.time < end } by { found_is_a_hit(taken, channel, found) }
  prove every found in late { found.time >= end } by { found_is_a_hit(held, channel, found) }
  permutation_filter(early + late, found_on(all, channel), found => found.time < end)
  prove (early + late).filter(found => found.time < end) == early
  found_keeps_order(taken, channel)
  only_one_order(early, found_on(all, channel).filter(found => found.time < end))
}
