// The plain version as the proofs see it: one channel, one sample at a time, in exact numbers. It
// calls none of the package's code, and is never built. plain.tests has one that the tests can run,
// and a change to what a channel does has to be made in both.
//
// It builds up from the filters to the trigger, a channel and a whole run. channel_rules.stet says
// what follows from it.
import ./hits { Hit }
import ./settings { Polarity, Settings, Shift, Threshold }

part channel_rules, proofs/model, proofs/quiet

// The filters work in fractions of a count.
pub const count = 16_384

// A sample, measured from the middle of the digitizer's range in the direction of a pulse.
pub spec fn level_of(sample: Int, polarity: Polarity) -> Int {
  count * if polarity == :negative { 32_768 - sample } else { sample - 32_768 }
}

// The level at which the digitizer clips a pulse.
pub spec fn top_of(settings: Settings) -> Int {
  end = if settings.polarity == :negative {
    settings.lowest_sample
  } else {
    settings.highest_sample
  }

  level_of(end, settings.polarity)
}

// One step of a recursive low-pass filter.
pub spec fn follow(value: Int, target: Int, shift: Shift) -> Int {
  opaque

  // A filter only ever moves toward its input.
  claim min(value, target) <= result <= max(value, target)

  value + (target - value).floor_div(1 << shift)
}

pub spec data Filters { baseline: Int, smoothed: Int, shaped: Int }

pub spec fn Filters.shape(self, level: Int, settings: Settings) -> Filters {
  smoothed = follow(@smoothed, level - @baseline, settings.shaping_shift)
  Filters { ..self, smoothed, shaped: follow(@shaped, smoothed, settings.shaping_shift) }
}

// Takes all of the filters through a sample that the baseline follows.
pub spec fn Filters.step(self, level: Int, settings: Settings) -> Filters {
  Filters { ..@shape(level, settings), baseline: follow(@baseline, level, settings.baseline_shift) }
}

// The sample itself, unshaped, is 16 thresholds or more below the baseline.
spec fn Filters.is_sharp_dip(self, level: Int, threshold: Int) -> Bool {
  @baseline - level >= 16 * threshold
}

// A hit that's going on. `valley` is the lowest point since it fell a threshold below its peak.
pub spec data Pulse { length: Int, peak: Int, valley: Int? = none, has_overlap: Bool = false }

spec fn Pulse.observe(self, shaped: Int, threshold: Int) -> Pulse {
  peak = max(@peak, shaped)
  valley: Int? = if peak - shaped >= threshold { min(@valley else shaped, shaped) } else { @valley }
  has_rebounded = valley is some(lowest) and shaped - lowest >= threshold
  Pulse { length: @length + 1, peak, valley, has_overlap: @has_overlap or has_rebounded }
}

// The numbers are the samples that are left.
pub spec type State = settling(Int) | armed | triggered(Pulse) | recovering(Pulse, Int)

pub spec fn State.pulse(self) -> Pulse? {
  match self {
    :triggered(pulse) | :recovering(pulse, _) => pulse
    :settling(_) | :armed => none
  }
}

// `allowance` is how many more low samples the baseline will be held for. Only an armed channel has
// a `floor`, which is what's left of its last hit's tail.
pub spec data Trigger {
  threshold: Int,
  top: Int,
  filters: Filters,
  state: State,
  allowance: Int,
  floor: Int = 0,
  has_just_settled: Bool = false,
}

// A floor is in whole counts, rounded down, and is never below 0.
pub spec fn floor_at(shaped: Int) -> Int { max(shaped, 0) / count * count }

spec fn Trigger.next_state(self, shaped: Int, settings: Settings) -> State {
  match @state {
    :settling(left) => if left == 1 { :armed } else { :settling(left - 1) }
    :armed => if shaped >= @floor + @threshold {
      :triggered(Pulse { length: 1, peak: shaped, has_overlap: @has_just_settled })
    } else {
      :armed
    }
    :triggered(pulse) => if shaped < @threshold / 2 {
      :recovering(pulse.observe(shaped, @threshold), settings.recovery)
    } else {
      :triggered(pulse.observe(shaped, @threshold))
    }
    :recovering(pulse, left) => if shaped >= @threshold {
      :triggered(Pulse { ..pulse.observe(shaped, @threshold), has_overlap: true })
    } else {
      :recovering(pulse.observe(shaped, @threshold), left - 1)
    }
  }
}

// An armed channel doesn't trigger, and its signal is a threshold below its floor or dips sharply.
pub spec fn Trigger.is_low(self, level: Int, settings: Settings) -> Bool {
  shaped = @filters.shape(level, settings).shaped
  @state is :armed
    and shaped < @floor + @threshold
    and (shaped <= @floor - @threshold or @filters.is_sharp_dip(level, @threshold))
}

// The highest baseline that leaves the digitizer room for a pulse.
pub spec fn Trigger.ceiling(self) -> Int { @top - 2 * @threshold }

// Whether the channel is live for this sample.
pub spec fn Trigger.listens(self, level: Int, settings: Settings) -> Bool {
  @state is :armed
    and @filters.baseline <= @ceiling()
    and @filters.shape(level, settings).shaped < @floor + @threshold
    and not @is_low(level, settings)
}

// Takes the filters and the state through a sample. The baseline follows it unless it's in a hit,
// or is low and the allowance covers it.
pub spec fn Trigger.sense(self, level: Int, settings: Settings) -> Trigger {
  shaped = @filters.shape(level, settings)
  state = @next_state(shaped.shaped, settings)
  is_low = @is_low(level, settings)
  is_held = state.pulse() is not none or (is_low and @allowance > 0)
  stays_armed = @state is :armed and state is :armed
  allowance = if is_low {
    max(@allowance - 1, 0)
  } else if stays_armed {
    min(@allowance + 1, settings.longest_hit)
  } else {
    @allowance
  }

  filters = if is_held { shaped } else { @filters.step(level, settings) }
  floor = if stays_armed { min(@floor, floor_at(shaped.shaped)) } else { 0 }
  Trigger { ..self, filters, state, allowance, floor, has_just_settled: @state is :settling(1) }
}

// What the trigger says about a hit.
pub spec data Found { time: Int, height: Int, length: Int, has_overlap: Bool, is_cut_short: Bool }

pub spec fn Pulse.found(self, end: Int, is_cut_short: Bool) -> Found {
  height = (@peak + count / 2) / count
  Found { time: end - @length, height, length: @length, has_overlap: @has_overlap, is_cut_short }
}

// A channel after `time` samples, with the hits that have ended by then.
pub spec data Channel { trigger: Trigger, time: Int, live: Int, dead: Int, hits: List<Found> }

pub spec fn Channel.new(threshold: Int, settings: Settings) -> Channel {
  filters = Filters { baseline: 0, smoothed: 0, shaped: 0 }
  top = top_of(settings)
  trigger = Trigger {
    threshold: threshold * count,
    top,
    filters,
    state: :settling(settings.settling),
    allowance: settings.longest_hit,
  }

  Channel { trigger, time: 0, live: 0, dead: 0, hits: [] }
}

pub spec fn Channel.sense(self, level: Int, settings: Settings) -> Channel {
  is_live = @trigger.listens(level, settings)
  Channel {
    trigger: @trigger.sense(level, settings),
    time: @time + 1,
    live: @live + Int(is_live),
    dead: @dead + Int(not is_live),
    hits: @hits,
  }
}

// Ends the hit if it has recovered. If it has gone on too long, the channel starts afresh.
pub spec fn Channel.end_hit(self, level: Int, settings: Settings) -> Channel {
  pulse = @trigger.state.pulse() else return self
  if @trigger.state is :recovering(_, 0) {
    trigger = Trigger { ..@trigger, state: :armed, floor: floor_at(@trigger.filters.shaped) }
    Channel { ..self, trigger, hits: @hits + [pulse.found(@time, false)] }
  } else if pulse.length == settings.longest_hit {
    filters = Filters { baseline: level, smoothed: 0, shaped: 0 }
    state = State.settling(settings.settling)
    trigger = Trigger { ..@trigger, filters, state, allowance: settings.longest_hit }
    Channel { ..self, trigger, hits: @hits + [pulse.found(@time, true)] }
  } else {
    self
  }
}

pub spec fn Channel.step(self, level: Int, settings: Settings) -> Channel {
  opaque
  @sense(level, settings).end_hit(level, settings)
}

pub spec fn Channel.after(self, levels: [Int], settings: Settings) -> Channel {
  claim result.time == @time + levels.size

  last = levels.last() else return self
  @after(levels[..levels.size - 1], settings).step(last, settings)
}

// The hit that's going on, if there's one, as it would be if the run ended now.
pub spec fn Channel.open_hits(self) -> List<Found> {
  if @trigger.state.pulse() is some(pulse) { [pulse.found(@time, true)] } else { [] }
}

pub spec fn Channel.with_baseline(self, baseline: Int) -> Channel {
  Channel {
    ..self,
    trigger: Trigger { ..@trigger, filters: Filters { ..@trigger.filters, baseline } },
  }
}

// Takes the next levels. A run's first is also the first guess at the baseline.
pub spec fn Channel.hear(self, levels: [Int], settings: Settings) -> Channel {
  opaque
  start = if @time == 0 and levels.first() is some(level) { @with_baseline(level) } else { self }
  start.after(levels, settings)
}

// One channel's levels, out of whole frames that have a sample for every channel.
pub spec fn levels_in(
  samples: [u16],
  channels: Int,
  channel: Int,
  polarity: Polarity,
) -> List<Int> {
  opaque

  require channels >= 1
  claim result.size == samples.size / channels
  claim every frame in 0..result.size {
    result[frame] == level_of(samples.get(frame * channels + channel) else 0, polarity)
  }

  range_list(0, samples.size / channels)
    .map(frame => level_of(samples.get(frame * channels + channel) else 0, polarity))
}

// What the plain version makes of one channel, given all of a run's samples at once.
pub spec fn run(
  samples: [u16],
  thresholds: [Threshold],
  channel: Int,
  settings: Settings,
) -> Channel {
  opaque
  threshold = thresholds.get(channel) else return Channel.new(1, settings)
  Channel.new(threshold, settings)
    .hear(levels_in(samples, thresholds.size, channel, settings.polarity), settings)
}

// One of the package's hits, in the plain version's terms.
pub spec fn Found.of(hit: Hit) -> Found {
  Found {
    time: hit.time,
    height: hit.height,
    length: hit.length,
    has_overlap: hit.has_overlap,
    is_cut_short: hit.is_cut_short,
  }
}

// The hits of one channel, to compare with the plain version's.
pub spec fn found_on(hits: [Hit], channel: Int) -> List<Found> {
  opaque
  hits.filter(hit => hit.channel == channel).map(hit => Found.of(hit))
}
