// Reads a lane's counters as the plain version's state, and says which values they can have.
part of lanes

pub spec data Lane {
  filters: model.Filters,
  top: Int,
  length: Int,
  floor: Int,
  bar: Int,
  since_high: Int,
  spent: Int,
  peak: Int,
  rebound: Int,
  doubt: Int,
}

pub spec fn Lanes.lane(self, k: Int) -> Lane {
  require 0 <= k < width

  Lane {
    filters: @filters.lane(k),
    top: @top[k],
    length: @length[k],
    floor: @floor[k],
    bar: @bar[k],
    since_high: @since_high[k],
    spent: @spent[k],
    peak: @peak[k],
    rebound: @rebound[k],
    doubt: @doubt[k],
  }
}

pub spec fn Lane.plain(self, threshold: Int, settings: Settings) -> model.Trigger {
  opaque
  pulse = model.Pulse {
    length: @length,
    peak: @peak,
    valley: if @rebound == no_rebound { none } else { @rebound - threshold },
    has_overlap: @doubt != no_doubt,
  }

  state: model.State = if @length < 0 {
    :settling(-@length)
  } else if @length == 0 {
    :armed
  } else if @since_high == 0 {
    :triggered(pulse)
  } else {
    :recovering(pulse, settings.recovery + 1 - @since_high)
  }

  allowance = settings.longest_hit - @spent
  has_just_settled = @length == 0 and @doubt == unsettled
  model.Trigger {
    threshold,
    top: @top,
    filters: @filters,
    state,
    allowance,
    floor: @floor,
    has_just_settled,
  }
}

pub spec fn Lane.is_sound(self, threshold: Int, settings: Settings) -> Bool {
  opaque
  fits(@filters, settings.polarity)
    and filters.is_level(@top, settings.polarity)
    and 0 < threshold <= full_scale
    and -settings.settling <= @length <= settings.longest_hit
    and 0 <= @spent <= settings.longest_hit
    and 0 <= @floor <= full_scale
    and (@floor == 0 or @length == 0)
    and (@doubt == unsettled or @length >= 0)
    and (@doubt == no_doubt or @doubt == unsettled or @length > 0)
    and @bar == (if @length > 0 and @since_high == 0 { threshold / 2 } else { threshold })
    and if @length > 0 {
      0 <= @since_high < @length and @since_high <= settings.recovery + 1 and threshold <= @peak
    } else {
      @since_high == 0 and @peak == no_peak and @rebound == no_rebound
    }
}

pub spec fn Lane.is_calm(self) -> Bool { @length == 0 and @floor == 0 and @doubt == no_doubt }

// The lane has no hit that has just ended.
pub spec fn Lane.is_going(self, settings: Settings) -> Bool {
  @since_high <= settings.recovery and @length != settings.longest_hit
}

// The lane is `before` after one more sample, which leaves any hit that it ends still to be taken.
pub spec fn Lane.has_sensed(
  self,
  before: Lane,
  level: Int,
  threshold: Int,
  settings: Settings,
) -> Bool {
  opaque
  @is_sound(threshold, settings)
    and @plain(threshold, settings) == before.plain(threshold, settings).sense(level, settings)
}

pub spec fn Lane.channel(
  self,
  threshold: Int,
  time: Int,
  dead: Int,
  hits: List<Found>,
  settings: Settings,
) -> Channel {
  Channel { trigger: @plain(threshold, settings), time, live: time - dead, dead, hits }
}

// Partway through `Group.trigger`, a lane is at its goal, or will be once its ended hit has been
// taken.
pub spec fn Lane.is_due(
  self,
  has_ended: Bool,
  threshold: Int,
  time: Int,
  dead: Int,
  hits: List<Found>,
  level: Int,
  goal: Channel,
  settings: Settings,
) -> Bool {
  opaque
  channel = @channel(threshold, time, dead, hits, settings)
  @is_sound(threshold, settings)
    and @is_going(settings) != has_ended
    and goal == if has_ended { channel.end_hit(level, settings) } else { channel }
}

// What `Lanes.step` does.
pub spec fn Lanes.has_stepped(
  self,
  before: Lanes,
  dead: Row,
  dead_before: Row,
  going: u16,
  levels: Row,
  thresholds: Row,
  settings: Settings,
) -> Bool {
  every k in 0..width {
    is_live = before.lane(k).plain(thresholds[k], settings).listens(levels[k], settings)
    @lane(k).has_sensed(before.lane(k), levels[k], thresholds[k], settings)
      and dead[k] == dead_before[k] + Int(not is_live)
      and has_bit(going, k) == @lane(k).is_going(settings)
  }
}

// What `Group.end_hit` does to its lane.
pub spec fn Lane.has_ended(
  self,
  before: Lane,
  hit: Found,
  level: Int,
  threshold: Int,
  time: Int,
  settings: Settings,
) -> Bool {
  opaque
  ended = before.channel(threshold, time, 0, [], settings).end_hit(level, settings)
  @is_sound(threshold, settings)
    and @is_going(settings)
    and @plain(threshold, settings) == ended.trigger
    and ended.hits == [hit]
}
