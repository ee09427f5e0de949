// Reads a lane's counters as the plain version's state, and says which values they can have.
part of lanes

spec data Lane {
  filters: model.Filters,
  top: Int,
  length: Int,
  floor: Int,
  bar: Int,
  since_high: Int,
  spent: Int,
  peak: Int,
  rebound: Int,
  has_overlap: Int,
}

spec fn Lanes.lane(self, k: Int) -> Lane {
  require 0 <= k < width

  Lane {
    filters: @filters.lane(k),
    top: @top[k],
    length: @length[k],
    floor: @floor[k],
    bar: @bar[k],
    since_high: @since_high[k],
    spent: @spent[k],
    peak: @peak[k],
    rebound: @rebound[k],
    has_overlap: @has_overlap[k],
  }
}

spec fn Lane.plain(self, threshold: Int, settings: Settings) -> model.Trigger {
  opaque
  pulse = model.Pulse {
    length: @length,
    peak: @peak,
    valley: if @rebound == no_rebound { none } else { @rebound - threshold },
    has_overlap: @has_overlap != 0,
  }

  state: model.State = if @length < 0 {
    :settling(-@length)
  } else if @length == 0 {
    :armed
  } else if @since_high == 0 {
    :triggered(pulse)
  } else {
    :recovering(pulse, settings.recovery + 1 - @since_high)
  }

  allowance = settings.longest_hit - @spent
  has_just_settled = @length == 0 and @has_overlap != 0
  model.Trigger {
    threshold,
    top: @top,
    filters: @filters,
    state,
    allowance,
    floor: @floor,
    has_just_settled,
  }
}

spec fn Lane.is_sound(self, threshold: Int, settings: Settings) -> Bool {
  opaque
  fits(@filters, settings.polarity)
    and filters.is_level(@top, settings.polarity)
    and 0 < threshold <= full_scale
    and -settings.settling <= @length <= settings.longest_hit
    and 0 <= @spent <= settings.longest_hit
    and 0 <= @floor <= full_scale
    and (@floor == 0 or @length == 0)
    and (@has_overlap != 0 or @length >= 0)
    and @bar == (if @length > 0 and @since_high == 0 { threshold / 2 } else { threshold })
    and if @length > 0 {
      0 <= @since_high < @length and @since_high <= settings.recovery + 1 and threshold <= @peak
    } else {
      @since_high == 0 and @peak == no_peak and @rebound == no_rebound
    }
}

spec fn Lane.is_calm(self) -> Bool { @length == 0 and @floor == 0 and @has_overlap == 0 }

// The lane has no hit that has just ended.
spec fn Lane.is_going(self, settings: Settings) -> Bool {
  @since_high <= settings.recovery and @length != settings.longest_hit
}

// The lane is `before` after one more sample, which leaves any hit that it ends still to be taken.
spec fn Lane.has_sensed(
  self,
  before: Lane,
  level: Int,
  threshold: Int,
  settings: Settings,
) -> Bool {
  opaque
  @is_sound(threshold, settings)
    and @plain(threshold, settings) == before.plain(threshold, settings).sense(level, settings)
}

spec fn Lane.channel(
  self,
  threshold: Int,
  time: Int,
  dead: Int,
  hits: List<Found>,
  settings: Settings,
) -> Channel {
  Channel { trigger: @plain(threshold, settings), time, live: time - dead, dead, hits }
}

// Partway through `trigger`, a lane is at its goal, or will be once its ended hit has been taken.
spec fn Lane.is_due(
  self,
  has_ended: Bool,
  threshold: Int,
  time: Int,
  dead: Int,
  hits: List<Found>,
  level: Int,
  goal: Channel,
  settings: Settings,
) -> Bool {
  opaque
  channel = @channel(threshold, time, dead, hits, settings)
  @is_sound(threshold, settings)
    and @is_going(settings) != has_ended
    and goal == if has_ended { channel.end_hit(level, settings) } else { channel }
}

// A call of `trigger`, with the group and the hits as it found them.
spec data Course { from: Group, hits: List<Hit>, tile: Frames, settings: Settings }

// How far it has got. `ended` has a bit for each lane whose hit is still to be taken.
spec data Progress { frame: Int, lanes: Lanes, dead: Row, hits: List<Hit>, ended: u64 = 0 }

spec fn Course.lane_is_at(self, k: Int, now: Progress) -> Bool {
  require 0 <= k < width

  now.lanes.lane(k).is_due(
    has_bit(now.ended, k),
    @from.threshold[k],
    @tile.time + now.frame,
    @from.dead[k] + now.dead[k],
    found_on(now.hits, @from.first_channel + 2 * k),
    @tile.level(@from.weights, k, now.frame - 1),
    @from.goal(k, @hits, @tile, now.frame, @settings),
    @settings,
  )
}

spec fn Course.is_at(self, now: Progress) -> Bool {
  opaque
  @from.adds_only_its_own(@hits, now.hits)
    and every k in 0..width { 0 <= now.dead[k] <= now.frame and @lane_is_at(k, now) }
}

proof fn course_begins(course: Course) {
  require course.from.is_sound(course.tile.time, course.settings)
  claim are_weights(course.from.weights, course.settings.polarity)
  claim course.is_at(Progress {
    frame: 0,
    lanes: course.from.lanes,
    dead: [0; width],
    hits: course.hits,
  })
}

// What `Lanes.step` does.
spec fn Lanes.has_stepped(
  self,
  before: Lanes,
  dead: Row,
  dead_before: Row,
  going: u16,
  levels: Row,
  thresholds: Row,
  settings: Settings,
) -> Bool {
  every k in 0..width {
    is_live = before.lane(k).plain(thresholds[k], settings).listens(levels[k], settings)
    @lane(k).has_sensed(before.lane(k), levels[k], thresholds[k], settings)
      and dead[k] == dead_before[k] + Int(not is_live)
      and has_bit(going, k) == @lane(k).is_going(settings)
  }
}

proof fn course_takes_a_frame(
  course: Course,
  was: Progress,
  lanes: Lanes,
  dead: Row,
  going: u16,
  levels: Row,
) {
  spec (from, tile, settings) = (course.from, course.tile, course.settings)
  spec now = Progress {
    frame: was.frame + 1,
    lanes,
    dead,
    hits: was.hits,
    ended: u64(0xffff - going),
  }

  require was.frame >= 0, was.ended == 0, course.is_at(was)
  require tile.has_levels(from.weights, was.frame, levels)
  require lanes.has_stepped(was.lanes, dead, was.dead, going, levels, from.threshold, settings)

  claim course.is_at(now)

  prove every k in 0..width { course.lane_is_at(k, now) } by {
    (threshold, found) = (from.threshold[k], found_on(was.hits, from.first_channel + 2 * k))
    (time, total) = (tile.time + now.frame, from.dead[k] + dead[k])
    before = from.goal(k, course.hits, tile, was.frame, settings)
    prove lanes.lane(k).channel(threshold, time, total, found, settings)
      == before.sense(levels[k], settings)
  }
}

// What `Group.end_hit` does to its lane.
spec fn Lane.has_ended(
  self,
  before: Lane,
  hit: Found,
  level: Int,
  threshold: Int,
  time: Int,
  settings: Settings,
) -> Bool {
  opaque
  ended = before.channel(threshold, time, 0, [], settings).end_hit(level, settings)
  @is_sound(threshold, settings)
    and @is_going(settings)
    and @plain(threshold, settings) == ended.trigger
    and ended.hits == [hit]
}

// The group has taken the hit that ended in one lane just before the frame `end`, as the plain
// version would.
spec fn Group.has_taken(
  self,
  hit: Hit,
  before: Lanes,
  lane: Lane16,
  tile: Frames,
  end: Int,
  settings: Settings,
) -> Bool {
  level = tile.level(@weights, lane, end - 1)
  hit.channel == @first_channel + 2 * lane
    and @lanes.lane(lane).has_ended(
      before.lane(lane),
      Found.of(hit),
      level,
      @threshold[lane],
      tile.time + end,
      settings,
    )
    and every k in 0..width { k == lane or @lanes.lane(k) == before.lane(k) }
}

proof fn course_takes_a_hit(
  course: Course,
  was: Progress,
  lane: Lane16,
  group: Group,
  hit: Hit,
  ended: u64,
) {
  spec now = Progress { ..was, lanes: group.lanes, hits: was.hits + [hit], ended }

  require course.is_at(was), has_bit(was.ended, lane), group.is_set_up_as(course.from)
  require every k in 0..width { has_bit(ended, k) == (has_bit(was.ended, k) and k != lane) }
  require group.has_taken(hit, was.lanes, lane, course.tile, was.frame, course.settings)

  claim course.is_at(now)

  model.found_pushed(was.hits, hit)
  prove course.lane_is_at(lane, was)
  prove course.lane_is_at(lane, now)
}

proof fn course_ends(course: Course, group: Group, dead: Row, hits: [Hit]) {
  spec (from, tile, settings) = (course.from, course.tile, course.settings)

  require from.is_sound(tile.time, settings), group.is_set_up_as(from)
  require course.is_at(Progress { frame: tile.count, lanes: group.lanes, dead, hits })
  require every k in 0..width { group.dead[k] == from.dead[k] + dead[k] }
  require every k in 0..width { group.lanes.lane(k).is_calm() or not group.is_all_calm }

  claim group.has_run(hits, from, course.hits, tile, tile.count, settings)
}
