// Reads a group as 16 of the plain version's channels, whichever way it takes through a tile.
part of groups

// Lane k as the plain version would hold it after `time` samples, given the hits that have ended.
pub spec fn Group.channel(self, k: Int, time: Int, hits: [Hit], settings: Settings) -> Channel {
  require 0 <= k < width

  found = found_on(hits, @first_channel + 2 * k)
  @lanes.lane(k).channel(@threshold[k], time, @dead[k], found, settings)
}

pub spec fn Group.has_channel(self, channel: Int) -> Bool {
  0 <= channel - @first_channel < 2 * width and (channel - @first_channel) % 2 == 0
}

// The two lists differ only in the hits of the group's own channels.
pub spec fn Group.adds_only_its_own(self, before: [Hit], after: [Hit]) -> Bool {
  every channel: Int {
    @has_channel(channel) or found_on(after, channel) == found_on(before, channel)
  }
}

pub spec fn Group.is_sound(self, time: Int, settings: Settings) -> Bool {
  opaque
  are_weights(@weights, settings.polarity)
    and @lanes.filters.fit(settings.polarity)
    and every k in 0..width {
      lane = @lanes.lane(k)
      lane.is_sound(@threshold[k], settings)
        and lane.is_going(settings)
        and 0 <= @dead[k] <= time
        and (lane.is_calm() or not @is_all_calm)
    }
}

// Nothing has changed but the lanes and what's noted about them.
pub spec fn Group.is_set_up_as(self, other: Group) -> Bool {
  @first_channel == other.first_channel
    and @weights == other.weights
    and @threshold == other.threshold
}

// The group isn't coasting, and has taken `time` samples.
pub spec fn Group.is_at_rest(self, time: Int, settings: Settings) -> Bool {
  not @coast.is_on and @coast.is_sound(settings) and @is_sound(time, settings)
}

// Where the plain version gets to from lane k, by the frame `end` of `frames`.
pub spec fn Group.goal(
  self,
  k: Int,
  hits: [Hit],
  frames: Frames,
  end: Int,
  settings: Settings,
) -> Channel {
  require 0 <= k < width

  @channel(k, frames.time, hits, settings).after(frames.levels(@weights, k, 0, end), settings)
}

// The group and its hits are where the plain version gets to from `from`, by the frame `end`.
pub spec fn Group.has_run(
  self,
  hits: [Hit],
  from: Group,
  from_hits: [Hit],
  frames: Frames,
  end: Int,
  settings: Settings,
) -> Bool {
  opaque
  @is_set_up_as(from) and @is_sound(frames.time + end, settings) and every k in 0..width {
    @channel(k, frames.time + end, hits, settings) == from.goal(k, from_hits, frames, end, settings)
  }
}

pub spec fn Group.ceiling(self, k: Int) -> Int {
  require 0 <= k < width

  @lanes.top[k] - 2 * @threshold[k]
}

// Just filtering the frames from `start` up to `end` leaves every lane room for a pulse.
pub spec fn Group.keeps_room(
  self,
  frames: Frames,
  start: Int,
  end: Int,
  settings: Settings,
) -> Bool {
  every k in 0..width {
    @lanes.filters.lane(k)
      .keep_baseline_below(@ceiling(k), frames.levels(@weights, k, start, end), settings)
  }
}

// The group can take the block's frames from `frame` on. It only coasts while every lane is calm
// and has room.
pub spec fn Group.is_ready(self, block: Frames, frame: Int, settings: Settings) -> Bool {
  opaque
  @coast.is_sound(settings)
    and if @coast.is_on {
      @is_all_calm
        and @is_sound(block.time + @coast.start, settings)
        and @coast.is_at(@lanes.filters, @threshold, block, @weights, frame, settings)
        and @keeps_room(block, @coast.start, frame, settings)
    } else {
      @is_sound(block.time + frame, settings)
    }
}

// Lane k at the frame `frame`. A lane that's coasting has yet to catch up with that.
pub spec fn Group.current(
  self,
  k: Int,
  hits: [Hit],
  block: Frames,
  frame: Int,
  settings: Settings,
) -> Channel {
  require 0 <= k < width

  start = if @coast.is_on { @coast.start } else { frame }
  @channel(k, block.time + start, hits, settings)
    .after(block.levels(@weights, k, start, frame), settings)
}

// Each lane and its hits have gone just where the plain version goes, from `start` up to `end`.
pub spec fn Group.has_advanced(
  self,
  hits: [Hit],
  from: Group,
  from_hits: [Hit],
  block: Frames,
  start: Int,
  end: Int,
  settings: Settings,
) -> Bool {
  opaque
  start <= end and @is_set_up_as(from) and @is_ready(block, end, settings) and every k in 0..width {
    @current(k, hits, block, end, settings)
      == from.current(k, from_hits, block, start, settings)
        .after(block.levels(@weights, k, start, end), settings)
  }
}

// A group and the list of hits, when the group has got to some frame of a block.
pub spec data Point { group: Group, hits: List<Hit>, frame: Int }

pub spec fn Group.at(self, frame: Int, hits: [Hit]) -> Point { Point { group: self, hits, frame } }

pub spec fn Point.leads_to(self, next: Point, block: Frames, settings: Settings) -> Bool {
  next.group.has_advanced(next.hits, @group, @hits, block, @frame, next.frame, settings)
}

pub proof fn advances_join(
  first: Point,
  second: Point,
  third: Point,
  block: Frames,
  settings: Settings,
) {
  require first.leads_to(second, block, settings), second.leads_to(third, block, settings)
  claim first.leads_to(third, block, settings)

  (start, middle, end, weights) = (first.frame, second.frame, third.frame, first.group.weights)
  prove every k in 0..width {
    third.group.current(k, third.hits, block, end, settings)
      == first.group.current(k, first.hits, block, start, settings)
        .after(block.levels(weights, k, start, end), settings)
  } by {
    (early, late) = (block.levels(weights, k, start, middle), block.levels(weights, k, middle, end))
    model.channel_joins(
      first.group.current(k, first.hits, block, start, settings),
      early,
      late,
      settings,
    )
  }
}

// The two lists have the same hits on the group's channels.
pub spec fn Group.sees_the_same(self, hits: [Hit], others: [Hit]) -> Bool {
  every k in 0..width {
    found_on(hits, @first_channel + 2 * k) == found_on(others, @first_channel + 2 * k)
  }
}

pub proof fn later_hits_change_nothing(
  from: Point,
  to: Point,
  hits: [Hit],
  block: Frames,
  settings: Settings,
) {
  require from.leads_to(to, block, settings), to.group.sees_the_same(to.hits, hits)
  claim from.leads_to(Point { ..to, hits }, block, settings)
}

proof fn earlier_hits_change_nothing(
  from: Point,
  to: Point,
  hits: [Hit],
  block: Frames,
  settings: Settings,
) {
  require from.leads_to(to, block, settings), from.group.sees_the_same(from.hits, hits)
  claim Point { ..from, hits }.leads_to(to, block, settings)
}

// Running over a tile is advancing through its part of the block.
pub proof fn tile_advances(
  from: Point,
  to: Point,
  tile: Frames,
  block: Frames,
  settings: Settings,
) {
  require to.group.has_run(to.hits, from.group, from.hits, tile, tile.count, settings)
  require tile.is_part_of(block, from.frame, 0), to.frame == from.frame + tile.count
  require not from.group.coast.is_on, not to.group.coast.is_on, to.group.coast.is_sound(settings)
  claim from.leads_to(to, block, settings)

  weights = from.group.weights
  prove every k in 0..width {
    tile.levels(weights, k, 0, tile.count) == block.levels(weights, k, from.frame, to.frame)
  }
}

// With every lane calm, never high or low and with room, the filters and the allowance are all
// that the plain version changes.
proof fn filters_are_enough(
  from: Group,
  group: Group,
  frames: Frames,
  start: Int,
  end: Int,
  settings: Settings,
) {
  require start <= end, from.is_all_calm, from.is_sound(frames.time + start, settings)
  require group == Group {
    ..from,
    lanes: Lanes { ..from.lanes, filters: group.lanes.filters, spent: group.lanes.spent },
    coast: group.coast,
  }

  require every k in 0..width {
    group.lanes.spent[k] == max(from.lanes.spent[k] - (end - start), 0)
  }

  require group.lanes.filters.fit(settings.polarity)
  require group.lanes.filters.have_run(
    from.lanes.filters, frames, from.weights, start, end, settings,
  )
  require from.lanes.filters.are_never_high_or_low(
    from.threshold, frames, from.weights, start, end, settings,
  )
  require from.keeps_room(frames, start, end, settings)
  claim group.is_sound(frames.time + end, settings)
  claim every hits: List<Hit> {
    every k in 0..width {
      group.channel(k, frames.time + end, hits, settings)
        == from.channel(k, frames.time + start, hits, settings)
          .after(frames.levels(from.weights, k, start, end), settings)
    }
  } by {
    model.quiet_needs_no_trigger(
      from.channel(k, frames.time + start, hits, settings),
      frames.levels(from.weights, k, start, end),
      settings,
    )
  }
}

// The group is as it was, and has coasted through one more tile.
proof fn coast_advances(
  from: Group,
  group: Group,
  drift: Drift,
  hits: [Hit],
  block: Frames,
  start: Int,
  settings: Settings,
) {
  spec end = start + tile_frames

  require from.coast.is_on, from.is_ready(block, start, settings)
  require from.has_room_to_coast(from.coast.drift.baseline)
  require group == Group { ..from, coast: group.coast },
    group.coast.is_on,
    group.coast.is_sound(settings)
  require group.coast.extends(from.coast, drift, from.threshold, settings)
  require drift.has_run(from.coast.drift, block, from.weights, start, end, settings)

  claim group.has_advanced(hits, from, hits, block, start, end, settings)

  coasting.coast_goes_on(
    from.coast, group.coast, drift, from.lanes.filters, from.threshold, block, from.weights, start,
    settings,
  )
  began = from.coast.start
  prove every k in 0..width {
    from.lanes.filters.lane(k)
      .keep_baseline_below(from.ceiling(k), block.levels(from.weights, k, began, end), settings)
  } by {
    prove from.coast.drift.baseline[k] + (1 << coasting_room_shift) * from.threshold[k]
      <= from.lanes.top[k]
    coasting.coast_stays_below(
      from.coast,
      group.coast,
      from.lanes.filters,
      from.threshold,
      block,
      from.weights,
      k,
      start,
      from.ceiling(k),
      settings,
    )
  }

  prove every k in 0..width {
    group.current(k, hits, block, end, settings)
      == from.current(k, hits, block, start, settings)
        .after(block.levels(from.weights, k, start, end), settings)
  } by {
    filters.levels_join(block, from.weights, k, began, start, end)
    model.channel_joins(
      from.channel(k, block.time + began, hits, settings),
      block.levels(from.weights, k, began, start),
      block.levels(from.weights, k, start, end),
      settings,
    )
  }
}

// The group is where it was, though it may have begun or ended a coast.
pub spec fn Group.has_stayed(
  self,
  from: Group,
  block: Frames,
  frame: Int,
  settings: Settings,
) -> Bool {
  every hits: List<Hit> {
    @has_advanced(hits, from, hits, block, frame, frame, settings)
  }
}

// Each lane has taken its level in the first frame as its baseline.
pub spec fn Group.has_started(
  self,
  from: Group,
  hits: [Hit],
  first: Frames,
  settings: Settings,
) -> Bool {
  every k in 0..width {
    @channel(k, 0, hits, settings)
      == from.channel(k, 0, hits, settings).with_baseline(first.level(@weights, k, 0))
  }
}

pub proof fn rest_is_ready(
  group: Group,
  hits: [Hit],
  block: Frames,
  frame: Int,
  settings: Settings,
) {
  require group.is_at_rest(block.time + frame, settings)
  claim group.has_advanced(hits, group, hits, block, frame, frame, settings)
}

pub proof fn advance_is_ready(
  group: Group,
  hits: [Hit],
  from: Group,
  from_hits: [Hit],
  block: Frames,
  start: Int,
  end: Int,
  settings: Settings,
) {
  require group.has_advanced(hits, from, from_hits, block, start, end, settings)
  claim group.is_set_up_as(from) and group.is_ready(block, end, settings)
  claim group.coast.is_on or group.is_at_rest(block.time + end, settings)
  claim group.has_advanced(hits, group, hits, block, end, end, settings)
}

pub proof fn advance_is_run(
  group: Group,
  hits: [Hit],
  from: Group,
  from_hits: [Hit],
  block: Frames,
  end: Int,
  settings: Settings,
) {
  require group.has_advanced(hits, from, from_hits, block, 0, end, settings)
  require not group.coast.is_on, not from.coast.is_on
  claim group.has_run(hits, from, from_hits, block, end, settings)
}
