// Reads a strip as the plain version's channels, and follows it one group at a time.
part of strips

// Where group g's reads begin in a frame.
spec fn read_of(g: Int) -> Int { g / 2 * read_width }

// The group that has the channel at `offset`, and its lane there.
spec fn group_of(offset: Int) -> Int { offset / read_width * 2 + offset % 2 }

spec fn lane_of(offset: Int) -> Int { offset % read_width / 2 }

// How many lanes there are, of which all but the first `channels` are spare.
spec fn Strip.lanes(self) -> Int { @groups.size * width }

spec fn Strip.is_laid_out(self, settings: Settings) -> Bool {
  opaque
  1 <= @channels <= strip_width
    and @groups.size == 2 * ((@channels + read_width - 1) / read_width)
    and every g, group in @groups {
      group.first_channel == @first_channel + read_of(g) + g % 2
        and filters.picks(
          group.weights,
          g % 2,
          min(@channels - read_of(g), read_width),
          settings.polarity,
        )
    }
}

spec fn Strip.is_at_rest(self, time: Int, settings: Settings) -> Bool {
  @is_laid_out(settings) and every group in @groups { group.is_at_rest(time, settings) }
}

// The channel that's `offset` from the strip's first, with the hits that are still to be collected.
pub spec fn Strip.channel(self, offset: Int, time: Int, settings: Settings) -> Channel {
  opaque
  group = @groups.get(group_of(offset)) else return Channel.new(1, settings)
  group.channel(max(lane_of(offset), 0), time, @ended, settings)
}

// The strip has taken `time` samples, and its spare lanes have found nothing.
pub spec fn Strip.is_sound(self, time: Int, settings: Settings) -> Bool {
  opaque
  @is_at_rest(time, settings)
    and model.differ_only_on([], @ended, @first_channel, @first_channel + @lanes())
    and every offset in @channels..@lanes() { @channel(offset, time, settings).is_idle() }
}

pub spec fn Strip.is_set_up_as(self, other: Strip) -> Bool {
  @first_channel == other.first_channel
    and @channels == other.channels
    and @groups.size == other.groups.size
}

// What a lane is given in `frames`, which begin with the strip's first channel.
spec fn Strip.levels(self, offset: Int, frames: Frames, settings: Settings) -> List<Int> {
  opaque

  claim result.size == frames.count
  claim every i in 0..frames.count {
    result[i]
      == if offset < @channels {
        model.level_of(frames.sample(i, offset), settings.polarity)
      } else {
        0
      }
  }

  range_list(0, frames.count).map(i => {
    if offset < @channels { model.level_of(frames.sample(i, offset), settings.polarity) } else { 0 }
  })
}

// Every lane has gone just where the plain version goes over `frames`.
spec fn Strip.has_heard(self, from: Strip, frames: Frames, settings: Settings) -> Bool {
  opaque
  @is_set_up_as(from)
    and @is_at_rest(frames.time + frames.count, settings)
    and model.differ_only_on(from.ended, @ended, @first_channel, @first_channel + @lanes())
    and every offset in 0..@lanes() {
      @channel(offset, frames.time + frames.count, settings)
        == from.channel(offset, frames.time, settings)
          .hear(from.levels(offset, frames, settings), settings)
    }
}

spec fn Strip.at(self, g: Int, frame: Int) -> groups.Point {
  require 0 <= g < @groups.size

  @groups[g].at(frame, @ended)
}

// A pass over some frames, with the strip as it was at their start.
spec data Pass { from: Strip, frames: Frames, settings: Settings }

spec fn Pass.has_taken(self, strip: Strip, g: Int, end: Int) -> Bool {
  require 0 <= g < strip.groups.size, g < @from.groups.size

  strip.groups[g].has_advanced(
    strip.ended,
    @from.groups[g],
    @from.ended,
    @frames.without(read_of(g)),
    0,
    end,
    @settings,
  )
}

// The first `done` groups have got to the frame `end`, and the others to `start`.
spec fn Pass.is_at(self, strip: Strip, done: Int, start: Int, end: Int) -> Bool {
  opaque
  strip.is_set_up_as(@from)
    and @from.is_at_rest(@frames.time, @settings)
    and model.differ_only_on(
      @from.ended,
      strip.ended,
      strip.first_channel,
      strip.first_channel + strip.lanes(),
    )
    and every g in 0..strip.groups.size {
      @has_taken(strip, g, if g < done { end } else { start })
    }
}

spec fn Strip.is_awake(self) -> Bool {
  every group in @groups { not group.coast.is_on }
}

proof fn group_is_ready(pass: Pass, strip: Strip, done: Int, start: Int, end: Int, g: Int) {
  require pass.is_at(strip, done, start, end), 0 <= done <= g < strip.groups.size

  spec group = strip.groups[g]
  claim group.first_channel == strip.first_channel + read_of(g) + g % 2
  claim group.is_ready(pass.frames.without(read_of(g)), start, pass.settings)
  claim group.coast.is_on or group.is_at_rest(pass.frames.time + start, pass.settings)
}

// The groups from `first` up to `last` have gone on from `start` to `end`, and nothing else has
// changed.
spec fn Pass.has_moved(
  self,
  before: Strip,
  after: Strip,
  first: Int,
  last: Int,
  start: Int,
  end: Int,
) -> Bool {
  after.is_set_up_as(before) and every g in 0..before.groups.size {
    if first <= g < last {
      after.groups[g].has_advanced(
        after.ended,
        before.groups[g],
        before.ended,
        @frames.without(read_of(g)),
        start,
        end,
        @settings,
      )
    } else {
      after.groups[g] == before.groups[g]
    }
  }
}

// Only the channels of those groups have new hits.
spec fn adds_only(before: Strip, after: Strip, first: Int, last: Int) -> Bool {
  every channel: Int {
    offset = channel - before.first_channel
    (offset >= 0 and first <= group_of(offset) < last)
      or found_on(after.ended, channel) == found_on(before.ended, channel)
  }
}

proof fn groups_move(
  pass: Pass,
  before: Strip,
  after: Strip,
  first: Int,
  last: Int,
  start: Int,
  end: Int,
) {
  require 0 <= first <= last <= before.groups.size, pass.is_at(before, first, start, end)
  require pass.has_moved(before, after, first, last, start, end),
    adds_only(before, after, first, last)
  claim pass.is_at(after, last, start, end)

  prove every g in 0..after.groups.size {
    pass.has_taken(after, g, if g < last { end } else { start })
  } by {
    (from, frames) = (pass.from, pass.frames.without(read_of(g)))
    if first <= g < last {
      groups.advances_join(
        pass.from.at(g, 0),
        before.at(g, start),
        after.at(g, end),
        frames,
        pass.settings,
      )
    }
  }
}

// Group g has run over a tile, without coasting.
proof fn group_scans(pass: Pass, before: Strip, after: Strip, g: Int, tile: Frames, start: Int) {
  spec (end, own) = (start + tile.count, tile.without(read_of(g)))

  require 0 <= g < before.groups.size, pass.is_at(before, g, start, end), before.is_awake()
  require tile.is_part_of(pass.frames, start, 0), read_of(g) <= tile.samples.size
  require after.is_set_up_as(before),
    every h in 0..after.groups.size { h == g or after.groups[h] == before.groups[h] }

  spec (was, group) = (before.groups[g], after.groups[g])

  require group.has_run(after.ended, was, before.ended, own, own.count, pass.settings)
  require group.adds_only_its_own(before.ended, after.ended), group.coast == was.coast

  claim pass.is_at(after, g + 1, start, end)

  groups.tile_advances(
    before.at(g, start),
    after.at(g, end),
    own,
    pass.frames.without(read_of(g)),
    pass.settings,
  )
  groups_move(pass, before, after, g, g + 1, start, end)
}

// A pass over the first of some frames is the start of a pass over them all.
proof fn pass_widens(pass: Pass, part: Frames, strip: Strip) {
  require part.is_part_of(pass.frames, 0, 0), strip.is_awake()
  require Pass { ..pass, frames: part }.is_at(strip, 0, part.count, part.count)
  require read_of(strip.groups.size - 1) <= part.samples.size
  claim pass.is_at(strip, 0, part.count, part.count)
}

proof fn lane_gets_its_channel(strip: Strip, frames: Frames, offset: Int, settings: Settings) {
  require strip.is_laid_out(settings), 0 <= offset < strip.lanes()

  spec (g, k) = (group_of(offset), lane_of(offset))

  require read_of(g) <= frames.samples.size

  claim frames.without(read_of(g)).levels(strip.groups[g].weights, k, 0, frames.count)
    == strip.levels(offset, frames, settings)
}

// The first `done` groups have taken the first frame as their baselines.
spec fn Strip.is_starting(
  self,
  from: Strip,
  done: Int,
  frames: Frames,
  settings: Settings,
) -> Bool {
  @is_set_up_as(from) and @ended == from.ended and every g, group in @groups {
    if g < done {
      group.is_set_up_as(from.groups[g])
        and group.is_at_rest(0, settings)
        and group.has_started(from.groups[g], @ended, frames.without(read_of(g)), settings)
    } else {
      group == from.groups[g]
    }
  }
}

// The strip is `from`, with the first frame as its baselines if that's the run's first.
spec fn Strip.has_started(self, from: Strip, frames: Frames, settings: Settings) -> Bool {
  opaque
  if frames.time > 0 { self == from } else { @is_starting(from, @groups.size, frames, settings) }
}

proof fn start_is_at_rest(from: Strip, strip: Strip, frames: Frames, settings: Settings) {
  require from.is_at_rest(frames.time, settings), strip.has_started(from, frames, settings)
  claim strip.is_at_rest(frames.time, settings)
    and strip.is_set_up_as(from)
    and strip.ended == from.ended
}

proof fn pass_ends(from: Strip, pass: Pass, strip: Strip) {
  spec (frames, settings) = (pass.frames, pass.settings)

  require from.is_at_rest(frames.time, settings), pass.from.has_started(from, frames, settings)
  require pass.is_at(strip, 0, frames.count, frames.count), strip.is_awake()
  require frames.count > 0, read_of(from.groups.size - 1) <= frames.samples.size

  claim strip.has_heard(from, frames, settings)

  start_is_at_rest(from, pass.from, frames, settings)
  end = frames.time + frames.count
  prove every g, group in strip.groups {
    group.is_at_rest(end, settings)
      and group.is_set_up_as(pass.from.groups[g])
      and group.has_run(
        strip.ended,
        pass.from.groups[g],
        from.ended,
        frames.without(read_of(g)),
        frames.count,
        settings,
      )
  } by {
    groups.advance_is_run(
      group,
      strip.ended,
      pass.from.groups[g],
      from.ended,
      frames.without(read_of(g)),
      frames.count,
      settings,
    )
  }

  prove every offset in 0..strip.lanes() {
    strip.channel(offset, end, settings) == from.channel(offset, frames.time, settings)
      .hear(from.levels(offset, frames, settings), settings)
  } by {
    (g, k) = (group_of(offset), lane_of(offset))
    (own, levels) = (frames.without(read_of(g)), from.levels(offset, frames, settings))
    lane_gets_its_channel(from, frames, offset, settings)
    before = from.groups[g].channel(k, frames.time, from.ended, settings)
    started = pass.from.groups[g].channel(k, frames.time, from.ended, settings)
    prove pass.from.groups[g].weights == from.groups[g].weights
    prove started == if frames.time == 0 { before.with_baseline(levels[0]) } else { before }
    prove strip.groups[g].channel(k, end, strip.ended, settings) == started.after(levels, settings)
  }
}

// The strip's channels are among those of a block of whole frames.
pub spec fn Strip.is_within(self, block: Frames) -> Bool {
  @first_channel + @channels <= block.stride and block.samples.size == block.count * block.stride
}

// Each of the strip's channels has gone just where the plain version goes over the block.
pub spec fn Strip.has_scanned(self, from: Strip, block: Frames, settings: Settings) -> Bool {
  opaque
  @is_set_up_as(from)
    and block.stride >= 1
    and @is_sound(block.time + block.count, settings)
    and every offset in 0..@channels {
      levels =
        model.levels_in(block.samples, block.stride, @first_channel + offset, settings.polarity)
      @channel(offset, block.time + block.count, settings)
        == from.channel(offset, block.time, settings).hear(levels, settings)
    }
}

// In each of the strip's channels, `frames` has the samples that `block` has from the frame
// `start`.
spec fn Strip.reads(self, frames: Frames, block: Frames, start: Int) -> Bool {
  opaque
  frames.time == block.time + start and every i in 0..frames.count {
    every offset in 0..@channels {
      frames.sample(i, offset) == block.sample(start + i, @first_channel + offset)
    }
  }
}

proof fn copy_is_read(strip: Strip, part: Frames, padded: Frames, block: Frames, start: Int) {
  require strip.reads(part, block, start),
    part.samples.size >= (part.count - 1) * part.stride + strip.channels
  require padded == Frames { ..part, samples: padded.samples },
    part.samples.is_prefix_of(padded.samples)
  claim strip.reads(padded, block, start)
}

// The strip has taken the block's frames before `end`.
spec fn Strip.has_reached(self, from: Strip, block: Frames, end: Int, settings: Settings) -> Bool {
  opaque
  @is_set_up_as(from)
    and 0 <= end <= block.count
    and @is_sound(block.time + end, settings)
    and every offset in 0..@channels {
      levels = from.levels(offset, block.without(@first_channel), settings)
      end <= levels.size
        and @channel(offset, block.time + end, settings)
          == from.channel(offset, block.time, settings).hear(levels[..end], settings)
    }
}

proof fn scan_begins(strip: Strip, block: Frames, settings: Settings) {
  require strip.is_sound(block.time, settings)
  claim strip.has_reached(strip, block, 0, settings) and strip.is_at_rest(block.time, settings)
}

proof fn scan_goes_on(
  from: Strip,
  before: Strip,
  after: Strip,
  frames: Frames,
  block: Frames,
  start: Int,
  settings: Settings,
) {
  spec end = start + frames.count

  require from.is_laid_out(settings), from.is_within(block), end <= block.count, frames.count > 0
  require before.has_reached(from, block, start, settings), from.reads(frames, block, start)
  require after.has_heard(before, frames, settings)

  claim after.has_reached(from, block, end, settings)
    and after.is_at_rest(block.time + end, settings)

  prove every offset in after.channels..after.lanes() {
    after.channel(offset, block.time + end, settings).is_idle()
  } by {
    model.idle_stays_idle(
      before.channel(offset, frames.time, settings),
      before.levels(offset, frames, settings),
      settings,
    )
  }

  own = block.without(from.first_channel)
  prove every offset in 0..from.channels {
    after.channel(offset, block.time + end, settings)
      == from.channel(offset, block.time, settings)
        .hear(from.levels(offset, own, settings)[..end], settings)
  } by {
    (levels, next) = (from.levels(offset, own, settings), before.levels(offset, frames, settings))
    prove every i in 0..frames.count { next[i] == levels[start + i] }

    model.hearing_joins(from.channel(offset, block.time, settings), levels[..start], next, settings)
  }
}

proof fn scan_ends(from: Strip, strip: Strip, block: Frames, settings: Settings) {
  require from.is_laid_out(settings),
    from.is_within(block),
    strip.has_reached(from, block, block.count, settings)
  claim strip.has_scanned(from, block, settings)

  own = block.without(from.first_channel)
  prove every offset in 0..from.channels {
    from.levels(offset, own, settings) == model.levels_in(
      block.samples,
      block.stride,
      from.first_channel + offset,
      settings.polarity,
    )
  }
}

// The strip's hits are those of its own channels.
pub proof fn ended_hits_are_its_own(strip: Strip, time: Int, settings: Settings) {
  require strip.is_sound(time, settings)
  claim model.differ_only_on(
    [],
    strip.ended,
    strip.first_channel,
    strip.first_channel + strip.channels,
  )
  claim every offset in 0..strip.channels {
    strip.channel(offset, time, settings).hits
      == found_on(strip.ended, strip.first_channel + offset)
  }

  prove every offset in 0..strip.lanes() {
    strip.channel(offset, time, settings).hits
      == found_on(strip.ended, strip.first_channel + offset)
  }
}

// The strip is `from`, once its hits have been collected.
pub spec fn Strip.is_collected(self, from: Strip) -> Bool { self == Strip { ..from, ended: [] } }

pub proof fn collecting_keeps_the_rest(from: Strip, strip: Strip, time: Int, settings: Settings) {
  require from.is_sound(time, settings), strip.is_collected(from)
  claim strip.is_sound(time, settings) and strip.is_set_up_as(from)
  claim every offset in 0..strip.lanes() {
    strip.channel(offset, time, settings)
      == Channel { ..from.channel(offset, time, settings), hits: [] }
  }

  claim strip.channels <= strip.lanes()
}
