// Follows a group's trigger through a tile, one frame and one ended hit at a time.
part of groups

// A call of `trigger`, with the group and the hits as it found them.
spec data Course { from: Group, hits: List<Hit>, tile: Frames, settings: Settings }

// How far it has got. `ended` has a bit for each lane whose hit is still to be taken.
spec data Progress { frame: Int, lanes: Lanes, dead: Row, hits: List<Hit>, ended: u64 = 0 }

spec fn Course.lane_is_at(self, k: Int, now: Progress) -> Bool {
  require 0 <= k < width

  now.lanes.lane(k).is_due(
    has_bit(now.ended, k),
    @from.threshold[k],
    @tile.time + now.frame,
    @from.dead[k] + now.dead[k],
    found_on(now.hits, @from.first_channel + 2 * k),
    @tile.level(@from.weights, k, now.frame - 1),
    @from.goal(k, @hits, @tile, now.frame, @settings),
    @settings,
  )
}

spec fn Course.is_at(self, now: Progress) -> Bool {
  opaque
  @from.adds_only_its_own(@hits, now.hits)
    and every k in 0..width { 0 <= now.dead[k] <= now.frame and @lane_is_at(k, now) }
}

proof fn course_takes_a_frame(
  course: Course,
  was: Progress,
  lanes: Lanes,
  dead: Row,
  going: u16,
  levels: Row,
) {
  spec (from, tile, settings) = (course.from, course.tile, course.settings)
  spec now = Progress {
    frame: was.frame + 1,
    lanes,
    dead,
    hits: was.hits,
    ended: u64(0xffff - going),
  }

  require was.frame >= 0, was.ended == 0, course.is_at(was)
  require tile.has_levels(from.weights, was.frame, levels)
  require lanes.has_stepped(was.lanes, dead, was.dead, going, levels, from.threshold, settings)

  claim course.is_at(now)

  prove every k in 0..width { course.lane_is_at(k, now) } by {
    (threshold, found) = (from.threshold[k], found_on(was.hits, from.first_channel + 2 * k))
    (time, total) = (tile.time + now.frame, from.dead[k] + dead[k])
    before = from.goal(k, course.hits, tile, was.frame, settings)
    prove lanes.lane(k).channel(threshold, time, total, found, settings)
      == before.sense(levels[k], settings)
  }
}

// The group has taken the hit that ended in one lane just before the frame `end`, as the plain
// version would.
spec fn Group.has_taken(
  self,
  hit: Hit,
  before: Lanes,
  lane: Lane16,
  tile: Frames,
  end: Int,
  settings: Settings,
) -> Bool {
  level = tile.level(@weights, lane, end - 1)
  hit.channel == @first_channel + 2 * lane
    and @lanes.lane(lane).has_ended(
      before.lane(lane),
      Found.of(hit),
      level,
      @threshold[lane],
      tile.time + end,
      settings,
    )
    and every k in 0..width { k == lane or @lanes.lane(k) == before.lane(k) }
}

proof fn course_takes_a_hit(
  course: Course,
  was: Progress,
  lane: Lane16,
  group: Group,
  hit: Hit,
  ended: u64,
) {
  spec now = Progress { ..was, lanes: group.lanes, hits: was.hits + [hit], ended }

  require course.is_at(was), has_bit(was.ended, lane), group.is_set_up_as(course.from)
  require every k in 0..width { has_bit(ended, k) == (has_bit(was.ended, k) and k != lane) }
  require group.has_taken(hit, was.lanes, lane, course.tile, was.frame, course.settings)

  claim course.is_at(now)

  model.found_pushed(was.hits, hit)
  prove course.lane_is_at(lane, was)
  prove course.lane_is_at(lane, now)
}

proof fn course_ends(course: Course, group: Group, dead: Row, hits: [Hit]) {
  spec (from, tile, settings) = (course.from, course.tile, course.settings)

  require from.is_sound(tile.time, settings), group.is_set_up_as(from)
  require course.is_at(Progress { frame: tile.count, lanes: group.lanes, dead, hits })
  require every k in 0..width { group.dead[k] == from.dead[k] + dead[k] }
  require every k in 0..width { group.lanes.lane(k).is_calm() or not group.is_all_calm }

  claim group.has_run(hits, from, course.hits, tile, tile.count, settings)
}
