// Takes a group of channels through each tile in the cheapest of three ways, which all give the
// same answers:
//
//     coast     follows just the baselines (coasting.stet)
//     filter    runs just the filters (filters.stet)
//     trigger   runs the filters and the trigger (lanes.stet)
//
// The first two are only tried while every lane is calm. If a lane then doesn't stay live, the tile
// is taken again with the trigger.
import masks { Lane16 }
import cpu/simd512
import ./coasting { Coast, Drift, drift_takes_a_frame }
import ./filters {
  Filters, Frames, Row, Weights, are_levels, are_weights, fits, full_scale, follow, fraction_bits,
  levels_of, magnitude, tile_frames, width,
}
import ./hits { Hit }
import ./lanes { Lane, Lanes, is_sharp_dip, lacks_room }
import ./model { Channel, Found, found_on }
import ./settings { Settings, Threshold }

part proofs/course, proofs/groups

// Noise that passes a threshold until it's shaped would end one coast after another. So when a
// coast ends and no hit follows, the group goes this many frames without coasting.
const coast_pause = 256

// A group only coasts while each baseline is 2^5 thresholds from where the digitizer clips. One
// rises by less than a threshold in a frame, so that leaves room for a pulse all through a tile.
// Checking each frame would make a run a sixth slower.
const coasting_room_shift = 5

// A spare lane stays at a level of 0. It needs that much room there, or its group could never
// coast.
const spare_threshold: i32 = 1 << fraction_bits
const spare_top: i32 = spare_threshold << coasting_room_shift

// Lane k has the channel `first_channel + 2 * k`.
pub type Group {
  pub readonly first_channel: Size,
  pub readonly weights: Weights,
  threshold: Row,
  lanes: Lanes,

  // The lanes are calm, so the next tile may not need the trigger.
  is_all_calm: Bool = false,
  no_coast_until: Size = 0,
  pub readonly coast: Coast,
  pub readonly dead: [Int; width] = [0; width],
}

// Takes every other one of `thresholds`, starting with the first or the second.
pub fn Group.new(
  first_channel: Size,
  thresholds: [Threshold],
  is_odd: Bool,
  settings: Settings,
) -> Group {
  require thresholds.size <= 2 * width
  claim result.first_channel == first_channel + Int(is_odd) and result.is_at_rest(0, settings)
  claim filters.picks(result.weights, Int(is_odd), thresholds.size, settings.polarity)
  claim every k in 0..width {
    channel = result.channel(k, 0, [], settings)
    if thresholds.get(2 * k + Int(is_odd)) is some(threshold) {
      channel == Channel.new(threshold, settings)
    } else {
      channel.is_idle()
    }
  }

  used = (thresholds.size + 1 - Int(is_odd)) / 2
  var threshold: Row = [spare_threshold; width], top: Row = [spare_top; width]
  for lane in 0..used {
    threshold[lane] = i32(thresholds[2 * lane + Int(is_odd)]) << fraction_bits
    top[lane] = filters.top_level(settings)
  }

  Group {
    first_channel: first_channel + Int(is_odd),
    weights: filters.weights_for(is_odd, used, settings.polarity),
    threshold,
    lanes: Lanes(threshold, top, settings),
    coast: Coast(),
  }
}

inline fn Group.first_levels(self, frames: Frames, settings: Settings) -> Row {
  proved require are_weights(@weights, settings.polarity)
  claim frames.has_levels(@weights, 0, result) and are_levels(result, settings.polarity)

  levels_of(frames.read(0), @weights)
}

inline fn Group.has_room(self, baselines: Row) -> Bool {
  masks.bitmask_x16(k => lacks_room(baselines[k], @lanes.top[k], @threshold[k])) == 0
}

inline fn Group.has_room_to_coast(self, baselines: Row) -> Bool {
  masks.bitmask_x16(k => (@lanes.top[k] -% baselines[k]) >> coasting_room_shift < @threshold[k])
    == 0
}

// Takes the run's first frame as the first guess at the baseline.
pub fn Group.start(edit self, first: Frames, settings: Settings) {
  proved require @is_at_rest(0, settings)
  claim @is_at_rest(0, settings) and @is_set_up_as(old self)
  claim every hits: List<Hit> { @has_started(old self, hits, first, settings) }

  @lanes.filters.baseline = @first_levels(first, settings)
}

// Runs two groups that share their reads over the tile of `block` that begins at `start`, coasting
// where they can, and adds the hits that end in it.
pub inline fn coast_filter_or_trigger(
  edit even: Group,
  edit odd: Group,
  block: Frames,
  start: Size,
  settings: Settings,
  edit hits: List<Hit>,
) {
  spec end = start + tile_frames
  proved require even.is_ready(block, start, settings), odd.is_ready(block, start, settings)
  proved require odd.first_channel == even.first_channel + 1
  claim even.has_advanced(hits, old even, old hits, block, start, end, settings)
  claim odd.has_advanced(hits, old odd, old hits, block, start, end, settings)
  claim model.differ_only_on(old hits, hits, even.first_channel, even.first_channel + 2 * width)

  var has_even_coasted = false, has_odd_coasted = false
  if even.coast.is_on or odd.coast.is_on {
    (even_weights, odd_weights) = (even.weights, odd.weights)
    var even_drift = even.coast.drift.row_by_row(), odd_drift = odd.coast.drift.row_by_row()
    block.visit_tiles(start, start + tile_frames, (frame, samples) => {
      // Each drift has taken the tile's frames so far, whether or not its group is coasting.
      invariant even_drift.has_run(even.coast.drift, block, even_weights, start, frame, settings)
      invariant odd_drift.has_run(odd.coast.drift, block, odd_weights, start, frame, settings)

      proof filters.read_gives_levels(block, frame, samples, even_weights, settings.polarity)
      proof filters.read_gives_levels(block, frame, samples, odd_weights, settings.polarity)
      proof drift_takes_a_frame(even.coast.drift, block, even_weights, start, frame, settings)
      proof drift_takes_a_frame(odd.coast.drift, block, odd_weights, start, frame, settings)
      even_drift.step(levels_of(samples, even_weights), settings)
      odd_drift.step(levels_of(samples, odd_weights), settings)
    })

    has_even_coasted = even.coast.is_on
      and even.has_room_to_coast(even.coast.drift.baseline)
      and even.coast.accept(even_drift, even.threshold, settings)
    has_odd_coasted = odd.coast.is_on
      and odd.has_room_to_coast(odd.coast.drift.baseline)
      and odd.coast.accept(odd_drift, odd.threshold, settings)
    proof if has_even_coasted {
      coast_advances(old even, even, even_drift, hits, block, start, settings)
    }

    proof if has_odd_coasted {
      coast_advances(old odd, odd, odd_drift, hits, block, start, settings)
    }
  }

  if not has_even_coasted {
    even.filter_or_trigger_between_coasts(block, start, settings, edit hits)
  }

  spec (even_after, odd_before) = (even.at(end, hits), (old odd).at(start, hits))
  if not has_odd_coasted {
    odd.filter_or_trigger_between_coasts(block, start, settings, edit hits)
  }

  // Neither group's hits are any concern of the other's.
  proof {
    later_hits_change_nothing((old even).at(start, old hits), even_after, hits, block, settings)
    prove odd.has_advanced(hits, old odd, odd_before.hits, block, start, end, settings)
    earlier_hits_change_nothing(odd_before, odd.at(end, hits), old hits, block, settings)
  }
}

// Takes a tile that the group couldn't coast through. It first ends any coast that was on, and
// afterward begins a new one if it can.
inline fn Group.filter_or_trigger_between_coasts(
  edit self,
  block: Frames,
  start: Size,
  settings: Settings,
  edit hits: List<Hit>,
) {
  proved require @is_ready(block, start, settings)
  claim @has_advanced(hits, old self, old hits, block, start, start + tile_frames, settings)
  claim @adds_only_its_own(old hits, hits) and @is_set_up_as(old self)

  spec before = @at(start, hits)
  end = start + tile_frames
  tile = block.between(start, end)
  if @coast.is_on {
    @stop_coasting(block, start, settings)
    spec awake = @at(start, hits)
    @trigger(tile, settings, edit hits)
    if @is_all_calm { @no_coast_until = tile.time + coast_pause }
    proof tile_advances(awake, @at(end, hits), tile, block, settings)
  } else {
    @filter_or_trigger(tile, settings, edit hits)
    proof tile_advances(before, @at(end, hits), tile, block, settings)
  }

  spec scanned = @at(end, hits)
  @coast_if_calm(block, end, settings)
  proof advances_join(before, scanned, @at(end, hits), block, settings)
}

// Takes a tile while the group isn't coasting, and adds the hits that end in it.
pub inline fn Group.filter_or_trigger(
  edit self,
  tile: Frames,
  settings: Settings,
  edit hits: List<Hit>,
) {
  proved require @is_sound(tile.time, settings)
  claim @has_run(hits, old self, old hits, tile, tile.count, settings)
  claim @adds_only_its_own(old hits, hits) and @coast == old @coast

  if not (@is_all_calm and @filter_if_quiet(tile, settings)) { @trigger(tile, settings, edit hits) }
}

pub inline fn Group.coast_if_calm(edit self, block: Frames, start: Size, settings: Settings) {
  proved require not @coast.is_on, @is_ready(block, start, settings)
  claim @has_stayed(old self, block, start, settings)

  is_paused = block.time + start < @no_coast_until
  is_worth_it = not is_paused and coasting.can_pay(block.count - start, settings)
  if @is_all_calm and is_worth_it and @has_room_to_coast(@lanes.filters.baseline) {
    @coast.begin(@lanes.filters, @threshold, start)
  }
}

pub inline fn Group.stop_coasting(edit self, block: Frames, end: Size, settings: Settings) {
  proved require @is_ready(block, end, settings)
  claim not @coast.is_on and @has_stayed(old self, block, end, settings)

  if @coast.is_on {
    proof coasting.coast_was_quiet(
      @coast, @lanes.filters, @threshold, block, @weights, end, settings,
    )
    @lanes.give_back(end - @coast.start, settings)
    @coast.end(edit @lanes.filters, block, end, @weights, settings)
    proof filters_are_enough(old self, self, block, old @coast.start, end, settings)
  }
}

// If every lane stays live, the trigger doesn't have to run. Otherwise this changes nothing, and
// returns false.
inline fn Group.filter_if_quiet(edit self, tile: Frames, settings: Settings) -> Bool {
  proved require @is_all_calm, @is_sound(tile.time, settings)
  claim @coast == old @coast and (result or self == old self)
  claim if result {
    every hits: List<Hit> { @has_run(hits, old self, hits, tile, tile.count, settings) }
  }

  weights = @weights
  var filtered = copy @lanes.filters, farthest: Row = [0; width], at = 0
  var highest_baseline = copy filtered.baseline, lowest_signal: Row = [0; width]
  for _frame in 0..tile.count {
    invariant at == _frame * tile.stride and filtered.fit(settings.polarity)
    invariant filtered.have_run(@lanes.filters, tile, weights, 0, _frame, settings)
    invariant every k in 0..width { -full_scale <= lowest_signal[k] <= 0 }
    invariant every k in 0..width {
      farthest[k] >= @threshold[k]
        or is_sharp_dip(lowest_signal[k], @threshold[k])
        or @lanes.filters.lane(k)
          .are_never_high_or_low(@threshold[k], tile.levels(weights, k, 0, _frame), settings)
    }

    invariant are_levels(highest_baseline, settings.polarity) and every k in 0..width {
      highest_baseline[k] > @ceiling(k)
        or @lanes.filters.lane(k)
          .keep_baseline_below(@ceiling(k), tile.levels(weights, k, 0, _frame), settings)
    }

    samples = tile.read(at)
    proof filters.read_gives_levels(tile, _frame, samples, weights, settings.polarity)
    levels = levels_of(samples, weights)
    for k in 0..width {
      highest_baseline[k] = max(highest_baseline[k], filtered.baseline[k])
      lowest_signal[k] = min(lowest_signal[k], levels[k] -% filtered.baseline[k])
    }

    filtered.step(levels, settings)
    for k in 0..width {
      farthest[k] = max(farthest[k], magnitude(filtered.shaped[k]))
    }

    at += tile.stride
  }

  if masks.bitmask_x16(k => farthest[k] >= @threshold[k]) != 0 { return false }
  if masks.bitmask_x16(k => is_sharp_dip(lowest_signal[k], @threshold[k])) != 0 { return false }
  if not @has_room(highest_baseline) { return false }
  @lanes.filters = filtered.row_by_row()
  @lanes.give_back(tile.count, settings)
  proof filters_are_enough(old self, self, tile, 0, tile.count, settings)
  true
}

// Runs the filters and the trigger. The limit on frames keeps `dead` within its lanes.
simd fn Group.trigger(edit self, tile: Frames, settings: Settings, edit hits: List<Hit>) {
  require tile.count <= 256
  proved require @is_sound(tile.time, settings)
  claim @has_run(hits, old self, old hits, tile, tile.count, settings)
  claim @adds_only_its_own(old hits, hits) and @coast == old @coast

  simd512.enable()
  (weights, threshold) = (@weights, @threshold)
  var dead: Row = [0; width], frame = 0
  spec course = Course { from: self, hits, tile, settings }
  while frame < tile.count {
    // Every lane is where the plain version is, and has no hit left to take.
    invariant course.is_at(Progress { frame, lanes: @lanes, dead, hits })

    var lanes = copy @lanes, going: u16 = 0xffff, at = frame * tile.stride
    while frame < tile.count {
      invariant going == 0xffff and at == frame * tile.stride and 0 <= frame <= tile.count
      invariant course.is_at(Progress { frame, lanes, dead, hits })

      spec before = Progress { frame, lanes, dead, hits }
      samples = tile.read(at)
      proof filters.read_gives_levels(tile, frame, samples, weights, settings.polarity)
      levels = levels_of(samples, weights)
      going = lanes.step(levels, threshold, settings, edit dead)
      proof course_takes_a_frame(course, before, lanes, dead, going, levels)
      frame += 1
      at += tile.stride
      if going != 0xffff { break }
    }

    @lanes = lanes.row_by_row()
    var ended = u64(~going)
    while ended != 0 {
      invariant course.is_at(Progress { frame, lanes: @lanes, dead, hits, ended })

      spec before = Progress { frame, lanes: @lanes, dead, hits, ended }
      lane = Lane16(masks.first_set_bit(ended))
      hit = @end_hit(lane, tile, frame, settings)
      hits.push(hit)
      ended = masks.clear_first_set_bit(ended)
      proof course_takes_a_hit(course, before, lane, self, hit, ended)
    }
  }

  for k in 0..width { @dead[k] +%= Int(dead[k]) }
  @is_all_calm = @lanes.are_calm()
  proof course_ends(course, self, dead, hits)
}

// Takes a lane's hit, which has ended just before the frame `end` of the tile.
inline fn Group.end_hit(
  edit self,
  lane: Lane16,
  tile: Frames,
  end: Int,
  settings: Settings,
) -> Hit {
  proved require are_weights(@weights, settings.polarity)
  proved require @lanes.lane(lane).is_sound(@threshold[lane], settings),
    not @lanes.lane(lane).is_going(settings)
  claim self == Group { ..old self, lanes: @lanes }
  claim @has_taken(result, old @lanes, lane, tile, end, settings)

  hit = @lanes.hit(lane, @first_channel + 2 * lane, tile.time + end, settings)
  @lanes.leave_hit(lane, @threshold[lane])
  if hit.is_cut_short {
    last = tile.between(end - 1, end)
    proof filters.part_has_same_levels(last, tile, end - 1, end, @weights, lane)
    prove last.levels(@weights, lane, 0, 1)[0] == tile.levels(@weights, lane, end - 1, end)[0]
    @lanes.settle(lane, @first_levels(last, settings)[lane], settings)
  }

  hit
}

// Adds the hits that are still going on just before the sample `end`, as cut short.
pub fn Group.add_open_hits(self, end: Size, settings: Settings, edit hits: List<Hit>) {
  proved require @is_sound(end, settings)
  claim @adds_only_its_own(old hits, hits)
  claim every k in 0..width {
    found_on(hits, @first_channel + 2 * k)
      == found_on(old hits, @first_channel + 2 * k) + @channel(k, end, [], settings).open_hits()
  }

  for lane in 0..width {
    invariant @adds_only_its_own(old hits, hits)
    invariant every k in 0..width {
      open = if k < lane { @channel(k, end, [], settings).open_hits() } else { [] }
      found_on(hits, @first_channel + 2 * k) == found_on(old hits, @first_channel + 2 * k) + open
    }

    if @lanes.length[lane] > 0 {
      hit = @lanes.hit(lane, @first_channel + 2 * lane, end, settings)
      prove @channel(lane, end, [], settings).open_hits() == [Found.of(hit)]
      proof model.found_pushed(hits, hit)
      hits.push(hit)
    }
  }
}
