// Runs the triggers of some neighboring channels over a block. This is one core's share of the
// work.
//
// A strip takes its part of a frame in reads of 32 samples. Each read is shared by two groups, of
// which the first has its even channels and the second its odd ones:
//
//     channel's offset   0  1  2  3  ...  30  31 | 32  33  34  ...
//     group              0  1  0  1  ...   0   1 |  2   3   2  ...
//     lane               0  0  1  1  ...  15  15 |  0   0   1  ...
//
// The lanes of the last read that come after the strip's last channel are spare.
import cpu/simd512
import ./backlog { Backlog }
import ./filters { Frames, read_width, tile_frames, width }
import ./groups { Group }
import ./hits { Hit }
import ./settings { Settings, Threshold }
import ./coasting
import ./model { Channel, found_on }

part proofs/strips

// A strip reads only part of each frame. Any narrower, and most cache lines would be fetched by two
// cores, which makes the read a third slower.
pub const strip_width = 128

pub type Strip {
  pub readonly first_channel: Size,
  pub readonly channels: ProofOnly<Size>,

  // Two for each read.
  groups: List<Group>,

  // The hits that have ended, and are waiting to be collected.
  pub readonly ended: List<Hit> = [],

  // This keeps neighboring strips, which are on different cores, out of each other's cache lines.
  _gap: [u8; 256] = [0; 256],
}

// The offset at which a group's read begins.
inline fn read_start(group: Size) -> Int {
  claim result == read_of(group)

  group / 2 * read_width
}

// The way back, to the group and the lane that have the channel at `offset`.
inline fn group_and_lane(offset: Size) -> (Int, Int) {
  claim result == (group_of(offset), lane_of(offset))

  (read, place) = (offset / read_width, offset % read_width)
  (2 * read + place % 2, place / 2)
}

pub fn Strip.new(first_channel: Size, thresholds: [Threshold], settings: Settings) -> Strip {
  proved require 1 <= thresholds.size <= strip_width
  claim result.first_channel == first_channel and result.channels == thresholds.size
  claim result.is_sound(0, settings) and result.ended.is_empty()
  claim every offset, threshold in thresholds {
    result.channel(offset, 0, settings) == Channel.new(threshold, settings)
  }

  var groups = List.filled_by(2 * thresholds.size.ceil_div(read_width), index => {
    first = read_start(index)
    Group(
      first_channel + first,
      thresholds[first..].first_items(read_width),
      index % 2 == 1,
      settings,
    )
  })

  // The spare room is never used. It keeps a core that reads ahead out of the next strip's groups,
  // which would make a run on several cores about a fifth slower.
  groups.reserve(16)
  Strip { first_channel, channels: proof_only(thresholds.size), groups }
}

// Takes a block of whole frames, which have every strip's channels.
pub fn Strip.scan(edit self, block: Frames, settings: Settings) {
  proved require @is_sound(block.time, settings), @is_within(block)
  claim @has_scanned(old self, block, settings)

  proof scan_begins(self, block, settings)
  if block.count == 0 {
    proof scan_ends(self, self, block, settings)
    return
  }

  // Spare lanes read on into the next frame. The last frames have nothing after them, so they're
  // read from a copy that has room.
  own = block.skipping(@first_channel)
  spare = @groups.size / 2 * read_width - (block.stride - @first_channel)
  in_place = if spare <= 0 {
    block.count
  } else {
    max(block.count - spare.ceil_div(block.stride), 0)
  }

  if in_place > 0 {
    first = own.between(0, in_place)
    @scan_tiles(first, settings)
    proof scan_goes_on(old self, old self, self, first, block, 0, settings)
  }

  if in_place < block.count {
    last = own.between(in_place, block.count)
    var padded = [u16(0); strip_width + read_width]
    padded[..last.samples.size].copy_from(last.samples)
    copied = Frames { ..last, samples: padded }
    spec before = self
    proof copy_is_read(old self, last, copied, block, in_place)
    @scan_tiles(copied, settings)
    proof scan_goes_on(old self, before, self, copied, block, in_place, settings)
  }
}

simd fn Strip.scan_tiles(edit self, frames: Frames, settings: Settings) {
  proved require frames.count > 0, @is_at_rest(frames.time, settings)
  proved require read_of(@groups.size - 1) <= frames.samples.size
  claim @has_heard(old self, frames, settings)

  simd512.enable()
  if frames.time == 0 {
    for index, edit group in @groups {
      invariant @is_starting(old self, index, frames, settings)

      group.start(frames.skipping(read_start(index)), settings)
    }
  }

  spec pass = Pass { from: self, frames, settings }

  var coasted = 0
  if coasting.can_pay(frames.count, settings) {
    coasted = frames.count - frames.count % tile_frames
    tiles = frames.between(0, coasted)
    @coast_through(tiles, settings)
    proof pass_widens(pass, tiles, self)
  }

  for start in coasted..frames.count by tile_frames {
    invariant @is_awake()
      and pass.is_at(self, 0, min(start, frames.count), min(start, frames.count))

    end = min(start + tile_frames, frames.count)
    tile = frames.between(start, end)
    for index, edit group in @groups {
      invariant @is_awake() and pass.is_at(self, index, start, end)

      spec before = self
      group.filter_or_trigger(tile.skipping(read_start(index)), settings, edit @ended)
      proof group_scans(pass, before, self, index, tile, start)
    }
  }

  proof pass_ends(old self, pass, self)
}

// Takes whole tiles, and leaves every shaper up to date, since the block is gone after this.
simd fn Strip.coast_through(edit self, frames: Frames, settings: Settings) {
  spec pass = Pass { from: old self, frames, settings }
  proved require @is_at_rest(frames.time, settings), frames.count % tile_frames == 0
  claim @is_awake() and pass.is_at(self, 0, frames.count, frames.count)

  simd512.enable()
  for index, edit group in @groups {
    group.coast_if_calm(frames.skipping(read_start(index)), 0, settings)
  }

  for start in 0..frames.count by tile_frames {
    invariant start % tile_frames == 0 and pass.is_at(self, 0, start, start)

    spec end = start + tile_frames
    for index in 0..@groups.size / 2 {
      invariant pass.is_at(self, 2 * index, start, end)

      spec before = self
      proof group_is_ready(pass, self, 2 * index, start, end, 2 * index)
      proof group_is_ready(pass, self, 2 * index, start, end, 2 * index + 1)
      edit pair = @groups[2 * index..][..2]
      groups.coast_filter_or_trigger(
        edit pair[0],
        edit pair[1],
        frames.skipping(read_start(2 * index)),
        start,
        settings,
        edit @ended,
      )

      proof groups_move(pass, before, self, 2 * index, 2 * index + 2, start, end)
    }
  }

  for index, edit group in @groups {
    // Catching up moves no lane on.
    invariant pass.is_at(self, index, frames.count, frames.count)

    spec before = self
    group.stop_coasting(frames.skipping(read_start(index)), frames.count, settings)
    proof groups_move(pass, before, self, index, index + 1, frames.count, frames.count)
  }
}

// Hands over the hits that have ended since the last call.
pub fn Strip.collect(edit self, edit hits: Backlog) {
  claim @is_collected(old self) and hits.has_added(old hits, old @ended)

  hits.add(@ended)
  @ended.clear()
}

// Adds the hits that are still going on just before the sample `end`, as cut short.
pub fn Strip.add_open_hits(self, end: Size, settings: Settings, edit hits: List<Hit>) {
  proved require @is_sound(end, settings)
  claim model.differ_only_on(old hits, hits, @first_channel, @first_channel + @channels)
  claim every offset in 0..@channels {
    found_on(hits, @first_channel + offset)
      == found_on(old hits, @first_channel + offset) + @channel(offset, end, settings).open_hits()
  }

  prove @is_at_rest(end, settings) and @channels <= @lanes()
  for _index, group in @groups {
    invariant model.differ_only_on(old hits, hits, @first_channel, @first_channel + @lanes())
    invariant every offset in 0..@lanes() {
      is_done = group_of(offset) < _index
      open = if is_done { @channel(offset, end, settings).open_hits() } else { [] }
      found_on(hits, @first_channel + offset) == found_on(old hits, @first_channel + offset) + open
    }

    group.add_open_hits(end, settings, edit hits)
  }

  // The spare lanes are idle, so they add nothing.
  prove every channel in @first_channel + @channels..@first_channel + @lanes() {
    found_on(hits, channel) == found_on(old hits, channel)
  } by {
    prove @channel(channel - @first_channel, end, settings).is_idle()
  }
}

// The dead samples of the channel that's `offset` from the strip's first.
pub fn Strip.dead(self, offset: Size) -> Int {
  claim every time: Size {
    every settings: Settings { @channel(offset, time, settings).dead == result }
  }

  (group, lane) = group_and_lane(offset)
  @groups[group].dead[lane]
}
