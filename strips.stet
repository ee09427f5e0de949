// Runs the triggers of some neighboring channels over a block. This is one core's share of the
// work.
import cpu/simd512
import ./backlog { Backlog }
import ./filters { Frames, read_width, tile_frames }
import ./hits { Hit }
import ./lanes { Group }
import ./settings { Settings, Threshold }
import ./coasting

// A strip reads only part of each frame. Any narrower, and most cache lines would be fetched by two
// cores, which makes the read a third slower.
pub const strip_width = 128

pub type Strip {
  first_channel: Size,

  // Each read is shared by two groups in a row.
  groups: List<Group>,

  // The hits that have ended, and are waiting to be collected.
  ended: List<Hit> = [],
}

pub fn Strip.new(first_channel: Size, thresholds: [Threshold], settings: Settings) -> Strip {
  groups = List.filled_by(2 * thresholds.size.ceil_div(read_width), index => {
    first = index / 2 * read_width
    Group(
      first_channel + first,
      thresholds[first..].first_items(read_width),
      index % 2 == 1,
      settings,
    )
  })

  Strip { first_channel, groups }
}

// Takes a block of whole frames, which have every strip's channels.
pub fn Strip.scan(edit self, block: Frames, settings: Settings) {
  if block.count == 0 { return }

  // Spare lanes read on into the next frame. The last frames have nothing after them, so they're
  // read from a copy that has room.
  own = block.skipping(@first_channel)
  spare = @groups.size / 2 * read_width - (block.stride - @first_channel)
  in_place = if spare <= 0 {
    block.count
  } else {
    max(block.count - spare.ceil_div(block.stride), 0)
  }

  if in_place > 0 { @scan_tiles(own.between(0, in_place), settings) }
  if in_place == block.count { return }

  last = own.between(in_place, block.count)
  var padded = [u16(0); strip_width + read_width]
  padded[..last.samples.size].copy_from(last.samples)
  @scan_tiles(Frames { ..last, samples: padded }, settings)
}

simd fn Strip.scan_tiles(edit self, frames: Frames, settings: Settings) {
  simd512.enable()
  if frames.time == 0 {
    for index, edit group in @groups { group.start(frames.skipping(index / 2 * read_width)) }
  }

  var coasted = 0
  if coasting.can_pay(frames.count, settings) {
    coasted = frames.count - frames.count % tile_frames
    @coast_through(frames.between(0, coasted), settings)
  }

  for start in coasted..frames.count by tile_frames {
    tile = frames.between(start, min(start + tile_frames, frames.count))
    for index, edit group in @groups {
      group.scan(tile.skipping(index / 2 * read_width), settings, edit @ended)
    }
  }
}

// Takes whole tiles, and leaves every shaper up to date, since the block is gone after this.
simd fn Strip.coast_through(edit self, frames: Frames, settings: Settings) {
  simd512.enable()
  for edit group in @groups { group.coast_if_calm(frames, 0, settings) }
  for start in 0..frames.count by tile_frames {
    for index in 0..@groups.size / 2 {
      edit pair = @groups[2 * index..][..2]
      lanes.scan_pair(
        edit pair[0],
        edit pair[1],
        frames.skipping(index * read_width),
        start,
        settings,
        edit @ended,
      )
    }
  }

  for index, edit group in @groups {
    group.stop_coasting(frames.skipping(index / 2 * read_width), frames.count, settings)
  }
}

// Hands over the hits that have ended since the last call.
pub fn Strip.collect(edit self, edit hits: Backlog) {
  hits.add(@ended)
  @ended.clear()
}

// Adds the hits that are still going on just before the sample `end`, as cut short.
pub fn Strip.add_open_hits(self, end: Size, settings: Settings, edit hits: List<Hit>) {
  for group in @groups { group.add_open_hits(end, settings, edit hits) }
}

// The dead samples of the channel that's `offset` from the strip's first.
pub fn Strip.dead(self, offset: Size) -> Int {
  @groups[offset / read_width * 2 + offset % 2].dead[offset % read_width / 2]
}
