// Runs the triggers of some neighboring channels over a block. This is one core's share of the
// work.
import ./hits { Hit }
import ./lanes { Group, Tile, tile_frames, width }
import ./settings { Settings, Threshold }

// A strip reads only part of each frame. Any narrower, and most cache lines would be fetched by two
// cores, which makes the read a third slower.
pub const strip_width = 128

// Whole frames, each with a sample for every channel. The first is the run's frame `time`.
pub data Block { samples: [u16], channels: Size, frames: Size, time: Size }

pub type Strip {
  first_channel: Size,
  groups: List<Group>,

  // The hits that have ended, and are waiting to be collected.
  ended: List<Hit> = [],
}

pub fn Strip.new(first_channel: Size, thresholds: [Threshold], settings: Settings) -> Strip {
  groups = List.filled_by(thresholds.size.ceil_div(width), index => {
    first = index * width
    Group(first_channel + first, thresholds[first..].first_items(width), settings)
  })

  Strip { first_channel, groups }
}

pub fn Strip.scan(edit self, block: Block, settings: Settings) {
  channels = block.channels
  var padded = [u16(0); width * tile_frames]
  for start in 0..block.frames by tile_frames {
    (frames, time) = (u8(min(tile_frames, block.frames - start)), block.time + start)
    for index, edit group in @groups {
      first = @first_channel + index * width
      samples = block.samples[start * channels + first..]
      used = channels - first
      if used >= width {
        group.scan(Tile { samples, stride: channels, frames, time }, settings, edit @ended)
        continue
      }

      // The last group has spare lanes, which read the zeros in `padded`.
      for frame in 0..Int(frames) {
        padded[frame * width..][..used].copy_from(samples[frame * channels..][..used])
      }

      group.scan(Tile { samples: padded, stride: width, frames, time }, settings, edit @ended)
    }
  }
}

// Hands over the hits that have ended since the last call.
pub fn Strip.collect(edit self, edit hits: List<Hit>) {
  hits.extend(@ended)
  @ended.clear()
}

// Adds the hits that are still going on just before the sample `end`, as cut short.
pub fn Strip.add_open_hits(self, end: Size, edit hits: List<Hit>) {
  for group in @groups { group.add_open_hits(end, edit hits) }
}

// The dead samples of the channel that's `offset` from the strip's first.
pub fn Strip.dead(self, offset: Size) -> Int { @groups[offset / width].dead[offset % width] }
