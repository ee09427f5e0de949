// Runs every channel's trigger over a stream of blocks, by dealing them out to groups of lanes.
import ./hits { Hit }
import ./lanes { Group, Tile, tile_frames, width }
import ./settings { Settings, Threshold }

pub type Triggers {
  settings: Settings,
  groups: List<Group>,
  pub readonly channels: Size,

  // How many samples each channel has been given.
  pub readonly time: Size = 0,
} where channels >= 1

pub fn Triggers.new(thresholds: [Threshold], settings: Settings) -> Triggers {
  require thresholds.size >= 1

  groups = List.filled_by(thresholds.size.ceil_div(width), index => {
    first = index * width
    Group(first, thresholds[first..].first_items(width), settings)
  })

  Triggers { settings, groups, channels: thresholds.size }
}

// Takes whole frames, each with a sample for every channel. Adds the hits that end in them, in no
// particular order.
pub fn Triggers.scan(edit self, block: [u16], edit hits: List<Hit>) {
  require block.size % @channels == 0

  (channels, total) = (@channels, block.size / @channels)
  var padded = [u16(0); width * tile_frames]
  for start in 0..total by tile_frames {
    (frames, time) = (u8(min(tile_frames, total - start)), @time + start)
    for index, edit group in @groups {
      samples = block[start * channels + index * width..]
      used = channels - index * width
      if used >= width {
        group.scan(Tile { samples, stride: channels, frames, time }, @settings, edit hits)
        continue
      }

      // The last group has spare lanes, which read the zeros in `padded`.
      for frame in 0..Int(frames) {
        padded[frame * width..][..used].copy_from(samples[frame * channels..][..used])
      }

      group.scan(Tile { samples: padded, stride: width, frames, time }, @settings, edit hits)
    }
  }

  @time += total
}

// The hits that are still going on, as they would be if the run ended now.
pub fn Triggers.open_hits(self) -> List<Hit> {
  var hits = List<Hit>()
  for group in @groups { group.add_open_hits(@time, edit hits) }
  hits
}

// How many of a channel's samples came while it was settling, in a hit or deaf.
pub fn Triggers.dead(self, channel: Size) -> Int {
  require channel < @channels

  @groups[channel / width].dead[channel % width]
}
