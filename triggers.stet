// Runs every channel's trigger over a stream of blocks, by dealing the channels out in strips.
import ./backlog { Backlog }
import ./filters { Frames }
import ./hits { Hit }
import ./settings { Settings, Threshold }
import ./strips { Strip, strip_width }

// A block with fewer samples than this takes less time than sharing it among the cores would.
const least_to_share = 16_000

pub type Triggers {
  settings: Settings,
  strips: List<Strip>,
  pub readonly channels: Size,

  // How many samples each channel has been given.
  pub readonly time: Size = 0,
} where channels >= 1

pub fn Triggers.new(thresholds: [Threshold], settings: Settings) -> Triggers {
  require thresholds.size >= 1

  strips = List.filled_by(thresholds.size.ceil_div(strip_width), index => {
    first = index * strip_width
    Strip(first, thresholds[first..].first_items(strip_width), settings)
  })

  Triggers { settings, strips, channels: thresholds.size }
}

// Takes whole frames, each with a sample for every channel. Adds the hits that end in them.
pub fn Triggers.scan(edit self, samples: [u16], edit hits: Backlog) {
  require samples.size % @channels == 0

  block = Frames { samples, stride: @channels, count: samples.size / @channels, time: @time }
  settings = @settings
  if samples.size >= least_to_share {
    @strips.parallel_each((_, edit strip) => strip.scan(block, settings))
  } else {
    for edit strip in @strips { strip.scan(block, settings) }
  }

  for edit strip in @strips { strip.collect(edit hits) }
  hits.tidy()
  @time += block.count
}

// The hits that are still going on, as they would be if the run ended now.
pub fn Triggers.open_hits(self) -> List<Hit> {
  var hits = List<Hit>()
  for strip in @strips { strip.add_open_hits(@time, @settings, edit hits) }
  hits
}

// How many of a channel's samples came while it was settling, in a hit or deaf.
pub fn Triggers.dead(self, channel: Size) -> Int {
  require channel < @channels

  @strips[channel / strip_width].dead(channel % strip_width)
}
