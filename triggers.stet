// Runs every channel's trigger over a stream of blocks, by dealing the channels out in strips.
import ./backlog { Backlog }
import ./filters { Frames }
import ./hits { Hit }
import ./model { Channel, found_on }
import ./settings { Settings, Threshold }
import ./strips { Strip, strip_width }

part proofs/triggers

// A block with fewer samples than this takes less time than sharing it among the cores would.
const least_to_share = 16_000

pub type Triggers {
  pub readonly settings: Settings,
  strips: List<Strip>,
  pub readonly channels: Size,

  // How many samples each channel has been given.
  pub readonly time: Size = 0,

  // What the run was started with, and all of its samples so far.
  pub readonly thresholds: ProofOnly<List<Threshold>>,
  pub readonly heard: ProofOnly<List<u16>> = proof_only([]),
} where channels >= 1
  claim @thresholds.size == @channels and @heard.size == @time * @channels
  claim @strips.size == (@channels + strip_width - 1) / strip_width
  // Every lane is just where the plain version is, however the samples were cut into blocks.
  claim every index, strip in @strips {
    is_up_to_date(strip, index, @heard, @thresholds, @settings)
  }

// What the plain version makes of one channel's samples so far.
pub spec fn Triggers.plain(self, channel: Int) -> Channel {
  model.run(@heard, @thresholds, channel, @settings)
}

// These are the hits that the plain version has seen to their end, with each channel's in order.
pub spec fn Triggers.has_ended(self, hits: [Hit]) -> Bool {
  opaque
  every channel: Int { found_on(hits, channel) == @plain(channel).hits }
}

// These are the hits that it has going on.
pub spec fn Triggers.has_open(self, hits: [Hit]) -> Bool {
  opaque
  every channel: Int { found_on(hits, channel) == @plain(channel).open_hits() }
}

pub fn Triggers.new(thresholds: [Threshold], settings: Settings) -> Triggers {
  require thresholds.size >= 1
  claim result.thresholds == thresholds and result.settings == settings and result.heard.is_empty()
  claim result.has_ended([])

  strips = List.filled_by(thresholds.size.ceil_div(strip_width), index => {
    first = index * strip_width
    Strip(first, thresholds[first..].first_items(strip_width), settings)
  })

  prove every channel: Int {
    model.run([], thresholds, channel, settings)
      == Channel.new(thresholds.get(channel) else 1, settings)
  }

  Triggers { settings, strips, channels: thresholds.size, thresholds: proof_only(thresholds) }
}

// Takes whole frames, each with a sample for every channel. Adds the hits that end in them.
pub fn Triggers.scan(edit self, samples: [u16], edit hits: Backlog) {
  require samples.size % @channels == 0
  proved require @has_ended(hits.added)
  claim @heard == old @heard + samples
    and @thresholds == old @thresholds
    and @settings == old @settings
  claim @has_ended(hits.added)
  claim (old hits).added.size <= hits.added.size
    and hits.has_added(old hits, hits.added[(old hits).added.size..])

  block = Frames { samples, stride: @channels, count: samples.size / @channels, time: @time }
  settings = @settings
  if samples.size >= least_to_share {
    @strips.parallel_each((_index, edit strip) => {
      // Each strip takes the block by itself, whichever core it's on.
      invariant have_scanned(@strips, _index, old @strips, block, settings)

      strip.scan(block, settings)
    })
  } else {
    for _index, edit strip in @strips {
      invariant have_scanned(@strips, _index, old @strips, block, settings)

      strip.scan(block, settings)
    }
  }

  spec scanned = @strips
  for _index, edit strip in @strips {
    // The strips that are still to be collected are as the scan left them.
    invariant @strips.size == scanned.size
      and every i in _index..@strips.size { @strips[i] == scanned[i] }
    invariant every i in 0.._index {
      is_up_to_date(@strips[i], i, @heard + samples, @thresholds, settings)
    }

    invariant (old self).has_collected(hits.added, samples, _index)

    spec before = hits.added
    strip.collect(edit hits)
    proof strip_is_collected(old self, block, _index, scanned[_index], strip, before)
  }

  hits.tidy()
  @time += block.count
  @heard = proof_only(@heard + samples)
}

// The hits that are still going on, as they would be if the run ended now.
pub fn Triggers.open_hits(self) -> List<Hit> {
  claim @has_open(result)

  var hits = List<Hit>()
  prove @heard.size / @channels == @time
  for _index, strip in @strips {
    invariant every channel: Int {
      found_on(hits, channel)
        == if channel < _index * strip_width { @plain(channel).open_hits() } else { [] }
    }

    spec before = hits
    prove is_up_to_date(strip, _index, @heard, @thresholds, @settings)
    strip.add_open_hits(@time, @settings, edit hits)
  }

  hits
}

// How many of a channel's samples came while it was settling, in a hit or deaf.
pub fn Triggers.dead(self, channel: Size) -> Int {
  require channel < @channels
  claim result == @plain(channel).dead

  @strips[channel / strip_width].dead(channel % strip_width)
}
