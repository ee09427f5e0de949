// Ties each strip to what the plain version makes of the whole run.
part of triggers

// The strip with this index has taken the samples `heard`, and its hits have been collected.
spec fn is_up_to_date(
  strip: Strip,
  index: Int,
  heard: [u16],
  thresholds: [Threshold],
  settings: Settings,
) -> Bool {
  opaque
  if thresholds.is_empty() { return false }
  time = heard.size / thresholds.size
  strip.first_channel == index * strip_width
    and strip.channels == min(thresholds.size - strip.first_channel, strip_width)
    and strip.is_sound(time, settings)
    and every offset in 0..strip.channels {
      strip.channel(offset, time, settings) == Channel {
        ..model.run(heard, thresholds, strip.first_channel + offset, settings),
        hits: [],
      }
    }
}

// The first `done` strips have taken the block.
spec fn have_scanned(
  all: [Strip],
  done: Int,
  before: [Strip],
  block: Frames,
  settings: Settings,
) -> Bool {
  all.size == before.size and every i, strip in all {
    if i < done { strip.has_scanned(before[i], block, settings) } else { strip == before[i] }
  }
}

// `hits` has those that ended before `block`, and those that ended in it on the first `done`
// strips.
spec fn Triggers.has_collected(self, hits: [Hit], block: [u16], done: Int) -> Bool {
  every channel: Int {
    heard = if channel < done * strip_width { @heard + block } else { @heard }
    found_on(hits, channel) == model.run(heard, @thresholds, channel, @settings).hits
  }
}

proof fn strip_is_collected(
  from: Triggers,
  block: Frames,
  index: Int,
  scanned: Strip,
  strip: Strip,
  hits: [Hit],
) {
  spec (heard, settings) = (from.heard + block.samples, from.settings)

  require 0 <= index < from.strips.size, block.stride == from.channels, block.time == from.time
  require block.samples.size == block.count * block.stride
  require scanned.has_scanned(from.strips[index], block, settings), strip.is_collected(scanned)
  require from.has_collected(hits, block.samples, index)

  claim is_up_to_date(strip, index, heard, from.thresholds, settings)
  claim from.has_collected(hits + scanned.ended, block.samples, index + 1)

  (first, time) = (index * strip_width, block.time + block.count)
  prove from.heard.size / from.channels == from.time and from.heard.size % from.channels == 0
  prove heard.size == time * from.channels
  prove heard.size / from.channels == time
  prove is_up_to_date(from.strips[index], index, from.heard, from.thresholds, settings)
  prove scanned.is_sound(time, settings)
    and scanned.first_channel == first
    and scanned.channels == min(from.channels - first, strip_width)
  strips.collecting_keeps_the_rest(scanned, strip, time, settings)
  strips.ended_hits_are_its_own(scanned, time, settings)
  prove every offset in 0..scanned.channels {
    later = scanned.channel(offset, time, settings)
    model.run(heard, from.thresholds, first + offset, settings)
      == Channel { ..later, hits: from.plain(first + offset).hits + later.hits }
  } by {
    model.run_goes_on(from.heard, block.samples, from.thresholds, first + offset, settings)
  }

  prove every channel: Int {
    all = if channel < first + strip_width { heard } else { from.heard }
    found_on(hits + scanned.ended, channel)
      == model.run(all, from.thresholds, channel, settings).hits
  } by {
    model.found_joins(hits, scanned.ended, channel)
    prove found_on([], channel).is_empty()
    if first <= channel < first + scanned.channels {
      prove scanned.channel(channel - first, time, settings).hits
        == found_on(scanned.ended, channel)
    } else {
      prove found_on(scanned.ended, channel).is_empty()
    }
  }
}
