// Judges each channel by its hits, one review period at a time, and masks the noisy ones.
import ./hits { Hit }
import ./settings { Settings }

// A noisy channel is masked. A silent one isn't, since it can't do any harm to an event.
pub type Condition = healthy | noisy | silent

// An entry in the log of maskings.
pub data MaskChange {
  // The first sample that the change applies to, which is the start of a review period.
  time: Size,
  channel: Size,
  is_masked: Bool,

  // The channel's hits in that period, which are the reason for the change.
  hits: Size,
}

pub data History {
  hits: Size = 0,
  last_hit: Size? = none,
  is_masked: Bool = false,
  masked: Size = 0,
}

pub type Monitor {
  pub readonly channels: List<History>,

  // Every sample before this one has been judged.
  pub readonly reviewed: Size = 0,
}

pub fn Monitor.new(channels: Size) -> Monitor {
  Monitor { channels: List.filled(channels, History {}) }
}

// The gap between the two limits keeps a channel near one of them from flapping. A run's last
// period may be short, and then having few hits doesn't show that a channel has calmed down.
fn should_mask(was_masked: Bool, hits: Size, samples: Size, settings: Settings) -> Bool {
  has_calmed = samples >= settings.review_period and hits <= settings.most_hits / 2
  hits > settings.most_hits or (was_masked and not has_calmed)
}

// Judges the period that runs up to `end`, given all of its hits in order. Marks those that are on
// masked channels, and returns an entry for each channel whose mask changed.
pub fn Monitor.review(
  edit self,
  edit hits: [Hit],
  end: Size,
  settings: Settings,
) -> List<MaskChange> {
  require end >= @reviewed
  claim @reviewed == end and @channels.size == old @channels.size

  // A channel with too many hits is masked, and no other channel gains a mask.
  claim every channel, history in @channels {
    if (old hits).count(hit => hit.channel == channel) > settings.most_hits {
      history.is_masked
    } else {
      not history.is_masked or (old @channels)[channel].is_masked
    }
  }

  // The log has every change, and nothing else.
  claim every channel, history in @channels {
    history.is_masked == (old @channels)[channel].is_masked
      or result.any(entry => entry.channel == channel)
  }

  claim every entry in result {
    entry.time == old @reviewed
      and entry.channel < @channels.size
      and entry.is_masked == @channels[entry.channel].is_masked
      and entry.is_masked != (old @channels)[entry.channel].is_masked
  }

  // A hit is marked exactly if its channel is masked, and is otherwise left alone.
  claim every index, hit in hits {
    hit.channel < @channels.size
      and hit == Hit { ..(old hits)[index], is_masked: @channels[hit.channel].is_masked }
  }

  var counts = List.filled(@channels.size, Size(0))
  for at, hit in hits {
    invariant every channel, count in counts {
      count == hits[..at].count(each => each.channel == channel)
    }

    counts[hit.channel] += 1
    @channels[hit.channel].last_hit = hit.time
  }

  (start, samples) = (@reviewed, end - @reviewed)
  var log = List<MaskChange>()
  for channel, edit history in @channels {
    is_masked = should_mask(history.is_masked, counts[channel], samples, settings)
    if is_masked != history.is_masked {
      log.push(MaskChange { time: start, channel, is_masked, hits: counts[channel] })
    }

    history.is_masked = is_masked
    history.hits += counts[channel]
    if is_masked { history.masked += samples }
  }

  for edit hit in hits { hit.is_masked = @channels[hit.channel].is_masked }
  @reviewed = end
  log
}

// A channel's condition at the end of the last period that was judged.
pub fn Monitor.condition(self, channel: Size, settings: Settings) -> Condition {
  history = @channels[channel]
  quiet_since = if history.last_hit is some(time) { time + 1 } else { 0 }
  if history.is_masked { return :noisy }
  if @reviewed - quiet_since >= settings.silent_after { :silent } else { :healthy }
}
