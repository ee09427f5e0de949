// Judges each channel by its hits, one review period at a time, and masks the noisy ones.
import ./hits { Hit, are_in_order }
import ./settings { Settings }

part proofs/health

// A noisy channel is masked. A silent one isn't, since it can't do any harm to an event.
pub type Condition = healthy | noisy | silent

// An entry in the log of maskings.
pub data MaskChange {
  // The first sample that the change applies to, which is the start of a review period.
  time: Size,
  channel: Size,
  is_masked: Bool,

  // The channel's hits in that period, and how many of them were cut short. These are the reason
  // for the change.
  hits: Size,
  cut_short: Size,
}

pub data History {
  hits: Size = 0,
  last_hit: Size? = none,
  is_masked: Bool = false,
  masked: Size = 0,
}

pub type Monitor {
  pub readonly channels: List<History>,

  // Every sample before this one has been judged.
  pub readonly reviewed: Size = 0,

  // The channels to unmask by hand, by the start of their period. A long hit can keep several
  // periods waiting to be judged.
  to_unmask: Map<Size, Set<Size>> = Map(),

  // Every hit that has been judged, with its mark, the whole log, and every call of `unmask`.
  pub readonly judged: ProofOnly<List<Hit>> = proof_only([]),
  pub readonly log: ProofOnly<List<MaskChange>> = proof_only([]),
  pub readonly calls: ProofOnly<List<Call>> = proof_only([]),
}

pub fn Monitor.new(channels: Size) -> Monitor {
  claim result.channels.size == channels
    and result.reviewed == 0
    and result.judged.is_empty()
    and result.log.is_empty()
    and result.calls.is_empty()
  claim every settings: Settings { result.is_sound(settings) }

  Monitor { channels: List.filled(channels, History {}) }
}

// Asks for a channel to be unmasked when the period that has the sample at `time` is judged.
pub fn Monitor.unmask(edit self, channel: Size, time: Size, settings: Settings) {
  claim @has_noted(old self, Call { time, channel })
  claim if (old self).is_sound(settings) and @is_unjudged(time, settings) { @is_sound(settings) }

  @to_unmask.get_or_insert(time - time % settings.review_period, Set()).add(channel)
  @calls = proof_only(@calls + [Call { time, channel }])
  proof if (old self).is_sound(settings) and @is_unjudged(time, settings) {
    call_keeps_sound(old self, self, Call { time, channel }, settings)
  }
}

// One channel's hits in one period.
data Tally { hits: Size = 0, cut_short: Size = 0 }

// This is a sixteenth of what a channel that never stops triggering has, since one that oscillates
// slowly waits between its hits. It's at least 1, so that a single long flash never passes it.
fn most_cut_short(settings: Settings) -> Int {
  cycle = Int(settings.longest_hit) + Int(settings.settling)
  max(settings.review_period / (16 * cycle), 1)
}

// The gap between a limit and its half keeps a channel near one of them from flapping. A run's last
// period may be short, and then having few hits doesn't show that a channel has calmed down. The
// crew's word stands in for calming down, but never lets a period that passes a limit form events.
fn should_mask(
  was_masked: Bool,
  is_asked: Bool,
  tally: Tally,
  samples: Size,
  settings: Settings,
) -> Bool {
  has_calmed = samples >= settings.review_period
    and tally.hits <= settings.most_hits / 2
    and tally.cut_short <= most_cut_short(settings) / 2
  has_too_many = tally.hits > settings.most_hits or tally.cut_short > most_cut_short(settings)
  has_too_many or (was_masked and not has_calmed and not is_asked)
}

// Judges the period that runs up to `end`, given all of its hits in order. Marks those that are on
// masked channels, and returns an entry for each channel whose mask changed.
pub fn Monitor.review(
  edit self,
  edit hits: [Hit],
  end: Size,
  settings: Settings,
) -> List<MaskChange> {
  require end >= @reviewed
  claim @reviewed == end and @channels.size == old @channels.size

  // A hit is marked exactly if its channel is masked, and is otherwise left alone.
  claim every index, hit in hits {
    hit.channel < @channels.size
      and hit == Hit { ..(old hits)[index], is_masked: @channels[hit.channel].is_masked }
  }

  // Given the next period's hits, it keeps all that `is_sound` says about the whole run. So just
  // the noisy channels are masked, and the log has every change and nothing else.
  claim @judged == old @judged + hits and @log == old @log + result and @calls == old @calls
  claim if (old self).is_sound(settings) and (old self).is_next(old hits, end, settings) {
    @is_sound(settings)
  }

  var tallies = List.filled(@channels.size, Tally {})
  for at, hit in hits {
    invariant every channel, tally in tallies {
      tally.hits == hits[..at].count(each => each.channel == channel)
        and tally.cut_short == cut_short_on(hits[..at], channel)
    }

    invariant @channels.size == old @channels.size and every channel, history in @channels {
      was = (old @channels)[channel]
      history == History { ..was, last_hit: history.last_hit }
        and history.last_hit == last_on(hits[..at], channel, was.last_hit)
    }

    tallies[hit.channel].hits += 1
    if hit.is_cut_short { tallies[hit.channel].cut_short += 1 }
    @channels[hit.channel].last_hit = hit.time
  }

  (start, samples) = (@reviewed, end - @reviewed)
  asked = @to_unmask.swap_remove(start) else Set<Size>()
  var log = List<MaskChange>()
  spec review = Review { before: old self, hits: old hits, end, settings }
  for channel, edit history in @channels {
    // The channels so far have been judged, and their changes logged.
    invariant (every c in 0..channel { review.leaves(c, @channels[c]) })
      and review.logs(log, channel)

    tally = tallies[channel]
    is_masked = should_mask(history.is_masked, asked.has(channel), tally, samples, settings)
    if is_masked != history.is_masked {
      log.push(MaskChange {
        time: start,
        channel,
        is_masked,
        hits: tally.hits,
        cut_short: tally.cut_short,
      })
    }

    history.is_masked = is_masked
    history.hits += tally.hits
    if is_masked { history.masked += samples }
  }

  for edit hit in hits { hit.is_masked = @channels[hit.channel].is_masked }
  @reviewed = end
  (@judged, @log) = (proof_only(@judged + hits), proof_only(@log + log))
  proof if (old self).is_sound(settings) and (old self).is_next(old hits, end, settings) {
    review_keeps_sound(review, self, hits, log)
  }

  log
}

// A channel's condition at the end of the last period that was judged.
pub fn Monitor.condition(self, channel: Size, settings: Settings) -> Condition {
  spec lately = @reviewed - settings.silent_after
  claim if @is_sound(settings) {
    if is_masked_at(@log, channel, @reviewed) {
      result == :noisy
    } else if lately >= 0 and hits_between(@judged, channel, lately, @reviewed) == 0 {
      result == :silent
    } else {
      result == :healthy
    }
  }

  proof if @is_sound(settings) and channel < @channels.size {
    history_is_right(self, channel, lately, settings)
  }

  history = @channels[channel]
  quiet_since = if history.last_hit is some(time) { time + 1 } else { 0 }
  if history.is_masked { return :noisy }
  if @reviewed - quiet_since >= settings.silent_after { :silent } else { :healthy }
}

// The rest are the terms that rules.stet uses.

// The crew unmasked `channel` when the next sample was the one at `time`.
pub spec data Call { time: Int, channel: Int }

// Whether the crew unmasked a channel in the period from `start`.
pub spec fn has_call(calls: [Call], channel: Int, start: Int, settings: Settings) -> Bool {
  calls.any(call => call.channel == channel and start <= call.time < start + settings.review_period)
}

// Whether a channel was masked at some time, going by the log alone.
pub spec fn is_masked_at(log: [MaskChange], channel: Int, time: Int) -> Bool {
  entry = log.last() else return false
  if entry.channel == channel and entry.time <= time { return entry.is_masked }
  is_masked_at(log[..log.size - 1], channel, time)
}

pub spec fn hits_between(hits: [Hit], channel: Int, start: Int, end: Int) -> Int {
  hits.count(hit => hit.channel == channel and start <= hit.time < end)
}

pub spec fn cut_short_between(hits: [Hit], channel: Int, start: Int, end: Int) -> Int {
  hits.count(hit => hit.channel == channel and hit.is_cut_short and start <= hit.time < end)
}

pub spec fn cut_short_limit(settings: Settings) -> Int {
  max(1, settings.review_period / (16 * (settings.longest_hit + settings.settling)))
}

// Whether a channel has to be masked for a period in which it had this many hits, and this many of
// them were cut short.
pub spec fn is_noisy(
  was_masked: Bool,
  is_asked: Bool,
  hits: Int,
  cut_short: Int,
  is_whole: Bool,
  settings: Settings,
) -> Bool {
  if was_masked and not is_asked {
    not is_whole or 2 * hits > settings.most_hits or 2 * cut_short > cut_short_limit(settings)
  } else {
    hits > settings.most_hits or cut_short > cut_short_limit(settings)
  }
}

pub spec fn is_period_start(time: Int, settings: Settings) -> Bool {
  opaque
  time % settings.review_period == 0
}

// How many of the samples before `end` a channel was masked for.
pub spec fn masked_samples(log: [MaskChange], channel: Int, end: Int) -> Int {
  if end <= 0 {
    0
  } else {
    masked_samples(log, channel, end - 1) + Int(is_masked_at(log, channel, end - 1))
  }
}

// By time, and then by channel.
pub spec fn is_in_order(log: [MaskChange]) -> Bool {
  every j in 0..log.size {
    every i in 0..j {
      (log[i].time, log[i].channel) < (log[j].time, log[j].channel)
    }
  }
}

// Each hit's mark is what the log says of its channel at its time.
pub spec fn Monitor.has_right_marks(self) -> Bool {
  every hit in @judged {
    hit.time < @reviewed and hit.is_masked == is_masked_at(@log, hit.channel, hit.time)
  }
}

// Each entry is a real change, at the start of a period, and gives that period's counts.
pub spec fn Monitor.has_right_entries(self, settings: Settings) -> Bool {
  is_in_order(@log) and every entry in @log {
    end = entry.time + settings.review_period
    entry.channel < @channels.size
      and entry.time < @reviewed
      and is_period_start(entry.time, settings)
      and entry.is_masked != is_masked_at(@log, entry.channel, entry.time - 1)
      and entry.hits == hits_between(@judged, entry.channel, entry.time, end)
      and entry.cut_short == cut_short_between(@judged, entry.channel, entry.time, end)
  }
}

// The log has the channel masked for all of the period from `start` if it was noisy, and else for
// none.
pub spec fn Monitor.has_right_mask(self, channel: Int, start: Int, settings: Settings) -> Bool {
  end = start + settings.review_period
  was_masked = is_masked_at(@log, channel, start - 1)
  is_asked = has_call(@calls, channel, start, settings)
  hits = hits_between(@judged, channel, start, end)
  cut_short = cut_short_between(@judged, channel, start, end)
  should_be = is_noisy(was_masked, is_asked, hits, cut_short, end <= @reviewed, settings)
  every time in start..end { is_masked_at(@log, channel, time) == should_be }
}
