// What holds of the log, the marks and the histories after any number of reviews.
part of health

pub proof fn periods_are_apart(first: Int, second: Int, settings: Settings) {
  require 0 <= first < second, is_period_start(first, settings), is_period_start(second, settings)
  claim first + settings.review_period <= second
}

pub proof fn next_period_starts(start: Int, settings: Settings) {
  require start >= 0, is_period_start(start, settings)
  claim is_period_start(start + settings.review_period, settings)
}

// The time of a channel's last hit, which is `earlier` if it has none of these.
spec fn last_on(hits: [Hit], channel: Int, earlier: Size?) -> Size? {
  hit = hits.last() else return earlier
  if hit.channel == channel { hit.time } else { last_on(hits[..hits.size - 1], channel, earlier) }
}

spec fn cut_short_on(hits: [Hit], channel: Int) -> Int {
  hits.count(hit => hit.channel == channel and hit.is_cut_short)
}

spec fn Monitor.has_right_history(self, channel: Int, history: History) -> Bool {
  history.is_masked == is_masked_at(@log, channel, @reviewed)
    and history.hits == @judged.count(hit => hit.channel == channel)
    and history.last_hit == last_on(@judged, channel, none)
    and history.masked == masked_samples(@log, channel, @reviewed)
}

spec fn Monitor.will_unmask(self, channel: Size, start: Size) -> Bool {
  @to_unmask.get(start) is some(asked) and asked.has(channel)
}

// Each period that's still to be judged has just the channels that were asked for in it.
spec fn Monitor.keeps_its_calls(self, settings: Settings) -> Bool {
  every channel: Size, start: Size {
    if start >= @reviewed and is_period_start(start, settings) {
      @will_unmask(channel, start) == has_call(@calls, channel, start, settings)
    }
  }
}

pub spec fn Monitor.is_sound(self, settings: Settings) -> Bool {
  opaque
  are_in_order(@judged)
    and @has_right_marks()
    and @has_right_entries(settings)
    and @keeps_its_calls(settings)
    and (every channel, history in @channels { @has_right_history(channel, history) })
    and every channel in 0..@channels.size {
      every start in 0..@reviewed {
        not is_period_start(start, settings) or @has_right_mask(channel, start, settings)
      }
    }
}

pub spec fn Monitor.is_unjudged(self, time: Int, settings: Settings) -> Bool {
  is_period_start(@reviewed, settings) and @reviewed <= time
}

// It has had one more call, and has judged nothing more.
pub spec fn Monitor.has_noted(self, before: Monitor, call: Call) -> Bool {
  @calls == before.calls + [call]
    and @channels == before.channels
    and @reviewed == before.reviewed
    and @judged == before.judged
    and @log == before.log
}

proof fn call_keeps_sound(before: Monitor, after: Monitor, call: Call, settings: Settings) {
  spec own = call.time - call.time % settings.review_period

  require before.is_sound(settings),
    before.is_unjudged(call.time, settings),
    after.has_noted(before, call)
  require every channel: Size, start: Size {
    after.will_unmask(channel, start)
      == (before.will_unmask(channel, start) or (channel == call.channel and start == own))
  }

  claim after.is_sound(settings)

  // The call counts in the period that has its time, and in no other.
  prove every channel: Int, start: Size {
    if is_period_start(start, settings) {
      has_call(after.calls, channel, start, settings)
        == (has_call(before.calls, channel, start, settings)
          or (channel == call.channel and start == own))
    }
  }
}

// These are the hits of the next period, which ends at `end` or is cut short there.
pub spec fn Monitor.is_next(self, hits: [Hit], end: Int, settings: Settings) -> Bool {
  is_period_start(@reviewed, settings)
    and @reviewed < end <= @reviewed + settings.review_period
    and are_in_order(hits)
    and every hit in hits { @reviewed <= hit.time < end }
}

// A call of `review`.
spec data Review { before: Monitor, hits: List<Hit>, end: Int, settings: Settings }

spec fn Review.count(self, channel: Int) -> Int { @hits.count(hit => hit.channel == channel) }

spec fn Review.was_masked(self, channel: Int) -> Bool {
  @before.channels.get(channel)?.is_masked else false
}

spec fn Review.masks(self, channel: Int) -> Bool {
  is_whole = @end - @before.reviewed >= @settings.review_period
  is_asked = Size.of(channel) is some(index) and @before.will_unmask(index, @before.reviewed)
  cut_short = cut_short_on(@hits, channel)
  is_noisy(@was_masked(channel), is_asked, @count(channel), cut_short, is_whole, @settings)
}

spec fn Review.leaves(self, channel: Int, history: History) -> Bool {
  was = @before.channels.get(channel) else return false
  history.is_masked == @masks(channel)
    and history.hits == was.hits + @count(channel)
    and history.last_hit == last_on(@hits, channel, was.last_hit)
    and history.masked == was.masked + if history.is_masked { @end - @before.reviewed } else { 0 }
}

spec fn Review.has_entry(self, entry: MaskChange) -> Bool {
  entry.time == @before.reviewed
    and entry.hits == @count(entry.channel)
    and entry.cut_short == cut_short_on(@hits, entry.channel)
    and entry.is_masked == @masks(entry.channel)
    and entry.is_masked != @was_masked(entry.channel)
}

// The log has the changes to the channels before `done`.
spec fn Review.logs(self, log: [MaskChange], done: Int) -> Bool {
  is_in_order(log)
    and (every entry in log { entry.channel < done and @has_entry(entry) })
    and every channel in 0..done {
      @masks(channel) == @was_masked(channel) or log.any(entry => entry.channel == channel)
    }
}

proof fn later_entries_change_nothing(
  log: [MaskChange],
  more: [MaskChange],
  channel: Int,
  time: Int,
) {
  require every entry in more { entry.channel != channel or entry.time > time }
  claim is_masked_at(log + more, channel, time) == is_masked_at(log, channel, time)

  if more.size > 0 {
    later_entries_change_nothing(log, more[..more.size - 1], channel, time)
  }
}

proof fn new_entries_decide(
  log: [MaskChange],
  more: [MaskChange],
  channel: Int,
  time: Int,
  is_masked: Bool,
) {
  require every entry in more {
    entry.time <= time and (entry.channel != channel or entry.is_masked == is_masked)
  }

  require more.any(entry => entry.channel == channel)
  claim is_masked_at(log + more, channel, time) == is_masked

  if more[more.size - 1].channel != channel {
    new_entries_decide(log, more[..more.size - 1], channel, time, is_masked)
  }
}

// A mask stays as it is between one entry and the next.
pub proof fn mask_stays(log: [MaskChange], channel: Int, start: Int, end: Int) {
  require start <= end,
    every entry in log {
      entry.channel != channel or entry.time <= start or entry.time > end
    }

  claim is_masked_at(log, channel, end) == is_masked_at(log, channel, start)
}

// What the whole log says once a review's entries are in it.
spec fn Review.is_told_by(self, log: [MaskChange], channel: Int, time: Int) -> Bool {
  is_masked_at(log, channel, time)
    == if time < @before.reviewed {
      is_masked_at(@before.log, channel, time)
    } else {
      @masks(channel)
    }
}

proof fn log_tells(review: Review, more: [MaskChange], channel: Int, time: Int) {
  spec before = review.before

  require before.is_sound(review.settings),
    review.logs(more, before.channels.size),
    0 <= channel < before.channels.size

  claim review.is_told_by(before.log + more, channel, time)
  claim review.was_masked(channel) == is_masked_at(before.log, channel, before.reviewed - 1)

  mask_stays(before.log, channel, before.reviewed - 1, before.reviewed)
  if time < before.reviewed {
    later_entries_change_nothing(before.log, more, channel, time)
  } else if more.any(entry => entry.channel == channel) {
    new_entries_decide(before.log, more, channel, time, review.masks(channel))
  }
}

proof fn masked_samples_grow(review: Review, more: [MaskChange], channel: Int, end: Int) {
  spec before = review.before

  require before.is_sound(review.settings),
    review.logs(more, before.channels.size),
    0 <= channel < before.channels.size
  decreases end

  claim masked_samples(before.log + more, channel, end)
    == masked_samples(before.log, channel, min(end, before.reviewed))
      + if review.masks(channel) { max(end - before.reviewed, 0) } else { 0 }

  if end > 0 {
    masked_samples_grow(review, more, channel, end - 1)
    log_tells(review, more, channel, end - 1)
  }
}

// The two lists differ at most in their marks.
pub spec fn are_same_but_for_marks(hits: [Hit], marked: [Hit]) -> Bool {
  marked.size == hits.size
    and every i, hit in marked { hit == Hit { ..hits[i], is_masked: hit.is_masked } }
}

proof fn marks_change_no_count(judged: [Hit], hits: [Hit], marked: [Hit], channel: Int) {
  require are_same_but_for_marks(hits, marked)
  claim marked.count(hit => hit.channel == channel) == hits.count(hit => hit.channel == channel)
  claim cut_short_on(marked, channel) == cut_short_on(hits, channel)
  claim last_on(judged + marked, channel, none)
    == last_on(hits, channel, last_on(judged, channel, none))

  if hits.size > 0 {
    marks_change_no_count(judged, hits[..hits.size - 1], marked[..hits.size - 1], channel)
  }
}

// A period's hits are all from before the review, or else they're the review's.
proof fn period_has_its_hits(review: Review, marked: [Hit], channel: Int, start: Int) {
  spec (before, settings) = (review.before, review.settings)
  spec end = start + settings.review_period

  require before.is_sound(settings),
    before.is_next(review.hits, review.end, settings),
    are_same_but_for_marks(review.hits, marked)
  require 0 <= start < review.end, is_period_start(start, settings)

  claim start == before.reviewed or end <= before.reviewed
  claim hits_between(before.judged + marked, channel, start, end)
    == if start == before.reviewed {
      review.count(channel)
    } else {
      hits_between(before.judged, channel, start, end)
    }

  claim cut_short_between(before.judged + marked, channel, start, end)
    == if start == before.reviewed {
      cut_short_on(review.hits, channel)
    } else {
      cut_short_between(before.judged, channel, start, end)
    }

  marks_change_no_count([], review.hits, marked, channel)
  prove every hit in marked { before.reviewed <= hit.time < review.end }
}

proof fn review_keeps_sound(review: Review, after: Monitor, marked: [Hit], more: [MaskChange]) {
  spec (before, settings) = (review.before, review.settings)

  require before.is_sound(settings), before.is_next(review.hits, review.end, settings)
  require after.reviewed == review.end,
    after.judged == before.judged + marked,
    after.log == before.log + more,
    after.calls == before.calls
  require every channel: Size, start: Size {
    start == before.reviewed
      or after.will_unmask(channel, start) == before.will_unmask(channel, start)
  }

  require after.channels.size == before.channels.size, review.logs(more, before.channels.size)
  require every channel, history in after.channels { review.leaves(channel, history) }
  require are_same_but_for_marks(review.hits, marked)
  require every hit in marked {
    hit.channel < before.channels.size and hit.is_masked == review.masks(hit.channel)
  }

  claim after.is_sound(settings)

  prove every hit in before.judged {
    hit.is_masked == is_masked_at(after.log, hit.channel, hit.time)
  } by {
    later_entries_change_nothing(before.log, more, hit.channel, hit.time)
  }

  prove every hit in marked {
    hit.is_masked == is_masked_at(after.log, hit.channel, hit.time)
  } by {
    log_tells(review, more, hit.channel, hit.time)
  }

  prove every entry in after.log {
    end = entry.time + settings.review_period
    entry.channel < after.channels.size
      and entry.time < after.reviewed
      and is_period_start(entry.time, settings)
      and entry.is_masked != is_masked_at(after.log, entry.channel, entry.time - 1)
      and entry.hits == hits_between(after.judged, entry.channel, entry.time, end)
      and entry.cut_short == cut_short_between(after.judged, entry.channel, entry.time, end)
  } by {
    log_tells(review, more, entry.channel, entry.time - 1)
    period_has_its_hits(review, marked, entry.channel, entry.time)
  }

  prove every channel, history in after.channels { after.has_right_history(channel, history) } by {
    log_tells(review, more, channel, after.reviewed)
    masked_samples_grow(review, more, channel, after.reviewed)
    marks_change_no_count(before.judged, review.hits, marked, channel)
  }

  prove every channel in 0..after.channels.size {
    every start in 0..after.reviewed {
      not is_period_start(start, settings) or after.has_right_mask(channel, start, settings)
    }
  } by {
    period_has_its_hits(review, marked, channel, start)
    log_tells(review, more, channel, start - 1)
    prove every time in start..start + settings.review_period {
      review.is_told_by(after.log, channel, time)
    } by {
      log_tells(review, more, channel, time)
    }
  }
}

proof fn last_is_latest(hits: [Hit], channel: Int, since: Int) {
  require are_in_order(hits)
  claim (last_on(hits, channel, none) is some(time) and time >= since)
    == hits.any(hit => hit.channel == channel and hit.time >= since)

  if hits.size > 0 { last_is_latest(hits[..hits.size - 1], channel, since) }
}

pub proof fn history_is_right(monitor: Monitor, channel: Int, since: Int, settings: Settings) {
  require monitor.is_sound(settings), 0 <= channel < monitor.channels.size

  spec history = monitor.channels[channel]
  claim history.is_masked == is_masked_at(monitor.log, channel, monitor.reviewed)
  claim history.hits == monitor.judged.count(hit => hit.channel == channel)
  claim history.masked == masked_samples(monitor.log, channel, monitor.reviewed)
  claim (history.last_hit is some(time) and time >= since)
    == (hits_between(monitor.judged, channel, since, monitor.reviewed) > 0)

  last_is_latest(monitor.judged, channel, since)
}

// The last period to start by `time` is the one from `start`, or a later one.
pub proof fn period_starts_before(time: Int, start: Int, settings: Settings) {
  require 0 <= start <= time, is_period_start(start, settings)

  spec last = time - time % settings.review_period
  claim is_period_start(last, settings) and start <= last <= time < last + settings.review_period
}

// Each channel has as many hits in one list as in the other, over any span.
pub spec fn have_same_counts(first: [Hit], second: [Hit]) -> Bool {
  every channel: Int, start: Int, end: Int {
    hits_between(first, channel, start, end) == hits_between(second, channel, start, end)
      and cut_short_between(first, channel, start, end)
        == cut_short_between(second, channel, start, end)
  }
}

// In each period that starts by `time`, both lists have a call for the channel, or neither has.
pub spec fn have_same_calls(
  first: [Call],
  second: [Call],
  channel: Int,
  time: Int,
  settings: Settings,
) -> Bool {
  every start in 0..=time {
    not is_period_start(start, settings)
      or has_call(first, channel, start, settings) == has_call(second, channel, start, settings)
  }
}

pub spec fn Monitor.has_calls_like(self, other: Monitor, settings: Settings) -> Bool {
  every channel in 0..@channels.size {
    have_same_calls(@calls, other.calls, channel, @reviewed - 1, settings)
  }
}

pub spec fn Monitor.has_judged_like(self, other: Monitor, settings: Settings) -> Bool {
  @is_sound(settings)
    and other.is_sound(settings)
    and @reviewed == other.reviewed
    and @channels.size == other.channels.size
    and have_same_counts(@judged, other.judged)
}

proof fn only_entries_change_masks(log: [MaskChange], channel: Int, time: Int) {
  claim time >= 0 or not is_masked_at(log, channel, time)
  claim is_masked_at(log, channel, time) == is_masked_at(log, channel, time - 1)
    or any entry in log { entry.channel == channel and entry.time == time }

  if log.size > 0 {
    only_entries_change_masks(log[..log.size - 1], channel, time)
  }
}

proof fn entry_sets_its_mask(log: [MaskChange], entry: MaskChange) {
  require is_in_order(log), log.has(entry)
  claim is_masked_at(log, entry.channel, entry.time) == entry.is_masked

  if log[log.size - 1] != entry { entry_sets_its_mask(log[..log.size - 1], entry) }
}

// A period's mask follows from the one before it, from its own counts and from its own calls.
pub proof fn counts_decide_masks(
  first: Monitor,
  second: Monitor,
  channel: Int,
  time: Int,
  settings: Settings,
) {
  require first.has_judged_like(second, settings), 0 <= channel < first.channels.size
  require have_same_calls(
    first.calls,
    second.calls,
    channel,
    min(time, first.reviewed - 1),
    settings,
  )
  decreases time + 1
  claim is_masked_at(first.log, channel, time) == is_masked_at(second.log, channel, time)

  if 0 <= time < first.reviewed {
    start = time - time % settings.review_period
    counts_decide_masks(first, second, channel, start - 1, settings)
  } else {
    only_entries_change_masks(first.log, channel, time)
    only_entries_change_masks(second.log, channel, time)
    if time >= 0 {
      counts_decide_masks(first, second, channel, time - 1, settings)
    }
  }
}

proof fn counts_decide_entries(
  first: Monitor,
  second: Monitor,
  entry: MaskChange,
  settings: Settings,
) {
  require first.has_judged_like(second, settings), first.has_calls_like(second, settings)
  require first.log.has(entry)
  claim second.log.has(entry)

  entry_sets_its_mask(first.log, entry)
  counts_decide_masks(first, second, entry.channel, entry.time, settings)
  only_entries_change_masks(second.log, entry.channel, entry.time)
}

pub proof fn counts_decide_the_log(first: Monitor, second: Monitor, settings: Settings) {
  require first.has_judged_like(second, settings), first.has_calls_like(second, settings)
  claim first.log == second.log

  // Each log has the other's entries, and both are in order.
  prove every entry in first.log { second.log.has(entry) } by {
    // The counts and the calls decide each entry.
    counts_decide_entries(first, second, entry, settings)
  }

  prove every entry in second.log { first.log.has(entry) } by {
    counts_decide_entries(second, first, entry, settings)
  }
}
