// What holds of the events after any number of hits, however those were handed over.
part of events

// Once the run is over, the next hit is later than any event can end.
pub spec fn horizon_of(next_hit: Int?) -> Int {
  if next_hit is some(time) { time } else { 1 << 60 }
}

pub spec fn are_by_time(hits: [Hit]) -> Bool {
  every j in 0..hits.size {
    every i in 0..j { hits[i].time <= hits[j].time }
  }
}

pub spec fn are_apart(events: [Event], settings: Settings) -> Bool {
  every j in 0..events.size {
    every i in 0..j { events[i].end(settings) <= events[j].time }
  }
}

pub spec fn is_in_event(events: [Event], time: Int, settings: Settings) -> Bool {
  events.any(event => event.time <= time < event.end(settings))
}

// A sweep over all of the unmasked hits so far. Any later ones will be at `horizon` or after.
spec data Sweep { hits: List<Hit>, channels: Int, horizon: Int, settings: Settings }

spec fn Sweep.has_flash(self, time: Int) -> Bool { is_flash(@hits, @channels, time, @settings) }

// A hit at this time is in an event, or else it can never open one.
spec fn Sweep.has_decided(self, time: Int, events: [Event]) -> Bool {
  is_in_event(events, time, @settings)
    or (time + @settings.window <= @horizon and not @has_flash(time))
}

// The hits before `done` are decided, and no other hit can change the events.
spec fn Sweep.is_at(self, done: Int, events: [Event]) -> Bool {
  opaque
  0 <= done <= @hits.size
    and are_by_time(@hits)
    and (every hit in @hits { hit.channel < @channels })
    and are_apart(events, @settings)
    and (every i in 0..done { @has_decided(@hits[i].time, events) })
    and every event in events {
      event.is_right(@hits, @channels, @settings)
        and event.end(@settings) <= @horizon
        and (done == @hits.size or event.end(@settings) <= @hits[done].time)
    }
}

spec fn Builder.sweep(self, settings: Settings) -> Sweep {
  Sweep { hits: @usable, channels: @channels, horizon: @horizon, settings }
}

spec fn Builder.is_sound(self, settings: Settings) -> Bool {
  done = @usable.size - @waiting.size
  done >= 0 and @waiting == @usable[done..] and @sweep(settings).is_at(done, @built)
}

// The builder is sound, and has returned every event that's final.
pub spec fn Builder.is_settled(self, settings: Settings) -> Bool {
  @is_sound(settings)
    and (every hit in @usable { hit.time <= @horizon })
    and (@waiting.is_empty() or @waiting[0].time + settings.window + settings.event_tail > @horizon)
}

// These can be the next hits, if none after them is earlier than `next`.
pub spec fn Builder.can_take(self, hits: [Hit], next: Int) -> Bool {
  @horizon <= next
    and are_by_time(hits)
    and every hit in hits { hit.channel < @channels and @horizon <= hit.time <= next }
}

// Each channel that's hit in the first span is hit in the second.
pub proof fn more_channels_are_hit(
  hits: [Hit],
  start: Int,
  end: Int,
  others: [Hit],
  other_start: Int,
  other_end: Int,
  channels: Int,
) {
  require every hit in hits {
    not (start <= hit.time < end) or (others.has(hit) and other_start <= hit.time < other_end)
  }

  decreases channels
  claim 0
    <= channels_hit(hits, channels, start, end)
    <= channels_hit(others, channels, other_start, other_end)

  if channels > 0 {
    more_channels_are_hit(hits, start, end, others, other_start, other_end, channels - 1)
  }
}

proof fn adding_keeps_sound(
  before: Builder,
  after: Builder,
  hits: [Hit],
  next: Int,
  settings: Settings,
) {
  spec later = unmasked(hits)

  require before.is_settled(settings), before.can_take(hits, next)
  require after.channels == before.channels,
    after.built == before.built,
    after.horizon == before.horizon
  require after.usable == before.usable + later, after.waiting == before.waiting + later

  claim after.is_sound(settings) and every hit in after.usable { hit.time <= next }

  (was, now, done) =
    (before.sweep(settings), after.sweep(settings), before.usable.size - before.waiting.size)
  prove every hit in later {
    hit.channel < before.channels and before.horizon <= hit.time <= next
  }

  prove are_by_time(after.usable)
  prove every i in 0..done { now.has_decided(now.hits[i].time, after.built) } by {
    time = was.hits[i].time
    prove was.has_decided(time, before.built)
  }
}

proof fn sweep_begins(builder: Builder, sweep: Sweep) {
  require builder.is_sound(sweep.settings), builder.horizon <= sweep.horizon
  require sweep.hits == builder.usable, sweep.channels == builder.channels
  claim sweep.is_at(builder.usable.size - builder.waiting.size, builder.built)
  claim are_by_time(builder.waiting)
    and every hit in builder.waiting { hit.channel < builder.channels }
}

spec fn Tally.counts(self, hits: [Hit]) -> Bool {
  every channel, count in @hits { count == hits.count(hit => hit.channel == channel) }
}

// A tally of some of a span's hits has no more channels than the span, and one of them all has as
// many.
proof fn tally_has_the_channels(
  tally: Tally,
  hits: [Hit],
  first: Int,
  next: Int,
  start: Int,
  end: Int,
  channels: Int,
) {
  require 0 <= first <= next <= hits.size,
    0 <= channels <= tally.hits.size,
    tally.counts(hits[first..next])
  require every i in first..next { start <= hits[i].time < end }

  spec counted = tally.hits[..channels].count(count => count > 0)

  decreases channels

  claim counted <= channels_hit(hits, channels, start, end)
  claim if every i, hit in hits { first <= i < next or not (start <= hit.time < end) } {
    counted == channels_hit(hits, channels, start, end)
  }

  if channels > 0 {
    tally_has_the_channels(tally, hits, first, next, start, end, channels - 1)
  }
}

// The window may have lost hits that tie with its first, but only if there was no flash even with
// them.
proof fn tally_finds_flashes(sweep: Sweep, events: [Event], first: Int, next: Int, tally: Tally) {
  require 0 <= first < next <= sweep.hits.size, sweep.is_at(first, events)

  spec (hits, time) = (sweep.hits, sweep.hits[first].time)
  spec end = time + sweep.settings.window

  require tally.hits.size == sweep.channels, tally.counts(hits[first..next])
  require hits[next - 1].time < end, next == hits.size or hits[next].time >= end

  claim sweep.has_flash(time) == (tally.channels >= sweep.settings.coincidence)
  claim not sweep.has_flash(time) or first == 0 or hits[first - 1].time < time

  tally_has_the_channels(tally, hits, first, next, time, end, sweep.channels)
}

proof fn sweep_passes_a_hit(sweep: Sweep, events: [Event], first: Int) {
  require 0 <= first < sweep.hits.size, sweep.is_at(first, events)
  require not sweep.has_flash(sweep.hits[first].time),
    sweep.hits[first].time + sweep.settings.window <= sweep.horizon
  claim sweep.is_at(first + 1, events)
}

proof fn span_is_a_slice(hits: [Hit], first: Int, next: Int, start: Int, end: Int) {
  require 0 <= first <= next <= hits.size,
    every i, hit in hits { (first <= i < next) == (start <= hit.time < end) }
  claim hits.filter(hit => start <= hit.time < end) == hits[first..next]

  filter_none(hits[..first], hit => start <= hit.time < end)
  filter_all(hits[first..next], hit => start <= hit.time < end)
}

proof fn sweep_takes_an_event(sweep: Sweep, events: [Event], first: Int, next: Int, event: Event) {
  spec (hits, end) = (sweep.hits, event.end(sweep.settings))

  require 0 <= first < next <= hits.size, sweep.is_at(first, events), sweep.has_flash(event.time)
  require event.time == hits[first].time, event.hits == hits[first..next], end <= sweep.horizon
  require first == 0 or hits[first - 1].time < event.time
  require hits[next - 1].time < end, next == hits.size or hits[next].time >= end

  claim sweep.is_at(next, events + [event])

  span_is_a_slice(hits, first, next, event.time, end)
}

// What a caller can rely on between one `build` and the next.
pub proof fn events_are_right(builder: Builder, settings: Settings) {
  require builder.is_settled(settings)
  claim are_apart(builder.built, settings) and are_by_time(builder.usable)
  claim every event in builder.built {
    event.is_right(builder.usable, builder.channels, settings)
      and event.end(settings) <= builder.horizon
  }

  claim every hit in builder.usable {
    if hit.time + settings.window + settings.event_tail <= builder.horizon
        and is_flash(builder.usable, builder.channels, hit.time, settings) {
      is_in_event(builder.built, hit.time, settings)
    }
  }
}

pub proof fn event_is_its_own_flash(event: Event, hits: [Hit], channels: Int, settings: Settings) {
  require event.is_right(hits, channels, settings)
  claim is_flash(event.hits, channels, event.time, settings)
    and every hit in event.hits { hits.has(hit) }
}

proof fn no_hit_hits_no_channel(hits: [Hit], channels: Int, start: Int, end: Int) {
  require every hit in hits { not (start <= hit.time < end) }
  claim channels_hit(hits, channels, start, end) == 0
}

// The window from a flash's first hit has all that the flash has.
pub proof fn flash_is_in_an_event(builder: Builder, start: Int, settings: Settings) {
  spec (hits, end) = (builder.usable, start + settings.window)

  require builder.is_settled(settings), is_flash(hits, builder.channels, start, settings)
  require builder.horizon == horizon_of(none)
    or end + settings.window + settings.event_tail <= builder.horizon

  claim any event in builder.built { event.time < end and start < event.end(settings) }

  events_are_right(builder, settings)
  if hits.find_where(hit => start <= hit.time < end) is some(first) {
    time = hits[first].time
    more_channels_are_hit(hits, start, end, hits, time, time + settings.window, builder.channels)
    prove is_in_event(builder.built, time, settings)
  } else {
    no_hit_hits_no_channel(hits, builder.channels, start, end)
  }
}
