// What holds of the events after any number of hits, however those were handed over.
part of events

pub spec fn are_apart(events: [Event], settings: Settings) -> Bool {
  every j in 0..events.size {
    every i in 0..j { events[i].end(settings) <= events[j].time }
  }
}

pub spec fn is_in_event(events: [Event], time: Int, settings: Settings) -> Bool {
  events.any(event => event.time <= time < event.end(settings))
}

// A sweep over the hits that the lineup has passed on. Any others arrive at `horizon` or after.
spec data Sweep { hits: List<Hit>, channels: Int, horizon: Int, settings: Settings }

spec fn Sweep.has_flash(self, time: Int) -> Bool { is_flash(@hits, @channels, time, @settings) }

// A hit at this time is in an event, or else it can never open one.
spec fn Sweep.has_decided(self, time: Int, events: [Event]) -> Bool {
  is_in_event(events, time, @settings)
    or (time + @settings.window <= @horizon and not @has_flash(time))
}

// The hits before `done` are decided, and no other hit can change the events.
spec fn Sweep.is_at(self, done: Int, events: [Event]) -> Bool {
  opaque
  0 <= done <= @hits.size
    and are_by_arrival(@hits)
    and (every hit in @hits { hit.channel < @channels and hit.height >= 0 })
    and are_apart(events, @settings)
    and (every i in 0..done { @has_decided(@hits[i].arrival(), events) })
    and every event in events {
      event.is_right(@hits, @channels, @settings)
        and event.end(@settings) <= @horizon
        and (done == @hits.size or event.end(@settings) <= @hits[done].arrival())
    }
}

spec fn Builder.sweep(self, settings: Settings) -> Sweep {
  Sweep { hits: @lineup.passed, channels: @channels, horizon: @horizon, settings }
}

spec fn Builder.is_sound(self, settings: Settings) -> Bool {
  done = @lineup.passed.size - @waiting.size
  done >= 0 and @waiting == @lineup.passed[done..] and @sweep(settings).is_at(done, @built)
}

// The builder is sound, and has returned every event that's final.
pub spec fn Builder.is_settled(self, settings: Settings) -> Bool {
  @is_sound(settings)
    and @horizon == @lineup.horizon
    and (@waiting.is_empty()
      or @waiting[0].arrival() + settings.window + settings.event_tail > @horizon)
}

// These can be the next hits, if none after them has a time before `next_hit`.
pub spec fn Builder.can_take(self, hits: [Hit], next_hit: Size?) -> Bool {
  @lineup.can_take(hits, next_hit)
    and every hit in hits { hit.channel < @channels and hit.height >= 0 }
}

pub spec fn Builder.has_taken(self, before: Builder, hits: [Hit]) -> Bool {
  @lineup.usable == before.lineup.usable + unmasked(hits)
    and @lineup.largest_delay == before.lineup.largest_delay
    and @channels == before.channels
}

// Each channel that's hit in the first span is hit in the second.
pub proof fn more_channels_are_hit(
  hits: [Hit],
  start: Int,
  end: Int,
  others: [Hit],
  other_start: Int,
  other_end: Int,
  channels: Int,
) {
  require every hit in hits {
    not (start <= hit.arrival() < end)
      or (others.has(hit) and other_start <= hit.arrival() < other_end)
  }

  decreases channels
  claim 0
    <= channels_hit(hits, channels, start, end)
    <= channels_hit(others, channels, other_start, other_end)

  if channels > 0 {
    more_channels_are_hit(hits, start, end, others, other_start, other_end, channels - 1)
  }
}

// Each hit that arrives in the first span arrives in the second.
proof fn more_light_arrives(hits: [Hit], start: Int, end: Int, other_start: Int, other_end: Int) {
  require every hit in hits {
    hit.height >= 0
      and (not (start <= hit.arrival() < end) or other_start <= hit.arrival() < other_end)
  }

  claim arriving(hits, start, end).sum(light_of)
    <= arriving(hits, other_start, other_end).sum(light_of)

  if hits.size > 0 {
    more_light_arrives(hits[..hits.size - 1], start, end, other_start, other_end)
  }
}

// `all` has `hits` in any order, and others that arrive at `horizon` or after.
spec fn has_only_later(all: [Hit], hits: [Hit], later: [Hit], horizon: Int) -> Bool {
  is_permutation(hits + later, all) and every hit in later { hit.arrival() >= horizon }
}

proof fn later_hits_change_no_span(all: [Hit], hits: [Hit], later: [Hit], start: Int, end: Int) {
  require has_only_later(all, hits, later, end)
  claim is_permutation(arriving(hits, start, end), arriving(all, start, end))

  filter_none(later, hit => start <= hit.arrival() < end)
}

proof fn later_hits_change_no_flash(sweep: Sweep, all: [Hit], later: [Hit], time: Int) {
  spec end = time + sweep.settings.window

  require has_only_later(all, sweep.hits, later, sweep.horizon)

  claim if end <= sweep.horizon {
    is_flash(all, sweep.channels, time, sweep.settings) == sweep.has_flash(time)
  }

  if end <= sweep.horizon {
    later_hits_change_no_span(all, sweep.hits, later, time, end)
    permutation_sum(arriving(sweep.hits, time, end), arriving(all, time, end), light_of)
  }
}

proof fn later_hits_change_no_event(sweep: Sweep, all: [Hit], later: [Hit], event: Event) {
  require has_only_later(all, sweep.hits, later, sweep.horizon)
  require event.is_right(sweep.hits, sweep.channels, sweep.settings),
    event.end(sweep.settings) <= sweep.horizon
  claim event.is_right(all, sweep.channels, sweep.settings)

  later_hits_change_no_span(all, sweep.hits, later, event.time, event.end(sweep.settings))
  later_hits_change_no_flash(sweep, all, later, event.time)
}

proof fn adding_keeps_sound(before: Builder, after: Builder, later: [Hit], settings: Settings) {
  require before.is_settled(settings), every hit in later { hit.arrival() >= before.horizon }
  require after.channels == before.channels,
    after.built == before.built,
    after.horizon == before.horizon
  require after.lineup.passed == before.lineup.passed + later,
    after.waiting == before.waiting + later

  claim after.is_sound(settings)

  (was, now) = (before.sweep(settings), after.sweep(settings))
  done = was.hits.size - before.waiting.size
  prove every event in after.built { event.is_right(now.hits, now.channels, settings) } by {
    later_hits_change_no_event(was, now.hits, later, event)
  }

  prove every i in 0..done { now.has_decided(now.hits[i].arrival(), after.built) } by {
    time = was.hits[i].arrival()
    later_hits_change_no_flash(was, now.hits, later, time)
  }
}

proof fn sweep_begins(builder: Builder, sweep: Sweep) {
  require builder.is_sound(sweep.settings), builder.horizon <= sweep.horizon
  require sweep.hits == builder.lineup.passed, sweep.channels == builder.channels
  claim sweep.is_at(builder.lineup.passed.size - builder.waiting.size, builder.built)
  claim are_by_arrival(builder.waiting)
    and every hit in builder.waiting { hit.channel < builder.channels }
}

spec fn Tally.counts(self, hits: [Hit]) -> Bool {
  @light == hits.sum(light_of)
    and every channel, count in @hits { count == hits.count(hit => hit.channel == channel) }
}

// A tally of some of a span's hits has no more channels than the span, and one of them all has as
// many.
proof fn tally_has_the_channels(
  tally: Tally,
  hits: [Hit],
  first: Int,
  next: Int,
  start: Int,
  end: Int,
  channels: Int,
) {
  require 0 <= first <= next <= hits.size,
    0 <= channels <= tally.hits.size,
    tally.counts(hits[first..next])
  require every i in first..next { start <= hits[i].arrival() < end }

  spec counted = tally.hits[..channels].count(count => count > 0)

  decreases channels

  claim counted <= channels_hit(hits, channels, start, end)
  claim if every i, hit in hits { first <= i < next or not (start <= hit.arrival() < end) } {
    counted == channels_hit(hits, channels, start, end)
  }

  if channels > 0 {
    tally_has_the_channels(tally, hits, first, next, start, end, channels - 1)
  }
}

// The window may have lost hits that tie with its first, but only if there was no flash even with
// them.
proof fn tally_finds_flashes(sweep: Sweep, events: [Event], first: Int, next: Int, tally: Tally) {
  require 0 <= first < next <= sweep.hits.size, sweep.is_at(first, events)

  spec (hits, time) = (sweep.hits, sweep.hits[first].arrival())
  spec end = time + sweep.settings.window

  require tally.hits.size == sweep.channels, tally.counts(hits[first..next])
  require hits[next - 1].arrival() < end, next == hits.size or hits[next].arrival() >= end

  claim sweep.has_flash(time)
    == (tally.channels >= sweep.settings.coincidence and tally.light >= sweep.settings.least_light)
  claim not sweep.has_flash(time) or first == 0 or hits[first - 1].arrival() < time

  tally_has_the_channels(tally, hits, first, next, time, end, sweep.channels)
  lost = arriving(hits[..first], time, end)
  span_is_a_slice(hits[first..], 0, next - first, time, end)
  prove hits == hits[..first] + hits[first..]
  prove arriving(hits, time, end) == lost + hits[first..next]
  prove lost.sum(light_of) >= 0
  prove if first == 0 or hits[first - 1].arrival() < time { lost.is_empty() }
}

proof fn sweep_passes_a_hit(sweep: Sweep, events: [Event], first: Int) {
  require 0 <= first < sweep.hits.size, sweep.is_at(first, events)
  require not sweep.has_flash(sweep.hits[first].arrival()),
    sweep.hits[first].arrival() + sweep.settings.window <= sweep.horizon
  claim sweep.is_at(first + 1, events)
}

proof fn span_is_a_slice(hits: [Hit], first: Int, next: Int, start: Int, end: Int) {
  require 0 <= first <= next <= hits.size,
    every i, hit in hits { (first <= i < next) == (start <= hit.arrival() < end) }
  claim hits.filter(hit => start <= hit.arrival() < end) == hits[first..next]

  filter_none(hits[..first], hit => start <= hit.arrival() < end)
  filter_all(hits[first..next], hit => start <= hit.arrival() < end)
}

proof fn sweep_takes_an_event(sweep: Sweep, events: [Event], first: Int, next: Int, event: Event) {
  spec (hits, end) = (sweep.hits, event.end(sweep.settings))

  require 0 <= first < next <= hits.size, sweep.is_at(first, events), sweep.has_flash(event.time)
  require event.time == hits[first].arrival(), event.hits == hits[first..next], end <= sweep.horizon
  require first == 0 or hits[first - 1].arrival() < event.time
  require hits[next - 1].arrival() < end, next == hits.size or hits[next].arrival() >= end

  claim sweep.is_at(next, events + [event])

  span_is_a_slice(hits, first, next, event.time, end)
}

// What a caller can rely on between one `build` and the next.
pub proof fn events_are_right(builder: Builder, settings: Settings) {
  spec (all, held) = (builder.lineup.usable, builder.lineup.held.items())

  require builder.is_settled(settings)

  claim are_apart(builder.built, settings)
  claim every event in builder.built {
    event.is_right(all, builder.channels, settings) and event.end(settings) <= builder.horizon
  } by {
    later_hits_change_no_event(builder.sweep(settings), all, held, event)
  }

  claim every hit in all {
    if hit.arrival() + settings.window + settings.event_tail <= builder.horizon
        and is_flash(all, builder.channels, hit.arrival(), settings) {
      is_in_event(builder.built, hit.arrival(), settings)
    }
  } by {
    later_hits_change_no_flash(builder.sweep(settings), all, held, hit.arrival())
  }
}

pub proof fn event_is_its_own_flash(event: Event, hits: [Hit], channels: Int, settings: Settings) {
  require event.is_right(hits, channels, settings)
  claim is_flash(event.hits, channels, event.time, settings)
    and every hit in event.hits { hits.has(hit) }

  (time, end) = (event.time, event.time + settings.window)
  more_channels_are_hit(hits, time, end, event.hits, time, end, channels)
}

proof fn no_hit_hits_no_channel(hits: [Hit], channels: Int, start: Int, end: Int) {
  require every hit in hits { not (start <= hit.arrival() < end) }
  claim channels_hit(hits, channels, start, end) == 0
}

// The first arrival from `start` on, or `end` if there's none before that.
spec fn first_arrival(hits: [Hit], start: Int, end: Int) -> Int {
  claim result == end or (start <= result < end and any hit in hits { hit.arrival() == result })
  claim every hit in hits { not (start <= hit.arrival() < result) }

  last = hits.last() else return end
  others = first_arrival(hits[..hits.size - 1], start, end)
  if start <= last.arrival() < others { last.arrival() } else { others }
}

// The window from a flash's first hit has all that the flash has.
pub proof fn flash_is_in_an_event(builder: Builder, start: Int, settings: Settings) {
  spec (hits, end) = (builder.lineup.usable, start + settings.window)

  require builder.is_settled(settings), is_flash(hits, builder.channels, start, settings)
  require builder.horizon == horizon_of(none)
    or end + settings.window + settings.event_tail <= builder.horizon

  claim any event in builder.built { event.time < end and start < event.end(settings) }

  events_are_right(builder, settings)
  time = first_arrival(hits, start, end)
  if time < end {
    more_channels_are_hit(hits, start, end, hits, time, time + settings.window, builder.channels)
    more_light_arrives(hits, start, end, time, time + settings.window)
    prove is_in_event(builder.built, time, settings)
  } else {
    no_hit_hits_no_channel(hits, builder.channels, start, end)
  }
}
