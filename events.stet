// Groups hits that arrive close together into events.
import ./hits { Hit, are_by_arrival, light_of, unmasked }
import ./lineup { Lineup, horizon_of }
import ./settings { Settings }

part proofs/events

// A flash that several channels saw. Its hits are in order of arrival and then of channel, and
// `time` is the first one's arrival, which may be negative.
pub type Event { pub readonly time: Int, pub readonly hits: List<Hit> }
  claim every hit in @hits { not hit.is_masked }

Event is Equal

// The light of all its hits, including the tail's, in hundredths of a photon.
pub fn Event.light(self) -> Int {
  claim result == @hits.sum(light_of)

  @hits.sum(hit => hit.light())
}

// One of its hits has an overlap or was cut short.
pub fn Event.is_light_uncertain(self) -> Bool {
  @hits.any(hit => hit.has_overlap or hit.is_cut_short)
}

// The fewest hits that `build` takes at a time. Each part allocates its own lists, so with four
// channels, parts of just a few hits take over twice as long. From about 64, larger ones only hold
// more memory.
const least_part = 64

// `waiting` has the hits that a later one could still share an event with, in order.
pub type Builder {
  pub readonly channels: Size,
  pub readonly lineup: Lineup,
  waiting: List<Hit> = [],

  // Every event so far, and the time that no hit to come arrives before.
  pub readonly built: ProofOnly<List<Event>> = proof_only([]),
  pub readonly horizon: ProofOnly<Int>,
}
  claim every hit in @waiting { not hit.is_masked }
  claim every hit in @lineup.usable {
    not hit.is_masked and hit.channel < @channels and hit.height >= 0
  }

pub fn Builder.new(channels: Size, largest_delay: Size) -> Builder {
  claim result.channels == channels
    and result.lineup.usable.is_empty()
    and result.lineup.largest_delay == largest_delay
    and result.built.is_empty()
    and result.horizon == -largest_delay
  claim every settings: Settings { result.is_settled(settings) }

  Builder { channels, lineup: Lineup(largest_delay), horizon: proof_only(-largest_delay) }
}

// Takes the next hits, in order of time, and returns the events that are final. No hit that's still
// to come has a time before `next_hit`, which is none if the run is over. It goes a part at a time,
// so that it never holds a copy of all the hits.
pub fn Builder.build(edit self, hits: [Hit], next_hit: Size?, settings: Settings) -> List<Event> {
  proved require @is_settled(settings), @can_take(hits, next_hit)
  claim @is_settled(settings) and @horizon == horizon_of(@lineup.next_arrival(next_hit))
  claim @has_taken(old self, hits) and @built == old @built + result

  var events = List<Event>(), start: Size = 0
  loop {
    // Each part leaves the builder as a call of its own would.
    invariant @is_settled(settings) and @can_take(hits[start..], next_hit)
    invariant @has_taken(old self, hits[..start]) and @built == old @built + events
    decreases hits.size - start

    // `take_events` goes over the waiting hits and the channels, so a part is no fewer than those.
    end = min(start + least_part + @waiting.size + @channels, hits.size)
    next: Size? = if end < hits.size { hits[end].time } else { next_hit }
    @add(hits[start..end], next)
    events.append(@take_events(@lineup.next_arrival(next), settings))
    if end == hits.size { return events }
    start = end
  }
}

// Gives the lineup the next hits, and adds those that it passes on to the waiting ones.
fn Builder.add(edit self, hits: [Hit], next_hit: Size?) {
  proved require @can_take(hits, next_hit)
  claim @has_taken(old self, hits) and @built == old @built and @horizon == old @horizon
  claim @lineup.horizon == horizon_of(@lineup.next_arrival(next_hit))
  claim every settings: Settings {
    if (old self).is_settled(settings) { @is_sound(settings) }
  }

  ready = @lineup.pass(hits, next_hit)
  @waiting.extend(ready)
  prove every settings: Settings {
    if (old self).is_settled(settings) { @is_sound(settings) }
  } by {
    adding_keeps_sound(old self, self, ready, settings)
  }
}

// Returns the events that no later hit can change. No hit that's still to be added arrives before
// `next_arrival`, which is none if the run is over.
fn Builder.take_events(edit self, next_arrival: Int?, settings: Settings) -> List<Event> {
  proved require @is_sound(settings), @horizon <= horizon_of(next_arrival)
  proved require @lineup.horizon == horizon_of(next_arrival)
  claim @is_settled(settings)
    and @horizon == horizon_of(next_arrival)
    and @built == old @built + result

  var events = List<Event>()
  spec sweep = Sweep {
    hits: @lineup.passed,
    channels: @channels,
    horizon: horizon_of(next_arrival),
    settings,
  }

  spec skipped = @lineup.passed.size - @waiting.size
  proof sweep_begins(self, sweep)

  // The window slides over `@waiting[first..next]`, and `tally` has those hits' channels and light.
  var first: Size = 0, next: Size = 0, tally = Tally { hits: List.filled(@channels, Size(0)) }
  while first < @waiting.size {
    invariant first <= next <= @waiting.size and sweep.is_at(skipped + first, @built + events)
    invariant tally.hits.size == @channels and tally.counts(@waiting[first..next])
    invariant every hit in @waiting[first..next] {
      hit.arrival() < @waiting[first].arrival() + settings.window
    }

    decreases @waiting.size - first

    time = @waiting[first].arrival()
    window_end = time + settings.window
    event_end = window_end + settings.event_tail
    if next_arrival is some(earliest) and earliest < event_end { break }

    while next < @waiting.size and @waiting[next].arrival() < window_end {
      invariant first <= next <= @waiting.size
      invariant tally.hits.size == @channels and tally.counts(@waiting[first..next])
      invariant every hit in @waiting[first..next] { hit.arrival() < window_end }

      tally.add(@waiting[next])
      next += 1
    }

    prove @waiting[first..next] == @lineup.passed[skipped + first..skipped + next]
    proof tally_finds_flashes(sweep, @built + events, skipped + first, skipped + next, tally)
    if tally.channels < settings.coincidence or tally.light < settings.least_light {
      proof sweep_passes_a_hit(sweep, @built + events, skipped + first)
      prove @waiting[first..next] == [@waiting[first]] + @waiting[first + 1..next]
      tally.remove(@waiting[first])
      first += 1
      continue
    }

    for _at, hit in @waiting[first..next] {
      invariant tally.hits.size == @channels and tally.counts(@waiting[first + _at..next])

      prove @waiting[first + _at..next] == [hit] + @waiting[first + _at + 1..next]
      tally.remove(hit)
    }

    while next < @waiting.size and @waiting[next].arrival() < event_end {
      invariant first < next <= @waiting.size and @waiting[next - 1].arrival() < event_end

      next += 1
    }

    event = Event { time, hits: copy @waiting[first..next] }
    prove event.hits == @lineup.passed[skipped + first..skipped + next]
    proof sweep_takes_an_event(sweep, @built + events, skipped + first, skipped + next, event)
    events.push(event)
    first = next
  }

  @waiting.remove_range(0, first)
  (@built, @horizon) = (proof_only(@built + events), proof_only(horizon_of(next_arrival)))
  events
}

// Counts each channel's hits and how many channels have any, and adds up their light.
type Tally { hits: List<Size>, channels: Size = 0, light: Int = 0 }
  claim @channels == @hits.count(count => count > 0)

fn Tally.add(edit self, hit: Hit) {
  if @hits[hit.channel] == 0 { @channels += 1 }
  @hits[hit.channel] += 1
  @light += hit.light()
}

fn Tally.remove(edit self, hit: Hit) {
  @hits[hit.channel] -= 1
  if @hits[hit.channel] == 0 { @channels -= 1 }
  @light -= hit.light()
}

// The rest are the terms that rules.stet uses.

pub spec fn arriving(hits: [Hit], start: Int, end: Int) -> List<Hit> {
  hits.filter(hit => start <= hit.arrival() < end)
}

// How many of the first `channels` have a hit that arrives from `start` up to `end`.
pub spec fn channels_hit(hits: [Hit], channels: Int, start: Int, end: Int) -> Int {
  if channels <= 0 { return 0 }
  is_hit = hits.any(hit => hit.channel == channels - 1 and start <= hit.arrival() < end)
  channels_hit(hits, channels - 1, start, end) + Int(is_hit)
}

// Enough different channels and enough light arrive within the window that starts at `time`.
pub spec fn is_flash(hits: [Hit], channels: Int, time: Int, settings: Settings) -> Bool {
  channels_hit(hits, channels, time, time + settings.window) >= settings.coincidence
    and arriving(hits, time, time + settings.window).sum(light_of) >= settings.least_light
}

pub spec fn Event.end(self, settings: Settings) -> Int {
  @time + settings.window + settings.event_tail
}

// The event begins with a flash, and has just the hits that arrive from then to the end of its
// tail.
pub spec fn Event.is_right(self, hits: [Hit], channels: Int, settings: Settings) -> Bool {
  opaque
  is_permutation(@hits, arriving(hits, @time, @end(settings)))
    and are_by_arrival(@hits)
    and @hits.size > 0
    and @hits[0].arrival() == @time
    and is_flash(hits, channels, @time, settings)
}
