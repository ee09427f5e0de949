// Groups hits that arrive close together into events.
import ./hits { Hit }
import ./lineup { Lineup }
import ./settings { Settings }

part proofs/events

// A flash that several channels saw. Its hits are in order of arrival and then of channel, and
// `time` is the first one's arrival, which may be negative.
pub type Event { pub readonly time: Int, pub readonly hits: List<Hit> }
  claim every hit in @hits { not hit.is_masked }

Event is Equal

// The light of all its hits, including the tail's, in hundredths of a photon.
pub fn Event.light(self) -> Int { @hits.sum(hit => hit.light()) }

// One of its hits has an overlap or was cut short.
pub fn Event.is_light_uncertain(self) -> Bool {
  @hits.any(hit => hit.has_overlap or hit.is_cut_short)
}

const least_part = 64

// `waiting` has the hits that a later one could still share an event with, in order.
pub type Builder {
  pub readonly channels: Size,
  lineup: Lineup,
  waiting: List<Hit> = [],

  // Every unmasked hit and every event so far, and the time that no hit to come is earlier than.
  pub readonly usable: ProofOnly<List<Hit>> = proof_only([]),
  pub readonly built: ProofOnly<List<Event>> = proof_only([]),
  pub readonly horizon: ProofOnly<Int> = proof_only(0),
}
  claim every hit in @waiting { not hit.is_masked }

pub fn Builder.new(channels: Size, largest_delay: Size) -> Builder {
  claim result.channels == channels
    and result.usable.is_empty()
    and result.built.is_empty()
    and result.horizon == 0
  claim every settings: Settings { result.is_settled(settings) }

  Builder { channels, lineup: Lineup(largest_delay) }
}

// Takes the next hits, in order of time, and returns the events that are final. No hit that's still
// to come has a time before `next_hit`, which is none if the run is over. It goes a part at a time,
// so that it never holds a copy of all the hits.
pub fn Builder.build(edit self, hits: [Hit], next_hit: Size?, settings: Settings) -> List<Event> {
  proved require @is_settled(settings), @can_take(hits, horizon_of(next_hit))
  claim @is_settled(settings) and @horizon == horizon_of(next_hit) and @channels == old @channels
  claim @usable == old @usable + unmasked(hits) and @built == old @built + result

  var events = List<Event>(), start: Size = 0
  loop {
    // Each part leaves the builder as a call of its own would.
    invariant @is_settled(settings) and @can_take(hits[start..], horizon_of(next_hit))
    invariant @usable == old @usable + unmasked(hits[..start]) and @built == old @built + events
    decreases hits.size - start

    // `take_events` goes over the waiting hits and the channels, so a part is no fewer than those.
    end = min(start + least_part + @waiting.size + @channels, hits.size)
    next: Size? = if end < hits.size { hits[end].time } else { next_hit }
    spec before = self
    @add(@lineup.pass(hits[start..end], next))
    proof adding_keeps_sound(before, self, hits[start..end], horizon_of(next), settings)
    events.append(@take_events(@lineup.next_arrival(next), settings))
    if end == hits.size { return events }
    start = end
  }
}

// Takes the next hits, in order of arrival. Masked ones stop here, so they count toward nothing.
pub fn Builder.add(edit self, hits: [Hit]) {
  claim @waiting == old @waiting + hits.filter(hit => not hit.is_masked)
  claim self == Builder { ..old self, waiting: @waiting, usable: @usable }
    and @usable == old @usable + unmasked(hits)

  for hit in hits {
    if not hit.is_masked { @waiting.push(hit) }
  }

  @usable = proof_only(@usable + unmasked(hits))
}

// Returns the events that no later hit can change. No hit that's still to be added arrives before
// `next_arrival`, which is none if the run is over.
pub fn Builder.take_events(edit self, next_arrival: Int?, settings: Settings) -> List<Event> {
  proved require @is_sound(settings), @horizon <= horizon_of(next_arrival)
  proved require every hit in @usable { hit.arrival() <= horizon_of(next_arrival) }
  claim @is_settled(settings)
    and @horizon == horizon_of(next_arrival)
    and @built == old @built + result

  var events = List<Event>()
  spec sweep = Sweep {
    hits: @usable,
    channels: @channels,
    horizon: horizon_of(next_arrival),
    settings,
  }

  spec skipped = @usable.size - @waiting.size
  proof sweep_begins(self, sweep)

  // The window slides over `@waiting[first..next]`, and `tally` has those hits' channels and light.
  var first: Size = 0, next: Size = 0, tally = Tally { hits: List.filled(@channels, Size(0)) }
  while first < @waiting.size {
    invariant first <= next <= @waiting.size and sweep.is_at(skipped + first, @built + events)
    invariant tally.hits.size == @channels and tally.counts(@waiting[first..next])
    invariant every hit in @waiting[first..next] {
      hit.arrival() < @waiting[first].arrival() + settings.window
    }

    decreases @waiting.size - first

    time = @waiting[first].arrival()
    window_end = time + settings.window
    event_end = window_end + settings.event_tail
    if next_arrival is some(earliest) and earliest < event_end { break }

    while next < @waiting.size and @waiting[next].arrival() < window_end {
      invariant first <= next <= @waiting.size
      invariant tally.hits.size == @channels and tally.counts(@waiting[first..next])
      invariant every hit in @waiting[first..next] { hit.arrival() < window_end }

      tally.add(@waiting[next])
      next += 1
    }

    prove @waiting[first..next] == @usable[skipped + first..skipped + next]
    proof tally_finds_flashes(sweep, @built + events, skipped + first, skipped + next, tally)
    if tally.channels < settings.coincidence or tally.light < settings.least_light {
      proof sweep_passes_a_hit(sweep, @built + events, skipped + first)
      prove @waiting[first..next] == [@waiting[first]] + @waiting[first + 1..next]
      tally.remove(@waiting[first])
      first += 1
      continue
    }

    for _at, hit in @waiting[first..next] {
      invariant tally.hits.size == @channels and tally.counts(@waiting[first + _at..next])

      prove @waiting[first + _at..next] == [hit] + @waiting[first + _at + 1..next]
      tally.remove(hit)
    }

    while next < @waiting.size and @waiting[next].arrival() < event_end {
      invariant first < next <= @waiting.size and @waiting[next - 1].arrival() < event_end

      next += 1
    }

    event = Event { time, hits: copy @waiting[first..next] }
    prove event.hits == @usable[skipped + first..skipped + next]
    proof sweep_takes_an_event(sweep, @built + events, skipped + first, skipped + next, event)
    events.push(event)
    first = next
  }

  @waiting.remove_range(0, first)
  (@built, @horizon) = (proof_only(@built + events), proof_only(horizon_of(next_arrival)))
  events
}

// Counts each channel's hits and how many channels have any, and adds up their light.
type Tally { hits: List<Size>, channels: Size = 0, light: Int = 0 }
  claim @channels == @hits.count(count => count > 0)

fn Tally.add(edit self, hit: Hit) {
  if @hits[hit.channel] == 0 { @channels += 1 }
  @hits[hit.channel] += 1
  @light += hit.light()
}

fn Tally.remove(edit self, hit: Hit) {
  @hits[hit.channel] -= 1
  if @hits[hit.channel] == 0 { @channels -= 1 }
  @light -= hit.light()
}

// The rest are the terms that rules.stet uses.

pub spec fn unmasked(hits: [Hit]) -> List<Hit> { hits.filter(hit => not hit.is_masked) }

// How many of the first `channels` have a hit from `start` up to `end`.
pub spec fn channels_hit(hits: [Hit], channels: Int, start: Int, end: Int) -> Int {
  if channels <= 0 { return 0 }
  is_hit = hits.any(hit => hit.channel == channels - 1 and start <= hit.arrival() < end)
  channels_hit(hits, channels - 1, start, end) + Int(is_hit)
}

// Enough different channels are hit within the window that starts at `time`.
pub spec fn is_flash(hits: [Hit], channels: Int, time: Int, settings: Settings) -> Bool {
  channels_hit(hits, channels, time, time + settings.window) >= settings.coincidence
}

pub spec fn Event.end(self, settings: Settings) -> Int {
  @time + settings.window + settings.event_tail
}

// The event begins with a flash, and has just the hits from then to the end of its tail.
pub spec fn Event.is_right(self, hits: [Hit], channels: Int, settings: Settings) -> Bool {
  opaque
  @hits == hits.filter(hit => @time <= hit.arrival() < @end(settings))
    and @hits.size > 0
    and @hits[0].arrival() == @time
    and is_flash(hits, channels, @time, settings)
}
