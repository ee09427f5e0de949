// Groups hits that are close in time into events.
import ./hits { Hit }
import ./settings { Settings }

// A flash that several channels saw. Its hits are in order, and `time` is that of the first.
pub type Event { pub readonly time: Size, pub readonly hits: List<Hit> }
  claim every hit in @hits { not hit.is_masked }

Event is Equal

const least_part = 64

// `waiting` has the hits that a later one could still share an event with, in order.
pub type Builder { channels: Size, waiting: List<Hit> = [] }
  claim every hit in @waiting { not hit.is_masked }

pub fn Builder.new(channels: Size) -> Builder { Builder { channels } }

// Takes the next hits and returns the events that are final, as `add` and then `take_events` would.
// It goes a part at a time, so that it never holds a copy of all the hits.
pub fn Builder.build(edit self, hits: [Hit], next_hit: Size?, settings: Settings) -> List<Event> {
  var events = List<Event>(), start: Size = 0
  loop {
    decreases hits.size - start

    // `take_events` goes over the waiting hits and the channels, so a part is no fewer than those.
    end = min(start + least_part + @waiting.size + @channels, hits.size)
    @add(hits[start..end])
    events.append(@take_events(if end < hits.size { hits[end].time } else { next_hit }, settings))
    if end == hits.size { return events }
    start = end
  }
}

// Takes the next hits, in order. Masked ones stop here, so they count toward nothing.
pub fn Builder.add(edit self, hits: [Hit]) {
  claim @waiting == old @waiting + hits.filter(hit => not hit.is_masked)

  for hit in hits {
    if not hit.is_masked { @waiting.push(hit) }
  }
}

// Returns the events that no later hit can change. No hit that's still to be added is earlier than
// `next_hit`, which is none if the run is over.
pub fn Builder.take_events(edit self, next_hit: Size?, settings: Settings) -> List<Event> {
  var events = List<Event>()

  // The window slides over `@waiting[first..next]`, and `tally` has those hits' channels.
  var first: Size = 0, next: Size = 0, tally = Tally { hits: List.filled(@channels, Size(0)) }
  while first < @waiting.size {
    decreases @waiting.size - first

    time = @waiting[first].time
    window_end = time + settings.window
    event_end = window_end + settings.event_tail
    if next_hit is some(earliest) and earliest < event_end { break }

    while next < @waiting.size and @waiting[next].time < window_end {
      tally.add(@waiting[next].channel)
      next += 1
    }

    if tally.channels < settings.coincidence {
      tally.remove(@waiting[first].channel)
      first += 1
      continue
    }

    for hit in @waiting[first..next] { tally.remove(hit.channel) }
    while next < @waiting.size and @waiting[next].time < event_end { next += 1 }
    events.push(Event { time, hits: copy @waiting[first..next] })
    first = next
  }

  @waiting.remove_range(0, first)
  events
}

// Counts each channel's hits, and how many channels have any.
type Tally { hits: List<Size>, channels: Size = 0 }

fn Tally.add(edit self, channel: Size) {
  if @hits[channel] == 0 { @channels += 1 }
  @hits[channel] += 1
}

fn Tally.remove(edit self, channel: Size) {
  @hits[channel] -= 1
  if @hits[channel] == 0 { @channels -= 1 }
}
