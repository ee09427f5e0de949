// Takes hits in order of time, and passes the unmasked ones on in order of arrival.
import ./hits { Hit }

// A hit is held until no later one can have arrived before it, so there are only those of the last
// `largest_delay` samples. That may be many periods' worth, too many to sort again for each.
pub type Lineup { pub readonly largest_delay: Size, held: Heap<Hit> = Heap() }

pub fn Lineup.new(largest_delay: Size) -> Lineup { Lineup { largest_delay } }

// The earliest that a hit can arrive, if its time is `next_hit` or later.
pub fn Lineup.next_arrival(self, next_hit: Size?) -> Int? { try next_hit - @largest_delay }

// Takes the next hits, and returns all that arrive before any that's still to come. None of those
// has a time before `next_hit`, which is none if the run is over.
pub fn Lineup.pass(edit self, hits: [Hit], next_hit: Size?) -> List<Hit> {
  var ready = List<Hit>()
  for hit in hits {
    if not hit.is_masked {
      @take_before(@next_arrival(hit.time), edit ready)
      @held.push(hit, arrives_before)
    }
  }

  @take_before(@next_arrival(next_hit), edit ready)
  ready
}

fn Lineup.take_before(edit self, end: Int?, edit ready: List<Hit>) {
  while @held.peek() is some(hit) {
    if end is some(time) and hit.arrival() >= time { break }
    ready.push(hit)
    @held.pop(arrives_before)
  }
}

fn arrives_before(a: Hit, b: Hit) -> Bool { (a.arrival(), a.channel) < (b.arrival(), b.channel) }
