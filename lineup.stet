// Takes hits in order of time, and passes the unmasked ones on in order of arrival.
import ./hits { Hit, are_by_arrival, are_in_order, unmasked }

// A hit is held until no later one can have arrived before it, so there are only those of the last
// `largest_delay` samples. That may be many periods' worth, too many to sort again for each.
pub type Lineup {
  pub readonly largest_delay: Size,
  pub readonly held: Heap<Hit> = Heap(),

  // Every unmasked hit so far, those that have been passed on, and the time that divides those
  // from the rest. No hit that's still to come arrives before it.
  pub readonly usable: ProofOnly<List<Hit>> = proof_only([]),
  pub readonly passed: ProofOnly<List<Hit>> = proof_only([]),
  pub readonly horizon: ProofOnly<Int>,
}
  // No hit is lost, repeated or made up.
  claim is_permutation(@passed + @held.items(), @usable)
  claim are_by_arrival(@passed) and is_heap(@held.items(), arrives_before)
  claim (every hit in @passed { hit.arrival() < @horizon })
    and every hit in @held.items() { hit.arrival() >= @horizon }

pub fn Lineup.new(largest_delay: Size) -> Lineup {
  Lineup { largest_delay, horizon: proof_only(-largest_delay) }
}

// The earliest that a hit can arrive, if its time is `next_hit` or later.
pub fn Lineup.next_arrival(self, next_hit: Size?) -> Int? { (try next_hit) - @largest_delay }

// Takes the next hits, and returns all that arrive before any that's still to come. None of those
// has a time before `next_hit`, which is none if the run is over. Masked hits stop here, so they
// count toward nothing.
pub fn Lineup.pass(edit self, hits: [Hit], next_hit: Size?) -> List<Hit> {
  proved require @can_take(hits, next_hit)
  claim @usable == old @usable + unmasked(hits) and @passed == old @passed + result
  claim every hit in result { hit.arrival() >= old @horizon }
  claim @largest_delay == old @largest_delay and @horizon == horizon_of(@next_arrival(next_hit))

  var ready = List<Hit>()
  for _at, hit in hits {
    invariant @can_take(hits[_at..], next_hit) and @largest_delay == old @largest_delay
    invariant @usable == old @usable + unmasked(hits[.._at]) and @passed == old @passed + ready
    invariant @horizon >= old @horizon and every early in ready { early.arrival() >= old @horizon }

    if not hit.is_masked {
      // Passing hits on at once keeps the heap small.
      @take_before(@next_arrival(hit.time), edit ready)
      @hold(hit)
    }
  }

  @take_before(@next_arrival(next_hit), edit ready)
  ready
}

fn Lineup.hold(edit self, hit: Hit) {
  proved require hit.arrival() >= @horizon
  claim identical(self, Lineup { ..old self, held: @held, usable: @usable })
  claim @usable == old @usable + [hit]

  @held.push(hit, arrives_before)
  @usable = proof_only(@usable + [hit])
}

fn Lineup.take_before(edit self, end: Int?, edit ready: List<Hit>) {
  proved require @horizon <= horizon_of(end)
  claim @horizon == horizon_of(end)
    and @usable == old @usable
    and @largest_delay == old @largest_delay
  claim (old @passed).size <= @passed.size and @passed[..(old @passed).size] == old @passed
  claim ready == old ready + @passed[(old @passed).size..]
  claim every hit in @passed[(old @passed).size..] { hit.arrival() >= old @horizon }

  while @held.peek() is some(hit) {
    invariant are_by_arrival(@passed) and is_heap(@held.items(), arrives_before)
    invariant every early in @passed {
      early.arrival() < horizon_of(end) and is_minimum(early, @held.items(), arrives_before)
    }

    decreases @held.size

    if end is some(time) and hit.arrival() >= time { break }
    ready.push(hit)
    @passed = proof_only(@passed + [hit])
    @held.pop(arrives_before)
  }

  @horizon = proof_only(horizon_of(end))
}

fn arrives_before(a: Hit, b: Hit) -> Bool { (a.arrival(), a.channel) < (b.arrival(), b.channel) }

// Once the run is over, the next arrival is later than any event can end.
pub spec fn horizon_of(next_arrival: Int?) -> Int { next_arrival else (1 << 60) }

// These can be the next hits, if none after them has a time before `next_hit`.
pub spec fn Lineup.can_take(self, hits: [Hit], next_hit: Size?) -> Bool {
  next = horizon_of(@next_arrival(next_hit))
  @horizon <= next and are_in_order(hits) and every hit in hits {
    hit.calibration.delay <= @largest_delay and @horizon <= hit.time - @largest_delay <= next
  }
}
