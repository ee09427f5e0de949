// Holds hits until their review period has been judged, and puts them in order meanwhile.
import ./hits { Hit, are_in_order }

part proofs/backlog

// Hits are sorted about this many at a time. A batch stays in the cache, and its sort needs far
// less memory than a whole period's would.
const batch_size = 1024

pub type Backlog {
  pub readonly channels: Size,
  sorted: List<Hit> = [],
  batch: List<Hit> = [],

  // Every hit that has come in, and every one that has gone out.
  pub readonly added: ProofOnly<List<Hit>> = proof_only([]),
  pub readonly taken: ProofOnly<List<Hit>> = proof_only([]),
}
  // No hit is lost, repeated or made up.
  claim is_permutation(@taken + @sorted + @batch, @added)
  claim is_ranked(@sorted, @channels)

pub spec fn Backlog.held(self) -> List<Hit> { @sorted + @batch }

pub spec fn Backlog.has_added(self, before: Backlog, hits: [Hit]) -> Bool {
  @added == before.added + hits and @taken == before.taken and @channels == before.channels
}

pub fn Backlog.new(channels: Size) -> Backlog { Backlog { channels } }

// Takes hits in any order.
pub fn Backlog.add(edit self, hits: [Hit]) {
  claim @has_added(old self, hits)

  @batch.extend(hits)
  @added = proof_only(@added + hits)
}

// Sorts the new hits in, if there are enough. That moves every hit that's later than one of them,
// so call it once for a block and not for each strip.
pub fn Backlog.tidy(edit self) {
  claim @has_added(old self, [])

  if @batch.size >= batch_size { @merge_batch() }
}

// Removes the hits that triggered before `end`, and returns them by time and then by channel.
pub fn Backlog.take_before(edit self, end: Size) -> List<Hit> {
  proved require every hit in @added { hit.channel < @channels }
  claim @added == old @added and @taken == old @taken + result
  claim are_in_order(result) and is_permutation(result + @held(), (old self).held())
  claim (every hit in result { hit.time < end }) and every hit in @held() { hit.time >= end }

  @merge_batch()
  proof ranked_is_in_order(@sorted, @channels)
  later = @sorted.split_off(@sorted.partition_point(hit => hit.time < end))
  @taken = proof_only(@taken + @sorted)
  replace(edit @sorted, later)
}

fn rank(hit: Hit, channels: Size) -> Int { hit.time * channels + hit.channel }

fn Backlog.merge_batch(edit self) {
  claim @has_added(old self, [])
    and @batch.is_empty()
    and is_permutation(@sorted, (old self).held())

  channels = @channels
  @batch.sort_by_int(hit => rank(hit, channels))

  // Merging from the back leaves the earlier hits where they are.
  var kept = @sorted.size
  @sorted.extend(@batch)
  spec merge = Merge { earlier: old @sorted, batch: @batch, channels }
  for index, hit in reverse @batch {
    // The back of the list has the hits that are placed, in order, and the front is untouched.
    invariant merge.is_at(@sorted, kept, index)

    own_rank = rank(hit, channels)
    while kept > 0 and rank(@sorted[kept - 1], channels) > own_rank {
      proof moves_an_earlier_hit(merge, @sorted, kept, index + 1)
      kept -= 1
      @sorted[kept + index + 1] = @sorted[kept]
    }

    proof places_a_new_hit(merge, @sorted, kept, index + 1)
    @sorted[kept + index] = hit
  }

  // The sort is only known to have worked now that no rank has overflowed.
  prove is_ranked(@batch, channels)
  proof merge_ends(merge, @sorted, kept)

  @batch.clear()
}
