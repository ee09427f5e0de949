// Why merging from the back keeps every hit, and puts them in order.
part of backlog

spec fn exact_rank(hit: Hit, channels: Int) -> Int { hit.time * channels + hit.channel }

spec fn is_ranked(hits: [Hit], channels: Int) -> Bool {
  every j in 0..hits.size {
    every i in 0..j {
      exact_rank(hits[i], channels) <= exact_rank(hits[j], channels)
    }
  }
}

proof fn ranked_is_in_order(hits: [Hit], channels: Int) {
  require is_ranked(hits, channels), every hit in hits { hit.channel < channels }
  claim every j in 0..hits.size {
    every i in 0..j {
      (hits[i].time, hits[i].channel) <= (hits[j].time, hits[j].channel)
    }
  }
}

// Two lists that are in order.
spec data Merge { earlier: List<Hit>, batch: List<Hit>, channels: Int }

// The first `kept` earlier hits and the first `left` of the batch are still to be placed.
spec fn Merge.is_at(self, hits: [Hit], kept: Int, left: Int) -> Bool {
  0 <= kept <= @earlier.size
    and 0 <= left <= @batch.size
    and hits.size == @earlier.size + @batch.size
    and hits[..kept] == @earlier[..kept]
    and is_permutation(hits[kept + left..], @earlier[kept..] + @batch[left..])
    and if is_ranked(@batch, @channels) {
      is_ranked(hits[kept + left..], @channels)
        and (kept + left == hits.size or @precedes(hits[kept + left], kept, left))
    } else {
      true
    }
}

// Nothing that's still to be placed comes after this hit.
spec fn Merge.precedes(self, hit: Hit, kept: Int, left: Int) -> Bool {
  require 0 <= kept <= @earlier.size, 0 <= left <= @batch.size

  (kept == 0 or exact_rank(@earlier[kept - 1], @channels) <= exact_rank(hit, @channels))
    and (left == 0 or exact_rank(@batch[left - 1], @channels) <= exact_rank(hit, @channels))
}

proof fn moves_an_earlier_hit(merge: Merge, hits: [Hit], kept: Int, left: Int) {
  require is_ranked(merge.earlier, merge.channels),
    merge.is_at(hits, kept, left),
    kept > 0,
    left > 0
  require exact_rank(hits[kept - 1], merge.channels)
    > exact_rank(merge.batch[left - 1], merge.channels)

  spec after = hits.with_item_at(kept + left - 1, hits[kept - 1])
  claim merge.is_at(after, kept - 1, left)

  prove after[kept + left - 1..] == [merge.earlier[kept - 1]] + hits[kept + left..]
}

proof fn places_a_new_hit(merge: Merge, hits: [Hit], kept: Int, left: Int) {
  require merge.is_at(hits, kept, left), left > 0
  require kept == 0
    or exact_rank(hits[kept - 1], merge.channels)
      <= exact_rank(merge.batch[left - 1], merge.channels)

  spec after = hits.with_item_at(kept + left - 1, merge.batch[left - 1])
  claim merge.is_at(after, kept, left - 1)
}

proof fn merge_ends(merge: Merge, hits: [Hit], kept: Int) {
  require is_ranked(merge.earlier, merge.channels), merge.is_at(hits, kept, 0)
  require is_ranked(merge.batch, merge.channels)
  claim is_ranked(hits, merge.channels) and is_permutation(hits, merge.earlier + merge.batch)
}

pub proof fn holds_what_was_added(before: Backlog, after: Backlog, hits: [Hit]) {
  require after.has_added(before, hits)
  claim is_permutation(after.held(), before.held() + hits)
}

pub proof fn keeps_every_hit(backlog: Backlog) {
  claim is_permutation(backlog.taken + backlog.held(), backlog.added)
}
