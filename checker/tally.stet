// Runs the search for misses on each batch of writes, and keeps what they show.

import ./definitions { is_first_to_break, is_stale }
import ./horizons { Horizon }
import ./misses { Miss, Reads, has_misses_of, misses_like, misses_of_several_lanes }
import ./order { Order }
import ./reach { Reach }
import ./sessions { Sessions }
import ./walk { BatchSearch, walk_batches }

// Shows every miss to the session guarantees, and finds the first stale read.
pub fn judge_misses(order: Order) -> (Sessions, Size?) {
  claim result.0.is_finished(order)
  claim is_first_to_break(result.1, order.operations, :no_stale_reads)

  var tally = Tally { reads: Reads(order), sessions: Sessions(order) }
  walk_batches(order, edit tally)
  prove every write in 0..order.size() { tally.has_searched(order, write) }
  (tally.sessions, tally.first_stale)
}

// What the misses so far have shown.
data Tally { reads: Reads, sessions: Sessions, first_stale: Size? = none }

Tally is BatchSearch {
  spec fn is_for(self, order: Order) -> Bool {
    @reads.is_for(order)
      and @sessions.is_for(order)
      and if @first_stale is some(first) { is_stale(order.operations, first) }
  }

  // It takes account of each read that missed this write.
  spec fn has_searched(self, order: Order, write: Int) -> Bool {
    opaque
    every read in 0..order.size() {
      if definitions.misses(order.operations, read, write) {
        @sessions.has_judged(order, read, write) and @first_stale is some(first) and first <= read
      }
    }
  }

  fn search_one_lane(edit self, order: Order, writes: [Size], horizons: [Horizon]) {
    @add(order, @reads.misses_of_one_lane(order, writes, horizons))
  }

  // The sessions are quickest if they get the misses of one lane and key at a time.
  fn search_several_lanes(edit self, order: Order, reach: Reach) {
    (writes, stale_reads) = (reach.writes, misses_of_several_lanes(order, reach))
    for done, sample in writes {
      invariant every at in 0..done {
        every write in writes {
          if order.are_alike(write, writes[at]) { @has_searched(order, write) }
        }
      }

      if writes[..done].any(earlier => order.are_alike(earlier, sample)) { continue }
      @add(order, misses_like(order, sample, stale_reads, writes))
    }
  }
}

fn Tally.add(edit self, order: Order, found: [Miss]) {
  proved require @is_for(order) and every miss in found { miss.is_real(order) }

  claim @is_for(order)
  claim every write in 0..order.size() {
    if (old self).has_searched(order, write) or has_misses_of(found, order, write) {
      @has_searched(order, write)
    }
  }

  for done, miss in found {
    invariant @is_for(order) and @sessions.improves_on(old @sessions)
    invariant every at in 0..done { @sessions.has_judged_miss(order, found[at]) }
    invariant if old @first_stale is some(was) { @first_stale is some(first) and first <= was }
    invariant every at in 0..done { @first_stale is some(first) and first <= found[at].read }

    @sessions.judge(order, miss)
    @first_stale = min(@first_stale else miss.read, miss.read)
  }
}
