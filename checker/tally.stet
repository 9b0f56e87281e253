// Runs the search for misses, a batch of writes at a time.

import ./batches { Batch, batches_of }
import ./definitions { is_first_to_break, is_stale }
import ./misses { Miss, MissFinder, StaleRead, are_stale_reads, has_misses_of, misses_like }
import ./order { Order }
import ./sessions { Sessions }

// Shows every miss to the session guarantees, and finds the first stale read.
pub fn judge_misses(order: Order) -> (Sessions, Size?) {
  claim result.0.is_finished(order)
  claim is_first_to_break(result.1, order.operations, :no_stale_reads)

  var finder = MissFinder(order), tally = Tally { sessions: Sessions(order), first_stale: none }
  batches = batches_of(order)
  for done, batch in batches {
    invariant finder.is_for(order) and tally.is_for(order)
    invariant every at in 0..done {
      every write in batches[at].writes { tally.has_judged(order, write) }
    }

    if batch.is_one_lane {
      tally.add(order, finder.find(order, order.clients[batch.writes[0]], batch.writes))
    } else {
      tally.add_stale_reads(order, finder.find_stale_reads(order, batch.writes), batch.writes)
    }
  }

  prove every write in 0..order.size() { tally.has_judged(order, write) }
  (tally.sessions, tally.first_stale)
}

// What the misses so far have shown.
data Tally { sessions: Sessions, first_stale: Size? }

spec fn Tally.is_for(self, order: Order) -> Bool {
  @sessions.is_for(order) and if @first_stale is some(first) { is_stale(order.operations, first) }
}

// It takes account of each read that missed this write.
spec fn Tally.has_judged(self, order: Order, write: Int) -> Bool {
  opaque
  every read in 0..order.size() {
    if definitions.misses(order.operations, read, write) {
      @sessions.has_judged(order, read, write) and @first_stale is some(first) and first <= read
    }
  }
}

fn Tally.add(edit self, order: Order, found: [Miss]) {
  proved require @is_for(order) and every miss in found { miss.is_real(order) }

  claim @is_for(order)
  claim every write in 0..order.size() {
    if (old self).has_judged(order, write) or has_misses_of(found, order, write) {
      @has_judged(order, write)
    }
  }

  for done, miss in found {
    invariant @is_for(order) and @sessions.improves_on(old @sessions)
    invariant every at in 0..done { @sessions.has_judged_miss(order, found[at]) }
    invariant if old @first_stale is some(was) { @first_stale is some(first) and first <= was }
    invariant every at in 0..done { @first_stale is some(first) and first <= found[at].read }

    @sessions.judge(order, miss)
    @first_stale = min(@first_stale else miss.read, miss.read)
  }
}

// The sessions are quickest if they get the misses of one lane and key at a time.
fn Tally.add_stale_reads(edit self, order: Order, reads: [StaleRead], writes: [Size]) {
  proved require @is_for(order) and Batch { writes, is_one_lane: false }.is_for(order)
  proved require are_stale_reads(reads, order, writes, order.size())

  claim @is_for(order)
  claim every write in 0..order.size() {
    if (old self).has_judged(order, write) or writes.has(write) { @has_judged(order, write) }
  }

  for done, sample in writes {
    invariant every at in 0..done {
      every write in writes {
        if order.are_alike(write, writes[at]) { @has_judged(order, write) }
      }
    }

    if writes[..done].any(earlier => order.are_alike(earlier, sample)) { continue }
    @add(order, misses_like(order, sample, reads, writes))
  }
}
