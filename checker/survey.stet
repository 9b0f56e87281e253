// Works out how far each client had heard, by way of replies, through one lane's writes to some
// keys. That takes a few passes over the history, and then serves every read.

import ./definitions { had_read, saw_reply }
import ./order { Order }

pub type Survey {
  pub readonly lane: Size,

  // By key, whether the survey counts the writes to it.
  keys: List<Bool>,

  // For each operation, the position after the last of those writes that its client had read a
  // reply to.
  ends: List<u32>,
}

pub spec fn Survey.is_for(self, order: Order) -> Bool {
  opaque
  @keys.size == order.size() < @ends.size and every read, end in @ends {
    every post, key in order.keys {
      if order.lanes[post] == @lane and @keys[key] and saw_reply(order.operations, read, post) {
        post < end
      }
    }
  }
}

pub fn Survey.new(order: Order, visits: [Visit], lane: Size, take keys: List<Bool>) -> Survey {
  proved require are_visits(visits, order) and keys.size == order.size()

  claim result.is_for(order)
  claim never panics

  var ends = List.filled(order.size() + 1, u32(0))
  for position, its_lane in order.lanes {
    if its_lane == lane and keys[order.keys[position]] { ends[position] = u32(position + 1) }
  }

  // The first step takes each post to the replies, and the second to their readers.
  of_replies = highest_read(visits, ends, proof_only(order))
  Survey { lane, keys, ends: highest_read(visits, of_replies, proof_only(order)) }
}

// If this is true, the reader had read no reply to this write, or to a later one in its lane to
// that key.
pub fn Survey.rules_out(self, order: Order, read: Size, write: Size) -> Bool {
  proved require @is_for(order) and read < order.size() and write < order.size()

  claim every post in 0..order.size() {
    if result and order.is_or_replaces(post, write) { not saw_reply(order.operations, read, post) }
  }

  order.lanes[write] == @lane and @keys[order.keys[write]] and write >= @ends[read]
}

// An operation's client, and the write that it read, or else the end of the history. With these, a
// pass has no branch to guess.
pub data Visit { client: u32, source: u32 }

pub fn visits_of(order: Order) -> List<Visit> {
  claim are_visits(result, order)
  claim never panics

  List.filled_by(order.size(), at => Visit {
    client: u32(order.clients[at]),
    source: u32(if order.origins[at] is :write(write) { write } else { order.size() }),
  })
}

pub spec fn are_visits(visits: [Visit], order: Order) -> Bool {
  visits.size == order.size() and every at, visit in visits {
    visit.client == order.clients[at]
      and visit.source <= order.size()
      and if order.origins[at] is :write(write) { visit.source == write }
  }
}

// For each operation, the highest score of any write that its client had read before then. Both
// lists have an extra 0 for the end of the history.
fn highest_read(visits: [Visit], scores: [u32], order: ProofOnly<Order>) -> List<u32> {
  proved require are_visits(visits, order) and scores.size == order.size() + 1

  claim result.size == scores.size
  claim every at, highest in result {
    every write, score in scores {
      if had_read(order.operations, at, write) { score <= highest }
    }
  }

  claim never panics

  var by_client = List.filled(visits.size, u32(0)), found = List.filled(scores.size, u32(0))
  for position, visit in visits {
    invariant every at in 0..position {
      every write, score in scores {
        if had_read(order.operations, at, write) { score <= found[at] }
      }
    }

    invariant every at in 0..position { scores[visits[at].source] <= by_client[visits[at].client] }

    found[position] = by_client[visit.client]
    by_client[visit.client] = max(found[position], scores[visit.source])
  }

  found
}
