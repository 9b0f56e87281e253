// A witness as the searches find it, with only the positions of its operations.

import ./causes { finds_nothing, is_path, is_source, is_write, same_key }
import ./definitions { is_best_chain, reads_invention }
import ./evidence { is_against, is_chain, is_evidence }
import ./history { Operation, Origin, are_origins }
import ./order { are_all_sources }
import ./report { Guarantee }
import ./witness { Anomaly, Link, Step, Witness }

pub data Finding { anomaly: Anomaly, chain: List<Size> }

pub fn Finding.witness(self, operations: [Operation], origins: [Origin]) -> Witness {
  proved require are_origins(origins, operations) and are_all_sources(origins, operations)
  proved require is_path(operations, @chain)

  claim result.anomaly == @anomaly and result.steps.map(step => step.position) == @chain
  claim if @shows_anomaly(operations) { is_evidence(result, operations) }
  claim every guarantee: Guarantee {
    if @is_against(guarantee, operations) { is_against(result, guarantee) }
  }

  Witness { anomaly: @anomaly, steps: steps_of(@chain, operations, origins) }
}

pub fn steps_of(chain: [Size], operations: [Operation], origins: [Origin]) -> List<Step> {
  proved require are_origins(origins, operations) and are_all_sources(origins, operations)
  proved require is_path(operations, chain)

  claim result.map(step => step.position) == chain and is_chain(result, operations)
  claim every at in 1..result.size {
    (result[at].link == :read_of_write) == is_read_link(operations, chain, at - 1)
  }

  var steps = List<Step>()
  for done, position in chain {
    invariant steps.size == done
    invariant every at, step in steps {
      step.position == chain[at]
        and step.operation == operations[step.position]
        and match step.link {
          none => at == 0
          some(link) =>
            at > 0 and (link is :read_of_write) == is_read_link(operations, chain, at - 1)
        }
    }

    link = steps.last().map(previous => link_from(previous.position, origins[position]))
    steps.push(Step { link, position, operation: operations[position] })
  }

  steps
}

fn link_from(previous: Size, origin: Origin) -> Link {
  if origin == :write(previous) { :read_of_write } else { :client_order }
}

pub spec fn Finding.is_best(self, guarantee: Guarantee, operations: [Operation]) -> Bool {
  is_best_chain(operations, guarantee, @anomaly, @chain)
}

// Its witness will pass the checks in evidence.stet.
pub spec fn Finding.is_sound(self, guarantee: Guarantee, operations: [Operation]) -> Bool {
  is_path(operations, @chain) and @shows_anomaly(operations) and @is_against(guarantee, operations)
}

spec fn Finding.shows_anomaly(self, operations: [Operation]) -> Bool {
  first = @chain.first() else return false
  last = @chain[@chain.size - 1]
  match @anomaly {
    :invented_value => @chain.size == 1 and reads_invention(operations, last)
    :cycle => @chain.size > 1 and first == last
    :missed_write => finds_nothing(operations, last)
      and is_write(operations, first)
      and same_key(operations, first, last)
    :overwritten_value(overwrite) => is_source(operations, first, last)
      and overwrite < @chain.size
      and is_write(operations, @chain[overwrite])
      and same_key(operations, @chain[overwrite], last)
      and @chain[overwrite] != first
  }
}

spec fn Finding.is_against(self, guarantee: Guarantee, operations: [Operation]) -> Bool {
  match @anomaly {
    :invented_value => guarantee is :no_invented_values
    :cycle => guarantee is :no_cycles
    :missed_write => guarantee is :no_stale_reads or has_links_of(guarantee, operations, @chain, 0)
    :overwritten_value(overwrite) => guarantee is :no_stale_reads
      or has_links_of(guarantee, operations, @chain, overwrite)
      or (overwrite == @chain.size - 3
        and has_links_of(guarantee, operations, @chain, 0)
        and guarantee is :monotonic_writes | :writes_follow_reads)
  }
}

// From this step on, the chain has just the links that a session guarantee is about.
pub spec fn has_links_of(
  guarantee: Guarantee,
  operations: [Operation],
  chain: [Size],
  from: Int,
) -> Bool {
  links = chain.size - 1 - from
  first = is_read_link(operations, chain, from)
  second = is_read_link(operations, chain, from + 1)
  third = is_read_link(operations, chain, from + 2)
  fourth = is_read_link(operations, chain, from + 3)
  match guarantee {
    :read_your_writes => links == 1 and not first
    :monotonic_reads => links == 2 and first and not second
    :monotonic_writes => links == 3 and not first and second and not third
    :writes_follow_reads => links == 4 and first and not second and third and not fourth
    :no_invented_values | :no_cycles | :no_stale_reads | :causal_consistency => false
  }
}

spec fn is_read_link(operations: [Operation], chain: [Size], from: Int) -> Bool {
  0 <= from < chain.size - 1 and is_source(operations, chain[from], chain[from + 1])
}
