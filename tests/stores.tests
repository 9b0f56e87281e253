// These ask what a tester would, and don't rely on the checker's definitions or on the model.

import causal { ConvergenceReport, Guarantee, Operation }
import random
import ./helpers { broken }
import ./store { Setup }

fn broken_by(setup: Setup, size: Size, seed: u64) -> List<Guarantee> {
  var rng = random.new(seed)
  broken(store.record(setup, size, edit rng))
}

test "a causal store is never accused, even if its replicas disagree" (seed: u64) {
  expect broken_by(Setup { last_arrival_wins: each(false, true) }, 300, seed) == []
}

test "a store is only accused of breaking what it doesn't promise" (seed: u64) {
  setup = Setup { keeps_write_order: each(false, true), follows_reads: each(false, true) }
  found = broken_by(setup, 300, seed)
  expect not found.has(:read_your_writes) and not found.has(:monotonic_reads)
  expect not found.has(:no_invented_values) and not found.has(:no_cycles)
  if setup.keeps_write_order { expect not found.has(:monotonic_writes) }
  if setup.follows_reads { expect not found.has(:writes_follow_reads) }
}

test "each faulty store is caught" {
  set_time_limit(120s)

  // A reply seldom overtakes its post and is then read in time, so that takes a long history.
  (size, seed) = (40_000, u64(each(1..=3)))
  overall: List<Guarantee> = [:no_stale_reads, :causal_consistency]
  expect broken_by(Setup { keeps_write_order: false }, size, seed) == [:monotonic_writes] + overall
  expect broken_by(Setup { follows_reads: false }, size, seed) == [:writes_follow_reads] + overall
  expect broken_by(Setup { is_sticky: false }, size, seed) == Guarantee.all[..4] + overall
}

fn converging(setup: Setup, seed: u64) -> ConvergenceReport {
  var rng = random.new(seed)
  causal.check_convergence(store.record(Setup { ..setup, final_readers: 3 }, 300, edit rng))
}

test "a causal store that ranks its writes by their time is never accused" (seed: u64) {
  report = converging(Setup { replicas: each(1, 3) }, seed)
  expect report.has_final_reads and report.violations.is_empty()
}

test "a store that keeps whichever write arrives last is caught, though it's causal" {
  set_time_limit(120s)

  reports = List.filled_by(200, seed => converging(Setup { last_arrival_wins: true }, u64(seed)))
  expect reports.all(report => report.causal.violations.is_empty())
  expect reports.all(report => report.holds(:no_lost_writes))
  expect reports.count(report => not report.holds(:final_reads_agree)) >= 150
  expect reports.all(report => not report.holds(:one_order_of_writes))
}

test "replicas end up alike if they keep the latest write, even if they aren't causal" (seed: u64) {
  report = converging(Setup { keeps_write_order: false, is_sticky: false }, seed)
  expect report.holds(:final_reads_agree) and report.holds(:no_lost_writes)

  // A client that roams can also see two unrelated writes in the wrong order, which is causal.
  if not report.causal.holds(:causal_consistency) { expect not report.holds(:one_order_of_writes) }
}

test "a sound store isn't accused when writes time out, and take effect late or never" (seed: u64) {
  timeouts = each(0.1, 0.6)
  expect converging(Setup { timeouts }, seed).violations.is_empty()

  // In a single copy, a late write can also replace the ones that its client made next.
  arrivals = Setup { timeouts, last_arrival_wins: true }
  expect converging(Setup { ..arrivals, replicas: 1 }, seed).violations.is_empty()
  expect broken_by(arrivals, 300, seed) == []
}

test "that store would be accused if those writes were in their clients' order" {
  var rng = random.new(1)
  history =
    store.record(Setup { timeouts: 0.3, replicas: 1, last_arrival_wins: true }, 2000, edit rng)
  was_read = history.filter(operation => match operation.action {
    :write(value) => history.any(other => other.action == :read(value))
    :read(_) => true
  })

  expect broken(was_read) == []
  expect broken(was_read.map(each => Operation { ..each, is_timed_out: false }))
    .has(:read_your_writes)
}

test "timeouts don't hide a faulty store" {
  set_time_limit(120s)

  (size, setup) = (40_000, Setup { timeouts: 0.01 })
  overall: List<Guarantee> = [:no_stale_reads, :causal_consistency]
  expect broken_by(Setup { ..setup, keeps_write_order: false }, size, 1)
    == [:monotonic_writes] + overall
  expect broken_by(Setup { ..setup, follows_reads: false }, size, 1)
    == [:writes_follow_reads] + overall
  expect broken_by(Setup { ..setup, is_sticky: false }, size, 1) == Guarantee.all[..4] + overall
}
