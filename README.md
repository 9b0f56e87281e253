# causal

A replicated store promises that nobody sees a reply before the post that it answers. This package
checks that promise from the reads and writes that its clients recorded, without clocks. It gives a
verdict on each guarantee, and shows each violation as a short chain of operations. If you ask, it
also checks that the store's replicas converge.

## Using it
Add it to your project with `stet add PATH/TO/THIS/FOLDER testing/causal`, and then:

```stet
import testing/causal { read, write }

fn main() -> u8 {
  report = causal.check([
    write("ann", "post", "I lost my ring"),  // The client, the key and the value.
    read("bo", "post", "I lost my ring"),
    write("bo", "reply", "I found it"),
    read("cy", "reply", "I found it"),
    read("cy", "post", none),  // Cy found nothing there.
  ])

  Console.print("{report}")
  if report.holds(:causal_consistency) { 0 } else { 1 }
}
```
```text
read your writes: holds
monotonic reads: holds
monotonic writes: holds
writes follow reads: VIOLATED, since #4 finds nothing, though the write at #0 comes before it
            #0 ann writes "I lost my ring" to post
  seen when #1 bo reads "I lost my ring" from post
  and later #2 bo writes "I found it" to reply
  seen when #3 cy reads "I found it" from reply
  and later #4 cy finds nothing at post
no invented values: holds
no cycles: holds
no stale reads: VIOLATED, as shown for writes follow reads
causal consistency: VIOLATED, as shown for writes follow reads
```

`#4` is a position in your list. `report.verdict(guarantee)` is `:holds` or `:violated(witness)`, and
`report.violations` lists the broken guarantees. A witness has an `anomaly` and `steps`. Each step has
its `operation`, its `position`, and its `link` from the step before, which is `:client_order` or
`:read_of_write`. demo/main.stet uses these.

## Recording a history
- List each client's operations in the order that it made them. Different clients' may be mixed in
  any way, so you can just join their logs.
- Every key starts out empty. If your store started with data, record a read of a key's starting
  value as `none`. If a read finds that such a key has lost its data, record a value that nobody
  wrote, such as `"gone"`. An ordinary read of `"gone"` shows only as an invented value, and not as
  a stale read or a lost write. A final read of it also breaks `:no_lost_writes`, if the history
  writes that key. Don't record the starting data as writes by a client of its own: nothing would
  be newer than them, so a store could go back to them and not be caught.
- There are no deletes. A read that finds nothing after one would be reported as stale.
- Write each value only once, across all keys. Otherwise `check` fails with `DuplicateValue`, which
  names both writes.
- Leave out a failed read, and a write that surely failed.
- Record a write that timed out with `timed_out_write`, where its client made it. The client goes on
  under the same name. Read or not, its value has to be unique, so a retry needs a fresh one.

## The guarantees
One operation *leads to* another if a chain of links joins them, and each link is one client's own
order or a read of a write. A value is *older* than a write if its own write leads to that one. A read
*misses* a write to its key if the write leads to it, and yet it returns nothing or an older value.
Two writes with no chain between them may be seen in either order.

| Guarantee | It holds if |
|-|-|
| `:read_your_writes` | No client misses a write that it made, and that didn't time out. |
| `:monotonic_reads` | No client misses a write that it has read. |
| `:monotonic_writes` | No client that has read a write then misses an earlier write by the same writer, or reads backward to one. The earlier write is one that didn't time out. |
| `:writes_follow_reads` | No client that has read a write then misses one that its writer had read first, or reads backward to one. |
| `:no_invented_values` | Every value that's read was written to that key. |
| `:no_cycles` | No operation leads to itself. |
| `:no_stale_reads` | No read misses any write, by a chain of any length. |
| `:causal_consistency` | All of the above hold. |

The first four can hold while a read is stale by a longer chain, so ask for `:causal_consistency` if
that's what your store promises. Some verdicts may not be what you'd expect:
- A client may go back and forth between two unrelated writes, even if one is its own, and break no
  guarantee of these eight. To catch that, ask for convergence.
- The session guarantees are judged by what a client saw, and not by what each replica held. So a
  client that moves to a replica that's behind can break `:monotonic_writes` or
  `:writes_follow_reads`, though every replica applied the writes in order.
- Inside a cycle, two clients' writes that lead to each other are neither older nor newer. An
  invented value is never older than a write either. So while `:no_cycles` or `:no_invented_values`
  is violated, a "holds" for another guarantee may hide a bad read. Mend those two first.

A witness is for the first read in the list that breaks its guarantee, and is a shortest chain for
that read, though a later read may have a shorter one. A session guarantee's witness has to take the
links that the guarantee is about, so it may be longer than the one for `:no_stale_reads`.
`:causal_consistency` gets the shortest of the other witnesses.

## Writes that time out
A write that timed out may take effect later, or never. The reads tell which:
- **If no read returned its value from its key,** the history is judged as if it had been left out,
  and it's in no witness. It keeps its position, so positions still match your list.
- **If some read did,** ordinary or final and anywhere in the list, then it took effect. It counts as
  a write by its client for every verdict, and comes after that client's earlier operations.

Since it may take effect late, no link of client order starts at it. It only leads on through the
reads of it. So if Ann's write times out, she may still read the old value, and the write may even
replace her retry. Once she has read it, to miss it breaks `:monotonic_reads`, and not
`:read_your_writes`. If you know that it took effect before she went on, record an ordinary write.

```stet
import testing/causal { read, timed_out_write, write }

fn main() -> u8 {
  report = causal.check([
    write("ann", "x", "1"),
    timed_out_write("ann", "x", "never read"),
    timed_out_write("ann", "y", "2"),
    read("ann", "y", none),  // It hasn't taken effect yet, which is no violation.
    read("bo", "y", "2"),
    read("bo", "x", none),
  ])

  Console.print("{report}")
  if report.holds(:causal_consistency) { 0 } else { 1 }
}
```
```text
read your writes: holds
monotonic reads: holds
monotonic writes: VIOLATED, since #5 finds nothing, though the write at #0 comes before it
            #0 ann writes "1" to x
  and later #2 ann writes "2" to y (timed out)
  seen when #4 bo reads "2" from y
  and later #5 bo finds nothing at x
writes follow reads: holds
no invented values: holds
no cycles: holds
no stale reads: VIOLATED, as shown for monotonic writes
causal consistency: VIOLATED, as shown for monotonic writes
```

As data, the mark is a step's `operation.is_timed_out`.

## Convergence
Most stores also promise to pick one winner among unrelated writes, so that their replicas end up
alike. To check that, call `check_convergence` in place of `check`. End the run with *final reads*:
stop all writing, let the replicas catch up, and read each key at each replica.

```stet
import testing/causal { final_read, read, write }

fn main() -> u8 {
  report = causal.check_convergence([
    write("ann", "title", "Lost ring"),
    write("bo", "title", "Found ring"),
    read("ann", "title", "Found ring"),

    // Each replica kept the write that reached it last.
    final_read("replica1", "title", "Found ring"),
    final_read("replica2", "title", "Lost ring"),
  ])

  Console.print("{report}")
  if report.holds(:one_order_of_writes) { 0 } else { 1 }
}
```
```text
read your writes: holds
monotonic reads: holds
monotonic writes: holds
writes follow reads: holds
no invented values: holds
no cycles: holds
no stale reads: holds
causal consistency: holds
final reads agree: VIOLATED, since the final reads #3 and #4 of one key differ
            #3 replica1 reads "Found ring" from title
            #4 replica2 reads "Lost ring" from title
no lost writes: holds
one order of writes: VIOLATED, as shown for final reads agree
```

`report.causal` is the report that `check` gives, for which a final read is an ordinary one.
`report.holds`, `report.verdict` and `report.violations` are for these three:

| Guarantee | It holds if |
|-|-|
| `:final_reads_agree` | All final reads of a key return the same. Finding nothing differs from any value. |
| `:no_lost_writes` | No final read of a key that was written finds nothing, returns an invented value, or returns one that's older than some write to that key. |
| `:one_order_of_writes` | One ranking of all writes, across all keys, explains every read. A write ranks below each write that it leads to, and a read returns the highest-ranked write to its key that it has seen. An ordinary read has seen the writes that lead to it, and a final read has seen them all. |

Your word is taken that a read is final, wherever it is in the list. With no final reads the first
two hold, `report.has_final_reads` is false, and the printed report says so. They can also hold while
causal consistency is violated. The third only holds if all the other ten do.

`:no_lost_writes` can't tell what became of a written key that has no final read.
`report.keys_without_final_read` lists those keys, in the order of their first writes. If there are
final reads and the verdict holds, its line names the first and counts the rest:

```
no lost writes: holds, but there was no final read of y, or of 2 other written keys
```

So a bare "no lost writes: holds" means that every written key has a final read, and that each of
those returned a value that was written to it. A timed-out write that nobody read doesn't count.

**A store that ranks each key's writes by itself doesn't promise `:one_order_of_writes`.** If Ann
writes x and then y, and Bo writes y and then x, it may keep Ann's x and Bo's y, which no one ranking
explains. For such a store, go by the first two and `:causal_consistency`.

A witness is a `Divergence`, which is one of these:

| Witness | It has |
|-|-|
| `:disagreement(first, other)` | The first final read in the list that differs from its key's first, after that one. |
| `:lost_write(read, chain)` | The first final read in the list that loses a write, and a shortest chain from its value's write to a lost one. If it found nothing or an invented value, the chain is just the key's first write in the list. |
| `:causal(witness)` | The witness against causal consistency. |
| `:ranking_loop(reasons)` | A loop of writes that must each rank below the next, with a reason for each. |

`:one_order_of_writes` takes the witness of causal consistency, `:no_lost_writes` or
`:final_reads_agree`, whichever is the first of those to be violated. Otherwise it gets a loop.
`reason.write()` is a reason's own write, and the reason is one of these:
- `:leads_to(chain)`: a chain from it to the next write. Two of these never come in a row.
- `:seen_by_read(chain)`: a chain from it to a read of its key that returned the next write.
- `:final_read(write, read)`: a final read of its key that returned the next write.

Each chain is a shortest one between its ends, and no loop through the first write has fewer reasons
of the last two kinds. If Cy reads 1, 2 and then 1 again, of two unrelated writes, the report ends:

```
one order of writes: VIOLATED, since no ranking of the writes lets each read return the highest that it saw
  #0 must rank below #1, since #3 had seen it, and returned the value of #1
            #0 ann writes "1" to x
  seen when #2 cy reads "1" from x
  and later #3 cy reads "2" from x
  #1 must rank below #0, since #4 had seen it, and returned the value of #0
            #1 bo writes "2" to x
  seen when #3 cy reads "2" from x
  and later #4 cy reads "1" from x
  so #0 would have to rank below itself
```

## Size
Memory grows with the number of operations, and time with that times the number of clients that
write. On one core, a million operations by 100 clients take about 2 seconds and 330 MB, and 100,000
by 10,000 clients take about 5 seconds. So keep sessions long: 100,000 clients that each write and
read once take over a minute. A history can have up to 2^30 operations.

Stale reads add to the time, by how many writers each one misses. For a million operations:

| History | Seconds |
|-|-:|
| 300 writers and 300 readers of one key, and a fifth of the operations are stale reads | 10 |
| 300 clients on two keys, and reads of one are 20,000 operations behind | 12 |
| 300 clients on 30 keys, and reads of half of them are 50,000 behind | 25 |
| The same, but each key has its own lag, of up to 58,000 | 35 |
| 150 writers of a busy key, and 150 readers who read it steadily backward | 8 |
| The same, with 500 of each | 30 |

With convergence asked for, a million operations by 100 clients take about 5 seconds and up to 550 MB,
whether it holds or not, and 100,000 by 10,000 clients take about 20 seconds. Memory can then grow
with the operations times the clients that write, if a key has many unrelated writes that are all
read. One client that read each of 50,000 writes to one key by 10,000 others took 30 seconds and
3 GB.

A timed-out write that nobody read costs nothing extra. Nor, usually, does one to a key that's only
written once and read back. Any other can cost a few hundredths of what another writing client does,
so with many of them, the time grows with their number times the length of the history. Memory grows
that way too, with convergence, if a key's writers never read. For a million operations:

| History | Writes that time out | Seconds, with convergence | GB |
|-|-:|-:|-:|
| Five clients write 500,000 keys, and read them back | all | 1 | 0.4 |
| Five clients write 250,000 keys and read them back, twice over | 1% | 2 | 0.4 |
| The same | 10% | 15 | 0.4 |
| 100 clients on 100 keys | 1% | 10 | 0.4 |
| The same | 30% | 30 | 0.4 |
| 100 clients on 10,000 keys | 1% | 20 | 0.4 |
| 100 clients on a million keys, and then a final read of each written one | 1% | 14 | 0.6 |
| One client writes one key, and another reads each value | 1% | 3 | 0.4 |
| The same | 10% | 30 | 1.5 |
| 99 clients write one key, and another reads each value | 1% | 10 | 0.7 |

Without convergence, those take about half as long or less. Where new clients keep joining, a
timed-out write that was read can cost as much as a whole client: 100,000 operations by 10,000
clients take about 30 seconds with convergence if half of the writes time out.

## How sure it is
**Proved,** for every history of up to 2^30 operations. The claims are on `check` and
`check_convergence` in causal.stet, and in proved.stet. Of `check`:
- `check` ends without a panic, unless memory runs out. It refuses a history exactly when that writes
  a value twice, and `DuplicateValue` names two different writes of its value.
- Each of the eight verdicts is right by the definitions above, both when it's "holds" and when it's
  "violated". `report.verdict` agrees with `report.holds`, and `report.violations` has each broken
  guarantee once, in the table's order.
- A causal store is never accused. And if `:causal_consistency` holds, then a causal store could have
  given those answers. A *causal store* knows of every write that leads to a read. If it knows of any
  writes to the key, it returns one that none of the others has replaced.
- A witness's operations are in the history, and each link is one client's own order or a read of a
  write. The chain shows its anomaly, and has the links of the guarantee that it's filed under.
- Each of the first seven guarantees gets a witness for the first read that breaks it, and no shorter
  chain shows that this read does. A cycle is a shortest one through the link from that read's write
  to the read. `:causal_consistency` gets the shortest of those witnesses.
- Mixing the clients' operations in another way changes no verdict. It may change the witnesses.
- Marking reads as final changes no verdict.
- Leaving out timed-out writes that nobody read changes no verdict, and no witness has one.

Of `check_convergence`:
- It ends without a panic, unless memory runs out. It refuses the same histories as `check`, and
  `report.causal` is just what `check` returns.
- Each of the three verdicts is right by the definitions above, both ways. So `:one_order_of_writes`
  holds exactly when some ranking explains every read. `report.verdict`, `report.holds` and
  `report.violations` agree, and `report.has_final_reads` is right.
- `report.keys_without_final_read` has just the keys that it should, in order. If `:no_lost_writes`
  holds, each final read of a written key returned a value that was written to it.
- Each witness is the one that's described above. Its operations are in the history, each link is one
  client's own order or a read of a write, and each chain is a shortest one.
- No other loop through a loop's first write has fewer `:seen_by_read` and `:final_read` reasons in
  all. A loop among other writes may be far shorter.
- Mixing the clients' operations in another way changes none of the three verdicts.
- Nor does leaving out timed-out writes that nobody read, and no witness has one.

**Where the proofs stop.**
- They use this page's definitions as they're written out in code, and it's only tested that the two
  say the same. The guarantees are in checker/causes.stet, checker/definitions.stet and
  convergence/promises.stet. What a witness has to show is in checker/evidence.stet and
  convergence/showing.stet. Only `:causal_consistency` is also proved against a separate description,
  that of a causal store.
- They all allow a timed-out write to take effect late, or never. If your store promises not to apply
  one after its client has gone on, "holds" doesn't show that it kept that promise.
- They take the word of Stet's standard library and its `graph` package for what those claim.
- They can't know that a history was recorded truly, or that your final reads cover every replica.
  A write that's lost at a key with no final read doesn't break `:no_lost_writes`, though the report
  lists that key.

**Checked on every call** as well, though it's proved to pass: each witness of the eight, against
the history and its guarantee. A longer history than 2^30 operations is a panic.

**Only tested:**
- The printed text, `reason.write()`, the advice on recording a history, and speed.
- That `write`, `timed_out_write`, `read` and `final_read` record just what you give them.
- That marking reads as final changes no witness of the eight, apart from the marks that it quotes.
- That leaving out timed-out writes that nobody read changes only a witness's positions.
- Which witness is shown, where several fit the descriptions above.

The tests also compare `check` and `check_convergence` with a slow model on generated histories, hide
a lone violation among as many as 5,000 writers or 70,000 readers, and run them on simulated stores,
both sound and faulty, with and without timeouts, of up to a million operations. The model tries every
ranking of up to six writes. The figures for time and memory were measured by hand.
