# causal

A replicated store promises that nobody sees a reply before the post that it answers. This package
lets a tester check that promise from the reads and writes that the store's clients recorded, without
using clocks. It gives a verdict on each of eight guarantees, and shows each violation as a short
chain of operations. If you ask, it also checks three guarantees that the replicas converge.

## Checking a history
Add the package to your project with `stet add PATH/TO/THIS/FOLDER testing/causal`. Then pass `check`
a *history*, which is a list of the operations that your clients made. This program prints the report
that follows it, in which `#4` is a position in the list.

```stet
import testing/causal { read, write }

fn main() -> u8 {
  report = causal.check([
    write("ann", "post", "I lost my ring"),  // The client, the key and the value.
    read("bo", "post", "I lost my ring"),
    write("bo", "reply", "I found it"),
    read("cy", "reply", "I found it"),
    read("cy", "post", none),  // Cy found nothing there.
  ])

  Console.print("{report}")
  if report.holds(:causal_consistency) { 0 } else { 1 }
}
```
```text
read your writes: holds
monotonic reads: holds
monotonic writes: holds
writes follow reads: VIOLATED, since #4 finds nothing, though the write at #0 comes before it
            #0 ann writes "I lost my ring" to post
  seen when #1 bo reads "I lost my ring" from post
  and later #2 bo writes "I found it" to reply
  seen when #3 cy reads "I found it" from reply
  and later #4 cy finds nothing at post
no invented values: holds
no cycles: holds
no stale reads: VIOLATED, as shown for writes follow reads
causal consistency: VIOLATED, as shown for writes follow reads
```

The report is also data, as demo/main.stet shows. `report.violations` lists the broken guarantees,
and `report.verdict(guarantee)` is `:holds` or `:violated(witness)`. A witness has an `anomaly` and
`steps`. Each step has its `operation`, its `position`, and its `link` from the step before, which is
`:client_order` or `:read_of_write`.

## Recording a history
- List each client's operations in the order that it made them. Different clients' operations may be
  mixed in any way, so you can just join their logs.
- Write each value only once, across all keys. Even the retry of a write that timed out needs a fresh
  value. Otherwise `check` fails with `DuplicateValue`, which names both writes.
- Leave out a failed read, and a write that surely failed.
- Record a write that timed out with `timed_out_write`, where its client made it, and let the client
  go on under the same name. If you know that it took effect before the client went on, record an
  ordinary write.
- Every key is taken to start out empty. If your store started with data, record a read of a key's
  starting value as `none`, and a read that finds that data gone as a value that nobody wrote, such
  as `"gone"`. Don't record the starting data as writes by a client of its own. Nothing would be
  newer than them, so a store could go back to them and not be caught.

## The eight guarantees
One operation *leads to* another if a chain of links joins them, and each link is one client's own
order or a read of a write. A value is *older* than a write if its own write leads to that one. A read
*misses* a write to its key if the write leads to it, and yet it returns nothing or an older value.
Two writes with no chain between them may be seen in either order.

| Guarantee | It holds if |
|-|-|
| `:read_your_writes` | No client misses a write that it made, and that didn't time out. |
| `:monotonic_reads` | No client misses a write that it has read. |
| `:monotonic_writes` | No client that has read a write then misses an earlier write by the same writer, or reads backward to one. The earlier write is one that didn't time out. |
| `:writes_follow_reads` | No client that has read a write then misses one that its writer had read first, or reads backward to one. |
| `:no_invented_values` | Every value that's read was written to that key. |
| `:no_cycles` | No operation leads to itself. |
| `:no_stale_reads` | No read misses any write, by a chain of any length. |
| `:causal_consistency` | All of the above hold. |

The first four are the *session guarantees*. They can hold while a read is stale by a longer chain, so
go by `:causal_consistency` if that's what your store promises.

A witness is a shortest chain for the first read in the list that breaks its guarantee. A session
guarantee's witness has to take the links that the guarantee is about, so it may be longer than the
one for `:no_stale_reads`. `:causal_consistency` gets the shortest of the other witnesses.

### Writes that time out
A write that timed out may take effect later, or never. If no read returned its value from its key,
the history is judged as if it had been left out, though positions still match your list. If any read
did, then the write took effect. It counts as a write by its client for every verdict, and comes
after that client's earlier operations. A witness prints it with "(timed out)", and its
`operation.is_timed_out` is true.

Since such a write may take effect late, no link of client order starts at it. So if Ann's write
times out, she may still read the old value, and the write may even replace her retry. Once she has
read it, to miss it breaks `:monotonic_reads`, and not `:read_your_writes`.

## Checking convergence
Most stores also promise to pick one winner among unrelated writes, so that their replicas end up
alike. To check that, call `check_convergence` in place of `check`. End the run with *final reads*:
stop all writing, let the replicas catch up, and read each key at each replica. A read that you mark
as final counts as one wherever it is in the list.

```stet
import testing/causal { final_read, read, write }

fn main() -> u8 {
  report = causal.check_convergence([
    write("ann", "title", "Lost ring"),
    write("bo", "title", "Found ring"),
    read("ann", "title", "Found ring"),

    // Each replica kept the write that reached it last.
    final_read("replica1", "title", "Found ring"),
    final_read("replica2", "title", "Lost ring"),
  ])

  Console.print("{report}")
  if report.holds(:one_order_of_writes) { 0 } else { 1 }
}
```
```text
read your writes: holds
monotonic reads: holds
monotonic writes: holds
writes follow reads: holds
no invented values: holds
no cycles: holds
no stale reads: holds
causal consistency: holds
final reads agree: VIOLATED, since the final reads #3 and #4 of one key differ
            #3 replica1 reads "Found ring" from title
            #4 replica2 reads "Lost ring" from title
no lost writes: holds
one order of writes: VIOLATED, as shown for final reads agree
```

`report.causal` is the report that `check` gives, for which a final read is an ordinary one.
`report.holds`, `report.verdict` and `report.violations` are for the three guarantees below. The
first two can hold while causal consistency is violated, but the third needs all the other ten.

| Guarantee | It holds if |
|-|-|
| `:final_reads_agree` | All final reads of a key return the same. Finding nothing differs from any value. |
| `:no_lost_writes` | No final read of a key that was written finds nothing, returns an invented value, or returns one that's older than some write to that key. |
| `:one_order_of_writes` | One ranking of all writes, across all keys, explains every read. A write ranks below each write that it leads to, and a read returns the highest-ranked write to its key that it has seen. An ordinary read has seen the writes that lead to it, and a final read has seen them all. |

With no final reads, the first two hold, `report.has_final_reads` is false, and the printed report
says so. `report.keys_without_final_read` lists the written keys that have no final read, in the
order of their first writes. If there are final reads and `:no_lost_writes` holds, its line names the
first of those keys and counts the rest, as in
`no lost writes: holds, but there was no final read of y, or of 2 other written keys`.

A witness against convergence is a `Divergence`, which has four cases:
- `:disagreement(first, other)` has two final reads of a key. `first` is that key's first, and `other`
  is the earliest in the whole list that differs from its key's first.
- `:lost_write(read, chain)` has the first final read in the list that loses a write, and a shortest
  chain from its value's write to a lost one. If the read found nothing or an invented value, the
  chain is just the key's first write in the list.
- `:causal(witness)` has the witness against causal consistency.
- `:ranking_loop(reasons)` has a loop of writes that must each rank below the next.

`:one_order_of_writes` takes the witness of causal consistency, `:no_lost_writes` or
`:final_reads_agree`, whichever is the first of those to be violated. Otherwise it gets a loop, with
a reason for each write, which is `reason.write()`. A reason has three cases:
- `:leads_to(chain)` has a chain from the write to the next write. Two of these never come in a row.
- `:seen_by_read(chain)` has a chain from the write to a read of its key that returned the next write.
- `:final_read(write, read)` has a final read of the write's key that returned the next write.

Each chain is a shortest one between its ends, and no loop through the first write has fewer reasons
of the last two kinds.

## What is proved, and what is only tested
**These are proved** for every history of up to 2^30 operations, by the claims in causal.stet and
proved.stet:
- `check` and `check_convergence` end without a panic, unless memory runs out. They refuse a history
  exactly when it writes a value twice, and `DuplicateValue` then names two writes of its value.
- Each of the eleven verdicts is right by the definitions above, both when it holds and when it's
  violated. `report.verdict` agrees with `report.holds`, and `report.violations` has each broken
  guarantee once, in its table's order.
- `check` never accuses a causal store, and if `:causal_consistency` holds, then a causal store could
  have given those answers. A *causal store* knows of every write that leads to a read. If it knows of
  any writes to the key, it returns one that none of the others has replaced.
- A witness's operations and links are really in the history, and it shows that its own guarantee is
  broken. It fits its description above, both in which read it's for and in how short it is. A cycle
  is a shortest one through the link from its read's write to that read.
- `report.causal`, `report.has_final_reads` and `report.keys_without_final_read` are as described. If
  `:no_lost_writes` holds, each final read of a written key returned a value that was written to it.
- Mixing the clients' operations in another way changes no verdict, though it may change a witness.
- Leaving out timed-out writes that nobody read changes no verdict, and no witness has such a write.
- Marking reads as final changes none of the eight verdicts.

Each witness against one of the eight is also checked against the history on every call.

The proofs rely on what Stet's standard library and its `graph` package claim. They also use this
page's definitions as they're written out in code. The guarantees are in checker/causes.stet,
checker/definitions.stet and convergence/promises.stet, and what a witness has to show is in
checker/evidence.stet and convergence/showing.stet. Only `:causal_consistency` is also proved against
a separate description, that of a causal store.

**These are only tested:**
- The definitions in code say the same as this page.
- The printed text, `reason.write()` and the advice on recording a history are right.
- `write`, `timed_out_write`, `read` and `final_read` record just what you give them.
- Marking reads as final changes no witness of the eight, apart from the marks that it quotes.
- Leaving out timed-out writes that nobody read changes only a witness's positions.
- Where several witnesses fit the descriptions above, the tests fix which one is shown.
- Large histories are checked quickly. The figures below were measured by hand.

The tests compare both functions with a slow model on generated histories, and the model tries every
ranking of up to six writes. They also hide a lone violation among as many as 5,000 writers or 70,000
readers, and check simulated stores, both sound and faulty, of up to a million operations.

## Limits
### What a verdict can miss
- The package can't know that a history was recorded truly, or that your final reads cover every
  replica. A write that's lost at a key with no final read doesn't break `:no_lost_writes`.
- A client may go back and forth between two unrelated writes, even if one is its own, and break none
  of the eight guarantees. To catch that, ask for convergence.
- Inside a cycle, two clients' writes that lead to each other are neither older nor newer. An
  invented value is never older than a write either, so an ordinary read of `"gone"` shows only as an
  invented value, and not as a stale read or a lost write. While `:no_cycles` or
  `:no_invented_values` is violated, another "holds" may hide a bad read, so mend those two first.
- If your store promises not to apply a timed-out write after its client has gone on, "holds" doesn't
  show that it kept that promise.

### Stores that don't fit
- There are no deletes. A read that finds nothing after one would be reported as stale.
- The session guarantees are judged by what a client saw, and not by what each replica held. So a
  client that moves to a replica that's behind can break `:monotonic_writes` or
  `:writes_follow_reads`, though every replica applied the writes in order.
- A store that ranks each key's writes by itself doesn't promise `:one_order_of_writes`. If Ann
  writes x and then y, and Bo writes y and then x, it may keep Ann's x and Bo's y, which no one ranking
  explains. For such a store, go by `:causal_consistency`, `:final_reads_agree` and `:no_lost_writes`.
  Those three miss a reader who sees 1, 2 and then 1 of two unrelated writes, which no such store may
  allow. Only `:one_order_of_writes` catches that, so you have to read its loop to tell which it is.

### Witnesses
- A witness isn't always the shortest in the history. A later read may show the same violation by a
  shorter chain, and a loop among other writes may be far shorter.
- Invisible characters, such as U+FEFF and U+200B, aren't escaped, so two values that differ can look
  alike in a witness.

### Time and memory
A history can have up to 2^30 operations, and a longer one is a panic. Memory grows with the number of
operations, and time with that number times the number of clients that write. So keep sessions long,
since 100,000 clients that each write and read once take over a minute. Three things cost more:
- Stale reads add to the time, by how many writers each one misses.
- A timed-out write that was read can cost a few hundredths of what another writing client does, or
  as much as a whole client where new clients keep joining. With many of them, the time grows with
  their number times the history's length. One that nobody read costs nothing extra, and nor, usually,
  does one to a key that's only written once and read back.
- With convergence, memory can grow with the operations times the clients that write, if a key has
  many unrelated writes that are all read. If a key's writers never read, it also grows with the
  operations times their timed-out writes.

These times are for one core, and for a million operations unless a row says otherwise. With timeouts,
`check` takes about half as long as `check_convergence`, or less.

| History | Convergence is asked for | Seconds | GB |
|-|-|-:|-:|
| There are 100 clients. | no | 2 | 0.3 |
| There are 100 clients. | yes | 5 | 0.6 |
| 10,000 clients make 100,000 operations. | no | 5 | |
| 10,000 clients make 100,000 operations. | yes | 20 | |
| 300 clients use two keys, and reads of one are 20,000 operations behind. | no | 12 | |
| 300 clients use 30 keys, each with its own lag of up to 58,000. | no | 35 | |
| 500 clients write a busy key, and 500 others read it steadily backward. | no | 30 | |
| 100 clients use 100 keys, and 1% of the writes time out. | yes | 10 | 0.4 |
| 100 clients use 100 keys, and 30% of the writes time out. | yes | 30 | 0.4 |
| 100 clients use 10,000 keys, and 1% of the writes time out. | yes | 20 | 0.4 |
| Five clients write 500,000 keys and read them back, and every write times out. | yes | 1 | 0.4 |
| One client writes a key, 10% of its writes time out, and another reads each value. | yes | 30 | 1.5 |
| 10,000 clients make 50,000 writes to one key, and one more reads each, with no other operations. | yes | 30 | 3 |
