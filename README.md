# causal

A replicated store promises that nobody sees a reply before the post that it answers. This package
checks that promise from the reads and writes that its clients recorded, without clocks. It gives a
verdict on each guarantee, and shows each violation as a short chain of operations.

## Using it
Add it to your project with `stet add PATH/TO/THIS/FOLDER testing/causal`, and then:

```stet
import testing/causal { read, write }

fn main() -> u8 {
  report = causal.check([
    write("ann", "post", "I lost my ring"),  // The client, the key and the value.
    read("bo", "post", "I lost my ring"),
    write("bo", "reply", "I found it"),
    read("cy", "reply", "I found it"),
    read("cy", "post", none),  // Cy found nothing there.
  ])

  Console.print("{report}")
  if report.holds(:causal_consistency) { 0 } else { 1 }
}
```
```text
read your writes: holds
monotonic reads: holds
monotonic writes: holds
writes follow reads: VIOLATED, since #4 finds nothing, though the write at #0 comes before it
            #0 ann writes "I lost my ring" to post
  seen when #1 bo reads "I lost my ring" from post
  and later #2 bo writes "I found it" to reply
  seen when #3 cy reads "I found it" from reply
  and later #4 cy finds nothing at post
no invented values: holds
no cycles: holds
no stale reads: VIOLATED, as shown for writes follow reads
causal consistency: VIOLATED, as shown for writes follow reads
```

`#4` is a position in your list. `report.verdict(guarantee)` is `:holds` or `:violated(witness)`, and
`report.violations` lists the broken guarantees. A witness has an `anomaly` and `steps`. Each step has
its `operation`, its `position`, and its `link` from the step before, which is `:client_order` or
`:read_of_write`. demo/main.stet uses these.

## Recording a history
- List each client's operations in the order that it made them. Different clients' may be mixed in
  any way, so you can just join their logs.
- Every key starts out empty. If your store started with data, record a read of a key's starting
  value as `none`. If a read finds that such a key has lost its data, record a value that nobody
  wrote, such as `"gone"`. Don't record that data as writes by a client of its own: nothing would
  be newer than them, so a store could go back to them and not be caught.
- There are no deletes. A read that finds nothing after one would be reported as stale.
- Write each value only once, across all keys. Otherwise `check` fails with `DuplicateValue`, which
  names both writes.
- Leave out a failed read, and a write that surely failed.
- A write that timed out may take effect later, or never. So record it under a new name, which is
  used for nothing else, and link that to its client through a spare key. The client goes on under
  its own name. If Ann's write of "2" timed out, record `write("ann", "t1", "t1")`,
  `read("t1", "t1", "t1")` and `write("t1", "x", "2")`.

## The guarantees
One operation *leads to* another if a chain of links joins them, and each link is one client's own
order or a read of a write. A value is *older* than a write if its own write leads to that one. A read
*misses* a write to its key if the write leads to it, and yet it returns nothing or an older value.
Two writes with no chain between them may be seen in either order.

| Guarantee | It holds if |
|-|-|
| `:read_your_writes` | No client misses a write that it made. |
| `:monotonic_reads` | No client misses a write that it has read. |
| `:monotonic_writes` | No client that has read a write then misses an earlier write by the same writer, or reads backward to one. |
| `:writes_follow_reads` | No client that has read a write then misses one that its writer had read first, or reads backward to one. |
| `:no_invented_values` | Every value that's read was written to that key. |
| `:no_cycles` | No operation leads to itself. |
| `:no_stale_reads` | No read misses any write, by a chain of any length. |
| `:causal_consistency` | All of the above hold. |

The first four can hold while a read is stale by a longer chain, so ask for `:causal_consistency` if
that's what your store promises. Some verdicts may not be what you'd expect:
- A client may go back and forth between two unrelated writes, even if one is its own, and break no
  guarantee. Nothing checks that replicas converge.
- The session guarantees are judged by what a client saw, and not by what each replica held. So a
  client that moves to a replica that's behind can break `:monotonic_writes` or
  `:writes_follow_reads`, though every replica applied the writes in order.
- Inside a cycle, two clients' writes that lead to each other are neither older nor newer. An
  invented value is never older than a write either. So while `:no_cycles` or `:no_invented_values`
  is violated, a "holds" for another guarantee may hide a bad read. Mend those two first.

A witness is for the first read in the list that breaks its guarantee, and is a shortest chain for
that read, though a later read may have a shorter one. A session guarantee's witness has to take the
links that the guarantee is about, so it may be longer than the one for `:no_stale_reads`.
`:causal_consistency` gets the shortest of the other witnesses.

## Size
Memory grows with the number of operations, and time with that times the number of clients that
write. On one core, a million operations by 100 clients take about 2 seconds and 330 MB, and 100,000
by 10,000 clients take about 5 seconds. So keep sessions long: 100,000 clients that each write and
read once take over a minute. A history can have up to 2^30 operations.

Stale reads add to the time. A million operations by 300 writers and 300 readers of one key take
about 10 seconds if a fifth of them are stale reads. It's worse if many clients each read a busy key
steadily backward: a million such operations by 300 clients took 30 seconds.

## How sure it is
**Proved,** for every history of up to 2^30 operations. The claims are on `check` in causal.stet, and
in proved.stet.
- `check` ends without a panic, unless memory runs out. It refuses a history exactly when that writes
  a value twice, and `DuplicateValue` names two different writes of its value.
- Each of the eight verdicts is right by the definitions above, both when it's "holds" and when it's
  "violated". `report.verdict` agrees with `report.holds`, and `report.violations` has each broken
  guarantee once, in the table's order.
- A causal store is never accused. And if `:causal_consistency` holds, then a causal store could have
  given those answers. That's a store that knows of all that leads to a read, and answers with any
  value that no write that it knows of has replaced.
- A witness's operations are in the history, and each link is one client's own order or a read of a
  write. The chain shows its anomaly, and has the links of the guarantee that it's filed under.
- A witness is for the first read that breaks its guarantee, and no shorter chain shows that read to
  break it. For `:no_cycles`, that's among the cycles that take the link from its write to it. The
  exception is `:causal_consistency`, which gets the shortest of the other witnesses.
- Mixing the clients' operations in another way changes no verdict. It may change the witnesses.

**Where the proofs stop.**
- "Right" means as checker/definitions.stet says, which writes out the definitions above. A causal
  store is described separately, so that proof also vouches for the definition of
  `:causal_consistency`. That the session guarantees are defined as a tester would expect is only
  tested.
- What a witness has to show is as checker/evidence.stet says, and that's only tested too.
- They take the word of Stet's standard library and its `graph` package for what those claim.
- They can't know that a history was recorded truly.

**Checked on every call** as well, though it's proved to pass: each witness, against the history and
its guarantee. A longer history than 2^30 operations is a panic.

**Only tested:** the printed text, the advice on recording a history, and speed. The tests also
compare `check` with a slow model on generated histories, hide a lone violation among as many as
5,000 writers or 70,000 readers, and run it on simulated stores, both sound and faulty, of up to a
million operations. The figures for time and memory were measured by hand.
