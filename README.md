# causal

A replicated store promises that nobody sees a reply before the post that it answers. This package
checks that promise from the reads and writes that its clients recorded, without clocks. It gives a
verdict on each guarantee, and shows each violation as a short chain of operations.

## Using it
Add it to your project with `stet add PATH/TO/THIS/FOLDER testing/causal`, and then:

```stet
import testing/causal { read, write }

fn main() -> u8 {
  report = causal.check([
    write("ann", "post", "I lost my ring"),  // The client, the key and the value.
    read("bo", "post", "I lost my ring"),
    write("bo", "reply", "I found it"),
    read("cy", "reply", "I found it"),
    read("cy", "post", none),  // Cy found nothing there.
  ])

  Console.print("{report}")
  if report.holds(:causal_consistency) { 0 } else { 1 }
}
```
```text
read your writes: holds
monotonic reads: holds
monotonic writes: holds
writes follow reads: VIOLATED, since #4 finds nothing, though the write at #0 comes before it
            #0 ann writes "I lost my ring" to post
  seen when #1 bo reads "I lost my ring" from post
  and later #2 bo writes "I found it" to reply
  seen when #3 cy reads "I found it" from reply
  and later #4 cy finds nothing at post
no invented values: holds
no cycles: holds
no stale reads: VIOLATED, as shown for writes follow reads
causal consistency: VIOLATED, as shown for writes follow reads
```

`#4` is a position in your list. `report.verdict(guarantee)` is `:holds` or `:violated(witness)`, and
`report.violations` lists the broken guarantees. A witness has an `anomaly` and `steps`. Each step has
its `operation`, its `position`, and its `link` from the step before, which is `:client_order` or
`:read_of_write`. demo/main.stet uses these.

## Recording a history
- List each client's operations in the order that it made them. Different clients' may be mixed in
  any way, so you can just join their logs.
- Every key starts out empty. Record any starting data as writes by a client of its own.
- Write each value only once, across all keys. Otherwise `check` fails with `DuplicateValue`, which
  names both writes.
- Leave out a failed read, and a write that surely failed. If a write timed out, it may still take
  effect, so record it as that client's last operation and go on under a new name.

## The guarantees
One operation *leads to* another if a chain of links joins them, and each link is one client's own
order or a read of a write. A value is *older* than a write if its own write leads to that one. A read
*misses* a write to its key if the write leads to it, and yet it returns nothing or an older value.
Two writes with no chain between them may be seen in either order.

| Guarantee | It holds if |
|-|-|
| `:read_your_writes` | No client misses a write that it made. |
| `:monotonic_reads` | No client misses a write that it has read. |
| `:monotonic_writes` | No client that has read a write then misses an earlier write by the same writer, or reads backward to one. |
| `:writes_follow_reads` | No client that has read a write then misses one that its writer had read first, or reads backward to one. |
| `:no_invented_values` | Every value that's read was written to that key. |
| `:no_cycles` | No operation leads to itself. |
| `:no_stale_reads` | No read misses any write, by a chain of any length. |
| `:causal_consistency` | All of the above hold. |

The first four can hold while a read is stale by a longer chain, so ask for `:causal_consistency` if
that's what your store promises. It doesn't check that replicas converge.

A witness is for the first read in the list that breaks its guarantee. For `:no_stale_reads` and
`:no_cycles`, it's a shortest chain for that read. A session guarantee's witness has to take the links
that the guarantee is about, so it may be longer. `:causal_consistency` gets the shortest of the other
witnesses.

## Size
Memory grows with the number of operations, and time with that times the number of clients that
write. On one core, a million operations by 100 clients take about 2 seconds and 300 MB, and 100,000
by 10,000 clients take about 5 seconds. Stale reads add to that, most of all on a key that many
clients both read and write.

## How sure it is
**Proved,** for every call that returns:
- A history is refused exactly when it writes a value twice.
- Each read is linked to the write of its key and value, and `:no_invented_values` holds exactly when
  every value that's read has one.
- `:causal_consistency` holds exactly when no other guarantee is reported broken.

**Checked on every call,** with a panic if it isn't so: a witness's operations are in the history,
each link is one client's own order or a read of a write, and the chain shows its anomaly. From that
check it's proved (in proved.stet) that no violation is ever reported for a history that a causally
consistent store could have produced.

**Only tested:** that no stale read or cycle is missed, which session guarantees a stale read breaks,
that witnesses are shortest, that interleaving changes no verdict, that `check` doesn't panic, and the
printed text. The tests compare it with a slow model on generated histories, and run it on simulated
stores, both sound and faulty, of up to a million operations.
