# Reviews

## 2027-01-07, at 9d06812
I found one bug, which is in speed, and no wrong verdict.

**Tried,** from another project that imports the package:
- The ticket's eight cases, and retries of a timed-out write that are seen in either order.
- 100,000 random histories of up to 22 operations, with cycles, final reads and up to 90% of writes
  timing out. All eleven verdicts matched a model that I wrote separately.
- An empty history, empty names and values, terminal escapes, and a key named `x (timed out)`.
- A cycle in 400,000 operations, a loop through 3,000 clients, and the slow cases in the README.
- Up to 1.4 million operations by 1 to 10,000 clients, timed with and without timeouts.

### Bug: timed-out writes that are read late take minutes, even with a few clients that all read
**Input.** Five clients load a store, and then read it back. For each i below 500,000, client
`w{i % 5}` writes `"{i}"` to the key `k{i}`, and a random tenth of those writes time out. Then, for
each i in order, the same client reads `"{i}"` from `k{i}`. Call `check`.

**Right answer.** All eight hold, within seconds. With no marks it takes 0.5 s, and no key has two
writes to choose between. A test that cuts the network and then looks for what it wrote has just this
shape.

**What it did.** All eight hold, after 119 s. The time is quadratic: 7 s for 250,000 operations, and
30 s for 500,000.

It also happens at the ticket's rate of one write in a hundred, by `check_convergence`, which again
finds that all hold:

| History | No marks | 1% time out |
|-|-|-|
| 100 clients make a million random operations, half of them reads, on a single copy with a million keys. Each key that was written then gets a final read. | 7 s | 144 s |
| One client writes 500,000 keys once each, and each then gets a final read. | 0.8 s | 78 s |

The README does warn that such a write can cost as much as another writer. But it names writers that
never read as the bad case, and 30 s is its longest time for those that do.

### For the owner to decide
1. **Two clients can use 7.5 GB.** Ann writes to x 500,000 times, and Bo reads each value. With 1% of
   the writes timing out, `check_convergence` took 93 s and 7.5 GB, against 0.3 s and 0.3 GB with no
   marks. With 10%, just 200,000 operations took 2.9 GB, so a million would need about 70 GB (not
   run). The README gives this limit for 99 writers, but one is enough.
2. **A store can replace an acknowledged retry with the write that timed out, and pass.** Ann's write
   of 1 to x times out, and she writes 2 to x. She reads 2 and then 1, and both final reads give 1.
   All eleven hold. If that write "counts as a write by its client" in its place, as the ticket says,
   seven are violated. This is the open question in NOTES.md. The choice is right for a store that
   may apply a write late, and misses a real fault in one that promises not to.
3. **A key with no final read passes without a word.** Ann writes x and y, and the final reads are
   only of x. The report says "no lost writes: holds", whatever became of y. Likewise, "final reads
   agree" holds for a key that only one replica was asked about. The report only warns if there are
   no final reads at all.
4. **Corrupt data isn't a lost write.** Ann writes 1 to x, and every final read gives a value that
   nobody wrote. "No lost writes" and "final reads agree" hold, as NOTES.md says. A tester who goes by
   those two alone misses it, though "no invented values" is violated.
5. **A loop can be huge while a tiny one exists.** Put a loop through 3,000 clients before the
   README's five operations in which Cy reads 1, 2 and 1. The report has 18,000 lines, and doesn't
   show Cy's. That keeps rule 4 of NOTES.md, but SPEC.md asks for a short witness.
