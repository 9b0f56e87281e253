# Reviews

## 2027-01-07, at 9d06812
I found one bug, which is in speed, and no wrong verdict.

**Tried,** from another project that imports the package:
- The ticket's eight cases, and retries of a timed-out write that are seen in either order.
- 100,000 random histories of up to 22 operations, with cycles, final reads and up to 90% of writes
  timing out. All eleven verdicts matched a model that I wrote separately.
- An empty history, empty names and values, terminal escapes, and a key named `x (timed out)`.
- A cycle in 400,000 operations, a loop through 3,000 clients, and the slow cases in the README.
- Up to 1.4 million operations by 1 to 10,000 clients, timed with and without timeouts.

### Bug: timed-out writes that are read late take minutes, even with a few clients that all read
**Input.** Five clients load a store, and then read it back. For each i below 500,000, client
`w{i % 5}` writes `"{i}"` to the key `k{i}`, and a random tenth of those writes time out. Then, for
each i in order, the same client reads `"{i}"` from `k{i}`. Call `check`.

**Right answer.** All eight hold, within seconds. With no marks it takes 0.5 s, and no key has two
writes to choose between. A test that cuts the network and then looks for what it wrote has just this
shape.

**What it did.** All eight hold, after 119 s. The time is quadratic: 7 s for 250,000 operations, and
30 s for 500,000.

It also happens at the ticket's rate of one write in a hundred, by `check_convergence`, which again
finds that all hold:

| History | No marks | 1% time out |
|-|-|-|
| 100 clients make a million random operations, half of them reads, on a single copy with a million keys. Each key that was written then gets a final read. | 7 s | 144 s |
| One client writes 500,000 keys once each, and each then gets a final read. | 0.8 s | 78 s |

The README does warn that such a write can cost as much as another writer. But it names writers that
never read as the bad case, and 30 s is its longest time for those that do.

### For the owner to decide
1. **Two clients can use 7.5 GB.** Ann writes to x 500,000 times, and Bo reads each value. With 1% of
   the writes timing out, `check_convergence` took 93 s and 7.5 GB, against 0.3 s and 0.3 GB with no
   marks. With 10%, just 200,000 operations took 2.9 GB, so a million would need about 70 GB (not
   run). The README gives this limit for 99 writers, but one is enough.
2. **A store can replace an acknowledged retry with the write that timed out, and pass.** Ann's write
   of 1 to x times out, and she writes 2 to x. She reads 2 and then 1, and both final reads give 1.
   All eleven hold. If that write "counts as a write by its client" in its place, as the ticket says,
   seven are violated. This is the open question in NOTES.md. The choice is right for a store that
   may apply a write late, and misses a real fault in one that promises not to.
3. **A key with no final read passes without a word.** Ann writes x and y, and the final reads are
   only of x. The report says "no lost writes: holds", whatever became of y. Likewise, "final reads
   agree" holds for a key that only one replica was asked about. The report only warns if there are
   no final reads at all.
4. **Corrupt data isn't a lost write.** Ann writes 1 to x, and every final read gives a value that
   nobody wrote. "No lost writes" and "final reads agree" hold, as NOTES.md says. A tester who goes by
   those two alone misses it, though "no invented values" is violated.
5. **A loop can be huge while a tiny one exists.** Put a loop through 3,000 clients before the
   README's five operations in which Cy reads 1, 2 and 1. The report has 18,000 lines, and doesn't
   show Cy's. That keeps rule 4 of NOTES.md, but SPEC.md asks for a short witness.

## 2027-01-07, at 1fc70e3
This second review looked where the first didn't: at faulty stores with no timeouts, and at the
printed text. I found one more bug in speed, and no wrong verdict or witness. The bug above is still
open.

**Tried,** from another project that imports the package:
- 40,000 random histories of up to 150 operations. Each printed step, link and sentence matched its
  history. Leaving out unread timeouts changed only positions, and marking reads as final changed no
  word of the eight verdicts.
- The same histories with no timeouts, against the package before the ticket (93d2814). The reports
  were the same word for word, and a million operations took no longer, mixed or as joined logs.
- A value with nearly every Unicode character, marks on the wrong kind of operation, the same log
  given twice, and reports used as data.
- Stores that lag, lose values or serve them backward, with up to 10,000 writers. Also 700,000
  clients that each read once, and ten million operations (19 s and 3 GB).

### Bug: a store with one lagging key takes minutes to check
**Input.** A million operations, with no timeouts. Each picks at random one of 300 clients, one of
the keys x and y, and whether to read or write. Operation i writes `"{i}"`. A read of y returns its
latest value, and a read of x returns what x held 20,000 operations earlier. Call `check`.

**Right answer.** "Read your writes", "monotonic writes", "no stale reads" and causal consistency are
violated, within seconds. A shard whose read replica is behind is an everyday fault, of the kind that
this package is for. The README gives about 10 s for a million operations by 300 writers with a fifth
of them stale reads. It warns of more if clients read backward, and here nobody does. If half of all
reads return a value of any age, the same clients and keys take 8 s.

**What it did.** It gave those verdicts after 114 s, against 2.4 s with no lag. It was as slow before
the last ticket.

| Clients | Lag, in operations | With no lag | With the lag |
|-|-|-|-|
| 100 | 10,000 | 1.3 s | 20 s |
| 300 | 20,000 | 2.4 s | 114 s |
| 500 | 50,000 | 4.1 s | 178 s |

With 300 clients on ten keys, of which five lag by 50,000 operations, it took 75 s.

### For the owner to decide
1. **Reading backward can take far more than the README's 30 s.** Writers take turns to read a token,
   write x and write the token, 250,000 times. Random readers then read x's values from newest to
   oldest, and each at last writes a key of its own. That's a million operations. They took 58 s with
   150 writers and 150 readers, 157 s with 300 of each, and 286 s with 500 of each.
2. **Following the README's advice hides a lost write from the guarantees that name it.** A store
   starts with data at x. Ann writes 1 to x, and the store loses the key. Her read and both final
   reads are recorded as `"gone"`, as advised. "Read your writes", "no stale reads" and "no lost
   writes" all hold. It's only caught as an invented value, which also breaks causal consistency and
   "one order of writes". So item 4 above doesn't need corrupt data.
3. **No verdict fits a store that ranks each key's writes by itself.** Ann writes 1 to x, and Bo
   writes 2. Cy reads 1, 2 and 1, and both final reads give 2. No such store may do that, yet the
   three verdicts that the README says to go by all hold. Only "one order of writes" catches it, and
   that also accuses the README's sound example. A tester has to read the loop to tell which it is.
4. **A stale read's witness can be long while a short one exists.** Take item 1's history with 150 of
   each, and read the values in a random order. The witness against "monotonic reads" and causal
   consistency has 272 steps, though a read 75 positions later shows the same in four. The README
   allows it, but SPEC.md asks for a short witness. Item 5 above is the same for loops.
5. **Two values that differ can look the same in a witness.** One final read gives `1`, and another
   gives `1` after a byte order mark (U+FEFF). The report rightly says that they differ, but both
   lines seem to read `"1"`. Such invisible characters, like the zero-width space, aren't escaped.
