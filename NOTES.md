# Notes

## Open questions about the spec
None.

## Rules that must always hold
1. A store that kept its promise is never accused. Two writes with no causal link may be seen in either order without breaking any of the eight causal guarantees. A write that timed out may take effect late, or never.
2. No violation is missed: an overwritten value, an invented value or a cycle always breaks causal consistency.
3. Every link in a witness is one client's own order or a read of a write, and the witness shows that the guarantee it's filed under is broken.
4. A witness is short: no shorter chain shows that its read breaks its guarantee, however long the history is. In a loop of writes, each chain is a shortest one between its ends, and no loop through its first write has fewer reasons that rest on what a read returned.
5. A history is refused if it writes a value twice, and for no other reason.
6. Only each client's own order matters. How the clients are interleaved in the list changes no verdict, of the eight or of the three on convergence.
7. "One order of writes" holds exactly when some ranking of all the writes that took effect explains every read.
8. Asking for convergence, or marking reads as final, changes none of the eight verdicts or their witnesses. A tester who doesn't ask gets only those eight, and doesn't wait for the rest.
9. A timed-out write that nobody read changes no verdict, and is in no witness. It keeps its position, and its value still has to be unique.
10. A history with no timed-out write gets the report that it got before writes could be marked, word for word and as quickly. The exceptions are both in "no lost writes": a final read of an invented value loses a write, and the line names a written key that has no final read.
11. The report says a bare "no lost writes: holds" only if every written key has a final read, and each such read returned a value that was written to it.

## Other rules
- A read that returns a value that was only written to another key has invented it.
- The empty text is a value like any other, and isn't the same as finding nothing.
- In a cycle, a write is still older than its client's later ones, unless it timed out.
- Values are printed as JSON strings, and so is a client or a key that isn't a plain word. Whatever is unsafe to send to a terminal is escaped.
- A final read is printed like any other read. As data, a witness quotes it as it was given, with its mark.
- The mark of a final read means nothing on a write, and that of a timeout means nothing on a read.
- Final reads are compared by what they returned, so two that return the same invented value agree.
- A loop of writes doesn't have two chains from write to write in a row even where it closes, from its last reason to its first.
- If a final read and a chain to a read both rank one write below another, a loop gives the final read.
- The count of other keys with no final read is printed like a position, with no commas.
