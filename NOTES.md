# Notes

## Rules that must always hold
1. A store that kept its promise is never accused. Two writes with no causal link may be seen in either order without breaking any of the eight causal guarantees, and a write that timed out may take effect late, or never.
2. No violation is missed. An overwritten value, an invented value or a cycle always breaks causal consistency, and "one order of writes" holds exactly when some ranking of all the writes that took effect explains every read.
3. A witness is real and short. Each link is one client's own order or a read of a write, the witness shows that the guarantee it's filed under is broken, and no shorter chain shows that its read breaks that guarantee. In a loop of writes, each chain is a shortest one between its ends, and no loop through its first write has fewer reasons that rest on what a read returned.
4. A history is refused if it writes a value twice, and for no other reason. A timed-out write counts for this, whether or not it was read.
5. None of the eleven verdicts depends on how the clients are interleaved in the list, or on a timed-out write that nobody read. Such a write keeps its position, and is in no witness.
6. The eight causal verdicts and their witnesses don't depend on whether convergence is asked for, or on which reads are marked as final. A tester who doesn't ask gets only those eight, and doesn't wait for the rest.
7. The report says a bare "no lost writes: holds" only if every written key has a final read, and each such read returned a value that was written to it.

## Other rules
- The empty text is a value like any other, and isn't the same as finding nothing.
- The mark of a final read means nothing on a write, and that of a timeout means nothing on a read.
- In a cycle, a write is still older than its client's later ones, unless it timed out.
- Final reads are compared by what they returned, so two that return the same invented value agree.
- If a final read and a chain to a read both rank one write below another, a loop of writes gives the final read.
- A loop doesn't have two chains from write to write in a row even where it closes, from its last reason to its first.
- Values are printed as JSON strings, in which whatever is unsafe to send to a terminal is escaped. So is a client or a key, unless it's a plain word of ASCII letters, digits and the characters `_-./:`.
- Positions and counts are printed with no commas.
- A final read is printed like any other read. As data, a witness quotes it as it was given, with its mark.
