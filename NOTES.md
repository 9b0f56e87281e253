# Notes

## Open questions about the spec
- **Is a value a duplicate if it's written to two different keys?** The spec asks for "every written value unique", so such a history is refused, though its reads could be linked by their keys.
- **Which session guarantees, and what do they mean without clocks?** The spec names two, "such as". The usual four are checked. Each is judged by what a client saw, and one value is older than another only if a chain leads from its write to the other's. So one bad read can break several.
- **How far does "writes follow reads" reach?** Through one client that read and then wrote. A write that's missed at the end of a longer chain breaks causal consistency alone.
- **May one client go back and forth between two unrelated writes?** Yes. The spec lets them "be seen in either order", and neither is older than the other. Convergence isn't checked.

## Rules that must always hold
1. A store that kept its promise is never accused. Two writes with no causal link may be seen in either order.
2. No violation is missed: an overwritten value, an invented value or a cycle always shows in the verdicts.
3. Every link in a witness is one client's own order or a read of a write, and the witness shows that the guarantee it's filed under is broken.
4. A witness is short: it takes no detours, however long the history is.
5. A history is refused if it writes a value twice, and for no other reason.
6. Only each client's own order matters. How the clients are interleaved in the list changes no verdict.

## Other rules
- A read that returns a value that was only written to another key has invented it.
- The empty text is a value like any other, and isn't the same as finding nothing.
- An invented value is neither older nor newer than any other, so its read is never also stale.
- In a cycle, two clients' writes that lead to each other are neither older nor newer than each other. One client's writes always keep their order.
