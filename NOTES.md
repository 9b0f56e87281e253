# Notes

## Open questions about the spec
- **Is a value a duplicate if it's written to two different keys?** The spec asks for "every written value unique", so such a history is refused, though its reads could be linked by their keys.
- **Which session guarantees, and what do they mean without clocks?** The spec names two, "such as". The usual four are checked. Each is judged by what a client saw, and one value is older than another only if a chain leads from its write to the other's. So one bad read can break several, and a store that only promises that each replica applies a client's writes in order is accused under "monotonic writes" when a reader moves to a replica that's behind. The alternative is to blame "monotonic reads" for that, and these two guarantees could then seldom be seen to fail.
- **How far does "writes follow reads" reach?** Through one client that read and then wrote. A write that's missed at the end of a longer chain breaks causal consistency alone.
- **May one client go back and forth between two unrelated writes?** Yes: reading 1, 2 and then 1 again breaks nothing. The spec lets them "be seen in either order", and neither is older than the other. But no store that ranks its writes, as by a timestamp, could give those answers without "reading backward". The alternative is a further guarantee that each client, or all of them, keep to one order.
- **Should a stale read inside a cycle be reported too?** It isn't if the two writes are by different clients and lead to each other, since neither is then the older. So one read from the future can turn "read your writes" from violated to holds, while "no cycles" and causal consistency are violated. The alternative is to count each write as older than the other, which would also blame reads of the newest value.
- **Should a witness be the shortest in the whole history?** It's the shortest for the first bad read in the list, which can be a thousand steps where a later read has two. The alternative needs a search for each bad read.
- **Must it be quick with a new client for each request?** The spec gives no sizes. Time grows with operations times writing clients, so 100,000 clients that each write and read once take over a minute. Doing better needs another algorithm, with new proofs.

## Rules that must always hold
1. A store that kept its promise is never accused. Two writes with no causal link may be seen in either order.
2. No violation is missed: an overwritten value, an invented value or a cycle always breaks causal consistency.
3. Every link in a witness is one client's own order or a read of a write, and the witness shows that the guarantee it's filed under is broken.
4. A witness is short: no shorter chain shows that its read breaks its guarantee, however long the history is.
5. A history is refused if it writes a value twice, and for no other reason.
6. Only each client's own order matters. How the clients are interleaved in the list changes no verdict.

## Other rules
- A read that returns a value that was only written to another key has invented it.
- The empty text is a value like any other, and isn't the same as finding nothing.
- In a cycle, one client's writes always keep their order.
- Values are printed as JSON strings, and so is a client or a key that isn't a plain word. Whatever is unsafe to send to a terminal is escaped.
