import system { FakeLog, FakeStdout }

test "the demo shows a reply that was seen before its post" {
  var stdout = FakeStdout.new()
  code = with Console = edit stdout, Log = FakeLog.new() { main() }
  expect code == 0
  expect stdout.out.utf8_lossy() == """
    read your writes: holds
    monotonic reads: holds
    monotonic writes: holds
    writes follow reads: VIOLATED, since #5 finds nothing, though the write at #0 comes before it
                #0 ann writes "I lost my ring" to post
      seen when #2 bo reads "I lost my ring" from post
      and later #3 bo writes "I found it" to reply
      seen when #4 cy reads "I found it" from reply
      and later #5 cy finds nothing at post
    no invented values: holds
    no cycles: holds
    no stale reads: VIOLATED, as shown for writes follow reads
    causal consistency: VIOLATED, as shown for writes follow reads

    Look at the replicas that served ann, bo, cy.

    """
}
