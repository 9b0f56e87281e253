# causal

Checks clients' recorded reads and writes for session guarantees and causal consistency, without
using clocks, and explains each violation as a chain of operations.
