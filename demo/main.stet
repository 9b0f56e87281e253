// Checks what three clients of a message board recorded. Cy's replica had Bo's reply, but not yet
// the post that it answers.
import causal { read, write }

fn main() {
  history = [
    write("ann", "post", "I lost my ring"),
    read("ann", "post", "I lost my ring"),
    read("bo", "post", "I lost my ring"),
    write("bo", "reply", "I found it"),
    read("cy", "reply", "I found it"),
    read("cy", "post", none),
  ]

  report = causal.check(history)
  Console.print("{report}")

  // A witness is data too.
  if report.verdict(:causal_consistency) is :violated(witness) {
    var clients = List<Text>()
    for step in witness.steps { clients.push_unique(step.operation.client) }
    Console.print("\nLook at the replicas that served {clients.join(", ")}.")
  }
}
