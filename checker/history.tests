import ../causal { read, write }

test "a read is linked to its write, wherever that is in the list" {
  origins = link_reads([read("bo", "x", "1"), write("ann", "x", "1"), read("cy", "x", "1")])
  expect origins == [:write(1), :own, :write(1)]
}

test "finding nothing isn't the same as finding the empty text" {
  expect link_reads([read("bo", "x", none), read("bo", "x", "")]) == [:nothing, :invented]
  expect link_reads([write("ann", "x", ""), read("bo", "x", "")]) == [:own, :write(0)]
}

test "a value that was written to another key is invented" {
  expect link_reads([write("ann", "x", "1"), read("bo", "y", "1")]) == [:own, :invented]
}

test "a value that's written twice is refused, by any client and to any key" {
  again = write(each("ann", "bo"), each("x", "y"), "1")
  expect link_reads([write("ann", "x", "1"), read("bo", "x", "1"), again]) fails DuplicateValue {
    value: "1",
    first: 0,
    second: 2,
  }
}

test "a refusal names both writes" {
  refusal = DuplicateValue { value: "hi", first: 0, second: 2 }
  expect "{refusal}" == `the history is ambiguous: #0 and #2 both write "hi"`
}
