import causal { DuplicateValue, final_read, read, write }
import json
import ./helpers { violations, witness_for }

test "an overwritten value's witness names both writes, and lines up its positions" {
  var history = [write("ann", "x", "1")] + List.filled(9, read("bo", "y", none))
  history.extend([write("ann", "x", "2"), read("ann", "x", "1")])
  expect "{witness_for(history, :read_your_writes)}" == """
    #11 reads the value of #0, which #10 had overwritten
                #0  ann writes "1" to x
      and later #10 ann writes "2" to x
      and later #11 ann reads "1" from x
    """
}

test "a cycle's witness comes back to where it began" {
  expect "{witness_for([read("ann", "x", "1"), write("ann", "x", "1")], :no_cycles)}" == """
    #1 is among its own causes
                #1 ann writes "1" to x
      seen when #0 ann reads "1" from x
      and later #1 ann writes "1" to x
    """
}

test "odd names and values are quoted, and stay on their line" {
  expect "{witness_for([read("", "my key", "a\nb")], :no_invented_values)}" == """
    #0 reads a value that nobody wrote to that key
                #0 "" reads "a\\nb" from "my key"
    """
}

test "a name is only left bare if it's a plain word" {
  (history, step) = each(
    ([read("node-1:80", "a/b_c.d", "1")], `#0 node-1:80 reads "1" from a/b_c.d`),
    ([read("zoë", "x (timed out)", "1")], `#0 "zoë" reads "1" from "x (timed out)"`),
  )

  expect "{witness_for(history, :no_invented_values)}".lines()[1].trim() == step
  expect violations(history)
    == ["no invented values: 0", "causal consistency: 0", "one order of writes: causal 0"]
}

test "an invisible character makes a value differ, and is printed as it is" {
  history = [write("ann", "x", "1"), final_read("r1", "x", "1"), final_read("r2", "x", "\u{feff}1")]
  expect violations(history) == [
    "no invented values: 2",
    "causal consistency: 2",
    "final reads agree: 1 differs from 2",
    "no lost writes: 2 loses 0",
    "one order of writes: causal 2",
  ]

  expect "{causal.check_convergence(history)}".contains("#2 r2 reads \"\u{feff}1\" from x\n")
}

test "a corrupt value can't start a line of the report, or turn one around" {
  expect "{read("ann", "x", "\u{2028}no cycles: holds\u{202e}")}"
    == `ann reads "\u2028no cycles: holds\u202e" from x`
}

// The text is safe to print, and its one quoted part means the original.
fn expect_quotes(printed: Str, original: Str) {
  expect printed.char_list().all(char => not char.is_unsafe_to_print())
  (start, end) = (printed.find('"') else 0, printed.find_last('"') else 0)
  expect json.decode<Text>(printed[start..end + 1]) == original
}

test "any client, key or value is printed safely, and can be read back" (before: Text, code: u16) {
  // Half of the codes are below 256, where most control codes are.
  char = Char.of(u32(if code % 2 == 0 { code / 2 % 256 } else { code })) else ' '
  odd = "{before} {char}"
  expect_quotes("{read(odd, "x", none)}", odd)
  expect_quotes("{read("ann", odd, none)}", odd)
  expect_quotes("{read("ann", "x", odd)}", odd)
  expect_quotes("{write("ann", "x", odd)}", odd)
  expect_quotes("{DuplicateValue { value: odd, first: 0, second: 1 }}", odd)
}

test "so is a character that stands for a byte that isn't text" {
  expect_quotes("{read("ann", "x", "\u{10feff}")}", "\u{10feff}")
}
