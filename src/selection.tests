test "an outcome keeps just the chosen bits, in the order asked" {
  (text, narrowed) = each(("0", 0b1), ("2", 0b0), ("2,0", 0b01), ("0,2", 0b10), ("1,2,0", 0b101))
  expect Selection.parse(text, 3)?.narrow(0b110) == narrowed
}

test "a bit number can have two digits" { expect Selection.parse("11,10", 12)?.narrow(1) == 0b10 }

test "choosing every bit in order changes no outcome" (bits: Width, number: u16) {
  outcome = number % counts.outcome_count(bits)
  expect Selection.whole(bits).narrow(outcome) == outcome
}

test "a selection is one or more different bits of the experiment" {
  text = each("", ",", "3", "-1", "-0", "+1", "01", "1.0", "0, 1", "0,", ",0", "0,1,0", "0,1,2,0")
  expect Selection.parse(text, 3) is none
  expect Selection.parse("9".repeat(30), 3) is none
}
