fn run(prepared: u16, sent: List<(Text, counts.Count)>) -> Run {
  Run { prepared, counts: Counts.parse(2, sent.sum(((_, count)) => count), Map.of_pairs(sent)) }
}

fn errors(zero_as_one: (Int, Int), one_as_zero: (Int, Int)) -> BitErrors {
  BitErrors {
    zero_as_one: Rate { misread: zero_as_one.0, trials: zero_as_one.1 },
    one_as_zero: Rate { misread: one_as_zero.0, trials: one_as_zero.1 },
  }
}

test "each bit's rates come from all the runs that prepared it that way" {
  runs = [
    run(0b00, [("00", 93), ("10", 1), ("01", 2), ("11", 4)]),
    run(0b11, [("11", 170), ("01", 10), ("10", 20)]),
    run(0b01, [("01", 40), ("10", 7), ("11", 3)]),
  ]

  expect measure(2, runs) == [errors((15, 150), (10, 200)), errors((6, 100), (27, 250))]
}

test "a calibration has to prepare each bit both ways" {
  expect measure(2, []) is none
  expect measure(2, [run(0b00, [("00", 1)]), run(0b01, [("01", 1)])]) is none
  expect measure(2, [run(0b10, [("10", 1)]), run(0b01, [("01", 1)])]) is not none
}
