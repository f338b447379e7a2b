fn run(prepared: u16, sent: List<(Text, counts.Count)>) -> Run {
  Run { prepared, counts: Counts.parse(2, sent.sum(((_, count)) => count), Map.of_pairs(sent)) }
}

fn errors(zero_as_one: (Int, Int), one_as_zero: (Int, Int)) -> BitErrors {
  BitErrors {
    zero_as_one: Rate { misread: zero_as_one.0, trials: zero_as_one.1 },
    one_as_zero: Rate { misread: one_as_zero.0, trials: one_as_zero.1 },
  }
}

test "each bit's rates come from all the runs that prepared it that way" {
  runs = [
    run(0b00, [("00", 93), ("10", 1), ("01", 2), ("11", 4)]),
    run(0b11, [("11", 170), ("01", 10), ("10", 20)]),
    run(0b01, [("01", 40), ("10", 7), ("11", 3)]),
  ]

  expect measure(2, runs) == [errors((15, 150), (10, 200)), errors((6, 100), (27, 250))]
}

test "a calibration has to prepare each bit both ways" {
  expect measure(2, []) is none
  expect measure(2, [run(0b00, [("00", 1)]), run(0b01, [("01", 1)])]) is none
  expect measure(2, [run(0b10, [("10", 1)]), run(0b01, [("01", 1)])]) is not none
}

// Some repetitions, all of which prepared one string of bits and read another.
data Reading { prepared: Text, read_as: Text, times: counts.Repetitions }

fn plain_rate(readings: [Reading], bit: Int, truth: u8) -> (Int, Int) {
  chosen = readings.filter(reading => reading.prepared[bit] == truth)
  wrong = chosen.filter(reading => reading.read_as[bit] != truth)
  (wrong.sum(reading => reading.times), chosen.sum(reading => reading.times))
}

test "at any width, the rates are those that comparing the strings gives" (
  bits: Width,
  drawn: [(u16, u16, counts.Repetitions)],
) {
  // With these two, each bit is prepared both ways.
  var numbers: List<(u16, u16, counts.Repetitions)> = [(0, 0, 1), (0xffff, 0xffff, 1)]
  numbers.extend(drawn.first_items(max_runs - 2))
  readings = numbers.map(((prepared, read_as, times)) => Reading {
    prepared: (Int(prepared) % (1 << bits)).to_radix(2, bits),
    read_as: (Int(read_as) % (1 << bits)).to_radix(2, bits),
    times,
  })

  runs = readings.map(reading => Run {
    prepared: counts.parse_outcome(reading.prepared, bits) else panic("it's an outcome"),
    counts: Counts.parse(bits, reading.times, Map.of_pairs([
      (reading.read_as, counts.Count(reading.times)),
    ])),
  })

  expect measure(bits, runs) == List.filled_by(
    bits,
    bit => errors(plain_rate(readings, bit, '0'), plain_rate(readings, bit, '1')),
  )
}
