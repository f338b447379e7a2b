fn parsed(bits: Width, repetitions: Repetitions, sent: List<(Text, Count)>) -> Counts {
  Counts.parse(bits, repetitions, Map.of_pairs(sent))
}

test "an outcome is exactly as many 0s and 1s as the detector has bits" {
  expect parse_outcome("011", 3) == 3
  expect parse_outcome(each("", "11", "0011", "012", "+11", "-01", " 11", "1_1", "0b1"), 3) is none
}

test "every outcome reads back from its text" (bits: Width, number: u16) {
  outcome = number % outcome_count(bits)
  expect parse_outcome(outcome_text(outcome, bits), bits) == u16(outcome)
}

test "the leftmost character is bit 0" { expect mask_of(0, 3) == 0b100 and mask_of(2, 3) == 0b001 }

test "counts have to add up to the repetitions" {
  expect parsed(1, 5, [("1", 2), ("0", 3)]).by_text() == Map.of_pairs([("0", 3), ("1", 2)])
  expect parsed(1, each(4, 6), [("1", 2), ("0", 3)]) fails :wrong_total
  expect parsed(1, 1, []) fails :wrong_total
  expect parsed(1, 1, [("2", 1)]) fails :bad_outcome
}

test "the order in which counts are sent doesn't matter" {
  expect parsed(1, 5, [("1", 2), ("0", 3)]) == parsed(1, 5, [("0", 3), ("1", 2)])
}

test "totals add each outcome's counts" {
  var totals = Totals.new(2)
  totals.add(parsed(2, 5, [("10", 2), ("00", 3)]))
  totals.add(parsed(2, 1_000_000_000, [("10", 1_000_000_000)]))
  expect totals.counts == [3, 0, 1_000_000_002, 0] and totals.repetitions == 1_000_000_005
}
