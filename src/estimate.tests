// These are the examples in Newcombe, "Two-sided confidence intervals for the single proportion".
test "a frequency has Wilson's interval" {
  (count, trials, low, high) = each(
    (81, 263, "0.2553", "0.3662"),
    (15, 148, "0.0624", "0.1605"),
    (0, 20, "0.0000", "0.1611"),
    (1, 29, "0.0061", "0.1718"),
  )
  found = frequency(count, trials)
  expect found.value == F64(count) / F64(trials)
  expect found.low.to_fixed(4) == low and found.high.to_fixed(4) == high
}

test "a frequency is never certain" (hits: u32, misses: u32) {
  found = frequency(hits, Int(hits) + misses + 1)
  expect found.standard_error > 0.0 and found.low < found.high
}
