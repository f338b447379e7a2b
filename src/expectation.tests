import ./counts { Count, Counts }

fn raw_mean_of(terms: Str, zeros: Count, ones: Count, batches: Int = 1) -> Mean {
  var totals = Totals.new(1)
  batch = Counts.parse(1, zeros + ones, Map.of_pairs([("0", zeros), ("1", ones)]))
  for _ in 0..batches { totals.add(batch) }
  scores = Scores.parse(terms, 1) else panic("the terms are valid")
  raw_mean(scores, totals) else panic("there's a batch")
}

test "a score that was never seen isn't ruled out" {
  repetitions = each(1, 10, 10_000, 1_000_000_000)
  chance_of_one = raw_mean_of("I:0.5,Z:-0.5", repetitions, 0)
  expect chance_of_one.value == 0.0
  expect chance_of_one.high >= estimate.frequency(0, repetitions).high
}

// This adds up the exact chances of the counts whose intervals hold the truth.
test "a raw interval holds the truth about 95% of the time or more, however rare a score is" {
  n = each(1, 2, 5, 20, 100, 400)
  means = List.filled_by(n + 1, ones => raw_mean_of("I:0.5,Z:-0.5", n - ones, ones))
  for thousandths in 1..=500 {
    truth = F64(thousandths) / 1_000.0
    var chance = (1.0 - truth).powi(n), held = 0.0
    for ones, mean in means {
      if mean.low <= truth <= mean.high { held += chance }
      chance *= F64(n - ones) / F64(ones + 1) * truth / (1.0 - truth)
    }

    expect held > 0.94
  }
}

test "a large constant doesn't hide the noise of a tiny term" {
  alone = raw_mean_of("Z:0.000000001", 60, 40)
  beside = raw_mean_of("I:1000,Z:0.000000001", 60, 40)
  expect (beside.standard_error / alone.standard_error - 1.0).abs() < 0.001
}

test "noise that's too small for a float to show still leaves an interval" {
  terms = "I:1000,".repeat(99) + "Z:0.000000001"
  ones = each(0, 400_000_000, 1_000_000_000)
  mean = raw_mean_of(terms, 1_000_000_000 - ones, ones, batches: 50_000)
  expect mean.low < mean.high and mean.standard_error > 0.0
}
