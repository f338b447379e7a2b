// Intervals that could easily be too narrow: for a rare outcome, for unlike detectors, and for very
// many batches or calibrations.
import server/scenarios { Reply, TestClient }
import /src/main { with_server }
import /src/model
import ./helpers/clients { Lab, manager, new_instrument, new_lab }
import ./helpers/examples { calibrated_lab, example_counts, mixed_counts }
import ./helpers/reading { expect_mean, expectation_of, float_at, rounded_at, rounded_interval }
import ./helpers/uploading { at, batch_of, calibration_of, misreading, record, run_of }

with scenarios

// Each bit is misread 2% of the time, and 0.2% of the repetitions are truly "11". By chance the
// calibrations saw 2.2% for zeros, so "01" and "10" come out below 0, and "11" pays to raise them.
test "a rare outcome that's lowered to 0 isn't shown as certain to be 0" {
  with_server(() => {
    Lab { ann, fridge } = new_lab(2)
    zeros = run_of("00", [("00", 4_780), ("01", 110), ("10", 110)])
    ones = run_of("11", [("11", 4_800), ("01", 100), ("10", 100)])
    for hour in [0, 2] { record(fridge, calibration_of(at(hour), [zeros, ones])) }

    record(fridge, batch_of("a", at(1), [
      ("00", 958_480),
      ("01", 19_600),
      ("10", 19_600),
      ("11", 2_320),
    ]))
    corrected = ann.get("/experiments/bell/corrected")
    expect float_at(corrected, "outcomes.11.value") == 0.0
    expect 2.0 * float_at(corrected, "outcomes.11.standard_error") >= 0.002
  })
}

test "more batches don't average out the noise of the calibrations that they share" {
  with_server(() => {
    Lab { ann, fridge } = calibrated_lab()
    for id in 0..100 { record(fridge, batch_of("{id}", at(1), mixed_counts)) }
    parity = expectation_of(ann, "ZZ")
    expect_mean(parity, "raw", 0.3024, about: 0.00095)
    expect_mean(parity, "corrected", 0.4, about: 0.00216)
  })
}

test "a batch between unlike calibrations has an interval that allows for both" {
  with_server(() => {
    Lab { ann, fridge } = new_lab(1)
    record(fridge, calibration_of(at(0), misreading(2, 10, out_of: 100)))
    record(fridge, batch_of("a", at(1), example_counts))
    record(fridge, calibration_of(at(4), misreading(6, 18, out_of: 200)))
    corrected = ann.get("/experiments/bell/corrected")
    expect rounded_interval(corrected, "outcomes.1", 4) == [0.4607, 0.4972, 0.5337]
    expect rounded_interval(expectation_of(ann, "Z"), "corrected", 4) == [-0.0673, 0.0057, 0.0787]
  })
}

// Bit 0 has rates of 2% and 10% in both labs. In the second, the other three are nearly too poor.
test "a chosen bit's interval is wider when its detector is near the cutoff of 0.001" {
  (right, standard_error) = each((6_000, 0.005822), (5_525, 0.006355))
  with_server(() => {
    Lab { ann, fridge } = new_lab(4)
    zeros = run_of("0000", [("0000", right), ("0111", 9_800 - right), ("1111", 200)])
    ones = run_of("1111", [("1111", right), ("1000", 9_000 - right), ("0000", 1_000)])
    for hour in [0, 2] { record(fridge, calibration_of(at(hour), [zeros, ones])) }
    record(fridge, batch_of("a", at(1), [("0000", 5_400), ("1111", 4_600)]))

    corrected = ann.get("/experiments/bell/corrected?bits=0")
    expect rounded_at(corrected, "outcomes.1.value") == 0.5
    expect rounded_at(corrected, "outcomes.1.standard_error", 6) == standard_error
  })
}

test "an outcome that no detector saw is allowed for by the poorest one" {
  with_server(() => {
    Lab { ann, fridge } = new_lab(1)
    poor = new_instrument("poor", 1)
    for hour in [0, 2] {
      record(fridge, calibration_of(at(hour), misreading(0, 0, out_of: 1_000_000)))
      record(poor, calibration_of(at(hour), misreading(0, 900_000, out_of: 1_000_000)))
    }

    record(fridge, batch_of("a", at(1), [("0", 990)]))
    record(poor, batch_of("a", at(1), [("0", 10)]))
    corrected = ann.get("/experiments/bell/corrected")
    expect rounded_interval(corrected, "outcomes.1", 4) == [0.0, 0.0, 0.0384]
    expect rounded_at(corrected, "outcomes.1.standard_error", 4) == 0.0196
  })
}

// The interval holds the truth, and reaches no further from it than `within`.
fn expect_interval(reply: Reply, path: Str, truth: F64, within: F64) {
  (low, high) = (float_at(reply, "{path}.low"), float_at(reply, "{path}.high"))
  expect truth - within <= low <= truth <= high <= truth + within
}

// The poor detector misses nine in ten 1s, so its batch has no "111" more than a third of the time.
test "a few repetitions from a poor detector don't make a good one's result sure and wrong" {
  with_server(() => {
    (lab, poor) = (new_lab(3), new_instrument("poor", 3))
    Lab { ann, fridge } = lab
    zeros = run_of("000", [("000", 1_000_000)])
    ones = run_of("111", [
      ("000", 729_000),
      ("001", 81_000),
      ("010", 81_000),
      ("100", 81_000),
      ("011", 9_000),
      ("101", 9_000),
      ("110", 9_000),
      ("111", 1_000),
    ])
    for hour in [0, 2] {
      record(fridge, calibration_of(at(hour), [zeros, run_of("111", [("111", 1_000_000)])]))
      record(poor, calibration_of(at(hour), [zeros, ones]))
    }

    record(fridge, batch_of("a", at(1), [("000", 50_000), ("111", 50_000)]))
    alone = ann.get("/experiments/bell/corrected")
    expect rounded_interval(alone, "outcomes.111", 3) == [0.497, 0.5, 0.503]

    record(poor, batch_of("a", at(1), [
      ("000", 1_730),
      ("001", 81),
      ("010", 81),
      ("100", 81),
      ("011", 9),
      ("101", 9),
      ("110", 9),
    ]))
    for query in ["", "?bits=2,1,0"] {
      pooled = ann.get("/experiments/bell/corrected{query}")
      expect pooled.int_at("included.batches") == 2
      expect rounded_at(pooled, "outcomes.111.value", 4) == 0.4854
      expect_interval(pooled, "outcomes.111", truth: 0.5, within: 0.06)
    }
  })
}

// One bit, with calibrations an hour apart and a batch midway between each two. The calibrations
// take their repetitions a run from `trials` in turn, and their mistakes from `ones_misread`.
data LongExperiment {
  batches: Int,
  seen: List<(Text, Int)>,
  trials: List<Int>,
  zeros_misread: Int,
  ones_misread: List<Int>,
}

fn LongExperiment.upload(self, instrument: TestClient) {
  for hour in 0..=@batches {
    trials = @trials[hour % @trials.size]
    misread = @ones_misread[hour % @ones_misread.size]
    taken_at = model.start_of_2010 + 1h * hour
    record(
      instrument,
      calibration_of(taken_at, misreading(@zeros_misread, misread, out_of: trials)),
    )
    if hour < @batches {
      record(instrument, batch_of("{hour}", taken_at + 30m, @seen))
    }
  }
}

// The true chance of a 1 is 0.9. `value` and `z` are rounded.
fn expect_nine_tenths(
  reader: TestClient,
  query: Str,
  included: Int,
  value: F64,
  z: F64,
  within: F64,
) {
  corrected = reader.get("/experiments/bell/corrected?{query}")
  expect corrected.int_at("included.batches") == included
  expect rounded_at(corrected, "outcomes.1.value", 4) == value
  expect_interval(corrected, "outcomes.1", truth: 0.9, within)

  mean = expectation_of(reader, "Z&{query}")
  expect rounded_at(mean, "corrected.value", 4) == z
  expect_interval(mean, "corrected", truth: -0.8, within: 2.0 * within)
}

test "a long experiment holds the truth when a steady detector loses batches by chance" {
  set_time_limit(5m)
  with_server(() => {
    Lab { ann, fridge } = new_lab(1)
    LongExperiment {
      batches: 2_000,
      seen: [("0", 1_180), ("1", 8_820)],
      trials: [100],
      zeros_misread: 0,
      ones_misread: [1, 2, 3, 1, 2, 3, 2, 1, 0, 5],
    }.upload(fridge)

    expect_nine_tenths(ann, "", included: 1_600, value: 0.8983, z: -0.7966, within: 0.02)
    expect_nine_tenths(
      ann,
      "drift_limit=0.01",
      included: 1_400,
      value: 0.8981,
      z: -0.7962,
      within: 0.02,
    )
  })
}

test "a long experiment on a poor bit holds the truth with no batch left out" {
  set_time_limit(5m)
  with_server(() => {
    Lab { ann, fridge } = new_lab(1)
    _ = manager().put("/limit", `{"limit":0.1}`)
    LongExperiment {
      batches: 4_000,
      seen: [("0", 365), ("1", 635)],
      trials: [100],
      zeros_misread: 5,
      ones_misread: [25, 25, 35, 35],
    }.upload(fridge)

    expect_nine_tenths(ann, "", included: 4_000, value: 0.9027, z: -0.8054, within: 0.02)
  })
}

test "a long experiment keeps the precision that large calibrations earn" {
  set_time_limit(5m)
  with_server(() => {
    Lab { ann, fridge } = new_lab(1)
    LongExperiment {
      batches: 2_000,
      seen: [("0", 1_180), ("1", 8_820)],
      trials: [10_000],
      zeros_misread: 0,
      ones_misread: [200],
    }.upload(fridge)

    expect_nine_tenths(ann, "", included: 2_000, value: 0.9, z: -0.8, within: 0.0005)
  })
}

// Both rates are truly 45%, which is just readable. Only the calibrations that flatter it are kept.
test "a long experiment holds the truth when a steady detector is often unreadable by chance" {
  with_server(() => {
    Lab { ann, fridge } = new_lab(1)
    _ = manager().put("/limit", `{"limit":0.1}`)
    LongExperiment {
      batches: 200,
      seen: [("0", 460_000), ("1", 540_000)],
      trials: [1_000],
      zeros_misread: 450,
      ones_misread: [435, 435, 465, 465],
    }.upload(fridge)

    expect_nine_tenths(ann, "", included: 50, value: 0.7826, z: -0.5652, within: 0.5)
  })
}

// The true rate is 1.5%. Calibrations of 100 and 101 agree exactly only if neither saw a mistake.
test "a long experiment holds the truth when a limit is finer than its calibrations can match" {
  with_server(() => {
    Lab { ann, fridge } = new_lab(1)
    LongExperiment {
      batches: 200,
      seen: [("0", 113_500), ("1", 886_500)],
      trials: [100, 101],
      zeros_misread: 0,
      ones_misread: [0, 0, 3, 3],
    }.upload(fridge)

    expect_nine_tenths(ann, "drift_limit=0", included: 50, value: 0.8865, z: -0.773, within: 0.06)
  })
}
