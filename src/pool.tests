import random
import ./rates { BitErrors }

fn time(minute: Int) -> Moment { Moment.epoch() + 1m * minute }

fn bracket_of(before: Snapshot, after: Snapshot, minute: Int) -> Bracket {
  :included(around) = bracket.judge(before, after, time(minute), 1) else panic("they're readable")
  around
}

fn counts_of(bits: Width, seen: [Int]) -> Counts {
  var sent = Map<Text, counts.Count>()
  for outcome, count in seen { sent[counts.outcome_text(outcome, bits)] = count }
  Counts.parse(bits, seen.sum(), sent)
}

fn uniform(minute: Int, bits: Width, misread: Int, trials: Int) -> Snapshot {
  rate = Rate { misread, trials }
  Snapshot {
    taken_at: time(minute),
    bits: List.filled(bits, BitErrors { zero_as_one: rate, one_as_zero: rate }),
  }
}

test "an outcome that was never seen isn't ruled out" {
  var pool = Pool.new(1)
  pool.add(
    "d",
    counts_of(1, [100, 0]),
    bracket_of(uniform(0, 1, 0, 1 << 40), uniform(2, 1, 0, 1 << 40), 1),
  )
  never_seen = pool.finish()[1]
  expect never_seen.value == 0.0 and never_seen.high >= estimate.frequency(0, 100).high
}

test "the worst detector that's allowed still gives a distribution" {
  var pool = Pool.new(12)
  around = bracket_of(uniform(0, 12, 9, 20), uniform(2, 12, 9, 20), 1)
  pool.add("d", counts_of(12, [999_999_999, 1]), around)
  found = pool.finish()
  expect (found.sum(outcome => outcome.value) - 1.0).abs() < 1e-9
  expect found.all(outcome => outcome.low == 0.0 and outcome.high == 1.0)
}

// A slow model, with whole matrices, and slopes that are found by nudging each rate.

data ModelBatch { detector: Int, minute: Int, seen: List<Int> }

// Two detectors of two bits are calibrated at minutes 0, 10, 20 and 30. This is where a rate is in
// the list of all 32.
fn place_of(detector: Int, calibration: Int, bit: Int, truth: Int) -> Int {
  detector * 16 + calibration * 4 + bit * 2 + truth
}

// Finds the true counts that would be read as `seen`, by elimination.
fn model_correct(error_rates: [F64], batch: ModelBatch, seen: [F64]) -> List<F64> {
  var rows = List.filled_by(4, read_as => List.filled(4, 1.0) + [seen[read_as]])
  for read_as in 0..4 {
    for truth in 0..4 {
      for bit in 0..2 {
        (true_bit, read_bit) = ((truth >> (1 - bit)) & 1, (read_as >> (1 - bit)) & 1)
        at = place_of(batch.detector, batch.minute / 10, bit, true_bit)
        late = F64(batch.minute % 10) / 10.0
        wrong = error_rates[at] * (1.0 - late) + error_rates[at + 4] * late
        rows[read_as][truth] *= if true_bit == read_bit { 1.0 - wrong } else { wrong }
      }
    }
  }

  for pivot in 0..4 {
    for row in 0..4 {
      if row == pivot { continue }
      factor = rows[row][pivot] / rows[pivot][pivot]
      for column in 0..5 { rows[row][column] -= factor * rows[pivot][column] }
    }
  }

  List.filled_by(4, row => rows[row][4] / rows[row][row])
}

fn model_count(error_rates: [F64], batches: [ModelBatch], outcome: Int) -> F64 {
  batches.sum(
    batch => model_correct(error_rates, batch, batch.seen.map(count => F64(count)))[outcome]
  )
}

fn model_standard_error(measured: [Rate], batches: [ModelBatch], outcome: Int) -> F64 {
  error_rates = measured.map(rate => F64(rate.misread) / F64(rate.trials))
  n = F64(batches.sum(batch => batch.seen.sum()))
  total = model_count(error_rates, batches, outcome)
  var variance = 0.0, gain = 0.0
  for batch in batches {
    var largest = 0.0
    for read_as, count in batch.seen {
      added = model_correct(error_rates, batch, List.filled_by(4, i => if i == read_as {
        1.0
      } else {
        0.0
      }))

      variance += F64(count) * (added[outcome] - total / n).powi(2)
      for entry in added { largest = max(largest, entry) }
    }

    gain += largest * F64(batch.seen.sum()) / n
  }

  for at, rate in measured {
    var nudged = copy error_rates
    nudged[at] += 1e-7
    slope = (model_count(nudged, batches, outcome) - total) / 1e-7
    chance = (F64(rate.misread) + 2.0) / (F64(rate.trials) + 4.0)
    variance += slope * slope * chance * (1.0 - chance) / F64(rate.trials)
  }

  (variance + (1.96 * gain).powi(2)).sqrt() / n
}

test "pooling matches the slow model" {
  var rng = random.new(each(0..20))
  measured = List.filled_by(32, _ => Rate { misread: rng.below(30), trials: 200 + rng.below(500) })
  batches = List
    .filled_by(1 + rng.below(8), _ => ModelBatch {
      detector: rng.below(2),
      minute: rng.below(30),
      seen: List.filled_by(4, _ => 1 + rng.below(400)),
    })
    .sorted_by(batch => (batch.detector, batch.minute))

  var pool = Pool.new(2)
  for batch in batches {
    snapshots = [batch.minute / 10, batch.minute / 10 + 1].map(calibration => Snapshot {
      taken_at: time(calibration * 10),
      bits: List.filled_by(2, bit => BitErrors {
        zero_as_one: measured[place_of(batch.detector, calibration, bit, 0)],
        one_as_zero: measured[place_of(batch.detector, calibration, bit, 1)],
      }),
    })

    pool.add(
      "{batch.detector}",
      counts_of(2, batch.seen),
      bracket_of(snapshots[0], snapshots[1], batch.minute),
    )
  }

  n = F64(pool.repetitions)
  error_rates = measured.map(rate => rate.float())
  expected = correction.nearest_distribution(
    List.filled_by(4, outcome => model_count(error_rates, batches, outcome) / n)
  )
  for outcome, found in pool.finish() {
    expect (found.value - expected[outcome]).abs() < 1e-12
    expect (found.standard_error / model_standard_error(measured, batches, outcome) - 1.0).abs()
      < 1e-4
  }
}

// A simulated lab, in which the truth is known.

const true_chances: List<F64> = [0.55, 0.0, 0.01, 0.44]
const true_rates: List<(F64, F64)> = [(0.02, 0.08), (0.005, 0.12)]

fn simulated_rate(edit rng: random.Rng, chance: F64, trials: Int) -> Rate {
  var misread = 0
  for _ in 0..trials {
    if rng.chance(chance) { misread += 1 }
  }

  Rate { misread, trials }
}

fn simulated_calibration(edit rng: random.Rng, minute: Int, trials: Int) -> Snapshot {
  bits = true_rates.map(((zero_as_one, one_as_zero)) => BitErrors {
    zero_as_one: simulated_rate(edit rng, zero_as_one, trials),
    one_as_zero: simulated_rate(edit rng, one_as_zero, trials),
  })

  Snapshot { taken_at: time(minute), bits }
}

fn simulated_batch(edit rng: random.Rng, repetitions: Int) -> Counts {
  var seen = List.filled(4, 0)
  for _ in 0..repetitions {
    var outcome = rng.weighted(true_chances) else panic("there are weights")
    for bit, (zero_as_one, one_as_zero) in true_rates {
      mask = 2 >> bit
      if rng.chance(if (outcome & mask) == 0 { zero_as_one } else { one_as_zero }) {
        outcome ^= mask
      }
    }

    seen[outcome] += 1
  }

  counts_of(2, seen)
}

// In turn, the noise is mostly from the calibrations, mostly from the batches, from batches of a
// single repetition, and from very few repetitions. Of 400 intervals, 380 should hold the truth,
// give or take 4.4, and they shouldn't do so just by being wide.
test "95% intervals hold the truth about 95% of the time" {
  set_time_limit(120s)
  (batches, repetitions, trials) =
    each((20, 200, 150), (2, 300, 3_000), (200, 1, 1_000), (1, 20, 500))
  var rng = random.new(1), held = List.filled(4, 0), within_half = 0
  for _ in 0..400 {
    before = simulated_calibration(edit rng, 0, trials)
    after = simulated_calibration(edit rng, batches + 1, trials)
    var pool = Pool.new(2)
    for minute in 1..=batches {
      pool.add("d", simulated_batch(edit rng, repetitions), bracket_of(before, after, minute))
    }

    found = pool.finish()
    for outcome in 0..4 {
      if found[outcome].low <= true_chances[outcome] <= found[outcome].high { held[outcome] += 1 }
    }

    if (found[0].value - true_chances[0]).abs() < found[0].standard_error / 2.0 { within_half += 1 }
  }

  expect held.all(count => count >= 367)
  expect within_half < 240  // For an exact standard error, it would be 153.
}
