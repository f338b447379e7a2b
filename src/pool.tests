import random
import ./estimate
import ./expectation { ScoreSums }
import ./model
import ./probabilities { OutcomeSums }
import ./rates { BitErrors, Rate }
import ./samples {
  bracket_of, countless_trials, counts_of, drawn_calibration, flawless, outcome_pool, score_pool,
  snapshot_of, time, uniform,
}

fn finished<T: Sums>(take pool: Pool<T>) -> T.Answer { pool.finish() else panic("it has a batch") }

test "an outcome that was never seen isn't ruled out" {
  var pool = outcome_pool(1)
  pool.add("d", counts_of(1, [100, 0]), bracket_of(flawless(0, 1), flawless(2, 1), 1))
  never_seen = finished(pool)[1]
  expect never_seen.value == 0.0 and never_seen.high >= estimate.frequency(0, 100).high
}

// The poor detector reads nine in ten 1s as 0, so ten 1s would all be read as 0 a third of the
// time.
test "a mean score allows for what a poor detector didn't see, among many good repetitions" {
  perfect = [flawless(0, 1), flawless(2, 1)]
  var poor = copy perfect
  for edit one in poor {
    one.bits[0].one_as_zero = Rate { misread: countless_trials / 10 * 9, trials: countless_trials }
  }

  var pool = score_pool(1, "Z")
  pool.add("good", counts_of(1, [990]), bracket_of(perfect[0], perfect[1], 1))
  pool.add("poor", counts_of(1, [10]), bracket_of(poor[0], poor[1], 1))
  expect finished(pool).low <= 0.98
}

test "the worst detector that's allowed still gives a distribution" {
  var pool = outcome_pool(12)
  around = bracket_of(uniform(0, 12, 7, 32), uniform(2, 12, 7, 32), 1)
  pool.add("d", counts_of(12, [999_999_999, 1]), around)
  found = finished(pool)
  expect (found.sum(outcome => outcome.value) - 1.0).abs() < 1e-9
  expect found.all(outcome => outcome.low == 0.0)

  // Nothing is known of any outcome that's within three mistakes of the usual reading.
  expect every at, outcome in found { u16(at).count_ones() > 3 or outcome.high == 1.0 }
}

test "whichever detector it's from, one repetition that's let in can't spoil a million good ones" {
  set_time_limit(120s)
  bits = each(1..=12)
  var rng = random.new(bits), let_in = 0
  perfect = bracket_of(flawless(0, bits), flawless(4, bits), 1)
  for _ in 0..200 {
    before = snapshot_of(drawn_calibration(edit rng, bits, 0))
    after = snapshot_of(drawn_calibration(edit rng, bits, 4))
    :included(around) = bracket.judge(before, after, time(rng.below(4)), 1, forever) else continue
    let_in += 1

    var pool = outcome_pool(bits)
    pool.add("drawn", counts_of(bits, List.filled(rng.below(1 << bits), 0) + [1]), around)
    pool.add("good", counts_of(bits, [500_000, 500_000]), perfect)
    half = finished(pool)[0]
    expect 0.495 < half.low and half.high < 0.505
  }

  expect let_in >= 10
}

// Two detectors, which are calibrated at minutes 0, 10, 20 and 30, and up to 8 of their batches.
fn drawn_lab(edit rng: random.Rng, bits: Int) -> (List<model.Calibration>, List<model.Batch>) {
  calibrations = List.filled_by(8, at => model.Calibration {
    detector: "{at / 4}",
    taken_at: time(at % 4 * 10),
    rates: List.filled_by(2 * bits, _ => model.Fraction {
      misread: rng.below(30),
      trials: 200 + rng.below(500),
    }),
  })

  batches = List.filled_by(1 + rng.below(8), _ => model.Batch {
    detector: "{rng.below(2)}",
    taken_at: time(rng.below(30)),
    counts: Map.of(model.outcomes(bits), outcome => (copy outcome, 1 + rng.below(400))),
  })

  (calibrations, batches.sorted_by(batch => (batch.detector, batch.taken_at)))
}

// A detector of `bits` bits, of which those in `places` are the model's. The others are always 0,
// and never misread.
data Layout { bits: Width, places: List<Int> }

fn Layout.whole(bits: Width) -> Layout { Layout { bits, places: List.filled_by(bits, bit => bit) } }

fn Layout.outcome(self, text: Str) -> Int {
  var outcome = 0
  for bit, place in @places {
    if text[bit] == '1' { outcome += 1 << (@bits - 1 - place) }
  }

  outcome
}

fn Layout.snapshot(self, calibration: model.Calibration) -> Snapshot {
  var bits = flawless(0, @bits).bits
  for bit, errors in snapshot_of(calibration).bits { bits[@places[bit]] = errors }
  Snapshot { taken_at: calibration.taken_at, bits }
}

// The other bits are always 0, and the term leaves them out.
fn Layout.term(self, term: model.Term) -> model.Term {
  var letters = List.filled(@bits, "I")
  for bit, place in @places { letters[place] = term.pattern[bit..bit + 1] }
  model.Term { pattern: letters.join(""), weight: term.weight }
}

fn compare_with_model(edit rng: random.Rng, layout: Layout) {
  (calibrations, batches) = drawn_lab(edit rng, layout.places.size)
  terms = model.drawn_terms(edit rng, layout.places.size)
  var pool = outcome_pool(layout.bits)
  var scored = score_pool(layout.bits, model.text_of(terms.map(term => layout.term(term))))
  for batch in batches {
    (some(before), some(after)) = model.neighbors(calibrations, batch) else panic("it has both")
    :included(around) = bracket.judge(
      layout.snapshot(before),
      layout.snapshot(after),
      batch.taken_at,
      1,
      forever,
    ) else panic("they're readable")
    var seen = List.filled(1 << layout.bits, 0)
    for text, count in batch.counts { seen[layout.outcome(text)] = count }
    pool.add(batch.detector, counts_of(layout.bits, seen), around)
    scored.add(batch.detector, counts_of(layout.bits, seen), around)
  }

  mean = finished(scored)
  expect model.corrected_mean(layout.places.size, terms, calibrations, batches, limit: 1.0)
    .matches(mean.value, mean.standard_error, mean.low, mean.high)

  estimates = finished(pool)
  expected = model.corrected(layout.places.size, calibrations, batches, limit: 1.0)
  for at, text in model.outcomes(layout.places.size) {
    found = estimates[layout.outcome(text)]
    expect expected[at].matches(found.value, found.standard_error, found.low, found.high)
  }
}

test "pooling matches the slow model" {
  set_time_limit(120s)
  var rng = random.new(each(0..20))
  bits = each(1..=5)
  compare_with_model(edit rng, Layout.whole(bits))
}

// The model's matrices would be too large if every bit made mistakes.
test "pooling 6 to 12 bits matches the slow model, when three at a time make mistakes" {
  set_time_limit(120s)
  var rng = random.new(each(0..4))
  bits = each(6..=12)
  var places = List.filled_by(bits, bit => Int(bit))
  rng.shuffle(edit places)
  for noisy in places.chunks(3) { compare_with_model(edit rng, Layout { bits, places: noisy }) }
}

// A simulated lab, in which the truth is known.

// Mostly all zeros or all ones, with one rare outcome. The others never happen.
fn true_chances(bits: Width) -> List<F64> {
  var chances = List.filled(1 << bits, 0.0)
  chances[0] += 0.55
  chances[(1 << bits) - 2] += 0.01
  chances[(1 << bits) - 1] += 0.44
  chances
}

const true_rates: List<(F64, F64)> = [
  (0.02, 0.08),
  (0.005, 0.12),
  (0.04, 0.03),
  (0.0, 0.06),
  (0.01, 0.01),
  (0.03, 0.05),
  (0.015, 0.02),
  (0.05, 0.1),
  (0.002, 0.04),
  (0.02, 0.02),
  (0.06, 0.01),
  (0.01, 0.07),
]

fn simulated_rate(edit rng: random.Rng, chance: F64, trials: Int) -> Rate {
  var misread = 0
  for _ in 0..trials {
    if rng.chance(chance) { misread += 1 }
  }

  Rate { misread, trials }
}

fn simulated_calibration(edit rng: random.Rng, bits: Width, minute: Int, trials: Int) -> Snapshot {
  measured = true_rates[..bits].map(((zero_as_one, one_as_zero)) => BitErrors {
    zero_as_one: simulated_rate(edit rng, zero_as_one, trials),
    one_as_zero: simulated_rate(edit rng, one_as_zero, trials),
  })

  Snapshot { taken_at: time(minute), bits: measured }
}

fn simulated_batch(edit rng: random.Rng, bits: Width, repetitions: Int) -> Counts {
  chances = true_chances(bits)
  var seen = List.filled(1 << bits, 0)
  for _ in 0..repetitions {
    var outcome = rng.weighted(chances) else panic("there are weights")
    for bit, (zero_as_one, one_as_zero) in true_rates[..bits] {
      mask = 1 << (bits - 1 - bit)
      if rng.chance(if (outcome & mask) == 0 { zero_as_one } else { one_as_zero }) {
        outcome ^= mask
      }
    }

    seen[outcome] += 1
  }

  counts_of(bits, seen)
}

// Of 400 intervals, 380 should hold the truth, give or take 4.4, and they shouldn't do so just by
// being wide.
fn check_coverage(bits: Width, batches: Int, repetitions: Int, trials: Int) {
  chances = true_chances(bits)
  var rng = random.new(1), held = List.filled(1 << bits, 0), within_half = 0
  for _ in 0..400 {
    before = simulated_calibration(edit rng, bits, 0, trials)
    after = simulated_calibration(edit rng, bits, batches + 1, trials)
    var pool = outcome_pool(bits)
    for minute in 1..=batches {
      pool.add("d", simulated_batch(edit rng, bits, repetitions), bracket_of(before, after, minute))
    }

    found = finished(pool)
    for outcome, chance in chances {
      if found[outcome].low <= chance <= found[outcome].high { held[outcome] += 1 }
    }

    if (found[0].value - chances[0]).abs() < found[0].standard_error / 2.0 { within_half += 1 }
  }

  expect held.all(count => count >= 367)
  expect within_half < 240  // For an exact standard error, it would be 153.
}

// In turn, the noise is mostly from the calibrations, mostly from the batches, from batches of a
// single repetition, and from very few repetitions.
test "95% intervals hold the truth about 95% of the time" {
  set_time_limit(120s)
  (batches, repetitions, trials) =
    each((20, 200, 150), (2, 300, 3_000), (200, 1, 1_000), (1, 20, 500))
  check_coverage(each(1, 2, 3, 5), batches, repetitions, trials)
}

test "they do so too when all 12 bits make mistakes" {
  set_time_limit(5m)
  check_coverage(12, batches: 2, repetitions: 1_000, trials: 1_000)
}

// Mean scores in the same lab.

fn true_mean(bits: Width, terms: [model.Term]) -> F64 {
  var mean = 0.0
  for outcome, chance in true_chances(bits) {
    mean += chance * model.score(terms, outcome.to_radix(2, bits))
  }

  mean
}

// The parity of all the bits, and the sum of their signs, which rise and fall together.
fn usual_questions(bits: Width) -> List<List<model.Term>> {
  signs = List.filled_by(bits, bit => model.Term {
    pattern: "I".repeat(bit) + "Z" + "I".repeat(bits - 1 - bit),
    weight: 1.0,
  })

  [[model.Term { pattern: "Z".repeat(bits), weight: 1.0 }], signs]
}

fn check_mean_coverage(
  bits: Width,
  terms: [model.Term],
  batches: Int,
  repetitions: Int,
  trials: Int,
) {
  (truth, empty) = (true_mean(bits, terms), score_pool(bits, model.text_of(terms)))
  var rng = random.new(1), held = 0, within_half = 0
  for _ in 0..400 {
    before = simulated_calibration(edit rng, bits, 0, trials)
    after = simulated_calibration(edit rng, bits, batches + 1, trials)
    var pool = copy empty
    for minute in 1..=batches {
      pool.add("d", simulated_batch(edit rng, bits, repetitions), bracket_of(before, after, minute))
    }

    found = finished(pool)
    if found.low <= truth <= found.high { held += 1 }
    if (found.value - truth).abs() < found.standard_error / 2.0 { within_half += 1 }
  }

  expect held >= 367

  // A value is kept in range, so it's often close to a truth that's near an end.
  if truth.abs() < 0.5 * F64(terms.size) { expect within_half < 240 }
}

test "a mean score's interval holds the truth about 95% of the time" {
  set_time_limit(120s)
  (batches, repetitions, trials) =
    each((20, 200, 150), (2, 300, 3_000), (200, 1, 1_000), (1, 20, 500))
  bits = each(1, 2, 3, 5)
  check_mean_coverage(bits, usual_questions(bits)[each(0, 1)], batches, repetitions, trials)
}

test "so does that of a mean score of 12 bits" {
  set_time_limit(5m)
  check_mean_coverage(
    12,
    usual_questions(12)[each(0, 1)],
    batches: 2,
    repetitions: 300,
    trials: 1_000,
  )
}

// Whole experiments, on any detectors. Their state is all 1s with the chance `ones`, or else all
// 0s.

// A steady detector whose bits are alike. There's a calibration between each two of its batches.
data Detector {
  zero_as_one: F64,
  one_as_zero: F64,
  trials: Int,
  batches: Int,
  repetitions: Int,
  extra_trials: Int = 0,  // Every other calibration has this many more.
}

data Experiment { bits: Width, ones: F64, limit: bracket.Limit, detectors: List<Detector> }

// This skips from one success to the next, unless there are so many that a bell curve will do.
fn successes(edit rng: random.Rng, trials: Int, chance: F64) -> Int {
  if chance > 0.5 { return trials - successes(edit rng, trials, 1.0 - chance) }
  mean = F64(trials) * chance
  if mean == 0.0 { return 0 }
  if mean > 200.0 {
    return (mean + rng.normal() * (mean * (1.0 - chance)).sqrt()).round().to_int_clamped(0, trials)
  }

  var found = 0, tried = 0.0
  loop {
    tried += ((1.0 - rng.float()).ln() / (1.0 - chance).ln()).floor() + 1.0
    if tried > F64(trials) { return found }
    found += 1
  }
}

fn Detector.calibrate(self, edit rng: random.Rng, bits: Width, minute: Int) -> Snapshot {
  trials = @trials + (if minute % 4 == 0 { 0 } else { @extra_trials })
  measured = List.filled_by(bits, _ => BitErrors {
    zero_as_one: Rate { misread: successes(edit rng, trials, @zero_as_one), trials },
    one_as_zero: Rate { misread: successes(edit rng, trials, @one_as_zero), trials },
  })

  Snapshot { taken_at: time(minute), bits: measured }
}

fn Detector.measure(self, edit rng: random.Rng, bits: Width, ones: F64) -> Counts {
  var seen = List.filled(1 << bits, 0)
  seen[seen.size - 1] = successes(edit rng, @repetitions, ones)
  seen[0] = @repetitions - seen[seen.size - 1]
  for bit in 0..bits {
    mask = 1 << bit
    for outcome in 0..seen.size {
      if (outcome & mask) != 0 { continue }
      raised = successes(edit rng, seen[outcome], @zero_as_one)
        - successes(edit rng, seen[outcome | mask], @one_as_zero)
      seen[outcome] -= raised
      seen[outcome | mask] += raised
    }
  }

  counts_of(bits, seen)
}

// The chance of all 1s, and the parity of all the bits.
data Findings { ones: estimate.Estimate, parity: estimate.Mean }

// Returns none if every batch was left out.
fn Experiment.run(self, edit rng: random.Rng) -> Findings? {
  var pool = outcome_pool(@bits), scored = score_pool(@bits, "Z".repeat(@bits))
  for place, detector in @detectors {
    var before = detector.calibrate(edit rng, @bits, 0)
    for batch in 0..detector.batches {
      after = detector.calibrate(edit rng, @bits, 2 * batch + 2)
      if bracket.judge(before, after, time(2 * batch + 1), @limit, forever) is :included(around) {
        seen = detector.measure(edit rng, @bits, @ones)
        pool.add(place.zero_pad(4), seen, around)
        scored.add(place.zero_pad(4), seen, around)
      }

      before = after
    }
  }

  Findings { ones: (try pool.finish())[(1 << @bits) - 1], parity: try scored.finish() }
}

// Runs it in that many labs. Each interval has to hold the truth in nine in ten of those that have
// a result, and most have to have one.
fn Experiment.check_coverage(self, edit rng: random.Rng, labs: Int) -> List<Findings> {
  found = List.filled_by(labs, _ => @run(edit rng)).filter_map(lab => lab)
  parity = if @bits % 2 == 0 { 1.0 } else { 1.0 - 2.0 * @ones }
  expect found.size > labs / 2
  expect 10 * found.count(lab => lab.ones.low <= @ones <= lab.ones.high) >= 9 * found.size
  expect 10 * found.count(lab => lab.parity.low <= parity <= lab.parity.high) >= 9 * found.size
  found
}

fn one_batch(one_as_zero: F64, repetitions: Int) -> Detector {
  Detector { zero_as_one: 0.01, one_as_zero, trials: 1_000_000, batches: 1, repetitions }
}

test "intervals hold the truth when 500 poor repetitions of 8 bits join 20,000 good ones" {
  set_time_limit(120s)
  var rng = random.new(1)
  detectors = [one_batch(0.03, 20_000), one_batch(0.5, 500)]
  _ = Experiment { bits: 8, ones: 0.5, limit: 0.02, detectors }.check_coverage(edit rng, labs: 400)
}

// A detector that sees all 1s rightly once in `odds` times posts about that many repetitions, so
// it often sees none.
test "they hold it whichever detectors are pooled" {
  set_time_limit(120s)
  var rng = random.new(each(0..30))
  bits = 1 + rng.below(6)
  var detectors: List<Detector> = [one_batch(0.03, 1_000 * 10.pow(rng.below(4)))]
  for _ in 0..=rng.below(3) {
    odds = min(500.0, 8.0.powi(bits)).pow(0.5 + 0.5 * rng.float())
    repetitions = (odds * 4.0 * rng.float()).to_int_clamped(1, 2_000)
    detectors.push(one_batch(1.0 - odds.pow(-1.0 / F64(bits)), repetitions))
  }

  rng.shuffle(edit detectors)
  ones = [0.1, 0.5, 0.9][rng.below(3)]
  _ = Experiment { bits, ones, limit: 0.02, detectors }.check_coverage(edit rng, labs: 200)
}

test "they hold it over 2,000 batches with small calibrations, and still say something" {
  set_time_limit(5m)
  var rng = random.new(1)
  detector = Detector {
    zero_as_one: 0.02,
    one_as_zero: 0.05,
    trials: 100,
    batches: 2_000,
    repetitions: 1_000,
  }

  found = Experiment {
    bits: 2,
    ones: 0.5,
    limit: each(0.02, 0.01),
    detectors: [detector],
  }.check_coverage(edit rng, labs: 40)

  expect found.count(lab => lab.parity.low > 0.93) > 20
}

// The batches are so large, and the calibrations so many, that little is left of any error that
// averages out. The batches are from one detector, or each from its own.
fn long_experiment(
  edit rng: random.Rng,
  bits: Width,
  limit: bracket.Limit,
  detector: Detector,
) -> Experiment {
  detectors = if rng.chance(0.7) {
    List.filled(1, detector)
  } else {
    List.filled(detector.batches, Detector { ..detector, batches: 1 })
  }

  Experiment { bits, ones: [0.1, 0.5, 0.9][rng.below(3)], limit, detectors }
}

test "they hold it however many calibrations are pooled, whatever their size and the limit" {
  set_time_limit(5m)
  var rng = random.new(each(0..30))
  (zero_as_one, one_as_zero) =
    [(0.0, 0.01), (0.02, 0.05), (0.1, 0.02), (0.05, 0.3), (0.25, 0.25)][rng.below(5)]
  trials = [5, 20, 100, 300][rng.below(4)]
  detector = Detector { zero_as_one, one_as_zero, trials, batches: 800, repetitions: 1_000_000 }
  limits: List<bracket.Limit> = [0, 0.01, 0.02, 0.1, 1]
  choice = rng.below(5)

  // With more bits, a tight limit would let no batch in.
  bits = if choice < 3 { 1 } else { 1 + rng.below(3) }
  _ = long_experiment(edit rng, bits, limits[choice], detector).check_coverage(edit rng, labs: 20)
}

// Up to 3 bits, the cutoff that matters is each bit's. With more, it's that of their product.
test "they hold it for a detector on either side of a cutoff" {
  set_time_limit(5m)
  var rng = random.new(each(0..20))
  bits = 1 + rng.below(5)
  trials = [300, 3_000, 100_000][rng.below(3)]
  cutoff = max(0.1, 0.001.pow(1.0 / F64(bits)))
  contrast = cutoff + (2.0 * rng.float() - 0.3) / (2.0 * F64(trials * bits)).sqrt()
  zero_as_one = (1.0 - contrast) * rng.float()
  detector = Detector {
    zero_as_one,
    one_as_zero: 1.0 - contrast - zero_as_one,
    trials,
    batches: 300,
    repetitions: 1_000_000_000,
  }

  _ = long_experiment(edit rng, bits, limit: 1, detector).check_coverage(edit rng, labs: 20)
}

test "they hold it when calibrations differ in size, however tight the limit" {
  set_time_limit(5m)
  var rng = random.new(each(0..30))
  trials = [30, 100, 1_000][rng.below(3)]
  detector = Detector {
    zero_as_one: 0.0,
    one_as_zero: 2.0 * rng.float() / F64(trials),
    trials,
    extra_trials: [1, 1 + rng.below(trials), 9 * trials][rng.below(3)],
    batches: 1_000,
    repetitions: 1_000_000_000,
  }

  limits: List<bracket.Limit> = [0, 0.0001, 0.001, 0.01, 0.02]
  _ = long_experiment(edit rng, 1, limits[rng.below(5)], detector)
    .check_coverage(edit rng, labs: 20)
}
