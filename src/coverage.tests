// How often 95% intervals hold the truth, in the simulated lab of src/simulation.tests.
import random
import ./bracket { Limit }
import ./counts { Width }
import ./model
import ./simulation { Answer, Question, Setup, SteadyDetector, Survey }

fn parity_terms(bits: Width) -> List<model.Term> {
  [model.Term { pattern: "Z".repeat(bits), weight: 1.0 }]
}

// The sum of the bits' signs, which rise and fall together.
fn sign_terms(bits: Width) -> List<model.Term> {
  List.filled_by(bits, bit => model.Term {
    pattern: "I".repeat(bit) + "Z" + "I".repeat(bits - 1 - bit),
    weight: 1.0,
  })
}

// An ordinary lab has one good detector, and two calibrations around all of its batches.

// Mostly all zeros or all ones, with one rare outcome. The others never happen.
fn true_chances(bits: Width) -> List<F64> {
  var chances = List.filled(1 << bits, 0.0)
  chances[0] += 0.55
  chances[(1 << bits) - 2] += 0.01
  chances[(1 << bits) - 1] += 0.44
  chances
}

const true_rates: List<(F64, F64)> = [
  (0.02, 0.08),
  (0.005, 0.12),
  (0.04, 0.03),
  (0.0, 0.06),
  (0.01, 0.01),
  (0.03, 0.05),
  (0.015, 0.02),
  (0.05, 0.1),
  (0.002, 0.04),
  (0.02, 0.02),
  (0.06, 0.01),
  (0.01, 0.07),
]

data Sizes { batches: Int, repetitions: Int, trials: Int, labs: Int = 400 }

const usual_sizes: List<Sizes> = [
  Sizes { batches: 20, repetitions: 200, trials: 150 },   // The noise is mostly the calibrations'.
  Sizes { batches: 2, repetitions: 300, trials: 3_000 },  // It's mostly the batches'.
  Sizes { batches: 200, repetitions: 1, trials: 1_000 },
  // With so few repetitions, intervals are nearly too wide. It takes more labs to tell which.
  Sizes { batches: 1, repetitions: 20, trials: 500, labs: 4_000 },
]

fn check_ordinary_lab(bits: Width, sizes: Sizes, questions: [Question]) -> List<Survey> {
  Sizes { batches, repetitions, trials, labs } = sizes
  detector = SteadyDetector {
    rates: true_rates[..bits],
    trials,
    batches,
    batches_in_a_row: batches,
    repetitions,
  }

  setup = Setup { bits, chances: true_chances(bits), limit: 1, detectors: [detector] }
  var rng = random.new(1)
  surveys = setup.check_coverage(edit rng, questions, labs, bar: :about_95_percent)
  expect surveys.all(survey => survey.answers.size == labs)
  surveys
}

// Intervals shouldn't hold the truth just by being wide. With an exact standard error, 38% of the
// values would be within half of it.
fn expect_not_too_wide(survey: Survey) {
  close = survey.answers.count(
    answer => (answer.value - survey.truth).abs() < answer.standard_error / 2.0
  )
  expect 100 * close < 60 * survey.answers.size
}

fn check_outcomes(bits: Width, sizes: Sizes) {
  questions = List.filled_by(1 << bits, outcome => Question.chance_of(outcome))
  expect_not_too_wide(check_ordinary_lab(bits, sizes, questions)[0])
}

fn check_mean(bits: Width, sizes: Sizes, terms: [model.Term]) {
  surveys = check_ordinary_lab(bits, sizes, [:mean_of(terms)])

  // A value is kept in range, so it's often close to a truth that's near an end.
  if surveys[0].truth.abs() < 0.5 * F64(terms.size) { expect_not_too_wide(surveys[0]) }
}

test "an outcome's interval holds the truth about 95% of the time, at 1 to 5 bits" {
  set_time_limit(120s)
  check_outcomes(each(1, 2, 3, 5), each(usual_sizes))
}

test "an outcome's interval holds the truth about 95% of the time, at 12 bits" {
  set_time_limit(5m)
  check_outcomes(12, Sizes { batches: 2, repetitions: 1_000, trials: 1_000 })
}

test "a mean score's interval holds the truth about 95% of the time, at 1 to 5 bits" {
  set_time_limit(120s)
  bits = each(1, 2, 3, 5)
  check_mean(bits, each(usual_sizes), each(parity_terms(bits), sign_terms(bits)))
}

test "a mean score's interval holds the truth about 95% of the time, at 12 bits" {
  set_time_limit(5m)
  sizes = Sizes { batches: 2, repetitions: 300, trials: 1_000 }
  check_mean(12, sizes, each(parity_terms(12), sign_terms(12)))
}

// A hard lab pools unlike detectors, or very many calibrations.

// Every bit is 1 with the chance `ones`, and otherwise none is.
fn all_or_none(ones: F64, limit: Limit, detectors: [SteadyDetector]) -> Setup {
  bits = detectors[0].rates.size
  var chances = List.filled(1 << bits, 0.0)
  chances[0] = 1.0 - ones
  chances[(1 << bits) - 1] = ones
  Setup { bits, chances, limit, detectors }
}

// Checks the chance of all 1s and the parity of all the bits, and returns the labs' parities.
fn check_hard_lab(edit rng: random.Rng, setup: Setup, labs: Int) -> List<Answer> {
  questions: List<Question> = [
    :chance_of((1 << setup.bits) - 1),
    :mean_of(parity_terms(setup.bits)),
  ]
  setup.check_coverage(edit rng, questions, labs, bar: :nine_in_ten)[1].answers
}

fn one_batch(bits: Width, one_as_zero: F64, repetitions: Int) -> SteadyDetector {
  SteadyDetector {
    rates: List.filled(bits, (0.01, one_as_zero)),
    trials: 1_000_000,
    batches: 1,
    repetitions,
  }
}

test "intervals hold the truth when 500 poor repetitions of 8 bits join 20,000 good ones" {
  set_time_limit(120s)
  var rng = random.new(1)
  detectors = [one_batch(8, 0.03, 20_000), one_batch(8, 0.5, 500)]
  _ = check_hard_lab(edit rng, all_or_none(ones: 0.5, limit: 0.02, detectors), labs: 400)
}

// A detector that sees all 1s rightly once in `odds` times posts about that many repetitions, so
// it often sees none.
test "intervals hold the truth whichever detectors are pooled" {
  set_time_limit(120s)
  var rng = random.new(each(0..30))
  bits = 1 + rng.below(6)
  var detectors: List<SteadyDetector> = [one_batch(bits, 0.03, 1_000 * 10.pow(rng.below(4)))]
  for _ in 0..=rng.below(3) {
    odds = min(500.0, 8.0.powi(bits)).pow(0.5 + 0.5 * rng.float())
    repetitions = (odds * 4.0 * rng.float()).to_int_clamped(1, 2_000)
    detectors.push(one_batch(bits, 1.0 - odds.pow(-1.0 / F64(bits)), repetitions))
  }

  rng.shuffle(edit detectors)
  ones = [0.1, 0.5, 0.9][rng.below(3)]
  _ = check_hard_lab(edit rng, all_or_none(ones, limit: 0.02, detectors), labs: 200)
}

test "intervals hold the truth over 2,000 batches with small calibrations, and still say something" {
  set_time_limit(5m)
  var rng = random.new(1)
  detector = SteadyDetector {
    rates: List.filled(2, (0.02, 0.05)),
    trials: 100,
    batches: 2_000,
    repetitions: 1_000,
  }

  setup = all_or_none(ones: 0.5, limit: each(0.02, 0.01), [detector])
  parities = check_hard_lab(edit rng, setup, labs: 40)
  expect parities.count(parity => parity.low > 0.93) > 20
}

// The batches are so large, and the calibrations so many, that little is left of any error that
// averages out. The batches are from one detector, or each from its own.
fn long_experiment(edit rng: random.Rng, limit: Limit, detector: SteadyDetector) -> Setup {
  detectors = if rng.chance(0.7) {
    List.filled(1, detector)
  } else {
    List.filled(detector.batches, SteadyDetector { ..detector, batches: 1 })
  }

  all_or_none(ones: [0.1, 0.5, 0.9][rng.below(3)], limit, detectors)
}

test "intervals hold the truth however many calibrations are pooled, whatever their size and the limit" {
  set_time_limit(5m)
  var rng = random.new(each(0..30))
  rates = [(0.0, 0.01), (0.02, 0.05), (0.1, 0.02), (0.05, 0.3), (0.25, 0.25)][rng.below(5)]
  trials = [5, 20, 100, 300][rng.below(4)]
  limits: List<Limit> = [0, 0.01, 0.02, 0.1, 1]
  choice = rng.below(5)

  // With more bits, a tight limit would let no batch in.
  bits = if choice < 3 { 1 } else { 1 + rng.below(3) }
  detector = SteadyDetector {
    rates: List.filled(bits, rates),
    trials,
    batches: 800,
    repetitions: 1_000_000,
  }

  setup = long_experiment(edit rng, limits[choice], detector)
  _ = check_hard_lab(edit rng, setup, labs: 20)
}

// Up to 3 bits, the cutoff that matters is each bit's. With more, it's that of their product.
test "intervals hold the truth for a detector on either side of a cutoff" {
  set_time_limit(5m)
  var rng = random.new(each(0..20))
  bits = 1 + rng.below(5)
  trials = [300, 3_000, 100_000][rng.below(3)]
  cutoff = max(0.1, 0.001.pow(1.0 / F64(bits)))
  contrast = cutoff + (2.0 * rng.float() - 0.3) / (2.0 * F64(trials * bits)).sqrt()
  zero_as_one = (1.0 - contrast) * rng.float()
  detector = SteadyDetector {
    rates: List.filled(bits, (zero_as_one, 1.0 - contrast - zero_as_one)),
    trials,
    batches: 300,
    repetitions: 1_000_000_000,
  }

  setup = long_experiment(edit rng, limit: 1, detector)
  _ = check_hard_lab(edit rng, setup, labs: 20)
}

test "intervals hold the truth when calibrations differ in size, however tight the limit" {
  set_time_limit(5m)
  var rng = random.new(each(0..30))
  trials = [30, 100, 1_000][rng.below(3)]
  detector = SteadyDetector {
    rates: [(0.0, 2.0 * rng.float() / F64(trials))],
    trials,
    extra_trials: [1, 1 + rng.below(trials), 9 * trials][rng.below(3)],
    batches: 1_000,
    repetitions: 1_000_000_000,
  }

  limits: List<Limit> = [0, 0.0001, 0.001, 0.01, 0.02]
  limit = limits[rng.below(5)]
  setup = long_experiment(edit rng, limit, detector)
  _ = check_hard_lab(edit rng, setup, labs: 20)
}
