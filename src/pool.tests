// How often the intervals hold the truth is tested in src/coverage.tests.
import random
import ./estimate
import ./model
import ./rates { Rate }
import ./samples {
  bracket_of, countless_trials, counts_of, drawn_calibration, flawless, outcome_pool, score_pool,
  snapshot_of, time, uniform,
}

fn finished<T: Sums>(take pool: Pool<T>) -> T.Answer { pool.finish() else panic("it has a batch") }

test "an outcome that was never seen isn't ruled out" {
  var pool = outcome_pool(1)
  pool.add("d", counts_of(1, [100, 0]), bracket_of(flawless(0, 1), flawless(2, 1), 1))
  never_seen = finished(pool)[1]
  expect never_seen.value == 0.0 and never_seen.high >= estimate.frequency(0, 100).high
}

// The poor detector reads nine in ten 1s as 0, so ten 1s would all be read as 0 a third of the
// time.
test "a mean score allows for what a poor detector didn't see, among many good repetitions" {
  perfect = [flawless(0, 1), flawless(2, 1)]
  var poor = copy perfect
  for edit one in poor {
    one.bits[0].one_as_zero = Rate { misread: countless_trials / 10 * 9, trials: countless_trials }
  }

  var pool = score_pool(1, "Z")
  pool.add("good", counts_of(1, [990]), bracket_of(perfect[0], perfect[1], 1))
  pool.add("poor", counts_of(1, [10]), bracket_of(poor[0], poor[1], 1))
  expect finished(pool).low <= 0.98
}

test "the worst detector that's allowed still gives a distribution" {
  var pool = outcome_pool(12)
  around = bracket_of(uniform(0, 12, 7, 32), uniform(2, 12, 7, 32), 1)
  pool.add("d", counts_of(12, [999_999_999, 1]), around)
  found = finished(pool)
  expect (found.sum(outcome => outcome.value) - 1.0).abs() < 1e-9
  expect found.all(outcome => outcome.low == 0.0)

  // Nothing is known of any outcome that's within three mistakes of the usual reading.
  expect every at, outcome in found { u16(at).count_ones() > 3 or outcome.high == 1.0 }
}

test "whichever detector it's from, one repetition that's let in can't spoil a million good ones" {
  set_time_limit(120s)
  bits = each(1..=12)
  var rng = random.new(bits), let_in = 0
  perfect = bracket_of(flawless(0, bits), flawless(4, bits), 1)
  for _ in 0..200 {
    before = snapshot_of(drawn_calibration(edit rng, bits, 0))
    after = snapshot_of(drawn_calibration(edit rng, bits, 4))
    :included(around) = bracket.judge(before, after, time(rng.below(4)), 1, forever) else continue
    let_in += 1

    var pool = outcome_pool(bits)
    pool.add("drawn", counts_of(bits, List.filled(rng.below(1 << bits), 0) + [1]), around)
    pool.add("good", counts_of(bits, [500_000, 500_000]), perfect)
    half = finished(pool)[0]
    expect 0.495 < half.low and half.high < 0.505
  }

  expect let_in >= 10
}

// Two detectors, which are calibrated at minutes 0, 10, 20 and 30, and up to 8 of their batches.
fn drawn_lab(edit rng: random.Rng, bits: Int) -> (List<model.Calibration>, List<model.Batch>) {
  calibrations = List.filled_by(8, at => model.Calibration {
    detector: "{at / 4}",
    taken_at: time(at % 4 * 10),
    rates: List.filled_by(2 * bits, _ => model.Fraction {
      misread: rng.below(30),
      trials: 200 + rng.below(500),
    }),
  })

  batches = List.filled_by(1 + rng.below(8), _ => model.Batch {
    detector: "{rng.below(2)}",
    taken_at: time(rng.below(30)),
    counts: Map.of(model.outcomes(bits), outcome => (copy outcome, 1 + rng.below(400))),
  })

  (calibrations, batches.sorted_by(batch => (batch.detector, batch.taken_at)))
}

// A detector of `bits` bits, of which those in `places` are the model's. The others are always 0,
// and never misread.
data Layout { bits: Width, places: List<Int> }

fn Layout.whole(bits: Width) -> Layout { Layout { bits, places: List.filled_by(bits, bit => bit) } }

fn Layout.outcome(self, text: Str) -> Int {
  var outcome = 0
  for bit, place in @places {
    if text[bit] == '1' { outcome += 1 << (@bits - 1 - place) }
  }

  outcome
}

fn Layout.snapshot(self, calibration: model.Calibration) -> Snapshot {
  var bits = flawless(0, @bits).bits
  for bit, errors in snapshot_of(calibration).bits { bits[@places[bit]] = errors }
  Snapshot { taken_at: calibration.taken_at, bits }
}

// The other bits are always 0, and the term leaves them out.
fn Layout.term(self, term: model.Term) -> model.Term {
  var letters = List.filled(@bits, "I")
  for bit, place in @places { letters[place] = term.pattern[bit..bit + 1] }
  model.Term { pattern: letters.join(""), weight: term.weight }
}

fn compare_with_model(edit rng: random.Rng, layout: Layout) {
  (calibrations, batches) = drawn_lab(edit rng, layout.places.size)
  terms = model.drawn_terms(edit rng, layout.places.size)
  var pool = outcome_pool(layout.bits)
  var scored = score_pool(layout.bits, model.text_of(terms.map(term => layout.term(term))))
  for batch in batches {
    (some(before), some(after)) = model.neighbors(calibrations, batch) else panic("it has both")
    :included(around) = bracket.judge(
      layout.snapshot(before),
      layout.snapshot(after),
      batch.taken_at,
      1,
      forever,
    ) else panic("they're readable")
    var seen = List.filled(1 << layout.bits, 0)
    for text, count in batch.counts { seen[layout.outcome(text)] = count }
    pool.add(batch.detector, counts_of(layout.bits, seen), around)
    scored.add(batch.detector, counts_of(layout.bits, seen), around)
  }

  mean = finished(scored)
  expect model.corrected_mean(layout.places.size, terms, calibrations, batches, limit: 1.0)
    .matches(mean.value, mean.standard_error, mean.low, mean.high)

  estimates = finished(pool)
  expected = model.corrected(layout.places.size, calibrations, batches, limit: 1.0)
  for at, text in model.outcomes(layout.places.size) {
    found = estimates[layout.outcome(text)]
    expect expected[at].matches(found.value, found.standard_error, found.low, found.high)
  }
}

test "pooling matches the slow model" {
  set_time_limit(120s)
  var rng = random.new(each(0..20))
  bits = each(1..=5)
  compare_with_model(edit rng, Layout.whole(bits))
}

// The model's matrices would be too large if every bit made mistakes.
test "pooling 6 to 12 bits matches the slow model, when three at a time make mistakes" {
  set_time_limit(120s)
  var rng = random.new(each(0..4))
  bits = each(6..=12)
  var places = List.filled_by(bits, bit => Int(bit))
  rng.shuffle(edit places)
  for noisy in places.chunks(3) { compare_with_model(edit rng, Layout { bits, places: noisy }) }
}
