// A simulated lab, in which the truth is known, and a check that its intervals hold that truth.
import random
import ./bracket { Bracket, Limit, Snapshot }
import ./counts { Counts, Width }
import ./model
import ./pool { Pool, Sums }
import ./rates { BitErrors, Rate }
import ./samples { counts_of, outcome_pool, score_pool, time }

// A detector whose true rates never change, and what it posts.
pub data SteadyDetector {
  rates: List<(F64, F64)>,  // each bit's zero_as_one and one_as_zero
  trials: Int,              // the repetitions in each run of a calibration
  extra_trials: Int = 0,    // Every other calibration has this many more.
  batches: Int,
  batches_in_a_row: Int = 1,  // how many come between each two calibrations
  repetitions: Int,           // in each batch
}

// An experiment to simulate. `chances` has the true chance of each outcome.
pub data Setup { bits: Width, chances: List<F64>, limit: Limit, detectors: List<SteadyDetector> }

// This skips from one success to the next, unless there are so many that a bell curve will do.
fn successes(edit rng: random.Rng, trials: Int, chance: F64) -> Int {
  if chance > 0.5 { return trials - successes(edit rng, trials, 1.0 - chance) }
  mean = F64(trials) * chance
  if mean == 0.0 { return 0 }
  if mean > 500.0 {
    return (mean + rng.normal() * (mean * (1.0 - chance)).sqrt()).round().to_int_clamped(0, trials)
  }

  var found = 0, tried = 0.0
  loop {
    tried += ((1.0 - rng.float()).ln() / (1.0 - chance).ln()).floor() + 1.0
    if tried > F64(trials) { return found }
    found += 1
  }
}

// `number` counts the detector's calibrations from 0. They leave a minute for each batch.
fn SteadyDetector.calibrate(self, edit rng: random.Rng, number: Int) -> Snapshot {
  trials = @trials + number % 2 * @extra_trials
  bits = @rates.map(((zero_as_one, one_as_zero)) => BitErrors {
    zero_as_one: Rate { misread: successes(edit rng, trials, zero_as_one), trials },
    one_as_zero: Rate { misread: successes(edit rng, trials, one_as_zero), trials },
  })

  Snapshot { taken_at: time(number * (@batches_in_a_row + 1)), bits }
}

// How often each outcome truly happens in that many repetitions.
fn true_counts(edit rng: random.Rng, chances: [F64], repetitions: Int) -> List<Int> {
  var happened = List.filled(chances.size, 0), left = repetitions, chance_left = 1.0
  for outcome in reverse 1..chances.size {
    happened[outcome] = successes(edit rng, left, chances[outcome] / chance_left)
    left -= happened[outcome]
    chance_left -= chances[outcome]
  }

  happened[0] = left
  happened
}

fn SteadyDetector.measure(self, edit rng: random.Rng, chances: [F64]) -> Counts {
  var seen = true_counts(edit rng, chances, @repetitions)
  for bit, (zero_as_one, one_as_zero) in @rates {
    mask = 1 << (@rates.size - 1 - bit)
    for outcome in 0..seen.size {
      if (outcome & mask) != 0 { continue }
      raised = successes(edit rng, seen[outcome], zero_as_one)
        - successes(edit rng, seen[outcome | mask], one_as_zero)
      seen[outcome] -= raised
      seen[outcome | mask] += raised
    }
  }

  counts_of(@rates.size, seen)
}

data IncludedBatch { detector: Text, seen: Counts, around: Bracket }

// Runs the experiment in one lab.
fn Setup.run(self, edit rng: random.Rng) -> List<IncludedBatch> {
  var included = List<IncludedBatch>()
  for place, detector in @detectors {
    var before = detector.calibrate(edit rng, 0)
    for number in 1..=detector.batches / detector.batches_in_a_row {
      after = detector.calibrate(edit rng, number)
      for minute in 1..=detector.batches_in_a_row {
        verdict = bracket.judge(before, after, before.taken_at + 1m * minute, @limit, forever)
        :included(around) = verdict else continue
        seen = detector.measure(edit rng, @chances)
        included.push(IncludedBatch { detector: place.zero_pad(4), seen, around })
      }

      before = after
    }
  }

  included
}

fn pooled<T: Sums>(take pool: Pool<T>, batches: [IncludedBatch]) -> T.Answer {
  for batch in batches { pool.add(batch.detector, batch.seen, batch.around) }
  pool.finish() else panic("it has a batch")
}

// A researcher asks for an outcome's probability, or for a mean score.
pub type Question = chance_of(Int) | mean_of(List<model.Term>)

pub data Answer { value: F64, standard_error: F64, low: F64, high: F64 }

fn Setup.answers(self, questions: [Question], batches: [IncludedBatch]) -> List<Answer> {
  needs_outcomes = questions.any(question => question is :chance_of(_))
  outcomes = if needs_outcomes { pooled(outcome_pool(@bits), batches) } else { [] }
  questions.map(question => match question {
    :chance_of(outcome) => {
      found = outcomes[outcome]
      Answer {
        value: found.value,
        standard_error: found.standard_error,
        low: found.low,
        high: found.high,
      }
    }
    :mean_of(terms) => {
      found = pooled(score_pool(@bits, model.text_of(terms)), batches)
      Answer {
        value: found.value,
        standard_error: found.standard_error,
        low: found.low,
        high: found.high,
      }
    }
  })
}

fn Setup.truth(self, question: Question) -> F64 {
  match question {
    :chance_of(outcome) => @chances[outcome]
    :mean_of(terms) => {
      var mean = 0.0
      for outcome, chance in @chances {
        mean += chance * model.score(terms, outcome.to_radix(2, @bits))
      }

      mean
    }
  }
}

// One question's true answer, and the answer of each lab that included a batch.
pub data Survey { truth: F64, answers: List<Answer> = [] }

// The least share of intervals that have to hold the truth. Of 400 intervals that are exactly
// right, 380 should, give or take 4.4.
pub table Bar      | held: Int | out_of: Int {
  about_95_percent | 367       | 400
  nine_in_ten      | 9         | 10
}

// Asks the questions in that many labs. Most labs have to have an answer, and each question's
// intervals have to meet the bar.
pub fn Setup.check_coverage(
  self,
  edit rng: random.Rng,
  questions: [Question],
  labs: Int,
  bar: Bar,
) -> List<Survey> {
  var surveys = questions.map(question => Survey { truth: @truth(question) })
  for _ in 0..labs {
    batches = @run(edit rng)
    if batches.is_empty() { continue }
    for at, answer in @answers(questions, batches) { surveys[at].answers.push(answer) }
  }

  for survey in surveys {
    held = survey.answers.count(answer => answer.low <= survey.truth <= answer.high)
    expect survey.answers.size > labs / 2
    expect held * bar.out_of >= bar.held * survey.answers.size
  }

  surveys
}
