// Calibrations, batches and pools for the tests that don't need a server.
import random
import ./bracket { Bracket, Snapshot }
import ./counts { Counts, Width }
import ./expectation { ScoreSums }
import ./model
import ./pool { Pool }
import ./probabilities { OutcomeSums }
import ./rates { BitErrors, Rate }
import ./scores { Scores }
import ./selection { Selection }

pub fn time(minute: Int) -> Moment { Moment.epoch() + 1m * minute }

pub fn counts_of(bits: Width, seen: [Int]) -> Counts {
  var sent = Map<Text, counts.Count>()
  for outcome, count in seen { sent[counts.outcome_text(outcome, bits)] = count }
  Counts.parse(bits, seen.sum(), sent)
}

pub fn uniform(minute: Int, bits: Width, misread: Int, trials: Int) -> Snapshot {
  rate = Rate { misread, trials }
  Snapshot {
    taken_at: time(minute),
    bits: List.filled(bits, BitErrors { zero_as_one: rate, one_as_zero: rate }),
  }
}

// Even a rate of 0 has noise and bias. Out of this many trials they're too small to matter, so a
// test sees only the uncertainty that it's about.
pub const countless_trials = 1_000_000_000_000

pub fn flawless(minute: Int, bits: Width) -> Snapshot { uniform(minute, bits, 0, countless_trials) }

// A detector of any quality from perfect to useless, whose rates may be lopsided.
pub fn drawn_calibration(edit rng: random.Rng, bits: Width, minute: Int) -> model.Calibration {
  total = rng.below(900)
  of_zeros = rng.below(total + 1)
  least = [of_zeros, total - of_zeros]
  model.Calibration {
    detector: "drawn",
    taken_at: time(minute),
    rates: List.filled_by(2 * bits, at => model.Fraction {
      misread: least[at % 2] + rng.below(100),
      trials: 1_000,
    }),
  }
}

pub fn snapshot_of(calibration: model.Calibration) -> Snapshot {
  measured = calibration.rates.map(rate => Rate { misread: rate.misread, trials: rate.trials })
  Snapshot {
    taken_at: calibration.taken_at,
    bits: measured.chunks(2).map(pair => BitErrors { zero_as_one: pair[0], one_as_zero: pair[1] }),
  }
}

pub fn bracket_of(before: Snapshot, after: Snapshot, minute: Int) -> Bracket {
  :included(around) =
    bracket.judge(before, after, time(minute), 1, forever) else panic("they're readable")
  around
}

pub fn outcome_pool(bits: Width) -> Pool<OutcomeSums> {
  Pool.new(Selection.whole(bits), OutcomeSums.new(bits))
}

pub fn score_pool(bits: Width, terms: Str) -> Pool<ScoreSums> {
  scores = Scores.parse(terms, bits) else panic("the terms are valid")
  Pool.new(Selection.whole(bits), ScoreSums.new(scores))
}
