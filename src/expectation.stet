// The mean score of an experiment's repetitions, and how uncertain it is.
//
// The arithmetic is done on heights: how many billionths each score is above the lowest. That way a
// large constant term can't round a small one away.
import ./correction { Matrix }
import ./counts { Totals }
import ./estimate { Mean, z }
import ./pool { CorrectedBatch }
import ./scores { Score, Scores }
import ./uncertainty { RateEffect, Sensitivity }

const billion = 1e9

fn heights_of(scores: Scores) -> List<F64> {
  scores.by_outcome.map(score => F64((score - scores.lowest).units))
}

fn float_of(score: Score) -> F64 { F64(score.units) / billion }

pub spec fn is_in_range(mean: Mean, scores: Scores) -> Bool {
  F64(scores.lowest.units) / 1e9 <= mean.low and mean.high <= F64(scores.highest.units) / 1e9
}

pub fn raw_mean(scores: Scores, totals: Totals) -> Mean? {
  claim (result is none) == (totals.repetitions == 0)
  claim if result is some(mean) { is_in_range(mean, scores) }

  if totals.repetitions == 0 { return none }
  var sample = Sample {}
  sample.add(totals.counts.map(count => F64(count)), heights_of(scores))
  sample.mean_score(scores, other_variance: 0.0)
}

// What a pool adds up to give the corrected mean score. The terms are taken as one score all the
// way through, which allows for those that rise and fall together.
pub type ScoreSums {
  scores: Scores,
  heights: List<F64>,
  sample: Sample = Sample {},
  from_rates: RateEffect = RateEffect.zero(),
}

pub fn ScoreSums.new(scores: Scores) -> ScoreSums {
  ScoreSums { scores, heights: heights_of(scores) }
}

pub ScoreSums is pool.Sums {
  Question = Scores
  Answer = Mean

  spec fn question(self) -> Scores { @scores }

  // Scoring the corrected counts is the same as giving each reading a corrected score.
  fn add_batch(edit self, batch: CorrectedBatch) {
    @sample.add(batch.seen, correction.transform(@heights, batch.inverses.map(transposed)))
  }

  fn add_rate_uncertainty(edit self, bit: Sensitivity) {
    var by_zero_as_one = 0.0, by_one_as_zero = 0.0
    for outcome, slope in bit.slopes {
      change = slope * (@heights[outcome] - @heights[outcome ^ bit.mask])
      if (outcome & bit.mask) == 0 { by_zero_as_one += change } else { by_one_as_zero += change }
    }

    @from_rates.add(bit.effect(by_zero_as_one, by_one_as_zero))
  }

  fn answer(self, _repetitions: Int) -> Mean { @sample.mean_score(@scores, @from_rates.squared()) }
}

fn transposed(matrix: Matrix) -> Matrix {
  [[a, b], [c, d]] = matrix.entries
  Matrix { entries: [[a, c], [b, d]] }
}

// What some repetitions each added to the total height.
type Sample {
  repetitions: F64 = 0.0,
  mean: F64 = 0.0,
  scatter: F64 = 0.0,  // the sum of their squared distances from the mean
  // The least and the most that one could have added, whatever it read.
  least: F64 = F64.infinity(),
  most: F64 = -F64.infinity(),
}

// `heights` has what one reading of each outcome adds. Scatters are merged as Chan, Golub and
// LeVeque do, since a plain sum of squares would lose a small one to rounding.
fn Sample.add(edit self, seen: [F64], heights: [F64]) {
  require seen.size == heights.size

  var repetitions = 0.0, total = 0.0
  for outcome, height in heights {
    repetitions += seen[outcome]
    total += seen[outcome] * height
    if height < @least { @least = height }
    if height > @most { @most = height }
  }

  mean = total / repetitions
  for outcome, height in heights { @scatter += seen[outcome] * (height - mean).powi(2) }

  share = repetitions / (@repetitions + repetitions)
  @scatter += @repetitions * share * (mean - @mean).powi(2)
  @mean += share * (mean - @mean)
  @repetitions += repetitions
}

// `other_variance` is what the total has besides the counting noise of these repetitions.
fn Sample.mean_score(self, scores: Scores, other_variance: F64) -> Mean {
  claim is_in_range(result, scores)

  // The counts alone would call a score that was never seen impossible. With this much more
  // variance, the interval allows the farthest one as much of a chance as Wilson's would.
  unseen = (z * max(@most - @mean, @mean - @least)).powi(2)
  noise = (@scatter + unseen + other_variance).sqrt() / @repetitions
  center = F64(scores.lowest.units) + @mean
  Mean.new(center / billion, noise / billion, float_of(scores.lowest), float_of(scores.highest))
}
