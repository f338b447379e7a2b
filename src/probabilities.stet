// What a pool adds up to give each outcome's corrected probability.
import ./correction { Matrix }
import ./counts { Width }
import ./estimate { Estimate, z }
import ./pool { add_scaled, CorrectedBatch, zeros }
import ./uncertainty { RateEffect, Sensitivity }

// The lists have an entry for each outcome.
pub type OutcomeSums {
  corrected: List<F64>,  // the sum of what each repetition adds to the outcome
  squares: List<F64>,    // the sum of the squares of the same
  gain: F64 = 0.0,       // the most that one repetition of any batch could add to any outcome
  from_rates: List<RateEffect>,
}

pub fn OutcomeSums.new(bits: Width) -> OutcomeSums {
  OutcomeSums {
    corrected: zeros(bits),
    squares: zeros(bits),
    from_rates: List.filled(counts.outcome_count(bits), RateEffect.zero()),
  }
}

pub OutcomeSums is pool.Sums {
  Question = Int  // how many outcomes there are
  Answer = List<Estimate>

  spec fn question(self) -> Int { @corrected.size }

  fn add_batch(edit self, batch: CorrectedBatch) {
    add_scaled(edit @corrected, batch.corrected, 1.0)
    add_scaled(edit @squares, correction.transform(batch.seen, batch.inverses.map(squared)), 1.0)
    @gain = max(@gain, largest_entry(batch.inverses))
  }

  fn add_rate_uncertainty(edit self, bit: Sensitivity) {
    Sensitivity { mask, slopes, .. } = bit

    // Two outcomes that differ only in this bit are moved by the same amount.
    for start in 0..slopes.size by 2 * mask {
      for at in start..start + mask {
        effect = bit.effect(slopes[at], slopes[at + mask])
        @from_rates[at].add(effect)
        @from_rates[at + mask].add(effect)
      }
    }
  }

  fn answer(self, repetitions: Int) -> List<Estimate> {
    n = F64(repetitions)
    shares = @corrected.map(count => count / n)
    probabilities = correction.nearest_distribution(shares)

    // The counts alone would call an outcome that was never seen impossible. With this much more
    // variance, its interval reaches as far as Wilson's does, even if it's the poorest detector
    // that happened not to see it.
    unseen = (z * @gain).powi(2)

    List.filled_by(shares.size, outcome => {
      // Only rounding can take this below 0.
      counting = max(@squares[outcome] - n * shares[outcome].powi(2), 0.0)
      noise = (counting + unseen + @from_rates[outcome].squared()).sqrt() / n
      Estimate.new(probabilities[outcome], shares[outcome].clamp(0.0, 1.0), noise)
    })
  }
}

fn squared(matrix: Matrix) -> Matrix {
  [[a, b], [c, d]] = matrix.entries
  Matrix { entries: [[a * a, b * b], [c * c, d * d]] }
}

// The largest entry of the matrix for all the bits together.
fn largest_entry(inverses: [Matrix]) -> F64 {
  var product = 1.0
  for inverse in inverses { product *= max(inverse.entries[0][0], inverse.entries[1][1]) }
  product
}
