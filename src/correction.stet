// The arithmetic that undoes readout mistakes.
//
// Each bit is taken to be misread independently of the others. A detector's effect on the outcomes
// is then a 2 by 2 matrix for each bit, and those can be undone one at a time.
import ./bracket { Bracket }
import ./counts

// One bit's error rates at one moment.
pub data Confusion { zero_as_one: F64, one_as_zero: F64 }

// This is 1 for a perfect bit, and 0 for a coin toss. Within a Bracket it's at least a tenth.
pub fn Confusion.contrast(self) -> F64 { 1.0 - @zero_as_one - @one_as_zero }

// How far the batch is from the earlier calibration, at 0, to the later one, at 1.
pub fn progress(around: Bracket) -> F64 {
  start = around.before.taken_at
  (around.batch_time - start).float_seconds() / (around.after.taken_at - start).float_seconds()
}

// Each bit's rates at the time of the batch, on a straight line between its two calibrations.
pub fn interpolate(around: Bracket) -> List<Confusion> {
  weight = progress(around)
  List.filled_by(around.before.bits.size, bit => {
    (before, after) = (around.before.bits[bit], around.after.bits[bit])
    Confusion {
      zero_as_one: blend(before.zero_as_one.float(), after.zero_as_one.float(), weight),
      one_as_zero: blend(before.one_as_zero.float(), after.one_as_zero.float(), weight),
    }
  })
}

fn blend(from: F64, to: F64, weight: F64) -> F64 { from + (to - from) * weight }

// `entries[true value][value read]` is what one reading adds to the count of a true value.
pub data Matrix { entries: [[F64; 2]; 2] }

pub fn Confusion.inverse(self) -> Matrix {
  contrast = @contrast()
  Matrix {
    entries: [
      [(1.0 - @one_as_zero) / contrast, -@one_as_zero / contrast],
      [-@zero_as_one / contrast, (1.0 - @zero_as_one) / contrast],
    ],
  }
}

// Applies each bit's matrix to a list that has a value for every outcome.
pub fn transform(take values: List<F64>, matrices: [Matrix]) -> List<F64> {
  require 1 <= matrices.size <= 12, values.size == 1 << matrices.size

  for bit, matrix in matrices {
    [[a, b], [c, d]] = matrix.entries
    mask = counts.mask_of(bit, matrices.size)
    for start in 0..values.size by 2 * mask {
      for at in start..start + mask {
        (zero, one) = (values[at], values[at + mask])
        values[at] = a * zero + b * one
        values[at + mask] = c * zero + d * one
      }
    }
  }

  values
}

// Counting noise can leave a corrected share below 0. This returns the nearest list, by least
// squares, that has no negative entry and adds up to 1: every share is lowered by the same amount,
// and stops at 0 (Smolin, Gambetta and Smith, 2012).
pub fn nearest_distribution(shares: [F64]) -> List<F64> {
  require shares.size > 0, shares.all(share => share.is_finite())

  claim result.size == shares.size
  claim every probability in result { probability >= 0.0 }

  // Working down from the largest share keeps the sum precise even if the shares are huge.
  largest = shares.max_by(share => share) else panic("there's a share")
  gaps = shares.map(share => largest - share)
  var top = 1.0, total = 1.0  // `top` is what the largest share becomes.
  for kept, gap in gaps.sorted_by(each => each) {
    if gap >= top { break }
    total += gap
    top = total / F64(kept + 1)
  }

  gaps.map(gap => if gap < top { top - gap } else { 0.0 })
}
