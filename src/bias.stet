// How far a calibration's rates may be off in a way that more calibrations don't average out.
//
// A limit favors the likeliest counts of mistakes, which are up to 0.3 of a mistake from the mean
// count. And correcting divides by a bit's contrast, so noise in a rate adds more than it takes
// away, by up to a quarter of a mistake over the contrast. The two mostly pull against each other,
// so a third of a mistake over the contrast covers both.
import ./bracket { Snapshot }
import ./rates { Rate }

// The allowances for one bit's zero_as_one and one_as_zero.
pub data Bias { of_zeros: F64 = 0.0, of_ones: F64 = 0.0 }

pub fn Bias.larger(self, other: Bias) -> Bias {
  Bias { of_zeros: max(@of_zeros, other.of_zeros), of_ones: max(@of_ones, other.of_ones) }
}

// Each bit's allowances for `own`, when it and `other` let a batch in.
pub fn allowances(own: Snapshot, other: Snapshot) -> List<Bias> {
  require own.bits.size == other.bits.size

  List.filled_by(own.bits.size, bit => {
    (errors, others) = (own.bits[bit], other.bits[bit])
    Bias {
      of_zeros: allowance(errors.zero_as_one, others.zero_as_one, errors.contrast()),
      of_ones: allowance(errors.one_as_zero, others.one_as_zero, errors.contrast()),
    }
  })
}

// A limit pulls both rates toward one that the smaller calibration can show, so it goes by that
// one.
fn allowance(own: Rate, other: Rate, contrast: F64) -> F64 {
  1.0 / (3.0 * F64(min(own.trials, other.trials)) * contrast)
}
