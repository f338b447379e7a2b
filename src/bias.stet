// How far a calibration's rates may be off in a way that more calibrations don't average out.
//
// A limit favors the likeliest counts of mistakes, which shifts their mean by up to 0.3 of a
// mistake. And correcting divides by a bit's contrast, so noise in a rate adds more than it takes
// away, by up to a quarter of a mistake over the contrast. The two mostly pull against each other,
// so a third of a mistake over the contrast covers both.
//
// Where a calibration needs luck to let a batch in, those that do so all err the same way. Then its
// noise counts as bias too.
import ./bracket { least_bit_contrast, least_joint_contrast, Limit, Snapshot }
import ./rates { Rate }

// The allowances for one bit's two rates.
pub data Bias { zero_as_one: F64 = 0.0, one_as_zero: F64 = 0.0 }

pub fn Bias.larger(self, other: Bias) -> Bias {
  Bias {
    zero_as_one: max(@zero_as_one, other.zero_as_one),
    one_as_zero: max(@one_as_zero, other.one_as_zero),
  }
}

// Each bit's allowances for `own`, when it and `other` let a batch in.
pub fn allowances(own: Snapshot, other: Snapshot, limit: Limit) -> List<Bias> {
  require own.bits.size == other.bits.size

  near_cutoff = bits_near_cutoff(own)
  List.filled_by(own.bits.size, bit => {
    (errors, others) = (own.bits[bit], other.bits[bit])
    (contrast, is_near) = (errors.contrast(), near_cutoff[bit])
    Bias {
      zero_as_one: allowance(errors.zero_as_one, others.zero_as_one, limit, contrast, is_near),
      one_as_zero: allowance(errors.one_as_zero, others.one_as_zero, limit, contrast, is_near),
    }
  })
}

// For each bit, whether a cutoff that it counts toward would be missed if every rate were one
// standard error higher.
fn bits_near_cutoff(calibration: Snapshot) -> List<Bool> {
  lowered = calibration.bits.map(errors => {
    errors.contrast() - errors.zero_as_one.variance().sqrt() - errors.one_as_zero.variance().sqrt()
  })

  // One bit that's below its own cutoff doesn't put the others in doubt.
  var product = 1.0
  for contrast in lowered { product *= max(contrast, least_bit_contrast) }
  lowered.map(contrast => contrast < least_bit_contrast or product < least_joint_contrast)
}

fn allowance(own: Rate, other: Rate, limit: Limit, contrast: F64, is_near_cutoff: Bool) -> F64 {
  (fewer, more) = (min(own.trials, other.trials), max(own.trials, other.trials))

  // A limit pulls both rates toward one that the smaller calibration can show.
  usual = 1.0 / (3.0 * F64(fewer) * contrast)

  // A limit that's less than one misreading in the larger calibration rules some rates out
  // altogether, unless its size is a multiple of the smaller's. With 100 and 101 trials and a limit
  // of 0, the two agree only if neither saw a mistake.
  is_too_fine = i128(limit.units) * more < 1_000_000 and more % fewer != 0
  if is_near_cutoff or is_too_fine { usual + own.variance().sqrt() } else { usual }
}
