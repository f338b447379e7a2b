// How the uncertainty of the calibrations' rates carries over to a pooled total.

// How far one measured rate may be from the truth. `variance` is that of its counting noise, and
// `bias` is its allowance from src/bias.stet.
pub data RateUncertainty { variance: F64, bias: F64 }

// How the pooled counts depend on one bit's two rates in one calibration.
//
// Take two outcomes that differ only in that bit, which `mask` picks out. Raising its zero_as_one
// by a small amount moves that amount times `slopes[the outcome with the 0]` from one of them to
// the other. The same goes for one_as_zero and the outcome with the 1.
pub data Sensitivity {
  mask: Int,
  slopes: [F64],
  zero_as_one: RateUncertainty,
  one_as_zero: RateUncertainty,
}

// How far the rates may have moved one total. Different rates have independent noise, so their
// variances are added. Their biases may all pull one way, so those are added before they're
// squared.
pub type RateEffect { variance: F64 = 0.0, bias: F64 = 0.0 }

pub fn RateEffect.zero() -> RateEffect { RateEffect {} }

// The effect on a total that has these slopes for the bit's two rates.
pub fn Sensitivity.effect(self, by_zero_as_one: F64, by_one_as_zero: F64) -> RateEffect {
  RateEffect {
    variance: @zero_as_one.variance * by_zero_as_one.powi(2)
      + @one_as_zero.variance * by_one_as_zero.powi(2),
    bias: @zero_as_one.bias * by_zero_as_one.abs() + @one_as_zero.bias * by_one_as_zero.abs(),
  }
}

pub fn RateEffect.add(edit self, other: RateEffect) {
  @variance += other.variance
  @bias += other.bias
}

// What it adds to the square of the total's noise.
pub fn RateEffect.squared(self) -> F64 { @variance + @bias.powi(2) }
