// Results with their uncertainty. Every probability that the service shows is an Estimate.
import json { Json }

// 95% of a normal distribution is within this many standard errors of its mean.
pub const z = 1.959963984540054

// `low` and `high` are the ends of a 95% interval.
pub type Estimate {
  pub readonly value: F64,
  pub readonly standard_error: F64,
  pub readonly low: F64,
  pub readonly high: F64,
}
  claim 0.0 <= @low <= @value <= @high <= 1.0
  // Someone who reads just the value and its standard error rules out nothing in the interval.
  claim (@value - @low) / z <= @standard_error and (@high - @value) / z <= @standard_error

pub Estimate is Json

// `noise` is the standard deviation of `center`, and the interval is `z` times that on each side.
// It's stretched to include `value`, and cut off where probabilities end. The standard error is
// that of `value`, so it's more than the noise if the value is off center.
pub fn Estimate.new(value: F64, center: F64, noise: F64) -> Estimate {
  require 0.0 <= value <= 1.0, center.is_finite(), noise.is_finite()

  claim result.value == value and result.standard_error >= noise

  low = (center - z * noise).clamp(0.0, value)
  high = (center + z * noise).clamp(value, 1.0)
  reach = max((value - low) / z, (high - value) / z)
  Estimate { value, standard_error: max(noise, reach), low, high }
}

// How often something happened, with Wilson's score interval, which doesn't shrink to nothing when
// it happened never or always.
pub fn frequency(count: Int, trials: Int) -> Estimate {
  require 0 <= count <= trials, trials > 0

  claim result.value == F64(count) / F64(trials)

  n = F64(trials)
  share = F64(count) / n
  padded = n + z * z
  center = (F64(count) + z * z / 2.0) / padded
  Estimate.new(share, center, (n * share * (1.0 - share) + z * z / 4.0).sqrt() / padded)
}

// A mean score. It's like an Estimate, but has the range of the scores and not that of a
// probability.
pub type Mean {
  pub readonly value: F64,
  pub readonly standard_error: F64,
  pub readonly low: F64,
  pub readonly high: F64,
}
  claim @low <= @value <= @high
  claim (@value - @low) / z <= @standard_error and (@high - @value) / z <= @standard_error

pub Mean is Json

// A center that's beyond the range becomes its nearest end, and the interval is built around that.
pub fn Mean.new(center: F64, noise: F64, lowest: F64, highest: F64) -> Mean {
  require center.is_finite(), noise.is_finite(), lowest.is_finite(), highest.is_finite()
  require lowest <= highest

  claim lowest <= result.low and result.high <= highest
  claim result.value == center.clamp(lowest, highest) and result.standard_error >= noise

  value = center.clamp(lowest, highest)

  // Any less would be lost to rounding, and the value would look exact.
  margin = max(z * noise, value.abs() * F64.epsilon())
  low = (value - margin).clamp(lowest, value)
  high = (value + margin).clamp(value, highest)
  reach = max((value - low) / z, (high - value) / z)
  Mean { value, standard_error: max(noise, reach), low, high }
}
