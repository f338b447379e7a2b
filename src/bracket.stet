// Whether the calibrations around a batch let it into corrected totals.
import ./rates { BitErrors, Rate }

// The most that an error rate may differ between two calibrations.
pub type Limit = Decimal(6) where 0 <= it <= 1

// One calibration's error rates.
pub data Snapshot { taken_at: Moment, bits: List<BitErrors> }

// Two calibrations that agree, around the time of a batch. Correcting a batch takes one of these,
// and only `judge` makes them.
pub type Bracket {
  pub readonly before: Snapshot,
  pub readonly after: Snapshot,
  pub readonly batch_time: Moment,
  pub readonly limit: Limit,
  pub readonly max_age: Duration,
}
  claim @before.taken_at <= @batch_time < @after.taken_at
  claim agree(@before, @after, @limit)
  claim can_undo(@before) and can_undo(@after)
  claim is_within(@before, @batch_time, @max_age) and is_within(@after, @batch_time, @max_age)

pub type Exclusion = no_earlier_calibration | awaiting_calibration | drifted | unreadable | stale
pub type Verdict = included(Bracket) | left_out(Exclusion)

pub fn judge(
  take before: Snapshot?,
  take after: Snapshot?,
  batch_time: Moment,
  limit: Limit,
  max_age: Duration,
) -> Verdict {
  require if before is some(earlier) { earlier.taken_at <= batch_time }
  require if after is some(later) { batch_time < later.taken_at }
  require if (before, after) is (some(earlier), some(later)) {
    earlier.bits.size == later.bits.size
  }

  claim match result {
    :included(bracket) => bracket.before == old before
      and bracket.after == old after
      and bracket.limit == limit
      and bracket.max_age == max_age
      and bracket.batch_time == batch_time
    :left_out(:no_earlier_calibration) => old before is none
    :left_out(:awaiting_calibration) => old after is none
    :left_out(:drifted) =>
      old before is some(earlier) and old after is some(later) and not agree(earlier, later, limit)
    :left_out(:unreadable) => old before is some(earlier)
      and old after is some(later)
      and not (can_undo(earlier) and can_undo(later))
    :left_out(:stale) => old before is some(earlier)
      and old after is some(later)
      and not (is_within(earlier, batch_time, max_age) and is_within(later, batch_time, max_age))
  }

  earlier = before else return :left_out(:no_earlier_calibration)
  later = after else return :left_out(:awaiting_calibration)
  if has_drifted(earlier, later, limit) { return :left_out(:drifted) }
  if not (earlier.is_readable() and later.is_readable()) { return :left_out(:unreadable) }
  if batch_time - earlier.taken_at > max_age or later.taken_at - batch_time > max_age {
    return :left_out(:stale)
  }

  :included(Bracket { before: earlier, after: later, batch_time, limit, max_age })
}

fn has_drifted(earlier: Snapshot, later: Snapshot, limit: Limit) -> Bool {
  require earlier.bits.size == later.bits.size

  claim result == not agree(earlier, later, limit)

  for bit, errors in earlier.bits {
    if differ_beyond(errors.zero_as_one, later.bits[bit].zero_as_one, limit) { return true }
    if differ_beyond(errors.one_as_zero, later.bits[bit].one_as_zero, limit) { return true }
  }

  false
}

pub fn differ_beyond(a: Rate, b: Rate, limit: Limit) -> Bool {
  claim result == not (rises_at_most(a, b, limit) and rises_at_most(b, a, limit))

  gap = i128(a.misread) * b.trials - i128(b.misread) * a.trials
  max(gap, -gap) * 1_000_000 > i128(limit.units) * a.trials * b.trials
}

// Undoing a bit's errors divides by its contrast, so that has a cutoff. It's in percent so that
// rates can be compared with it exactly.
const least_bit_percent = 10
pub const least_bit_contrast = F64(least_bit_percent) / 100.0

// Undoing all the bits divides by the product of their contrasts, so that has a cutoff too. It's a
// hair under 0.001, so that rounding doesn't refuse exactly that.
pub const least_joint_contrast = 0.001 - 1e-15

pub fn Snapshot.is_readable(self) -> Bool {
  claim result == can_undo(self)

  @bits.all(errors => {
    (a, b) = (errors.zero_as_one, errors.one_as_zero)
    whole = i128(a.trials) * b.trials
    contrast = whole - i128(a.misread) * b.trials - i128(b.misread) * a.trials
    contrast * 100 >= whole * least_bit_percent
  }) and @contrast() >= least_joint_contrast
}

// This is 1 for a perfect detector, and 0 if any bit is a coin toss.
fn Snapshot.contrast(self) -> F64 {
  var product = 1.0
  for errors in @bits { product *= errors.contrast() }
  product
}

pub spec fn agree(a: Snapshot, b: Snapshot, limit: Limit) -> Bool {
  a.bits.size == b.bits.size and every bit in 0..a.bits.size {
    rises_at_most(a.bits[bit].zero_as_one, b.bits[bit].zero_as_one, limit)
      and rises_at_most(b.bits[bit].zero_as_one, a.bits[bit].zero_as_one, limit)
      and rises_at_most(a.bits[bit].one_as_zero, b.bits[bit].one_as_zero, limit)
      and rises_at_most(b.bits[bit].one_as_zero, a.bits[bit].one_as_zero, limit)
  }
}

// This is `to <= from + limit`, with the fractions multiplied out.
pub spec fn rises_at_most(from: Rate, to: Rate, limit: Limit) -> Bool {
  to.misread * from.trials * 1_000_000
    <= (from.misread * 1_000_000 + limit.units * from.trials) * to.trials
}

// For each bit, a true 0 reads as 0 more often than a true 1 does, by at least a tenth. The bits
// together have enough contrast too, which is taken from the code and so is only tested.
pub spec fn can_undo(snapshot: Snapshot) -> Bool {
  snapshot.contrast() >= least_joint_contrast and every errors in snapshot.bits {
    10 * (errors.zero_as_one.trials - errors.zero_as_one.misread) * errors.one_as_zero.trials
      >= (10 * errors.one_as_zero.misread + errors.one_as_zero.trials) * errors.zero_as_one.trials
  }
}

pub spec fn is_within(calibration: Snapshot, batch_time: Moment, max_age: Duration) -> Bool {
  (calibration.taken_at - batch_time).abs() <= max_age
}
