// Pools corrected batches, and works out how uncertain the result is.
//
// Each batch is corrected with its own error rates, and the corrected counts are added up. They may
// be negative until the end, since raising each batch's to 0 would inflate rare outcomes however
// many batches there were.
//
// The uncertainty has two parts: the counting noise of the batches, and that of the calibrations. A
// calibration's error is shared by all the batches that use it, so it doesn't average out among
// them. Its effect on those batches is added up first, and only then squared.
import ./bracket { Bracket, Snapshot }
import ./correction { Confusion, Matrix }
import ./counts { Counts, Width }
import ./estimate { Estimate, z }
import ./rates { Rate }
import ./selection { Selection }

// A batch that was pooled, as a proof remembers it.
pub data Source { detector: Text, taken_at: Moment, counts: Counts }

// The lists of numbers have an entry for each outcome of the chosen bits.
pub type Pool {
  pub readonly chosen: Selection,
  pub readonly batches: Int = 0,
  pub readonly repetitions: Int = 0,
  pub readonly sources: ProofOnly<List<Source>> = proof_only([]),
  corrected: List<F64>,  // the sum of what each repetition adds to the outcome
  squares: List<F64>,  // the sum of the squares of the same
  gain: F64 = 0.0,  // the sum, over the repetitions, of the most that one could add to any outcome
  settled_variance: List<F64>,  // from the calibrations that no later batch can use
  in_use: List<Influence> = [],  // the other calibrations, which are two at most
  latest: (Text, Moment)? = none,  // the last batch's detector and time
}

// How the pooled counts depend on one calibration's rates.
//
// Take two outcomes that differ in one bit. Raising that bit's zero_as_one by a small amount moves
// that amount times `slopes[bit][the outcome with the 0]` from one of them to the other. The same
// goes for one_as_zero and the outcome with the 1.
type Influence { detector: Text, calibration: Snapshot, slopes: List<List<F64>> }

pub fn Pool.new(chosen: Selection) -> Pool {
  claim result.chosen == chosen
    and result.batches == 0
    and result.repetitions == 0
    and result.sources.is_empty()

  bits = chosen.width()
  Pool { chosen, corrected: zeros(bits), squares: zeros(bits), settled_variance: zeros(bits) }
}

fn zeros(bits: Width) -> List<F64> { List.filled(counts.outcome_count(bits), 0.0) }

// Batches have to come in order of detector and then time, so that each calibration can be settled
// once its batches have passed.
pub fn Pool.add(edit self, detector: Str, batch: Counts, around: Bracket) {
  require batch.bits == @chosen.full_width, around.before.bits.size == batch.bits
  require if @latest is some((name, time)) {
    name < detector or (name == detector and time <= around.batch_time)
  }

  claim @chosen == old @chosen
    and @batches == old @batches + 1
    and @repetitions == old @repetitions + batch.repetitions
  claim @sources == old @sources + [Source { detector, taken_at: around.batch_time, counts: batch }]

  // Bits don't disturb each other, so summing over the others before correcting gives the same
  // totals as summing afterward would.
  var seen = zeros(@chosen.width())
  for tally in batch.tallies { seen[@chosen.narrow(tally.outcome)] += F64(tally.count) }
  confusions = @chosen.pick(correction.interpolate(around))
  inverses = confusions.map(confusion => confusion.inverse())
  corrected = correction.transform(seen, inverses)

  add_scaled(edit @corrected, corrected, 1.0)
  add_scaled(edit @squares, correction.transform(seen, inverses.map(squared)), 1.0)
  @gain += F64(batch.repetitions) * largest_entry(inverses)

  @settle_before(detector, around.before.taken_at)
  weight = correction.progress(around)
  @influence(detector, around.before).add(corrected, confusions, 1.0 - weight)
  @influence(detector, around.after).add(corrected, confusions, weight)

  @batches += 1
  @repetitions += batch.repetitions
  @latest = (detector, around.batch_time)
  @sources =
    proof_only(@sources + [Source { detector, taken_at: around.batch_time, counts: batch }])
}

// An estimate for each outcome, or an empty list if there are no batches.
pub fn Pool.finish(take self) -> List<Estimate> {
  claim result.is_empty() == (old @repetitions == 0)

  if @repetitions == 0 { return [] }
  for influence in @in_use { influence.add_variance_to(edit @settled_variance) }

  n = F64(@repetitions)
  shares = @corrected.map(count => count / n)
  probabilities = correction.nearest_distribution(shares)

  // The counts alone would call an outcome that was never seen impossible. With this much more
  // variance, its interval reaches as far as Wilson's does.
  unseen = (z * @gain / n).powi(2)

  List.filled_by(shares.size, outcome => {
    // Only rounding can take this below 0.
    counting = max(@squares[outcome] - n * shares[outcome].powi(2), 0.0)
    noise = (counting + unseen + @settled_variance[outcome]).sqrt() / n
    Estimate.new(probabilities[outcome], shares[outcome].clamp(0.0, 1.0), noise)
  })
}

fn Pool.settle_before(edit self, detector: Str, time: Moment) {
  while @in_use.first() is some(first)
      and (first.detector != detector or first.calibration.taken_at < time) {
    @in_use.remove(0).add_variance_to(edit @settled_variance)
  }
}

fn Pool.influence(edit self, detector: Str, calibration: Snapshot) -> edit Influence {
  if @in_use.find_where(used => used.calibration.taken_at == calibration.taken_at) is some(at) {
    return @in_use[at]
  }

  bits = @chosen.width()
  @in_use.push(Influence {
    detector,
    calibration: Snapshot { taken_at: calibration.taken_at, bits: @chosen.pick(calibration.bits) },
    slopes: List.filled(bits, zeros(bits)),
  })

  @in_use[@in_use.size - 1]
}

// `weight` is this calibration's share in the batch's rates.
fn Influence.add(edit self, corrected: [F64], confusions: [Confusion], weight: F64) {
  for bit, confusion in confusions {
    add_scaled(edit @slopes[bit], corrected, weight / confusion.contrast())
  }
}

fn Influence.add_variance_to(self, edit variances: List<F64>) {
  for bit, errors in @calibration.bits {
    mask = counts.mask_of(bit, @calibration.bits.size)
    slopes = @slopes[bit]
    (of_zeros, of_ones) = (variance_of(errors.zero_as_one), variance_of(errors.one_as_zero))
    for outcome, edit variance in variances {
      variance += of_zeros * slopes[outcome & ~mask].powi(2)
        + of_ones * slopes[outcome | mask].powi(2)
    }
  }
}

// This counts two more mistakes and two more right readings, as Agresti and Coull do, so that a
// calibration that happened to see no mistake isn't taken to be exact.
fn variance_of(rate: Rate) -> F64 {
  padded = F64(rate.misread + 2) / F64(rate.trials + 4)
  padded * (1.0 - padded) / F64(rate.trials)
}

fn squared(matrix: Matrix) -> Matrix {
  [[a, b], [c, d]] = matrix.entries
  Matrix { entries: [[a * a, b * b], [c * c, d * d]] }
}

// The largest entry of the matrix for all the bits together.
fn largest_entry(inverses: [Matrix]) -> F64 {
  var product = 1.0
  for inverse in inverses { product *= max(inverse.entries[0][0], inverse.entries[1][1]) }
  product
}

fn add_scaled(edit sums: [F64], values: [F64], scale: F64) {
  require sums.size == values.size

  for at, value in values { sums[at] += value * scale }
}
