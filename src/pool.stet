// Pools corrected batches, and works out how uncertain the result is.
//
// Each batch is corrected with its own error rates, and the corrected counts are added up. They may
// be negative until the end, since raising each batch's to 0 would inflate rare outcomes however
// many batches there were.
//
// The uncertainty has the three parts that README.md lists:
// - Counting noise, of the batches and of the calibrations. A calibration's is shared by all the
//   batches that use it, so its effect on those is added up first, and only then squared.
// - What wasn't seen, which each kind of Sums allows for in its answer.
// - Bias in the rates. It doesn't average out at all, so all of it is added up before it's squared.
import ./bias { Bias }
import ./bracket { Bracket, Snapshot }
import ./correction { Confusion, Matrix }
import ./counts { Counts, Width }
import ./selection { Selection }
import ./uncertainty { RateUncertainty, Sensitivity }

// A batch that was pooled, as a proof remembers it.
pub data Source { detector: Text, taken_at: Moment, counts: Counts }

// What a pool adds up, which depends on the question. It sees only the chosen bits.
pub trait Sums: Owned {
  type Question: Owned
  type Answer: Owned

  // What they were made to answer. It lets a proof say that pooling doesn't change that.
  spec question(self) -> Self.Question

  add_batch(edit self, batch: CorrectedBatch)
  add_rate_uncertainty(edit self, bit: Sensitivity)
  answer(self, repetitions: Int) -> Self.Answer
}

// Each bit's matrix is in `inverses`. Together they turn the counts in `seen` into `corrected`.
pub data CorrectedBatch { repetitions: Int, seen: [F64], inverses: [Matrix], corrected: [F64] }

pub type Pool<T: Sums> {
  pub readonly chosen: Selection,
  pub readonly batches: Int = 0,
  pub readonly repetitions: Int = 0,
  pub readonly sources: ProofOnly<List<Source>> = proof_only([]),
  pub readonly sums: T,
  // the calibrations that a later batch may use, which are two at most
  in_use: List<Influence> = [],
  latest: (Text, Moment)? = none,  // the last batch's detector and time
}

// How the pooled counts depend on one calibration's rates. The lists have an entry for each bit,
// which becomes its Sensitivity once the calibration's batches have all been added.
type Influence {
  detector: Text,
  calibration: Snapshot,
  slopes: List<List<F64>>,
  biases: List<Bias>,
}

pub fn Pool.new(chosen: Selection, take sums: T) -> Pool<T> {
  claim result.chosen == chosen
    and result.batches == 0
    and result.repetitions == 0
    and result.sources.is_empty()

  Pool { chosen, sums }
}

pub fn zeros(bits: Width) -> List<F64> { List.filled(counts.outcome_count(bits), 0.0) }

// Batches have to come in order of detector and then time, so that each calibration can be settled
// once its batches have passed.
pub fn Pool.add(edit self, detector: Str, batch: Counts, around: Bracket) {
  require batch.bits == @chosen.full_width, around.before.bits.size == batch.bits
  require if @latest is some((name, time)) {
    name < detector or (name == detector and time <= around.batch_time)
  }

  claim @chosen == old @chosen
    and @batches == old @batches + 1
    and @repetitions == old @repetitions + batch.repetitions
  claim @sources == old @sources + [Source { detector, taken_at: around.batch_time, counts: batch }]
  claim identical(@sums.question(), (old @sums).question())

  // Bits don't disturb each other, so summing over the others before correcting gives the same
  // totals as summing afterward would.
  var seen = zeros(@chosen.width())
  for tally in batch.tallies { seen[@chosen.narrow(tally.outcome)] += F64(tally.count) }
  confusions = @chosen.pick(correction.interpolate(around))
  inverses = confusions.map(confusion => confusion.inverse())
  corrected = correction.transform(seen, inverses)

  @sums.add_batch(CorrectedBatch { repetitions: batch.repetitions, seen, inverses, corrected })

  @settle_before(detector, around.before.taken_at)
  weight = correction.progress(around)
  earlier = @chosen.pick(bias.allowances(around.before, around.after, around.limit))
  later = @chosen.pick(bias.allowances(around.after, around.before, around.limit))
  @influence(detector, around.before).add(corrected, confusions, earlier, 1.0 - weight)
  @influence(detector, around.after).add(corrected, confusions, later, weight)

  @batches += 1
  @repetitions += batch.repetitions
  @latest = (detector, around.batch_time)
  @sources =
    proof_only(@sources + [Source { detector, taken_at: around.batch_time, counts: batch }])
}

pub fn Pool.finish(take self) -> T.Answer? {
  claim (result is none) == (old @repetitions == 0)

  if @repetitions == 0 { return none }
  for influence in @in_use { influence.settle(edit @sums) }
  @sums.answer(@repetitions)
}

fn Pool.settle_before(edit self, detector: Str, time: Moment) {
  while @in_use.first() is some(first)
      and (first.detector != detector or first.calibration.taken_at < time) {
    @in_use.remove(0).settle(edit @sums)
  }
}

fn Pool.influence(edit self, detector: Str, calibration: Snapshot) -> edit Influence {
  if @in_use.find_where(used => used.calibration.taken_at == calibration.taken_at) is some(at) {
    return @in_use[at]
  }

  bits = @chosen.width()
  @in_use.push(Influence {
    detector,
    calibration: Snapshot { taken_at: calibration.taken_at, bits: @chosen.pick(calibration.bits) },
    slopes: List.filled(bits, zeros(bits)),
    biases: List.filled(bits, Bias {}),
  })

  @in_use[@in_use.size - 1]
}

// `weight` is this calibration's share in the batch's rates.
fn Influence.add(
  edit self,
  corrected: [F64],
  confusions: [Confusion],
  biases: [Bias],
  weight: F64,
) {
  for bit, confusion in confusions {
    add_scaled(edit @slopes[bit], corrected, weight / confusion.contrast())
    @biases[bit] = @biases[bit].larger(biases[bit])
  }
}

fn Influence.settle(self, edit sums: any Sums) {
  for bit, errors in @calibration.bits {
    sums.add_rate_uncertainty(Sensitivity {
      mask: counts.mask_of(bit, @calibration.bits.size),
      slopes: @slopes[bit],
      zero_as_one: RateUncertainty {
        variance: errors.zero_as_one.variance(),
        bias: @biases[bit].zero_as_one,
      },
      one_as_zero: RateUncertainty {
        variance: errors.one_as_zero.variance(),
        bias: @biases[bit].one_as_zero,
      },
    })
  }
}

pub fn add_scaled(edit sums: [F64], values: [F64], scale: F64) {
  require sums.size == values.size

  for at, value in values { sums[at] += value * scale }
}
