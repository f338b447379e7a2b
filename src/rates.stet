// Each bit's two error rates, as one calibration measured them.
import ./counts { Counts, Width }

// Repetitions in which the right answer was `prepared`.
pub data Run { prepared: u16, counts: Counts }

// That's enough to prepare every outcome of the widest detector.
pub const max_runs = 4_096

pub type Trials = Int where 1 <= it <= max_runs * 1_000_000_000

// A rate is kept as a fraction, so that comparing it with the lab's limit is exact.
pub data Rate { misread: Int, trials: Trials } where 0 <= misread <= trials

pub fn Rate.float(self) -> F64 { F64(@misread) / F64(@trials) }

// This counts two more mistakes and two more right readings, as Agresti and Coull do, so that a
// calibration that happened to see no mistake isn't taken to be exact.
pub fn Rate.variance(self) -> F64 {
  padded = F64(@misread + 2) / F64(@trials + 4)
  padded * (1.0 - padded) / F64(@trials)
}

pub type Misreading = zero_as_one | one_as_zero
pub data BitErrors { zero_as_one: Rate, one_as_zero: Rate }

pub fn BitErrors.rate(self, kind: Misreading) -> Rate {
  match kind {
    :zero_as_one => @zero_as_one
    :one_as_zero => @one_as_zero
  }
}

// This is 1 for a perfect bit, and 0 for a coin toss.
pub fn BitErrors.contrast(self) -> F64 { 1.0 - @zero_as_one.float() - @one_as_zero.float() }

// Returns none unless each bit was prepared as 0 in some run, and as 1 in another.
pub fn measure(bits: Width, runs: [Run]) -> List<BitErrors>? {
  require runs.size <= max_runs

  claim (result is not none) == prepares_both_ways(bits, runs)
  claim if result is some(measured) { are_rates_of(measured, bits, runs) }

  var measured = List<BitErrors>()
  for bit in 0..bits {
    measured.push(BitErrors {
      zero_as_one: try rate_of(bits, runs, bit, truth: 0),
      one_as_zero: try rate_of(bits, runs, bit, truth: 1),
    })
  }

  measured
}

// How often the bit was read wrongly, in the runs that prepared it as `truth`.
fn rate_of(bits: Width, runs: [Run], bit: Int, truth: Int) -> Rate? {
  require 0 <= bit < bits, 0 <= truth <= 1

  claim (result is not none) == prepares(bits, runs, bit, truth)
  claim if result is some(rate) { is_rate_of(rate, bits, runs, bit, truth) }

  var misread = 0, trials = 0
  for done, run in runs {
    invariant trials
      == runs_with(bits, runs[..done], bit, truth).sum(each => each.counts.repetitions)
    invariant misread == runs_with(bits, runs[..done], bit, truth)
      .sum(each => times_read(each.counts, bits, bit, 1 - truth))

    if bit_of(run.prepared, bit, bits) != truth { continue }
    trials += run.counts.repetitions
    misread += run.counts.tallies.sum(tally => if bit_of(tally.outcome, bit, bits) == truth {
      0
    } else {
      Int(tally.count)
    })
  }

  if trials == 0 { none } else { Rate { misread, trials } }
}

pub fn bit_of(outcome: u16, bit: Int, bits: Width) -> Int {
  require 0 <= bit < bits

  claim result == digit_at(outcome, bit, bits)

  if (Int(outcome) & counts.mask_of(bit, bits)) == 0 { 0 } else { 1 }
}

pub spec fn prepares_both_ways(bits: Int, runs: [Run]) -> Bool {
  every bit in 0..bits {
    prepares(bits, runs, bit, 0) and prepares(bits, runs, bit, 1)
  }
}

spec fn prepares(bits: Int, runs: [Run], bit: Int, truth: Int) -> Bool {
  any run in runs { digit_at(run.prepared, bit, bits) == truth }
}

pub spec fn are_rates_of(measured: [BitErrors], bits: Int, runs: [Run]) -> Bool {
  measured.size == bits and every bit, errors in measured {
    is_rate_of(errors.zero_as_one, bits, runs, bit, 0)
      and is_rate_of(errors.one_as_zero, bits, runs, bit, 1)
  }
}

// The rate is out of the repetitions that prepared the bit as `truth`, and counts those of them
// that read it as the opposite.
spec fn is_rate_of(rate: Rate, bits: Int, runs: [Run], bit: Int, truth: Int) -> Bool {
  chosen = runs_with(bits, runs, bit, truth)
  rate.trials == chosen.sum(run => run.counts.repetitions)
    and rate.misread == chosen.sum(run => times_read(run.counts, bits, bit, 1 - truth))
}

spec fn runs_with(bits: Int, runs: [Run], bit: Int, truth: Int) -> [Run] {
  runs.filter(run => digit_at(run.prepared, bit, bits) == truth)
}

spec fn times_read(seen: Counts, bits: Int, bit: Int, digit: Int) -> Int {
  seen.tallies.sum(tally => if digit_at(tally.outcome, bit, bits) == digit {
    Int(tally.count)
  } else {
    0
  })
}

// The outcome's binary digit, counting from the left.
pub spec fn digit_at(outcome: Int, bit: Int, bits: Int) -> Int {
  (outcome >> max(bits - 1 - bit, 0)) % 2
}
