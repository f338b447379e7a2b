// Each bit's two error rates, as one calibration measured them.
import ./counts { Counts, Width }

// Repetitions in which the right answer was `prepared`.
pub data Run { prepared: u16, counts: Counts }

// That's enough to prepare every outcome of the widest detector.
pub const max_runs = 4_096

pub type Trials = Int where 1 <= it <= max_runs * 1_000_000_000

// A rate is kept as a fraction, so that comparing it with the lab's limit is exact.
pub data Rate { misread: Int, trials: Trials } where 0 <= misread <= trials

pub fn Rate.float(self) -> F64 { F64(@misread) / F64(@trials) }

pub type Misreading = zero_as_one | one_as_zero
pub data BitErrors { zero_as_one: Rate, one_as_zero: Rate }

pub fn BitErrors.rate(self, kind: Misreading) -> Rate {
  match kind {
    :zero_as_one => @zero_as_one
    :one_as_zero => @one_as_zero
  }
}

// Returns none unless each bit was prepared as 0 in some run, and as 1 in another.
pub fn measure(bits: Width, runs: [Run]) -> List<BitErrors>? {
  require runs.size <= max_runs

  var measured = List<BitErrors>()
  for bit in 0..bits {
    mask = u16(counts.mask_of(bit, bits))
    measured.push(BitErrors {
      zero_as_one: try rate_of(runs, mask, prepared: 0),
      one_as_zero: try rate_of(runs, mask, prepared: mask),
    })
  }

  measured
}

// How often the bit under `mask` was read wrongly, in the runs that gave it this value.
fn rate_of(runs: [Run], mask: u16, prepared: u16) -> Rate? {
  var misread = 0, trials = 0
  for run in runs {
    if (run.prepared & mask) != prepared { continue }
    trials += run.counts.repetitions
    for tally in run.counts.tallies {
      if (tally.outcome & mask) != prepared { misread += tally.count }
    }
  }

  if trials == 0 { none } else { Rate { misread, trials } }
}
