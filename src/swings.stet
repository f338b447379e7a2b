// Which of a detector's error rates have moved by more than the lab's limit.
import ./bracket { Limit, Snapshot }
import ./rates { Misreading, Rate }

part proofs/swings

pub data Reading { taken_at: Moment, rate: Rate }
pub data Swing { bit: Int, kind: Misreading, lowest: Reading, highest: Reading }

// This compares each rate's lowest and highest values, and not just neighbors, so that it also
// finds a slow creep in which every step is within the limit.
pub fn beyond_limit(calibrations: [Snapshot], limit: Limit) -> List<Swing> {
  require calibrations.all(one => one.bits.size == calibrations[0].bits.size)

  claim result.is_empty() == all_agree(calibrations, limit)

  first = calibrations.first() else return []
  var swings = List<Swing>()
  for bit in 0..first.bits.size {
    invariant swings.is_empty() == every done in 0..bit {
      is_steady(calibrations, done, :zero_as_one, limit)
        and is_steady(calibrations, done, :one_as_zero, limit)
    }

    for kind in Misreading.all {
      if swing_beyond(calibrations, bit, kind, limit) is some(swing) { swings.push(swing) }
    }
  }

  swings
}

fn swing_beyond(calibrations: [Snapshot], bit: Int, kind: Misreading, limit: Limit) -> Swing? {
  claim (result is none) == is_steady(calibrations, bit, kind, limit)

  swing = widest_swing(calibrations, bit, kind)
  if bracket.differ_beyond(swing.lowest.rate, swing.highest.rate, limit) { return swing }
  proof steady_within(swing, calibrations, limit)
  none
}

fn widest_swing(calibrations: [Snapshot], bit: Int, kind: Misreading) -> Swing {
  claim result.spans(calibrations) and result.bit == bit and result.kind == kind

  first = reading_of(calibrations[0], bit, kind)
  var swing = Swing { bit, kind, lowest: first, highest: first }
  for at in 1..calibrations.size {
    // It has the lowest and the highest of the rates so far.
    invariant swing.spans(calibrations[..at]) and swing.bit == bit and swing.kind == kind

    reading = reading_of(calibrations[at], bit, kind)
    if is_below(reading.rate, swing.lowest.rate) { swing.lowest = reading }
    if is_below(swing.highest.rate, reading.rate) { swing.highest = reading }
  }

  swing
}

fn reading_of(calibration: Snapshot, bit: Int, kind: Misreading) -> Reading {
  Reading { taken_at: calibration.taken_at, rate: calibration.bits[bit].rate(kind) }
}

fn is_below(a: Rate, b: Rate) -> Bool { i128(a.misread) * b.trials < i128(b.misread) * a.trials }

// No two of them would leave a batch out as drifted.
pub spec fn all_agree(calibrations: [Snapshot], limit: Limit) -> Bool {
  every a in calibrations {
    every b in calibrations { bracket.agree(a, b, limit) }
  }
}

spec fn is_steady(calibrations: [Snapshot], bit: Int, kind: Misreading, limit: Limit) -> Bool {
  every a in calibrations {
    every b in calibrations {
      if (rate_in(a, bit, kind), rate_in(b, bit, kind)) is (some(from), some(to)) {
        bracket.rises_at_most(from, to, limit)
      }
    }
  }
}

spec fn Swing.spans(self, calibrations: [Snapshot]) -> Bool {
  calibrations.any(one => rate_in(one, @bit, @kind) == @lowest.rate)
    and calibrations.any(one => rate_in(one, @bit, @kind) == @highest.rate)
    and every one in calibrations {
      rate_in(one, @bit, @kind) is some(rate)
        and is_at_most(@lowest.rate, rate)
        and is_at_most(rate, @highest.rate)
    }
}

spec fn rate_in(calibration: Snapshot, bit: Int, kind: Misreading) -> Rate? {
  (try calibration.bits.get(bit)).rate(kind)
}

spec fn is_at_most(a: Rate, b: Rate) -> Bool { a.misread * b.trials <= b.misread * a.trials }
