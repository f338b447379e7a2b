// Which of a detector's error rates have moved by more than the lab's limit.
import ./bracket { Limit, Snapshot }
import ./rates { Misreading, Rate }

pub data Reading { taken_at: Moment, rate: Rate }
pub data Swing { bit: Int, kind: Misreading, lowest: Reading, highest: Reading }

// This compares each rate's lowest and highest values, and not just neighbors, so that it also
// finds a slow creep in which every step is within the limit.
pub fn beyond_limit(calibrations: [Snapshot], limit: Limit) -> List<Swing> {
  first = calibrations.first() else return []
  var swings = List<Swing>()
  for bit in 0..first.bits.size {
    for kind in Misreading.all {
      swing = widest_swing(calibrations, bit, kind)
      if bracket.differ_beyond(swing.lowest.rate, swing.highest.rate, limit) { swings.push(swing) }
    }
  }

  swings
}

fn widest_swing(calibrations: [Snapshot], bit: Int, kind: Misreading) -> Swing {
  first = reading_of(calibrations[0], bit, kind)
  var swing = Swing { bit, kind, lowest: first, highest: first }
  for calibration in calibrations[1..] {
    reading = reading_of(calibration, bit, kind)
    if is_below(reading.rate, swing.lowest.rate) { swing.lowest = reading }
    if is_below(swing.highest.rate, reading.rate) { swing.highest = reading }
  }

  swing
}

fn reading_of(calibration: Snapshot, bit: Int, kind: Misreading) -> Reading {
  Reading { taken_at: calibration.taken_at, rate: calibration.bits[bit].rate(kind) }
}

fn is_below(a: Rate, b: Rate) -> Bool { i128(a.misread) * b.trials < i128(b.misread) * a.trials }
