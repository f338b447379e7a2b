import ./rates { BitErrors }

// Rates from 0 to 0.04 with different denominators, so that some differ by exactly the limit.
type Misread = Int where 0 <= it <= 4
type Hundreds = Int where 1 <= it <= 3

test "a detector drifts exactly when some two of its calibrations would leave a batch out" (
  drawn: [[(Misread, Hundreds); 4]],
) {
  calibrations = List.filled_by(drawn.size, hour => {
    measured = drawn[hour].map(((misread, hundreds)) => Rate { misread, trials: 100 * hundreds })
    Snapshot {
      taken_at: Moment.epoch() + 1h * hour,
      bits: [0, 2].map(at => BitErrors {
        zero_as_one: measured[at],
        one_as_zero: measured[at + 1],
      }),
    }
  })

  var any_left_out = false
  for at, earlier in calibrations {
    for later in calibrations[at + 1..] {
      if bracket.judge(earlier, later, earlier.taken_at, 0.02, forever) is :left_out(:drifted) {
        any_left_out = true
      }
    }
  }

  expect beyond_limit(calibrations, 0.02).is_empty() != any_left_out
}
