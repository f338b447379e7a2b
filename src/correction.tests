import ./bracket { Snapshot }
import ./rates { BitErrors, Rate }

fn is_close(a: [F64], b: [F64]) -> Bool {
  a.size == b.size and every i in 0..a.size { (a[i] - b[i]).abs() < 1e-9 }
}

test "rates move in a straight line between two calibrations" {
  snapshots = [(0h, 10, 50), (4h, 30, 10)].map(((after, zeros, ones)) => Snapshot {
    taken_at: Moment.epoch() + after,
    bits: [
      BitErrors {
        zero_as_one: Rate { misread: zeros, trials: 1_000 },
        one_as_zero: Rate { misread: ones, trials: 1_000 },
      },
    ],
  })

  :included(around) = bracket.judge(snapshots[0], snapshots[1], Moment.epoch() + 1h, 1, forever)
    else panic("they agree")
  found = interpolate(around)[0]
  expect is_close([found.zero_as_one, found.one_as_zero], [0.015, 0.04])
}

type Percent = Int where 0 <= it <= 45

// The chance that a detector reads one string of bits as another.
fn chance_of(seen: Str, truth: Str, detector: [Confusion]) -> F64 {
  var chance = 1.0
  for bit, errors in detector {
    wrong = if truth[bit] == '0' { errors.zero_as_one } else { errors.one_as_zero }
    chance *= if seen[bit] == truth[bit] { 1.0 - wrong } else { wrong }
  }

  chance
}

test "correcting undoes a detector's mistakes" (
  percents: [(Percent, Percent); 3],
  weights: [u8; 8],
) {
  detector =
    percents.map(((a, b)) => Confusion { zero_as_one: F64(a) / 100.0, one_as_zero: F64(b) / 100.0 })
  truth = weights.map(weight => F64(weight))
  var seen = List.filled(8, 0.0)
  for from in 0..8 {
    for to in 0..8 {
      seen[to] += truth[from] * chance_of(to.to_radix(2, 3), from.to_radix(2, 3), detector)
    }
  }

  expect is_close(transform(seen, detector.map(errors => errors.inverse())), truth)
}

test "the example in Smolin, Gambetta and Smith" {
  expect is_close(nearest_distribution([0.6, 0.5, 0.35, 0.1, -0.55]), [0.45, 0.35, 0.2, 0.0, 0.0])
}

test "a distribution is left as it is" {
  expect is_close(nearest_distribution([0.25, 0.0, 0.5, 0.25]), [0.25, 0.0, 0.5, 0.25])
}

test "any shares become a distribution, in the same order" (first: i16, rest: [i16]) {
  scale = each(1e-4, 1e-2, 1e8)
  shares = [F64(first) * scale] + rest.map(share => F64(share) * scale)
  found = nearest_distribution(shares)
  expect (found.sum() - 1.0).abs() < 1e-12 and found.all(probability => 0.0 <= probability <= 1.0)
  expect every i in 1..shares.size { shares[i] > shares[0] or found[i] <= found[0] }
}
