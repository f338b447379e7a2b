import random
import ./model
import ./samples { drawn_calibration, snapshot_of }

test "at any width, size and limit, the allowances for bias are the model's" {
  bits = each(1..=12)
  var rng = random.new(bits)
  limits: List<Limit> = [0, 0.000499, 0.0005, 0.000999, 0.001, 1]
  for _ in 0..300 {
    own = drawn_calibration(edit rng, bits, 0)
    if own.is_unreadable() { continue }
    trials = [30, 500, 999, 1_000, 1_500, 2_000, 2_001][rng.below(7)]
    other = model.Calibration {
      ..own,
      rates: own.rates.map(_ => model.Fraction { misread: 0, trials }),
    }

    limit = limits[rng.below(limits.size)]
    found = allowances(snapshot_of(own), snapshot_of(other), limit)
    for at, allowance in found.flat_map(bit => [bit.zero_as_one, bit.one_as_zero]) {
      expect (allowance - own.bias(at, [own, other], F64(limit.units) / 1e6)).abs() < 1e-12
    }
  }
}
