import random
import ./samples { drawn_calibration, snapshot_of }

const noon = Moment.from_seconds(1_800_000_000)

// Two bits, of which the first is perfect and the second has these rates in thousandths.
fn snapshot(taken_at: Moment, zero_as_one: Int, one_as_zero: Int, scale: Int = 1) -> Snapshot {
  perfect = Rate { misread: 0, trials: 10 }
  second = BitErrors {
    zero_as_one: Rate { misread: zero_as_one * scale, trials: 1_000 * scale },
    one_as_zero: Rate { misread: one_as_zero * scale, trials: 1_000 * scale },
  }

  Snapshot { taken_at, bits: [BitErrors { zero_as_one: perfect, one_as_zero: perfect }, second] }
}

test "a difference of exactly the limit is allowed, in either rate and either direction" {
  scale = each(1, 7, 4_096_000_000)
  (step, other) = (each(-21, -20, 0, 20, 21), each(-21, -20, 0, 20, 21))
  verdict = judge(
    snapshot(noon, 50, 70, scale),
    snapshot(noon + 2h, 50 + step, 70 + other, scale),
    noon + 1h,
    0.02,
    1h,
  )
  if max(step.abs(), other.abs()) > 20 {
    expect verdict is :left_out(:drifted)
  } else {
    expect verdict is :included(_)
  }
}

test "a batch needs a calibration on each side" {
  expect judge(none, snapshot(noon + 1h, 0, 0), noon, 1, 1h) is :left_out(:no_earlier_calibration)
  expect judge(snapshot(noon, 0, 0), none, noon, 1, 1h) is :left_out(:awaiting_calibration)
}

test "a bit that's nearly a coin toss, or inverted, can't be corrected" {
  good = snapshot(noon + 1h, 400, 500)
  expect judge(snapshot(noon, 400, 500), good, noon, 1, 1h) is :included(_)
  expect judge(snapshot(noon, each(401, 500, 1_000), 500), good, noon, 1, 1h)
    is :left_out(:unreadable)
  expect judge(good, snapshot(noon + 2h, 0, 1_000), noon + 1h, 1, 1h) is :left_out(:unreadable)
}

// Both rates of each bit are that many in 10 billion.
fn evenly_wrong(taken_at: Moment, misreads: [Int]) -> Snapshot {
  measured = misreads.map(misread => Rate { misread, trials: 10_000_000_000 })
  Snapshot {
    taken_at,
    bits: measured.map(rate => BitErrors { zero_as_one: rate, one_as_zero: rate }),
  }
}

// The product is 0.2 * 0.2 * 0.2 * 0.125, and each extra mistake takes off 1.6 parts in a billion.
fn at_cutoff(taken_at: Moment, extra: Int) -> Snapshot {
  evenly_wrong(taken_at, [4_000_000_000, 4_000_000_000, 4_000_000_000, 4_375_000_000 + extra])
}

test "a product of 0.001 is allowed, and a lower one isn't, in either calibration" {
  (first, second) = (each(0, 1), each(0, 1))
  verdict = judge(at_cutoff(noon, first), at_cutoff(noon + 1h, second), noon, 1, 1h)
  if first + second > 0 {
    expect verdict is :left_out(:unreadable)
  } else {
    expect verdict is :included(_)
  }
}

test "two inverted bits are unreadable, though their product is 1" {
  expect not evenly_wrong(noon, [10_000_000_000; 2]).is_readable()
}

test "at any width, a calibration is readable exactly when the model says so" {
  bits = each(1..=12)
  var rng = random.new(bits)
  for _ in 0..2_000 {
    calibration = drawn_calibration(edit rng, bits, 0)
    expect snapshot_of(calibration).is_readable() != calibration.is_unreadable()
  }
}

test "exactly the maximum age is allowed, on either side" {
  (back, ahead) = (each(5h, 5h + 1us), each(5h, 5h + 1us))
  verdict = judge(snapshot(noon - back, 0, 0), snapshot(noon + ahead, 0, 0), noon, 0, 5h)
  if max(back, ahead) > 5h {
    expect verdict is :left_out(:stale)
  } else {
    expect verdict is :included(_)
  }
}

test "every other reason comes before age" {
  (earlier, later) = (snapshot(noon - 2h, 0, 0), snapshot(noon + 2h, 500, 500))
  expect judge(none, later, noon, 1, 1h) is :left_out(:no_earlier_calibration)
  expect judge(earlier, none, noon, 1, 1h) is :left_out(:awaiting_calibration)
  expect judge(earlier, later, noon, 0, 1h) is :left_out(:drifted)
  expect judge(earlier, later, noon, 1, 1h) is :left_out(:unreadable)
}
