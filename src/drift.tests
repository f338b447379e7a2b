import ./rates { BitErrors, Rate }

const noon = Moment.from_seconds(1_800_000_000)

test "a detector isn't overdue at exactly the maximum age, or if its clock runs ahead" {
  var state = State { max_age_hours: 5 }
  perfect = Rate { misread: 0, trials: 1 }
  for taken_at in [noon - 100h, noon] {
    state.error_rates.put(("fridge", taken_at), [
      BitErrors { zero_as_one: perfect, one_as_zero: perfect },
    ])
  }

  since = noon + each(-200h, 0s, 200h)
  expect drift_of(state, "fridge", since, noon + each(-5m, 5h)).status is :steady
  expect drift_of(state, "fridge", since, noon + 5h + 1us).status is :overdue
}
