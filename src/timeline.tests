import ./rates { Rate }

type Hour = Int where 0 <= it < 6

// One name begins with another, so that a search by prefix would mix them up.
type Place = a | ab | b

// Some are before 1970, as they can be in old data.
fn time(hour: Int) -> Moment { Moment.epoch() + 1h * (hour - 3) }

test "a batch is judged by its own detector's nearest calibrations" (
  calibrated: [(Place, Hour)],
  place: Place,
  hour: Hour,
) {
  var state = State {}
  perfect = Rate { misread: 0, trials: 1 }
  for (detector, at) in calibrated {
    state.error_rates.put((detector.name, time(at)), [
      BitErrors { zero_as_one: perfect, one_as_zero: perfect },
    ])
  }

  own = calibrated.filter(((detector, _)) => detector == place).map(((_, at)) => at)
  verdict = verdict_at(state, place.name, time(hour), state.drift_limit)
  match (own.filter(at => at <= hour).max(), own.filter(at => at > hour).min()) {
    (none, _) => expect verdict is :left_out(:no_earlier_calibration)
    (_, none) => expect verdict is :left_out(:awaiting_calibration)
    (some(before), some(after)) => expect verdict is :included(found)
      and found.before.taken_at == time(before)
      and found.after.taken_at == time(after)
  }
}
