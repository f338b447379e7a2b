// Finding a detector's calibrations by time.
import ./bracket { Bracket, Exclusion, Limit, Snapshot, Verdict }
import ./rates { BitErrors }
import ./state { State }

// A calibration that was taken at the batch's own moment counts as before it.
pub fn verdict_at(state: State, detector: Str, batch_time: Moment, limit: Limit) -> Verdict {
  proved require limit <= state.drift_limit

  claim if result is :included(around) { is_bracket_of(state, detector, batch_time, limit, around) }
  claim match result {
    :included(_) => reason_at(state, detector, batch_time, limit) is none
    :left_out(reason) => reason_at(state, detector, batch_time, limit) == reason
  }

  // No good batch is left out.
  claim every around: Bracket {
    if is_bracket_of(state, detector, batch_time, limit, around) { result is :included(_) }
  }

  before = last_through(state, detector, batch_time)
  after = first_after(state, detector, batch_time)
  prove if (before, after) is (some(earlier), some(later)) {
    are_nearest(state, detector, batch_time, earlier, later)
  }

  bracket.judge(before, after, batch_time, limit, state.max_age())
}

fn last_through(state: State, detector: Str, end: Moment) -> Snapshot? {
  claim if result is some(found) {
    is_recorded(state, detector, found) and found.taken_at <= end
  }

  claim every time: Moment {
    if time <= end and state.error_rates.row((detector, time)) is not none {
      result is some(found) and time <= found.taken_at
    }
  }

  first_of(
    state.error_rates.all().under(detector).through((detector, end)).reversed().limit(1).to_list()
  )
}

fn first_after(state: State, detector: Str, start: Moment) -> Snapshot? {
  claim if result is some(found) {
    is_recorded(state, detector, found) and found.taken_at > start
  }

  claim every time: Moment {
    if time > start and state.error_rates.row((detector, time)) is not none {
      result is some(found) and time >= found.taken_at
    }
  }

  first_of(state.error_rates.all().under(detector).after((detector, start)).limit(1).to_list())
}

fn first_of(rows: [((Text, Moment), List<BitErrors>)]) -> Snapshot? {
  ((_, taken_at), bits) = try rows.first()
  Snapshot { taken_at, bits }
}

spec fn is_recorded(state: State, detector: Str, calibration: Snapshot) -> Bool {
  state.error_rates.row((detector, calibration.taken_at)) == calibration.bits
}

// The bracket has this limit, the lab's maximum age, and this detector's nearest calibrations.
pub spec fn is_bracket_of(
  state: State,
  detector: Str,
  batch_time: Moment,
  limit: Limit,
  around: Bracket,
) -> Bool {
  around.limit == limit
    and around.max_age == state.max_age()
    and around.batch_time == batch_time
    and are_nearest(state, detector, batch_time, around.before, around.after)
}

// These are two of the detector's calibrations, on either side of the batch and with none between.
spec fn are_nearest(
  state: State,
  detector: Str,
  batch_time: Moment,
  before: Snapshot,
  after: Snapshot,
) -> Bool {
  before.taken_at <= batch_time < after.taken_at
    and is_recorded(state, detector, before)
    and is_recorded(state, detector, after)
    and every time: Moment {
      if before.taken_at < time < after.taken_at { state.error_rates.row((detector, time)) is none }
    }
}

// The first reason for leaving a batch out that's true, if any is.
pub spec fn reason_at(state: State, detector: Str, batch_time: Moment, limit: Limit) -> Exclusion? {
  opaque
  if is_true_reason(state, detector, batch_time, limit, :no_earlier_calibration) {
    return :no_earlier_calibration
  }

  if is_true_reason(state, detector, batch_time, limit, :awaiting_calibration) {
    return :awaiting_calibration
  }

  if is_true_reason(state, detector, batch_time, limit, :drifted) { return :drifted }
  if is_true_reason(state, detector, batch_time, limit, :unreadable) { return :unreadable }
  if is_true_reason(state, detector, batch_time, limit, :stale) { return :stale }
  none
}

spec fn is_true_reason(
  state: State,
  detector: Str,
  batch_time: Moment,
  limit: Limit,
  reason: Exclusion,
) -> Bool {
  match reason {
    :no_earlier_calibration => every time: Moment {
      if time <= batch_time { state.error_rates.row((detector, time)) is none }
    }
    :awaiting_calibration => every time: Moment {
      if time > batch_time { state.error_rates.row((detector, time)) is none }
    }
    :drifted => any before: Snapshot {
      any after: Snapshot {
        are_nearest(state, detector, batch_time, before, after)
          and not bracket.agree(before, after, limit)
      }
    }
    :unreadable => any before: Snapshot {
      any after: Snapshot {
        are_nearest(state, detector, batch_time, before, after)
          and not (bracket.can_undo(before) and bracket.can_undo(after))
      }
    }
    :stale => any before: Snapshot {
      any after: Snapshot {
        are_nearest(state, detector, batch_time, before, after)
          and not (bracket.is_within(before, batch_time, state.max_age())
            and bracket.is_within(after, batch_time, state.max_age()))
      }
    }
  }
}

// The calibrations that a batch taken at `since` or later could be judged by, newest first. It goes
// further back if that's needed to have two.
pub fn recent(state: State, detector: Str, since: Moment) -> List<Snapshot> {
  claim every calibration in result { is_recorded(state, detector, calibration) }
  claim every time: Moment {
    if time > since and state.error_rates.row((detector, time)) is not none {
      result.any(one => one.taken_at == time)
    }
  }

  claim every time: Moment {
    if state.error_rates.row((detector, time)) is not none {
      result.first() is some(latest) and time <= latest.taken_at
    }
  }

  var found = List<Snapshot>()
  for row in state.error_rates.all().under(detector).reversed() {
    invariant every time: Moment {
      if state.error_rates.row((detector, time)) is not none {
        found.any(one => one.taken_at == time) or _rest.rows_left().has((detector, time))
      }
    }

    invariant every time: Moment {
      if state.error_rates.row((detector, time)) is not none and found.first() is some(latest) {
        time <= latest.taken_at
      }
    }

    (_, taken_at) = row.key()
    found.push(Snapshot { taken_at, bits: row.value() })
    if taken_at <= since and found.size >= 2 { break }
  }

  found
}
