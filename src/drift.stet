// The routes for the lab's limit on drift and its maximum age for calibrations, and for the
// manager's view of which detectors exceed them.
import json { Json }
import server/http { Request, Response, Staff }
import server/verbs { Verbs }
import ./access { Reader }
import ./bracket { Limit }
import ./estimate { Estimate }
import ./rates { Misreading }
import ./state { database, MaxAgeHours, State }
import ./swings { Reading }
import ./timeline

pub fn add_routes(edit router: http.Router<Text>) {
  router.read("GET /limit", show_limit)
  router.write("PUT /limit", set_limit)
  router.read("GET /max-age", show_max_age)
  router.write("PUT /max-age", set_max_age)
  router.with(
    http.Options { cpu: 60s, time_limit: 90s },
    group => group.read("GET /drift", show_drift),
  )
}

data LimitBody is Json { limit: Limit }

fn show_limit(_: Reader) -> LimitBody { LimitBody { limit: database.state().drift_limit } }

fn set_limit(manager: Staff<Text>, request: Request, new: LimitBody) -> Response {
  database.write(request, manager, (state, tx) => {
    access.check_manager(tx)
    state.drift_limit = new.limit
    http.json_of(200, new)
  })
}

data MaxAgeBody is Json { hours: MaxAgeHours }

fn show_max_age(_: Reader) -> MaxAgeBody { MaxAgeBody { hours: database.state().max_age_hours } }

fn set_max_age(manager: Staff<Text>, request: Request, new: MaxAgeBody) -> Response {
  database.write(request, manager, (state, tx) => {
    access.check_manager(tx)
    state.max_age_hours = new.hours
    http.json_of(200, new)
  })
}

const usual_window = 24h

data Window is http.Query { since: Moment? }

type Status = drifting | unreadable | too_few_calibrations | overdue | steady
data ReadingView { taken_at: Moment, rate: Estimate }
data SwingView { bit: Int, error: Misreading, lowest: ReadingView, highest: ReadingView }

data DetectorDrift {
  name: Text,
  status: Status,
  last_calibrated_at: Moment?,
  swings: List<SwingView>,
}

data DriftReport is Json {
  limit: Limit,
  max_age_hours: Int,
  since: Moment,
  detectors: List<DetectorDrift>,
}

fn show_drift(_: Staff<Text>, request: Request, window: Window) -> DriftReport {
  now = Clock.now()
  since = window.since else (now - usual_window)
  database.read(request, state => DriftReport {
    limit: state.drift_limit,
    max_age_hours: state.max_age_hours,
    since,
    detectors: state.detectors.all().keys().map(name => drift_of(state, name, since, now)),
  })
}

fn drift_of(state: State, name: Str, since: Moment, now: Moment) -> DetectorDrift {
  spec compared = timeline.recent(state, name, since)
  claim (result.status is :drifting) == not swings.all_agree(compared, state.drift_limit)
  claim (result.status is :steady | :overdue)
    == (swings.all_agree(compared, state.drift_limit)
      and (every one in compared { bracket.can_undo(one) })
      and compared.size >= 2)

  claim if result.status is :steady { is_up_to_date(state, name, now) }
  claim if result.status is :overdue { not is_up_to_date(state, name, now) }

  calibrations = timeline.recent(state, name, since)
  found = swings.beyond_limit(calibrations, state.drift_limit)
  status: Status = if not found.is_empty() {
    :drifting
  } else if calibrations.any(calibration => not calibration.is_readable()) {
    :unreadable
  } else if calibrations.size < 2 {
    :too_few_calibrations
  } else if now - calibrations[0].taken_at > state.max_age() {
    :overdue
  } else {
    :steady
  }

  DetectorDrift {
    name,
    status,
    last_calibrated_at: calibrations.first()?.taken_at,
    swings: found.map(swing => SwingView {
      bit: swing.bit,
      error: swing.kind,
      lowest: view_of(swing.lowest),
      highest: view_of(swing.highest),
    }),
  }
}

// Some calibration of the detector's is no more than the maximum age behind the clock.
spec fn is_up_to_date(state: State, name: Str, now: Moment) -> Bool {
  any time: Moment {
    state.error_rates.row((name, time)) is not none and now - time <= 1h * state.max_age_hours
  }
}

fn view_of(reading: Reading) -> ReadingView {
  ReadingView {
    taken_at: reading.taken_at,
    rate: estimate.frequency(reading.rate.misread, reading.rate.trials),
  }
}
