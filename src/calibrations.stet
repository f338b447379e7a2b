// The routes that record calibrations, and show a detector's error rates over time.
import error
import json { Json }
import server/http { Request, Response }
import server/verbs { Verbs }
import ./access { Instrument, Reader }
import ./counts { Count, Repetitions, Width }
import ./estimate { Estimate }
import ./options { Paging }
import ./rates { BitErrors, Run }
import ./state { database, earliest_time, State }
import ./uploads { Saved }

pub fn add_routes(edit router: http.Router<Text>) {
  router.with(
    uploads.options,
    group => group.write("POST /detectors/:detector/calibrations", record),
  )
  router.read("GET /detectors/:detector/calibrations", list)
  router.read("GET /detectors/:detector/calibrations/:taken_at", show)
}

data NewRun { prepared: Text, repetitions: Repetitions, counts: Map<Text, Count> }
type NewRuns = List<NewRun> where it.size <= rates.max_runs
data NewCalibration is Json { taken_at: Moment, runs: NewRuns }

data BitView { zero_as_one: Estimate, one_as_zero: Estimate }
data RatesView is Json { taken_at: Moment, bits: List<BitView> }
data RatesPage is Json { calibrations: List<RatesView>, next: Text? }

fn rates_view(taken_at: Moment, measured: [BitErrors]) -> RatesView {
  bits = measured.map(bit => BitView {
    zero_as_one: estimate.frequency(bit.zero_as_one.misread, bit.zero_as_one.trials),
    one_as_zero: estimate.frequency(bit.one_as_zero.misread, bit.one_as_zero.trials),
  })

  RatesView { taken_at, bits }
}

fn read_run(bits: Width, sent: NewRun) -> Run {
  claim succeeds == is_valid_run(bits, sent)
  claim if succeeds { is_as_sent(result, sent) }

  prepared = counts.parse_outcome(sent.prepared, bits) else fail uploads.bad_outcome()
  Run { prepared, counts: uploads.read_counts(bits, sent.repetitions, sent.counts) }
}

fn record(instrument: Instrument, request: Request, new: NewCalibration) -> Response {
  database.write(request, instrument.caller, (state, tx) => {
    access.check_instrument(state, tx.user_id, instrument.detector)
    (saved, measured) = save(edit state, instrument.detector, new, tx.now)
    http.json_of(saved.status, rates_view(new.taken_at, measured))
  })
}

// A detector has one calibration for each moment, which is how one that's sent again is recognized.
fn save(
  edit state: State,
  detector: Str,
  new: NewCalibration,
  now: Moment,
) -> (Saved, List<BitErrors>) {
  // An accepted calibration is in the ledger as it was sent, even if it was taken for a repeat.
  claim if succeeds {
    state.calibrations.row((detector, new.taken_at)) is some(stored)
      and stored.size == new.runs.size
      and every i, run in stored { is_as_sent(run, new.runs[i]) }
  }

  // A new one is stored with the rates that it measured.
  claim if succeeds and (old state.calibrations).row((detector, new.taken_at)) is none {
    state.detectors.row(detector)?.bits is some(bits)
      and state.calibrations.row((detector, new.taken_at)) is some(stored)
      and state.error_rates.row((detector, new.taken_at)) is some(found)
      and rates.are_rates_of(found, bits, stored)
  }

  claim if (old state.calibrations).row((detector, new.taken_at)) is none {
    succeeds == is_valid(old state, detector, new, now)
  }

  bits = state.detector(detector).bits
  uploads.check_time(new.taken_at, now)
  runs = new.runs.map(sent => read_run(bits, sent))
  measured = rates.measure(bits, runs) else fail error.bad_request(
    "Each bit has to be prepared as 0 in one run and as 1 in another.",
    code: "incomplete",
  )

  key = (Text(detector), new.taken_at)
  if state.calibrations.get(key) is some(recorded) {
    if recorded == runs { return (:already, measured) }
    fail error.conflict("A different calibration was taken at that time.", code: "taken")
  }

  uploads.check_not_too_early(new.taken_at)
  state.calibrations.insert(key, runs)
  state.error_rates.insert(key, measured)
  (:now, measured)
}

spec fn is_as_sent(run: Run, sent: NewRun) -> Bool {
  run.prepared == counts.number_of(sent.prepared)
    and run.counts.repetitions == sent.repetitions
    and run.counts.has_just(sent.counts)
}

spec fn is_valid(state: State, detector: Str, new: NewCalibration, now: Moment) -> Bool {
  state.detectors.row(detector)?.bits is some(bits)
    and earliest_time <= new.taken_at <= now + 5m
    and (every sent in new.runs { is_valid_run(bits, sent) })
    and every bit in 0..bits {
      every truth in 0..=1 {
        any sent in new.runs {
          rates.digit_at(counts.number_of(sent.prepared), bit, bits) == truth
        }
      }
    }
}

spec fn is_valid_run(bits: Int, sent: NewRun) -> Bool {
  counts.is_outcome(sent.prepared, bits)
    and counts.is_well_formed(bits, sent.repetitions, sent.counts)
}

fn list(_: Reader, request: Request, detector: Str, paging: Paging) -> RatesPage {
  database.read(request, state => {
    _ = state.detector(detector)
    newest_first = state.error_rates.all().under(detector).reversed()
    page = newest_first.page(
      paging.cursor,
      paging.limit,
      ((_, taken_at), measured) => rates_view(taken_at, measured),
    )
    RatesPage { calibrations: page.items, next: page.next }
  })
}

data RunView { prepared: Text, repetitions: Int, counts: Map<Text, Int> }
data CalibrationView is Json { taken_at: Moment, runs: List<RunView> }

fn show(_: Reader, request: Request, detector: Str, taken_at: Moment) -> CalibrationView {
  database.read(request, state => {
    recorded = state.calibrations.get((detector, taken_at))
      else fail error.not_found("There's no such calibration.")
    runs = recorded.map(run => RunView {
      prepared: counts.outcome_text(run.prepared, run.counts.bits),
      repetitions: run.counts.repetitions,
      counts: run.counts.by_text(),
    })

    CalibrationView { taken_at, runs }
  })
}
