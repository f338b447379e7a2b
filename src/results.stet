// The routes that show an experiment's results. They're worked out from the raw counts each time.
import json { Json }
import server/http { Request }
import server/verbs { Verbs }
import ./access { Reader }
import ./bracket { Exclusion, Limit }
import ./counts { Totals }
import ./estimate { Estimate }
import ./pool { Pool }
import ./state { database, State }
import ./timeline

pub fn add_routes(edit router: http.Router<Text>) {
  // These go through all of an experiment's batches.
  router.with(http.Options { cpu: 60s, time_limit: 90s }, group => {
    group.read("GET /experiments/:experiment/raw", show_raw)
    group.read("GET /experiments/:experiment/corrected", show_corrected)
  })
}

data RawOutcome { count: Int, frequency: Estimate }

// `outcomes` has every possible outcome, unless there are no batches.
data RawResults is Json { batches: Int, repetitions: Int, outcomes: Map<Text, RawOutcome> }

fn show_raw(_: Reader, request: Request, experiment: Str) -> RawResults {
  database.read(request, state => raw_results(state, experiment))
}

fn raw_results(state: State, experiment: Str) -> RawResults {
  var totals = Totals.new(state.experiment(experiment).bits)
  for row in state.batches.all_with_key(it => it.experiment, experiment) {
    totals.add(row.value().counts)
  }

  var outcomes = Map<Text, RawOutcome>()
  if totals.repetitions > 0 {
    for outcome, count in totals.counts {
      frequency = estimate.frequency(count, totals.repetitions)
      outcomes[counts.outcome_text(outcome, totals.bits)] = RawOutcome { count, frequency }
    }
  }

  RawResults { batches: state.batch_count(experiment), repetitions: totals.repetitions, outcomes }
}

data Amount { batches: Int = 0, repetitions: Int = 0 }

// `left_out` is by reason. `outcomes` has every possible outcome, unless no batch is included.
data CorrectedResults is Json {
  limit: Limit,
  included: Amount,
  left_out: Map<Text, Amount>,
  outcomes: Map<Text, Estimate>,
}

fn show_corrected(_: Reader, request: Request, experiment: Str) -> CorrectedResults {
  database.read(request, state => corrected_results(state, experiment))
}

fn corrected_results(state: State, experiment: Str) -> CorrectedResults {
  // Whatever is pooled is a stored batch, with the calibrations that really were around it.
  claim before Pool.add(_, detector, added, around) {
    any id: Text {
      state.batches.row((detector, id)) is some(stored)
        and stored.counts == added
        and timeline.is_bracket_of(state, detector, stored.taken_at, around)
    }
  }

  bits = state.experiment(experiment).bits
  var pooled = Pool.new(bits)
  var left_out = Map.of(Exclusion.all, reason => (Text(reason.name), Amount {}))
  for row in state.batches.all_by(it => it.in_order).under(experiment) {
    (detector, _) = row.key()
    batch = row.value()
    match timeline.verdict_at(state, detector, batch.taken_at) {
      :included(around) => pooled.add(detector, batch.counts, around)
      :left_out(reason) => {
        edit amount = left_out[reason.name]
        amount.batches += 1
        amount.repetitions += batch.counts.repetitions
      }
    }
  }

  included = Amount { batches: pooled.batches, repetitions: pooled.repetitions }
  var outcomes = Map<Text, Estimate>()
  for outcome, found in pooled.finish() { outcomes[counts.outcome_text(outcome, bits)] = found }
  CorrectedResults { limit: state.drift_limit, included, left_out, outcomes }
}
