// The routes that show an experiment's results. They're worked out from the raw counts each time.
import json { Json }
import server/http { Request }
import server/verbs { Verbs }
import ./access { Reader }
import ./counts { Totals }
import ./estimate { Estimate }
import ./state { database, State }

pub fn add_routes(edit router: http.Router<Text>) {
  // These go through all of an experiment's batches.
  router.with(http.Options { cpu: 60s, time_limit: 90s }, group => {
    group.read("GET /experiments/:experiment/raw", show_raw)
  })
}

data RawOutcome { count: Int, frequency: Estimate }

// `outcomes` has every possible outcome, unless there are no batches.
data RawResults is Json { batches: Int, repetitions: Int, outcomes: Map<Text, RawOutcome> }

fn show_raw(_: Reader, request: Request, experiment: Str) -> RawResults {
  database.read(request, state => raw_results(state, experiment))
}

fn raw_results(state: State, experiment: Str) -> RawResults {
  var totals = Totals.new(state.experiment(experiment).bits)
  for row in state.batches.all_with_key(it => it.experiment, experiment) {
    totals.add(row.value().counts)
  }

  var outcomes = Map<Text, RawOutcome>()
  if totals.repetitions > 0 {
    for outcome, count in totals.counts {
      frequency = estimate.frequency(count, totals.repetitions)
      outcomes[counts.outcome_text(outcome, totals.bits)] = RawOutcome { count, frequency }
    }
  }

  RawResults { batches: state.batch_count(experiment), repetitions: totals.repetitions, outcomes }
}
