// The routes that show an experiment's results. They're worked out from the raw counts each time.
import json { Json }
import server/http { Request }
import server/verbs { Verbs }
import ./access { Reader }
import ./bracket { Exclusion, Limit }
import ./counts { count_of, is_outcome, number_of, Totals, Width }
import ./estimate { Estimate }
import ./pool { Pool }
import ./state { BatchKey, database, State }
import ./timeline

pub fn add_routes(edit router: http.Router<Text>) {
  // These go through all of an experiment's batches.
  router.with(http.Options { cpu: 60s, time_limit: 90s }, group => {
    group.read("GET /experiments/:experiment/raw", show_raw)
    group.read("GET /experiments/:experiment/corrected", show_corrected)
  })
}

data RawOutcome { count: Int, frequency: Estimate }

// `outcomes` has every possible outcome, unless there are no batches.
data RawResults is Json { batches: Int, repetitions: Int, outcomes: Map<Text, RawOutcome> }

fn show_raw(_: Reader, request: Request, experiment: Str) -> RawResults {
  database.read(request, state => raw_results(state, experiment))
}

fn raw_results(state: State, experiment: Str) -> RawResults {
  spec own = state.batches_of(experiment)
  claim succeeds == (state.experiments.row(experiment) is not none)
  claim if succeeds {
    result.batches == own.size and result.repetitions == repetitions_in(state, own)
  }

  claim if succeeds and result.repetitions > 0 {
    state.experiments.row(experiment)?.bits is some(bits)
      and lists_every_outcome(result.outcomes, bits)
  }

  claim if succeeds {
    every text, shown in result.outcomes {
      shown.count == count_in(state, own, number_of(text))
        and shown.frequency.value == F64(shown.count) / F64(result.repetitions)
    }
  }

  claim if succeeds {
    result.outcomes.entry_list().sum(entry => entry.value.count) == result.repetitions
  }

  keys = state.batch_keys(experiment)
  totals = totals_of(state, keys, state.experiment(experiment).bits)
  outcomes = if totals.repetitions == 0 {
    Map<Text, RawOutcome>()
  } else {
    by_outcome(totals.bits, totals.counts.map(count => RawOutcome {
      count,
      frequency: estimate.frequency(count, totals.repetitions),
    }))
  }

  RawResults { batches: keys.size, repetitions: totals.repetitions, outcomes }
}

fn totals_of(state: State, keys: [BatchKey], bits: Width) -> Totals {
  claim result.bits == bits and result.repetitions == repetitions_in(state, keys)
  claim every outcome, count in result.counts { count == count_in(state, keys, outcome) }

  var totals = Totals.new(bits)
  for done, key in keys {
    invariant totals.bits == bits and totals.repetitions == repetitions_in(state, keys[..done])
    invariant every outcome, count in totals.counts {
      count == count_in(state, keys[..done], outcome)
    }

    batch = state.batches.get(key) else panic("the key is from the index")
    totals.add(batch.counts)
  }

  totals
}

spec fn repetitions_in(state: State, keys: [BatchKey]) -> Int {
  keys.sum(key => if state.batches.row(key) is some(batch) {
    Int(batch.counts.repetitions)
  } else {
    0
  })
}

spec fn count_in(state: State, keys: [BatchKey], outcome: Int) -> Int {
  keys.sum(key => if state.batches.row(key) is some(batch) {
    count_of(batch.counts.tallies, outcome)
  } else {
    0
  })
}

// Puts each value under the text of its outcome.
fn by_outcome<T: Copy + Owned>(bits: Width, values: [T]) -> Map<Text, T> {
  require values.size == counts.outcome_count(bits)

  claim lists_every_outcome(result, bits)
  claim identical(result.entry_list().map(entry => entry.value), values)

  var labeled = Map<Text, T>()
  for outcome, value in values {
    invariant identical(labeled.entry_list().map(entry => entry.value), values[..outcome])
    invariant every at, entry in labeled.entry_list() {
      is_outcome(entry.key, bits) and number_of(entry.key) == at
    }

    labeled[counts.outcome_text(outcome, bits)] = value
  }

  labeled
}

spec fn lists_every_outcome<T: Copy + Owned>(outcomes: Map<Text, T>, bits: Width) -> Bool {
  outcomes.size == 1 << bits and every at, entry in outcomes.entry_list() {
    is_outcome(entry.key, bits) and number_of(entry.key) == at
  }
}

data Amount { batches: Int = 0, repetitions: Int = 0 }

// `left_out` is by reason. `outcomes` has every possible outcome, unless no batch is included.
data CorrectedResults is Json {
  limit: Limit,
  included: Amount,
  left_out: Map<Text, Amount>,
  outcomes: Map<Text, Estimate>,
}

fn show_corrected(_: Reader, request: Request, experiment: Str) -> CorrectedResults {
  database.read(request, state => corrected_results(state, experiment))
}

fn corrected_results(state: State, experiment: Str) -> CorrectedResults {
  // Whatever is pooled is a stored batch, with the calibrations that really were around it.
  claim before Pool.add(_, detector, added, around) {
    any id: Text {
      state.batches.row((detector, id)) is some(stored)
        and stored.counts == added
        and timeline.is_bracket_of(state, detector, stored.taken_at, around)
    }
  }

  bits = state.experiment(experiment).bits
  var pooled = Pool.new(bits)
  var left_out = Map.of(Exclusion.all, reason => (Text(reason.name), Amount {}))
  for row in state.batches.all_by(it => it.in_order).under(experiment) {
    (detector, _) = row.key()
    batch = row.value()
    match timeline.verdict_at(state, detector, batch.taken_at) {
      :included(around) => pooled.add(detector, batch.counts, around)
      :left_out(reason) => {
        edit amount = left_out[reason.name]
        amount.batches += 1
        amount.repetitions += batch.counts.repetitions
      }
    }
  }

  included = Amount { batches: pooled.batches, repetitions: pooled.repetitions }
  var outcomes = Map<Text, Estimate>()
  for outcome, found in pooled.finish() { outcomes[counts.outcome_text(outcome, bits)] = found }
  CorrectedResults { limit: state.drift_limit, included, left_out, outcomes }
}
