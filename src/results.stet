// The routes that show an experiment's results. They're worked out from the raw counts each time.
// src/options.stet has the order of their refusals, and says why `drift_limit` comes as a Later.
import format { Flat }
import json { Json }
import server/http { Later, Request }
import server/verbs { Verbs }
import ./access { Reader }
import ./bracket { Limit }
import ./counts { is_outcome, number_of, Width }
import ./estimate { Estimate, Mean }
import ./expectation { is_in_range, ScoreSums }
import ./inclusion { has_pooled, Inclusion, may_be_pooled, pool_experiment, Pooled }
import ./options { BitsQuery, LimitQuery, TermsQuery }
import ./pool { Pool }
import ./probabilities { OutcomeSums }
import ./raw_totals { count_in, repetitions_in, totals_of }
import ./scores { Scores }
import ./selection { Selection }
import ./state { database, State }

pub fn add_routes(edit router: http.Router<Text>) {
  // These go through all of an experiment's batches.
  router.with(http.Options { cpu: 60s, time_limit: 90s }, group => {
    group.read("GET /experiments/:experiment/raw", show_raw)
    group.read("GET /experiments/:experiment/corrected", show_corrected)
    group.read("GET /experiments/:experiment/expectation", show_expectation)
  })
}

data RawOutcome { count: Int, frequency: Estimate }

// `outcomes` has every possible outcome, unless there are no batches.
data RawResults is Json { batches: Int, repetitions: Int, outcomes: Map<Text, RawOutcome> }

fn show_raw(_: Reader, request: Request, experiment: Str, query: BitsQuery) -> RawResults {
  database.read(request, state => {
    chosen = options.chosen_bits(state, experiment, query)

    // `drift_limit` changes no raw value, so one query can serve for both kinds of results.
    options.refuse_others<BitsQuery, LimitQuery>(request)
    raw_results(state, experiment, chosen)
  })
}

fn raw_results(state: State, experiment: Str, chosen: Selection) -> RawResults {
  spec own = state.batches_of(experiment)
  spec full_counts =
    range_list(0, 1 << chosen.full_width).map(outcome => count_in(state, own, outcome))
  claim result.batches == own.size and result.repetitions == repetitions_in(state, own)
  claim if result.repetitions > 0 { lists_every_outcome(result.outcomes, chosen.width()) }
  claim every text, shown in result.outcomes {
    shown.count == counts.sum_matching(full_counts, chosen, number_of(text))
      and shown.frequency.value == F64(shown.count) / F64(result.repetitions)
  }

  claim if chosen.is_whole() {
    every text, shown in result.outcomes { shown.count == count_in(state, own, number_of(text)) }
  }

  claim result.outcomes.entry_list().sum(entry => entry.value.count) == result.repetitions

  keys = state.batch_keys(experiment)
  full = totals_of(state, keys, chosen.full_width)
  prove full.counts == full_counts

  totals = full.narrowed(chosen)
  outcomes = if totals.repetitions == 0 {
    Map<Text, RawOutcome>()
  } else {
    by_outcome(totals.bits, totals.counts.map(count => RawOutcome {
      count,
      frequency: estimate.frequency(count, totals.repetitions),
    }))
  }

  RawResults { batches: keys.size, repetitions: totals.repetitions, outcomes }
}

// `outcomes` has every possible outcome, unless no batch is included.
data CorrectedResults is Json { inclusion: Flat<Inclusion>, outcomes: Map<Text, Estimate> }

fn show_corrected(
  _: Reader,
  request: Request,
  experiment: Str,
  query: BitsQuery,
  asked: Later<LimitQuery>,
) -> CorrectedResults {
  database.read(request, state => {
    chosen = options.chosen_bits(state, experiment, query)
    limit = options.applied_limit(state.drift_limit, asked.read())
    options.refuse_others<BitsQuery, LimitQuery>(request)
    corrected_results(state, experiment, chosen, limit)
  })
}

fn corrected_results(
  state: State,
  experiment: Str,
  chosen: Selection,
  limit: Limit,
) -> CorrectedResults {
  proved require limit <= state.drift_limit

  spec own = state.batches_of(experiment)
  claim result.inclusion.value.accounts_for(state, limit, own)
  claim before Pool.add(_, detector, added, around) {
    may_be_pooled(state, limit, detector, added, around)
  }

  claim before Pool<OutcomeSums>.finish(pooled) {
    has_pooled(pooled, state, limit, own) and pooled.chosen == chosen
  }

  claim any Pool<OutcomeSums>.finish(_) returned estimates {
    identical(result.outcomes.entry_list().map(entry => entry.value), estimates else [])
  }

  claim if result.inclusion.value.included.repetitions > 0 {
    lists_every_outcome(result.outcomes, chosen.width())
  }

  bits = chosen.width()
  Pooled { pool, inclusion, .. } =
    take pool_experiment(state, experiment, limit, chosen, OutcomeSums.new(bits))
  outcomes = pool.finish().map(estimates => by_outcome(bits, estimates)) else Map<Text, Estimate>()
  CorrectedResults { inclusion: Flat(inclusion), outcomes }
}

data ExpectationResults is Json { inclusion: Flat<Inclusion>, raw: Mean?, corrected: Mean? }

fn show_expectation(
  _: Reader,
  request: Request,
  experiment: Str,
  query: TermsQuery,
  asked: Later<LimitQuery>,
) -> ExpectationResults {
  database.read(request, state => {
    scores = options.chosen_scores(state, experiment, query)
    limit = options.applied_limit(state.drift_limit, asked.read())
    options.refuse_others<TermsQuery, LimitQuery>(request)
    expectation_results(state, experiment, scores, limit)
  })
}

fn expectation_results(
  state: State,
  experiment: Str,
  scores: Scores,
  limit: Limit,
) -> ExpectationResults {
  proved require limit <= state.drift_limit

  spec own = state.batches_of(experiment)
  claim result.inclusion.value.accounts_for(state, limit, own)
  claim before Pool.add(_, detector, added, around) {
    may_be_pooled(state, limit, detector, added, around)
  }

  claim before Pool<ScoreSums>.finish(pooled) { has_pooled(pooled, state, limit, own) }
  claim any Pool<ScoreSums>.finish(_) returned mean { identical(result.corrected, mean) }
  claim (result.corrected is none) == (result.inclusion.value.included.repetitions == 0)
  claim if result.corrected is some(mean) { is_in_range(mean, scores) }

  claim before expectation.raw_mean(_, totals) {
    every outcome, count in totals.counts { count == count_in(state, own, outcome) }
  }

  claim (result.raw is none) == (repetitions_in(state, own) == 0)
  claim if result.raw is some(mean) { is_in_range(mean, scores) }

  all_bits = Selection.whole(scores.bits)
  Pooled { keys, pool, inclusion } =
    take pool_experiment(state, experiment, limit, all_bits, ScoreSums.new(scores))

  ExpectationResults {
    inclusion: Flat(inclusion),
    raw: expectation.raw_mean(scores, totals_of(state, keys, scores.bits)),
    corrected: pool.finish(),
  }
}

// Puts each value under the text of its outcome.
fn by_outcome<T: Copy + Owned>(bits: Width, values: [T]) -> Map<Text, T> {
  require values.size == counts.outcome_count(bits)

  claim lists_every_outcome(result, bits)
  claim identical(result.entry_list().map(entry => entry.value), values)

  var labeled = Map<Text, T>()
  for outcome, value in values {
    invariant identical(labeled.entry_list().map(entry => entry.value), values[..outcome])
    invariant every at, entry in labeled.entry_list() {
      is_outcome(entry.key, bits) and number_of(entry.key) == at
    }

    labeled[counts.outcome_text(outcome, bits)] = value
  }

  labeled
}

spec fn lists_every_outcome<T: Copy + Owned>(outcomes: Map<Text, T>, bits: Width) -> Bool {
  outcomes.size == 1 << bits and every at, entry in outcomes.entry_list() {
    is_outcome(entry.key, bits) and number_of(entry.key) == at
  }
}
