// Goes through an experiment's batches, and either pools each one or counts why it's left out.
// Corrected probabilities and expectation values both come from here, so they agree on that.
import ./bracket { Bracket, Exclusion, Limit }
import ./counts { Counts }
import ./pool { Pool, Source, Sums }
import ./raw_totals { repetitions_in }
import ./selection { Selection }
import ./state { BatchKey, State }
import ./timeline

part proofs/inclusion

pub data Amount { batches: Int = 0, repetitions: Int = 0 }

// What a reply says about the batches behind its corrected results. `left_out` is by reason.
pub data Inclusion {
  limit: Limit,
  max_age_hours: Int,
  included: Amount,
  left_out: Map<Text, Amount>,
}

// `keys` has all of the experiment's batches, even those that were left out.
pub data Pooled<T: Sums> { keys: List<BatchKey>, pool: Pool<T>, inclusion: Inclusion }

pub fn pool_experiment<T: Sums>(
  state: State,
  experiment: Str,
  limit: Limit,
  chosen: Selection,
  take sums: T,
) -> Pooled<T> {
  proved require limit <= state.drift_limit

  spec own = state.batches_of(experiment)
  claim is_permutation(result.keys, own)
  claim result.pool.chosen == chosen
  claim identical(result.pool.sums.question(), (old sums).question())
  claim has_pooled(result.pool, state, limit, own)
  claim result.inclusion.accounts_for(state, limit, own)

  keys = in_pooling_order(state, state.batch_keys(experiment))
  (pool, left_out) = pool_batches(state, limit, keys, chosen, sums)
  proof order_is_ignored(state, limit, keys, own, pool, left_out)

  included = Amount { batches: pool.batches, repetitions: pool.repetitions }
  inclusion = Inclusion { limit, max_age_hours: state.max_age_hours, included, left_out }
  Pooled { keys, pool, inclusion }
}

// The index `in_order` has this order too, but a proof doesn't know that it gives each row once.
fn in_pooling_order(state: State, keys: [BatchKey]) -> List<BatchKey> {
  claim is_permutation(result, keys)

  keys.sorted_by(key => {
    taken_at =
      state.batches.read(key, batch => batch.taken_at) else panic("the key is from the index")
    (key.0, taken_at)
  })
}

fn pool_batches<T: Sums>(
  state: State,
  limit: Limit,
  keys: [BatchKey],
  chosen: Selection,
  take sums: T,
) -> (Pool<T>, Map<Text, Amount>) {
  proved require limit <= state.drift_limit

  claim result.0.chosen == chosen and identical(result.0.sums.question(), (old sums).question())
  claim has_pooled(result.0, state, limit, keys) and has_left_out(result.1, state, limit, keys)
  claim result.0.batches + batches_left_out(result.1) == keys.size
  claim result.0.repetitions + repetitions_left_out(result.1) == repetitions_in(state, keys)

  var pooled = Pool.new(chosen, sums)
  var left_out = Map.of(Exclusion.all, reason => (Text(reason.name), Amount {}))
  for done, key in keys {
    spec good = with_reason(state, limit, keys[..done], none)

    invariant identical(pooled.sums.question(), (old sums).question())
    invariant identical(
      pooled.sources.map(source => some(source)),
      good.map(each => source_of(state, each)),
    )
    invariant pooled.batches == good.size and pooled.repetitions == repetitions_in(state, good)
    invariant has_left_out(left_out, state, limit, keys[..done])
    invariant pooled.batches + batches_left_out(left_out) == done
    invariant pooled.repetitions + repetitions_left_out(left_out)
      == repetitions_in(state, keys[..done])

    (detector, _) = key
    batch = state.batches.get(key) else panic("the key is from the index")
    match timeline.verdict_at(state, detector, batch.taken_at, limit) {
      :included(around) => pooled.add(detector, batch.counts, around)
      :left_out(reason) => {
        edit amount = left_out[reason.name]
        amount.batches += 1
        amount.repetitions += batch.counts.repetitions
      }
    }
  }

  (pooled, left_out)
}

// Each batch is counted as included, or under the reason why it isn't. Together they come to the
// raw totals. None of this depends on which bits or terms were asked about.
pub spec fn Inclusion.accounts_for(self, state: State, limit: Limit, keys: [BatchKey]) -> Bool {
  @limit == limit
    and @max_age_hours == state.max_age_hours
    and @included.is_of(state, with_reason(state, limit, keys, none))
    and has_left_out(@left_out, state, limit, keys)
    and @included.batches + batches_left_out(@left_out) == keys.size
    and @included.repetitions + repetitions_left_out(@left_out) == repetitions_in(state, keys)
}

// It's a stored batch, with the calibrations that really were around it. Whatever limit the read
// has, they show no more drift than the lab allows, and neither is too long before or after it.
pub spec fn may_be_pooled(
  state: State,
  limit: Limit,
  detector: Str,
  batch: Counts,
  around: Bracket,
) -> Bool {
  is_stored_with(state, limit, detector, batch, around)
    and bracket.agree(around.before, around.after, state.drift_limit)
    and (around.before.taken_at - around.batch_time).abs() <= 1h * state.max_age_hours
    and (around.after.taken_at - around.batch_time).abs() <= 1h * state.max_age_hours
}

spec fn is_stored_with(
  state: State,
  limit: Limit,
  detector: Str,
  batch: Counts,
  around: Bracket,
) -> Bool {
  any id: Text {
    state.batches.row((detector, id)) is some(stored)
      and stored.counts == batch
      and timeline.is_bracket_of(state, detector, stored.taken_at, limit, around)
  }
}

// The batches that are left out for this reason. With none, it's those that are included.
spec fn with_reason(
  state: State,
  limit: Limit,
  keys: [BatchKey],
  reason: Exclusion?,
) -> [BatchKey] {
  keys.filter(key => reason_for(state, limit, key) == reason)
}

spec fn reason_for(state: State, limit: Limit, key: BatchKey) -> Exclusion? {
  timeline.reason_at(state, key.0, (try state.batches.row(key)).taken_at, limit)
}

spec fn source_of(state: State, key: BatchKey) -> Source? {
  batch = try state.batches.row(key)
  Source { detector: key.0, taken_at: batch.taken_at, counts: batch.counts }
}

spec fn Amount.is_of(self, state: State, keys: [BatchKey]) -> Bool {
  @batches == keys.size and @repetitions == repetitions_in(state, keys)
}

// The batches that have no reason to be left out are each pooled once, and no others are.
pub spec fn has_pooled<T: Sums>(
  pooled: Pool<T>,
  state: State,
  limit: Limit,
  keys: [BatchKey],
) -> Bool {
  good = with_reason(state, limit, keys, none)
  is_permutation(pooled.sources.map(source => some(source)), good.map(key => source_of(state, key)))
    and pooled.batches == good.size
    and pooled.repetitions == repetitions_in(state, good)
}

spec fn has_left_out(
  left_out: Map<Text, Amount>,
  state: State,
  limit: Limit,
  keys: [BatchKey],
) -> Bool {
  every reason: Exclusion {
    left_out.get(reason.name) is some(amount)
      and amount.is_of(state, with_reason(state, limit, keys, reason))
  }
}

spec fn batches_left_out(left_out: Map<Text, Amount>) -> Int {
  left_out.entry_list().sum(entry => entry.value.batches)
}

spec fn repetitions_left_out(left_out: Map<Text, Amount>) -> Int {
  left_out.entry_list().sum(entry => entry.value.repetitions)
}
