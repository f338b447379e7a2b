// Goes through an experiment's batches, and either pools each one or counts why it's left out.
import ./bracket { Bracket, Exclusion, Limit }
import ./counts { Counts }
import ./pool { Pool, Source, Sums }
import ./raw_totals { repetitions_in }
import ./selection { Selection }
import ./state { BatchKey, State }
import ./timeline

part proofs/inclusion

pub data Amount { batches: Int = 0, repetitions: Int = 0 }

// The index `in_order` has this order too, but a proof doesn't know that it gives each row once.
pub fn in_pooling_order(state: State, keys: [BatchKey]) -> List<BatchKey> {
  claim is_permutation(result, keys)

  keys.sorted_by(key => {
    taken_at =
      state.batches.read(key, batch => batch.taken_at) else panic("the key is from the index")
    (key.0, taken_at)
  })
}

pub fn pool_batches<T: Sums>(
  state: State,
  limit: Limit,
  keys: [BatchKey],
  chosen: Selection,
  take sums: T,
) -> (Pool<T>, Map<Text, Amount>) {
  proved require limit <= state.drift_limit

  claim result.0.chosen == chosen
  claim has_pooled(result.0, state, limit, keys) and has_left_out(result.1, state, limit, keys)
  claim result.0.batches + batches_left_out(result.1) == keys.size
  claim result.0.repetitions + repetitions_left_out(result.1) == repetitions_in(state, keys)

  var pooled = Pool.new(chosen, sums)
  var left_out = Map.of(Exclusion.all, reason => (Text(reason.name), Amount {}))
  for done, key in keys {
    spec good = with_reason(state, limit, keys[..done], none)

    invariant identical(
      pooled.sources.map(source => some(source)),
      good.map(each => source_of(state, each)),
    )
    invariant pooled.batches == good.size and pooled.repetitions == repetitions_in(state, good)
    invariant has_left_out(left_out, state, limit, keys[..done])
    invariant pooled.batches + batches_left_out(left_out) == done
    invariant pooled.repetitions + repetitions_left_out(left_out)
      == repetitions_in(state, keys[..done])

    (detector, _) = key
    batch = state.batches.get(key) else panic("the key is from the index")
    match timeline.verdict_at(state, detector, batch.taken_at, limit) {
      :included(around) => pooled.add(detector, batch.counts, around)
      :left_out(reason) => {
        edit amount = left_out[reason.name]
        amount.batches += 1
        amount.repetitions += batch.counts.repetitions
      }
    }
  }

  (pooled, left_out)
}

pub spec fn is_stored_with(
  state: State,
  limit: Limit,
  detector: Str,
  batch: Counts,
  around: Bracket,
) -> Bool {
  any id: Text {
    state.batches.row((detector, id)) is some(stored)
      and stored.counts == batch
      and timeline.is_bracket_of(state, detector, stored.taken_at, limit, around)
  }
}

// The batches that are left out for this reason. With none, it's those that are included.
pub spec fn with_reason(
  state: State,
  limit: Limit,
  keys: [BatchKey],
  reason: Exclusion?,
) -> [BatchKey] {
  keys.filter(key => reason_for(state, limit, key) == reason)
}

spec fn reason_for(state: State, limit: Limit, key: BatchKey) -> Exclusion? {
  timeline.reason_at(state, key.0, (try state.batches.row(key)).taken_at, limit)
}

spec fn source_of(state: State, key: BatchKey) -> Source? {
  batch = try state.batches.row(key)
  Source { detector: key.0, taken_at: batch.taken_at, counts: batch.counts }
}

pub spec fn Amount.is_of(self, state: State, keys: [BatchKey]) -> Bool {
  @batches == keys.size and @repetitions == repetitions_in(state, keys)
}

pub spec fn has_pooled<T: Sums>(
  pooled: Pool<T>,
  state: State,
  limit: Limit,
  keys: [BatchKey],
) -> Bool {
  good = with_reason(state, limit, keys, none)
  is_permutation(pooled.sources.map(source => some(source)), good.map(key => source_of(state, key)))
    and pooled.batches == good.size
    and pooled.repetitions == repetitions_in(state, good)
}

pub spec fn has_left_out(
  left_out: Map<Text, Amount>,
  state: State,
  limit: Limit,
  keys: [BatchKey],
) -> Bool {
  every reason: Exclusion {
    left_out.get(reason.name) is some(amount)
      and amount.is_of(state, with_reason(state, limit, keys, reason))
  }
}

pub spec fn batches_left_out(left_out: Map<Text, Amount>) -> Int {
  left_out.entry_list().sum(entry => entry.value.batches)
}

pub spec fn repetitions_left_out(left_out: Map<Text, Amount>) -> Int {
  left_out.entry_list().sum(entry => entry.value.repetitions)
}
