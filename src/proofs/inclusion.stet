// Lemmas which show that the order of an experiment's batches makes no difference to its claims.
part of inclusion

proof fn order_is_ignored<T: Sums>(
  state: State,
  limit: Limit,
  a: [BatchKey],
  b: [BatchKey],
  pooled: Pool<T>,
  left_out: Map<Text, Amount>,
) {
  require is_permutation(a, b),
    has_pooled(pooled, state, limit, a),
    has_left_out(left_out, state, limit, a)

  claim has_pooled(pooled, state, limit, b) and has_left_out(left_out, state, limit, b)

  prove every reason: Exclusion {
    are_same_batches(
      state,
      with_reason(state, limit, a, reason),
      with_reason(state, limit, b, reason),
    )
  } by {
    same_with_reason(state, limit, a, b, reason)
  }

  permutation_map(
    with_reason(state, limit, a, none),
    with_reason(state, limit, b, none),
    key => source_of(state, key),
  )
}

proof fn same_with_reason(
  state: State,
  limit: Limit,
  a: [BatchKey],
  b: [BatchKey],
  reason: Exclusion?,
) {
  require is_permutation(a, b)

  claim are_same_batches(
    state,
    with_reason(state, limit, a, reason),
    with_reason(state, limit, b, reason),
  )
}

spec fn are_same_batches(state: State, a: [BatchKey], b: [BatchKey]) -> Bool {
  is_permutation(a, b) and a.size == b.size and repetitions_in(state, a) == repetitions_in(state, b)
}
