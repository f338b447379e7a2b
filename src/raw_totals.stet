// Adds up stored batches as they were sent.
import ./counts { count_of, Totals, Width }
import ./state { BatchKey, State }

pub fn totals_of(state: State, keys: [BatchKey], bits: Width) -> Totals {
  claim result.bits == bits and result.repetitions == repetitions_in(state, keys)
  claim every outcome, count in result.counts { count == count_in(state, keys, outcome) }

  var totals = Totals.new(bits)
  for done, key in keys {
    invariant totals.bits == bits and totals.repetitions == repetitions_in(state, keys[..done])
    invariant every outcome, count in totals.counts {
      count == count_in(state, keys[..done], outcome)
    }

    batch = state.batches.get(key) else panic("the key is from the index")
    totals.add(batch.counts)
  }

  totals
}

pub spec fn repetitions_in(state: State, keys: [BatchKey]) -> Int {
  keys.sum(key => if state.batches.row(key) is some(batch) {
    Int(batch.counts.repetitions)
  } else {
    0
  })
}

pub spec fn count_in(state: State, keys: [BatchKey], outcome: Int) -> Int {
  keys.sum(key => if state.batches.row(key) is some(batch) {
    count_of(batch.counts.tallies, outcome)
  } else {
    0
  })
}
