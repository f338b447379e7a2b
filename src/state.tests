// These tests break each rule in `State.rules` on purpose, which the routes never do.

const noon = Moment.from_seconds(1_800_000_000)

fn zeros(bits: Width, repetitions: counts.Repetitions) -> Counts {
  Counts.parse(bits, repetitions, Map.of_pairs([("0".repeat(bits), counts.Count(repetitions))]))
}

fn batch(bits: Width = 1, repetitions: counts.Repetitions = 5) -> Batch {
  Batch { experiment: "bell", taken_at: noon, counts: zeros(bits, repetitions) }
}

fn calibrate(edit state: State, taken_at: Moment) {
  runs: List<Run> = [
    Run { prepared: 0, counts: zeros(1, 5) },
    Run { prepared: 1, counts: zeros(1, 5) },
  ]
  state.error_rates.put(("north", taken_at), rates.measure(1, runs) else panic("it has both runs"))
  state.calibrations.put(("north", taken_at), runs)
}

// Each key's id is the name of its holder: the researcher Ann, or a detector.
fn small_lab() -> State {
  var state = State {}
  for name in ["north", "south"] {
    state.detectors.put(name, Detector { bits: 1 })
    state.keys.put(name, AccessKey { label: "key", holder: :instrument(name), hash: name })
  }

  state.keys.put("ann", AccessKey { label: "key", holder: :researcher, hash: "ann" })
  state.experiments.put("bell", Experiment { bits: 1 })
  state.batches.put(("north", "first"), batch())
  calibrate(edit state, noon)
  state
}

fn is_allowed(user: Str, make_edit: fn(edit State)) -> Bool {
  role = match user {
    "manager" => 2
    "ann" => 1
    else => 0
  }

  before = small_lab()
  var after = copy before, tx = saved_state.fake_tx(user, noon, role)
  make_edit(edit after)
  saved_state.run_rules(before, after, edit tx)
  tx.broken_rule is none
}

test "nobody can change or remove what was recorded" {
  user = each("north", "manager")
  expect not is_allowed(user, state => state.batches.remove(("north", "first")))
  expect not is_allowed(user, state => state.batches.put(("north", "first"), batch(1, 6)))
  expect not is_allowed(user, state => state.detectors.put("north", Detector { bits: 2 }))
  expect not is_allowed(user, state => state.experiments.remove("bell"))
  expect not is_allowed(user, state => state.calibrations.remove(("north", noon)))
}

test "only a detector's own instrument records its counts" {
  user = each("north", "south", "ann", "manager", "")
  expect is_allowed(user, state => state.batches.put(("north", "next"), batch()))
    == (user == "north")
  expect is_allowed(user, state => calibrate(edit state, noon + 1h)) == (user == "north")
}

test "nothing new is from before 2010" {
  offset = each(-1us, 0s)
  taken_at = earliest_time + offset
  expect is_allowed("north", state => state.batches.put(("north", "next"), Batch {
    ..batch(),
    taken_at,
  })) == (offset == 0s)

  expect is_allowed("north", state => calibrate(edit state, taken_at)) == (offset == 0s)
}

test "a batch is as wide as its detector and its experiment" {
  expect not is_allowed("north", state => state.batches.put(("north", "next"), batch(2)))
  expect not is_allowed("north", state => state.batches.put(("north", "next"), Batch {
    ..batch(),
    experiment: "other",
  }))
}

test "error rates are those that their calibration measured" {
  expect not is_allowed("north", state => state.error_rates.put(("north", noon + 1h), []))
  expect not is_allowed("north", state => {
    calibrate(edit state, noon + 1h)
    state.error_rates.put(("north", noon + 1h), [])
  })
}

test "only the manager sets up the lab" {
  user = each("north", "ann", "manager")
  expect is_allowed(user, state => state.detectors.put("east", Detector { bits: 1 }))
    == (user == "manager")
  expect is_allowed(user, state => state.drift_limit = 0.5) == (user == "manager")
  expect is_allowed(user, state => state.max_age_hours = 1) == (user == "manager")
  expect is_allowed(user, state => state.keys.remove("south")) == (user == "manager")
}

test "an experiment has a quota of batches" {
  set_time_limit(120s)
  added = each(49_999, 50_000)
  one = batch()
  expect is_allowed(
    "north",
    state => for i in 0..added { state.batches.put(("north", "{i}"), one) },
  ) == (added < 50_000)
}

test "the lab has a quota of detectors" {
  total = each(1_000, 1_001)
  expect is_allowed(
    "manager",
    state => for i in 2..total { state.detectors.put("{i}", Detector { bits: 1 }) },
  ) == (total == 1_000)
}

test "the lab has a quota of keys" {
  total = each(10_000, 10_001)
  expect is_allowed(
    "manager",
    state => for i in 3..total {
      state.keys.put("{i}", AccessKey { label: "key", holder: :researcher, hash: "{i}" })
    },
  ) == (total == 10_000)
}

test "the lab has a quota of experiments" {
  set_time_limit(5m)
  total = each(1_000_000, 1_000_001)
  expect is_allowed(
    "ann",
    state => for i in 1..total { state.experiments.put("{i}", Experiment { bits: 1 }) },
  ) == (total == 1_000_000)
}
