// The stored data, and the rules that every change to it has to pass.
import error
import server/saved_state { Tx }
import server/store
import ./access
import ./bracket { Limit }
import ./counts { Counts, Width }
import ./rates { BitErrors, Run }

// Names appear in paths, so they have only characters that need no escaping.
pub type Name = Text
  where is_name(it), "must be 1 to 64 letters, digits, '-', '_' or '.', and not begin with '.'"

const name_characters =
  ascii_set_where(c => c is 'a'..='z' | 'A'..='Z' | '0'..='9' | '-' | '_' | '.')

fn is_name(text: Str) -> Bool {
  1 <= text.size <= 64 and not text.starts_with(".") and text.skip(0, name_characters) == text.size
}

pub data Detector { bits: Width }
pub data Experiment { bits: Width }

// 2010-01-01T00:00:00Z. An earlier time is from a clock that was reset. Old data can have one.
pub const earliest_time = Moment.from_seconds(1_262_304_000)

pub data Batch { experiment: Text, taken_at: Moment, counts: Counts }

pub data BatchIndexes {
  experiment: store.Index<Text>,
  in_order: store.Index<(Text, Text, Moment)>,  // by experiment, detector and time
}

pub BatchIndexes is store.Indexes<(Text, Text), Batch> {
  fn add_keys(edit self, key: (Text, Text), batch: Batch) {
    @experiment.add(batch.experiment)
    @in_order.add((batch.experiment, key.0, batch.taken_at))
  }
}

pub type Label = Text where 1 <= it.size <= 200

// An instrument's key is for one detector, which it names.
pub type Holder = researcher | instrument(Text)
pub data AccessKey { label: Label, holder: Holder, hash: Text }
pub data KeyIndexes { hash: store.Index<Text> }

pub KeyIndexes is store.Indexes<Text, AccessKey> {
  fn add_keys(edit self, _id: Text, key: AccessKey) { @hash.add_unique(key.hash) }
}

// How far in time a calibration may be from a batch, or from the present, and still be trusted.
pub type MaxAgeHours = Int where 1 <= it <= 8_760

pub type State {
  pub drift_limit: Limit = 0.02,
  pub max_age_hours: MaxAgeHours = 168,
  pub detectors: store.Table<Text, Detector> = store.Table(),
  pub keys: store.Table<Text, AccessKey, store.InMemory, KeyIndexes> = store.Table(),
  pub experiments: store.Table<Text, Experiment> = store.Table(),
  // A batch's key is its detector and its id.
  pub batches: store.Table<(Text, Text), Batch, store.InMemory, BatchIndexes> = store.Table(),
  // A calibration's key is its detector and its time. Its error rates are kept under the same key,
  // so that looking them up doesn't copy its counts.
  pub calibrations: store.Table<(Text, Moment), List<Run>> = store.Table(),
  pub error_rates: store.Table<(Text, Moment), List<BitErrors>> = store.Table(),
}

pub State is store.Tables

pub const database = saved_state.Database<State>.new()

pub fn State.max_age(self) -> Duration { 1h * @max_age_hours }

pub fn State.detector(self, name: Str) -> Detector {
  @detectors.get(name) else fail error.not_found("There's no such detector.")
}

pub fn State.experiment(self, name: Str) -> Experiment {
  @experiments.get(name) else fail error.not_found("There's no such experiment.")
}

pub fn State.batch_count(self, experiment: Str) -> Int {
  @batches.count_by(it => it.experiment, experiment)
}

pub type BatchKey = (Text, Text)

// The keys of an experiment's batches, as a search of the whole table would find them.
pub spec fn State.batches_of(self, experiment: Str) -> [BatchKey] {
  @batches.entries().filter(((_, batch)) => batch.experiment == experiment).map(((key, _)) => key)
}

pub fn State.batch_keys(self, experiment: Str) -> List<BatchKey> {
  claim is_permutation(result, @batches_of(experiment))

  keys = @batches.all_with_key(it => it.experiment, experiment).keys()
  proof same_keys_are_permutation(keys, @batches_of(experiment))
  keys
}

proof fn same_keys_are_permutation(a: [BatchKey], b: [BatchKey]) {
  require a.all_distinct(key => key), b.all_distinct(key => key)
  require every key in a { b.has(key) }
  require every key in b { a.has(key) }

  claim is_permutation(a, b)
}

pub State is saved_state.Stored {
  // A key can be revoked while a request that used it is still running.
  fn check_caller(self, user: saved_state.AppUser, _now: Moment) {
    if user.key_hash is not none and not @keys.has(user.id) {
      fail error.new(401, code: "key_revoked")
    }
  }

  fn rules(before: State, after: State, edit tx: Tx) {
    // A new table won't compile until it's listed here.
    State {
      drift_limit,
      max_age_hours,
      detectors,
      keys,
      experiments,
      batches,
      calibrations,
      error_rates,
    } = after

    is_unaltered = batches.all_old_rows(before.batches, _ => false)
      and calibrations.all_old_rows(before.calibrations, _ => false)
      and error_rates.all_old_rows(before.error_rates, _ => false)
      and detectors.all_old_rows(before.detectors, _ => false)
      and experiments.all_old_rows(before.experiments, _ => false)
    kept_unaltered = tx.keeps_rule("what was recorded is never changed or removed", is_unaltered)
    proved require kept_unaltered

    own = access.detector_of(before, tx.user_id)
    by_instrument = batches.all_changes(before.batches, ((detector, _), _, _) => own == detector)
      and calibrations.all_changes(before.calibrations, ((detector, _), _, _) => own == detector)
    kept_by_instrument =
      tx.keeps_rule("only a detector's own instrument records its counts", by_instrument)
    proved require kept_by_instrument

    late_enough = batches.all_changes(before.batches, (_, _, saved) => {
      batch = saved else return true
      batch.taken_at >= earliest_time
    }) and calibrations.all_changes(before.calibrations, (key, _, _) => key.1 >= earliest_time)

    kept_late_enough = tx.keeps_rule("nothing new is from before 2010", late_enough)
    proved require kept_late_enough

    widths_match = batches.all_changes(before.batches, ((detector, _), _, saved) => {
      batch = saved else return true
      detectors.get(detector)?.bits == batch.counts.bits
        and experiments.get(batch.experiment)?.bits == batch.counts.bits
    })

    kept_widths_match =
      tx.keeps_rule("a batch is as wide as its detector and its experiment", widths_match)
    proved require kept_widths_match

    rates_match = calibrations.all_changes(
      before.calibrations,
      (key, _, _) => after.has_true_rates(key),
    ) and error_rates.all_changes(before.error_rates, (key, _, _) => after.has_true_rates(key))
    kept_rates_match =
      tx.keeps_rule("error rates are those that their calibration measured", rates_match)
    proved require kept_rates_match

    is_manager = tx.role >= access.manager_role
    by_manager = detectors.all_changes(before.detectors, (_, _, _) => is_manager)
      and keys.all_changes(before.keys, (_, _, _) => is_manager)
      and (is_manager or drift_limit == before.drift_limit)
      and (is_manager or max_age_hours == before.max_age_hours)
    kept_by_manager = tx.keeps_rule("only the manager sets up the lab", by_manager)
    proved require kept_by_manager

    check_quotas(before, after, edit tx)
  }
}

fn State.has_true_rates(self, key: (Text, Moment)) -> Bool {
  detector = @detectors.get(key.0) else return false
  runs = @calibrations.get(key) else return false
  @error_rates.get(key) is some(saved) and rates.measure(detector.bits, runs) == saved
}

// A request can run into these, so each has a message for its 409.
fn check_quotas(before: State, after: State, edit tx: Tx) {
  tx.guard_rule(
    "the lab's lists are within their quotas",
    after.detectors.size() <= 1_000
      and after.keys.size() <= 10_000
      and after.experiments.size() <= 1_000_000,
    message: "The lab can have 1,000 detectors, 10,000 keys and 1,000,000 experiments.",
  )

  // An experiment's results are worked out from all of its batches, in one request.
  tx.guard_rule(
    "an experiment is within its quota of batches",
    after.batches.all_new_values(
      before.batches,
      batch => batch.experiment,
      name => after.batch_count(name) <= 50_000,
    ),
    message: "An experiment can have 50,000 batches.",
  )
}
