// The stored data, and the rules that every change to it has to pass.
import error
import server/saved_state { Tx }
import server/store
import ./access
import ./counts { Width }

// Names appear in paths, so they have only characters that need no escaping.
pub type Name = Text
  where is_name(it), "must be 1 to 64 letters, digits, '-', '_' or '.', and not begin with '.'"

const name_characters =
  ascii_set_where(c => c is 'a'..='z' | 'A'..='Z' | '0'..='9' | '-' | '_' | '.')

fn is_name(text: Str) -> Bool {
  1 <= text.size <= 64 and not text.starts_with(".") and text.skip(0, name_characters) == text.size
}

pub data Detector { bits: Width }

pub type Label = Text where 1 <= it.size <= 200

// An instrument's key is for one detector, which it names.
pub type Holder = researcher | instrument(Text)
pub data AccessKey { label: Label, holder: Holder, hash: Text }
pub data KeyIndexes { hash: store.Index<Text> }

pub KeyIndexes is store.Indexes<Text, AccessKey> {
  fn add_keys(edit self, _id: Text, key: AccessKey) { @hash.add_unique(key.hash) }
}

pub type State {
  pub detectors: store.Table<Text, Detector> = store.Table(),
  pub keys: store.Table<Text, AccessKey, store.InMemory, KeyIndexes> = store.Table(),
}

pub State is store.Tables

pub const database = saved_state.Database<State>.new()

pub fn State.detector(self, name: Str) -> Detector {
  @detectors.get(name) else fail error.not_found("There's no such detector.")
}

pub State is saved_state.Stored {
  // A key can be revoked while a request that used it is still running.
  fn check_caller(self, user: saved_state.AppUser, _now: Moment) {
    if user.key_hash is not none and not @keys.has(user.id) {
      fail error.new(401, code: "key_revoked")
    }
  }

  fn rules(before: State, after: State, edit tx: Tx) {
    // A new table won't compile until it's listed here.
    State { detectors, keys } = after

    tx.guard_rule(
      "a detector is never changed",
      detectors.all_old_rows(before.detectors, _ => false),
    )

    is_manager = tx.role >= access.manager_role
    by_manager = detectors.all_changes(before.detectors, (_, _, _) => is_manager)
      and keys.all_changes(before.keys, (_, _, _) => is_manager)
    tx.guard_rule("only the manager sets up the lab", by_manager)

    tx.guard_rule(
      "there are at most 1,000 detectors",
      detectors.size() <= 1_000,
      message: "The lab has too many detectors.",
    )

    tx.guard_rule(
      "there are at most 10,000 keys",
      keys.size() <= 10_000,
      message: "The lab has too many keys.",
    )
  }
}
