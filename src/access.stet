// Who is calling. A handler's first parameter says which callers it accepts: `Staff` is the
// manager, `Reader` is a researcher or the manager, and `Instrument` is a detector's instrument.
import codec
import error
import server/auth
import server/config
import server/http
import server/saved_state { Tx }
import server/verbs
import ./state { database, Holder, State }

const instrument_role = 0
const researcher_role = 1
pub const manager_role = 2

pub type Reader = verbs.HasRole<Text, researcher_role>

fn role_of(holder: Holder) -> Int {
  claim result < manager_role
  claim (result >= researcher_role) == (holder is :researcher)

  match holder {
    :researcher => researcher_role
    :instrument(_) => instrument_role
  }
}

// The manager's tokens come from a setting. Everyone else has a key that the manager issued, and
// is known by that key's id.
pub fn sign_in(managers: config.Tokens, request: http.SignInRequest) -> auth.SignIn<Text> {
  claim if result is :known(caller) and caller.role >= manager_role {
    any auth.verify_token(_, tokens) returned some(_) { identical(tokens, managers) }
  }

  if auth.verify_token(request.bearer(), managers) is some(proof) {
    return auth.by_proof(proof, manager_role)
  }

  auth.by_hash(request.bearer(), hash => {
    (id, key) = database.state().keys.find(it => it.hash, codec.hex(hash)) else return :unknown
    :found(id, role_of(key.holder))
  })
}

// Returns none unless this is an instrument's key.
pub fn detector_of(state: State, key_id: Str) -> Text? {
  claim every name: Text { (result == name) == is_instrument_of(state, key_id, name) }

  :instrument(detector) = (try state.keys.get(key_id)).holder else return none
  detector
}

pub spec fn is_instrument_of(state: State, key_id: Str, detector: Str) -> Bool {
  state.keys.row(key_id)?.holder is some(:instrument(own)) and own == detector
}

// A proof can't see which caller a handler took. So a change that needs one of these two roles
// tests for it again, on the user that the change is made for.
pub fn check_instrument(state: State, key_id: Str, detector: Str) {
  claim succeeds == is_instrument_of(state, key_id, detector)

  if detector_of(state, key_id) != detector {
    fail error.forbidden("Only this detector's instrument can post its counts.")
  }
}

pub fn check_manager(tx: Tx) {
  if tx.role < manager_role { fail error.forbidden("Only the manager can set up the lab.") }
}

// The instrument of the detector that the path names.
pub check Instrument { pub readonly caller: http.SignedIn<Text>, pub readonly detector: Text }

pub data DetectorPath { detector: Text }

pub Instrument is verbs.Caller<Text> {
  checks = ["instrument of this detector"]

  fn admit(
    take by: http.SignedIn<Text>,
    given: DetectorPath,
    edit _tx: verbs.NoDatabase,
  ) -> Instrument {
    check_instrument(database.state(), by.id, given.detector)
    Instrument { caller: by, detector: given.detector }
  }
}
