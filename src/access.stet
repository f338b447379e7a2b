// Who is calling. A handler's first parameter says which callers it accepts: `Staff` is the
// manager, `Reader` is a researcher or the manager, and `Instrument` is a detector's instrument.
import codec
import error
import server/auth
import server/config
import server/http
import server/verbs
import ./state { database, Holder, State }

const instrument_role = 0
const researcher_role = 1
pub const manager_role = 2

pub type Reader = verbs.HasRole<Text, researcher_role>

fn role_of(holder: Holder) -> Int {
  claim result < manager_role

  match holder {
    :researcher => researcher_role
    :instrument(_) => instrument_role
  }
}

// The manager's tokens come from a setting. Everyone else has a key that the manager issued, and
// is known by that key's id.
pub fn sign_in(managers: config.Tokens, request: http.SignInRequest) -> auth.SignIn<Text> {
  if auth.verify_token(request.bearer(), managers) is some(proof) {
    return auth.by_proof(proof, manager_role)
  }

  auth.by_hash(request.bearer(), hash => {
    (id, key) = database.state().keys.find(it => it.hash, codec.hex(hash)) else return :unknown
    :found(id, role_of(key.holder))
  })
}

// Returns none unless this is an instrument's key.
pub fn detector_of(state: State, key_id: Str) -> Text? {
  :instrument(detector) = (try state.keys.get(key_id)).holder else return none
  detector
}

// The instrument of the detector that the path names.
pub check Instrument { pub readonly caller: http.SignedIn<Text>, pub readonly detector: Text }

pub data DetectorPath { detector: Text }

pub Instrument is verbs.Caller<Text> {
  checks = ["instrument of this detector"]

  fn admit(
    take by: http.SignedIn<Text>,
    given: DetectorPath,
    edit _tx: verbs.NoDatabase,
  ) -> Instrument {
    if detector_of(database.state(), by.id) != given.detector {
      fail error.forbidden("Only this detector's instrument can post its counts.")
    }

    Instrument { caller: by, detector: given.detector }
  }
}
