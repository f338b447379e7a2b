// The routes with which the manager issues and revokes researchers' and instruments' keys.
import codec
import error
import json { Json }
import server/auth
import server/http { Created, Reply, Request, Response, Staff }
import server/verbs { Verbs }
import ./access
import ./state { database, AccessKey, Holder, Label, Name }

pub fn add_routes(edit router: http.Router<Text>) {
  router.write("POST /keys", issue)
  router.read("GET /keys", list)
  router.write("DELETE /keys/:id", revoke)
}

type Role = researcher | instrument
data NewKey is Json { label: Label, role: Role, detector: Name? }
data KeyView is Json { id: Text, label: Text, role: Role, detector: Text? }
data KeyList is Json { keys: List<KeyView> }

fn view(id: Str, key: AccessKey) -> KeyView {
  match key.holder {
    :researcher => KeyView { id, label: key.label, role: :researcher, detector: none }
    :instrument(detector) => KeyView { id, label: key.label, role: :instrument, detector }
  }
}

fn issue(manager: Staff<Text>, request: Request, new: NewKey) -> Response {
  holder: Holder = match (new.role, new.detector) {
    (:researcher, none) => :researcher
    (:instrument, some(detector)) => :instrument(detector)
    else =>
      fail error.bad_request("An instrument's key names a detector, and a researcher's doesn't.")
  }

  token = auth.new_token()
  database.write(request, manager, (state, tx) => {
    access.check_manager(tx)
    if holder is :instrument(detector) { _ = state.detector(detector) }
    id = tx.new_id()
    key = AccessKey { label: new.label, holder, hash: codec.hex(token.hash) }
    state.keys.insert(id, key)
    Created(view(id, key)).respond().with_token("key", token)
  })
}

fn list(_: Staff<Text>, request: Request) -> KeyList {
  database.read(request, state => KeyList {
    keys: state.keys.all().map(row => view(row.key(), row.value())),
  })
}

fn revoke(manager: Staff<Text>, request: Request, id: Str) -> Response {
  database.write(request, manager, (state, tx) => {
    access.check_manager(tx)
    if not state.keys.has(id) { fail error.not_found("There's no such key.") }
    state.keys.remove(id)
    http.empty(204)
  })
}
