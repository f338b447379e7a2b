// The routes for the lab's limit on drift.
import json { Json }
import server/http { Request, Response, Staff }
import server/verbs { Verbs }
import ./access { Reader }
import ./bracket { Limit }
import ./state { database }

pub fn add_routes(edit router: http.Router<Text>) {
  router.read("GET /limit", show_limit)
  router.write("PUT /limit", set_limit)
}

data LimitBody is Json { limit: Limit }

fn show_limit(_: Reader) -> LimitBody { LimitBody { limit: database.state().drift_limit } }

fn set_limit(manager: Staff<Text>, request: Request, new: LimitBody) -> Response {
  database.write(request, manager, (state, _) => {
    state.drift_limit = new.limit
    http.json_of(200, new)
  })
}
