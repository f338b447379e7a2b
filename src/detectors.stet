// The routes that register the lab's detectors.
import error
import json { Json }
import server/http { Created, Reply, Request, Response, Staff }
import server/verbs { Verbs }
import ./state { database, Detector, Name, Width }

pub fn add_routes(edit router: http.Router<Text>) { router.write("POST /detectors", create) }

data DetectorBody is Json { name: Name, bits: Width }

fn create(manager: Staff<Text>, request: Request, new: DetectorBody) -> Response {
  database.write(request, manager, (state, _) => {
    if state.detectors.has(new.name) {
      fail error.conflict("A detector has that name.", code: "taken")
    }

    state.detectors.insert(new.name, Detector { bits: new.bits })
    Created(new).respond()
  })
}
