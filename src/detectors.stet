// The routes that register the lab's detectors.
import error
import json { Json }
import server/http { Created, Reply, Request, Response, Staff }
import server/verbs { Verbs }
import ./access { Reader }
import ./counts { Width }
import ./state { database, Detector, Name }

pub fn add_routes(edit router: http.Router<Text>) {
  router.write("POST /detectors", create)
  router.read("GET /detectors", list)
}

data DetectorBody is Json { name: Name, bits: Width }
data DetectorView is Json { name: Text, bits: Int }
data DetectorList is Json { detectors: List<DetectorView> }

fn create(manager: Staff<Text>, request: Request, new: DetectorBody) -> Response {
  database.write(request, manager, (state, tx) => {
    access.check_manager(tx)
    if state.detectors.has(new.name) {
      fail error.conflict("A detector has that name.", code: "taken")
    }

    state.detectors.insert(new.name, Detector { bits: new.bits })
    Created(new).respond()
  })
}

fn list(_: Reader, request: Request) -> DetectorList {
  database.read(request, state => DetectorList {
    detectors: state.detectors.all()
      .map(row => DetectorView { name: row.key(), bits: row.value().bits }),
  })
}
