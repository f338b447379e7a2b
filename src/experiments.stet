// The routes that register experiments. An experiment is what batches are pooled by.
import error
import json { Json }
import server/http { Created, Reply, Request, Response }
import server/verbs { Verbs }
import ./access { Reader }
import ./counts { Width }
import ./options { Paging }
import ./state { database, Experiment, Name }

pub fn add_routes(edit router: http.Router<Text>) {
  router.write("POST /experiments", create)
  router.read("GET /experiments", list)
}

data NewExperiment is Json { name: Name, bits: Width }
data ExperimentView is Json { name: Text, bits: Int, batches: Int }
data ExperimentPage is Json { experiments: List<ExperimentView>, next: Text? }

fn create(reader: Reader, request: Request, new: NewExperiment) -> Response {
  database.write(request, reader.caller, (state, _) => {
    if state.experiments.has(new.name) {
      fail error.conflict("An experiment has that name.", code: "taken")
    }

    state.experiments.insert(new.name, Experiment { bits: new.bits })
    Created(new).respond()
  })
}

fn list(_: Reader, request: Request, paging: Paging) -> ExperimentPage {
  database.read(request, state => {
    page = state.experiments.all().page(paging.cursor, paging.limit, (name, experiment) => {
      ExperimentView { name, bits: experiment.bits, batches: state.batch_count(name) }
    })

    ExperimentPage { experiments: page.items, next: page.next }
  })
}
