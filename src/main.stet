// The Qubit Readout Ledger. NOTES.md lists the rules that must always hold, and README.md says what
// checks each of them.

import cores
import settings
import system
import server/config
import server/http
import server/saved_state
import ./access
import ./batches
import ./calibrations
import ./detectors
import ./drift
import ./experiments
import ./keys
import ./results
import ./state { database }

fn add_routes(edit router: http.Router<Text>) {
  detectors.add_routes(edit router)
  keys.add_routes(edit router)
  batches.add_routes(edit router)
  experiments.add_routes(edit router)
  results.add_routes(edit router)
  calibrations.add_routes(edit router)
  drift.add_routes(edit router)
  router.health("/healthz", () => true)
}

fn main() {
  system.private_file_modes()  // so that this machine's other users can't read what it saves
  host = settings.host("HOST") else "127.0.0.1"
  port = settings.port("PORT") else 8080
  managers = config.tokens_from_env("MANAGER_TOKENS")
  http_config = http.Config { max_body: 65_536, staff_role: access.manager_role }

  // Check the settings first, since opening the data may upgrade it, and that can't be undone.
  http_config.validate(host)
  with saved_state.Store = database.open() {
    cores.each(config.core_count(port), _ => {
      http.serve(
        host,
        port,
        http_config,
        request => access.sign_in(managers, request),
        http.coded_errors,
        add_routes,
        store: database.upkeep(),
      )
    })
  }
}
