// Keys, and who may use each route.
import json
import tasks
import server/access_test { Customer }
import server/request_search
import server/scenarios { anonymous }
import server/two_worlds
import /src/main { with_server }
import ./helpers/clients {
  holder_of, Lab, manager, new_instrument, new_lab, new_researcher, register_experiment,
}
import ./helpers/examples { example_runs }
import ./helpers/uploading { at, batch_of, calibration_of, hours_ago, misreading, record, send }

with scenarios

test "a key works until it's revoked, and is shown only once" {
  with_server(() => {
    issued = manager().post("/keys", `{"label":"ann","role":"researcher"}`)
    ann = holder_of(issued)
    expect ann.get("/detectors").status() == 200
    listed = manager().get("/keys")
    expect listed.text_at("keys.0.label") == "ann" and not listed.contains(issued.text_at("key"))

    expect manager().delete("/keys/{issued.text_at("id")}").status() == 204
    expect ann.get("/detectors").status() == 401
    expect manager().delete("/keys/{issued.text_at("id")}").status() == 404
  })
}

test "an instrument's key needs a detector that exists" {
  with_server(() => {
    expect manager().post("/keys", `{"label":"a","role":"instrument"}`).status() == 400
    expect manager().post("/keys", `{"label":"a","role":"researcher","detector":"d"}`).status()
      == 400
    expect manager().post("/keys", `{"label":"a","role":"instrument","detector":"d"}`).status()
      == 404
  })
}

test "nobody but the manager can tell that a key was issued" {
  set_time_limit(120s)
  two_worlds.run(with_server, worlds => {
    Lab { ann, fridge } = new_lab(1)
    record(fridge, calibration_of(at(0), misreading(100, 500)))
    record(fridge, batch_of("a", at(1), [("0", 1)]))
    _ = worlds.secretly(
      owner: manager(),
      outsiders: [ann, fridge, anonymous()],
      () => manager().post("/keys", `{"label":"spare","role":"instrument","detector":"fridge"}`),
    )
  })
}

test "a batch whose key is revoked on the way is recorded only if it's acknowledged" {
  with_server(() => {
    Lab { ann, fridge } = new_lab(1)
    id = manager().get("/keys").text_at("keys.1.id")
    statuses = simulate(only: [], () => tasks.map_index(2, i => {
      if i == 0 {
        send(fridge, batch_of("a", at(1), [("0", 1)])).status()
      } else {
        manager().delete("/keys/{id}").status()
      }
    }))

    expect (statuses[0], statuses[1], ann.get("/experiments/bell/raw").int_at("batches")) is (
      201,
      204,
      1,
    ) | (401, 204, 0)
    expect send(fridge, batch_of("b", at(1), [("0", 1)])).status() == 401
  })
}

test "only the manager sets up the lab, and an instrument reads nothing" {
  with_server(() => {
    (ann, instrument) = (new_researcher("ann"), new_instrument("fridge", 2))
    for client in [ann, instrument] {
      expect client.post("/detectors", `{"name":"d","bits":1}`).status() == 403
      expect client.post("/keys", `{"label":"a","role":"researcher"}`).status() == 403
      expect client.get("/keys").status() == 403
    }

    listed = manager().get("/keys")
    expect ["0.role", "1.role", "1.detector"].map(path => listed.text_at("keys.{path}"))
      == ["researcher", "instrument", "fridge"]
    expect instrument.get("/detectors").status() == 403
    expect ann.get("/detectors").json_at("detectors") == `[{"name":"fridge","bits":2}]`
  })
}

test "only a detector's own instrument can post its batches" {
  with_server(() => {
    lab = new_lab(1)
    body = json.encode(batch_of("a", at(1), [("0", 1)]))
    for client in [lab.ann, manager(), new_instrument("other", 1)] {
      expect client.post("/detectors/fridge/batches", body).status() == 403
    }
  })
}

// The lab shares all of its data, so the next two tests are about roles. They find each route by
// themselves, and start from the requests that work here.
fn set_up_group(name: Str) -> Customer {
  detector = "{name}-fridge"
  (researcher, instrument) = (new_researcher(name), new_instrument(detector, 1))
  _ = register_experiment(researcher, name, 1)
  for hour in [0, 2] {
    record(instrument, calibration_of(at(hour), misreading(100, 500)))
  }

  record(instrument, calibration_of(hours_ago(0), example_runs))
  record(instrument, batch_of(name, at(1), [("0", 1), ("1", 1)], experiment: name))
  _ = researcher.get("/detectors/{detector}/batches/{name}")
  _ = researcher.get("/detectors/{detector}/calibrations/{at(0)}")
  for results in [
    "raw?bits=0", "corrected?bits=0", "expectation?terms=Z", "expectation?terms=I:2",
    "corrected?drift_limit=0.01", "expectation?terms=Z&drift_limit=0.01",
    "batches?drift_limit=0.01",
  ] {
    _ = researcher.get("/experiments/{name}/{results}")
  }

  _ = manager().put("/limit", `{"limit":0.02}`)
  _ = manager().put("/max-age", `{"hours":168}`)
  Customer {
    people: [researcher, instrument],
    staff: [manager()],
    staff_only: ["/keys/*", "/drift", "POST /detectors", "PUT /limit", "PUT /max-age"],
    refused: [
      (instrument, "GET /* except /healthz"),
      (instrument, "POST /experiments"),
      (researcher, "POST /detectors/:detector/batches"),
      (researcher, "POST /detectors/:detector/calibrations"),
    ],
  }
}

test "each route refuses those who may not use it" {
  set_time_limit(5m)
  access_test.run(with_server, set_up_group, [:shared("/*")])
}

test "no sequence of requests breaks a rule, panics or gets a 500" (seed: request_search.Seed) {
  request_search.run(with_server, seed, set_up_group)
}
