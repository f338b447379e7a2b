// Setting up the lab: its detectors, experiments, limit and maximum age.
import json
import server/scenarios { anonymous, kill, power_loss, start }
import /src/main { with_server }
import ./helpers/clients { Lab, manager, new_lab, new_researcher, register_experiment }
import ./helpers/reading { expect_bad_field, float_at, refusal }
import ./helpers/uploading { at, calibration_of, misreading, send }

with scenarios

test "a detector's name is taken for good" {
  with_server(() => {
    detector = `{"name":"fridge-1","bits":2}`
    expect anonymous().post("/detectors", detector).status() == 401
    expect manager().post("/detectors", detector).status() == 201
    kill()
    start([])
    expect manager().post("/detectors", detector).status() == 409
  })
}

test "a detector needs a plain name and 1 to 12 bits" {
  with_server(() => {
    for body in [
      `{"name":"a","bits":0}`,
      `{"name":"a","bits":13}`,
      `{"name":"..","bits":1}`,
      `{"name":"a/b","bits":1}`,
      `{"name":"","bits":1}`,
    ] {
      expect manager().post("/detectors", body).status() == 400
    }
  })
}

test "an experiment's name has up to 64 characters, is case-sensitive, and is taken for good" {
  with_server(() => {
    ann = new_researcher("ann")
    for name in ["b", "a", "B", "x".repeat(64)] {
      expect register_experiment(ann, name, 1).status() == 201
    }

    expect_bad_field(register_experiment(ann, "x".repeat(65), 1), "name")
    expect refusal(register_experiment(ann, "a", 1)) == (409, "taken")
  })
}

test "only the manager sets the maximum age, to a whole number of hours from 1 to 8,760" {
  with_server(() => {
    Lab { ann, fridge } = new_lab(1)
    for client in [ann, fridge] { expect client.put("/max-age", `{"hours":1}`).status() == 403 }
    for body in [
      `{"hours":0}`,
      `{"hours":8761}`,
      `{"hours":1.5}`,
      `{}`,
      `{"hours":null}`,
      `{"hours":"1"}`,
      `{"hours":1,"days":1}`,
    ] {
      expect manager().put("/max-age", body).status() == 400
    }

    expect ann.get("/max-age").body == `{"hours":168}`
    for hours in [1, 8_760] {
      body = json.object().put("hours", hours).finish()
      reply = manager().put("/max-age", body)
      expect reply.status() == 200 and reply.body == body
      expect ann.get("/max-age").body == body
      expect ann.get("/experiments/bell/corrected").int_at("max_age_hours") == hours
      expect manager().get("/drift").int_at("max_age_hours") == hours
    }
  })
}

test "whatever fails, an acknowledged maximum age is kept" {
  with_server(() => {
    reply = simulate(() => manager().put("/max-age", `{"hours":24}`))
    power_loss()
    start([])
    hours = manager().get("/max-age").int_at("hours")
    expect hours == 24 or (hours == 168 and reply.end is not :status(200))
  })
}

test "whatever fails, an acknowledged limit or revocation is kept" {
  with_server(() => {
    Lab { ann, fridge } = new_lab(1)
    id = manager().get("/keys").text_at("keys.1.id")
    (limited, revoked) =
      simulate(() => (manager().put("/limit", `{"limit":0.5}`), manager().delete("/keys/{id}")))
    power_loss()
    start([])
    if limited.end is :status(200) { expect float_at(ann.get("/limit"), "limit") == 0.5 }
    if revoked.end is :status(204) {
      expect send(fridge, calibration_of(at(1), misreading(100, 500))).status() == 401
    }
  })
}
