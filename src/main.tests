// These tests run the real server on a simulated network, disk and clock.
import json
import server/scenarios { Reply, TestClient, anonymous, as_user, kill, start }

with scenarios

const manager_token = "a-long-token-for-the-manager"

fn with_server(scene: fn()) {
  scenarios.run(main, settings: ["MANAGER_TOKENS=mia:{manager_token}"], scene)
}

fn manager() -> TestClient {
  as_user("mia").with_header("authorization", "Bearer {manager_token}")
}

fn holder_of(issued: Reply) -> TestClient {
  as_user(issued.text_at("label")).with_login(issued, token_at: "key")
}

fn new_researcher(name: Str) -> TestClient {
  holder_of(
    manager().post("/keys", json.object().put("label", name).put("role", "researcher").finish())
  )
}

// Registers a detector, and returns its instrument.
fn new_instrument(name: Str, bits: Int) -> TestClient {
  expect manager()
      .post("/detectors", json.object().put("name", name).put("bits", bits).finish())
      .status()
    == 201
  key = json.object().put("label", name).put("role", "instrument").put("detector", name).finish()
  holder_of(manager().post("/keys", key))
}

test "a detector's name is taken for good" {
  with_server(() => {
    detector = `{"name":"fridge-1","bits":2}`
    expect anonymous().post("/detectors", detector).status() == 401
    expect manager().post("/detectors", detector).status() == 201
    kill()
    start([])
    expect manager().post("/detectors", detector).status() == 409
  })
}

test "a detector needs a plain name and 1 to 12 bits" {
  with_server(() => {
    for body in [
      `{"name":"a","bits":0}`,
      `{"name":"a","bits":13}`,
      `{"name":"..","bits":1}`,
      `{"name":"a/b","bits":1}`,
      `{"name":"","bits":1}`,
    ] {
      expect manager().post("/detectors", body).status() == 400
    }
  })
}

test "a key works until it's revoked, and is shown only once" {
  with_server(() => {
    issued = manager().post("/keys", `{"label":"ann","role":"researcher"}`)
    ann = holder_of(issued)
    expect ann.get("/detectors").status() == 200
    listed = manager().get("/keys")
    expect listed.text_at("keys.0.label") == "ann" and not listed.contains(issued.text_at("key"))

    expect manager().delete("/keys/{issued.text_at("id")}").status() == 204
    expect ann.get("/detectors").status() == 401
    expect manager().delete("/keys/{issued.text_at("id")}").status() == 404
  })
}

test "an instrument's key needs a detector that exists" {
  with_server(() => {
    expect manager().post("/keys", `{"label":"a","role":"instrument"}`).status() == 400
    expect manager().post("/keys", `{"label":"a","role":"researcher","detector":"d"}`).status()
      == 400
    expect manager().post("/keys", `{"label":"a","role":"instrument","detector":"d"}`).status()
      == 404
  })
}

test "only the manager sets up the lab, and an instrument reads nothing" {
  with_server(() => {
    (ann, instrument) = (new_researcher("ann"), new_instrument("fridge", 2))
    for client in [ann, instrument] {
      expect client.post("/detectors", `{"name":"d","bits":1}`).status() == 403
      expect client.post("/keys", `{"label":"a","role":"researcher"}`).status() == 403
      expect client.get("/keys").status() == 403
    }

    expect instrument.get("/detectors").status() == 403
    expect ann.get("/detectors").json_at("detectors") == `[{"name":"fridge","bits":2}]`
  })
}
