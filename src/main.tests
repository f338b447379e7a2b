// These tests run the real server on a simulated network, disk and clock.
import server/scenarios { TestClient, anonymous, as_user, kill, start }

with scenarios

const manager_token = "a-long-token-for-the-manager"

fn with_server(scene: fn()) {
  scenarios.run(main, settings: ["MANAGER_TOKENS=mia:{manager_token}"], scene)
}

fn manager() -> TestClient {
  as_user("mia").with_header("authorization", "Bearer {manager_token}")
}

test "a detector's name is taken for good" {
  with_server(() => {
    detector = `{"name":"fridge-1","bits":2}`
    expect anonymous().post("/detectors", detector).status() == 401
    expect manager().post("/detectors", detector).status() == 201
    kill()
    start([])
    expect manager().post("/detectors", detector).status() == 409
  })
}

test "a detector needs a plain name and 1 to 12 bits" {
  with_server(() => {
    for body in [
      `{"name":"a","bits":0}`,
      `{"name":"a","bits":13}`,
      `{"name":"..","bits":1}`,
      `{"name":"a/b","bits":1}`,
      `{"name":"","bits":1}`,
    ] {
      expect manager().post("/detectors", body).status() == 400
    }
  })
}
