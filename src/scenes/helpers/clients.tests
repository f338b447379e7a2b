// The people and instruments who call the server in a scene.
import json
import server/scenarios { as_user, Reply, TestClient }
import /src/main { manager_token }

pub fn manager() -> TestClient {
  as_user("mia").with_header("authorization", "Bearer {manager_token}")
}

pub fn holder_of(issued: Reply) -> TestClient {
  as_user(issued.text_at("label")).with_login(issued, token_at: "key")
}

pub fn new_researcher(name: Str) -> TestClient {
  holder_of(
    manager().post("/keys", json.object().put("label", name).put("role", "researcher").finish())
  )
}

// Registers a detector, and returns its instrument.
pub fn new_instrument(name: Str, bits: Int) -> TestClient {
  expect manager()
      .post("/detectors", json.object().put("name", name).put("bits", bits).finish())
      .status()
    == 201
  key = json.object().put("label", name).put("role", "instrument").put("detector", name).finish()
  holder_of(manager().post("/keys", key))
}

pub fn register_experiment(researcher: TestClient, name: Str, bits: Int) -> Reply {
  researcher.post("/experiments", json.object().put("name", name).put("bits", bits).finish())
}

// A researcher, and a detector called "fridge" whose batches go to the experiment "bell".
pub data Lab { ann: TestClient, fridge: TestClient }

pub fn new_lab(bits: Int) -> Lab {
  ann = new_researcher("ann")
  expect register_experiment(ann, "bell", bits).status() == 201
  Lab { ann, fridge: new_instrument("fridge", bits) }
}
