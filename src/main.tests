// Starting the server, on an empty disk or on data that an older build saved.
//
// A scene is a test that runs the real server on a simulated network, disk and clock. The other
// scenes are in src/scenes, with a file for each subject.
import server/scenarios { start }
import ./scenes/helpers/clients { holder_of, Lab, manager, new_researcher }
import ./scenes/helpers/examples { example_counts, example_runs }
import ./scenes/helpers/reading { batch_statuses }
import ./scenes/helpers/uploading { batch_of, calibration_of, misreading, send, SentBatch, time_of }

with scenarios

pub const manager_token = "a-long-token-for-the-manager"

pub fn with_server(scene: fn()) {
  scenarios.run(main, settings: ["MANAGER_TOKENS=mia:{manager_token}"], scene)
}

// This data was saved by a build that accepted any past time. The detector "fridge" has the example
// calibration at 1970-01-01T00:05 and 2027-01-04T11:00. It has the example batch as "a" in "bell"
// at 2027-01-04T10:00, and as "b" in "early" at 1969-12-31T23:55.
const old_data = embed "../test/old-data/"

fn with_old_data(scene: fn(Lab)) {
  scenarios.run(main, autostart: false, settings: ["MANAGER_TOKENS=mia:{manager_token}"], () => {
    for (name, bytes) in old_data { scenarios.write_file("data/{name}", bytes) }
    start([])
    issued = manager().post("/keys", `{"label":"fridge","role":"instrument","detector":"fridge"}`)
    scene(Lab { ann: new_researcher("ann"), fridge: holder_of(issued) })
  })
}

test "a stored upload from before 2010 stays, and can be sent again" {
  with_old_data(lab => {
    Lab { ann, fridge } = lab
    reset = time_of("1970-01-01T00:05:00Z")
    expect ann.get("/detectors/fridge/calibrations/{reset}").int_at("runs.0.counts.1") == 200
    expect send(fridge, calibration_of(reset, example_runs)).status() == 200
    expect send(fridge, calibration_of(reset, misreading(0, 0))).status() == 409

    early = batch_of("b", time_of("1969-12-31T23:55:00Z"), example_counts, experiment: "early")
    expect send(fridge, early).status() == 200
    expect send(fridge, SentBatch { ..early, experiment: "bell" }).status() == 409
    expect ann.get("/experiments/early/raw").int_at("repetitions") == 5_000
  })
}

test "a stored calibration from 1970 doesn't vouch for a batch of 2027" {
  with_old_data(lab => {
    expect lab.ann.get("/max-age").int_at("hours") == 168
    expect batch_statuses(lab.ann) == ["stale"]
  })
}
