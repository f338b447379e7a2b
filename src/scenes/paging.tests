// The lists that come in pages: experiments, an experiment's batches and a detector's calibrations.
import server/scenarios { power_loss, start }
import /src/main { with_server }
import ./helpers/clients { Lab, manager, new_lab, new_researcher, register_experiment }
import ./helpers/examples { creeping_lab, example_counts }
import ./helpers/reading { batch_statuses, float_at }
import ./helpers/uploading { at, batch_of, calibration_of, misreading, record, send }

with scenarios

test "a detector's error rates are listed by time, whatever order they arrive in" {
  with_server(() => {
    Lab { ann, fridge } = new_lab(1)
    record(fridge, calibration_of(at(2), misreading(200, 600)))
    record(fridge, calibration_of(at(1), misreading(100, 500)))
    expect send(fridge, calibration_of(at(1), misreading(100, 500))).status() == 200
    expect send(fridge, calibration_of(at(1), misreading(101, 500))).status() == 409
    power_loss()
    start([])

    newest = ann.get("/detectors/fridge/calibrations?limit=1")
    expect float_at(newest, "calibrations.0.bits.0.zero_as_one.value") == 0.02
    older = ann.get("/detectors/fridge/calibrations?cursor={newest.text_at("next")}")
    expect older.int_at("calibrations.size") == 1
    expect float_at(older, "calibrations.0.bits.0.one_as_zero.value") == 0.05
    expect ann.get("/detectors/other/calibrations").status() == 404
  })
}

test "experiments are listed by name, with capitals first, and the last page has no next" {
  with_server(() => {
    (ann, longest) = (new_researcher("ann"), "x".repeat(64))
    for name in ["b", "a", "B", longest] { _ = register_experiment(ann, name, 1) }

    first = ann.get("/experiments?limit=3")
    expect first.int_at("experiments.size") == 3
    expect [0, 1, 2].map(row => first.text_at("experiments.{row}.name")) == ["B", "a", "b"]

    last = ann.get("/experiments?limit=3&cursor={first.text_at("next")}")
    expect last.int_at("experiments.size") == 1 and last.text_at("experiments.0.name") == longest
    expect not last.body.contains("next")
  })
}

test "each page of batches goes by its own request's limit" {
  with_server(() => {
    ann = creeping_lab().ann
    query = "?drift_limit=0.01&limit=2"
    expect batch_statuses(ann, query) == ["included", "included"]
    cursor = ann.get("/experiments/bell/batches{query}").text_at("next")
    expect batch_statuses(ann, "{query}&cursor={cursor}") == ["drifted", "drifted"]
    expect batch_statuses(ann, "?limit=2&cursor={cursor}") == ["included", "drifted"]
  })
}

test "a page of batches says which limit was applied, even if it's empty" {
  with_server(() => {
    Lab { ann, fridge } = new_lab(1)
    list = "/experiments/bell/batches"
    expect float_at(ann.get(list), "drift_limit") == 0.02
    expect float_at(ann.get("{list}?drift_limit=0"), "drift_limit") == 0.0

    for (hour, misread) in [(0, 200), (2, 500)] {
      record(fridge, calibration_of(at(hour), misreading(misread, 1_000)))
    }

    record(fridge, batch_of("a", at(1), example_counts))
    plain = ann.get(list)
    expect float_at(plain, "drift_limit") == 0.02 and plain.text_at("batches.0.status") == "drifted"
    expect ann.get("{list}?drift_limit=0.03").body == plain.body
    expect float_at(ann.get("{list}?drift_limit=0.005&limit=1"), "drift_limit") == 0.005

    _ = manager().put("/limit", `{"limit":0.05}`)
    relaxed = ann.get("{list}?drift_limit=0.03")
    expect float_at(relaxed, "drift_limit") == 0.03
    expect relaxed.text_at("batches.0.status") == "included"
  })
}

test "a malformed cursor gives the first page" {
  with_server(() => {
    ann = creeping_lab().ann
    first = "/experiments/bell/batches?limit=2"
    expect ann.get("{first}&cursor=nonsense").body == ann.get(first).body
  })
}
