// Which batches are in corrected totals, and why the others are left out.
import server/scenarios { kill, start }
import /src/main { with_server }
import ./helpers/clients { Lab, manager, new_instrument, new_lab }
import ./helpers/examples { drifted_lab, example_counts, example_runs }
import ./helpers/reading {
  batch_statuses, corrected_ones, drift_statuses, expectation_of, float_at, rounded_at,
}
import ./helpers/uploading { at, batch_of, calibration_of, misreading, record, time_of }

with scenarios

test "a batch's status follows its calibrations and the lab's limit" {
  with_server(() => {
    Lab { ann, fridge } = new_lab(1)
    for (id, hour) in [("d", 1), ("c", 2), ("b", 5), ("a", 9)] {
      record(fridge, batch_of(id, at(hour), [("0", 1)]))
    }

    record(fridge, calibration_of(at(2), misreading(100, 500)))
    record(fridge, calibration_of(at(4), misreading(100, 700)))
    record(fridge, calibration_of(at(8), misreading(100, 901)))
    expect batch_statuses(ann)
      == ["no_earlier_calibration", "included", "drifted", "awaiting_calibration"]

    // A calibration that arrives late can still come between two others.
    record(fridge, calibration_of(at(6), misreading(100, 800)))
    expect batch_statuses(ann)[2] == "included"

    expect ann.put("/limit", `{"limit":0.5}`).status() == 403
    expect manager().put("/limit", `{"limit":-0.1}`).status() == 400
    expect manager().put("/limit", `{"limit":1e-2}`).status() == 200
    kill()
    start([])
    expect float_at(ann.get("/limit"), "limit") == 0.01
    expect batch_statuses(ann)[1..3] == ["drifted", "included"]
  })
}

test "a drifted batch is in the raw totals, but changes nothing in the corrected ones" {
  with_server(() => {
    Lab { ann, fridge } = new_lab(1)
    for (hour, misread) in [(0, 100), (2, 100), (4, 301)] {
      record(fridge, calibration_of(at(hour), misreading(misread, 500)))
    }

    record(fridge, batch_of("a", at(1), [("0", 540), ("1", 460)]))
    without = ann.get("/experiments/bell/corrected").json_at("outcomes")
    record(fridge, batch_of("b", at(3), [("1", 500)]))

    corrected = ann.get("/experiments/bell/corrected")
    expect corrected.json_at("outcomes") == without
    expect corrected.json_at("included") == `{"batches":1,"repetitions":1000}`
    expect corrected.json_at("left_out.drifted") == `{"batches":1,"repetitions":500}`
    expect ann.get("/experiments/bell/raw").int_at("outcomes.1.count") == 960

    _ = manager().put("/limit", `{"limit":0.0201}`)
    expect ann.get("/experiments/bell/corrected").int_at("included.repetitions") == 1_500
  })
}

test "a detector whose bits are too poor together is unreadable, and changes no result" {
  (misread, of_batch, of_detector) =
    each((4_400, "unreadable", "unreadable"), (4_000, "included", "steady"))
  with_server(() => {
    Lab { ann, fridge } = new_lab(4)
    for hour in [0, 2] {
      record(fridge, calibration_of(at(hour), misreading(0, 0, bits: 4)))
    }

    record(fridge, batch_of("a", at(1), [("0000", 5_000), ("1111", 5_000)]))
    alone = ann.get("/experiments/bell/corrected").json_at("outcomes")

    poor = new_instrument("poor", 4)
    for hour in [0, 2] {
      record(poor, calibration_of(at(hour), misreading(misread, misread, bits: 4)))
    }

    record(poor, batch_of("a", at(1), [("0000", 50), ("1111", 50)]))
    expect batch_statuses(ann) == ["included", of_batch]
    expect drift_statuses("") == ["steady", of_detector]
    expect (ann.get("/experiments/bell/corrected").json_at("outcomes") == alone)
      == (of_batch == "unreadable")
  })
}

// The calibrations are 336 hours apart, and the batches are within a second of halfway.
fn fortnight_lab(later_zero_as_one: Int) -> Lab {
  lab = new_lab(1)
  halfway = time_of("2026-12-08T00:00:00Z")
  record(lab.fridge, calibration_of(halfway - 168h, example_runs))
  record(lab.fridge, calibration_of(halfway + 168h, misreading(later_zero_as_one, 1_000)))
  for id, offset in [-1s, 0s, 1s] {
    record(lab.fridge, batch_of("{id}", halfway + offset, example_counts))
  }

  lab
}

test "a batch is stale if either calibration is more than the maximum age from it" {
  with_server(() => {
    ann = fortnight_lab(later_zero_as_one: 200).ann
    expect batch_statuses(ann) == ["stale", "included", "stale"]
    corrected = ann.get("/experiments/bell/corrected")
    expect corrected.json_at("included") == `{"batches":1,"repetitions":5000}`
    expect corrected.json_at("left_out.stale") == `{"batches":2,"repetitions":10000}`
    expect corrected_ones(ann) == "0.500000000"
    expect ann.get("/experiments/bell/raw").int_at("repetitions") == 15_000

    _ = manager().put("/max-age", `{"hours":169}`)
    kill()
    start([])
    expect batch_statuses(ann) == ["included", "included", "included"]
    relaxed = ann.get("/experiments/bell/corrected")
    expect relaxed.json_at("left_out.stale") == `{"batches":0,"repetitions":0}`
    expect relaxed.int_at("max_age_hours") == 169
  })
}

test "drift is reported before age" {
  with_server(() => {
    ann = fortnight_lab(later_zero_as_one: 500).ann
    expect batch_statuses(ann) == ["drifted", "drifted", "drifted"]
    expect drift_statuses("") == ["drifting"]
  })
}

test "a batch is judged on all its bits, whichever are chosen" {
  with_server(() => {
    ann = drifted_lab().ann
    strict = ann.get("/experiments/bell/corrected?bits=0")
    expect strict.json_at("outcomes") == `{}`
    expect strict.json_at("left_out.drifted") == `{"batches":1,"repetitions":10000}`

    _ = manager().put("/limit", `{"limit":0.05}`)
    expect ann.get("/experiments/bell/corrected?bits=0").int_at("included.batches") == 1
  })
}

test "a batch is judged on all its bits, whichever the terms are about" {
  with_server(() => {
    ann = drifted_lab().ann
    strict = expectation_of(ann, "ZI")
    expect strict.json_at("left_out") == ann.get("/experiments/bell/corrected").json_at("left_out")
    expect rounded_at(strict, "raw.value") == 0.08 and not strict.body.contains("corrected")

    _ = manager().put("/limit", `{"limit":0.05}`)
    relaxed = expectation_of(ann, "ZI")
    expect relaxed.int_at("included.batches") == 1 and rounded_at(relaxed, "corrected.value") == 0.0
  })
}
