// Recording batches and calibrations, and reading them back.
import json
import tasks
import server/scenarios { power_loss, start }
import /src/main { with_server }
import ./helpers/clients { Lab, new_instrument, new_lab, register_experiment }
import ./helpers/examples { example_counts, example_runs }
import ./helpers/reading { batch_statuses, corrected_ones, float_at, refusal }
import ./helpers/uploading {
  at, batch_of, calibration_of, misreading, record, run_of, send, SentBatch, SentRun, time_of,
}

with scenarios

test "a batch reads back as it was sent, and can't be replaced" {
  with_server(() => {
    Lab { ann, fridge } = new_lab(2)
    expect send(fridge, batch_of("a", at(1), [("11", 4), ("00", 6)])).status() == 201
    expect send(fridge, batch_of("a", at(1), [("00", 6), ("11", 4)])).status() == 200
    expect send(fridge, batch_of("a", at(1), [("00", 5), ("11", 5)])).status() == 409
    expect send(fridge, batch_of("a", at(2), [("00", 6), ("11", 4)])).status() == 409
    power_loss()
    start([])
    expect ann.get("/detectors/fridge/batches/a").json_at("counts") == `{"00":6,"11":4}`
    expect ann.get("/experiments").json_at("experiments")
      == `[{"name":"bell","bits":2,"batches":1}]`
    expect ann.get("/detectors/fridge/batches/b").status() == 404
  })
}

test "a batch is the same in another time zone, but not with an extra count of 0" {
  with_server(() => {
    Lab { ann, fridge } = new_lab(1)
    midnight = time_of("2026-12-01T00:00:00Z")
    record(fridge, batch_of("a", midnight, [("0", 10)]))
    in_delft = `
      {"id":"a","experiment":"bell","taken_at":"2026-12-01T01:00:00+01:00",
      "repetitions":10,"counts":{"0":10}}
      `
    expect fridge.post("/detectors/fridge/batches", in_delft).status() == 200
    expect refusal(send(fridge, batch_of("a", midnight, [("0", 10), ("1", 0)]))) == (409, "taken")
    expect ann.get("/experiments/bell/raw").int_at("repetitions") == 10
  })
}

test "a batch with a mistake in it is refused" {
  with_server(() => {
    Lab { ann, fridge } = new_lab(2)
    short = SentBatch { ..batch_of("a", at(1), [("00", 9)]), repetitions: 10 }
    expect send(fridge, short).text_at("error") == "wrong_total"
    expect send(fridge, batch_of("a", at(1), [("000", 10)])).text_at("error") == "bad_outcome"
    expect send(fridge, batch_of("a", at(1), [("00", 11), ("01", -1)])).status() == 400
    for body in [
      `{"id":"a","experiment":"bell","taken_at":"2027-02-28T01:00:00Z","repetitions":10,"counts":{"00":9.5,"01":0.5}}`,
      `{"id":"a","experiment":"bell","taken_at":"2027-02-28T01:00:00Z","repetitions":10,"counts":{"00":3,"00":10}}`,
      `{"id":"a","experiment":"bell","taken_at":"2027-02-28T01:00:00Z","repetitions":10,"counts":{"00":10,"00":3}}`,
    ] {
      expect fridge.post("/detectors/fridge/batches", body).status() == 400
    }

    expect send(fridge, batch_of("a", at(1), [])).status() == 400
    ahead = batch_of("a", time_of("2027-03-01T09:30:00Z"), [("00", 1)])
    expect send(fridge, ahead).text_at("error") == "future_time"
    expect send(fridge, batch_of("a", at(1), [("00", 1)], experiment: "other")).status() == 404
    wide = new_instrument("wide", 3)
    expect send(wide, batch_of("a", at(1), [("000", 1)])).text_at("error") == "wrong_width"
    expect ann.get("/experiments").int_at("experiments.0.batches") == 0
  })
}

test "a batch with several mistakes is refused for one at a time, in a fixed order" {
  with_server(() => {
    Lab { ann, fridge } = new_lab(1)
    _ = register_experiment(ann, "wide", 2)
    var batch = batch_of("a", Clock.now() + 6m, [("2", 9)], experiment: "wide")
    batch.repetitions = 10
    expect refusal(send(fridge, batch)) == (409, "wrong_width")
    batch.experiment = "bell"
    expect refusal(send(fridge, batch)) == (400, "future_time")
    batch.taken_at = time_of("2009-06-01T00:00:00Z")
    expect refusal(send(fridge, batch)) == (400, "bad_outcome")
    batch.counts = Map.of_pairs([("0", 9)])
    expect refusal(send(fridge, batch)) == (400, "wrong_total")
    batch.counts["0"] = 10
    expect refusal(send(fridge, batch)) == (400, "too_early")
    batch.taken_at = Clock.now() + 4m
    expect send(fridge, batch).status() == 201
  })
}

test "when batches with one id arrive together, only one is recorded" {
  with_server(() => {
    Lab { ann, fridge } = new_lab(1)
    sent = List.filled_by(3, i => batch_of("a", at(1), [("0", i + 1)]))
    statuses = simulate(only: [], () => tasks.map_index(3, i => send(fridge, sent[i]).status()))
    expect statuses.sorted() == [201, 409, 409]
    expect statuses[ann.get("/detectors/fridge/batches/a").int_at("repetitions") - 1] == 201
  })
}

// This runs many times, with a crash, a power loss or a disk fault at each write and sync in turn.
test "whatever fails, an acknowledged batch is kept and a retry counts once" {
  with_server(() => {
    Lab { ann, fridge } = new_lab(1)
    batches = List.filled_by(3, i => batch_of("{i}", at(i), [("1", 10)]))
    replies = simulate(() => tasks.map_index(3, i => send(fridge, batches[i])))
    for i, reply in replies {
      if reply.end is :status(201) {
        expect ann.get("/detectors/fridge/batches/{i}").status() == 200
      }
    }

    for batch in batches { _ = send(fridge, batch) }
    power_loss()
    start([])
    raw = ann.get("/experiments/bell/raw")
    expect raw.int_at("repetitions") == 30 and raw.int_at("outcomes.1.count") == 30
  })
}

test "a calibration's counts read back under the time that's listed for it" {
  with_server(() => {
    Lab { ann, fridge } = new_lab(1)
    sent = `
      {"taken_at":"2027-02-28T13:00:00.123456789+01:00","runs":[
      {"prepared":"0","repetitions":10000,"counts":{"0":9900,"1":100}},
      {"prepared":"1","repetitions":10000,"counts":{"0":500,"1":9500}}]}
      `
    taken_at = fridge.post("/detectors/fridge/calibrations", sent).text_at("taken_at")
    expect taken_at == "2027-02-28T12:00:00.123456Z"
    expect ann.get("/detectors/fridge/calibrations/{taken_at}").json_at("runs.1")
      == `{"prepared":"1","repetitions":10000,"counts":{"0":500,"1":9500}}`
    expect ann.get("/detectors/fridge/calibrations/{at(1)}").status() == 404
  })
}

test "a calibration with its runs in another order is a different one" {
  with_server(() => {
    fridge = new_instrument("fridge", 1)
    record(fridge, calibration_of(at(1), example_runs))
    expect refusal(send(fridge, calibration_of(at(1), example_runs.reversed()))) == (409, "taken")
  })
}

test "a calibration with a mistake in it is refused" {
  with_server(() => {
    Lab { ann, fridge } = new_lab(1)
    good = calibration_of(at(1), misreading(100, 500))
    (zeros, ones) = (good.runs[0], good.runs[1])
    for (second_run, code) in [
      (SentRun { ..ones, prepared: "0" }, "incomplete"),
      (SentRun { ..ones, prepared: "11" }, "bad_outcome"),
      (SentRun { ..run_of("1", [("0", 500), ("1", 9_501)]), repetitions: 10_000 }, "wrong_total"),
    ] {
      expect send(fridge, calibration_of(at(1), [zeros, second_run])).text_at("error") == code
    }

    ahead = calibration_of(time_of("2028-02-28T01:00:00Z"), good.runs)
    expect send(fridge, ahead).text_at("error") == "future_time"
    other = new_instrument("other", 1)
    expect other.post("/detectors/fridge/calibrations", json.encode(good)).status() == 403
    expect ann.get("/detectors/fridge/calibrations").int_at("calibrations.size") == 0
  })
}

test "when calibrations for one moment arrive together, one is recorded with its own rates" {
  with_server(() => {
    Lab { ann, fridge } = new_lab(1)
    sent = List.filled_by(3, i => calibration_of(at(1), misreading(i, 500)))
    statuses = simulate(only: [], () => tasks.map_index(3, i => send(fridge, sent[i]).status()))
    expect statuses.sorted() == [201, 409, 409]
    misread = ann.get("/detectors/fridge/calibrations/{at(1)}").int_at("runs.0.counts.1")
    expect statuses[misread] == 201
    listed = ann.get("/detectors/fridge/calibrations")
    expect float_at(listed, "calibrations.0.bits.0.zero_as_one.value") == F64(misread) / 10_000.0
  })
}

// A calibration is saved in two tables, so neither half may outlast the other.
test "whatever fails, a calibration is kept whole if it's acknowledged, and a retry counts once" {
  with_server(() => {
    Lab { ann, fridge } = new_lab(1)
    record(fridge, batch_of("a", at(1), [("0", 540), ("1", 460)]))
    sent = List.filled_by(2, i => calibration_of(at(2 * i), misreading(100 + 200 * i, 1_000)))
    replies = simulate(() => tasks.map_index(2, i => send(fridge, sent[i])))
    statuses = [0, 2].map(hour => ann.get("/detectors/fridge/calibrations/{at(hour)}").status())
    expect ann.get("/detectors/fridge/calibrations").int_at("calibrations.size")
      == statuses.count(status => status == 200)
    for i, reply in replies {
      if reply.end is :status(201) { expect statuses[i] == 200 }
      expect (statuses[i], send(fridge, sent[i]).status()) is (200, 200) | (404, 201)
    }

    // A retry's 200 is an acknowledgment too.
    power_loss()
    start([])
    expect ann.get("/detectors/fridge/calibrations").int_at("calibrations.size") == 2
    for i in 0..2 {
      expect ann.get("/detectors/fridge/calibrations/{at(2 * i)}").int_at("runs.0.counts.1")
        == 100 + 200 * i
    }

    expect corrected_ones(ann) == "0.500000000"
  })
}

test "an upload from before 2010 is refused, and lets no batch in" {
  with_server(() => {
    Lab { ann, fridge } = new_lab(1)
    record(fridge, batch_of("a", time_of("2027-01-04T10:00:00Z"), example_counts))
    record(fridge, calibration_of(time_of("2027-01-04T11:00:00Z"), example_runs))
    after_reset = send(fridge, calibration_of(time_of("1970-01-01T00:05:00Z"), example_runs))
    expect batch_statuses(ann) == ["no_earlier_calibration"]
    expect refusal(after_reset) == (400, "too_early")

    expect refusal(
      send(fridge, batch_of("b", time_of("2009-12-31T23:59:59.999999Z"), example_counts))
    ) == (400, "too_early")
    expect send(fridge, batch_of("b", time_of("2010-01-01T00:00:00Z"), example_counts)).status()
      == 201
  })
}
