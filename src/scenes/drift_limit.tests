// Trying another limit on one read, with `drift_limit`.
import json
import tasks
import server/scenarios { kill, Reply, start, TestClient }
import /src/bracket
import /src/main { with_server }
import ./helpers/clients { Lab, manager, new_lab }
import ./helpers/examples { creeping_lab, mixed_counts, usual_ones, usual_zeros }
import ./helpers/reading { batch_statuses, expectation_of, float_at, rounded_at }
import ./helpers/uploading { at, batch_of, calibration_of, record, run_of }

with scenarios

fn corrected_within(reader: TestClient, limit: Str) -> Reply {
  reader.get("/experiments/bell/corrected?drift_limit={limit}")
}

test "corrected results follow a read's own limit, which isn't saved" {
  with_server(() => {
    ann = creeping_lab().ann
    plain = ann.get("/experiments/bell/corrected")
    expect plain.int_at("included.batches") == 3 and plain.int_at("left_out.drifted.batches") == 1
    expect rounded_at(plain, "outcomes.1.value") == 0.6
    expect corrected_within(ann, "0.02").body == plain.body

    stricter = corrected_within(ann, "0.01")
    expect float_at(stricter, "limit") == 0.01 and rounded_at(stricter, "outcomes.1.value") == 0.55
    for amount in ["included", "left_out.drifted"] {
      expect stricter.json_at(amount) == `{"batches":2,"repetitions":20000}`
    }

    for limit in ["0.009999", "0"] {
      reply = corrected_within(ann, limit)
      expect reply.int_at("included.batches") == 1 and rounded_at(reply, "outcomes.1.value") == 0.5
      expect rounded_at(reply, "outcomes.1.standard_error", 6) == 0.005822
    }

    for _ in 0..2 {
      expect float_at(ann.get("/limit"), "limit") == 0.02
      expect ann.get("/experiments/bell/corrected").body == plain.body
      kill()
      start([])
    }
  })
}

test "a corrected expectation value follows a read's own limit, and a raw one doesn't" {
  with_server(() => {
    ann = creeping_lab().ann
    for (query, corrected) in [("", -0.2), ("&drift_limit=0.01", -0.1), ("&drift_limit=0", 0.0)] {
      reply = expectation_of(ann, "Z{query}")
      expect rounded_at(reply, "corrected.value") == corrected
      expect rounded_at(reply, "raw.value") == -0.176
    }
  })
}

test "drift beyond a read's own limit is reported before age" {
  with_server(() => {
    ann = creeping_lab().ann
    _ = manager().put("/max-age", `{"hours":1}`)
    for (query, stale, drifted) in [("", 3, 1), ("?drift_limit=0.01", 2, 2)] {
      reply = ann.get("/experiments/bell/corrected{query}")
      expect reply.int_at("left_out.stale.batches") == stale
      expect reply.int_at("left_out.drifted.batches") == drifted
      expect reply.json_at("outcomes") == `{}`
    }
  })
}

test "a read's own limit applies to all of a batch's bits, whichever are chosen" {
  with_server(() => {
    Lab { ann, fridge } = new_lab(2)
    record(fridge, calibration_of(at(0), [usual_zeros, usual_ones]))
    record(fridge, batch_of("a", at(1), mixed_counts))
    drifted = run_of("00", [("00", 9_212), ("01", 588), ("10", 188), ("11", 12)])
    record(fridge, calibration_of(at(2), [drifted, usual_ones]))
    allowed = corrected_within(ann, "0.01&bits=0")
    expect ["0", "1"].map(outcome => rounded_at(allowed, "outcomes.{outcome}.value")) == [0.5, 0.5]

    strict = corrected_within(ann, "0.005&bits=0")
    expect strict.int_at("left_out.drifted.batches") == 1 and strict.json_at("outcomes") == `{}`
  })
}

test "a looser limit lets in no batch that's beyond the lab's" {
  with_server(() => {
    ann = creeping_lab().ann
    for reader in [ann, manager()] {
      for limit in ["0.020001", "0.03", "1"] {
        expect batch_statuses(reader, "?drift_limit={limit}")
          == ["included", "included", "included", "drifted"]
        for route in ["corrected?", "expectation?terms=Z&"] {
          expect reader.get("/experiments/bell/{route}drift_limit={limit}").body
            == reader.get("/experiments/bell/{route}").body
        }
      }
    }

    _ = manager().put("/limit", `{"limit":0.05}`)
    expect batch_statuses(ann, "?drift_limit=0.03")[3] == "included"
    expect batch_statuses(ann, "?drift_limit=0.029999")[3] == "drifted"
  })
}

test "the three routes report the same limit on every page, and never one above the lab's" (
  lab_limit: bracket.Limit,
  asked: bracket.Limit?,
) {
  with_server(() => {
    ann = creeping_lab().ann
    expect manager().put("/limit", "\{\"limit\":{lab_limit}}").status() == 200
    query = if asked is some(limit) { "drift_limit={limit}" } else { "" }
    reported = ann.get("/experiments/bell/corrected?{query}").json_at("limit")
    expect json.decode<bracket.Limit>(reported) <= lab_limit
    expect expectation_of(ann, "Z&{query}").json_at("limit") == reported

    first = ann.get("/experiments/bell/batches?limit=3&{query}")
    last = ann.get("/experiments/bell/batches?cursor={first.text_at("next")}&{query}")
    for page in [first, last] { expect page.json_at("drift_limit") == reported }
  })
}

test "reads with different limits at once each get their own, while the manager changes the lab's" {
  with_server(() => {
    ann = creeping_lab().ann
    replies = simulate(only: [], () => tasks.map_index(4, i => match i {
      0 => corrected_within(ann, "0")
      1 => expectation_of(ann, "Z&drift_limit=0.015")
      2 => ann.get("/experiments/bell/corrected")
      else => manager().put("/limit", `{"limit":0.005}`)
    }))

    found = replies[..3].map(reply => (reply.json_at("limit"), reply.int_at("included.batches")))
    expect found[0] == ("0.000000", 1)
    expect found[1] == ("0.015000", 2) or found[1] == ("0.005000", 1)
    expect found[2] == ("0.020000", 3) or found[2] == ("0.005000", 1)
    expect float_at(ann.get("/limit"), "limit") == 0.005
  })
}
