// These tests run the real server on a simulated network, disk and clock.
import json
import random
import tasks
import server/scenarios { anonymous, day, kill, move_clock, power_loss, Reply, start, TestClient }
import ./bracket
import ./model
import ./scenes/helpers/clients { holder_of, Lab, manager, new_instrument, new_lab, new_researcher }
import ./scenes/helpers/examples {
  calibrated_lab, creeping_lab, example_counts, example_runs, mixed_counts, usual_ones, usual_zeros,
}
import ./scenes/helpers/reading {
  batch_statuses, drift_statuses, expect_bad_field, expectation_of, float_at, refusal, rounded_at,
}
import ./scenes/helpers/uploading {
  at, batch_of, calibration_of, hours_ago, misreading, record, run_of, send, SentBatch,
  SentCalibration, SentRun, time_of,
}

with scenarios

pub const manager_token = "a-long-token-for-the-manager"

pub fn with_server(scene: fn()) {
  scenarios.run(main, settings: ["MANAGER_TOKENS=mia:{manager_token}"], scene)
}

// This data was saved by a build that accepted any past time. The detector "fridge" has the example
// calibration at 1970-01-01T00:05 and 2027-01-04T11:00. It has the example batch as "a" in "bell"
// at 2027-01-04T10:00, and as "b" in "early" at 1969-12-31T23:55.
const old_data = embed "../test/old-data/"

fn with_old_data(scene: fn(Lab)) {
  scenarios.run(main, autostart: false, settings: ["MANAGER_TOKENS=mia:{manager_token}"], () => {
    for (name, bytes) in old_data { scenarios.write_file("data/{name}", bytes) }
    start([])
    issued = manager().post("/keys", `{"label":"fridge","role":"instrument","detector":"fridge"}`)
    scene(Lab { ann: new_researcher("ann"), fridge: holder_of(issued) })
  })
}

test "a stored upload from before 2010 stays, and can be sent again" {
  with_old_data(lab => {
    Lab { ann, fridge } = lab
    reset = time_of("1970-01-01T00:05:00Z")
    expect ann.get("/detectors/fridge/calibrations/{reset}").int_at("runs.0.counts.1") == 200
    expect send(fridge, calibration_of(reset, example_runs)).status() == 200
    expect send(fridge, calibration_of(reset, misreading(0, 0))).status() == 409

    early = batch_of("b", time_of("1969-12-31T23:55:00Z"), example_counts, experiment: "early")
    expect send(fridge, early).status() == 200
    expect send(fridge, SentBatch { ..early, experiment: "bell" }).status() == 409
    expect ann.get("/experiments/early/raw").int_at("repetitions") == 5_000
  })
}

test "a stored calibration from 1970 doesn't vouch for a batch of 2027" {
  with_old_data(lab => {
    expect lab.ann.get("/max-age").int_at("hours") == 168
    expect batch_statuses(lab.ann) == ["stale"]
  })
}

test "the manager sees which detectors are drifting, even slowly" {
  with_server(() => {
    for (name, misreads) in [
      ("a-creeping", "500 650 800"),
      ("b-settled", "900 500 500"),
      ("c-new", "500"),
      ("d-stuck", "9900 9900"),
    ] {
      instrument = new_instrument(name, 1)
      for step, misread in misreads.words().list() {
        runs = misreading(100, misread.to_int() else panic("it's a number"))
        record(instrument, calibration_of(at(10 + step), runs))
      }
    }

    expect drift_statuses("") == ["drifting", "drifting", "too_few_calibrations", "unreadable"]
    report = manager().get("/drift")
    expect report.int_at("detectors.0.swings.size") == 1
    expect report.text_at("detectors.0.swings.0.error") == "one_as_zero"
    expect float_at(report, "detectors.0.swings.0.lowest.rate.value") == 0.05
    expect report.text_at("detectors.0.swings.0.highest.taken_at") == "2027-02-28T12:00:00.000Z"
    expect report.text_at("detectors.0.last_calibrated_at") == "2027-02-28T12:00:00.000Z"

    expect drift_statuses("?since=2027-02-28T10:59:59Z")[..2] == ["drifting", "drifting"]
    expect drift_statuses("?since={at(11)}")[..2] == ["steady", "steady"]

    // However old they are, the last two calibrations are compared.
    _ = manager().put("/limit", `{"limit":0.01}`)
    move_clock(day * 30)
    expect drift_statuses("") == ["drifting", "overdue", "too_few_calibrations", "unreadable"]
    expect new_researcher("ann").get("/drift").status() == 403
  })
}

test "drift is shown for 24 hours after it ends" {
  with_server(() => {
    fridge = new_instrument("fridge", 1)
    for (hour, misread) in [(9, 900), (10, 500), (11, 500)] {
      record(fridge, calibration_of(at(hour), misreading(100, misread)))
    }

    move_clock(58m)
    expect drift_statuses("") == ["drifting"]
    move_clock(2m)
    expect drift_statuses("") == ["steady"]
  })
}

test "a detector that hasn't been calibrated within the maximum age is overdue" {
  with_server(() => {
    Lab { ann, fridge } = new_lab(1)
    for hours in [171, 169] {
      record(fridge, calibration_of(hours_ago(hours), example_runs))
    }

    record(fridge, batch_of("a", hours_ago(170), example_counts))
    record(new_instrument("other", 1), calibration_of(hours_ago(169), example_runs))
    for query in ["", "?since={hours_ago(200)}", "?since={hours_ago(-200)}"] {
      expect drift_statuses(query) == ["overdue", "too_few_calibrations"]
    }

    expect batch_statuses(ann) == ["included"]
    record(fridge, calibration_of(hours_ago(1), example_runs))
    expect drift_statuses("")[0] == "steady"
  })
}

test "bits that aren't one list of the experiment's are refused, with or without batches" {
  route = each("raw", "corrected")
  with_server(() => {
    Lab { ann, fridge } = calibrated_lab()
    for id in ["a", "b"] {
      for rest in [
        "", "=", "=2", "=-1", "=0,0", "=0,", "=0&bits=1", "=0&bits=0", "=&bits=0", "=%FF",
      ] {
        expect_bad_field(ann.get("/experiments/bell/{route}?bits{rest}"), "bits")
      }

      record(fridge, batch_of(id, at(1), mixed_counts))
    }

    for bits in ["0", "0,0"] {
      expect ann.get("/experiments/other/{route}?bits={bits}").status() == 404
    }
  })
}

test "an expectation value needs one valid list of terms and no bits, with or without batches" {
  with_server(() => {
    Lab { ann, fridge } = calibrated_lab()
    for id in ["a", "b"] {
      expect_bad_field(ann.get("/experiments/bell/expectation"), "terms")
      expect_bad_field(expectation_of(ann, "ZZ" + ",ZZ".repeat(100)), "terms")
      for terms in [
        "", "Z", "ZZZ", "ZX", "zz", "ZZ,", "ZZ:", "ZZ:NaN", "ZZ:1000.1", "ZZ:0.0000000001",
        "ZZ&terms=ZZ", "&terms=ZZ",
      ] {
        expect_bad_field(expectation_of(ann, terms), "terms")
      }

      for bits in ["0", ""] {
        expect_bad_field(expectation_of(ann, "ZZ&bits={bits}"), "bits")
      }

      record(fridge, batch_of(id, at(1), mixed_counts))
    }

    for query in ["", "?terms=ZZ"] {
      expect ann.get("/experiments/other/expectation{query}").status() == 404
    }
  })
}

fn corrected_within(reader: TestClient, limit: Str) -> Reply {
  reader.get("/experiments/bell/corrected?drift_limit={limit}")
}

test "corrected results follow a read's own limit, which isn't saved" {
  with_server(() => {
    ann = creeping_lab().ann
    plain = ann.get("/experiments/bell/corrected")
    expect plain.int_at("included.batches") == 3 and plain.int_at("left_out.drifted.batches") == 1
    expect rounded_at(plain, "outcomes.1.value") == 0.6
    expect corrected_within(ann, "0.02").body == plain.body

    stricter = corrected_within(ann, "0.01")
    expect float_at(stricter, "limit") == 0.01 and rounded_at(stricter, "outcomes.1.value") == 0.55
    for amount in ["included", "left_out.drifted"] {
      expect stricter.json_at(amount) == `{"batches":2,"repetitions":20000}`
    }

    for limit in ["0.009999", "0"] {
      reply = corrected_within(ann, limit)
      expect reply.int_at("included.batches") == 1 and rounded_at(reply, "outcomes.1.value") == 0.5
      expect rounded_at(reply, "outcomes.1.standard_error", 6) == 0.005822
    }

    for _ in 0..2 {
      expect float_at(ann.get("/limit"), "limit") == 0.02
      expect ann.get("/experiments/bell/corrected").body == plain.body
      kill()
      start([])
    }
  })
}

test "a corrected expectation value follows a read's own limit, and a raw one doesn't" {
  with_server(() => {
    ann = creeping_lab().ann
    for (query, corrected) in [("", -0.2), ("&drift_limit=0.01", -0.1), ("&drift_limit=0", 0.0)] {
      reply = expectation_of(ann, "Z{query}")
      expect rounded_at(reply, "corrected.value") == corrected
      expect rounded_at(reply, "raw.value") == -0.176
    }
  })
}

test "drift beyond a read's own limit is reported before age" {
  with_server(() => {
    ann = creeping_lab().ann
    _ = manager().put("/max-age", `{"hours":1}`)
    for (query, stale, drifted) in [("", 3, 1), ("?drift_limit=0.01", 2, 2)] {
      reply = ann.get("/experiments/bell/corrected{query}")
      expect reply.int_at("left_out.stale.batches") == stale
      expect reply.int_at("left_out.drifted.batches") == drifted
      expect reply.json_at("outcomes") == `{}`
    }
  })
}

test "a read's own limit applies to all of a batch's bits, whichever are chosen" {
  with_server(() => {
    Lab { ann, fridge } = new_lab(2)
    record(fridge, calibration_of(at(0), [usual_zeros, usual_ones]))
    record(fridge, batch_of("a", at(1), mixed_counts))
    drifted = run_of("00", [("00", 9_212), ("01", 588), ("10", 188), ("11", 12)])
    record(fridge, calibration_of(at(2), [drifted, usual_ones]))
    allowed = corrected_within(ann, "0.01&bits=0")
    expect ["0", "1"].map(outcome => rounded_at(allowed, "outcomes.{outcome}.value")) == [0.5, 0.5]

    strict = corrected_within(ann, "0.005&bits=0")
    expect strict.int_at("left_out.drifted.batches") == 1 and strict.json_at("outcomes") == `{}`
  })
}

test "each page of batches goes by its own request's limit" {
  with_server(() => {
    ann = creeping_lab().ann
    query = "?drift_limit=0.01&limit=2"
    expect batch_statuses(ann, query) == ["included", "included"]
    cursor = ann.get("/experiments/bell/batches{query}").text_at("next")
    expect batch_statuses(ann, "{query}&cursor={cursor}") == ["drifted", "drifted"]
    expect batch_statuses(ann, "?limit=2&cursor={cursor}") == ["included", "drifted"]
  })
}

test "a malformed cursor gives the first page" {
  with_server(() => {
    ann = creeping_lab().ann
    first = "/experiments/bell/batches?limit=2"
    expect ann.get("{first}&cursor=nonsense").body == ann.get(first).body
  })
}

test "a looser limit lets in no batch that's beyond the lab's" {
  with_server(() => {
    ann = creeping_lab().ann
    for reader in [ann, manager()] {
      for limit in ["0.020001", "0.03", "1"] {
        expect batch_statuses(reader, "?drift_limit={limit}")
          == ["included", "included", "included", "drifted"]
        for route in ["corrected?", "expectation?terms=Z&"] {
          expect reader.get("/experiments/bell/{route}drift_limit={limit}").body
            == reader.get("/experiments/bell/{route}").body
        }
      }
    }

    _ = manager().put("/limit", `{"limit":0.05}`)
    expect batch_statuses(ann, "?drift_limit=0.03")[3] == "included"
    expect batch_statuses(ann, "?drift_limit=0.029999")[3] == "drifted"
  })
}

test "a page of batches says which limit was applied, even if it's empty" {
  with_server(() => {
    Lab { ann, fridge } = new_lab(1)
    list = "/experiments/bell/batches"
    expect float_at(ann.get(list), "drift_limit") == 0.02
    expect float_at(ann.get("{list}?drift_limit=0"), "drift_limit") == 0.0

    for (hour, misread) in [(0, 200), (2, 500)] {
      record(fridge, calibration_of(at(hour), misreading(misread, 1_000)))
    }

    record(fridge, batch_of("a", at(1), example_counts))
    plain = ann.get(list)
    expect float_at(plain, "drift_limit") == 0.02 and plain.text_at("batches.0.status") == "drifted"
    expect ann.get("{list}?drift_limit=0.03").body == plain.body
    expect float_at(ann.get("{list}?drift_limit=0.005&limit=1"), "drift_limit") == 0.005

    _ = manager().put("/limit", `{"limit":0.05}`)
    relaxed = ann.get("{list}?drift_limit=0.03")
    expect float_at(relaxed, "drift_limit") == 0.03
    expect relaxed.text_at("batches.0.status") == "included"
  })
}

test "the three routes report the same limit on every page, and never one above the lab's" (
  lab_limit: bracket.Limit,
  asked: bracket.Limit?,
) {
  with_server(() => {
    ann = creeping_lab().ann
    expect manager().put("/limit", "\{\"limit\":{lab_limit}}").status() == 200
    query = if asked is some(limit) { "drift_limit={limit}" } else { "" }
    reported = ann.get("/experiments/bell/corrected?{query}").json_at("limit")
    expect json.decode<bracket.Limit>(reported) <= lab_limit
    expect expectation_of(ann, "Z&{query}").json_at("limit") == reported

    first = ann.get("/experiments/bell/batches?limit=3&{query}")
    last = ann.get("/experiments/bell/batches?cursor={first.text_at("next")}&{query}")
    for page in [first, last] { expect page.json_at("drift_limit") == reported }
  })
}

test "a bad drift_limit is refused, after an instrument and an unknown experiment" {
  route = each("batches?", "corrected?", "expectation?terms=Z&")
  with_server(() => {
    Lab { ann, fridge } = creeping_lab()
    _ = ann.post("/experiments", `{"name":"empty","bits":1}`)
    for rest in [
      "", "=", "=x", "=NaN", "=-0.01", "=%2B0.01", "=1e-2", "=0.0100000", "=1.5", "=%FF",
      "=0.01&drift_limit=0.01", "=&drift_limit=0.01",
    ] {
      query = "{route}drift_limit{rest}"
      expect_bad_field(ann.get("/experiments/bell/{query}"), "drift_limit")
      expect_bad_field(ann.get("/experiments/empty/{query}"), "drift_limit")
      expect ann.get("/experiments/other/{query}").status() == 404
    }

    expect fridge.get("/experiments/bell/{route}drift_limit=0.01").status() == 403
  })
}

test "other routes ignore drift_limit" {
  with_server(() => {
    _ = creeping_lab()
    for path in [
      "/experiments/bell/raw?", "/experiments?", "/limit?", "/detectors/fridge/calibrations?",
      "/drift?since=2027-02-28T00:00:00Z&",
    ] {
      plain = manager().get(path)
      expect plain.status() == 200
      for limit in ["x", "0"] {
        expect manager().get("{path}drift_limit={limit}").body == plain.body
      }
    }
  })
}

test "reads with different limits at once each get their own, while the manager changes the lab's" {
  with_server(() => {
    ann = creeping_lab().ann
    replies = simulate(only: [], () => tasks.map_index(4, i => match i {
      0 => corrected_within(ann, "0")
      1 => expectation_of(ann, "Z&drift_limit=0.015")
      2 => ann.get("/experiments/bell/corrected")
      else => manager().put("/limit", `{"limit":0.005}`)
    }))

    found = replies[..3].map(reply => (reply.json_at("limit"), reply.int_at("included.batches")))
    expect found[0] == ("0.000000", 1)
    expect found[1] == ("0.015000", 2) or found[1] == ("0.005000", 1)
    expect found[2] == ("0.020000", 3) or found[2] == ("0.005000", 1)
    expect float_at(ann.get("/limit"), "limit") == 0.005
  })
}

test "a mistyped option is refused, and the first is named" {
  with_server(() => {
    ann = creeping_lab().ann
    for (query, field) in [
      ("corrected?drift-limit=0", "drift-limit"),
      ("corrected?limit=0.005", "limit"),
      ("corrected?bits=0&detector=good&x=1", "detector"),
      ("raw?Bits=0", "Bits"),
      ("expectation?terms=Z&x", "x"),
      ("batches?bits=0", "bits"),
      ("corrected?drift+limit%3D0", "drift limit=0"),
      ("corrected?%zz=%FF", "%zz"),
      ("corrected??bits=0", "?bits"),
    ] {
      expect_bad_field(ann.get("/experiments/bell/{query}"), field)
    }

    expect refusal(ann.get("/experiments/bell/corrected?=0")) == (400, "bad_request")
    for query in ["corrected?", "corrected?bits=0&", "corrected?&&%62its=0", "raw?drift_limit=x"] {
      expect ann.get("/experiments/bell/{query}").status() == 200
    }
  })
}

test "every other refusal comes before that of a mistyped option, and other routes ignore one" {
  with_server(() => {
    Lab { ann, fridge } = creeping_lab()
    for (query, field) in [
      ("raw?x=1&bits=1", "bits"),
      ("corrected?x=1&bits=1", "bits"),
      ("corrected?x=1&drift_limit=2", "drift_limit"),
      ("expectation?x=1", "terms"),
      ("expectation?x=1&terms=Z&bits=0", "bits"),
      ("expectation?x=1&terms=Z&drift_limit=2", "drift_limit"),
      ("batches?x=1&limit=0", "limit"),
      ("batches?x=1&drift_limit=2", "drift_limit"),
    ] {
      expect_bad_field(ann.get("/experiments/bell/{query}"), field)
    }

    for route in ["raw", "corrected", "expectation", "batches"] {
      expect ann.get("/experiments/other/{route}?x=1").status() == 404
      expect fridge.get("/experiments/bell/{route}?x=1").status() == 403
      expect anonymous().get("/experiments/bell/{route}?x=1").status() == 401
    }

    for path in [
      "/drift", "/experiments", "/limit", "/detectors/fridge/batches/a",
      "/detectors/fridge/calibrations",
    ] {
      expect manager().get("{path}?x=1").status() == 200
    }
  })
}

// Each has a valid value, so only its name can be wrong for a route.
const known_options: List<(Text, Text)> = [
  ("bits", "0"),
  ("drift_limit", "0.01"),
  ("limit", "2"),
  ("cursor", ""),
  ("since", "x"),
  ("terms", "Z"),
]

// A name that's known, nearly known or anything at all, with or without a value.
fn drawn_option(edit rng: random.Rng, any_name: Str) -> (Text, Text) {
  (name, value) = known_options[rng.below(known_options.size)]
  if rng.chance(0.7) { return (name, "{name}={value}") }
  odd = [
    name.upper_ascii(),
    name + "s",
    name[1..],
    name + "[]",
    " " + name,
    "x" + any_name,
  ][rng.below(6)]
  (odd, odd.percent_encode() + ["", "=", "={value}"][rng.below(3)])
}

test "a read succeeds exactly when its route takes all of its options" (seed: Int, any_name: Text) {
  with_server(() => {
    ann = new_lab(1).ann
    var rng = random.new(seed)
    for (route, names) in [
      ("raw?", "bits drift_limit"),
      ("corrected?", "bits drift_limit"),
      ("expectation?terms=Z&", "drift_limit"),
      ("batches?", "cursor limit drift_limit"),
    ] {
      for _ in 0..5 {
        var sent = Map<Text, Text>()
        for _ in 0..rng.below(4) {
          (name, option) = drawn_option(edit rng, any_name)
          sent[name] = option
        }

        reply = ann.get("/experiments/bell/{route}{sent.values().join(["&", "&&"][rng.below(2)])}")
        var refused = sent.keys().filter(name => not names.words().has(name))

        // A second `terms`, or any `bits` beside it, is refused as a bad value, which comes first.
        if route.contains("terms") { refused.sort_by(name => (name != "bits", name != "terms")) }
        if refused.first() is some(name) {
          expect_bad_field(reply, name)
        } else {
          expect reply.status() == 200
        }
      }
    }
  })
}

// In each pair one name begins with the other, so that a search by prefix would mix them up.
const drawn_detectors: List<Text> = ["a", "a-b"]
const drawn_experiments: List<Text> = ["bell", "bell2"]

// A lab, and all that its server has accepted.
data DrawnLab {
  rng: random.Rng,
  bits: Int,
  times: List<Moment>,
  reader: TestClient,
  instruments: List<TestClient>,
  limit: F64 = 0.02,
  asked_limit: F64? = none,  // what the reader sends as `drift_limit`
  max_age_hours: Int = 168,
  batches: Map<(Text, Text), SentBatch> = Map(),
  calibrations: Map<(Text, Moment), SentCalibration> = Map(),
}

fn DrawnLab.new(seed: Int, bits: Int) -> DrawnLab {
  reader = new_researcher("ann")
  for name in drawn_experiments {
    _ = reader.post("/experiments", json.object().put("name", name).put("bits", bits).finish())
  }

  // There are few times, so that they often tie, and some are exactly a maximum age apart. Either
  // the first is too early, or the last is half an hour ago.
  var rng = random.new(seed)
  step = [1us, 700ms, 84h, 2_190h][rng.below(4)]
  first = if rng.chance(0.5) { model.start_of_2010 - step } else { Clock.now() - 30m - step * 12 }
  times = List.filled_by(13, at => first + step * at)
  instruments = drawn_detectors.map(name => new_instrument(name, bits))
  DrawnLab { rng, bits, times, reader, instruments }
}

fn DrawnLab.draw_time(edit self) -> Moment { @times[@rng.below(@times.size)] }
fn DrawnLab.draw_outcome(edit self) -> Text { @rng.below(1 << @bits).to_radix(2, @bits) }

fn DrawnLab.draw_bits(edit self) -> List<Int> {
  var bits = List.filled_by(@bits, bit => Int(bit))
  @rng.shuffle(edit bits)
  bits.truncate(1 + @rng.below(@bits))
  bits
}

// Rates are coarse, so that some differ by exactly the limit.
fn DrawnLab.draw_run(edit self, prepared: Str, most_strays: Int) -> SentRun {
  var counts = Map<Text, Int>()
  counts[prepared] = 50
  for _ in 0..most_strays - @rng.below(4) {
    counts[prepared] -= 1
    counts.get_or_insert(@draw_outcome(), 0) += 1
  }

  SentRun { prepared, repetitions: 50, counts }
}

fn expected_status<T: Equal>(recorded: T?, sent: T, taken_at: Moment) -> Int {
  earlier = recorded else return if taken_at < model.start_of_2010 { 400 } else { 201 }
  if earlier == sent { 200 } else { 409 }
}

fn DrawnLab.calibrate(edit self) {
  instrument = @instruments[@rng.below(2)]
  most_strays = [3, 3, 3, 8, 50][@rng.below(5)]
  runs = ["0".repeat(@bits), "1".repeat(@bits), @draw_outcome()].map(
    prepared => @draw_run(prepared, most_strays)
  )
  sent = SentCalibration { taken_at: @draw_time(), runs }
  key = (copy instrument.name, sent.taken_at)
  for _ in 0..=@rng.below(2) {
    reply = send(instrument, sent)
    expect reply.status() == expected_status(@calibrations.get(key), sent, sent.taken_at)
    if reply.status() == 400 { continue }
    if @calibrations.get_or_insert(key, sent) == sent {
      expect_rates(reply, "", plain_rates(sent.runs, @bits))
    }
  }
}

fn DrawnLab.post_batch(edit self) {
  instrument = @instruments[@rng.below(2)]
  var counts = Map<Text, Int>()
  counts[@draw_outcome()] = 1
  for _ in 0..@rng.below(8) {
    counts.get_or_insert(@draw_outcome(), 0) += @rng.below(10) * 37
  }

  sent = SentBatch {
    id: "{@rng.below(20)}",
    experiment: drawn_experiments[@rng.below(2)],
    taken_at: @draw_time(),
    repetitions: counts.values().sum(),
    counts,
  }

  key = (copy instrument.name, copy sent.id)
  for _ in 0..=@rng.below(2) {
    reply = send(instrument, sent)
    expect reply.status() == expected_status(@batches.get(key), sent, sent.taken_at)
    if reply.status() == 400 { continue }
    if @batches.get_or_insert(key, sent) == sent {
      expect (reply.text_at("detector"), reply.text_at("id")) == key
      expect reply.int_at("repetitions") == sent.repetitions
    }
  }
}

fn DrawnLab.take_step(edit self) {
  match @rng.below(21) {
    0 => {
      power_loss()
      start([])
    }
    1 | 2 => {
      @limit = [0.0, 0.02, 0.04, 0.2, 1.0][@rng.below(5)]
      expect manager().put("/limit", "\{\"limit\":{@limit}}").status() == 200
    }
    3..=8 => @calibrate()
    9 => {
      @max_age_hours = [1, 167, 168, 8_759, 8_760][@rng.below(5)]
      expect manager().put("/max-age", "\{\"hours\":{@max_age_hours}}").status() == 200
    }
    else => @post_batch()
  }
}

fn plain_rate(runs: [SentRun], bit: Int, truth: u8) -> model.Fraction {
  var rate = model.Fraction { misread: 0, trials: 0 }
  for run in runs.filter(each => each.prepared[bit] == truth) {
    for read_as, count in run.counts {
      rate.trials += count
      if read_as[bit] != truth { rate.misread += count }
    }
  }

  rate
}

fn plain_rates(runs: [SentRun], bits: Int) -> List<model.Fraction> {
  List.filled_by(2 * bits, place => plain_rate(runs, place / 2, "01"[place % 2]))
}

fn DrawnLab.model_calibrations(self) -> List<model.Calibration> {
  @calibrations.map(((detector, taken_at), sent) => model.Calibration {
    detector,
    taken_at,
    rates: plain_rates(sent.runs, @bits),
  })
}

fn DrawnLab.model_batches(self, experiment: Str) -> List<model.Batch> {
  @batches.filter_map(((detector, _), sent) => {
    if sent.experiment != experiment { return none }
    model.Batch { detector, taken_at: sent.taken_at, counts: sent.counts }
  })
}

fn expect_estimate(reply: Reply, path: Str, expected: model.Expected) {
  found = ["value", "standard_error", "low", "high"].map(field => float_at(reply, "{path}.{field}"))
  expect expected.matches(found[0], found[1], found[2], found[3])
}

const misreadings: List<Text> = ["zero_as_one", "one_as_zero"]

fn expect_rates(reply: Reply, prefix: Str, rates: [model.Fraction]) {
  for place, rate in rates {
    path = "{prefix}bits.{place / 2}.{misreadings[place % 2]}"
    expect_estimate(reply, path, model.frequency(rate.misread, rate.trials))
  }
}

fn expect_amount(reply: Reply, prefix: Str, counted: [model.Batch]) {
  expect reply.int_at("{prefix}batches") == counted.size
  expect reply.int_at("{prefix}repetitions") == counted.sum(batch => batch.repetitions())
}

fn DrawnLab.get_results(self, path: Str) -> Reply {
  asked = @asked_limit else return @reader.get(path)
  @reader.get("{path}{if path.has('?') { "&" } else { "?" }}drift_limit={asked}")
}

fn DrawnLab.applied_limit(self) -> F64 { model.applied_limit(@limit, @asked_limit) }

// Returns the reply, and the bits that it should be about.
fn DrawnLab.get_on_bits(self, path: Str, chosen: List<Int>?) -> (Reply, List<Int>) {
  bits = chosen else return (@get_results(path), List.filled_by(@bits, bit => Int(bit)))
  (@get_results("{path}?bits={bits.map(bit => "{bit}").join(",")}"), bits)
}

fn DrawnLab.check_raw(self, experiment: Str, chosen: List<Int>? = none) {
  (reply, bits) = @get_on_bits("/experiments/{experiment}/raw", chosen)
  own = @model_batches(experiment).map(batch => batch.on_bits(bits))
  expect_amount(reply, "", own)
  if own.is_empty() { return }
  for outcome in model.outcomes(bits.size) {
    count = own.sum(batch => batch.counts.get(outcome) else 0)
    expect reply.int_at("outcomes.{outcome}.count") == count
    expect_estimate(
      reply,
      "outcomes.{outcome}.frequency",
      model.frequency(count, reply.int_at("repetitions")),
    )
  }
}

// Checks what the reply says is included and left out, and returns the included batches.
fn DrawnLab.check_included(self, experiment: Str, reply: Reply) -> List<model.Batch> {
  measured = @model_calibrations()
  by_status = @model_batches(experiment)
    .group_by(batch => model.status(measured, batch, @applied_limit(), @max_age_hours))
  expect reply.int_at("max_age_hours") == @max_age_hours
  expect float_at(reply, "limit") == @applied_limit()
  for reason in [
    "no_earlier_calibration", "awaiting_calibration", "drifted", "unreadable", "stale",
  ] {
    expect_amount(reply, "left_out.{reason}.", by_status.get(reason) else [])
  }

  included = by_status.get("included") else []
  expect_amount(reply, "included.", included)
  included
}

fn DrawnLab.check_corrected(self, experiment: Str, chosen: List<Int>? = none) {
  measured = @model_calibrations()
  (reply, bits) = @get_on_bits("/experiments/{experiment}/corrected", chosen)
  included = @check_included(experiment, reply)
  expect (reply.json_at("outcomes") == `{}`) == included.is_empty()
  if included.is_empty() { return }
  expected = model.corrected(
    bits.size,
    measured.map(one => one.on_bits(bits)),
    included.map(batch => batch.on_bits(bits)),
    @applied_limit(),
  )
  for place, outcome in model.outcomes(bits.size) {
    expect_estimate(reply, "outcomes.{outcome}", expected[place])
  }
}

fn DrawnLab.check_expectation(self, experiment: Str, terms: [model.Term]) {
  reply = @get_results("/experiments/{experiment}/expectation?terms={model.text_of(terms)}")
  (own, included) = (@model_batches(experiment), @check_included(experiment, reply))
  expect reply.body.contains("raw") != own.is_empty()
  expect reply.body.contains("corrected") != included.is_empty()
  if own.is_empty() { return }
  expect_estimate(reply, "raw", model.raw_mean(@bits, terms, own))
  if included.is_empty() { return }
  expected = model.corrected_mean(@bits, terms, @model_calibrations(), included, @applied_limit())
  expect_estimate(reply, "corrected", expected)
}

fn DrawnLab.check_batches(self, experiment: Str) {
  measured = @model_calibrations()
  own = @batches.entry_list()
    .filter(entry => entry.value.experiment == experiment)
    .sorted_by(entry => (entry.key.0, entry.value.taken_at, entry.value.id))
  listed = @get_results("/experiments/{experiment}/batches")
  expect listed.int_at("batches.size") == own.size
  expect float_at(listed, "drift_limit") == @applied_limit()
  for place, entry in own {
    ((detector, id), sent) = (entry.key, entry.value)
    batch = model.Batch { detector, taken_at: sent.taken_at, counts: sent.counts }
    expect listed.text_at("batches.{place}.id") == id
    expect listed.int_at("batches.{place}.repetitions") == sent.repetitions
    expect listed.text_at("batches.{place}.status")
      == model.status(measured, batch, @applied_limit(), @max_age_hours)
    expect json.try_decode<SentBatch>(@reader.get("/detectors/{detector}/batches/{id}").body)
      == sent
  }
}

fn DrawnLab.check_calibrations(self, detector: Str) {
  newest_first = @model_calibrations()
    .filter(one => one.detector == detector)
    .sorted_by(one => one.taken_at)
    .reversed()
  path = "/detectors/{detector}/calibrations"
  listed = @reader.get(path)
  expect listed.int_at("calibrations.size") == newest_first.size
  for row, calibration in newest_first {
    expect json.try_decode<SentCalibration>(@reader.get("{path}/{calibration.taken_at}").body)
      == @calibrations[(calibration.detector, calibration.taken_at)]
    expect_rates(listed, "calibrations.{row}.", calibration.rates)
  }
}

fn DrawnLab.check_drift(self, since: Moment) {
  report = manager().get("/drift?since={since}")
  for row, name in drawn_detectors {
    recent = model.recent(@model_calibrations(), name, since)
    expect report.text_at("detectors.{row}.status")
      == model.drift_status(recent, @limit, @max_age_hours, Clock.now())
    expected = model.swings(recent, @bits, @limit)
    expect report.int_at("detectors.{row}.swings.size") == expected.size
    for i, swing in expected {
      path = "detectors.{row}.swings.{i}"
      expect report.int_at("{path}.bit") == swing.place / 2
      expect report.text_at("{path}.error") == misreadings[swing.place % 2]
      expect float_at(report, "{path}.lowest.rate.value") == swing.lowest
      expect float_at(report, "{path}.highest.rate.value") == swing.highest
    }
  }
}

// The reads that come after these show whether they left anything behind.
fn DrawnLab.check_another_limit(edit self) {
  @asked_limit = [0.0, 0.01, 0.02, 0.039999, 0.04, 0.2, 1.0][@rng.below(7)]
  experiment = drawn_experiments[@rng.below(2)]
  chosen = @draw_bits()
  terms = model.drawn_terms(edit @rng, @bits)
  @check_raw(experiment, chosen)
  @check_corrected(experiment, chosen)
  @check_expectation(experiment, terms)
  @check_batches(experiment)
  @asked_limit = none
}

type DrawnWidth = Int where 1 <= it <= 4

test "every result agrees with the model, whatever is uploaded" (seed: Int, bits: DrawnWidth) {
  set_time_limit(120s)
  with_server(() => {
    var lab = DrawnLab.new(seed, bits)
    for _ in 0..4 {
      for _ in 0..15 { lab.take_step() }
      lab.check_another_limit()
      for experiment in drawn_experiments {
        lab.check_raw(experiment)
        lab.check_corrected(experiment)
        chosen = lab.draw_bits()
        lab.check_raw(experiment, chosen)
        lab.check_corrected(experiment, chosen)
        terms = model.drawn_terms(edit lab.rng, bits)
        lab.check_expectation(experiment, terms)
      }

      lab.check_drift(lab.draw_time())
    }

    for experiment in drawn_experiments { lab.check_batches(experiment) }
    for detector in drawn_detectors { lab.check_calibrations(detector) }
  })
}
