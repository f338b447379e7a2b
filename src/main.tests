// These tests run the real server on a simulated network, disk and clock.
import json
import random
import server/scenarios { power_loss, Reply, start, TestClient }
import ./model
import ./scenes/helpers/clients { holder_of, Lab, manager, new_instrument, new_researcher }
import ./scenes/helpers/examples { example_counts, example_runs }
import ./scenes/helpers/reading { batch_statuses, float_at }
import ./scenes/helpers/uploading {
  batch_of, calibration_of, misreading, send, SentBatch, SentCalibration, SentRun, time_of,
}

with scenarios

pub const manager_token = "a-long-token-for-the-manager"

pub fn with_server(scene: fn()) {
  scenarios.run(main, settings: ["MANAGER_TOKENS=mia:{manager_token}"], scene)
}

// This data was saved by a build that accepted any past time. The detector "fridge" has the example
// calibration at 1970-01-01T00:05 and 2027-01-04T11:00. It has the example batch as "a" in "bell"
// at 2027-01-04T10:00, and as "b" in "early" at 1969-12-31T23:55.
const old_data = embed "../test/old-data/"

fn with_old_data(scene: fn(Lab)) {
  scenarios.run(main, autostart: false, settings: ["MANAGER_TOKENS=mia:{manager_token}"], () => {
    for (name, bytes) in old_data { scenarios.write_file("data/{name}", bytes) }
    start([])
    issued = manager().post("/keys", `{"label":"fridge","role":"instrument","detector":"fridge"}`)
    scene(Lab { ann: new_researcher("ann"), fridge: holder_of(issued) })
  })
}

test "a stored upload from before 2010 stays, and can be sent again" {
  with_old_data(lab => {
    Lab { ann, fridge } = lab
    reset = time_of("1970-01-01T00:05:00Z")
    expect ann.get("/detectors/fridge/calibrations/{reset}").int_at("runs.0.counts.1") == 200
    expect send(fridge, calibration_of(reset, example_runs)).status() == 200
    expect send(fridge, calibration_of(reset, misreading(0, 0))).status() == 409

    early = batch_of("b", time_of("1969-12-31T23:55:00Z"), example_counts, experiment: "early")
    expect send(fridge, early).status() == 200
    expect send(fridge, SentBatch { ..early, experiment: "bell" }).status() == 409
    expect ann.get("/experiments/early/raw").int_at("repetitions") == 5_000
  })
}

test "a stored calibration from 1970 doesn't vouch for a batch of 2027" {
  with_old_data(lab => {
    expect lab.ann.get("/max-age").int_at("hours") == 168
    expect batch_statuses(lab.ann) == ["stale"]
  })
}

// In each pair one name begins with the other, so that a search by prefix would mix them up.
const drawn_detectors: List<Text> = ["a", "a-b"]
const drawn_experiments: List<Text> = ["bell", "bell2"]

// A lab, and all that its server has accepted.
data DrawnLab {
  rng: random.Rng,
  bits: Int,
  times: List<Moment>,
  reader: TestClient,
  instruments: List<TestClient>,
  limit: F64 = 0.02,
  asked_limit: F64? = none,  // what the reader sends as `drift_limit`
  max_age_hours: Int = 168,
  batches: Map<(Text, Text), SentBatch> = Map(),
  calibrations: Map<(Text, Moment), SentCalibration> = Map(),
}

fn DrawnLab.new(seed: Int, bits: Int) -> DrawnLab {
  reader = new_researcher("ann")
  for name in drawn_experiments {
    _ = reader.post("/experiments", json.object().put("name", name).put("bits", bits).finish())
  }

  // There are few times, so that they often tie, and some are exactly a maximum age apart. Either
  // the first is too early, or the last is half an hour ago.
  var rng = random.new(seed)
  step = [1us, 700ms, 84h, 2_190h][rng.below(4)]
  first = if rng.chance(0.5) { model.start_of_2010 - step } else { Clock.now() - 30m - step * 12 }
  times = List.filled_by(13, at => first + step * at)
  instruments = drawn_detectors.map(name => new_instrument(name, bits))
  DrawnLab { rng, bits, times, reader, instruments }
}

fn DrawnLab.draw_time(edit self) -> Moment { @times[@rng.below(@times.size)] }
fn DrawnLab.draw_outcome(edit self) -> Text { @rng.below(1 << @bits).to_radix(2, @bits) }

fn DrawnLab.draw_bits(edit self) -> List<Int> {
  var bits = List.filled_by(@bits, bit => Int(bit))
  @rng.shuffle(edit bits)
  bits.truncate(1 + @rng.below(@bits))
  bits
}

// Rates are coarse, so that some differ by exactly the limit.
fn DrawnLab.draw_run(edit self, prepared: Str, most_strays: Int) -> SentRun {
  var counts = Map<Text, Int>()
  counts[prepared] = 50
  for _ in 0..most_strays - @rng.below(4) {
    counts[prepared] -= 1
    counts.get_or_insert(@draw_outcome(), 0) += 1
  }

  SentRun { prepared, repetitions: 50, counts }
}

fn expected_status<T: Equal>(recorded: T?, sent: T, taken_at: Moment) -> Int {
  earlier = recorded else return if taken_at < model.start_of_2010 { 400 } else { 201 }
  if earlier == sent { 200 } else { 409 }
}

fn DrawnLab.calibrate(edit self) {
  instrument = @instruments[@rng.below(2)]
  most_strays = [3, 3, 3, 8, 50][@rng.below(5)]
  runs = ["0".repeat(@bits), "1".repeat(@bits), @draw_outcome()].map(
    prepared => @draw_run(prepared, most_strays)
  )
  sent = SentCalibration { taken_at: @draw_time(), runs }
  key = (copy instrument.name, sent.taken_at)
  for _ in 0..=@rng.below(2) {
    reply = send(instrument, sent)
    expect reply.status() == expected_status(@calibrations.get(key), sent, sent.taken_at)
    if reply.status() == 400 { continue }
    if @calibrations.get_or_insert(key, sent) == sent {
      expect_rates(reply, "", plain_rates(sent.runs, @bits))
    }
  }
}

fn DrawnLab.post_batch(edit self) {
  instrument = @instruments[@rng.below(2)]
  var counts = Map<Text, Int>()
  counts[@draw_outcome()] = 1
  for _ in 0..@rng.below(8) {
    counts.get_or_insert(@draw_outcome(), 0) += @rng.below(10) * 37
  }

  sent = SentBatch {
    id: "{@rng.below(20)}",
    experiment: drawn_experiments[@rng.below(2)],
    taken_at: @draw_time(),
    repetitions: counts.values().sum(),
    counts,
  }

  key = (copy instrument.name, copy sent.id)
  for _ in 0..=@rng.below(2) {
    reply = send(instrument, sent)
    expect reply.status() == expected_status(@batches.get(key), sent, sent.taken_at)
    if reply.status() == 400 { continue }
    if @batches.get_or_insert(key, sent) == sent {
      expect (reply.text_at("detector"), reply.text_at("id")) == key
      expect reply.int_at("repetitions") == sent.repetitions
    }
  }
}

fn DrawnLab.take_step(edit self) {
  match @rng.below(21) {
    0 => {
      power_loss()
      start([])
    }
    1 | 2 => {
      @limit = [0.0, 0.02, 0.04, 0.2, 1.0][@rng.below(5)]
      expect manager().put("/limit", "\{\"limit\":{@limit}}").status() == 200
    }
    3..=8 => @calibrate()
    9 => {
      @max_age_hours = [1, 167, 168, 8_759, 8_760][@rng.below(5)]
      expect manager().put("/max-age", "\{\"hours\":{@max_age_hours}}").status() == 200
    }
    else => @post_batch()
  }
}

fn plain_rate(runs: [SentRun], bit: Int, truth: u8) -> model.Fraction {
  var rate = model.Fraction { misread: 0, trials: 0 }
  for run in runs.filter(each => each.prepared[bit] == truth) {
    for read_as, count in run.counts {
      rate.trials += count
      if read_as[bit] != truth { rate.misread += count }
    }
  }

  rate
}

fn plain_rates(runs: [SentRun], bits: Int) -> List<model.Fraction> {
  List.filled_by(2 * bits, place => plain_rate(runs, place / 2, "01"[place % 2]))
}

fn DrawnLab.model_calibrations(self) -> List<model.Calibration> {
  @calibrations.map(((detector, taken_at), sent) => model.Calibration {
    detector,
    taken_at,
    rates: plain_rates(sent.runs, @bits),
  })
}

fn DrawnLab.model_batches(self, experiment: Str) -> List<model.Batch> {
  @batches.filter_map(((detector, _), sent) => {
    if sent.experiment != experiment { return none }
    model.Batch { detector, taken_at: sent.taken_at, counts: sent.counts }
  })
}

fn expect_estimate(reply: Reply, path: Str, expected: model.Expected) {
  found = ["value", "standard_error", "low", "high"].map(field => float_at(reply, "{path}.{field}"))
  expect expected.matches(found[0], found[1], found[2], found[3])
}

const misreadings: List<Text> = ["zero_as_one", "one_as_zero"]

fn expect_rates(reply: Reply, prefix: Str, rates: [model.Fraction]) {
  for place, rate in rates {
    path = "{prefix}bits.{place / 2}.{misreadings[place % 2]}"
    expect_estimate(reply, path, model.frequency(rate.misread, rate.trials))
  }
}

fn expect_amount(reply: Reply, prefix: Str, counted: [model.Batch]) {
  expect reply.int_at("{prefix}batches") == counted.size
  expect reply.int_at("{prefix}repetitions") == counted.sum(batch => batch.repetitions())
}

fn DrawnLab.get_results(self, path: Str) -> Reply {
  asked = @asked_limit else return @reader.get(path)
  @reader.get("{path}{if path.has('?') { "&" } else { "?" }}drift_limit={asked}")
}

fn DrawnLab.applied_limit(self) -> F64 { model.applied_limit(@limit, @asked_limit) }

// Returns the reply, and the bits that it should be about.
fn DrawnLab.get_on_bits(self, path: Str, chosen: List<Int>?) -> (Reply, List<Int>) {
  bits = chosen else return (@get_results(path), List.filled_by(@bits, bit => Int(bit)))
  (@get_results("{path}?bits={bits.map(bit => "{bit}").join(",")}"), bits)
}

fn DrawnLab.check_raw(self, experiment: Str, chosen: List<Int>? = none) {
  (reply, bits) = @get_on_bits("/experiments/{experiment}/raw", chosen)
  own = @model_batches(experiment).map(batch => batch.on_bits(bits))
  expect_amount(reply, "", own)
  if own.is_empty() { return }
  for outcome in model.outcomes(bits.size) {
    count = own.sum(batch => batch.counts.get(outcome) else 0)
    expect reply.int_at("outcomes.{outcome}.count") == count
    expect_estimate(
      reply,
      "outcomes.{outcome}.frequency",
      model.frequency(count, reply.int_at("repetitions")),
    )
  }
}

// Checks what the reply says is included and left out, and returns the included batches.
fn DrawnLab.check_included(self, experiment: Str, reply: Reply) -> List<model.Batch> {
  measured = @model_calibrations()
  by_status = @model_batches(experiment)
    .group_by(batch => model.status(measured, batch, @applied_limit(), @max_age_hours))
  expect reply.int_at("max_age_hours") == @max_age_hours
  expect float_at(reply, "limit") == @applied_limit()
  for reason in [
    "no_earlier_calibration", "awaiting_calibration", "drifted", "unreadable", "stale",
  ] {
    expect_amount(reply, "left_out.{reason}.", by_status.get(reason) else [])
  }

  included = by_status.get("included") else []
  expect_amount(reply, "included.", included)
  included
}

fn DrawnLab.check_corrected(self, experiment: Str, chosen: List<Int>? = none) {
  measured = @model_calibrations()
  (reply, bits) = @get_on_bits("/experiments/{experiment}/corrected", chosen)
  included = @check_included(experiment, reply)
  expect (reply.json_at("outcomes") == `{}`) == included.is_empty()
  if included.is_empty() { return }
  expected = model.corrected(
    bits.size,
    measured.map(one => one.on_bits(bits)),
    included.map(batch => batch.on_bits(bits)),
    @applied_limit(),
  )
  for place, outcome in model.outcomes(bits.size) {
    expect_estimate(reply, "outcomes.{outcome}", expected[place])
  }
}

fn DrawnLab.check_expectation(self, experiment: Str, terms: [model.Term]) {
  reply = @get_results("/experiments/{experiment}/expectation?terms={model.text_of(terms)}")
  (own, included) = (@model_batches(experiment), @check_included(experiment, reply))
  expect reply.body.contains("raw") != own.is_empty()
  expect reply.body.contains("corrected") != included.is_empty()
  if own.is_empty() { return }
  expect_estimate(reply, "raw", model.raw_mean(@bits, terms, own))
  if included.is_empty() { return }
  expected = model.corrected_mean(@bits, terms, @model_calibrations(), included, @applied_limit())
  expect_estimate(reply, "corrected", expected)
}

fn DrawnLab.check_batches(self, experiment: Str) {
  measured = @model_calibrations()
  own = @batches.entry_list()
    .filter(entry => entry.value.experiment == experiment)
    .sorted_by(entry => (entry.key.0, entry.value.taken_at, entry.value.id))
  listed = @get_results("/experiments/{experiment}/batches")
  expect listed.int_at("batches.size") == own.size
  expect float_at(listed, "drift_limit") == @applied_limit()
  for place, entry in own {
    ((detector, id), sent) = (entry.key, entry.value)
    batch = model.Batch { detector, taken_at: sent.taken_at, counts: sent.counts }
    expect listed.text_at("batches.{place}.id") == id
    expect listed.int_at("batches.{place}.repetitions") == sent.repetitions
    expect listed.text_at("batches.{place}.status")
      == model.status(measured, batch, @applied_limit(), @max_age_hours)
    expect json.try_decode<SentBatch>(@reader.get("/detectors/{detector}/batches/{id}").body)
      == sent
  }
}

fn DrawnLab.check_calibrations(self, detector: Str) {
  newest_first = @model_calibrations()
    .filter(one => one.detector == detector)
    .sorted_by(one => one.taken_at)
    .reversed()
  path = "/detectors/{detector}/calibrations"
  listed = @reader.get(path)
  expect listed.int_at("calibrations.size") == newest_first.size
  for row, calibration in newest_first {
    expect json.try_decode<SentCalibration>(@reader.get("{path}/{calibration.taken_at}").body)
      == @calibrations[(calibration.detector, calibration.taken_at)]
    expect_rates(listed, "calibrations.{row}.", calibration.rates)
  }
}

fn DrawnLab.check_drift(self, since: Moment) {
  report = manager().get("/drift?since={since}")
  for row, name in drawn_detectors {
    recent = model.recent(@model_calibrations(), name, since)
    expect report.text_at("detectors.{row}.status")
      == model.drift_status(recent, @limit, @max_age_hours, Clock.now())
    expected = model.swings(recent, @bits, @limit)
    expect report.int_at("detectors.{row}.swings.size") == expected.size
    for i, swing in expected {
      path = "detectors.{row}.swings.{i}"
      expect report.int_at("{path}.bit") == swing.place / 2
      expect report.text_at("{path}.error") == misreadings[swing.place % 2]
      expect float_at(report, "{path}.lowest.rate.value") == swing.lowest
      expect float_at(report, "{path}.highest.rate.value") == swing.highest
    }
  }
}

// The reads that come after these show whether they left anything behind.
fn DrawnLab.check_another_limit(edit self) {
  @asked_limit = [0.0, 0.01, 0.02, 0.039999, 0.04, 0.2, 1.0][@rng.below(7)]
  experiment = drawn_experiments[@rng.below(2)]
  chosen = @draw_bits()
  terms = model.drawn_terms(edit @rng, @bits)
  @check_raw(experiment, chosen)
  @check_corrected(experiment, chosen)
  @check_expectation(experiment, terms)
  @check_batches(experiment)
  @asked_limit = none
}

type DrawnWidth = Int where 1 <= it <= 4

test "every result agrees with the model, whatever is uploaded" (seed: Int, bits: DrawnWidth) {
  set_time_limit(120s)
  with_server(() => {
    var lab = DrawnLab.new(seed, bits)
    for _ in 0..4 {
      for _ in 0..15 { lab.take_step() }
      lab.check_another_limit()
      for experiment in drawn_experiments {
        lab.check_raw(experiment)
        lab.check_corrected(experiment)
        chosen = lab.draw_bits()
        lab.check_raw(experiment, chosen)
        lab.check_corrected(experiment, chosen)
        terms = model.drawn_terms(edit lab.rng, bits)
        lab.check_expectation(experiment, terms)
      }

      lab.check_drift(lab.draw_time())
    }

    for experiment in drawn_experiments { lab.check_batches(experiment) }
    for detector in drawn_detectors { lab.check_calibrations(detector) }
  })
}
