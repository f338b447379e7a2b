// The server against the model in src/model.tests, on drawn uploads.
import json
import server/scenarios { Reply }
import /src/main { with_server }
import /src/model
import ./helpers/clients { manager }
import ./helpers/drawn_lab { drawn_detectors, drawn_experiments, DrawnLab }
import ./helpers/reading { expect_estimate, expect_rates, float_at, misreadings }
import ./helpers/uploading { SentBatch, SentCalibration }

with scenarios

type DrawnWidth = Int where 1 <= it <= 4

test "every result agrees with the model, whatever is uploaded" (seed: Int, bits: DrawnWidth) {
  set_time_limit(120s)
  with_server(() => {
    var lab = DrawnLab.new(seed, bits)
    for _ in 0..4 {
      for _ in 0..15 { lab.take_step() }
      lab.check_another_limit()
      for experiment in drawn_experiments {
        lab.check_raw(experiment)
        lab.check_corrected(experiment)
        chosen = lab.draw_bits()
        lab.check_raw(experiment, chosen)
        lab.check_corrected(experiment, chosen)
        terms = model.drawn_terms(edit lab.rng, bits)
        lab.check_expectation(experiment, terms)
      }

      lab.check_drift(lab.draw_time())
    }

    for experiment in drawn_experiments { lab.check_batches(experiment) }
    for detector in drawn_detectors { lab.check_calibrations(detector) }
  })
}

fn expect_amount(reply: Reply, prefix: Str, counted: [model.Batch]) {
  expect reply.int_at("{prefix}batches") == counted.size
  expect reply.int_at("{prefix}repetitions") == counted.sum(batch => batch.repetitions())
}

fn DrawnLab.get_results(self, path: Str) -> Reply {
  asked = @asked_limit else return @reader.get(path)
  @reader.get("{path}{if path.has('?') { "&" } else { "?" }}drift_limit={asked}")
}

fn DrawnLab.applied_limit(self) -> F64 { model.applied_limit(@limit, @asked_limit) }

// Returns the reply, and the bits that it should be about.
fn DrawnLab.get_on_bits(self, path: Str, chosen: List<Int>?) -> (Reply, List<Int>) {
  bits = chosen else return (@get_results(path), List.filled_by(@bits, bit => Int(bit)))
  (@get_results("{path}?bits={bits.map(bit => "{bit}").join(",")}"), bits)
}

fn DrawnLab.check_raw(self, experiment: Str, chosen: List<Int>? = none) {
  (reply, bits) = @get_on_bits("/experiments/{experiment}/raw", chosen)
  own = @model_batches(experiment).map(batch => batch.on_bits(bits))
  expect_amount(reply, "", own)
  if own.is_empty() { return }
  for outcome in model.outcomes(bits.size) {
    count = own.sum(batch => batch.counts.get(outcome) else 0)
    expect reply.int_at("outcomes.{outcome}.count") == count
    expect_estimate(
      reply,
      "outcomes.{outcome}.frequency",
      model.frequency(count, reply.int_at("repetitions")),
    )
  }
}

// Checks what the reply says is included and left out, and returns the included batches.
fn DrawnLab.check_included(self, experiment: Str, reply: Reply) -> List<model.Batch> {
  measured = @model_calibrations()
  by_status = @model_batches(experiment)
    .group_by(batch => model.status(measured, batch, @applied_limit(), @max_age_hours))
  expect reply.int_at("max_age_hours") == @max_age_hours
  expect float_at(reply, "limit") == @applied_limit()
  for reason in [
    "no_earlier_calibration", "awaiting_calibration", "drifted", "unreadable", "stale",
  ] {
    expect_amount(reply, "left_out.{reason}.", by_status.get(reason) else [])
  }

  included = by_status.get("included") else []
  expect_amount(reply, "included.", included)
  included
}

fn DrawnLab.check_corrected(self, experiment: Str, chosen: List<Int>? = none) {
  measured = @model_calibrations()
  (reply, bits) = @get_on_bits("/experiments/{experiment}/corrected", chosen)
  included = @check_included(experiment, reply)
  expect (reply.json_at("outcomes") == `{}`) == included.is_empty()
  if included.is_empty() { return }
  expected = model.corrected(
    bits.size,
    measured.map(one => one.on_bits(bits)),
    included.map(batch => batch.on_bits(bits)),
    @applied_limit(),
  )
  for place, outcome in model.outcomes(bits.size) {
    expect_estimate(reply, "outcomes.{outcome}", expected[place])
  }
}

fn DrawnLab.check_expectation(self, experiment: Str, terms: [model.Term]) {
  reply = @get_results("/experiments/{experiment}/expectation?terms={model.text_of(terms)}")
  (own, included) = (@model_batches(experiment), @check_included(experiment, reply))
  expect reply.body.contains("raw") != own.is_empty()
  expect reply.body.contains("corrected") != included.is_empty()
  if own.is_empty() { return }
  expect_estimate(reply, "raw", model.raw_mean(@bits, terms, own))
  if included.is_empty() { return }
  expected = model.corrected_mean(@bits, terms, @model_calibrations(), included, @applied_limit())
  expect_estimate(reply, "corrected", expected)
}

fn DrawnLab.check_batches(self, experiment: Str) {
  measured = @model_calibrations()
  own = @batches.entry_list()
    .filter(entry => entry.value.experiment == experiment)
    .sorted_by(entry => (entry.key.0, entry.value.taken_at, entry.value.id))
  listed = @get_results("/experiments/{experiment}/batches")
  expect listed.int_at("batches.size") == own.size
  expect float_at(listed, "drift_limit") == @applied_limit()
  for place, entry in own {
    ((detector, id), sent) = (entry.key, entry.value)
    batch = model.Batch { detector, taken_at: sent.taken_at, counts: sent.counts }
    expect listed.text_at("batches.{place}.id") == id
    expect listed.int_at("batches.{place}.repetitions") == sent.repetitions
    expect listed.text_at("batches.{place}.status")
      == model.status(measured, batch, @applied_limit(), @max_age_hours)
    expect json.try_decode<SentBatch>(@reader.get("/detectors/{detector}/batches/{id}").body)
      == sent
  }
}

fn DrawnLab.check_calibrations(self, detector: Str) {
  newest_first = @model_calibrations()
    .filter(one => one.detector == detector)
    .sorted_by(one => one.taken_at)
    .reversed()
  path = "/detectors/{detector}/calibrations"
  listed = @reader.get(path)
  expect listed.int_at("calibrations.size") == newest_first.size
  for row, calibration in newest_first {
    expect json.try_decode<SentCalibration>(@reader.get("{path}/{calibration.taken_at}").body)
      == @calibrations[(calibration.detector, calibration.taken_at)]
    expect_rates(listed, "calibrations.{row}.", calibration.rates)
  }
}

fn DrawnLab.check_drift(self, since: Moment) {
  report = manager().get("/drift?since={since}")
  for row, name in drawn_detectors {
    recent = model.recent(@model_calibrations(), name, since)
    expect report.text_at("detectors.{row}.status")
      == model.drift_status(recent, @limit, @max_age_hours, Clock.now())
    expected = model.swings(recent, @bits, @limit)
    expect report.int_at("detectors.{row}.swings.size") == expected.size
    for i, swing in expected {
      path = "detectors.{row}.swings.{i}"
      expect report.int_at("{path}.bit") == swing.place / 2
      expect report.text_at("{path}.error") == misreadings[swing.place % 2]
      expect float_at(report, "{path}.lowest.rate.value") == swing.lowest
      expect float_at(report, "{path}.highest.rate.value") == swing.highest
    }
  }
}

// The reads that come after these show whether they left anything behind.
fn DrawnLab.check_another_limit(edit self) {
  @asked_limit = [0.0, 0.01, 0.02, 0.039999, 0.04, 0.2, 1.0][@rng.below(7)]
  experiment = drawn_experiments[@rng.below(2)]
  chosen = @draw_bits()
  terms = model.drawn_terms(edit @rng, @bits)
  @check_raw(experiment, chosen)
  @check_corrected(experiment, chosen)
  @check_expectation(experiment, terms)
  @check_batches(experiment)
  @asked_limit = none
}
