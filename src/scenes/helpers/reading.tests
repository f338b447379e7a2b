// How a scene reads results, and picks values out of a reply.
import server/scenarios { Reply, TestClient }
import /src/model
import ./clients { manager }

pub fn batch_statuses(reader: TestClient, query: Str = "") -> List<Text> {
  listed = reader.get("/experiments/bell/batches{query}")
  List.filled_by(listed.int_at("batches.size"), i => listed.text_at("batches.{i}.status"))
}

pub fn drift_statuses(query: Str) -> List<Text> {
  report = manager().get("/drift{query}")
  List.filled_by(report.int_at("detectors.size"), i => report.text_at("detectors.{i}.status"))
}

pub fn corrected_ones(reader: TestClient) -> Text {
  float_at(reader.get("/experiments/bell/corrected"), "outcomes.1.value").to_fixed(9)
}

pub fn expectation_of(reader: TestClient, terms: Str) -> Reply {
  reader.get("/experiments/bell/expectation?terms={terms}")
}

pub fn float_at(reply: Reply, path: Str) -> F64 {
  reply.json_at(path).to_float() else panic("that isn't a number")
}

pub fn rounded_at(reply: Reply, path: Str, places: Int = 9) -> F64 {
  scale = 10.0.powi(places)
  (float_at(reply, path) * scale).round() / scale
}

pub fn refusal(reply: Reply) -> (Int, Text) { (reply.status(), reply.text_at("error")) }

pub fn expect_bad_field(reply: Reply, field: Str) {
  expect refusal(reply) == (400, "bad_request") and reply.text_at("field") == field
}

pub fn expect_mean(reply: Reply, kind: Str, value: F64, about: F64) {
  expect rounded_at(reply, "{kind}.value") == value
  expect (float_at(reply, "{kind}.standard_error") / about - 1.0).abs() < 0.03
}

pub fn expect_estimate(reply: Reply, path: Str, expected: model.Expected) {
  found = ["value", "standard_error", "low", "high"].map(field => float_at(reply, "{path}.{field}"))
  expect expected.matches(found[0], found[1], found[2], found[3])
}

pub const misreadings: List<Text> = ["zero_as_one", "one_as_zero"]

pub fn expect_rates(reply: Reply, prefix: Str, rates: [model.Fraction]) {
  for place, rate in rates {
    path = "{prefix}bits.{place / 2}.{misreadings[place % 2]}"
    expect_estimate(reply, path, model.frequency(rate.misread, rate.trials))
  }
}

// An estimate's low end, value and high end.
pub fn rounded_interval(reply: Reply, path: Str, places: Int) -> List<F64> {
  ["low", "value", "high"].map(field => rounded_at(reply, "{path}.{field}", places))
}
