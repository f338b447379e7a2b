// How a scene uploads: build a valid batch or calibration, and then `send` or `record` it. To make
// a mistake, change a field first. JSON is written by hand only where its spelling is the point.
import json { Json }
import time
import server/scenarios { Reply, TestClient }

pub data SentBatch is Json {
  id: Text,
  experiment: Text,
  taken_at: Moment,
  repetitions: Int,
  counts: Map<Text, Int>,
}

pub data SentRun { prepared: Text, repetitions: Int, counts: Map<Text, Int> }
pub data SentCalibration is Json { taken_at: Moment, runs: List<SentRun> }

pub trait Upload: Json { const route: Str }

pub SentBatch is Upload { route = "batches" }
pub SentCalibration is Upload { route = "calibrations" }

// An instrument's client has its detector's name.
pub fn send<T: Upload>(instrument: TestClient, upload: T) -> Reply {
  instrument.post("/detectors/{instrument.name}/{T.route}", json.encode(upload))
}

// Sends an upload that has to be accepted as a new one.
pub fn record<T: Upload>(instrument: TestClient, upload: T) {
  expect send(instrument, upload).status() == 201
}

pub fn batch_of(
  id: Str,
  taken_at: Moment,
  seen: [(Text, Int)],
  experiment: Str = "bell",
) -> SentBatch {
  counts = Map.of_pairs(seen)
  SentBatch { id, experiment, taken_at, repetitions: counts.values().sum(), counts }
}

pub fn calibration_of(taken_at: Moment, runs: [SentRun]) -> SentCalibration {
  SentCalibration { taken_at, runs }
}

pub fn run_of(prepared: Str, seen: [(Text, Int)]) -> SentRun {
  counts = Map.of_pairs(seen)
  SentRun { prepared, repetitions: counts.values().sum(), counts }
}

// A run of all 0s and one of all 1s, in which these many repetitions misread every bit.
pub fn misreading(
  zero_as_one: Int,
  one_as_zero: Int,
  out_of: Int = 10_000,
  bits: Int = 1,
) -> List<SentRun> {
  (zeros, ones) = ("0".repeat(bits), "1".repeat(bits))
  [
    run_of(zeros, [(zeros, out_of - zero_as_one), (ones, zero_as_one)]),
    run_of(ones, [(zeros, one_as_zero), (ones, out_of - one_as_zero)]),
  ]
}

// Scenes begin at 09:00 on 1 March, so this is an hour of the day before.
pub fn at(hour: Int) -> Moment { time_of("2027-02-28T00:00:00Z") + 1h * hour }

pub fn hours_ago(hours: Int) -> Moment { Clock.now() - 1h * hours }
pub fn time_of(text: Str) -> Moment { time.parse(text) else panic("that isn't a time") }
