// Sends the widest batches and the longest calibrations to the built server, kills it, and checks
// the results that it then gives.
import exec
import json { Json }
import settings
import web

const bits = 12
const outcomes = 1 << bits
const batches = 200
const manager_token = "a-long-token-for-the-manager"

data Run { prepared: Text, repetitions: Int, counts: Map<Text, Int> }
data Calibration is Json { taken_at: Moment, runs: List<Run> }

data Batch is Json {
  id: Text,
  experiment: Text,
  taken_at: Moment,
  repetitions: Int,
  counts: Map<Text, Int>,
}

data Issued is Json { key: Text }
data Ignored is Json {}
data Raw is Json { repetitions: Int }
data Estimate { value: F64 }
data Corrected is Json { outcomes: Map<Text, Estimate> }
data Expectation is Json { raw: Estimate, corrected: Estimate }

fn start() -> exec.Child {
  program = settings.program("PROGRAM") else panic("PROGRAM isn't set")
  options = exec.Start {
    output: :pipe,
    error: :inherit,
    overrides: exec.any_environment(),
    env: [exec.Variable { name: "MANAGER_TOKENS", value: "mia:{manager_token}" }],
  }

  :started(server) = exec.start(program, options) else panic("the server didn't start")
  if Exec.stream(server, :output)?.next() is none { panic("the server didn't start") }
  server
}

fn client(token: Str) -> web.Client {
  url = settings.url("URL") else panic("URL isn't set")
  web.Client { site: web.site(url), auth: web.bearer_from_secret(Text(token), url) }
}

// Prepares every outcome. The last bit is read as 0 in a fifth of the times that it's 1.
fn calibration(taken_at: Moment) -> Calibration {
  runs = List.filled_by(outcomes, outcome => {
    prepared = outcome.to_radix(2, bits)
    var counts = Map.of_pairs([(copy prepared, 800_000_000)])
    counts.get_or_insert((outcome & ~1).to_radix(2, bits), 0) += 200_000_000
    Run { prepared, repetitions: 1_000_000_000, counts }
  })

  Calibration { taken_at, runs }
}

// The last bit is truly 1 half of the time, and is read as 1 in 40% of the repetitions.
fn check_last_bit(manager: web.Client) {
  chosen = manager.get_json<Corrected>("/experiments/uniform/corrected?bits=11").outcomes
  if chosen.size != 2 or (chosen["1"].value - 0.5).abs() > 1e-9 { panic("the last bit is wrong") }

  terms = List.filled(100, "IIIIIIIIIIIZ:-1000.000000000").join(",")
  mean = manager.get_json<Expectation>("/experiments/uniform/expectation?terms={terms}")
  if (mean.raw.value + 20_000.0).abs() > 1e-6 or mean.corrected.value.abs() > 1e-6 {
    panic("the expectation value is wrong")
  }
}

fn main() {
  var server = start()
  manager = client(manager_token)
  _ = manager.post_json<Ignored>("/detectors", `{"name":"wide","bits":12}`)
  _ = manager.post_json<Ignored>("/experiments", `{"name":"uniform","bits":12}`)
  issued =
    manager.post_json<Issued>("/keys", `{"label":"wide","role":"instrument","detector":"wide"}`)
  instrument = client(issued.key)

  morning = Clock.now() - 2h
  for taken_at in [morning, morning + 1h] {
    _ = instrument.post_json<Ignored>(
      "/detectors/wide/calibrations",
      json.encode(calibration(taken_at)),
    )
  }

  // This is how that detector reads outcomes that are all equally likely.
  var counts = Map<Text, Int>()
  for outcome in 0..outcomes {
    counts[outcome.to_radix(2, bits)] = if outcome % 2 == 0 { 240_000 } else { 160_000 }
  }

  repetitions = 200_000 * outcomes
  for i in 0..batches {
    batch = Batch {
      id: "{i}",
      experiment: "uniform",
      taken_at: morning + 1s * i,
      repetitions,
      counts: copy counts,
    }

    _ = instrument.post_json<Ignored>("/detectors/wide/batches", json.encode(batch))
  }

  _ = exec.stop(server, :kill, 0s)
  server = start()
  if manager.get_json<Raw>("/experiments/uniform/raw").repetitions != batches * repetitions {
    panic("repetitions were lost")
  }

  corrected = manager.get_json<Corrected>("/experiments/uniform/corrected").outcomes
  is_uniform = corrected.all((_, found) => (found.value * F64(outcomes) - 1.0).abs() < 1e-9)
  if corrected.size != outcomes or not is_uniform { panic("the correction is wrong") }
  check_last_bit(manager)
  if exec.stop(server, :term, 10s) is not :exited(0) { panic("the server didn't stop cleanly") }
}
