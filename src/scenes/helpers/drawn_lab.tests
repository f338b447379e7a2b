// A lab that takes drawn steps, and remembers what the server accepted in the model's terms.
import random
import server/scenarios { power_loss, start, TestClient }
import /src/model
import ./clients { manager, new_instrument, new_researcher, register_experiment }
import ./reading { expect_rates }
import ./uploading { calibration_of, send, SentBatch, SentCalibration, SentRun }

// In each pair one name begins with the other, so that a search by prefix would mix them up.
pub const drawn_detectors: List<Text> = ["a", "a-b"]
pub const drawn_experiments: List<Text> = ["bell", "bell2"]

// A lab, and all that its server has accepted.
pub data DrawnLab {
  rng: random.Rng,
  bits: Int,
  times: List<Moment>,
  reader: TestClient,
  instruments: List<TestClient>,
  limit: F64 = 0.02,
  asked_limit: F64? = none,  // what the reader sends as `drift_limit`
  max_age_hours: Int = 168,
  batches: Map<(Text, Text), SentBatch> = Map(),
  calibrations: Map<(Text, Moment), SentCalibration> = Map(),
}

pub fn DrawnLab.new(seed: Int, bits: Int) -> DrawnLab {
  reader = new_researcher("ann")
  for name in drawn_experiments { _ = register_experiment(reader, name, bits) }

  // There are few times, so that they often tie, and some are exactly a maximum age apart. Either
  // the first is too early, or the last is half an hour ago.
  var rng = random.new(seed)
  step = [1us, 700ms, 84h, 2_190h][rng.below(4)]
  first = if rng.chance(0.5) { model.start_of_2010 - step } else { Clock.now() - 30m - step * 12 }
  times = List.filled_by(13, at => first + step * at)
  instruments = drawn_detectors.map(name => new_instrument(name, bits))
  DrawnLab { rng, bits, times, reader, instruments }
}

pub fn DrawnLab.draw_time(edit self) -> Moment { @times[@rng.below(@times.size)] }

fn DrawnLab.draw_outcome(edit self) -> Text { @rng.below(1 << @bits).to_radix(2, @bits) }

pub fn DrawnLab.draw_bits(edit self) -> List<Int> {
  var bits = List.filled_by(@bits, bit => Int(bit))
  @rng.shuffle(edit bits)
  bits.truncate(1 + @rng.below(@bits))
  bits
}

// Rates are coarse, so that some differ by exactly the limit.
fn DrawnLab.draw_run(edit self, prepared: Str, most_strays: Int) -> SentRun {
  var counts = Map<Text, Int>()
  counts[prepared] = 50
  for _ in 0..most_strays - @rng.below(4) {
    counts[prepared] -= 1
    counts.get_or_insert(@draw_outcome(), 0) += 1
  }

  SentRun { prepared, repetitions: 50, counts }
}

fn expected_status<T: Equal>(recorded: T?, sent: T, taken_at: Moment) -> Int {
  earlier = recorded else return if taken_at < model.start_of_2010 { 400 } else { 201 }
  if earlier == sent { 200 } else { 409 }
}

fn DrawnLab.send_drawn_calibration(edit self) {
  instrument = @instruments[@rng.below(2)]
  most_strays = [3, 3, 3, 8, 50][@rng.below(5)]
  runs = ["0".repeat(@bits), "1".repeat(@bits), @draw_outcome()].map(
    prepared => @draw_run(prepared, most_strays)
  )
  sent = calibration_of(@draw_time(), runs)
  key = (copy instrument.name, sent.taken_at)
  for _ in 0..=@rng.below(2) {
    reply = send(instrument, sent)
    expect reply.status() == expected_status(@calibrations.get(key), sent, sent.taken_at)
    if reply.status() == 400 { continue }
    if @calibrations.get_or_insert(key, sent) == sent {
      expect_rates(reply, "", plain_rates(sent.runs, @bits))
    }
  }
}

fn DrawnLab.send_drawn_batch(edit self) {
  instrument = @instruments[@rng.below(2)]
  var counts = Map<Text, Int>()
  counts[@draw_outcome()] = 1
  for _ in 0..@rng.below(8) {
    counts.get_or_insert(@draw_outcome(), 0) += @rng.below(10) * 37
  }

  sent = SentBatch {
    id: "{@rng.below(20)}",
    experiment: drawn_experiments[@rng.below(2)],
    taken_at: @draw_time(),
    repetitions: counts.values().sum(),
    counts,
  }

  key = (copy instrument.name, copy sent.id)
  for _ in 0..=@rng.below(2) {
    reply = send(instrument, sent)
    expect reply.status() == expected_status(@batches.get(key), sent, sent.taken_at)
    if reply.status() == 400 { continue }
    if @batches.get_or_insert(key, sent) == sent {
      expect (reply.text_at("detector"), reply.text_at("id")) == key
      expect reply.int_at("repetitions") == sent.repetitions
    }
  }
}

pub fn DrawnLab.take_step(edit self) {
  match @rng.below(21) {
    0 => {
      power_loss()
      start([])
    }
    1 | 2 => {
      @limit = [0.0, 0.02, 0.04, 0.2, 1.0][@rng.below(5)]
      expect manager().put("/limit", "\{\"limit\":{@limit}}").status() == 200
    }
    3..=8 => @send_drawn_calibration()
    9 => {
      @max_age_hours = [1, 167, 168, 8_759, 8_760][@rng.below(5)]
      expect manager().put("/max-age", "\{\"hours\":{@max_age_hours}}").status() == 200
    }
    else => @send_drawn_batch()
  }
}

fn plain_rate(runs: [SentRun], bit: Int, truth: u8) -> model.Fraction {
  var rate = model.Fraction { misread: 0, trials: 0 }
  for run in runs.filter(each => each.prepared[bit] == truth) {
    for read_as, count in run.counts {
      rate.trials += count
      if read_as[bit] != truth { rate.misread += count }
    }
  }

  rate
}

fn plain_rates(runs: [SentRun], bits: Int) -> List<model.Fraction> {
  List.filled_by(2 * bits, place => plain_rate(runs, place / 2, "01"[place % 2]))
}

pub fn DrawnLab.model_calibrations(self) -> List<model.Calibration> {
  @calibrations.map(((detector, taken_at), sent) => model.Calibration {
    detector,
    taken_at,
    rates: plain_rates(sent.runs, @bits),
  })
}

pub fn DrawnLab.model_batches(self, experiment: Str) -> List<model.Batch> {
  @batches.filter_map(((detector, _), sent) => {
    if sent.experiment != experiment { return none }
    model.Batch { detector, taken_at: sent.taken_at, counts: sent.counts }
  })
}
