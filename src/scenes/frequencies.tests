// Raw frequencies and corrected probabilities, on all the bits or on chosen ones.
import tasks
import server/scenarios
import /src/main { with_server }
import /src/model
import ./helpers/clients { Lab, new_instrument, new_lab, register_experiment }
import ./helpers/examples { calibrated_lab, mixed_counts }
import ./helpers/reading { corrected_ones, float_at, rounded_at }
import ./helpers/uploading { at, batch_of, calibration_of, misreading, record, send }

with scenarios

test "raw results pool an experiment's batches from every detector" {
  with_server(() => {
    Lab { ann, fridge } = new_lab(2)
    expect ann.get("/experiments/bell/raw").body == `{"batches":0,"repetitions":0,"outcomes":{}}`
    expect ann.get("/experiments/other/raw").status() == 404

    record(fridge, batch_of("a", at(1), [("00", 6), ("11", 4)]))
    record(new_instrument("second", 2), batch_of("a", at(1), [("00", 4), ("01", 26)]))
    _ = register_experiment(ann, "bell2", 2)
    record(fridge, batch_of("b", at(1), [("10", 1)], experiment: "bell2"))

    raw = ann.get("/experiments/bell/raw")
    expect raw.int_at("batches") == 2 and raw.int_at("repetitions") == 40
    expect ["00", "01", "10", "11"].map(outcome => raw.int_at("outcomes.{outcome}.count"))
      == [10, 26, 0, 4]
    expect float_at(raw, "outcomes.00.frequency.value") == 0.25
    expect float_at(raw, "outcomes.10.frequency.high") > 0.08
  })
}

test "a raw count on chosen bits is the sum over the outcomes that match" {
  with_server(() => {
    Lab { ann, fridge } = calibrated_lab()
    raw = "/experiments/bell/raw"
    expect ann.get("{raw}?bits=1").body == `{"batches":0,"repetitions":0,"outcomes":{}}`

    record(fridge, batch_of("a", at(1), mixed_counts))
    for (bits, zeros, ones) in [(0, 5_400, 4_600), (1, 6_300, 3_700)] {
      reply = ann.get("{raw}?bits={bits}")
      expect (reply.int_at("outcomes.0.count"), reply.int_at("outcomes.1.count")) == (zeros, ones)
    }

    expect ann.get("{raw}?bits=1,0").int_at("outcomes.01.count") == 2_194
    expect ann.get("{raw}?bits=0,1").body == ann.get(raw).body
  })
}

test "each batch is corrected by its own detector's rates, and then they're pooled" {
  with_server(() => {
    Lab { ann, fridge } = new_lab(1)

    // Halfway, the rates are 0.02 and 0.10, so a true 50% of ones reads as 46%.
    record(fridge, calibration_of(at(0), misreading(100, 900)))
    record(fridge, batch_of("a", at(1), [("0", 540), ("1", 460)]))
    expect ann.get("/experiments/bell/corrected").json_at("outcomes") == `{}`
    record(fridge, calibration_of(at(2), misreading(300, 1_100)))
    expect corrected_ones(ann) == "0.500000000"

    // This one's 3,000 repetitions are all truly ones.
    second = new_instrument("second", 1)
    for hour in [0, 2] {
      record(second, calibration_of(at(hour), misreading(0, 2_000)))
    }

    record(second, batch_of("a", at(1), [("0", 600), ("1", 2_400)]))
    expect corrected_ones(ann) == "0.875000000"
    expect ann.get("/experiments/other/corrected").status() == 404
  })
}

test "chosen bits are corrected by their own rates, and come in the order asked" {
  with_server(() => {
    Lab { ann, fridge } = calibrated_lab()
    record(fridge, batch_of("a", at(1), mixed_counts))
    corrected = "/experiments/bell/corrected"
    plain = ann.get(corrected)
    expect model.outcomes(2).map(outcome => rounded_at(plain, "outcomes.{outcome}.value"))
      == [0.4, 0.1, 0.2, 0.3]
    expect ann.get("{corrected}?bits=0,1").body == plain.body

    first = ann.get("{corrected}?bits=0")
    for outcome in ["0", "1"] {
      expect rounded_at(first, "outcomes.{outcome}.value") == 0.5
      expect rounded_at(first, "outcomes.{outcome}.standard_error", 6) == 0.005822
    }

    second = ann.get("{corrected}?bits=1")
    expect ["0", "1"].map(outcome => rounded_at(second, "outcomes.{outcome}.value")) == [0.6, 0.4]
    expect rounded_at(ann.get("{corrected}?bits=1,0"), "outcomes.01.value") == 0.2
  })
}

test "corrected totals are summed before they're lowered" {
  with_server(() => {
    Lab { ann, fridge } = calibrated_lab()
    record(fridge, batch_of("a", at(1), [("00", 5_000), ("11", 5_000)]))
    plain = ann.get("/experiments/bell/corrected")
    by_hand = float_at(plain, "outcomes.10.value") + float_at(plain, "outcomes.11.value")
    expect by_hand.to_fixed(5) == "0.55398"
    expect rounded_at(ann.get("/experiments/bell/corrected?bits=0"), "outcomes.1.value", 5)
      == 0.54545
  })
}

test "fewer ones than the detector's mistakes explain give 0, and batches aren't clipped one by one" {
  with_server(() => {
    Lab { ann, fridge } = new_lab(1)
    for hour in [0, 2] {
      record(fridge, calibration_of(at(hour), misreading(500, 500)))
    }

    record(fridge, batch_of("a", at(1), [("0", 960), ("1", 40)]))
    expect ann.get("/experiments/bell/corrected").json_at("outcomes.1.value") == "0"
    record(fridge, batch_of("b", at(1), [("0", 940), ("1", 60)]))
    expect corrected_ones(ann) == "0.000000000"
  })
}

test "results that are read while counts arrive account for every repetition" {
  with_server(() => {
    Lab { ann, fridge } = new_lab(1)
    record(fridge, calibration_of(at(0), misreading(100, 500)))
    record(fridge, batch_of("a", at(1), [("0", 10)]))
    replies = simulate(only: [], () => tasks.map_index(3, i => match i {
      0 => ann.get("/experiments/bell/corrected")
      1 => send(fridge, calibration_of(at(2), misreading(100, 500)))
      else => send(fridge, batch_of("b", at(1), [("1", 5)]))
    }))

    amounts = (
      replies[0].int_at("included.repetitions"),
      replies[0].int_at("left_out.awaiting_calibration.repetitions"),
    )
    expect amounts is (0, 10) | (0, 15) | (10, 0) | (15, 0)
    expect ann.get("/experiments/bell/corrected").int_at("included.repetitions") == 15
  })
}
