// Expectation values.
import tasks
import server/scenarios
import /src/main { with_server }
import ./helpers/clients { Lab }
import ./helpers/examples { calibrated_lab, mixed_counts }
import ./helpers/reading { expect_mean, expectation_of, float_at, rounded_at }
import ./helpers/uploading { at, batch_of, record, send }

with scenarios

test "an expectation value is the mean score" {
  with_server(() => {
    Lab { ann, fridge } = calibrated_lab()
    record(fridge, batch_of("a", at(1), mixed_counts))
    parity = expectation_of(ann, "ZZ")
    expect_mean(parity, "raw", 0.3024, about: 0.0095)
    expect_mean(parity, "corrected", 0.4, about: 0.0134)

    energy = expectation_of(ann, "ZZ:2,IZ:-0.5,II")
    expect rounded_at(energy, "raw.value") == 1.4748
      and rounded_at(energy, "corrected.value") == 1.7

    // The two bits tend to agree, so their sum is noisier than their difference.
    expect_mean(expectation_of(ann, "ZI,IZ"), "corrected", 0.2, about: 0.0193)
    expect_mean(expectation_of(ann, "ZI,IZ:-1"), "corrected", -0.2, about: 0.0146)

    constant = expectation_of(ann, "ZZ,ZZ:-1,II:3")
    for kind in ["raw", "corrected"] {
      expect constant.json_at(kind) == `{"value":3,"standard_error":0,"low":3,"high":3}`
    }
  })
}

test "an expectation value above the range becomes its top, and isn't shown as certain" {
  with_server(() => {
    Lab { ann, fridge } = calibrated_lab()
    record(fridge, batch_of("a", at(1), [("00", 5_000), ("11", 5_000)]))
    expect rounded_at(expectation_of(ann, "ZI"), "corrected.value", 5) == -0.09091
    parity = expectation_of(ann, "ZZ")
    for kind in ["raw", "corrected"] {
      expect float_at(parity, "{kind}.value") == 1.0 and float_at(parity, "{kind}.high") == 1.0
      expect float_at(parity, "{kind}.low") < 1.0
      expect float_at(parity, "{kind}.standard_error") > 0.0
    }
  })
}

test "an expectation value below the range becomes the lowest score that an outcome can have" {
  with_server(() => {
    Lab { ann, fridge } = calibrated_lab()
    record(fridge, batch_of("a", at(1), [("01", 10_000)]))
    reply = expectation_of(ann, "ZZ,ZI,IZ")
    expect float_at(reply, "corrected.value") == -1.0 and float_at(reply, "corrected.low") == -1.0
    expect float_at(reply, "corrected.high") > -1.0
  })
}

test "an expectation value that's read while counts arrive has raw and corrected from one moment" {
  with_server(() => {
    Lab { ann, fridge } = calibrated_lab()
    record(fridge, batch_of("a", at(1), mixed_counts))
    earlier = expectation_of(ann, "ZZ").body
    replies = simulate(only: [], () => tasks.map_index(2, i => match i {
      0 => expectation_of(ann, "ZZ")
      else => send(fridge, batch_of("b", at(1), [("01", 500)]))
    }))

    expect replies[0].body == earlier or replies[0].body == expectation_of(ann, "ZZ").body
  })
}

test "with no batches there's no expectation value, and an instrument can't ask for one" {
  with_server(() => {
    Lab { ann, fridge } = calibrated_lab()
    for terms in ["ZZ" + ",ZZ".repeat(99), "ZZ", "ZZ:-1000,IZ:0.000000001"] {
      reply = expectation_of(ann, terms)
      expect reply.status() == 200
      expect not reply.body.contains("raw") and not reply.body.contains("corrected")
    }

    expect expectation_of(fridge, "ZZ").status() == 403
  })
}
