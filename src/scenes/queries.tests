// Which queries a read refuses, and in what order.
import random
import server/scenarios { anonymous }
import /src/main { with_server }
import ./helpers/clients { Lab, manager, new_lab, register_experiment }
import ./helpers/examples { calibrated_lab, creeping_lab, mixed_counts }
import ./helpers/reading { expect_bad_field, expectation_of, float_at, refusal, rounded_at }
import ./helpers/uploading { at, batch_of, record }

with scenarios

test "bits that aren't one list of the experiment's are refused, with or without batches" {
  route = each("raw", "corrected")
  with_server(() => {
    Lab { ann, fridge } = calibrated_lab()
    for id in ["a", "b"] {
      for rest in [
        "", "=", "=2", "=-1", "=0,0", "=0,", "=0&bits=1", "=0&bits=0", "=&bits=0", "=%FF",
      ] {
        expect_bad_field(ann.get("/experiments/bell/{route}?bits{rest}"), "bits")
      }

      record(fridge, batch_of(id, at(1), mixed_counts))
    }

    for bits in ["0", "0,0"] {
      expect ann.get("/experiments/other/{route}?bits={bits}").status() == 404
    }
  })
}

test "an expectation value needs one valid list of terms and no bits, with or without batches" {
  with_server(() => {
    Lab { ann, fridge } = calibrated_lab()
    for id in ["a", "b"] {
      expect_bad_field(ann.get("/experiments/bell/expectation"), "terms")
      expect_bad_field(expectation_of(ann, "ZZ" + ",ZZ".repeat(100)), "terms")
      for terms in [
        "", "Z", "ZZZ", "ZX", "zz", "ZZ,", "ZZ:", "ZZ:NaN", "ZZ:1000.1", "ZZ:0.0000000001",
        "ZZ&terms=ZZ", "&terms=ZZ",
      ] {
        expect_bad_field(expectation_of(ann, terms), "terms")
      }

      for bits in ["0", ""] {
        expect_bad_field(expectation_of(ann, "ZZ&bits={bits}"), "bits")
      }

      record(fridge, batch_of(id, at(1), mixed_counts))
    }

    for query in ["", "?terms=ZZ"] {
      expect ann.get("/experiments/other/expectation{query}").status() == 404
    }
  })
}

test "a bad drift_limit is refused, after an instrument and an unknown experiment" {
  route = each("batches?", "corrected?", "expectation?terms=Z&")
  with_server(() => {
    Lab { ann, fridge } = creeping_lab()
    _ = register_experiment(ann, "empty", 1)
    for rest in [
      "", "=", "=x", "=NaN", "=-0.01", "=%2B0.01", "=1e-2", "=0.0100000", "=1.5", "=%FF",
      "=0.01&drift_limit=0.01", "=&drift_limit=0.01",
    ] {
      query = "{route}drift_limit{rest}"
      expect_bad_field(ann.get("/experiments/bell/{query}"), "drift_limit")
      expect_bad_field(ann.get("/experiments/empty/{query}"), "drift_limit")
      expect ann.get("/experiments/other/{query}").status() == 404
    }

    expect fridge.get("/experiments/bell/{route}drift_limit=0.01").status() == 403
  })
}

test "a weight or a drift_limit may begin or end with its point, but only a weight has a sign" {
  with_server(() => {
    Lab { ann, fridge } = new_lab(1)
    record(fridge, batch_of("a", at(1), [("0", 75), ("1", 25)]))
    for (weight, mean) in [(".5", 0.25), ("-.5", -0.25), ("2.", 1.0), ("%2B2", 1.0)] {
      expect rounded_at(expectation_of(ann, "Z:{weight}"), "raw.value") == mean
    }

    path = "/experiments/bell/corrected?drift_limit="
    expect float_at(ann.get("{path}.01"), "limit") == 0.01
    expect float_at(ann.get("{path}1."), "limit") == 0.02
    expect_bad_field(ann.get("{path}%2B.01"), "drift_limit")
  })
}

test "bad options are refused in a fixed order, whatever order they're sent in" {
  with_server(() => {
    ann = new_lab(1).ann
    for (query, field) in [
      ("bell/batches?drift_limit=2&limit=0", "limit"),
      ("bell/corrected?drift_limit=2&bits=1", "bits"),
      ("bell/corrected?drift_limit=%FF&bits=1", "bits"),
      ("bell/expectation?drift_limit=2&terms=X&bits=0", "bits"),
      ("bell/expectation?drift_limit=2&terms=X", "terms"),
      ("other/batches?limit=0", "limit"),
      ("other/batches?cursor=%FF", "cursor"),
      ("other/corrected?bits=%FF", "bits"),
      ("other/expectation?terms=%FF", "terms"),
    ] {
      expect_bad_field(ann.get("/experiments/{query}"), field)
    }

    expect ann.get("/experiments/other/batches?drift_limit=2").status() == 404
    expect ann.get("/experiments/bell/raw?drift_limit=1&drift_limit=x").status() == 200
  })
}

test "other routes ignore drift_limit" {
  with_server(() => {
    _ = creeping_lab()
    for path in [
      "/experiments/bell/raw?", "/experiments?", "/limit?", "/detectors/fridge/calibrations?",
      "/drift?since=2027-02-28T00:00:00Z&",
    ] {
      plain = manager().get(path)
      expect plain.status() == 200
      for limit in ["x", "0"] {
        expect manager().get("{path}drift_limit={limit}").body == plain.body
      }
    }
  })
}

test "a mistyped option is refused, and the first is named" {
  with_server(() => {
    ann = creeping_lab().ann
    for (query, field) in [
      ("corrected?drift-limit=0", "drift-limit"),
      ("corrected?limit=0.005", "limit"),
      ("corrected?bits=0&detector=good&x=1", "detector"),
      ("raw?Bits=0", "Bits"),
      ("expectation?terms=Z&x", "x"),
      ("batches?bits=0", "bits"),
      ("corrected?drift+limit%3D0", "drift limit=0"),
      ("corrected?%zz=%FF", "%zz"),
      ("corrected??bits=0", "?bits"),
    ] {
      expect_bad_field(ann.get("/experiments/bell/{query}"), field)
    }

    expect refusal(ann.get("/experiments/bell/corrected?=0")) == (400, "bad_request")
    for query in ["corrected?", "corrected?bits=0&", "corrected?&&%62its=0", "raw?drift_limit=x"] {
      expect ann.get("/experiments/bell/{query}").status() == 200
    }
  })
}

test "every other refusal comes before that of a mistyped option, and other routes ignore one" {
  with_server(() => {
    Lab { ann, fridge } = creeping_lab()
    for (query, field) in [
      ("raw?x=1&bits=1", "bits"),
      ("corrected?x=1&bits=1", "bits"),
      ("corrected?x=1&drift_limit=2", "drift_limit"),
      ("expectation?x=1", "terms"),
      ("expectation?x=1&terms=Z&bits=0", "bits"),
      ("expectation?x=1&terms=Z&drift_limit=2", "drift_limit"),
      ("batches?x=1&limit=0", "limit"),
      ("batches?x=1&drift_limit=2", "drift_limit"),
    ] {
      expect_bad_field(ann.get("/experiments/bell/{query}"), field)
    }

    for route in ["raw", "corrected", "expectation", "batches"] {
      expect ann.get("/experiments/other/{route}?x=1").status() == 404
      expect fridge.get("/experiments/bell/{route}?x=1").status() == 403
      expect anonymous().get("/experiments/bell/{route}?x=1").status() == 401
    }

    for path in [
      "/drift", "/experiments", "/limit", "/detectors/fridge/batches/a",
      "/detectors/fridge/calibrations",
    ] {
      expect manager().get("{path}?x=1").status() == 200
    }
  })
}

// Each has a valid value, so only its name can be wrong for a route.
const known_options: List<(Text, Text)> = [
  ("bits", "0"),
  ("drift_limit", "0.01"),
  ("limit", "2"),
  ("cursor", ""),
  ("since", "x"),
  ("terms", "Z"),
]

// A name that's known, nearly known or anything at all, with or without a value.
fn drawn_option(edit rng: random.Rng, any_name: Str) -> (Text, Text) {
  (name, value) = known_options[rng.below(known_options.size)]
  if rng.chance(0.7) { return (name, "{name}={value}") }
  odd = [
    name.upper_ascii(),
    name + "s",
    name[1..],
    name + "[]",
    " " + name,
    "x" + any_name,
  ][rng.below(6)]
  (odd, odd.percent_encode() + ["", "=", "={value}"][rng.below(3)])
}

test "a read succeeds exactly when its route takes all of its options" (seed: Int, any_name: Text) {
  with_server(() => {
    ann = new_lab(1).ann
    var rng = random.new(seed)
    for (route, names) in [
      ("raw?", "bits drift_limit"),
      ("corrected?", "bits drift_limit"),
      ("expectation?terms=Z&", "drift_limit"),
      ("batches?", "cursor limit drift_limit"),
    ] {
      for _ in 0..5 {
        var sent = Map<Text, Text>()
        for _ in 0..rng.below(4) {
          (name, option) = drawn_option(edit rng, any_name)
          sent[name] = option
        }

        reply = ann.get("/experiments/bell/{route}{sent.values().join(["&", "&&"][rng.below(2)])}")
        var refused = sent.keys().filter(name => not names.words().has(name))

        // A second `terms`, or any `bits` beside it, is refused as a bad value, which comes first.
        if route.contains("terms") { refused.sort_by(name => (name != "bits", name != "terms")) }
        if refused.first() is some(name) {
          expect_bad_field(reply, name)
        } else {
          expect reply.status() == 200
        }
      }
    }
  })
}
