// The manager's view of which detectors are drifting, or overdue.
import server/scenarios { day, move_clock }
import /src/main { with_server }
import ./helpers/clients { Lab, manager, new_instrument, new_lab, new_researcher }
import ./helpers/examples { example_counts, example_runs }
import ./helpers/reading { batch_statuses, drift_statuses, float_at }
import ./helpers/uploading { at, batch_of, calibration_of, hours_ago, misreading, record }

with scenarios

test "the manager sees which detectors are drifting, even slowly" {
  with_server(() => {
    for (name, misreads) in [
      ("a-creeping", "500 650 800"),
      ("b-settled", "900 500 500"),
      ("c-new", "500"),
      ("d-stuck", "9900 9900"),
    ] {
      instrument = new_instrument(name, 1)
      for step, misread in misreads.words().list() {
        runs = misreading(100, misread.to_int() else panic("it's a number"))
        record(instrument, calibration_of(at(10 + step), runs))
      }
    }

    expect drift_statuses("") == ["drifting", "drifting", "too_few_calibrations", "unreadable"]
    report = manager().get("/drift")
    expect report.int_at("detectors.0.swings.size") == 1
    expect report.text_at("detectors.0.swings.0.error") == "one_as_zero"
    expect float_at(report, "detectors.0.swings.0.lowest.rate.value") == 0.05
    expect report.text_at("detectors.0.swings.0.highest.taken_at") == "2027-02-28T12:00:00.000Z"
    expect report.text_at("detectors.0.last_calibrated_at") == "2027-02-28T12:00:00.000Z"

    expect drift_statuses("?since=2027-02-28T10:59:59Z")[..2] == ["drifting", "drifting"]
    expect drift_statuses("?since={at(11)}")[..2] == ["steady", "steady"]

    // However old they are, the last two calibrations are compared.
    _ = manager().put("/limit", `{"limit":0.01}`)
    move_clock(day * 30)
    expect drift_statuses("") == ["drifting", "overdue", "too_few_calibrations", "unreadable"]
    expect new_researcher("ann").get("/drift").status() == 403
  })
}

test "drift is shown for 24 hours after it ends" {
  with_server(() => {
    fridge = new_instrument("fridge", 1)
    for (hour, misread) in [(9, 900), (10, 500), (11, 500)] {
      record(fridge, calibration_of(at(hour), misreading(100, misread)))
    }

    move_clock(58m)
    expect drift_statuses("") == ["drifting"]
    move_clock(2m)
    expect drift_statuses("") == ["steady"]
  })
}

test "a detector that hasn't been calibrated within the maximum age is overdue" {
  with_server(() => {
    Lab { ann, fridge } = new_lab(1)
    for hours in [171, 169] {
      record(fridge, calibration_of(hours_ago(hours), example_runs))
    }

    record(fridge, batch_of("a", hours_ago(170), example_counts))
    record(new_instrument("other", 1), calibration_of(hours_ago(169), example_runs))
    for query in ["", "?since={hours_ago(200)}", "?since={hours_ago(-200)}"] {
      expect drift_statuses(query) == ["overdue", "too_few_calibrations"]
    }

    expect batch_statuses(ann) == ["included"]
    record(fridge, calibration_of(hours_ago(1), example_runs))
    expect drift_statuses("")[0] == "steady"
  })
}
