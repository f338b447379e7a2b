// What batches and calibrations have in common as they come in.
import error
import server/http
import ./counts { Count, Counts, Repetitions, Width }
import ./state { earliest_time }

// A calibration that prepares every outcome of the widest detector takes a few MB.
pub const options = http.Options { max_body: 8 << 20, cpu: 1s }

// When an accepted upload was saved, and the status of its reply.
pub table Saved | status: http.Success {
  now           | 201
  already       | 200
}

// How far an instrument's clock may run ahead of the server's.
const clock_allowance = 5m

// A time in the future would put a batch between the wrong calibrations, for good.
pub fn check_time(taken_at: Moment, now: Moment) {
  if taken_at > now + clock_allowance {
    fail error.bad_request("taken_at is in the future.", code: "future_time")
  }
}

// This is only for new uploads, since one that's already stored can still be sent again.
pub fn check_not_too_early(taken_at: Moment) {
  if taken_at < earliest_time {
    fail error.bad_request(
      "taken_at is before 2010. Check the instrument's clock.",
      code: "too_early",
    )
  }
}

pub fn read_counts(bits: Width, repetitions: Repetitions, sent: Map<Text, Count>) -> Counts {
  Counts.parse(bits, repetitions, sent) catch mistake {
    fail match mistake {
      :bad_outcome => bad_outcome()
      :wrong_total =>
        error.bad_request("The counts don't add up to the repetitions.", code: "wrong_total")
    }
  }
}

pub fn bad_outcome() -> error.Error {
  error.bad_request(
    "An outcome needs a 0 or a 1 for each of the detector's bits.",
    code: "bad_outcome",
  )
}
