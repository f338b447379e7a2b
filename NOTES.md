# Notes

## Rules that must always hold
1. Counts that were accepted are never changed or lost.
2. Raw totals count every accepted batch once, even if it was sent twice. On all the bits or on chosen
   ones, they add up to the repetitions submitted. `included` and `left_out` together come to them.
3. No batch is in corrected totals unless the calibrations before and after it are both within the
   maximum age of it, are readable, and agree within the lab's limit, and within the read's
   `drift_limit` if it has one.
4. For the same data and `drift_limit`, `/corrected`, `/expectation` and `/batches` include the same
   batches, whichever bits or terms are asked about. They report the same applied limit, which is never
   above the lab's.
5. Corrected probabilities, on all the bits or on chosen ones, are never negative, and they add up to 1.
6. An expectation value and its interval never leave the range of possible scores.
7. A result never looks more certain than its batches and calibrations allow, however many batches or
   detectors it pools.
8. Only a detector's own instrument can post its counts, and only the manager can change the limit
   or the maximum age.
9. A read with `drift_limit` changes no later reply, for anyone.
10. Apart from `drift_limit` on `/raw`, no read of an experiment's results or batches succeeds with an
    option that it doesn't take.

## Other rules

### The lab
- Every researcher can read every experiment and calibration.
- Names and batch ids are 1 to 64 letters, digits, `-`, `_` or `.`, don't begin with `.`, and are
  case-sensitive. Detectors and experiments can't be changed or removed.
- The lab can have 1,000 detectors, 10,000 keys and 1,000,000 experiments, and an experiment 50,000
  batches. Past those, a write gets 409.
- The lab's limit is from 0 to 1, with up to six places, and is 0.02 until the manager sets it. It's an
  absolute difference. The maximum age is a whole number of hours from 1 to 8,760. Exactly the limit or
  the age is allowed, and a new one applies to old batches too.

### Uploads
- A batch is known by its detector and id, and a calibration by its detector and time. Sending the
  same one again gets 200 and saves nothing, and sending a different one gets 409, even if the stored
  one is from before 2010. Listing other counts of 0, or a calibration's runs in another order, makes
  it different.
- `taken_at` is kept to the microsecond, and can be at most 5 minutes ahead of the server's clock.
- A batch or a run has up to 1,000,000,000 repetitions, a calibration up to 4,096 runs, and an upload
  up to 8 MB.

### Results
- Batches and calibrations may arrive in any order. Results are worked out at each read, so a late
  calibration can change them.
- A calibration that's taken at the same moment as a batch counts as before it.
- A batch is left out for the first reason that's true of it, in README.md's order. `left_out` always
  lists all five.
- Within one part in a billion of the cutoff of 0.001, rounding may decide whether a calibration is
  readable.
- Results list no outcomes while there are no batches to work them out from. `/expectation` then leaves
  out `raw` or `corrected`.
- `/drift` looks at the calibrations after `since`, which is 24 hours ago unless it's given, and the
  last one at or before it. It always looks at the latest two. A detector is `drifting` if any two of
  those disagree beyond the limit, so a slow creep shows even if no batch was left out. Otherwise it's
  `unreadable` if any of them is, then has `too_few_calibrations` if there aren't two, then is
  `overdue` if the latest is more than the maximum age behind the server's clock, whatever `since` is,
  and else is `steady`. It gets 507 if one detector has too many to compare, which at 12 bits is over
  about 500,000, so ask for a later `since`.

### Queries
- An experiment's four reads refuse in this order. Each refusal but the 404 is a 400 `bad_request` that
  names the field.
  1. A bad page `limit`, or a `bits`, `terms` or `cursor` that can't be decoded, like `bits=%FF`.
  2. An unknown experiment, which gets 404.
  3. A `bits` that's empty, malformed or given twice, or any `bits` on `/expectation`.
  4. A `terms` that's missing, malformed or given twice.
  5. A `drift_limit` that's empty, malformed, out of range or given twice.
  6. The first name that the route doesn't take, even if it has no value.
- A bit number has no sign or leading zero, and a weight has no exponent. In a weight or a `drift_limit`,
  `.5` and `1.` are allowed, but a place too many is refused even if it's 0.
- Query names are case-sensitive, and are compared and named as decoded. A bare `?` or a spare `&` names
  nothing, but `=1` has an empty name, and is refused with no `field`. Other routes ignore names that
  they don't take.
- A malformed `cursor` gives the first page.
