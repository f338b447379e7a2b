# Notes

## Open questions about the spec
None.

## Rules that must always hold
1. Counts that were accepted are never changed or lost.
2. Raw counts, on all the bits or on chosen ones, add up to the repetitions submitted, and a batch that's
   sent twice counts once. Raw totals count every accepted batch, and `included` and `left_out` together
   come to them.
3. No batch is in corrected totals unless the calibrations before and after it are both within the
   maximum age of it, are readable, and agree within the lab's limit, and within the read's
   `drift_limit` if it has one.
4. Corrected probabilities, on all the bits or on chosen ones, are never negative, and they add up to 1.
5. A result never looks more certain than its batches and calibrations allow, however many batches or
   detectors it pools.
6. Only a detector's own instrument can post its counts, and only the manager can change the limit
   or the maximum age.
7. An expectation value and its interval never leave the range of possible scores.
8. No choice of bits or terms changes which batches are corrected.
9. A read with `drift_limit` changes no later reply, for anyone.
10. With the same `drift_limit`, `/corrected`, `/expectation` and `/batches` agree on which batches are
    included, and rule 2 still holds.
11. Apart from `drift_limit` on `/raw`, no read of an experiment's results or batches succeeds with an
    option that it doesn't take.
12. For the same request and data, `/corrected`, `/expectation` and `/batches` report the same applied
    limit, and it's never above the lab's.

## Other rules
- The lab shares its data: every researcher can read every experiment and calibration.
- A batch is known by its detector and id, and a calibration by its detector and time. Sending the
  same one again gets 200 and saves nothing. Sending a different one gets 409. Listing
  other counts of 0, or a calibration's runs in another order, makes it different.
- Batches and calibrations may arrive in any order. Results are worked out at each read, so a late
  calibration can change them.
- `taken_at` is kept to the microsecond, and can be at most 5 minutes ahead of the server's clock.
- A new batch or calibration from before 2010-01-01T00:00:00Z gets 400 `too_early`. One that's already
  stored stays. Sending it again gets 200, and a different one under a stored id or time gets 409.
- A mistaken batch or calibration can't be withdrawn.
- A calibration that's taken at the same moment as a batch counts as before it.
- A batch that has no calibration before it, or none after it yet, is left out until one arrives.
- The limit is the most that any one error rate of any bit may differ between two calibrations, and
  exactly that is allowed. It's absolute, with no allowance for counting noise. It's from 0 to 1, with
  up to six places, and is 0.02 until the manager sets it. A new one applies to old batches too.
- The maximum age is a whole number of hours from 1 to 8,760. It's 168 until the manager sets it.
  Exactly that age is allowed, and a new one applies to old batches too.
- A batch is left out for the first reason that's true of it: `no_earlier_calibration`,
  `awaiting_calibration`, `drifted`, `unreadable` or `stale`. `left_out` always lists all five.
- A calibration is unreadable, for batches and in `/drift`, if it's below either of README.md's two
  cutoffs. Within one part in a billion of 0.001, rounding may decide.
- `/drift` looks at the calibrations after `since`, which is 24 hours ago unless it's given, and the
  last one at or before it. It always looks at the latest two. A detector is `drifting` if any two of
  those disagree beyond the limit, so a slow creep shows even if no batch was left out. Otherwise it's
  `unreadable` if any of them is, then has `too_few_calibrations` if there aren't two, then is
  `overdue` if the latest is more than the maximum age behind the server's clock, whatever `since` is,
  and else is `steady`. It gets 507 if one detector has too many to compare, which at 12 bits is over
  about 500,000, so ask for a later `since`.
- Bits are taken not to disturb each other.
- Replies don't give an outcome's total before it's lowered, since that can be negative.
- Results list no outcomes while there are no batches to work them out from. `/expectation` then leaves
  out `raw` or `corrected`.
- Results on chosen bits are those that detectors of just those bits would give, with the same rates and
  included batches. Only the allowance for a calibration near the cutoff of 0.001 looks at the other bits.
- An expectation value's error is 0 only if all possible outcomes score the same.
- A `bits` that's empty, malformed, given twice, or has a repeated or unknown bit gets 400 `bad_request`,
  naming the field. So does a `terms` that's missing, given twice or malformed, and any `bits` on
  `/expectation`. An unknown experiment gets 404 first.
- A query that can't be decoded, like `bits=%FF`, may get 400 ahead of an unknown experiment's 404.
- A malformed `cursor` gives the first page.
- A bit number has no sign or leading zero, so `bits=01` gets 400. A weight has no exponent, and a tenth
  place gets 400 even if it's 0.
- A `drift_limit` that's empty, malformed, out of range or given twice gets 400 `bad_request`, naming the
  field, after an unknown experiment's 404 and a bad `bits` or `terms`. A seventh place gets 400 even if
  it's 0. As in a weight, `.5` and `1.` are allowed. Routes that don't take it ignore it.
- On an experiment's four reads, a query name that the route doesn't take is refused even if it has no value,
  but only after every other refusal. Of several, the first is named. Names are case-sensitive, and are
  compared and named as decoded. A bare `?` or a spare `&` names nothing, but `=1` has an empty name, and is
  refused with no `field`. Other routes ignore names that they don't take.
- Names and batch ids are 1 to 64 letters, digits, `-`, `_` or `.`, don't begin with `.`, and are
  case-sensitive. Detectors and experiments can't be changed or removed.
- A batch or a run has up to 1,000,000,000 repetitions, a calibration up to 4,096 runs, and an upload
  up to 8 MB.
- The lab can have 1,000 detectors, 10,000 keys and 1,000,000 experiments, and an experiment 50,000
  batches. Past those, a write gets 409.
- Calibrations have no quota, and any instrument may post to any experiment of its width.
