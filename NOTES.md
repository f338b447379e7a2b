# Notes

## Open questions about the spec
- **Should a rare outcome's value be kept?** To make probabilities non-negative, every outcome is
  lowered by the same amount. At 5 to 12 bits, that can show an outcome of 0.1% as 0 even after a
  million repetitions, though its interval and standard error allow for the truth. Replies could also
  give the total before it's lowered, but that can be negative.
- **Do the lab's bits disturb each other?** They're taken not to, and nothing warns if they do. If one
  bit's error rate goes from 2% to 6% when its neighbor is 1, an impossible outcome shows as 2.0% to
  2.3%. Calibrations that prepare mixed outcomes could be used to detect or correct that.
- **How old may a calibration or an upload be?** Any age. So if an instrument's clock resets to 1970,
  its calibration counts, for good, as the one before batches that had none, and `/drift` may never
  compare it. And a detector that hasn't been calibrated for months is still `steady`. An earliest time
  and a longest gap would stop those, but would also refuse or leave out old data.
- **What is "the lab's limit"?** The spec gives no number or measure. Here it's the most that any one
  error rate of any bit may differ between two calibrations. It's 0.02 until the manager sets it, and
  a new limit applies to old batches too. It makes no allowance for counting noise, so small
  calibrations can disagree by chance.
- **What about a batch that has no calibration before it, or none after it yet?** It can't be
  checked, so it's left out of corrected totals until one arrives.
- **Is a calibration that's taken at the same moment as a batch before it or after it?** Before.
- **Can a mistaken batch or calibration be withdrawn?** No, since raw counts are never altered.
- **How much may one instrument store?** Calibrations have no quota, and any instrument may post to
  any experiment of its width. So one that runs wild can fill the server's memory, or an experiment.

## Rules that must always hold
1. Counts that were accepted are never changed or lost.
2. Raw counts add up to the repetitions submitted, and a batch that's sent twice counts once. Raw totals
   count every accepted batch, and `included` and `left_out` together come to them.
3. No batch is in corrected totals unless the calibrations before and after it are both within the
   maximum age of it, are readable, and agree within the lab's limit.
4. Corrected probabilities are never negative, and they add up to 1.
5. A result never looks more certain than its batches and calibrations allow.
6. Only a detector's own instrument can post its counts, and only the manager can change the limit
   or the maximum age.

## Other rules
- The lab shares its data: every researcher can read every experiment and calibration.
- A batch is known by its detector and id, and a calibration by its detector and time. Sending the
  same one again gets 200 and saves nothing. Sending a different one gets 409. Listing
  other counts of 0, or a calibration's runs in another order, makes it different.
- Batches and calibrations may arrive in any order. Results are worked out at each read, so a late
  calibration can change them.
- `taken_at` is kept to the microsecond, and can be at most 5 minutes ahead of the server's clock.
- A new batch or calibration from before 2010-01-01T00:00:00Z gets 400 `too_early`. One that's already
  stored stays. Sending it again gets 200, and a different one under a stored id or time gets 409.
- A difference of exactly the limit is allowed. The limit is from 0 to 1, with up to six places.
- The maximum age is a whole number of hours from 1 to 8,760. It's 168 until the manager sets it.
  Exactly that age is allowed, and a new one applies to old batches too.
- A batch is left out for the first reason that's true of it: `no_earlier_calibration`,
  `awaiting_calibration`, `drifted`, `unreadable` or `stale`. `left_out` always lists all five.
- A calibration is unreadable, for batches and in `/drift`, if it's below either of README.md's two
  cutoffs. Within one part in a billion of 0.001, rounding may decide.
- `/drift` looks at the calibrations after `since`, which is 24 hours ago unless it's given, and the
  last one at or before it. It always looks at the latest two. A detector is `drifting` if any two of
  those disagree beyond the limit, so a slow creep shows even if no batch was left out. Otherwise it's
  `unreadable` if any of them is, then has `too_few_calibrations` if there aren't two, then is
  `overdue` if the latest is more than the maximum age behind the server's clock, whatever `since` is,
  and else is `steady`. It gets 507 if one detector has too many to compare, which at 12 bits is over
  about 500,000, so ask for a later `since`.
- Results list no outcomes while there are no batches to work them out from.
- Names and batch ids are 1 to 64 letters, digits, `-`, `_` or `.`, don't begin with `.`, and are
  case-sensitive. Detectors and experiments can't be changed or removed.
- A batch or a run has up to 1,000,000,000 repetitions, a calibration up to 4,096 runs, and an upload
  up to 8 MB.
- The lab can have 1,000 detectors, 10,000 keys and 1,000,000 experiments, and an experiment 50,000
  batches. Past those, a write gets 409.
