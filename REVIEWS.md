# Reviews

## 2027-01-08, at 36b2d7a

Two bugs were found, by calling the built server.

### Bugs

**1. `/corrected` gives too narrow an interval when a few repetitions come from a much poorer detector,**
even though every batch has the same true chances.

Register two 3-bit detectors and one experiment, with the usual limit and maximum age. Calibrate each
detector an hour before and an hour after its batch, with 1,000,000 repetitions a run.

| Detector | Preparing `000` | Preparing `111` | Its batch |
|-|-|-|-|
| good | always `000` | always `111` | `000` and `111` 50,000 times each |
| poor | always `000` | `000` 729,000 times; `001`, `010` and `100` 81,000 each; `011`, `101` and `110` 9,000 each; `111` 1,000 | `000` 1,730 times; `001`, `010` and `100` 81 each; `011`, `101` and `110` 9 each |

- *The right answer* is an interval for `111` that holds 0.5, by rule 5 of NOTES.md. The good batch alone
  gives 0.497 to 0.503, and the poor one is no evidence against that. At a true chance of 0.5, its 2,000
  repetitions have no `111` in them 37% of the time, and its other counts are the expected ones.
- *The program* includes both batches, calls both detectors `steady`, and gives `111` the value 0.4854,
  **from 0.4854 to 0.4934**. Asked for the same chance as eight terms, `/expectation` gives 0.452 to 0.528.

It isn't just that one input. In simulated labs whose state was all 0s or all 1s with equal chances, this
is how often the 95% interval for all 1s held 0.5. Each detector read 1% of 0s as 1, on every bit.

| Bits | Good detector: repetitions, 1s missed | Poor detector: repetitions, 1s missed | Held the truth |
|-|-|-|-|
| 8 | 20,000, 3% | 500, 50% | 270 of 400 |
| 8 | 20,000, 3% | none | 376 of 400 |
| 8 | none | 500, 50% | 400 of 400 |
| 12 | 20,000, 3% | 1,000, 40% | 60 of 100 |
| 5 | 100,000, 3% | 1,000, 70% | 743 of 1,000 |

**The owner should see this before it's fixed.** The ticket on `drift_limit` says that `/corrected` keeps going
by the average detector, since batches are taken to have the same true chances. That answered a question
about batches whose chances differ. Here they're the same, and the interval still fails.

**2. An unknown experiment can get 400 in place of 404** (minor). `GET /experiments/nope/raw?bits=%FF` should
get 404, since NOTES.md says so "whatever its `bits` or `terms`". It gets 400 `bad_request`. So do
`/corrected?bits=%FF` and `/expectation?terms=%FF`.

### For the owner to decide

README.md or NOTES.md names each of these gaps. Each was tried, and could hurt a user.

- **A `drift_limit` above the lab's gets 200, and the lab's limit is applied.** In the ticket's lab,
  `drift_limit=0.03` leaves batch d `drifted`, though its calibrations differ by exactly 0.03. A researcher
  could conclude that a looser limit changes nothing. Only the reply's `limit` shows it, and `/batches` has
  no such field. Should it be applied, or refused? This is the open question in NOTES.md.
- **A mistaken upload is there for good.** One calibration with its two runs swapped turned both batches
  beside it to `drifted`, and the right one for that time then got 409.
- **Any instrument may post to any experiment of its width.** One stray batch from another detector moved a
  probability from 0.5 to 0.045. It can't be withdrawn.
- **Crosstalk gives a wrong answer with no warning.** With a bit's error rate at 6% while its neighbor was 1,
  and 2% otherwise, an impossible outcome showed as 3.9% to 4.2%.
- **Small calibrations lose good batches.** A steady 5-bit detector with rates of 2% and 5% lost 43 of 200
  as `drifted`, at 1,024 repetitions a run.
- **One instrument can shut the manager's view of every detector.** After 600,000 12-bit calibrations within a
  day, `/drift` got 507, which names no detector. A later `since` worked.

### What was tried, and held

- 250 drawn labs of 1 to 3 bits and two detectors, against a separate model in exact fractions: statuses, paging,
  raw and corrected values, chosen bits and expectation values. They had ties in time, uploads out of order,
  and differences and ages exactly at their limits, with and without `drift_limit`.
- Intervals in simulated labs of one detector, with small calibrations or poor bits. They held the truth in
  92% to 100% of 100 to 200 labs each.
- Odd numbers, terms, times and JSON, the longest names, README.md's examples, and callers of the wrong role
  or with no key or a revoked one.
- Sixteen callers sending one id at once, a kill during uploads, and a second server on the same data.
  No acknowledged batch was lost or counted twice. With its data file cut short, the server refuses to start.
- A calibration of 7.9 MB, and 50,000 full 12-bit batches among 50,001 calibrations. A read took up to 12 s,
  or 28 s with eight at once, and held up no upload. Results were the same after a kill.
