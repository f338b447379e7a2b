# Reviews

## 2027-01-08, at 36b2d7a

Two bugs were found, by calling the built server.

### Bugs

**1. `/corrected` gives too narrow an interval when a few repetitions come from a much poorer detector,**
even though every batch has the same true chances.

Register two 3-bit detectors and one experiment, with the usual limit and maximum age. Calibrate each
detector an hour before and an hour after its batch, with 1,000,000 repetitions a run.

| Detector | Preparing `000` | Preparing `111` | Its batch |
|-|-|-|-|
| good | always `000` | always `111` | `000` and `111` 50,000 times each |
| poor | always `000` | `000` 729,000 times; `001`, `010` and `100` 81,000 each; `011`, `101` and `110` 9,000 each; `111` 1,000 | `000` 1,730 times; `001`, `010` and `100` 81 each; `011`, `101` and `110` 9 each |

- *The right answer* is an interval for `111` that holds 0.5, by rule 5 of NOTES.md. The good batch alone
  gives 0.497 to 0.503, and the poor one is no evidence against that. At a true chance of 0.5, its 2,000
  repetitions have no `111` in them 37% of the time, and its other counts are the expected ones.
- *The program* includes both batches, calls both detectors `steady`, and gives `111` the value 0.4854,
  **from 0.4854 to 0.4934**. Asked for the same chance as eight terms, `/expectation` gives 0.452 to 0.528.

It isn't just that one input. In simulated labs whose state was all 0s or all 1s with equal chances, this
is how often the 95% interval for all 1s held 0.5. Each detector read 1% of 0s as 1, on every bit.

| Bits | Good detector: repetitions, 1s missed | Poor detector: repetitions, 1s missed | Held the truth |
|-|-|-|-|
| 8 | 20,000, 3% | 500, 50% | 270 of 400 |
| 8 | 20,000, 3% | none | 376 of 400 |
| 8 | none | 500, 50% | 400 of 400 |
| 12 | 20,000, 3% | 1,000, 40% | 60 of 100 |
| 5 | 100,000, 3% | 1,000, 70% | 743 of 1,000 |

**The owner should see this before it's fixed.** The ticket on `drift_limit` says that `/corrected` keeps going
by the average detector, since batches are taken to have the same true chances. That answered a question
about batches whose chances differ. Here they're the same, and the interval still fails.

**2. An unknown experiment can get 400 in place of 404** (minor). `GET /experiments/nope/raw?bits=%FF` should
get 404, since NOTES.md says so "whatever its `bits` or `terms`". It gets 400 `bad_request`. So do
`/corrected?bits=%FF` and `/expectation?terms=%FF`.

### For the owner to decide

README.md or NOTES.md names each of these gaps. Each was tried, and could hurt a user.

- **A `drift_limit` above the lab's gets 200, and the lab's limit is applied.** In the ticket's lab,
  `drift_limit=0.03` leaves batch d `drifted`, though its calibrations differ by exactly 0.03. A researcher
  could conclude that a looser limit changes nothing. Only the reply's `limit` shows it, and `/batches` has
  no such field. Should it be applied, or refused? This is the open question in NOTES.md.
- **A mistaken upload is there for good.** One calibration with its two runs swapped turned both batches
  beside it to `drifted`, and the right one for that time then got 409.
- **Any instrument may post to any experiment of its width.** One stray batch from another detector moved a
  probability from 0.5 to 0.045. It can't be withdrawn.
- **Crosstalk gives a wrong answer with no warning.** With a bit's error rate at 6% while its neighbor was 1,
  and 2% otherwise, an impossible outcome showed as 3.9% to 4.2%.
- **Small calibrations lose good batches.** A steady 5-bit detector with rates of 2% and 5% lost 43 of 200
  as `drifted`, at 1,024 repetitions a run.
- **One instrument can shut the manager's view of every detector.** After 600,000 12-bit calibrations within a
  day, `/drift` got 507, which names no detector. A later `since` worked.

### What was tried, and held

- 250 drawn labs of 1 to 3 bits and two detectors, against a separate model in exact fractions: statuses, paging,
  raw and corrected values, chosen bits and expectation values. They had ties in time, uploads out of order,
  and differences and ages exactly at their limits, with and without `drift_limit`.
- Intervals in simulated labs of one detector, with small calibrations or poor bits. They held the truth in
  92% to 100% of 100 to 200 labs each.
- Odd numbers, terms, times and JSON, the longest names, README.md's examples, and callers of the wrong role
  or with no key or a revoked one.
- Sixteen callers sending one id at once, a kill during uploads, and a second server on the same data.
  No acknowledged batch was lost or counted twice. With its data file cut short, the server refuses to start.
- A calibration of 7.9 MB, and 50,000 full 12-bit batches among 50,001 calibrations. A read took up to 12 s,
  or 28 s with eight at once, and held up no upload. Results were the same after a kill.

## 2027-01-08, a second review, at be9905b

This one looked where the first didn't, and found one more bug by calling the built server. The code is
the same, so the two above are still open.

### Bug

**3. In a long experiment on one steady detector, corrected intervals miss the truth once the limit leaves
batches out by chance.** It's so on both `/corrected` and `/expectation`, and a tighter `drift_limit` can
bring it on.

Register one 1-bit detector and one experiment, with the usual limit and maximum age. The detector never
misreads a 0, and always misreads a 1 with a chance of 2%. The true chance of a 1 is 0.9.

- Post 2,001 calibrations, an hour apart. Each prepares `0` and `1` 100 times apiece. `0` is always read as
  `0`. The misread 1s are 2, 4, 3, 1, 1, 4, 1, 0 and so on, as Python gives them:
  `random.seed(1); [sum(random.random() < 0.02 for _ in range(100)) for _ in range(2001)]`.
- Midway between each two, post a batch with just the expected counts: `1` 8,820 times and `0` 1,180 times.

*The right answer* is an interval for `1` that holds 0.9, by rule 5 of NOTES.md. The calibrations together
measure 1.99%, and the batches have no noise at all. *The program* gives:

| Read | Batches included | Value of `1` | Interval | Standard errors from 0.9 |
|-|-|-|-|-|
| `/corrected` | 1,606 | 0.8987 | **0.8979 to 0.8995** | 3.0 |
| with `drift_limit=0.01` | 1,144 | 0.8981 | **0.8972 to 0.8990** | 4.1 |
| with the lab's limit set to 1 | 2,000 | 0.9000 | 0.8992 to 0.9008 | 0.0 |

`/expectation?terms=Z` gives -0.7991 to -0.7958, where the truth is -0.8.

It isn't just that draw, or calibrations that small. These simulated labs had one steady 2-bit detector,
with no crosstalk and a calibration between each two batches. The state was `00` or `11` with equal chances.
The last two columns count the labs whose 95% interval held the truth.

| 0s, 1s misread | Repetitions a run | Batches × repetitions | Limit | `11` is 0.5 | `ZZ` is 1 |
|-|-|-|-|-|-|
| 2%, 5% | 100 | 2,000 × 1,000 | the usual | 28 of 40 | **3 of 40** |
| 1%, 2% | 256 | 4,000 × 4,096 | the usual | 29 of 40 | **19 of 40** |
| 1%, 2% | 256 | 4,000 × 4,096 | `drift_limit=0.01` | 25 of 40 | **0 of 40** |
| 1%, 2% | 1,000 | 8,760 × 10,000 | the usual | 19 of 20 | 20 of 20 |
| 1%, 2% | 1,000 | 8,760 × 10,000 | `drift_limit=0.005` | 14 of 20 | **0 of 20** |

With the lab's limit set to 1, `ZZ` held in every one of those labs. The values were all too low on average,
though by little: 0.0007 to 0.006 for `ZZ`. So it hurts whoever pools thousands of batches for that
precision. In the last row, the usual interval for `ZZ` was about 0.9998 to 1, and the stricter one 0.9990 to
0.9997, so a researcher would conclude that drift had flattered the result, when there was none.

README.md says that small calibrations lose good batches, but not that the rest then give a shifted answer.
Its line on 95% intervals for one good detector doesn't hold for these labs either.

### For the owner to decide

README.md names these gaps too, and the first review didn't list them. Each gives a wrong answer with no warning.

- **Calibration noise is covered only to first order.** Even with no batch left out (the lab's limit at 1), a
  steady bit with rates of 5% and 30% held a truth of 0.9 in 10 of 20 labs. Each had 4,000 batches of 1,000
  repetitions, and calibrations of 100 a run between them. Here the values were too high, by 0.002.
- **A rate that wanders between two calibrations isn't seen.** With 5% of 1s missed in both and 15% during the
  batch, a truth of 0.5 showed as 0.442 to 0.450, and the detector was `steady`.
- **A badly prepared calibration is blamed on the detector.** When 3% of the prepared 1s were really 0s, a
  truth of 0.5 showed as 0.511 to 0.520.

One more, which no page names: a misspelled `drift-limit=0` or `bit=0` is ignored, and gets 200. So does a
malformed `cursor`, which gives the first page.

### What was tried, and held

- Intervals over 2,000 batches of 1 and 5 bits, with 1,000 repetitions a run and the usual limit. A calibration
  of one repetition gives a fittingly wide interval.
- The quotas of detectors, keys and batches, with 20 callers racing for an experiment's last places. It ended
  with exactly 50,000, a repeat still got 200, and paging gave each batch once.
- The largest replies: `/drift` with 1,000 12-bit detectors that all drift, 10,000 keys, pages of 1,000, and a
  calibration of nearly 8 MB read back. Each took under a second.
- Full memory, and a data file that can't grow. Uploads got 503 or 507, reads and revoking a key still worked,
  and a restart had just the acknowledged batches.
- Data reached through a link works. With its file replaced or its folder removed while in use, the server
  acknowledges no more uploads. With one bit of it flipped, the server refuses to start.
- `Idempotency-Key` repeated, reused and shared between callers, which never showed a key twice. `HEAD` by the
  wrong role, duplicate JSON keys, leap seconds, time zones, times finer than a microsecond, and a `since` in the
  years 0 and 9999.
