# Qubit Readout Ledger

A quantum lab repeats an experiment thousands of times, and its detectors sometimes misread a bit. This
HTTP service totals what they read, and corrects the totals for those mistakes. Instruments post the
counts, researchers read the results with their uncertainty, and the lab's manager sees which detectors
are drifting.

## The words it uses

- A **detector** reads 1 to 12 bits. Its **instrument** is the program that posts what it read.
- A **repetition** is one such reading, and its **outcome** is a string such as `01`. The leftmost
  character is bit 0.
- A **batch** says how often each outcome came up in some repetitions, on one detector at one time.
- An **experiment** pools batches from any detectors that have its number of bits.
- A **calibration** measures a detector's mistakes at one time. Each of its **runs** prepares a known
  outcome many times, and counts what was read. The runs have to prepare each bit as both 0 and 1.
- A **rate** is the share of a calibration's repetitions in which a bit was misread. Each bit has two:
  one for a 0 that's read as 1, and one for a 1 that's read as 0.
- **The lab's limit** is the most that any rate may change between the calibrations before and after a
  batch. Past it, the detector has **drifted**, and the batch is left out of corrected results.
- The **maximum age** is how far in time those calibrations may be from the batch. It's 168 hours until
  the manager changes it.

## Correcting an experiment

Run these steps in one shell, from the top of the project. They need `curl` and `python3`.

**1. Build the server and start it,** with a new token for the manager and an empty folder for its data.

```sh
stet build
MANAGER=$(python3 -c 'import secrets; print(secrets.token_hex(24))')
MANAGER_TOKENS=mia:$MANAGER DATA=$(mktemp -d) tmp/main > server.log 2>&1 &
SERVER=$!
URL=127.0.0.1:${PORT:-8080}
curl -s --retry 5 --retry-connrefused $URL/healthz; echo  # This waits until the server is up.
```

The server listens on 127.0.0.1:8080 and saves its data in data/, unless you set `HOST`, `PORT` or `DATA`.
`MANAGER_TOKENS` is a list of `name:token` pairs, with commas between them.

**2. Define three helpers.** `call` sends a request with someone's key, and posts a body if it's given one.
`key` has the manager issue a key, and `hours_ago` writes a time.

```sh
call() { curl -s "$URL$2" -H "Authorization: Bearer $1" ${3:+--json "$3"}; echo; }
key() { call $MANAGER /keys "$1" | python3 -c 'import json, sys; print(json.load(sys.stdin)["key"])'; }
now=$(date +%s)
hours_ago() { python3 -c "import time; print(time.strftime('%FT%TZ', time.gmtime($now - 3600 * $1)))"; }
```

**3. Set up the lab.** The manager registers a detector, and issues keys to its instrument and to Ann, a
researcher. Ann registers her experiment.

```sh
call $MANAGER /detectors '{"name": "fridge", "bits": 1}'
FRIDGE=$(key '{"label": "rack 3", "role": "instrument", "detector": "fridge"}')
ANN=$(key '{"label": "Ann", "role": "researcher"}')
call $ANN /experiments '{"name": "rabi", "bits": 1}'
```

**4. Post the counts.** The instrument posts two calibrations, which both misread 2% of the 0s and 10% of
the 1s. Then it posts a batch that was taken between them. Check an upload before you send it, because
**a mistaken one can't be withdrawn.**

```sh
for hours in 3 1; do
  call $FRIDGE /detectors/fridge/calibrations '{"taken_at": "'$(hours_ago $hours)'", "runs": [
    {"prepared": "0", "repetitions": 10000, "counts": {"0": 9800, "1": 200}},
    {"prepared": "1", "repetitions": 10000, "counts": {"0": 1000, "1": 9000}}]}'
done
call $FRIDGE /detectors/fridge/batches '{"id": "run-1", "experiment": "rabi",
  "taken_at": "'$(hours_ago 2)'", "repetitions": 5000, "counts": {"0": 2700, "1": 2300}}'
```

**5. Read the results.** The detector read a 1 in 46% of the repetitions. It misses more 1s than 0s, so the
corrected probability is higher.

```sh
call $ANN /experiments/rabi/raw        # "1" has the frequency 0.46.
call $ANN /experiments/rabi/corrected  # "1" has the probability 0.500, from 0.484 to 0.516.
call $MANAGER /drift                   # The detector is "steady".
```

Every estimate has a `value`, a `standard_error`, and a 95% interval from `low` to `high`. A corrected
result also says how much was `included` and how much was `left_out`. When you're done, stop the server with
`kill $SERVER`.

## Asking other questions

**To ask about just some bits,** list them, as in `/experiments/NAME/corrected?bits=2,0`. Each outcome then has
only those, in the order asked, and the results are those that detectors of just those bits would give. But
intervals are wider if all of a detector's bits together are nearly too poor to read.

**To get an expectation value,** which is a mean score, list 1 to 100 terms, as in
`/experiments/NAME/expectation?terms=ZZ:2,IZ:-0.5`. A term has an `I` or a `Z` for every bit, and may have a
colon and a weight. The weight is from -1000 to 1000, with up to nine places, and is 1 if it's not given. A term
gives an outcome its weight if there's an even number of 1s under its `Z`s, and otherwise minus its weight, so
`ZZ` is the **parity** of two bits. An outcome's score is the sum over the terms. `raw` is the mean score of all
the repetitions, and `corrected` is that of the included batches' corrected totals.

Either way, a batch is included or left out by all of its bits.

**To see how much a result depends on the limit,** add a `drift_limit`, as in
`/experiments/NAME/corrected?drift_limit=0.005`. It's a number from 0 to 1, with up to six places, and no sign
or exponent. It changes no raw value, and applies to just that read, so send it with each page of `/batches`.
**It can only tighten the lab's limit.** If it's above that, the lab's is applied. Every reply gives the one
that was applied, as `limit`, or on `/batches` as `drift_limit`. Check it before you conclude that a looser
limit makes no difference.

## What to watch for

- **A mistaken upload can't be withdrawn.** A batch or a calibration that was accepted stays for good, and
  a mended one with the same id or time is refused.
- **Don't sum the full results by hand.** Noise leaves some outcomes' totals below 0, and they're raised at
  the others' expense. That shift is large when there are many bits and few repetitions: at 12 bits and
  4,000 repetitions, a parity of 0.80 came out as 0.57 by hand. Use `bits` or `terms`, where the noise
  cancels first.
- **Keeping a value in range biases one that's near an end.** Noise can't carry it past that end, so a true
  parity of 1 comes out below 1 on average. The same goes for a probability near 0 or 1. Report the
  interval, and pool batches in one experiment instead of averaging such values.
- **An experiment's batches are taken to have the same true chances.** Intervals aren't tested otherwise.
- **A few poor repetitions widen every interval.** Pool 990 perfect readings of 0 with ten 0s from a detector
  that misses nine in ten 1s, and the chance of a 1 has a `high` of 0.038, and not 0.004. So give a much
  poorer detector an experiment of its own.
- **Nothing warns of crosstalk.** Bits are taken not to disturb each other. When one bit's rate went from 2%
  to 6% while its neighbor was 1, an impossible outcome showed as 2.0% to 2.3%.
- **Small calibrations disagree by chance,** and the limit makes no allowance for that. A steady 5-bit
  detector, with rates of 2% and 5%, lost 10 of 48 batches at 1,024 repetitions a run, and none at 4,096.
- **Small calibrations cap the precision.** With 100 repetitions a run, a good bit's probability is known at
  best to about 0.007 either way, however long the experiment runs. With 10,000, it's a hundred times finer.
- **An instrument that runs wild can fill memory,** which holds all the data. Calibrations have no quota, and
  any instrument may post to any experiment of its width. The manager stops it by revoking its key.
- **The largest experiment is slow to read.** With 50,000 batches that each have all 4,096 outcomes of 12 bits,
  it took 1.4 GB, and 11 s to correct. An expectation value of 100 terms took 15 s.

## Routes

| Who | Route | What it does |
|-|-|-|
| Manager | `POST /detectors` | Registers a detector |
| | `POST /keys`, `GET /keys`, `DELETE /keys/:id` | Issues, lists and revokes keys. A key is shown only once |
| | `PUT /limit` | Sets the lab's limit, as in `{"limit": 0.02}` |
| | `PUT /max-age` | Sets the maximum age, as in `{"hours": 168}` |
| | `GET /drift?since=TIME` | Gives each detector's status, and the rates that moved beyond the limit |
| The detector's instrument | `POST /detectors/:detector/batches` | Records a batch |
| | `POST /detectors/:detector/calibrations` | Records a calibration |
| Researcher or manager | `POST /experiments` | Registers an experiment |
| | `GET /detectors`, `GET /limit`, `GET /max-age`, `GET /experiments`* | Shows those |
| | `GET /experiments/:experiment/raw` | Gives each outcome's count and frequency. It takes `bits`, and ignores `drift_limit` |
| | `GET /experiments/:experiment/corrected` | Gives each outcome's corrected probability. It takes `bits` and `drift_limit` |
| | `GET /experiments/:experiment/expectation` | Gives the raw and the corrected mean score. It needs `terms`, and takes `drift_limit` |
| | `GET /experiments/:experiment/batches`* | Lists the batches, each `included` or with the reason why not. It takes `drift_limit` |
| | `GET /detectors/:detector/calibrations`* | Lists each bit's two rates over time, newest first |
| | `GET /detectors/:detector/batches/:id`, `…/calibrations/:taken_at` | Gives back the counts that were sent |
| Anyone | `GET /healthz` | Says that the server is up |

\* These come in pages. Pass the size of a page as `limit`, and a reply's `next` as `cursor`.

An error has an `error` code and a `message`. An experiment's four reads answer any other query name with
400 `bad_request`, and give that name as the `field`. A new upload from before 2010 gets 400 `too_early`.
NOTES.md has the smaller rules, such as the quotas and what each status in `/drift` means.

## How it corrects

A bit's **contrast** is 1 less its two rates. A calibration is **readable** if it meets two cutoffs: every
contrast is at least 0.1, and their product is at least 0.001.

1. A batch is left out if the calibration before or after it is missing (`no_earlier_calibration`,
   `awaiting_calibration`), if the two differ in any rate by more than the limit (`drifted`), if either
   misses a cutoff (`unreadable`), or if either is more than the maximum age from it (`stale`).
2. Otherwise its rates are interpolated in time between the two, and their effect is inverted.
3. The corrected counts are added up, so each batch weighs as much as its repetitions.
4. The total becomes the nearest distribution that has no negative probability.

Chosen bits are summed from the totals of step 3, and only then go through step 4. An expectation value
comes from those totals too. It skips step 4, but it's kept between the lowest and the highest score of any
possible outcome.

## How wide an interval is

A raw frequency has Wilson's interval. A corrected one reaches 1.96 times its noise to each side. That noise
has three parts, whose squares are added:

- **Counting noise** comes from the batches and, to first order, from the calibrations. It allows for batches
  that share a calibration.
- **What wasn't seen** counts as 1.96 times the most that one repetition from the poorest included batch could
  move the result.
- **Bias in the rates** doesn't shrink however many calibrations or detectors are pooled. The limit favors
  calibrations with the likeliest counts, and inverting a noisy rate overshoots on average. So each rate is
  taken to be off by 1 / (3 × repetitions × contrast), all in the direction that does most harm. The
  repetitions are those that measured it in the smaller of a batch's two calibrations. This is a bound, and
  no value is adjusted by it.

  Where a calibration needs luck to let a batch in, a rate's own standard error is added to that. One such
  case is a calibration that would miss the bit's cutoff, or the product's, if every rate were a standard
  error higher. The other is a limit that's less than one misreading in the larger calibration, unless its
  repetitions are a multiple of the smaller's.

Step 4 can lower a rare outcome's `value` by far more than its noise, even to 0. So the interval is built
around the total from step 3, and then stretched to hold the value. An expectation value's interval is built
around the value that was kept in range. It covers the same noise, and allows for terms that rise and fall
together, and for scores that happened not to be seen. A `standard_error` is never less than the noise, and is
raised until 1.96 of them reach from the value to both ends of the interval.

These rules are cautious and not exact, so an interval often holds the truth far more than 95% of the time.
But in these cases it can hold it far less:

- **It doesn't cover** crosstalk between bits, mistakes in preparing a calibration's state, or rates that
  wander between calibrations.
- **A calibration of a handful of repetitions** can pass a poor detector off as perfect, and the allowances are
  only to first order. With one or two repetitions a run, on two bits that each misread half their 0s, a
  parity's interval missed the truth in every simulated lab.
- **If chance leaves out nearly every batch,** the few that remain may be further off than is allowed for.
  Distrust a result that includes less than about one batch in a hundred.

## What's proved, and what's only tested

It's proved that the right batches go into a result, and that the answers stay in range. **The arithmetic of
correcting is only tested,** as are expectation values and the width of every interval. `stet prove` checks
the proofs, and `stet test --scripts` runs the tests.

The proofs have three more gaps. They start once a request has been read and its caller is known, and stop
before the reply is written, so it's only tested that a route reads its JSON and its options rightly, finds
whose key was sent, and passes on the right values. They cover a readable calibration's cutoff of 0.1, but
that of 0.001 is only tested. And they trust the store's tables, and don't rule out a panic, which would
fail that one request.

These are proved:
- **Nothing is altered.** No route changes or removes a recorded batch or calibration.
- **Uploads are stored as sent,** with their time, repetitions and counts. A new one is accepted exactly when
  it's valid, unless a quota or the disk refuses it. It's never from before 2010, and a batch has as many bits
  as its detector and its experiment. That a repeat gets 200 is only tested, and so is reading an upload back.
- **Only the right callers write.** Only a detector's own instrument can record its counts. Only a manager's
  token can change the limit, the maximum age, the detectors or the keys.
- **Raw totals add up.** Each outcome's count is the sum over the experiment's batches, each once and no
  others. On chosen bits, it's the sum over the outcomes that match. The counts add up to those batches'
  repetitions, and a frequency is its count divided by that total.
- **Rates are the calibration's own.** Each stored rate is the share of misreadings among the repetitions that
  prepared that bit as 0, or as 1.
- **The right batches are corrected,** whichever bits or terms are asked about. A batch is included, once,
  exactly when its detector's nearest calibrations before and after it agree within the limit, are readable,
  and are within the maximum age of it. Each of the rest is counted under the first reason that's true of it,
  so `included` and `left_out` come to the raw totals. The statuses that `/batches` lists are only tested.
- **A read can only tighten the limit.** It goes by the stricter of the lab's limit and its own `drift_limit`.
- **No probability is negative.** Its interval holds its value, and lies within 0 and 1. That a value is at
  most 1 is checked on every call.
- **An expectation value stays in range.** Its interval holds it, and lies between the lowest and the highest
  score of any outcome. Working out those scores from the terms is only tested.
- **A standard error matches its interval.** A value, give or take 1.96 standard errors, covers its whole
  interval. That doesn't say that either is wide enough.
- **Drift and neglect show.** `/drift` compares all of a detector's calibrations after `since`, and up to two
  earlier ones. The detector is `drifting` exactly when some two of those disagree beyond the lab's limit.
  It's `steady` or `overdue` exactly when there are at least two, and they all agree and are readable. Of
  those, it's `overdue` if the latest is older than the maximum age. The choice of earlier calibrations is
  only tested, as is the rest of `/drift`.

The compiler checks that no `GET` route saves anything. The quotas, and that the caller's key hasn't been
revoked, are checked on every write.

These are only tested:
- Acknowledged uploads, limits, maximum ages and revocations survive crashes, power losses and disk faults,
  and an upload that's tried again counts once. Data that was saved with no maximum age opens with 168 hours,
  and keeps its uploads from before 2010.
- Each caller can read only what their role allows, and only the manager can tell that a key was issued.
- Corrected probabilities add up to 1. They, corrected expectation values and their intervals match a slow
  model (src/model.tests) at 1 to 5 bits, and at 6 to 12 bits when up to three of them make mistakes.
- On drawn uploads of 1 to 4 bits, the server's results, rates, statuses and view of drift match that model,
  with and without `bits` and `drift_limit`.
- With the same `drift_limit`, the three routes report the same limit and include the same batches. It changes
  no other reply, even one at the same time. An option that a read doesn't take is refused.
- An expectation value's error is 0 only if all outcomes score the same.
- One repetition from a drawn readable detector of any width leaves the interval from a million good ones
  within 0.005 of the truth. The least likely reading at the very cutoff can take it to about 0.0055.
- In simulated labs with two calibrations of one good detector of 1, 2, 3, 5 or 12 bits, intervals hold the
  truth about 95% of the time or more. That's tried for each outcome, for the parity of all the bits, and for
  the sum of each bit's `Z`.
- In harder labs, whose detectors are steady and whose state is all 0s or all 1s, the intervals for all 1s and
  for the parity hold it at least nine times in ten. Some pool a good detector with up to three poor ones, at 1
  to 8 bits. Others have 1 to 5 bits and 300 to 2,000 batches, from one detector or each from its own. Those
  try calibrations of 5 repetitions a run or more, calibrations of two sizes, detectors near a cutoff, and
  limits from 0 to 1.
