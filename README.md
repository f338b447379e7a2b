# Qubit Readout Ledger

An HTTP service that totals a quantum lab's measurement outcomes, and corrects them for readout
mistakes using the calibrations taken around each batch. Instruments post counts, researchers read
raw and corrected frequencies with uncertainty, and the lab manager sees which detectors are drifting.

## Running it

Build it with `stet build`, and give the manager a token:

```sh
export MANAGER=$(python3 -c 'import secrets; print(secrets.token_hex(24))')
MANAGER_TOKENS=mia:$MANAGER tmp/main &
```

It listens on 127.0.0.1:8080 and saves its data in data/, unless you set `HOST`, `PORT` or `DATA`.
`MANAGER_TOKENS` is a list of `name:token` pairs, with commas between them.

```sh
call() { curl -s "127.0.0.1:${PORT:-8080}$2" -H "Authorization: Bearer $1" ${3:+--json "$3"}; echo; }
key() { call $MANAGER /keys "$1" | python3 -c 'import json, sys; print(json.load(sys.stdin)["key"])'; }
now=$(date +%s)
hours_ago() { python3 -c "import time; print(time.strftime('%FT%TZ', time.gmtime($now - 3600 * $1)))"; }

call $MANAGER /detectors '{"name": "fridge", "bits": 1}'
FRIDGE=$(key '{"label": "rack 3", "role": "instrument", "detector": "fridge"}')
ANN=$(key '{"label": "Ann", "role": "researcher"}')
call $ANN /experiments '{"name": "rabi", "bits": 1}'

for hours in 3 1; do
  call $FRIDGE /detectors/fridge/calibrations '{"taken_at": "'$(hours_ago $hours)'", "runs": [
    {"prepared": "0", "repetitions": 10000, "counts": {"0": 9800, "1": 200}},
    {"prepared": "1", "repetitions": 10000, "counts": {"0": 1000, "1": 9000}}]}'
done
call $FRIDGE /detectors/fridge/batches '{"id": "run-1", "experiment": "rabi",
  "taken_at": "'$(hours_ago 2)'", "repetitions": 5000, "counts": {"0": 2700, "1": 2300}}'

call $ANN /experiments/rabi/raw        # "1" has the frequency 0.46
call $ANN /experiments/rabi/corrected  # and the probability 0.500, from 0.484 to 0.516
call $MANAGER /drift                   # the detector is "steady"
```

### Chosen bits and expectation values

```sh
call $MANAGER /detectors '{"name": "pair", "bits": 2}'
PAIR=$(key '{"label": "rack 4", "role": "instrument", "detector": "pair"}')
call $ANN /experiments '{"name": "bell", "bits": 2}'
for hours in 3 1; do
  call $PAIR /detectors/pair/calibrations '{"taken_at": "'$(hours_ago $hours)'", "runs": [
    {"prepared": "00", "repetitions": 10000, "counts": {"00": 9310, "01": 490, "10": 190, "11": 10}},
    {"prepared": "11", "repetitions": 10000, "counts": {"00": 150, "01": 850, "10": 1350, "11": 7650}}]}'
done
call $PAIR /detectors/pair/batches '{"id": "run-1", "experiment": "bell", "taken_at": "'$(hours_ago 2)'",
  "repetitions": 10000, "counts": {"00": 4106, "01": 1294, "10": 2194, "11": 2406}}'

call $ANN '/experiments/bell/raw?bits=1'          # "1" has the count 3,700
call $ANN '/experiments/bell/corrected?bits=1,0'  # "01", where bit 1 is 0 and bit 0 is 1, has 0.2
call $ANN '/experiments/bell/expectation?terms=ZZ'               # raw 0.3024, and corrected 0.4
call $ANN '/experiments/bell/expectation?terms=ZZ:2,IZ:-0.5,II'  # raw 1.4748, and corrected 1.7
```

`bits` lists one or more different bits of the experiment. Each outcome then has only those, in the
order asked, and the results are those that detectors of just those bits would give. But intervals are
wider if all of a detector's bits together are nearly too poor to read.

`terms` lists 1 to 100 terms. Each has an `I` or a `Z` for every bit from bit 0, and may have a colon and
a weight. That's from -1000 to 1000, with up to nine places, and is 1 if it's not given. A term gives an
outcome its weight if there's an even number of 1s under its `Z`s, and otherwise minus its weight. An
outcome's score is the sum over the terms. `raw` is the mean score of all the repetitions, and
`corrected` is the mean score by the included batches' corrected totals.

A batch is judged on all its bits, whichever are asked about, so `included` and `left_out` are always
those of `/corrected` without `bits`.

### Trying another limit

`/corrected`, `/expectation` and an experiment's `/batches` take `drift_limit`, to show how much a result
depends on the limit. Here a second batch comes before a calibration in which a rate has risen by 0.01.

```sh
call $FRIDGE /detectors/fridge/batches '{"id": "run-2", "experiment": "rabi",
  "taken_at": "'$(hours_ago 0.5)'", "repetitions": 5000, "counts": {"0": 2250, "1": 2750}}'
call $FRIDGE /detectors/fridge/calibrations '{"taken_at": "'$(hours_ago 0)'", "runs": [
  {"prepared": "0", "repetitions": 10000, "counts": {"0": 9700, "1": 300}},
  {"prepared": "1", "repetitions": 10000, "counts": {"0": 1000, "1": 9000}}]}'

call $ANN /experiments/rabi/corrected                      # both are included, and "1" has 0.55
call $ANN '/experiments/rabi/corrected?drift_limit=0.005'  # one is included, and "1" has 0.5
call $ANN '/experiments/rabi/batches?drift_limit=0.005'    # run-2 is "drifted"
```

It's a number from 0 to 1, with up to six places, and no sign or exponent. It applies to that one read,
and nothing is saved. It goes with `bits`, `terms` and paging, and changes no raw value. On `/batches`,
`limit` is still the size of a page, so send `drift_limit` with each page.

**It can only tighten the lab's limit.** A batch that's beyond the lab's limit is never in corrected totals,
so if `drift_limit` is above that, the lab's is applied. Every reply gives the one that was applied, as
`limit`, or on `/batches` as `drift_limit`. Check it before you conclude that a looser limit makes no
difference.

## Routes

| Who | Route | What it does |
|-|-|-|
| Manager | `POST /detectors` | Registers a detector of 1 to 12 bits |
| | `POST /keys`, `GET /keys`, `DELETE /keys/:id` | Issues, lists and revokes keys. A key is shown only once |
| | `PUT /limit` | Sets the lab's limit, as in `{"limit": 0.02}` |
| | `PUT /max-age` | Sets the maximum age of a calibration, as in `{"hours": 168}` |
| | `GET /drift?since=TIME` | Gives each detector's status, and the rates that moved beyond the limit |
| The detector's instrument | `POST /detectors/:detector/batches` | Records a batch |
| | `POST /detectors/:detector/calibrations` | Records a calibration, whose runs prepare each bit as both 0 and 1 |
| Researcher or manager | `POST /experiments` | Registers an experiment, which pools batches from any detectors of its width |
| | `GET /detectors`, `GET /limit`, `GET /max-age`, `GET /experiments`* | Shows those |
| | `GET /experiments/:experiment/raw?bits=2,0` | Gives each outcome's count and frequency, over all the batches. `bits` is optional |
| | `GET /experiments/:experiment/corrected?bits=2,0`† | Gives each outcome's corrected probability, and how much was left out. `bits` is optional |
| | `GET /experiments/:experiment/expectation?terms=ZZI:2,IIZ`† | Gives the raw and the corrected mean score, and how much was left out |
| | `GET /experiments/:experiment/batches`*† | Lists the batches, each `included` or with the reason why not |
| | `GET /detectors/:detector/calibrations`* | Lists each bit's two error rates over time, newest first |
| | `GET /detectors/:detector/batches/:id`, `…/calibrations/:taken_at` | Gives back the counts that were sent |
| Anyone | `GET /healthz` | Says that the server is up |

\* These come in pages. Pass `limit`, and a reply's `next` as `cursor`.

† These take `drift_limit`.

On an experiment's `/raw`, `/corrected`, `/expectation` and `/batches`, a query name that the route doesn't
take gets 400 `bad_request`, with that name as the `field`. But `/raw` ignores `drift_limit`.

An outcome's leftmost character is bit 0. Every frequency, probability, mean score and rate has a
`value`, a `standard_error`, and a 95% interval from `low` to `high`. An error has an `error` code and a
`message`.

A new batch or calibration from before 2010 gets 400 `too_early`. A detector's status is `drifting`,
`unreadable`, `too_few_calibrations`, `overdue` or `steady`. An `overdue` one hasn't been calibrated
within the maximum age, which is 168 hours until it's set.

## How it corrects

1. A batch is left out if the calibration before or after it is missing (`no_earlier_calibration`,
   `awaiting_calibration`), if the two differ in any rate by more than the limit (`drifted`), if
   either is too poor (`unreadable`), or if either is more than the maximum age from the batch's own
   time (`stale`).
2. Otherwise its error rates are interpolated in time between the two, and their effect is inverted.
3. The corrected counts are added up, so each batch weighs as much as its repetitions.
4. The total becomes the nearest distribution that has no negative probability.

A bit's contrast is 1 less its two error rates. A calibration is too poor if any contrast is below
0.1, or if their product is below 0.001. A poor detector within those cutoffs can still widen an
experiment's intervals.

A raw interval is Wilson's. A corrected one reaches 1.96 times its noise to each side. That noise has
these parts, whose squares are added:

- **Counting noise** of the batches and, to first order, of the calibrations, allowing for batches that
  share a calibration.
- **What wasn't seen.** This is 1.96 times the most that one repetition from the poorest included batch
  could move the result.
- **Bias in the rates,** which doesn't shrink however many calibrations or detectors are pooled. The limit
  favors calibrations with the likeliest counts, and inverting a noisy rate overshoots on average. So each
  rate is taken to be off by 1 / (3 × repetitions × contrast), all in the direction that does most harm.
  The repetitions are those that measured it in the smaller of a batch's two calibrations.

  Where a calibration needs luck to let a batch in, a rate's own standard error is added to that. One such
  case is a calibration that would miss the bit's cutoff, or the product's, if every rate were a standard
  error higher. The other is a limit that's less than one misreading in the larger calibration, unless its
  repetitions are a multiple of the smaller's.

These rules are cautious and not exact, so an interval often holds the truth far more than 95% of the time.
Here it can hold it far less:

- **It doesn't cover** crosstalk between bits, mistakes in preparing a calibration's state, or rates that
  wander between calibrations.
- **A calibration of a handful of repetitions** can pass a poor detector off as perfect, and the allowances are
  only to first order. With one or two repetitions a run, on two bits that each misread half their 0s, a
  parity's interval missed the truth in every simulated lab.
- **If chance leaves out nearly every batch,** the few that remain may be further off than is allowed for.
  Distrust a result that includes less than about one batch in a hundred.

Step 4 can lower a rare outcome's `value` by far more than its noise, even to 0. So the interval is
built around the total from step 3, and then stretched to hold the value. A `standard_error` is never
less than the noise, and is raised until 1.96 of them reach from the value to both ends of the interval.

Chosen bits and expectation values both start from the totals of step 3. Chosen bits are summed, and
only then lowered. An expectation value is never lowered, but it's kept in the range from the lowest
score of any possible outcome to the highest, and its interval is built around it. That covers the same
noise, and allows for terms that rise and fall together, and for scores that happened not to be seen.

## What to watch for

- **A mistaken upload can't be withdrawn.** A batch or a calibration that was accepted stays for good, and
  a mended one with the same id or time is refused.
- **Don't sum the full results by hand.** Noise leaves some outcomes' totals below 0, and step 4 raises
  them at the others' expense. A sum of the full results keeps that shift, which is large when there are
  many bits and few repetitions. With `bits` or `terms`, the noise cancels first, so they can differ from
  such a sum. At 12 bits and 4,000 repetitions, a parity of 0.80 came out as 0.57 by hand.
- **Keeping a value in range biases one that's near an end.** Noise can carry it away from that end, but
  not past it, so a true parity of 1 comes out below 1 on average. The same goes for a probability near 0
  or 1. Report the interval, and pool batches in one experiment instead of averaging such values.
- **An experiment's batches are taken to have the same true chances.** Intervals aren't tested otherwise.
- **A few poor repetitions widen every interval.** Both routes allow for outcomes that weren't seen by the
  poorest detector, however little it posted. Pool 990 perfect readings of 0 with ten 0s from a detector that
  misses nine in ten 1s, and the chance of a 1 has a `high` of 0.038, and not 0.004. So give a much poorer
  detector an experiment of its own.
- **Nothing warns of crosstalk.** Bits are taken not to disturb each other. When one bit's error rate
  went from 2% to 6% while its neighbor was 1, an impossible outcome showed as 2.0% to 2.3%.
- **Small calibrations disagree by chance,** and the limit makes no allowance for that. A steady 5-bit
  detector, with rates of 2% and 5%, lost 10 of 48 batches at 1,024 repetitions a run, and none at 4,096.
- **Small calibrations cap the precision.** The allowance for bias is a bound, and no value is adjusted by
  it. With 100 repetitions a run, a good bit's probability is known at best to about 0.007 either way, however
  long the experiment runs. With 10,000, the cap is a hundred times finer.
- **An instrument that runs wild can fill memory.** Calibrations have no quota, and any instrument may
  post to any experiment of its width. The manager stops it by revoking its key.

## What's proved, and what's tested

Four gaps apply to all the proofs:
- They start once a request has been read and its caller is known, and stop before the reply is written.
  So it's only tested that a route reads its JSON, `bits`, `terms` and `drift_limit` rightly, finds whose
  key was sent, and passes on the right values.
- **The arithmetic of correcting is only tested,** as are expectation values and the width of every
  interval. What's proved is which batches go in, and that the answers stay in range.
- Where a rule says "readable", the cutoff of 0.1 for each bit is proved. The cutoff of 0.001 for their
  product is only tested.
- They trust the store's tables, and don't rule out a panic, which would fail that one request.

Proved:
- **Nothing is altered.** No route changes or removes a recorded batch or calibration.
- **Uploads are stored as sent.** An accepted batch or calibration has the time, the repetitions and
  each outcome's count that were sent. A new one is accepted exactly when it's valid, unless a quota or
  the disk refuses it. That a repeat gets 200 and not 409 is only tested, and so is reading an upload back.
- **Nothing new is from before 2010.** No route stores a batch or a calibration with an earlier time.
- **Raw totals add up.** Each outcome's count is the sum over the experiment's batches, each once and
  no others. On chosen bits, it's the sum over the outcomes that match. Either way, the counts add up to
  those batches' repetitions, and a frequency is its count divided by that total.
- **Error rates are the calibration's own.** Each stored rate is the share of misreadings among the
  repetitions that prepared that bit as 0, or as 1.
- **The right batches are corrected.** A batch is included, once, exactly when its detector's nearest
  calibrations before and after it agree within the limit, are readable, and are within the maximum age
  of it. Each of the rest is counted under the first reason that's true of it. `included` and `left_out`
  together come to the raw totals. The statuses that `/batches` lists are only tested.
- **A read can only tighten the limit.** It goes by the stricter of the lab's limit and its own
  `drift_limit`. No read includes a batch whose calibrations disagree beyond the lab's limit.
- **No choice of bits or terms changes which batches are corrected,** or `included` and `left_out`.
- **No probability is negative.** Its interval holds its value, and lies within 0 and 1. That a value is
  at most 1 is checked on every call.
- **An expectation value stays in range.** Its interval holds it, and lies between the lowest and the
  highest score of any outcome. Working out those scores from the terms is only tested.
- **A standard error matches its interval.** A value, give or take 1.96 standard errors, covers its whole
  interval. That doesn't say that either is wide enough.
- **Who may write.** Only a detector's own instrument can record its counts. Only a manager's token can
  change the limit, the maximum age, the detectors or the keys.
- **Widths match.** A stored batch has as many bits as its detector and its experiment.
- **Drift shows.** `/drift` compares all of a detector's calibrations after `since`, and up to two earlier
  ones. The detector is `drifting` exactly when some two of those disagree beyond the lab's limit. The choice
  of earlier ones is only tested.
- **Neglect shows.** A detector is `steady` or `overdue` exactly when at least two calibrations are
  compared, and they all agree and are readable. It's `overdue` if the latest is older than the maximum
  age. The rest of `/drift` is only tested.

Checked by the compiler: no `GET` route saves anything.

Checked on every write, and not proved: the quotas, and that the caller's key hasn't been revoked.

Only tested:
- Acknowledged batches, calibrations, limits, maximum ages and revocations survive crashes, power
  losses and disk faults, and an upload that's tried again counts once.
- Data that was saved with no maximum age opens with 168 hours, and keeps its uploads from before 2010.
- One repetition from a drawn detector that's readable, of any width, leaves the interval from a
  million good ones within 0.005 of the truth. The least likely reading at the very cutoff can take it
  to about 0.0055.
- Corrected probabilities add up to 1. They, their errors and their intervals match a slow model
  (src/model.tests) at 1 to 5 bits, and at 6 to 12 bits when up to three of them make mistakes.
  So do corrected expectation values, for drawn terms on the bits that make mistakes.
- On drawn uploads of 1 to 4 bits, the server's raw and corrected results, on all the bits and on chosen
  ones, its expectation values, error rates, batch statuses and view of drift match that model, and so do
  their intervals. That's tried with and without a `drift_limit`.
- With the same `drift_limit`, the three routes report the same limit, and agree on which batches are
  included. It changes no later reply, and reads with different ones at the same time each get their own.
- A read of an experiment's results or batches is refused if it has an option that the route doesn't take.
- An expectation value's error is 0 only if all outcomes score the same.
- In simulated labs with two calibrations of one good detector of 1, 2, 3, 5 or 12 bits, 95% intervals hold
  the truth about 95% of the time or more. That's tried for each outcome, for the parity of all the bits, and
  for the sum of each bit's `Z`.
- In harder simulated labs, the intervals for the chance of all 1s and for the parity hold it in at least nine
  labs in ten. Their detectors are steady, and their state is all 0s or all 1s. Some pool a good detector with
  up to three poor ones, at 1 to 8 bits. Others have 1 to 5 bits and 300 to 2,000 batches, from one detector or
  from as many as there are batches. Those try calibrations of 5 repetitions a run or more, calibrations of two
  sizes, detectors near a cutoff, and limits from 0 to 1.
- Who may read what, and that only the manager can tell that a key was issued.

All data is held in memory. The largest experiment that's allowed, 50,000 batches that each have all
4,096 outcomes of 12 bits, took 1.4 GB, and 11 s to correct. An expectation value of 100 terms took 15 s.
