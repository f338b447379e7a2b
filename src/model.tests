// A slow, plain model of the rules in README.md and NOTES.md, for any number of bits. It works on
// strings and whole matrices, finds slopes by nudging each rate, and uses none of the real code.
import random

pub data Fraction { misread: Int, trials: Int }

// `rates` has zero_as_one and then one_as_zero, for each bit in turn. `other_rates` has the same
// for any bits that weren't chosen.
pub data Calibration {
  detector: Text,
  taken_at: Moment,
  rates: List<Fraction>,
  other_rates: List<Fraction> = [],
}

pub data Batch { detector: Text, taken_at: Moment, counts: Map<Text, Int> }
pub data Expected { value: F64, noise: F64, low: F64, high: F64 }

// That's 40 years after 1970, of which 10 were leap years.
pub const start_of_2010 = Moment.epoch() + 24h * (40 * 365 + 10)

pub fn Batch.repetitions(self) -> Int { @counts.values().sum() }

fn Expected.standard_error(self) -> F64 { max(@noise, max(@value - @low, @high - @value) / 1.96) }

pub fn Expected.matches(self, value: F64, standard_error: F64, low: F64, high: F64) -> Bool {
  if @noise == 0.0 {
    return (value, standard_error, low, high) == (@value, 0.0, @low, @high)
  }

  (value - @value).abs() < 1e-12
    and (standard_error / @standard_error() - 1.0).abs() < 1e-4
    and (low - @low).abs() < 3e-4 * @noise
    and (high - @high).abs() < 3e-4 * @noise
}

pub fn outcomes(bits: Int) -> List<Text> { List.filled_by(1 << bits, at => at.to_radix(2, bits)) }

// The nearest calibrations before and after the batch.
pub fn neighbors(calibrations: [Calibration], batch: Batch) -> (Calibration?, Calibration?) {
  own = calibrations.filter(one => one.detector == batch.detector).sorted_by(one => one.taken_at)
  (
    own.last_where(one => one.taken_at <= batch.taken_at),
    own.first_where(one => one.taken_at > batch.taken_at),
  )
}

pub fn Fraction.float(self) -> F64 { F64(@misread) / F64(@trials) }

// The tests' fractions are small, so two that are this close are equal.
const rounding = 1e-12

pub fn disagree(a: Calibration, b: Calibration, limit: F64) -> Bool {
  any at, rate in a.rates {
    (rate.float() - b.rates[at].float()).abs() > limit + rounding
  }
}

pub fn Calibration.is_unreadable(self) -> Bool {
  sums = @rates.chunks(2).map(pair => pair[0].float() + pair[1].float())
  sums.any(sum => sum > 0.9 + rounding) or sums.sum(sum => (1.0 - sum).log10()) < -3.0 - rounding
}

fn hours_between(a: Moment, b: Moment) -> F64 { F64((a - b).micros().abs()) / 3.6e9 }

// A batch has to pass the read's own limit, if it has one, as well as the lab's.
pub fn applied_limit(lab_limit: F64, asked: F64?) -> F64 {
  if asked is some(own) and own < lab_limit { own } else { lab_limit }
}

pub fn status(calibrations: [Calibration], batch: Batch, limit: F64, max_age_hours: Int) -> Text {
  match neighbors(calibrations, batch) {
    (none, _) => "no_earlier_calibration"
    (_, none) => "awaiting_calibration"
    (some(before), some(after)) if disagree(before, after, limit) => "drifted"
    (some(before), some(after)) if before.is_unreadable() or after.is_unreadable() => "unreadable"
    (some(before), _) if hours_between(before.taken_at, batch.taken_at) > F64(max_age_hours) =>
      "stale"
    (_, some(after)) if hours_between(after.taken_at, batch.taken_at) > F64(max_age_hours) =>
      "stale"
    else => "included"
  }
}

pub fn recent(calibrations: [Calibration], detector: Str, since: Moment) -> List<Calibration> {
  own = calibrations.filter(one => one.detector == detector).sorted_by(one => one.taken_at)
  copy own.last_items(max(own.count(one => one.taken_at > since) + 1, 2))
}

pub fn drift_status(compared: [Calibration], limit: F64, max_age_hours: Int, now: Moment) -> Text {
  if compared.any(a => compared.any(b => disagree(a, b, limit))) { return "drifting" }
  if compared.any(one => one.is_unreadable()) { return "unreadable" }
  if compared.size < 2 { return "too_few_calibrations" }
  if compared.all(one => one.taken_at + 1h * max_age_hours < now) { "overdue" } else { "steady" }
}

// `place` is where the rate is in a calibration's list.
pub data Swing { place: Int, lowest: F64, highest: F64 }

pub fn swings(compared: [Calibration], bits: Int, limit: F64) -> List<Swing> {
  if compared.is_empty() { return [] }
  widest = List.filled_by(2 * bits, place => {
    values = compared.map(one => one.rates[place].float()).sorted_by(value => value)
    Swing { place, lowest: values[0], highest: values[values.size - 1] }
  })

  widest.filter(swing => swing.highest - swing.lowest > limit + rounding)
}

// Wilson's interval ends where `(share - p)^2 = z^2 p (1 - p) / trials`.
pub fn frequency(count: Int, trials: Int) -> Expected {
  (share, spread) = (F64(count) / F64(trials), 1.96 * 1.96 / F64(trials))
  (a, b, c) = (1.0 + spread, -2.0 * share - spread, share * share)
  root = (b * b - 4.0 * a * c).sqrt()
  (low, high) = ((-b - root) / (2.0 * a), (-b + root) / (2.0 * a))
  Expected { value: share, noise: (high - low) / (2.0 * 1.96), low, high }
}

// One rate of one calibration, which is raised by `nudge_size`.
data Nudge { calibration: Calibration, at: Int }

const nudge_size = 1e-7

fn Calibration.rate(self, at: Int, nudge: Nudge?) -> F64 {
  rate = @rates[at].float()
  if nudge is some(one) and one.at == at and one.calibration == self {
    rate + nudge_size
  } else {
    rate
  }
}

// `result[truth][read_as]` is what one of the batch's readings adds to an outcome's true count.
fn unmixing(
  bits: Int,
  calibrations: [Calibration],
  batch: Batch,
  nudge: Nudge?,
) -> List<List<F64>> {
  (some(before), some(after)) = neighbors(calibrations, batch) else panic("it's included")
  late = F64((batch.taken_at - before.taken_at).micros())
    / F64((after.taken_at - before.taken_at).micros())
  rates = List.filled_by(
    2 * bits,
    at => before.rate(at, nudge) * (1.0 - late) + after.rate(at, nudge) * late,
  )
  all = outcomes(bits)
  inverse(all.map(read_as => all.map(truth => chance_of(read_as, truth, rates))))
}

fn chance_of(read_as: Str, truth: Str, rates: [F64]) -> F64 {
  var chance = 1.0
  for bit in 0..truth.size {
    wrong = if truth[bit] == '0' { rates[2 * bit] } else { rates[2 * bit + 1] }
    chance *= if read_as[bit] == truth[bit] { 1.0 - wrong } else { wrong }
  }

  chance
}

// Gauss-Jordan elimination.
fn inverse(matrix: [List<F64>]) -> List<List<F64>> {
  size = matrix.size
  var rows = matrix.map(row => row + List.filled(size, 0.0))
  for at in 0..size { rows[at][size + at] = 1.0 }
  for pivot in 0..size {
    for row in 0..size {
      if row == pivot { continue }
      factor = rows[row][pivot] / rows[pivot][pivot]
      for column in 0..2 * size { rows[row][column] -= factor * rows[pivot][column] }
    }
  }

  List.filled_by(size, row => rows[row][size..].map(entry => entry / rows[row][row]))
}

fn true_counts(
  bits: Int,
  calibrations: [Calibration],
  batches: [Batch],
  nudge: Nudge?,
) -> List<F64> {
  var totals = List.filled(1 << bits, 0.0)
  for batch in batches {
    added = unmixing(bits, calibrations, batch, nudge)
    for read_as, text in outcomes(bits) {
      count = F64(batch.counts.get(text) else 0)
      for truth, edit total in totals { total += added[truth][read_as] * count }
    }
  }

  totals
}

// This includes the allowance for outcomes that the poorest detector never saw.
fn counting_variances(
  bits: Int,
  calibrations: [Calibration],
  batches: [Batch],
  shares: [F64],
) -> List<F64> {
  var variances = List.filled(1 << bits, 0.0), largest = 0.0
  for batch in batches {
    added = unmixing(bits, calibrations, batch, none)
    for read_as, text in outcomes(bits) {
      count = F64(batch.counts.get(text) else 0)
      for truth, edit variance in variances {
        variance += count * (added[truth][read_as] - shares[truth]).powi(2)
        largest = max(largest, added[truth][read_as])
      }
    }
  }

  variances.map(variance => variance + (1.96 * largest).powi(2))
}

// One rate of one calibration. `slopes` is how fast each true count moves with it.
data Doubt { slopes: List<F64>, standard_error: F64, bias: F64 }

fn Fraction.standard_error(self) -> F64 {
  chance = (F64(@misread) + 2.0) / (F64(@trials) + 4.0)
  (chance * (1.0 - chance) / F64(@trials)).sqrt()
}

// The allowance for one of its rates, given the two calibrations around a batch that it corrects.
pub fn Calibration.bias(self, at: Int, pair: [Calibration], limit: F64) -> F64 {
  sizes = pair.map(one => one.rates[at].trials).sorted()
  contrast = 1.0 - @rates.chunks(2).list()[at / 2].sum(rate => rate.float())
  is_too_fine = limit < 1.0 / F64(sizes[1]) - rounding and sizes[1] % sizes[0] > 0
  from_luck = if is_too_fine or @is_near_cutoff(at / 2) { @rates[at].standard_error() } else { 0.0 }
  1.0 / 3.0 / F64(sizes[0]) / contrast + from_luck
}

fn Calibration.is_near_cutoff(self, bit: Int) -> Bool {
  raised = (@rates + @other_rates).map(rate => rate.float() + rate.standard_error())
  sums = raised.chunks(2).map(pair => pair[0] + pair[1])
  sums[bit] > 0.9 or sums.sum(sum => (1.0 - min(sum, 0.9)).log10()) < -3.0 - rounding
}

// The variance that the calibrations give a total of the true counts.
fn variance_from(doubts: [Doubt], total: fn([F64]) -> F64) -> F64 {
  doubts.sum(one => (total(one.slopes) * one.standard_error).powi(2))
    + doubts.sum(one => total(one.slopes).abs() * one.bias).powi(2)
}

fn calibration_doubts(
  bits: Int,
  calibrations: [Calibration],
  batches: [Batch],
  limit: F64,
) -> List<Doubt> {
  var doubts = List<Doubt>()
  for calibration in calibrations {
    users = batches.filter(batch => {
      (before, after) = neighbors(calibrations, batch)
      before == calibration or after == calibration
    })

    plain = true_counts(bits, calibrations, users, none)
    for at, rate in calibration.rates {
      nudged = true_counts(bits, calibrations, users, Nudge { calibration, at })
      var bias = 0.0
      for batch in users {
        (some(before), some(after)) = neighbors(calibrations, batch) else panic("it's included")
        bias = max(bias, calibration.bias(at, [before, after], limit))
      }

      slopes = List.filled_by(1 << bits, truth => (nudged[truth] - plain[truth]) / nudge_size)
      doubts.push(Doubt { slopes, standard_error: rate.standard_error(), bias })
    }
  }

  doubts
}

// Finds by bisection how far to lower every share, so that what's left above 0 adds up to 1.
fn lowered(shares: [F64]) -> List<F64> {
  var too_little = -1.0, too_much = shares.sum(share => share.abs())
  for _ in 0..100 {
    amount = (too_little + too_much) / 2.0
    if shares.sum(share => max(share - amount, 0.0)) > 1.0 {
      too_little = amount
    } else {
      too_much = amount
    }
  }

  shares.map(share => max(share - too_much, 0.0))
}

// Each outcome's corrected probability. Every batch needs a calibration on either side.
pub fn corrected(
  bits: Int,
  calibrations: [Calibration],
  batches: [Batch],
  limit: F64,
) -> List<Expected> {
  n = F64(batches.sum(batch => batch.repetitions()))
  shares = true_counts(bits, calibrations, batches, none).map(count => count / n)
  from_counting = counting_variances(bits, calibrations, batches, shares)
  doubts = calibration_doubts(bits, calibrations, batches, limit)
  values = lowered(shares)
  List.filled_by(values.size, at => {
    noise = (from_counting[at] + variance_from(doubts, counts => counts[at])).sqrt() / n
    center = shares[at].clamp(0.0, 1.0)
    Expected {
      value: values[at],
      noise,
      low: max(min(center - 1.96 * noise, values[at]), 0.0),
      high: min(max(center + 1.96 * noise, values[at]), 1.0),
    }
  })
}

// What a detector of just these bits would have sent.
pub fn Batch.on_bits(self, bits: [Int]) -> Batch {
  var counts = Map<Text, Int>()
  for outcome, count in @counts {
    counts.get_or_insert(bits.map(bit => outcome[bit..bit + 1]).join(""), 0) += count
  }

  Batch { detector: @detector, taken_at: @taken_at, counts }
}

pub fn Calibration.on_bits(self, bits: [Int]) -> Calibration {
  others = List.filled_by(@rates.size / 2, bit => Int(bit)).filter(bit => not bits.has(bit))
  Calibration { ..self, rates: @rates_of(bits), other_rates: @rates_of(others) }
}

fn Calibration.rates_of(self, bits: [Int]) -> List<Fraction> {
  bits.flat_map(bit => [@rates[2 * bit], @rates[2 * bit + 1]])
}

pub data Term { pattern: Text, weight: F64 }

// The weights are eighths, so that floats add them exactly.
pub fn drawn_terms(edit rng: random.Rng, bits: Int) -> List<Term> {
  List.filled_by(1 + rng.below(5), _ => Term {
    pattern: List.filled_by(bits, _ => ["I", "Z"][rng.below(2)]).join(""),
    weight: F64(rng.below(33) - 16) / 8.0,
  })
}

pub fn text_of(terms: [Term]) -> Text {
  terms.map(term => "{term.pattern}:{term.weight}").join(",")
}

pub fn score(terms: [Term], outcome: Str) -> F64 {
  terms.sum(term => {
    var given = term.weight
    for bit in 0..outcome.size {
      if term.pattern[bit] == 'Z' and outcome[bit] == '1' { given = -given }
    }

    given
  })
}

fn total_score(bits: Int, terms: [Term], counts: [F64]) -> F64 {
  var total = 0.0
  for at, outcome in outcomes(bits) { total += counts[at] * score(terms, outcome) }
  total
}

// What one reading adds to the total score, and how often it was seen, which may be never.
data Reading { adds: F64, count: F64 }

fn mean_of(bits: Int, terms: [Term], readings: [Reading], from_calibrations: F64) -> Expected {
  n = readings.sum(one => one.count)
  mean = readings.sum(one => one.count * one.adds) / n
  squares = readings.map(one => (one.adds - mean).powi(2)).sorted_by(square => -square)
  from_counting = readings.sum(one => one.count * (one.adds - mean).powi(2))
  noise = (from_counting + 1.96 * 1.96 * squares[0] + from_calibrations).sqrt() / n

  possible = outcomes(bits).map(outcome => score(terms, outcome)).sorted_by(one => one)
  (lowest, highest) = (possible[0], possible[possible.size - 1])
  if lowest == highest {
    return Expected { value: lowest, noise: 0.0, low: lowest, high: lowest }
  }

  value = min(max(mean, lowest), highest)
  Expected {
    value,
    noise,
    low: max(value - 1.96 * noise, lowest),
    high: min(value + 1.96 * noise, highest),
  }
}

pub fn raw_mean(bits: Int, terms: [Term], batches: [Batch]) -> Expected {
  readings = outcomes(bits).map(outcome => Reading {
    adds: score(terms, outcome),
    count: F64(batches.sum(batch => batch.counts.get(outcome) else 0)),
  })

  mean_of(bits, terms, readings, 0.0)
}

pub fn corrected_mean(
  bits: Int,
  terms: [Term],
  calibrations: [Calibration],
  batches: [Batch],
  limit: F64,
) -> Expected {
  var readings = List<Reading>()
  for batch in batches {
    added = unmixing(bits, calibrations, batch, none)
    for read_as, text in outcomes(bits) {
      readings.push(Reading {
        adds: total_score(bits, terms, added.map(row => row[read_as])),
        count: F64(batch.counts.get(text) else 0),
      })
    }
  }

  doubts = calibration_doubts(bits, calibrations, batches, limit)
  mean_of(bits, terms, readings, variance_from(doubts, counts => total_score(bits, terms, counts)))
}
