// What each outcome scores under a list of terms, such as "ZZI:2,IIZ:-0.5".
import ./counts { Width }
import ./decimal_text

// Scores are exact, so that terms which cancel leave no range at all.
pub type Score = Decimal(9)

type Weight = Score where -1_000 <= it <= 1_000

const max_terms = 100

// `mask` is the outcome that has a 1 under each Z.
data Term { mask: u16, weight: Weight }

fn Term.parse(text: Str, bits: Width) -> Term? {
  (pattern, weight) = text.cut(':')
  if not pattern.bytes.all(letter => letter is 'I' | 'Z') { return none }
  Term {
    mask: try counts.parse_outcome(pattern.replace("I", "0").replace("Z", "1"), bits),
    weight: try parse_weight(weight else "1"),
  }
}

fn parse_weight(text: Str) -> Weight? {
  if not decimal_text.is_plain(text, most_places: 9) { return none }
  Weight.of(try Score.read(text))
}

fn Term.score(self, outcome: u16) -> Score {
  if (outcome & @mask).count_ones() % 2 == 0 { @weight } else { -@weight }
}

pub type Scores {
  pub readonly bits: Width,
  pub readonly by_outcome: List<Score>,
  pub readonly lowest: Score,
  pub readonly highest: Score,
}
  claim @by_outcome.size == 1 << @bits
  claim every score in @by_outcome { @lowest <= score <= @highest }
  claim @by_outcome.has(@lowest) and @by_outcome.has(@highest)

pub fn Scores.parse(text: Str, bits: Width) -> Scores? {
  claim if result is some(scores) { scores.bits == bits }

  var terms = List<Term>()
  for term in text.split(',') { terms.push(try Term.parse(term, bits)) }
  if terms.size > max_terms { return none }

  by_outcome = List.filled_by(counts.outcome_count(bits), outcome => {
    terms.sum(term => term.score(u16(outcome)))
  })

  lowest = by_outcome.min() else panic("there's an outcome")
  highest = by_outcome.max() else panic("there's an outcome")
  Scores { bits, by_outcome, lowest, highest }
}
