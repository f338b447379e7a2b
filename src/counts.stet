// Raw outcome counts, and their totals.
//
// An outcome is a string of bits such as "011", whose leftmost is bit 0. It's kept as the number
// that the string spells in binary.
import server/store
import ./selection { Selection, spelled_by }

// How many bits one repetition yields.
pub type Width = Int where 1 <= it <= 12

pub type Repetitions = Int where 1 <= it <= 1_000_000_000
pub type Count = Int where 0 <= it <= 1_000_000_000

pub fn outcome_count(bits: Width) -> Int { 1 << bits }

// The part of an outcome's number that holds this bit.
pub fn mask_of(bit: Int, bits: Width) -> Int {
  require 0 <= bit < bits

  1 << (bits - 1 - bit)
}

pub fn parse_outcome(text: Str, bits: Width) -> u16? {
  claim if result is some(outcome) { outcome < outcome_count(bits) }
  claim (result is not none) == is_outcome(text, bits)
  claim if result is some(outcome) { outcome == number_of(text) }

  if text.size != bits { return none }
  outcome = try u16.of(try text.parse_digits(2))
  if outcome < outcome_count(bits) { outcome } else { none }
}

pub spec fn is_outcome(text: [u8], bits: Int) -> Bool {
  text.size == bits and every character in text { character == '0' or character == '1' }
}

pub spec fn number_of(text: [u8]) -> Int { value_of_digits(text, 2) }

pub fn outcome_text(outcome: Int, bits: Width) -> Text {
  require 0 <= outcome < outcome_count(bits)

  claim is_outcome(result, bits) and number_of(result) == outcome

  // This is `to_radix`, whose digits a proof knows nothing about.
  var text = ""
  for place in reverse 0..bits {
    invariant is_outcome(text, bits - place) and number_of(text) == outcome >> place

    text.push(if (outcome >> place) % 2 == 0 { '0' } else { '1' })
  }

  text
}

pub data Tally { outcome: u16, count: u32 }

// What one batch measured, in the order of its outcomes.
pub type Counts {
  pub readonly bits: Width,
  pub readonly repetitions: Repetitions,
  pub readonly tallies: List<Tally>,
}
  claim @tallies.sum(tally => tally.count) == @repetitions
  claim every tally in @tallies { tally.outcome < 1 << @bits }

pub Counts is store.Row

pub type Mistake = bad_outcome | wrong_total

pub fn Counts.parse(bits: Width, repetitions: Repetitions, sent: Map<Text, Count>) -> Counts {
  claim succeeds == is_well_formed(bits, repetitions, sent)
  claim if succeeds { result.bits == bits and result.repetitions == repetitions }
  claim if succeeds { result.has_just(sent) }

  var tallies = List<Tally>()
  for text, count in sent {
    outcome = parse_outcome(text, bits) else fail Mistake.bad_outcome
    tallies.push(Tally { outcome, count: u32(count) })
  }

  tallies.sort_by(tally => tally.outcome)
  if tallies.sum(tally => Int(tally.count)) != repetitions { fail Mistake.wrong_total }
  Counts { bits, repetitions, tallies }
}

pub spec fn is_well_formed(bits: Int, repetitions: Int, sent: Map<Text, Count>) -> Bool {
  (every text, _ in sent { is_outcome(text, bits) })
    and sent.entry_list().sum(entry => entry.value) == repetitions
}

// Each outcome has the count that was sent for it, or 0 if none was.
pub spec fn Counts.has_just(self, sent: Map<Text, Count>) -> Bool {
  every outcome: Int { count_of(@tallies, outcome) == sent_for(sent, outcome) }
}

pub spec fn sent_for(sent: Map<Text, Count>, outcome: Int) -> Int {
  sent.entry_list().sum(entry => if number_of(entry.key) == outcome { Int(entry.value) } else { 0 })
}

// The counts as an instrument would send them.
pub fn Counts.by_text(self) -> Map<Text, Int> {
  Map.of(@tallies, tally => (outcome_text(tally.outcome, @bits), Int(tally.count)))
}

// The sum of several batches, with a count for every possible outcome.
pub type Totals {
  pub readonly bits: Width,
  pub readonly repetitions: Int,
  pub readonly counts: List<Int>,
}
  claim @counts.size == 1 << @bits
  claim @counts.sum() == @repetitions

pub fn Totals.new(bits: Width) -> Totals {
  claim result.bits == bits and result.repetitions == 0
  claim every count in result.counts { count == 0 }

  Totals { bits, repetitions: 0, counts: List.filled(outcome_count(bits), 0) }
}

pub fn Totals.add(edit self, batch: Counts) {
  require batch.bits == @bits

  claim @bits == old @bits and @repetitions == old @repetitions + batch.repetitions
  claim every outcome in 0..@counts.size {
    @counts[outcome] == (old @counts)[outcome] + count_of(batch.tallies, outcome)
  }

  for done, tally in batch.tallies {
    invariant @counts.sum() == old @repetitions + batch.tallies[..done].sum(each => each.count)

    @counts[tally.outcome] += tally.count
  }

  @repetitions += batch.repetitions
}

// The totals that a detector of just the chosen bits would have.
pub fn Totals.narrowed(self, chosen: Selection) -> Totals {
  require chosen.full_width == @bits

  claim result.bits == chosen.bits.size and result.repetitions == @repetitions
  claim every narrow, count in result.counts { count == sum_matching(@counts, chosen, narrow) }
  claim if chosen.is_whole() { result.counts == @counts }

  var sums = List.filled(outcome_count(chosen.width()), 0)
  for outcome, count in @counts {
    invariant every narrow, sum in sums { sum == sum_matching(@counts[..outcome], chosen, narrow) }
    invariant if chosen.is_whole() {
      every narrow, sum in sums {
        sum == if narrow < outcome { @counts[narrow] } else { 0 }
      }
    }

    sums[chosen.narrow(outcome)] += count
  }

  Totals { bits: chosen.width(), repetitions: @repetitions, counts: sums }
}

// The sum over the outcomes that are `narrow` on the chosen bits.
pub spec fn sum_matching(by_outcome: [Int], chosen: Selection, narrow: Int) -> Int {
  count = by_outcome.last() else return 0
  last = by_outcome.size - 1
  matches = spelled_by(chosen.bits, last, chosen.full_width) == narrow
  sum_matching(by_outcome[..last], chosen, narrow) + if matches { count } else { 0 }
}

pub spec fn count_of(tallies: [Tally], outcome: Int) -> Int {
  tallies.sum(tally => if tally.outcome == outcome { Int(tally.count) } else { 0 })
}
