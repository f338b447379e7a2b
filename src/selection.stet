// The bits of an experiment that a researcher asks about.
import ./counts { Width }
import ./rates { digit_at }

pub type Selection {
  pub readonly full_width: Width,
  pub readonly bits: List<Int>,  // in the order asked
  narrowed: List<u16>,           // what each of the experiment's outcomes is on those bits
}
  claim are_different_bits(@bits, @full_width)
  claim @narrowed.size == 1 << @full_width
  claim every outcome, narrow in @narrowed { narrow == spelled_by(@bits, outcome, @full_width) }

spec fn are_different_bits(bits: [Int], full_width: Int) -> Bool {
  1 <= bits.size <= full_width
    and bits.all_distinct(bit => bit)
    and every bit in bits { 0 <= bit < full_width }
}

// The number that these bits of the outcome spell in binary.
pub spec fn spelled_by(bits: [Int], outcome: Int, full_width: Int) -> Int {
  last = bits.last() else return 0
  2 * spelled_by(bits[..bits.size - 1], outcome, full_width) + digit_at(outcome, last, full_width)
}

pub fn Selection.of(bits: [Int], full_width: Width) -> Selection? {
  claim (result is not none) == are_different_bits(bits, full_width)
  claim if result is some(chosen) { chosen.bits == bits and chosen.full_width == full_width }

  if bits.is_empty() or bits.size > full_width { return none }
  for at, bit in bits {
    if bit < 0 or bit >= full_width or bits[..at].has(bit) { return none }
  }

  narrowed = List.filled_by(
    counts.outcome_count(full_width),
    outcome => spell(bits, u16(outcome), full_width),
  )
  Selection { full_width, bits, narrowed }
}

fn spell(bits: [Int], outcome: u16, full_width: Width) -> u16 {
  claim result == spelled_by(bits, outcome, full_width)

  var number = 0
  for bit in bits { number = 2 * number + rates.bit_of(outcome, bit, full_width) }

  u16(number)
}

pub fn Selection.whole(full_width: Width) -> Selection {
  claim result.full_width == full_width and result.is_whole()

  Selection.of(List.filled_by(full_width, bit => Int(bit)), full_width)
    else panic("each bit is there once")
}

// It leaves every outcome as it is.
pub spec fn Selection.is_whole(self) -> Bool {
  @bits.size == @full_width
    and every outcome in 0..1 << @full_width { spelled_by(@bits, outcome, @full_width) == outcome }
}

// Reads a list such as "2,0".
pub fn Selection.parse(text: Str, full_width: Width) -> Selection? {
  claim if result is some(chosen) { chosen.full_width == full_width }

  var bits = List<Int>()
  for number in text.split(',') {
    // "01" is likelier to be a slip for "0,1" than to mean bit 1.
    if number.size > 1 and number.starts_with("0") { return none }
    bits.push(try number.parse_digits(10))
  }

  Selection.of(bits, full_width)
}

pub fn Selection.width(self) -> Width { @bits.size }

// What one of the experiment's outcomes is on the chosen bits.
pub fn Selection.narrow(self, outcome: Int) -> Int {
  claim result == spelled_by(@bits, outcome, @full_width)

  @narrowed[outcome]
}

// Takes the chosen bits' values from a list that has one for each of the experiment's bits.
pub fn Selection.pick<T: Copy + Owned>(self, values: [T]) -> List<T> {
  require values.size == @full_width

  @bits.map(bit => values[bit])
}
