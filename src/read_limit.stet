// The limit that one read judges batches by: the lab's, unless the read asks for a stricter one.
import error
import server/http
import ./bracket { Limit }

// It's a list so that an empty or repeated `drift_limit` can be told from a missing one.
pub data LimitQuery is http.Query { drift_limit: List<Text> = [] }

// A batch that's beyond the lab's limit stays out of corrected totals, whatever a read asks for.
pub fn applied(lab_limit: Limit, query: LimitQuery) -> Limit {
  claim if succeeds { result <= lab_limit }
  claim match query.drift_limit {
    [] => succeeds and result == lab_limit
    [text] => if parse(text) is some(asked) {
      succeeds and result == (if asked <= lab_limit { asked } else { lab_limit })
    } else {
      fails
    }
    else => fails
  }

  if query.drift_limit.is_empty() { return lab_limit }
  asked = error.check_field(
    "drift_limit",
    if query.drift_limit is [text] { parse(text) } else { none },
    "must be one number from 0 to 1, with up to six places, and no sign or exponent",
  )
  min(asked, lab_limit)
}

type Millionths = Decimal(6)

fn parse(text: Str) -> Limit? {
  // `read` would take a sign, an exponent, and any number of zeros after the sixth place.
  if not text.bytes.all(letter => letter is '0'..='9' | '.') { return none }
  (_, fraction) = text.cut('.')
  if (fraction?.size else 0) > 6 { return none }
  number = try Millionths.read(text)
  if number <= 1 { Limit.units(number.units) } else { none }
}
