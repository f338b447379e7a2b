// The options that reads take in their query strings. A route takes the fields of the records that
// are among its handler's parameters.
//
// An experiment's four reads refuse in this order:
// 1. What doesn't fit its record, such as `limit=0` or `bits=%FF`. The server library refuses that
//    before the handler runs.
// 2. An unknown experiment.
// 3. `bits`, and then `terms`.
// 4. `drift_limit`. A handler takes it as a `Later<LimitQuery>`, which the library doesn't decode
//    until it's read. Otherwise `drift_limit=%FF` would be refused in step 1.
// 5. Any other name.
import error
import format
import url
import server/http { Request }
import ./bracket { Limit }
import ./decimal_text
import ./scores { Scores }
import ./selection { Selection }
import ./state { State }

pub type PageSize = Int where 1 <= it <= 1_000
pub data Paging is http.Query { cursor: Text = "", limit: PageSize = 100 }

// These have a list for each option, so that an empty or repeated one can be told from a missing
// one. Beside `terms`, `bits` is only there so that it can be refused.
pub data BitsQuery is http.Query { bits: List<Text> = [] }
pub data TermsQuery is http.Query { terms: List<Text> = [], bits: List<Text> = [] }
pub data LimitQuery is http.Query { drift_limit: List<Text> = [] }

// Returns none unless the option was given just once, and is well formed.
fn parse_sole<T: Owned>(values: [Text], parse: fn(Str) -> T?) -> T? {
  [text] = values else return none
  parse(text)
}

pub fn chosen_bits(state: State, experiment: Str, query: BitsQuery) -> Selection {
  claim if succeeds { state.experiments.row(experiment)?.bits == result.full_width }
  claim if query.bits.is_empty() and state.experiments.row(experiment) is not none {
    succeeds and result.is_whole()
  }

  width = state.experiment(experiment).bits
  if query.bits.is_empty() { return Selection.whole(width) }
  error.check_field(
    "bits",
    parse_sole(query.bits, text => Selection.parse(text, width)),
    "must be one list of the experiment's bits, with none repeated",
  )
}

pub fn chosen_scores(state: State, experiment: Str, query: TermsQuery) -> Scores {
  claim if succeeds { state.experiments.row(experiment)?.bits == result.bits }

  width = state.experiment(experiment).bits
  if not query.bits.is_empty() {
    fail error.with_field(
      error.bad_request("can't be given, since the terms choose the bits"),
      "bits",
    )
  }

  error.check_field(
    "terms",
    parse_sole(query.terms, text => Scores.parse(text, width)),
    "must be one list of 1 to 100 terms such as ZI:-0.5, with I or Z for each bit, and weights from -1000 to 1000 of up to nine places",
  )
}

// The limit that one read judges batches by: the lab's, unless the read asks for a stricter one.
// So a batch that's beyond the lab's limit stays out of corrected totals, whatever a read asks for.
pub fn applied_limit(lab_limit: Limit, query: LimitQuery) -> Limit {
  claim if succeeds { result <= lab_limit }
  claim match query.drift_limit {
    [] => succeeds and result == lab_limit
    [text] => if parse_limit(text) is some(asked) {
      succeeds and result == (if asked <= lab_limit { asked } else { lab_limit })
    } else {
      fails
    }
    else => fails
  }

  if query.drift_limit.is_empty() { return lab_limit }
  asked = error.check_field(
    "drift_limit",
    parse_sole(query.drift_limit, parse_limit),
    "must be one number from 0 to 1, with up to six places, and no sign or exponent",
  )
  min(asked, lab_limit)
}

type Millionths = Decimal(6)

fn parse_limit(text: Str) -> Limit? {
  if text.has('+') or text.has('-') or not decimal_text.is_plain(text, most_places: 6) {
    return none
  }

  number = try Millionths.read(text)
  if number <= 1 { Limit.units(number.units) } else { none }
}

const names_in<T: http.Query>: List<Str> = format.names_of<T, http.InQuery>()

// Refuses the first name that's a field of neither record. The server library would skip it, and a
// mistyped option would then look like one that made no difference.
pub fn refuse_others<A: http.Query, B: http.Query>(request: Request) {
  (_, query) = request.target().cut('?')
  for option in url.parse_query(query else "") {
    if not names_in<A>.has(option.name) and not names_in<B>.has(option.name) {
      fail error.with_field(error.bad_request("isn't an option of this route"), option.name)
    }
  }
}
