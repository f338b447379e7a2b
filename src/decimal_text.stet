// Reading a number that a caller wrote. A Decimal's own `read` is more lenient than the routes are.

// Whether it has no exponent, and no more than this many places. A 0 at the end counts as a place.
pub fn is_plain(text: Str, most_places: Int) -> Bool {
  (_, fraction) = text.cut('.')
  not text.has('e') and not text.has('E') and (fraction?.size else 0) <= most_places
}
