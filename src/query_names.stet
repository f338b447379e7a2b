// The server library skips a query name that it doesn't know. On a read of an experiment, that
// would make a mistyped option look like one that made no difference.
import error
import url
import server/http { Request }

// Refuses the first name that isn't one of these. Call it after the route's other checks.
pub fn refuse_others(request: Request, taken: [Str]) {
  (_, query) = request.target().cut('?')
  for option in url.parse_query(query else "") {
    if not taken.has(option.name) {
      fail error.with_field(error.bad_request("isn't an option of this route"), option.name)
    }
  }
}
