// Finding a detector's calibrations by time.
import ./bracket { Bracket, Snapshot, Verdict }
import ./rates { BitErrors }
import ./state { State }

// A calibration that was taken at the batch's own moment counts as before it.
pub fn verdict_at(state: State, detector: Str, batch_time: Moment) -> Verdict {
  claim if result is :included(around) { is_bracket_of(state, detector, batch_time, around) }

  before = state.error_rates.all()
    .under(detector)
    .through((detector, batch_time))
    .reversed()
    .limit(1)
    .to_list()
  after = state.error_rates.all().under(detector).after((detector, batch_time)).limit(1).to_list()
  bracket.judge(first_of(before), first_of(after), batch_time, state.drift_limit)
}

// The bracket has the lab's limit, and two of this detector's calibrations with none between them.
pub spec fn is_bracket_of(
  state: State,
  detector: Str,
  batch_time: Moment,
  around: Bracket,
) -> Bool {
  around.limit == state.drift_limit
    and around.batch_time == batch_time
    and state.error_rates.row((detector, around.before.taken_at)) == around.before.bits
    and state.error_rates.row((detector, around.after.taken_at)) == around.after.bits
    and every time: Moment {
      if around.before.taken_at < time < around.after.taken_at {
        state.error_rates.row((detector, time)) is none
      }
    }
}

fn first_of(rows: [((Text, Moment), List<BitErrors>)]) -> Snapshot? {
  ((_, taken_at), bits) = try rows.first()
  Snapshot { taken_at, bits }
}

// The calibrations that a batch taken at `since` or later could be judged by, newest first. It goes
// further back if that's needed to have two.
pub fn recent(state: State, detector: Str, since: Moment) -> List<Snapshot> {
  var found = List<Snapshot>()
  for row in state.error_rates.all().under(detector).reversed() {
    (_, taken_at) = row.key()
    found.push(Snapshot { taken_at, bits: row.value() })
    if taken_at <= since and found.size >= 2 { break }
  }

  found
}
