// Lemmas which show that it's enough to compare a rate's lowest and highest values.
part of swings

proof fn order_is_transitive(a: Rate, b: Rate, c: Rate) {
  about is_at_most(a, b), is_at_most(b, c)
  claim if is_at_most(a, b) and is_at_most(b, c) { is_at_most(a, c) }
}

proof fn steady_within(swing: Swing, calibrations: [Snapshot], limit: Limit) {
  require swing.spans(calibrations),
    bracket.rises_at_most(swing.lowest.rate, swing.highest.rate, limit)

  claim is_steady(calibrations, swing.bit, swing.kind, limit)
}
