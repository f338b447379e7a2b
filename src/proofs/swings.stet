// Lemmas which show that it's enough to compare a rate's lowest and highest values.
part of swings

proof fn order_is_transitive(a: Rate, b: Rate, c: Rate) {
  about is_at_most(a, b), is_at_most(b, c)
  claim if is_at_most(a, b) and is_at_most(b, c) { is_at_most(a, c) }
}

proof fn inner_rise_is_smaller(lowest: Rate, from: Rate, to: Rate, highest: Rate, limit: Limit) {
  require is_at_most(lowest, from),
    is_at_most(to, highest),
    bracket.rises_at_most(lowest, highest, limit)

  claim bracket.rises_at_most(from, to, limit)

  prove bracket.rises_at_most(lowest, to, limit)
}

proof fn steady_within(swing: Swing, calibrations: [Snapshot], limit: Limit) {
  require swing.spans(calibrations),
    bracket.rises_at_most(swing.lowest.rate, swing.highest.rate, limit)

  claim is_steady(calibrations, swing.bit, swing.kind, limit)

  (bit, kind) = (swing.bit, swing.kind)
  prove every a in calibrations {
    every b in calibrations {
      if (rate_in(a, bit, kind), rate_in(b, bit, kind)) is (some(from), some(to)) {
        bracket.rises_at_most(from, to, limit)
      }
    }
  } by {
    if (rate_in(a, bit, kind), rate_in(b, bit, kind)) is (some(x), some(y)) {
      inner_rise_is_smaller(swing.lowest.rate, x, y, swing.highest.rate, limit)
    }
  }
}
