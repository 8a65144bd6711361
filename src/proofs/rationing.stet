// Why it's enough for `ration` to check a few moments, in order, and never look back.
part of rationing

// Whether `active` has just the demands that are due at this moment and haven't given way.
spec fn are_active(active: [Int], demands: [Demand], gave_way: Set<Int>, moment: Moment) -> Bool {
  (every at in active {
    0 <= at < demands.size and demands[at].covers(moment) and not gave_way.has(at)
  })
    and every at in 0..demands.size {
      if demands[at].covers(moment) and not gave_way.has(at) { active.has(at) }
    }
}

spec fn are_latest_first(order: [Int], demands: [Demand]) -> Bool {
  (every at in order { 0 <= at < demands.size }) and every j in 0..order.size {
    every i in 0..j {
      demands[order[j]].opening.span.from <= demands[order[i]].opening.span.from
    }
  }
}

spec fn Outcome.includes(self, earlier: Outcome) -> Bool {
  (every at in earlier.gave_way { @gave_way.has(at) })
    and every at in earlier.must_close { @must_close.has(at) }
}

spec fn has_every_fall(
  moments: [Moment],
  periods: [Period],
  demands: [Demand],
  window: Span,
) -> Bool {
  (if window.covers(window.from) { moments.has(window.from) })
    and (every demand in demands {
      if window.covers(demand.opening.span.from) { moments.has(demand.opening.span.from) }
    })
    and every period in periods {
      (if window.covers(period.span.from) { moments.has(period.span.from) })
        and if window.covers(period.span.until) { moments.has(period.span.until) }
    }
}

// What fitted still does when turns have only ended or given way.
proof fn still_fits(
  network: Canal,
  flow: Flow,
  demands: [Demand],
  earlier: Outcome,
  checked: Moment,
  later: Outcome,
  moment: Moment,
) {
  require have_gates(network, demands) and later.includes(earlier)
  require earlier.fits(network, flow, demands, checked)
  require every demand in demands {
    if demand.covers(moment) { demand.covers(checked) }
  }

  claim later.fits(network, flow, demands, moment)

  was_open = gates_left(network, demands, earlier.gave_way, checked)
  is_open = gates_left(network, demands, later.gave_way, moment)

  prove every gate in 0..is_open.size {
    if network.is_short_below(flow, is_open, gate) { network.is_short_below(flow, was_open, gate) }
  } by {
    canal.shortage_remains(network, flow, is_open, was_open, gate)
  }
}

// The position of the last of these moments that isn't after `moment`, or -1.
spec fn last_up_to(moments: [Moment], moment: Moment) -> Int {
  claim -1 <= result < moments.size
  claim if result >= 0 { moments[result] <= moment }
  claim every i in result + 1..moments.size { moment < moments[i] }

  last = moments.last() else return -1
  if last <= moment { moments.size - 1 } else { last_up_to(moments[..moments.size - 1], moment) }
}

proof fn fits_between_checks(
  network: Canal,
  periods: [Period],
  demands: [Demand],
  window: Span,
  moments: [Moment],
  outcome: Outcome,
  moment: Moment,
) {
  require have_gates(network, demands) and window.covers(moment)
  require moments.is_sorted() and has_every_fall(moments, periods, demands, window)
  require every i in 0..moments.size {
    window.covers(moments[i])
      and outcome.fits(network, supply.flow_at(periods, moments[i]), demands, moments[i])
  }

  claim outcome.fits(network, supply.flow_at(periods, moment), demands, moment)

  at = last_up_to(moments, moment)
  checked = moments[at]
  prove every other in moments { other <= checked or moment < other }

  // The supply hasn't changed since the last moment that was checked.
  prove supply.flow_at(periods, moment) == supply.flow_at(periods, checked)
  still_fits(network, supply.flow_at(periods, moment), demands, outcome, checked, outcome, moment)
}
