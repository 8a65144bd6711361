// Why it's enough for `ration` to check a few moments, and never look back at a demand.
part of rationing

// Whether the ledger has given water to just the demands that `gates_kept` counts.
spec fn has_kept(book: Ledger, demands: [Demand], gave_way: Set<Int>, count: Int) -> Bool {
  every gate: Int {
    every moment: Moment {
      schedule.has_open(book.given.all, gate, moment) == any at in 0..demands.size {
        demands[at].opening.gate == gate
          and demands[at].covers(moment)
          and (demands[at].stays or (at < count and not gave_way.has(at)))
      }
    }
  }
}

spec fn has_every_fall(
  moments: [Moment],
  periods: [Period],
  demands: [Demand],
  window: Span,
) -> Bool {
  (if window.covers(window.from) { moments.has(window.from) })
    and (every demand in demands {
      if window.covers(demand.opening.span.from) { moments.has(demand.opening.span.from) }
    })
    and every period in periods {
      (if window.covers(period.span.from) { moments.has(period.span.from) })
        and if window.covers(period.span.until) { moments.has(period.span.until) }
    }
}

spec fn are_enough(checks: [Check], periods: [Period], demands: [Demand], window: Span) -> Bool {
  moments = checks.map(check => check.at)
  moments.is_sorted()
    and has_every_fall(moments, periods, demands, window)
    and every check in checks {
      window.covers(check.at) and check.supply == supply.flow_at(periods, check.at)
    }
}

// The position of the last of these moments that isn't after `moment`, or -1.
spec fn last_up_to(moments: [Moment], moment: Moment) -> Int {
  claim -1 <= result < moments.size
  claim if result >= 0 { moments[result] <= moment }
  claim every i in result + 1..moments.size { moment < moments[i] }

  last = moments.last() else return -1
  if last <= moment { moments.size - 1 } else { last_up_to(moments[..moments.size - 1], moment) }
}

// Since the last check, the supply hasn't changed and gates have only closed.
proof fn shortage_shows_at_a_check(
  network: Canal,
  periods: [Period],
  demands: [Demand],
  gave_way: Set<Int>,
  count: Int,
  at: Int,
  window: Span,
  checks: [Check],
  moment: Moment,
) {
  require have_gates(network, demands) and 0 <= at < demands.size
  require are_enough(checks, periods, demands, window) and window.covers(moment)
  require is_short_at(
    network,
    supply.flow_at(periods, moment),
    demands,
    gave_way,
    count,
    at,
    moment,
  )
  claim any check in checks {
    is_short_at(network, check.supply, demands, gave_way, count, at, check.at)
  }

  moments = checks.map(check => check.at)
  check = checks[last_up_to(moments, moment)]
  prove supply.flow_at(periods, moment) == supply.flow_at(periods, check.at)
  prove every demand in demands {
    if demand.covers(moment) { demand.covers(check.at) }
  }

  gate = demands[at].opening.gate
  canal.shortage_remains(
    network,
    check.supply,
    gates_kept(network, demands, gave_way, count, moment).with_item_at(gate, true),
    gates_kept(network, demands, gave_way, count, check.at).with_item_at(gate, true),
    gate,
  )
}

// So the ledger's answer, which is only about its checks, is true of every moment.
proof fn checks_decide(
  book: Ledger,
  periods: [Period],
  demands: [Demand],
  gave_way: Set<Int>,
  count: Int,
  at: Int,
  window: Span,
) {
  require have_gates(book.network, demands)
    and 0 <= at < demands.size
    and has_kept(book, demands, gave_way, count)

  spec network = book.network
  spec opening = demands[at].opening
  claim if are_enough(book.checks, periods, demands, window) {
    is_ever_short(network, periods, demands, gave_way, count, at, window)
      == any check in book.checks {
        opening.span.covers(check.at)
          and ledger.is_short_with(network, book.given.all, opening.gate, check)
      }
  }

  if not are_enough(book.checks, periods, demands, window) { return }
  prove every moment: Moment {
    ledger.open_gates(network, book.given.all, moment)
      == gates_kept(network, demands, gave_way, count, moment)
  }

  prove every moment: Moment {
    if window.covers(moment)
        and is_short_at(
          network,
          supply.flow_at(periods, moment),
          demands,
          gave_way,
          count,
          at,
          moment,
        ) {
      any check in book.checks {
        is_short_at(network, check.supply, demands, gave_way, count, at, check.at)
      }
    }
  } by {
    shortage_shows_at_a_check(
      network, periods, demands, gave_way, count, at, window, book.checks, moment,
    )
  }
}

proof fn later_ones_dont_matter(
  network: Canal,
  periods: [Period],
  demands: [Demand],
  one: Set<Int>,
  other: Set<Int>,
  count: Int,
  at: Int,
  window: Span,
) {
  require have_gates(network, demands) and 0 <= at < demands.size
  require every earlier in 0..count { one.has(earlier) == other.has(earlier) }
  claim is_ever_short(network, periods, demands, one, count, at, window)
    == is_ever_short(network, periods, demands, other, count, at, window)
}

// A demand that's kept feeds no stretch that's short, so it changes no such stretch's flow.
proof fn keeping_shorts_no_stretch(
  network: Canal,
  periods: [Period],
  demands: [Demand],
  gave_way: Set<Int>,
  count: Int,
  window: Span,
  moment: Moment,
  stretch: Int,
) {
  require have_gates(network, demands) and 0 <= count <= demands.size
  require are_decided(network, periods, demands, gave_way, demands.size, window)
  require window.covers(moment) and 0 <= stretch < network.stretches.size
  decreases count

  spec flow = supply.flow_at(periods, moment)
  spec minimum = network.stretches[stretch].minimum.units
  claim (network.flow(flow, gates_kept(network, demands, gave_way, count, moment), stretch)
      < minimum)
    == (network.flow(flow, gates_kept(network, demands, gave_way, 0, moment), stretch) < minimum)

  if count == 0 { return }
  last = count - 1
  keeping_shorts_no_stretch(network, periods, demands, gave_way, last, window, moment, stretch)
  (was, now) = (
    gates_kept(network, demands, gave_way, last, moment),
    gates_kept(network, demands, gave_way, count, moment),
  )
  if demands[last].stays or gave_way.has(last) or not demands[last].covers(moment) {
    prove now == was
    return
  }

  gate = demands[last].opening.gate
  prove now == was.with_item_at(gate, true)
  canal.worst_case_leaves_least(network, flow, now, flow, was, stretch)
  if not network.feeds(network.gates[gate].stretch, stretch) {
    canal.gate_only_affects_downstream(network, flow, was, now, gate, stretch)
  }
}

proof fn left_short_as_at_first(
  network: Canal,
  periods: [Period],
  demands: [Demand],
  gave_way: Set<Int>,
  count: Int,
  at: Int,
  window: Span,
  moment: Moment,
) {
  require have_gates(network, demands) and 0 <= count <= demands.size and 0 <= at < demands.size
  require are_decided(network, periods, demands, gave_way, demands.size, window)
    and window.covers(moment)
  require demands[at].stays or (at < count and not gave_way.has(at))

  spec flow = supply.flow_at(periods, moment)
  spec gate = demands[at].opening.gate
  claim is_short_at(network, flow, demands, gave_way, count, at, moment)
    == (demands[at].covers(moment)
      and network.is_short_below(flow, gates_kept(network, demands, gave_way, 0, moment), gate))

  if not demands[at].covers(moment) { return }
  (first, kept) = (
    gates_kept(network, demands, gave_way, 0, moment),
    gates_kept(network, demands, gave_way, count, moment),
  )
  prove kept.with_item_at(gate, true) == kept
  prove every stretch in 0..network.stretches.size {
    (network.flow(flow, kept, stretch) < network.stretches[stretch].minimum.units)
      == (network.flow(flow, first, stretch) < network.stretches[stretch].minimum.units)
  } by {
    keeping_shorts_no_stretch(network, periods, demands, gave_way, count, window, moment, stretch)
  }
}

// Later demands change nothing for one that stays or has been kept.
proof fn only_stayers_are_short(
  network: Canal,
  periods: [Period],
  demands: [Demand],
  gave_way: Set<Int>,
  at: Int,
  window: Span,
) {
  require have_gates(network, demands) and 0 <= at < demands.size
  require are_decided(network, periods, demands, gave_way, demands.size, window)
  claim gave_way.has(at)
    or is_ever_short(network, periods, demands, gave_way, demands.size, at, window)
      == (demands[at].stays and is_ever_short(network, periods, demands, Set(), 0, at, window))

  if gave_way.has(at) { return }
  count = if demands[at].stays { 0 } else { at }
  prove every moment: Moment {
    if window.covers(moment) {
      is_short_at(
        network,
        supply.flow_at(periods, moment),
        demands,
        gave_way,
        demands.size,
        at,
        moment,
      )
        == is_short_at(
          network,
          supply.flow_at(periods, moment),
          demands,
          gave_way,
          count,
          at,
          moment,
        )
    }
  } by {
    left_short_as_at_first(network, periods, demands, gave_way, demands.size, at, window, moment)
    if not demands[at].stays {
      left_short_as_at_first(network, periods, demands, gave_way, at + 1, at, window, moment)
      gate = demands[at].opening.gate
      prove gates_kept(network, demands, gave_way, at + 1, moment).with_item_at(gate, true)
        == gates_kept(network, demands, gave_way, at, moment).with_item_at(gate, true)
    }
  }

  later_ones_dont_matter(network, periods, demands, gave_way, Set(), 0, at, window)
}
