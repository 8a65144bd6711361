// Who gives way when there's less water than the turns were booked for. At each moment that a flow
// would be short, the turns that draw from it give way, the last booked first, until it isn't.
part proofs/rationing

import ./canal { Canal }
import ./schedule { Opening, Schedule }
import ./span { Span }
import ./supply { Period }
import ./units { Flow }

// A demand `stays` if its turn can't be taken back, as when it has started or opened.
pub data Demand { opening: Opening, stays: Bool }

// Positions among the demands. Those that `must_close` stay, and still leave a flow short.
pub data Outcome { gave_way: Set<Int> = Set(), must_close: Set<Int> = Set() }

pub spec fn Demand.covers(self, moment: Moment) -> Bool {
  @opening.span.from <= moment < @opening.span.until
}

pub spec fn have_gates(network: Canal, demands: [Demand]) -> Bool {
  every demand in demands { demand.opening.gate < network.gates.size }
}

// The gates that are open at this moment, once some of the demands have given way.
pub spec fn gates_left(
  network: Canal,
  demands: [Demand],
  gave_way: Set<Int>,
  moment: Moment,
) -> [Bool] {
  claim result.size == network.gates.size

  range_list(0, network.gates.size).map(gate => any at in 0..demands.size {
    demands[at].opening.gate == gate and demands[at].covers(moment) and not gave_way.has(at)
  })
}

// The gates that would be open if the only demands were `last`, those that were booked before it,
// and those that stay.
pub spec fn gates_up_to(network: Canal, demands: [Demand], last: Int, moment: Moment) -> [Bool] {
  claim result.size == network.gates.size

  range_list(0, network.gates.size).map(gate => any at in 0..demands.size {
    demands[at].opening.gate == gate
      and demands[at].covers(moment)
      and (at <= last or demands[at].stays)
  })
}

// No flow is short below a demand that's left, unless that stays and is told to close.
pub spec fn Outcome.fits(
  self,
  network: Canal,
  flow: Flow,
  demands: [Demand],
  moment: Moment,
) -> Bool {
  require have_gates(network, demands)

  is_open = gates_left(network, demands, @gave_way, moment)
  every at, demand in demands {
    if demand.covers(moment)
        and not @gave_way.has(at)
        and network.is_short_below(flow, is_open, demand.opening.gate) {
      demand.stays and @must_close.has(at)
    }
  }
}

// Whether a demand would leave a flow short even with none of those that were booked after it.
pub spec fn is_one_too_many(
  network: Canal,
  flow: Flow,
  demands: [Demand],
  at: Int,
  moment: Moment,
) -> Bool {
  require have_gates(network, demands) and 0 <= at < demands.size

  demands[at].covers(moment)
    and network.is_short_below(
      flow,
      gates_up_to(network, demands, at, moment),
      demands[at].opening.gate,
    )
}

pub spec fn had_to_give_way(
  network: Canal,
  periods: [Period],
  demands: [Demand],
  at: Int,
  window: Span,
) -> Bool {
  require have_gates(network, demands) and 0 <= at < demands.size

  any moment: Moment {
    window.covers(moment)
      and is_one_too_many(network, supply.flow_at(periods, moment), demands, at, moment)
  }
}

// A flow can only fall when a gate opens or the supply changes.
fn moments_to_check(periods: [Period], demands: [Demand], window: Span) -> List<Moment> {
  claim result.is_sorted() and every moment in result { window.covers(moment) }
  claim has_every_fall(result, periods, demands, window)

  var moments = demands.map(demand => demand.opening.span.from)
    + periods.flat_map(period => [period.span.from, period.span.until])
  moments.push(window.from)
  moments.retain(moment => window.covers(moment))
  moments.sort()
  moments.dedup()
  moments
}

// The period that has this moment, if any does.
fn current_period(periods: [Period], moment: Moment) -> [Period] {
  claim if supply.are_in_order(periods) {
    supply.flow_at(result, moment) == supply.flow_at(periods, moment)
  }

  periods[periods.partition_point(period => period.span.until <= moment)..].first_items(1)
}

// Those of the active demands that draw at or above a stretch that's short.
fn overdrawing(
  network: Canal,
  periods: [Period],
  demands: [Demand],
  gave_way: ProofOnly<Set<Int>>,
  active: [Int],
  moment: Moment,
) -> List<Int> {
  proved require have_gates(network, demands) and are_active(active, demands, gave_way, moment)
  spec flow = supply.flow_at(periods, moment)
  spec is_open = gates_left(network, demands, gave_way, moment)
  claim every at: Int {
    result.has(at)
      == (active.has(at) and network.is_short_below(flow, is_open, demands[at].opening.gate))
  }

  plan = Schedule { supply: periods, openings: active.map(at => demands[at].opening) }
  prove plan.open_gates(network, moment) == is_open
  feeds_shortage = network.feeding_shortages(plan.flows_at(network, moment))

  active.filter(at => feeds_shortage[network.gates[demands[at].opening.gate].stretch])
}

// Has active demands give way until the rest fit at this moment.
fn Outcome.settle(
  edit self,
  network: Canal,
  periods: [Period],
  demands: [Demand],
  edit active: List<Int>,
  moment: Moment,
) {
  proved require have_gates(network, demands) and are_active(active, demands, @gave_way, moment)
  spec flow = supply.flow_at(periods, moment)
  claim are_active(active, demands, @gave_way, moment) and @fits(network, flow, demands, moment)
  claim @includes(old self)
  claim every at in @gave_way {
    (old @gave_way).has(at)
      or (0 <= at < demands.size
        and not demands[at].stays
        and is_one_too_many(network, flow, demands, at, moment))
  }

  claim every at in @must_close {
    (old @must_close).has(at) or (0 <= at < demands.size and demands[at].stays)
  }

  while not active.is_empty() {
    invariant are_active(active, demands, @gave_way, moment) and @includes(old self)
    invariant identical(@must_close, old @must_close)
    invariant every at in @gave_way {
      (old @gave_way).has(at)
        or (0 <= at < demands.size
          and not demands[at].stays
          and is_one_too_many(network, flow, demands, at, moment))
    }

    too_many = overdrawing(network, periods, demands, proof_only(@gave_way), active, moment)
    last_booked = too_many.filter(at => not demands[at].stays).max() else {
      @must_close.extend(too_many)
      return
    }

    prove too_many.has(last_booked)
    proof canal.shortage_remains(
      network,
      flow,
      gates_left(network, demands, @gave_way, moment),
      gates_up_to(network, demands, last_booked, moment),
      demands[last_booked].opening.gate,
    )
    @gave_way.add(last_booked)
    active.retain(at => at != last_booked)
  }
}

// The demands' positions, with the one that starts first at the end.
fn latest_first(demands: [Demand]) -> List<Int> {
  claim every at: Int { result.has(at) == (0 <= at < demands.size) }
  claim are_latest_first(result, demands)

  var order = List.filled_by(demands.size, at => Int(at))
  order.sort_by(at => demands[at].opening.span.from)
  order.reverse()
  order
}

// Makes the demands active that have started by this moment.
fn activate(edit waiting: List<Int>, edit active: List<Int>, demands: [Demand], moment: Moment) {
  proved require are_latest_first(waiting, demands)
  claim are_latest_first(waiting, demands)
  claim every at in waiting {
    (old waiting).has(at) and moment < demands[at].opening.span.from
  }

  claim every at in active {
    (old active).has(at) or ((old waiting).has(at) and demands[at].opening.span.from <= moment)
  }

  claim every at in old active { active.has(at) }
  claim every at in old waiting { waiting.has(at) or active.has(at) }

  while waiting.last() is some(next) and demands[next].opening.span.from <= moment {
    active.push(next)
    _ = waiting.pop()
  }
}

// `periods` are in order of time, and `demands` in the order that they were booked.
pub fn ration(network: Canal, periods: [Period], demands: [Demand], window: Span) -> Outcome {
  proved require have_gates(network, demands)

  // A demand that stays never gives way, and no other is told to close.
  claim every at in result.gave_way { 0 <= at < demands.size and not demands[at].stays }
  claim every at in result.must_close { 0 <= at < demands.size and demands[at].stays }

  // What's left fits, at every moment.
  claim if supply.are_in_order(periods) {
    every moment: Moment {
      if window.covers(moment) {
        result.fits(network, supply.flow_at(periods, moment), demands, moment)
      }
    }
  }

  // The harm: nobody loses a turn to a later booking that hasn't opened.
  claim if supply.are_in_order(periods) {
    every at in result.gave_way { had_to_give_way(network, periods, demands, at, window) }
  }

  moments = moments_to_check(periods, demands, window)
  var outcome = Outcome {}, waiting = latest_first(demands), active = List<Int>()
  for done, moment in moments {
    invariant every at in active { 0 <= at < demands.size and not outcome.gave_way.has(at) }
    invariant every at in waiting { not outcome.gave_way.has(at) }
    invariant every at in active {
      done > 0 and demands[at].opening.span.from <= moments[done - 1]
    }

    invariant every at in 0..demands.size {
      waiting.has(at)
        or active.has(at)
        or outcome.gave_way.has(at)
        or (done > 0 and demands[at].opening.span.until <= moments[done - 1])
    }

    invariant every at in outcome.gave_way { 0 <= at < demands.size and not demands[at].stays }
    invariant if supply.are_in_order(periods) {
      every at in outcome.gave_way { had_to_give_way(network, periods, demands, at, window) }
    }

    // What's left fits at each moment that has been checked, even after more have given way.
    invariant if supply.are_in_order(periods) {
      every i in 0..done {
        outcome.fits(network, supply.flow_at(periods, moments[i]), demands, moments[i])
      }
    }

    prove done == 0 or moments[done - 1] <= moment
    activate(edit waiting, edit active, demands, moment)
    active.retain(at => demands[at].opening.span.covers(moment))
    prove every at in 0..demands.size {
      waiting.has(at)
        or active.has(at)
        or outcome.gave_way.has(at)
        or demands[at].opening.span.until <= moment
    }

    spec earlier = outcome
    outcome.settle(network, current_period(periods, moment), demands, edit active, moment)
    prove every i in 0..done {
      if earlier.fits(network, supply.flow_at(periods, moments[i]), demands, moments[i]) {
        outcome.fits(network, supply.flow_at(periods, moments[i]), demands, moments[i])
      }
    } by {
      still_fits(
        network,
        supply.flow_at(periods, moments[i]),
        demands,
        earlier,
        moments[i],
        outcome,
        moments[i],
      )
    }
  }

  prove if supply.are_in_order(periods) {
    every moment: Moment {
      if window.covers(moment) {
        outcome.fits(network, supply.flow_at(periods, moment), demands, moment)
      }
    }
  } by {
    prove every moment: Moment {
      if window.covers(moment) {
        outcome.fits(network, supply.flow_at(periods, moment), demands, moment)
      }
    } by {
      fits_between_checks(network, periods, demands, window, moments, outcome, moment)
    }
  }

  outcome
}
