// Finds the turns that were shorted by a gate that was open outside its own turn.
import ./canal { Canal }
import ./schedule { Opening, Schedule }
import ./span { Span }

// Whether an overrun keeps a turn from its water at this moment: it holds that turn's gate, or it
// draws at or above the turn's stretch while that can't feed its gates and keep its minimum. The
// turn's own gate counts as open, so a farmer who was kept waiting is shorted too.
pub spec fn shorts(
  plan: Schedule,
  network: Canal,
  overrun: Opening,
  due: Opening,
  moment: Moment,
) -> Bool {
  require overrun.gate < network.gates.size and due.gate < network.gates.size

  stretch = network.gates[due.gate].stretch
  is_open = plan.open_gates(network, moment).with_item_at(due.gate, true)
  flow = network.flow(plan.supply_at(moment), is_open, stretch)
  overrun.span.covers(moment)
    and due.span.covers(moment)
    and (overrun.gate == due.gate
      or (network.feeds(network.gates[overrun.gate].stretch, stretch)
        and flow < network.stretches[stretch].minimum.units))
}

// For each of the turns that are due, the first moment at which the overrun shorts it.
pub fn first_shorted(
  plan: Schedule,
  network: Canal,
  overrun: Opening,
  dues: [Opening],
) -> List<Moment?> {
  require overrun.gate < network.gates.size and dues.all(due => due.gate < network.gates.size)
  claim result.size == dues.size
  claim every i in 0..dues.size {
    if result[i] is some(first) { shorts(plan, network, overrun, dues[i], first) }
  }

  claim every i in 0..dues.size {
    every moment: Moment {
      if shorts(plan, network, overrun, dues[i], moment) {
        result[i] is some(first) and first <= moment
      }
    }
  }

  is_downstream = network.downstream_of(network.gates[overrun.gate].stretch)
  var firsts: List<Moment?> = List.filled(dues.size, none), at = overrun.span.from
  while at < overrun.span.until {
    invariant overrun.span.from <= at and firsts.size == dues.size
    invariant every i in 0..dues.size {
      is_first_before(plan, network, overrun, dues[i], at, firsts[i])
    }

    (supply, is_open) = (plan.supply_at(at), plan.gates_at(network, at))
    flows = network.flows(supply, is_open)
    steady = Span { from: at, until: plan.next_change(at, overrun.span.until) }
    prove every moment: Moment {
      if steady.covers(moment) {
        plan.supply_at(moment) == supply and plan.open_gates(network, moment) == is_open
      }
    }

    for done, due in dues {
      if firsts[done] is not none or not due.span.overlaps(steady) { continue }
      stretch = network.gates[due.gate].stretch
      flow = network.flow_if_open(proof_only(supply), is_open, flows, due.gate)
      is_short = is_downstream[stretch] and flow < network.stretches[stretch].minimum.units
      if is_short or due.gate == overrun.gate { firsts[done] = max(due.span.from, at) }
    }

    at = steady.until
  }

  firsts
}

// Whether `found` is the first moment before `limit` at which the overrun shorts the turn.
spec fn is_first_before(
  plan: Schedule,
  network: Canal,
  overrun: Opening,
  due: Opening,
  limit: Moment,
  found: Moment?,
) -> Bool {
  require overrun.gate < network.gates.size and due.gate < network.gates.size

  (if found is some(first) { first < limit and shorts(plan, network, overrun, due, first) })
    and every moment: Moment {
      if moment < limit and shorts(plan, network, overrun, due, moment) {
        found is some(first) and first <= moment
      }
    }
}
