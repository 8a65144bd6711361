// Finds the turns that were shorted by a gate that was open outside its own turn. Hundreds of gates
// may overrun at one handover, so the flows are worked out once, and each overrun is judged by
// that.
import ./canal { Canal }
import ./schedule { Opening, Schedule }
import ./span { Span, any_covers }

// Whether a gate's stretch can't feed the open gates and keep its minimum. The gate itself counts
// as open, so a farmer who was kept waiting is shorted too.
pub spec fn is_starved(plan: Schedule, network: Canal, gate: Int, moment: Moment) -> Bool {
  require 0 <= gate < network.gates.size

  stretch = network.gates[gate].stretch
  is_open = plan.open_gates(network, moment).with_item_at(gate, true)
  network.flow(plan.supply_at(moment), is_open, stretch) < network.stretches[stretch].minimum.units
}

// For each of the turns that are due, the times during `window` at which its gate is starved.
pub fn starved_times(
  plan: Schedule,
  network: Canal,
  dues: [Opening],
  window: Span,
) -> List<List<Span>> {
  require dues.all(due => due.gate < network.gates.size)
  claim result.size == dues.size
  claim every i in 0..dues.size { are_starved_times(plan, network, dues[i], window, result[i]) }

  var starved = List.filled(dues.size, List<Span>()), at = window.from
  while at < window.until {
    invariant window.from <= at and starved.size == dues.size
    invariant at == window.from or at <= window.until
    invariant every i in 0..dues.size {
      are_starved_times(plan, network, dues[i], Span { from: window.from, until: at }, starved[i])
    }

    (supply, is_open) = (plan.supply_at(at), plan.gates_at(network, at))
    flows = network.flows(supply, is_open)
    steady = Span { from: at, until: plan.next_change(at, window.until) }
    prove every moment: Moment {
      if steady.covers(moment) {
        plan.supply_at(moment) == supply and plan.open_gates(network, moment) == is_open
      }
    }

    for done, due in dues {
      invariant starved.size == dues.size
      invariant every i in 0..dues.size {
        until = if i < done { steady.until } else { at }
        are_starved_times(plan, network, dues[i], Span { from: window.from, until }, starved[i])
      }

      if not due.span.overlaps(steady) { continue }
      flow = network.flow_if_open(proof_only(supply), is_open, flows, due.gate)
      if flow < network.stretches[network.gates[due.gate].stretch].minimum.units {
        span.add(edit starved[done], due.span.intersection(steady))
      }
    }

    at = steady.until
  }

  starved
}

pub spec fn are_starved_times(
  plan: Schedule,
  network: Canal,
  due: Opening,
  window: Span,
  times: [Span],
) -> Bool {
  require due.gate < network.gates.size

  every moment: Moment {
    any_covers(times, moment)
      == (window.covers(moment)
        and due.span.covers(moment)
        and is_starved(plan, network, due.gate, moment))
  }
}

// Some of the time that a turn was due, and the parts of that in which its gate was starved.
pub data Need { turn: Text, gate: Size, due: Span, starved: List<Span> }

// Whether a gate that overruns at this moment keeps a turn from its water: it's that turn's gate,
// or it draws at or above the turn's stretch while the turn is starved.
pub spec fn shorts(network: Canal, gate: Int, need: Need, moment: Moment) -> Bool {
  require 0 <= gate < network.gates.size and need.gate < network.gates.size

  if gate == need.gate { return need.due.covers(moment) }
  network.feeds(network.gates[gate].stretch, network.gates[need.gate].stretch)
    and any_covers(need.starved, moment)
}

// By turn, the first moment at which this gate's overruns short it.
pub fn first_shorted(
  network: Canal,
  gate: Size,
  overruns: [Span],
  needs: [Need],
) -> Map<Text, Moment> {
  proved require gate < network.gates.size
    and every need in needs { need.gate < network.gates.size }
  claim every turn, first in result {
    any_covers(overruns, first)
      and any need in needs { need.turn == turn and shorts(network, gate, need, first) }
  }

  claim every need in needs {
    every moment: Moment {
      if any_covers(overruns, moment) and shorts(network, gate, need, moment) {
        result.get(need.turn) is some(first) and first <= moment
      }
    }
  }

  is_downstream = network.downstream_of(network.gates[gate].stretch)
  var firsts = Map<Text, Moment>()
  for done, need in needs {
    // Each moment found so far is true, and no need that's done was shorted any earlier.
    invariant every turn, first in firsts {
      any_covers(overruns, first) and any earlier in needs {
        earlier.turn == turn and shorts(network, gate, earlier, first)
      }
    }

    invariant every i in 0..done {
      every moment: Moment {
        if any_covers(overruns, moment) and shorts(network, gate, needs[i], moment) {
          firsts.get(needs[i].turn) is some(first) and first <= moment
        }
      }
    }

    found = if need.gate == gate {
      span.first_shared(overruns, [need.due])
    } else if is_downstream[network.gates[need.gate].stretch] {
      span.first_shared(overruns, need.starved)
    } else {
      none
    }

    if found is some(first) {
      firsts[need.turn] = min(firsts.get(need.turn) else first, first)
    }
  }

  firsts
}
