// What's proved of rationing's list of demands is true of the stored turns that it came from.
part of giving_way

spec fn is_demand_of(state: State, id: Text, demand: Demand, now: Moment) -> Bool {
  state.turns.row(id) is some(held)
    and state.canal().is_gate(held.account.gate, demand.opening.gate)
    and demand.stays == (not held.is_waiting(now))
    and every moment: Moment { demand.covers(moment) == held.is_due(moment) }
}

spec fn are_demands(
  state: State,
  ids: [Text],
  demands: [Demand],
  window: Span,
  now: Moment,
) -> Bool {
  ids.size == demands.size
    and rationing.have_gates(state.canal(), demands)
    and (every at in 0..ids.size { is_demand_of(state, ids[at], demands[at], now) })
    and (every j in 0..ids.size {
      every i in 0..j { ids[i] < ids[j] }
    })
    and every id: Text {
      every moment: Moment {
        if state.turns.row(id) is some(held) and window.covers(moment) and held.is_due(moment) {
          ids.has(id)
        }
      }
    }
}

proof fn reason_is_stored(
  state: State,
  ids: [Text],
  demands: [Demand],
  periods: [Period],
  window: Span,
  now: Moment,
  at: Int,
) {
  require are_demands(state, ids, demands, window, now) and 0 <= at < ids.size
  require every moment: Moment {
    if window.covers(moment) { supply.flow_at(periods, moment) == state.supply.at(moment) }
  }

  require rationing.had_to_give_way(state.canal(), periods, demands, at, window)
  claim had_to_give_way(state, ids[at], window, now)

  prove every moment: Moment {
    if window.covers(moment) {
      rationing.gates_up_to(state.canal(), demands, at, moment)
        == gates_up_to(state, ids[at], moment, now)
    }
  } by {
    same_gates_up_to(state, ids, demands, window, now, at, moment)
  }
}

proof fn same_gates_up_to(
  state: State,
  ids: [Text],
  demands: [Demand],
  window: Span,
  now: Moment,
  at: Int,
  moment: Moment,
) {
  require are_demands(state, ids, demands, window, now)
    and 0 <= at < ids.size
    and window.covers(moment)
  claim rationing.gates_up_to(state.canal(), demands, at, moment)
    == gates_up_to(state, ids[at], moment, now)

  prove every other in 0..ids.size { (other <= at) == (ids[other] <= ids[at]) }

  (listed, stored) = (
    rationing.gates_up_to(state.canal(), demands, at, moment),
    gates_up_to(state, ids[at], moment, now),
  )

  prove every gate in 0..listed.size {
    if stored[gate] { listed[gate] }
  }
}

proof fn stored_turns_fit(
  before: State,
  after: State,
  ids: [Text],
  demands: [Demand],
  outcome: Outcome,
  gave_way: [Text],
  window: Span,
  now: Moment,
  id: Text,
  moment: Moment,
) {
  require are_demands(before, ids, demands, window, now) and window.covers(moment) and now <= moment
  require only_withdrew(before, after, gave_way, now)
  require every at in 0..ids.size { gave_way.has(ids[at]) == outcome.gave_way.has(at) }
  require identical(after.canal(), before.canal())
  require outcome.fits(after.canal(), after.supply.at(moment), demands, moment)
  claim if after.turns.row(id) is some(held) and after.lacks_water(held, moment) {
    any at in 0..ids.size {
      outcome.must_close.has(at)
        and ids[at] == id
        and not held.is_waiting(now)
        and before.turns.row(id) == held
    }
  }

  prove every other: Text {
    if after.turns.row(other) is some(held) and held.is_due(moment) {
      not gave_way.has(other) and before.turns.row(other) == held and ids.has(other)
    }
  }

  (listed, stored) = (
    rationing.gates_left(after.canal(), demands, outcome.gave_way, moment),
    after.due_gates(moment),
  )
  prove every gate in 0..listed.size {
    if listed[gate] { stored[gate] }
  }

  prove every gate in 0..listed.size {
    if stored[gate] { listed[gate] }
  }
}

proof fn shortage_is_stored(state: State, plan: Schedule, gate: Int, span: Span, now: Moment) {
  require state.agrees_with(plan, :reserved, span, now) and 0 <= gate < state.canal().gates.size

  spec network = state.canal()
  claim plan.is_ever_short_below(network, network.gates[gate].stretch, span) == any moment: Moment {
    span.covers(moment)
      and network.is_short_below(
        state.supply.at(moment),
        state.open_gates(:reserved, moment, now),
        gate,
      )
  }
}
