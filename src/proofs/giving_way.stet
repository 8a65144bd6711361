// What's proved of rationing's list of demands is true of the stored turns that it came from.
part of giving_way

spec fn is_demand_of(state: State, id: Text, demand: Demand, now: Moment) -> Bool {
  state.turns.row(id) is some(held)
    and state.canal().is_gate(held.account.gate, demand.opening.gate)
    and demand.stays == (not held.is_waiting(now))
    and every moment: Moment { demand.covers(moment) == held.is_due(moment) }
}

spec fn are_demands(
  state: State,
  ids: [Text],
  demands: [Demand],
  window: Span,
  now: Moment,
) -> Bool {
  ids.size == demands.size
    and rationing.have_gates(state.canal(), demands)
    and (every at in 0..ids.size { is_demand_of(state, ids[at], demands[at], now) })
    and (every j in 0..ids.size {
      every i in 0..j { ids[i] < ids[j] }
    })
    and every id: Text {
      every moment: Moment {
        if state.turns.row(id) is some(held) and window.covers(moment) and held.is_due(moment) {
          ids.has(id)
        }
      }
    }
}

// Whether just the demands at the positions in `gave_way` were withdrawn.
spec fn follows(
  before: State,
  after: State,
  ids: [Text],
  demands: [Demand],
  gave_way: Set<Int>,
  window: Span,
  now: Moment,
) -> Bool {
  are_demands(before, ids, demands, window, now)
    and now <= window.from
    and identical(after.canal(), before.canal())
    and (every id: Text { ids.has(id) or after.turns.row(id) == before.turns.row(id) })
    and every at, id in ids {
      before.turns.row(id) is some(held)
        and if gave_way.has(at) {
          held.is_waiting(now)
            and after.turns.row(id)
              == Turn { ..held, withdrawal: Withdrawal { at: now, reason: :gave_way } }
        } else {
          after.turns.row(id) == held
        }
    }
}

// Whether these are the right answers for one turn.
spec fn is_settled(
  before: State,
  after: State,
  id: Text,
  gave_way: Bool,
  is_short: Bool,
  window: Span,
  now: Moment,
) -> Bool {
  is_short == is_left_short(after, id, window)
    and if before.turns.row(id) is some(held) and held.is_waiting(now) {
      gave_way == had_to_give_way(after, id, window, now)
    }
}

proof fn same_gates(
  before: State,
  after: State,
  ids: [Text],
  demands: [Demand],
  gave_way: Set<Int>,
  window: Span,
  now: Moment,
  at: Int,
  moment: Moment,
) {
  require follows(before, after, ids, demands, gave_way, window, now)
  require 0 <= at < ids.size and window.covers(moment)

  spec ahead = rationing.gates_kept(after.canal(), demands, gave_way, at, moment)
  spec left = rationing.gates_kept(after.canal(), demands, gave_way, demands.size, moment)
  claim ahead == after.gates_ahead_of(ids[at], moment, now) and left == after.due_gates(moment)

  prove every other in 0..ids.size { (other < at) == (ids[other] < ids[at]) }
  prove every id: Text {
    if after.turns.row(id) is some(held) and held.is_due(moment) {
      any other in 0..ids.size {
        ids[other] == id and not gave_way.has(other) and before.turns.row(id) == held
      }
    }
  }

  prove every other, demand in demands {
    if demand.covers(moment) and not gave_way.has(other) {
      after.turns.row(ids[other]) is some(held)
        and held.is_due(moment)
        and after.canal().is_gate(held.account.gate, demand.opening.gate)
        and demand.stays == not held.is_waiting(now)
    }
  }

  (stored_ahead, due) = (after.gates_ahead_of(ids[at], moment, now), after.due_gates(moment))

  prove every gate in 0..ahead.size {
    if stored_ahead[gate] { ahead[gate] }
  }

  prove every gate in 0..left.size {
    if due[gate] { left[gate] }
  }
}

proof fn same_shortages(
  before: State,
  after: State,
  ids: [Text],
  demands: [Demand],
  gave_way: Set<Int>,
  window: Span,
  now: Moment,
  at: Int,
  moment: Moment,
) {
  require follows(before, after, ids, demands, gave_way, window, now)
  require 0 <= at < ids.size and window.covers(moment)

  spec network = after.canal()
  spec flow = after.supply.at(moment)
  claim demands[at].stays
    or after.is_one_too_many(ids[at], moment, now)
      == rationing.is_short_at(network, flow, demands, gave_way, at, at, moment)
  claim after.turns.row(ids[at]) is some(held)
    and after.lacks_water(held, moment)
      == (not gave_way.has(at)
        and rationing.is_short_at(network, flow, demands, gave_way, demands.size, at, moment))

  same_gates(before, after, ids, demands, gave_way, window, now, at, moment)
}

proof fn demand_is_settled(
  before: State,
  after: State,
  ids: [Text],
  demands: [Demand],
  periods: [Period],
  outcome: Outcome,
  window: Span,
  now: Moment,
  at: Int,
) {
  require follows(before, after, ids, demands, outcome.gave_way, window, now) and 0 <= at < ids.size
  require every moment: Moment {
    if window.covers(moment) { supply.flow_at(periods, moment) == after.supply.at(moment) }
  }

  spec network = before.canal()
  spec gave_way = outcome.gave_way

  require rationing.are_decided(network, periods, demands, gave_way, demands.size, window)
  require outcome.must_close.has(at)
    == (not gave_way.has(at)
      and rationing.is_ever_short(network, periods, demands, gave_way, demands.size, at, window))

  claim is_settled(
    before,
    after,
    ids[at],
    gave_way.has(at),
    outcome.must_close.has(at),
    window,
    now,
  )

  held = after.turns.row(ids[at]) else return
  prove every moment: Moment {
    if window.covers(moment) {
      flow = supply.flow_at(periods, moment)
      (demands[at].stays
          or after.is_one_too_many(ids[at], moment, now)
            == rationing.is_short_at(network, flow, demands, gave_way, at, at, moment))
        and after.lacks_water(held, moment)
          == (not gave_way.has(at)
            and rationing.is_short_at(network, flow, demands, gave_way, demands.size, at, moment))
    }
  } by {
    same_shortages(before, after, ids, demands, gave_way, window, now, at, moment)
  }
}

// A turn that isn't among the demands isn't due during the window.
proof fn other_turn_is_settled(
  before: State,
  after: State,
  ids: [Text],
  demands: [Demand],
  gave_way: Set<Int>,
  window: Span,
  now: Moment,
  id: Text,
) {
  require follows(before, after, ids, demands, gave_way, window, now) and not ids.has(id)
  claim is_settled(before, after, id, false, false, window, now)
}

proof fn shortage_is_stored(state: State, plan: Schedule, gate: Int, span: Span, now: Moment) {
  require state.agrees_with(plan, :reserved, span, now) and 0 <= gate < state.canal().gates.size

  spec network = state.canal()
  claim plan.is_ever_short_below(network, network.gates[gate].stretch, span) == any moment: Moment {
    span.covers(moment)
      and network.is_short_below(
        state.supply.at(moment),
        state.open_gates(:reserved, moment, now),
        gate,
      )
  }
}
