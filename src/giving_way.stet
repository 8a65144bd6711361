// Withdraws the stored turns that rationing picks, once the supply or the canal has changed.
part proofs/giving_way

import json { Json }
import ./canal { Canal }
import ./rationing { Demand, Outcome }
import ./schedule { Opening, Schedule }
import ./span { Span }
import ./state { State }
import ./supply { Period }
import ./turn { Turn, Withdrawal }
import ./turns

// Ids of turns. Those that `must_close` have started or opened, and no longer have enough water.
pub data Rationed is Json { gave_way: List<Text>, must_close: List<Text> }

spec fn had_to_give_way(state: State, id: Text, window: Span, now: Moment) -> Bool {
  any moment: Moment {
    window.covers(moment) and state.is_one_too_many(id, moment, now)
  }
}

spec fn is_left_short(state: State, id: Text, window: Span) -> Bool {
  state.turns.row(id) is some(held)
    and any moment: Moment { window.covers(moment) and state.lacks_water(held, moment) }
}

// Whether a turn's gate is open outside its turn now, and the gates that a booking would count
// leave a flow at or below it short, during `window` and within the hour.
spec fn overdraws(state: State, id: Text, window: Span, now: Moment) -> Bool {
  held = state.turns.row(id) else return false
  gate = state.canal().position_of(held.account.gate) else return false
  held.status() is :open and not held.is_due(now) and any moment: Moment {
    window.covers(moment)
      and moment < now + 1h
      and state.canal()
        .is_short_below(state.supply.at(moment), state.open_gates(:reserved, moment, now), gate)
  }
}

// Whether these turns were waiting and have now given way, and no other has changed.
spec fn only_withdrew(before: State, after: State, ids: [Text], now: Moment) -> Bool {
  every id: Text {
    if ids.has(id) {
      before.turns.row(id) is some(held)
        and held.is_waiting(now)
        and after.turns.row(id)
          == Turn { ..held, withdrawal: Withdrawal { at: now, reason: :gave_way } }
    } else {
      after.turns.row(id) == before.turns.row(id)
    }
  }
}

// The turns that are due during `window`, in the order that they were booked.
fn find_demands(
  state: State,
  network: Canal,
  window: Span,
  now: Moment,
) -> (List<Text>, List<Demand>) {
  proved require identical(network, state.canal())
  claim are_demands(state, result.0, result.1, window, now)

  positions = network.gate_positions()
  found = turns.during(state.turns, window, now)
  ids = found.keys().sorted()
  prove every id: Text { ids.has(id) == found.has(id) }
  prove every j in 0..ids.size {
    every i in 0..j { ids[i] < ids[j] }
  }

  var demands = List<Demand>()
  for done, id in ids {
    invariant demands.size == done
      and every at in 0..done { is_demand_of(state, ids[at], demands[at], now) }

    held = found[id]
    demands.push(Demand {
      opening: Opening { gate: positions.of(held.account.gate), span: held.due() },
      stays: not held.is_waiting(now),
    })
  }

  (ids, demands)
}

fn ids_at(ids: [Text], positions: Set<Int>) -> List<Text> {
  proved require every at in positions { 0 <= at < ids.size }
  claim every id in result {
    any at in positions { ids[at] == id }
  }

  claim every at in positions { result.has(ids[at]) }

  positions.keys().map(at => ids[at])
}

fn withdraw_all(edit state: State, ids: [Text], now: Moment) {
  proved require every id in ids { state.turns.row(id) is some(held) and held.is_waiting(now) }

  claim only_withdrew(old state, state, ids, now)

  for done, id in ids {
    invariant only_withdrew(old state, state, ids[..done], now)

    _ = state.withdraw_turn(id, Withdrawal { at: now, reason: :gave_way })
  }
}

// The turns whose gates are open outside their turns, and leave a flow short within the hour.
fn find_overdrawing(state: State, network: Canal, window: Span, now: Moment) -> List<Text> {
  proved require identical(network, state.canal())
  claim if state.is_valid() {
    every id: Text { result.has(id) == overdraws(state, id, window, now) }
  }

  outside = turns.open_outside_their_time(state.turns, now)
  if outside.is_empty() { return [] }

  positions = network.gate_positions()
  soon = Span { from: window.from, until: min(window.until, now + turn.overrun_allowance) }
  plan = state.schedule(positions, :reserved, soon, now)
  feeds_shortage = plan.feeding_shortages(network, soon)
  var ids = List<Text>()
  for id, held in outside {
    invariant if state.is_valid() {
      every other: Text {
        ids.has(other)
          == (outside.has(other) and not _rest.has(other) and overdraws(state, other, window, now))
      }
    }

    gate = positions.of(held.account.gate)
    is_short = feeds_shortage[network.gates[gate].stretch]
    prove if state.is_valid() { is_short == overdraws(state, id, window, now) } by {
      shortage_is_stored(state, plan, gate, soon, now)
    }

    if is_short { ids.push(id) }
  }

  ids
}

// Withdraws the turns that no longer fit, and returns those and the ones that stay and are short.
fn ration_turns(
  edit state: State,
  network: Canal,
  window: Span,
  now: Moment,
) -> (List<Text>, List<Text>) {
  proved require identical(network, state.canal()) and now <= window.from
  claim only_withdrew(old state, state, result.0, now)
  claim every id in result.1 {
    state.turns.row(id) is some(held) and not held.is_waiting(now)
  }

  claim if state.is_valid() {
    every id: Text {
      is_settled(old state, state, id, result.0.has(id), result.1.has(id), window, now)
    }
  }

  (ids, demands) = find_demands(state, network, window, now)
  periods = state.supply.during(window)
  outcome = rationing.ration(network, periods, demands, window)
  (gave_way, short) = (ids_at(ids, outcome.gave_way), ids_at(ids, outcome.must_close))
  prove every at in 0..ids.size { gave_way.has(ids[at]) == outcome.gave_way.has(at) }
  prove every at in 0..ids.size { short.has(ids[at]) == outcome.must_close.has(at) }
  prove every id: Text { ids.has(id) or not (gave_way.has(id) or short.has(id)) }

  withdraw_all(edit state, gave_way, now)
  prove follows(old state, state, ids, demands, outcome.gave_way, window, now)
  prove every id: Text {
    if state.is_valid() {
      is_settled(old state, state, id, gave_way.has(id), short.has(id), window, now)
    }
  } by {
    if ids.find(id) is some(at) {
      demand_is_settled(old state, state, ids, demands, periods, outcome, window, now, at)
    } else {
      other_turn_is_settled(old state, state, ids, demands, outcome.gave_way, window, now, id)
    }
  }

  (gave_way, short)
}

// Withdraws the turns that no longer fit during `window`, and gives back their minutes. For that it
// counts only the time that turns are due, so nobody loses a turn to a gate that's overdue.
pub fn make_way(edit state: State, window: Span, now: Moment) -> Rationed {
  proved require now <= window.from
  claim only_withdrew(old state, state, result.gave_way, now)

  // A waiting turn gives way just if it doesn't fit beside those that stay and the earlier ones
  // kept.
  claim if state.is_valid() {
    every id: Text {
      if (old state).turns.row(id) is some(held) and held.is_waiting(now) {
        result.gave_way.has(id) == had_to_give_way(state, id, window, now)
      }
    }
  }

  // No turn is left waiting for water that won't come.
  claim if state.is_valid() {
    every id: Text {
      if state.turns.row(id) is some(held) and held.is_waiting(now) {
        not is_left_short(state, id, window)
      }
    }
  }

  claim if state.is_valid() {
    every id: Text {
      result.must_close.has(id)
        == (overdraws(state, id, window, now)
          or (is_left_short(state, id, window)
            and state.turns.row(id)?.status() is some(:booked | :open)))
    }
  }

  network = state.canal()
  (gave_way, short) = ration_turns(edit state, network, window, now)

  // If the clock has been set back, a turn that's over may still be due.
  under_way = short.filter(id => state.turns.get(id)?.status() is some(:booked | :open))
  overdrawing = find_overdrawing(state, network, window, now)
  Rationed { gave_way, must_close: Set.of(under_way + overdrawing).keys() }
}
