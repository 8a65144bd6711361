// Finds the stored turns that needed water at some times, and when their gates were starved.
import ./canal { Canal, GatePositions }
import ./flags { Need }
import ./schedule { Opening }
import ./span { Span, any_covers }
import ./state { State }
import ./turn { Turn }
import ./turns

// Whether a gate is starved, going by all of the stored turns and supply.
spec fn is_starved(state: State, gate: Int, moment: Moment, now: Moment) -> Bool {
  require 0 <= gate < state.canal().gates.size

  network = state.canal()
  stretch = network.gates[gate].stretch
  is_open = state.open_gates(:drawn, moment, now).with_item_at(gate, true)
  network.flow(state.supply.at(moment), is_open, stretch) < network.stretches[stretch].minimum.units
}

spec fn is_true_need(state: State, need: Need, now: Moment) -> Bool {
  state.turns.row(need.turn) is some(held)
    and state.canal().is_gate(held.account.gate, need.gate)
    and every moment: Moment {
      (if need.due.covers(moment) { held.is_due(moment) })
        and if state.is_valid() {
          any_covers(need.starved, moment)
            == (need.due.covers(moment) and is_starved(state, need.gate, moment, now))
        }
    }
}

// Whether each of these needs is true, and they leave out no turn that's due at any of the `times`.
spec fn are_needs(state: State, needs: [Need], times: [Span], now: Moment) -> Bool {
  (every need in needs { is_true_need(state, need, now) }) and every id: Text {
    every moment: Moment {
      if any_covers(times, moment) and state.turns.row(id) is some(held) and held.is_due(moment) {
        any need in needs { need.turn == id and need.due.covers(moment) }
      }
    }
  }
}

fn needs_in_piece(
  state: State,
  network: Canal,
  positions: GatePositions,
  piece: Span,
  now: Moment,
) -> List<Need> {
  proved require identical(network, state.canal()) and positions.are_for(network)
  claim are_needs(state, result, [piece], now)

  found = turns.during(state.turns, piece, now)
  plan = state.schedule_of(found, positions, :drawn, piece, now)
  ids = found.keys()
  dues = dues_of(ids, found, proof_only(network), positions)
  starved = flags.starved_times(plan, network, dues, piece)
  List.filled_by(ids.size, at => Need {
    turn: ids[at],
    gate: dues[at].gate,
    due: dues[at].span.intersection(piece),
    starved: starved[at],
  })
}

fn dues_of(
  ids: [Text],
  found: Map<Text, Turn>,
  network: ProofOnly<Canal>,
  positions: GatePositions,
) -> List<Opening> {
  proved require positions.are_for(network)
  claim result.size == ids.size
  claim every at in 0..ids.size {
    found.get(ids[at]) is some(held)
      and network.is_gate(held.account.gate, result[at].gate)
      and result[at].span == held.due()
  }

  ids.map(id => Opening { gate: positions.of(found[id].account.gate), span: found[id].due() })
}

pub fn needs_during(
  state: State,
  network: Canal,
  positions: GatePositions,
  times: [Span],
  now: Moment,
) -> List<Need> {
  proved require identical(network, state.canal()) and positions.are_for(network)
  claim are_needs(state, result, times, now)

  // The work grows with the square of the turns in a piece, and a gate may be forgotten for weeks.
  pieces = span.union(times).flat_map(joined => joined.pieces(12h))
  var needs = List<Need>()
  for done, piece in pieces {
    invariant are_needs(state, needs, pieces[..done], now)

    needs.append(needs_in_piece(state, network, positions, piece, now))
  }

  needs
}
