// Whether a turn fits: its farmer has the minutes, its gate is free, and it leaves no flow short.
// Bookings, orders and records that are taken back all go by these checks.
import error
import ./account { AccountId }
import ./canal { Canal, GatePositions }
import ./schedule { Opening, Shortage }
import ./span { Span }
import ./state { State }
import ./turn { Turn }
import ./turns

// Fails unless the farmer has these minutes at the gate, in a season that holds all of `span`.
pub fn account_for(state: State, farmer: Str, gate: Str, span: Span, minutes: Int) -> AccountId {
  season = state.season_containing(span)
    else fail error.conflict("A turn must be inside one season.", code: "outside_season")
  id = AccountId { season, farmer, gate }
  held = state.accounts.get(id)
    else fail error.conflict("You have no allotment at that gate.", code: "no_allotment")
  if held.balance() < minutes {
    fail error.conflict("You don't have that many minutes.", code: "not_enough_minutes")
  }

  id
}

pub fn has_turns_left(state: State, id: AccountId) -> Bool {
  state.turns.count_by(it => it.account, id) < turns.max_per_account
}

pub type Clash = gate_taken | short(Shortage)

// A stretch's flow if this gate were open too, going by all of the stored turns and supply.
spec fn flow_with(state: State, gate: Int, stretch: Int, moment: Moment, now: Moment) -> Int {
  require 0 <= gate < state.canal().gates.size and 0 <= stretch < state.canal().stretches.size

  is_open = state.open_gates(:reserved, moment, now).with_item_at(gate, true)
  state.canal().flow(state.supply.at(moment), is_open, stretch)
}

spec fn would_short(state: State, gate: Int, stretch: Int, moment: Moment, now: Moment) -> Bool {
  require 0 <= gate < state.canal().gates.size and 0 <= stretch < state.canal().stretches.size

  network = state.canal()
  network.feeds(network.gates[gate].stretch, stretch)
    and flow_with(state, gate, stretch, moment, now) < network.stretches[stretch].minimum.units
}

// Why a gate can't be opened for this time, if it can't.
pub fn find_clash(
  state: State,
  network: Canal,
  positions: GatePositions,
  opening: Opening,
  now: Moment,
) -> Clash? {
  proved require identical(network, state.canal()) and positions.are_for(network)
  proved require opening.gate < network.gates.size
  spec gate = opening.gate
  spec stretches = network.stretches.size

  // A booking is only refused for a reason that's true.
  claim if state.is_valid() and result is some(:gate_taken) {
    any moment: Moment {
      opening.span.covers(moment) and state.open_gates(:reserved, moment, now)[gate]
    }
  }

  claim if state.is_valid() and result is some(:short(found)) {
    found.stretch < stretches
      and opening.span.covers(found.at)
      and would_short(state, gate, found.stretch, found.at, now)
      and found.flow == flow_with(state, gate, found.stretch, found.at, now)
  }

  // No reason is missed, and a shortage is the first.
  claim if state.is_valid() and result is not some(:gate_taken) {
    every moment: Moment {
      if opening.span.covers(moment) { not state.open_gates(:reserved, moment, now)[gate] }
    }
  }

  claim if state.is_valid() and result is not some(:gate_taken) {
    every moment: Moment {
      every stretch in 0..stretches {
        if opening.span.covers(moment) and would_short(state, gate, stretch, moment, now) {
          result is some(:short(found)) and found.at <= moment
        }
      }
    }
  }

  claim if state.is_valid() { (result is none) == state.can_open(gate, opening.span, now) }

  var plan = state.schedule(positions, :reserved, opening.span, now)
  prove if state.is_valid() {
    every moment: Moment {
      if opening.span.covers(moment) {
        state.open_gates(:reserved, moment, now)[gate]
          == schedule.has_open(plan.openings, gate, moment)
      }
    }
  }

  if plan.openings.first_where(
    other => other.gate == opening.gate and other.span.overlaps(opening.span)
  ) is some(other) {
    prove schedule.has_open(plan.openings, gate, max(other.span.from, opening.span.from))
    return :gate_taken
  }

  :short(try plan.admit(network, opening))
}

// Adds a new turn that has been found not to clash.
pub fn add_without_clash(
  edit state: State,
  id: Str,
  new: Turn,
  gate: ProofOnly<Size>,
  now: Moment,
) {
  proved require new.withdrawal is none
    and new.run is none
    and state.canal().is_gate(new.account.gate, gate)
  proved require if state.is_valid() { state.can_open(gate, new.booked(), now) }
  claim (old state).turns.row(id) is none and state.turns.row(id) == new
  claim state.turns.differs_only_at((old state).turns, id)
  claim if (old state).is_valid() {
    state.has_water_for(new, old state, now) and state.has_no_new_shortage(old state, now)
  }

  claim state.blocks_all_that(old state, now)

  spec network = state.canal()
  state.add_turn(id, new)
  prove every moment: Moment {
    state.open_gates(:reserved, moment, now)
      == if new.is_due(moment) {
        (old state).open_gates(:reserved, moment, now).with_item_at(gate, true)
      } else {
        (old state).open_gates(:reserved, moment, now)
      }
  } by {
    turns.new_turn_opens_its_gate(
      (old state).turns,
      state.turns,
      network,
      id,
      new,
      gate,
      moment,
      now,
    )
  }

  prove every moment: Moment {
    every stretch in 0..network.stretches.size {
      if not network.feeds(network.gates[gate].stretch, stretch) {
        state.is_short(stretch, moment, now) == (old state).is_short(stretch, moment, now)
      }
    }
  } by {
    canal.gate_only_affects_downstream(
      network,
      state.supply.at(moment),
      (old state).open_gates(:reserved, moment, now),
      state.open_gates(:reserved, moment, now),
      gate,
      stretch,
    )
  }

  prove every other in 0..network.gates.size {
    every moment: Moment {
      if (old state).is_blocked(other, moment, now) { state.is_blocked(other, moment, now) }
    }
  } by {
    canal.stays_blocked(
      network,
      state.supply.at(moment),
      (old state).open_gates(:reserved, moment, now),
      state.open_gates(:reserved, moment, now),
      other,
    )
  }
}

// Adds a new turn, unless it clashes with what's already booked.
pub fn try_to_add(edit state: State, id: Str, new: Turn, now: Moment) -> Clash? {
  proved require new.withdrawal is none and new.run is none
  claim if (old state).is_valid() and result is none { state.has_water_for(new, old state, now) }
  claim if (old state).is_valid() { state.has_no_new_shortage(old state, now) }

  network = state.canal()
  positions = network.gate_positions()
  opening = Opening { gate: positions.of(new.account.gate), span: new.booked() }
  if find_clash(state, network, positions, opening, now) is some(clash) { return clash }
  add_without_clash(edit state, id, new, proof_only(opening.gate), now)
  none
}
