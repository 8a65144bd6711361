// Takes back a record that was put on the wrong turn, unless the turn would then no longer fit.
part proofs/taking_back

import error
import ./canal { Canal }
import ./fitting { Clash }
import ./flagging
import ./schedule { Opening }
import ./state { State }
import ./turn { Turn }

// The farmer may have spent the minutes that a closing gave back. They can be left in debt for a
// turn that's over, as by a correction, but not for time to come.
pub fn check_minutes(state: State, held: Turn, now: Moment) {
  account = state.accounts.get(held.account) else panic("a turn is booked from an account")
  extra = held.without_record().charge() - held.charge()
  if not held.freed(now).is_empty() and extra > max(account.balance(), 0) {
    fail error.conflict("Its farmer no longer has the minutes for it.", code: "not_enough_minutes")
  }
}

// Whether a booking could have the time that a turn's closing freed, and the turn would have water
// beside those that are due if it were waiting again.
spec fn fits_without_record(state: State, held: Turn, now: Moment) -> Bool {
  gate = state.canal().position_of(held.account.gate) else return false
  state.can_open(gate, held.freed(now), now) and every moment: Moment {
    if held.withdrawal is none and now < held.start and held.booked().covers(moment) {
      is_open = state.open_gates(:due, moment, now).with_item_at(gate, true)
      not state.canal().is_short_below(state.supply.at(moment), is_open, gate)
    }
  }
}

// Why a turn wouldn't fit without its record, if it wouldn't.
fn clash_without_record(state: State, network: Canal, held: Turn, now: Moment) -> Clash? {
  proved require identical(network, state.canal())
  claim if state.is_valid() { (result is none) == fits_without_record(state, held, now) }

  positions = network.gate_positions()
  gate = positions.of(held.account.gate)

  // Someone may have booked the gate or the water that its closing freed.
  freed = Opening { gate, span: held.freed(now) }
  if not freed.span.is_empty()
      and fitting.find_clash(state, network, positions, freed, now) is some(clash) {
    return clash
  }

  // An early opening may have kept it from giving way to a new supply or canal.
  if not held.without_record().is_waiting(now) { return none }
  var plan = state.schedule(positions, :due, held.booked(), now)
  :short(try plan.admit(network, Opening { gate, span: held.booked() }))
}

// Takes a turn's record back, unless the turn would then clash with the others.
pub fn try_to_take_back(edit state: State, id: Text, held: Turn, now: Moment) -> Clash? {
  proved require state.turns.row(id) == held
  claim if state.is_valid() and result is none { state.has_room_again(held, old state, now) }

  network = state.canal()
  if clash_without_record(state, network, held, now) is some(clash) { return clash }
  _ = flagging.save_record(edit state, network, id, none, now)
  prove if state.is_valid() { state.has_room_again(held, old state, now) } by {
    fit_leaves_room(old state, state, id, held, now)
  }

  none
}
