// What the flags should be. A flag says that one turn, its cause, shorted another by having its
// gate open outside its own time. A saved flag, or the lack of one, is out of date if it isn't
// right, as may happen after a new canal or supply. Only claims use these definitions.
part proofs/right_flags

import ./state { State }

// The same rule as `flags.shorts`, for two stored turns, going by all of the stored turns and
// supply.
pub spec fn turn_shorts(
  state: State,
  cause_id: Text,
  other_id: Text,
  moment: Moment,
  now: Moment,
) -> Bool {
  network = state.canal()
  cause = state.turns.row(cause_id) else return false
  other = state.turns.row(other_id) else return false
  cause_gate = network.position_of(cause.account.gate) else return false
  gate = network.position_of(other.account.gate) else return false
  stretch = network.gates[gate].stretch
  is_open = state.open_gates(:drawn, moment, now).with_item_at(gate, true)
  flow = network.flow(state.supply.at(moment), is_open, stretch)
  cause.overran(moment)
    and other.is_due(moment)
    and (cause_gate == gate
      or (network.feeds(network.gates[cause_gate].stretch, stretch)
        and flow < network.stretches[stretch].minimum.units))
}

// Whether `flag` is the first moment at which one turn shorted another, or none if it never did.
pub spec fn is_right(
  state: State,
  cause_id: Text,
  other_id: Text,
  flag: Moment?,
  now: Moment,
) -> Bool {
  (if flag is some(first) { turn_shorts(state, cause_id, other_id, first, now) })
    and every moment: Moment {
      if turn_shorts(state, cause_id, other_id, moment, now) {
        flag is some(first) and first <= moment
      }
    }
}

// Whether `flag` is as it should be after a record for the turn `id`. One that it causes is right,
// and so is any other that was right. One that was out of date stays as it was.
spec fn has_followed(
  before: State,
  after: State,
  id: Text,
  ids: (Text, Text),
  flag: Moment?,
  now: Moment,
) -> Bool {
  was = before.flags.row(ids)
  if ids.0 == id or is_right(before, ids.0, ids.1, was, now) {
    is_right(after, ids.0, ids.1, flag, now)
  } else {
    flag == was
  }
}

pub spec fn follow_record(before: State, after: State, id: Text, now: Moment) -> Bool {
  every ids: (Text, Text) {
    has_followed(before, after, id, ids, after.flags.row(ids), now)
  }
}

// Whether a change alters the moments at which one turn shorted another.
pub spec fn makes_a_difference(
  before: State,
  after: State,
  ids: (Text, Text),
  now: Moment,
) -> Bool {
  any moment: Moment {
    turn_shorts(after, ids.0, ids.1, moment, now) != turn_shorts(before, ids.0, ids.1, moment, now)
  }
}
