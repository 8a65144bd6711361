// Works out the changes that would put the saved flags right, and saves them.
import ./canal { Canal }
import ./flags
import ./needs { needs_during }
import ./right_flags { is_right }
import ./span { Span, any_covers }
import ./state { State }
import ./turn { Turn }

// Flags to save, by the turn that overran and the turn that it shorted. None removes one.
pub type Changes = Map<(Text, Text), Moment?>

spec fn flag_after(changes: Changes, state: State, ids: (Text, Text)) -> Moment? {
  if changes.get(ids) is some(flag) { flag } else { state.flags.row(ids) }
}

// The flags that name this turn as their cause, by the turn that it shorted.
fn saved_flags(state: State, id: Text) -> Map<Text, Moment> {
  claim every other_id: Text { result.get(other_id) == state.flags.row((id, other_id)) }

  var saved = Map<Text, Moment>()
  for row in state.flags.all().under(id) {
    invariant every other_id: Text {
      saved.get(other_id)
        == if _rest.rows_left().has((id, other_id)) {
          none
        } else {
          state.flags.row((id, other_id))
        }
    }

    saved[row.key().1] = row.value()
  }

  saved
}

// Adds whatever would turn the saved flags of the turn `id` into `shorted`.
fn add_changes(edit changes: Changes, state: State, id: Text, shorted: Map<Text, Moment>) {
  claim every ids: (Text, Text) {
    if ids.0 == id and shorted.get(ids.1) != state.flags.row(ids) {
      changes.get(ids) is some(flag) and flag == shorted.get(ids.1)
    } else {
      changes.get(ids) == (old changes).get(ids)
    }
  }

  saved = saved_flags(state, id)
  for other_id, _ in saved {
    invariant every ids: (Text, Text) {
      is_dropped =
        ids.0 == id and saved.has(ids.1) and not _rest.has(ids.1) and not shorted.has(ids.1)
      if is_dropped {
        changes.get(ids) is some(none)
      } else {
        changes.get(ids) == (old changes).get(ids)
      }
    }

    if not shorted.has(other_id) { changes[(id, other_id)] = none }
  }

  spec dropped = changes
  for other_id, first in shorted {
    invariant every ids: (Text, Text) {
      is_set = ids.0 == id
        and shorted.has(ids.1)
        and not _rest.has(ids.1)
        and saved.get(ids.1) != shorted.get(ids.1)
      if is_set {
        changes.get(ids) is some(flag) and flag == shorted.get(ids.1)
      } else {
        changes.get(ids) == dropped.get(ids)
      }
    }

    if saved.get(other_id) != first { changes[(id, other_id)] = first }
  }
}

// Whether `changes` would put this flag right, and only has it if it isn't right already.
spec fn corrects(changes: Changes, state: State, ids: (Text, Text), now: Moment) -> Bool {
  is_right(state, ids.0, ids.1, flag_after(changes, state, ids), now)
    and changes.has(ids) != is_right(state, ids.0, ids.1, state.flags.row(ids), now)
}

// Whether `times` has every moment at which one turn overran while the other was due.
pub spec fn is_settled_by(times: [Span], state: State, ids: (Text, Text)) -> Bool {
  every moment: Moment {
    if state.turns.row(ids.0) is some(cause)
        and state.turns.row(ids.1) is some(other)
        and cause.overran(moment)
        and other.is_due(moment) {
      any_covers(times, moment)
    }
  }
}

// What would put the saved flags of these causes right, going by what happened at these `times`.
pub fn corrections(
  state: State,
  network: Canal,
  causes: Map<Text, Turn>,
  times: [Span],
  now: Moment,
) -> Changes {
  proved require identical(network, state.canal())
    and every id, cause in causes { state.turns.row(id) == cause }
  claim every ids, _ in result { causes.has(ids.0) }
  claim if state.is_valid() {
    every ids: (Text, Text) {
      if causes.has(ids.0) and is_settled_by(times, state, ids) {
        corrects(result, state, ids, now)
      }
    }
  }

  positions = network.gate_positions()
  needs = needs_during(state, network, positions, times, now)
  var changes = Changes()
  for id, cause in causes {
    invariant every ids, _ in changes { causes.has(ids.0) and not _rest.has(ids.0) }
    invariant if state.is_valid() {
      every ids: (Text, Text) {
        if causes.has(ids.0) and not _rest.has(ids.0) and is_settled_by(times, state, ids) {
          corrects(changes, state, ids, now)
        }
      }
    }

    shorted =
      flags.first_shorted(network, positions.of(cause.account.gate), cause.overruns(), needs)
    prove if state.is_valid() {
      every other_id: Text {
        if is_settled_by(times, state, (id, other_id)) {
          is_right(state, id, other_id, shorted.get(other_id), now)
        }
      }
    }

    add_changes(edit changes, state, id, shorted)
  }

  changes
}

pub fn save_flags(edit state: State, changes: Changes) {
  claim every ids: (Text, Text) { state.flags.row(ids) == flag_after(changes, old state, ids) }

  for ids, flag in changes {
    if flag is some(first) { state.flags.put(ids, first) } else { state.flags.remove(ids) }
  }
}
