// Keeps the stored flags up to date as records are made, corrected and taken back.
import ./canal { Canal, GatePositions }
import ./flags { Need }
import ./schedule { Opening }
import ./span { Span, any_covers }
import ./state { State }
import ./turn { Run, Turn }
import ./turns

// The same rule as `flags.shorts`, for two stored turns, going by all of the stored turns and
// supply.
pub spec fn turn_shorts(
  state: State,
  cause_id: Text,
  other_id: Text,
  moment: Moment,
  now: Moment,
) -> Bool {
  network = state.canal()
  cause = state.turns.row(cause_id) else return false
  other = state.turns.row(other_id) else return false
  cause_gate = network.position_of(cause.account.gate) else return false
  gate = network.position_of(other.account.gate) else return false
  stretch = network.gates[gate].stretch
  is_open = state.open_gates(:drawn, moment, now).with_item_at(gate, true)
  flow = network.flow(state.supply.at(moment), is_open, stretch)
  cause.overran(moment)
    and other.is_due(moment)
    and (cause_gate == gate
      or (network.feeds(network.gates[cause_gate].stretch, stretch)
        and flow < network.stretches[stretch].minimum.units))
}

// Whether `flag` is the first moment at which one turn shorted another, or none if it never did.
pub spec fn is_right(
  state: State,
  cause_id: Text,
  other_id: Text,
  flag: Moment?,
  now: Moment,
) -> Bool {
  (if flag is some(first) { turn_shorts(state, cause_id, other_id, first, now) })
    and every moment: Moment {
      if turn_shorts(state, cause_id, other_id, moment, now) {
        flag is some(first) and first <= moment
      }
    }
}

// Whether `flag` is as it should be after a record for the turn `id`. One that it causes is right,
// and so is any other that was right. One that was out of date stays as it was.
spec fn has_followed(
  before: State,
  after: State,
  id: Text,
  ids: (Text, Text),
  flag: Moment?,
  now: Moment,
) -> Bool {
  was = before.flags.row(ids)
  if ids.0 == id or is_right(before, ids.0, ids.1, was, now) {
    is_right(after, ids.0, ids.1, flag, now)
  } else {
    flag == was
  }
}

pub spec fn follow_record(before: State, after: State, id: Text, now: Moment) -> Bool {
  every ids: (Text, Text) {
    has_followed(before, after, id, ids, after.flags.row(ids), now)
  }
}

// Whether a change alters the moments at which one turn shorted another.
pub spec fn makes_a_difference(
  before: State,
  after: State,
  ids: (Text, Text),
  now: Moment,
) -> Bool {
  any moment: Moment {
    turn_shorts(after, ids.0, ids.1, moment, now) != turn_shorts(before, ids.0, ids.1, moment, now)
  }
}

// Records keep the flags right, and only one flag is right for the same turns, canal and supply,
// at any time after the closing. So the order in which the records came can't matter.
pub proof fn same_records_give_same_flag(
  one: State,
  two: State,
  ids: (Text, Text),
  flag: Moment?,
  now: Moment,
  later: Moment,
) {
  require identical(one.canal(), two.canal()) and identical(one.supply, two.supply)
  require every id: Text { one.turns.row(id) == two.turns.row(id) }
  require now <= later and if one.turns.row(ids.0)?.run?.closed is some(closed) { closed <= now }
  require is_right(one, ids.0, ids.1, flag, now)
  claim every other: Moment? { is_right(two, ids.0, ids.1, other, later) == (other == flag) }

  prove every moment: Moment {
    if moment < now {
      one.open_gates(:drawn, moment, now) == two.open_gates(:drawn, moment, later)
    }
  }
}

// Whether a gate is starved, going by all of the stored turns and supply.
spec fn is_starved(state: State, gate: Int, moment: Moment, now: Moment) -> Bool {
  require 0 <= gate < state.canal().gates.size

  network = state.canal()
  stretch = network.gates[gate].stretch
  is_open = state.open_gates(:drawn, moment, now).with_item_at(gate, true)
  network.flow(state.supply.at(moment), is_open, stretch) < network.stretches[stretch].minimum.units
}

spec fn is_true_need(state: State, need: Need, now: Moment) -> Bool {
  state.turns.row(need.turn) is some(held)
    and state.canal().is_gate(held.account.gate, need.gate)
    and every moment: Moment {
      (if need.due.covers(moment) { held.is_due(moment) })
        and if state.is_valid() {
          any_covers(need.starved, moment)
            == (need.due.covers(moment) and is_starved(state, need.gate, moment, now))
        }
    }
}

// Whether each of these needs is true, and they leave out no turn that's due at any of the `times`.
spec fn are_needs(state: State, needs: [Need], times: [Span], now: Moment) -> Bool {
  (every need in needs { is_true_need(state, need, now) }) and every id: Text {
    every moment: Moment {
      if any_covers(times, moment) and state.turns.row(id) is some(held) and held.is_due(moment) {
        any need in needs { need.turn == id and need.due.covers(moment) }
      }
    }
  }
}

fn needs_in_piece(
  state: State,
  network: Canal,
  positions: GatePositions,
  piece: Span,
  now: Moment,
) -> List<Need> {
  proved require identical(network, state.canal()) and positions.are_for(network)
  claim are_needs(state, result, [piece], now)

  found = turns.during(state.turns, piece, now)
  plan = state.schedule_of(found, positions, :drawn, piece, now)
  ids = found.keys()
  dues = dues_of(ids, found, proof_only(network), positions)
  starved = flags.starved_times(plan, network, dues, piece)
  List.filled_by(ids.size, at => Need {
    turn: ids[at],
    gate: dues[at].gate,
    due: dues[at].span.intersection(piece),
    starved: starved[at],
  })
}

fn dues_of(
  ids: [Text],
  found: Map<Text, Turn>,
  network: ProofOnly<Canal>,
  positions: GatePositions,
) -> List<Opening> {
  proved require positions.are_for(network)
  claim result.size == ids.size
  claim every at in 0..ids.size {
    found.get(ids[at]) is some(held)
      and network.is_gate(held.account.gate, result[at].gate)
      and result[at].span == held.due()
  }

  ids.map(id => Opening { gate: positions.of(found[id].account.gate), span: found[id].due() })
}

fn needs_during(
  state: State,
  network: Canal,
  positions: GatePositions,
  times: [Span],
  now: Moment,
) -> List<Need> {
  proved require identical(network, state.canal()) and positions.are_for(network)
  claim are_needs(state, result, times, now)

  // The work grows with the square of the turns in a piece, and a gate may be forgotten for weeks.
  pieces = span.union(times).flat_map(joined => joined.pieces(12h))
  var needs = List<Need>()
  for done, piece in pieces {
    invariant are_needs(state, needs, pieces[..done], now)

    needs.append(needs_in_piece(state, network, positions, piece, now))
  }

  needs
}

// The flags that name this turn as their cause, by the turn that it shorted.
fn saved_flags(state: State, id: Text) -> Map<Text, Moment> {
  claim every other_id: Text { result.get(other_id) == state.flags.row((id, other_id)) }

  var saved = Map<Text, Moment>()
  for row in state.flags.all().under(id) {
    invariant every other_id: Text {
      saved.get(other_id)
        == if _rest.rows_left().has((id, other_id)) {
          none
        } else {
          state.flags.row((id, other_id))
        }
    }

    saved[row.key().1] = row.value()
  }

  saved
}

fn overruns_of(causes: Map<Text, Turn>) -> List<Span> {
  claim every _, cause in causes {
    every moment: Moment {
      if cause.overran(moment) { any_covers(result, moment) }
    }
  }

  var overruns = List<Span>()
  for _, cause in causes { overruns.append(cause.overruns()) }
  overruns
}

// The times at which a new record may change whether a turn is due, or whether it draws.
fn changed_times(before: Turn, after: Turn, now: Moment) -> List<Span> {
  claim every moment: Moment {
    any_covers(result, moment)
      or (before.is_due(moment) == after.is_due(moment)
        and before.draws(moment, now) == after.draws(moment, now))
  }

  unchanged = before.served().intersection(after.served())
  reserved = before.open_times(:reserved, now) + after.open_times(:reserved, now)
  reserved.flat_map(span => span.outside(unchanged))
}

// The turns that overran at any of these times.
fn overran_during(state: State, spans: [Span], now: Moment) -> Map<Text, Turn> {
  claim every id, held in result { state.turns.row(id) == held }
  claim every id: Text {
    every moment: Moment {
      if state.turns.row(id) is some(held) and held.overran(moment) and any_covers(spans, moment) {
        result.has(id)
      }
    }
  }

  var causes = Map<Text, Turn>()
  for span in spans {
    found = turns.during(state.turns, span, now)
    spec earlier = causes
    for id, held in found {
      invariant every other_id, _ in earlier { causes.has(other_id) }
      invariant every other_id, other in found {
        every moment: Moment {
          if other.overran(moment) and span.covers(moment) {
            _rest.has(other_id) or causes.has(other_id)
          }
        }
      }

      if held.overruns().any(overrun => overrun.overlaps(span)) { causes[id] = held }
    }
  }

  causes
}

// Flags to save, by the turn that overran and the turn that it shorted. None removes one.
type Changes = Map<(Text, Text), Moment?>

spec fn flag_after(changes: Changes, state: State, ids: (Text, Text)) -> Moment? {
  if changes.get(ids) is some(flag) { flag } else { state.flags.row(ids) }
}

// Adds whatever would turn the saved flags of the turn `id` into `shorted`.
fn add_changes(edit changes: Changes, state: State, id: Text, shorted: Map<Text, Moment>) {
  claim every ids: (Text, Text) {
    if ids.0 == id and shorted.get(ids.1) != state.flags.row(ids) {
      changes.get(ids) is some(flag) and flag == shorted.get(ids.1)
    } else {
      changes.get(ids) == (old changes).get(ids)
    }
  }

  saved = saved_flags(state, id)
  for other_id, _ in saved {
    invariant every ids: (Text, Text) {
      is_dropped =
        ids.0 == id and saved.has(ids.1) and not _rest.has(ids.1) and not shorted.has(ids.1)
      if is_dropped {
        changes.get(ids) is some(none)
      } else {
        changes.get(ids) == (old changes).get(ids)
      }
    }

    if not shorted.has(other_id) { changes[(id, other_id)] = none }
  }

  spec dropped = changes
  for other_id, first in shorted {
    invariant every ids: (Text, Text) {
      is_set = ids.0 == id
        and shorted.has(ids.1)
        and not _rest.has(ids.1)
        and saved.get(ids.1) != shorted.get(ids.1)
      if is_set {
        changes.get(ids) is some(flag) and flag == shorted.get(ids.1)
      } else {
        changes.get(ids) == dropped.get(ids)
      }
    }

    if saved.get(other_id) != first { changes[(id, other_id)] = first }
  }
}

// Whether `changes` would put this flag right, and only has it if it isn't right already.
spec fn corrects(changes: Changes, state: State, ids: (Text, Text), now: Moment) -> Bool {
  is_right(state, ids.0, ids.1, flag_after(changes, state, ids), now)
    and changes.has(ids) != is_right(state, ids.0, ids.1, state.flags.row(ids), now)
}

// Whether `times` has every moment at which one turn overran while the other was due.
spec fn is_settled_by(times: [Span], state: State, ids: (Text, Text)) -> Bool {
  every moment: Moment {
    if state.turns.row(ids.0) is some(cause)
        and state.turns.row(ids.1) is some(other)
        and cause.overran(moment)
        and other.is_due(moment) {
      any_covers(times, moment)
    }
  }
}

// What would put the saved flags of these causes right, going by what happened at these `times`.
fn corrections(
  state: State,
  network: Canal,
  causes: Map<Text, Turn>,
  times: [Span],
  now: Moment,
) -> Changes {
  proved require identical(network, state.canal())
    and every id, cause in causes { state.turns.row(id) == cause }
  claim every ids, _ in result { causes.has(ids.0) }
  claim if state.is_valid() {
    every ids: (Text, Text) {
      if causes.has(ids.0) and is_settled_by(times, state, ids) {
        corrects(result, state, ids, now)
      }
    }
  }

  positions = network.gate_positions()
  needs = needs_during(state, network, positions, times, now)
  var changes = Changes()
  for id, cause in causes {
    invariant every ids, _ in changes { causes.has(ids.0) and not _rest.has(ids.0) }
    invariant if state.is_valid() {
      every ids: (Text, Text) {
        if causes.has(ids.0) and not _rest.has(ids.0) and is_settled_by(times, state, ids) {
          corrects(changes, state, ids, now)
        }
      }
    }

    shorted =
      flags.first_shorted(network, positions.of(cause.account.gate), cause.overruns(), needs)
    prove if state.is_valid() {
      every other_id: Text {
        if is_settled_by(times, state, (id, other_id)) {
          is_right(state, id, other_id, shorted.get(other_id), now)
        }
      }
    }

    add_changes(edit changes, state, id, shorted)
  }

  changes
}

// The times that settle each of these flags. Only they need a second look, where an overrun may
// last for weeks.
fn times_that_settle(state: State, causes: Map<Text, Turn>, changes: Changes) -> List<Span> {
  proved require every id, cause in causes { state.turns.row(id) == cause }
  claim every ids, _ in changes {
    if causes.has(ids.0) { is_settled_by(result, state, ids) }
  }

  var shorted = Map<Text, Span>()
  for ids, _ in changes {
    invariant every id, due in shorted { state.turns.row(id) is some(held) and held.due() == due }
    invariant every done, _ in changes {
      _rest.has(done) or not causes.has(done.0) or shorted.has(done.1)
    }

    if causes.has(ids.0) and not shorted.has(ids.1) {
      held = state.turns.get(ids.1) else panic("a flag is between two turns")
      shorted[ids.1] = held.due()
    }
  }

  span.shared(overruns_of(causes), shorted.values())
}

// Drops the changes to those flags of these causes that were out of date already, in `state`.
fn keep_old_flags(
  edit changes: Changes,
  state: State,
  network: Canal,
  causes: Map<Text, Turn>,
  now: Moment,
) {
  proved require identical(network, state.canal())
    and every id, cause in causes { state.turns.row(id) == cause }
  claim if state.is_valid() {
    every ids: (Text, Text) {
      is_old = causes.has(ids.0) and not is_right(state, ids.0, ids.1, state.flags.row(ids), now)
      changes.get(ids) == if is_old { none } else { (old changes).get(ids) }
    }
  }

  if not changes.any((ids, _) => causes.has(ids.0)) { return }

  times = times_that_settle(state, causes, changes)
  out_of_date = corrections(state, network, causes, times, now)
  changes.retain((ids, _) => not out_of_date.has(ids))
}

fn save_flags(edit state: State, changes: Changes) {
  claim every ids: (Text, Text) { state.flags.row(ids) == flag_after(changes, old state, ids) }

  for ids, flag in changes {
    if flag is some(first) { state.flags.put(ids, first) } else { state.flags.remove(ids) }
  }
}

// Saves a turn's record, or takes it back if `run` is none, brings the flags up to date, and
// returns the turn. Records can come in any order, so this also looks again at each overrun that
// the change may have made better or worse.
pub fn save_record(edit state: State, network: Canal, id: Text, run: Run?, now: Moment) -> Turn {
  proved require identical(network, state.canal())
  claim if state.is_valid() { follow_record(old state, state, id, now) }
  claim if state.is_valid() {
    every ids: (Text, Text) {
      if ids.0 != id and state.flags.row(ids) != (old state).flags.row(ids) {
        makes_a_difference(old state, state, ids, now)
      }
    }
  }

  earlier = copy state
  before = state.turns.get(id) else panic("the caller has just found that turn")
  after = state.record_run(id, run)
  changed = changed_times(before, after, now)
  var causes = overran_during(state, changed, now)
  causes[id] = after
  spec recorded = state
  prove every ids: (Text, Text) {
    every moment: Moment {
      if not causes.has(ids.0) {
        turn_shorts(state, ids.0, ids.1, moment, now)
          == turn_shorts(old state, ids.0, ids.1, moment, now)
      }
    }
  } by {
    shorts_as_before(old state, state, id, before, after, ids, moment, now)
  }

  var changes = corrections(state, network, causes, overruns_of(causes), now)
  causes.retain((cause_id, _) => cause_id != id)
  keep_old_flags(edit changes, earlier, network, causes, now)
  save_flags(edit state, changes)
  prove every ids: (Text, Text) {
    every moment: Moment {
      turn_shorts(state, ids.0, ids.1, moment, now)
        == turn_shorts(recorded, ids.0, ids.1, moment, now)
    }
  }

  after
}

// A record only changes who's shorted at the moments that it changes its own turn.
proof fn shorts_as_before(
  was: State,
  state: State,
  id: Text,
  before: Turn,
  after: Turn,
  ids: (Text, Text),
  moment: Moment,
  now: Moment,
) {
  require was.turns.row(id) == before
    and state.turns.row(id) == after
    and after.account == before.account
  require every other: Text {
    other == id or state.turns.row(other) == was.turns.row(other)
  }

  require identical(state.canal(), was.canal())
    and identical(state.supply, was.supply)
    and ids.0 != id
  require if state.turns.row(ids.0) is some(cause) and cause.overran(moment) {
    before.is_due(moment) == after.is_due(moment)
      and before.draws(moment, now) == after.draws(moment, now)
  }

  claim turn_shorts(state, ids.0, ids.1, moment, now) == turn_shorts(was, ids.0, ids.1, moment, now)

  if before.draws(moment, now) == after.draws(moment, now) {
    prove state.open_gates(:drawn, moment, now) == was.open_gates(:drawn, moment, now)
  }
}
