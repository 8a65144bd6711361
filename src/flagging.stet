// Keeps the stored flags up to date as records are made, corrected and taken back.
part proofs/flagging

import ./canal { Canal }
import ./flag_changes { Changes, corrections, is_settled_by, save_flags }
import ./right_flags { follow_record, is_right, makes_a_difference, turn_shorts }
import ./span { Span, any_covers }
import ./state { State }
import ./turn { Run, Turn }
import ./turns

fn overruns_of(causes: Map<Text, Turn>) -> List<Span> {
  claim every _, cause in causes {
    every moment: Moment {
      if cause.overran(moment) { any_covers(result, moment) }
    }
  }

  var overruns = List<Span>()
  for _, cause in causes { overruns.append(cause.overruns()) }
  overruns
}

// The times at which a new record may change whether a turn is due, or whether it draws. `was` is
// the turn before that record, and `held` is the turn with it.
fn changed_times(was: Turn, held: Turn, now: Moment) -> List<Span> {
  claim every moment: Moment {
    any_covers(result, moment)
      or (was.is_due(moment) == held.is_due(moment)
        and was.draws(moment, now) == held.draws(moment, now))
  }

  unchanged = was.served().intersection(held.served())
  reserved = was.open_times(:reserved, now) + held.open_times(:reserved, now)
  reserved.flat_map(span => span.outside(unchanged))
}

// The turns that overran at any of these times.
fn overran_during(state: State, spans: [Span], now: Moment) -> Map<Text, Turn> {
  claim every id, held in result { state.turns.row(id) == held }
  claim every id: Text {
    every moment: Moment {
      if state.turns.row(id) is some(held) and held.overran(moment) and any_covers(spans, moment) {
        result.has(id)
      }
    }
  }

  var causes = Map<Text, Turn>()
  for span in spans {
    found = turns.during(state.turns, span, now)
    spec earlier = causes
    for id, held in found {
      invariant every other_id, _ in earlier { causes.has(other_id) }
      invariant every other_id, other in found {
        every moment: Moment {
          if other.overran(moment) and span.covers(moment) {
            _rest.has(other_id) or causes.has(other_id)
          }
        }
      }

      if held.overruns().any(overrun => overrun.overlaps(span)) { causes[id] = held }
    }
  }

  causes
}

// The times that settle each of these flags. Only they need a second look, where an overrun may
// last for weeks.
fn times_that_settle(state: State, causes: Map<Text, Turn>, changes: Changes) -> List<Span> {
  proved require every id, cause in causes { state.turns.row(id) == cause }
  claim every ids, _ in changes {
    if causes.has(ids.0) { is_settled_by(result, state, ids) }
  }

  var shorted = Map<Text, Span>()
  for ids, _ in changes {
    invariant every id, due in shorted { state.turns.row(id) is some(held) and held.due() == due }
    invariant every done, _ in changes {
      _rest.has(done) or not causes.has(done.0) or shorted.has(done.1)
    }

    if causes.has(ids.0) and not shorted.has(ids.1) {
      held = state.turns.get(ids.1) else panic("a flag is between two turns")
      shorted[ids.1] = held.due()
    }
  }

  span.shared(overruns_of(causes), shorted.values())
}

// Drops the changes to those flags of these causes that were out of date already, in `state`.
fn keep_out_of_date_flags(
  edit changes: Changes,
  state: State,
  network: Canal,
  causes: Map<Text, Turn>,
  now: Moment,
) {
  proved require identical(network, state.canal())
    and every id, cause in causes { state.turns.row(id) == cause }
  claim if state.is_valid() {
    every ids: (Text, Text) {
      is_out_of_date =
        causes.has(ids.0) and not is_right(state, ids.0, ids.1, state.flags.row(ids), now)
      changes.get(ids) == if is_out_of_date { none } else { (old changes).get(ids) }
    }
  }

  if not changes.any((ids, _) => causes.has(ids.0)) { return }

  times = times_that_settle(state, causes, changes)
  out_of_date = corrections(state, network, causes, times, now)
  changes.retain((ids, _) => not out_of_date.has(ids))
}

// Saves a turn's record, or takes it back if `run` is none, brings the flags up to date, and
// returns the turn. Records can come in any order, so this also looks again at each overrun that
// the change may have made better or worse.
//
// Flags are judged twice. Judging them with the record finds each one that's now wrong, but not
// why. Another turn's flag may have been out of date already, and then it has to stay. Nothing
// that's stored says which those are, so the wrong ones are judged again without the record.
pub fn save_record(edit state: State, network: Canal, id: Text, run: Run?, now: Moment) -> Turn {
  proved require identical(network, state.canal())
  claim if state.is_valid() { follow_record(old state, state, id, now) }
  claim if state.is_valid() {
    every ids: (Text, Text) {
      if ids.0 != id and state.flags.row(ids) != (old state).flags.row(ids) {
        makes_a_difference(old state, state, ids, now)
      }
    }
  }

  before = copy state
  was = state.turns.get(id) else panic("the caller has just found that turn")
  held = state.record_run(id, run)
  var causes = overran_during(state, changed_times(was, held, now), now)
  causes[id] = held
  spec recorded = state
  prove every ids: (Text, Text) {
    every moment: Moment {
      if not causes.has(ids.0) {
        turn_shorts(state, ids.0, ids.1, moment, now)
          == turn_shorts(old state, ids.0, ids.1, moment, now)
      }
    }
  } by {
    shorts_as_before(old state, state, id, was, held, ids, moment, now)
  }

  var changes = corrections(state, network, causes, overruns_of(causes), now)
  var other_causes = causes
  other_causes.retain((cause_id, _) => cause_id != id)
  keep_out_of_date_flags(edit changes, before, network, other_causes, now)
  save_flags(edit state, changes)
  prove every ids: (Text, Text) {
    every moment: Moment {
      turn_shorts(state, ids.0, ids.1, moment, now)
        == turn_shorts(recorded, ids.0, ids.1, moment, now)
    }
  }

  held
}
