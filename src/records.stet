// The routes by which gatekeepers record when gates really opened and closed. A record is a fact,
// so it isn't refused for what it does to a flow or a balance. The manager can take one back,
// unless its turn would then no longer fit.
import error
import json { Json }
import server/http { Request, Response, SignedIn }
import server/saved_state { Tx }
import server/verbs { Verbs }
import ./access
import ./flagging
import ./line { LongWrite }
import ./record_time { RecordTime }
import ./state { State }
import ./taking_back
import ./turn { Run, Turn }
import ./turn_reply
import ./turns

pub fn add_routes(edit router: http.Router<Text>) {
  LongWrite.record.add_routes(edit router, group => {
    group.write("POST /turns/:id/open", open)
    group.write("POST /turns/:id/close", close)
    group.write("PUT /turns/:id/record", write_up)
    group.write("DELETE /turns/:id/record", take_back)
  })
}

data When is Json { at: Moment? }

fn open(caller: SignedIn<Text>, request: Request, id: Str, when: When) -> Response {
  opening = RecordTime(when.at)
  LongWrite.record.write(request, caller, (state, tx) => {
    access.permit(tx, :record)
    if error.found(state.turns.get(id)).run is not none {
      fail error.conflict("That turn's opening is already recorded.", code: "already_opened")
    }

    record(edit state, tx, id, opening.to_save(tx.now), none)
  })
}

fn close(caller: SignedIn<Text>, request: Request, id: Str, when: When) -> Response {
  closing = RecordTime(when.at)
  LongWrite.record.write(request, caller, (state, tx) => {
    access.permit(tx, :record)
    held = error.found(state.turns.get(id))
    check_may_close(tx, held, closing)
    if held.run is some(run) and run.closed is none {
      return record(edit state, tx, id, run.opened, closing.to_save(tx.now))
    }

    fail error.conflict("That turn isn't open.", code: "not_open")
  })
}

data Times is Json { opened: Moment, closed: Moment? }

// For a turn that's written up afterward, and to correct one. With no closing, it stays open.
fn write_up(caller: SignedIn<Text>, request: Request, id: Str, times: Times) -> Response {
  opening = RecordTime.given(times.opened)
  closing = times.closed.map(moment => RecordTime.given(moment))
  LongWrite.record.write(request, caller, (state, tx) => {
    access.permit(tx, :record)
    held = error.found(state.turns.get(id))
    status = held.status()
    if status is :closed and not access.is_manager(tx) {
      fail error.forbidden("Only the manager can correct a closed turn.", code: "not_allowed")
    }

    if closing is some(time) { check_may_close(tx, held, time) }
    if closing is none and status is not :open {
      fail error.conflict("That turn isn't open, so give its closing too.", code: "not_open")
    }

    closed = closing.map(time => time.to_save(tx.now))
    record(edit state, tx, id, opening.to_save(tx.now), closed)
  })
}

// A closing ends a turn, so one before its start would cancel it.
fn check_may_close(tx: Tx, held: Turn, closing: RecordTime) {
  if closing.made_at(tx.now) < held.start
      and held.withdrawal is none
      and not access.is_manager(tx) {
    fail error.forbidden("Only the manager can close a turn before its start.", code: "not_allowed")
  }
}

// An opening that's earlier than this is taken for a slip, such as the wrong turn or the wrong
// year.
const earliest_opening = 24h

fn check_times(held: Turn, opened: Moment, closed: Moment?) {
  if closed is some(moment) and moment < opened {
    fail error.conflict("It can't close before it opened.", code: "bad_times")
  }

  if opened < held.start - earliest_opening {
    fail error.conflict("That's over a day before the turn starts.", code: "too_early")
  }
}

// Two turns are never charged for the same time at one gate.
fn check_gate_was_free(state: State, id: Str, gate: Text, run: Run) {
  claim if succeeds { state.had_gate_alone(id, gate, run) }

  for other_id, other in turns.recorded_at(state.turns, gate) {
    if other_id != id and other.run is some(other_run) and other_run.overlaps(run) {
      fail error.conflict("Another turn had that gate open then.", code: "gate_was_open")
    }
  }
}

fn record(edit state: State, tx: Tx, id: Str, opened: Moment, closed: Moment?) -> Response {
  was = error.found(state.turns.get(id))
  check_times(was, opened, closed)

  network = state.canal()
  draw = was.run?.draw else network.gates[network.gate_positions().of(was.account.gate)].draw
  run = Run { opened, closed, draw, recorded_by: tx.user_id }
  check_gate_was_free(state, id, was.account.gate, run)

  held = flagging.save_record(edit state, network, id, run, tx.now)
  http.json_of(200, turn_reply.describe(state, id, held))
}

// For a record that was put on the wrong turn.
fn take_back(caller: SignedIn<Text>, request: Request, id: Str) -> Response {
  LongWrite.record.write(request, caller, (state, tx) => {
    access.permit(tx, :manage)
    held = error.found(state.turns.get(id))
    if held.run is none {
      fail error.conflict("That turn has no record.", code: "no_record")
    }

    taking_back.check_minutes(state, held, tx.now)
    match taking_back.try_to_take_back(edit state, id, held, tx.now) {
      none => http.json_of(200, turn_reply.find_turn(state, id))
      some(clash) => turn_reply.refuse_for(clash, state.canal())
    }
  })
}
