// The rules on records, on the flags that follow them, and on taking one back.
part of state

fn are_records_unchanged(before: State, after: State) -> Bool {
  after.turns.all_changes(before.turns, (_, was, row) => was?.run == row?.run)
    and after.flags.all_changes(before.flags, (_, _, _) => false)
}

// A record is signed, is of a time that has come, and is only taken back by the manager.
fn records_are_kept(before: State, after: State, tx: Tx) -> Bool {
  after.turns.all_changes(before.turns, (_, was, row) => {
    if was?.run == row?.run { return true }
    run = row?.run else return access.is_manager(tx)
    run.recorded_by == tx.user_id
      and (run.closed else run.opened) <= tx.now
      and (was?.run?.closed is none or (access.is_manager(tx) and run.closed is not none))
  })
}

// Nobody pays for a time when someone else's turn had the gate.
spec fn records_share_no_time(before: State, after: State) -> Bool {
  every id: Text {
    if after.turns.row(id) is some(held)
        and held.run != before.turns.row(id)?.run
        and held.run is some(run) {
      after.had_gate_alone(id, held.account.gate, run)
    }
  }
}

pub spec fn State.had_gate_alone(self, id: Str, gate: Str, run: Run) -> Bool {
  every other_id: Text {
    every moment: Moment {
      if other_id != id
          and @turns.row(other_id) is some(other)
          and other.account.gate == gate
          and other.run is some(other_run) {
        not (run.was_open(moment) and other_run.was_open(moment))
      }
    }
  }
}

// Every record brings the flags up to date, and no change at all adds a wrong flag or drops a true
// one.
spec fn flags_follow_records(before: State, after: State, now: Moment) -> Bool {
  (every id: Text {
    if after.turns.row(id)?.run != before.turns.row(id)?.run {
      right_flags.follow_record(before, after, id, now)
    }
  })
    and every ids: (Text, Text) {
      flag = after.flags.row(ids)
      flag == before.flags.row(ids) or right_flags.is_right(after, ids.0, ids.1, flag, now)
    }
}

// Nobody gains or loses a flag to a new canal or supply, or to another turn's record that
// makes no difference to whether they were shorted.
spec fn flags_change_for_a_reason(before: State, after: State, now: Moment) -> Bool {
  every ids: (Text, Text) {
    if after.flags.row(ids) != before.flags.row(ids) {
      identical(after.canal(), before.canal())
        and identical(after.supply, before.supply)
        and (after.turns.differs_only_at(before.turns, ids.0)
          or right_flags.makes_a_difference(before, after, ids, now))
    }
  }
}

spec fn was_taken_back(before: State, after: State, id: Text) -> Bool {
  before.turns.row(id)?.run is not none and after.turns.row(id)?.run is none
}

// A turn whose record is taken back loses nothing else, and no other turn changes at all.
spec fn taking_back_changes_one_turn(before: State, after: State) -> Bool {
  every id: Text {
    if was_taken_back(before, after, id) and before.turns.row(id) is some(was) {
      after.turns.row(id) == Turn { ..was, run: none }
        and after.turns.differs_only_at(before.turns, id)
    }
  }
}

// A turn whose record is taken back gets no time to come that a booking couldn't have,
// and isn't left waiting for water that won't come.
spec fn taking_back_leaves_room(before: State, after: State, now: Moment) -> Bool {
  every id: Text {
    if was_taken_back(before, after, id) and before.turns.row(id) is some(was) {
      after.has_room_again(was, before, now)
    }
  }
}

// `was` is the turn as it was, with its record.
pub spec fn State.has_room_again(self, was: Turn, before: State, now: Moment) -> Bool {
  network = @canal()
  gate = network.position_of(was.account.gate) else return false
  held = Turn { ..was, run: none }
  every moment: Moment {
    (if now <= moment and held.is_due(moment) and not was.is_due(moment) {
      not turns.open_gates(before.turns, network, :reserved, moment, now)[gate]
        and not network.is_short_below(
          @supply.at(moment),
          @open_gates(:reserved, moment, now),
          gate,
        )
    }) and if held.withdrawal is none and now < held.start { not @lacks_water(held, moment) }
  }
}

// Nobody gets back time to come on minutes that they don't have.
spec fn taking_back_lends_no_minutes(before: State, after: State, now: Moment) -> Bool {
  every id: Text {
    every moment: Moment {
      if now <= moment
          and was_taken_back(before, after, id)
          and before.turns.row(id) is some(was)
          and after.turns.row(id) is some(held)
          and held.is_due(moment)
          and not was.is_due(moment) {
        after.is_in_credit(held.account) or held.charge() <= was.charge()
      }
    }
  }
}
