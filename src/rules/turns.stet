// The rules on who books and withdraws a turn, and on what it keeps.
part of state

// Staff can't book a turn for someone, except that the manager places orders. The next rules here,
// and those on records, say what they may do to one.
fn changes_own_turns(before: State, after: State, tx: Tx) -> Bool {
  after.turns.all_changes(before.turns, (_, was, row) => {
    new = row else return true
    was?.account == new.account or new.account.farmer == tx.user_id or is_placing(new, tx)
  })
    and (access.is_staff(tx)
      or after.turns.all_old_rows(before.turns, row => row.account.farmer == tx.user_id))
}

fn is_placing(new: Turn, tx: Tx) -> Bool { access.is_manager(tx) and new.order is not none }

// A turn begins as a farmer's booking or order, for a time to come. It's never moved, resized or
// removed, or passed to another order.
fn turns_are_as_booked(before: State, after: State, tx: Tx) -> Bool {
  after.turns.all_changes(before.turns, (_, was, row) => {
    new = row else return false
    earlier = was
      else return (access.is_farmer(tx) or is_placing(new, tx))
        and new.status() is :booked
        and tx.now <= new.start

    (new.account, new.start, new.minutes, new.order)
      == (earlier.account, earlier.start, earlier.minutes, earlier.order)
  })
}

// A withdrawal gives back the turn's minutes, so it has to come before any water could be taken.
// After the start, only the manager can vouch for that. It's final, and can't be backdated.
fn withdrawals_are_in_time(before: State, after: State, tx: Tx) -> Bool {
  after.turns.all_changes(before.turns, (_, was, row) => {
    if was?.withdrawal == row?.withdrawal { return true }
    (earlier, new) = (was else return false, row else return false)
    Withdrawal { at, reason } = new.withdrawal else return false
    earlier.status() is :booked and new.run is none and at == tx.now and match reason {
      :cancelled => access.is_manager(tx) or (access.is_farmer(tx) and tx.now < earlier.start)
      :gave_way => access.is_manager(tx) and tx.now < earlier.start
    }
  })
}

// A turn that's still to come loses none of its time to a gatekeeper, by any means.
fn turns_to_come_are_whole(before: State, after: State, now: Moment) -> Bool {
  after.turns.all_changes(before.turns, (_, was, row) => {
    earlier = was else return true
    earlier.start <= now or earlier.withdrawal is not none or row?.due() == earlier.due()
  })
}

fn turns_are_few_enough(before: State, after: State) -> Bool {
  after.turns.all_new_values(
    before.turns,
    row => row.account,
    id => after.turns.count_by(it => it.account, id) <= turns.max_per_account,
  )
}

pub spec fn State.is_in_its_season(self, held: Turn) -> Bool {
  @seasons.row(held.account.season) is some(season)
    and season.from <= held.start
    and held.start + 1m * held.minutes <= season.until
}

// A turn begins inside its season, and can only be left out if it was withdrawn and never opened.
spec fn turns_stay_in_season(before: State, after: State) -> Bool {
  every id: Text {
    if after.turns.row(id) is some(held)
        and (before.turns.row(id) is none or before.is_in_its_season(held)) {
      after.is_in_its_season(held) or (held.withdrawal is not none and held.run is none)
    }
  }
}
