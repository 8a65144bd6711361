// What each rule in `State.rules` tests. They compare the data before and after one change.
part of state

fn is_setup_unchanged(before: State, after: State) -> Bool {
  after.people.all_changes(before.people, (_, _, _) => false)
    and after.canals.all_changes(before.canals, (_, _, _) => false)
    and after.supply.is_unchanged(before.supply)
    and after.seasons.all_changes(before.seasons, (_, _, _) => false)
    and after.accounts.all_changes(before.accounts, (_, was, now) => was?.allotted == now?.allotted)
}

fn are_records_unchanged(before: State, after: State) -> Bool {
  after.turns.all_changes(before.turns, (_, was, now) => was?.run == now?.run)
    and after.flags.all_changes(before.flags, (_, _, _) => false)
}

// Staff can't book a turn for someone, except that the manager places orders. The next three rules
// say what they may do to one.
fn changes_own_turns(before: State, after: State, tx: Tx) -> Bool {
  after.turns.all_changes(before.turns, (_, was, now) => {
    new = now else return true
    was?.account == new.account or new.account.farmer == tx.user_id or is_placing(new, tx)
  })
    and (access.is_staff(tx)
      or after.turns.all_old_rows(before.turns, row => row.account.farmer == tx.user_id))
}

fn is_placing(new: Turn, tx: Tx) -> Bool { access.is_manager(tx) and new.order is not none }

// A turn begins as a farmer's booking or order, for a time to come. It's never moved, resized or
// removed, or passed to another order.
fn turns_are_as_booked(before: State, after: State, tx: Tx) -> Bool {
  after.turns.all_changes(before.turns, (_, was, now) => {
    new = now else return false
    earlier = was
      else return (access.is_farmer(tx) or is_placing(new, tx))
        and new.status() is :booked
        and tx.now <= new.start

    (new.account, new.start, new.minutes, new.order)
      == (earlier.account, earlier.start, earlier.minutes, earlier.order)
  })
}

// A withdrawal gives back the turn's minutes, so it has to come before any water could be taken.
// After the start, only the manager can vouch for that. It's final, and can't be backdated.
fn withdrawals_are_in_time(before: State, after: State, tx: Tx) -> Bool {
  after.turns.all_changes(before.turns, (_, was, now) => {
    if was?.withdrawal == now?.withdrawal { return true }
    (earlier, new) = (was else return false, now else return false)
    Withdrawal { at, reason } = new.withdrawal else return false
    earlier.status() is :booked and new.run is none and at == tx.now and match reason {
      :cancelled => access.is_manager(tx) or (access.is_farmer(tx) and tx.now < earlier.start)
      :gave_way => access.is_manager(tx) and tx.now < earlier.start
    }
  })
}

// A record is signed, is of a time that has come, and is only taken back by the manager.
fn records_are_kept(before: State, after: State, tx: Tx) -> Bool {
  after.turns.all_changes(before.turns, (_, was, now) => {
    if was?.run == now?.run { return true }
    run = now?.run else return access.is_manager(tx)
    run.recorded_by == tx.user_id
      and (run.closed else run.opened) <= tx.now
      and (was?.run?.closed is none or (access.is_manager(tx) and run.closed is not none))
  })
}

spec fn was_taken_back(before: State, after: State, id: Text) -> Bool {
  before.turns.row(id)?.run is not none and after.turns.row(id)?.run is none
}

// A turn whose record is taken back loses nothing else, and no other turn changes at all.
spec fn taking_back_changes_one_turn(before: State, after: State) -> Bool {
  every id: Text {
    if was_taken_back(before, after, id) and before.turns.row(id) is some(was) {
      after.turns.row(id) == Turn { ..was, run: none }
        and after.turns.differs_only_at(before.turns, id)
    }
  }
}

// The harm: a turn whose record is taken back gets no time to come that a booking couldn't have,
// and isn't left waiting for water that won't come.
spec fn taking_back_leaves_room(before: State, after: State, now: Moment) -> Bool {
  every id: Text {
    if was_taken_back(before, after, id) and before.turns.row(id) is some(was) {
      after.has_room_again(was, before, now)
    }
  }
}

// `was` is the turn as it was, with its record.
pub spec fn State.has_room_again(self, was: Turn, before: State, now: Moment) -> Bool {
  network = @canal()
  gate = network.position_of(was.account.gate) else return false
  held = Turn { ..was, run: none }
  every moment: Moment {
    (if now <= moment and held.is_due(moment) and not was.is_due(moment) {
      not turns.open_gates(before.turns, network, :reserved, moment, now)[gate]
        and not network.is_short_below(
          @supply.at(moment),
          @open_gates(:reserved, moment, now),
          gate,
        )
    }) and if held.withdrawal is none and now < held.start { not @lacks_water(held, moment) }
  }
}

// The harm: nobody gets back time to come on minutes that they don't have.
spec fn taking_back_lends_no_minutes(before: State, after: State, now: Moment) -> Bool {
  every id: Text {
    every moment: Moment {
      if now <= moment
          and was_taken_back(before, after, id)
          and before.turns.row(id) is some(was)
          and after.turns.row(id) is some(held)
          and held.is_due(moment)
          and not was.is_due(moment) {
        after.is_in_credit(held.account) or held.charge() <= was.charge()
      }
    }
  }
}

// The harm: a turn that's still to come loses none of its time to a gatekeeper, by any means.
fn turns_to_come_are_whole(before: State, after: State, now: Moment) -> Bool {
  after.turns.all_changes(before.turns, (_, was, new) => {
    earlier = was else return true
    earlier.start <= now or earlier.withdrawal is not none or new?.due() == earlier.due()
  })
}

// An order's new turn is what its farmer asked for, and is within their minutes, whoever placed it.
fn turns_are_as_ordered(before: State, after: State) -> Bool {
  after.turns.all_changes(before.turns, (_, was, now) => {
    if was is not none { return true }
    new = now else return true
    ordered = after.orders.get(new.order else return true) else return false
    new.account == ordered.account
      and new.minutes == ordered.minutes
      and ordered.windows.any(window => window.contains(new.booked()))
      and not ordered.is_cancelled
      and after.accounts.get(new.account) is some(held)
      and held.balance() >= 0
  })
}

fn turns_are_few_enough(before: State, after: State) -> Bool {
  after.turns.all_new_values(
    before.turns,
    row => row.account,
    id => after.turns.count_by(it => it.account, id) <= turns.max_per_account,
  )
}

// The harm: an order never gets a turn beside one that stands, was cancelled or has a record.
spec fn orders_get_one_turn(before: State, after: State) -> Bool {
  every id: Text {
    if before.turns.row(id) is none and after.turns.row(id)?.order is some(order_id) {
      every other_id: Text {
        if other_id != id and after.turns.row(other_id) is some(other) and other.order == order_id {
          other.status() is :gave_way
        }
      }
    }
  }
}

// An order is made by its own farmer and keeps its terms. Only they or the manager cancel it, and
// that's final.
fn orders_are_as_made(before: State, after: State, tx: Tx) -> Bool {
  after.orders.all_changes(before.orders, (_, was, now) => {
    new = now else return false
    is_own = access.is_farmer(tx) and new.account.farmer == tx.user_id
    earlier = was else return is_own
    new == Order { ..earlier, is_cancelled: true } and (is_own or access.is_manager(tx))
  })
}

fn charges_add_up(before: State, after: State) -> Bool {
  after.turns.totals_match(
    before.turns,
    key: row => row.account,
    amount: row => row.charge(),
    totals: after.accounts,
    totals_before: before.accounts,
    total: held => held.charged,
  )
}

// An account that a late closing left in debt can still be paid into.
fn overdraws_nobody(before: State, after: State) -> Bool {
  after.accounts.all_changes(before.accounts, (_, was, now) => {
    (now?.balance() else 0) >= min(was?.balance() else 0, 0)
  })
}

// A trade begins as the giver's offer, keeps its terms, and is answered once. Only the taker
// accepts. The manager only withdraws one along with its giver's old token.
fn trades_are_agreed(before: State, after: State, tx: Tx) -> Bool {
  after.trades.all_changes(before.trades, (_, was, now) => {
    new = now else return false
    Terms { giver, taker, .. } = new.terms
    earlier = was else return new.status is :offered and tx.user_id == giver.farmer
    earlier.status is :offered and earlier.terms == new.terms and match new.status {
      :accepted | :declined => tx.user_id == taker.farmer
      :offered | :withdrawn => tx.user_id == giver.farmer
        or (new.status is :withdrawn
          and access.is_manager(tx)
          and has_new_token(before, after, giver.farmer))
    }
  })
}

fn has_new_token(before: State, after: State, name: Text) -> Bool {
  earlier = before.people.get(name) else return false
  hash = after.people.get(name)?.token_hash else return false
  earlier.token_hash != hash
}

// The harm: whoever had a farmer's old token leaves behind no offer that could be accepted.
spec fn offers_end_with_their_token(before: State, after: State) -> Bool {
  every id: Text {
    if before.trades.row(id) is some(row)
        and row.status is :offered
        and has_new_token(before, after, row.terms.giver.farmer) {
      after.trades.row(id) is some(ended) and ended.status is :withdrawn
    }
  }
}

fn trades_add_up(before: State, after: State) -> Bool {
  given_adds_up = after.trades.totals_match(
    before.trades,
    key: row => row.terms.giver,
    amount: row => row.given(),
    totals: after.accounts,
    totals_before: before.accounts,
    total: held => held.given,
  )

  received_adds_up = after.trades.totals_match(
    before.trades,
    key: row => row.terms.taker,
    amount: row => row.received(),
    totals: after.accounts,
    totals_before: before.accounts,
    total: held => held.received,
  )

  given_adds_up and received_adds_up
}

fn trades_are_at_their_worth(before: State, after: State) -> Bool {
  after.trades.all_changes(before.trades, (_, _, now) => {
    row = now else return true
    Terms { giver, minutes, taker, to_minutes } = row.terms
    row.status is not :accepted or after.worth(giver.gate, minutes, taker.gate) == to_minutes
  })
}

// The harm, which would show even if `worth` looked up the wrong gates.
spec fn trades_create_no_water(before: State, after: State) -> Bool {
  every id: Text {
    if after.trades.row(id) is some(row)
        and row.status is :accepted
        and before.trades.row(id) != row {
      after.is_covered(row.terms.giver.gate, row.given(), row.terms.taker.gate, row.received())
    }
  }
}

// Whether a new turn has its gate to itself, and leaves every flow at or below it at its minimum.
pub spec fn State.has_water_for(self, new: Turn, before: State, now: Moment) -> Bool {
  network = @canal()
  gate = network.position_of(new.account.gate) else return false
  every moment: Moment {
    if new.is_due(moment) {
      not turns.open_gates(before.turns, network, :reserved, moment, now)[gate]
        and not network.is_short_below(
          @supply.at(moment),
          @open_gates(:reserved, moment, now),
          gate,
        )
    }
  }
}

// The harm: nobody is left short who wasn't before, on any branch and at any time.
pub spec fn State.has_no_new_shortage(self, before: State, now: Moment) -> Bool {
  every moment: Moment {
    every stretch in 0..@canal().stretches.size {
      if @is_short(stretch, moment, now) {
        stretch < before.canal().stretches.size and before.is_short(stretch, moment, now)
      }
    }
  }
}

// `has_water_for` only compares a new turn with the old ones, and a placing adds many at once.
spec fn new_turns_share_no_gate(before: State, after: State) -> Bool {
  every id: Text {
    every other_id: Text {
      if id != other_id
          and before.turns.row(id) is none
          and before.turns.row(other_id) is none
          and after.turns.row(id) is some(new)
          and after.turns.row(other_id) is some(other)
          and new.account.gate == other.account.gate {
        every moment: Moment { not (new.is_due(moment) and other.is_due(moment)) }
      }
    }
  }
}

spec fn new_turns_have_water(before: State, after: State, now: Moment) -> Bool {
  every id: Text {
    if before.turns.row(id) is none and after.turns.row(id) is some(new) {
      after.has_water_for(new, before, now) and after.has_no_new_shortage(before, now)
    }
  }
}

spec fn State.is_in_its_season(self, held: Turn) -> Bool {
  @seasons.row(held.account.season) is some(season)
    and season.from <= held.start
    and held.start + 1m * held.minutes <= season.until
}

// A turn begins inside its season, and can only be left out if it was withdrawn and never opened.
spec fn turns_stay_in_season(before: State, after: State) -> Bool {
  every id: Text {
    if after.turns.row(id) is some(held)
        and (before.turns.row(id) is none or before.is_in_its_season(held)) {
      after.is_in_its_season(held) or (held.withdrawal is not none and held.run is none)
    }
  }
}

spec fn turns_made_way(before: State, after: State, now: Moment) -> Bool {
  every moment: Moment {
    if now <= moment
        and (not identical(after.canal(), before.canal())
          or after.supply.at(moment) != before.supply.at(moment)) {
      every id: Text {
        if after.turns.row(id) is some(held) and held.status() is :booked and now < held.start {
          not after.lacks_water(held, moment)
        }
      }
    }
  }
}

// Whether a turn would leave a flow short at this moment, with no gates open but its own, those of
// the turns that can't give way, and those of the earlier bookings that are kept.
pub spec fn State.is_one_too_many(self, id: Text, moment: Moment, now: Moment) -> Bool {
  held = @turns.row(id) else return false
  gate = @canal().position_of(held.account.gate) else return false
  held.start <= moment < held.start + 1m * held.minutes
    and @canal().is_short_below(
      @supply.at(moment),
      @gates_ahead_of(id, moment, now).with_item_at(gate, true),
      gate,
    )
}

pub spec fn State.gates_ahead_of(self, id: Text, moment: Moment, now: Moment) -> [Bool] {
  claim result.size == @canal().gates.size

  range_list(0, @canal().gates.size).map(gate => any other_id: Text {
    @turns.row(other_id) is some(other)
      and @canal().is_gate(other.account.gate, gate)
      and other.is_due(moment)
      and (other_id < id or other.start <= now or other.status() is not :booked)
  })
}

// The harm: nobody loses a turn for nothing, to a later booking or to a gate that's overdue.
spec fn turns_had_to_give_way(before: State, after: State, now: Moment) -> Bool {
  every id: Text {
    if after.turns.row(id)?.withdrawal is some(withdrawal)
        and withdrawal.reason is :gave_way
        and before.turns.row(id)?.withdrawal is none {
      any moment: Moment { now <= moment and after.is_one_too_many(id, moment, now) }
    }
  }
}

// The harm: nobody pays for a time when someone else's turn had the gate.
spec fn records_share_no_time(before: State, after: State) -> Bool {
  every id: Text {
    if after.turns.row(id) is some(held)
        and held.run != before.turns.row(id)?.run
        and held.run is some(run) {
      after.had_gate_alone(id, held.account.gate, run)
    }
  }
}

pub spec fn State.had_gate_alone(self, id: Str, gate: Str, run: Run) -> Bool {
  every other_id: Text {
    every moment: Moment {
      if other_id != id
          and @turns.row(other_id) is some(other)
          and other.account.gate == gate
          and other.run is some(other_run) {
        not (run.was_open(moment) and other_run.was_open(moment))
      }
    }
  }
}

// Every record brings the flags up to date, and no change at all adds a wrong flag or drops a true
// one.
spec fn flags_follow_records(before: State, after: State, now: Moment) -> Bool {
  (every id: Text {
    if after.turns.row(id)?.run != before.turns.row(id)?.run {
      right_flags.follow_record(before, after, id, now)
    }
  })
    and every ids: (Text, Text) {
      flag = after.flags.row(ids)
      flag == before.flags.row(ids) or right_flags.is_right(after, ids.0, ids.1, flag, now)
    }
}

// The harm: nobody gains or loses a flag to a new canal or supply, or to another turn's record that
// makes no difference to whether they were shorted.
spec fn flags_change_for_a_reason(before: State, after: State, now: Moment) -> Bool {
  every ids: (Text, Text) {
    if after.flags.row(ids) != before.flags.row(ids) {
      identical(after.canal(), before.canal())
        and identical(after.supply, before.supply)
        and (after.turns.differs_only_at(before.turns, ids.0)
          or right_flags.makes_a_difference(before, after, ids, now))
    }
  }
}

spec fn State.turn_count(self, id: AccountId) -> Int {
  @turns.rows_with(it => it.account, id).size()
}

spec fn State.is_in_credit(self, id: AccountId) -> Bool {
  @accounts.row(id) is some(held) and held.allotted + held.received >= held.given + held.charged
}

spec fn State.is_well_placed(self, new: Turn, now: Moment) -> Bool {
  order_id = new.order else return false
  ordered = @orders.row(order_id) else return false
  new.status() is :booked
    and now <= new.start
    and @is_in_its_season(new)
    and not ordered.is_cancelled
    and new.account == ordered.account
    and new.minutes == ordered.minutes
    and (any window in ordered.windows { window.contains(new.booked()) })
    and @is_in_credit(new.account)
    and @turn_count(new.account) <= turns.max_per_account
}

// Whether an account is as it was, or else has only been charged, and is within its limits.
spec fn State.has_only_paid(self, before: State, id: AccountId) -> Bool {
  @turn_count(id) <= max(before.turn_count(id), turns.max_per_account)
    and (@accounts.row(id) == before.accounts.row(id)
      or (@is_in_credit(id)
        and before.accounts.row(id) is some(was)
        and @accounts.row(id) is some(held)
        and held == Account { ..was, charged: held.charged }))
}

// What the rules need to know of a placing, however many orders it places.
pub spec fn State.has_only_placed(self, before: State, now: Moment) -> Bool {
  (every id: Text {
    if before.turns.row(id) is none and @turns.row(id) is some(new) {
      @is_well_placed(new, now)
    } else {
      @turns.row(id) == before.turns.row(id)
    }
  })
    and (every id: AccountId { @has_only_paid(before, id) })
    and orders_get_one_turn(before, self)
    and if before.is_valid() {
      new_turns_have_water(before, self, now)
        and new_turns_share_no_gate(before, self)
        and @has_no_new_shortage(before, now)
    }
}
