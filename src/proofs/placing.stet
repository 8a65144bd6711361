// What a placing keeps true as it goes, from which the rules on every change follow.
part of placing

spec fn turn_count(state: State, id: AccountId) -> Int {
  state.turns.rows_with(it => it.account, id).size()
}

spec fn is_well_placed(state: State, new: Turn, now: Moment) -> Bool {
  order_id = new.order else return false
  ordered = state.orders.row(order_id) else return false
  new.status() is :booked
    and now <= new.start
    and state.is_in_its_season(new)
    and not ordered.is_cancelled
    and new.account == ordered.account
    and new.minutes == ordered.minutes
    and (any window in ordered.windows { window.contains(new.booked()) })
    and state.is_in_credit(new.account)
    and turn_count(state, new.account) <= turns.max_per_account
}

// Whether an account is as it was, or else has only been charged, and is within its limits.
spec fn has_only_paid(before: State, after: State, id: AccountId) -> Bool {
  turn_count(after, id) <= max(turn_count(before, id), turns.max_per_account)
    and (after.accounts.row(id) == before.accounts.row(id)
      or (after.is_in_credit(id)
        and before.accounts.row(id) is some(was)
        and after.accounts.row(id) is some(held)
        and held == Account { ..was, charged: held.charged }))
}

// What the rules need to know of a placing, however many orders it places.
spec fn has_only_placed(before: State, after: State, now: Moment) -> Bool {
  (every id: Text {
    if before.turns.row(id) is none and after.turns.row(id) is some(new) {
      is_well_placed(after, new, now)
    } else {
      after.turns.row(id) == before.turns.row(id)
    }
  })
    and (every id: AccountId { has_only_paid(before, after, id) })
    and orders_get_one_turn(before, after)
    and if before.is_valid() {
      new_turns_have_water(before, after, now)
        and new_turns_share_no_gate(before, after)
        and after.has_no_new_shortage(before, now)
    }
}
