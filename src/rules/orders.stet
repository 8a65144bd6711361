// The rules on orders, and on the turns that they get.
part of state

// An order is made by its own farmer and keeps its terms. Only they or the manager cancel it, and
// that's final.
fn orders_are_as_made(before: State, after: State, tx: Tx) -> Bool {
  after.orders.all_changes(before.orders, (_, was, row) => {
    new = row else return false
    is_own = access.is_farmer(tx) and new.account.farmer == tx.user_id
    earlier = was else return is_own
    new == Order { ..earlier, is_cancelled: true } and (is_own or access.is_manager(tx))
  })
}

// An order's new turn is what its farmer asked for, and is within their minutes, whoever placed it.
fn turns_are_as_ordered(before: State, after: State) -> Bool {
  after.turns.all_changes(before.turns, (_, was, row) => {
    if was is not none { return true }
    new = row else return true
    ordered = after.orders.get(new.order else return true) else return false
    new.account == ordered.account
      and new.minutes == ordered.minutes
      and ordered.windows.any(window => window.contains(new.booked()))
      and not ordered.is_cancelled
      and after.accounts.get(new.account) is some(held)
      and held.balance() >= 0
  })
}

// An order never gets a turn beside one that stands, was cancelled or has a record.
pub spec fn orders_get_one_turn(before: State, after: State) -> Bool {
  every id: Text {
    if before.turns.row(id) is none and after.turns.row(id)?.order is some(order_id) {
      every other_id: Text {
        if other_id != id and after.turns.row(other_id) is some(other) and other.order == order_id {
          other.status() is :gave_way
        }
      }
    }
  }
}
