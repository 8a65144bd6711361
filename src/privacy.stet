// Proves that a reply doesn't depend on someone else's balances, trades or orders. Nothing calls
// this code.
//
// A proof can't tell which rows are on a page of a table that has changed. So the lists of
// balances, trades, orders and report lines aren't here, and have claims that each item is the
// caller's own.
import server/http { SignedIn }
import server/saved_state { Tx }
import ./access { Role }
import ./account { Account, AccountId }
import ./bookings { Search }
import ./order { Order }
import ./ordering
import ./reports
import ./state { State }
import ./trade { Status, Trade }
import ./trading
import ./turn_reply

// Any change at all to one account, trade or order. None removes it.
pub type Secret = account(AccountId, Account?) | trade(Text, Trade?) | order(Text, Order?)

// This doesn't call `has_party`, or a mistake there would change the rule along with the code.
fn involves(row: Trade?, user_id: Str) -> Bool {
  row is some(held) and (held.terms.giver.farmer == user_id or held.terms.taker.farmer == user_id)
}

fn Secret.is_own(self, state: State, user_id: Str) -> Bool {
  match self {
    :account(id, _) => id.farmer == user_id
    :trade(id, row) => involves(row, user_id) or involves(state.trades.get(id), user_id)
    :order(id, row) =>
      row?.account.farmer == user_id or state.orders.get(id)?.account.farmer == user_id
  }
}

fn Secret.apply(self, edit state: State) {
  match self {
    :account(id, some(row)) => state.accounts.put(id, row)
    :account(id, none) => state.accounts.remove(id)
    :trade(id, some(row)) => state.trades.put(id, row)
    :trade(id, none) => state.trades.remove(id)
    :order(id, some(row)) => state.orders.put(id, row)
    :order(id, none) => state.orders.remove(id)
  }
}

// A refusal can give a secret away too, so it's compared as a reply is.
type Outcome<T, E> = replied(T) | refused(E)

fn outcome<T, E>(reply: fn() -> T fails E) -> Outcome<T, E> {
  :replied(reply() catch refusal { return :refused(refusal) })
}

pub fn trade_keeps_secret(
  edit state: State,
  secret: Secret,
  caller: SignedIn<Text>,
  id: Str,
) -> ProofOnly<Bool> fails nothing {
  claim result

  if caller.role == Role.manager.rank or secret.is_own(state, caller.id) { return proof_only(true) }
  before = outcome(() => trading.trade_seen_by(state, caller, id))
  secret.apply(edit state)
  after = outcome(() => trading.trade_seen_by(state, caller, id))
  proof_only(identical(before, after))
}

pub fn order_keeps_secret(
  edit state: State,
  secret: Secret,
  caller: SignedIn<Text>,
  id: Str,
  now: Moment,
) -> ProofOnly<Bool> fails nothing {
  claim result

  if caller.role == Role.manager.rank or secret.is_own(state, caller.id) { return proof_only(true) }
  before = outcome(() => ordering.order_seen_by(state, caller, id, now))
  secret.apply(edit state)
  after = outcome(() => ordering.order_seen_by(state, caller, id, now))
  proof_only(identical(before, after))
}

pub fn turn_keeps_secret(edit state: State, secret: Secret, id: Str) -> ProofOnly<Bool>
    fails nothing {
  claim result

  before = outcome(() => turn_reply.find_turn(state, id))
  secret.apply(edit state)
  after = outcome(() => turn_reply.find_turn(state, id))
  proof_only(identical(before, after))
}

pub fn timetable_keeps_secret(
  edit state: State,
  secret: Secret,
  season: Str,
  search: Search,
) -> ProofOnly<Bool> fails nothing {
  claim result

  before = outcome(() => bookings.timetable(state, season, search))
  secret.apply(edit state)
  after = outcome(() => bookings.timetable(state, season, search))
  proof_only(identical(before, after))
}

pub fn flows_keep_secret(
  edit state: State,
  secret: Secret,
  at: Moment,
  now: Moment,
) -> ProofOnly<Bool> fails nothing {
  claim result

  before = reports.flows_at(state, at, now)
  secret.apply(edit state)
  after = reports.flows_at(state, at, now)
  proof_only(identical(before, after))
}

pub fn report_line_keeps_secret(
  edit state: State,
  secret: Secret,
  id: AccountId,
  held: Account,
  now: Moment,
) -> ProofOnly<Bool> fails nothing {
  claim result

  // A line counts its account's orders, by walking an index. privacy.tests covers that.
  if secret is :order(_, _) { return proof_only(true) }
  before = reports.line_for(state, id, held, now)
  secret.apply(edit state)
  after = reports.line_for(state, id, held, now)
  proof_only(identical(before, after))
}

fn answer_to(take state: State, tx: Tx, id: Str, status: Status) -> Trade {
  // allow(lost-edit): only the answer is compared.
  trading.settle(edit state, tx, id, status)
}

// Trying to accept, decline or withdraw someone else's offer doesn't even show that it exists.
pub fn answer_keeps_secret(
  edit state: State,
  tx: Tx,
  id: Str,
  status: Status,
  secret: Secret,
) -> ProofOnly<Bool> fails nothing {
  claim result

  if secret.is_own(state, tx.user_id) { return proof_only(true) }
  before = outcome(() => answer_to(copy state, tx, id, status))
  secret.apply(edit state)
  after = outcome(() => answer_to(copy state, tx, id, status))
  proof_only(identical(before, after))
}

fn cancellation_of(take state: State, tx: Tx, id: Str) -> Order {
  // allow(lost-edit): only the answer is compared.
  ordering.cancel_waiting(edit state, tx, id)
}

// Nor does trying to cancel someone else's order.
pub fn cancelling_keeps_secret(
  edit state: State,
  tx: Tx,
  id: Str,
  secret: Secret,
) -> ProofOnly<Bool> fails nothing {
  claim result

  if tx.role == Role.manager.rank or secret.is_own(state, tx.user_id) { return proof_only(true) }
  before = outcome(() => cancellation_of(copy state, tx, id))
  secret.apply(edit state)
  after = outcome(() => cancellation_of(copy state, tx, id))
  proof_only(identical(before, after))
}
