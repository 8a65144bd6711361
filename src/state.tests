// These tests break each rule on purpose. The routes never do, so nothing else would notice if a
// rule were weakened.
import ./canal { forked }
import ./supply { Period }

const start = Moment.epoch() + 1h
const day = Span { from: start, until: start + 24h }
const anns = AccountId { season: "dry", farmer: "ann", gate: "top" }
const bos = AccountId { season: "dry", farmer: "bo", gate: "low" }
const anns_turn = Turn { account: anns, start, minutes: 10 }

const offer = Trade {
  terms: Terms { giver: anns, minutes: 50, taker: bos, to_minutes: 60 },
  offered_at: start,
}

const anns_order = Order {
  account: anns,
  minutes: 10,
  windows: [
    Span { from: start, until: start + 20m },
    Span { from: start + 20m, until: start + 1h },
  ],
}

// Only this module can build one.
pub fn empty_state() -> State { State {} }

// The rule that this person would break by this edit, or "" for none.
fn broken_by(user_id: Str, make_edit: fn(edit State)) -> Text {
  broken_at(start - 1ms, anns_turn, user_id, make_edit)
}

// The same, at another time, or with another turn stored.
fn broken_at(now: Moment, stored: Turn, user_id: Str, make_edit: fn(edit State)) -> Text {
  var before = State {}
  before.set_canal(forked)
  for id in [anns, bos] { before.accounts.put(id, Account { allotted: 100 }) }
  for name in ["ann", "bo"] {
    before.people.put(name, Person { role: :farmer, token_hash: name })
  }

  before.add_turn("turn", stored)
  before.orders.put("order", anns_order)
  before.orders.put("large", Order { ..anns_order, account: bos, minutes: 101, windows: [day] })
  before.orders.put("cancelled", Order { ..anns_order, is_cancelled: true })
  before.trades.put("offer", offer)
  before.trades.put("generous", Trade { ..offer, terms: Terms { ..offer.terms, to_minutes: 61 } })

  role: Role = match user_id {
    "manager" => :manager
    "kim" => :gatekeeper
    else => :farmer
  }

  var after = copy before, tx = saved_state.fake_tx(user_id, now, role.rank)
  make_edit(edit after)
  saved_state.run_rules(before, after, edit tx)
  tx.broken_rule.map(rule => "{rule.text()}") else ""
}

fn accept(edit state: State, id: Str, given: Int, received: Int) {
  _ = state.trades.update(id, row => { row.status = :accepted })
  _ = state.accounts.update(anns, held => { held.given += given })
  _ = state.accounts.update(bos, held => { held.received += received })
}

test "only the manager sets up the district" {
  (user_id, part_changed) = (each("manager", "kim", "bo"), each(0..5))
  span = Span { from: start, until: start + 1h }
  broken = broken_by(user_id, state => match part_changed {
    0 => state.people.put("cy", Person { role: :farmer, token_hash: none })
    1 => state.set_canal(Canal {})
    2 => state.supply.set(Period { span, flow: 1 })
    3 => state.seasons.put("wet", span)
    else => state.accounts.put(bos, Account { allotted: 101 })
  })

  expect broken == if user_id == "manager" { "" } else { "only the manager sets up the district" }
}

fn broken_by_record(user_id: Str, stored: Turn, run: Run?) -> Text {
  broken_at(start + 200m, stored, user_id, state => { _ = state.record_run("turn", run) })
}

test "no farmer records a gate's times or changes a flag" {
  run = Run { opened: start, closed: start + 200m, draw: 30, recorded_by: "kim" }
  rule = "no farmer records a gate's times or changes a flag"
  expect broken_by_record("kim", anns_turn, run) == ""
  expect broken_by_record("ann", anns_turn, run) == rule
  expect broken_by_record("ann", Turn { ..anns_turn, run }, none) == rule
  expect broken_by("ann", state => state.flags.put(("a", "b"), start)) == rule
}

test "farmers book their own turns, and change nobody else's" {
  rule = "farmers book their own turns, and change nobody else's"
  cancelled = Withdrawal { at: start - 1ms, reason: :cancelled }
  expect broken_by("ann", state => { _ = state.withdraw_turn("turn", cancelled) }) == ""
  expect broken_by("bo", state => { _ = state.withdraw_turn("turn", cancelled) }) == rule
  expect broken_by(each("kim", "manager"), state => state.add_turn("new", anns_turn)) == rule
  expect broken_by("bo", state => state.turns.put("turn", Turn { ..anns_turn, account: bos }))
    == rule
}

test "a turn stays as a farmer booked it" {
  rule = "a turn stays as a farmer booked it"
  user_id = each("manager", "kim", "ann")
  for changed in [
    Turn { ..anns_turn, start: start + 1m },
    Turn { ..anns_turn, minutes: 11 },
    Turn { ..anns_turn, order: "order" },
  ] {
    expect broken_by(user_id, state => state.turns.put("turn", changed)) == rule
  }

  expect broken_by(user_id, state => state.turns.remove("turn")) == rule
  own = Turn { ..anns_turn, account: AccountId { ..anns, farmer: user_id, gate: "low" } }
  expect broken_by(user_id, state => state.turns.put("turn", own)) == rule
  if user_id != "ann" {
    expect broken_by(user_id, state => state.turns.put("new", own)) == rule
  }
}

test "a new turn is for a time to come" {
  expect broken_at(start, anns_turn, "ann", state => state.add_turn("new", anns_turn)) == ""
  expect broken_at(start + 1ms, anns_turn, "ann", state => state.add_turn("new", anns_turn))
    == "a turn stays as a farmer booked it"
}

const withdrawal_rule =
  "a turn is withdrawn before its start, or the manager cancels it before its opening"

const opening = Run { opened: start, closed: none, draw: 30, recorded_by: "kim" }

fn may_withdraw(user_id: Str, now: Moment, stored: Turn, withdrawal: Withdrawal) -> Bool {
  broken = broken_at(now, stored, user_id, state => { _ = state.withdraw_turn("turn", withdrawal) })
  expect broken == "" or broken == withdrawal_rule
  broken == ""
}

test "after its start a turn can only be cancelled by the manager, and a gatekeeper never can" {
  (now, reason) = (each(start - 1ms, start, start + 1h), each(turn.Reason.all))
  withdrawal = Withdrawal { at: now, reason }
  expect may_withdraw("ann", now, anns_turn, withdrawal) == (now < start and reason is :cancelled)
  expect may_withdraw("manager", now, anns_turn, withdrawal)
    == (now < start or reason is :cancelled)
  expect not may_withdraw("kim", now, anns_turn, withdrawal)
}

test "not even the manager withdraws a turn that has opened, or backdates or undoes a withdrawal" {
  now = each(start - 2ms, start)
  withdrawal = Withdrawal { at: now, reason: each(turn.Reason.all) }
  withdrawn = Turn { ..anns_turn, withdrawal: Withdrawal { at: start - 1m, reason: :cancelled } }
  expect not may_withdraw("manager", now, Turn { ..anns_turn, run: opening }, withdrawal)
  expect not may_withdraw("manager", now, withdrawn, withdrawal)
  expect not may_withdraw("manager", now + 1ms, anns_turn, withdrawal)
  expect broken_at(now, withdrawn, "manager", state => state.turns.put("turn", anns_turn))
    == withdrawal_rule
}

test "a record is signed and past, and only the manager corrects a closing or takes one back" {
  rule = "a record is signed and past, and only the manager corrects a closing or takes one back"
  closing = Run { ..opening, closed: start + 10m }
  (open, closed) = (Turn { ..anns_turn, run: opening }, Turn { ..anns_turn, run: closing })
  expect broken_by_record("kim", open, closing) == ""
  expect broken_by_record("kim", open, Run { ..closing, recorded_by: "manager" }) == rule
  expect broken_by_record("kim", open, Run { ..closing, closed: start + 201m }) == rule
  expect broken_by_record("kim", anns_turn, Run { ..opening, opened: start + 201m }) == rule

  corrected = Run { ..closing, closed: start + 5m }
  expect broken_by_record("kim", closed, corrected) == rule
  expect broken_by_record("manager", closed, Run { ..corrected, recorded_by: "manager" }) == ""
  expect broken_by_record("manager", closed, Run { ..opening, recorded_by: "manager" }) == rule

  for recorded in [open, closed] {
    expect broken_by_record("manager", recorded, none) == ""
    expect broken_by_record("kim", recorded, none) == rule
  }
}

test "no gatekeeper ends a turn before its start" {
  (user_id, now) = (each("kim", "manager"), each(start - 1ms, start))
  (run, withdrawal) = (
    each(none, some(Run { ..opening, opened: start - 9m })),
    each(none, some(Withdrawal { at: start - 10m, reason: :cancelled })),
  )

  closing = Run { opened: start - 9m, closed: start - 5m, draw: 30, recorded_by: user_id }
  broken = broken_at(now, Turn { ..anns_turn, run, withdrawal }, user_id, state => {
    _ = state.record_run("turn", closing)
  })

  is_allowed = user_id == "manager" or now == start or withdrawal is not none
  expect broken == if is_allowed { "" } else { "no gatekeeper ends a turn before its start" }
}

const ordered_turn = Turn { ..anns_turn, order: "order" }

test "only its farmer or the manager books an order's turn" {
  user_id = each("ann", "manager", "bo", "kim")
  expect broken_by(user_id, state => state.add_turn("new", ordered_turn))
    == if user_id is "ann" | "manager" {
      ""
    } else {
      "farmers book their own turns, and change nobody else's"
    }
}

test "an order's turn is as it was ordered, and within its farmer's minutes" {
  for new in [
    Turn { ..ordered_turn, account: bos },
    Turn { ..ordered_turn, minutes: 9 },
    Turn { ..ordered_turn, start: start + 15m },
    Turn { ..ordered_turn, start: start + 51m },
    Turn { ..ordered_turn, order: "cancelled" },
    Turn { ..ordered_turn, order: "missing" },
    Turn { account: bos, start, minutes: 101, order: "large" },
  ] {
    expect broken_by("manager", state => state.add_turn("new", new))
      == "an order's turn is as it was ordered, and within its farmer's minutes"
  }
}

test "an account has 2,000 turns at most" {
  (user_id, count) = (each("ann", "manager"), each(1_999, 2_000))
  var before = State {}
  before.accounts.put(anns, Account { allotted: 100_000 })
  before.orders.put("order", anns_order)
  for n in 0..count { before.add_turn("{n}", anns_turn) }

  role: Role = if user_id == "ann" { :farmer } else { :manager }
  var after = copy before, tx = saved_state.fake_tx(user_id, start, role.rank)
  after.add_turn("new", ordered_turn)
  saved_state.run_rules(before, after, edit tx)
  expect tx.broken_rule.map(rule => "{rule.text()}")
    == if count == 2_000 { some("an account has 2,000 turns at most") } else { none }
}

test "an order stays as its farmer made it" {
  rule = "an order stays as its farmer made it"
  user_id = each("ann", "manager", "bo", "kim")
  expect broken_by(user_id, state => state.orders.put("new", anns_order))
    == if user_id == "ann" { "" } else { rule }

  cancelled = Order { ..anns_order, is_cancelled: true }
  expect broken_by(user_id, state => state.orders.put("order", cancelled))
    == if user_id is "ann" | "manager" { "" } else { rule }
  expect broken_by(user_id, state => state.orders.put("order", Order { ..cancelled, minutes: 9 }))
    == rule
  expect broken_by(user_id, state => state.orders.put("cancelled", anns_order)) == rule
  expect broken_by(user_id, state => state.orders.remove("order")) == rule
}

test "a turn is paid for, from minutes that the farmer has" {
  expect broken_by("ann", state => state.turns.put("new", anns_turn))
    == "an account is charged for its turns"
  expect broken_by("ann", state => state.add_turn("new", Turn { ..anns_turn, minutes: 90 })) == ""
  expect broken_by("ann", state => state.add_turn("new", Turn { ..anns_turn, minutes: 91 }))
    == "no farmer overdraws an account"
}

test "a trade takes both farmers, and moves what it's worth" {
  expect broken_by("bo", state => accept(edit state, "offer", 50, 60)) == ""
  expect broken_by("ann", state => accept(edit state, "offer", 50, 60))
    == "a trade takes both farmers"
  expect broken_by("bo", state => state.trades.put("forged", offer)) == "a trade takes both farmers"
  expect broken_by("bo", state => accept(edit state, "offer", 49, 60))
    == "minutes only move by accepted trades"
  expect broken_by("bo", state => accept(edit state, "offer", 50, 61))
    == "minutes only move by accepted trades"
  expect broken_by("bo", state => accept(edit state, "generous", 50, 61))
    == "a trade is accepted at its worth"
}

test "the manager only withdraws an offer by giving its farmer a new token" {
  (name, token_hash) = (each("ann", "bo"), each(none, some(Text("ann")), some(Text("new"))))
  status = each(trade.Status.accepted, trade.Status.declined, trade.Status.withdrawn)
  broken = broken_by("manager", state => {
    state.people.put(name, Person { role: :farmer, token_hash })
    state.trades.put("offer", Trade { ..offer, status })
  })

  is_allowed = name == "ann" and token_hash == "new" and status is :withdrawn
  expect broken == if is_allowed { "" } else { "a trade takes both farmers" }
}
