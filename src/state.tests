// These tests break each rule on purpose. The routes never do, so nothing else would notice if a
// rule were weakened.
import ./canal { forked }
import ./supply { Period }

const start = Moment.epoch()
const anns = AccountId { season: "dry", farmer: "ann", gate: "top" }
const bos = AccountId { season: "dry", farmer: "bo", gate: "low" }
const anns_turn = Turn { account: anns, start, minutes: 10 }

const offer = Trade {
  terms: Terms { giver: anns, minutes: 50, taker: bos, to_minutes: 60 },
  offered_at: start,
}

// The rule that this person would break by this edit, or "" for none.
fn broken_by(user_id: Str, make_edit: fn(edit State)) -> Text {
  var before = State {}
  before.set_canal(forked)
  for id in [anns, bos] { before.accounts.put(id, Account { allotted: 100 }) }
  before.add_turn("turn", anns_turn)
  before.trades.put("offer", offer)
  before.trades.put("generous", Trade { ..offer, terms: Terms { ..offer.terms, to_minutes: 61 } })

  role: Role = match user_id {
    "manager" => :manager
    "kim" => :gatekeeper
    else => :farmer
  }

  var after = copy before, tx = saved_state.fake_tx(user_id, start, role.rank)
  make_edit(edit after)
  saved_state.run_rules(before, after, edit tx)
  tx.broken_rule.map(rule => "{rule.text()}") else ""
}

fn accept(edit state: State, id: Str, given: Int, received: Int) {
  _ = state.trades.update(id, row => { row.status = :accepted })
  _ = state.accounts.update(anns, held => { held.given += given })
  _ = state.accounts.update(bos, held => { held.received += received })
}

test "only the manager sets up the district" {
  (user_id, part_changed) = (each("manager", "kim", "bo"), each(0..5))
  span = Span { from: start, until: start + 1h }
  broken = broken_by(user_id, state => match part_changed {
    0 => state.people.put("cy", Person { role: :farmer, token_hash: none })
    1 => state.set_canal(Canal {})
    2 => state.supply.set(Period { span, flow: 1 })
    3 => state.seasons.put("wet", span)
    else => state.accounts.put(bos, Account { allotted: 101 })
  })

  expect broken == if user_id == "manager" { "" } else { "only the manager sets up the district" }
}

test "no farmer records a gate's times or changes a flag" {
  run = Run { opened: start, closed: start + 200m, draw: 30, recorded_by: "kim" }
  rule = "no farmer records a gate's times or changes a flag"
  expect broken_by("kim", state => { _ = state.record_run("turn", run) }) == ""
  expect broken_by("ann", state => { _ = state.record_run("turn", run) }) == rule
  expect broken_by("ann", state => state.flags.put(("a", "b"), start)) == rule
}

test "farmers book their own turns, and change nobody else's" {
  rule = "farmers book their own turns, and change nobody else's"
  cancelled = Withdrawal { at: start, reason: :cancelled }
  expect broken_by("ann", state => { _ = state.withdraw_turn("turn", cancelled) }) == ""
  expect broken_by("bo", state => { _ = state.withdraw_turn("turn", cancelled) }) == rule
  expect broken_by("kim", state => state.add_turn("new", anns_turn)) == rule
  expect broken_by("bo", state => state.turns.put("turn", Turn { ..anns_turn, account: bos }))
    == rule
}

test "a turn is paid for, from minutes that the farmer has" {
  expect broken_by("ann", state => state.turns.put("new", anns_turn))
    == "an account is charged for its turns"
  expect broken_by("ann", state => state.add_turn("new", Turn { ..anns_turn, minutes: 90 })) == ""
  expect broken_by("ann", state => state.add_turn("new", Turn { ..anns_turn, minutes: 91 }))
    == "no farmer overdraws an account"
}

test "a trade takes both farmers, and moves what it's worth" {
  expect broken_by("bo", state => accept(edit state, "offer", 50, 60)) == ""
  expect broken_by("ann", state => accept(edit state, "offer", 50, 60))
    == "a trade takes both farmers"
  expect broken_by("bo", state => state.trades.put("forged", offer)) == "a trade takes both farmers"
  expect broken_by("bo", state => accept(edit state, "offer", 49, 60))
    == "minutes only move by accepted trades"
  expect broken_by("bo", state => accept(edit state, "offer", 50, 61))
    == "minutes only move by accepted trades"
  expect broken_by("bo", state => accept(edit state, "generous", 50, 61))
    == "a trade is accepted at its worth"
}
