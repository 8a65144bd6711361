// The routes by which farmers trade minutes: one offers, and the other accepts.
import error
import json { Json }
import server/http { Created, Reply, Request, Response, SignedIn }
import server/saved_state { Tx }
import server/verbs { Verbs }
import ./access { Role }
import ./account { AccountId }
import ./line
import ./paging { Page, Paging }
import ./state { database, State }
import ./trade { Status, Terms, Trade }
import ./units { Minutes, Name }

const max_offers_per_account = 2_000

pub fn add_routes(edit router: http.Router<Text>) {
  router.write("POST /trades", offer)
  router.write("POST /trades/:id/accept", accept)
  router.write("POST /trades/:id/decline", decline)
  router.write("POST /trades/:id/withdraw", withdraw)
  router.read("GET /trades/:id", show)
  router.read("GET /seasons/:season/trades", list)
}

pub data TradeReply is Json {
  id: Text,
  season: Text,
  farmer: Text,
  gate: Text,
  minutes: Int,
  to_farmer: Text,
  to_gate: Text,
  to_minutes: Int,
  offered_at: Moment,
  status: Status,
}

fn describe(id: Str, held: Trade) -> TradeReply {
  Terms { giver, minutes, taker, to_minutes } = held.terms
  TradeReply {
    id,
    season: giver.season,
    farmer: giver.farmer,
    gate: giver.gate,
    minutes,
    to_farmer: taker.farmer,
    to_gate: taker.gate,
    to_minutes,
    offered_at: held.offered_at,
    status: held.status,
  }
}

// An offer holds no minutes, so this is checked when it's made and again when it's accepted.
fn check_can_give(state: State, giver: AccountId, minutes: Minutes, now: Moment) {
  held = state.accounts.get(giver)
    else fail error.conflict("The giver has no allotment at that gate.", code: "no_allotment")
  season = state.seasons.get(giver.season) else panic("an account is in a season")
  if season.until <= now {
    fail error.conflict("That season is over.", code: "season_over")
  }

  if held.balance() < minutes {
    fail error.conflict("The giver doesn't have that many minutes.", code: "not_enough_minutes")
  }
}

data Offer is Json { season: Name, gate: Name, minutes: Minutes, to_farmer: Name, to_gate: Name }

fn offer(caller: SignedIn<Text>, request: Request, given: Offer) -> Response {
  line.write(request, caller, (state, tx) => {
    access.permit(tx, :farm)
    giver = AccountId { season: given.season, farmer: tx.user_id, gate: given.gate }
    taker = AccountId { season: given.season, farmer: given.to_farmer, gate: given.to_gate }
    if giver == taker {
      fail error.conflict("That's the same allotment.", code: "same_allotment")
    }

    check_can_give(state, giver, given.minutes, tx.now)
    if not state.accounts.has(taker) {
      fail error.conflict("That farmer has no allotment at that gate.", code: "no_allotment")
    }

    if state.trades.count_by(it => it.giver, giver) >= max_offers_per_account {
      fail error.conflict("You've made too many offers from that gate.", code: "too_many_offers")
    }

    to_minutes = state.worth(giver.gate, given.minutes, taker.gate)
      else fail error.conflict("That's worth too many minutes there.", code: "too_large")
    if to_minutes == 0 {
      fail error.conflict("That's worth less than a minute there.", code: "too_small")
    }

    id = tx.new_id()
    new = Trade {
      terms: Terms { giver, minutes: given.minutes, taker, to_minutes },
      offered_at: tx.now,
    }

    state.trades.insert(id, new)
    Created(describe(id, new)).respond()
  })
}

// Gives an open offer its answer, if that answer is the caller's to give.
pub fn settle(edit state: State, tx: Tx, id: Str, status: Status) -> Trade {
  var held = error.found(state.trades.get(id))
  if not held.has_party(tx.user_id) { fail error.not_found() }
  if held.decider(status) != tx.user_id {
    fail error.forbidden("That's for the other farmer to do.", code: "not_allowed")
  }

  if held.status is not :offered {
    fail error.conflict("That offer is no longer open.", code: "not_offered")
  }

  held.status = status
  state.trades.put(id, held)
  held
}

fn accept(caller: SignedIn<Text>, request: Request, id: Str) -> Response {
  line.write(request, caller, (state, tx) => {
    access.permit(tx, :farm)
    accepted = settle(edit state, tx, id, :accepted)
    Terms { giver, minutes, taker, to_minutes } = accepted.terms
    check_can_give(state, giver, minutes, tx.now)

    // Someone whose token was revoked can't withdraw their offers, so those are held back.
    if state.people.get(giver.farmer)?.token_hash is none {
      fail error.conflict("The giver can no longer sign in.", code: "giver_revoked")
    }

    if state.worth(giver.gate, minutes, taker.gate) != to_minutes {
      fail error.conflict("The canal has changed since that was offered.", code: "terms_changed")
    }

    if not state.accounts.update(giver, held => { held.given += minutes })
        or not state.accounts.update(taker, held => { held.received += to_minutes }) {
      panic("a trade is between two accounts")
    }

    http.json_of(200, describe(id, accepted))
  })
}

fn decline(caller: SignedIn<Text>, request: Request, id: Str) -> Response {
  line.write(request, caller, (state, tx) => {
    access.permit(tx, :farm)
    http.json_of(200, describe(id, settle(edit state, tx, id, :declined)))
  })
}

fn withdraw(caller: SignedIn<Text>, request: Request, id: Str) -> Response {
  line.write(request, caller, (state, tx) => {
    access.permit(tx, :farm)
    http.json_of(200, describe(id, settle(edit state, tx, id, :withdrawn)))
  })
}

fn show(caller: SignedIn<Text>, request: Request, id: Str) -> TradeReply {
  database.read(request, state => trade_seen_by(state, caller, id))
}

pub fn trade_seen_by(state: State, caller: SignedIn<Text>, id: Str) -> TradeReply {
  held = error.found(state.trades.get(id))
  if not (access.sees_every_account(caller) or held.has_party(caller.id)) { fail error.not_found() }

  describe(id, held)
}

fn list(caller: SignedIn<Text>, request: Request, season: Str, paging: Paging) -> Page<TradeReply> {
  database.read(request, state => trades_seen_by(state, caller, season, paging))
}

pub fn trades_seen_by(
  state: State,
  caller: SignedIn<Text>,
  season: Str,
  paging: Paging,
) -> Page<TradeReply> {
  // Anyone but the manager is only shown trades that they gave or were offered.
  claim if succeeds and caller.role != Role.manager.rank {
    every item in result.items {
      (item.farmer == caller.id or item.to_farmer == caller.id)
        and state.trades.row(item.id) is some(held)
        and item == describe(item.id, held)
    }
  }

  if not state.seasons.has(season) { fail error.not_found("There's no such season.") }
  rows = if access.sees_every_account(caller) {
    state.trades.all_with_key(it => it.season, season)
  } else {
    state.trades.all_with_key(it => it.season_and_party, (season, caller.id))
  }

  page = rows.page(paging.cursor, paging.limit, describe)
  Page { items: page.items, next: page.next }
}
