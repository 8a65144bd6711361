// The routes for seasons, and for the minutes that farmers have in them.
import error
import json { Json }
import server/http { Request, Response, SignedIn }
import server/verbs { Verbs }
import ./access { Role }
import ./account { Account, AccountId }
import ./line
import ./paging { Page, Paging }
import ./span { Span }
import ./state { database, State }
import ./turn { Turn }
import ./units { Minutes, Name, Time }

pub fn add_routes(edit router: http.Router<Text>) {
  router.read("GET /seasons", list)
  router.write("PUT /seasons/:season", set_dates)
  router.write("PUT /seasons/:season/allotments/:farmer/:gate", allot)
  router.read("GET /seasons/:season/balances", list_balances)
}

data Dates is Json { from: Time, until: Time }
data SeasonReply is Json { name: Text, from: Moment, until: Moment }

fn describe(name: Str, span: Span) -> SeasonReply {
  SeasonReply { name, from: span.from, until: span.until }
}

fn list(_: SignedIn<Text>, request: Request, paging: Paging) -> Page<SeasonReply> {
  database.read(request, state => {
    page = state.seasons.all().page(paging.cursor, paging.limit, describe)
    Page { items: page.items, next: page.next }
  })
}

// A withdrawn turn may be left out, and then stays out even if its gate is recorded afterward.
fn is_left_out(held: Turn, earlier: Span, dates: Span) -> Bool {
  if held.status() is :cancelled | :gave_way { return false }
  earlier.contains(held.booked()) and not dates.contains(held.booked())
}

fn leaves_out_a_turn(state: State, season: Text, dates: Span) -> Bool {
  claim if not result and state.seasons.row(season) is some(was) {
    every id: Text {
      if state.turns.row(id) is some(held) and held.account.season == season {
        not is_left_out(held, was, dates)
      }
    }
  }

  earlier = state.seasons.get(season) else return false
  for row in state.turns.all_by(it => it.season_and_start).under(season) {
    invariant every id: Text {
      if state.turns.row(id) is some(held) and held.account.season == season {
        _rest.rows_left().has(id) or not is_left_out(held, earlier, dates)
      }
    }

    if is_left_out(row.value(), earlier, dates) { return true }
  }

  false
}

fn set_dates(caller: SignedIn<Text>, request: Request, season: Name, dates: Dates) -> Response {
  span = Span { from: dates.from, until: dates.until }
  if span.is_empty() {
    fail error.bad_request("It must end after it starts.", code: "bad_times")
  }

  line.write(request, caller, (state, tx) => {
    access.permit(tx, :manage)
    for other in state.seasons.all() {
      if other.key() != season and other.value().overlaps(span) {
        fail error.conflict("Another season has some of that time.", code: "seasons_overlap")
      }
    }

    if leaves_out_a_turn(state, season, span) {
      fail error.conflict("Some of its turns would be outside it.", code: "turns_outside")
    }

    state.seasons.put(season, span)
    http.json_of(200, describe(season, span))
  })
}

pub data BalanceReply is Json {
  farmer: Text,
  gate: Text,
  allotted: Int,
  received: Int,
  given: Int,
  charged: Int,
  balance: Int,
}

fn describe_balance(id: AccountId, held: Account) -> BalanceReply {
  Account { allotted, received, given, charged } = held
  BalanceReply {
    farmer: id.farmer,
    gate: id.gate,
    allotted,
    received,
    given,
    charged,
    balance: held.balance(),
  }
}

data Allotment is Json { minutes: Minutes }

fn allot(
  caller: SignedIn<Text>,
  request: Request,
  season: Str,
  farmer: Str,
  gate: Str,
  allotment: Allotment,
) -> Response {
  line.write(request, caller, (state, tx) => {
    access.permit(tx, :manage)
    if not state.seasons.has(season) { fail error.not_found("There's no such season.") }
    if state.people.get(farmer)?.role != :farmer { fail error.not_found("There's no such farmer.") }
    if state.canal().find_gate(gate) is none { fail error.not_found("There's no such gate.") }

    id = AccountId { season, farmer, gate }
    before = state.accounts.get(id) else Account {}
    after = Account { ..before, allotted: allotment.minutes }
    if after.allotted < before.allotted and after.balance() < 0 {
      fail error.conflict("Those minutes have been booked or traded.", code: "minutes_spent")
    }

    state.accounts.put(id, after)
    http.json_of(200, describe_balance(id, after))
  })
}

fn list_balances(
  caller: SignedIn<Text>,
  request: Request,
  season: Str,
  paging: Paging,
) -> Page<BalanceReply> {
  database.read(request, state => balances_seen_by(state, caller, season, paging))
}

pub fn balances_seen_by(
  state: State,
  caller: SignedIn<Text>,
  season: Str,
  paging: Paging,
) -> Page<BalanceReply> {
  // Anyone but the manager is only shown their own accounts.
  claim if succeeds and caller.role != Role.manager.rank {
    every item in result.items {
      any id: AccountId {
        id.farmer == caller.id
          and state.accounts.row(id) is some(held)
          and item == describe_balance(id, held)
      }
    }
  }

  if not state.seasons.has(season) { fail error.not_found("There's no such season.") }
  page = state.accounts_seen_by(caller, season).page(paging.cursor, paging.limit, describe_balance)
  Page { items: page.items, next: page.next }
}
