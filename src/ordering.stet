// The routes by which farmers order water, and leave it to the service to find the time.
import error
import json { Json }
import server/http { Created, Reply, Request, Response, SignedIn }
import server/saved_state { Tx }
import server/verbs { Verbs }
import ./access { Role }
import ./fitting
import ./line { LongWrite }
import ./order { Order, Status, Windows }
import ./paging { Page, PageSize }
import ./placing
import ./span { Span }
import ./state { database, State }
import ./turn { TurnMinutes }
import ./turn_reply { TurnReply }
import ./turns
import ./units { Name }

const max_orders_per_account = 2_000
const max_waiting_per_account = 20

pub fn add_routes(edit router: http.Router<Text>) {
  // An order may read its week a few times over, where a booking reads it once.
  router.with(http.Options { cpu: 10s }, group => {
    // allow(mass-assignment): a Span is just a window's two ends, which the farmer chooses.
    group.write("POST /orders", make)
  })

  LongWrite.placing.add_routes(edit router, group => {
    group.write("POST /seasons/:season/orders/place", place)
  })

  router.write("POST /orders/:id/cancel", cancel)
  router.read("GET /orders/:id", show)
  router.read("GET /seasons/:season/orders", list)
}

pub data OrderReply {
  id: Text,
  farmer: Text,
  gate: Text,
  minutes: Int,
  windows: List<Span>,
  status: Status,
  turn: TurnReply?,
}

pub OrderReply is Json { writes_null = true }

fn describe(state: State, id: Text, ordered: Order, now: Moment) -> OrderReply {
  OrderReply {
    id,
    farmer: ordered.account.farmer,
    gate: ordered.account.gate,
    minutes: ordered.minutes,
    windows: ordered.windows,
    status: state.order_status(id, ordered, now),
    turn: turns.latest_of_order(state.turns, id)
      .map(((turn_id, held)) => turn_reply.describe(state, turn_id, held)),
  }
}

data NewOrder is Json { gate: Name, minutes: TurnMinutes, windows: Windows }

fn make(caller: SignedIn<Text>, request: Request, given: NewOrder) -> Response {
  NewOrder { gate, minutes, windows } = given
  if order.fault_in(windows, minutes) is some(fault) {
    fail error.bad_request(fault, code: "bad_windows")
  }

  line.write(request, caller, (state, tx) => {
    access.permit(tx, :farm)
    if not order.has_room(windows, minutes, tx.now) {
      fail error.conflict("No window still has room for the turn.", code: "in_the_past")
    }

    account = fitting.account_for(state, tx.user_id, gate, order.extent(windows), minutes)
    if state.orders.count_by(it => it.account, account) >= max_orders_per_account
        or state.count_orders(account, :waiting, tx.now) >= max_waiting_per_account {
      fail error.conflict("You have too many orders at that gate.", code: "too_many_orders")
    }

    new = Order { account, minutes, windows }
    id = placing.add_order(edit state, edit tx, new)
    Created(describe(state, id, new, tx.now)).respond()
  })
}

// With no ids, it's all of the season's orders.
data Selection is Json { orders: List<Text>? }

fn place(caller: SignedIn<Text>, request: Request, season: Str, given: Selection) -> Response {
  LongWrite.placing.write(request, caller, (state, tx) => {
    access.permit(tx, :manage)
    waiting = waiting_among(state, season, given, tx.now)
    http.json_of(200, placing.place_orders(edit state, edit tx, waiting))
  })
}

// By id, oldest first.
fn waiting_among(state: State, season: Str, given: Selection, now: Moment) -> Map<Text, Order> {
  if not state.seasons.has(season) { fail error.not_found("There's no such season.") }
  ids = given.orders?.sorted() else state.orders.all_with_key(it => it.season, season).keys()
  var waiting = Map<Text, Order>()
  for id in ids {
    ordered = error.found(state.orders.get(id))
    if ordered.account.season != season { fail error.not_found() }
    if state.order_status(id, ordered, now) is :waiting { waiting[id] = ordered }
  }

  waiting
}

fn cancel(caller: SignedIn<Text>, request: Request, id: Str) -> Response {
  line.write(request, caller, (state, tx) => {
    access.permit(tx, :cancel)
    cancelled = cancel_waiting(edit state, tx, id)
    http.json_of(200, describe(state, id, cancelled, tx.now))
  })
}

// Cancels an order, if it's waiting and is the caller's to cancel.
pub fn cancel_waiting(edit state: State, tx: Tx, id: Str) -> Order {
  var ordered = error.found(state.orders.get(id))
  if not (access.is_manager(tx) or ordered.account.farmer == tx.user_id) { fail error.not_found() }
  if state.order_status(id, ordered, tx.now) is not :waiting {
    fail error.conflict("That order isn't waiting.", code: "not_waiting")
  }

  ordered.is_cancelled = true
  state.orders.put(id, ordered)
  ordered
}

fn show(caller: SignedIn<Text>, request: Request, id: Str) -> OrderReply {
  now = Clock.now()
  database.read(request, state => order_seen_by(state, caller, id, now))
}

pub fn order_seen_by(state: State, caller: SignedIn<Text>, id: Str, now: Moment) -> OrderReply {
  ordered = error.found(state.orders.get(id))
  if not (access.sees_every_account(caller) or ordered.account.farmer == caller.id) {
    fail error.not_found()
  }

  describe(state, id, ordered, now)
}

pub data Search is http.Query { status: Status?, cursor: Text = "", limit: PageSize = 100 }

fn list(caller: SignedIn<Text>, request: Request, season: Str, search: Search) -> Page<OrderReply> {
  now = Clock.now()
  database.read(request, state => orders_seen_by(state, caller, season, search, now))
}

fn describe_if_wanted(
  state: State,
  id: Text,
  ordered: Order,
  wanted: Status?,
  now: Moment,
) -> OrderReply? {
  if wanted is some(status) and status != state.order_status(id, ordered, now) { return none }
  describe(state, id, ordered, now)
}

pub fn orders_seen_by(
  state: State,
  caller: SignedIn<Text>,
  season: Str,
  search: Search,
  now: Moment,
) -> Page<OrderReply> {
  // Anyone but the manager is only shown their own orders.
  claim if succeeds and caller.role != Role.manager.rank {
    every item in result.items {
      any id: Text {
        state.orders.row(id) is some(ordered)
          and ordered.account.farmer == caller.id
          and describe_if_wanted(state, id, ordered, search.status, now) == item
      }
    }
  }

  if not state.seasons.has(season) { fail error.not_found("There's no such season.") }
  rows = if access.sees_every_account(caller) {
    state.orders.all_with_key(it => it.season, season)
  } else {
    state.orders.all_with_key(it => it.season_and_farmer, (season, caller.id))
  }

  page = rows.page(search.cursor, search.limit, (id, ordered) => {
    describe_if_wanted(state, id, ordered, search.status, now)
  })

  Page { items: page.items, next: page.next }
}
