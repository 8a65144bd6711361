// The routes by which farmers book and cancel turns, and everyone reads the timetable.
import error
import json { Json }
import server/http { Created, Reply, Request, Response, SignedIn }
import server/verbs { Verbs }
import ./access
import ./account { AccountId }
import ./canal { Canal }
import ./paging { Page, PageSize }
import ./schedule { Opening, Schedule, Shortage }
import ./span { Span }
import ./state { database, State }
import ./turn { Status, Turn, TurnMinutes, Withdrawal }
import ./units { Flow, Litres, Name }

// This counts cancelled turns too, since they're kept.
const max_turns_per_account = 2_000

pub fn add_routes(edit router: http.Router<Text>) {
  router.write("POST /turns", book)
  router.write("POST /turns/:id/cancel", cancel)
  router.read("GET /turns/:id", show)
  router.read("GET /seasons/:season/turns", list)
}

// The other turn, and the first moment at which one shorted the other.
pub data FlagReply { turn: Text, at: Moment }

pub data TurnReply is Json {
  id: Text,
  season: Text,
  farmer: Text,
  gate: Text,
  start: Moment,
  end: Moment,
  minutes: Int,
  status: Status,
  opened: Moment?,
  closed: Moment?,
  recorded_by: Text?,
  charged: Int,
  shorted: List<FlagReply>,
  shorted_by: List<FlagReply>,
}

pub fn describe(state: State, id: Str, held: Turn) -> TurnReply {
  AccountId { season, farmer, gate } = held.account
  TurnReply {
    id,
    season,
    farmer,
    gate,
    start: held.start,
    end: held.booked().until,
    minutes: held.minutes,
    status: held.status(),
    opened: held.run?.opened,
    closed: held.run?.closed,
    recorded_by: held.run?.recorded_by,
    charged: held.charge(),
    shorted: state.flags.all()
      .under(id)
      .to_list()
      .map(((ids, at)) => FlagReply { turn: ids.1, at }),
    shorted_by: state.flags
      .all_with_key(it => it.shorted, id)
      .to_list()
      .map(((ids, at)) => FlagReply { turn: ids.0, at }),
  }
}

data ShortageReply is Json {
  error: Text = "below_minimum_flow",
  message: Text,
  stretch: Text,
  at: Moment,
  flow: Litres,
  minimum_flow: Flow,
}

fn refuse_for(shortage: Shortage, network: Canal) -> Response {
  stretch = network.stretches[shortage.stretch]
  flow = Litres.units(shortage.flow)
  message = "At {shortage.at}, the flow in {stretch.name} would be {flow} L/s, and its minimum is {stretch.minimum}."
  reply = ShortageReply {
    message,
    stretch: stretch.name,
    at: shortage.at,
    flow,
    minimum_flow: stretch.minimum,
  }

  http.json(409, json.encode(reply))
}

data Booking is Json { gate: Name, start: Moment, minutes: TurnMinutes }

// Fails unless the farmer has the minutes for this turn, in a season that holds all of it.
fn turn_for(state: State, farmer: Str, booking: Booking) -> Turn {
  span = Span { from: booking.start, until: booking.start + 1m * booking.minutes }
  season = state.season_containing(span)
    else fail error.conflict("A turn must be inside one season.", code: "outside_season")
  id = AccountId { season, farmer, gate: booking.gate }
  held = state.accounts.get(id)
    else fail error.conflict("You have no allotment at that gate.", code: "no_allotment")
  if held.balance() < booking.minutes {
    fail error.conflict("You don't have that many minutes.", code: "not_enough_minutes")
  }

  if state.turns.count_by(it => it.account, id) >= max_turns_per_account {
    fail error.conflict("You've booked too many turns at that gate.", code: "too_many_turns")
  }

  Turn { account: id, start: booking.start, minutes: booking.minutes }
}

fn book(caller: SignedIn<Text>, request: Request, booking: Booking) -> Response {
  database.write(request, caller, (state, tx) => {
    access.permit(tx, :farm)
    if booking.start < tx.now {
      fail error.conflict("A turn can't start in the past.", code: "in_the_past")
    }

    new = turn_for(state, tx.user_id, booking)
    network = state.canal()
    positions = network.gate_positions()
    gate = positions.of(booking.gate)
    span = new.booked()
    var plan = state.schedule(positions, span, tx.now)
    if plan.openings.any(other => other.gate == gate and other.span.overlaps(span)) {
      fail error.conflict("Another turn has that gate for some of that time.", code: "gate_taken")
    }

    if plan.admit(network, Opening { gate, span }) is some(shortage) {
      return refuse_for(shortage, network)
    }

    id = tx.new_id()
    state.add_turn(id, new)
    Created(describe(state, id, new)).respond()
  })
}

fn cancel(caller: SignedIn<Text>, request: Request, id: Str) -> Response {
  database.write(request, caller, (state, tx) => {
    access.permit(tx, :cancel)
    held = error.found(state.turns.get(id))
    if not access.is_manager(tx) {
      if held.account.farmer != tx.user_id {
        fail error.forbidden("That isn't your turn.", code: "not_allowed")
      }

      // Otherwise a farmer could use the water, and cancel before the gatekeeper had recorded it.
      if held.start <= tx.now {
        fail error.conflict("Only the manager can cancel a turn after its start.", code: "started")
      }
    }

    if held.status() is not :booked {
      fail error.conflict("That turn is no longer waiting to open.", code: "not_booked")
    }

    cancelled = state.withdraw_turn(id, Withdrawal { at: tx.now, reason: :cancelled })
    http.json_of(200, describe(state, id, cancelled))
  })
}

fn show(_: SignedIn<Text>, request: Request, id: Str) -> TurnReply {
  database.read(request, state => describe(state, id, error.found(state.turns.get(id))))
}

// `from` and `until` are limits on when a turn starts.
data Search is http.Query {
  farmer: Text?,
  gate: Text?,
  from: Moment?,
  until: Moment?,
  cursor: Text = "",
  limit: PageSize = 100,
}

fn list(_: SignedIn<Text>, request: Request, season: Str, search: Search) -> Page<TurnReply> {
  database.read(request, state => {
    if not state.seasons.has(season) { fail error.not_found("There's no such season.") }
    var rows = state.turns.all_by(it => it.season_and_start).under(season)
    if search.from is some(from) { rows = rows.from((season, from)) }
    if search.until is some(until) { rows = rows.before((season, until)) }
    page = rows.page(search.cursor, search.limit, (id, held) => {
      if search.farmer is some(farmer) and farmer != held.account.farmer { return none }
      if search.gate is some(gate) and gate != held.account.gate { return none }
      describe(state, id, held)
    })

    Page { items: page.items, next: page.next }
  })
}
