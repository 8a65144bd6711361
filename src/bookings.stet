// The routes by which farmers book and cancel turns, and everyone reads the timetable.
import error
import json { Json }
import server/http { Created, Reply, Request, Response, SignedIn }
import server/verbs { Verbs }
import ./access
import ./fitting
import ./line
import ./paging { Page, PageSize }
import ./span { Span }
import ./state { database, State }
import ./turn { Turn, TurnMinutes, Withdrawal }
import ./turn_reply { TurnReply }
import ./units { Name }

pub fn add_routes(edit router: http.Router<Text>) {
  router.write("POST /turns", book)
  router.write("POST /turns/:id/cancel", cancel)
  router.read("GET /turns/:id", show)
  router.read("GET /seasons/:season/turns", list)
}

data Booking is Json { gate: Name, start: Moment, minutes: TurnMinutes }

fn turn_for(state: State, farmer: Str, booking: Booking) -> Turn {
  span = Span { from: booking.start, until: booking.start + 1m * booking.minutes }
  id = fitting.account_for(state, farmer, booking.gate, span, booking.minutes)
  if not fitting.has_turns_left(state, id) {
    fail error.conflict("You've booked too many turns at that gate.", code: "too_many_turns")
  }

  Turn { account: id, start: booking.start, minutes: booking.minutes }
}

fn book(caller: SignedIn<Text>, request: Request, booking: Booking) -> Response {
  line.write(request, caller, (state, tx) => {
    access.permit(tx, :farm)
    if booking.start < tx.now {
      fail error.conflict("A turn can't start in the past.", code: "in_the_past")
    }

    new = turn_for(state, tx.user_id, booking)
    id = tx.new_id()
    match fitting.try_to_add(edit state, id, new, tx.now) {
      none => Created(turn_reply.describe(state, id, new)).respond()
      some(clash) => turn_reply.refuse_for(clash, state.canal())
    }
  })
}

fn cancel(caller: SignedIn<Text>, request: Request, id: Str) -> Response {
  line.write(request, caller, (state, tx) => {
    access.permit(tx, :cancel)
    held = error.found(state.turns.get(id))
    if not access.is_manager(tx) {
      if held.account.farmer != tx.user_id {
        fail error.forbidden("That isn't your turn.", code: "not_allowed")
      }

      // Otherwise a farmer could use the water, and cancel before the gatekeeper had recorded it.
      if held.start <= tx.now {
        fail error.conflict("Only the manager can cancel a turn after its start.", code: "started")
      }
    }

    if held.status() is not :booked {
      fail error.conflict("That turn is no longer waiting to open.", code: "not_booked")
    }

    cancelled = state.withdraw_turn(id, Withdrawal { at: tx.now, reason: :cancelled })
    http.json_of(200, turn_reply.describe(state, id, cancelled))
  })
}

fn show(_: SignedIn<Text>, request: Request, id: Str) -> TurnReply {
  database.read(request, state => turn_reply.find_turn(state, id))
}

// `from` and `until` are limits on when a turn starts.
pub data Search is http.Query {
  farmer: Text?,
  gate: Text?,
  from: Moment?,
  until: Moment?,
  cursor: Text = "",
  limit: PageSize = 100,
}

fn list(_: SignedIn<Text>, request: Request, season: Str, search: Search) -> Page<TurnReply> {
  database.read(request, state => timetable(state, season, search))
}

pub fn timetable(state: State, season: Str, search: Search) -> Page<TurnReply> {
  if not state.seasons.has(season) { fail error.not_found("There's no such season.") }
  var rows = state.turns.all_by(it => it.season_and_start).under(season)
  if search.from is some(from) { rows = rows.from((season, from)) }
  if search.until is some(until) { rows = rows.before((season, until)) }
  page = rows.page(search.cursor, search.limit, (id, held) => {
    if search.farmer is some(farmer) and farmer != held.account.farmer { return none }
    if search.gate is some(gate) and gate != held.account.gate { return none }
    turn_reply.describe(state, id, held)
  })

  Page { items: page.items, next: page.next }
}
