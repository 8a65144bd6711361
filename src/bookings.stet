// The routes by which farmers book and cancel turns, and everyone reads the timetable.
import error
import json { Json }
import server/http { Created, Reply, Request, Response, SignedIn }
import server/verbs { Verbs }
import ./access
import ./account { AccountId }
import ./canal { Canal, GatePositions }
import ./line
import ./paging { Page, PageSize }
import ./schedule { Opening, Schedule, Shortage }
import ./span { Span }
import ./state { database, State }
import ./turn { Status, Turn, TurnMinutes, Withdrawal }
import ./turns
import ./units { Flow, Litres, Name }

pub fn add_routes(edit router: http.Router<Text>) {
  router.write("POST /turns", book)
  router.write("POST /turns/:id/cancel", cancel)
  router.read("GET /turns/:id", show)
  router.read("GET /seasons/:season/turns", list)
}

// The other turn, and the first moment at which one shorted the other.
pub data FlagReply { turn: Text, at: Moment }

pub data TurnReply is Json {
  id: Text,
  season: Text,
  farmer: Text,
  gate: Text,
  start: Moment,
  end: Moment,
  minutes: Int,
  status: Status,
  opened: Moment?,
  closed: Moment?,
  recorded_by: Text?,
  charged: Int,
  shorted: List<FlagReply>,
  shorted_by: List<FlagReply>,
}

pub fn describe(state: State, id: Str, held: Turn) -> TurnReply {
  AccountId { season, farmer, gate } = held.account
  TurnReply {
    id,
    season,
    farmer,
    gate,
    start: held.start,
    end: held.booked().until,
    minutes: held.minutes,
    status: held.status(),
    opened: held.run?.opened,
    closed: held.run?.closed,
    recorded_by: held.run?.recorded_by,
    charged: held.charge(),
    shorted: state.flags.all()
      .under(id)
      .to_list()
      .map(((ids, at)) => FlagReply { turn: ids.1, at }),
    shorted_by: state.flags
      .all_with_key(it => it.shorted, id)
      .to_list()
      .map(((ids, at)) => FlagReply { turn: ids.0, at }),
  }
}

data ShortageReply is Json {
  error: Text = "below_minimum_flow",
  message: Text,
  stretch: Text,
  at: Moment,
  flow: Litres,
  minimum_flow: Flow,
}

pub fn refuse_for(clash: Clash, network: Canal) -> Response {
  :short(shortage) = clash else fail error.conflict(
    "Another turn has that gate for some of that time.",
    code: "gate_taken",
  )
  stretch = network.stretches[shortage.stretch]
  flow = Litres.units(shortage.flow)
  message = "At {shortage.at}, the flow in {stretch.name} would be {flow} L/s, and its minimum is {stretch.minimum}."
  reply = ShortageReply {
    message,
    stretch: stretch.name,
    at: shortage.at,
    flow,
    minimum_flow: stretch.minimum,
  }

  http.json(409, json.encode(reply))
}

data Booking is Json { gate: Name, start: Moment, minutes: TurnMinutes }

// Fails unless the farmer has these minutes at the gate, in a season that holds all of `span`.
pub fn account_for(state: State, farmer: Str, gate: Str, span: Span, minutes: Int) -> AccountId {
  season = state.season_containing(span)
    else fail error.conflict("A turn must be inside one season.", code: "outside_season")
  id = AccountId { season, farmer, gate }
  held = state.accounts.get(id)
    else fail error.conflict("You have no allotment at that gate.", code: "no_allotment")
  if held.balance() < minutes {
    fail error.conflict("You don't have that many minutes.", code: "not_enough_minutes")
  }

  id
}

pub fn has_turns_left(state: State, id: AccountId) -> Bool {
  state.turns.count_by(it => it.account, id) < turns.max_per_account
}

fn turn_for(state: State, farmer: Str, booking: Booking) -> Turn {
  span = Span { from: booking.start, until: booking.start + 1m * booking.minutes }
  id = account_for(state, farmer, booking.gate, span, booking.minutes)
  if not has_turns_left(state, id) {
    fail error.conflict("You've booked too many turns at that gate.", code: "too_many_turns")
  }

  Turn { account: id, start: booking.start, minutes: booking.minutes }
}

pub type Clash = gate_taken | short(Shortage)

// A stretch's flow if this gate were open too, going by all of the stored turns and supply.
spec fn flow_with(state: State, gate: Int, stretch: Int, moment: Moment, now: Moment) -> Int {
  require 0 <= gate < state.canal().gates.size and 0 <= stretch < state.canal().stretches.size

  is_open = state.open_gates(:reserved, moment, now).with_item_at(gate, true)
  state.canal().flow(state.supply.at(moment), is_open, stretch)
}

spec fn would_short(state: State, gate: Int, stretch: Int, moment: Moment, now: Moment) -> Bool {
  require 0 <= gate < state.canal().gates.size and 0 <= stretch < state.canal().stretches.size

  network = state.canal()
  network.feeds(network.gates[gate].stretch, stretch)
    and flow_with(state, gate, stretch, moment, now) < network.stretches[stretch].minimum.units
}

// Why a gate can't be opened for this time, if it can't.
pub fn find_clash(
  state: State,
  network: Canal,
  positions: GatePositions,
  opening: Opening,
  now: Moment,
) -> Clash? {
  proved require identical(network, state.canal()) and positions.are_for(network)
  proved require opening.gate < network.gates.size
  spec gate = opening.gate
  spec stretches = network.stretches.size

  // A booking is only refused for a reason that's true.
  claim if state.is_valid() and result is some(:gate_taken) {
    any moment: Moment {
      opening.span.covers(moment) and state.open_gates(:reserved, moment, now)[gate]
    }
  }

  claim if state.is_valid() and result is some(:short(found)) {
    found.stretch < stretches
      and opening.span.covers(found.at)
      and would_short(state, gate, found.stretch, found.at, now)
      and found.flow == flow_with(state, gate, found.stretch, found.at, now)
  }

  // No reason is missed, and a shortage is the first.
  claim if state.is_valid() and result is not some(:gate_taken) {
    every moment: Moment {
      if opening.span.covers(moment) { not state.open_gates(:reserved, moment, now)[gate] }
    }
  }

  claim if state.is_valid() and result is not some(:gate_taken) {
    every moment: Moment {
      every stretch in 0..stretches {
        if opening.span.covers(moment) and would_short(state, gate, stretch, moment, now) {
          result is some(:short(found)) and found.at <= moment
        }
      }
    }
  }

  claim if state.is_valid() { (result is none) == state.can_open(gate, opening.span, now) }

  var plan = state.schedule(positions, :reserved, opening.span, now)
  prove if state.is_valid() {
    every moment: Moment {
      if opening.span.covers(moment) {
        state.open_gates(:reserved, moment, now)[gate]
          == schedule.has_open(plan.openings, gate, moment)
      }
    }
  }

  if plan.openings.first_where(
    other => other.gate == opening.gate and other.span.overlaps(opening.span)
  ) is some(other) {
    prove schedule.has_open(plan.openings, gate, max(other.span.from, opening.span.from))
    return :gate_taken
  }

  :short(try plan.admit(network, opening))
}

// Adds a new turn that has been found not to clash.
pub fn add_without_clash(
  edit state: State,
  id: Str,
  new: Turn,
  gate: ProofOnly<Size>,
  now: Moment,
) {
  proved require new.withdrawal is none
    and new.run is none
    and state.canal().is_gate(new.account.gate, gate)
  proved require if state.is_valid() { state.can_open(gate, new.booked(), now) }
  claim (old state).turns.row(id) is none and state.turns.row(id) == new
  claim state.turns.differs_only_at((old state).turns, id)
  claim if (old state).is_valid() {
    state.has_water_for(new, old state, now) and state.has_no_new_shortage(old state, now)
  }

  claim state.blocks_all_that(old state, now)

  spec network = state.canal()
  state.add_turn(id, new)
  prove every moment: Moment {
    state.open_gates(:reserved, moment, now)
      == if new.is_due(moment) {
        (old state).open_gates(:reserved, moment, now).with_item_at(gate, true)
      } else {
        (old state).open_gates(:reserved, moment, now)
      }
  } by {
    turns.new_turn_opens_its_gate(
      (old state).turns,
      state.turns,
      network,
      id,
      new,
      gate,
      moment,
      now,
    )
  }

  prove every moment: Moment {
    every stretch in 0..network.stretches.size {
      if not network.feeds(network.gates[gate].stretch, stretch) {
        state.is_short(stretch, moment, now) == (old state).is_short(stretch, moment, now)
      }
    }
  } by {
    canal.gate_only_affects_downstream(
      network,
      state.supply.at(moment),
      (old state).open_gates(:reserved, moment, now),
      state.open_gates(:reserved, moment, now),
      gate,
      stretch,
    )
  }

  prove every other in 0..network.gates.size {
    every moment: Moment {
      if (old state).is_blocked(other, moment, now) { state.is_blocked(other, moment, now) }
    }
  } by {
    canal.stays_blocked(
      network,
      state.supply.at(moment),
      (old state).open_gates(:reserved, moment, now),
      state.open_gates(:reserved, moment, now),
      other,
    )
  }
}

// Adds a new turn, unless it clashes with what's already booked.
fn try_to_add(edit state: State, id: Str, new: Turn, now: Moment) -> Clash? {
  proved require new.withdrawal is none and new.run is none
  claim if (old state).is_valid() and result is none { state.has_water_for(new, old state, now) }
  claim if (old state).is_valid() { state.has_no_new_shortage(old state, now) }

  network = state.canal()
  positions = network.gate_positions()
  opening = Opening { gate: positions.of(new.account.gate), span: new.booked() }
  if find_clash(state, network, positions, opening, now) is some(clash) { return clash }
  add_without_clash(edit state, id, new, proof_only(opening.gate), now)
  none
}

fn book(caller: SignedIn<Text>, request: Request, booking: Booking) -> Response {
  line.write(request, caller, (state, tx) => {
    access.permit(tx, :farm)
    if booking.start < tx.now {
      fail error.conflict("A turn can't start in the past.", code: "in_the_past")
    }

    new = turn_for(state, tx.user_id, booking)
    id = tx.new_id()
    match try_to_add(edit state, id, new, tx.now) {
      none => Created(describe(state, id, new)).respond()
      some(clash) => refuse_for(clash, state.canal())
    }
  })
}

fn cancel(caller: SignedIn<Text>, request: Request, id: Str) -> Response {
  line.write(request, caller, (state, tx) => {
    access.permit(tx, :cancel)
    held = error.found(state.turns.get(id))
    if not access.is_manager(tx) {
      if held.account.farmer != tx.user_id {
        fail error.forbidden("That isn't your turn.", code: "not_allowed")
      }

      // Otherwise a farmer could use the water, and cancel before the gatekeeper had recorded it.
      if held.start <= tx.now {
        fail error.conflict("Only the manager can cancel a turn after its start.", code: "started")
      }
    }

    if held.status() is not :booked {
      fail error.conflict("That turn is no longer waiting to open.", code: "not_booked")
    }

    cancelled = state.withdraw_turn(id, Withdrawal { at: tx.now, reason: :cancelled })
    http.json_of(200, describe(state, id, cancelled))
  })
}

fn show(_: SignedIn<Text>, request: Request, id: Str) -> TurnReply {
  database.read(request, state => find_turn(state, id))
}

pub fn find_turn(state: State, id: Str) -> TurnReply {
  describe(state, id, error.found(state.turns.get(id)))
}

// `from` and `until` are limits on when a turn starts.
pub data Search is http.Query {
  farmer: Text?,
  gate: Text?,
  from: Moment?,
  until: Moment?,
  cursor: Text = "",
  limit: PageSize = 100,
}

fn list(_: SignedIn<Text>, request: Request, season: Str, search: Search) -> Page<TurnReply> {
  database.read(request, state => timetable(state, season, search))
}

pub fn timetable(state: State, season: Str, search: Search) -> Page<TurnReply> {
  if not state.seasons.has(season) { fail error.not_found("There's no such season.") }
  var rows = state.turns.all_by(it => it.season_and_start).under(season)
  if search.from is some(from) { rows = rows.from((season, from)) }
  if search.until is some(until) { rows = rows.before((season, until)) }
  page = rows.page(search.cursor, search.limit, (id, held) => {
    if search.farmer is some(farmer) and farmer != held.account.farmer { return none }
    if search.gate is some(gate) and gate != held.account.gate { return none }
    describe(state, id, held)
  })

  Page { items: page.items, next: page.next }
}
