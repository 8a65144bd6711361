// Finds times for orders, and books their turns. What's known to be blocked only says which starts
// to skip. A booking's own check decides whether a start fits.
part proofs/placing

import codec
import json { Json }
import server/saved_state { Tx }
import ./account { Account, AccountId }
import ./blocked { Blocked }
import ./canal { Canal, GatePositions }
import ./fitting
import ./order { Order }
import ./schedule { Opening }
import ./span { Span, end_of_time, is_on_a_minute }
import ./state { State, new_turns_have_water, new_turns_share_no_gate, orders_get_one_turn }
import ./turn { Turn }
import ./turns

// How long a farmer has to learn of a new start that the manager's placing chose.
const notice = 1h

// What the orders of one change share.
type Placer { network: Canal, positions: GatePositions, blocked: Blocked }

// Whether it has this canal, and all that it takes to be blocked really is.
spec fn Placer.is_for(self, state: State, now: Moment) -> Bool {
  identical(@network, state.canal())
    and @positions.are_for(@network)
    and if state.is_valid() {
      every gate in 0..@network.gates.size {
        every moment: Moment {
          if @blocked.knows(gate, moment) { state.is_blocked(gate, moment, now) }
        }
      }
    }
}

fn Placer.new(state: State, orders: [Order]) -> Placer {
  claim every now: Moment { result.is_for(state, now) }

  network = state.canal()
  positions = network.gate_positions()
  wanted = orders.map(ordered => Opening {
    gate: positions.of(ordered.account.gate),
    span: order.extent(ordered.windows),
  })

  blocked = Blocked(network, wanted)
  Placer { network, positions, blocked }
}

// Whether a turn would be on a whole minute and inside `window`, with its gate and its water free.
spec fn is_free(
  state: State,
  gate: Int,
  start: Moment,
  length: Duration,
  window: Span,
  now: Moment,
) -> Bool {
  require 0 <= gate < state.canal().gates.size

  span = Span { from: start, until: start + length }
  is_on_a_minute(start) and window.contains(span) and state.can_open(gate, span, now)
}

// The earliest whole minute at which this gate could be booked for `length`, all inside `window`.
fn Placer.earliest_start(
  edit self,
  state: State,
  gate: Size,
  length: Duration,
  window: Span,
  now: Moment,
) -> Moment? {
  require length > 0s and window.until < end_of_time
  proved require @is_for(state, now) and gate < @network.gates.size
  claim @is_for(state, now)
  claim if state.is_valid() and result is some(start) {
    is_free(state, gate, start, length, window, now)
  }

  claim if result is some(start) { window.contains(Span { from: start, until: start + length }) }
  claim if state.is_valid() {
    every other: Moment {
      if is_free(state, gate, other, length, window, now) {
        result is some(start) and start <= other
      }
    }
  }

  var from = window.from, reach = length
  loop {
    invariant @is_for(state, now) and window.from <= from
    invariant if state.is_valid() {
      every other: Moment {
        if other < from { not is_free(state, gate, other, length, window, now) }
      }
    }

    start = @blocked.first_gap(gate, from, length)
    span = Span { from: start, until: start + length }
    if span.until > window.until { return none }
    if fitting.find_clash(state, @network, @positions, Opening { gate, span }, now) is none {
      return start
    }

    // Looking twice as far each time crosses a full week in a few steps, and spares an order that
    // fits early from reading the rest of its window.
    ahead = Span { from: start, until: min(start + reach, window.until) }
    @blocked.survey(state.schedule(@positions, :reserved, ahead, now), @network, ahead)
    reach *= 2
    from = start + 1m
  }
}

// Whether a turn would be inside one of the order's windows, and pass the checks of a booking that
// aren't about its gate or its water, in the order's season.
spec fn passes_all_but_water(state: State, ordered: Order, start: Moment, now: Moment) -> Bool {
  span = Span { from: start, until: start + 1m * ordered.minutes }
  (any window in ordered.windows { window.contains(span) })
    and now <= start
    and state.seasons.row(ordered.account.season) is some(season)
    and season.contains(span)
    and state.accounts.row(ordered.account) is some(held)
    and held.balance() >= ordered.minutes
    and fitting.has_turns_left(state, ordered.account)
}

// Whether a start fits, with all of the turn inside `limits`.
spec fn fits_in(state: State, ordered: Order, start: Moment, limits: Span, now: Moment) -> Bool {
  gate = state.canal().position_of(ordered.account.gate) else return false
  passes_all_but_water(state, ordered, start, now)
    and is_free(state, gate, start, 1m * ordered.minutes, limits, now)
}

// The earliest start that fits, with all of the turn inside `limits`.
fn Placer.earliest_fit(
  edit self,
  state: State,
  ordered: Order,
  limits: Span,
  now: Moment,
) -> Moment? {
  proved require @is_for(state, now)
  claim @is_for(state, now)
  claim if result is some(start) { passes_all_but_water(state, ordered, start, now) }
  claim if state.is_valid() and result is some(start) {
    fits_in(state, ordered, start, limits, now)
  }

  claim if state.is_valid() {
    every other: Moment {
      if fits_in(state, ordered, other, limits, now) { result is some(start) and start <= other }
    }
  }

  Order { account, minutes, windows, .. } = ordered
  held = state.accounts.get(account) else panic("an order is made from an account")
  if held.balance() < minutes or not fitting.has_turns_left(state, account) { return none }

  season = state.seasons.get(account.season) else panic("an account is in a season")
  allowed = season.intersection(limits).intersection(Span { from: now, until: end_of_time })
  gate = @positions.of(account.gate)
  for done, window in windows {
    invariant if state.is_valid() {
      every other: Moment {
        every earlier in 0..done {
          not is_free(state, gate, other, 1m * minutes, windows[earlier].intersection(allowed), now)
        }
      }
    }

    if @earliest_start(state, gate, 1m * minutes, window.intersection(allowed), now)
        is some(start) {
      return start
    }
  }

  none
}

spec fn got_a_turn(before: State, after: State, order_id: Text) -> Bool {
  any id: Text {
    before.turns.row(id) is none and after.turns.row(id)?.order == order_id
  }
}

// Gives an order the earliest turn that fits and lies inside `limits`, if it's waiting and one
// does. The turn gets a new id, unless it's given one.
fn Placer.place(
  edit self,
  edit state: State,
  edit tx: Tx,
  id: Text,
  limits: Span,
  turn_id: Text? = none,
) -> Bool {
  proved require @is_for(state, tx.now)
  claim @is_for(state, tx.now)
  claim has_only_placed(old state, state, tx.now)
  claim every other: Text {
    got_a_turn(old state, state, other) == (result and other == id)
  }

  ordered = state.orders.get(id) else panic("the caller has just found that order")
  if state.order_status(id, ordered, tx.now) is not :waiting { return false }

  start = @earliest_fit(state, ordered, limits, tx.now) else return false
  new = Turn { account: ordered.account, start, minutes: ordered.minutes, order: id }
  gate = @positions.of(new.account.gate)
  new_id = turn_id else tx.new_id()
  fitting.add_without_clash(edit state, new_id, new, proof_only(gate), tx.now)
  true
}

// Saves a new order, places it if some start fits, and returns its id.
pub fn add_order(edit state: State, edit tx: Tx, new: Order) -> Text {
  // The store numbers its ids, and everyone can see a turn's. So this takes just one, as a booking
  // does. The order shares the 14 digits that ids are sorted by, and has its own for the rest.
  turn_id = tx.new_id()
  id = "{turn_id[..14]}{codec.hex(Random.bytes(9))}"
  state.orders.insert(id, new)
  var placer = Placer(state, [new])
  _ = placer.place(edit state, edit tx, id, Span { from: tx.now, until: end_of_time }, turn_id)
  id
}

// Ids of orders. Those `placed` are in the order of placing, and those still `waiting` oldest
// first.
pub data Placed is Json { placed: List<Text>, waiting: List<Text> }

// For the orders that have had a turn, the time of the latest, in the order that those were booked.
fn lost_times(state: State, ids: [Text]) -> List<(Text, Span)> {
  lost = ids.filter_map(id => (id, try turns.latest_of_order(state.turns, id)))
  lost.sorted_by(((_, (turn_id, _))) => turn_id[..]).map(((id, (_, held))) => (id, held.booked()))
}

// Tries these waiting orders, which are by id and oldest first.
pub fn place_orders(edit state: State, edit tx: Tx, waiting: Map<Text, Order>) -> Placed {
  claim has_only_placed(old state, state, tx.now)
  claim every id: Text { result.placed.has(id) == got_a_turn(old state, state, id) }
  claim every id: Text {
    result.waiting.has(id) == (waiting.has(id) and not result.placed.has(id))
  }

  ids = waiting.keys()
  with_notice = Span { from: tx.now + notice, until: end_of_time }
  var placer = Placer(state, waiting.values())
  var placed = Set<Text>()
  for (id, limits) in lost_times(state, ids) + ids.map(id => (id, with_notice)) {
    invariant placer.is_for(state, tx.now)
    invariant has_only_placed(old state, state, tx.now)
    invariant every other: Text { placed.has(other) == got_a_turn(old state, state, other) }

    if placer.place(edit state, edit tx, id, limits) { placed.add(id) }
  }

  Placed { placed: placed.keys(), waiting: ids.filter(id => not placed.has(id)) }
}
