// Finds times for orders, and books their turns. What's known to be blocked only says which starts
// to skip. A booking's own check decides whether a start fits.
import json { Json }
import server/saved_state { Tx }
import ./blocked { Blocked }
import ./bookings
import ./canal { Canal, GatePositions }
import ./order { Order }
import ./schedule { Opening }
import ./span { Span, end_of_time }
import ./state { State }
import ./turn { Turn }
import ./turns

// How long a farmer has to learn of a new start that the manager's placing chose.
const notice = 1h

// What the orders of one change share.
type Placer { network: Canal, positions: GatePositions, blocked: Blocked }

fn Placer.new(state: State, gates: [Text]) -> Placer {
  network = state.canal()
  positions = network.gate_positions()
  blocked = Blocked(network, Set.of(gates.map(gate => positions.of(gate))))
  Placer { network, positions, blocked }
}

// The earliest whole minute at which this gate could be booked for `length`, all inside `window`.
fn Placer.earliest_start(
  edit self,
  state: State,
  gate: Size,
  length: Duration,
  window: Span,
  now: Moment,
) -> Moment? {
  var from = window.from, reach = length
  loop {
    start = @blocked.first_gap(gate, from, length)
    span = Span { from: start, until: start + length }
    if span.until > window.until { return none }
    if bookings.find_clash(state, @network, @positions, Opening { gate, span }, now) is none {
      return start
    }

    // Looking twice as far each time crosses a full week in a few steps, and spares an order that
    // fits early from reading the rest of its window.
    ahead = Span { from: start, until: min(start + reach, window.until) }
    @blocked.survey(state.schedule(@positions, :reserved, ahead, now), @network, ahead)
    reach *= 2
    from = start + 1m
  }
}

// Gives a waiting order the earliest turn that fits and lies inside `limits`, if there is one.
fn Placer.place(edit self, edit state: State, edit tx: Tx, id: Text, limits: Span) -> Bool {
  ordered = state.orders.get(id) else panic("the caller has just found that order")
  if state.order_status(id, ordered, tx.now) is not :waiting { return false }

  Order { account, minutes, windows, .. } = ordered
  held = state.accounts.get(account) else panic("an order is made from an account")
  if held.balance() < minutes or not bookings.has_turns_left(state, account) { return false }

  season = state.seasons.get(account.season) else panic("an account is in a season")
  allowed = season.intersection(limits).intersection(Span { from: tx.now, until: end_of_time })
  gate = @positions.of(account.gate)
  for window in windows {
    start =
      @earliest_start(state, gate, 1m * minutes, window.intersection(allowed), tx.now) else continue
    state.add_turn(tx.new_id(), Turn { account, start, minutes, order: id })
    return true
  }

  false
}

// Saves a new order, places it if some start fits, and returns its id.
pub fn add_order(edit state: State, edit tx: Tx, new: Order) -> Text {
  id = tx.new_id()
  state.orders.insert(id, new)
  var placer = Placer(state, [new.account.gate])
  _ = placer.place(edit state, edit tx, id, Span { from: tx.now, until: end_of_time })
  id
}

// Ids of orders. Those `placed` are in the order of placing, and those still `waiting` oldest
// first.
pub data Placed is Json { placed: List<Text>, waiting: List<Text> }

// For the orders that have had a turn, the time of the latest, in the order that those were booked.
fn lost_times(state: State, ids: [Text]) -> List<(Text, Span)> {
  lost = ids.filter_map(id => (id, try turns.latest_of_order(state.turns, id)))
  lost.sorted_by(((_, (turn_id, _))) => turn_id[..]).map(((id, (_, held))) => (id, held.booked()))
}

// Tries these waiting orders, which are by id and oldest first.
pub fn place_orders(edit state: State, edit tx: Tx, waiting: Map<Text, Order>) -> Placed {
  ids = waiting.keys()
  with_notice = Span { from: tx.now + notice, until: end_of_time }
  var placer = Placer(state, waiting.map((_, ordered) => ordered.account.gate))
  var placed = Set<Text>()
  for (id, limits) in lost_times(state, ids) + ids.map(id => (id, with_notice)) {
    if placer.place(edit state, edit tx, id, limits) { placed.add(id) }
  }

  Placed { placed: placed.keys(), waiting: ids.filter(id => not placed.has(id)) }
}
