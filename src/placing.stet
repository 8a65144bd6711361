// Finds times for orders, and books their turns. What's known to be blocked only says which starts
// to skip. A booking's own check decides whether a start fits.
import server/saved_state { Tx }
import ./blocked { Blocked }
import ./bookings
import ./canal { Canal, GatePositions }
import ./order { Order }
import ./schedule { Opening }
import ./span { Span, end_of_time }
import ./state { State }
import ./turn { Turn }

// What the orders of one change share.
type Placer { network: Canal, positions: GatePositions, blocked: Blocked }

fn Placer.new(state: State, gates: [Text]) -> Placer {
  network = state.canal()
  positions = network.gate_positions()
  blocked = Blocked(network, Set.of(gates.map(gate => positions.of(gate))))
  Placer { network, positions, blocked }
}

// The earliest whole minute at which this gate could be booked for `length`, all inside `window`.
fn Placer.earliest_start(
  edit self,
  state: State,
  gate: Size,
  length: Duration,
  window: Span,
  now: Moment,
) -> Moment? {
  var from = window.from, reach = length
  loop {
    start = @blocked.first_gap(gate, from, length)
    span = Span { from: start, until: start + length }
    if span.until > window.until { return none }
    if bookings.find_clash(state, @network, @positions, Opening { gate, span }, now) is none {
      return start
    }

    // Looking twice as far each time crosses a full week in a few steps, and spares an order that
    // fits early from reading the rest of its window.
    ahead = Span { from: start, until: min(start + reach, window.until) }
    @blocked.survey(state.schedule(@positions, :reserved, ahead, now), @network, ahead)
    reach *= 2
    from = start + 1m
  }
}

// Gives an order the earliest turn that fits and lies inside `limits`. Returns whether one did.
fn Placer.place(edit self, edit state: State, edit tx: Tx, id: Text, limits: Span) -> Bool {
  Order { account, minutes, windows, .. } = state.orders.get(id) else panic("the caller found it")
  held = state.accounts.get(account) else panic("an order is made from an account")
  if held.balance() < minutes or not bookings.has_turns_left(state, account) { return false }

  season = state.seasons.get(account.season) else panic("an account is in a season")
  allowed = season.intersection(limits).intersection(Span { from: tx.now, until: end_of_time })
  gate = @positions.of(account.gate)
  for window in windows {
    start =
      @earliest_start(state, gate, 1m * minutes, window.intersection(allowed), tx.now) else continue
    state.add_turn(tx.new_id(), Turn { account, start, minutes, order: id })
    return true
  }

  false
}

// Saves a new order, places it if some start fits, and returns its id.
pub fn add_order(edit state: State, edit tx: Tx, new: Order) -> Text {
  id = tx.new_id()
  state.orders.insert(id, new)
  var placer = Placer(state, [new.account.gate])
  _ = placer.place(edit state, edit tx, id, Span { from: tx.now, until: end_of_time })
  id
}
