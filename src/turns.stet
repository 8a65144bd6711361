// The table of turns, and how to find those that matter at some time.
part proofs/turns

import server/store
import ./account { AccountId }
import ./canal { Canal, GatePositions }
import ./schedule { Opening }
import ./span { Span }
import ./turn { Basis, Turn }

// This counts cancelled turns too, since they're kept.
pub const max_per_account = 2_000

// The ids are in the order that the turns were booked.
pub type Turns = store.Table<Text, Turn, store.InMemory, TurnIndexes>

pub data TurnIndexes {
  account: store.Index<AccountId>,
  season_and_start: store.Index<(Text, Moment)>,
  length_and_start: store.Index<(Int, Moment)>,
  open_since: store.Index<Moment>,
  recorded_gate: store.Index<Text>,
  order: store.Index<Text>,
}

// A span of class n lasts at most 4^n minutes, so it can only reach a moment if it starts at most
// that long before. One very long turn then doesn't make every search look far back.
const length_classes = 19

fn longest_of_class(class: Int) -> Duration {
  require 0 <= class < length_classes

  1m * (1 << (2 * class))
}

// A proof can only tell what an index holds if there's no loop here.
fn length_class(span: Span) -> Int {
  claim 0 <= result < length_classes and span.until - span.from <= longest_of_class(result)

  whole_minutes = max((span.until - span.from - 1us) / 1m, 0)
  (whole_minutes.bit_width() + 1) / 2
}

pub TurnIndexes is store.Indexes<Text, Turn> {
  fn add_keys(edit self, _id: Text, turn: Turn) {
    @account.add(turn.account)
    @season_and_start.add((turn.account.season, turn.start))
    @add_span(turn.due())
    if turn.ran() is some(ran) { @add_span(ran) }
    if turn.run is some(run) and run.closed is none { @open_since.add(run.opened) }
    if turn.run is not none { @recorded_gate.add(turn.account.gate) }
    if turn.order is some(order_id) { @order.add(order_id) }
  }
}

inline fn TurnIndexes.add_span(edit self, span: Span) {
  if not span.is_empty() { @length_and_start.add((length_class(span), span.from)) }
}

// The turns that have a span of this class which starts during `starts`.
fn of_class(turns: Turns, class: Int, starts: Span) -> List<Text> {
  claim every id: Text {
    every from: Moment {
      if starts.covers(from) and is_filed(turns, id, class, from) { result.has(id) }
    }
  }

  all = turns.all_by(it => it.length_and_start)
  prove every id: Text {
    every from: Moment {
      if is_filed(turns, id, class, from) { all.rows_left().has(id) }
    }
  }

  later = all.from((class, starts.from))
  prove every id: Text {
    every from: Moment {
      if starts.from <= from and is_filed(turns, id, class, from) { later.rows_left().has(id) }
    }
  }

  rows = later.before((class, starts.until))
  prove every id: Text {
    every from: Moment {
      if starts.from <= from < starts.until and is_filed(turns, id, class, from) {
        rows.rows_left().has(id)
      }
    }
  }

  rows.keys()
}

fn still_open(turns: Turns) -> List<Text> {
  claim every id: Text {
    if turns.row(id) is some(turn) and turn.status() is :open { result.has(id) }
  }

  // This holds of any table, but a proof only learns that `add_keys` ran by walking an index.
  claim every id: Text {
    if turns.row(id) is some(turn) { has_spans_filed(turns, id, turn) }
  }

  turns.all_by(it => it.open_since).keys()
}

fn fetch(edit found: Map<Text, Turn>, turns: Turns, ids: [Text]) {
  claim every id, turn in found { turns.row(id) == turn or (old found).get(id) == turn }
  claim every id, _ in old found { found.has(id) }
  claim every id in ids { found.has(id) }

  for id in ids {
    found[id] = turns.get(id) else panic("an index has only the table's rows")
  }
}

// Whether `found` is from the table, and leaves out no turn that reserves any of `span`.
pub spec fn are_found(turns: Turns, found: Map<Text, Turn>, span: Span, now: Moment) -> Bool {
  (every id, turn in found { turns.row(id) == turn }) and every id: Text {
    every moment: Moment {
      if turns.row(id) is some(turn) and span.covers(moment) and turn.reserves(moment, now) {
        found.has(id)
      }
    }
  }
}

// The turns that are due or open at some moment of `span`, by id.
pub fn during(turns: Turns, span: Span, now: Moment) -> Map<Text, Turn> {
  claim are_found(turns, result, span, now)

  var found = Map<Text, Turn>()
  fetch(edit found, turns, still_open(turns))
  for class in 0..length_classes {
    invariant every id, turn in found { turns.row(id) == turn }
    invariant every id: Text {
      if turns.row(id) is some(turn)
          and (turn.status() is :open or is_near(turns, id, span, class)) {
        found.has(id)
      }
    }

    starts = Span { from: span.from - longest_of_class(class), until: span.until }
    fetch(edit found, turns, of_class(turns, class, starts))
  }

  prove every id: Text {
    every moment: Moment {
      if turns.row(id) is some(turn) and span.covers(moment) and turn.reserves(moment, now) {
        found.has(id)
      }
    }
  } by {
    reserving_turn_is_near(turns, id, span, moment, now)
  }

  found.retain(
    (_, turn) => turn.open_times(:reserved, now).any(reserved => reserved.overlaps(span))
  )
  found
}

// The turns whose gates are open early, overdue, or although they were withdrawn, by id.
pub fn open_outside_their_time(turns: Turns, now: Moment) -> Map<Text, Turn> {
  claim every id, turn in result { turns.row(id) == turn }
  claim every id: Text {
    result.has(id)
      == (turns.row(id) is some(turn) and turn.status() is :open and not turn.is_due(now))
  }

  var found = Map<Text, Turn>()
  fetch(edit found, turns, still_open(turns))
  found.retain((_, turn) => turn.status() is :open and not turn.due().covers(now))
  found
}

// The turns that have a record at this gate, by id.
pub fn recorded_at(turns: Turns, gate: Text) -> Map<Text, Turn> {
  claim every id, turn in result { turns.row(id) == turn }
  claim every id: Text {
    if turns.row(id) is some(turn) and turn.account.gate == gate and turn.run is not none {
      result.has(id)
    }
  }

  var found = Map<Text, Turn>()
  fetch(edit found, turns, turns.all_with_key(it => it.recorded_gate, gate).keys())
  found
}

// The turns that an order has had, in the order that they were booked.
pub fn of_order(turns: Turns, order_id: Text) -> List<Turn> {
  claim every id: Text {
    if turns.row(id) is some(turn) and turn.order == order_id { result.has(turn) }
  }

  claim every turn in result {
    turn.order == order_id and any id: Text { turns.row(id) == turn }
  }

  turns.all_with_key(it => it.order, order_id).values()
}

// The last of those, and its id.
pub fn latest_of_order(turns: Turns, order_id: Text) -> (Text, Turn)? {
  id = try turns.all_with_key(it => it.order, order_id).keys().last()
  (id, turns.get(id) else panic("an index has only the table's rows"))
}

// Which gates count as open at `moment`, going by every turn in the table.
pub spec fn open_gates(
  turns: Turns,
  network: Canal,
  basis: Basis,
  moment: Moment,
  now: Moment,
) -> [Bool] {
  claim result.size == network.gates.size

  range_list(0, network.gates.size).map(gate => any id: Text {
    turns.row(id) is some(turn)
      and network.is_gate(turn.account.gate, gate)
      and turn.is_open(basis, moment, now)
  })
}

fn openings_of(turn: Turn, gate: Size, basis: Basis, now: Moment) -> List<Opening> {
  claim every other: Int {
    every moment: Moment {
      schedule.has_open(result, other, moment)
        == (other == gate and turn.is_open(basis, moment, now))
    }
  }

  turn.open_times(basis, now).map(span => Opening { gate, span })
}

pub fn openings(
  found: Map<Text, Turn>,
  network: ProofOnly<Canal>,
  positions: GatePositions,
  basis: Basis,
  now: Moment,
) -> List<Opening> {
  proved require positions.are_for(network)
  claim every gate: Int {
    every moment: Moment {
      schedule.has_open(result, gate, moment) == any _, turn in found {
        network.is_gate(turn.account.gate, gate) and turn.is_open(basis, moment, now)
      }
    }
  }

  var all = List<Opening>()
  for _, turn in found {
    invariant every gate: Int {
      every moment: Moment {
        schedule.has_open(all, gate, moment) == any id, done in found {
          not _rest.has(id)
            and network.is_gate(done.account.gate, gate)
            and done.is_open(basis, moment, now)
        }
      }
    }

    all.append(openings_of(turn, positions.of(turn.account.gate), basis, now))
  }

  all
}
