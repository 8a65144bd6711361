// Why the index by class of length finds every turn that matters, and what a new turn changes.
part of turns

// Whether the index has the turn under a span of this class that starts at `from`.
spec fn is_filed(turns: Turns, id: Text, class: Int, from: Moment) -> Bool {
  turns.rows_with(it => it.length_and_start, (class, from)).has(id)
}

spec fn has_spans_filed(turns: Turns, id: Text, turn: Turn) -> Bool {
  (if not turn.due().is_empty() {
    is_filed(turns, id, length_class(turn.due()), turn.due().from)
  })
    and if turn.ran() is some(ran) and not ran.is_empty() {
      is_filed(turns, id, length_class(ran), ran.from)
    }
}

// Whether the turn is filed under one of the first `classes` classes, near enough to reach `span`.
spec fn is_near(turns: Turns, id: Text, span: Span, classes: Int) -> Bool {
  require classes <= length_classes

  any class in 0..classes {
    any from: Moment {
      span.from - longest_of_class(class) <= from < span.until and is_filed(turns, id, class, from)
    }
  }
}

// So a search that looks back by each class's longest span misses nothing.
proof fn reserving_turn_is_near(turns: Turns, id: Text, span: Span, moment: Moment, now: Moment) {
  require if turns.row(id) is some(turn) { has_spans_filed(turns, id, turn) }
  claim if turns.row(id) is some(turn) and span.covers(moment) and turn.reserves(moment, now) {
    turn.status() is :open or is_near(turns, id, span, length_classes)
  }

  turn = turns.row(id) else return
  if not span.covers(moment) { return }

  // The turn is due then, or its gate ran then, and that span can't have started much earlier.
  if turn.due().covers(moment) {
    prove span.from - longest_of_class(length_class(turn.due())) <= turn.due().from
    prove is_near(turns, id, span, length_classes)
  } else if turn.ran() is some(ran) and ran.covers(moment) {
    prove span.from - longest_of_class(length_class(ran)) <= ran.from
    prove is_near(turns, id, span, length_classes)
  }
}

// A new turn opens its own gate, and no other.
pub proof fn new_turn_opens_its_gate(
  before: Turns,
  after: Turns,
  network: Canal,
  id: Str,
  new: Turn,
  gate: Int,
  moment: Moment,
  now: Moment,
) {
  require before.row(id) is none
    and after.row(id) == new
    and network.is_gate(new.account.gate, gate)
  require every other: Text { other == id or after.row(other) == before.row(other) }

  spec was_open = open_gates(before, network, :reserved, moment, now)
  claim open_gates(after, network, :reserved, moment, now)
    == if new.reserves(moment, now) { was_open.with_item_at(gate, true) } else { was_open }
}
