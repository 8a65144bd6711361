// A memory of when gates can't be booked. Many orders may ask about the same busy week, so its
// flows are worked out once, for all of their gates. A new turn only blocks more, so what's known
// stays true while orders are placed. A time that isn't known to be blocked may still be.
import ./canal { Canal }
import ./schedule { Opening, Schedule }
import ./span { Span, any_covers, end_of_time, is_on_a_minute }

// Both are by gate. It only learns about a gate around the times when that's `wanted`, or a season
// of orders would fill the memory.
pub type Blocked { wanted: Map<Size, List<Span>>, times: List<List<Span>> }

pub spec fn Blocked.knows(self, gate: Int, moment: Moment) -> Bool {
  0 <= gate < @times.size and any_covers(@times[gate], moment)
}

// Whether all that it has learned since `earlier` is true of this schedule, during `window`.
pub spec fn Blocked.has_learned(
  self,
  earlier: Blocked,
  plan: Schedule,
  network: Canal,
  window: Span,
) -> Bool {
  every gate in 0..network.gates.size {
    every moment: Moment {
      if @knows(gate, moment) and not earlier.knows(gate, moment) {
        window.covers(moment)
          and network.is_blocked(plan.supply_at(moment), plan.open_gates(network, moment), gate)
      }
    }
  }
}

pub fn Blocked.new(network: Canal, openings: [Opening]) -> Blocked {
  claim every gate: Int {
    every moment: Moment { not result.knows(gate, moment) }
  }

  var wanted = Map<Size, List<Span>>()
  for opening in openings {
    span.add(edit wanted.get_or_insert(opening.gate, []), opening.span)
  }

  Blocked { wanted, times: List.filled(network.gates.size, List<Span>()) }
}

// Learns when the gates that are wanted during `window` are taken or lack water.
pub fn Blocked.survey(edit self, plan: Schedule, network: Canal, window: Span) {
  claim @has_learned(old self, plan, network, window)

  gates = @wanted.filter_map((gate, spans) => {
    if spans.any(wanted => wanted.overlaps(window)) { gate } else { none }
  })

  for piece in window.pieces(1h) { @scan(plan.during(piece), network, gates, piece) }
}

// This reads the whole schedule at each change, so it's only given an hour's at a time.
fn Blocked.scan(edit self, plan: Schedule, network: Canal, gates: [Size], window: Span) {
  claim @has_learned(old self, plan, network, window)

  var at = window.from
  while at < window.until {
    invariant window.from <= at and @has_learned(old self, plan, network, window)

    is_open = plan.gates_at(network, at)
    spare = network.spare_draws(plan.supply_at(at), is_open)
    steady = Span { from: at, until: plan.next_change(at, window.until) }
    prove every moment: Moment {
      if steady.covers(moment) {
        plan.supply_at(moment) == plan.supply_at(at) and plan.open_gates(network, moment) == is_open
      }
    }

    for gate in gates {
      invariant @has_learned(old self, plan, network, window)

      if is_open[gate] or network.gates[gate].draw.units > spare[network.gates[gate].stretch] {
        span.add(edit @times[gate], steady)
      }
    }

    at = steady.until
  }
}

// Whether a turn would meet a blocked time, on whichever whole minute of `starts` it began.
pub spec fn Blocked.rules_out(self, gate: Int, starts: Span, length: Duration) -> Bool {
  every start: Moment {
    if starts.covers(start) and is_on_a_minute(start) {
      any moment: Moment { start <= moment < start + length and @knows(gate, moment) }
    }
  }
}

// The first whole minute, from `from` on, at which a turn would meet nothing that's known.
pub fn Blocked.first_gap(edit self, gate: Size, from: Moment, length: Duration) -> Moment {
  claim from <= result and (is_on_a_minute(result) or result == end_of_time)
  claim @rules_out(gate, Span { from, until: result }, length)
  claim every other: Int {
    every moment: Moment { @knows(other, moment) == (old self).knows(other, moment) }
  }

  @times[gate] = span.union(@times[gate])
  var start = from.round_up(1m)
  for taken in @times[gate] {
    invariant @rules_out(gate, Span { from, until: start }, length)

    if start + length <= taken.from { break }
    if taken.overlaps(Span { from: start, until: start + length }) {
      start = taken.until.round_up(1m)
    }
  }

  start
}
