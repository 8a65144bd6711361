// A memory of when gates can't be booked. Many orders may ask about the same busy week, so its
// flows are worked out once, for all of their gates. A new turn only blocks more, so what's known
// stays true while orders are placed. A time that isn't known to be blocked may still be.
import ./canal { Canal }
import ./schedule { Schedule }
import ./span { Span }

pub type Blocked {
  wanted: Set<Size>,        // the gates that are worth remembering
  times: List<List<Span>>,  // by gate
}

pub fn Blocked.new(network: Canal, take wanted: Set<Size>) -> Blocked {
  Blocked { wanted, times: List.filled(network.gates.size, List<Span>()) }
}

// Learns when each wanted gate is taken or lacks water during `window`.
pub fn Blocked.survey(edit self, plan: Schedule, network: Canal, window: Span) {
  for piece in window.pieces(1h) { @scan(plan.during(piece), network, piece) }
}

// This reads the whole schedule at each change, so it's only given an hour's at a time.
fn Blocked.scan(edit self, plan: Schedule, network: Canal, window: Span) {
  var at = window.from
  while at < window.until {
    is_open = plan.gates_at(network, at)
    spare = network.spare_draws(plan.supply_at(at), is_open)
    steady = Span { from: at, until: plan.next_change(at, window.until) }
    for gate in @wanted {
      if is_open[gate] or network.gates[gate].draw.units > spare[network.gates[gate].stretch] {
        span.add(edit @times[gate], steady)
      }
    }

    at = steady.until
  }
}

// The first whole minute, from `from` on, at which a turn would meet nothing that's known.
pub fn Blocked.first_gap(edit self, gate: Size, from: Moment, length: Duration) -> Moment {
  @times[gate] = span.union(@times[gate])
  var start = from.round_up(1m)
  for taken in @times[gate] {
    if start + length <= taken.from { break }
    if taken.overlaps(Span { from: start, until: start + length }) {
      start = taken.until.round_up(1m)
    }
  }

  start
}
