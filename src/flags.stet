// Flags the turns that were shorted by a gate that was open outside its own turn.
import ./canal { Canal }
import ./schedule { Opening, Schedule }
import ./state { State }
import ./turn { Turn }
import ./turns

// Whether an overrun keeps a turn from its water at this moment: it holds that turn's gate, or it
// draws at or above the turn's stretch while that can't feed its gates and keep its minimum.
spec fn shorts(
  plan: Schedule,
  network: Canal,
  overrun: Opening,
  due: Opening,
  moment: Moment,
) -> Bool {
  require overrun.gate < network.gates.size and due.gate < network.gates.size

  stretch = network.gates[due.gate].stretch
  overrun.span.covers(moment)
    and due.span.covers(moment)
    and (overrun.gate == due.gate
      or (network.feeds(network.gates[overrun.gate].stretch, stretch)
        and plan.is_short(network, stretch, moment)))
}

fn first_shorted(plan: Schedule, network: Canal, overrun: Opening, due: Opening) -> Moment? {
  require overrun.gate < network.gates.size and due.gate < network.gates.size
  claim if result is some(first) { shorts(plan, network, overrun, due, first) }
  claim every moment: Moment {
    if shorts(plan, network, overrun, due, moment) { result is some(first) and first <= moment }
  }

  both = overrun.span.intersection(due.span)
  if both.is_empty() { return none }
  if overrun.gate == due.gate { return both.from }

  stretch = network.gates[due.gate].stretch
  if not network.downstream_of(network.gates[overrun.gate].stretch)[stretch] { return none }
  is_watched = List.filled_by(network.stretches.size, at => at == stretch)
  plan.first_shortage(network, is_watched, both)?.at
}

// Replaces the flags that name this turn as their cause.
fn flag_shorted_by(edit state: State, network: Canal, id: Str, cause: Turn, now: Moment) {
  _ = state.flags.remove_range(:under(id))
  positions = network.gate_positions()
  for span in cause.overruns() {
    overrun = Opening { gate: positions.of(cause.account.gate), span }
    others = turns.during(state.turns, span, now)
    plan = Schedule {
      supply: state.supply.during(span),
      openings: turns.openings(others, positions, now),
    }

    for other_id, other in others {
      if other_id == id or state.flags.has((id, other_id)) { continue }
      due = Opening { gate: positions.of(other.account.gate), span: other.due() }
      if first_shorted(plan.during(due.span), network, overrun, due) is some(at) {
        state.flags.insert((id, other_id), at)
      }
    }
  }
}

// Brings the flags up to date once a turn's record has been saved. Records can come in any order,
// so this also looks again at each overrun that the record may have made better or worse.
pub fn update(edit state: State, network: Canal, id: Str, before: Turn, after: Turn, now: Moment) {
  unchanged = before.due().intersection(after.due())
  changed =
    (before.open_times(now) + after.open_times(now)).flat_map(span => span.outside(unchanged))

  var causes = Map<Text, Turn>()
  causes[id] = after
  for span in changed {
    for other_id, other in turns.during(state.turns, span, now) {
      if other.overruns().any(overrun => overrun.overlaps(span)) { causes[other_id] = other }
    }
  }

  for cause_id, cause in causes { flag_shorted_by(edit state, network, cause_id, cause, now) }
}
