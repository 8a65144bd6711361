// Flags the turns that were shorted by a gate that was open outside its own turn.
import ./canal { Canal }
import ./schedule { Opening, Schedule }
import ./span { Span }
import ./state { State }
import ./turn { Turn }
import ./turns

// Whether an overrun keeps a turn from its water at this moment: it holds that turn's gate, or it
// draws at or above the turn's stretch while that can't feed its gates and keep its minimum.
spec fn shorts(
  plan: Schedule,
  network: Canal,
  overrun: Opening,
  due: Opening,
  moment: Moment,
) -> Bool {
  require overrun.gate < network.gates.size and due.gate < network.gates.size

  stretch = network.gates[due.gate].stretch
  overrun.span.covers(moment)
    and due.span.covers(moment)
    and (overrun.gate == due.gate
      or (network.feeds(network.gates[overrun.gate].stretch, stretch)
        and plan.is_short(network, stretch, moment)))
}

// For each of the turns that are due, the first moment at which the overrun shorts it.
fn first_shorted(
  plan: Schedule,
  network: Canal,
  overrun: Opening,
  dues: [Opening],
) -> List<Moment?> {
  require overrun.gate < network.gates.size and dues.all(due => due.gate < network.gates.size)
  claim result.size == dues.size
  claim every i in 0..dues.size {
    if result[i] is some(first) { shorts(plan, network, overrun, dues[i], first) }
  }

  claim every i in 0..dues.size {
    every moment: Moment {
      if shorts(plan, network, overrun, dues[i], moment) {
        result[i] is some(first) and first <= moment
      }
    }
  }

  is_downstream = network.downstream_of(network.gates[overrun.gate].stretch)
  var firsts: List<Moment?> = List.filled(dues.size, none), at = overrun.span.from
  while at < overrun.span.until {
    invariant overrun.span.from <= at and firsts.size == dues.size
    invariant every i in 0..dues.size {
      is_first_before(plan, network, overrun, dues[i], at, firsts[i])
    }

    flows = plan.flows_at(network, at)
    steady = Span { from: at, until: plan.next_change(at, overrun.span.until) }
    prove every moment: Moment {
      if steady.covers(moment) {
        every stretch in 0..flows.size { plan.flow(network, stretch, moment) == flows[stretch] }
      }
    } by {
      if steady.covers(moment) {
        schedule.flows_hold_steady(plan, network, at, steady.until, moment)
      }
    }

    for done, due in dues {
      if firsts[done] is not none or not due.span.overlaps(steady) { continue }
      stretch = network.gates[due.gate].stretch
      is_short =
        is_downstream[stretch] and flows[stretch] < network.stretches[stretch].minimum.units
      if is_short or due.gate == overrun.gate { firsts[done] = max(due.span.from, at) }
    }

    at = steady.until
  }

  firsts
}

// Whether `found` is the first moment before `limit` at which the overrun shorts the turn.
spec fn is_first_before(
  plan: Schedule,
  network: Canal,
  overrun: Opening,
  due: Opening,
  limit: Moment,
  found: Moment?,
) -> Bool {
  require overrun.gate < network.gates.size and due.gate < network.gates.size

  (if found is some(first) { first < limit and shorts(plan, network, overrun, due, first) })
    and every moment: Moment {
      if moment < limit and shorts(plan, network, overrun, due, moment) {
        found is some(first) and first <= moment
      }
    }
}

// Replaces the flags that name this turn as their cause.
fn flag_shorted_by(edit state: State, network: Canal, id: Str, cause: Turn, now: Moment) {
  proved require identical(network, state.canal())

  _ = state.flags.remove_range(:under(id))
  positions = network.gate_positions()

  // The work grows with the square of the turns in a span, and a gate may be forgotten for weeks.
  for span in cause.overruns().flat_map(overrun => overrun.pieces(12h)) {
    found = turns.during(state.turns, span, now)
    plan = state.schedule_of(found, positions, span, now)
    dues =
      found.map((_, other) => Opening { gate: positions.of(other.account.gate), span: other.due() })
    overrun = Opening { gate: positions.of(cause.account.gate), span }
    firsts = first_shorted(plan, network, overrun, dues)
    for at, other_id in found.keys() {
      if firsts[at] is some(first) and not state.flags.has((id, other_id)) {
        state.flags.insert((id, other_id), first)
      }
    }
  }
}

// Brings the flags up to date once a turn's record has been saved. Records can come in any order,
// so this also looks again at each overrun that the record may have made better or worse.
pub fn update(edit state: State, network: Canal, id: Str, before: Turn, after: Turn, now: Moment) {
  proved require identical(network, state.canal())

  unchanged = before.due().intersection(after.due())
  changed =
    (before.open_times(now) + after.open_times(now)).flat_map(span => span.outside(unchanged))

  var causes = Map<Text, Turn>()
  causes[id] = after
  for span in changed {
    for other_id, other in turns.during(state.turns, span, now) {
      if other.overruns().any(overrun => overrun.overlaps(span)) { causes[other_id] = other }
    }
  }

  for cause_id, cause in causes { flag_shorted_by(edit state, network, cause_id, cause, now) }
}
