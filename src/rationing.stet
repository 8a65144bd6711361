// Who gives way when there's less water than the turns were booked for. At each moment that a flow
// would be short, the turns that draw from it give way, the last booked first, until it isn't.
import ./canal { Canal }
import ./schedule { Opening, Schedule }
import ./span { Span }
import ./supply { Period }

// A turn that has already opened can't be taken back, so only a gatekeeper can end it.
pub data Demand { opening: Opening, has_opened: Bool }

// Positions among the demands. Those that `must_close` have opened, and still leave a flow short.
pub data Outcome { gave_way: Set<Int> = Set(), must_close: Set<Int> = Set() }

// A flow can only fall when a gate opens or the supply changes.
fn moments_to_check(periods: [Period], demands: [Demand], window: Span) -> List<Moment> {
  var moments = demands.map(demand => demand.opening.span.from)
    + periods.flat_map(period => [period.span.from, period.span.until])
  moments.push(window.from)
  moments.retain(moment => window.covers(moment))
  moments.sort()
  moments.dedup()
  moments
}

// Those of the active demands that draw at or above a stretch that's short.
fn overdrawing(
  network: Canal,
  periods: [Period],
  demands: [Demand],
  active: [Int],
  moment: Moment,
) -> List<Int> {
  plan = Schedule { supply: periods, openings: active.map(at => demands[at].opening) }
  flows = plan.flows_at(network, moment)
  var feeds_shortage = List.filled(flows.size, false)
  for at, stretch in reverse network.stretches {
    if flows[at] < stretch.minimum.units { feeds_shortage[at] = true }
    if feeds_shortage[at] and stretch.parent is some(parent) { feeds_shortage[parent] = true }
  }

  active.filter(at => feeds_shortage[network.gates[demands[at].opening.gate].stretch])
}

// `periods` are in order of time, and `demands` in the order that they were booked.
pub fn ration(network: Canal, periods: [Period], demands: [Demand], window: Span) -> Outcome {
  var waiting = List.filled_by(demands.size, at => Int(at))
  waiting.sort_by(at => demands[at].opening.span.from)
  waiting.reverse()

  var outcome = Outcome {}, active = List<Int>()
  for moment in moments_to_check(periods, demands, window) {
    while waiting.last() is some(next) and demands[next].opening.span.from <= moment {
      active.push(next)
      _ = waiting.pop()
    }

    active.retain(at => demands[at].opening.span.covers(moment))
    current =
      periods[periods.partition_point(period => period.span.until <= moment)..].first_items(1)
    while not active.is_empty() {
      too_many = overdrawing(network, current, demands, active, moment)
      last_booked = too_many.filter(at => not demands[at].has_opened).max() else {
        outcome.must_close.extend(too_many)
        break
      }

      outcome.gave_way.add(last_booked)
      active.retain(at => at != last_booked)
    }
  }

  outcome
}
