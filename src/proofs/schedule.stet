// Why a schedule only has to be checked at a few moments, and at or below a new opening's gate.
part of schedule

pub proof fn flows_hold_steady(
  plan: Schedule,
  network: Canal,
  from: Moment,
  until: Moment,
  moment: Moment,
) {
  require from <= moment < until
  require every period in plan.supply { is_steady(period.span, from, until) }
  require every opening in plan.openings { is_steady(opening.span, from, until) }
  claim every stretch in 0..network.stretches.size {
    plan.flow(network, stretch, moment) == plan.flow(network, stretch, from)
  }

  prove plan.open_gates(network, moment) == plan.open_gates(network, from)
}

proof fn opening_only_affects_downstream(
  before: Schedule,
  after: Schedule,
  network: Canal,
  opening: Opening,
  stretch: Int,
  moment: Moment,
) {
  require opening.gate < network.gates.size and 0 <= stretch < network.stretches.size
  require after.supply == before.supply and after.openings == before.openings + [opening]
  claim if not (opening.span.covers(moment)
      and network.feeds(network.gates[opening.gate].stretch, stretch)) {
    after.flow(network, stretch, moment) == before.flow(network, stretch, moment)
  }

  (was_open, is_open) = (before.open_gates(network, moment), after.open_gates(network, moment))
  if not opening.span.covers(moment) {
    prove was_open == is_open
  } else if not network.feeds(network.gates[opening.gate].stretch, stretch) {
    canal.gate_only_affects_downstream(
      network,
      before.supply_at(moment),
      was_open,
      is_open,
      opening.gate,
      stretch,
    )
  }
}
