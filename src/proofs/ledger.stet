// Why what's spare, and the worst case of a run of checks, can stand in for the flows themselves.
part of ledger

// Only what's known to be spare may differ.
pub spec fn Ledger.is_same_as(self, other: Ledger) -> Bool {
  identical(@network, other.network)
    and identical(@checks, other.checks)
    and identical(@given, other.given)
}

spec fn Trial.is_for(self, network: Canal) -> Bool {
  @gate < network.gates.size
    and @is_below.size == network.stretches.size
    and every at in 0..@is_below.size {
      @is_below[at] == network.feeds(network.gates[@gate].stretch, at)
    }
}

spec fn Crowd.is_for(self, network: Canal) -> Bool {
  @throughout.is_for(network) and every opening in @partly { opening.gate < network.gates.size }
}

spec fn Crowd.has_open(self, gate: Int, moment: Moment) -> Bool {
  require 0 <= gate < @throughout.is_open.size

  @throughout.is_open[gate] or schedule.has_open(@partly, gate, moment)
}

// Whether a crowd has just the `openings` and the gate that's `tried` open at this moment.
spec fn Crowd.is_at(self, network: Canal, openings: [Opening], tried: Int, moment: Moment) -> Bool {
  require @is_for(network)

  every gate in 0..network.gates.size {
    @has_open(gate, moment) == (gate == tried or schedule.has_open(openings, gate, moment))
  }
}

spec fn has_figure(known: Spare, network: Canal, i: Int) -> Bool {
  identical(known.network, network) and 0 <= i < known.checks
}

// Whether the figures at position `i` are true of this check.
spec fn has_spare(network: Canal, openings: [Opening], check: Check, known: Spare, i: Int) -> Bool {
  has_figure(known, network, i) and every at, stretch in network.stretches {
    known.at(at, i) <= 0
      or network.flow(check.supply, open_gates(network, openings, check.at), at)
        >= stretch.minimum.units + known.at(at, i)
  }
}

spec fn is_worst_case(
  network: Canal,
  openings: [Opening],
  check: Check,
  supply: Flow,
  is_open: [Bool],
) -> Bool {
  supply <= check.supply and is_open.size == network.gates.size and every gate in 0..is_open.size {
    if schedule.has_open(openings, gate, check.at) { is_open[gate] }
  }
}

proof fn spare_falls_by_the_draw(
  network: Canal,
  openings: [Opening],
  new: Opening,
  check: Check,
  was: Spare,
  known: Spare,
  i: Int,
) {
  require new.gate < network.gates.size and has_spare(network, openings, check, was, i)
  require has_figure(known, network, i)

  spec gate = network.gates[new.gate]

  require every at in 0..network.stretches.size {
    known.at(at, i)
      <= was.at(at, i)
        - if new.span.covers(check.at) and network.feeds(gate.stretch, at) {
          gate.draw.units
        } else {
          0
        }
  }

  claim has_spare(network, openings + [new], check, known, i)

  (before, after) =
    (open_gates(network, openings, check.at), open_gates(network, openings + [new], check.at))
  if not new.span.covers(check.at) {
    prove after == before
    return
  }

  prove every at in 0..network.stretches.size {
    network.flow(check.supply, after, at)
      >= network.flow(check.supply, before, at)
        - if network.feeds(gate.stretch, at) { gate.draw.units } else { 0 }
  } by {
    if network.feeds(gate.stretch, at) {
      canal.opening_takes_at_most_its_draw(network, check.supply, before, new.gate, at)
    } else {
      canal.gate_only_affects_downstream(network, check.supply, before, after, new.gate, at)
    }
  }
}

proof fn spare_draw_fits(
  network: Canal,
  openings: [Opening],
  gate: Int,
  check: Check,
  known: Spare,
  i: Int,
) {
  require 0 <= gate < network.gates.size and has_spare(network, openings, check, known, i)

  spec draw = network.gates[gate].draw.units

  require every at in 0..network.stretches.size {
    if network.feeds(network.gates[gate].stretch, at) { known.at(at, i) >= draw }
  }

  claim not is_short_with(network, openings, gate, check)

  was = open_gates(network, openings, check.at)
  prove every at in 0..network.stretches.size {
    network.flow(check.supply, was.with_item_at(gate, true), at)
      >= network.flow(check.supply, was, at) - draw
  } by {
    canal.opening_takes_at_most_its_draw(network, check.supply, was, gate, at)
  }
}

proof fn worst_case_has_least_spare(
  network: Canal,
  openings: [Opening],
  check: Check,
  supply: Flow,
  is_open: [Bool],
) {
  require is_worst_case(network, openings, check, supply, is_open)

  spec real = open_gates(network, openings, check.at)
  claim every at in 0..network.stretches.size {
    network.flow(supply, is_open, at) <= network.flow(check.supply, real, at)
  }

  prove every at in 0..network.stretches.size {
    network.flow(supply, is_open, at) <= network.flow(check.supply, real, at)
  } by {
    canal.worst_case_leaves_least(network, supply, is_open, check.supply, real, at)
  }
}

proof fn all_at_once_is_worst(
  network: Canal,
  openings: [Opening],
  tried: Int,
  crowd: Crowd,
  check: Check,
  supply: Flow,
  is_open: [Bool],
) {
  require 0 <= tried < network.gates.size
    and is_open.size == network.gates.size
    and supply <= check.supply
  require crowd.is_for(network) and crowd.is_at(network, openings, tried, check.at)
  require every gate in 0..is_open.size {
    is_open[gate]
      == (crowd.throughout.is_open[gate] or any opening in crowd.partly { opening.gate == gate })
  }

  claim is_worst_case(network, openings, check, supply, is_open)
  claim if is_short_with(network, openings, tried, check) {
    network.is_short_below(supply, is_open, tried)
  }

  real = open_gates(network, openings, check.at).with_item_at(tried, true)
  prove every at in 0..network.stretches.size {
    network.flow(supply, is_open, at) <= network.flow(check.supply, real, at)
  } by {
    canal.worst_case_leaves_least(network, supply, is_open, check.supply, real, at)
  }
}
