// Lemmas that follow the water up the canal, a stretch at a time.
part of canal

// Opening or closing a gate changes no flow but those downstream of it.
pub proof fn gate_only_affects_downstream(
  network: Canal,
  supply: Flow,
  before: [Bool],
  after: [Bool],
  gate: Int,
  at: Int,
) {
  require before.size == network.gates.size and after.size == network.gates.size
  require 0 <= gate < network.gates.size and 0 <= at < network.stretches.size
  require every other in 0..before.size { other == gate or before[other] == after[other] }
  require not network.feeds(network.gates[gate].stretch, at)
  decreases at
  claim network.flow(supply, after, at) == network.flow(supply, before, at)

  prove network.drawn(after, at) == network.drawn(before, at)

  if network.stretches[at].parent is some(parent) {
    gate_only_affects_downstream(network, supply, before, after, gate, parent)
  }
}

// Opening more of the gates that feed a stretch never raises its flow.
proof fn more_gates_leave_less(network: Canal, supply: Flow, few: [Bool], more: [Bool], at: Int) {
  require few.size == network.gates.size and more.size == network.gates.size
  require 0 <= at < network.stretches.size
  require every gate in 0..few.size {
    if few[gate] and network.feeds(network.gates[gate].stretch, at) { more[gate] }
  }

  decreases at
  claim network.flow(supply, more, at) <= network.flow(supply, few, at)

  prove network.drawn(few, at) <= network.drawn(more, at)

  if network.stretches[at].parent is some(parent) {
    more_gates_leave_less(network, supply, few, more, parent)
  }
}

// A shortage lasts for as long as the open gates above it stay open, whatever the others do.
pub proof fn shortage_remains(
  network: Canal,
  supply: Flow,
  was: [Bool],
  is_open: [Bool],
  gate: Int,
) {
  require was.size == network.gates.size and is_open.size == network.gates.size
  require 0 <= gate < network.gates.size and network.is_short_below(supply, was, gate)
  require every other in 0..was.size {
    if was[other] and network.is_short_below(supply, was, other) { is_open[other] }
  }

  claim network.is_short_below(supply, is_open, gate)

  prove every at in 0..network.stretches.size {
    if network.flow(supply, was, at) < network.stretches[at].minimum.units {
      network.flow(supply, is_open, at) <= network.flow(supply, was, at)
    }
  } by {
    more_gates_leave_less(network, supply, was, is_open, at)
  }
}

// Opening a gate takes just its draw from its own stretch, since what arrives there is unchanged.
proof fn opening_takes_its_draw(network: Canal, supply: Flow, was: [Bool], gate: Int) {
  require was.size == network.gates.size and 0 <= gate < was.size

  spec at = network.gates[gate].stretch
  spec opened = was.with_item_at(gate, true)
  spec extra = if was[gate] { 0 } else { network.gates[gate].draw.units }
  claim network.flow(supply, opened, at) == network.flow(supply, was, at) - extra

  prove network.drawn(opened, at) == network.drawn(was, at) + extra

  if network.stretches[at].parent is some(parent) {
    gate_only_affects_downstream(network, supply, was, opened, gate, parent)
  }
}

proof fn parent_feeds_too(network: Canal, parent: Int, branch: Int, at: Int) {
  require 0 <= branch < network.stretches.size and 0 <= at < network.stretches.size
  require network.stretches[branch].parent is some(above) and above == parent
  decreases at
  claim if network.feeds(branch, at) { network.feeds(parent, at) }

  if network.stretches[at].parent is some(next) { parent_feeds_too(network, parent, branch, next) }
}

proof fn marks_reach_the_top(network: Canal, marks: [Bool], top: Int, at: Int) {
  require marks.size == network.stretches.size and 0 <= top < marks.size and 0 <= at < marks.size
  require every branch in 0..marks.size {
    if marks[branch] and network.stretches[branch].parent is some(parent) { marks[parent] }
  }

  decreases at
  claim if marks[at] and network.feeds(top, at) { marks[top] }

  if network.stretches[at].parent is some(next) { marks_reach_the_top(network, marks, top, next) }
}

// No flow is lower for having more water at the head and fewer gates open.
pub proof fn worst_case_leaves_least(
  network: Canal,
  low: Flow,
  more: [Bool],
  supply: Flow,
  few: [Bool],
  at: Int,
) {
  require few.size == network.gates.size and more.size == network.gates.size
  require 0 <= at < network.stretches.size and low <= supply
  require every gate in 0..few.size {
    if few[gate] { more[gate] }
  }

  decreases at
  claim network.flow(low, more, at) <= network.flow(supply, few, at)

  prove network.drawn(few, at) <= network.drawn(more, at)

  if network.stretches[at].parent is some(parent) {
    worst_case_leaves_least(network, low, more, supply, few, parent)
  }
}

// A stretch passes on no more than it gets, so no flow falls by more than a gate's draw.
pub proof fn opening_takes_at_most_its_draw(
  network: Canal,
  supply: Flow,
  was: [Bool],
  gate: Int,
  at: Int,
) {
  require was.size == network.gates.size
    and 0 <= gate < was.size
    and 0 <= at < network.stretches.size
  decreases at

  spec opened = was.with_item_at(gate, true)
  spec draw = network.gates[gate].draw.units
  claim network.flow(supply, opened, at) >= network.flow(supply, was, at) - draw

  if at == network.gates[gate].stretch {
    opening_takes_its_draw(network, supply, was, gate)
    return
  }

  stretch = network.stretches[at]
  if stretch.parent is some(parent) {
    opening_takes_at_most_its_draw(network, supply, was, gate, parent)
    fraction_falls_less(
      max(network.flow(supply, was, parent), 0),
      max(network.flow(supply, opened, parent), 0),
      draw,
      stretch.share * (whole - stretch.loss.units),
      max(network.shares_below(stretch.parent), 1) * whole,
    )
  }
}

proof fn fraction_falls_less(was: Int, left: Int, fall: Int, part: Int, divisor: Int) {
  require 0 <= was
    and 0 <= left
    and 0 <= fall
    and was - fall <= left
    and 0 <= part <= divisor
    and 0 < divisor
  claim was * part / divisor - fall <= left * part / divisor
}

// A stretch needs whatever leaves one of its branches with what that needs.
proof fn parent_needs_too(
  network: Canal,
  supply: Flow,
  is_open: [Bool],
  at: Int,
  parent: Int,
  needed: Int,
  needed_above: Int,
) {
  require is_open.size == network.gates.size and 0 <= at < network.stretches.size
  require network.stretches[at].parent is some(above) and above == parent
  require network.needs(supply, is_open, at, needed)

  spec stretch = network.stretches[at]
  spec kept = stretch.share * (whole - stretch.loss.units)
  spec divisor = max(network.shares_below(stretch.parent), 1) * whole
  spec arriving = needed + network.drawn(is_open, at)

  require network.flow(supply, is_open, at) < needed
    or (needed_above - 1) * kept < arriving * divisor

  claim network.needs(supply, is_open, parent, needed_above)

  prove every gate in 0..network.gates.size {
    opened = is_open.with_item_at(gate, true)
    if 0 <= network.flow(supply, opened, parent) < needed_above {
      network.flow(supply, opened, at) < needed
    }
  } by {
    opened = is_open.with_item_at(gate, true)
    more_gates_leave_less(network, supply, is_open, opened, at)
    too_little_arrives(network.flow(supply, opened, parent), needed_above, kept, divisor, arriving)
  }

  prove every low in 0..network.stretches.size {
    if network.feeds(at, low) { network.feeds(parent, low) }
  }
}

proof fn too_little_arrives(above: Int, enough: Int, part: Int, divisor: Int, wanted: Int) {
  require 0 < part and 0 < divisor
  claim if 0 <= above < enough and (enough - 1) * part < wanted * divisor {
    above * part / divisor < wanted
  }
}

// A gate that's blocked stays so when others open.
pub proof fn stays_blocked(network: Canal, supply: Flow, few: [Bool], more: [Bool], gate: Int) {
  require few.size == network.gates.size and more.size == few.size and 0 <= gate < few.size
  require every other in 0..few.size {
    if few[other] { more[other] }
  }

  claim if network.is_blocked(supply, few, gate) { network.is_blocked(supply, more, gate) }

  (was, is_open) = (few.with_item_at(gate, true), more.with_item_at(gate, true))
  if network.is_short_below(supply, was, gate) {
    shortage_remains(network, supply, was, is_open, gate)
  }
}
