// Lemmas that follow the water up the canal, a stretch at a time.
part of canal

// Opening more of the gates that feed a stretch never raises its flow.
proof fn more_gates_leave_less(network: Canal, supply: Flow, few: [Bool], more: [Bool], at: Int) {
  require few.size == network.gates.size and more.size == network.gates.size
  require 0 <= at < network.stretches.size
  require every gate in 0..few.size {
    if few[gate] and network.feeds(network.gates[gate].stretch, at) { more[gate] }
  }

  decreases at
  claim network.flow(supply, more, at) <= network.flow(supply, few, at)

  prove network.drawn(few, at) <= network.drawn(more, at)

  if network.stretches[at].parent is some(parent) {
    more_gates_leave_less(network, supply, few, more, parent)
  }
}

// Opening a gate takes just its draw from its own stretch, since what arrives there is unchanged.
proof fn opening_takes_its_draw(network: Canal, supply: Flow, was: [Bool], gate: Int) {
  require was.size == network.gates.size and 0 <= gate < was.size

  spec at = network.gates[gate].stretch
  spec opened = was.with_item_at(gate, true)
  spec extra = if was[gate] { 0 } else { network.gates[gate].draw.units }
  claim network.flow(supply, opened, at) == network.flow(supply, was, at) - extra

  prove network.drawn(opened, at) == network.drawn(was, at) + extra

  if network.stretches[at].parent is some(parent) {
    gate_only_affects_downstream(network, supply, was, opened, gate, parent)
  }
}

proof fn parent_feeds_too(network: Canal, parent: Int, branch: Int, at: Int) {
  require 0 <= branch < network.stretches.size and 0 <= at < network.stretches.size
  require network.stretches[branch].parent is some(above) and above == parent
  decreases at
  claim if network.feeds(branch, at) { network.feeds(parent, at) }

  if network.stretches[at].parent is some(next) { parent_feeds_too(network, parent, branch, next) }
}

proof fn marks_reach_the_top(network: Canal, marks: [Bool], top: Int, at: Int) {
  require marks.size == network.stretches.size and 0 <= top < marks.size and 0 <= at < marks.size
  require every branch in 0..marks.size {
    if marks[branch] and network.stretches[branch].parent is some(parent) { marks[parent] }
  }

  decreases at
  claim if marks[at] and network.feeds(top, at) { marks[top] }

  if network.stretches[at].parent is some(next) { marks_reach_the_top(network, marks, top, next) }
}
