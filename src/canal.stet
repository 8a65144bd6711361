// The canal network, and the water that flows through it.
//
// The supply enters at the head. Along a stretch it first loses a fraction, and then the stretch's
// open gates draw from it. What's left is the stretch's flow, which divides among its branches by
// their shares.
part proofs/canal

import ./units { Flow, Fraction, Name, whole }

pub type Loss = Fraction where 0 <= it < 1
pub type Share = Int where 1 <= it <= 1_000
pub type Draw = Flow where it > 0

pub const max_stretches = 500
pub const max_gates = 2_000

// `parent` is the position of the stretch that feeds this one, or none if the head does.
pub data Stretch { name: Name, parent: Size?, share: Share, loss: Loss, minimum: Flow }

pub data Gate { name: Name, stretch: Size, draw: Draw }

// A parent comes before its branches, so the network has no loops.
pub data Canal { stretches: List<Stretch> = [], gates: List<Gate> = [] }
  where stretches.size <= max_stretches and gates.size <= max_gates,
    every at, stretch in stretches {
      if stretch.parent is some(parent) { parent < at }
    },
    every gate in gates { gate.stretch < stretches.size }

pub fn Canal.find_gate(self, name: Str) -> Size? { @gates.find_where(gate => gate.name == name) }

// For looking up the gates that accounts and turns name.
pub type GatePositions { by_name: Map<Text, Size> }

// No two gates of a layout have one name.
pub spec fn Canal.position_of(self, name: Str) -> Int? {
  claim if result is some(at) { 0 <= at < @gates.size and @gates[at].name == name }

  @gates.find_last_where(gate => gate.name == name)
}

pub spec fn Canal.is_gate(self, name: Str, gate: Int) -> Bool {
  @position_of(name) is some(found) and found == gate
}

pub spec fn GatePositions.are_for(self, network: Canal) -> Bool {
  every name, at in @by_name { network.is_gate(name, at) }
}

pub fn Canal.gate_positions(self) -> GatePositions {
  claim result.are_for(self)

  var by_name = Map<Text, Size>()
  for at, gate in @gates {
    invariant every name, last in by_name {
      last < at
        and @gates[last].name == name
        and every later in last + 1..at { @gates[later].name != name }
    }

    by_name[gate.name] = at
  }

  GatePositions { by_name }
}

pub fn GatePositions.of(self, name: Str) -> Size {
  @by_name.get(name) else panic("a gate that has accounts stays in the canal")
}

// The sum of the shares of the stretches that `parent` feeds.
spec fn Canal.shares_below(self, parent: Size?) -> Int {
  @stretches.sum(stretch => if stretch.parent == parent { stretch.share } else { 0 })
}

spec fn Canal.drawn(self, is_open: [Bool], at: Int) -> Int {
  require is_open.size == @gates.size

  range_list(0, @gates.size).sum(gate => {
    if is_open[gate] and @gates[gate].stretch == at { @gates[gate].draw.units } else { 0 }
  })
}

// What a stretch's flow is. The claims about bookings and flags are stated in terms of this.
pub spec fn Canal.flow(self, supply: Flow, is_open: [Bool], at: Int) -> Int {
  require is_open.size == @gates.size and 0 <= at < @stretches.size
  decreases at

  stretch = @stretches[at]
  above = if stretch.parent is some(parent) {
    max(@flow(supply, is_open, parent), 0)
  } else {
    supply.units
  }

  divisor = max(@shares_below(stretch.parent), 1) * whole
  above * (stretch.share * (whole - stretch.loss.units)) / divisor - @drawn(is_open, at)
}

// Whether the water in the stretch `at` has come through `top`, which may be the same stretch.
pub spec fn Canal.feeds(self, top: Int, at: Int) -> Bool {
  require 0 <= at < @stretches.size
  decreases at
  claim if result { top <= at }

  at == top or (@stretches[at].parent is some(parent) and @feeds(top, parent))
}

// Whether some flow at or below this gate is under its minimum.
pub spec fn Canal.is_short_below(self, supply: Flow, is_open: [Bool], gate: Int) -> Bool {
  require is_open.size == @gates.size and 0 <= gate < @gates.size

  any at in 0..@stretches.size {
    @feeds(@gates[gate].stretch, at) and @flow(supply, is_open, at) < @stretches[at].minimum.units
  }
}

// Whether a booking couldn't have this gate, since it's open already or would leave a flow short.
pub spec fn Canal.is_blocked(self, supply: Flow, is_open: [Bool], gate: Int) -> Bool {
  require is_open.size == @gates.size and 0 <= gate < @gates.size

  is_open[gate] or @is_short_below(supply, is_open.with_item_at(gate, true), gate)
}

// The head is fork 0, and the end of each stretch is the fork after that stretch's position.
fn Stretch.fork(self) -> Int {
  if @parent is some(parent) { parent + 1 } else { 0 }
}

// The sum of the branches' shares at each fork.
fn Canal.fork_shares(self) -> List<Int> {
  claim result.size == @stretches.size + 1
  claim every stretch in @stretches { result[stretch.fork()] == @shares_below(stretch.parent) }

  var shares = List.filled(@stretches.size + 1, 0)
  for stretch in @stretches { shares[stretch.fork()] += stretch.share }
  shares
}

// What the open gates draw from each stretch.
fn Canal.draws(self, is_open: [Bool]) -> List<Int> {
  require is_open.size == @gates.size
  claim result.size == @stretches.size
  claim every at in 0..result.size { result[at] == @drawn(is_open, at) }

  var draws = List.filled(@stretches.size, 0)
  for at, gate in @gates {
    if is_open[at] { draws[gate.stretch] += gate.draw.units }
  }

  draws
}

// Some open gates, with the sums that their flows need. It saves a caller who tries many sets of
// gates from adding those up each time.
pub type Load { pub readonly is_open: List<Bool>, draws: List<Int>, shares: List<Int> }

pub spec fn Load.is_for(self, network: Canal) -> Bool {
  @is_open.size == network.gates.size
    and @draws.size == network.stretches.size
    and @shares.size == network.stretches.size + 1
    and (every at in 0..@draws.size { @draws[at] == network.drawn(@is_open, at) })
    and every stretch in network.stretches {
      @shares[stretch.fork()] == network.shares_below(stretch.parent)
    }
}

pub fn Canal.load(self, is_open: [Bool]) -> Load {
  require is_open.size == @gates.size
  claim result.is_for(self) and result.is_open == is_open

  Load { is_open, draws: @draws(is_open), shares: @fork_shares() }
}

pub fn Load.open(edit self, network: Canal, gate: Size) {
  proved require @is_for(network) and gate < network.gates.size
  claim @is_for(network) and @is_open == (old @is_open).with_item_at(gate, true)

  if @is_open[gate] { return }
  @is_open[gate] = true
  @draws[network.gates[gate].stretch] += network.gates[gate].draw.units
}

// Each stretch's flow in millilitres a second, rounded down. It's negative where the open gates ask
// for more than arrives, and then nothing goes on to the branches.
pub fn Load.flows(self, network: Canal, supply: Flow) -> List<Int> {
  proved require @is_for(network)
  claim result.size == network.stretches.size
  claim every at in 0..result.size { result[at] == network.flow(supply, @is_open, at) }

  var flows = List<Int>()
  for at, stretch in network.stretches {
    above = if stretch.parent is some(parent) { max(flows[parent], 0) } else { supply.units }
    kept = stretch.share * (whole - stretch.loss.units)
    flows.push(above * kept / (@shares[stretch.fork()] * whole) - @draws[at])
  }

  flows
}

// Whether any gate that took this stretch's flow under `needed` would leave it, or one below,
// short.
spec fn Canal.needs(self, supply: Flow, is_open: [Bool], top: Int, needed: Int) -> Bool {
  require is_open.size == @gates.size and 0 <= top < @stretches.size

  every gate in 0..@gates.size {
    opened = is_open.with_item_at(gate, true)
    if @flow(supply, opened, top) < needed {
      any at in 0..@stretches.size {
        @feeds(top, at) and @flow(supply, opened, at) < @stretches[at].minimum.units
      }
    }
  }
}

// The flow that each stretch needs, so that neither it nor any stretch below it is short. Above one
// that's short already, it's only known to be more than the stretch has.
fn Load.needed_flows(self, network: Canal, supply: ProofOnly<Flow>, flows: [Int]) -> List<Int> {
  proved require @is_for(network) and flows.size == network.stretches.size
  proved require every at in 0..flows.size { flows[at] == network.flow(supply, @is_open, at) }
  claim result.size == flows.size
  claim every at in 0..result.size { network.needs(supply, @is_open, at, result[at]) }

  var needed = network.stretches.map(stretch => Int(stretch.minimum.units))
  for at, stretch in reverse network.stretches {
    invariant needed.size == flows.size
    invariant every top in 0..needed.size { network.needs(supply, @is_open, top, needed[top]) }

    parent = stretch.parent else continue
    needed_above = if flows[at] < needed[at] {
      flows[parent] + 1
    } else {
      kept = stretch.share * (whole - stretch.loss.units)
      ((needed[at] + @draws[at]) * (@shares[stretch.fork()] * whole)).ceil_div(kept)
    }

    proof parent_needs_too(network, supply, @is_open, at, parent, needed[at], needed_above)
    needed[parent] = max(needed[parent], needed_above)
  }

  needed
}

// The most that one more gate could draw from each stretch, and leave no flow at or below it short.
// It's negative where one is short already.
pub fn Canal.spare_draws(self, supply: Flow, is_open: [Bool]) -> List<Int> {
  require is_open.size == @gates.size
  claim result.size == @stretches.size
  claim every gate in 0..@gates.size {
    if @gates[gate].draw.units > result[@gates[gate].stretch] { @is_blocked(supply, is_open, gate) }
  }

  load = @load(is_open)
  flows = load.flows(self, supply)
  needed = load.needed_flows(self, proof_only(supply), flows)
  prove every gate in 0..@gates.size {
    at = @gates[gate].stretch
    if not is_open[gate] {
      @flow(supply, is_open.with_item_at(gate, true), at) == flows[at] - @gates[gate].draw.units
    }
  } by {
    opening_takes_its_draw(self, supply, is_open, gate)
  }

  List.filled_by(flows.size, at => flows[at] - needed[at])
}

pub fn Canal.flows(self, supply: Flow, is_open: [Bool]) -> List<Int> {
  require is_open.size == @gates.size
  claim result.size == @stretches.size
  claim every at in 0..result.size { result[at] == @flow(supply, is_open, at) }

  @load(is_open).flows(self, supply)
}

// The flow that a gate's stretch would have with that gate open, given the `flows` as they are.
pub fn Canal.flow_if_open(
  self,
  supply: ProofOnly<Flow>,
  is_open: [Bool],
  flows: [Int],
  gate: Size,
) -> Int {
  require is_open.size == @gates.size and flows.size == @stretches.size and gate < @gates.size
  proved require every at in 0..flows.size { flows[at] == @flow(supply, is_open, at) }
  claim result == @flow(supply, is_open.with_item_at(gate, true), @gates[gate].stretch)

  proof opening_takes_its_draw(self, supply, is_open, gate)
  flows[@gates[gate].stretch] - if is_open[gate] { 0 } else { @gates[gate].draw.units }
}

// Marks the stretches whose flows depend on `top`: itself, its branches, theirs, and so on.
pub fn Canal.downstream_of(self, top: Size) -> List<Bool> {
  claim result.size == @stretches.size
  claim every at in 0..result.size { result[at] == @feeds(top, at) }

  var marks = List<Bool>()
  for at, stretch in @stretches {
    marks.push(at == top or (stretch.parent is some(parent) and marks[parent]))
  }

  marks
}

// Marks the stretches that are under their minimum, and all those that feed one.
pub fn Canal.feeding_shortages(self, flows: [Int]) -> List<Bool> {
  require flows.size == @stretches.size
  claim result.size == @stretches.size
  claim every top in 0..result.size {
    result[top]
      == any at in 0..flows.size { @feeds(top, at) and flows[at] < @stretches[at].minimum.units }
  }

  var marks = List.filled(flows.size, false)
  for at, stretch in reverse @stretches {
    invariant every done in at..marks.size {
      (if flows[done] < @stretches[done].minimum.units { marks[done] })
        and if marks[done] and @stretches[done].parent is some(parent) { marks[parent] }
    }

    if flows[at] < stretch.minimum.units { marks[at] = true }
    if marks[at] and stretch.parent is some(parent) {
      prove every low in 0..flows.size {
        if @feeds(at, low) { @feeds(parent, low) }
      } by {
        parent_feeds_too(self, parent, at, low)
      }

      marks[parent] = true
    }
  }

  prove every top in 0..marks.size {
    every at in 0..marks.size {
      if marks[at] and @feeds(top, at) { marks[top] }
    }
  } by {
    marks_reach_the_top(self, marks, top, at)
  }

  marks
}
