// The openings that have been given water so far, and whether another would fit beside them.
//
// Working out the flows at every moment of every turn would take minutes in a busy season. So the
// ledger remembers where there's water to spare, and tries the worst case of a whole run of moments
// before it looks at any one of them.
part proofs/ledger

import ./canal { Canal, Gate, Load }
import ./schedule { Opening }
import ./spare { Doubt, Spare }
import ./timeline { Timeline }
import ./units { Flow }

// A moment at which the flows matter, and the supply then.
pub data Check { at: Moment, supply: Flow }

// At each check, each stretch is above its minimum by at least its figure in `spare`. If that isn't
// positive, it says nothing, and only hints at how busy the canal is.
pub type Ledger {
  pub readonly network: Canal,
  pub readonly checks: List<Check>,
  pub readonly given: Timeline,
  spare: Spare,
  all_shut: Load,
}
  claim are_in_order(@checks) and @all_shut.is_for(@network)
  claim identical(@spare.network, @network) and @spare.checks == @checks.size
  claim every is_open in @all_shut.is_open { not is_open }
  claim every opening in @given.all { opening.gate < @network.gates.size }
  claim every i in 0..@checks.size { has_spare(@network, @given.all, @checks[i], @spare, i) }

pub spec fn are_in_order(checks: [Check]) -> Bool {
  every j in 0..checks.size {
    every i in 0..j { checks[i].at <= checks[j].at }
  }
}

pub spec fn open_gates(network: Canal, openings: [Opening], moment: Moment) -> [Bool] {
  claim result.size == network.gates.size

  range_list(0, network.gates.size).map(gate => schedule.has_open(openings, gate, moment))
}

// Whether a flow at or below this gate would be short, if it were open beside the `openings`.
pub spec fn is_short_with(network: Canal, openings: [Opening], gate: Int, check: Check) -> Bool {
  require 0 <= gate < network.gates.size

  is_open = open_gates(network, openings, check.at).with_item_at(gate, true)
  network.is_short_below(check.supply, is_open, gate)
}

// An empty ledger. The `expected` openings only affect its speed.
pub fn Ledger.new(network: Canal, take checks: List<Check>, expected: [Opening]) -> Ledger {
  proved require are_in_order(checks)
  claim identical(result.network, network) and result.checks == old checks
  claim result.given.all.size == 0

  Ledger {
    network,
    spare: Spare(network, checks.size),
    checks,
    // Each gate has one turn at a time, so few openings are in more than two or three pieces.
    given: Timeline(expected, per_piece: network.gates.size / 2 + 1),
    all_shut: network.load(List.filled(network.gates.size, false)),
  }
}

// The position of the first check that isn't before this moment.
fn first_from(checks: [Check], moment: Moment) -> Int {
  proved require are_in_order(checks)
  claim 0 <= result <= checks.size
  claim every i in 0..checks.size { (i < result) == (checks[i].at < moment) }

  checks.partition_point(check => check.at < moment)
}

// Gives an opening its water, whether or not it fits.
pub fn Ledger.add(edit self, opening: Opening) {
  proved require opening.gate < @network.gates.size
  claim @given.all == old @given.all + [opening]
  claim identical(@network, old @network) and @checks == old @checks

  Gate { stretch, draw, .. } = @network.gates[opening.gate]
  (first, end) = (first_from(@checks, opening.span.from), first_from(@checks, opening.span.until))
  @spare.spend(stretch, first, end, draw.units)
  @given.add(opening)
  prove every i in 0..@checks.size { has_spare(@network, @given.all, @checks[i], @spare, i) } by {
    spare_falls_by_the_draw(@network, old @given.all, opening, @checks[i], old @spare, @spare, i)
  }
}

// The gate that's being tried, and marks on the stretches at or below it.
data Trial { gate: Size, is_below: List<Bool> }

// The gates that are open during a run of checks: some throughout, and others for a part of it.
data Crowd { throughout: Load, partly: List<Opening> }

// The same gates, for the checks from `first` to `last`.
fn Crowd.between(self, network: Canal, first: Moment, last: Moment) -> Crowd {
  proved require @is_for(network)
  claim result.is_for(network) and (first != last or result.partly.is_empty())
  claim every moment: Moment {
    every gate in 0..network.gates.size {
      if first <= moment <= last { result.has_open(gate, moment) == @has_open(gate, moment) }
    }
  }

  var throughout = @throughout, partly = List<Opening>()
  for done, opening in @partly {
    invariant every moment: Moment {
      every gate in 0..network.gates.size {
        if first <= moment <= last {
          (throughout.is_open[gate] or schedule.has_open(partly, gate, moment))
            == (@throughout.is_open[gate] or schedule.has_open(@partly[..done], gate, moment))
        }
      }
    }

    if opening.span.from <= first and last < opening.span.until {
      throughout.open(network, opening.gate)
    } else if opening.span.from <= last and first < opening.span.until {
      partly.push(opening)
    }
  }

  Crowd { throughout, partly }
}

fn Crowd.all_at_once(self, network: Canal) -> Load {
  proved require @is_for(network)
  claim result.is_for(network)
  claim every gate in 0..network.gates.size {
    result.is_open[gate]
      == (@throughout.is_open[gate] or any opening in @partly { opening.gate == gate })
  }

  var load = @throughout
  for opening in @partly { load.open(network, opening.gate) }

  load
}

fn lowest_supply(checks: [Check], first: Int, end: Int) -> Flow {
  require 0 <= first < end <= checks.size
  claim every i in first..end { result <= checks[i].supply }
  claim any i in first..end { result == checks[i].supply }

  var lowest = checks[first].supply
  for i in first..end { lowest = min(lowest, checks[i].supply) }
  lowest
}

// Whether a flow below the trial's gate is short with this supply and load, which are at least as
// bad as those of any check from `first` to `end`. So what they leave over is spare at all of them.
fn Ledger.try_worst_case(
  edit self,
  trial: Trial,
  supply: Flow,
  load: Load,
  first: Int,
  end: Int,
) -> Bool {
  proved require trial.is_for(@network)
    and load.is_for(@network)
    and 0 <= first <= end <= @checks.size
  proved require every i in first..end {
    is_worst_case(@network, @given.all, @checks[i], supply, load.is_open)
  }

  claim result == @network.is_short_below(supply, load.is_open, trial.gate)
  claim @is_same_as(old self)

  flows = load.flows(@network, supply)
  surplus = List.filled_by(flows.size, at => flows[at] - @network.stretches[at].minimum.units)
  @spare.note(surplus, first, end)
  prove every i in 0..@checks.size { has_spare(@network, @given.all, @checks[i], @spare, i) } by {
    if first <= i < end {
      worst_case_has_least_spare(@network, @given.all, @checks[i], supply, load.is_open)
    }
  }

  for at, over in surplus {
    if over < 0 and trial.is_below[at] { return true }
  }

  false
}

// Whether the trial's gate would leave a flow short at any check from `from` to `until`.
fn Ledger.search(edit self, trial: Trial, around: Crowd, from: Int, until: Int) -> Bool {
  proved require trial.is_for(@network)
    and around.is_for(@network)
    and 0 <= from <= until <= @checks.size
  proved require every i in from..until {
    around.is_at(@network, @given.all, trial.gate, @checks[i].at)
  }

  claim result
    == any i in from..until { is_short_with(@network, @given.all, trial.gate, @checks[i]) }
  claim @is_same_as(old self)
  claim terminates
  decreases until - from

  Gate { stretch, draw, .. } = @network.gates[trial.gate]
  doubt = @spare.in_doubt(stretch, draw.units, from, until)
  prove every i in from..until {
    spare.has_check(doubt, i) or not is_short_with(@network, @given.all, trial.gate, @checks[i])
  } by {
    if not spare.has_check(doubt, i) {
      spare_draw_fits(@network, @given.all, trial.gate, @checks[i], @spare, i)
    }
  }

  Doubt { first, end, lowest, .. } = doubt else return false
  start = @checks[first]
  crowd = around.between(@network, start.at, @checks[end - 1].at)
  prove every i in first..end { crowd.is_at(@network, @given.all, trial.gate, @checks[i].at) }

  (supply, load) = (lowest_supply(@checks, first, end), crowd.all_at_once(@network))
  prove every i in first..end {
    is_worst_case(@network, @given.all, @checks[i], supply, load.is_open)
      and if is_short_with(@network, @given.all, trial.gate, @checks[i]) {
        @network.is_short_below(supply, load.is_open, trial.gate)
      }
  } by {
    all_at_once_is_worst(@network, @given.all, trial.gate, crowd, @checks[i], supply, load.is_open)
  }

  if not @try_worst_case(trial, supply, load, first, end) { return false }

  // The worst case may be just what happens at the start, as it is for a run of one check.
  if supply == start.supply and crowd.partly.all(opening => opening.span.covers(start.at)) {
    prove load.is_open == open_gates(@network, @given.all, start.at).with_item_at(trial.gate, true)
    return true
  }

  // The check with the least to spare is the likeliest to be short.
  prove end - first > 1
  middle = (first + end) / 2

  // allow(deep-input): each call has at most half of the checks, rounded up.
  @search(trial, crowd, lowest, lowest + 1)
    or @search(trial, crowd, first, middle)
    or @search(trial, crowd, middle, end)
}

// Whether an opening would leave a flow at or below its gate short, at any check that it covers.
pub fn Ledger.would_short(edit self, opening: Opening) -> Bool {
  proved require opening.gate < @network.gates.size
  claim result == any check in @checks {
    opening.span.covers(check.at) and is_short_with(@network, @given.all, opening.gate, check)
  }

  claim @is_same_as(old self)

  Opening { gate, span } = opening
  if span.is_empty() { return false }

  var crowd = Crowd { throughout: @all_shut, partly: @given.during(span) }
  crowd.throughout.open(@network, gate)
  trial = Trial { gate, is_below: @network.downstream_of(@network.gates[gate].stretch) }
  (first, end) = (first_from(@checks, span.from), first_from(@checks, span.until))
  @search(trial, crowd, first, end)
}
