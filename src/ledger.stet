// The openings that have been given water so far, and whether another would fit beside them.
//
// Working out the flows at every moment of every turn would take hours in a busy season. So the
// ledger remembers where there's water to spare, and tries the worst case of a whole run of moments
// before it looks at any one of them.
part proofs/ledger

import ./canal { Canal, Load }
import ./schedule { Opening }
import ./timeline { Timeline }
import ./units { Flow }

// A moment at which the flows matter, and the supply then.
pub data Check { at: Moment, supply: Flow }

// At each check, every stretch is at least `spare` above its minimum, in millilitres a second. If
// that isn't positive, it says nothing, and only hints at how busy the canal is.
pub type Ledger {
  pub readonly network: Canal,
  pub readonly checks: List<Check>,
  pub readonly given: Timeline,
  spare: List<Int>,
  all_shut: Load,
}
  claim are_in_order(@checks) and @all_shut.is_for(@network) and @spare.size == @checks.size
  claim every is_open in @all_shut.is_open { not is_open }
  claim every opening in @given.all { opening.gate < @network.gates.size }
  claim every i in 0..@checks.size { has_spare(@network, @given.all, @checks[i], @spare[i]) }

pub spec fn are_in_order(checks: [Check]) -> Bool {
  every j in 0..checks.size {
    every i in 0..j { checks[i].at <= checks[j].at }
  }
}

pub spec fn open_gates(network: Canal, openings: [Opening], moment: Moment) -> [Bool] {
  claim result.size == network.gates.size

  range_list(0, network.gates.size).map(gate => schedule.has_open(openings, gate, moment))
}

// Whether a flow at or below this gate would be short, if it were open beside the `openings`.
pub spec fn is_short_with(network: Canal, openings: [Opening], gate: Int, check: Check) -> Bool {
  require 0 <= gate < network.gates.size

  is_open = open_gates(network, openings, check.at).with_item_at(gate, true)
  network.is_short_below(check.supply, is_open, gate)
}

// An empty ledger. The `expected` openings only affect its speed.
pub fn Ledger.new(network: Canal, take checks: List<Check>, expected: [Opening]) -> Ledger {
  proved require are_in_order(checks)
  claim identical(result.network, network) and result.checks == old checks
  claim result.given.all.size == 0

  Ledger {
    network,
    spare: List.filled(checks.size, 0),
    checks,
    // Each gate has one turn at a time, so few openings are in more than two or three pieces.
    given: Timeline(expected, per_piece: network.gates.size / 2 + 1),
    all_shut: network.load(List.filled(network.gates.size, false)),
  }
}

// The position of the first check that isn't before this moment.
fn first_from(checks: [Check], moment: Moment) -> Int {
  proved require are_in_order(checks)
  claim 0 <= result <= checks.size
  claim every i in 0..checks.size { (i < result) == (checks[i].at < moment) }

  checks.partition_point(check => check.at < moment)
}

// Gives an opening its water, whether or not it fits.
pub fn Ledger.add(edit self, opening: Opening) {
  proved require opening.gate < @network.gates.size
  claim @given.all == old @given.all + [opening]
  claim identical(@network, old @network) and @checks == old @checks

  draw = @network.gates[opening.gate].draw.units
  (first, end) = (first_from(@checks, opening.span.from), first_from(@checks, opening.span.until))
  for done in first..end {
    invariant @spare.size == @checks.size and every i in 0..@spare.size {
      @spare[i] == (old @spare)[i] - if first <= i < done { draw } else { 0 }
    }

    @spare[done] -= draw
  }

  @given.add(opening)
  prove every i in 0..@checks.size { has_spare(@network, @given.all, @checks[i], @spare[i]) } by {
    spare_falls_by_the_draw(
      @network,
      old @given.all,
      opening,
      @checks[i],
      (old @spare)[i],
      @spare[i],
    )
  }
}

// The gate that's being tried, and marks on the stretches at or below it.
data Trial { gate: Size, is_below: List<Bool> }

// The gates that are open during a run of checks: some throughout, and others for a part of it.
data Crowd { throughout: Load, partly: List<Opening> }

// The same gates, for the checks from `first` to `last`.
fn Crowd.between(self, network: Canal, first: Moment, last: Moment) -> Crowd {
  proved require @is_for(network)
  claim result.is_for(network) and (first != last or result.partly.is_empty())
  claim every moment: Moment {
    every gate in 0..network.gates.size {
      if first <= moment <= last { result.has_open(gate, moment) == @has_open(gate, moment) }
    }
  }

  var throughout = @throughout, partly = List<Opening>()
  for done, opening in @partly {
    invariant throughout.is_for(network)
      and every other in partly { other.gate < network.gates.size }
    invariant every moment: Moment {
      every gate in 0..network.gates.size {
        if first <= moment <= last {
          (throughout.is_open[gate] or schedule.has_open(partly, gate, moment))
            == (@throughout.is_open[gate] or schedule.has_open(@partly[..done], gate, moment))
        }
      }
    }

    if opening.span.from <= first and last < opening.span.until {
      throughout.open(network, opening.gate)
    } else if opening.span.from <= last and first < opening.span.until {
      partly.push(opening)
    }
  }

  Crowd { throughout, partly }
}

fn Crowd.all_at_once(self, network: Canal) -> Load {
  proved require @is_for(network)
  claim result.is_for(network)
  claim every gate in 0..network.gates.size {
    result.is_open[gate]
      == (@throughout.is_open[gate] or any opening in @partly { opening.gate == gate })
  }

  var load = @throughout
  for done, opening in @partly {
    invariant load.is_for(network) and every gate in 0..network.gates.size {
      load.is_open[gate]
        == (@throughout.is_open[gate] or any i in 0..done { @partly[i].gate == gate })
    }

    load.open(network, opening.gate)
  }

  load
}

fn lowest_supply(checks: [Check], first: Int, end: Int) -> Flow {
  require 0 <= first < end <= checks.size
  claim every i in first..end { result <= checks[i].supply }
  claim any i in first..end { result == checks[i].supply }

  var lowest = checks[first].supply
  for i in first..end { lowest = min(lowest, checks[i].supply) }
  lowest
}

// Whether a flow below the trial's gate is short with this supply and load, which are at least as
// bad as those of any check from `first` to `end`. So what they leave over is spare at all of them.
fn Ledger.try_worst_case(
  edit self,
  trial: Trial,
  supply: Flow,
  load: Load,
  first: Int,
  end: Int,
) -> Bool {
  proved require trial.is_for(@network)
    and load.is_for(@network)
    and 0 <= first <= end <= @checks.size
  proved require every i in first..end {
    is_worst_case(@network, @given.all, @checks[i], supply, load.is_open)
  }

  claim result == @network.is_short_below(supply, load.is_open, trial.gate)
  claim @is_same_as(old self)

  flows = load.flows(@network, supply)
  var least = Int.max_value(), is_short = false
  for at, stretch in @network.stretches {
    invariant every done in 0..at {
      least <= flows[done] - @network.stretches[done].minimum.units
    }

    invariant is_short == any done in 0..at {
      trial.is_below[done] and flows[done] < @network.stretches[done].minimum.units
    }

    least = min(least, flows[at] - stretch.minimum.units)
    if trial.is_below[at] and flows[at] < stretch.minimum.units { is_short = true }
  }

  prove every i in first..end { has_spare(@network, @given.all, @checks[i], least) } by {
    worst_case_has_least_spare(@network, @given.all, @checks[i], supply, load.is_open, least)
  }

  for done in first..end {
    invariant @spare.size == @checks.size and every i in 0..@spare.size {
      @spare[i] == (old @spare)[i] or (first <= i < end and @spare[i] == least)
    }

    @spare[done] = max(@spare[done], least)
  }

  is_short
}

// Leaves out the checks at either end of a run that have this gate's draw to spare.
fn Ledger.in_doubt(self, gate: Size, from: Int, until: Int) -> (Int, Int) {
  proved require gate < @network.gates.size and 0 <= from <= until <= @checks.size
  claim from <= result.0 <= result.1 <= until
  claim every i in from..until {
    result.0 <= i < result.1 or not is_short_with(@network, @given.all, gate, @checks[i])
  }

  draw = @network.gates[gate].draw.units
  var first = from, end = until
  while first < end and @spare[first] >= draw {
    invariant from <= first <= end and every i in from..first { @spare[i] >= draw }

    first += 1
  }

  while first < end and @spare[end - 1] >= draw {
    invariant first <= end <= until and every i in end..until { @spare[i] >= draw }

    end -= 1
  }

  prove every i in from..until {
    @spare[i] < draw or not is_short_with(@network, @given.all, gate, @checks[i])
  } by {
    spare_draw_fits(@network, @given.all, gate, @checks[i], @spare[i])
  }

  (first, end)
}

// Whether the trial's gate would leave a flow short at any check from `from` to `until`.
fn Ledger.search(edit self, trial: Trial, around: Crowd, from: Int, until: Int) -> Bool {
  proved require trial.is_for(@network)
    and around.is_for(@network)
    and 0 <= from <= until <= @checks.size
  proved require every i in from..until {
    around.is_at(@network, @given.all, trial.gate, @checks[i].at)
  }

  claim result
    == any i in from..until { is_short_with(@network, @given.all, trial.gate, @checks[i]) }
  claim @is_same_as(old self)
  decreases until - from

  (first, end) = @in_doubt(trial.gate, from, until)
  if first == end { return false }

  start = @checks[first]
  crowd = around.between(@network, start.at, @checks[end - 1].at)
  prove every i in first..end { crowd.is_at(@network, @given.all, trial.gate, @checks[i].at) }

  (supply, load) = (lowest_supply(@checks, first, end), crowd.all_at_once(@network))
  busiest =
    first + (@spare[first..end].find_min_by(spare => spare) else panic("the run isn't empty"))
  prove every i in first..end {
    is_worst_case(@network, @given.all, @checks[i], supply, load.is_open)
      and if is_short_with(@network, @given.all, trial.gate, @checks[i]) {
        @network.is_short_below(supply, load.is_open, trial.gate)
      }
  } by {
    all_at_once_is_worst(@network, @given.all, trial.gate, crowd, @checks[i], supply, load.is_open)
  }

  if not @try_worst_case(trial, supply, load, first, end) { return false }

  // The worst case may be just what happens at the start, as it is for a run of one check.
  if supply == start.supply and crowd.partly.all(opening => opening.span.covers(start.at)) {
    prove load.is_open == open_gates(@network, @given.all, start.at).with_item_at(trial.gate, true)
    prove is_short_with(@network, @given.all, trial.gate, @checks[first])
    return true
  }

  prove end - first > 1
  middle = (first + end) / 2
  @search(trial, crowd, busiest, busiest + 1)
    or @search(trial, crowd, first, middle)
    or @search(trial, crowd, middle, end)
}

// Whether an opening would leave a flow at or below its gate short, at any check that it covers.
pub fn Ledger.would_short(edit self, opening: Opening) -> Bool {
  proved require opening.gate < @network.gates.size
  claim result == any check in @checks {
    opening.span.covers(check.at) and is_short_with(@network, @given.all, opening.gate, check)
  }

  claim @is_same_as(old self)

  Opening { gate, span } = opening
  if span.is_empty() { return false }

  var crowd = Crowd { throughout: @all_shut, partly: @given.during(span) }
  crowd.throughout.open(@network, gate)
  trial = Trial { gate, is_below: @network.downstream_of(@network.gates[gate].stretch) }
  (first, end) = (first_from(@checks, span.from), first_from(@checks, span.until))
  prove every i in 0..@checks.size { (first <= i < end) == span.covers(@checks[i].at) }
  @search(trial, crowd, first, end)
}
