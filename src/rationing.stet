// Who gives way when there's less water than the turns were booked for. In the order of booking,
// each is kept if it fits beside the turns that stay and those that have been kept already.
part proofs/rationing

import ./canal { Canal }
import ./ledger { Check, Ledger }
import ./schedule { Opening }
import ./span { Span }
import ./supply { Period }
import ./units { Flow }

// A demand `stays` if its turn can't be taken back, as when it has started or opened.
pub data Demand { opening: Opening, stays: Bool }

// Positions among the demands. Those that `must_close` stay, and still leave a flow short.
pub data Outcome { gave_way: Set<Int> = Set(), must_close: Set<Int> = Set() }

pub spec fn Demand.covers(self, moment: Moment) -> Bool {
  @opening.span.from <= moment < @opening.span.until
}

pub spec fn have_gates(network: Canal, demands: [Demand]) -> Bool {
  every demand in demands { demand.opening.gate < network.gates.size }
}

// The gates of the demands that stay, and of those among the first `count` that didn't give way.
pub spec fn gates_kept(
  network: Canal,
  demands: [Demand],
  gave_way: Set<Int>,
  count: Int,
  moment: Moment,
) -> [Bool] {
  claim result.size == network.gates.size

  range_list(0, network.gates.size).map(gate => any at in 0..demands.size {
    demands[at].opening.gate == gate
      and demands[at].covers(moment)
      and (demands[at].stays or (at < count and not gave_way.has(at)))
  })
}

// Whether a demand would leave a flow short during `window`, beside those gates.
pub spec fn is_ever_short(
  network: Canal,
  periods: [Period],
  demands: [Demand],
  gave_way: Set<Int>,
  count: Int,
  at: Int,
  window: Span,
) -> Bool {
  require have_gates(network, demands) and 0 <= at < demands.size

  any moment: Moment {
    window.covers(moment)
      and is_short_at(
        network,
        supply.flow_at(periods, moment),
        demands,
        gave_way,
        count,
        at,
        moment,
      )
  }
}

pub spec fn is_short_at(
  network: Canal,
  flow: Flow,
  demands: [Demand],
  gave_way: Set<Int>,
  count: Int,
  at: Int,
  moment: Moment,
) -> Bool {
  require have_gates(network, demands) and 0 <= at < demands.size

  gate = demands[at].opening.gate
  is_open = gates_kept(network, demands, gave_way, count, moment).with_item_at(gate, true)
  demands[at].covers(moment) and network.is_short_below(flow, is_open, gate)
}

// Whether each of the first `count` demands has given way just if it had to.
pub spec fn are_decided(
  network: Canal,
  periods: [Period],
  demands: [Demand],
  gave_way: Set<Int>,
  count: Int,
  window: Span,
) -> Bool {
  require have_gates(network, demands) and count <= demands.size

  every at in 0..count {
    gave_way.has(at)
      == (not demands[at].stays
        and is_ever_short(network, periods, demands, gave_way, at, at, window))
  }
}

// A flow can only fall when a gate opens or the supply changes.
fn moments_to_check(periods: [Period], demands: [Demand], window: Span) -> List<Moment> {
  claim result.is_sorted() and every moment in result { window.covers(moment) }
  claim has_every_fall(result, periods, demands, window)

  var moments = demands.map(demand => demand.opening.span.from)
    + periods.flat_map(period => [period.span.from, period.span.until])
  moments.push(window.from)
  moments.retain(moment => window.covers(moment))
  moments.sort()
  moments.dedup()
  moments
}

fn supply_at(periods: [Period], moment: Moment) -> Flow {
  claim if supply.are_in_order(periods) { result == supply.flow_at(periods, moment) }

  period = periods.get(periods.partition_point(period => period.span.until <= moment)) else return 0
  if period.span.from <= moment { period.flow } else { 0 }
}

// A ledger in which the demands that stay have their water, and no others do yet.
fn open_ledger(network: Canal, periods: [Period], demands: [Demand], window: Span) -> Ledger {
  proved require have_gates(network, demands)
  claim identical(result.network, network) and has_kept(result, demands, Set(), 0)
  claim if supply.are_in_order(periods) { are_enough(result.checks, periods, demands, window) }

  moments = moments_to_check(periods, demands, window)
  checks = moments.map(at => Check { at, supply: supply_at(periods, at) })
  var book = Ledger(network, copy checks, demands.map(demand => demand.opening))
  for demand in demands {
    if demand.stays { book.add(demand.opening) }
  }

  book
}

// The demands that stay and are short of water, even with no other beside them.
fn short_stayers(
  edit book: Ledger,
  periods: [Period],
  demands: [Demand],
  window: Span,
) -> Set<Int> {
  proved require have_gates(book.network, demands) and has_kept(book, demands, Set(), 0)
  claim book.is_same_as(old book)
  claim every at in result { 0 <= at < demands.size and demands[at].stays }
  claim if are_enough(book.checks, periods, demands, window) {
    every at, demand in demands {
      result.has(at)
        == (demand.stays and is_ever_short(book.network, periods, demands, Set(), 0, at, window))
    }
  }

  var short = Set<Int>()
  for at, demand in demands {
    invariant every done in short { 0 <= done < at and demands[done].stays }
    invariant if are_enough(book.checks, periods, demands, window) {
      every done in 0..at {
        short.has(done)
          == (demands[done].stays
            and is_ever_short(book.network, periods, demands, Set(), 0, done, window))
      }
    }

    proof checks_decide(book, periods, demands, Set(), 0, at, window)
    if demand.stays and book.would_short(demand.opening) { short.add(at) }
  }

  short
}

// Gives water to each of the other demands in turn if it fits, and returns those that don't.
fn keep_in_order(
  edit book: Ledger,
  periods: [Period],
  demands: [Demand],
  window: Span,
) -> Set<Int> {
  proved require have_gates(book.network, demands) and has_kept(book, demands, Set(), 0)
  claim every at in result { 0 <= at < demands.size and not demands[at].stays }
  claim if are_enough(old book.checks, periods, demands, window) {
    are_decided(old book.network, periods, demands, result, demands.size, window)
  }

  spec network = book.network
  var gave_way = Set<Int>()
  for at, demand in demands {
    invariant has_kept(book, demands, gave_way, at)
    invariant every done in gave_way { 0 <= done < at and not demands[done].stays }
    invariant if are_enough(book.checks, periods, demands, window) {
      are_decided(network, periods, demands, gave_way, at, window)
    }

    spec earlier = gave_way
    proof checks_decide(book, periods, demands, gave_way, at, at, window)
    if not demand.stays {
      if book.would_short(demand.opening) { gave_way.add(at) } else { book.add(demand.opening) }
    }

    prove every done in 0..at + 1 {
      is_ever_short(network, periods, demands, gave_way, done, done, window)
        == is_ever_short(network, periods, demands, earlier, done, done, window)
    } by {
      later_ones_dont_matter(network, periods, demands, gave_way, earlier, done, done, window)
    }
  }

  gave_way
}

// `periods` are in order of time, and `demands` in the order that they were booked.
pub fn ration(network: Canal, periods: [Period], demands: [Demand], window: Span) -> Outcome {
  proved require have_gates(network, demands)

  // A demand that stays never gives way, and no other is told to close.
  claim every at in result.gave_way { 0 <= at < demands.size and not demands[at].stays }
  claim every at in result.must_close { 0 <= at < demands.size and demands[at].stays }

  // Any other gives way just if it doesn't fit beside those that stay and the earlier ones kept.
  claim if supply.are_in_order(periods) {
    are_decided(network, periods, demands, result.gave_way, demands.size, window)
  }

  // No demand that's left is short of water in the end, but for those told to close.
  claim if supply.are_in_order(periods) {
    every at in 0..demands.size {
      result.gave_way.has(at)
        or result.must_close.has(at)
          == is_ever_short(network, periods, demands, result.gave_way, demands.size, at, window)
    }
  }

  var book = open_ledger(network, periods, demands, window)

  // A demand is only kept if it causes no shortage, so those that follow can't change this.
  must_close = short_stayers(edit book, periods, demands, window)
  gave_way = keep_in_order(edit book, periods, demands, window)
  prove if supply.are_in_order(periods) {
    every at in 0..demands.size {
      gave_way.has(at)
        or is_ever_short(network, periods, demands, gave_way, demands.size, at, window)
          == (demands[at].stays and is_ever_short(network, periods, demands, Set(), 0, at, window))
    }
  } by {
    prove every at in 0..demands.size {
      gave_way.has(at)
        or is_ever_short(network, periods, demands, gave_way, demands.size, at, window)
          == (demands[at].stays and is_ever_short(network, periods, demands, Set(), 0, at, window))
    } by {
      only_stayers_are_short(network, periods, demands, gave_way, at, window)
    }
  }

  Outcome { gave_way, must_close }
}
