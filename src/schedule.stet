// Which gates are open when, and whether the canal's minimum flows are kept meanwhile.
part proofs/schedule

import ./canal { Canal }
import ./span { Span }
import ./supply { Period }
import ./units { Flow }

// `gate` is a position in the canal's gates. Where a gate's openings overlap, it still draws once.
pub data Opening { gate: Size, span: Span }

pub data Schedule { supply: List<Period>, openings: List<Opening> }

// `flow` is in millilitres a second, and is negative if the gates ask for more than arrives.
pub data Shortage { stretch: Size, at: Moment, flow: Int }

pub fn Schedule.supply_at(self, moment: Moment) -> Flow {
  claim result == supply.flow_at(@supply, moment)

  @supply.first_where(period => period.span.covers(moment))?.flow else 0
}

pub spec fn has_open(openings: [Opening], gate: Int, moment: Moment) -> Bool {
  any opening in openings {
    opening.gate == gate and opening.span.from <= moment < opening.span.until
  }
}

pub spec fn Schedule.open_gates(self, network: Canal, moment: Moment) -> [Bool] {
  claim result.size == network.gates.size

  range_list(0, network.gates.size).map(gate => has_open(@openings, gate, moment))
}

pub spec fn Schedule.flow(self, network: Canal, stretch: Int, moment: Moment) -> Int {
  require 0 <= stretch < network.stretches.size

  network.flow(@supply_at(moment), @open_gates(network, moment), stretch)
}

pub spec fn Schedule.is_short(self, network: Canal, stretch: Int, moment: Moment) -> Bool {
  require 0 <= stretch < network.stretches.size

  @flow(network, stretch, moment) < network.stretches[stretch].minimum.units
}

pub fn Schedule.gates_at(self, network: Canal, moment: Moment) -> List<Bool> {
  claim result == @open_gates(network, moment)

  var is_open = List.filled(network.gates.size, false)
  for opening in @openings {
    if opening.span.covers(moment) { is_open[opening.gate] = true }
  }

  is_open
}

pub fn Schedule.flows_at(self, network: Canal, moment: Moment) -> List<Int> {
  claim result.size == network.stretches.size
  claim every stretch in 0..result.size { result[stretch] == @flow(network, stretch, moment) }

  network.flows(@supply_at(moment), @gates_at(network, moment))
}

// The earlier of `limit` and the span's first start or end after `moment`.
fn next_edge(span: Span, moment: Moment, limit: Moment) -> Moment {
  if span.from > moment {
    min(span.from, limit)
  } else if span.until > moment {
    min(span.until, limit)
  } else {
    limit
  }
}

pub spec fn is_steady(span: Span, from: Moment, until: Moment) -> Bool {
  not from < span.from < until and (span.until <= span.from or not from < span.until < until)
}

// The first time after `moment` that a gate moves or the supply changes, or else `limit`. No flow
// changes before then, which is why a check of a few moments covers them all.
pub fn Schedule.next_change(self, moment: Moment, limit: Moment) -> Moment {
  require moment < limit
  claim moment < result <= limit
  claim every period in @supply { is_steady(period.span, moment, result) }
  claim every opening in @openings { is_steady(opening.span, moment, result) }

  var next = limit
  for period in @supply { next = next_edge(period.span, moment, next) }
  for opening in @openings { next = next_edge(opening.span, moment, next) }
  next
}

// The part of this schedule that matters during `span`.
pub fn Schedule.during(self, span: Span) -> Schedule {
  claim every moment: Moment {
    if span.covers(moment) { result.supply_at(moment) == @supply_at(moment) }
  }

  claim every moment: Moment {
    every gate: Int {
      if span.covers(moment) {
        has_open(result.openings, gate, moment) == has_open(@openings, gate, moment)
      }
    }
  }

  Schedule {
    supply: @supply.filter(period => period.span.overlaps(span)),
    openings: @openings.filter(opening => opening.span.overlaps(span)),
  }
}

// Whether `first` is the first shortage of a watched stretch during `span`, or none if there's
// none.
spec fn Schedule.is_first_shortage(
  self,
  network: Canal,
  is_watched: [Bool],
  span: Span,
  first: Shortage?,
) -> Bool {
  require is_watched.size == network.stretches.size

  (if first is some(found) {
    found.stretch < is_watched.size
      and is_watched[found.stretch]
      and span.covers(found.at)
      and @is_short(network, found.stretch, found.at)
      and found.flow == @flow(network, found.stretch, found.at)
  })
    and every moment: Moment {
      every stretch in 0..is_watched.size {
        if span.covers(moment) and is_watched[stretch] and @is_short(network, stretch, moment) {
          first is some(found) and found.at <= moment
        }
      }
    }
}

// The first moment of `span` at which a watched stretch is below its minimum.
pub fn Schedule.first_shortage(self, network: Canal, is_watched: [Bool], span: Span) -> Shortage? {
  require is_watched.size == network.stretches.size
  claim @is_first_shortage(network, is_watched, span, result)

  var from = span.from
  while from < span.until {
    invariant span.from <= from
    invariant @is_first_shortage(network, is_watched, Span { from: span.from, until: from }, none)

    piece = Span { from, until: min(from + 1h, span.until) }
    if @during(piece).scan(network, is_watched, piece) is some(found) { return found }
    from = piece.until
  }

  none
}

// This reads the whole schedule at each change, so it's only given an hour's at a time.
fn Schedule.scan(self, network: Canal, is_watched: [Bool], span: Span) -> Shortage? {
  require is_watched.size == network.stretches.size
  claim @is_first_shortage(network, is_watched, span, result)

  var at = span.from
  while at < span.until {
    // No watched stretch was short at any earlier moment, and not just at those that were checked.
    invariant every moment: Moment {
      every stretch in 0..is_watched.size {
        if span.from <= moment < at and is_watched[stretch] {
          not @is_short(network, stretch, moment)
        }
      }
    }

    for stretch, flow in @flows_at(network, at) {
      if is_watched[stretch] and flow < network.stretches[stretch].minimum.units {
        return Shortage { stretch, at, flow }
      }
    }

    next = @next_change(at, span.until)
    prove every moment: Moment {
      if at <= moment < next {
        every stretch in 0..is_watched.size {
          @flow(network, stretch, moment) == @flow(network, stretch, at)
        }
      }
    } by {
      if at <= moment < next { flows_hold_steady(self, network, at, next, moment) }
    }

    at = next
  }

  none
}

// Whether a flow at or below the stretch `top` is short at some moment of `span`.
pub spec fn Schedule.is_ever_short_below(self, network: Canal, top: Int, span: Span) -> Bool {
  any moment: Moment {
    span.covers(moment) and any stretch in 0..network.stretches.size {
      network.feeds(top, stretch) and @is_short(network, stretch, moment)
    }
  }
}

// Marks the stretches that are under their minimum at some moment of `span`, and all that feed one.
pub fn Schedule.feeding_shortages(self, network: Canal, span: Span) -> List<Bool> {
  claim result.size == network.stretches.size
  claim every top in 0..result.size { result[top] == @is_ever_short_below(network, top, span) }

  var marks = List.filled(network.stretches.size, false), from = span.from
  while from < span.until {
    invariant span.from <= from and (from == span.from or from <= span.until)
    invariant every top in 0..marks.size {
      marks[top] == @is_ever_short_below(network, top, Span { from: span.from, until: from })
    }

    piece = Span { from, until: min(from + 1m, span.until) }
    @during(piece).mark_shortages(network, piece, edit marks)
    from = piece.until
  }

  marks
}

// This reads the whole schedule at each change, so it's only given a minute's at a time.
fn Schedule.mark_shortages(self, network: Canal, span: Span, edit marks: List<Bool>) {
  require marks.size == network.stretches.size and span.from <= span.until
  claim marks.size == network.stretches.size
  claim every top in 0..marks.size {
    marks[top] == ((old marks)[top] or @is_ever_short_below(network, top, span))
  }

  var at = span.from
  while at < span.until {
    invariant span.from <= at <= span.until and marks.size == network.stretches.size
    invariant every top in 0..marks.size {
      marks[top]
        == ((old marks)[top]
          or @is_ever_short_below(network, top, Span { from: span.from, until: at }))
    }

    short_now = network.feeding_shortages(@flows_at(network, at))
    marks = List.filled_by(marks.size, top => marks[top] or short_now[top])
    next = @next_change(at, span.until)
    prove every moment: Moment {
      if at <= moment < next {
        every stretch in 0..marks.size {
          @flow(network, stretch, moment) == @flow(network, stretch, at)
        }
      }
    } by {
      if at <= moment < next { flows_hold_steady(self, network, at, next, moment) }
    }

    at = next
  }
}

// Adds an opening, unless a flow at or below its gate would then be under its minimum while the
// gate is open. In that case this changes nothing, and returns the first such shortage.
pub fn Schedule.admit(edit self, network: Canal, opening: Opening) -> Shortage? {
  require opening.gate < network.gates.size
  spec wanted = Schedule { supply: old @supply, openings: old @openings + [opening] }
  spec top = network.gates[opening.gate].stretch
  claim self == if result is none { wanted } else { old self }
  claim if result is some(found) {
    found.stretch < network.stretches.size
      and network.feeds(top, found.stretch)
      and opening.span.covers(found.at)
      and wanted.is_short(network, found.stretch, found.at)
      and found.flow == wanted.flow(network, found.stretch, found.at)
  }

  claim every moment: Moment {
    every stretch in 0..network.stretches.size {
      if opening.span.covers(moment)
          and network.feeds(top, stretch)
          and wanted.is_short(network, stretch, moment) {
        result is some(found) and found.at <= moment
      }
    }
  }

  // The same flows, for a caller that doesn't build `wanted`.
  claim every moment: Moment {
    every stretch in 0..network.stretches.size {
      if opening.span.covers(moment) {
        wanted.flow(network, stretch, moment) == network.flow(
          (old self).supply_at(moment),
          (old self).open_gates(network, moment).with_item_at(opening.gate, true),
          stretch,
        )
      }
    }
  }

  // Nobody is left short who wasn't before, on any branch and at any time.
  claim every moment: Moment {
    every stretch in 0..network.stretches.size {
      if @is_short(network, stretch, moment) { (old self).is_short(network, stretch, moment) }
    }
  }

  @openings.push(opening)
  prove every moment: Moment {
    if opening.span.covers(moment) {
      @open_gates(network, moment)
        == (old self).open_gates(network, moment).with_item_at(opening.gate, true)
    }
  }

  prove every moment: Moment {
    every stretch in 0..network.stretches.size {
      if not (opening.span.covers(moment) and network.feeds(top, stretch)) {
        @flow(network, stretch, moment) == (old self).flow(network, stretch, moment)
      }
    }
  } by {
    opening_only_affects_downstream(old self, self, network, opening, stretch, moment)
  }

  downstream = network.downstream_of(network.gates[opening.gate].stretch)
  shortage = @first_shortage(network, downstream, opening.span)
  if shortage is not none { _ = @openings.pop() }
  shortage
}
