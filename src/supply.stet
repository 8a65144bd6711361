// The water that's expected at the head of the canal. Where no period covers a moment, there's
// none.
import server/store
import ./span { Span }
import ./units { Flow }

pub data Period { span: Span, flow: Flow }

// Each period ends by the time that the next one starts.
pub spec fn are_in_order(periods: [Period]) -> Bool {
  (every period in periods { period.span.from < period.span.until })
    and every later in 0..periods.size {
      every earlier in 0..later { periods[earlier].span.until <= periods[later].span.from }
    }
}

pub spec fn flow_at(periods: [Period], moment: Moment) -> Flow {
  periods.first_where(period => period.span.from <= moment < period.span.until)?.flow else 0
}

data Row { from: Moment, flow: Flow }

// Periods never overlap. Each is kept under its end, so those after a moment are next to each
// other.
pub type Supply { periods: store.Table<Moment, Row> = store.Table() }
pub Supply is store.Tables

pub fn Supply.new() -> Supply { Supply {} }

// No period is empty, and none overlaps another.
pub spec fn Supply.is_valid(self) -> Bool {
  every until: Moment {
    if @periods.row(until) is some(row) {
      row.from < until and every other: Moment {
        if row.from < other < until { @periods.row(other) is none }
      }
    }
  }
}

spec fn Supply.has(self, period: Period) -> Bool {
  @periods.row(period.span.until) is some(row)
    and row.from == period.span.from
    and row.flow == period.flow
}

// The flow that's expected at this moment.
pub spec fn Supply.at(self, moment: Moment) -> Flow {
  opaque

  claim if @is_valid() {
    every until: Moment {
      if @periods.row(until) is some(row) and row.from <= moment < until { result == row.flow }
    }
  }

  claim result == 0 or any until: Moment {
    @periods.row(until) is some(row) and row.from <= moment < until and result == row.flow
  }

  (_, row) =
    @periods.entries().first_where(((until, row)) => row.from <= moment < until) else return 0
  row.flow
}

// The periods that overlap `span`, in order.
pub fn Supply.during(self, span: Span) -> List<Period> {
  claim every period in result {
    @has(period) and span.from < period.span.until and period.span.from < span.until
  }

  claim if @is_valid() { are_in_order(result) }
  claim if @is_valid() {
    every until: Moment {
      if @periods.row(until) is some(row) and span.from < until and row.from < span.until {
        any period in result { period.span.until == until }
      }
    }
  }

  claim if @is_valid() {
    every moment: Moment {
      if span.covers(moment) { flow_at(result, moment) == @at(moment) }
    }
  }

  var found = List<Period>()
  for entry in @periods.all().after(span.from) {
    invariant every period in found {
      @has(period) and span.from < period.span.until and period.span.from < span.until
    }

    invariant every until: Moment {
      if @periods.row(until) is not none and span.from < until {
        _rest.rows_left().has(until) or any period in found { period.span.until == until }
      }
    }

    invariant every period in found {
      every until: Moment {
        if _rest.rows_left().has(until) { period.span.until < until }
      }
    }

    invariant if @is_valid() { are_in_order(found) }

    Row { from, flow } = entry.value()
    if from >= span.until { break }
    found.push(Period { span: Span { from, until: entry.key() }, flow })
  }

  found
}

// Replaces whatever was expected during the period, and leaves other times as they were.
pub fn Supply.set(edit self, period: Period) {
  require not period.span.is_empty()
  claim if (old self).is_valid() { @is_valid() }
  claim if (old self).is_valid() {
    every moment: Moment {
      @at(moment) == if period.span.covers(moment) { period.flow } else { (old self).at(moment) }
    }
  }

  replaced = @during(period.span)
  for done, earlier in replaced {
    invariant if (old self).is_valid() {
      @is_valid()
        and (every i in done..replaced.size { @has(replaced[i]) })
        and (every until: Moment {
          if @periods.row(until) is some(row)
              and period.span.from < until
              and row.from < period.span.until {
            any i in done..replaced.size { replaced[i].span.until == until }
          }
        })
        and every moment: Moment {
          period.span.covers(moment) or @at(moment) == (old self).at(moment)
        }
    }

    @cut(earlier, period.span)
  }

  @add(period)
}

// Keeps only the parts of a period that are outside `span`.
fn Supply.cut(edit self, period: Period, span: Span) {
  spec is_cut = (old self).is_valid() and (old self).has(period) and span.overlaps(period.span)
  claim if is_cut { @is_valid() }
  claim if is_cut {
    every until: Moment {
      if until <= period.span.from or period.span.until < until {
        @periods.row(until) == (old @periods).row(until)
      } else if @periods.row(until) is some(row) {
        until <= span.from or span.until <= row.from
      }
    }
  }

  claim if is_cut {
    every moment: Moment { span.covers(moment) or @at(moment) == (old self).at(moment) }
  }

  Period { span: Span { from, until }, flow } = period
  @periods.remove(until)
  if from < span.from { @periods.insert(span.from, Row { from, flow }) }
  if span.until < until { @periods.insert(until, Row { from: span.until, flow }) }
}

fn Supply.add(edit self, period: Period) {
  spec is_free = (old self).is_valid() and not period.span.is_empty() and every until: Moment {
    if (old @periods).row(until) is some(row) {
      until <= period.span.from or period.span.until <= row.from
    }
  }

  claim if is_free { @is_valid() }
  claim if is_free {
    every moment: Moment {
      @at(moment) == if period.span.covers(moment) { period.flow } else { (old self).at(moment) }
    }
  }

  @periods.insert(period.span.until, Row { from: period.span.from, flow: period.flow })
}

pub fn Supply.page(self, cursor: Str, limit: Int) -> store.Page<Period> {
  @periods.all().page(cursor, limit, (until, row) => {
    Period { span: Span { from: row.from, until }, flow: row.flow }
  })
}

pub fn Supply.is_unchanged(self, before: Supply) -> Bool {
  @periods.all_changes(before.periods, (_, _, _) => false)
}
