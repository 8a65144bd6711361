// The water that's expected at the head of the canal. Where no period covers a moment, there's
// none.
import server/store
import ./span { Span }
import ./units { Flow }

pub data Period { span: Span, flow: Flow }

// Each period ends by the time that the next one starts.
pub spec fn are_in_order(periods: [Period]) -> Bool {
  (every period in periods { period.span.from < period.span.until })
    and every later in 0..periods.size {
      every earlier in 0..later { periods[earlier].span.until <= periods[later].span.from }
    }
}

pub spec fn flow_at(periods: [Period], moment: Moment) -> Flow {
  periods.first_where(period => period.span.from <= moment < period.span.until)?.flow else 0
}

data Row { from: Moment, flow: Flow }

// Periods never overlap. Each is kept under its end, so those after a moment are next to each
// other.
pub type Supply { periods: store.Table<Moment, Row> = store.Table() }
pub Supply is store.Tables

pub fn Supply.new() -> Supply { Supply {} }

// The periods that overlap `span`, in order.
pub fn Supply.during(self, span: Span) -> List<Period> {
  var found = List<Period>()
  for entry in @periods.all().after(span.from) {
    Row { from, flow } = entry.value()
    if from >= span.until { break }
    found.push(Period { span: Span { from, until: entry.key() }, flow })
  }

  found
}

// Replaces whatever was expected during the period, and leaves other times as they were.
pub fn Supply.set(edit self, period: Period) {
  require not period.span.is_empty()

  for replaced in @during(period.span) {
    @periods.remove(replaced.span.until)
    for rest in replaced.span.outside(period.span) {
      @periods.insert(rest.until, Row { from: rest.from, flow: replaced.flow })
    }
  }

  @periods.insert(period.span.until, Row { from: period.span.from, flow: period.flow })
}

pub fn Supply.page(self, cursor: Str, limit: Int) -> store.Page<Period> {
  @periods.all().page(cursor, limit, (until, row) => {
    Period { span: Span { from: row.from, until }, flow: row.flow }
  })
}

pub fn Supply.is_unchanged(self, before: Supply) -> Bool {
  @periods.all_changes(before.periods, (_, _, _) => false)
}
