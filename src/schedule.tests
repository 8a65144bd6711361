import tasks
import ./canal { forked }
import ./span { hour, hours }

fn top(from: Int, until: Int) -> Opening { Opening { gate: 0, span: hours(from, until) } }

fn low(from: Int, until: Int) -> Opening { Opening { gate: 1, span: hours(from, until) } }

// There's enough for either gate, but with both open, the tail is below its minimum of 5.
fn with_openings(take openings: List<Opening>) -> Schedule {
  Schedule { supply: [Period { span: hours(0, 24), flow: 90 }], openings }
}

test "an opening is refused at the moment that another joins it" {
  var plan = with_openings([top(3, 5)])
  expect plan.admit(forked, low(1, 8)) == Shortage { stretch: 3, at: hour(3), flow: 3_600 }
  expect plan.openings == [top(3, 5)]
}

test "one opening can start as another ends" {
  var plan = with_openings([top(6, 7), top(3, 5)])
  expect plan.admit(forked, low(5, 6)) is none
}

test "an upstream gate can't take the water of one that's already booked below it" {
  var plan = with_openings([low(3, 5)])
  expect plan.admit(forked, top(4, 6))?.at == hour(4)
}

test "there's no water where no supply is expected" {
  var plan = with_openings([])
  expect plan.admit(forked, low(23, 25)) == Shortage { stretch: 1, at: hour(24), flow: -20_000 }
}

test "a flow may be exactly at its minimum" {
  var network = copy forked, plan = with_openings([top(3, 5)])
  network.stretches[3].minimum = 3.601
  expect plan.admit(network, low(3, 5)) is not none
  network.stretches[3].minimum = 3.6
  expect plan.admit(network, low(3, 5)) is none
}

test "a shortage on another branch doesn't refuse an opening" {
  var network = copy forked, plan = with_openings([])
  network.stretches[2].minimum = 1_000
  expect plan.admit(network, low(3, 5)) is none
}

test "a gate that's open twice over draws once" {
  expect with_openings([top(1, 3), top(2, 4)]).flows_at(forked, hour(2))[0] == 51_000
}

test "the stretches that feed a shortage are marked, however briefly it lasts" {
  brief = Opening { gate: 1, span: Span { from: hour(4) + 10s, until: hour(4) + 11s } }
  plan = with_openings([top(3, 5), brief])
  expect plan.feeding_shortages(forked, hours(3, 5)) == [true, true, false, true]
  expect plan.feeding_shortages(forked, hours(3, 4)) == [false, false, false, false]
}

// What there's a lot of in a busy week.
type Crowd = turns | supplies | both

const week = hours(0, 168)

// Something changes every ten seconds, and there's enough water until the last time that it does.
fn busy_week(crowd: Crowd) -> Schedule {
  pieces = week.pieces(10s)
  watered = Span { from: week.from, until: week.until - 10s }
  periods: List<Span> = if crowd is :turns { [watered] } else { watered.pieces(10s) }
  Schedule {
    supply: periods.map(span => Period { span, flow: 200 }),
    openings: if crowd is :supplies { [] } else { pieces.map(span => Opening { gate: 0, span }) },
  }
}

// A test's CPU time is a count of its steps, so this doesn't depend on the machine.
test "a week's booking is answered within a request's time, whatever crowds the week" {
  (crowd, is_refused) = (each(Crowd.all), each(false, true))
  busy = busy_week(crowd)
  dry_from = week.until - 10s
  span = Span { from: week.from, until: if is_refused { week.until } else { dry_from } }
  shortage = tasks.isolated(limits: tasks.Limits { cpu: :total(2s) }, () => {
    var plan = copy busy
    plan.admit(forked, Opening { gate: 1, span })
  })

  expect shortage?.at == if is_refused { dry_from } else { none }
}
