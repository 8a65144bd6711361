import ./canal { forked }
import ./schedule { Opening }
import ./span { minute, minutes }
import ./supply { Period }

const top = 0
const low = 1

// For ten hours there's enough for either gate, but not for both.
fn with_top_open(spans: [Span]) -> Schedule {
  Schedule {
    supply: [Period { span: minutes(0, 600), flow: 90 }],
    openings: spans.map(span => Opening { gate: top, span }),
  }
}

fn surveyed(plan: Schedule, windows: [Span]) -> Blocked {
  var blocked = Blocked(forked, [top, low].map(gate => Opening { gate, span: minutes(0, 700) }))
  for window in windows { blocked.survey(plan, forked, window) }
  blocked
}

test "a gate is blocked while it's taken or lacks water, and a gap has to hold the whole turn" {
  var blocked = surveyed(with_top_open([minutes(0, 60), minutes(90, 150)]), [minutes(0, 700)])
  gate = each(top, low)
  expect blocked.first_gap(gate, minute(0), 30m) == minute(60)
  expect blocked.first_gap(gate, minute(0), 31m) == minute(150)
  expect blocked.first_gap(gate, minute(61), 30m) == minute(150)
  expect blocked.first_gap(gate, minute(570), 30m) == minute(570)
}

test "a gap begins on a whole minute" {
  late = Span { from: minute(0), until: minute(60) + 1us }
  var blocked = surveyed(with_top_open([late]), [minutes(0, 600)])
  expect blocked.first_gap(low, minute(0), 1m) == minute(61)
  expect blocked.first_gap(low, minute(70) + 1us, 1m) == minute(71)
}

test "only the times that were surveyed are known, in whatever order that was" {
  plan = with_top_open([minutes(0, 600)])
  var blocked = surveyed(plan, [minutes(200, 300), minutes(0, 150), minutes(100, 200)])
  expect blocked.first_gap(low, minute(0), 10m) == minute(300)
}

test "nothing is kept about a gate at times when it isn't wanted" {
  var blocked = Blocked(forked, [Opening { gate: low, span: minutes(100, 200) }])
  for window in minutes(0, 300).pieces(100m) {
    blocked.survey(with_top_open([minutes(0, 600)]), forked, window)
  }

  expect blocked.times == [[], [minutes(100, 200)]]
}

type Minute = Int where 0 <= it <= 150
type Length = Int where 1 <= it <= 40

test "the first gap is the first start that a booking would be given" (
  openings: [(Bool, Minute, Length); 6],
  wanted: (Bool, Minute, Length),
) {
  var plan = with_top_open([])
  for (is_top, from, length) in openings {
    span = Span { from: minute(from) + 7s * (from % 2), until: minute(from + length) }
    plan.openings.push(Opening { gate: if is_top { top } else { low }, span })
  }

  (is_top, earliest, length) = wanted
  gate = if is_top { top } else { low }
  var start = earliest
  loop {
    opening = Opening { gate, span: minutes(start, start + length) }
    is_taken = plan.openings.any(other => other.gate == gate and other.span.overlaps(opening.span))
    if not is_taken and plan.admit(forked, opening) is none { break }
    start += 1
  }

  _ = plan.openings.pop()
  var blocked = surveyed(plan, [minutes(0, 600)])
  expect blocked.first_gap(gate, minute(earliest), 1m * length) == minute(start)
}
