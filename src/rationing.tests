import random
import tasks
import ./canal { Stretch, forked }
import ./schedule { Schedule }
import ./span { hour, hours }
import ./units

fn demand(gate: Size, from: Int, until: Int, stays: Bool = false) -> Demand {
  Demand { opening: Opening { gate, span: hours(from, until) }, stays }
}

// 90 is enough for either gate, but not for both.
fn ration_90(demands: [Demand]) -> Outcome {
  ration(forked, [Period { span: hours(0, 24), flow: 90 }], demands, hours(0, 24))
}

test "the last booked gives way, even if it starts first" {
  expect ration_90([demand(0, 3, 5), demand(1, 1, 4)]).gave_way.keys() == [1]
  expect ration_90([demand(1, 3, 5), demand(0, 1, 4)]).gave_way.keys() == [1]
}

test "a gate that has opened keeps its water, and is reported if that's too much" {
  expect ration_90([demand(0, 3, 5), demand(1, 0, 4, true)]) == Outcome { gave_way: Set.of([0]) }
  expect ration_90([demand(0, 0, 5, true), demand(1, 0, 4, true)])
    == Outcome { must_close: Set.of([0, 1]) }
}

type Hour = Int where 0 <= it <= 5
type Gate = Int where 0 <= it <= 1
type Level = none_expected | low | enough_for_one | plenty

test "a turn gives way just if it couldn't be booked beside the earlier ones that are kept" (
  levels: [Level; 6],
  wanted: List<(Gate, Hour, Hour)>,
) {
  var periods = List<Period>()
  for at, level in levels {
    flow: units.Flow = match level {
      :none_expected => continue
      :low => 55
      :enough_for_one => 90
      :plenty => 200
    }

    periods.push(Period { span: hours(at, at + 1), flow })
  }

  demands = wanted.map(((gate, a, b)) => demand(gate, min(a, b), max(a, b) + 1))
  gave_way = ration(forked, periods, demands, hours(0, 6)).gave_way
  var kept = Schedule { supply: periods, openings: [] }
  for at, Demand { opening, .. } in demands {
    expect gave_way.has(at) == (kept.admit(forked, opening) is not none)
  }
}

// The largest canal. After 50 stretches it divides into `branches`, and the last may be too dry to
// keep its minimum even with every gate shut.
table Shape | branches: Int | last_minimum: Int {
  line      | 1             | 1
  two_ways  | 2             | 1
  ten_ways  | 10            | 1
  one_dry   | 2             | 1_000_000
}

fn Shape.canal(self) -> Canal {
  stretches = List.filled_by(canal.max_stretches, at => Stretch {
    name: "s{at}",
    parent: Size.of(if at >= 50 and (at - 50) % (450 / @branches) == 0 { 49 } else { at - 1 }),
    share: 1,
    loss: 0.0001,
    minimum: Flow(if at == canal.max_stretches - 1 { @last_minimum } else { 1 }),
  })

  gates = List.filled_by(canal.max_gates, at => {
    canal.Gate { name: "g{at}", stretch: at * 777 % canal.max_gates / 4, draw: 10 }
  })

  Canal { stretches, gates }
}

// Other writes wait for this. A test's CPU time is a count of its steps, so it doesn't depend on
// the machine.
test "6,000 turns that were booked in any order are rationed within two seconds" {
  (network, at_once, percent) = (each(Shape.all).canal(), each(120, 1_900), each(50, 95))
  var demands = List.filled_by(6_000, n => {
    from = hour(0) + 2m * n
    span = Span { from, until: from + 2m * at_once }
    Demand { opening: Opening { gate: n % canal.max_gates, span }, stays: false }
  })

  var rng = random.new(1)
  rng.shuffle(edit demands)
  periods: List<Period> = [Period { span: hours(0, 999), flow: Flow(at_once * percent / 10) }]
  outcome = tasks.isolated(limits: tasks.Limits { cpu: :total(2s) }, () => {
    ration(network, periods, demands, hours(0, 999))
  })

  expect 0 < outcome.gave_way.size < demands.size
}
