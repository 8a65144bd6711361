// main forks into east and west, by 2 to 1. tail follows east.
pub const forked = Canal {
  stretches: [
    Stretch { name: "main", parent: none, share: 1, loss: 0.1, minimum: 10 },
    Stretch { name: "east", parent: 0, share: 2, loss: 0.2, minimum: 0 },
    Stretch { name: "west", parent: 0, share: 1, loss: 0, minimum: 0 },
    Stretch { name: "tail", parent: 1, share: 1, loss: 0.5, minimum: 5 },
  ],
  gates: [Gate { name: "top", stretch: 0, draw: 30 }, Gate { name: "low", stretch: 1, draw: 20 }],
}

test "water is lost along each stretch, and divides at a fork by shares" {
  expect forked.flows(100, [false, false]) == [90_000, 48_000, 30_000, 24_000]
}

test "a gate lowers the flows downstream of it, and no others" {
  expect forked.flows(100, [true, false]) == [60_000, 32_000, 20_000, 16_000]
  expect forked.flows(100, [false, true]) == [90_000, 28_000, 30_000, 14_000]
  expect forked.downstream_of(1) == [false, true, false, true]
}

test "an overdrawn stretch passes nothing on" {
  expect forked.flows(10, [true, true]) == [-21_000, -20_000, 0, 0]
}

test "a flow is rounded down" { expect forked.flows(0.005, [false, false]) == [4, 2, 1, 1] }

test "the largest supply and share don't overflow" {
  stretch = Stretch { name: "main", parent: none, share: 1_000, loss: 0, minimum: 0 }
  expect Canal { stretches: [stretch] }.flows(10_000_000, []) == [10_000_000_000]
}

test "gates that are opened one at a time give the same flows, and each draws once" {
  var load = forked.load([false, false])
  for gate in [1, 0, 1] { load.open(forked, gate) }
  expect load.flows(forked, 100) == forked.flows(100, [true, true])
}

test "a stretch can spare what the neediest one below it leaves" {
  // The tail's 5 takes 10 in east, and that takes 18.75 in main.
  expect forked.spare_draws(100, [false, false]) == [71_250, 38_000, 30_000, 19_000]
  expect forked.spare_draws(100, [false, true]) == [33_750, 18_000, 30_000, 9_000]
}

test "a stretch that feeds a shortage can spare nothing, and another branch still can" {
  expect forked.spare_draws(90, [true, true]) == [-1, -1, 17_000, -1_400]
}

test "a long line of the leakiest stretches doesn't overflow" {
  stretches = List.filled_by(max_stretches, at => {
    Stretch { name: "s{at}", parent: Size.of(at - 1), share: 1_000, loss: 0.9999, minimum: 1 }
  })

  expect Canal { stretches }.spare_draws(10_000_000, []).all(spare => spare < 0)
}

type Few = Int where 0 <= it <= 5
type Millilitres = Int where 1 <= it <= 2_000

// Each stretch has one gate.
test "a gate fits just if it draws no more than its stretch can spare" (
  shapes: [(Few, Share, Loss, Few, Millilitres); 5],
  is_open: [Bool; 5],
  at_head: Millilitres,
) {
  supply = Flow.units(100 * at_head)
  var stretches = List<Stretch>(), gates = List<Gate>()
  for at, (fork, share, loss, minimum, draw) in shapes {
    (name, parent) = ("s{at}", Size.of(at - 1 - fork % (at + 1)))
    stretches.push(Stretch { name, parent, share, loss, minimum: Flow.units(minimum) })
    gates.push(Gate { name, stretch: at, draw: Flow.units(draw) })
  }

  for at, spare in Canal { stretches, gates }.spare_draws(supply, is_open) {
    for draw in [spare, spare + 1, 1] {
      if draw < 1 { continue }
      extra = Gate { name: "extra", stretch: at, draw: Flow.units(draw) }
      network = Canal { stretches, gates: gates + [extra] }
      flows = network.flows(supply, is_open + [true])
      expect network.feeding_shortages(flows)[at] == (draw > spare)
    }
  }
}
