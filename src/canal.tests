// main forks into east and west, by 2 to 1. tail follows east.
pub const forked = Canal {
  stretches: [
    Stretch { name: "main", parent: none, share: 1, loss: 0.1, minimum: 10 },
    Stretch { name: "east", parent: 0, share: 2, loss: 0.2, minimum: 0 },
    Stretch { name: "west", parent: 0, share: 1, loss: 0, minimum: 0 },
    Stretch { name: "tail", parent: 1, share: 1, loss: 0.5, minimum: 5 },
  ],
  gates: [Gate { name: "top", stretch: 0, draw: 30 }, Gate { name: "low", stretch: 1, draw: 20 }],
}

test "water is lost along each stretch, and divides at a fork by shares" {
  expect forked.flows(100, [false, false]) == [90_000, 48_000, 30_000, 24_000]
}

test "a gate lowers the flows downstream of it, and no others" {
  expect forked.flows(100, [true, false]) == [60_000, 32_000, 20_000, 16_000]
  expect forked.flows(100, [false, true]) == [90_000, 28_000, 30_000, 14_000]
  expect forked.downstream_of(1) == [false, true, false, true]
}

test "an overdrawn stretch passes nothing on" {
  expect forked.flows(10, [true, true]) == [-21_000, -20_000, 0, 0]
}

test "a flow is rounded down" { expect forked.flows(0.005, [false, false]) == [4, 2, 1, 1] }

test "the largest supply and share don't overflow" {
  stretch = Stretch { name: "main", parent: none, share: 1_000, loss: 0, minimum: 0 }
  expect Canal { stretches: [stretch] }.flows(10_000_000, []) == [10_000_000_000]
}

test "gates that are opened one at a time give the same flows, and each draws once" {
  var load = forked.load([false, false])
  for gate in [1, 0, 1] { load.open(forked, gate) }
  expect load.flows(forked, 100) == forked.flows(100, [true, true])
}
