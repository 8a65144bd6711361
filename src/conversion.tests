import ./canal { Gate, Stretch, forked }

// top draws 30, and low draws 20 after a further loss of a fifth. So they take 30 and 25 from main.
test "minutes are converted for both draws and the losses between them" {
  expect convert(forked, 0, 50, 1) == 60
  expect convert(forked, 1, 60, 0) == 50
  expect convert(forked, 1, 60, 1) == 60
}

test "part of a minute is dropped" {
  expect convert(forked, 1, 59, 0) == 49
  expect convert(forked, 1, 1, 0) == 0
}

test "there's no answer if it's more than a trade can hold" {
  expect convert(forked, 0, 833_334, 1) == 1_000_000
  expect convert(forked, 0, 833_335, 1) is none
}

test "the longest canal is converted exactly" {
  stretches = List.filled_by(canal.max_stretches, at => {
    Stretch { name: "s", parent: Size.of(at - 1), share: 1, loss: 0.0123, minimum: 0 }
  })

  gates = [0, 498, 499].map(stretch => Gate { name: "g", stretch, draw: 7 })
  network = Canal { stretches, gates }
  expect convert(network, 1, 10_000, 2) == 9_877 and convert(network, 2, 9_877, 1) == 10_000
  expect convert(network, 0, 1_000_000, 2) == (1_000_000.0 * F64(0.9877).powi(499)).floor().to_int()
}
