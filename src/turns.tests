// The proof of `during` takes the store's word for what an index holds, so these try the real one.
import ./turn { Run }

const start = Moment.epoch() + 24h
const anns = AccountId { season: "dry", farmer: "ann", gate: "top" }

fn is_found(held: Turn, moment: Moment, now: Moment) -> Bool {
  var turns: Turns = store.Table()
  turns.insert("turn", held)
  during(turns, Span { from: moment, until: moment + 1us }, now).has("turn")
}

fn is_found_just_until(held: Turn, from: Moment, until: Moment) -> Bool {
  [from - 1us, from, until - 1us, until].map(moment => is_found(held, moment, start))
    == [false, true, true, false]
}

test "a booked turn is found from its first moment to its last, at the edge of each class" {
  minutes = each(1, 2, 4, 5, 16, 17, 64, 65, 256, 257, 1_024, 1_025, 4_096, 4_097, 10_080)
  expect is_found_just_until(Turn { account: anns, start, minutes }, start, start + 1m * minutes)
}

test "so is a gate that was open for any time, even long after its turn" {
  opened = start + 240h
  closed = opened + 1m * 4.pow(each(0..17)) + each(-1us, 0s, 1us)
  run = Run { opened, closed, draw: 1, recorded_by: "kim" }
  expect is_found_just_until(Turn { account: anns, start, minutes: 1, run }, opened, closed)
}

test "a gate that's still open is found until its turn ends, or else for another hour" {
  run = Run { opened: start, closed: none, draw: 1, recorded_by: "kim" }
  held = Turn { account: anns, start, minutes: 30, run }
  (now, until) =
    each((start + 29m, start + 30m), (start + 30m, start + 90m), (start + 999h, start + 1_000h))
  expect is_found(held, until - 1us, now) and not is_found(held, until, now)
}
