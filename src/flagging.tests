// A handover at which one gate closes late, and the next one opens late.
import tasks
import server/scenarios { TestClient, kill, move_clock, start }
import ./scene {
  add_farmer, add_person, booked, correct_opening, enter_supply, flow_at, manager, record_run,
  record_step, set_clock, set_up_district, shorted_at, straight_canal, take_record_back,
  with_server, with_village_at,
}

with scenarios

// For a state that a test has built by hand, since a record leaves alone a flag that's missing.
pub fn flag_every_overrun(edit state: State, now: Moment) {
  all = state.turns.all().to_map()
  save_flags(edit state, corrections(state, state.canal(), all, overruns_of(all), now))
}

// A supply of 100 feeds any two of these gates, but not all three.
const one_stretch = """
  \{"stretches": [\{"name": "main", "loss": 0, "minimum_flow": 10}], "gates": [
    \{"name": "a", "stretch": "main", "draw": 40},
    \{"name": "b", "stretch": "main", "draw": 40},
    \{"name": "c", "stretch": "main", "draw": 40}
  ]}
  """

// The turn `a` is booked from 06:00 to 07:00, and `b` and `c` for the hour after that.
data Handover { kim: TestClient, a: Text, b: Text, c: Text }

fn with_handover(gate_of_c: Str, scene: fn(Handover)) {
  with_server(() => {
    move_clock(-4h)
    set_up_district()
    expect manager().put("/canal", one_stretch).status() == 200
    day = Handover {
      kim: add_person("kim", "gatekeeper"),
      a: booked(add_farmer("ann", "a"), "a", "06:00", 60),
      b: booked(add_farmer("bo", "b"), "b", "07:00", 60),
      c: booked(add_farmer("cy", gate_of_c), gate_of_c, "07:00", 60),
    }

    move_clock(4h)
    scene(day)
  })
}

fn write_up(path: Str, opened: Str, closed: Str) {
  expect record_run(manager(), path, opened, closed).status() == 200
}

// Makes the usual record for each of these turns, in order.
fn Handover.record(self, letters: Str) {
  for letter in letters.chars {
    match letter {
      'a' => write_up(@a, "06:00", "07:20")
      'b' => write_up(@b, "07:00", "08:00")
      else => write_up(@c, "07:30", "08:00")
    }
  }
}

test "only the farmer who was kept waiting is flagged, in whatever order the records come" {
  order = each("abc", "acb", "bac", "bca", "cab", "cba")
  with_handover("c", day => {
    day.record(order)
    late = manager().get(day.a)
    expect late.int_at("shorted.size") == 1 and "/turns/{late.text_at("shorted.0.turn")}" == day.c
    expect shorted_at(day.b).is_empty() and shorted_at(day.c) == ["07:00"]
    expect ["07:10", "07:25", "07:30"].map(flow_at) == ["20.000", "60.000", "20.000"]
    expect [day.a, day.b, day.c].map(path => manager().get(path).int_at("charged")) == [80, 60, 30]
    report = manager().get("/seasons/dry/report")
    expect [1, 2].map(i => report.int_at("items.{i}.turns_shorted")) == [0, 1]
  })
}

test "records that come at the same time give the same flags" {
  with_handover("c", day => {
    _ = tasks.map_index(3, i => day.record("abc"[i..i + 1]))
    expect shorted_at(day.b).is_empty() and shorted_at(day.c) == ["07:00"]
  })
}

test "a turn draws until its late opening is recorded, which needs no closing" {
  restarts = each(false, true)
  with_handover("c", day => {
    day.record("ab")
    expect shorted_at(day.b) == ["07:00"] and shorted_at(day.c) == ["07:00"]
    expect flow_at("07:10") == "-20.000"

    expect record_step(day.kim, day.c, "open", "07:30").status() == 200
    if restarts {
      kill()
      start([])
    }

    expect shorted_at(day.b).is_empty() and shorted_at(day.c) == ["07:00"]
    expect flow_at("07:10") == "20.000"
  })
}

test "correcting a late opening moves the neighbour's flag, and not the turn's own" {
  with_handover("c", day => {
    day.record("abc")
    write_up(day.c, "07:10", "08:00")
    expect shorted_at(day.b) == ["07:10"] and shorted_at(day.c) == ["07:00"]
    expect flow_at("07:05") == "20.000" and flow_at("07:10") == "-20.000"
    write_up(day.c, "07:00", "08:00")
    expect shorted_at(day.b) == ["07:00"] and shorted_at(day.c) == ["07:00"]
    write_up(day.c, "07:20", "08:00")
    expect shorted_at(day.b).is_empty() and shorted_at(day.c) == ["07:00"]
  })
}

test "so does correcting it while the gate is still open" {
  with_handover("c", day => {
    day.record("ab")
    expect record_step(day.kim, day.c, "open", "07:30").status() == 200
    expect correct_opening(manager(), day.c, "07:10").status() == 200
    expect shorted_at(day.b) == ["07:10"] and shorted_at(day.c) == ["07:00"]
    expect flow_at("07:05") == "20.000" and flow_at("07:10") == "-20.000"
    expect correct_opening(day.kim, day.c, "07:20").text_at("status") == "open"
    expect shorted_at(day.b).is_empty() and flow_at("09:30") == "60.000"
    expect record_step(day.kim, day.c, "close", "08:00").int_at("charged") == 40
  })
}

test "a turn that waited isn't flagged while there was water for it" {
  with_handover("c", day => {
    day.record("ac")
    write_up(day.b, "07:02", "08:00")
    expect shorted_at(day.b).is_empty() and shorted_at(day.c) == ["07:02"]
  })
}

test "a neighbour who was short even with the late gate shut is flagged" {
  with_handover("c", day => {
    expect enter_supply("07:00", "07:20", 80).status() == 200
    day.record("abc")
    expect shorted_at(day.b) == ["07:00"] and shorted_at(day.c) == ["07:00"]
    expect flow_at("07:10") == "0.000"
  })
}

test "a turn that waited for the same gate is flagged, and that gate draws once" {
  with_handover("a", day => {
    day.record("abc")
    expect shorted_at(day.b).is_empty() and shorted_at(day.c) == ["07:00"]
    expect flow_at("07:10") == "20.000" and flow_at("07:25") == "60.000"
  })
}

test "a turn whose gate was shut for all of its time is still flagged" {
  (order, opened) = (each("abc", "cba"), each("07:30", "08:10"))
  with_handover("c", day => {
    day.record(order)
    write_up(day.c, opened, opened)
    expect shorted_at(day.b).is_empty() and shorted_at(day.c) == ["07:00"]
    expect flow_at("07:25") == "60.000" and flow_at("07:45") == "60.000"
  })
}

test "after a corrected supply, only the late turn's own record updates its flags" {
  with_handover("c", day => {
    day.record("ac")
    expect enter_supply("07:00", "07:20", 80).status() == 200
    day.record("b")
    expect shorted_at(day.b).is_empty()
    write_up(day.c, "07:35", "08:00")
    expect shorted_at(day.b).is_empty()
    day.record("a")
    expect shorted_at(day.b) == ["07:00"]
  })
}

// A turn `a` at 07:00 closed half an hour late, into the turns `b` and `c`. All three gates drew
// this much at the time, and it's now 10:00.
fn with_late_closing(draw: Int, scene: fn(Handover)) {
  with_village_at("05:00", village => {
    draws_become(draw)
    day = Handover {
      kim: village.keeper,
      a: village.book("a", "07:00", 60),
      b: village.book("b", "08:00", 60),
      c: village.book("c", "08:00", 60),
    }

    set_clock("10:00")
    day.send_late_closing()
    scene(day)
  })
}

fn Handover.send_late_closing(self) { write_up(@a, "07:00", "08:30") }

// When `b` and `c` were shorted.
fn Handover.flags(self) -> Text { "{shorted_at(@b).join(" ")}/{shorted_at(@c).join(" ")}" }

fn draws_become(draw: Int) {
  layout = straight_canal(10).replace(`"draw": 40`, "\"draw\": {draw}")
  expect manager().put("/canal", layout).status() == 200
}

test "after smaller draws, true flags stay until the late turn's own record is sent again" {
  with_late_closing(40, day => {
    expect day.flags() == "08:00/08:00"
    draws_become(20)
    expect record_run(day.kim, day.c, "08:00", "08:20").status() == 200
    expect day.flags() == "08:00/08:00"
    expect take_record_back(day.c).status() == 200
    expect day.flags() == "08:00/08:00"
    day.send_late_closing()
    expect day.flags() == "/"
  })
}

test "after larger draws, turns that had their water aren't flagged until then" {
  with_late_closing(20, day => {
    expect day.flags() == "/"
    draws_become(40)
    expect record_run(day.kim, day.c, "08:00", "08:20").status() == 200
    expect day.flags() == "/"
    day.send_late_closing()
    expect day.flags() == "08:00/08:00"
  })
}

test "flags that a new canal judges the same still follow each record" {
  with_late_closing(40, day => {
    one_more = `"gates": [{"name": "e", "stretch": "main", "draw": 5},`
    expect manager().put("/canal", straight_canal(10).replace(`"gates": [`, one_more)).status()
      == 200
    expect record_run(day.kim, day.c, "08:40", "09:00").status() == 200
    expect day.flags() == "/08:00"
    expect take_record_back(day.c).status() == 200
    expect day.flags() == "08:00/08:00"
  })
}

test "an early opening's flags stay too, until its own record is taken back" {
  with_late_closing(40, day => {
    write_up(day.a, "07:00", "08:00")
    write_up(day.c, "07:40", "09:00")
    expect enter_supply("07:00", "08:00", 50).status() == 200
    write_up(day.c, "07:40", "09:00")
    expect shorted_at(day.a) == ["07:40"]

    expect enter_supply("07:00", "08:00", 100).status() == 200
    write_up(day.a, "07:00", "07:50")
    expect shorted_at(day.a) == ["07:40"]
    expect take_record_back(day.c).status() == 200
    expect shorted_at(day.a).is_empty()
  })
}

// README.md gives this as something that's still inexact.
test "an out-of-date flag follows records again, once one has made the new canal agree with it" {
  with_late_closing(20, day => {
    draws_become(40)
    write_up(day.c, "08:40", "09:00")
    expect day.flags() == "/"
    expect take_record_back(day.c).status() == 200
    expect day.flags() == "08:00/"
  })
}
