// Which turns a record flags: on a canal with branches, at a handover, and after a new canal or
// supply.
import tasks
import server/scenarios { TestClient, kill, move_clock, start }
import ./handover { Handover, draws_become, with_handover, with_late_closing }
import ./scene {
  add_farmer, add_person, booked, correct_opening, enter_supply, flow_at, manager, record_run,
  record_step, set_up_district, shorted_at, straight_canal, take_record_back, today, with_server,
  write_up,
}

with scenarios

// For a state that a test has built by hand, since a record leaves alone a flag that's missing.
pub fn flag_every_overrun(edit state: State, now: Moment) {
  all = state.turns.all().to_map()
  save_flags(edit state, corrections(state, state.canal(), all, overruns_of(all), now))
}

// Ann has the top gate from 10:00 to 11:00, and the others have the hour after that. While the top
// gate is open, the east branch can't feed east-1, but the west branch can still feed west-1.
data Branches { kim: TestClient, first: Text, same_gate: Text, east: Text, west: Text }

fn with_branches(scene: fn(Branches)) {
  with_server(() => {
    set_up_district()
    ann = add_farmer("ann", "top")
    day = Branches {
      kim: add_person("kim", "gatekeeper"),
      first: booked(ann, "top", "10:00", 60),
      east: booked(add_farmer("bo", "east-1"), "east-1", "11:10", 50),
      west: booked(add_farmer("cy", "west-1"), "west-1", "11:00", 60),
      same_gate: booked(add_farmer("di", "top"), "top", "12:00", 60),
    }

    move_clock(6h)
    scene(day)
  })
}

fn flag_count(path: Str) -> Int { manager().get(path).int_at("shorted_by.size") }

test "a late closing flags the turns that it shorted, and no others" {
  with_branches(day => {
    expect record_run(day.kim, day.first, "10:00", "11:30").int_at("shorted.size") == 1
    shorted = manager().get(day.east)
    expect "/turns/{shorted.text_at("shorted_by.0.turn")}" == day.first
    expect shorted.text_at("shorted_by.0.at") == today("11:10")
    expect flag_count(day.west) == 0 and flag_count(day.same_gate) == 0
  })
}

test "a closing that's late, but before anyone needs the water, flags nobody" {
  with_branches(
    day => expect record_run(day.kim, day.first, "10:00", "11:10").int_at("shorted.size") == 0
  )
}

test "a turn that had to wait for its gate stays flagged" {
  with_branches(day => {
    _ = record_run(day.kim, day.first, "10:00", "12:15")
    expect record_run(day.kim, day.same_gate, "12:15", "13:00").int_at("shorted_by.size") == 1
  })
}

test "an early opening flags too" {
  with_branches(day => {
    _ = record_run(day.kim, day.same_gate, "11:45", "13:00")
    expect manager().get(day.east).text_at("shorted_by.0.at") == today("11:45")
  })
}

test "a correction takes its flags away" {
  with_branches(day => {
    _ = record_run(day.kim, day.first, "10:00", "11:30")
    _ = record_run(manager(), day.first, "10:00", "11:03")
    expect flag_count(day.east) == 0
  })
}

test "a turn that had already closed wasn't shorted, whichever record comes first" {
  is_cause_first = each(true, false)
  with_branches(day => {
    if is_cause_first { _ = record_run(day.kim, day.same_gate, "11:45", "13:00") }
    _ = record_step(day.kim, day.east, "open", "11:10")
    _ = record_step(day.kim, day.east, "close", "11:45")
    if not is_cause_first { _ = record_run(day.kim, day.same_gate, "11:45", "13:00") }
    expect flag_count(day.east) == 0
  })
}

test "a gate that was forgotten for weeks flags each turn once, from its first moment" {
  with_branches(day => {
    _ = record_step(day.kim, day.first, "open", "10:00")

    // This turn is due across two pieces of the overrun.
    _ = manager()
      .post("/supply", `{"from":"2027-03-01T22:00:00Z","until":"2027-03-03T00:00:00Z","flow":100}`)
    night = booked(add_farmer("ed", "east-1"), "east-1", "22:30", 120)
    move_clock(24h * 40)
    expect day.kim.post("{day.first}/close", `{}`).int_at("shorted.size") == 3
    expect flag_count(night) == 1
      and manager().get(night).text_at("shorted_by.0.at") == today("22:30")
  })
}

// Makes the usual record for each of these turns, in order.
fn record_each(day: Handover, letters: Str) {
  for letter in letters.chars {
    match letter {
      'a' => write_up(manager(), day.a, "07:00", "08:20")
      'b' => write_up(manager(), day.b, "08:00", "09:00")
      else => write_up(manager(), day.c, "08:30", "09:00")
    }
  }
}

test "only the farmer who was kept waiting is flagged, in whatever order the records come" {
  order = each("abc", "acb", "bac", "bca", "cab", "cba")
  with_handover("c", day => {
    record_each(day, order)
    late = manager().get(day.a)
    expect late.int_at("shorted.size") == 1 and "/turns/{late.text_at("shorted.0.turn")}" == day.c
    expect shorted_at(day.b).is_empty() and shorted_at(day.c) == ["08:00"]
    expect ["08:10", "08:25", "08:30"].map(flow_at) == ["20.000", "60.000", "20.000"]
    expect [day.a, day.b, day.c].map(path => manager().get(path).int_at("charged")) == [80, 60, 30]
    report = manager().get("/seasons/dry/report")
    expect [1, 2].map(i => report.int_at("items.{i}.turns_shorted")) == [0, 1]
  })
}

test "records that come at the same time give the same flags" {
  with_handover("c", day => {
    _ = tasks.map_index(3, i => record_each(day, "abc"[i..i + 1]))
    expect shorted_at(day.b).is_empty() and shorted_at(day.c) == ["08:00"]
  })
}

test "a turn draws until its late opening is recorded, which needs no closing" {
  restarts = each(false, true)
  with_handover("c", day => {
    record_each(day, "ab")
    expect shorted_at(day.b) == ["08:00"] and shorted_at(day.c) == ["08:00"]
    expect flow_at("08:10") == "-20.000"

    expect record_step(day.village.keeper, day.c, "open", "08:30").status() == 200
    if restarts {
      kill()
      start([])
    }

    expect shorted_at(day.b).is_empty() and shorted_at(day.c) == ["08:00"]
    expect flow_at("08:10") == "20.000"
  })
}

test "correcting a late opening moves the neighbour's flag, and not the turn's own" {
  with_handover("c", day => {
    record_each(day, "abc")
    write_up(manager(), day.c, "08:10", "09:00")
    expect shorted_at(day.b) == ["08:10"] and shorted_at(day.c) == ["08:00"]
    expect flow_at("08:05") == "20.000" and flow_at("08:10") == "-20.000"
    write_up(manager(), day.c, "08:00", "09:00")
    expect shorted_at(day.b) == ["08:00"] and shorted_at(day.c) == ["08:00"]
    write_up(manager(), day.c, "08:20", "09:00")
    expect shorted_at(day.b).is_empty() and shorted_at(day.c) == ["08:00"]
  })
}

test "so does correcting it while the gate is still open" {
  with_handover("c", day => {
    record_each(day, "ab")
    expect record_step(day.village.keeper, day.c, "open", "08:30").status() == 200
    expect correct_opening(manager(), day.c, "08:10").status() == 200
    expect shorted_at(day.b) == ["08:10"] and shorted_at(day.c) == ["08:00"]
    expect flow_at("08:05") == "20.000" and flow_at("08:10") == "-20.000"
    expect correct_opening(day.village.keeper, day.c, "08:20").text_at("status") == "open"
    expect shorted_at(day.b).is_empty() and flow_at("10:30") == "60.000"
    expect record_step(day.village.keeper, day.c, "close", "09:00").int_at("charged") == 40
  })
}

test "a turn that waited isn't flagged while there was water for it" {
  with_handover("c", day => {
    record_each(day, "ac")
    write_up(manager(), day.b, "08:02", "09:00")
    expect shorted_at(day.b).is_empty() and shorted_at(day.c) == ["08:02"]
  })
}

test "a neighbour who was short even with the late gate shut is flagged" {
  with_handover("c", day => {
    expect enter_supply("08:00", "08:20", 80).status() == 200
    record_each(day, "abc")
    expect shorted_at(day.b) == ["08:00"] and shorted_at(day.c) == ["08:00"]
    expect flow_at("08:10") == "0.000"
  })
}

test "a turn that waited for the same gate is flagged, and that gate draws once" {
  with_handover("a", day => {
    record_each(day, "abc")
    expect shorted_at(day.b).is_empty() and shorted_at(day.c) == ["08:00"]
    expect flow_at("08:10") == "20.000" and flow_at("08:25") == "60.000"
  })
}

test "a turn whose gate was shut for all of its time is still flagged" {
  (order, opened) = (each("abc", "cba"), each("08:30", "09:10"))
  with_handover("c", day => {
    record_each(day, order)
    write_up(manager(), day.c, opened, opened)
    expect shorted_at(day.b).is_empty() and shorted_at(day.c) == ["08:00"]
    expect flow_at("08:25") == "60.000" and flow_at("08:45") == "60.000"
  })
}

test "after a corrected supply, only the late turn's own record updates its flags" {
  with_handover("c", day => {
    record_each(day, "ac")
    expect enter_supply("08:00", "08:20", 80).status() == 200
    record_each(day, "b")
    expect shorted_at(day.b).is_empty()
    write_up(manager(), day.c, "08:35", "09:00")
    expect shorted_at(day.b).is_empty()
    record_each(day, "a")
    expect shorted_at(day.b) == ["08:00"]
  })
}

test "after smaller draws, true flags stay until the late turn's own record is sent again" {
  with_late_closing(40, day => {
    expect day.flags() == "08:00/08:00"
    draws_become(20)
    expect record_run(day.village.keeper, day.c, "08:00", "08:20").status() == 200
    expect day.flags() == "08:00/08:00"
    expect take_record_back(day.c).status() == 200
    expect day.flags() == "08:00/08:00"
    write_up(manager(), day.a, "07:00", "08:30")
    expect day.flags() == "/"
  })
}

test "after larger draws, turns that had their water aren't flagged until then" {
  with_late_closing(20, day => {
    expect day.flags() == "/"
    draws_become(40)
    expect record_run(day.village.keeper, day.c, "08:00", "08:20").status() == 200
    expect day.flags() == "/"
    write_up(manager(), day.a, "07:00", "08:30")
    expect day.flags() == "08:00/08:00"
  })
}

test "flags that a new canal judges the same still follow each record" {
  with_late_closing(40, day => {
    one_more = `"gates": [{"name": "e", "stretch": "main", "draw": 5},`
    expect manager().put("/canal", straight_canal(10).replace(`"gates": [`, one_more)).status()
      == 200
    expect record_run(day.village.keeper, day.c, "08:40", "09:00").status() == 200
    expect day.flags() == "/08:00"
    expect take_record_back(day.c).status() == 200
    expect day.flags() == "08:00/08:00"
  })
}

test "an early opening's flags stay too, until its own record is taken back" {
  with_late_closing(40, day => {
    write_up(manager(), day.a, "07:00", "08:00")
    write_up(manager(), day.c, "07:40", "09:00")
    expect enter_supply("07:00", "08:00", 50).status() == 200
    write_up(manager(), day.c, "07:40", "09:00")
    expect shorted_at(day.a) == ["07:40"]

    expect enter_supply("07:00", "08:00", 100).status() == 200
    write_up(manager(), day.a, "07:00", "07:50")
    expect shorted_at(day.a) == ["07:40"]
    expect take_record_back(day.c).status() == 200
    expect shorted_at(day.a).is_empty()
  })
}

// README.md gives this as something that's still inexact.
test "an out-of-date flag follows records again, once one has made the new canal agree with it" {
  with_late_closing(20, day => {
    draws_become(40)
    write_up(manager(), day.c, "08:40", "09:00")
    expect day.flags() == "/"
    expect take_record_back(day.c).status() == 200
    expect day.flags() == "08:00/"
  })
}
