import server/scenarios { TestClient, move_clock }
import ./scene {
  add_farmer, add_person, booked, manager, record_run, record_step, set_up_district, today,
  with_server,
}

with scenarios

// Ann has the top gate from 10:00 to 11:00, and the others have the hour after that. While the top
// gate is open, the east branch can't feed east-1, but the west branch can still feed west-1.
data Day { kim: TestClient, first: Text, same_gate: Text, east: Text, west: Text }

fn with_day(scene: fn(Day)) {
  with_server(() => {
    set_up_district()
    ann = add_farmer("ann", "top")
    day = Day {
      kim: add_person("kim", "gatekeeper"),
      first: booked(ann, "top", "10:00", 60),
      east: booked(add_farmer("bo", "east-1"), "east-1", "11:10", 50),
      west: booked(add_farmer("cy", "west-1"), "west-1", "11:00", 60),
      same_gate: booked(add_farmer("di", "top"), "top", "12:00", 60),
    }

    move_clock(6h)
    scene(day)
  })
}

fn flag_count(path: Str) -> Int { manager().get(path).int_at("shorted_by.size") }

test "a late closing flags the turns that it shorted, and no others" {
  with_day(day => {
    expect record_run(day.kim, day.first, "10:00", "11:30").int_at("shorted.size") == 1
    shorted = manager().get(day.east)
    expect "/turns/{shorted.text_at("shorted_by.0.turn")}" == day.first
    expect shorted.text_at("shorted_by.0.at") == today("11:10")
    expect flag_count(day.west) == 0 and flag_count(day.same_gate) == 0
  })
}

test "a closing that's late, but before anyone needs the water, flags nobody" {
  with_day(
    day => expect record_run(day.kim, day.first, "10:00", "11:10").int_at("shorted.size") == 0
  )
}

test "a turn that had to wait for its gate stays flagged" {
  with_day(day => {
    _ = record_run(day.kim, day.first, "10:00", "12:15")
    expect record_run(day.kim, day.same_gate, "12:15", "13:00").int_at("shorted_by.size") == 1
  })
}

test "an early opening flags too" {
  with_day(day => {
    _ = record_run(day.kim, day.same_gate, "11:45", "13:00")
    expect manager().get(day.east).text_at("shorted_by.0.at") == today("11:45")
  })
}

test "a correction takes its flags away" {
  with_day(day => {
    _ = record_run(day.kim, day.first, "10:00", "11:30")
    _ = record_run(manager(), day.first, "10:00", "11:03")
    expect flag_count(day.east) == 0
  })
}

test "a turn that had already closed wasn't shorted, whichever record comes first" {
  is_cause_first = each(true, false)
  with_day(day => {
    if is_cause_first { _ = record_run(day.kim, day.same_gate, "11:45", "13:00") }
    _ = record_step(day.kim, day.east, "open", "11:10")
    _ = record_step(day.kim, day.east, "close", "11:45")
    if not is_cause_first { _ = record_run(day.kim, day.same_gate, "11:45", "13:00") }
    expect flag_count(day.east) == 0
  })
}

test "a gate that was forgotten for weeks flags each turn once, from its first moment" {
  with_day(day => {
    _ = record_step(day.kim, day.first, "open", "10:00")

    // This turn is due across two pieces of the overrun.
    _ = manager()
      .post("/supply", `{"from":"2027-03-01T22:00:00Z","until":"2027-03-03T00:00:00Z","flow":100}`)
    night = booked(add_farmer("ed", "east-1"), "east-1", "22:30", 120)
    move_clock(24h * 40)
    expect day.kim.post("{day.first}/close", `{}`).int_at("shorted.size") == 3
    expect flag_count(night) == 1
      and manager().get(night).text_at("shorted_by.0.at") == today("22:30")
  })
}
