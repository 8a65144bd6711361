// The manager takes back a record that was put on the wrong turn.
import server/scenarios { kill, start }
import ./scene {
  Village, balance, enter_supply, flow_at, manager, record_run, record_step, refusal, set_clock,
  shorted_at, standing, take_record_back, with_season,
}

with scenarios

fn write_up(village: Village, path: Str, opened: Str, closed: Str) {
  expect record_run(village.keeper, path, opened, closed).status() == 200
}

// Takes back a record that has to go.
fn take_back(path: Str) {
  reply = take_record_back(path)
  expect reply.status() == 200 and reply.body == manager().get(path).body
}

fn has_no_flags(path: Str) -> Bool {
  shown = manager().get(path)
  shown.int_at("shorted.size") == 0 and shown.int_at("shorted_by.size") == 0
}

test "a turn whose opening is taken back reads as it did, and can be cancelled" {
  with_season(village => {
    (a, path) = (village.farmers["a"], village.book("a", "07:00", 60))
    as_booked = a.get(path).body
    set_clock("06:00")
    expect record_step(village.keeper, path, "open", "06:00").status() == 200
    expect flow_at("06:00") == "60.000"

    take_back(path)
    expect a.get(path).body == as_booked
    kill()
    start([])
    expect a.get(path).body == as_booked
    expect flow_at("06:00") == "100.000" and flow_at("07:30") == "60.000"
    expect a.post("{path}/cancel", "").status() == 200 and balance(a) == 120
  })
}

test "the balance and the report follow, and the turn can be recorded afresh" {
  with_season(village => {
    (a, path) = (village.farmers["a"], village.book("a", "07:00", 60))
    set_clock("09:00")
    write_up(village, path, "07:00", "08:30")
    expect balance(a) == 30

    take_back(path)
    expect standing(path) == "booked 60" and balance(a) == 60
    report = a.get("/seasons/dry/report")
    expect report.int_at("items.0.turns_unrecorded") == 1
    for figure in ["turns_closed", "minutes_used", "litres_drawn", "late_closings"] {
      expect report.int_at("items.0.{figure}") == 0
    }

    write_up(village, path, "07:00", "07:45")
    expect balance(a) == 75
  })
}

// It's 10:00. The turn at gate a closed half an hour late, and shorted those at b and c.
fn with_overrun(scene: fn(Village, Text, Text, Text)) {
  with_season(village => {
    a = village.book("a", "07:00", 60)
    (b, c) = (village.book("b", "08:00", 60), village.book("c", "08:00", 60))
    set_clock("10:00")
    write_up(village, a, "07:00", "08:30")
    expect shorted_at(b) == ["08:00"] and shorted_at(c) == ["08:00"]
    scene(village, a, b, c)
  })
}

test "the flags that a record caused go with it" {
  with_overrun((_, a, b, c) => {
    take_back(a)
    expect [a, b, c].all(has_no_flags)
    report = manager().get("/seasons/dry/report")
    for line in 0..4 { expect report.int_at("items.{line}.turns_shorted") == 0 }
  })
}

test "a flag comes back once the late opening that cleared it is taken back" {
  with_overrun((village, _, b, c) => {
    write_up(village, c, "08:40", "09:00")
    expect has_no_flags(b) and shorted_at(c) == ["08:00"]
    expect balance(village.farmers["c"]) == 100

    take_back(c)
    expect shorted_at(b) == ["08:00"] and shorted_at(c) == ["08:00"]
    expect balance(village.farmers["c"]) == 60 and balance(village.farmers["a"]) == 30
  })
}

test "after a corrected supply, the flags are worked out again just where a correction would be" {
  is_on_time = each(false, true)
  with_overrun((village, _, b, c) => {
    write_up(village, b, "08:00", if is_on_time { "09:00" } else { "08:10" })
    expect enter_supply("08:00", "09:00", 200).status() == 200
    take_back(b)
    expect shorted_at(c) == if is_on_time { ["08:00"] } else { [] }
  })
}

test "the right turn can be recorded for the time that was put on the wrong one" {
  with_season(village => {
    (first, second) = (village.book("a", "07:00", 60), village.book("a", "08:00", 60))
    set_clock("09:30")
    write_up(village, first, "08:00", "09:00")
    expect shorted_at(second) == ["08:00"]
    expect refusal(record_run(village.keeper, second, "08:00", "09:00")) == "409 gate_was_open"

    take_back(first)
    write_up(village, second, "08:00", "09:00")
    expect [first, second].all(has_no_flags) and balance(village.farmers["a"]) == 0
  })
}

test "a cancelled turn is cancelled again, and costs nothing" {
  with_season(village => {
    (a, path) = (village.farmers["a"], village.book("a", "07:00", 60))
    expect a.post("{path}/cancel", "").status() == 200
    set_clock("07:30")
    write_up(village, path, "07:00", "07:20")
    expect balance(a) == 100

    take_back(path)
    expect standing(path) == "cancelled 0" and balance(a) == 120
  })
}

test "only the manager takes a record back, and only if there is one" {
  with_season(village => {
    path = village.book("a", "07:00", 60)
    expect refusal(take_record_back(path)) == "409 no_record"
    set_clock("07:00")
    expect record_step(village.keeper, path, "open", "07:00").status() == 200
    for caller in [village.farmers["a"], village.keeper] {
      expect refusal(caller.delete("{path}/record")) == "403 not_allowed"
    }

    expect standing(path) == "open 60"
    take_back(path)
    expect refusal(take_record_back(path)) == "409 no_record"
    expect take_record_back("/turns/nothing").status() == 404
  })
}
