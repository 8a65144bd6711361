// The manager takes back a record that was put on the wrong turn.
import tasks
import server/scenarios { Reply, kill, start }
import ./handover { Handover, with_late_closing }
import ./scene {
  Village, allot_minutes, balance, book_turn, enter_supply, flow_at, manager, offer_minutes,
  record_run, record_step, refusal, set_clock, shorted_at, standing, take_record_back, today,
  with_village_at, write_up,
}

with scenarios

// Takes back a record that has to go.
fn take_back(path: Str) {
  reply = take_record_back(path)
  expect reply.status() == 200 and reply.body == manager().get(path).body
}

fn has_no_flags(path: Str) -> Bool {
  shown = manager().get(path)
  shown.int_at("shorted.size") == 0 and shown.int_at("shorted_by.size") == 0
}

test "a turn whose opening is taken back reads as it did, and can be cancelled" {
  with_village_at("05:00", village => {
    (a, path) = (village.farmers["a"], village.book("a", "07:00", 60))
    as_booked = a.get(path).body
    set_clock("06:00")
    expect record_step(village.keeper, path, "open", "06:00").status() == 200
    expect flow_at("06:00") == "60.000"

    take_back(path)
    expect a.get(path).body == as_booked
    kill()
    start([])
    expect a.get(path).body == as_booked
    expect flow_at("06:00") == "100.000" and flow_at("07:30") == "60.000"
    expect a.post("{path}/cancel", "").status() == 200 and balance(a) == 120
  })
}

test "the balance and the report follow, and the turn can be recorded afresh" {
  with_village_at("05:00", village => {
    (a, path) = (village.farmers["a"], village.book("a", "07:00", 60))
    set_clock("09:00")
    write_up(village.keeper, path, "07:00", "08:30")
    expect balance(a) == 30

    take_back(path)
    expect standing(path) == "booked 60" and balance(a) == 60
    report = a.get("/seasons/dry/report")
    expect report.int_at("items.0.turns_unrecorded") == 1
    for figure in ["turns_closed", "minutes_used", "litres_drawn", "late_closings"] {
      expect report.int_at("items.0.{figure}") == 0
    }

    write_up(village.keeper, path, "07:00", "07:45")
    expect balance(a) == 75
  })
}

test "the flags that a record caused go with it" {
  with_late_closing(40, day => {
    Handover { a, b, c, .. } = day
    expect day.flags() == "08:00/08:00"
    take_back(a)
    expect [a, b, c].all(has_no_flags)
    report = manager().get("/seasons/dry/report")
    for line in 0..4 { expect report.int_at("items.{line}.turns_shorted") == 0 }
  })
}

test "a flag comes back once the late opening that cleared it is taken back" {
  with_late_closing(40, day => {
    Handover { village, b, c, .. } = day
    expect day.flags() == "08:00/08:00"
    write_up(village.keeper, c, "08:40", "09:00")
    expect has_no_flags(b) and shorted_at(c) == ["08:00"]
    expect balance(village.farmers["c"]) == 100

    take_back(c)
    expect shorted_at(b) == ["08:00"] and shorted_at(c) == ["08:00"]
    expect balance(village.farmers["c"]) == 60 and balance(village.farmers["a"]) == 30
  })
}

test "after a corrected supply, taking another turn's record back leaves an out-of-date flag" {
  is_on_time = each(false, true)
  with_late_closing(40, day => {
    Handover { village, b, c, .. } = day
    expect day.flags() == "08:00/08:00"
    write_up(village.keeper, b, "08:00", if is_on_time { "09:00" } else { "08:10" })
    expect enter_supply("08:00", "09:00", 200).status() == 200
    take_back(b)
    expect shorted_at(c) == ["08:00"]
  })
}

test "the right turn can be recorded for the time that was put on the wrong one" {
  with_village_at("05:00", village => {
    (first, second) = (village.book("a", "07:00", 60), village.book("a", "08:00", 60))
    set_clock("09:30")
    write_up(village.keeper, first, "08:00", "09:00")
    expect shorted_at(second) == ["08:00"]
    expect refusal(record_run(village.keeper, second, "08:00", "09:00")) == "409 gate_was_open"

    take_back(first)
    write_up(village.keeper, second, "08:00", "09:00")
    expect [first, second].all(has_no_flags) and balance(village.farmers["a"]) == 0
  })
}

test "a cancelled turn is cancelled again, and costs nothing" {
  with_village_at("05:00", village => {
    (a, path) = (village.farmers["a"], village.book("a", "07:00", 60))
    expect a.post("{path}/cancel", "").status() == 200
    set_clock("07:30")
    write_up(village.keeper, path, "07:00", "07:20")
    expect balance(a) == 100

    take_back(path)
    expect standing(path) == "cancelled 0" and balance(a) == 120
  })
}

test "only the manager takes a record back, and only if there is one" {
  with_village_at("05:00", village => {
    path = village.book("a", "07:00", 60)
    expect refusal(take_record_back(path)) == "409 no_record"
    set_clock("07:00")
    expect record_step(village.keeper, path, "open", "07:00").status() == 200
    for caller in [village.farmers["a"], village.keeper] {
      expect refusal(caller.delete("{path}/record")) == "403 not_allowed"
    }

    expect standing(path) == "open 60"
    take_back(path)
    expect refusal(take_record_back(path)) == "409 no_record"
    expect take_record_back("/turns/nothing").status() == 404
  })
}

// All that the manager can read of the turns and the balances.
fn everything() -> List<Text> {
  ["turns", "balances", "report"].map(list => manager().get("/seasons/dry/{list}").body)
}

// Tries to take a record back, which has to be refused and change nothing.
fn refused(path: Str) -> Reply {
  before = everything()
  reply = take_record_back(path)
  expect reply.status() == 409 and everything() == before
  reply
}

// It's 07:10. The turn at gate a, from 07:00 to 08:00, has just been closed at zero length.
fn with_wrong_closing(scene: fn(Village, Str)) {
  with_village_at("05:00", village => {
    path = village.book("a", "07:00", 60)
    set_clock("07:10")
    write_up(village.keeper, path, "07:10", "07:10")
    scene(village, path)
  })
}

test "a turn gets back the time that its closing freed, and holds it against bookings again" {
  with_wrong_closing((village, path) => {
    _ = (village.book("a", "08:00", 60), village.book("b", "07:30", 30))
    take_back(path)
    expect standing(path) == "booked 60" and balance(village.farmers["a"]) == 0
    expect refusal(book_turn(village.farmers["c"], "c", "07:30", 30)) == "409 below_minimum_flow"
  })
}

test "it doesn't while another turn has its gate" {
  with_wrong_closing((village, path) => {
    other = village.book("a", "07:59", 30)
    expect refusal(refused(path)) == "409 gate_taken"
    expect manager().post("{other}/cancel", "").status() == 200
    take_back(path)
  })
}

test "it doesn't if its water has been booked, or the supply has fallen" {
  with_wrong_closing((village, path) => {
    if each(false, true) {
      _ = (village.book("b", "07:20", 60), village.book("c", "07:30", 60))
    } else {
      expect enter_supply("07:30", "09:00", 20).status() == 200
    }

    reply = refused(path)
    expect reply.text_at("error") == "below_minimum_flow" and reply.json_at("flow") == "-20.000"
    expect (reply.text_at("stretch"), reply.text_at("at")) == ("main", today("07:30"))
    expect enter_supply("07:30", "08:00", 130).status() == 200
    take_back(path)
  })
}

test "it doesn't while an overdue gate has its water" {
  with_village_at("05:00", village => {
    (overdue, path) = (village.book("c", "06:00", 60), village.book("a", "07:00", 60))
    _ = village.book("b", "07:00", 60)
    set_clock("07:10")
    expect record_step(village.keeper, overdue, "open", "06:00").status() == 200
    write_up(village.keeper, path, "06:00", "07:05")
    expect refusal(refused(path)) == "409 below_minimum_flow"

    expect record_step(village.keeper, overdue, "close", "07:05").status() == 200
    take_back(path)
    expect shorted_at(path) == ["07:00"]
  })
}

test "it doesn't if its farmer has booked or traded the minutes that the closing gave back" {
  with_wrong_closing((village, path) => {
    a = village.farmers["a"]
    if each(false, true) {
      _ = village.book("a", "12:00", 61)
    } else {
      trade = offer_minutes(a, "a", 61, "b", "b").text_at("id")
      expect village.farmers["b"].post("/trades/{trade}/accept", "").status() == 200
    }

    expect refusal(refused(path)) == "409 not_enough_minutes"
    expect allot_minutes("a", "a", 121).status() == 200
    take_back(path)
    expect balance(a) == 0
  })
}

test "a farmer's debt is no bar if the turn then costs no more" {
  with_village_at("05:00", village => {
    (late, path) = (village.book("a", "05:30", 30), village.book("a", "12:00", 60))
    set_clock("10:00")
    write_up(village.keeper, late, "05:30", "09:00")
    expect record_run(manager(), path, "09:00", "10:00").status() == 200
    take_back(path)
    expect standing(path) == "booked 60" and balance(village.farmers["a"]) == -150
  })
}

test "once the turn is over, its record is taken back whoever had its gate, water or minutes" {
  with_wrong_closing((village, path) => {
    _ = (village.book("a", "07:20", 120), village.book("b", "07:20", 60))
    expect enter_supply("07:00", "07:20", 0).status() == 200
    set_clock("07:59")
    _ = refused(path)

    set_clock("08:00")
    take_back(path)
    expect balance(village.farmers["a"]) == -60
    expect manager().post("{path}/cancel", "").status() == 200
    expect balance(village.farmers["a"]) == 0
  })
}

test "a turn isn't left waiting without water, if its opening kept it from giving way" {
  with_village_at("05:00", village => {
    path = village.book("a", "07:00", 60)
    expect record_step(village.keeper, path, "open", "05:00").status() == 200
    expect enter_supply("07:30", "09:00", 17).int_at("must_close.size") == 1
    reply = refused(path)
    expect (reply.text_at("error"), reply.text_at("at")) == ("below_minimum_flow", today("07:30"))

    // Once it has started, it would stay however short it was.
    if each(false, true) {
      set_clock("07:00")
    } else {
      expect enter_supply("07:30", "08:00", 50).status() == 200
    }

    take_back(path)
    expect standing(path) == "booked 60"
  })
}

test "a turn that gave way to the wrongly opened one stays so" {
  with_village_at("05:00", village => {
    (earlier, path) = (village.book("b", "07:00", 60), village.book("a", "07:00", 60))
    expect record_step(village.keeper, path, "open", "05:00").status() == 200
    expect enter_supply("07:00", "08:00", 60).int_at("gave_way.size") == 1
    take_back(path)
    expect standing(path) == "booked 60" and standing(earlier) == "gave_way 0"
  })
}

test "a gate that's overdue doesn't stop an early opening from being taken back" {
  with_village_at("05:00", village => {
    (overdue, path) = (village.book("c", "05:30", 30), village.book("a", "07:00", 60))
    _ = village.book("b", "07:00", 60)
    set_clock("06:50")
    for opened in [overdue, path] {
      expect record_step(village.keeper, opened, "open", "05:30").status() == 200
    }

    expect flow_at("07:00") == "-20.000"
    take_back(path)
  })
}

test "whatever fails, the freed time goes to a booking or back to its turn, and never to both" {
  with_wrong_closing((village, path) => {
    (a, takes_back_at) = (village.farmers["a"], each(0..2))
    replies = simulate(() => tasks.map_index(2, i => {
      if i == takes_back_at { take_record_back(path) } else { book_turn(a, "a", "07:30", 30) }
    }))

    is_back = standing(path) == "booked 60"
    is_booked = a.get("/seasons/dry/turns").int_at("items.size") == 2
    expect not (is_back and is_booked)
    expect is_back or replies[takes_back_at].end is not :status(200)
    expect is_booked or replies[1 - takes_back_at].end is not :status(201)
    expect balance(a) == if is_back { 60 } else if is_booked { 90 } else { 120 }
  })
}
