import tasks
import server/scenarios { move_clock }
import ./scene {
  add_farmer, allot_minutes, balance, book_turn, booked, manager, refusal, set_up_district, today,
  with_server,
}

with scenarios

test "a booking is paid for from the farmer's minutes" {
  with_server(() => {
    set_up_district()
    ann = add_farmer("ann", "top")
    shown = ann.get(booked(ann, "top", "10:00", 200))
    expect shown.text_at("end") == today("13:20") and balance(ann) == 100
    expect refusal(book_turn(ann, "top", "14:00", 101)) == "409 not_enough_minutes"
    expect refusal(allot_minutes("ann", "top", 199)) == "409 minutes_spent"
    expect book_turn(ann, "top", "14:00", 100).status() == 201 and balance(ann) == 0
  })
}

test "a refusal says where and when the flow would be too low" {
  with_server(() => {
    set_up_district()
    (ann, bo) = (add_farmer("ann", "top"), add_farmer("bo", "east-1"))
    _ = booked(bo, "east-1", "11:00", 60)
    refused = book_turn(ann, "top", "10:00", 61)
    expect refusal(refused) == "409 below_minimum_flow"
    expect refused.text_at("stretch") == "east" and refused.text_at("at") == today("11:00")
    expect refused.json_at("flow") == "0.000" and refused.json_at("minimum_flow") == "5.000"
    expect balance(ann) == 300
    _ = (booked(ann, "top", "10:00", 60), booked(ann, "top", "12:00", 60))
  })
}

test "a turn is in the future, in a season, and alone at a gate that its farmer uses" {
  with_server(() => {
    set_up_district()
    (ann, bo) = (add_farmer("ann", "top"), add_farmer("bo", "top"))
    _ = booked(ann, "top", "10:00", 60)
    expect refusal(book_turn(bo, "top", "10:59", 5)) == "409 gate_taken"
    expect refusal(book_turn(bo, "top", "08:00", 5)) == "409 in_the_past"
    expect refusal(book_turn(bo, "west-1", "12:00", 5)) == "409 no_allotment"
    expect book_turn(bo, "top", "12:00", 0).status() == 400
    expect book_turn(manager(), "top", "12:00", 5).status() == 403
    for start in ["2027-06-30T23:59:00Z", "9999-12-31T23:59:59Z"] {
      reply =
        bo.post("/turns", `{"gate":"top","minutes":2,"start":"START"}`.replace("START", start))
      expect refusal(reply) == "409 outside_season"
    }

    shorter = `{"from":"2027-03-01T00:00:00Z","until":"2027-03-01T10:59:00Z"}`
    expect refusal(manager().put("/seasons/dry", shorter)) == "409 turns_outside"
  })
}

test "when two farmers ask for the same water at once, one gets it" {
  with_server(() => {
    set_up_district()
    gates = ["top", "east-1"]
    farmers = [add_farmer("ann", "top"), add_farmer("bo", "east-1")]
    statuses = simulate(only: [], () => {
      tasks.map_index(2, i => book_turn(farmers[i], gates[i], "10:00", 60).status())
    })

    expect statuses.sorted() == [201, 409]
  })
}

test "the timetable is in order of starting, and can be narrowed" {
  with_server(() => {
    set_up_district()
    (ann, bo) = (add_farmer("ann", "top"), add_farmer("bo", "west-1"))
    _ = (
      booked(ann, "top", "14:00", 5),
      booked(bo, "west-1", "12:00", 5),
      booked(ann, "top", "10:00", 5),
    )
    for (query, starts) in [
      ("", "10:00 12:00 14:00"),
      ("farmer=ann", "10:00 14:00"),
      ("gate=west-1", "12:00"),
      ("from={today("12:00")}&until={today("14:00")}", "12:00"),
    ] {
      listed = bo.get("/seasons/dry/turns?{query}")
      found = List.filled_by(listed.int_at("items.size"), i => listed.text_at("items.{i}.start"))
      expect found == starts.words().map(today)
    }
  })
}

test "a cancelled turn gives back its minutes, once, and frees its water" {
  with_server(() => {
    set_up_district()
    (ann, bo) = (add_farmer("ann", "top"), add_farmer("bo", "east-1"))
    path = booked(ann, "top", "10:00", 60)
    expect bo.post("{path}/cancel", "").status() == 403
    expect ann.post("{path}/cancel", "").text_at("status") == "cancelled"
    expect refusal(ann.post("{path}/cancel", "")) == "409 not_booked"
    expect balance(ann) == 300
    _ = booked(bo, "east-1", "10:00", 60)
  })
}

test "once a turn has started, only the manager can cancel it" {
  with_server(() => {
    set_up_district()
    ann = add_farmer("ann", "top")
    path = booked(ann, "top", "10:00", 60)
    move_clock(1h)
    expect refusal(ann.post("{path}/cancel", "")) == "409 started"
    expect manager().post("{path}/cancel", "").status() == 200 and balance(ann) == 300
  })
}
