import server/scenarios { Reply, move_clock }
import ./scene {
  add_farmer, add_person, allot_minutes, balance, booked, enter_supply, manager, record_run,
  record_step, refusal, set_clock, set_up_district, small_canal, today, with_server,
  with_village_at,
}

with scenarios

test "a farmer sees their own balances, and the manager sees everyone's" {
  with_server(() => {
    set_up_district()
    (ann, _) = (add_farmer("ann", "top"), add_farmer("anna", "east-1"))
    expect ann.get("/seasons/dry/balances").json_at("items")
      == `[{"farmer":"ann","gate":"top","allotted":300,"received":0,"given":0,"charged":0,"balance":300}]`
    expect manager().get("/seasons/dry/balances").int_at("items.size") == 2
    expect add_person("kim", "gatekeeper").get("/seasons/dry/balances").int_at("items.size") == 0
  })
}

test "only the manager allots minutes, and only to a farmer at a real gate" {
  with_server(() => {
    set_up_district()
    (ann, _) = (add_farmer("ann", "top"), add_person("kim", "gatekeeper"))
    expect ann.put("/seasons/dry/allotments/ann/top", `{"minutes":999}`).status() == 403
    expect allot_minutes("kim", "top", 5).status() == 404
    expect allot_minutes("ann", "north", 5).status() == 404
    expect allot_minutes("ann", "top", -1).status() == 400
    expect manager().put("/seasons/wet/allotments/ann/top", `{"minutes":5}`).status() == 404
    expect allot_minutes("ann", "top", 120).status() == 200 and balance(ann) == 120
  })
}

test "seasons can touch, but can't overlap" {
  with_server(() => {
    set_up_district()
    wet = `{"from":"2027-07-01T00:00:00Z","until":"2027-12-01T00:00:00Z"}`
    expect refusal(manager().put("/seasons/wet", wet.replace("07-01", "06-30")))
      == "409 seasons_overlap"
    expect refusal(manager().put("/seasons/wet", wet.replace("12-01", "07-01"))) == "400 bad_times"
    expect manager().put("/seasons/wet", wet).status() == 200
    expect manager().put("/seasons/wet", wet.replace("12-01", "11-01")).status() == 200
    expect manager().get("/seasons").text_at("items.1.until") == "2027-11-01T00:00:00.000Z"
  })
}

test "a gate can be left out of the canal until someone has an allotment there" {
  with_server(() => {
    set_up_district()
    _ = add_farmer("ann", "top")
    expect refusal(manager().put("/canal", small_canal.replace("top", "new"))) == "409 gate_in_use"
    expect manager().put("/canal", small_canal.replace("west-1", "new")).status() == 200
  })
}

fn end_season_at(clock: Str) -> Reply {
  dates = json.object().put("from", today("00:00")).put("until", today(clock))
  manager().put("/seasons/dry", dates.finish())
}

// Ann's turn from 10:00 to 11:00 was cancelled or gave way, and it's now past noon.
fn with_withdrawn_turn(is_cancelled: Bool, scene: fn(Str)) {
  with_server(() => {
    set_up_district()
    path = booked(add_farmer("ann", "top"), "top", "10:00", 60)
    _ = if is_cancelled {
      manager().post("{path}/cancel", "")
    } else {
      enter_supply("10:00", "11:00", 0)
    }

    move_clock(3h)
    scene(path)
  })
}

test "a season can't leave out a withdrawn turn whose gate was opened all the same" {
  with_withdrawn_turn(each(true, false), path => {
    expect record_step(manager(), path, "open", "10:00").status() == 200
    expect end_season_at("10:00").status() == 409
    expect record_step(manager(), path, "close", "11:00").status() == 200
    expect refusal(end_season_at("10:00")) == "409 turns_outside"
  })
}

test "it can leave out one that wasn't, and a later record of that doesn't freeze its dates" {
  with_withdrawn_turn(each(true, false), path => {
    expect end_season_at("09:30").status() == 200
    expect record_run(manager(), path, "10:00", "11:00").int_at("charged") == 60
    expect end_season_at("10:00").status() == 200
  })
}

test "an allotment that's in debt can be raised but not lowered, and the debt stays in its season" {
  with_village_at("05:00", village => {
    (a, path) = (village.farmers["a"], village.book("a", "07:00", 60))
    set_clock("10:30")
    expect record_run(village.keeper, path, "07:00", "10:00").status() == 200
    expect balance(a) == -60

    raised = allot_minutes("a", "a", 150)
    expect raised.status() == 200 and raised.int_at("balance") == -30
    expect refusal(allot_minutes("a", "a", 149)) == "409 minutes_spent"

    wet = `{"from":"2027-03-28T00:00:00Z","until":"2027-04-28T00:00:00Z"}`
    expect manager().put("/seasons/wet", wet).status() == 200
    expect manager().put("/seasons/wet/allotments/a/a", `{"minutes":120}`).int_at("balance") == 120
  })
}

test "a season that doesn't exist has no lists" {
  with_village_at("05:00", village => {
    for list in ["turns", "balances", "trades", "report"] {
      expect village.farmers["a"].get("/seasons/wet/{list}").status() == 404
    }
  })
}
