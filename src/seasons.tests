import server/scenarios
import ./scene {
  add_farmer, add_person, allot_minutes, balance, manager, refusal, set_up_district, small_canal,
  with_server,
}

with scenarios

test "a farmer sees their own balances, and the manager sees everyone's" {
  with_server(() => {
    set_up_district()
    (ann, _) = (add_farmer("ann", "top"), add_farmer("anna", "east-1"))
    expect ann.get("/seasons/dry/balances").json_at("items")
      == `[{"farmer":"ann","gate":"top","allotted":300,"received":0,"given":0,"charged":0,"balance":300}]`
    expect manager().get("/seasons/dry/balances").int_at("items.size") == 2
    expect add_person("kim", "gatekeeper").get("/seasons/dry/balances").int_at("items.size") == 0
  })
}

test "only the manager allots minutes, and only to a farmer at a real gate" {
  with_server(() => {
    set_up_district()
    (ann, _) = (add_farmer("ann", "top"), add_person("kim", "gatekeeper"))
    expect ann.put("/seasons/dry/allotments/ann/top", `{"minutes":999}`).status() == 403
    expect allot_minutes("kim", "top", 5).status() == 404
    expect allot_minutes("ann", "north", 5).status() == 404
    expect allot_minutes("ann", "top", -1).status() == 400
    expect manager().put("/seasons/wet/allotments/ann/top", `{"minutes":5}`).status() == 404
    expect allot_minutes("ann", "top", 120).status() == 200 and balance(ann) == 120
  })
}

test "seasons can touch, but can't overlap" {
  with_server(() => {
    set_up_district()
    wet = `{"from":"2027-07-01T00:00:00Z","until":"2027-12-01T00:00:00Z"}`
    expect refusal(manager().put("/seasons/wet", wet.replace("07-01", "06-30")))
      == "409 seasons_overlap"
    expect refusal(manager().put("/seasons/wet", wet.replace("12-01", "07-01"))) == "400 bad_times"
    expect manager().put("/seasons/wet", wet).status() == 200
    expect manager().put("/seasons/wet", wet.replace("12-01", "11-01")).status() == 200
    expect manager().get("/seasons").text_at("items.1.until") == "2027-11-01T00:00:00.000Z"
  })
}

test "a gate can be left out of the canal until someone has an allotment there" {
  with_server(() => {
    set_up_district()
    _ = add_farmer("ann", "top")
    expect refusal(manager().put("/canal", small_canal.replace("top", "new"))) == "409 gate_in_use"
    expect manager().put("/canal", small_canal.replace("west-1", "new")).status() == 200
  })
}
