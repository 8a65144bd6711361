import server/scenarios { TestClient, move_clock }
import ./scene {
  add_farmer, booked, enter_supply, manager, record_run, set_clock, set_up_district, straight_canal,
  supply_becomes, take_record_back, today, with_server, with_village_at,
}

with scenarios

test "the report says how the season went for each farmer" {
  with_server(() => {
    set_up_district()
    (ann, bo) = (add_farmer("ann", "top"), add_farmer("bo", "east-1"))
    late = booked(ann, "top", "10:00", 60)
    _ = (booked(bo, "east-1", "11:00", 60), booked(bo, "east-1", "20:00", 60))
    _ = enter_supply("20:00", "21:00", 0)
    move_clock(4h)
    _ = record_run(manager(), late, "10:00", "11:15")

    expect json.decode<List<Line>>(manager().get("/seasons/dry/report").json_at("items")) == [
      Line {
        farmer: "ann",
        gate: "top",
        balance: 225,
        turns_closed: 1,
        minutes_used: 75,
        litres_drawn: 180_000,
        late_closings: 1,
      },
      Line {
        farmer: "bo",
        gate: "east-1",
        balance: 240,
        turns_shorted: 1,
        turns_given_way: 1,
        turns_unrecorded: 1,
      },
    ]
    expect bo.get("/seasons/dry/report").int_at("items.size") == 1
  })
}

test "a farmer can see the flows that are expected at any time" {
  with_server(() => {
    set_up_district()
    ann = add_farmer("ann", "top")
    _ = booked(ann, "top", "10:00", 60)
    expect ann.get("/flows").json_at("stretches.1.flow") == "36.000"
    expect ann.get("/flows?at={today("10:59")}").json_at("stretches.1")
      == `{"stretch":"east","flow":20.000,"minimum_flow":5.000}`
    expect ann.get("/flows?at={today("23:00")}").json_at("supply") == "0.000"
  })
}

// One figure from a farmer's line of the report.
fn reported(farmer: TestClient, figure: Str) -> Int {
  farmer.get("/seasons/dry/report").int_at("items.0.{figure}")
}

test "the litres drawn go by the gate's draw when the turn was first recorded" {
  with_village_at("05:00", village => {
    (a, path) = (village.farmers["a"], village.book("a", "07:00", 60))
    set_clock("10:00")
    expect record_run(village.keeper, path, "07:00", "08:00").status() == 200
    expect reported(a, "litres_drawn") == 144_000

    gate_a = `"name": "a", "stretch": "main", "draw": `
    layout = straight_canal(10).replace("{gate_a}40", "{gate_a}20")
    expect manager().put("/canal", layout).status() == 200
    expect reported(a, "litres_drawn") == 144_000

    expect record_run(manager(), path, "07:00", "07:30").status() == 200
    expect reported(a, "litres_drawn") == 72_000

    expect take_record_back(path).status() == 200
    expect record_run(manager(), path, "07:00", "07:30").status() == 200
    expect reported(a, "litres_drawn") == 36_000
  })
}

test "a turn that gave way and is recorded all the same counts as closed, and may be late" {
  with_village_at("05:00", village => {
    (a, path) = (village.farmers["a"], village.book("a", "07:00", 60))
    supply_becomes(17)
    expect reported(a, "turns_given_way") == 1

    set_clock("10:00")
    expect record_run(village.keeper, path, "07:00", "08:10").status() == 200
    expect reported(a, "turns_given_way") == 0 and reported(a, "turns_closed") == 1
    expect reported(a, "late_closings") == 1
    expect reported(a, "minutes_used") == 70 and reported(a, "balance") == 50
  })
}
