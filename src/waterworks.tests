import server/scenarios { Reply, kill, move_clock, start }
import ./scene {
  Village, add_farmer, add_person, balance, booked, enter_supply, manager, order_water, record_step,
  refusal, set_clock, set_up_district, small_canal, standing, straight_canal, today, with_server,
  with_village_at,
}

with scenarios

// The answer to a new canal or supply, with each turn as its path.
data Lists is Json { gave_way: List<Text> = [], must_close: List<Text> = [] }

fn lists(reply: Reply) -> Lists {
  expect reply.status() == 200
  ids = json.decode<Lists>(reply.body)
  Lists {
    gave_way: ids.gave_way.map(id => "/turns/{id}"),
    must_close: ids.must_close.map(id => "/turns/{id}"),
  }
}

test "the manager enters the canal, and a farmer reads it back" {
  with_server(() => {
    ann = add_person("ann", "farmer")
    expect ann.put("/canal", small_canal).status() == 403
    expect manager().put("/canal", small_canal).status() == 200
    shown = ann.get("/canal")
    expect shown.json_at("stretches.2")
      == `{"name":"west","parent":"main","share":1,"loss":0.5000,"minimum_flow":2.000}`
    expect shown.json_at("gates.1") == `{"name":"east-1","stretch":"east","draw":20.000}`
    expect manager().put("/canal", shown.body).status() == 200
  })
}

test "a canal that makes no sense is refused, with the field that's wrong" {
  with_server(() => {
    for (good, bad, field) in [
      (`"name": "west"`, `"name": "east"`, "stretches[2].name"),
      (`"parent": "main", "loss": 0.2`, `"parent": "east", "loss": 0.2`, "stretches[1].parent"),
      (`"parent": "main", "loss": 0.2`, `"parent": "west", "loss": 0.2`, "stretches[1].parent"),
      (`"loss": 0.5`, `"loss": 1`, "stretches[2].loss"),
      (`"name": "east-2"`, `"name": "top"`, "gates[2].name"),
      (`"stretch": "west"`, `"stretch": "north"`, "gates[3].stretch"),
      (`"draw": 40`, `"draw": 0`, "gates[0].draw"),
    ] {
      reply = manager().put("/canal", small_canal.replace(good, bad))
      expect reply.status() == 400 and reply.text_at("field") == field
    }
  })
}

test "so is one that has two gates of the same name" {
  with_village_at("05:00", _ => {
    reply = manager().put("/canal", straight_canal(10).replace(`"name": "b"`, `"name": "a"`))
    expect refusal(reply) == "400 bad_canal" and reply.text_at("field") == "gates[1].name"
  })
}

test "a new supply replaces the old one for its own time only" {
  with_server(() => {
    expect enter_supply("06:00", "20:00", 100).status() == 200
    expect enter_supply("12:00", "13:00", 40).status() == 200
    expect refusal(enter_supply("13:00", "13:00", 40)) == "400 bad_times"

    first = manager().get("/supply?limit=2")
    expect first.text_at("items.0.until") == today("12:00")
    expect first.json_at("items.1.flow") == "40.000"
    expect manager().get("/supply?cursor={first.text_at("next")}").json_at("items")
      == "[\{\"from\":\"{today("13:00")}\",\"until\":\"{today("20:00")}\",\"flow\":100.000}]"
  })
}

test "a supply can't end after the year 9999 in UTC, since no reply could say when" {
  with_server(() => {
    endless = `{"from":"2027-03-01T00:00:00Z","until":"9999-12-31T23:59:59-05:00","flow":100}`
    refused = manager().post("/supply", endless)
    expect refused.status() == 400 and refused.text_at("field") == "until"
    expect manager().post("/supply", endless.replace("-05:00", "Z")).status() == 200
    expect manager().get("/supply").text_at("items.0.until") == "9999-12-31T23:59:59.000Z"
  })
}

test "when the supply drops, the last booked gives way and gets its minutes back" {
  with_server(() => {
    set_up_district()
    (ann, bo) = (add_farmer("ann", "east-2"), add_farmer("bo", "east-1"))
    (first, second) = (booked(ann, "east-2", "10:00", 60), booked(bo, "east-1", "10:00", 60))
    other_branch = booked(add_farmer("cy", "west-1"), "west-1", "10:00", 60)
    expect enter_supply("11:00", "12:00", 0).int_at("gave_way.size") == 0

    dropped = enter_supply("10:30", "11:00", 80)
    expect dropped.int_at("gave_way.size") == 1
      and "/turns/{dropped.text_at("gave_way.0")}" == second
    expect [first, second, other_branch].map(path => ann.get(path).text_at("status"))
      == ["booked", "gave_way", "booked"]
    expect balance(ann) == 240 and balance(bo) == 300
  })
}

test "a higher minimum makes turns give way too, and reports those that are open" {
  with_server(() => {
    set_up_district()
    ann = add_farmer("ann", "east-1")
    (first, second) = (booked(ann, "east-1", "10:00", 60), booked(ann, "east-1", "15:00", 60))
    move_clock(1h + 10m)
    _ = record_step(manager(), first, "open", "10:00")
    changed =
      manager().put("/canal", small_canal.replace(`"minimum_flow": 5`, `"minimum_flow": 17`))
    expect "/turns/{changed.text_at("must_close.0")}" == first
    expect "/turns/{changed.text_at("gave_way.0")}" == second
  })
}

test "nobody gives way to an overdue gate, or for a time that has passed" {
  with_server(() => {
    set_up_district()
    late = booked(add_farmer("ann", "top"), "top", "10:00", 60)
    _ = booked(add_farmer("bo", "east-1"), "east-1", "11:00", 60)
    move_clock(2h + 10m)
    _ = record_step(manager(), late, "open", "10:00")
    expect lists(enter_supply("10:00", "13:00", 100)) == Lists { must_close: [late] }
    expect enter_supply("10:00", "11:05", 0).body == `{"gave_way":[],"must_close":[]}`
  })
}

test "a turn that's over doesn't give way or have to close, even if the clock is set back" {
  with_server(() => {
    set_up_district()
    cancelled = booked(add_farmer("ann", "east-1"), "east-1", "10:00", 60)
    closed = booked(add_farmer("bo", "west-1"), "west-1", "10:00", 60)
    move_clock(1h + 40m)
    expect manager().post("{cancelled}/cancel", "").status() == 200
    expect scene.record_run(manager(), closed, "10:00", "10:35").status() == 200
    move_clock(-30m)
    expect enter_supply("10:00", "11:00", 0).body == `{"gave_way":[],"must_close":[]}`
    expect manager().get(cancelled).text_at("status") == "cancelled"
  })
}

test "a small turn doesn't give way for a large one that has to give way too" {
  with_village_at("06:00", village => {
    (a, _) = (village.book("a", "07:00", 60), village.book("d", "07:00", 60))
    expect lists(enter_supply("06:00", "23:00", 30)) == Lists { gave_way: [a] }
    expect manager().get("/flows?at={today("07:30")}").json_at("stretches.0.flow") == "25.000"
  })
}

test "a turn that gives way counts against nobody, even at an earlier time" {
  is_new_canal = each(false, true)
  with_village_at("06:00", village => {
    _ = village.book("a", "08:00", 60)
    (b, _) = (village.book("b", "07:00", 90), village.book("c", "07:00", 60))
    changed = if is_new_canal {
      manager().put("/canal", straight_canal(50))
    } else {
      enter_supply("06:00", "23:00", 60)
    }

    expect lists(changed) == Lists { gave_way: [b] }
    expect ["a", "b", "c"].map(name => balance(village.farmers[name])) == [60, 120, 60]
  })
}

test "a turn whose start has come stays, even if its opening isn't recorded yet" {
  with_village_at("06:00", village => {
    (b, a) = (village.book("b", "07:30", 60), village.book("a", "07:00", 60))
    set_clock("07:10")
    expect lists(enter_supply("07:10", "23:00", 60)) == Lists { gave_way: [b] }
    expect lists(enter_supply("07:10", "23:00", 30)) == Lists { must_close: [a] }
    expect standing(a) == "booked 60"

    set_clock("08:00")
    report = village.farmers["a"].get("/seasons/dry/report")
    expect report.int_at("items.0.turns_unrecorded") == 1
    expect report.int_at("items.0.turns_given_way") == 0
    expect manager().post("{a}/cancel", "").status() == 200 and standing(a) == "cancelled 0"
  })
}

test "an overdue gate must close if a flow is short within the hour, and nobody gives way to it" {
  with_village_at("06:00", village => {
    set_clock("05:00")
    (a, _) = (village.book("a", "06:00", 60), village.book("b", "07:30", 60))
    set_clock("07:10")
    expect record_step(village.keeper, a, "open", "06:00").status() == 200
    expect lists(enter_supply("09:00", "10:00", 30)) == Lists {}
    expect lists(enter_supply("07:10", "23:00", 90)) == Lists {}
    expect lists(enter_supply("07:10", "23:00", 60)) == Lists { must_close: [a] }

    // The hour ends just after 08:10.
    expect lists(enter_supply("08:10", "08:11", 60)) == Lists { must_close: [a] }
    expect lists(enter_supply("08:11", "08:12", 60)) == Lists {}
  })
}

test "a gate that opened early must close, and is listed once" {
  until = each("23:00", "08:00")
  with_village_at("06:00", village => {
    a = village.book("a", "09:00", 60)
    set_clock("07:00")
    expect record_step(village.keeper, a, "open", "06:50").status() == 200
    expect lists(enter_supply("07:00", until, 30)) == Lists { must_close: [a] }
  })
}

test "a gate that's open outside its turn needn't close for a turn that has just given way" {
  with_village_at("06:00", village => {
    (d, a) = (village.book("d", "09:00", 60), village.book("a", "06:30", 60))
    expect village.farmers["d"].post("{d}/cancel", "").status() == 200
    expect record_step(village.keeper, d, "open", "05:50").status() == 200
    expect lists(manager().put("/canal", straight_canal(56))) == Lists { must_close: [d] }
    expect lists(manager().put("/canal", straight_canal(61))) == Lists { gave_way: [a] }
  })
}

fn season_supply(flow: Int) -> Text {
  dates = json.object().put("from", "2027-02-28T00:00:00Z").put("until", "2027-03-28T00:00:00Z")
  dates.put("flow", flow).finish()
}

// a books 07:00, and b's order gets the same hour. Returns their turns, and the order.
fn book_and_order(village: Village) -> (Text, Text, Text) {
  a = village.book("a", "07:00", 60)
  ordered = order_water(village.farmers["b"], "b", 60, ["07:00-12:00"])
  expect ordered.text_at("turn.start") == today("07:00")
  (a, "/turns/{ordered.text_at("turn.id")}", "/orders/{ordered.text_at("id")}")
}

test "a preview of a supply lists who would give way, and changes nothing" {
  restarts = each(false, true)
  with_village_at("05:00", village => {
    (a, b, order) = book_and_order(village)
    expect lists(manager().post("/supply/preview", season_supply(10))) == Lists { gave_way: [a, b] }
    if restarts {
      kill()
      start([])
    }

    expect manager().get("/flows?at={today("07:00")}").json_at("supply") == "100.000"
    expect [a, b].map(standing) == ["booked 60", "booked 60"]
    expect manager().get(order).text_at("status") == "placed"
    expect ["a", "b"].map(name => balance(village.farmers[name])) == [60, 60]

    for path in ["/supply/preview", "/supply"] {
      expect lists(manager().post(path, season_supply(50))) == Lists { gave_way: [b] }
    }
  })
}

test "so does a preview of a canal" {
  with_village_at("05:00", village => {
    (a, _, _) = book_and_order(village)
    thirsty = straight_canal(10)
      .replace(`"a", "stretch": "main", "draw": 40`, `"a", "stretch": "main", "draw": 400`)
    expect lists(manager().post("/canal/preview", thirsty)) == Lists { gave_way: [a] }
    expect standing(a) == "booked 60"
    expect manager().get("/canal").json_at("gates.0.draw") == "40.000"
  })
}

test "a preview is refused just as the real request is" {
  with_village_at("05:00", village => {
    (layout, boss) = (straight_canal(10), manager())
    for (caller, method, path, body, status) in [
      (boss, "POST", "/supply", season_supply(-1), 400),
      (boss, "POST", "/supply", season_supply(1).replace("03-28", "02-28"), 400),
      (boss, "PUT", "/canal", layout.replace(`"name": "b"`, `"name": "a"`), 400),
      (boss, "PUT", "/canal", layout.replace(`"name": "b"`, `"name": "e"`), 409),
      (village.farmers["a"], "POST", "/supply", season_supply(1), 403),
      (village.farmers["a"], "PUT", "/canal", layout, 403),
      (village.keeper, "POST", "/supply", season_supply(1), 403),
      (village.keeper, "PUT", "/canal", layout, 403),
    ] {
      (preview, real) = (caller.post("{path}/preview", body), caller.call(method, path, body))
      expect (preview.status(), real.status()) == (status, status) and preview.body == real.body
    }
  })
}

test "a preview doesn't use up its idempotency key, so it's never stale" {
  with_village_at("05:00", village => {
    boss = manager().with_header("idempotency-key", "drought")
    expect lists(boss.post("/supply/preview", season_supply(10))) == Lists {}
    a = village.book("a", "07:00", 60)
    for path in ["/supply/preview", "/supply"] {
      expect lists(boss.post(path, season_supply(10))) == Lists { gave_way: [a] }
    }

    expect standing(a) == "gave_way 0"
  })
}
