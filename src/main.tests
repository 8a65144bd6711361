// Tests that cover every route: who may call it, what breaks it, and what survives a failure.
import io
import json
import tasks
import time
import server/access_test { Customer }
import server/request_search
import server/scenarios { Reply, TestClient, move_clock }
import ./scene {
  add_farmer, add_person, balance, book_turn, booked, enter_supply, manager, offer_minutes,
  order_water, refusal, set_up_district, today, with_server, with_village_at,
}

with scenarios

fn with_district(scene: fn()) {
  with_server(() => {
    set_up_district()
    scene()
  })
}

fn book_with_key(farmer: TestClient, i: Int) -> Reply {
  book_turn(farmer.with_header("idempotency-key", "key-{i}"), "top", "1{i}:00", 30)
}

// This runs many times, with a crash, a power loss, a full disk or a failed sync at each write.
test "whatever fails, a booking that was confirmed is kept, and a retry isn't charged twice" {
  with_district(() => {
    ann = add_farmer("ann", "top")
    replies = simulate(() => tasks.map_index(3, i => book_with_key(ann, i)))
    saved = ann.get("/seasons/dry/turns")
    for reply in replies {
      if reply.end is :status(201) { expect saved.contains(reply.text_at("id")) }
    }

    expect balance(ann) == 300 - 30 * saved.int_at("items.size")
    expect tasks.map_index(3, i => book_with_key(ann, i)).all(reply => reply.status() == 201)
    expect balance(ann) == 210
  })
}

test "whatever fails, a trade moves both farmers' minutes or neither's" {
  with_district(() => {
    (ann, bo) = (add_farmer("ann", "top"), add_farmer("bo", "east-1"))
    path = "/trades/{offer_minutes(ann, "top", 100, "bo", "east-1").text_at("id")}"
    reply = simulate(() => bo.post("{path}/accept", ""))
    is_accepted = bo.get(path).text_at("status") == "accepted"
    expect is_accepted or reply.end is not :status(200)
    expect (balance(ann), balance(bo)) == if is_accepted { (200, 460) } else { (300, 300) }
  })
}

// The store holds some space back, and only spends it on those that it knows to be staff.
test "once the disk is full, farmers are refused, and the manager and gatekeepers carry on" {
  with_district(() => {
    (ann, kim) = (add_farmer("ann", "top"), add_person("kim", "gatekeeper"))
    paths = ["10:00", "12:00", "14:00"].map(start => booked(ann, "top", start, 60))
    scenarios.wait(90m)
    scenarios.main_host().edit_disk(disk => { disk.free_bytes = 0 })
    expect refusal(book_turn(ann, "top", "16:00", 60)) == "507 full"

    expect manager().delete("/people/ann/token").status() == 204
    expect ann.get("/seasons/dry/balances").status() == 401
    expect manager().post("/people/ann/token", "").status() == 200
    expect kim.post("{paths[0]}/open", `{}`).status() == 200
    expect kim.post("{paths[0]}/close", `{}`).status() == 200
    expect manager().post("{paths[1]}/cancel", "").status() == 200
    expect enter_supply("14:00", "15:00", 0).int_at("gave_way.size") == 1
  })
}

// RFC 3339 only has the years 0 to 9999, and an offset can take a time outside them in UTC.
test "a time is sent back as RFC 3339, or else it's refused" {
  given = each("0000-01-01T00:00:00", "9999-12-31T23:59:59.999999")
    + each("Z", "+00:01", "-00:01", "+23:59", "-23:59")
  (in_utc, other) = (time.parse(given), today("12:00"))
  (from, until) = if given < other { (given, other) } else { (other, given) }
  dates = json.object().put("from", from).put("until", until)
  with_server(() => {
    for (reply, shown_at) in [
      (manager().put("/seasons/long", dates.finish()), "/seasons"),
      (manager().post("/supply", dates.put("flow", 1).finish()), "/supply"),
    ] {
      expect reply.status() == if in_utc is none { 400 } else { 200 }
      expect if in_utc is some(moment) { manager().get(shown_at).contains(time.format(moment)) }
    }

    flows = manager().get("/flows?at={given.percent_encode()}")
    expect flows.status() == if in_utc is none { 400 } else { 200 }
    expect if in_utc is some(moment) { flows.text_at("at") == time.format(moment) }
  })
}

// Two farmers who trade with each other, and the turns and offers that the other routes need.
fn set_up_neighbours(name: Str) -> Customer {
  (farmer, neighbour) = (add_farmer(name, "east-2"), add_farmer("{name}-next", "west-1"))
  (keeper, leaver) = (add_person("{name}-keeper", "gatekeeper"), add_farmer("{name}-gone", "top"))
  expect manager().delete("/people/{name}-gone/token").status() == 204
  layout = manager().get("/canal").body
  expect manager().post("/canal/preview", layout).status() == 200
  expect manager().put("/canal", layout).status() == 200

  hour = 10 + 2 * manager().get("/people").int_at("items.size") / 4
  _ = (booked(farmer, "east-2", "{hour}:00", 30), booked(neighbour, "west-1", "{hour}:00", 30))
  _ = farmer.post("{booked(farmer, "east-2", "{hour}:30", 30)}/cancel", "")
  for _ in 0..2 {
    _ = offer_minutes(farmer, "east-2", 20, "{name}-next", "west-1")
    _ = offer_minutes(neighbour, "west-1", 20, name, "east-2")
  }

  // One order is placed at once, and one by the manager. The rest wait, though there's water.
  expect order_water(farmer, "east-2", 10, ["20:00-21:00"]).text_at("status") == "placed"
  expect enter_supply("22:00", "23:00", 0).status() == 200
  late = [0, 1, 2, 3].map(_ => order_water(farmer, "east-2", 5, ["22:00-23:00"]).text_at("id"))
  expect enter_supply("22:00", "23:00", 100).status() == 200
  chosen = json.object().put("orders", late[..1]).finish()
  expect manager().post("/seasons/dry/orders/place", chosen).int_at("placed.size") == 1

  // Otherwise that turn would give way in the next customer's set-up, and be taken for theirs.
  placed = farmer.get("/orders/{late[0]}").text_at("turn.id")
  expect farmer.post("/turns/{placed}/cancel", "").status() == 200

  // A gatekeeper can only close a turn before its start if it has been withdrawn.
  first = booked(farmer, "east-2", "{hour + 1}:00", 30)
  expect farmer.post("{first}/cancel", "").status() == 200
  expect keeper.post("{first}/open", `{}`).status() == 200
  expect manager().delete("{first}/record").status() == 200
  expect keeper.post("{first}/open", `{}`).status() == 200
  expect keeper.post("{first}/close", `{}`).status() == 200

  expect farmer.post("/orders/{late[1]}/cancel", "").status() == 200

  Customer {
    people: [farmer, neighbour],
    staff: [manager(), keeper],
    staff_only: [
      "POST DELETE /people/*",
      "PUT /canal",
      "POST /canal/preview",
      "POST /supply",
      "POST /supply/preview",
      "PUT /seasons/*",
      "POST /seasons/:season/orders/place",
      "/turns/:id/open",
      "/turns/:id/close",
      "/turns/:id/record",
    ],
    refused: [
      (keeper, "POST PUT DELETE /* except /turns/:id/open /turns/:id/close /turns/:id/record"),
      (keeper, "DELETE /turns/:id/record"),
      (leaver, "/* except /healthz"),
    ],
  }
}

test "each route keeps to its roles, and keeps one farmer's minutes from another" {
  set_time_limit(5m)

  // The whole district can read the canal, its people and the timetable. Any farmer can be sent an
  // offer.
  access_test.run(with_district, set_up_neighbours, [
    :shared("GET /canal"),
    :shared_reply("GET /people"),
    :shared("GET /seasons/:season/turns"),
    :shared("GET /turns/:id"),
    :shared_input("POST /trades", "to_farmer"),
  ])
}

test "no sequence of requests breaks a rule or panics" (seed: request_search.Seed) {
  set_time_limit(5m)
  previews = ["POST /canal/preview", "POST /supply/preview"]
  request_search.run(with_district, seed, set_up_neighbours, except: previews)
}

test "an allotment makes 2,000 bookings and 2,000 offers, even if each is withdrawn" {
  set_time_limit(3m)
  with_village_at("05:00", village => {
    (a, b) = (village.farmers["a"], village.farmers["b"])
    for _ in 0..2_000 {
      expect a.post("{village.book("a", "07:00", 60)}/cancel", "").status() == 200
      offer = offer_minutes(a, "a", 10, "b", "b").text_at("id")
      expect a.post("/trades/{offer}/withdraw", "").status() == 200
    }

    expect refusal(book_turn(a, "a", "07:00", 60)) == "409 too_many_turns"
    expect refusal(offer_minutes(a, "a", 10, "b", "b")) == "409 too_many_offers"
    expect balance(a) == 120
    expect offer_minutes(b, "b", 10, "a", "a").status() == 201
  })
}

test "without a long enough token for the manager, the server says so and makes no data folder" {
  variables = each("", "MANAGER_TOKEN={"x".repeat(15)}")
  scenarios.run(main, autostart: false, () => {
    // A scene's disk begins with a folder named "data", so this gives the server another name.
    before = io.list_names(".")
    ended = scenarios.run_command("DATA=new-data {variables}")
    expect ended.exit_code != 0 and ended.stderr.contains("MANAGER_TOKEN")
    expect io.list_names(".") == before
  })
}
