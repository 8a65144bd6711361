import tasks
import server/scenarios { TestClient, as_user, day, kill, move_clock, start }
import ./scene {
  add_farmer, allot_minutes, balance, booked, manager, offer_minutes, refusal, set_up_district,
  small_canal, with_server, with_village_at,
}

with scenarios

// Ann offers 200 of her 300 minutes at the top gate to Bo. His gate draws half as much, but a fifth
// is lost on the way there, so they're worth 320 to him.
fn with_offer(scene: fn(TestClient, TestClient, Str)) {
  with_server(() => {
    set_up_district()
    (ann, bo) = (add_farmer("ann", "top"), add_farmer("bo", "east-1"))
    offered = offer_minutes(ann, "top", 200, "bo", "east-1")
    expect offered.status() == 201 and offered.int_at("to_minutes") == 320
    scene(ann, bo, "/trades/{offered.text_at("id")}")
  })
}

test "minutes move when the other farmer accepts, and only once" {
  with_offer((ann, bo, path) => {
    expect ann.post("{path}/accept", "").status() == 403
    expect manager().post("{path}/accept", "").status() == 403
    expect balance(ann) == 300 and balance(bo) == 300
    statuses =
      simulate(only: [], () => tasks.map_index(2, _ => bo.post("{path}/accept", "").status()))
    expect statuses.sorted() == [200, 409]
    expect refusal(ann.post("{path}/withdraw", "")) == "409 not_offered"
    expect balance(ann) == 100 and balance(bo) == 620
  })
}

test "an offer that was declined or withdrawn can't be accepted" {
  is_declined = each(true, false)
  with_offer((ann, bo, path) => {
    answer = if is_declined {
      bo.post("{path}/decline", "")
    } else {
      ann.post("{path}/withdraw", "")
    }

    expect answer.text_at("status") == if is_declined { "declined" } else { "withdrawn" }
    expect refusal(bo.post("{path}/accept", "")) == "409 not_offered"
  })
}

test "the same minutes can't be both booked and traded, even at once" {
  with_offer((ann, bo, path) => {
    (accepted, booking) = simulate(only: [], () => {
      tasks.all(() => bo.post("{path}/accept", ""), () => scene.book_turn(ann, "top", "10:00", 200))
    })

    expect refusal(if accepted.status() == 200 { booking } else { accepted })
      == "409 not_enough_minutes"
    expect balance(ann) == 100
  })
}

test "an offer can't be accepted once its rate, its giver or its season has gone" {
  with_offer((_, bo, path) => {
    _ = manager().put("/canal", small_canal.replace(`"loss": 0.2`, `"loss": 0.3`))
    expect refusal(bo.post("{path}/accept", "")) == "409 terms_changed"
    _ = manager().delete("/people/ann/token")
    expect refusal(bo.post("{path}/accept", "")) == "409 giver_revoked"
    move_clock(day * 200)
    expect refusal(bo.post("{path}/accept", "")) == "409 season_over"
    expect bo.get(path).text_at("status") == "offered" and balance(bo) == 300
  })
}

test "a new token withdraws its farmer's open offers, and not those made to them" {
  is_revoked_first = each(false, true)
  with_village_at("06:00", village => {
    (a, b) = (village.farmers["a"], village.farmers["b"])
    made = "/trades/{offer_minutes(a, "a", 60, "b", "b").text_at("id")}"
    received = "/trades/{offer_minutes(b, "b", 30, "a", "a").text_at("id")}"
    if is_revoked_first {
      expect manager().delete("/people/a/token").status() == 204
      expect b.get(made).text_at("status") == "offered"
    }

    new_a = as_user("a").with_login(manager().post("/people/a/token", ""))
    expect b.get(made).text_at("status") == "withdrawn"
    kill()
    start([])
    expect b.get(made).text_at("status") == "withdrawn"
    expect refusal(b.post("{made}/accept", "")) == "409 not_offered"
    expect new_a.post("{received}/accept", "").status() == 200
    expect balance(new_a) == 150 and balance(b) == 90
  })
}

test "a new token withdraws offers from every gate and season, and leaves answered ones alone" {
  with_offer((ann, bo, declined) => {
    dates = `{"from":"2027-07-01T00:00:00Z","until":"2027-11-01T00:00:00Z"}`
    expect manager().put("/seasons/wet", dates).status() == 200
    for gate in ["top", "west-1"] {
      expect manager().put("/seasons/wet/allotments/ann/{gate}", `{"minutes":50}`).status() == 200
    }

    to_herself = `{"season":"wet","gate":"west-1","minutes":9,"to_farmer":"ann","to_gate":"top"}`
    paths = [
      offer_minutes(ann, "top", 10, "bo", "east-1"),
      offer_minutes(ann, "top", 10, "bo", "east-1"),
      ann.post("/trades", to_herself),
    ].map(reply => "/trades/{reply.text_at("id")}")
    expect bo.post("{declined}/decline", "").status() == 200
    expect bo.post("{paths[0]}/accept", "").status() == 200

    expect manager().post("/people/ann/token", "").status() == 200
    expect bo.get(declined).text_at("status") == "declined"
    expect paths.map(path => manager().get(path).text_at("status"))
      == ["accepted", "withdrawn", "withdrawn"]
  })
}

test "no offer is left open if it's made or accepted just as its farmer gets a new token" {
  with_offer((thief, bo, path) => {
    statuses = simulate(only: [], () => tasks.map_index(3, i => match i {
      0 => offer_minutes(thief, "top", 50, "bo", "east-1").status()
      1 => manager().post("/people/ann/token", "").status()
      else => bo.post("{path}/accept", "").status()
    }))

    trades = bo.get("/seasons/dry/trades")
    expect statuses[1] == 200 and not trades.contains(`"status":"offered"`)
    expect statuses[0] == if trades.int_at("items.size") == 2 { 201 } else { 401 }
    expect (statuses[2], bo.get(path).text_at("status"), balance(bo))
      == if statuses[2] == 200 { (200, "accepted", 620) } else { (409, "withdrawn", 300) }
  })
}

test "an offer that could never be accepted is refused" {
  with_offer((ann, bo, _) => {
    expect refusal(offer_minutes(ann, "top", 301, "bo", "east-1")) == "409 not_enough_minutes"
    expect refusal(offer_minutes(ann, "top", 5, "bo", "west-1")) == "409 no_allotment"
    expect refusal(offer_minutes(ann, "east-1", 5, "bo", "east-1")) == "409 no_allotment"
    expect refusal(offer_minutes(ann, "top", 5, "ann", "top")) == "409 same_allotment"
    expect refusal(offer_minutes(bo, "east-1", 1, "ann", "top")) == "409 too_small"
    expect offer_minutes(ann, "top", -5, "bo", "east-1").status() == 400
  })
}

test "only its two farmers and the manager see a trade" {
  with_offer((ann, bo, path) => {
    cy = add_farmer("cy", "top")
    expect cy.get(path).status() == 404 and cy.post("{path}/accept", "").status() == 404
    expect [ann, bo, manager(), cy].map(
      person => person.get("/seasons/dry/trades").int_at("items.size")
    ) == [1, 1, 1, 0]
  })
}

test "an offer can be worth 1,000,000 minutes, and no more" {
  with_village_at("05:00", village => {
    a = village.farmers["a"]
    expect allot_minutes("a", "a", 200_000).status() == 200
    largest = offer_minutes(a, "a", 125_000, "d", "d")
    expect largest.status() == 201 and largest.int_at("to_minutes") == 1_000_000
    expect refusal(offer_minutes(a, "a", 125_001, "d", "d")) == "409 too_large"
  })
}
