// Each scene is played with and without a secret, and then outsiders try the routes in both. These
// cover what the proofs don't: writes, ids, cursors, and that each handler passes its real caller.
import server/scenarios { TestClient }
import server/two_worlds { Worlds }
import ./scene {
  add_farmer, add_person, allot_minutes, booked, enter_supply, offer_minutes, order_water,
  set_up_district, with_server,
}

with scenarios

// The outsiders are refused these before any data is read, as main.tests checks. Trying every input
// of each takes minutes.
const managers_writes: [Str] = [
  "POST /people",
  "POST /people/:name/token",
  "DELETE /people/:name/token",
  "PUT /canal",
  "POST /canal/preview",
  "POST /supply",
  "POST /supply/preview",
  "PUT /seasons/:season",
  "POST /seasons/:season/orders/place",
  "PUT /seasons/:season/allotments/:farmer/:gate",
  "DELETE /turns/:id/record",
]

data Cast { ann: TestClient, bo: TestClient, cy: TestClient, kim: TestClient, anns_turn: Text }

// Cy shares Ann's gate. He has a second gate and offers of his own, so that his lists have pages.
fn set_up_cast() -> Cast {
  set_up_district()
  (ann, bo, cy) = (add_farmer("ann", "top"), add_farmer("bo", "east-1"), add_farmer("cy", "top"))
  expect allot_minutes("cy", "west-1", 50).status() == 200
  expect offer_minutes(cy, "top", 10, "bo", "east-1").status() == 201
  Cast {
    ann,
    bo,
    cy,
    kim: add_person("kim", "gatekeeper"),
    anns_turn: booked(ann, "top", "10:00", 60),
  }
}

// What the outsiders do after the secret, so that any trace of it in a reply or an id would show.
fn Cast.carry_on(self, edit worlds: Worlds, hidden_trade: Str?) {
  for answer in ["accept", "decline", "withdraw"] {
    if hidden_trade is some(id) { expect @cy.post("/trades/{id}/{answer}", "").status() == 404 }
    own = offer_minutes(@cy, "top", 20, "cy", "west-1").text_at("id")
    expect @cy.post("/trades/{own}/{answer}", "").status() == 200
  }

  expect offer_minutes(@cy, "top", 20, "ann", "top").status() == 201
  expect @cy.post("{booked(@cy, "top", "12:00", 30)}/cancel", "").status() == 200
  for outsider in [@cy, @kim] {
    expect outsider.post("{@anns_turn}/cancel", "").status() == 403
  }

  _ = booked(@cy, "top", "12:00", 30)
  expect order_water(@cy, "top", 30, ["12:00-14:00"]).text_at("status") == "placed"
  waiting = order_water(@cy, "top", 30, ["23:00-23:59"]).text_at("id")
  expect @cy.post("/orders/{waiting}/cancel", "").status() == 200
  scenarios.move_clock(1h)
  for step in ["open", "close"] {
    expect @kim.post("{@anns_turn}/{step}", `{}`).status() == 200
  }

  worlds.also_get(
    ["balances", "orders", "report", "trades"].map(list => "/seasons/dry/{list}?limit=1")
  )
}

fn play_twice(scene: concurrent fn(edit Worlds, Cast)) {
  two_worlds.run(with_server, worlds => scene(edit worlds, set_up_cast()), except: managers_writes)
}

test "nobody else can tell how many minutes a farmer has" {
  set_time_limit(3m)
  play_twice((worlds, cast) => {
    _ = worlds.secretly_either(
      owner: cast.ann,
      outsiders: [cast.cy, cast.kim],
      () => allot_minutes("ann", "top", 60),
      () => allot_minutes("ann", "top", 900),
    )

    cast.carry_on(edit worlds, none)
  })
}

test "nobody else can tell that one farmer has made another an offer" {
  set_time_limit(3m)
  play_twice((worlds, cast) => {
    offered = worlds.secretly(
      owner: cast.ann,
      outsiders: [cast.cy, cast.kim],
      () => offer_minutes(cast.ann, "top", 240, "bo", "east-1"),
    )

    cast.carry_on(edit worlds, offered.text_at("id"))
  })
}

test "nobody else can tell how an offer was answered" {
  set_time_limit(3m)
  play_twice((worlds, cast) => {
    id = offer_minutes(cast.ann, "top", 240, "bo", "east-1").text_at("id")
    _ = worlds.secretly_either(
      owner: cast.bo,
      outsiders: [cast.cy, cast.kim],
      () => cast.bo.post("/trades/{id}/accept", ""),
      () => cast.bo.post("/trades/{id}/decline", ""),
    )

    cast.carry_on(edit worlds, id)
  })
}

test "nobody else can tell that a farmer has an order that waits, and then expires" {
  set_time_limit(3m)
  play_twice((worlds, cast) => {
    expect enter_supply("09:00", "10:00", 0).status() == 200
    ordered = worlds.secretly(
      owner: cast.ann,
      outsiders: [cast.cy, cast.kim],
      () => order_water(cast.ann, "top", 30, ["09:00-10:00"]),
    )

    path = "/orders/{ordered.text_at("id")}/cancel"
    expect cast.cy.post(path, "").status() == 404 and cast.kim.post(path, "").status() == 403
    cast.carry_on(edit worlds, none)
  })
}
