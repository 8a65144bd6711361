// What the scenes share. A scene runs the real server on a simulated network, disk and clock.
import json
import time
import server/scenarios { Reply, TestClient, as_user, move_clock }
import ./main
import ./span { Span }

const manager_token = "the-managers-token-for-tests"

pub fn with_server(scene: fn()) {
  scenarios.run(main.main, settings: ["MANAGER_TOKEN={manager_token}"], scene)
}

pub fn manager() -> TestClient {
  as_user("manager").with_header("authorization", "Bearer {manager_token}")
}

pub fn add_person(name: Str, role: Str) -> TestClient {
  body = json.object().put("name", name).put("role", role).finish()
  as_user(name).with_login(manager().post("/people", body))
}

// A refusal's status and code, as in "409 name_taken".
pub fn refusal(reply: Reply) -> Text { "{reply.status()} {reply.text_at("error")}" }

// With a supply of 100, 90 reaches the end of main, and its branches get 36 and 22.5.
pub const small_canal = """
  \{"stretches": [
    \{"name": "main", "loss": 0.1, "minimum_flow": 10},
    \{"name": "east", "parent": "main", "loss": 0.2, "minimum_flow": 5},
    \{"name": "west", "parent": "main", "loss": 0.5, "minimum_flow": 2}
  ], "gates": [
    \{"name": "top", "stretch": "main", "draw": 40},
    \{"name": "east-1", "stretch": "east", "draw": 20},
    \{"name": "east-2", "stretch": "east", "draw": 10},
    \{"name": "west-1", "stretch": "west", "draw": 10}
  ]}
  """

// A time of day, such as "10:30", on the day that a scene starts. That's just after 09:00.
pub fn today(clock: Str) -> Text { "2027-03-01T{clock}:00.000Z" }

pub fn moment_of(clock: Str) -> Moment {
  time.parse(today(clock)) else panic("that isn't a time of day")
}

pub fn enter_supply(from: Str, until: Str, flow: Int) -> Reply {
  body = json.object().put("from", today(from)).put("until", today(until)).put("flow", flow)
  manager().post("/supply", body.finish())
}

pub fn allot_minutes(farmer: Str, gate: Str, minutes: Int) -> Reply {
  body = json.object().put("minutes", minutes).finish()
  manager().put("/seasons/dry/allotments/{farmer}/{gate}", body)
}

// Enters the small canal, a supply of 100 for today, and the season "dry".
pub fn set_up_district() {
  expect manager().put("/canal", small_canal).status() == 200
  expect enter_supply("00:00", "23:00", 100).status() == 200
  dates = `{"from":"2027-03-01T00:00:00Z","until":"2027-07-01T00:00:00Z"}`
  expect manager().put("/seasons/dry", dates).status() == 200
}

// Adds a farmer who has 300 minutes at one gate.
pub fn add_farmer(name: Str, gate: Str) -> TestClient {
  farmer = add_person(name, "farmer")
  expect allot_minutes(name, gate, 300).status() == 200
  farmer
}

// The balance of a farmer's first account.
pub fn balance(farmer: TestClient) -> Int {
  farmer.get("/seasons/dry/balances").int_at("items.0.balance")
}

pub fn book_turn(farmer: TestClient, gate: Str, start: Str, minutes: Int) -> Reply {
  body = json.object().put("gate", gate).put("start", today(start)).put("minutes", minutes)
  farmer.post("/turns", body.finish())
}

// Books a turn that has to be accepted, and returns its path.
pub fn booked(farmer: TestClient, gate: Str, start: Str, minutes: Int) -> Text {
  reply = book_turn(farmer, gate, start, minutes)
  expect reply.status() == 201
  "/turns/{reply.text_at("id")}"
}

// Each window is two times of day, as in "07:00-09:00".
pub fn order_water(farmer: TestClient, gate: Str, minutes: Int, windows: [Str]) -> Reply {
  spans =
    windows.map(window => Span { from: moment_of(window[..5]), until: moment_of(window[6..]) })
  order_within(farmer, gate, minutes, spans)
}

pub fn order_within(farmer: TestClient, gate: Str, minutes: Int, windows: [Span]) -> Reply {
  body = json.object().put("gate", gate).put("minutes", minutes).put("windows", windows)
  farmer.post("/orders", body.finish())
}

// `step` is "open" or "close".
pub fn record_step(keeper: TestClient, path: Str, step: Str, at: Str) -> Reply {
  keeper.post("{path}/{step}", json.object().put("at", today(at)).finish())
}

pub fn record_run(keeper: TestClient, path: Str, opened: Str, closed: Str) -> Reply {
  body = json.object().put("opened", today(opened)).put("closed", today(closed))
  keeper.put("{path}/record", body.finish())
}

// Sends a record that has to be accepted.
pub fn write_up(keeper: TestClient, path: Str, opened: Str, closed: Str) {
  expect record_run(keeper, path, opened, closed).status() == 200
}

pub fn correct_opening(keeper: TestClient, path: Str, opened: Str) -> Reply {
  keeper.put("{path}/record", json.object().put("opened", today(opened)).finish())
}

pub fn take_record_back(path: Str) -> Reply { manager().delete("{path}/record") }

pub fn offer_minutes(giver: TestClient, gate: Str, minutes: Int, to: Str, to_gate: Str) -> Reply {
  body = json.object().put("season", "dry").put("gate", gate).put("minutes", minutes)
  giver.post("/trades", body.put("to_farmer", to).put("to_gate", to_gate).finish())
}

// Sets the server's clock to just after this time of day.
pub fn set_clock(clock: Str) {
  move_clock(moment_of(clock) - Moment.from_ms(scenarios.checkpoint().at) + 10ms)
}

// One stretch with no loss, so that its flow is the supply less the open gates' draws.
pub fn straight_canal(minimum: Int) -> Text {
  """
    \{"stretches": [\{"name": "main", "loss": 0, "minimum_flow": {minimum}}], "gates": [
      \{"name": "a", "stretch": "main", "draw": 40},
      \{"name": "b", "stretch": "main", "draw": 40},
      \{"name": "c", "stretch": "main", "draw": 40},
      \{"name": "d", "stretch": "main", "draw": 5}
    ]}
    """
}

// Each gate's farmer has its name.
pub data Village { farmers: Map<Text, TestClient>, keeper: TestClient }

pub fn Village.book(self, gate: Str, start: Str, minutes: Int) -> Text {
  booked(@farmers[gate], gate, start, minutes)
}

// It's this time of day on the straight canal, in a month's season that began yesterday. The
// minimum is 10, the supply is 100 for all of the season, and each farmer has 120 minutes.
pub fn with_village_at(clock: Str, scene: fn(Village)) {
  with_server(() => {
    set_clock(clock)
    dates = json.object().put("from", "2027-02-28T00:00:00Z").put("until", "2027-03-28T00:00:00Z")
    expect manager().put("/canal", straight_canal(10)).status() == 200
    expect manager().put("/seasons/dry", dates.finish()).status() == 200
    expect manager().post("/supply", dates.put("flow", 100).finish()).status() == 200

    var farmers = Map<Text, TestClient>()
    for gate in ["a", "b", "c", "d"] {
      farmers[gate] = add_person(gate, "farmer")
      expect allot_minutes(gate, gate, 120).status() == 200
    }

    scene(Village { farmers, keeper: add_person("kim", "gatekeeper") })
  })
}

// A turn's status and charge, as in "booked 60".
pub fn standing(path: Str) -> Text {
  shown = manager().get(path)
  "{shown.text_at("status")} {shown.int_at("charged")}"
}

// It's for the rest of the day.
pub fn supply_becomes(flow: Int) { expect enter_supply("05:00", "23:59", flow).status() == 200 }

// The time of day of each of a turn's flags.
pub fn shorted_at(path: Str) -> List<Text> {
  shown = manager().get(path)
  List.filled_by(shown.int_at("shorted_by.size"), i => {
    copy shown.text_at("shorted_by.{i}.at")[11..16]
  })
}

pub fn flow_at(clock: Str) -> Text {
  manager().get("/flows?at={today(clock)}").json_at("stretches.0.flow")
}
