import tasks
import server/scenarios { TestClient, kill, start }
import ./scene {
  Village, allot_minutes, balance, enter_supply, manager, moment_of, offer_minutes, order_water,
  order_within, record_step, refusal, set_clock, standing, supply_becomes, take_record_back, today,
  with_village_at,
}

with scenarios

// Makes an order that has to be accepted, and returns its id.
fn ordered(village: Village, gate: Str, windows: [Str], minutes: Int = 60) -> Text {
  reply = order_water(village.farmers[gate], gate, minutes, windows)
  expect reply.status() == 201
  expect reply.body == read_order(reply.text_at("id")).body
  reply.text_at("id")
}

fn read_order(id: Str) -> scenarios.Reply { manager().get("/orders/{id}") }

// An order's status, and when its turn starts if it's placed, as in "placed 07:00".
fn outcome(id: Str) -> Text {
  shown = read_order(id)
  status = shown.text_at("status")
  if status == "placed" { "placed {shown.text_at("turn.start")[11..16]}" } else { status }
}

fn turn_of(id: Str) -> Text { "/turns/{read_order(id).text_at("turn.id")}" }

fn cancel_order(caller: TestClient, id: Str) -> scenarios.Reply {
  caller.post("/orders/{id}/cancel", "")
}

// The ids on a page of orders.
fn listed(caller: TestClient, query: Str = "") -> List<Text> {
  page = caller.get("/seasons/dry/orders{query}")
  List.filled_by(page.int_at("items.size"), i => page.text_at("items.{i}.id"))
}

// Returns the orders that were placed, and those that still wait.
fn place_orders(only: List<Text>? = none) -> (List<Text>, List<Text>) {
  body = if only is some(ids) { json.object().put("orders", ids) } else { json.object() }
  reply = manager().post("/seasons/dry/orders/place", body.finish())
  expect reply.status() == 200
  (
    json.decode<List<Text>>(reply.json_at("placed")),
    json.decode<List<Text>>(reply.json_at("waiting")),
  )
}

fn cancel_turn(farmer: TestClient, path: Str) {
  expect farmer.post("{path}/cancel", "").status() == 200
}

test "an order gets the earliest start that fits" {
  with_village_at("05:00", village => {
    for gate in ["a", "b"] {
      _ = (village.book(gate, "07:00", 60), village.book(gate, "08:30", 60))
    }

    expect outcome(ordered(village, "c", ["07:00-11:00"])) == "placed 09:30"
    expect outcome(ordered(village, "d", ["07:00-11:00"])) == "placed 07:00"
    expect outcome(ordered(village, "c", ["07:00-11:00"], 30)) == "placed 08:00"
    c = village.farmers["c"]
    expect balance(c) == 30
    expect refusal(order_water(c, "c", 60, ["07:00-11:00"])) == "409 not_enough_minutes"
  })
}

test "an order shows its terms, and its turn as the timetable does" {
  with_village_at("05:00", village => {
    id = ordered(village, "a", ["07:00-09:00", "10:00-11:00"])
    shown = village.farmers["a"].get("/orders/{id}")
    expect (shown.text_at("farmer"), shown.text_at("gate"), shown.int_at("minutes"))
      == ("a", "a", 60)
    expect shown.int_at("windows.size") == 2
    expect shown.text_at("windows.1.from") == today("10:00")
    expect shown.text_at("windows.1.until") == today("11:00")

    turn = village.keeper.get(turn_of(id))
    expect shown.json_at("turn") == turn.body and not turn.contains(id)
  })
}

test "a new order needs no notice, but doesn't start in the past" {
  with_village_at("05:00", village => {
    expect outcome(ordered(village, "a", ["03:00-04:00", "04:30-09:00"])) == "placed 05:01"
  })
}

test "a turn doesn't run from one window into the next" {
  with_village_at("05:00", village => {
    _ = village.book("a", "07:00", 30)
    expect outcome(ordered(village, "a", ["07:00-08:00", "08:00-09:00"])) == "placed 08:00"
  })
}

test "an order leaves an hour for a gate that's open outside its turn" {
  with_village_at("05:00", village => {
    early = village.book("a", "12:00", 30)
    expect village.keeper.post("{early}/open", `{}`).status() == 200
    expect outcome(ordered(village, "a", ["05:00-09:00"])) == "placed 06:01"
  })
}

test "windows that make no sense get 400, and those that are past get 409" {
  with_village_at("05:00", village => {
    a = village.farmers["a"]
    morning = Span { from: moment_of("07:00"), until: moment_of("09:00") }
    later =
      List.filled_by(15, n => Span { from: morning.from + 2h * n, until: morning.until + 2h * n })
    for reply in [
      order_water(a, "a", 60, []),
      order_water(a, "a", 60, ["07:00-07:30"]),
      order_within(a, "a", 60, [Span { ..morning, from: morning.from + 30s }]),
      order_water(a, "a", 60, ["07:00-09:00", "08:00-10:00"]),
      order_within(a, "a", 60, [
        morning,
        Span { from: morning.from + 168h, until: morning.until + 168h },
      ]),
      order_within(a, "a", 60, later),
      order_water(a, "a", 0, ["07:00-09:00"]),
    ] {
      expect reply.status() == 400
    }

    expect refusal(order_water(a, "a", 60, ["07:00-07:30"])) == "400 bad_windows"
    expect refusal(order_water(a, "a", 60, ["03:00-05:30"])) == "409 in_the_past"
    expect order_within(a, "a", 60, later[..14]).status() == 201
  })
}

test "only a farmer orders, at their own gate and inside a season" {
  with_village_at("05:00", village => {
    for staff in [village.keeper, manager()] {
      expect refusal(order_water(staff, "a", 60, ["07:00-09:00"])) == "403 not_allowed"
    }

    a = village.farmers["a"]
    expect refusal(order_water(a, each("b", "nowhere"), 60, ["07:00-09:00"])) == "409 no_allotment"
    end = moment_of("00:00") + 24h * 27
    windows = [Span { from: end - 5h, until: end - 4h }, Span { from: end - 1h, until: end + 1m }]
    expect refusal(order_within(a, "a", 60, windows)) == "409 outside_season"
    expect order_within(a, "a", 60, [Span { from: end - 1h, until: end }]).status() == 201
  })
}

test "an allotment can't order while 20 orders are waiting, and expired ones don't count" {
  with_village_at("05:00", village => {
    a = village.farmers["a"]
    expect allot_minutes("a", "d", 120).status() == 200
    expect enter_supply("07:00", "12:00", 0).status() == 200
    _ = ordered(village, "a", ["07:00-08:00"])
    for _ in 0..19 { _ = ordered(village, "a", ["07:00-12:00"]) }
    expect refusal(order_water(a, "a", 60, ["13:00-14:00"])) == "409 too_many_orders"
    expect order_water(a, "d", 60, ["07:00-12:00"]).status() == 201

    set_clock("07:00")
    expect outcome(ordered(village, "a", ["13:00-14:00"])) == "placed 13:00"
  })
}

test "orders that arrive together share out the water" {
  with_village_at("05:00", village => {
    gates = ["a", "a", "b", "b", "c", "c"]
    ids = tasks.map_index(6, i => ordered(village, gates[i], ["07:00-08:00"]))
    expect ids.count(id => outcome(id) == "placed 07:00") == 2
    expect ids.count(id => outcome(id) == "waiting") == 4
  })
}

test "an order that's sent again with its key gets the same reply, even after a crash" {
  with_village_at("05:00", village => {
    a = village.farmers["a"]
    with_key = a.with_header("idempotency-key", "morning")
    first = order_water(with_key, "a", 60, ["07:00-12:00"])
    expect first.status() == 201 and first.text_at("status") == "placed"
    kill()
    start([])

    again = order_water(with_key, "a", 60, ["07:00-12:00"])
    expect again.status() == 201 and again.body == first.body
    expect listed(a) == [first.text_at("id")]
    expect a.get("/seasons/dry/turns").int_at("items.size") == 1 and balance(a) == 60
  })
}

test "an order whose turn gave way waits, and expires once its window has no room" {
  with_village_at("05:00", village => {
    ids = ["a", "b", "c"].map(gate => ordered(village, gate, ["07:00-09:00"]))
    supply_becomes(60)
    expect ids.map(outcome) == ["placed 07:00", "waiting", "placed 08:00"]
    expect read_order(ids[1]).text_at("turn.status") == "gave_way"

    b = village.farmers["b"]
    expect balance(b) == 120
    expect place_orders() == ([], [ids[1]])

    set_clock("07:59")
    expect outcome(ids[1]) == "waiting"
    expect b.get("/seasons/dry/report").int_at("items.0.orders_expired") == 0

    set_clock("08:01")
    expect outcome(ids[1]) == "expired"
    expect refusal(cancel_order(b, ids[1])) == "409 not_waiting"
    expect place_orders() == ([], [])
    expect b.get("/seasons/dry/report").int_at("items.0.turns_given_way") == 1
    report = manager().get("/seasons/dry/report")
    expect [0, 1, 2, 3].map(line => report.int_at("items.{line}.orders_expired")) == [0, 1, 0, 0]
  })
}

test "its farmer or the manager cancels a waiting order, once" {
  with_village_at("05:00", village => {
    supply_becomes(17)
    id = ordered(village, "a", ["07:00-09:00"])
    expect refusal(cancel_order(village.keeper, id)) == "403 not_allowed"

    caller = each(village.farmers["a"], manager())
    reply = cancel_order(caller, id)
    expect reply.status() == 200 and reply.body == read_order(id).body
    expect outcome(id) == "cancelled"
    expect refusal(cancel_order(caller, id)) == "409 not_waiting"

    set_clock("10:00")
    expect outcome(id) == "cancelled"
  })
}

test "nobody but its farmer and the manager can tell that an order exists" {
  with_village_at("05:00", village => {
    supply_becomes(17)
    (id, b) = (ordered(village, "a", ["07:00-09:00"]), village.farmers["b"])
    expect cancel_order(b, id).status() == 404
    for outsider in [b, village.keeper] {
      expect outsider.get("/orders/{id}").status() == 404
      expect listed(outsider).is_empty()
    }

    expect listed(village.farmers["a"]) == [id] and outcome(id) == "waiting"
  })
}

test "the list is oldest first, comes in pages, and takes a status" {
  with_village_at("05:00", village => {
    expect enter_supply("05:00", "09:00", 0).status() == 200
    placed = ordered(village, "b", ["09:00-10:00"])
    expired = ordered(village, "a", ["06:00-07:00"])
    cancelled = ordered(village, "a", ["07:00-09:00"])
    waiting = ["b", "a"].map(gate => ordered(village, gate, ["07:00-09:00"]))
    expect cancel_order(manager(), cancelled).status() == 200
    set_clock("06:30")

    expect listed(manager()) == [placed, expired, cancelled] + waiting
    expect listed(village.farmers["b"]) == [placed, waiting[0]]
    for (status, id) in [("placed", placed), ("expired", expired), ("cancelled", cancelled)] {
      expect listed(manager(), "?status={status}") == [id]
    }

    query = "?status=waiting&limit=1"
    cursor = manager().get("/seasons/dry/orders{query}").text_at("next")
    expect listed(manager(), query) + listed(manager(), "{query}&cursor={cursor}") == waiting
    expect manager().get("/seasons/dry/orders?status=booked").status() == 400
    expect manager().get("/seasons/wet/orders").status() == 404
  })
}

test "an order that doesn't fit holds nothing, and waits until the manager places it" {
  with_village_at("05:00", village => {
    (anns_turn, _) = (village.book("a", "07:00", 120), village.book("b", "07:00", 120))
    expect outcome(ordered(village, "c", ["08:00-09:30", "14:00-16:00"])) == "placed 14:00"
    (id, c) = (ordered(village, "c", ["08:00-09:30"]), village.farmers["c"])
    expect outcome(id) == "waiting" and read_order(id).json_at("turn") == "null"
    expect balance(c) == 60

    cancel_turn(village.farmers["a"], anns_turn)
    expect outcome(id) == "waiting"
    scenarios.kill()
    scenarios.start([])
    expect outcome(id) == "waiting"

    expect place_orders() == ([id], [])
    expect outcome(id) == "placed 08:00" and balance(c) == 0
    expect place_orders() == ([], [])
  })
}

test "an order whose turn gave way can get another hour" {
  with_village_at("05:00", village => {
    ids = ["a", "b", "c"].map(gate => ordered(village, gate, ["07:00-09:00"]))
    supply_becomes(60)
    expect place_orders() == ([], [ids[1]])
    expect enter_supply("08:00", "09:00", 100).status() == 200
    expect place_orders() == ([ids[1]], [])
    expect ids.map(outcome) == ["placed 07:00", "placed 08:00", "placed 08:00"]
  })
}

test "an order gets its old start back, ahead of an older order and an earlier start" {
  with_village_at("05:00", village => {
    supply_becomes(60)
    (first, second) = (village.book("a", "07:00", 60), village.book("a", "08:00", 60))
    older = ordered(village, "b", ["08:00-09:00"])
    cancel_turn(village.farmers["a"], second)
    newer = ordered(village, "c", ["07:00-09:00"])
    expect (outcome(older), outcome(newer)) == ("waiting", "placed 08:00")

    lost = turn_of(newer)
    for flow in [17, 60] { supply_becomes(flow) }
    expect place_orders() == ([newer], [older])
    expect outcome(newer) == "placed 08:00" and turn_of(newer) != lost
    expect (standing(first), standing(lost)) == ("gave_way 0", "gave_way 0")
  })
}

test "old starts go back in the order that their turns were booked, and need no notice" {
  with_village_at("05:00", village => {
    supply_becomes(17)
    older = ordered(village, "a", ["07:00-09:00"])
    supply_becomes(100)
    newer = ordered(village, "b", ["07:00-09:00"])
    expect place_orders() == ([older], [])

    for flow in [17, 60] { supply_becomes(flow) }
    set_clock("06:59")
    expect place_orders() == ([newer, older], [])
    expect (outcome(newer), outcome(older)) == ("placed 07:00", "placed 08:00")
  })
}

test "an old start that has passed isn't given back" {
  with_village_at("05:00", village => {
    id = ordered(village, "a", ["07:00-12:00"])
    for flow in [17, 100] { supply_becomes(flow) }
    set_clock("07:00")
    expect place_orders() == ([id], [])
    expect outcome(id) == "placed 08:01"
  })
}

test "placing gives an hour's notice, oldest order first, to those that the manager names" {
  with_village_at("05:00", village => {
    supply_becomes(17)
    ids = ["a", "b", "c"].map(gate => ordered(village, gate, ["05:00-09:00"]))
    expect ids.all(id => outcome(id) == "waiting")
    set_clock("05:20")
    scenarios.move_clock(30s)
    supply_becomes(60)
    expect place_orders([]) == ([], [])

    if each(false, true) {
      expect place_orders([ids[2]]) == ([ids[2]], [])
      expect ids.map(outcome) == ["waiting", "waiting", "placed 06:21"]
    } else {
      only = each(none, some([ids[2], ids[1], ids[0], ids[1], ids[2]]))
      expect place_orders(only) == ([ids[0], ids[1]], [ids[2]])
      expect ids.map(outcome) == ["placed 06:21", "placed 07:21", "waiting"]
    }
  })
}

test "an order that lacks the minutes keeps waiting, and holds up no other" {
  with_village_at("05:00", village => {
    supply_becomes(17)
    (long, short) =
      (ordered(village, "a", ["07:00-12:00"], 120), ordered(village, "a", ["07:00-12:00"]))
    a = village.farmers["a"]
    trade = offer_minutes(a, "a", 30, "b", "b").text_at("id")
    expect village.farmers["b"].post("/trades/{trade}/accept", "").status() == 200

    supply_becomes(100)
    expect place_orders() == ([short], [long])
    expect outcome(short) == "placed 07:00" and balance(a) == 30
    expect cancel_order(a, long).text_at("status") == "cancelled"
  })
}

test "an order gets no other turn once its turn is cancelled or has a record" {
  with_village_at("05:00", village => {
    ids = ["a", "b"].map(gate => ordered(village, gate, ["07:00-12:00"]))
    expect ids.map(outcome) == ["placed 07:00", "placed 07:00"]
    expect refusal(cancel_order(village.farmers["b"], ids[1])) == "409 not_waiting"
    cancel_turn(village.farmers["a"], turn_of(ids[0]))
    supply_becomes(17)
    expect ids.map(outcome) == ["cancelled", "waiting"]

    set_clock("07:10")
    expect record_step(village.keeper, turn_of(ids[1]), "open", "07:00").status() == 200
    expect outcome(ids[1]) == "placed 07:00"
    supply_becomes(100)
    expect place_orders() == ([], []) and place_orders(ids) == ([], [])
  })
}

test "an order waits again once the record of its lost turn is taken back" {
  with_village_at("05:00", village => {
    id = ordered(village, "b", ["07:00-12:00"])
    expect outcome(id) == "placed 07:00"
    supply_becomes(17)
    set_clock("07:10")
    lost = turn_of(id)
    expect record_step(village.keeper, lost, "open", "07:00").status() == 200
    expect outcome(id) == "placed 07:00"

    expect take_record_back(lost).text_at("status") == "gave_way"
    b = village.farmers["b"]
    expect outcome(id) == "waiting" and balance(b) == 120
    expect b.get("/seasons/dry/report").int_at("items.0.turns_given_way") == 1

    set_clock("07:20")
    scenarios.move_clock(30s)
    supply_becomes(100)
    expect place_orders() == ([id], []) and outcome(id) == "placed 08:21"
  })
}

test "an order stays as it was if it has another turn, or was cancelled, when that's taken back" {
  is_cancelled = each(false, true)
  with_village_at("05:00", village => {
    id = ordered(village, "b", ["07:00-12:00"])
    lost = turn_of(id)
    for flow in [17, 100] { supply_becomes(flow) }
    if is_cancelled {
      expect cancel_order(manager(), id).status() == 200
    } else {
      expect place_orders() == ([id], [])
    }

    was = read_order(id).body
    expect village.keeper.post("{lost}/open", `{}`).status() == 200
    expect take_record_back(lost).text_at("status") == "gave_way"
    expect read_order(id).body == was and place_orders() == ([], [])
  })
}

test "only the manager places orders, and an id from elsewhere changes nothing" {
  with_village_at("05:00", village => {
    dates = json.object().put("from", "2027-04-01T00:00:00Z").put("until", "2027-05-01T00:00:00Z")
    expect manager().put("/seasons/wet", dates.finish()).status() == 200
    supply_becomes(17)
    id = ordered(village, "a", ["07:00-09:00"])
    supply_becomes(100)
    for caller in [village.farmers["a"], village.keeper] {
      expect refusal(caller.post("/seasons/dry/orders/place", `{}`)) == "403 not_allowed"
    }

    for (season, other) in [("dry", "nothing"), ("wet", id[..]), ("cold", id[..])] {
      body = json.object().put("orders", [id[..], other]).finish()
      expect manager().post("/seasons/{season}/orders/place", body).status() == 404
    }

    expect manager().post("/seasons/wet/orders/place", `{}`).int_at("placed.size") == 0
    expect outcome(id) == "waiting"
  })
}

test "a placing with null for its orders tries all of them" {
  with_village_at("05:00", village => {
    supply_becomes(17)
    id = ordered(village, "a", ["07:00-09:00"])
    supply_becomes(100)
    expect manager().post("/seasons/dry/orders/place", `{"orders":null}`).text_at("placed.0") == id
  })
}

test "an order outlasts its farmer's token, and keeps to its season's new dates" {
  with_village_at("05:00", village => {
    supply_becomes(17)
    id = ordered(village, "a", ["07:00-12:00"])
    expect manager().post("/people/a/token", "").status() == 200
    expect manager().delete("/people/a/token").status() == 204
    dates = json.object().put("from", today("09:30")).put("until", today("10:29"))
    expect manager().put("/seasons/dry", dates.finish()).status() == 200

    supply_becomes(100)
    expect place_orders() == ([], [id])
    longer = json.object().put("from", today("09:30")).put("until", today("10:30"))
    expect manager().put("/seasons/dry", longer.finish()).status() == 200
    expect place_orders() == ([id], []) and outcome(id) == "placed 09:30"
  })
}

test "placings and a cancellation that arrive together give an order one turn at most" {
  with_village_at("05:00", village => {
    supply_becomes(17)
    (id, a) = (ordered(village, "a", ["07:00-12:00"]), village.farmers["a"])
    supply_becomes(100)
    cancels_at = each(0..3)
    replies = simulate(() => tasks.map_index(3, i => {
      if i == cancels_at {
        cancel_order(a, id)
      } else {
        manager().post("/seasons/dry/orders/place", `{}`)
      }
    }))

    // Whatever failed meanwhile, what was confirmed is kept.
    status = outcome(id)
    confirmed = replies.count(reply => reply.end is :status(200) and reply.contains(id))
    expect confirmed == 0 or (confirmed == 1 and status != "waiting")
    expect if replies[cancels_at].end is :status(200) { status == "cancelled" }
    count = manager().get("/seasons/dry/turns").int_at("items.size")
    expect count == if status == "placed 07:00" { 1 } else { 0 }
    expect balance(a) == 120 - 60 * count
  })
}

// The number in the first 14 hex digits of an id, which says when it was made.
fn stamp_of(id: Str) -> Int { Int(id[..14].parse_digits(16) else panic("an id is in hex")) }

// Gives a the nth half hour after 06:00, by a booking or an order, and returns the turn's id.
fn get_turn(village: Village, n: Int, is_ordered: Bool) -> Text {
  (farmer, from) = (village.farmers["a"], moment_of("06:00") + 30m * n)
  if is_ordered {
    return order_within(farmer, "a", 30, [Span { from, until: from + 1h }]).text_at("turn.id")
  }

  body = json.object().put("gate", "a").put("start", from).put("minutes", 30)
  farmer.post("/turns", body.finish()).text_at("id")
}

// Each digit of an id in hex, and then of its stamp in decimal.
fn digits_of(id: Str) -> List<u8> { concat([id, stamp_of(id).zero_pad(20)]) }

test "no digit of a turn's id tells a new order's from a booking's" {
  with_village_at("05:00", village => {
    expect allot_minutes("a", "a", 10_000).status() == 200
    pairs = List.filled_by(100, n => {
      [false, true].map(is_ordered => {
        scenarios.move_clock(3ms)
        digits_of(get_turn(village, 2 * n + if is_ordered { 1 } else { 0 }, is_ordered))
      })
    })

    for at in 0..pairs[0][0].size {
      expect Set.of(pairs.map(pair => pair[0][at])).has_any(Set.of(pairs.map(pair => pair[1][at])))
    }
  })
}

// Ids count up from the start of each millisecond. The store's time stands still while the clock
// catches up, which puts turns in one millisecond, where a gap between two would give an order
// away.
test "turns are numbered as bookings would be, however they're mixed with orders and however close" (
  steps: [(Bool, Bool); 8],
) {
  with_village_at("05:00", village => {
    expect allot_minutes("a", "a", 10_000).status() == 200
    var last = stamp_of(get_turn(village, 0, is_ordered: false))
    for n, (is_ordered, is_same_millisecond) in steps {
      scenarios.move_clock(if is_same_millisecond { -1s } else { 10s })
      stamp = stamp_of(get_turn(village, n + 1, is_ordered))
      expect if is_same_millisecond { stamp == last + 1 } else { stamp % 1_000 == 0 }
      last = stamp
    }
  })
}
