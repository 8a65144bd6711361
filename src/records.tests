import tasks
import server/scenarios { Reply, TestClient, move_clock, set_disk_fault }
import ./scene {
  add_farmer, add_person, balance, book_turn, booked, manager, record_run, record_step, refusal,
  set_clock, set_up_district, standing, with_server, with_village_at,
}

with scenarios

// Ann has booked the top gate from 10:00 to 11:00, and Kim keeps the gates.
fn with_turn(scene: fn(TestClient, TestClient, Str)) {
  with_server(() => {
    set_up_district()
    ann = add_farmer("ann", "top")
    scene(ann, add_person("kim", "gatekeeper"), booked(ann, "top", "10:00", 60))
  })
}

test "the balance follows the real closing, whether it's early or late, even into debt" {
  (closed, left) =
    each(("10:00", 300), ("10:45", 255), ("11:00", 240), ("11:20", 220), ("16:00", -60))
  with_turn((ann, kim, path) => {
    move_clock(8h)
    expect record_step(kim, path, "open", "10:00").text_at("status") == "open"
    expect balance(ann) == 240
    expect record_step(kim, path, "close", closed).int_at("charged") == 300 - left
    expect balance(ann) == left
    expect refusal(record_step(kim, path, "close", closed)) == "409 not_open"
  })
}

test "a record with no time is for now, and part of a minute counts as one" {
  body = each(`{}`, `{"at":null}`)
  with_turn((_, kim, path) => {
    move_clock(1h)
    expect kim.post("{path}/open", body).status() == 200
    move_clock(30m + 5s)
    expect kim.post("{path}/close", body).int_at("charged") == 31
  })
}

fn at(moment: Moment) -> Text { json.object().put("at", moment).finish() }

test "a time in the server's current millisecond is now, and the next one is the future" {
  with_turn((_, kim, first) => {
    second = booked(add_farmer("bo", "top"), "top", "11:00", 60)
    move_clock(1h)
    now = kim.post("{first}/open", `{}`).text_at("opened")

    // The store's time stands still while the clock catches up again.
    move_clock(-30s)
    moment = json.decode<Moment>(json.encode(now))
    expect refusal(kim.post("{first}/close", at(moment + 1ms))) == "409 in_the_future"
    expect kim.post("{first}/close", at(moment + 999us)).text_at("closed") == now
    expect kim.post("{second}/open", at(moment + 400us)).text_at("opened") == now
    expect manager().post("{second}/close", `{}`).text_at("closed") == now

    times = json.object().put("opened", moment + 1us).put("closed", moment + 2us).finish()
    expect manager().put("{second}/record", times).text_at("closed") == now
  })
}

test "a record that can't be true is refused" {
  with_turn((ann, kim, path) => {
    move_clock(2h)
    expect record_step(ann, path, "open", "10:00").status() == 403
    expect refusal(record_step(kim, path, "close", "10:00")) == "409 not_open"
    expect refusal(record_step(kim, path, "open", "12:00")) == "409 in_the_future"
    expect refusal(kim.post("{path}/open", `{"at":"2026-03-01T10:00:00Z"}`)) == "409 too_early"
    expect record_step(kim, path, "open", "10:00").status() == 200
    expect refusal(record_step(kim, path, "open", "10:05")) == "409 already_opened"
    expect refusal(record_step(kim, path, "close", "09:59")) == "409 bad_times"
    expect refusal(manager().post("{path}/cancel", "")) == "409 not_booked"
  })
}

test "two turns aren't charged for the same time at one gate" {
  with_turn((_, kim, first) => {
    second = booked(add_farmer("bo", "top"), "top", "11:00", 60)
    move_clock(4h)
    expect record_step(kim, first, "open", "10:00").status() == 200
    expect refusal(kim.post("{second}/open", `{}`)) == "409 gate_was_open"
    expect record_step(kim, first, "close", "11:10").status() == 200
    expect refusal(record_run(kim, second, "11:09", "12:00")) == "409 gate_was_open"
    expect record_run(kim, second, "11:10", "12:00").int_at("charged") == 50
  })
}

test "nor do two turns have one gate open at once, even if the clock is set back" {
  has_closed = each(false, true)
  with_turn((_, kim, first) => {
    second = booked(add_farmer("bo", "top"), "top", "11:00", 60)
    move_clock(3h)
    expect record_step(kim, second, "open", "11:00").status() == 200
    if has_closed {
      expect record_step(kim, second, "close", "12:00").status() == 200
    }

    move_clock(-100m)
    expect record_step(kim, first, "open", "10:00").status() == 409
    expect record_run(kim, first, "10:00", "10:15").status() == 200
  })
}

test "only the manager corrects a closed turn, and the balance follows" {
  with_turn((ann, kim, path) => {
    move_clock(8h)
    expect record_run(kim, path, "10:00", "16:00").status() == 200
    expect record_run(kim, path, "10:00", "11:06").status() == 403
    expect record_run(manager(), path, "10:00", "11:06").text_at("recorded_by") == "manager"
    expect balance(ann) == 234
  })
}

test "a cancelled turn is charged if its gate was opened all the same" {
  with_turn((ann, kim, path) => {
    expect ann.post("{path}/cancel", "").status() == 200
    move_clock(3h)
    expect record_run(kim, path, "10:00", "10:30").status() == 200 and balance(ann) == 270
  })
}

test "an overdue gate holds its water for the next hour, and a closed one frees it" {
  with_turn((_, kim, path) => {
    bo = add_farmer("bo", "east-1")
    move_clock(2h + 30m)
    expect record_step(kim, path, "open", "10:00").status() == 200
    expect refusal(book_turn(bo, "east-1", "12:00", 30)) == "409 below_minimum_flow"
    _ = booked(bo, "east-1", "12:40", 30)
    expect kim.post("{path}/close", `{}`).status() == 200
    _ = booked(bo, "east-1", "12:00", 30)
  })
}

test "a turn that opened late keeps all of its time from bookings, even if the clock is set back" {
  with_turn((_, kim, path) => {
    (bo, cy) = (add_farmer("bo", "top"), add_farmer("cy", "east-1"))
    move_clock(2h)
    expect record_step(kim, path, "open", "10:30").status() == 200
    move_clock(-90m)
    expect refusal(book_turn(bo, "top", "10:00", 30)) == "409 gate_taken"
    expect refusal(book_turn(cy, "east-1", "10:00", 30)) == "409 below_minimum_flow"
  })
}

test "a gatekeeper can't close a turn until its start has come, by either route" {
  with_village_at("06:00", village => {
    (kim, a) = (village.keeper, village.book("a", "07:00", 60))
    expect refusal(record_run(kim, a, "05:50", "05:50")) == "403 not_allowed"
    expect refusal(record_step(kim, a, "close", "05:50")) == "403 not_allowed"
    expect standing(a) == "booked 60"

    expect record_step(kim, a, "open", "05:50").status() == 200
    expect refusal(kim.post("{a}/close", `{}`)) == "403 not_allowed"
    expect refusal(record_run(kim, a, "05:50", "05:55")) == "403 not_allowed"
    expect scene.correct_opening(kim, a, "05:50").status() == 200
    expect standing(a) == "open 60"

    set_clock("07:00")
    expect record_step(kim, a, "close", "06:10").status() == 200
    expect standing(a) == "closed 20"
  })
}

test "before its start, the manager can close a turn, and a gatekeeper can if it was withdrawn" {
  (gives_way, in_one_record) = (each(false, true), each(false, true))
  with_village_at("06:00", village => {
    (a, b) = (village.book("a", "07:00", 60), village.book("b", "07:00", 60))
    if gives_way {
      expect scene.enter_supply("06:00", "23:00", 60).int_at("gave_way.size") == 1
    } else {
      expect village.farmers["b"].post("{b}/cancel", "").status() == 200
    }

    if in_one_record {
      expect record_run(manager(), a, "05:50", "05:50").status() == 200
      expect record_run(village.keeper, b, "05:30", "05:50").status() == 200
    } else {
      for (person, path, opened) in [(manager(), a, "05:50"), (village.keeper, b, "05:30")] {
        expect record_step(person, path, "open", opened).status() == 200
        expect record_step(person, path, "close", "05:50").status() == 200
      }
    }

    expect standing(a) == "closed 0" and standing(b) == "closed 20"
  })
}

// Sends a request two seconds into a new supply that takes this long to save. Returns its reply,
// and when it was sent.
fn send_during_long_write(length: Duration, send: concurrent fn() -> Reply) -> (Reply, Moment) {
  set_disk_fault(:slow(length))
  (_, sent) = tasks.all(
    () => scene.enter_supply("20:00", "21:00", 50),
    () => {
      _ = tasks.sleep(2s)
      set_disk_fault(:ok)
      at = Moment.from_ms(scenarios.checkpoint().at)
      (send(), at)
    },
  )

  sent
}

type Wait = Int where 4 <= it <= 25
type Lead = Int where -60 <= it <= 60

test "an opening or a closing with no time is saved as when it came, however long it waits" (
  closes: Bool,
  wait: Wait,
  lead: Lead,
) {
  with_village_at("06:00", village => {
    path = village.book("a", "07:00", 60)
    set_clock(if closes { "08:00" } else { "07:00" })
    move_clock(-1s * lead)
    if closes {
      expect record_step(village.keeper, path, "open", "07:00").status() == 200
    }

    (step, field) = if closes { ("close", "closed") } else { ("open", "opened") }
    (reply, sent) =
      send_during_long_write(1s * wait, () => village.keeper.post("{path}/{step}", `{}`))
    expect Moment.from_ms(scenarios.checkpoint().at) - sent > 1s
    expect 0s <= json.decode<Moment>(reply.json_at(field)) - sent < 100ms
  })
}

test "a closing that's sent 3 s before the end isn't late, though it waits until after" {
  with_village_at("06:00", village => {
    (first, second) = (village.book("a", "07:00", 60), village.book("a", "08:00", 60))
    set_clock("08:00")
    move_clock(-5s)
    expect record_step(village.keeper, first, "open", "07:00").status() == 200

    (closed, _) = send_during_long_write(20s, () => village.keeper.post("{first}/close", `{}`))
    expect closed.text_at("closed").starts_with("2027-03-01T07:59:57.")
    expect closed.int_at("charged") == 60 and scene.shorted_at(second).is_empty()
    expect manager().get("/seasons/dry/report").int_at("items.0.late_closings") == 0
  })
}

test "neither a gatekeeper's closing nor a cancellation ends a turn if its start comes while they wait" {
  closes = each(false, true)
  with_village_at("06:00", village => {
    path = village.book("a", "07:00", 60)
    set_clock("07:00")
    move_clock(-5s)
    if closes {
      expect record_step(village.keeper, path, "open", "06:50").status() == 200
    }

    (reply, _) = send_during_long_write(20s, () => {
      if closes {
        village.keeper.post("{path}/close", `{}`)
      } else {
        village.farmers["a"].post("{path}/cancel", "")
      }
    })

    expect refusal(reply) == if closes { "403 not_allowed" } else { "409 started" }
  })
}
