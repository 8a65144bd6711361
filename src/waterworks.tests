import server/scenarios
import ./scene { add_person, manager, refusal, enter_supply, small_canal, today, with_server }

with scenarios

test "the manager enters the canal, and a farmer reads it back" {
  with_server(() => {
    ann = add_person("ann", "farmer")
    expect ann.put("/canal", small_canal).status() == 403
    expect manager().put("/canal", small_canal).status() == 204
    shown = ann.get("/canal")
    expect shown.json_at("stretches.2")
      == `{"name":"west","parent":"main","share":1,"loss":0.5000,"minimum_flow":2.000}`
    expect shown.json_at("gates.1") == `{"name":"east-1","stretch":"east","draw":20.000}`
    expect manager().put("/canal", shown.body).status() == 204
  })
}

test "a canal that makes no sense is refused, with the field that's wrong" {
  with_server(() => {
    for (good, bad, field) in [
      (`"name": "west"`, `"name": "east"`, "stretches[2].name"),
      (`"parent": "main", "loss": 0.2`, `"parent": "east", "loss": 0.2`, "stretches[1].parent"),
      (`"parent": "main", "loss": 0.2`, `"parent": "west", "loss": 0.2`, "stretches[1].parent"),
      (`"loss": 0.5`, `"loss": 1`, "stretches[2].loss"),
      (`"name": "east-2"`, `"name": "top"`, "gates[2].name"),
      (`"stretch": "west"`, `"stretch": "north"`, "gates[3].stretch"),
      (`"draw": 40`, `"draw": 0`, "gates[0].draw"),
    ] {
      reply = manager().put("/canal", small_canal.replace(good, bad))
      expect reply.status() == 400 and reply.text_at("field") == field
    }
  })
}

test "a new supply replaces the old one for its own time only" {
  with_server(() => {
    expect enter_supply("06:00", "20:00", 100).status() == 204
    expect enter_supply("12:00", "13:00", 40).status() == 204
    expect refusal(enter_supply("13:00", "13:00", 40)) == "400 bad_times"

    first = manager().get("/supply?limit=2")
    expect first.text_at("items.0.until") == today("12:00")
    expect first.json_at("items.1.flow") == "40.000"
    expect manager().get("/supply?cursor={first.text_at("next")}").json_at("items")
      == "[\{\"from\":\"{today("13:00")}\",\"until\":\"{today("20:00")}\",\"flow\":100.000}]"
  })
}
