import server/scenarios { anonymous, as_user, count_writes_containing, kill, start }
import ./scene { add_person, manager, refusal, with_server }

with scenarios

test "a token signs its owner in, even after a crash, and isn't stored" {
  with_server(() => {
    added = manager().post("/people", `{"name":"ann","role":"farmer"}`)
    expect added.status() == 201
    kill()
    start([])
    expect as_user("ann").with_login(added).get("/people").json_at("items")
      == `[{"name":"ann","role":"farmer","has_token":true}]`
    expect count_writes_containing(added.text_at("token")) == 0
    expect anonymous().get("/people").status() == 401
    expect anonymous().with_header("authorization", "Bearer guess").get("/people").status() == 401
  })
}

test "a replaced or revoked token stops working" {
  with_server(() => {
    old_ann = add_person("ann", "farmer")
    new_ann = as_user("ann").with_login(manager().post("/people/ann/token", ""))
    expect old_ann.get("/people").status() == 401
    expect new_ann.get("/people").status() == 200
    expect manager().delete("/people/ann/token").status() == 204
    expect new_ann.get("/people").status() == 401
  })
}

test "only the manager adds people, and nobody can be added in another's place" {
  with_server(() => {
    ann = add_person("ann", "farmer")
    expect ann.post("/people", `{"name":"bo","role":"gatekeeper"}`).status() == 403
    for body, expected in Map.of_pairs([
      (`{"name":"ann","role":"gatekeeper"}`, "409 name_taken"),
      (`{"name":"manager","role":"farmer"}`, "409 name_taken"),
    ]) {
      expect refusal(manager().post("/people", body)) == expected
    }

    expect manager().post("/people", `{"name":"bo","role":"manager"}`).text_at("field") == "role"
    expect manager().post("/people", `{"name":"key:bo","role":"farmer"}`).status() == 400
  })
}
