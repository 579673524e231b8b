import keys
import server/scenarios { anonymous }
import ./scenes { add_member, admin, name_json, with_server }

with scenarios
with Keys, keys.KeyChecks = scenes.test_keys()

test "the administrator adds people whose names can be printed" {
  with_server(() => {
    expect anonymous().post("/people", name_json("Ann", "Lee")).status() == 401
    expect admin().post("/people", name_json("Ann", "Lee")).status() == 201
    expect admin().post("/people", name_json("", "Sukarno")).status() == 201
    expect admin().post("/people", name_json("Ann", "")).status() == 400
    expect admin().post("/people", name_json("Ann\n", "Lee")).status() == 400
  })
}

test "only the administrator hands out tokens, and a new token ends the last one" {
  with_server(() => {
    ann = add_member("Ann", "Lee")
    expect ann.client.get("/people").status() == 200 and anonymous().get("/people").status() == 401
    expect ann.client.post("/people", name_json("Bo", "Kim")).status() == 403
    expect ann.client.post("/people/{ann.id}/token", "").status() == 403
    expect admin().post("/people/99/token", "").status() == 404
    expect admin().post("/people/{ann.id}/token", "").status() == 201
    expect ann.client.get("/people").status() == 401
  })
}

test "a name is changed only by its member or the administrator" {
  with_server(() => {
    (ann, bo) = (add_member("Ann", "Lee"), add_member("Bo", "Kim"))
    ann.rename("Anne", "Li")
    expect bo.client.put("/people/{ann.id}/name", name_json("Not", "Ann")).status() == 403
    expect admin().put("/people/{bo.id}/name", name_json("Bo", "Gim")).status() == 204
    expect admin().put("/people/99/name", name_json("No", "One")).status() == 404

    listed = bo.client.get("/people")
    expect listed.json_at("items.0.name") == name_json("Anne", "Li")
    expect listed.json_at("items.1.name") == name_json("Bo", "Gim")
  })
}
