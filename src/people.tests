import keys
import server/scenarios { anonymous }
import ./scenes { add_member, admin, name_json, sort_name_json, with_server }

with scenarios
with Keys, keys.KeyChecks = scenes.test_keys()

test "the administrator adds people whose names can be printed" {
  with_server(() => {
    expect anonymous().post("/people", name_json("Ann", "Lee")).status() == 401
    expect admin().post("/people", name_json("Ann", "Lee")).status() == 201
    expect admin().post("/people", name_json("", "Sukarno")).status() == 201
    expect admin().post("/people", name_json("Ann", "")).status() == 400
    expect admin().post("/people", name_json("Ann\n", "Lee")).status() == 400
  })
}

test "only the administrator hands out tokens, and a new token ends the last one" {
  with_server(() => {
    ann = add_member("Ann", "Lee")
    expect ann.client.get("/people").status() == 200 and anonymous().get("/people").status() == 401
    expect ann.client.post("/people", name_json("Bo", "Kim")).status() == 403
    expect ann.client.post("/people/{ann.id}/token", "").status() == 403
    expect admin().post("/people/99/token", "").status() == 404
    expect admin().post("/people/{ann.id}/token", "").status() == 201
    expect ann.client.get("/people").status() == 401
  })
}

test "asking for a token twice with one idempotency key gives two, and only the second works" {
  with_server(() => {
    (ann, client) = (add_member("Ann", "Lee"), admin().with_header("idempotency-key", "k"))
    first = client.post("/people/{ann.id}/token", "").text_at("token")
    second = client.post("/people/{ann.id}/token", "").text_at("token")
    expect first != second
    expect scenes.with_token("first", first).get("/people").status() == 401
    expect scenes.with_token("second", second).get("/people").status() == 200
  })
}

test "a name is changed only by its member or the administrator" {
  with_server(() => {
    (ann, bo) = (add_member("Ann", "Lee"), add_member("Bo", "Kim"))
    ann.rename("Anne", "Li")
    expect bo.client.put("/people/{ann.id}/name", name_json("Not", "Ann")).status() == 403
    expect admin().put("/people/{bo.id}/name", name_json("Bo", "Gim")).status() == 204
    expect admin().put("/people/99/name", name_json("No", "One")).status() == 404

    listed = bo.client.get("/people")
    expect listed.json_at("items.0.name") == name_json("Anne", "Li")
    expect listed.json_at("items.1.name") == name_json("Bo", "Gim")
  })
}

test "a sort name is set or cleared only by its member or the administrator" {
  with_server(() => {
    (ann, tess) = (add_member("Ann", "Young"), add_member("Tess", "van Dijk"))
    path = "/people/{tess.id}/sort-name"
    tess.set_sort_name("Dijk")
    expect ann.client.put(path, sort_name_json("Zz")).status() == 403
    expect admin().put("/people/99/sort-name", sort_name_json("Zz")).status() == 404
    for refused in ["---", "Dijk, van", " ", "Dijk ", "Di\njk", "é".repeat(201)] {
      reply = tess.client.put(path, sort_name_json(refused))
      expect reply.status() == 400 and reply.text_at("field") == "sort_as"
    }

    expect tess.client.put(path, `{}`).status() == 400
    expect ann.client.get("/people/{tess.id}").text_at("sort_as") == "Dijk"
    expect ann.client.get("/people/{ann.id}").text_at("sort_as") == ""
    expect admin().put(path, sort_name_json("")).status() == 204 and tess.profile().sort_as == ""
  })
}

test "any change of family name clears a sort name, and a new given name doesn't" {
  with_server(() => {
    tess = add_member("Tess", "van Dijk")
    tess.set_sort_name("Dijk")
    tess.rename("Tessa", "van Dijk")
    expect tess.profile().sort_as == "Dijk"
    for family in ["Van Dijk", "van Dijk"] {
      tess.rename("Tessa", family)
      expect tess.profile().sort_as == ""
    }
  })
}

test "a merged person has the kept person's sort name, even if that's none" {
  kept = each("", "Dijk")
  with_server(() => {
    (tess, twin) = (add_member("Tess", "van Dijk"), add_member("T.", "van Dijk"))
    tess.set_sort_name(kept)
    twin.set_sort_name("Aaron")
    expect scenes.merge("people", twin.id, tess.id).status() == 204
    expect tess.profile().sort_as == kept and twin.profile().sort_as == kept
  })
}
