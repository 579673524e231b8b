import keys
import server/scenarios
import ./scenes { add_member, admin, with_server }

with scenarios
with Keys, keys.KeyChecks = scenes.test_keys()

test "any member adds an institution, but only the administrator edits one" {
  with_server(() => {
    ann = add_member("Ann", "Lee").client
    id = ann.post("/institutions", `{"name":"GZF"}`).int_at("id")
    expect ann.post("/institutions", `{"name":""}`).status() == 400

    details = `{"name":"GFZ","address":"Potsdam"}`
    expect ann.put("/institutions/{id}", details).status() == 403
    expect admin().put("/institutions/99", details).status() == 404
    expect admin().put("/institutions/{id}", details).status() == 204
    expect ann.get("/institutions").json_at("items")
      == `[{"id":1,"name":"GFZ","address":"Potsdam"}]`
  })
}
