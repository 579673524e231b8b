import keys
import server/scenarios { anonymous }
import ./scenes { admin, name_json, with_server }

with scenarios
with Keys, keys.KeyChecks = scenes.test_keys()

test "the administrator adds people whose names can be printed" {
  with_server(() => {
    expect anonymous().post("/people", name_json("Ann", "Lee")).status() == 401
    expect admin().post("/people", name_json("Ann", "Lee")).status() == 201
    expect admin().post("/people", name_json("", "Sukarno")).status() == 201
    expect admin().post("/people", name_json("Ann", "")).status() == 400
    expect admin().post("/people", name_json("Ann\n", "Lee")).status() == 400
  })
}
