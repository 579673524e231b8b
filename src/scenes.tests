// Helpers for the tests that run the real server beside an empty database.
import json
import keys { FakeKeys }
import server/db { Schema }
import server/scenarios { TestClient, as_user }
import server/test_db
import ./database
import ./main

const admin_token: Str = "the admin's token for tests"

// The test database accepts any client, so its password is empty.
pub fn test_keys() -> FakeKeys {
  FakeKeys.with_keys([("DATABASE_URL", "".bytes), ("ADMIN_TOKEN", admin_token.bytes)])
}

pub fn with_server(scene: fn()) { test_db.run(main.main, database.Migrations.steps, scene) }

fn with_token(name: Str, token: Str) -> TestClient {
  as_user(name).with_header("authorization", "Bearer {token}")
}

pub fn admin() -> TestClient { with_token("admin", admin_token) }

pub fn name_json(given: Str, family: Str) -> Text {
  json.object().put("given", given).put("family", family).finish()
}

pub data Colleague { id: Int, client: TestClient }

pub fn add_member(given: Str, family: Str) -> Colleague {
  id = admin().post("/people", name_json(given, family)).int_at("id")
  token = admin().post("/people/{id}/token", "").text_at("token")
  Colleague { id, client: with_token("{given}{id}", token) }
}

pub fn Colleague.rename(self, given: Str, family: Str) {
  expect @client.put("/people/{@id}/name", name_json(given, family)).status() == 204
}
