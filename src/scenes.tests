// Helpers for the tests that run the real server beside an empty database.
import json
import keys { FakeKeys }
import server/db { Schema }
import server/scenarios { Reply, TestClient, as_user }
import server/test_db
import ./database
import ./main
import ./team { Person, Profile }
import ./wording { Wording }

const admin_token: Str = "the admin's token for tests"

// The test database accepts any client, so its password is empty.
pub fn test_keys() -> FakeKeys {
  FakeKeys.with_keys([("DATABASE_URL", "".bytes), ("ADMIN_TOKEN", admin_token.bytes)])
}

pub fn with_server(scene: fn()) { test_db.run(main.main, database.Migrations.steps, scene) }

pub fn with_token(name: Str, token: Str) -> TestClient {
  as_user(name).with_header("authorization", "Bearer {token}")
}

pub fn admin() -> TestClient { with_token("admin", admin_token) }

pub fn name_json(given: Str, family: Str) -> Text {
  json.object().put("given", given).put("family", family).finish()
}

pub data Colleague { id: Int, client: TestClient }

pub fn add_member(given: Str, family: Str) -> Colleague {
  id = admin().post("/people", name_json(given, family)).int_at("id")
  token = admin().post("/people/{id}/token", "").text_at("token")
  Colleague { id, client: with_token("{given}{id}", token) }
}

pub fn four_members() -> (Colleague, Colleague, Colleague, Colleague) {
  (
    add_member("Ann", "Young"),
    add_member("Bo", "Zhang"),
    add_member("Cy", "Abel"),
    add_member("Di", "Moss"),
  )
}

pub fn Colleague.rename(self, given: Str, family: Str) {
  expect @client.put("/people/{@id}/name", name_json(given, family)).status() == 204
}

pub fn sort_name_json(sort_as: Str) -> Text { json.object().put("sort_as", sort_as).finish() }

pub fn Colleague.set_sort_name(self, sort_as: Str) {
  expect @client.put("/people/{@id}/sort-name", sort_name_json(sort_as)).status() == 204
}

pub fn add_institution(name: Str) -> Int {
  admin().post("/institutions", json.object().put("name", name).finish()).int_at("id")
}

pub fn affiliations_json(ids: [Int]) -> Text { json.object().put("institution_ids", ids).finish() }

data SentGrant is json.Json { funder_id: Int, award: Text }

pub fn grants_json(grants: [(Int, Str)]) -> Text {
  json.object()
    .put("grants", grants.map(((funder_id, award)) => SentGrant { funder_id, award }))
    .finish()
}

pub fn Colleague.set_affiliations(self, ids: [Int]) {
  expect @client.put("/people/{@id}/affiliations", affiliations_json(ids)).status() == 204
}

pub fn Colleague.set_grants(self, grants: [(Int, Str)]) {
  expect @client.put("/people/{@id}/grants", grants_json(grants)).status() == 204
}

pub fn Colleague.profile(self) -> Profile {
  json.decode<Profile>(admin().get("/people/{@id}").body)
}

// `kind` is "people" or "institutions".
pub fn merge(kind: Str, duplicate: Int, into: Int) -> Reply {
  admin().post("/{kind}/{duplicate}/merge", json.object().put("into", into).finish())
}

pub fn authors_json(ids: [Int]) -> Text { json.object().put("person_ids", ids).finish() }

pub fn groups_json(placed: [Int], alphabetical: [Int]) -> Text {
  json.object().put("person_ids", placed).put("alphabetical_ids", alphabetical).finish()
}

pub fn lead_json(id: Int) -> Text { json.object().put("person_id", id).finish() }

pub fn Colleague.set_authors(self, paper: Str, authors: [Colleague]) {
  body = authors_json(authors.map(author => author.id))
  expect @client.put("{paper}/authors", body).status() == 204
}

pub fn Colleague.set_groups(self, paper: Str, placed: [Colleague], alphabetical: [Colleague]) {
  body = groups_json(placed.map(author => author.id), alphabetical.map(author => author.id))
  expect @client.put("{paper}/authors", body).status() == 204
}

pub fn Colleague.set_title(self, paper: Str, title: Str) -> Int {
  @client.put("{paper}/title", json.object().put("title", title).finish()).status()
}

// Returns the path of a new draft, which the first author leads.
pub fn start_paper(authors: [Colleague]) -> Text {
  id = authors[0].client.post("/papers", `{"title":"Gravity"}`).int_at("id")
  authors[0].set_authors("/papers/{id}", authors)
  "/papers/{id}"
}

pub fn id_of(paper: Str) -> Int {
  paper.trim_prefix("/papers/").to_int() else panic("that isn't a paper's path")
}

pub fn wording_of(paper: Str) -> Wording {
  json.decode<Wording>(admin().get(paper).json_at("text"))
}

pub fn byline(paper: Str) -> Text { wording_of(paper).authors }

pub fn Colleague.confirm(self, paper: Str) -> Int {
  @client.put("{paper}/confirmation", "").status()
}

pub fn confirm_all(paper: Str, authors: [Colleague]) {
  for author in authors { expect author.confirm(paper) == 204 }
}

pub fn confirmed_paper(authors: [Colleague]) -> Text {
  paper = start_paper(authors)
  confirm_all(paper, authors)
  paper
}

pub fn Colleague.withdraw(self, paper: Str) -> Int {
  @client.delete("{paper}/confirmation").status()
}

pub fn unconfirmed(paper: Str) -> List<Int> {
  missing = json.decode<List<Person>>(admin().get(paper).json_at("missing_confirmations"))
  missing.map(person => Int(person.id))
}

pub fn Colleague.submit(self, paper: Str) -> Int { @client.post("{paper}/submission", "").status() }

pub fn submitted_paper(authors: [Colleague]) -> Text {
  paper = confirmed_paper(authors)
  expect authors[0].submit(paper) == 204
  paper
}

pub fn Colleague.correct(self, paper: Str, given: Str, family: Str) -> Reply {
  @client.put("{paper}/own-name", name_json(given, family))
}

// Returns the paths of the papers on one page of the list.
pub fn listed_papers(query: Str) -> List<Text> {
  reply = admin().get("/papers?{query}")
  expect reply.status() == 200
  List.filled_by(reply.int_at("items.size"), at => "/papers/{reply.int_at("items.{at}.id")}")
}
