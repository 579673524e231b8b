import keys
import server/access_test { Customer }
import server/request_search
import server/scenarios
import server/test_db
import server/two_worlds
import ./scenes { add_member, admin, start_paper, with_server }

with scenarios
with Keys, keys.KeyChecks = scenes.test_keys()

fn set_up_authors(name: Str) -> Customer {
  (lead, co_author) = (add_member("Lead", name), add_member("Co", name))
  institution = scenes.add_institution(name)
  lead.set_affiliations([institution])
  lead.set_grants([(institution, name)])

  (draft, submitted) = (start_paper([lead, co_author]), start_paper([lead, co_author]))
  expect lead.confirm(draft) == 204 and lead.confirm(submitted) == 204
  expect co_author.confirm(submitted) == 204 and lead.submit(submitted) == 204
  expect lead.client.put("{submitted}/own-name", scenes.name_json("Lead", name)).status() == 204

  // Only the caller's role keeps this one from being submitted.
  ready = start_paper([lead, co_author])
  expect lead.confirm(ready) == 204 and co_author.confirm(ready) == 204

  others: List<scenarios.TestClient> = [co_author.client]
  only_lead: List<scenarios.TestClient> = [lead.client]
  only_admin: List<scenarios.TestClient> = [admin()]
  Customer {
    people: [lead.client, co_author.client],
    staff: [admin()],
    staff_only: [
      "POST /people",
      "POST /people/:id/token",
      "POST /people/:duplicate/merge",
      "PUT /institutions/:id",
      "POST /institutions/:duplicate/merge",
      "PUT /papers/:id/lead",
    ],
    never_changes: [
      (others, "select person::text from person where id = {lead.id}"),
      (others, "select * from affiliation where person_id = {lead.id}"),
      (others, "select * from held_grant where person_id = {lead.id}"),
      (others, "select * from institution where id = {institution}"),
      (others, "select * from paper join authorship on paper_id = id where lead_id = {lead.id}"),
      (others, "select * from confirmation where person_id = {lead.id}"),
      (
        others,
        "select credits -> 'authors' -> 0 from submission join paper on paper_id = id where lead_id = {lead.id}",
      ),
      (others, "select id from submission join paper on paper_id = id where lead_id = {lead.id}"),
      (only_lead, "select person::text from person where id = {co_author.id}"),
      (only_lead, "select * from affiliation where person_id = {co_author.id}"),
      (only_lead, "select * from held_grant where person_id = {co_author.id}"),
      (
        only_lead,
        "select * from confirmation where person_id = {co_author.id} and paper_id in ({id_of(draft)}, {id_of(ready)})",
      ),
      (only_lead, "select authors -> 1 from submission where paper_id = {id_of(submitted)}"),
      (only_admin, "select id, title from paper"),
      (only_admin, "select * from authorship"),
      (only_admin, "select * from confirmation"),
      (only_admin, "select * from submission"),
    ],
  }
}

fn id_of(paper: Str) -> Str { paper.trim_prefix("/papers/") }

// This finds each route by itself, including any that's added later.
test "no route lets a co-author, a lead or the administrator change what's another's" {
  set_time_limit(5m)
  access_test.run(with_server, set_up_authors, [:shared("/*")], read_rows: test_db.rows)
}

// Each takes several seconds.
type FewSeeds = request_search.Seed where it < 12

test "no request panics, or gets as far as breaking one of the database's rules" (seed: FewSeeds) {
  set_time_limit(5m)
  request_search.run(with_server, seed, set_up_authors)
}

test "no reply to anyone else depends on a member's token" {
  set_time_limit(120s)
  two_worlds.run(with_server, worlds => {
    (ann, bo) = (add_member("Ann", "Lee"), add_member("Bo", "Kim"))
    ann.set_affiliations([scenes.add_institution("JPL")])
    expect ann.confirm(start_paper([bo, ann])) == 204
    _ = worlds.secretly(
      owner: ann.client,
      outsiders: [bo.client, scenarios.anonymous()],
      () => admin().post("/people/{ann.id}/token", ""),
    )
  })
}
